// What `follow` prints.
import server/scenarios
import /src/main { expect_output }
import /src/worlds

test "a character reads a town's letters, and later a better copy" with scenarios {
  expect_output(
    worlds.floods,
    "follow e Mira",
    """
      The travels of Mira

      Day 1 (1 Spring)
        Starts in Aurel.
        Reads Salt Tax in Aurel.
        Mira now believes:
          rate: Every house shall pay three measures of salt. [Salt Tax]

      Day 3 (3 Spring)
        Leaves Aurel for Orm.

      Day 6 (6 Spring)
        Reaches Orm.
        Leaves Orm for Kesh.

      Day 10 (10 Spring)
        Reaches Kesh.

      Day 17 (17 Spring)
        Reads Repeal in Kesh.
        Mira now believes:
          debtors: Those jailed for the tax are to be fined. [Repeal, garbled at Orm on day 13]

      Day 37 (37 Spring)
        Reads a better copy of Repeal in Kesh.
        Mira now believes:
          debtors: Those jailed for the tax are to be freed. [Repeal]
      """,
  )
}

test "a character waits for a road, is held up, and isn't swayed by old news" with scenarios {
  expect_output(
    """
      empire E, garbles 0%
      town Aurel
      town Orm
      town Kesh
      road Aurel - Orm, takes 3 days
      road Orm - Kesh, takes 4 days, by sea
      closure Gales, on Orm - Kesh, from day 2, until day 5
      closure Snow, on Aurel - Orm, from day 11, until day 15
      decree Tax, from Aurel, on day 1
        rate: Pay three measures.
      decree Relief, from Kesh, on day 6, amends Tax
        rate: Pay two measures.
      decree Repeal, from Orm, on day 10, cancels Tax
      character Tam, in Kesh
      journey Tam, rides Orm - Aurel - Orm, on day 9, speed 50%
      journey Tam, sails Kesh - Orm, on day 2, speed 150%
      """,
    "follow e tam",
    """
      The travels of Tam

      Day 1 (1 Spring)
        Starts in Kesh.

      Day 6 (6 Spring)
        Reads Relief in Kesh.
        Tam now believes:
          rate: Pay two measures. [Relief]
        Leaves Kesh for Orm.

      Day 9 (9 Spring)
        Reaches Orm.
        Leaves Orm for Aurel.

      Day 20 (20 Spring)
        Reaches Aurel.
          Held up on the way for 5 days: Snow.
        Reads Tax in Aurel.
        Leaves Aurel for Orm.

      Day 26 (26 Spring)
        Reaches Orm.
        Reads Repeal in Orm.
        Tam now obeys no clause of Tax.
      """,
  )
}

test "a latecomer reads just the copies that a town has kept, in force or not" with scenarios {
  expect_output(
    "{worlds.valley}\ncharacter Una, in Peak\njourney Una, rides Peak - Port, on day 11",
    "follow e Una",
    """
      The travels of Una

      Day 1 (1 Spring)
        Starts in Peak.

      Day 11 (11 Spring)
        Leaves Peak for Port.

      Day 13 (13 Spring)
        Reaches Port.
        Reads Tax in Port.
        Reads Repeal in Port.
        Una now obeys no clause of Tax.
      """,
  )
}

test "a character hears the best copy in the room, from the first named who has it" with scenarios {
  expect_output(
    worlds.trial,
    "follow e Ivo",
    """
      The travels of Ivo

      Day 1 (1 Spring)
        Starts in Orm.

      Day 4 (4 Spring)
        Reads Tax in Orm.
        Ivo now believes:
          rate: Pay three measures. [Tax]

      Day 7 (7 Spring)
        Leaves Orm for Kesh.

      Day 11 (11 Spring)
        Reaches Kesh.
        Hears a better copy of Tax from Mira, in The Trial.
        Hears Muster from Tam, in The Trial.
        Ivo now believes:
          levy: Send forty men. [Muster]
      """,
  )
}

test "a character has no new belief when clauses only change places" with scenarios {
  expect_output(
    worlds.overtaken_tax,
    "follow e Mira",
    """
      The travels of Mira

      Day 1 (1 Spring)
        Starts in Kesh.

      Day 8 (8 Spring)
        Reads Relief in Kesh.
        Mira now believes:
          due: Pay by spring. [Relief]
          rate: Pay two measures. [Relief]

      Day 31 (31 Spring)
        Reads Tax in Kesh.
      """,
  )
}
