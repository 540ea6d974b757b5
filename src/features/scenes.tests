// What `scenes` prints, and what a scene leaves alone.
import server/scenarios
import /src/main { expect_output }
import /src/worlds

test "a scene lists who is absent, what's too soon, and beliefs before the talk" with scenarios {
  expect_output(
    worlds.trial,
    "scenes e",
    """
      The Inn, in Kesh on day 9 (9 Spring)
        Absent: Una is in Aurel.
        Absent: Ivo is on the road from Orm to Kesh.
        Too soon: nobody here has heard of Repeal.
        On Tax
          Kesh goes by Tax, and hasn't heard of Repeal.
            rate: Receive three measures. [Tax, garbled at Orm on day 4]
          Tam goes by Tax, and hasn't heard of Repeal.
            rate: Receive three measures. [Tax, garbled at Orm on day 4]
          Mira goes by Tax, and hasn't heard of Repeal.
            rate: Pay three measures. [Tax]
        On Muster
          Kesh has heard nothing.
          Tam has heard nothing.
          Mira goes by Muster.
            levy: Send forty men. [Muster]

      The Trial, in Kesh on day 11 (11 Spring)
        On Tax
          Kesh goes by Tax, and hasn't heard of Repeal.
            rate: Receive three measures. [Tax, garbled at Orm on day 4]
          Tam goes by Tax, and hasn't heard of Repeal.
            rate: Receive three measures. [Tax, garbled at Orm on day 4]
          Ivo goes by Tax, and hasn't heard of Repeal.
            rate: Pay three measures. [Tax]
          Mira goes by Tax, and hasn't heard of Repeal.
            rate: Pay three measures. [Tax]
        On Muster
          Kesh has heard nothing.
          Tam goes by Muster.
            levy: Send forty men. [Muster]
          Ivo has heard nothing.
          Mira goes by Muster.
            levy: Send forty men. [Muster]
      """,
  )
}

test "one day's scenes follow the file's order, and --about drops only other matters"
    with scenarios {
  expect_output(
    """
      empire E, garbles 0%
      town Aurel
      town Kesh
      road Aurel - Kesh, takes 2 days
      decree Tax, from Aurel, on day 2
        rate: Pay three measures.
      decree Curfew, from Kesh, on day 9
        hour: Be indoors by dusk.
      character Mira, in Aurel
      character D’Arcy, in Kesh
      character Ivo, in Kesh
      journey Mira, rides Aurel - Kesh - Aurel, on day 2
      scene Prologue, in Kesh, on day 1
      scene Dawn, in Kesh, on day 4, with D’Arcy, with Ivo, mentions Tax, mentions Curfew
      scene Noon, in Kesh, on day 4, with Mira, with d'arcy, mentions Tax
      scene Dusk, in Kesh, on day 4, with D’Arcy, with Ivo, mentions Tax
      """,
    "scenes e --about Tax",
    """
      Prologue, in Kesh on day 1 (1 Spring)

      Dawn, in Kesh on day 4 (4 Spring)
        Too soon: nobody here has heard of Tax.
        On Tax
          Kesh has heard nothing.
          D’Arcy has heard nothing.
          Ivo has heard nothing.

      Noon, in Kesh on day 4 (4 Spring)
        On Tax
          Kesh has heard nothing.
          Mira goes by Tax.
            rate: Pay three measures. [Tax]
          D’Arcy has heard nothing.

      Dusk, in Kesh on day 4 (4 Spring)
        On Tax
          Kesh has heard nothing.
          D’Arcy goes by Tax.
            rate: Pay three measures. [Tax]
          Ivo has heard nothing.
      """,
  )
}

test "an empire may have no scenes" with scenarios {
  expect_output(worlds.valley, "scenes e", "There are no scenes.")
}

test "a town doesn't hear what's said in its inn" with scenarios {
  expect_output(
    "{worlds.floods}\nscene The Inn, in Kesh, on day 10, with Mira, mentions Salt Tax",
    "diary e Kesh",
    """
      The diary of Kesh

      Day 17 (17 Spring)
        The Herald brings Repeal (cancels Salt Tax) from Orm, 7 days old.
          Copied twice: at Aurel on day 10, at Orm on day 13.
          Garbled at Orm on day 13, in "debtors": Those jailed for the tax are to be fined.
        Kesh now believes:
          debtors: Those jailed for the tax are to be fined. [Repeal, garbled at Orm on day 13]

      Day 34 (34 Spring)
        The Post brings Salt Tax from Aurel, 33 days old.
          Held up on the way for 27 days: Floods.
          Copied once: at Aurel on day 1.
          Old news: Repeal got here first.

      Day 37 (37 Spring)
        The Post brings Repeal (cancels Salt Tax) from Aurel, 27 days old.
          Copied once: at Aurel on day 31.
          It replaces the town's copy, which was copied twice.
        Kesh now believes:
          debtors: Those jailed for the tax are to be freed. [Repeal]
      """,
  )
}
