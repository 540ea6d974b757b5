// What `diary` prints.
import server/scenarios
import /src/main { expect_output }
import /src/worlds

test "a diary shows old news arriving last, and changing nothing" with scenarios {
  expect_output(
    worlds.valley,
    "diary e peak",
    """
      The diary of Peak

      Day 14 (14 Spring)
        Herald brings Repeal (cancels Tax) from Port, 4 days old.
          Copied 3 times: at Aurel on day 10, at Ford on day 11, at Port on day 12.
        Peak now obeys no clause of Tax.

      Day 23 (23 Spring)
        Mule brings Tax from Aurel, 22 days old.
          Held up on the way for 19 days: Snow.
          Copied once: at Aurel on day 1.
          Old news: Repeal got here first.
      """,
  )
}

test "a diary shows a garbled copy giving way to a better one" with scenarios {
  expect_output(
    worlds.valley,
    "diary e Port",
    """
      The diary of Port

      Day 3 (3 Spring)
        Post brings Tax from Ford, 2 days old.
          Copied twice: at Aurel on day 1, at Ford on day 2.
          Garbled at Ford on day 2, in "rate": Send 30 eels.
        Port now believes:
          rate: Send 30 eels. [Tax, garbled at Ford on day 2]

      Day 6 (6 Spring)
        Barge brings Tax from Aurel, 5 days old.
          Copied once: at Aurel on day 1.
          It replaces the town's copy, which was copied twice.
        Port now believes:
          rate: Send 3 eels. [Tax]

      Day 12 (12 Spring)
        Post brings Repeal (cancels Tax) from Ford, 2 days old.
          Copied twice: at Aurel on day 10, at Ford on day 11.
        Port now obeys no clause of Tax.
      """,
  )
}

test "a diary says why a rival copy is set aside" with scenarios {
  expect_output(
    worlds.crossroads,
    "diary e Cross",
    """
      The diary of Cross

      Day 3 (3 Spring)
        Post brings Tax from Ford, 2 days old.
          Copied twice: at Aurel on day 1, at Ford on day 2.
          Garbled at Ford on day 2, in "rate": Send 30 eels.
          Garbled at Ford on day 2, in "due": Send by dawn.
        Cross now believes:
          rate: Send 30 eels. [Tax, garbled at Ford on day 2]
          due: Send by dawn. [Tax, garbled at Ford on day 2]

      Day 4 (4 Spring)
        Mule brings Tax from Hill, 3 days old.
          Copied twice: at Aurel on day 1, at Hill on day 2.
          Set aside: the town's copy was copied as often, and came first.

      Day 5 (5 Spring)
        Tinker brings Tax from Mill, 4 days old.
          Copied 3 times: at Aurel on day 1, at Hill on day 2, at Mill on day 4.
          Set aside: the town's copy was copied only twice.

      Day 10 (10 Spring)
        Repeal (cancels Tax) is issued here.
        Cross now obeys no clause of Tax.

      Day 20 (20 Spring)
        Restoration (cancels Repeal) is issued here.
        Cross now believes:
          rate: Send 30 eels. [Tax, garbled at Ford on day 2]
          due: Send by dawn. [Tax, garbled at Ford on day 2]
      """,
  )
}

test "of two equally good copies that arrive together, the one that set out first wins"
    with scenarios {
  expect_output(
    """
      empire E, garbles 0%
      town Aurel
      town Orm
      town Dun
      town Pell
      town Kesh
      road Aurel - Orm, takes 1 day
      road Aurel - Dun, takes 2 days
      road Orm - Kesh, takes 3 days
      road Dun - Kesh, takes 2 days
      road Dun - Pell, takes 1 day
      road Pell - Kesh, takes 3 days
      courier The Mule, rides Aurel - Dun - Kesh, on day 1, one way
      courier The Post, rides Aurel - Orm - Kesh, on day 1, one way
      courier The Tinker, rides Dun - Pell - Kesh, on day 3, one way
      decree Tax, from Aurel, on day 1
        rate: Pay three measures.
      slip Tax, at Orm, in rate, writes thirty for three
      """,
    "diary e Kesh",
    """
      The diary of Kesh

      Day 5 (5 Spring)
        The Post brings Tax from Orm, 4 days old.
          Copied twice: at Aurel on day 1, at Orm on day 2.
          Garbled at Orm on day 2, in "rate": Pay thirty measures.
        The Mule brings Tax from Dun, 4 days old.
          Copied twice: at Aurel on day 1, at Dun on day 3.
          Set aside: the town's copy was copied as often, and came first.
        Kesh now believes:
          rate: Pay thirty measures. [Tax, garbled at Orm on day 2]

      Day 7 (7 Spring)
        The Tinker brings Tax from Pell, 6 days old.
          Copied 3 times: at Aurel on day 1, at Dun on day 3, at Pell on day 4.
          Set aside: the town's copy was copied only twice.
      """,
  )
}

test "a diary counts the days that a season stops a rider on the road, and not his wait in town"
    with scenarios {
  expect_output(
    """
      empire E, garbles 0%
      season Sun, lasts 10 days
      season Frost, lasts 5 days
      town Aurel
      town Kesh
      road Aurel - Kesh, takes 4 days
      closure Snow, on Aurel - Kesh, in Frost
      courier The Post, rides Aurel - Kesh, on day 8, speed 150%
      courier The Cart, rides Kesh - Aurel, on day 24, one way
      decree Muster, from Kesh, on day 12
        levy: Send forty men.
      """,
    "diary e Aurel",
    """
      The diary of Aurel

      Day 19 (4 Sun, year 2)
        The Post brings Muster from Kesh, 7 days old.
          Copied once: at Kesh on day 16.
        Aurel now believes:
          levy: Send forty men. [Muster]

      Day 33 (3 Sun, year 3)
        The Cart brings Muster from Kesh, 21 days old.
          Held up on the way for 5 days: Snow.
          Copied once: at Kesh on day 24.
          Set aside: the town's copy was copied as often, and came first.
      """,
  )
}

test "a town that no courier visits hears nothing" with scenarios {
  expect_output(worlds.valley, "diary e Isle", "The diary of Isle\n\nNo letter ever arrives.")
}

test "a diary says that a correction is too soon, but not on the day that its decree comes"
    with scenarios {
  expect_output(
    "{worlds.hasty_relief}\ndecree Delay, from Kesh, on day 7, amends Tax\n  due: Pay by spring.",
    "diary e Kesh",
    """
      The diary of Kesh

      Day 6 (6 Spring)
        Relief (amends Tax) is issued here.
          Too soon: Kesh doesn't hear of Tax until day 7.
        Kesh now believes:
          rate: Pay two measures. [Relief]

      Day 7 (7 Spring)
        Post brings Tax from Aurel, 6 days old.
          Copied once: at Aurel on day 1.
          Old news: Relief got here first.
        Delay (amends Tax) is issued here.
        Kesh now believes:
          rate: Pay two measures. [Relief]
          due: Pay by spring. [Delay]
      """,
  )
}

test "a diary has no new belief when clauses only change places" with scenarios {
  expect_output(
    worlds.overtaken_tax,
    "diary e Kesh",
    """
      The diary of Kesh

      Day 8 (8 Spring)
        The Herald brings Relief (amends Tax) from Aurel, 3 days old.
          Copied once: at Aurel on day 5.
        Kesh now believes:
          due: Pay by spring. [Relief]
          rate: Pay two measures. [Relief]

      Day 31 (31 Spring)
        The Cart brings Tax from Aurel, 30 days old.
          Copied once: at Aurel on day 1.
          Old news: Relief got here first.
      """,
  )
}

test "going by a newer decree is a change of belief, even over the same clauses" with scenarios {
  expect_output(
    """
      town Aurel
      decree Tax, from Aurel, on day 1
        rate: Pay three measures.
      decree Raise, from Aurel, on day 2, amends Tax
        rate: Pay five measures.
      decree Relief, from Aurel, on day 3, amends Tax
        rate: Pay two measures.
      decree Retraction, from Aurel, on day 4, cancels Raise
      """,
    "diary e Aurel",
    """
      The diary of Aurel

      Day 1 (1 Spring)
        Tax is issued here.
        Aurel now believes:
          rate: Pay three measures. [Tax]

      Day 2 (2 Spring)
        Raise (amends Tax) is issued here.
        Aurel now believes:
          rate: Pay five measures. [Raise]

      Day 3 (3 Spring)
        Relief (amends Tax) is issued here.
        Aurel now believes:
          rate: Pay two measures. [Relief]

      Day 4 (4 Spring)
        Retraction (cancels Raise) is issued here.
        Aurel now believes:
          rate: Pay two measures. [Relief]
      """,
  )
}

test "a tax can be repealed, restored at a new rate, and repealed again" with scenarios {
  expect_output(
    """
      town Aurel
      decree Tax, from Aurel, on day 1
        rate: Pay three measures.
      decree Repeal, from Aurel, on day 5, cancels Tax
        debtors: Free the debtors.
      decree Restore, from Aurel, on day 10, cancels Repeal
        rate: Pay four measures.
      decree Last Repeal, from Aurel, on day 15, cancels Tax
      decree Arrears, from Aurel, on day 20, amends Tax
        arrears: Old debts stand.
      """,
    "diary e Aurel",
    """
      The diary of Aurel

      Day 1 (1 Spring)
        Tax is issued here.
        Aurel now believes:
          rate: Pay three measures. [Tax]

      Day 5 (5 Spring)
        Repeal (cancels Tax) is issued here.
        Aurel now believes:
          debtors: Free the debtors. [Repeal]

      Day 10 (10 Spring)
        Restore (cancels Repeal) is issued here.
        Aurel now believes:
          rate: Pay four measures. [Restore]

      Day 15 (15 Spring)
        Last Repeal (cancels Tax) is issued here.
        Aurel now obeys no clause of Tax.

      Day 20 (20 Spring)
        Arrears (amends Tax) is issued here.
        Aurel now believes:
          arrears: Old debts stand. [Arrears]
      """,
  )
}
