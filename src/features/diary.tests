// What `diary` prints.
import server/scenarios
import /src/main { expect_output }
import /src/worlds

test "a diary shows old news arriving last, and changing nothing" with scenarios {
  expect_output(
    worlds.valley,
    "diary e peak",
    """
      The diary of Peak

      Day 14 (14 Spring)
        Herald brings Repeal (cancels Tax) from Port, 4 days old.
          Copied 3 times: at Aurel on day 10, at Ford on day 11, at Port on day 12.
        Peak now obeys no clause of Tax.

      Day 23 (23 Spring)
        Mule brings Tax from Aurel, 22 days old.
          Held up on the way for 19 days: Snow.
          Copied once: at Aurel on day 1.
          Old news: Repeal got here first.
      """,
  )
}

test "a diary shows a garbled copy giving way to a better one" with scenarios {
  expect_output(
    worlds.valley,
    "diary e Port",
    """
      The diary of Port

      Day 3 (3 Spring)
        Post brings Tax from Ford, 2 days old.
          Copied twice: at Aurel on day 1, at Ford on day 2.
          Garbled at Ford on day 2, in "rate": Send 30 eels.
        Port now believes:
          rate: Send 30 eels. [Tax, garbled at Ford on day 2]

      Day 6 (6 Spring)
        Barge brings Tax from Aurel, 5 days old.
          Copied once: at Aurel on day 1.
          It replaces the town's copy, which was copied twice.
        Port now believes:
          rate: Send 3 eels. [Tax]

      Day 12 (12 Spring)
        Post brings Repeal (cancels Tax) from Ford, 2 days old.
          Copied twice: at Aurel on day 10, at Ford on day 11.
        Port now obeys no clause of Tax.
      """,
  )
}

test "a diary says why a rival copy is set aside" with scenarios {
  expect_output(
    worlds.crossroads,
    "diary e Cross",
    """
      The diary of Cross

      Day 3 (3 Spring)
        Post brings Tax from Ford, 2 days old.
          Copied twice: at Aurel on day 1, at Ford on day 2.
          Garbled at Ford on day 2, in "rate": Send 30 eels.
          Garbled at Ford on day 2, in "due": Send by dawn.
        Cross now believes:
          rate: Send 30 eels. [Tax, garbled at Ford on day 2]
          due: Send by dawn. [Tax, garbled at Ford on day 2]

      Day 4 (4 Spring)
        Mule brings Tax from Hill, 3 days old.
          Copied twice: at Aurel on day 1, at Hill on day 2.
          Set aside: the town's copy was copied as often, and came first.

      Day 5 (5 Spring)
        Tinker brings Tax from Mill, 4 days old.
          Copied 3 times: at Aurel on day 1, at Hill on day 2, at Mill on day 4.
          Set aside: the town's copy was copied only twice.

      Day 10 (10 Spring)
        Repeal (cancels Tax) is issued here.
        Cross now obeys no clause of Tax.

      Day 20 (20 Spring)
        Restoration (cancels Repeal) is issued here.
        Cross now believes:
          rate: Send 30 eels. [Tax, garbled at Ford on day 2]
          due: Send by dawn. [Tax, garbled at Ford on day 2]
      """,
  )
}

test "a town that no courier visits hears nothing" with scenarios {
  expect_output(worlds.valley, "diary e Isle", "The diary of Isle\n\nNo letter ever arrives.")
}

test "a diary says that a correction is too soon, but not on the day that its decree comes"
    with scenarios {
  expect_output(
    "{worlds.hasty_relief}\ndecree Delay, from Kesh, on day 7, amends Tax\n  due: Pay by spring.",
    "diary e Kesh",
    """
      The diary of Kesh

      Day 6 (6 Spring)
        Relief (amends Tax) is issued here.
          Too soon: Kesh doesn't hear of Tax until day 7.
        Kesh now believes:
          rate: Pay two measures. [Relief]

      Day 7 (7 Spring)
        Post brings Tax from Aurel, 6 days old.
          Copied once: at Aurel on day 1.
          Old news: Relief got here first.
        Delay (amends Tax) is issued here.
        Kesh now believes:
          rate: Pay two measures. [Relief]
          due: Pay by spring. [Delay]
      """,
  )
}

test "a diary has no new belief when clauses only change places" with scenarios {
  expect_output(
    worlds.overtaken_tax,
    "diary e Kesh",
    """
      The diary of Kesh

      Day 8 (8 Spring)
        The Herald brings Relief (amends Tax) from Aurel, 3 days old.
          Copied once: at Aurel on day 5.
        Kesh now believes:
          due: Pay by spring. [Relief]
          rate: Pay two measures. [Relief]

      Day 31 (31 Spring)
        The Cart brings Tax from Aurel, 30 days old.
          Copied once: at Aurel on day 1.
          Old news: Relief got here first.
      """,
  )
}

test "a tax can be repealed, restored at a new rate, and repealed again" with scenarios {
  expect_output(
    """
      town Aurel
      decree Tax, from Aurel, on day 1
        rate: Pay three measures.
      decree Repeal, from Aurel, on day 5, cancels Tax
        debtors: Free the debtors.
      decree Restore, from Aurel, on day 10, cancels Repeal
        rate: Pay four measures.
      decree Last Repeal, from Aurel, on day 15, cancels Tax
      decree Arrears, from Aurel, on day 20, amends Tax
        arrears: Old debts stand.
      """,
    "diary e Aurel",
    """
      The diary of Aurel

      Day 1 (1 Spring)
        Tax is issued here.
        Aurel now believes:
          rate: Pay three measures. [Tax]

      Day 5 (5 Spring)
        Repeal (cancels Tax) is issued here.
        Aurel now believes:
          debtors: Free the debtors. [Repeal]

      Day 10 (10 Spring)
        Restore (cancels Repeal) is issued here.
        Aurel now believes:
          rate: Pay four measures. [Restore]

      Day 15 (15 Spring)
        Last Repeal (cancels Tax) is issued here.
        Aurel now obeys no clause of Tax.

      Day 20 (20 Spring)
        Arrears (amends Tax) is issued here.
        Aurel now believes:
          arrears: Old debts stand. [Arrears]
      """,
  )
}
