// What `news` prints.
import server/scenarios
import /src/main { expect_output }
import /src/worlds

test "the news says who hears last, too late or never" with scenarios {
  expect_output(
    worlds.valley,
    "news e",
    """
      Tax, issued at Aurel on day 1 (1 Spring)
        Ford  day 2     1 day old
        Port  day 3    2 days old
        Peak  day 23  22 days old
        Last to hear: Peak, on day 23.
        Never heard in: Isle.
        Old news at Peak on day 23: Repeal got there first.

      Repeal (cancels Tax), issued at Aurel on day 10 (10 Spring)
        Ford  day 11   1 day old
        Port  day 12  2 days old
        Peak  day 14  4 days old
        Last to hear: Peak, on day 14.
        Never heard in: Isle.
      """,
  )
}

test "the news says that a correction is too soon, if its decree comes later or never"
    with scenarios {
  expect_output(
    "{worlds.hasty_relief}\ndecree Defiance, from Isle, on day 8, cancels Tax",
    "news e",
    """
      Tax, issued at Aurel on day 1 (1 Spring)
        Kesh  day 7  6 days old
        Last to hear: Kesh, on day 7.
        Never heard in: Isle.
        Old news at Kesh on day 7: Relief got there first.

      Relief (amends Tax), issued at Kesh on day 6 (6 Spring)
        Too soon: Kesh doesn't hear of Tax until day 7.
        Aurel  day 13  7 days old
        Last to hear: Aurel, on day 13.
        Never heard in: Isle.

      Defiance (cancels Tax), issued at Isle on day 8 (8 Spring)
        Too soon: Isle never hears of Tax.
        Never heard in: Aurel, Kesh.
      """,
  )
}
