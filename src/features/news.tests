// What `news` prints.
import server/scenarios
import /src/main { expect_output }
import /src/worlds

test "the news says who hears last, too late or never" with scenarios {
  expect_output(
    worlds.valley,
    "news e",
    """
      Tax, issued at Aurel on day 1 (1 Spring)
        Ford  day 2     1 day old
        Port  day 3    2 days old
        Peak  day 23  22 days old
        Last to hear: Peak, on day 23.
        Never heard in: Isle.
        Old news at Peak on day 23: Repeal got there first.

      Repeal (cancels Tax), issued at Aurel on day 10 (10 Spring)
        Ford  day 11   1 day old
        Port  day 12  2 days old
        Peak  day 14  4 days old
        Last to hear: Peak, on day 14.
        Never heard in: Isle.
      """,
  )
}

test "a decree is never heard if one courier has stopped, and the other carries only another"
    with scenarios {
  expect_output(
    """
      empire E, garbles 0%
      town Aurel
      town Orm
      town Kesh
      road Aurel - Orm, takes 3 days
      road Aurel - Kesh, takes 3 days
      courier The Post, rides Aurel - Orm, every 5 days, from day 2, until day 11
      courier The Herald, rides Aurel - Kesh, every day, from day 7, carries Tax
      decree Tax, from Aurel, on day 3
        rate: Pay three measures.
      decree Muster, from Aurel, on day 8
        levy: Send forty men.
      """,
    "news e",
    """
      Tax, issued at Aurel on day 3 (3 Spring)
        Orm   day 10  7 days old
        Kesh  day 10  7 days old
        Last to hear: Orm, Kesh, on day 10.

      Muster, issued at Aurel on day 8 (8 Spring)
        Never heard in: Orm, Kesh.
      """,
  )
}

test "the news says that a correction is too soon, if its decree comes later or never"
    with scenarios {
  expect_output(
    "{worlds.hasty_relief}\ndecree Defiance, from Isle, on day 8, cancels Tax",
    "news e",
    """
      Tax, issued at Aurel on day 1 (1 Spring)
        Kesh  day 7  6 days old
        Last to hear: Kesh, on day 7.
        Never heard in: Isle.
        Old news at Kesh on day 7: Relief got there first.

      Relief (amends Tax), issued at Kesh on day 6 (6 Spring)
        Too soon: Kesh doesn't hear of Tax until day 7.
        Aurel  day 13  7 days old
        Last to hear: Aurel, on day 13.
        Never heard in: Isle.

      Defiance (cancels Tax), issued at Isle on day 8 (8 Spring)
        Too soon: Isle never hears of Tax.
        Never heard in: Aurel, Kesh.
      """,
  )
}
