// What `beliefs` prints.
import server/scenarios { run_command }
import /src/main { expect_output, with_empire }
import /src/worlds

const repealed_tax = """
  empire E, garbles 0%
  town Aurel
  town Kesh
  road Aurel - Kesh, takes 2 days
  courier Post, rides Aurel - Kesh, every 1 days
  decree Tax, from Aurel, on day 1
    rate: Pay three measures.
  decree Raise, from Aurel, on day 5, amends Tax
    rate: Pay five measures.
    due: Pay at once.
  decree Relief, from Aurel, on day 10, cancels Raise
    rate: Pay two measures.
  decree Repeal, from Aurel, on day 15, cancels Tax
  """

test "beliefs are listed by province, with the decrees that each town has yet to hear"
    with scenarios {
  expect_output(
    worlds.valley,
    "beliefs e 11",
    """
      The Valley, at the end of day 11 (11 Spring)

      On Tax
        Crown
          Aurel goes by Repeal (cancels Tax).
          Ford goes by Repeal (cancels Tax).
        Coast, which is divided
          Port goes by Tax, and hasn't heard of Repeal.
            rate: Send 3 eels. [Tax]
          Isle has heard nothing.
        In no province
          Peak has heard nothing.
      """,
  )
}

test "a province is divided if its towns have one decree in different words" with scenarios {
  with_empire(worlds.crossroads, () => {
    report = run_command("beliefs e 4").stdout
    expect report.contains("\n  Crown\n") and report.contains("\n  Hills, which is divided\n")
  })
}

test "a decree is listed as unheard from the day that it's issued" with scenarios {
  with_empire(worlds.crossroads, () => {
    expect run_command("beliefs e 9").stdout.contains("Hill goes by Tax.\n")
    expect run_command("beliefs e 10").stdout
      .contains("Hill goes by Tax, and hasn't heard of Repeal.\n")
  })
}

test "there are no beliefs before the first decree" with scenarios {
  expect_output(
    """
      town Aurel
      decree Tax, from Aurel, on day 5
        rate: Pay three measures.
      """,
    "beliefs e 4",
    """
      The Empire, at the end of day 4 (4 Spring)

      No decree has been issued yet.
      """,
  )
}

test "a repeal ends the rate that was set by canceling an amendment" with scenarios {
  expect_output(
    repealed_tax,
    "beliefs e 16",
    """
      E, at the end of day 16 (16 Spring)

      On Tax
        In no province
          Aurel goes by Repeal (cancels Tax).
          Kesh goes by Relief (cancels Raise), and hasn't heard of Repeal.
            rate: Pay two measures. [Relief]
      """,
  )
}

test "canceling a repeal brings back what the town obeyed without it" with scenarios {
  expect_output(
    "{repealed_tax}\ndecree Restore, from Aurel, on day 20, cancels Repeal",
    "beliefs e 21",
    """
      E, at the end of day 21 (21 Spring)

      On Tax
        In no province
          Aurel goes by Restore (cancels Repeal).
            rate: Pay two measures. [Relief]
          Kesh goes by Repeal (cancels Tax), and hasn't heard of Restore.
      """,
  )
}

test "once an older decree has come, its order of topics is the one that's listed" with scenarios {
  with_empire(worlds.overtaken_tax, () => {
    (due, rate) =
      ("      due: Pay by spring. [Relief]\n", "      rate: Pay two measures. [Relief]\n")
    expect run_command("beliefs e 30").stdout.ends_with(due + rate)
    expect run_command("beliefs e 31").stdout.ends_with(rate + due)
  })
}
