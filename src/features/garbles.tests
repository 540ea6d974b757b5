// What `garbles` prints, and garbles by chance.
import server/scenarios { run_command, write_file }
import /src/main { expect_output, with_empire }
import /src/worlds

test "a garble is traced to its town and day" with scenarios {
  expect_output(
    worlds.valley,
    "garbles e",
    """
      Tax, "rate": garbled at Ford on day 2 (2 Spring)
        Issued as: Send 3 eels.
        Copied as: Send 30 eels.
        Reaches Port on day 3.
        Port obeys it from day 3 until day 6.
      """,
  )
}

test "a garble that comes twice counts from the first, and can be obeyed again" with scenarios {
  expect_output(
    worlds.crossroads,
    "garbles e",
    """
      Tax, "rate": garbled at Ford on day 2 (2 Spring)
        Issued as: Send 3 eels.
        Copied as: Send 30 eels.
        Reaches Cross on day 3, Mill on day 7.
        Cross obeys it from day 3 until day 10.
        Cross obeys it from day 20, and is never put right.

      Tax, "due": garbled at Ford on day 2 (2 Spring)
        Issued as: Send by dusk.
        Copied as: Send by dawn.
        Reaches Cross on day 3, Mill on day 7.
        Cross obeys it from day 3 until day 10.
        Cross obeys it from day 20, and is never put right.
      """,
  )
}

test "a garble that only characters believe is obeyed by nobody" with scenarios {
  expect_output(
    """
      empire E, garbles 0%
      town Aurel
      town Orm
      town Kesh
      town Dun
      road Aurel - Orm, takes 3 days
      road Orm - Kesh, takes 4 days
      road Kesh - Dun, takes 2 days
      courier The Post, rides Aurel - Orm - Kesh, on day 1, one way
      decree Tax, from Aurel, on day 1
        rate: Pay three measures.
      decree Repeal, from Kesh, on day 2, cancels Tax
      slip Tax, at Orm, in rate, writes thirty for three
      character Mira, in Kesh
      character Tam, in Dun
      journey Mira, rides Kesh - Dun, on day 8
      scene The Inn, in Dun, on day 10, with Mira, with Tam, mentions Tax
      """,
    "garbles e",
    """
      Tax, "rate": garbled at Orm on day 4 (4 Spring)
        Issued as: Pay three measures.
        Copied as: Pay thirty measures.
        Reaches Kesh on day 8.
        Nobody obeys it.
      """,
  )
}

test "--seed changes the garbles, and the same seed repeats them" with scenarios {
  with_empire(worlds.tangled(3), () => {
    write_file("other", worlds.tangled(3).replace("seed 3", "seed 4"))
    expect run_command("garbles e") != run_command("garbles other")
    expect run_command("garbles e --seed 4") == run_command("garbles other")
  })
}

test "a chance garble keeps a sum's sign, and a clause's dashes" with scenarios {
  file = """
    {worlds.west.replace("town Orm", "town Orm, garbles 100%")}
    decree Tax, from Aurel, on day 1
      fine: Forfeit £5.
      rate: Give three—no more—than barley.
      tithe: Give 9%.
    confuse barley - parley
    """

  with_empire(file, () => {
    expect run_command("diary e Kesh").stdout.lines().last_items(3).join("\n") == """
          fine: Forfeit £50. [Tax, garbled at Orm on day 4]
          rate: Give three—no more—than parley. [Tax, garbled at Orm on day 4]
          tithe: Give 90%. [Tax, garbled at Orm on day 4]
      """
  })
}
