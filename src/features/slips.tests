// The garbles that the novelist chooses.
import server/scenarios { run_command, write_file }
import /src/main { expect_output, with_empire }
import /src/worlds

// Expects Kesh's diary to show what Orm's slips make of the tax. Each row has a topic, its words as
// issued, what the slip writes, and the words as copied.
fn expect_slips(rows: [(Str, Str, Str, Str)]) {
  var clauses = "", slips = "", garbles = "", beliefs = ""
  for (topic, issued, change, copied) in rows {
    clauses += "\n  {topic}: {issued}"
    slips += "\nslip Tax, at Orm, in {topic}, writes {change}"
    garbles += "\n    Garbled at Orm on day 4, in \"{topic}\": {copied}"
    beliefs += "\n    {topic}: {copied} [Tax, garbled at Orm on day 4]"
  }

  expect_output(
    "{worlds.west}\ndecree Tax, from Aurel, on day 1{clauses}{slips}",
    "diary e Kesh",
    """
      The diary of Kesh

      Day 8 (8 Spring)
        The Post brings Tax from Orm, 7 days old.
          Copied twice: at Aurel on day 1, at Orm on day 4.{garbles}
        Kesh now believes:{beliefs}
      """,
  )
}

test "a chosen slip travels like any other garble" with scenarios {
  expect_output(
    """
      {worlds.taxed_west}
      slip Tax, at Orm, in rate, writes thirty for three
      """,
    "diary e Dun",
    """
      The diary of Dun

      Day 10 (10 Spring)
        The Post brings Tax from Kesh, 9 days old.
          Copied 3 times: at Aurel on day 1, at Orm on day 4, at Kesh on day 8.
          Garbled at Orm on day 4, in "rate": Pay thirty measures.
        Dun now believes:
          rate: Pay thirty measures. [Tax, garbled at Orm on day 4]
          mercy: Widows shall pay. [Tax]
      """,
  )
}

test "a chosen slip is made whatever the seed or the chance, and not in its town's own copy"
    with scenarios {
  expect_output(
    """
      {worlds.west.replace("town Orm", "town Orm, garbles 100%")}
      decree Tax, from Aurel, on day 1
        rate: Threescore houses owe salt. (Three, and three again.)
      slip tax, writes thirty for three, in Rate, at orm
      """,
    "beliefs e 8 --seed 99",
    """
      E, at the end of day 8 (8 Spring)

      On Tax
        West, which is divided
          Aurel goes by Tax.
            rate: Threescore houses owe salt. (Three, and three again.) [Tax]
          Orm goes by Tax.
            rate: Threescore houses owe salt. (Three, and three again.) [Tax]
          Kesh goes by Tax.
            rate: Threescore houses owe salt. (Thirty, and three again.) [Tax, garbled at Orm on day 4]
          Dun has heard nothing.
      """,
  )
}

test "a chosen slip is made again in each copy" with scenarios {
  expect_output(
    """
      {worlds.taxed_west}
      slip Tax, at Orm, in rate, writes thirty for three
      road Orm - Dun, takes 1 day
      road Aurel - Kesh, takes 6 days
      courier The Carter, rides Orm - Dun, on day 12, one way
      courier The Herald, rides Aurel - Kesh, on day 14, one way
      """,
    "garbles e",
    """
      Tax, "rate": garbled at Orm on day 4 (4 Spring)
        Issued as: Pay three measures.
        Copied as: Pay thirty measures.
        Reaches Kesh on day 8, Dun on day 10.
        Kesh obeys it from day 8 until day 20.
        Dun obeys it from day 10 until day 13.

      Tax, "rate": garbled at Orm on day 12 (12 Spring)
        Issued as: Pay three measures.
        Copied as: Pay thirty measures.
        Reaches Dun on day 13.
        Dun obeys it from day 13, and is never put right.
      """,
  )
}

test "a character reads chosen slips, and sheds them as she nears the original" with scenarios {
  expect_output(
    """
      {worlds.taxed_west}
      slip Tax, at Orm, in rate, writes thirty for three
      slip Tax, at Aurel, in mercy, writes shall not for shall
      character Mira, in Kesh
      journey Mira, rides Kesh - Orm - Aurel, on day 8
      """,
    "follow e Mira",
    """
      The travels of Mira

      Day 1 (1 Spring)
        Starts in Kesh.

      Day 8 (8 Spring)
        Reads Tax in Kesh.
        Mira now believes:
          rate: Pay thirty measures. [Tax, garbled at Orm on day 4]
          mercy: Widows shall not pay. [Tax, garbled at Aurel on day 1]
        Leaves Kesh for Orm.

      Day 12 (12 Spring)
        Reaches Orm.
        Reads a better copy of Tax in Orm.
        Mira now believes:
          rate: Pay three measures. [Tax]
          mercy: Widows shall not pay. [Tax, garbled at Aurel on day 1]
        Leaves Orm for Aurel.

      Day 15 (15 Spring)
        Reaches Aurel.
        Reads a better copy of Tax in Aurel.
        Mira now believes:
          rate: Pay three measures. [Tax]
          mercy: Widows shall pay. [Tax]
      """,
  )
}

test "a clause that's already garbled is passed on, and not given a chosen slip too"
    with scenarios {
  by_choice = "{worlds.taxed_west}\nslip Tax, at Aurel, in rate, writes receive for pay"
  by_chance = worlds.taxed_west.replace("town Aurel", "town Aurel, garbles 100%")
  file = each(by_choice, by_chance)
  with_empire("{file}\nslip Tax, at Orm, in rate, writes bushels for measures", () => {
    expect run_command("diary e Dun").stdout
      .contains("rate: Receive three measures. [Tax, garbled at Aurel on day 1]")
    expect run_command("garbles e").stdout.ends_with("the slip at Orm is never made.\n")
  })
}

test "the map and the scenes show a chosen slip just as they do the same garble by chance"
    with scenarios {
  command = each("map e", "map e --day 9", "scenes e")
  file = """
    {worlds.west}
    decree Tax, from Aurel, on day 1
      rate: Send 3 eels.
    character Mira, in Dun
    scene Inn, in Dun, on day 10, with Mira
    """

  with_empire(file.replace("town Orm", "town Orm, garbles 100%"), () => {
    by_chance = run_command(command)
    write_file("e", "{file}\nslip Tax, at Orm, in rate, writes 30 for 3")
    expect run_command(command) == by_chance and by_chance.stdout.contains("Send 30 eels.")
  })
}

test "a slip changes a word beside a dash, and not a later one" with scenarios {
  expect_slips([
    (
      "rate",
      "Pay three—no more—within three days.",
      "thirty for three",
      "Pay thirty—no more—within three days.",
    ),
  ])
}

test "a slip's word ends at a dash or an ellipsis, but not at a hyphen" with scenarios {
  expect_slips([
    ("rate", "Pay three…or die.", "thirty for three", "Pay thirty…or die."),
    (
      "due",
      "Pay...by winter--or by winter next.",
      "spring for winter",
      "Pay...by spring--or by winter next.",
    ),
    (
      "mercy",
      "Hear this—“Widows” pay none.",
      "windows for widows",
      "Hear this—“Windows” pay none.",
    ),
    (
      "levy",
      "Send three-score men, or two–three carts.",
      "thirty for three",
      "Send three-score men, or two–thirty carts.",
    ),
    ("toll", "Pay 3–4 coins.", "5–6 for 3–4", "Pay 5–6 coins."),
  ])
}

test "a slip's old word has its % or £, and the new words replace both" with scenarios {
  expect_slips([
    ("rate", "Within 10 days pay 10%.", "20% for 10%", "Within 10 days pay 20%."),
    ("tithe", "Pay 10%.", "half for 10%", "Pay half."),
    ("fine", "Pay £10.", "about £20 for £10", "Pay about £20."),
    ("toll", "Pay a toll (£5)—or wait.", "$5 for £5", "Pay a toll ($5)—or wait."),
    ("due", "Pay 10% within 10 days.", "20 for 10", "Pay 10% within 20 days."),
  ])
}

test "slips and a confusion can each change a word that has punctuation, in one copy"
    with scenarios {
  expect_output(
    """
      empire E, garbles 100%
      town Aurel
      town Orm
      road Aurel - Orm, takes 3 days
      courier The Post, rides Aurel - Orm, on day 1, one way
      decree Tax, from Aurel, on day 1
        goods: Bring eels (& elks).
        place: Go to St. Anne.
        weight: Bring each lb. of lard.
      confuse lb. - oz.
      slip Tax, at Aurel, in goods, writes or for &
      slip Tax, at Aurel, in place, writes Mt. for St.
      """,
    "beliefs e 4",
    """
      E, at the end of day 4 (4 Spring)

      On Tax
        In no province
          Aurel goes by Tax.
            goods: Bring eels (& elks). [Tax]
            place: Go to St. Anne. [Tax]
            weight: Bring each lb. of lard. [Tax]
          Orm goes by Tax.
            goods: Bring eels (or elks). [Tax, garbled at Aurel on day 1]
            place: Go to Mt. Anne. [Tax, garbled at Aurel on day 1]
            weight: Bring each oz. of lard. [Tax, garbled at Aurel on day 1]
      """,
  )
}

test "a slip is never made in a decree that its town no longer passes on" with scenarios {
  expect_output(
    """
      {worlds.west}
      decree Tax, from Aurel, on day 1
        rate: Pay three measures.
      slip Tax, at Orm, in rate, writes thirty for three
      slip Relief, at Kesh, in rate, writes from for for
      decree Relief, from Orm, on day 4, amends Tax
        rate: Take three measures for the temple.
      """,
    "garbles e",
    """
      Relief, "rate": garbled at Kesh on day 8 (8 Spring)
        Issued as: Take three measures for the temple.
        Copied as: Take three measures from the temple.
        Reaches Dun on day 10.
        Dun obeys it from day 10, and is never put right.

      Tax, "rate": the slip at Orm is never made.
      """,
  )
}

test "slips that are never made are listed in the file's order, across matters" with scenarios {
  expect_output(
    """
      {worlds.taxed_west}
      town Isle
      decree Muster, from Aurel, on day 2
        levy: Send forty men.
      slip tax, at isle, in Mercy, writes windows for widows
      slip Muster, at Aurel, in levy, writes hens for men
      slip Tax, at Dun, in rate, writes thirty for three
      slip Tax, at Dun, in mercy, writes windows for widows
      """,
    "garbles e",
    """
      No clause is garbled.

      Tax, "mercy": the slip at Isle is never made.

      Muster, "levy": the slip at Aurel is never made.

      Tax, "rate": the slip at Dun is never made.

      Tax, "mercy": the slip at Dun is never made.
      """,
  )
}

test "--about drops the slips that are never made on other matters" with scenarios {
  expect_output(
    """
      {worlds.taxed_west}
      decree Muster, from Aurel, on day 1
        levy: Send forty men.
      slip Muster, at Dun, in levy, writes hens for men
      slip Tax, at Dun, in mercy, writes windows for widows
      slip Tax, at Dun, in rate, writes thirty for three
      """,
    "garbles e --about Tax",
    """
      No clause is garbled.

      Tax, "mercy": the slip at Dun is never made.

      Tax, "rate": the slip at Dun is never made.
      """,
  )
}
