// The helpers that run the real main on a simulated machine, and the tests of its options and exit
// codes. The tests of each feature are in features/.
import random
import server/scenarios { CommandResult, read_file, run_command, write_file }
import ./worlds

// Runs `scene` on a machine that has the empire in a file named "e".
pub fn with_empire(file: [u8], scene: fn()) {
  scenarios.run(main, autostart: false, files: [("e", file)], scene)
}

pub fn expect_output(file: [u8], arguments: Str, lines: Str) {
  expect_result(file, arguments, CommandResult { stdout: "{lines}\n" })
}

pub fn expect_mistake(file: [u8], arguments: Str, message: Str) {
  expect_result(file, arguments, CommandResult { exit_code: 1, stderr: "orders: e, {message}\n" })
}

pub fn expect_bad_request(file: [u8], arguments: Str, message: Str) {
  expect_result(file, arguments, CommandResult { exit_code: 2, stderr: "orders: {message}\n" })
}

fn expect_result(file: [u8], arguments: Str, expected: CommandResult) {
  with_empire(file, () => { expect run_command(arguments) == expected })
}

test "a garble is traced to its town and day" with scenarios {
  expect_output(
    worlds.valley,
    "garbles e",
    """
      Tax, "rate": garbled at Ford on day 2 (2 Spring)
        Issued as: Send 3 eels.
        Copied as: Send 30 eels.
        Reaches Port on day 3.
        Port obeys it from day 3 until day 6.
      """,
  )
}

test "a garble that comes twice counts from the first, and can be obeyed again" with scenarios {
  expect_output(
    worlds.crossroads,
    "garbles e",
    """
      Tax, "rate": garbled at Ford on day 2 (2 Spring)
        Issued as: Send 3 eels.
        Copied as: Send 30 eels.
        Reaches Cross on day 3, Mill on day 7.
        Cross obeys it from day 3 until day 10.
        Cross obeys it from day 20, and is never put right.

      Tax, "due": garbled at Ford on day 2 (2 Spring)
        Issued as: Send by dusk.
        Copied as: Send by dawn.
        Reaches Cross on day 3, Mill on day 7.
        Cross obeys it from day 3 until day 10.
        Cross obeys it from day 20, and is never put right.
      """,
  )
}

test "--seed changes the garbles, and the same seed repeats them" with scenarios {
  with_empire(worlds.tangled(3), () => {
    write_file("other", worlds.tangled(3).replace("seed 3", "seed 4"))
    expect run_command("garbles e") != run_command("garbles other")
    expect run_command("garbles e --seed 4") == run_command("garbles other")
  })
}

test "a map is animated, unless it's of one day" with scenarios {
  with_empire(worlds.valley, () => {
    expect run_command("map e --seconds 45").stdout.contains("dur='45s'")
    still = run_command("map e --day 4").stdout
    expect still.contains(">Day 4<") and not still.contains("<animate")
    expect run_command("map e --day 4 --seconds 45").exit_code == 2
    expect run_command("map e --day 0").exit_code == 2
  })
}

test "--out saves what would be printed, but never over the empire" with scenarios {
  with_empire(worlds.valley, () => {
    expect run_command("diary e Port -o saved") == CommandResult {}
    expect read_file("saved") == run_command("diary e Port").stdout
    expect run_command("diary e Port -o ./e").exit_code == 2
    expect read_file("e") == worlds.valley
  })
}

test "--about keeps one matter, by the name of any of its decrees" with scenarios {
  with_empire(worlds.valley, () => {
    write_file("two", "{worlds.valley}\ndecree Muster, from Port, on day 2\n men: Send ten.")
    expect run_command("diary two Port").stdout.contains("Muster is issued here.")
    expect run_command("diary two Port --about repeal") == run_command("diary e Port")
  })
}

test "a town can be asked for by a name that's pasted from the file" with scenarios {
  expect_output(
    "town St\u{a0}Orm",
    "diary e St\u{a0}Orm",
    "The diary of St Orm\n\nNo letter ever arrives.",
  )
}

test "either apostrophe finds a town, a decree or a topic" with scenarios {
  expect_output(
    """
      empire E, garbles 0%
      town King’s Ford
      town Kesh
      road King's Ford - Kesh, takes 2 days
      courier Post, rides Kesh - King’s Ford, every 1 days
      decree Queen’s Tax, from Kesh, on day 1
        widow’s share: Pay three measures.
      decree Relief, from Kesh, on day 3, amends Queen's Tax
        widow's share: Pay a day’s bread.
      """,
    `diary e "King's Ford" --about "Queen's Tax"`,
    """
      The diary of King’s Ford

      Day 3 (3 Spring)
        Post brings Queen’s Tax from Kesh, 2 days old.
          Copied once: at Kesh on day 1.
        King’s Ford now believes:
          widow's share: Pay three measures. [Queen’s Tax]

      Day 5 (5 Spring)
        Post brings Relief (amends Queen’s Tax) from Kesh, 2 days old.
          Copied once: at Kesh on day 3.
        King’s Ford now believes:
          widow's share: Pay a day’s bread. [Relief]
      """,
  )
}

test "two towns can't differ only by an apostrophe" with scenarios {
  expect_mistake(
    "town King’s Ford\ntown King's Ford\n",
    "news e",
    `line 2: there's already a town named "King's Ford"`,
  )
}

// Every kind of name has an apostrophe, in each place where one is given or referred to.
const possessives = """
  empire Queen's Land, garbles 0%
  season Wolf's Moon, lasts 3 days
  season Lamb's Moon, lasts 9 days
  town King's Ford, in Earl's March
  town Will-o'-th'-Wisp, in Earl's March
  road King's Ford - Will-o'-th'-Wisp, takes 2 days
  closure Snow, on King's Ford - Will-o'-th'-Wisp, in Wolf's Moon
  courier Abbot's Mule, rides King's Ford - Will-o'-th'-Wisp, every day, carries Queen's Tax
  character D'Arcy, in King's Ford
  journey D'Arcy, rides King's Ford - Will-o'-th'-Wisp, on day 2
  scene Boar's Head, in King's Ford, on day 2, with D'Arcy, mentions Queen's Relief
  decree Queen's Tax, from King's Ford, on day 1
    widow's share: Pay three.
  decree Queen's Relief, from King's Ford, on day 5, amends Queen's Tax
    widow's share: Pay two.
  decree Queen's Rigor, from King's Ford, on day 9, cancels Queen's Relief
  """

fn retyped(text: Str, edit rng: random.Rng) -> Text {
  var typed = ""
  for c in text.chars {
    typed.push_char(if c == '\'' and rng.chance(0.5) { '’' } else { c })
  }

  typed
}

test "any mix of apostrophes gives the same report, or the same mistake" (seed: u32)
    with scenarios {
  cases = [
    ("", `diary e "King's Ford" --about "Queen's Relief"`, 0),
    ("", "beliefs e 7", 0),
    ("", "news e", 0),
    ("", `follow e "D'Arcy"`, 0),
    ("", "scenes e", 0),
    ("slip Queen's Tax, at King's Ford, in widow's share, writes ten for three", "garbles e", 0),
    ("scene Boar's Head, in King's Ford, on day 3", "news e", 1),
    ("season Wolf's Moon, lasts 1 day", "news e", 1),
    ("town King's Ford", "news e", 1),
    ("courier Abbot's Mule, rides King's Ford - Will-o'-th'-Wisp, on day 1", "news e", 1),
    ("decree Queen's Tax, from King's Ford, on day 2\n rate: Pay.", "news e", 1),
    (" widow's share: Pay.\n widow's share: Pay again.", "news e", 1),
  ]

  var rng = random.new(seed)
  with_empire(possessives, () => {
    for (last_lines, arguments, exit_code) in cases {
      file = "{possessives}\n{last_lines}"
      write_file("e", file)
      straight = run_command(arguments)
      write_file("e", retyped(file, edit rng))
      mixed = run_command(retyped(arguments, edit rng))
      expect straight.exit_code == exit_code and mixed.exit_code == exit_code
      expect mixed.stdout.replace("’", "'") == straight.stdout
      expect mixed.stderr.replace("’", "'") == straight.stderr
    }
  })
}

test "the command line knows a name by just the spellings that the file does" {
  spellings = [
    "St Ås",
    "ST A\u{30a}S",
    "St  Ås",
    "St\tÅs",
    "St\u{a0}Ås",
    " St Ås ",
    "StÅs",
    "St As",
    "St Å's",
    "St Å’s",
  ]
  (given, asked) = (each(spellings), each(spellings))
  var is_known = true
  _ = reader.read("town {given}\ntown B\nroad B - {asked}, takes 1 day") catch _ {
    is_known = false
  }

  expect is_same_name(reader.read("town {given}").towns[0].name, asked) == is_known
}

test "each kind of failure has its message and exit code" with scenarios {
  expect_mistake(
    "town A\nroad A - B, takes 1 day",
    "diary e A",
    `line 2: there's no town named "B"`,
  )
  expect_bad_request(worlds.valley, "diary x A", `"x": no such file or folder`)
  expect_bad_request(worlds.valley, "diary e Rome", `there's no town named "Rome"`)
  expect_bad_request(worlds.valley, "diary e Port --about Toll", `there's no decree named "Toll"`)
  with_empire(worlds.valley, () => {
    expect run_command("diary e Port -o nowhere/saved").exit_code == 3
  })
}

test "a file with a Windows-1252 apostrophe is refused by its line" with scenarios {
  expect_mistake(
    concat(["town Aurel\ntown King", [0x92], "s Ford"]),
    "news e",
    "line 2: the line isn't UTF-8. Save the file as plain text in UTF-8",
  )
}

test "a stray byte anywhere in a file is a mistake on its own line" (position: u16, high: u8)
    with scenarios {
  var bytes = copy worlds.valley.bytes
  at = Int(position) % bytes.size
  bytes[at] = high | 0x80
  line = bytes[..at].count(byte => byte == '\n') + 1
  with_empire(bytes, () => {
    result = run_command("news e")
    expect result.exit_code == 1 and result.stderr.starts_with("orders: e, line {line}: ")
  })
}

test "a story of millions of days is told as readily as the same story in a few" with scenarios {
  unit = each(2, 1000, 1_000_000)
  speed = each(1, 50, 100)
  file = """
    season Sun, lasts {unit} days
    season Frost, lasts {unit} days
    town Near, garbles 100%
    town Far
    road Near - Far, takes {unit} days
    closure War, on Near - Far, from day 1, until day {unit}
    closure Ice, on Near - Far, in Frost
    courier Snail, rides Near - Far, every day, speed {speed}%
    decree Greeting, from Near, on day {unit}
      word: Hello.
    """

  with_empire(file, () => {
    // The war takes the first summer, and he rides through as many more as he needs.
    summers = 100 / speed
    day = (2 * summers + 1) * unit + 1
    expect run_command("news e").stdout.contains("Last to hear: Far, on day {day}.")
    expect run_command("garbles e").stdout.contains("Reaches Far on day {day}.")
    expect run_command("beliefs e {day - 1}").stdout.contains("Far has heard nothing.")

    entries = run_command("diary e Far").stdout
    delay = "Held up on the way for {((summers - 1) * unit).with_noun("day")}: Ice."
    expect entries.contains("\nDay {day} ") and entries.contains(delay) == (summers > 1)

    picture = run_command("map e").stdout
    expect picture.contains(">Day {day}<") and picture.count(">Ice<") == summers + 1
  })
}

test "a damaged file is either refused by its line, or told in full" (
  seed: u8,
  position: u16,
  new_byte: u8?,
) {
  with_slips = worlds.tangled(seed) + worlds.slip_lines(worlds.draw_slips(seed))
  var bytes = each(worlds.tangled(seed), worlds.Novel.draw(seed).file, with_slips).into_bytes()
  at = Int(position) % bytes.size
  if new_byte is some(byte) { bytes[at] = byte } else { bytes.truncate(at) }
  text = bytes.utf8_lossy()
  empire = reader.read(text) catch mistake {
    new_lines = bytes.count(byte => byte is 0x0b..=0x0d)  // These bytes end a line too.
    expect 1 <= mistake.line <= max(text.lines().size + new_lines, 1)
    return
  }

  reports = [
    diary.write(empire, TownId(0)),
    beliefs.write(empire, 20),
    news.write(empire),
    garbles.write(empire),
    scenes.write(empire),
  ]
  expect reports.all(report => report.ends_with("\n"))
  for who: CharacterId, _ in empire.characters { expect follow.write(empire, who).ends_with("\n") }
}

test "a journey that starts too soon is a mistake, and an unknown character a bad request"
    with scenarios {
  expect_bad_request(worlds.floods, "follow e Nobody", `there's no character named "Nobody"`)
  expect_mistake(
    "{worlds.floods}\njourney Mira, rides Kesh - Orm, on day 9",
    "follow e Mira",
    "line 17: this journey must start where Mira last stopped: in Kesh, on day 10 or later",
  )
}

test "follow and scenes take --about, --seed and -o" with scenarios {
  command = each("follow e Tam", "scenes e")
  with_empire(worlds.trial, () => {
    whole = run_command(command).stdout
    expect run_command("{command} -o saved") == CommandResult {} and read_file("saved") == whole

    muster = run_command("{command} --about Muster").stdout
    expect muster.contains("levy: Send forty men.") and not muster.contains("Tax")

    reseeded = run_command("{command} --seed 2").stdout
    write_file("e", worlds.trial.replace("empire E", "empire E, seed 2"))
    expect reseeded != whole and reseeded == run_command(command).stdout
  })
}

const west = """
  empire E, garbles 0%
  town Aurel, in West
  town Orm, in West
  town Kesh, in West
  town Dun, in West
  road Aurel - Orm, takes 3 days
  road Orm - Kesh, takes 4 days
  road Kesh - Dun, takes 2 days
  courier The Post, rides Aurel - Orm - Kesh - Dun, on day 1, one way
  """

const taxed_west = """
  {west}
  decree Tax, from Aurel, on day 1
    rate: Pay three measures.
    mercy: Widows shall pay.
  """

test "a chosen slip travels like any other garble" with scenarios {
  expect_output(
    """
      {taxed_west}
      slip Tax, at Orm, in rate, writes thirty for three
      """,
    "diary e Dun",
    """
      The diary of Dun

      Day 10 (10 Spring)
        The Post brings Tax from Kesh, 9 days old.
          Copied 3 times: at Aurel on day 1, at Orm on day 4, at Kesh on day 8.
          Garbled at Orm on day 4, in "rate": Pay thirty measures.
        Dun now believes:
          rate: Pay thirty measures. [Tax, garbled at Orm on day 4]
          mercy: Widows shall pay. [Tax]
      """,
  )
}

test "a chosen slip is made whatever the seed or the chance, and not in its town's own copy"
    with scenarios {
  expect_output(
    """
      {west.replace("town Orm", "town Orm, garbles 100%")}
      decree Tax, from Aurel, on day 1
        rate: Threescore houses owe salt. (Three, and three again.)
      slip tax, writes thirty for three, in Rate, at orm
      """,
    "beliefs e 8 --seed 99",
    """
      E, at the end of day 8 (8 Spring)

      On Tax
        West, which is divided
          Aurel goes by Tax.
            rate: Threescore houses owe salt. (Three, and three again.) [Tax]
          Orm goes by Tax.
            rate: Threescore houses owe salt. (Three, and three again.) [Tax]
          Kesh goes by Tax.
            rate: Threescore houses owe salt. (Thirty, and three again.) [Tax, garbled at Orm on day 4]
          Dun has heard nothing.
      """,
  )
}

test "a chosen slip is made again in each copy" with scenarios {
  expect_output(
    """
      {taxed_west}
      slip Tax, at Orm, in rate, writes thirty for three
      road Orm - Dun, takes 1 day
      road Aurel - Kesh, takes 6 days
      courier The Carter, rides Orm - Dun, on day 12, one way
      courier The Herald, rides Aurel - Kesh, on day 14, one way
      """,
    "garbles e",
    """
      Tax, "rate": garbled at Orm on day 4 (4 Spring)
        Issued as: Pay three measures.
        Copied as: Pay thirty measures.
        Reaches Kesh on day 8, Dun on day 10.
        Kesh obeys it from day 8 until day 20.
        Dun obeys it from day 10 until day 13.

      Tax, "rate": garbled at Orm on day 12 (12 Spring)
        Issued as: Pay three measures.
        Copied as: Pay thirty measures.
        Reaches Dun on day 13.
        Dun obeys it from day 13, and is never put right.
      """,
  )
}

test "a character reads chosen slips, and sheds them as she nears the original" with scenarios {
  expect_output(
    """
      {taxed_west}
      slip Tax, at Orm, in rate, writes thirty for three
      slip Tax, at Aurel, in mercy, writes shall not for shall
      character Mira, in Kesh
      journey Mira, rides Kesh - Orm - Aurel, on day 8
      """,
    "follow e Mira",
    """
      The travels of Mira

      Day 1 (1 Spring)
        Starts in Kesh.

      Day 8 (8 Spring)
        Reads Tax in Kesh.
        Mira now believes:
          rate: Pay thirty measures. [Tax, garbled at Orm on day 4]
          mercy: Widows shall not pay. [Tax, garbled at Aurel on day 1]
        Leaves Kesh for Orm.

      Day 12 (12 Spring)
        Reaches Orm.
        Reads a better copy of Tax in Orm.
        Mira now believes:
          rate: Pay three measures. [Tax]
          mercy: Widows shall not pay. [Tax, garbled at Aurel on day 1]
        Leaves Orm for Aurel.

      Day 15 (15 Spring)
        Reaches Aurel.
        Reads a better copy of Tax in Aurel.
        Mira now believes:
          rate: Pay three measures. [Tax]
          mercy: Widows shall pay. [Tax]
      """,
  )
}

test "a clause that's already garbled is passed on, and not given a chosen slip too"
    with scenarios {
  by_choice = "{taxed_west}\nslip Tax, at Aurel, in rate, writes receive for pay"
  by_chance = taxed_west.replace("town Aurel", "town Aurel, garbles 100%")
  file = each(by_choice, by_chance)
  with_empire("{file}\nslip Tax, at Orm, in rate, writes bushels for measures", () => {
    expect run_command("diary e Dun").stdout
      .contains("rate: Receive three measures. [Tax, garbled at Aurel on day 1]")
    expect run_command("garbles e").stdout.ends_with("the slip at Orm is never made.\n")
  })
}

test "the map and the scenes show a chosen slip just as they do the same garble by chance"
    with scenarios {
  command = each("map e", "map e --day 9", "scenes e")
  file = """
    {west}
    decree Tax, from Aurel, on day 1
      rate: Send 3 eels.
    character Mira, in Dun
    scene Inn, in Dun, on day 10, with Mira
    """

  with_empire(file.replace("town Orm", "town Orm, garbles 100%"), () => {
    by_chance = run_command(command)
    write_file("e", "{file}\nslip Tax, at Orm, in rate, writes 30 for 3")
    expect run_command(command) == by_chance and by_chance.stdout.contains("Send 30 eels.")
  })
}

test "a missing word or a second slip is a mistake on the slip's line" with scenarios {
  slip = "slip Tax, at Orm, in rate, writes"
  (slips, message) = each(
    ("{slip} bushel for measure", `line 13: the clause on "rate" has no word "measure"`),
    (
      "{slip} thirty for three\n{slip} bushels for measures",
      `line 14: Tax already has a slip at Orm in "rate"`,
    ),
  )

  expect_mistake("{taxed_west}\n{slips}", "news e", message)
}

test "--about drops the slips that are never made on other matters" with scenarios {
  expect_output(
    """
      {taxed_west}
      decree Muster, from Aurel, on day 1
        levy: Send forty men.
      slip Muster, at Dun, in levy, writes hens for men
      slip Tax, at Dun, in mercy, writes windows for widows
      slip Tax, at Dun, in rate, writes thirty for three
      """,
    "garbles e --about Tax",
    """
      No clause is garbled.

      Tax, "mercy": the slip at Dun is never made.

      Tax, "rate": the slip at Dun is never made.
      """,
  )
}

test "a slip is never made in a decree that its town no longer passes on" with scenarios {
  expect_output(
    """
      {west}
      decree Tax, from Aurel, on day 1
        rate: Pay three measures.
      slip Tax, at Orm, in rate, writes thirty for three
      slip Relief, at Kesh, in rate, writes from for for
      decree Relief, from Orm, on day 4, amends Tax
        rate: Take three measures for the temple.
      """,
    "garbles e",
    """
      Relief, "rate": garbled at Kesh on day 8 (8 Spring)
        Issued as: Take three measures for the temple.
        Copied as: Take three measures from the temple.
        Reaches Dun on day 10.
        Dun obeys it from day 10, and is never put right.

      Tax, "rate": the slip at Orm is never made.
      """,
  )
}

test "slips that are never made are listed in the file's order, across matters" with scenarios {
  expect_output(
    """
      {taxed_west}
      town Isle
      decree Muster, from Aurel, on day 2
        levy: Send forty men.
      slip tax, at isle, in Mercy, writes windows for widows
      slip Muster, at Aurel, in levy, writes hens for men
      slip Tax, at Dun, in rate, writes thirty for three
      slip Tax, at Dun, in mercy, writes windows for widows
      """,
    "garbles e",
    """
      No clause is garbled.

      Tax, "mercy": the slip at Isle is never made.

      Muster, "levy": the slip at Aurel is never made.

      Tax, "rate": the slip at Dun is never made.

      Tax, "mercy": the slip at Dun is never made.
      """,
  )
}

// Expects Kesh's diary to show what Orm's slips make of the tax. Each row has a topic, its words as
// issued, what the slip writes, and the words as copied.
fn expect_slips(rows: [(Str, Str, Str, Str)]) {
  var clauses = "", slips = "", garbles = "", beliefs = ""
  for (topic, issued, change, copied) in rows {
    clauses += "\n  {topic}: {issued}"
    slips += "\nslip Tax, at Orm, in {topic}, writes {change}"
    garbles += "\n    Garbled at Orm on day 4, in \"{topic}\": {copied}"
    beliefs += "\n    {topic}: {copied} [Tax, garbled at Orm on day 4]"
  }

  expect_output(
    "{west}\ndecree Tax, from Aurel, on day 1{clauses}{slips}",
    "diary e Kesh",
    """
      The diary of Kesh

      Day 8 (8 Spring)
        The Post brings Tax from Orm, 7 days old.
          Copied twice: at Aurel on day 1, at Orm on day 4.{garbles}
        Kesh now believes:{beliefs}
      """,
  )
}

test "a slip changes a word beside a dash, and not a later one" with scenarios {
  expect_slips([
    (
      "rate",
      "Pay three—no more—within three days.",
      "thirty for three",
      "Pay thirty—no more—within three days.",
    ),
  ])
}

test "a slip's word ends at a dash or an ellipsis, but not at a hyphen" with scenarios {
  expect_slips([
    ("rate", "Pay three…or die.", "thirty for three", "Pay thirty…or die."),
    (
      "due",
      "Pay...by winter--or by winter next.",
      "spring for winter",
      "Pay...by spring--or by winter next.",
    ),
    (
      "mercy",
      "Hear this—“Widows” pay none.",
      "windows for widows",
      "Hear this—“Windows” pay none.",
    ),
    (
      "levy",
      "Send three-score men, or two–three carts.",
      "thirty for three",
      "Send three-score men, or two–thirty carts.",
    ),
    ("toll", "Pay 3–4 coins.", "5–6 for 3–4", "Pay 5–6 coins."),
  ])
}

test "a slip's old word has its % or £, and the new words replace both" with scenarios {
  expect_slips([
    ("rate", "Within 10 days pay 10%.", "20% for 10%", "Within 10 days pay 20%."),
    ("tithe", "Pay 10%.", "half for 10%", "Pay half."),
    ("fine", "Pay £10.", "about £20 for £10", "Pay about £20."),
    ("toll", "Pay a toll (£5)—or wait.", "$5 for £5", "Pay a toll ($5)—or wait."),
    ("due", "Pay 10% within 10 days.", "20 for 10", "Pay 10% within 20 days."),
  ])
}

test "a slip can't name a sum without its sign" with scenarios {
  file = taxed_west.replace("three measures", "£5")
  expect_mistake(
    "{file}\nslip Tax, at Orm, in rate, writes £50 for 5",
    "news e",
    `line 13: the clause on "rate" has no word "5"`,
  )
}

test "a chance garble keeps a sum's sign, and a clause's dashes" with scenarios {
  file = """
    {west.replace("town Orm", "town Orm, garbles 100%")}
    decree Tax, from Aurel, on day 1
      fine: Forfeit £5.
      rate: Give three—no more—than barley.
      tithe: Give 9%.
    confuse barley - parley
    """

  with_empire(file, () => {
    expect run_command("diary e Kesh").stdout.lines().last_items(3).join("\n") == """
          fine: Forfeit £50. [Tax, garbled at Orm on day 4]
          rate: Give three—no more—than parley. [Tax, garbled at Orm on day 4]
          tithe: Give 90%. [Tax, garbled at Orm on day 4]
      """
  })
}
