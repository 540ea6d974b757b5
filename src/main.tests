// The helpers that run the real main on a simulated machine, and the tests of its options and exit
// codes. The tests of each feature are in features/.
import random
import server/scenarios { CommandResult, read_file, run_command, write_file }
import ./worlds

// Runs `scene` on a machine that has the empire in a file named "e".
pub fn with_empire(file: [u8], scene: fn()) {
  scenarios.run(main, autostart: false, files: [("e", file)], scene)
}

pub fn expect_output(file: [u8], arguments: Str, lines: Str) {
  expect_result(file, arguments, CommandResult { stdout: "{lines}\n" })
}

pub fn expect_mistake(file: [u8], arguments: Str, message: Str) {
  expect_result(file, arguments, CommandResult { exit_code: 1, stderr: "orders: e, {message}\n" })
}

pub fn expect_bad_request(file: [u8], arguments: Str, message: Str) {
  expect_result(file, arguments, CommandResult { exit_code: 2, stderr: "orders: {message}\n" })
}

fn expect_result(file: [u8], arguments: Str, expected: CommandResult) {
  with_empire(file, () => { expect run_command(arguments) == expected })
}

test "a map is animated, unless it's of one day" with scenarios {
  with_empire(worlds.valley, () => {
    expect run_command("map e --seconds 45").stdout.contains("dur='45s'")
    still = run_command("map e --day 4").stdout
    expect still.contains(">Day 4<") and not still.contains("<animate")
    expect run_command("map e --day 4 --seconds 45").exit_code == 2
    expect run_command("map e --day 0").exit_code == 2
  })
}

test "--out saves what would be printed, but never over the empire" with scenarios {
  with_empire(worlds.valley, () => {
    expect run_command("diary e Port -o saved") == CommandResult {}
    expect read_file("saved") == run_command("diary e Port").stdout
    expect run_command("diary e Port -o ./e").exit_code == 2
    expect read_file("e") == worlds.valley
  })
}

test "--about keeps one matter, by the name of any of its decrees" with scenarios {
  with_empire(worlds.valley, () => {
    write_file("two", "{worlds.valley}\ndecree Muster, from Port, on day 2\n men: Send ten.")
    expect run_command("diary two Port").stdout.contains("Muster is issued here.")
    expect run_command("diary two Port --about repeal") == run_command("diary e Port")
  })
}

test "a town can be asked for by a name that's pasted from the file" with scenarios {
  expect_output(
    "town St\u{a0}Orm",
    "diary e St\u{a0}Orm",
    "The diary of St Orm\n\nNo letter ever arrives.",
  )
}

test "either apostrophe finds a town, a decree or a topic" with scenarios {
  expect_output(
    """
      empire E, garbles 0%
      town King’s Ford
      town Kesh
      road King's Ford - Kesh, takes 2 days
      courier Post, rides Kesh - King’s Ford, every 1 days
      decree Queen’s Tax, from Kesh, on day 1
        widow’s share: Pay three measures.
      decree Relief, from Kesh, on day 3, amends Queen's Tax
        widow's share: Pay a day’s bread.
      """,
    `diary e "King's Ford" --about "Queen's Tax"`,
    """
      The diary of King’s Ford

      Day 3 (3 Spring)
        Post brings Queen’s Tax from Kesh, 2 days old.
          Copied once: at Kesh on day 1.
        King’s Ford now believes:
          widow's share: Pay three measures. [Queen’s Tax]

      Day 5 (5 Spring)
        Post brings Relief (amends Queen’s Tax) from Kesh, 2 days old.
          Copied once: at Kesh on day 3.
        King’s Ford now believes:
          widow's share: Pay a day’s bread. [Relief]
      """,
  )
}

test "two towns can't differ only by an apostrophe" with scenarios {
  expect_mistake(
    "town King’s Ford\ntown King's Ford\n",
    "news e",
    `line 2: there's already a town named "King's Ford"`,
  )
}

// Every kind of name has an apostrophe, in each place where one is given or referred to.
const possessives = """
  empire Queen's Land, garbles 0%
  season Wolf's Moon, lasts 3 days
  season Lamb's Moon, lasts 9 days
  town King's Ford, in Earl's March
  town Will-o'-th'-Wisp, in Earl's March
  road King's Ford - Will-o'-th'-Wisp, takes 2 days
  closure Snow, on King's Ford - Will-o'-th'-Wisp, in Wolf's Moon
  courier Abbot's Mule, rides King's Ford - Will-o'-th'-Wisp, every day, carries Queen's Tax
  character D'Arcy, in King's Ford
  journey D'Arcy, rides King's Ford - Will-o'-th'-Wisp, on day 2
  scene Boar's Head, in King's Ford, on day 2, with D'Arcy, mentions Queen's Relief
  decree Queen's Tax, from King's Ford, on day 1
    widow's share: Pay three.
  decree Queen's Relief, from King's Ford, on day 5, amends Queen's Tax
    widow's share: Pay two.
  decree Queen's Rigor, from King's Ford, on day 9, cancels Queen's Relief
  """

fn retyped(text: Str, edit rng: random.Rng) -> Text {
  var typed = ""
  for c in text.chars {
    typed.push_char(if c == '\'' and rng.chance(0.5) { '’' } else { c })
  }

  typed
}

test "any mix of apostrophes gives the same report, or the same mistake" (seed: u32)
    with scenarios {
  cases = [
    ("", `diary e "King's Ford" --about "Queen's Relief"`, 0),
    ("", "beliefs e 7", 0),
    ("", "news e", 0),
    ("", `follow e "D'Arcy"`, 0),
    ("", "scenes e", 0),
    ("slip Queen's Tax, at King's Ford, in widow's share, writes ten for three", "garbles e", 0),
    ("scene Boar's Head, in King's Ford, on day 3", "news e", 1),
    ("season Wolf's Moon, lasts 1 day", "news e", 1),
    ("town King's Ford", "news e", 1),
    ("courier Abbot's Mule, rides King's Ford - Will-o'-th'-Wisp, on day 1", "news e", 1),
    ("decree Queen's Tax, from King's Ford, on day 2\n rate: Pay.", "news e", 1),
    (" widow's share: Pay.\n widow's share: Pay again.", "news e", 1),
  ]

  var rng = random.new(seed)
  with_empire(possessives, () => {
    for (last_lines, arguments, exit_code) in cases {
      file = "{possessives}\n{last_lines}"
      write_file("e", file)
      straight = run_command(arguments)
      write_file("e", retyped(file, edit rng))
      mixed = run_command(retyped(arguments, edit rng))
      expect straight.exit_code == exit_code and mixed.exit_code == exit_code
      expect mixed.stdout.replace("’", "'") == straight.stdout
      expect mixed.stderr.replace("’", "'") == straight.stderr
    }
  })
}

test "the command line knows a name by just the spellings that the file does" {
  spellings = [
    "St Ås",
    "ST A\u{30a}S",
    "St  Ås",
    "St\tÅs",
    "St\u{a0}Ås",
    " St Ås ",
    "StÅs",
    "St As",
    "St Å's",
    "St Å’s",
  ]
  (given, asked) = (each(spellings), each(spellings))
  var is_known = true
  _ = reader.read("town {given}\ntown B\nroad B - {asked}, takes 1 day") catch _ {
    is_known = false
  }

  expect is_same_name(reader.read("town {given}").towns[0].name, asked) == is_known
}

test "each kind of failure has its message and exit code" with scenarios {
  expect_mistake(
    "town A\nroad A - B, takes 1 day",
    "diary e A",
    `line 2: there's no town named "B"`,
  )
  expect_bad_request(worlds.valley, "diary x A", `"x": no such file or folder`)
  expect_bad_request(worlds.valley, "diary e Rome", `there's no town named "Rome"`)
  expect_bad_request(worlds.valley, "diary e Port --about Toll", `there's no decree named "Toll"`)
  with_empire(worlds.valley, () => {
    expect run_command("diary e Port -o nowhere/saved").exit_code == 3
  })
}

test "a file with a Windows-1252 apostrophe is refused by its line" with scenarios {
  expect_mistake(
    concat(["town Aurel\ntown King", [0x92], "s Ford"]),
    "news e",
    "line 2: the line isn't UTF-8. Save the file as plain text in UTF-8",
  )
}

test "a stray byte anywhere in a file is a mistake on its own line" (position: u16, high: u8)
    with scenarios {
  var bytes = copy worlds.valley.bytes
  at = Int(position) % bytes.size
  bytes[at] = high | 0x80
  line = bytes[..at].count(byte => byte == '\n') + 1
  with_empire(bytes, () => {
    result = run_command("news e")
    expect result.exit_code == 1 and result.stderr.starts_with("orders: e, line {line}: ")
  })
}

test "a story of millions of days is told as readily as the same story in a few" with scenarios {
  unit = each(2, 1000, 1_000_000)
  speed = each(1, 50, 100)
  file = """
    season Sun, lasts {unit} days
    season Frost, lasts {unit} days
    town Near, garbles 100%
    town Far
    road Near - Far, takes {unit} days
    closure War, on Near - Far, from day 1, until day {unit}
    closure Ice, on Near - Far, in Frost
    courier Snail, rides Near - Far, every day, speed {speed}%
    decree Greeting, from Near, on day {unit}
      word: Hello.
    """

  with_empire(file, () => {
    // The war takes the first summer, and he rides through as many more as he needs.
    summers = 100 / speed
    day = (2 * summers + 1) * unit + 1
    expect run_command("news e").stdout.contains("Last to hear: Far, on day {day}.")
    expect run_command("garbles e").stdout.contains("Reaches Far on day {day}.")
    expect run_command("beliefs e {day - 1}").stdout.contains("Far has heard nothing.")

    entries = run_command("diary e Far").stdout
    delay = "Held up on the way for {((summers - 1) * unit).with_noun("day")}: Ice."
    expect entries.contains("\nDay {day} ") and entries.contains(delay) == (summers > 1)

    picture = run_command("map e").stdout
    expect picture.contains(">Day {day}<") and picture.count(">Ice<") == summers + 1
  })
}

test "a damaged file is either refused by its line, or told in full" (
  seed: u8,
  position: u16,
  new_byte: u8?,
) {
  with_slips = worlds.tangled(seed) + worlds.slip_lines(worlds.draw_slips(seed))
  var bytes = each(worlds.tangled(seed), worlds.Novel.draw(seed).file, with_slips).into_bytes()
  at = Int(position) % bytes.size
  if new_byte is some(byte) { bytes[at] = byte } else { bytes.truncate(at) }
  text = bytes.utf8_lossy()
  empire = reader.read(text) catch mistake {
    new_lines = bytes.count(byte => byte is 0x0b..=0x0d)  // These bytes end a line too.
    expect 1 <= mistake.line <= max(text.lines().size + new_lines, 1)
    return
  }

  reports = [
    diary.write(empire, TownId(0)),
    beliefs.write(empire, 20),
    news.write(empire),
    garbles.write(empire),
    scenes.write(empire),
  ]
  expect reports.all(report => report.ends_with("\n"))
  for who: CharacterId, _ in empire.characters { expect follow.write(empire, who).ends_with("\n") }
}

test "a journey that starts too soon is a mistake, and an unknown character a bad request"
    with scenarios {
  expect_bad_request(worlds.floods, "follow e Nobody", `there's no character named "Nobody"`)
  expect_mistake(
    "{worlds.floods}\njourney Mira, rides Kesh - Orm, on day 9",
    "follow e Mira",
    "line 17: this journey must start where Mira last stopped: in Kesh, on day 10 or later",
  )
}

test "follow and scenes take --about, --seed and -o" with scenarios {
  command = each("follow e Tam", "scenes e")
  with_empire(worlds.trial, () => {
    whole = run_command(command).stdout
    expect run_command("{command} -o saved") == CommandResult {} and read_file("saved") == whole

    muster = run_command("{command} --about Muster").stdout
    expect muster.contains("levy: Send forty men.") and not muster.contains("Tax")

    reseeded = run_command("{command} --seed 2").stdout
    write_file("e", worlds.trial.replace("empire E", "empire E, seed 2"))
    expect reseeded != whole and reseeded == run_command(command).stdout
  })
}

test "a missing word or a second slip is a mistake on the slip's line" with scenarios {
  slip = "slip Tax, at Orm, in rate, writes"
  (slips, message) = each(
    ("{slip} bushel for measure", `line 13: the clause on "rate" has no word "measure"`),
    (
      "{slip} thirty for three\n{slip} bushels for measures",
      `line 14: Tax already has a slip at Orm in "rate"`,
    ),
  )

  expect_mistake("{worlds.taxed_west}\n{slips}", "news e", message)
}

test "a slip can't name a sum without its sign" with scenarios {
  file = worlds.taxed_west.replace("three measures", "£5")
  expect_mistake(
    "{file}\nslip Tax, at Orm, in rate, writes £50 for 5",
    "news e",
    `line 13: the clause on "rate" has no word "5"`,
  )
}
