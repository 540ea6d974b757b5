// Mistakes in the novelist's file. reader.tests has the words of many more.
import server/scenarios { run_command }
import /src/empire { CharacterId, TownId }
import /src/main { expect_bad_request, expect_mistake, with_empire }
import /src/reader
import /src/reports/beliefs
import /src/reports/diary
import /src/reports/follow
import /src/reports/garbles
import /src/reports/news
import /src/reports/scenes
import /src/worlds

test "two towns can't differ only by an apostrophe" with scenarios {
  expect_mistake(
    "town King’s Ford\ntown King's Ford\n",
    "news e",
    `line 2: there's already a town named "King's Ford"`,
  )
}

test "two closures can't shut a road in every season" with scenarios {
  expect_mistake(
    """
      season Sun, lasts 10 days
      season Frost, lasts 5 days
      town Aurel
      town Kesh
      road Aurel - Kesh, takes 4 days
      closure Snow, on Aurel - Kesh, in Frost
      closure Floods, on Aurel - Kesh, in Sun
      """,
    "news e",
    "line 7: the road Aurel - Kesh would be closed all year",
  )
}

test "a journey that starts too soon is a mistake, and an unknown character a bad request"
    with scenarios {
  expect_bad_request(worlds.floods, "follow e Nobody", `there's no character named "Nobody"`)
  expect_mistake(
    "{worlds.floods}\njourney Mira, rides Kesh - Orm, on day 9",
    "follow e Mira",
    "line 17: this journey must start where Mira last stopped: in Kesh, on day 10 or later",
  )
}

test "a missing word or a second slip is a mistake on the slip's line" with scenarios {
  slip = "slip Tax, at Orm, in rate, writes"
  (slips, message) = each(
    ("{slip} bushel for measure", `line 13: the clause on "rate" has no word "measure"`),
    (
      "{slip} thirty for three\n{slip} bushels for measures",
      `line 14: Tax already has a slip at Orm in "rate"`,
    ),
  )

  expect_mistake("{worlds.taxed_west}\n{slips}", "news e", message)
}

test "a slip can't name a sum without its sign" with scenarios {
  file = worlds.taxed_west.replace("three measures", "£5")
  expect_mistake(
    "{file}\nslip Tax, at Orm, in rate, writes £50 for 5",
    "news e",
    `line 13: the clause on "rate" has no word "5"`,
  )
}

test "a file with a Windows-1252 apostrophe is refused by its line" with scenarios {
  expect_mistake(
    concat(["town Aurel\ntown King", [0x92], "s Ford"]),
    "news e",
    "line 2: the line isn't UTF-8. Save the file as plain text in UTF-8",
  )
}

test "a stray byte anywhere in a file is a mistake on its own line" (position: u16, high: u8)
    with scenarios {
  var bytes = copy worlds.valley.bytes
  at = Int(position) % bytes.size
  bytes[at] = high | 0x80
  line = bytes[..at].count(byte => byte == '\n') + 1
  with_empire(bytes, () => {
    result = run_command("news e")
    expect result.exit_code == 1 and result.stderr.starts_with("orders: e, line {line}: ")
  })
}

test "a damaged file is either refused by its line, or told in full" (
  seed: u8,
  position: u16,
  new_byte: u8?,
) {
  with_slips = worlds.tangled(seed) + worlds.slip_lines(worlds.draw_slips(seed))
  var bytes = each(worlds.tangled(seed), worlds.Novel.draw(seed).file, with_slips).into_bytes()
  at = Int(position) % bytes.size
  if new_byte is some(byte) { bytes[at] = byte } else { bytes.truncate(at) }
  text = bytes.utf8_lossy()
  empire = reader.read(text) catch mistake {
    new_lines = bytes.count(byte => byte is 0x0b..=0x0d)  // These bytes end a line too.
    expect 1 <= mistake.line <= max(text.lines().size + new_lines, 1)
    return
  }

  reports = [
    diary.write(empire, TownId(0)),
    beliefs.write(empire, 20),
    news.write(empire),
    garbles.write(empire),
    scenes.write(empire),
  ]
  expect reports.all(report => report.ends_with("\n"))
  for who: CharacterId, _ in empire.characters { expect follow.write(empire, who).ends_with("\n") }
}
