// The helpers that run the real main on a simulated machine, and the tests of its options and exit
// codes. The tests of each feature are in features/.
import server/scenarios { CommandResult, read_file, run_command, write_file }
import ./worlds

// Runs `scene` on a machine that has the empire in a file named "e".
pub fn with_empire(file: [u8], scene: fn()) {
  scenarios.run(main, autostart: false, files: [("e", file)], scene)
}

pub fn expect_output(file: [u8], arguments: Str, lines: Str) {
  expect_result(file, arguments, CommandResult { stdout: "{lines}\n" })
}

pub fn expect_mistake(file: [u8], arguments: Str, message: Str) {
  expect_result(file, arguments, CommandResult { exit_code: 1, stderr: "orders: e, {message}\n" })
}

pub fn expect_bad_request(file: [u8], arguments: Str, message: Str) {
  expect_result(file, arguments, CommandResult { exit_code: 2, stderr: "orders: {message}\n" })
}

fn expect_result(file: [u8], arguments: Str, expected: CommandResult) {
  with_empire(file, () => { expect run_command(arguments) == expected })
}

test "a map is animated, unless it's of one day" with scenarios {
  with_empire(worlds.valley, () => {
    expect run_command("map e --seconds 45").stdout.contains("dur='45s'")
    still = run_command("map e --day 4").stdout
    expect still.contains(">Day 4<") and not still.contains("<animate")
    expect run_command("map e --day 4 --seconds 45").exit_code == 2
    expect run_command("map e --day 0").exit_code == 2
  })
}

test "--out saves what would be printed, but never over the empire" with scenarios {
  with_empire(worlds.valley, () => {
    expect run_command("diary e Port -o saved") == CommandResult {}
    expect read_file("saved") == run_command("diary e Port").stdout
    expect run_command("diary e Port -o ./e").exit_code == 2
    expect read_file("e") == worlds.valley
  })
}

test "--about keeps one matter, by the name of any of its decrees" with scenarios {
  with_empire(worlds.valley, () => {
    write_file("two", "{worlds.valley}\ndecree Muster, from Port, on day 2\n men: Send ten.")
    expect run_command("diary two Port").stdout.contains("Muster is issued here.")
    expect run_command("diary two Port --about repeal") == run_command("diary e Port")
  })
}

test "follow and scenes take --about, --seed and -o" with scenarios {
  command = each("follow e Tam", "scenes e")
  with_empire(worlds.trial, () => {
    whole = run_command(command).stdout
    expect run_command("{command} -o saved") == CommandResult {} and read_file("saved") == whole

    muster = run_command("{command} --about Muster").stdout
    expect muster.contains("levy: Send forty men.") and not muster.contains("Tax")

    reseeded = run_command("{command} --seed 2").stdout
    write_file("e", worlds.trial.replace("empire E", "empire E, seed 2"))
    expect reseeded != whole and reseeded == run_command(command).stdout
  })
}

test "the command line knows a name by just the spellings that the file does" {
  spellings = [
    "St Ås",
    "ST A\u{30a}S",
    "St  Ås",
    "St\tÅs",
    "St\u{a0}Ås",
    " St Ås ",
    "StÅs",
    "St As",
    "St Å's",
    "St Å’s",
  ]
  (given, asked) = (each(spellings), each(spellings))
  var is_known = true
  _ = reader.read("town {given}\ntown B\nroad B - {asked}, takes 1 day") catch _ {
    is_known = false
  }

  expect is_same_name(reader.read("town {given}").towns[0].name, asked) == is_known
}

test "each kind of failure has its message and exit code" with scenarios {
  expect_mistake(
    "town A\nroad A - B, takes 1 day",
    "diary e A",
    `line 2: there's no town named "B"`,
  )
  expect_bad_request(worlds.valley, "diary x A", `"x": no such file or folder`)
  expect_bad_request(worlds.valley, "diary e Rome", `there's no town named "Rome"`)
  expect_bad_request(worlds.valley, "diary e Port --about Toll", `there's no decree named "Toll"`)
  with_empire(worlds.valley, () => {
    expect run_command("diary e Port -o nowhere/saved").exit_code == 3
  })
}

test "a story of millions of days is told as readily as the same story in a few" with scenarios {
  unit = each(2, 1000, 1_000_000)
  speed = each(1, 50, 100)
  file = """
    season Sun, lasts {unit} days
    season Frost, lasts {unit} days
    town Near, garbles 100%
    town Far
    road Near - Far, takes {unit} days
    closure War, on Near - Far, from day 1, until day {unit}
    closure Ice, on Near - Far, in Frost
    courier Snail, rides Near - Far, every day, speed {speed}%
    decree Greeting, from Near, on day {unit}
      word: Hello.
    """

  with_empire(file, () => {
    // The war takes the first summer, and he rides through as many more as he needs.
    summers = 100 / speed
    day = (2 * summers + 1) * unit + 1
    expect run_command("news e").stdout.contains("Last to hear: Far, on day {day}.")
    expect run_command("garbles e").stdout.contains("Reaches Far on day {day}.")
    expect run_command("beliefs e {day - 1}").stdout.contains("Far has heard nothing.")

    entries = run_command("diary e Far").stdout
    delay = "Held up on the way for {((summers - 1) * unit).with_noun("day")}: Ice."
    expect entries.contains("\nDay {day} ") and entries.contains(delay) == (summers > 1)

    picture = run_command("map e").stdout
    expect picture.contains(">Day {day}<") and picture.count(">Ice<") == summers + 1
  })
}
