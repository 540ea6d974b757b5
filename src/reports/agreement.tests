// Reads each report back, as the novelist would, and compares it with the story. What the story
// says is proved, but putting it into words isn't.
import /src/empire { Empire, TownId }
import /src/reader
import /src/story { Story }
import /src/worlds { Tangle }
import ./beliefs
import ./diary
import ./garbles
import ./news

type BusyDay = Int where 1 <= it <= 60

// Returns a line such as "T1 rate: Pay. [D0]" for each clause that each town obeys.
fn obeyed_on(empire: Empire, day: Int) -> List<Text> {
  var lines = List<Text>()
  for matter in empire.matters {
    story = Story.of(empire, matter)
    for town: TownId, _ in empire.towns {
      belief = story.belief_on(town, day) else continue
      for reading in belief.readings {
        var source = copy matter.decrees[reading.decree].name
        if reading.garbled is some(made) {
          source += ", garbled at {made.town.name} on day {made.day}"
        }

        lines.push("{town.name} {reading.topic}: {reading.text} [{source}]")
      }
    }
  }

  lines.sorted()
}

// Returns the text between the first `opening` and the next `closing`, or else the end.
fn between(line: Str, opening: Str, closing: Str) -> Str? {
  (try line.cut_text(opening).1).cut_text(closing).0
}

fn number(digits: Str?) -> Int { digits?.to_int() else panic("expected a number") }

fn first_word(line: Str) -> Text { line.trim().cut(' ').0 }

test "the beliefs report has each town's decree, and every clause that it obeys" (
  seed: u32,
  day: BusyDay,
) {
  empire = reader.read(worlds.tangled(seed))
  var obeyed = List<Text>(), newest = List<Text>(), town = ""
  for line in beliefs.write(empire, day).lines() {
    if line.ends_with("]") { obeyed.push("{town} {line.trim()}") }
    decree = between(line, " goes by ", ".") else continue
    town = first_word(line)
    newest.push("{town} {first_word(decree).trim_suffix(",")}")
  }

  expect obeyed.sorted() == obeyed_on(empire, day)

  var expected = List<Text>()
  for matter in empire.matters {
    for at, letters in Story.of(empire, matter).deliveries.items {
      rank =
        letters.filter(letter => letter.day <= day).map(letter => letter.decree).max() else continue
      expected.push("T{at} {matter.decrees[rank].name}")
    }
  }

  expect newest == expected
}

// Returns each line of a town's diary, with its day.
fn diary_lines(empire: Empire, town: TownId) -> List<(Int, Text)> {
  var lines = List<(Int, Text)>(), today = 0
  for line in diary.write(empire, town).lines() {
    if line.starts_with("Day ") {
      day = number(between(line, "Day ", " "))
      expect day > today
      today = day
    }

    lines.push((today, line.trim()))
  }

  lines
}

fn matter_of(empire: Empire, name: Str) -> Int {
  empire.matters.find_where(matter => matter.decrees.any(decree => decree.name == name))
    else panic("a report names a decree that was never issued")
}

test "a diary, read up to a day, leaves its town obeying just what it does" (
  seed: u32,
  day: BusyDay,
) {
  empire = reader.read(worlds.tangled(seed))
  var obeyed = List<Text>()
  for town: TownId, _ in empire.towns {
    var by_matter = Map<Int, List<Text>>(), is_new_belief = false
    for (today, line) in diary_lines(empire, town) {
      if today > day { break }
      if between(line, " now obeys no clause of ", ".") is some(name) {
        by_matter[matter_of(empire, name)] = []
      } else if line.ends_with("]") {
        source = line.cut_last('[').1 else panic("a clause names its decree")
        edit clauses =
          by_matter.get_or_insert(matter_of(empire, source.cut(',').0.trim_suffix("]")), [])
        if is_new_belief { clauses.clear() }
        clauses.push("{empire.towns[town].name} {line}")
      }

      is_new_belief = line == "{empire.towns[town].name} now believes:"
    }

    obeyed += by_matter.values().flatten()
  }

  expect obeyed.sorted() == obeyed_on(empire, day)
}

test "the garbles report says who obeys each garble, on just the right days" (
  seed: u32,
  day: BusyDay,
) {
  empire = reader.read(worlds.tangled(seed))
  var obeyed = List<Text>()
  for account in garbles.write(empire).split_text("\n\n") {
    topic = between(account, "\"", "\"") else continue
    text = between(account, "Copied as: ", "\n") else panic("a garble has words")
    made = between(account, ": garbled at ", " (") else panic("a garble has a town and a day")
    for line in account.lines() {
      days = between(line, " obeys it from day ", ".") else continue
      if day < number(days.cut(' ').0.trim_suffix(",")) { continue }
      if days.cut_text(" until day ").1 is some(until) and day >= number(until) { continue }
      obeyed.push("{first_word(line)} {topic}: {text} [{account.cut(',').0}, garbled at {made}]")
    }
  }

  expect obeyed.sorted() == obeyed_on(empire, day).filter(line => line.contains(", garbled at "))
}

test "the news and the diaries agree on who first hears each decree when, and on old news" (
  seed: u32,
) {
  empire = reader.read(worlds.tangled(seed))
  var heard = Map<(Text, Text), Int>(), late = Set<Text>()
  for town: TownId, _ in empire.towns {
    var decree = ""
    for (day, line) in diary_lines(empire, town) {
      if line.ends_with(" is issued here.") { decree = first_word(line) }
      if between(line, " brings ", " ") is some(name) { decree = name }
      if not decree.is_empty() {
        _ = heard.get_or_insert((decree, empire.towns[town].name), day)
      }

      newer = between(line, "Old news: ", " ") else continue
      _ = late.add(
        "{decree} Old news at {empire.towns[town].name} on day {day}: {newer} got there first."
      )
    }
  }

  var listed = Map<(Text, Text), Int>(), listed_late = Set<Text>()
  for account in news.write(empire).split_text("\n\n") {
    decree = first_word(account).trim_suffix(",")
    for line in account.lines() {
      if between(line, "issued at ", " ") is some(town) {
        listed[(decree, town)] = number(between(line, " on day ", " "))
      }

      if line.ends_with(" old") {
        listed[(decree, first_word(line))] = number(between(line, " day ", " "))
      }

      if line.contains("Old news") { _ = listed_late.add("{decree} {line.trim()}") }
    }

    towns = empire.towns.map(town => town.name)
    days = towns.filter_map(town => heard.get((decree, town)))
    last = towns.filter(town => days.size > 1 and heard.get((decree, town)) == days.max())
    unheard = towns.filter(town => not heard.has((decree, town)))
    expect (between(account, "Last to hear: ", ", on day") else "") == last.join(", ")
    expect (between(account, "Never heard in: ", ".") else "") == unheard.join(", ")
  }

  expect listed == heard
  expect listed_late == late
}

// Returns each "Too soon" line, by the decree that the line above it names.
fn warnings(report: Str, indent: Str) -> Map<Text, Text> {
  lines = report.lines()
  var found = Map<Text, Text>()
  for at, line in lines {
    warning = line.strip_prefix("{indent}Too soon: ") else continue
    found[first_word(lines[at - 1])] = warning
  }

  expect found.size == report.count("Too soon")
  found
}

test "the news and the diaries warn of just the corrections that come before their decrees" (
  seed: u32,
) {
  Tangle { file, edicts } = Tangle.draw(seed)
  empire = reader.read(file)
  var in_any_town = Map<Text, Text>()
  for town: TownId, _ in empire.towns {
    lines = diary_lines(empire, town)
    name = empire.towns[town].name
    var expected = Map<Text, Text>()
    for edict in edicts.filter(edict => edict.origin == Int(town)) {
      named = edicts[edict.corrects else continue].name
      first = lines.first_where(((_, line)) => {
        first_word(line) == named or line.contains(" brings {named} ")
      })

      match first?.0 {
        none => expected[edict.name] = "{name} never hears of {named}."
        some(day) if day > edict.day =>
          expected[edict.name] = "{name} doesn't hear of {named} until day {day}."
        else => {}
      }
    }

    expect warnings(diary.write(empire, town), "    ") == expected
    for decree, warning in expected { in_any_town[decree] = warning }
  }

  expect warnings(news.write(empire), "  ") == in_any_town
}
