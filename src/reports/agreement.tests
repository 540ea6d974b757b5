// Reads each report back, as the novelist would, and compares it with the story. What the story
// says is proved, but putting it into words isn't.
import /src/empire { CharacterId, Empire, TownId }
import /src/reader
import /src/story { Story }
import /src/worlds { Meeting, Novel, Tangle }
import ./beliefs
import ./diary
import ./follow
import ./garbles
import ./news
import ./scenes

type BusyDay = Int where 1 <= it <= 60

// Returns a line such as "T1 rate: Pay. [D0]" for each clause that each town obeys.
fn obeyed_on(empire: Empire, day: Int) -> List<Text> {
  var lines = List<Text>()
  for matter in empire.matters {
    story = Story.of(empire, matter)
    for town: TownId, _ in empire.towns {
      belief = story.belief_on(town, day) else continue
      for reading in belief.readings {
        var source = copy matter.decrees[reading.decree].name
        if reading.garbled is some(made) {
          source += ", garbled at {made.town.name} on day {made.day}"
        }

        lines.push("{town.name} {reading.topic}: {reading.text} [{source}]")
      }
    }
  }

  lines.sorted()
}

// Returns the text between the first `opening` and the next `closing`, or else the end.
fn between(line: Str, opening: Str, closing: Str) -> Str? {
  (try line.cut_text(opening).1).cut_text(closing).0
}

fn number(digits: Str?) -> Int { digits?.to_int() else panic("expected a number") }

fn first_word(line: Str) -> Text { line.trim().cut(' ').0 }

test "the beliefs report has each town's decree, and every clause that it obeys" (
  seed: u32,
  day: BusyDay,
) {
  empire = reader.read(worlds.tangled(seed))
  var obeyed = List<Text>(), newest = List<Text>(), town = ""
  for line in beliefs.write(empire, day).lines() {
    if line.ends_with("]") { obeyed.push("{town} {line.trim()}") }
    decree = between(line, " goes by ", ".") else continue
    town = first_word(line)
    newest.push("{town} {first_word(decree).trim_suffix(",")}")
  }

  expect obeyed.sorted() == obeyed_on(empire, day)

  var expected = List<Text>()
  for matter in empire.matters {
    for at, letters in Story.of(empire, matter).deliveries.items {
      rank =
        letters.filter(letter => letter.day <= day).map(letter => letter.decree).max() else continue
      expected.push("T{at} {matter.decrees[rank].name}")
    }
  }

  expect newest == expected
}

fn diary_lines(empire: Empire, town: TownId) -> List<(Int, Text)> {
  dated_lines(diary.write(empire, town))
}

// Returns each line of a diary, or of a character's travels, with its day.
fn dated_lines(report: Str) -> List<(Int, Text)> {
  var lines = List<(Int, Text)>(), today = 0
  for line in report.lines() {
    if line.starts_with("Day ") {
      day = number(between(line, "Day ", " "))
      expect day > today
      today = day
    }

    lines.push((today, line.trim()))
  }

  lines
}

fn matter_of(empire: Empire, name: Str) -> Int {
  empire.matters.find_where(matter => matter.decrees.any(decree => decree.name == name))
    else panic("a report names a decree that was never issued")
}

test "a diary, read up to a day, leaves its town obeying just what it does" (
  seed: u32,
  day: BusyDay,
) {
  empire = reader.read(worlds.tangled(seed))
  var obeyed = List<Text>()
  for town: TownId, _ in empire.towns {
    var by_matter = Map<Int, List<Text>>(), is_new_belief = false
    for (today, line) in diary_lines(empire, town) {
      if today > day { break }
      if between(line, " now obeys no clause of ", ".") is some(name) {
        by_matter[matter_of(empire, name)] = []
      } else if line.ends_with("]") {
        source = line.cut_last('[').1 else panic("a clause names its decree")
        edit clauses =
          by_matter.get_or_insert(matter_of(empire, source.cut(',').0.trim_suffix("]")), [])
        if is_new_belief { clauses.clear() }
        clauses.push("{empire.towns[town].name} {line}")
      }

      is_new_belief = line == "{empire.towns[town].name} now believes:"
    }

    obeyed += by_matter.values().flatten()
  }

  expect obeyed.sorted() == obeyed_on(empire, day)
}

test "the garbles report says who obeys each garble, on just the right days" (
  seed: u32,
  day: BusyDay,
) {
  empire = reader.read(worlds.tangled(seed))
  var obeyed = List<Text>()
  for account in garbles.write(empire).split_text("\n\n") {
    topic = between(account, "\"", "\"") else continue
    text = between(account, "Copied as: ", "\n") else panic("a garble has words")
    made = between(account, ": garbled at ", " (") else panic("a garble has a town and a day")
    for line in account.lines() {
      days = between(line, " obeys it from day ", ".") else continue
      if day < number(days.cut(' ').0.trim_suffix(",")) { continue }
      if days.cut_text(" until day ").1 is some(until) and day >= number(until) { continue }
      obeyed.push("{first_word(line)} {topic}: {text} [{account.cut(',').0}, garbled at {made}]")
    }
  }

  expect obeyed.sorted() == obeyed_on(empire, day).filter(line => line.contains(", garbled at "))
}

test "the news and the diaries agree on who first hears each decree when, and on old news" (
  seed: u32,
) {
  empire = reader.read(worlds.tangled(seed))
  var heard = Map<(Text, Text), Int>(), late = Set<Text>()
  for town: TownId, _ in empire.towns {
    var decree = ""
    for (day, line) in diary_lines(empire, town) {
      if line.ends_with(" is issued here.") { decree = first_word(line) }
      if between(line, " brings ", " ") is some(name) { decree = name }
      if not decree.is_empty() {
        _ = heard.get_or_insert((decree, empire.towns[town].name), day)
      }

      newer = between(line, "Old news: ", " ") else continue
      _ = late.add(
        "{decree} Old news at {empire.towns[town].name} on day {day}: {newer} got there first."
      )
    }
  }

  var listed = Map<(Text, Text), Int>(), listed_late = Set<Text>()
  for account in news.write(empire).split_text("\n\n") {
    decree = first_word(account).trim_suffix(",")
    for line in account.lines() {
      if between(line, "issued at ", " ") is some(town) {
        listed[(decree, town)] = number(between(line, " on day ", " "))
      }

      if line.ends_with(" old") {
        listed[(decree, first_word(line))] = number(between(line, " day ", " "))
      }

      if line.contains("Old news") { _ = listed_late.add("{decree} {line.trim()}") }
    }

    towns = empire.towns.map(town => town.name)
    days = towns.filter_map(town => heard.get((decree, town)))
    last = towns.filter(town => days.size > 1 and heard.get((decree, town)) == days.max())
    unheard = towns.filter(town => not heard.has((decree, town)))
    expect (between(account, "Last to hear: ", ", on day") else "") == last.join(", ")
    expect (between(account, "Never heard in: ", ".") else "") == unheard.join(", ")
  }

  expect listed == heard
  expect listed_late == late
}

// Returns each "Too soon" line, by the decree that the line above it names.
fn warnings(report: Str, indent: Str) -> Map<Text, Text> {
  lines = report.lines()
  var found = Map<Text, Text>()
  for at, line in lines {
    warning = line.strip_prefix("{indent}Too soon: ") else continue
    found[first_word(lines[at - 1])] = warning
  }

  expect found.size == report.count("Too soon")
  found
}

test "the news and the diaries warn of just the corrections that come before their decrees" (
  seed: u32,
) {
  Tangle { file, edicts } = Tangle.draw(seed)
  empire = reader.read(file)
  var in_any_town = Map<Text, Text>()
  for town: TownId, _ in empire.towns {
    lines = diary_lines(empire, town)
    name = empire.towns[town].name
    var expected = Map<Text, Text>()
    for edict in edicts.filter(edict => edict.origin == Int(town)) {
      named = edicts[edict.corrects else continue].name
      first = lines.first_where(((_, line)) => {
        first_word(line) == named or line.contains(" brings {named} ")
      })

      match first?.0 {
        none => expected[edict.name] = "{name} never hears of {named}."
        some(day) if day > edict.day =>
          expected[edict.name] = "{name} doesn't hear of {named} until day {day}."
        else => {}
      }
    }

    expect warnings(diary.write(empire, town), "    ") == expected
    for decree, warning in expected { in_any_town[decree] = warning }
  }

  expect warnings(news.write(empire), "  ") == in_any_town
}

// Returns where a character's travels say that she is on a day, as a scene would put it.
fn whereabouts(travels: [(Int, Text)], day: Int) -> Text {
  var place = ""
  for (today, line) in travels {
    town = line.strip_prefix("Starts in ") else line.strip_prefix("Reaches ")
    if today <= day and town is some(name) { place = "in {name}" }
    if today < day and line.strip_prefix("Leaves ") is some(ends) {
      place = "on the road from {ends.replace(" for ", " to ")}"
    }
  }

  place
}

// Whether her travels say that she has learned a decree before the first of the scenes to come.
fn has_learned(travels: [(Int, Text)], decree: Str, to_come: [Meeting]) -> Bool {
  travels.any(((day, line)) => {
    day <= to_come[0].day
      and (line.starts_with("Reads {decree} ") or line.starts_with("Hears {decree} "))
      and not to_come.any(meeting => line.ends_with(", in {meeting.name}."))
  })
}

test "each scene's warnings are those that the travels and the diaries call for" (seed: u32) {
  novel = Novel.draw(seed)
  empire = reader.read(novel.file)
  travels = List.filled_by(4, who => dated_lines(follow.write(empire, CharacterId(who))))
  diaries = List.filled_by(5, town => diary_lines(empire, TownId(town)))
  meetings = novel.meetings.sorted_by(meeting => meeting.day)
  var expected = List<Text>()
  for at, meeting in meetings {
    expected.push("{meeting.name}, in T{meeting.town} on day {meeting.day}")
    var present = List<Size>()
    for who in meeting.named {
      place = whereabouts(travels[who], meeting.day)
      if place == "in T{meeting.town}." {
        present.push(who)
      } else {
        expected.push("  Absent: W{who} is {place}")
      }
    }

    for decree in meeting.mentions {
      is_in_town = diaries[meeting.town].any(((day, line)) => {
        day <= meeting.day and (first_word(line) == decree or line.contains(" brings {decree} "))
      })

      if not is_in_town
          and not present.any(who => has_learned(travels[who], decree, meetings[at..])) {
        expected.push("  Too soon: nobody here has heard of {decree}.")
      }
    }
  }

  report = scenes.write(empire)
  lines = report.lines().filter(line => {
    not line.is_empty() and not line.starts_with("    ") and not line.starts_with("  On ")
  })

  expect lines.map(line => "{line.cut_text(" (").0}") == expected
}

test "a character who stays at home believes just what her town does" (seed: u32) {
  empire = reader.read("{worlds.tangled(seed)}character T3, in T3")
  reports = [follow.write(empire, CharacterId(0)), diary.write(empire, TownId(3))]
  changes = reports.map(report => {
    dated_lines(report).filter(((_, line)) => line.starts_with("T3 now ") or line.ends_with("]"))
  })

  expect changes[0] == changes[1]
}

test "each chosen slip is either traced, or listed at the end as never made" (seed: u32) {
  slips = worlds.draw_slips(seed)
  report = garbles.write(reader.read(worlds.tangled(seed) + worlds.slip_lines(slips)))
  var warnings = List<Text>()
  for slip in slips {
    clause = "{slip.decree}, \"{slip.topic}\""
    if report.contains("{clause}: garbled at T{slip.town} ") { continue }
    warnings.push("\n{clause}: the slip at T{slip.town} is never made.\n")
  }

  expect report.ends_with(".\n{warnings.join("")}") and report.count("never made") == warnings.size
}

test "chosen slips change neither the news, nor when and how a character learns a decree" (
  seed: u32,
) {
  file = Novel.draw(seed).file
  empires = [reader.read(file), reader.read(file + worlds.slip_lines(worlds.draw_slips(seed)))]
  expect news.write(empires[0]) == news.write(empires[1])
  for who in 0..4 {
    travels = empires.map(empire => {
      dated_lines(follow.write(empire, CharacterId(who)))
        .filter(((_, line)) => line.starts_with("Reads ") or line.starts_with("Hears "))
    })

    expect travels[0] == travels[1]
  }
}
