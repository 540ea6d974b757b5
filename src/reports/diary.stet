// The diary of one town: each letter that reached it, and what it believed as a result.
import /src/calendar { Day }
import /src/empire { Empire, Rank, TownId }
import /src/letter { Letter }
import /src/story { Arrival, Belief, Story }
import /src/travel { Journey }
import ./wording

pub fn write(empire: Empire, town: TownId) -> Text {
  var entries =
    empire.matters.flat_map(matter => entries_on(empire, Story.of(empire, matter), town))
  entries.sort_by(entry => entry.day)

  var text = "The diary of {town.name}\n"
  if entries.is_empty() { text += "\nNo letter ever arrives.\n" }
  for day in entries.chunks_by(entry => entry.day) {
    text += "\nDay {wording.dated(empire, day[0].day)}\n"
    for entry in day { text += entry.text }
  }

  text
}

data Entry { day: Day, text: Text }

fn entries_on(empire: Empire, story: Story, town: TownId) -> List<Entry> {
  arrivals = story.arrivals(town).map(arrival => {
    Entry { day: arrival.letter.day, text: describe_arrival(empire, story, arrival) }
  })

  changes = story.spells(town).map(spell => {
    Entry { day: spell.from, text: describe_belief(empire, story, town, spell.belief) }
  })

  arrivals + changes
}

fn describe_arrival(empire: Empire, story: Story, arrival: Arrival) -> Text {
  letter = arrival.letter
  journey = letter.journey else return describe_issue(empire, story, letter.decree)
  title = story.title(letter.decree)
  decree = story.matter.decrees[letter.decree]
  age = (letter.day - decree.day).with_noun("day")
  var text = "  {journey.courier.name} brings {title} from {journey.leg.from.name}, {age} old.\n"
  if describe_delay(empire, journey) is some(delay) { text += "    {delay}\n" }
  text += "    {describe_copyings(empire, letter)}\n"
  for at, garble in letter.garbles {
    slip = garble else continue
    text += "    Garbled {wording.place_and_day(empire, slip.made)}, "
    text += "in \"{decree.clauses[at].topic}\": {slip.text}\n"
  }

  if arrival.overtaken_by is some(newer) {
    text += "    Old news: {story.name(newer)} got here first.\n"
  }

  text + describe_rivalry(arrival)
}

fn describe_issue(empire: Empire, story: Story, rank: Rank) -> Text {
  var text = "  {story.title(rank)} is issued here.\n"
  if wording.too_soon(empire, story, rank) is some(warning) { text += "    {warning}\n" }
  text
}

fn describe_delay(empire: Empire, journey: Journey) -> Text? {
  halts = travel.halts(empire.roads[journey.leg.road], journey.leaves, journey.arrives - 1)
  if halts.is_empty() { return none }
  days = halts.sum(halt => halt.length())
  reasons = Set.of(halts.map(halt => halt.reason))
  "Held up on the way for {days.with_noun("day")}: {reasons.keys().join(", ")}."
}

fn describe_copyings(empire: Empire, letter: Letter) -> Text {
  steps = letter.copyings.map(copying => wording.place_and_day(empire, copying))
  "Copied {times(letter.times_copied())}: {steps.join(", ")}."
}

fn describe_rivalry(arrival: Arrival) -> Text {
  match arrival.verdict {
    :first_copy => ""
    :replaces(rival) => "    It replaces the town's copy, which was copied {times(rival)}.\n"
    :loses_to(rival) if rival == arrival.letter.times_copied() =>
      "    Set aside: the town's copy was copied as often, and came first.\n"
    :loses_to(rival) => "    Set aside: the town's copy was copied only {times(rival)}.\n"
  }
}

fn describe_belief(empire: Empire, story: Story, town: TownId, belief: Belief) -> Text {
  if belief.readings.is_empty() {
    return "  {town.name} now obeys no clause of {story.matter.name()}.\n"
  }

  lines = belief.readings.map(clause => "    {wording.reading(empire, story, clause)}\n")
  "  {town.name} now believes:\n{lines.join("")}"
}

fn times(count: Int) -> Text {
  match count {
    1 => "once"
    2 => "twice"
    else => "{count} times"
  }
}
