// The diary of one town: each letter that reached it, and what it believed as a result.
import /src/empire { Empire, Rank, TownId }
import /src/letter { Letter }
import /src/story { Arrival, Story }
import ./wording { Entry }

pub fn write(empire: Empire, town: TownId) -> Text {
  entries = empire.matters.flat_map(matter => entries_on(empire, Story.of(empire, matter), town))
  var text = "The diary of {town.name}\n"
  if entries.is_empty() { text += "\nNo letter ever arrives.\n" }
  text + wording.day_by_day(empire, entries)
}

fn entries_on(empire: Empire, story: Story, town: TownId) -> List<Entry> {
  arrivals = story.arrivals(town).map(arrival => {
    Entry { day: arrival.letter.day, text: describe_arrival(empire, story, arrival) }
  })

  changes = story.spells(town).map(spell => {
    Entry { day: spell.from, text: wording.new_belief(empire, story, town.name, spell.belief) }
  })

  arrivals + changes
}

fn describe_arrival(empire: Empire, story: Story, arrival: Arrival) -> Text {
  letter = arrival.letter
  ride = letter.ride else return describe_issue(empire, story, letter.decree)
  title = story.title(letter.decree)
  decree = story.matter.decrees[letter.decree]
  age = (letter.day - decree.day).with_noun("day")
  var text = "  {ride.courier.name} brings {title} from {ride.crossing.leg.from.name}, {age} old.\n"
  if wording.delay(empire, ride.crossing) is some(delay) { text += "    {delay}\n" }
  text += "    {describe_copyings(empire, letter)}\n"
  for at, garble in letter.garbles {
    garbled = garble else continue
    text += "    Garbled {wording.place_and_day(empire, garbled.made)}, "
    text += "in \"{decree.clauses[at].topic}\": {garbled.text}\n"
  }

  if arrival.overtaken_by is some(newer) {
    text += "    Old news: {story.name(newer)} got here first.\n"
  }

  text + describe_rivalry(arrival)
}

fn describe_issue(empire: Empire, story: Story, rank: Rank) -> Text {
  var text = "  {story.title(rank)} is issued here.\n"
  if wording.too_soon(empire, story, rank) is some(warning) { text += "    {warning}\n" }
  text
}

fn describe_copyings(empire: Empire, letter: Letter) -> Text {
  steps = letter.copyings.map(copying => wording.place_and_day(empire, copying))
  "Copied {times(letter.times_copied())}: {steps.join(", ")}."
}

fn describe_rivalry(arrival: Arrival) -> Text {
  match arrival.verdict {
    :first_copy => ""
    :replaces(rival) => "    It replaces the town's copy, which was copied {times(rival)}.\n"
    :loses_to(rival) if rival == arrival.letter.times_copied() =>
      "    Set aside: the town's copy was copied as often, and came first.\n"
    :loses_to(rival) => "    Set aside: the town's copy was copied only {times(rival)}.\n"
  }
}

fn times(count: Int) -> Text {
  match count {
    1 => "once"
    2 => "twice"
    else => "{count} times"
  }
}
