// Phrases that several reports use.
import /src/archive { Archive }
import /src/belief { Belief, Reading }
import /src/calendar { Day }
import /src/empire { Empire, Rank }
import /src/letter { Copying }
import /src/story { Story }
import /src/travel { Crossing }

internal fn dated(empire: Empire, day: Day) -> Text { "{day} ({empire.calendar.describe(day)})" }

internal fn place_and_day(empire: Empire, copying: Copying) -> Text {
  "at {copying.town.name} on day {copying.day}"
}

internal fn reading(empire: Empire, story: Story, clause: Reading) -> Text {
  var source: Text = story.name(clause.decree)
  if clause.garbled is some(made) { source += ", garbled {place_and_day(empire, made)}" }
  "{clause.topic}: {clause.text} [{source}]"
}

internal fn too_soon(empire: Empire, story: Story, rank: Rank) -> Text? {
  found = try story.too_soon(rank)
  town = story.matter.decrees[rank].origin
  match found.arrives {
    some(day) => "Too soon: {town.name} doesn't hear of {story.name(found.named)} until day {day}."
    none => "Too soon: {town.name} never hears of {story.name(found.named)}."
  }
}

internal fn delay(empire: Empire, crossing: Crossing) -> Text? {
  halts = travel.halts(empire.roads[crossing.leg.road], crossing.leaves, crossing.arrives - 1)
  if halts.is_empty() { return none }
  days = halts.sum(halt => halt.length())
  reasons = Set.of(halts.map(halt => halt.reason))
  "Held up on the way for {days.with_noun("day")}: {reasons.keys().join(", ")}."
}

internal fn new_belief(empire: Empire, story: Story, name: Str, belief: Belief) -> Text {
  if belief.readings.is_empty() {
    return "  {name} now obeys no clause of {story.matter.name()}.\n"
  }

  lines = belief.readings.map(clause => "    {reading(empire, story, clause)}\n")
  "  {name} now believes:\n{lines.join("")}"
}

// Says what a town or a character goes by, given what it holds on a day.
internal fn outlook(empire: Empire, story: Story, name: Str, held: Archive, day: Day) -> Text {
  belief = Belief.of(story.matter, held) else return "    {name} has heard nothing.\n"
  var unheard = List<Text>()
  for rank, decree in story.matter.decrees {
    if decree.day <= day and held.copies[rank] is none { unheard.push(decree.name) }
  }

  gaps = if unheard.is_empty() { "" } else { ", and hasn't heard of {unheard.join(" or ")}" }
  var text = "    {name} goes by {story.title(belief.newest)}{gaps}.\n"
  for clause in belief.readings { text += "      {reading(empire, story, clause)}\n" }
  text
}

internal data Entry { day: Day, text: Text }

// Lays out a diary. The entries of one day stay in the order given.
internal fn day_by_day(empire: Empire, take entries: List<Entry>) -> Text {
  entries.sort_by(entry => entry.day)
  var text = ""
  for day in entries.chunks_by(entry => entry.day) {
    text += "\nDay {dated(empire, day[0].day)}\n"
    for entry in day { text += entry.text }
  }

  text
}
