// Phrases that several reports use.
import /src/calendar { Day }
import /src/empire { Empire, Rank }
import /src/letter { Copying }
import /src/story { Reading, Story }

internal fn dated(empire: Empire, day: Day) -> Text { "{day} ({empire.calendar.describe(day)})" }

internal fn place_and_day(empire: Empire, copying: Copying) -> Text {
  "at {copying.town.name} on day {copying.day}"
}

internal fn reading(empire: Empire, story: Story, clause: Reading) -> Text {
  var source: Text = story.name(clause.decree)
  if clause.garbled is some(made) { source += ", garbled {place_and_day(empire, made)}" }
  "{clause.topic}: {clause.text} [{source}]"
}

internal fn too_soon(empire: Empire, story: Story, rank: Rank) -> Text? {
  found = try story.too_soon(rank)
  town = story.matter.decrees[rank].origin
  match found.arrives {
    some(day) => "Too soon: {town.name} doesn't hear of {story.name(found.named)} until day {day}."
    none => "Too soon: {town.name} never hears of {story.name(found.named)}."
  }
}
