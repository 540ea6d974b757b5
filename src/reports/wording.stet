// Phrases that several reports use.
import /src/calendar { Day }
import /src/empire { Empire }
import /src/letter { Copying }
import /src/story { Reading, Story }

internal fn dated(empire: Empire, day: Day) -> Text { "{day} ({empire.calendar.describe(day)})" }

internal fn place_and_day(empire: Empire, copying: Copying) -> Text {
  "at {copying.town.name} on day {copying.day}"
}

internal fn reading(empire: Empire, story: Story, clause: Reading) -> Text {
  var source: Text = story.name(clause.decree)
  if clause.garbled is some(made) { source += ", garbled {place_and_day(empire, made)}" }
  "{clause.topic}: {clause.text} [{source}]"
}
