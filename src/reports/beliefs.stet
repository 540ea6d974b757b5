// What each town of each province believes at the end of one day.
import /src/calendar { Day }
import /src/empire { Empire, Province, TownId }
import /src/story { Story }
import ./wording

pub fn write(empire: Empire, day: Day) -> Text {
  var text = "{empire.name}, at the end of day {wording.dated(empire, day)}\n"
  issued = empire.matters.filter(matter => matter.decrees[0].day <= day)
  if issued.is_empty() { text += "\nNo decree has been issued yet.\n" }
  for matter in issued {
    story = Story.of(empire, matter)
    text += "\nOn {matter.name()}\n"
    for province in empire.provinces() {
      text += "  {heading(story, province, day)}\n"
      for town in province.towns {
        text += wording.outlook(empire, story, town.name, story.archive_on(town, day), day)
      }
    }
  }

  text
}

fn heading(story: Story, province: Province, day: Day) -> Text {
  name = province.name else return "In no province"
  first = opinion(story, province.towns[0], day)
  is_united = province.towns.all(town => opinion(story, town, day) == first)
  if is_united { name } else { "{name}, which is divided" }
}

// Towns agree if they go by the same decree and the same words, wherever those were garbled.
fn opinion(story: Story, town: TownId, day: Day) -> (Int, Map<Text, Text>)? {
  belief = try story.belief_on(town, day)
  (belief.newest, Map.of(belief.readings, clause => (clause.topic, clause.text)))
}
