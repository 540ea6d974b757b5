// The travels of one character: where she goes, what she learns, and what she believes as a result.
import /src/empire { CharacterId, Empire }
import /src/learning
import /src/memory { News }
import /src/story { Story }
import /src/travel { Crossing }
import ./wording { Entry }

pub fn write(empire: Empire, who: CharacterId) -> Text {
  character = empire.characters[who]
  var entries: List<Entry> = [Entry { day: 1, text: "  Starts in {character.home.name}.\n" }]
  entries += character.crossings.map(crossing => arrival(empire, crossing))
  for matter in empire.matters { entries += entries_on(empire, Story.of(empire, matter), who) }
  entries += character.crossings.map(crossing => departure(empire, crossing))
  "The travels of {character.name}\n{wording.day_by_day(empire, entries)}"
}

fn arrival(empire: Empire, crossing: Crossing) -> Entry {
  var text = "  Reaches {crossing.leg.to.name}.\n"
  if wording.delay(empire, crossing) is some(delay) { text += "    {delay}\n" }
  Entry { day: crossing.arrives, text }
}

fn departure(empire: Empire, crossing: Crossing) -> Entry {
  leg = crossing.leg
  Entry { day: crossing.leaves, text: "  Leaves {leg.from.name} for {leg.to.name}.\n" }
}

fn entries_on(empire: Empire, story: Story, who: CharacterId) -> List<Entry> {
  memories = learning.memories_of(empire, story)
  lessons = memories[who].news().map(news => {
    Entry { day: news.lesson.day, text: describe_news(empire, story, news) }
  })

  changes = memories[who].spells(story).map(spell => {
    Entry { day: spell.from, text: wording.new_belief(empire, story, who.name, spell.belief) }
  })

  lessons + changes
}

fn describe_news(empire: Empire, story: Story, news: News) -> Text {
  letter = news.lesson.letter
  better = if news.verdict is :replaces(_) { "a better copy of " } else { "" }
  what = "{better}{story.name(letter.decree)}"
  match news.lesson.source {
    :reading => "  Reads {what} in {letter.town.name}.\n"
    :hearing(scene, teller) => "  Hears {what} from {teller.name}, in {scene.name}.\n"
  }
}
