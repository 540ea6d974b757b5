import ./belief { Reading }
import ./reader
import ./worlds

const towns = [TownId(0), TownId(1), TownId(2), TownId(3), TownId(4)]

fn tangled_stories(seed: Int) -> List<Story> {
  empire = reader.read(worlds.tangled(seed))
  empire.matters.map(matter => Story.of(empire, matter))
}

test "the spells that the map and diaries use agree with each day's belief" (seed: u32) {
  for story in tangled_stories(seed) {
    for town in towns {
      spells = story.spells(town)
      for day in 1..120 {
        current = spells.filter(spell => spell.from <= day < (spell.until else day + 1))
        expect current.size <= 1
        expect worlds.by_topic(current.first()?.belief)
          == worlds.by_topic(story.belief_on(town, day))
      }
    }
  }
}

test "a town goes by the newest decree that has come, in the least copied words" (seed: u32) {
  for story in tangled_stories(seed) {
    for town in towns {
      for day in 1..120 {
        arrived = story.deliveries[town].filter(letter => letter.day <= day)
        expect story.belief_on(town, day)?.newest == arrived.map(letter => letter.decree).max()
        belief = story.belief_on(town, day) else continue
        for reading in belief.readings { expect_best_words(story, reading, arrived) }
      }
    }
  }
}

fn expect_best_words(story: Story, reading: Reading, arrived: [Letter]) {
  rivals = arrived.filter(letter => letter.decree == reading.decree)
  best = rivals.min_by(letter => letter.copyings.size) else panic("it obeys an unheard decree")
  clauses = story.matter.decrees[reading.decree].clauses
  at = clauses.find_where(clause => clause.topic == reading.topic) else panic("no such clause")
  expect reading.garbled == best.garbles[at]?.made
  expect (reading.text == clauses[at].text) == (reading.garbled is none)
}
