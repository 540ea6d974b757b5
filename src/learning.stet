// How the characters come to know one matter. It only looks at the towns' story, and can't change
// it.
import ./archive { Archive }
import ./character { Character }
import ./empire { CharacterId, Empire }
import ./memory { Lesson, Memory }
import ./story { Story }

pub type Memories = SideTable<CharacterId, Memory>

pub fn memories_of(empire: Empire, story: Story) -> Memories {
  SideTable { items: empire.characters.map(character => read_on_the_way(story, character)) }
}

fn read_on_the_way(story: Story, character: Character) -> Memory {
  decree_count = story.matter.decrees.size
  var memory = Memory.new(decree_count), best_read = Archive.new(decree_count)
  for crossed in 0..character.crossings.size + 1 {
    stay = character.stay(crossed)
    for letter in story.deliveries[stay.town] {
      if stay.last is some(last) and last < letter.day { continue }
      if best_read.receive(letter) is :loses_to(_) { continue }
      memory.add(Lesson { day: max(stay.first, letter.day), letter })
    }
  }

  memory
}
