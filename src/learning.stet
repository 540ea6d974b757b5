// How the characters come to know one matter. They look at the towns' story, and can't change it.
import ./archive { Archive }
import ./character { Character }
import ./empire { CharacterId, Empire, Rank, SceneId }
import ./letter { Letter }
import ./memory { Lesson, Memory }
import ./story { Story }

pub type Memories = SideTable<CharacterId, Memory>

pub fn memories_of(empire: Empire, story: Story) -> Memories {
  items = empire.characters.map(character => read_on_the_way(story, character))
  var memories: Memories = SideTable { items }
  for id: SceneId, scene in empire.scenes {
    for rank, decree in story.matter.decrees {
      if scene.mentions.has(decree.name) { mention(edit memories, empire, id, rank) }
    }
  }

  memories
}

fn read_on_the_way(story: Story, character: Character) -> Memory {
  decree_count = story.matter.decrees.size
  var memory = Memory.new(decree_count), best_read = Archive.new(decree_count)
  for crossed in 0..character.crossings.size + 1 {
    stay = character.stay(crossed)
    for letter in story.deliveries[stay.town] {
      if stay.last is some(last) and last < letter.day { continue }
      if best_read.receive(letter) is :loses_to(_) { continue }
      memory.add(Lesson { day: max(stay.first, letter.day), letter, source: :reading })
    }
  }

  memory
}

// All who are present hear the least copied version that any of them holds.
fn mention(edit memories: Memories, empire: Empire, id: SceneId, rank: Rank) {
  scene = empire.scenes[id]
  present = empire.present_at(scene)
  held: List<Letter?> =
    present.map(who => memories[who].archive_after(scene.day, Int(id)).copies[rank])
  (teller, letter) = least_copied(held) else return
  for at, who in present {
    if held[at] is some(own) and own.times_copied() <= letter.times_copied() { continue }
    memories[who].add(Lesson { day: scene.day, letter, source: :hearing(id, present[teller]) })
  }
}

// Returns the first of the best copies, and its position.
fn least_copied(held: [Letter?]) -> (Size, Letter)? {
  fewest = try held.filter_map(own => own?.times_copied()).min()
  at = held.find_where(own => own?.times_copied() == fewest) else panic("someone holds it")
  (at, held[at] else panic("she holds it"))
}
