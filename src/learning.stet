// How the characters come to know one matter. They look at the towns' story, and can't change it.
import ./archive { Archive }
import ./character { Character, Stay }
import ./empire { CharacterId, Empire, Rank, Scene, SceneId }
import ./letter { Letter }
import ./memory { Lesson, Memory, Question }
import ./post { is_delivered, is_in_order }
import ./story { Story }

pub type Memories = SideTable<CharacterId, Memory>

// Whether a character should know a decree, in a copy as good as the question asks for: she has
// been in a town that already had it, or present at its mention with someone who knew it.
pub spec fn knows(empire: Empire, story: Story, who: CharacterId, question: Question) -> Bool {
  decreases question.turns

  if question.turns == 0 {
    return empire.characters.get(Int(who)) is some(character)
      and has_read(story, character, question)
  }

  before = Question { ..question, turns: question.turns - 1 }
  knows(empire, story, who, before)
    or (empire.scenes.get(before.turns) is some(scene)
      and scene.day <= question.day
      and is_mentioned(story, scene, question.decree)
      and empire.is_present(who, scene)
      and any other: CharacterId {
        empire.is_present(other, scene)
          and knows(empire, story, other, Question { ..before, day: scene.day })
      })
}

spec fn has_read(story: Story, character: Character, question: Question) -> Bool {
  opaque
  any crossed in 0..character.crossings.size + 1 { finds(story, character.stay(crossed), question) }
}

spec fn finds(story: Story, stay: Stay, question: Question) -> Bool {
  letters = story.deliveries.items.get(Int(stay.town)) else return false
  any letter in letters { can_read(stay, letter, question) }
}

// She and the letter have both come by the question's day, and she didn't leave before it came.
spec fn can_read(stay: Stay, letter: Letter, question: Question) -> Bool {
  question.is_about(letter)
    and stay.first <= question.day
    and letter.day <= question.day
    and letter.day <= (stay.last else letter.day)
}

spec fn is_mentioned(story: Story, scene: Scene, rank: Int) -> Bool {
  story.matter.decrees.get(rank) is some(decree) and scene.mentions.has(decree.name)
}

pub spec fn remembers(memories: Memories, who: CharacterId, question: Question) -> Bool {
  memories.items.get(Int(who)) is some(memory) and memory.has_learned(question)
}

// Each letter that she has is one that reached a town, so she adds no copying and no garble.
pub spec fn is_faithful(memory: Memory, story: Story) -> Bool {
  memory.decree_count == story.matter.decrees.size
    and every lesson in memory.lessons { is_delivered(lesson.letter, story.deliveries) }
}

pub fn memories_of(empire: Empire, story: Story) -> Memories {
  claim every memory in result.items { is_faithful(memory, story) }
  claim every who: CharacterId, question: Question {
    remembers(result, who, question) == knows(empire, story, who, Question {
      ..question,
      turns: min(question.turns, empire.scenes.size),
    })
  }

  items = empire.characters.map(character => read_on_the_way(story, character))
  var memories: Memories = SideTable { items }
  for held in 0..empire.scenes.size {
    invariant every who: CharacterId, question: Question {
      remembers(memories, who, question)
        == knows(empire, story, who, Question { ..question, turns: min(question.turns, held) })
    }

    hold_scene(edit memories, empire, story, SceneId(held))
  }

  memories
}

fn read_on_the_way(story: Story, character: Character) -> Memory {
  claim is_faithful(result, story)
  claim every question: Question {
    result.has_learned(question) == has_read(story, character, question)
  }

  decree_count = story.matter.decrees.size
  var memory = Memory.new(decree_count), best_read = Archive.new(decree_count)
  for crossed in 0..character.crossings.size + 1 {
    invariant every question: Question {
      memory.has_learned(question)
        == any done in 0..crossed { finds(story, character.stay(done), question) }
    }

    stay = character.stay(crossed)
    read_in_town(edit memory, edit best_read, story.deliveries[stay.town], stay)
  }

  memory
}

spec fn was_read_by(archive: Archive, memory: Memory, day: Int) -> Bool {
  every kept in archive.copies {
    if kept is some(letter) {
      any lesson in memory.lessons { lesson.letter == letter and lesson.is_by(day, 0) }
    }
  }
}

// `best_read` keeps her memory short, by leaving out what's no better than she has read before.
fn read_in_town(edit memory: Memory, edit best_read: Archive, letters: [Letter], stay: Stay) {
  proved require is_in_order(letters)
    and stay.covers(stay.first)
    and was_read_by(best_read, memory, stay.first)
  claim memory.decree_count == old memory.decree_count
  claim if stay.last is some(last) { was_read_by(best_read, memory, last) }
  claim every lesson in memory.lessons {
    (old memory).lessons.has(lesson) or letters.has(lesson.letter)
  }

  claim every question: Question {
    memory.has_learned(question)
      == ((old memory).has_learned(question)
        or any letter in letters { can_read(stay, letter, question) })
  }

  for at, letter in letters {
    invariant if at < letters.size {
      was_read_by(best_read, memory, max(stay.first, letters[at].day))
    }

    invariant if stay.last is some(last) { was_read_by(best_read, memory, last) }

    invariant every question: Question {
      memory.has_learned(question)
        == ((old memory).has_learned(question)
          or any done in letters[..at] { can_read(stay, done, question) })
    }

    if stay.last is some(last) and last < letter.day { continue }
    if best_read.receive(letter) is :loses_to(_) { continue }
    memory.add(Lesson { day: max(stay.first, letter.day), letter, source: :reading })
  }
}

// Whether she's at a scene with someone who comes to it knowing what's asked about.
spec fn can_hear(
  memories: Memories,
  empire: Empire,
  id: SceneId,
  who: CharacterId,
  question: Question,
) -> Bool {
  scene = empire.scenes.get(Int(id)) else return false
  scene.day <= question.day
    and Int(id) < question.turns
    and empire.is_present(who, scene)
    and any other: CharacterId {
      empire.is_present(other, scene)
        and remembers(memories, other, Question { ..question, day: scene.day, turns: Int(id) })
    }
}

fn hold_scene(edit memories: Memories, empire: Empire, story: Story, id: SceneId) {
  proved require Int(id) < empire.scenes.size
  proved require every memory in memories.items { is_faithful(memory, story) }
  claim every memory in memories.items { is_faithful(memory, story) }
  claim every who: CharacterId, question: Question {
    remembers(memories, who, question)
      == (remembers(old memories, who, question)
        or (is_mentioned(story, empire.scenes[id], question.decree)
          and can_hear(old memories, empire, id, who, question)))
  }

  for rank, decree in story.matter.decrees {
    invariant every who: CharacterId, question: Question {
      remembers(memories, who, question)
        == (remembers(old memories, who, question)
          or (question.decree < rank
            and is_mentioned(story, empire.scenes[id], question.decree)
            and can_hear(old memories, empire, id, who, question)))
    }

    if empire.scenes[id].mentions.has(decree.name) { mention(edit memories, empire, id, rank) }
  }
}

// All who are present hear the least copied version that any of them holds.
fn mention(edit memories: Memories, empire: Empire, id: SceneId, rank: Rank) {
  claim every story: Story {
    if every memory in (old memories).items { is_faithful(memory, story) } {
      every memory in memories.items { is_faithful(memory, story) }
    }
  }

  claim every who: CharacterId, question: Question {
    remembers(memories, who, question)
      == (remembers(old memories, who, question)
        or (question.decree == rank and can_hear(old memories, empire, id, who, question)))
  }

  scene = empire.scenes[id]
  present = empire.present_at(scene)
  held: List<Letter?> =
    present.map(who => memories[who].archive_after(scene.day, Int(id)).copies[rank])
  (teller, letter) = least_copied(held) else return
  for at, who in present {
    invariant every story: Story {
      if every memory in (old memories).items { is_faithful(memory, story) } {
        every memory in memories.items { is_faithful(memory, story) }
      }
    }

    invariant every other: CharacterId, question: Question {
      remembers(memories, other, question)
        == (remembers(old memories, other, question)
          or (present[..at].has(other)
            and question.is_about(letter)
            and scene.day <= question.day
            and Int(id) < question.turns))
    }

    if held[at] is some(own) and own.times_copied() <= letter.times_copied() { continue }
    memories[who].add(Lesson { day: scene.day, letter, source: :hearing(id, present[teller]) })
  }
}

// Returns the first of the best copies, and its position.
fn least_copied(held: [Letter?]) -> (Size, Letter)? {
  claim (result is none) == every own in held { own is none }
  claim if result is some((teller, best)) {
    teller < held.size and held[teller] == best and every other, own in held {
      if own is some(rival) { (best.copyings.size, teller) <= (rival.copyings.size, other) }
    }
  }

  fewest = try held.filter_map(own => own?.times_copied()).min()
  at = held.find_where(own => own?.times_copied() == fewest) else panic("someone holds it")
  (at, held[at] else panic("she holds it"))
}
