// What one character learns on one matter, and when. She settles it by a town's rules.
import ./archive { Archive, Verdict, after_every_letter, best_copy }
import ./belief { Belief, follows_from }
import ./calendar { Day }
import ./empire { CharacterId, Rank, SceneId }
import ./letter { Letter }
import ./spell { Receipt, Spell, is_unbroken, received_by, spells_of }
import ./story { Story }

// The letter is a town's own, so learning it adds no copying and no garble.
pub data Lesson { day: Day, letter: Letter, source: Source }

pub type Source = reading | hearing(scene: SceneId, teller: CharacterId)

// A day's reading is turn 0, and the nth of the novel's scenes is turn n.
pub fn Lesson.turn(self) -> Int {
  match @source {
    :reading => 0
    :hearing(scene, _) => Int(scene) + 1
  }
}

// A turn by which a day's scenes are all over.
pub const after_every_scene = Int.max_value()

// Of two copies that she finds in a town, the better comes first, since that's the one it has kept.
fn Lesson.order(self) -> (Int, Int, Int, Int) {
  (@day, @turn(), @letter.decree, @letter.times_copied())
}

pub type Memory { pub readonly decree_count: Size, pub readonly lessons: List<Lesson> }
  claim every later, lesson in @lessons {
    every earlier in 0..later { @lessons[earlier].day <= lesson.day }
  }

pub fn Memory.new(decree_count: Size) -> Memory { Memory { decree_count, lessons: [] } }

pub fn Memory.add(edit self, take lesson: Lesson) {
  claim @decree_count == old @decree_count
  claim every other: Lesson {
    @lessons.has(other) == ((old @lessons).has(other) or other == old lesson)
  }

  previous = @lessons.find_last_where(other => other.order() <= lesson.order())
  @lessons.insert(if previous is some(at) { at + 1 } else { 0 }, lesson)
}

pub spec fn Lesson.is_by(self, day: Int, turns: Int) -> Bool { @day <= day and @turn() <= turns }

// For claims: does she have a decree, copied at most so many times, by this day and turn?
pub data Question { decree: Rank, max_copyings: Size, day: Day, turns: Turns }
pub type Turns = Int where it >= 0

pub spec fn Question.is_about(self, letter: Letter) -> Bool {
  letter.decree == @decree and letter.copyings.size <= @max_copyings
}

pub spec fn Memory.has_learned(self, question: Question) -> Bool {
  any lesson in @lessons {
    question.is_about(lesson.letter) and lesson.is_by(question.day, question.turns)
  }
}

// The copy of a decree that she should have: the least copied so far, and the first of those.
pub spec fn best_learned(lessons: [Lesson], rank: Int, day: Int, turns: Int) -> Letter? {
  claim if result is some(best) {
    best.decree == rank
      and any lesson in lessons { lesson.letter == best and lesson.is_by(day, turns) }
  }

  claim every lesson in lessons {
    if lesson.letter.decree == rank and lesson.is_by(day, turns) {
      result is some(best) and best.copyings.size <= lesson.letter.copyings.size
    }
  }

  last = lessons.last() else return none
  earlier = best_learned(lessons[..lessons.size - 1], rank, day, turns)
  if last.letter.decree != rank or not last.is_by(day, turns) { return earlier }
  if earlier is some(rival) and rival.copyings.size <= last.letter.copyings.size { return earlier }
  last.letter
}

pub spec fn Memory.best_copies(self, day: Int, turns: Int) -> [Letter?] {
  range_list(0, @decree_count).map(rank => best_learned(@lessons, rank, day, turns))
}

// Returns what she has on a day, once she has read and that many of the novel's scenes are over.
pub fn Memory.archive_after(self, day: Day, turns: Int) -> Archive {
  claim result.copies == @best_copies(day, turns)
  claim every question: Question {
    if question.day == day and question.turns == turns and question.decree < @decree_count {
      (result.copies[question.decree] is some(letter) and question.is_about(letter))
        == @has_learned(question)
    }
  }

  var archive = Archive.new(@decree_count)
  for at, lesson in @lessons {
    invariant every rank, kept in archive.copies {
      kept == best_learned(@lessons[..at], rank, day, turns)
    }

    if lesson.day <= day and lesson.turn() <= turns { _ = archive.receive(lesson.letter) }
  }

  archive
}

pub data News { lesson: read Lesson, verdict: Verdict }

// Returns the lessons that bring her a new decree or a better copy.
pub fn Memory.news(self) -> List<News> {
  var archive = Archive.new(@decree_count), found = List<News>()
  for lesson in @lessons {
    verdict = archive.receive(lesson.letter)
    if verdict is not :loses_to(_) { found.push(News { lesson, verdict }) }
  }

  found
}

// Whether `belief` is what a town would believe, if it had her copies at the end of a day.
pub spec fn Memory.is_right(self, belief: Belief, story: Story, day: Int) -> Bool {
  follows_from(belief, story.matter.decrees, @best_copies(day, after_every_scene))
}

pub fn Memory.spells(self, story: Story) -> List<Spell> {
  require @decree_count == story.matter.decrees.size
  claim is_unbroken(result)
  claim every spell in result {
    every day: Day {
      if spell.covers(day) { @is_right(spell.belief, story, day) }
    }
  }

  receipts = @lessons.map(lesson => Receipt { day: lesson.day, letter: lesson.letter })
  proof receipts_match_lessons(receipts, @lessons)
  spells_of(story.matter, receipts)
}

proof fn receipts_match_lessons(receipts: [Receipt], lessons: [Lesson]) {
  require receipts.size == lessons.size
  require every at, lesson in lessons {
    receipts[at].day == lesson.day and receipts[at].letter == lesson.letter
  }

  claim every rank: Rank, day: Day {
    best_copy(received_by(receipts, day), rank, after_every_letter)
      == best_learned(lessons, rank, day, after_every_scene)
  }

  if lessons.size > 0 {
    receipts_match_lessons(receipts[..lessons.size - 1], lessons[..lessons.size - 1])
  }
}
