// What one character learns on one matter, and when. She settles it by a town's rules.
import ./archive { Archive, Verdict }
import ./calendar { Day }
import ./empire { CharacterId, SceneId }
import ./letter { Letter }
import ./story { Spell, Story, add_belief }

// The letter is a town's own, so learning it adds no copying and no garble.
pub data Lesson { day: Day, letter: Letter, source: Source }

pub type Source = reading | hearing(scene: SceneId, teller: CharacterId)

// A day's reading is turn 0, and the nth of the novel's scenes is turn n.
pub fn Lesson.turn(self) -> Int {
  match @source {
    :reading => 0
    :hearing(scene, _) => Int(scene) + 1
  }
}

// Of two copies that she finds in a town, the better comes first, since that's the one it has kept.
fn Lesson.order(self) -> (Int, Int, Int, Int) {
  (@day, @turn(), @letter.decree, @letter.times_copied())
}

pub type Memory { pub readonly decree_count: Size, pub readonly lessons: List<Lesson> }

pub fn Memory.new(decree_count: Size) -> Memory { Memory { decree_count, lessons: [] } }

pub fn Memory.add(edit self, take lesson: Lesson) {
  previous = @lessons.find_last_where(other => other.order() <= lesson.order())
  @lessons.insert(if previous is some(at) { at + 1 } else { 0 }, lesson)
}

// Returns what she has at the end of a day.
pub fn Memory.archive_on(self, day: Day) -> Archive { @archive_after(day, Int.max_value()) }

// Returns what she has on a day, once she has read and that many of the novel's scenes are over.
pub fn Memory.archive_after(self, day: Day, turns: Int) -> Archive {
  var archive = Archive.new(@decree_count)
  for lesson in @lessons {
    if lesson.day <= day and lesson.turn() <= turns { _ = archive.receive(lesson.letter) }
  }

  archive
}

pub data News { lesson: read Lesson, verdict: Verdict }

// Returns the lessons that bring her a new decree or a better copy.
pub fn Memory.news(self) -> List<News> {
  var archive = Archive.new(@decree_count), found = List<News>()
  for lesson in @lessons {
    verdict = archive.receive(lesson.letter)
    if verdict is not :loses_to(_) { found.push(News { lesson, verdict }) }
  }

  found
}

pub fn Memory.spells(self, story: Story) -> List<Spell> {
  var spells = List<Spell>()
  for at, lesson in @lessons {
    if @lessons.get(at + 1)?.day == lesson.day { continue }
    belief = story.belief(@archive_on(lesson.day)) else panic("she has learned something")
    add_belief(edit spells, belief, lesson.day)
  }

  spells
}
