// What a town or a character keeps on one matter: the best copy of each decree that has come.
import ./calendar { Day }
import ./empire { Matter, Rank }
import ./law { Law, is_law }
import ./letter { Letter }

pub type Archive { pub readonly copies: List<Letter?> }  // They're in order of rank.
  claim every rank, kept in @copies {
    if kept is some(letter) { letter.decree == rank }
  }

// What became of a letter. The number says how often its rival had been copied.
pub type Verdict = first_copy | replaces(Size) | loses_to(Size)

pub fn Archive.new(decree_count: Size) -> Archive {
  Archive { copies: List.filled(decree_count, none) }
}

pub fn Archive.newest(self) -> Rank? { @copies.find_last_where(kept => kept is not none) }

pub fn Archive.law(self, matter: Matter) -> Law {
  claim every _, provision in result.provisions { @copies[provision.decree] is not none }
  claim is_law(result, matter.decrees, heard(@copies))

  Law.of(matter, @copies.map(kept => kept is not none))
}

pub spec fn heard(copies: [Letter?]) -> [Bool] { copies.map(kept => kept is not none) }

pub fn Archive.copy_of(self, rank: Rank) -> read Letter {
  @copies[rank] else panic("a town's law only names decrees that it has")
}

pub fn Archive.receive(edit self, letter: Letter) -> Verdict {
  require letter.decree < @copies.size

  // A letter never disturbs another decree, so an older one can't displace a newer one.
  claim @copies.size == old @copies.size
  claim every rank, kept in @copies { rank == letter.decree or kept == (old @copies)[rank] }

  // The copy that was copied fewer times wins, and a tie goes to the one that came first.
  claim match (old @copies)[letter.decree] {
    some(rival) if rival.times_copied() <= letter.times_copied() => @copies[letter.decree] == rival
    else => @copies[letter.decree] == letter
  }

  claim is_verdict(result, letter, (old @copies)[letter.decree])

  // The post passes on nothing after a letter that loses, so such a letter mustn't change anything.
  claim (result is :loses_to(_)) == (@copies == old @copies)

  var verdict = Verdict.first_copy
  if @copies[letter.decree] is some(rival) {
    if rival.times_copied() <= letter.times_copied() { return :loses_to(rival.times_copied()) }
    verdict = :replaces(rival.times_copied())
  }

  @copies[letter.decree] = letter
  verdict
}

// Whether `verdict` truly says how a letter fared against the copy that the town had, if any.
pub spec fn is_verdict(verdict: Verdict, letter: Letter, had: Letter?) -> Bool {
  rival = had else return verdict is :first_copy
  match verdict {
    :first_copy => false
    :replaces(times) => times == rival.copyings.size and letter.copyings.size < times
    :loses_to(times) => times == rival.copyings.size and letter.copyings.size >= times
  }
}

// Returns what a town has at the end of a day, given all the letters that it will ever get.
pub fn Archive.on(day: Day, letters: [Letter], decree_count: Size) -> Archive {
  claim result.copies == best_copies(letters, day, decree_count)

  // `best_copies` would ignore a letter whose rank is too high, so it doesn't cover this.
  claim every letter in letters {
    if letter.day <= day { letter.decree < decree_count }
  }

  var archive = Archive.new(decree_count)
  for at, letter in letters {
    invariant every rank, kept in archive.copies { kept == best_copy(letters[..at], rank, day) }

    if letter.day <= day { _ = archive.receive(letter) }
  }

  archive
}

// A day by which every letter has come, for claims about all the letters in a list.
pub const after_every_letter = Int.max_value()

pub spec fn best_copies(letters: [Letter], day: Int, decree_count: Size) -> [Letter?] {
  range_list(0, decree_count).map(rank => best_copy(letters, rank, day))
}

// The copy of a decree that a town should have at the end of a day.
pub spec fn best_copy(letters: [Letter], rank: Int, day: Int) -> Letter? {
  claim (result is not none) == any letter in letters { is_copy_by(letter, rank, day) }
  claim if result is some(best) { letters.has(best) and is_copy_by(best, rank, day) }
  claim if result is some(best) {
    every letter in letters {
      if is_copy_by(letter, rank, day) { best.copyings.size <= letter.copyings.size }
    }
  }

  last = letters.last() else return none
  earlier = best_copy(letters[..letters.size - 1], rank, day)
  if not is_copy_by(last, rank, day) { return earlier }

  // A tie goes to the one that came first.
  if earlier is some(rival) and rival.copyings.size <= last.copyings.size { earlier } else { last }
}

pub spec fn is_copy_by(letter: Letter, rank: Int, day: Int) -> Bool {
  letter.decree == rank and letter.day <= day
}
