// What one town keeps on one matter: the best copy of each decree that has reached it.
import ./calendar { Day }
import ./empire { Matter, Rank }
import ./law { Law }
import ./letter { Letter }

pub type Archive { pub readonly copies: List<Letter?> }  // They're in order of rank.
  claim every rank, kept in @copies {
    if kept is some(letter) { letter.decree == rank }
  }

// What became of a letter. The number says how often its rival had been copied.
pub type Verdict = first_copy | replaces(Size) | loses_to(Size)

pub fn Archive.new(decree_count: Size) -> Archive {
  Archive { copies: List.filled(decree_count, none) }
}

pub fn Archive.newest(self) -> Rank? { @copies.find_last_where(kept => kept is not none) }

pub fn Archive.law(self, matter: Matter) -> Law {
  claim every _, provision in result.provisions { @copies[provision.decree] is not none }

  Law.of(matter, @copies.map(kept => kept is not none))
}

pub fn Archive.copy_of(self, rank: Rank) -> read Letter {
  @copies[rank] else panic("a town's law only names decrees that it has")
}

pub fn Archive.receive(edit self, letter: Letter) -> Verdict {
  require letter.decree < @copies.size

  // A letter never disturbs another decree, so an older one can't displace a newer one.
  claim @copies.size == old @copies.size
  claim every rank, kept in @copies { rank == letter.decree or kept == (old @copies)[rank] }

  // The copy that was copied fewer times wins, and a tie goes to the one that came first.
  claim match (old @copies)[letter.decree] {
    some(rival) if rival.times_copied() <= letter.times_copied() => @copies[letter.decree] == rival
    else => @copies[letter.decree] == letter
  }

  var verdict = Verdict.first_copy
  if @copies[letter.decree] is some(rival) {
    if rival.times_copied() <= letter.times_copied() { return :loses_to(rival.times_copied()) }
    verdict = :replaces(rival.times_copied())
  }

  @copies[letter.decree] = letter
  verdict
}

// Returns what a town has at the end of a day, given all the letters that it will ever get.
pub fn Archive.on(day: Day, letters: [Letter], decree_count: Size) -> Archive {
  claim result.copies.size == decree_count

  // It has nothing that hasn't arrived.
  claim every kept in result.copies {
    if kept is some(letter) { letters.has(letter) and letter.day <= day }
  }

  // In whatever order they came, no decree is forgotten, and no better copy was thrown away.
  claim every letter in letters {
    if letter.day <= day { has_as_good(result, letter) }
  }

  var archive = Archive.new(decree_count)
  for letter in letters {
    if letter.day <= day { _ = archive.receive(letter) }
  }

  archive
}

spec fn has_as_good(archive: Archive, letter: Letter) -> Bool {
  letter.decree < archive.copies.size
    and archive.copies[letter.decree] is some(kept)
    and kept.copyings.size <= letter.copyings.size
}
