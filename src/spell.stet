// How the belief of a town or a character changes from day to day.
import ./archive { Archive, after_every_letter, best_copies, best_copy }
import ./belief { Belief, follows_from, has_distinct_topics, is_change, order_is_free }
import ./calendar { Day }
import ./empire { Matter }
import ./letter { Letter }

// A run of days on which a belief stays the same. `until` is the day on which it changes.
pub data Spell { belief: Belief, from: Day, until: Day? = none }

pub spec fn Spell.covers(self, day: Int) -> Bool {
  @from <= day and (@until is none or (@until is some(end) and day < end))
}

// Each spell ends where the next begins, with another belief, and the last one never ends.
pub spec fn is_unbroken(spells: [Spell]) -> Bool {
  every at, spell in spells {
    match spells.get(at + 1) {
      some(next) =>
        spell.until == next.from and spell.from < next.from and is_change(spell.belief, next.belief)
      none => spell.until is none
    }
  }
}

// A letter, and the day on which a town or a character gets it.
pub data Receipt { day: Day, letter: read Letter }

pub spec fn received_by(receipts: [Receipt], day: Int) -> [Letter] {
  last = receipts.last() else return []
  earlier = received_by(receipts[..receipts.size - 1], day)
  if last.day <= day { earlier + [last.letter] } else { earlier }
}

// The best copy of each decree that has been received by the end of a day.
spec fn held_on(matter: Matter, receipts: [Receipt], day: Int) -> [Letter?] {
  best_copies(received_by(receipts, day), after_every_letter, matter.decrees.size)
}

spec fn is_right(belief: Belief, matter: Matter, receipts: [Receipt], day: Int) -> Bool {
  follows_from(belief, matter.decrees, held_on(matter, receipts, day))
}

pub fn spells_of(matter: Matter, receipts: [Receipt]) -> List<Spell> {
  proved require every later, receipt in receipts {
    every earlier in 0..later { receipts[earlier].day <= receipt.day }
  }

  claim is_unbroken(result)
  claim result.first()?.from == receipts.first()?.day
  claim every spell in result {
    every day: Day {
      if spell.covers(day) { is_right(spell.belief, matter, receipts, day) }
    }
  }

  var archive = Archive.new(matter.decrees.size), spells = List<Spell>()
  for at, receipt in receipts {
    invariant archive.copies.size == matter.decrees.size
    invariant every rank, kept in archive.copies {
      kept == best_copy(received_by(receipts[..at], after_every_letter), rank, after_every_letter)
    }

    invariant is_unbroken(spells)
    invariant every spell in spells { has_distinct_topics(spell.belief) }
    invariant if at < receipts.size {
      every spell in spells { spell.from < receipts[at].day }
    }

    invariant if spells.size > 0 {
      spells[0].from == receipts.first()?.day
    } else {
      at == 0 or (at < receipts.size and receipts[at].day == receipts[0].day)
    }

    invariant every spell in spells {
      every day: Day {
        if spell.covers(day) and (at == receipts.size or day < receipts[at].day) {
          is_right(spell.belief, matter, receipts, day)
        }
      }
    }

    _ = archive.receive(receipt.letter)
    if receipts.get(at + 1)?.day == receipt.day { continue }
    belief = Belief.of(matter, archive) else panic("a letter has been received")
    prove every day: Day {
      if receipt.day <= day and (at + 1 == receipts.size or day < receipts[at + 1].day) {
        is_right(belief, matter, receipts, day)
      }
    } by {
      later_receipts_dont_count(receipts, at + 1, day)
      prove archive.copies == held_on(matter, receipts, day)
    }

    spec added = belief
    add_belief(edit spells, belief, receipt.day)
    prove every spell in spells {
      every day: Day {
        if spell.covers(day) and receipt.day <= day and is_right(added, matter, receipts, day) {
          is_right(spell.belief, matter, receipts, day)
        }
      }
    } by {
      order_is_free(spell.belief, added, matter.decrees, held_on(matter, receipts, day))
    }
  }

  spells
}

proof fn later_receipts_dont_count(receipts: [Receipt], count: Int, day: Int) {
  require 0 <= count <= receipts.size
  require every at, receipt in receipts { (receipt.day <= day) == (at < count) }
  claim received_by(receipts, day) == received_by(receipts[..count], after_every_letter)

  if receipts.size > 0 {
    later_receipts_dont_count(receipts[..receipts.size - 1], min(count, receipts.size - 1), day)
  }
}

// Records what's believed from `day` on.
fn add_belief(edit spells: List<Spell>, take belief: Belief, day: Day) {
  proved require is_unbroken(spells) and every spell in spells { spell.from < day }
  proved require has_distinct_topics(belief)
    and every spell in spells { has_distinct_topics(spell.belief) }
  claim is_unbroken(spells) and every spell in spells { spell.from <= day }
  claim every spell in spells { has_distinct_topics(spell.belief) }
  claim spells.first()?.from == ((old spells).first()?.from else day)
  claim every spell in spells {
    every other: Day {
      if spell.covers(other) {
        if other >= day {
          not is_change(spell.belief, old belief)
        } else {
          any was in old spells { was.covers(other) and was.belief == spell.belief }
        }
      }
    }
  }

  if edit spells.last() is some(previous) {
    if previous.belief.is_same_as(belief) { return }
    previous.until = day
  }

  spells.push(Spell { belief, from: day })
}
