// How the belief of a town or a character changes from day to day.
import ./belief { Belief, has_distinct_topics, is_change }
import ./calendar { Day }

// A run of days on which a belief stays the same. `until` is the day on which it changes.
pub data Spell { belief: Belief, from: Day, until: Day? = none }

pub spec fn Spell.covers(self, day: Int) -> Bool {
  @from <= day and (@until is none or (@until is some(end) and day < end))
}

// Each spell ends where the next begins, with another belief, and the last one never ends.
pub spec fn is_unbroken(spells: [Spell]) -> Bool {
  every at, spell in spells {
    match spells.get(at + 1) {
      some(next) =>
        spell.until == next.from and spell.from < next.from and is_change(spell.belief, next.belief)
      none => spell.until is none
    }
  }
}

// Records what a town or a character believes from `day` on.
pub fn add_belief(edit spells: List<Spell>, belief: Belief, day: Day) {
  proved require is_unbroken(spells) and every spell in spells { spell.from < day }
  proved require has_distinct_topics(belief)
    and every spell in spells { has_distinct_topics(spell.belief) }
  claim is_unbroken(spells) and every spell in spells { spell.from <= day }
  claim every spell in spells { has_distinct_topics(spell.belief) }
  claim spells.first()?.from == ((old spells).first()?.from else day)
  claim every spell in spells {
    every other: Day {
      if spell.covers(other) {
        if other >= day {
          not is_change(spell.belief, belief)
        } else {
          any was in old spells { was.covers(other) and was.belief == spell.belief }
        }
      }
    }
  }

  if edit spells.last() is some(previous) {
    if previous.belief.is_same_as(belief) { return }
    previous.until = day
  }

  spells.push(Spell { belief, from: day })
}
