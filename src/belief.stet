// What a town or a character believes on one matter, given the copies that it holds.
import ./archive { Archive, heard }
import ./empire { Decree, Matter, Rank }
import ./law { governs, is_standing }
import ./letter { Copying, Letter }

pub data Belief { newest: Rank, readings: List<Reading> }

// A clause that's obeyed, in the words of the believer's own copy.
pub data Reading { topic: Text, text: Text, decree: Rank, garbled: Copying? }

// Returns none if the archive is empty.
pub fn Belief.of(matter: Matter, archive: Archive) -> Belief? {
  claim (result is none) == every kept in archive.copies { kept is none }
  claim if result is some(belief) { follows_from(belief, matter.decrees, archive.copies) }

  newest = try archive.newest()
  readings = archive.law(matter).provisions.map((topic, provision) => {
    garble = archive.copy_of(provision.decree).garbles[provision.clause]
    text = garble?.text else matter.decrees[provision.decree].clauses[provision.clause].text
    Reading { topic, text, decree: provision.decree, garbled: garble?.made }
  })

  Belief { newest, readings }
}

pub spec fn follows_from(belief: Belief, decrees: [Decree], copies: [Letter?]) -> Bool {
  opaque

  // The belief goes by the newest decree that's held.
  belief.newest < copies.size == decrees.size
    and copies[belief.newest] is not none
    and every newer in belief.newest + 1..copies.size { copies[newer] is none }
    // Each topic is obeyed once, from the decree that governs it, in the words of the copy that's
    // held.
    and has_distinct_topics(belief)
    and every reading in belief.readings {
      governs(decrees, heard(copies), reading.decree, reading.topic)
        and copies[reading.decree] is some(letter)
        and is_read_from(reading, decrees[reading.decree], letter)
    }
    // No topic of a standing decree is left out.
    and every rank, decree in decrees {
      if is_standing(decrees, heard(copies), rank) {
        every clause in decree.clauses {
          any reading in belief.readings { reading.topic == clause.topic }
        }
      }
    }
}

pub spec fn has_distinct_topics(belief: Belief) -> Bool {
  every at, reading in belief.readings {
    every earlier in 0..at { belief.readings[earlier].topic != reading.topic }
  }
}

// A reading has the decree's own words, or else the letter's garble, with its town and day.
spec fn is_read_from(reading: Reading, decree: Decree, letter: Letter) -> Bool {
  any at, clause in decree.clauses {
    clause.topic == reading.topic and at < letter.garbles.size and match letter.garbles[at] {
      some(garble) => reading.text == garble.text and reading.garbled == garble.made
      none => reading.text == clause.text and reading.garbled is none
    }
  }
}

// Clauses that only change places are no change of belief.
pub fn Belief.is_same_as(self, other: Belief) -> Bool {
  claim result == not is_change(self, other)

  if @newest != other.newest { return false }
  @readings == other.readings or Set.of(@readings) == Set.of(other.readings)
}

// A belief changes with its newest decree, or by gaining or losing a clause, wherever that's
// listed.
pub spec fn is_change(before: Belief, after: Belief) -> Bool {
  before.newest != after.newest
    or (any reading in after.readings { not before.readings.has(reading) })
    or (any reading in before.readings { not after.readings.has(reading) })
}

// The order of its clauses has no bearing on whether a belief is right.
pub proof fn order_is_free(one: Belief, other: Belief, decrees: [Decree], copies: [Letter?]) {
  require has_distinct_topics(one)
  claim if not is_change(one, other) and follows_from(other, decrees, copies) {
    follows_from(one, decrees, copies)
  }
}
