// One copy of a decree. There are only two ways to get one: to issue the decree, or to copy a
// letter that a town already has and give the copy to a courier.
import ./calendar { Day }
import ./empire { Decree, Rank, TownId }
import ./travel { Ride }

pub data Copying { town: TownId, day: Day }
pub data Garble { text: Text, made: Copying }

pub type Letter {
  pub readonly decree: Rank,
  pub readonly town: TownId,             // Where it can be read.
  pub readonly day: Day,                 // The first day on which it can be read.
  pub readonly ride: Ride?,              // The original has none.
  pub readonly copyings: List<Copying>,  // Each step from the original to this letter.
  pub readonly garbles: List<Garble?>,   // One for each clause, which is none if it's faithful.
}
  // A copy can't be read anywhere but at the end of its courier's ride, or before he's there.
  claim if @ride is some(ride) {
    @town == ride.crossing.leg.to and @day == ride.crossing.arrives
  }
  // Every garble was made at one of the copyings that this letter descends from, before it arrived.
  claim every garble in @garbles {
    if garble is some(found) { @copyings.has(found.made) }
  }
  claim every copying in @copyings { copying.day < @day }

// Whether a letter is a decree as it was issued, in its own town and on its own day.
pub spec fn is_original(letter: Letter, decrees: [Decree]) -> Bool {
  decree = decrees.get(letter.decree) else return false
  letter.town == decree.origin
    and letter.day == decree.day
    and letter.ride is none
    and letter.copyings.size == 0
    and letter.garbles.size == decree.clauses.size
    and every garble in letter.garbles { garble is none }
}

// Whether a letter was copied from `source`, where and when its courier set out. Any garble that
// `source` doesn't have is charged to that town and day.
pub spec fn is_copy_of(letter: Letter, source: Letter) -> Bool {
  opaque
  ride = letter.ride else return false
  made = Copying { town: ride.crossing.leg.from, day: ride.crossing.leaves }
  letter.decree == source.decree
    and source.town == made.town
    and source.day <= made.day
    and letter.copyings == source.copyings + [made]
    and letter.garbles.size == source.garbles.size
    and every at, garble in letter.garbles {
      garble == source.garbles[at] or (source.garbles[at] is none and garble?.made == made)
    }
}

// Whether a copy has each slip that's chosen for the town of `source`, in the clauses that weren't
// already garbled.
pub spec fn has_chosen_slips(letter: Letter, source: Letter, decrees: [Decree]) -> Bool {
  opaque
  decree = decrees.get(source.decree) else return false
  letter.garbles.size == source.garbles.size == decree.clauses.size
    and every at, clause in decree.clauses {
      if source.garbles[at] is none and clause.chosen_slips.get(source.town) is some(chosen) {
        letter.garbles[at]?.text == chosen.text
      }
    }
}

pub fn Letter.original(decrees: [Decree], rank: Rank) -> Letter {
  claim is_original(result, decrees) and result.decree == rank

  decree = decrees[rank]
  garbles: List<Garble?> = List.filled(decree.clauses.size, none)
  Letter { decree: rank, town: decree.origin, day: decree.day, ride: none, copyings: [], garbles }
}

// Makes the copy that a courier takes with him. `texts` has what the copyist would write in place
// of each clause, or none where he's careful.
pub fn Letter.copy_for(self, ride: Ride, texts: [Text?]) -> Letter {
  proved require ride.crossing.leg.from == @town and ride.crossing.leaves >= @day
  require texts.size == @garbles.size
  claim is_copy_of(result, self) and result.ride == ride

  // A clause that was faithful is garbled just where the copyist writes other words.
  claim every at, garble in result.garbles {
    if @garbles[at] is none { garble?.text == texts[at] }
  }

  made = Copying { town: @town, day: ride.crossing.leaves }
  garbles =
    List.filled_by(texts.size, at => @garbles[at] else texts[at].map(text => Garble { text, made }))
  Letter {
    decree: @decree,
    town: ride.crossing.leg.to,
    day: ride.crossing.arrives,
    ride,
    copyings: @copyings + [made],
    garbles,
  }
}

pub fn Letter.times_copied(self) -> Size { @copyings.size }

pub fn Letter.is_garbled(self) -> Bool {
  claim result == any garble in @garbles { garble is not none }

  @garbles.any(garble => garble is not none)
}
