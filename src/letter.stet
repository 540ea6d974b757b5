// One copy of a decree. There are only two ways to get one: to issue the decree, or to copy a
// letter that a town already has and give the copy to a courier.
import ./calendar { Day }
import ./empire { Decree, Rank, TownId }
import ./travel { Journey }

pub data Copying { town: TownId, day: Day }
pub data Garble { text: Text, made: Copying }

pub type Letter {
  pub readonly decree: Rank,
  pub readonly town: TownId,             // Where it can be read.
  pub readonly day: Day,                 // The first day on which it can be read.
  pub readonly journey: Journey?,        // The original has none.
  pub readonly copyings: List<Copying>,  // Each step from the original to this letter.
  pub readonly garbles: List<Garble?>,   // One for each clause, which is none if it's faithful.
}
  // A copy can't be read anywhere but at the end of its courier's journey, or before he's there.
  claim if @journey is some(journey) { @town == journey.leg.to and @day == journey.arrives }
  // Every garble was made at one of the copyings that this letter descends from, before it arrived.
  claim every garble in @garbles {
    if garble is some(found) { @copyings.has(found.made) }
  }
  claim every copying in @copyings { copying.day < @day }

pub fn Letter.original(decrees: [Decree], rank: Rank) -> Letter {
  claim result.decree == rank and result.times_copied() == 0 and not result.is_garbled()
  claim result.town == decrees[rank].origin and result.day == decrees[rank].day

  decree = decrees[rank]
  garbles: List<Garble?> = List.filled(decree.clauses.size, none)
  Letter {
    decree: rank,
    town: decree.origin,
    day: decree.day,
    journey: none,
    copyings: [],
    garbles,
  }
}

// Makes the copy that a courier takes with him. `slips` has what the copyist would write in place
// of each clause, or none where he's careful.
pub fn Letter.copy_for(self, journey: Journey, slips: [Text?]) -> Letter {
  require journey.leg.from == @town and journey.leaves >= @day
  require slips.size == @garbles.size
  claim result.decree == @decree and result.journey == journey and result.day > @day
  claim result.times_copied() == @times_copied() + 1
  claim result.garbles.size == @garbles.size

  // A garble is passed on as it is. A new one is charged to this town and this day.
  claim every at, garble in result.garbles {
    garble == @garbles[at]
      or (@garbles[at] is none and garble?.made == Copying { town: @town, day: journey.leaves })
  }

  // A clause that was faithful is garbled just where the copyist slipped.
  claim every at, garble in result.garbles {
    if @garbles[at] is none { garble?.text == slips[at] }
  }

  made = Copying { town: @town, day: journey.leaves }
  garbles =
    List.filled_by(slips.size, at => @garbles[at] else slips[at].map(text => Garble { text, made }))
  Letter {
    decree: @decree,
    town: journey.leg.to,
    day: journey.arrives,
    journey,
    copyings: @copyings + [made],
    garbles,
  }
}

pub fn Letter.times_copied(self) -> Size { @copyings.size }

pub fn Letter.is_garbled(self) -> Bool { @garbles.any(garble => garble is not none) }
