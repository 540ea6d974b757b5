// Carries one matter's letters around the empire, until no town has anything new to pass on.
import ./agenda { Agenda, Business, is_on }
import ./archive { Archive }
import ./copyist
import ./empire { CourierId, Empire, Leg, Matter, Rank, TownId }
import ./letter { Letter, has_chosen_slips, is_copy_of, is_original }
import ./travel { Ride, is_ridden }

// Every letter that each town gets, in the order in which it opens them.
pub type Deliveries = SideTable<TownId, List<Letter>>

pub spec fn is_in_order(letters: [Letter]) -> Bool {
  every later, letter in letters {
    every earlier in 0..later { letters[earlier].day <= letter.day }
  }
}

// Whether a letter was issued where it is, or else a courier rode there with a copy of a letter
// that had been delivered to the town that he left, with the slips that are chosen for that town.
pub spec fn is_accounted_for(
  letter: Letter,
  empire: Empire,
  matter: Matter,
  deliveries: Deliveries,
) -> Bool {
  opaque
  ride = letter.ride else return is_original(letter, matter.decrees)
  is_ridden(empire, ride) and any source: Letter {
    is_delivered(source, deliveries)
      and is_copy_of(letter, source)
      and has_chosen_slips(letter, source, matter.decrees)
  }
}

pub spec fn is_delivered(letter: Letter, deliveries: Deliveries) -> Bool {
  deliveries.items.get(Int(letter.town)) is some(letters) and letters.has(letter)
}

pub spec fn is_original_of(letter: Letter, rank: Int) -> Bool {
  letter.decree == rank and letter.ride is none
}

// A courier takes a decree down a road once, and again only if the town has got a better copy.
// Copies can't improve for ever, so the story ends.
data Dispatch { courier: CourierId, leg: Leg, decree: Rank, times_copied: Size }

type Post {
  empire: read Empire,
  matter: read Matter,
  ways_out: SideTable<TownId, List<(CourierId, Size)>>,  // The legs that start in each town.
  archives: SideTable<TownId, Archive>,
  deliveries: Deliveries,
  agenda: Agenda,
  dispatched: Set<Dispatch> = Set(),
}
  claim @deliveries.items.size == @empire.towns.size
  claim every letters in @deliveries.items { is_in_order(letters) }
  claim every town, letters in @deliveries.items {
    every letter in letters { Int(letter.town) == town and letter.day <= @agenda.today }
  }
  claim every letter: Letter {
    if is_delivered(letter, @deliveries) or @agenda.has_arrival(letter) {
      is_accounted_for(letter, @empire, @matter, @deliveries)
    }
  }
  claim every ride: Ride {
    if @agenda.has_departure(ride) { is_ridden(@empire, ride) }
  }
  claim every town, archive in @archives.items {
    every kept in archive.copies {
      if kept is some(letter) {
        Int(letter.town) == town and is_delivered(letter, @deliveries)
      }
    }
  }

pub fn carry(empire: Empire, matter: Matter) -> Deliveries {
  claim result.items.size == empire.towns.size
  claim every town, letters in result.items {
    is_in_order(letters) and every letter in letters { Int(letter.town) == town }
  }

  // No town knows a decree before a courier brings it, unless the decree was issued there.
  claim every letters in result.items {
    every letter in letters { is_accounted_for(letter, empire, matter, result) }
  }

  // Every decree is delivered where it's issued.
  claim every rank in 0..matter.decrees.size {
    any letter: Letter {
      is_original_of(letter, rank) and is_delivered(letter, result)
    }
  }

  var post = Post.new(empire, matter)
  while post.agenda.take_next() is some(business) {
    invariant identical(post.empire, empire) and identical(post.matter, matter)
    invariant every rank in 0..matter.decrees.size {
      any letter: Letter {
        is_original_of(letter, rank)
          and (post.agenda.has_arrival(letter) or is_delivered(letter, post.deliveries))
      }
    }

    post.attend_to(business)
  }

  post.deliveries
}

fn Post.new(empire: Empire, matter: Matter) -> Post {
  claim identical(result.empire, empire) and identical(result.matter, matter)
  claim every rank in 0..matter.decrees.size {
    any letter: Letter {
      is_original_of(letter, rank) and result.agenda.has_arrival(letter)
    }
  }

  var ways_out = SideTable<TownId, List<(CourierId, Size)>>.filled(empire.towns, [])
  for id: CourierId, courier in empire.couriers {
    for number, leg in courier.legs { ways_out[leg.from].push((id, number)) }
  }

  var agenda = Agenda.new()
  for rank in 0..matter.decrees.size {
    invariant agenda.today == 1
    invariant every ride: Ride { not agenda.has_departure(ride) }
    invariant every letter: Letter {
      if agenda.has_arrival(letter) { is_original(letter, matter.decrees) }
    }

    invariant every done in 0..rank {
      any letter: Letter { is_original_of(letter, done) and agenda.has_arrival(letter) }
    }

    agenda.add_arrival(Letter.original(matter.decrees, rank))
  }

  Post {
    empire,
    matter,
    ways_out,
    archives: SideTable.filled(empire.towns, Archive.new(matter.decrees.size)),
    deliveries: SideTable.filled(empire.towns, []),
    agenda,
  }
}

// Letters are opened in the morning, so their news can leave again on the same day.
fn Post.attend_to(edit self, take business: Business) {
  proved require is_on(business, @agenda.today)
  proved require every letter in business.arrivals {
    is_accounted_for(letter, @empire, @matter, @deliveries)
  }

  proved require every ride in business.departures { is_ridden(@empire, ride) }
  claim every letter: Letter {
    if is_delivered(letter, old @deliveries) or (old business).arrivals.has(letter) {
      is_delivered(letter, @deliveries)
    }
  }

  claim every letter: Letter {
    if (old @agenda).has_arrival(letter) { @agenda.has_arrival(letter) }
  }

  var arrivals = take business.arrivals
  arrivals.sort_by(opening_order)
  for at, letter in arrivals {
    invariant every other: Letter {
      if is_delivered(other, old @deliveries) or arrivals[..at].has(other) {
        is_delivered(other, @deliveries)
      }
    }

    @deliver(letter)
  }

  for ride in business.departures { @pack(ride) }
}

// Older decrees are opened first, so one that comes with its correction isn't old news. Of equally
// good copies, the first to be opened is the one that set out first, or whose courier is listed
// first.
fn opening_order(letter: Letter) -> (Int, Int, Int, Int, Int) {
  ride = letter.ride else return (letter.decree, 0, 0, 0, 0)
  (
    letter.decree,
    letter.times_copied(),
    ride.crossing.leaves,
    Int(ride.courier),
    Int(ride.crossing.leg.from),
  )
}

fn Post.deliver(edit self, letter: Letter) {
  proved require letter.day == @agenda.today
    and is_accounted_for(letter, @empire, @matter, @deliveries)
  claim @agenda.today == old @agenda.today
  claim every other: Letter {
    @agenda.has_arrival(other) == (old @agenda).has_arrival(other)
  }

  claim every other: Letter {
    is_delivered(other, @deliveries) == (is_delivered(other, old @deliveries) or other == letter)
  }

  claim every other: Letter {
    if is_accounted_for(other, @empire, @matter, old @deliveries) {
      is_accounted_for(other, @empire, @matter, @deliveries)
    }
  }

  @deliveries[letter.town].push(letter)
  if @archives[letter.town].receive(letter) is :loses_to(_) { return }
  for (courier, leg_number) in @ways_out[letter.town] {
    ride = travel.next_ride(@empire, courier, leg_number, letter.day) else continue
    @agenda.add_departure(ride)
  }
}

fn Post.pack(edit self, ride: Ride) {
  proved require ride.crossing.leaves == @agenda.today and is_ridden(@empire, ride)
  claim @agenda.today == old @agenda.today
  claim every letter: Letter {
    if (old @agenda).has_arrival(letter) { @agenda.has_arrival(letter) }
  }

  leg = ride.crossing.leg
  errands = @empire.couriers[ride.courier].errands
  for rank in @archives[leg.from].law(@matter).in_force(@matter.decrees) {
    decree = @matter.decrees[rank]
    if not errands.is_empty() and not errands.has(decree.name) { continue }

    // A town that this copy came through already has a better one.
    kept = @archives[leg.from].copy_of(rank)
    if kept.copyings.any(copying => copying.town == leg.to) { continue }

    times_copied = kept.times_copied()
    dispatch = Dispatch { courier: ride.courier, leg, decree: rank, times_copied }
    if not @dispatched.add(dispatch) { continue }
    letter = kept.copy_for(ride, copyist.garbled_texts(@empire, decree, ride))
    prove has_chosen_slips(letter, kept, @matter.decrees)
    @agenda.add_arrival(letter)
  }
}
