// The letters that are due to arrive and the couriers who are due to leave, in order of day.
import sorted { SortedMap }
import ./calendar { Day }
import ./letter { Letter }
import ./travel { Ride }

// What's due to happen on one day.
pub data Business { arrivals: List<Letter> = [], departures: Set<Ride> = Set() }

pub type Agenda { pub readonly today: Day, days: SortedMap<Day, Business> }
  claim @days.is_valid()
  claim every entry in @days.entries() { entry.key >= @today and is_on(entry.value, entry.key) }

pub spec fn is_on(business: Business, day: Day) -> Bool {
  every letter in business.arrivals { letter.day == day }
    and every ride in business.departures { ride.crossing.leaves == day }
}

pub spec fn Agenda.has_arrival(self, letter: Letter) -> Bool {
  opaque
  @days.get(letter.day) is some(business) and business.arrivals.has(letter)
}

pub spec fn Agenda.has_departure(self, ride: Ride) -> Bool {
  opaque
  @days.get(ride.crossing.leaves) is some(business) and business.departures.has(ride)
}

pub fn Agenda.new() -> Agenda {
  claim result.today == 1
  claim every letter: Letter { not result.has_arrival(letter) }
  claim every ride: Ride { not result.has_departure(ride) }

  Agenda { today: 1, days: SortedMap.new() }
}

pub fn Agenda.add_arrival(edit self, take letter: Letter) {
  proved require letter.day >= @today
  claim @today == old @today
  claim every other: Letter {
    @has_arrival(other) == ((old self).has_arrival(other) or other == old letter)
  }

  claim every ride: Ride { @has_departure(ride) == (old self).has_departure(ride) }

  day = letter.day
  @days.get_or_insert(day, Business {}).arrivals.push(letter)
}

pub fn Agenda.add_departure(edit self, ride: Ride) {
  proved require ride.crossing.leaves >= @today
  claim @today == old @today
  claim every letter: Letter { @has_arrival(letter) == (old self).has_arrival(letter) }
  claim every other: Ride {
    @has_departure(other) == ((old self).has_departure(other) or other == ride)
  }

  _ = @days.get_or_insert(ride.crossing.leaves, Business {}).departures.add(ride)
}

// Moves on to the first day that has any business, which may be today again, and hands it over.
pub fn Agenda.take_next(edit self) -> Business? {
  claim @today >= old @today
  claim if result is some(business) { is_on(business, @today) }
  claim if result is none {
    every letter: Letter { not @has_arrival(letter) }
  }

  claim every letter: Letter {
    (old self).has_arrival(letter)
      == (@has_arrival(letter) or (result is some(business) and business.arrivals.has(letter)))
  }

  claim every ride: Ride {
    (old self).has_departure(ride)
      == (@has_departure(ride) or (result is some(business) and business.departures.has(ride)))
  }

  next = try @days.pop_first()
  @today = next.key
  next.value
}
