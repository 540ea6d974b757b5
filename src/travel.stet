// When riders leave each town and reach the next, given their schedules and the closures.
import ./calendar { Day, Days }
import ./empire { Closure, CourierId, Empire, Leg, Road, Speed }

// A courier's or a character's crossing of one road. The rider is on it from `leaves` until the day
// before `arrives`.
pub data Crossing { leg: Leg, leaves: Day, arrives: Day } where leaves < arrives

// A crossing by one of a courier's riders.
pub data Ride { courier: CourierId, crossing: Crossing }

// Whether a ride is over one of its courier's legs, and takes him just as many days of open road as
// he needs at his speed.
pub spec fn is_ridden(empire: Empire, ride: Ride) -> Bool {
  opaque
  crossing = ride.crossing
  courier = empire.couriers.get(Int(ride.courier)) else return false
  road = empire.roads.get(Int(crossing.leg.road)) else return false
  courier.legs.has(crossing.leg) and crossing.is_timed(road, crossing.leaves, courier.speed)
}

spec fn is_just_enough(days: Int, road: Road, speed: Int) -> Bool {
  (days - 1) * speed < road.days * 100 <= days * speed
}

spec fn is_closed(road: Road, day: Int) -> Bool {
  any closure in road.closures { falls_in(closure, day) }
}

spec fn falls_in(closure: Closure, day: Int) -> Bool {
  opaque
  period = closure.repeats_after else return closure.first <= day <= closure.last
  any years: Int { years >= 0 and is_in_repeat(closure, day, years, period) }
}

spec fn is_in_repeat(closure: Closure, day: Int, years: Int, period: Int) -> Bool {
  closure.first <= day - years * period <= closure.last
}

fn covers(closure: Closure, day: Day) -> Bool {
  claim result == falls_in(closure, day)

  if day < closure.first { return false }
  period = closure.repeats_after else return day <= closure.last
  prove is_in_repeat(closure, day, (day - closure.first) / period, period)
    == ((day - closure.first) % period <= closure.last - closure.first)
  (day - closure.first) % period <= closure.last - closure.first
}

fn closure_on(road: Road, day: Day) -> read Closure? {
  claim (result is not none) == is_closed(road, day)

  road.closures.first_where(closure => covers(closure, day))
}

fn is_open(road: Road, day: Day) -> Bool { closure_on(road, day) is none }

spec fn is_steady(closure: Closure, from: Int, until: Int) -> Bool {
  every later: Day {
    if from <= later < until { falls_in(closure, later) == falls_in(closure, from) }
  }
}

// Returns how long it is until a closure next begins or ends, or else the largest Int.
fn days_until_change(closure: Closure, day: Day) -> Days {
  claim is_steady(closure, day, day + result)

  if day < closure.first { return closure.first - day }
  period = closure.repeats_after
    else return if day <= closure.last { closure.last - day + 1 } else { Int.max_value() }
  length = closure.last - closure.first + 1
  elapsed = (day - closure.first) % period
  days = if elapsed < length { min(length, period) - elapsed } else { period - elapsed }
  prove every later: Day {
    if day <= later < day + days { falls_in(closure, later) == (elapsed < length) }
  } by {
    prove covers(closure, later) == (elapsed < length)
  }

  days
}

// The same for all of a road's closures. A story can last for many millions of days, so they have
// to be taken in such runs, and not one at a time.
fn steady_days(road: Road, day: Day) -> Days {
  claim every closure in road.closures { is_steady(closure, day, day + result) }

  var days: Days = Int.max_value()
  for closure in road.closures { days = min(days, days_until_change(closure, day)) }
  days
}

// A run of days on which a road is closed for one reason.
pub data Halt { reason: Text, first: Day, last: Day }

pub fn Halt.length(self) -> Int { @last - @first + 1 }

// Returns a road's halts from `first` to `last`, including both, in order.
pub fn halts(road: Road, first: Day, last: Day) -> List<Halt> {
  var found = List<Halt>(), done = first - 1
  while done < last {
    day = done + 1
    done += min(steady_days(road, day), last - done)
    closure = closure_on(road, day) else continue
    if edit found.last() is some(halt) and halt.last == day - 1 and halt.reason == closure.reason {
      halt.last = done
    } else {
      found.push(Halt { reason: closure.reason, first: day, last: done })
    }
  }

  found
}

fn riding_days(road: Road, speed: Speed) -> Days {
  claim is_just_enough(result, road, speed)

  (road.days * 100).ceil_div(speed)
}

spec fn open_days(road: Road, from: Int, until: Int) -> Int {
  decreases until - from

  if until <= from { return 0 }
  open_days(road, from, until - 1) + if is_closed(road, until - 1) { 0 } else { 1 }
}

proof fn steady_days_count_alike(road: Road, from: Int, day: Int, days: Int) {
  require from <= day and days >= 0
  require every later in day..day + days { is_closed(road, later) == is_closed(road, day) }
  claim open_days(road, from, day + days)
    == open_days(road, from, day) + if is_closed(road, day) { 0 } else { days }
  decreases days

  if days > 0 { steady_days_count_alike(road, from, day, days - 1) }
}

// Returns the days on which a rider leaves and arrives. He waits in town while the road is closed,
// and shelters where he is if it closes under him. The road has to be open in some season.
fn cross(road: Road, ready: Day, needed: Days) -> (Day, Day) {
  claim ready <= result.0 < result.1 and not is_closed(road, result.0)
  claim every day in ready..result.0 { is_closed(road, day) }

  // Only the days on which the road is open bring him closer, and he arrives right after the last.
  claim open_days(road, result.0, result.1) == needed and not is_closed(road, result.1 - 1)

  var leaves = ready
  while not is_open(road, leaves) { leaves += steady_days(road, leaves) }

  var day = leaves, ridden = 0
  while ridden < needed {
    var days = steady_days(road, day)
    if is_open(road, day) {
      days = min(days, needed - ridden)
      ridden += days
    }

    day += days
    proof steady_days_count_alike(road, leaves, day - days, days)
  }

  (leaves, day)
}

// Whether a rider leaves on the first open day, and takes just the days of open road that she
// needs.
pub spec fn Crossing.is_timed(self, road: Road, ready: Day, speed: Speed) -> Bool {
  opaque
  ready <= @leaves
    and (every day in ready..@leaves { is_closed(road, day) })
    and not is_closed(road, @leaves)
    and not is_closed(road, @arrives - 1)
    and is_just_enough(open_days(road, @leaves, @arrives), road, speed)
}

// It's inline because `next_ride` spends most of its time here.
pub inline fn Crossing.of(road: Road, leg: Leg, ready: Day, speed: Speed) -> Crossing {
  claim result.leg == leg and result.is_timed(road, ready, speed)

  (leaves, arrives) = cross(road, ready, riding_days(road, speed))
  Crossing { leg, leaves, arrives }
}

// Follows the rider who starts on `start` as far as one leg of his route.
fn Ride.of(empire: Empire, id: CourierId, start: Day, leg_number: Size) -> Ride {
  claim result.courier == id and result.crossing.leg == empire.couriers[id].legs[leg_number]
  claim is_ridden(empire, result)

  courier = empire.couriers[id]
  var ready = start
  for earlier in courier.legs[..leg_number] {
    ready = Crossing.of(empire.roads[earlier.road], earlier, ready, courier.speed).arrives
  }

  leg = courier.legs[leg_number]
  Ride { courier: id, crossing: Crossing.of(empire.roads[leg.road], leg, ready, courier.speed) }
}

// Returns the courier's first ride over a leg that leaves on `day` or later, if there is one.
pub fn next_ride(empire: Empire, id: CourierId, leg_number: Size, day: Day) -> Ride? {
  claim if result is some(ride) {
    ride.courier == id
      and ride.crossing.leg == empire.couriers[id].legs[leg_number]
      and ride.crossing.leaves >= day
      and is_ridden(empire, ride)
  }

  schedule = empire.couriers[id].schedule
  var high = max(day - schedule.first, 0).ceil_div(schedule.interval)
  if schedule.last is some(last) {
    high = min(high, (last - schedule.first) / schedule.interval)
  }

  // One courier's riders never pass each other, so a binary search finds the first who's in time.
  var low = 0
  while low < high {
    middle = (low + high) / 2
    start = schedule.first + middle * schedule.interval
    if Ride.of(empire, id, start, leg_number).crossing.leaves < day {
      low = middle + 1
    } else {
      high = middle
    }
  }

  ride = Ride.of(empire, id, schedule.first + low * schedule.interval, leg_number)
  if ride.crossing.leaves >= day { ride } else { none }
}
