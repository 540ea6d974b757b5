// When the couriers leave each town and reach the next, given their schedules and the closures.
import ./calendar { Day, Days }
import ./empire { Closure, CourierId, Empire, Leg, Road, Speed }

// One rider's crossing of one road. He's on the road from `leaves` until the day before `arrives`.
pub data Journey { courier: CourierId, leg: Leg, leaves: Day, arrives: Day } where leaves < arrives

fn covers(closure: Closure, day: Day) -> Bool {
  if day < closure.first { return false }
  period = closure.repeats_after else return day <= closure.last
  (day - closure.first) % period <= closure.last - closure.first
}

pub fn closure_on(road: Road, day: Day) -> read Closure? {
  road.closures.first_where(closure => covers(closure, day))
}

pub fn is_open(road: Road, day: Day) -> Bool { closure_on(road, day) is none }

fn riding_days(road: Road, speed: Speed) -> Days { (road.days * 100).ceil_div(speed) }

spec fn open_days(road: Road, from: Day, until: Day) -> Int {
  if until <= from { return 0 }
  open_days(road, from, until - 1) + if is_open(road, until - 1) { 1 } else { 0 }
}

// Returns the days on which a rider leaves and arrives. He waits in town while the road is closed,
// and shelters where he is if it closes under him. The road has to be open in some season.
fn cross(road: Road, ready: Day, needed: Days) -> (Day, Day) {
  claim ready <= result.0 < result.1 and is_open(road, result.0)

  // Only the days on which the road is open bring him closer, and he arrives right after the last.
  claim open_days(road, result.0, result.1) == needed and is_open(road, result.1 - 1)

  var leaves = ready
  while not is_open(road, leaves) { leaves += 1 }

  var day = leaves, ridden = 0
  while ridden < needed {
    if is_open(road, day) { ridden += 1 }
    day += 1
  }

  (leaves, day)
}

// Follows the rider who starts on `start` as far as one leg of his ride.
fn ride(empire: Empire, id: CourierId, start: Day, leg_number: Size) -> Journey {
  courier = empire.couriers[id]
  var leaves = start, arrives = start
  for leg in courier.legs[..leg_number + 1] {
    road = empire.roads[leg.road]
    (leaves, arrives) = cross(road, arrives, riding_days(road, courier.speed))
  }

  Journey { courier: id, leg: courier.legs[leg_number], leaves, arrives }
}

// Returns the courier's first journey over a leg that leaves on `day` or later, if there is one.
pub fn next_journey(empire: Empire, id: CourierId, leg_number: Size, day: Day) -> Journey? {
  schedule = empire.couriers[id].schedule
  var high = max(day - schedule.first, 0).ceil_div(schedule.interval)
  if schedule.last is some(last) {
    high = min(high, (last - schedule.first) / schedule.interval)
  }

  // One courier's riders never pass each other, so a binary search finds the first who's in time.
  var low = 0
  while low < high {
    middle = (low + high) / 2
    start = schedule.first + middle * schedule.interval
    if ride(empire, id, start, leg_number).leaves < day { low = middle + 1 } else { high = middle }
  }

  journey = ride(empire, id, schedule.first + low * schedule.interval, leg_number)
  if journey.leaves >= day { journey } else { none }
}
