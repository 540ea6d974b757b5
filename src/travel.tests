import ./calendar { Calendar }
import ./empire { Courier, RoadId, Schedule, Town, TownId }

// Three towns in a row, with roads of 2 and 4 days. Snow closes the second on days 11 to 15 of each
// 15-day year.
fn mountain_post(schedule: Schedule, speed: Speed = 100) -> Empire {
  (a, b, c) = (TownId(0), TownId(1), TownId(2))
  snow = Closure { reason: "Snow", first: 11, last: 15, repeats_after: 15 }
  legs: List<Leg> = [
    Leg { road: RoadId(0), from: a, to: b },
    Leg { road: RoadId(1), from: b, to: c },
  ]
  Empire {
    name: "Hills",
    seed: 1,
    calendar: Calendar.usual(),
    towns: [Town { name: "A" }, Town { name: "B" }, Town { name: "C" }],
    roads: [Road { ends: (a, b), days: 2 }, Road { ends: (b, c), days: 4, closures: [snow] }],
    couriers: [Courier { name: "Post", legs, schedule, speed }],
  }
}

fn next_over_the_pass(empire: Empire, day: Day) -> (Int, Int)? {
  ride = try next_ride(empire, CourierId(0), 1, day)
  (ride.crossing.leaves, ride.crossing.arrives)
}

const daily = Schedule { first: 1, interval: 1 }

test "a rider goes on from a stop on the day that he reaches it" {
  expect next_over_the_pass(mountain_post(daily), 1) == (3, 7)
}

test "a rider who needs one more day when the snow comes shelters until the thaw" {
  expect next_over_the_pass(mountain_post(daily), 7) == (7, 11)
  expect next_over_the_pass(mountain_post(daily), 8) == (8, 17)
}

test "nobody sets out on a closed road, in any year" {
  expect next_over_the_pass(mountain_post(daily), 11) == (16, 20)
  expect next_over_the_pass(mountain_post(daily), 15_011) == (15_016, 15_020)
}

test "a closure between two days includes both" {
  var empire = mountain_post(daily)
  empire.roads[1].closures = [Closure { reason: "Bandits", first: 4, last: 6 }]
  expect next_over_the_pass(empire, 3) == (3, 10)
  expect next_over_the_pass(empire, 4) == (7, 11)
}

test "speed shortens a ride, to whole days and at least one" {
  expect next_over_the_pass(mountain_post(daily, 150), 1) == (3, 6)
  expect next_over_the_pass(mountain_post(daily, 9000), 1) == (2, 3)
}

test "the next ride is that of the first rider who hasn't left yet" {
  schedule = Schedule { first: each(1, 9), interval: each(1, 3, 20), last: each(9, 40) }
  empire = mountain_post(schedule)
  var rides = List<Ride>()
  var start = schedule.first
  while schedule.last is some(last) and start <= last {
    rides.push(Ride.of(empire, CourierId(0), start, 1))
    start += schedule.interval
  }

  for day in 1..60 {
    expect next_ride(empire, CourierId(0), 1, day)
      == rides.first_where(ride => ride.crossing.leaves >= day)
  }
}

test "the longest road can be ridden at the lowest speed" {
  var empire = mountain_post(daily, 1)
  empire.roads[0].days = 1_000_000
  empire.roads[0].closures = [Closure { reason: "Snow", first: 271, last: 360, repeats_after: 360 }]

  // He rides for 270 days in each of 370,370 years, and then for 100 more.
  expect next_ride(empire, CourierId(0), 0, 1081)?.crossing.arrives == 1081 + 370_370 * 360 + 100
}

type Early = Int where 1 <= it <= 30

test "halts are the longest runs of days that are closed for one reason" (
  drawn: List<(Bool, Early, Early, Early?)>,
  first: Early,
) {
  closures = drawn.first_items(4).map(((is_snow, from, length, repeats_after)) => {
    reason: Text = if is_snow { "Snow" } else { "War" }
    Closure { reason, first: from, last: from + length / 3, repeats_after }
  })

  road = Road { ends: (TownId(0), TownId(1)), days: 1, closures }
  found = halts(road, first, 70)
  for day in 1..=80 {
    covering = found.filter(halt => halt.first <= day <= halt.last)
    reason: Text? = if first <= day <= 70 { closure_on(road, day)?.reason } else { none }
    expect covering.size <= 1 and covering.first()?.reason == reason
  }

  for at in 1..found.size {
    gap = found[at].first - found[at - 1].last
    expect gap > 1 or (gap == 1 and found[at].reason != found[at - 1].reason)
  }
}
