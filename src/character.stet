// Where a character is on each day. That never depends on what she or anyone else has heard.
import ./calendar { Day }
import ./empire { Leg, Road, Speed, TownId }
import ./travel { Crossing }

pub type Character {
  pub readonly name: Text,
  pub readonly home: TownId,
  pub readonly crossings: List<Crossing>,  // Every road of every journey, in order.
}
  // She always sets out from where she last stopped, and no sooner.
  claim every at, crossing in @crossings {
    crossing.leg.from == if at == 0 { @home } else { @crossings[at - 1].leg.to }
  }
  claim every later, crossing in @crossings {
    every earlier in 0..later { @crossings[earlier].arrives <= crossing.leaves }
  }

// She's in a town from `first` to `last`, including both. Her last stay never ends.
pub data Stay { town: TownId, first: Day, last: Day? }

pub spec fn Stay.covers(self, day: Int) -> Bool {
  @first <= day and (@last is none or (@last is some(last) and day <= last))
}

pub type Place = town(TownId) | road(Leg)

// A journey doesn't start where she last stopped, or starts before she's there.
pub data Stranded { town: TownId, since: Day }

pub fn Character.new(name: Str, home: TownId) -> Character {
  Character { name, home, crossings: [] }
}

// Returns her stay after that many crossings.
pub fn Character.stay(self, crossed: Size) -> Stay {
  require crossed <= @crossings.size

  last = @crossings.get(crossed)?.leaves
  if crossed == 0 { return Stay { town: @home, first: 1, last } }
  Stay { town: @crossings[crossed - 1].leg.to, first: @crossings[crossed - 1].arrives, last }
}

pub fn Character.add_journey(edit self, roads: [Road], legs: [Leg], day: Day, speed: Speed) {
  var ready = day
  for leg in legs { ready = @cross(roads[Int(leg.road)], leg, ready, speed) }
}

// Returns the day on which she arrives.
fn Character.cross(edit self, road: Road, leg: Leg, ready: Day, speed: Speed) -> Day {
  claim succeeds
    == ((old self).is_in(leg.from, ready)
      and every earlier in old @crossings { earlier.arrives <= ready })
  claim if succeeds {
    @crossings.last() is some(added)
      and @crossings == old @crossings + [added]
      and added.leg == leg
      and added.arrives == result
      and added.is_timed(road, ready, speed)
  }

  stop = @stay(@crossings.size)
  if leg.from != stop.town or ready < stop.first {
    fail Stranded { town: stop.town, since: stop.first }
  }

  crossing = Crossing.of(road, leg, ready, speed)
  @crossings.push(crossing)
  crossing.arrives
}

pub spec fn Character.is_in(self, town: TownId, day: Int) -> Bool {
  any crossed in 0..@crossings.size + 1 {
    @stay(crossed).town == town and @stay(crossed).covers(day)
  }
}

pub fn Character.place_on(self, day: Day) -> Place {
  // So she's never in two towns at once.
  claim every town: TownId { (result == :town(town)) == @is_in(town, day) }
  claim if result is :road(leg) {
    any crossing in @crossings {
      crossing.leg == leg and crossing.leaves < day < crossing.arrives
    }
  }

  next = @crossings.first_where(crossing => day < crossing.arrives)
    else return :town(@stay(@crossings.size).town)
  if day <= next.leaves { :town(next.leg.from) } else { :road(next.leg) }
}
