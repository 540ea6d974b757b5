// The empire as the novelist describes it. Nothing here changes while the story runs.
import ./calendar { Calendar, Day, Days }

pub data Empire {
  name: Text,
  seed: Int,
  calendar: Calendar,
  towns: List<Town> = [],
  roads: List<Road> = [],
  couriers: List<Courier> = [],
  matters: List<Matter> = [],
  confusions: List<List<Text>> = [],  // Groups of words that copyists take for each other.
}

pub type TownId = index of Empire.towns
pub type RoadId = index of Empire.roads
pub type CourierId = index of Empire.couriers
pub type Percent = Int where 0 <= it <= 100

pub data Town {
  name: Text,
  province: Text? = none,
  position: (Int, Int)? = none,  // How far east and how far south it lies.
  garble_chance: Percent = 0,    // How often its copyist garbles a clause.
}

pub data Road {
  ends: (TownId, TownId),
  days: Days,  // How long it takes at the usual speed.
  is_by_sea: Bool = false,
  closures: List<Closure> = [],
}

// The road is closed from `first` to `last`, including both. A seasonal closure repeats each year.
pub data Closure { reason: Text, first: Day, last: Day, repeats_after: Days? = none }

// A percentage of the usual speed.
pub type Speed = Int where it >= 1

// A courier service, which sends a new rider from its first stop on each day of its schedule.
pub data Courier {
  name: Text,
  legs: List<Leg>,  // The whole ride, including the way back if there is one.
  schedule: Schedule,
  speed: Speed = 100,
  errands: List<Text> = [],  // The names of the only decrees it takes. If empty, it takes any.
}

pub data Leg { road: RoadId, from: TownId, to: TownId }
pub data Schedule { first: Day, interval: Days, last: Day? = none }

// A decree and all its corrections, oldest first. Different matters never affect each other.
pub data Matter { decrees: List<Decree> } where decrees.size > 0

// A decree's position in its matter, so a newer decree has a higher rank.
pub type Rank = Size

pub data Decree {
  name: Text,
  origin: TownId,
  day: Day,
  purpose: Purpose = :founds,
  clauses: List<Clause> = [],
  strikes: List<Rank> = [],  // If it cancels a decree: that one, and its amendments so far.
}

pub type Purpose = founds | amends(Rank) | cancels(Rank)

// A clause replaces any on the same topic in its matter's older decrees.
pub data Clause { topic: Text, text: Text }

pub fn Matter.name(self) -> Str { @decrees[0].name }

pub data Province { name: Text?, towns: List<TownId> }

// Returns the provinces in the file's order. Towns that are in none come as one with no name.
pub fn Empire.provinces(self) -> List<Province> {
  var members = Map<Text?, List<TownId>>()
  for id: TownId, town in @towns { members.get_or_insert(town.province, []).push(id) }
  members.map((name, towns) => Province { name, towns })
}
