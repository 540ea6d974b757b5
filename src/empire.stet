// The empire as the novelist describes it. Nothing here changes while the story runs.
import ./calendar { Calendar, Day, Days }
import ./chance { Confusions }
import ./character { Character }

pub data Empire {
  name: Text,
  seed: Int,
  calendar: Calendar,
  towns: List<Town> = [],
  roads: List<Road> = [],
  couriers: List<Courier> = [],
  matters: List<Matter> = [],
  characters: List<Character> = [],
  scenes: List<Scene> = [],                   // By day, and then as in the file.
  confusions: Confusions = Confusions.new(),  // Groups of words that copyists take for each other.
}

pub type TownId = index of Empire.towns
pub type RoadId = index of Empire.roads
pub type CourierId = index of Empire.couriers
pub type CharacterId = index of Empire.characters
pub type SceneId = index of Empire.scenes
pub type Percent = Int where 0 <= it <= 100

pub data Town {
  name: Text,
  province: Text? = none,
  position: (Int, Int)? = none,  // How far east and how far south it lies.
  garble_chance: Percent = 0,    // How often its copyist garbles a clause.
}

pub data Road {
  ends: (TownId, TownId),
  days: Days,  // How long it takes at the usual speed.
  is_by_sea: Bool = false,
  closures: List<Closure> = [],
}

// The road is closed from `first` to `last`, including both. A seasonal closure repeats each year.
pub data Closure { reason: Text, first: Day, last: Day, repeats_after: Days? = none }

// A percentage of the usual speed.
pub type Speed = Int where it >= 1

// A courier service, which sends a new rider from its first stop on each day of its schedule.
pub data Courier {
  name: Text,
  legs: List<Leg>,  // The whole route, including the way back if there is one.
  schedule: Schedule,
  speed: Speed = 100,
  errands: List<Text> = [],  // The names of the only decrees it takes. If empty, it takes any.
}

pub data Leg { road: RoadId, from: TownId, to: TownId }
pub data Schedule { first: Day, interval: Days, last: Day? = none }

pub data Scene {
  name: Text,
  town: TownId,
  day: Day,
  cast: List<CharacterId> = [],  // All who are named, whether or not they're there.
  mentions: List<Text> = [],     // Decrees, by name, since --about takes matters away.
}

// A decree and all its corrections, oldest first. Different matters never affect each other.
pub type Matter {
  pub readonly decrees: List<Decree>,
  pub readonly strikes: List<List<Rank>>,  // For each decree, those that it strikes out.
} where decrees.size > 0
  claim every newer, decree in @decrees {
    every older in 0..newer { @decrees[older].day <= decree.day }
  }
  claim @strikes.size == @decrees.size
  claim every newer, struck in @strikes {
    every rank: Rank { struck.has(rank) == cancels(@decrees, newer, rank) }
  }

// A decree's position in its matter, so a newer decree has a higher rank.
pub type Rank = Size

pub data Decree {
  name: Text,
  origin: TownId,
  day: Day,
  purpose: Purpose = :founds,
  clauses: List<Clause> = [],
}
  where every at, clause in clauses {
    every earlier in 0..at { clauses[earlier].topic != clause.topic }
  }

pub type Purpose = founds | amends(Rank) | cancels(Rank)

// Returns the decree that a correction names.
pub fn Purpose.corrects(self) -> Rank? {
  match self {
    :founds => none
    :amends(named) | :cancels(named) => named
  }
}

// A clause replaces any on the same topic in its matter's older decrees.
pub data Clause {
  topic: Text,
  text: Text,
  // The topic with its apostrophes as typed. Drawing garbles by `topic` would reshuffle some that
  // are already in the novel.
  garble_key: Text,
  chosen_slips: Map<TownId, ChosenSlip> = Map(),
}

// What the novelist has a town's copyist write in place of a whole clause, and where she says so.
pub data ChosenSlip { text: Text, line: Int }

// A cancellation strikes out the decree that it names, and every older correction of that decree.
pub spec fn cancels(decrees: [Decree], newer: Int, rank: Int) -> Bool {
  0 <= rank < newer < decrees.size
    and decrees[newer].purpose is :cancels(named)
    and leads_to(decrees, rank, named)
}

// Whether a decree is `target`, or leads back to it by any mix of amendments and cancellations.
pub spec fn leads_to(decrees: [Decree], rank: Int, target: Int) -> Bool {
  decreases rank

  if not 0 <= rank < decrees.size { return false }
  rank == target
    or (decrees[rank].purpose is :amends(named) | :cancels(named)
      and named < rank
      and leads_to(decrees, named, target))
}

pub fn Matter.new(take decree: Decree) -> Matter {
  claim result.decrees == [old decree]

  Matter { decrees: [decree], strikes: [[]] }
}

pub fn Matter.add(edit self, take decree: Decree) {
  require decree.day >= @decrees[@decrees.size - 1].day
  claim @decrees == old @decrees + [old decree]

  proof newer_decree_changes_no_link(@decrees, decree)
  struck = if decree.purpose is :cancels(named) { with_corrections(@decrees, named) } else { [] }
  @strikes.push(struck)
  @decrees.push(decree)
}

pub fn Matter.choose_slip(
  edit self,
  rank: Rank,
  clause: Size,
  town: TownId,
  take slip: ChosenSlip,
) {
  @decrees[rank].clauses[clause].chosen_slips[town] = slip
}

proof fn newer_decree_changes_no_link(decrees: [Decree], newer: Decree) {
  claim every rank in 0..decrees.size {
    every target: Rank {
      leads_to(decrees + [newer], rank, target) == leads_to(decrees, rank, target)
    }
  }
}

fn with_corrections(decrees: [Decree], target: Rank) -> List<Rank> {
  claim every rank: Rank { result.has(rank) == leads_to(decrees, rank, target) }

  var family = List<Rank>()
  for rank, decree in decrees {
    // One pass is enough, since a decree only corrects an older one.
    invariant every other: Rank {
      family.has(other) == (other < rank and leads_to(decrees, other, target))
    }

    if rank == target or (decree.purpose.corrects() is some(named) and family.has(named)) {
      family.push(rank)
    }
  }

  family
}

pub fn Matter.name(self) -> Str { @decrees[0].name }

pub data Province { name: Text?, towns: List<TownId> }

// Returns the provinces in the file's order. Towns that are in none come as one with no name.
pub fn Empire.provinces(self) -> List<Province> {
  var members = Map<Text?, List<TownId>>()
  for id: TownId, town in @towns { members.get_or_insert(town.province, []).push(id) }
  members.map((name, towns) => Province { name, towns })
}

pub spec fn Empire.is_present(self, who: CharacterId, scene: Scene) -> Bool {
  opaque
  character = @characters.get(Int(who)) else return false
  scene.cast.has(who) and character.is_in(scene.town, scene.day)
}

// Returns those of a scene's cast who are in its town, in the order named.
pub fn Empire.present_at(self, scene: Scene) -> List<CharacterId> {
  claim every who: CharacterId { result.has(who) == @is_present(who, scene) }

  scene.cast.filter(who => @characters[who].place_on(scene.day) == :town(scene.town))
}
