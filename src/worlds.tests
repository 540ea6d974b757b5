// Small, busy empires for tests, in which roads close often and decrees cross each other.
import random
import ./belief { Belief }
import ./empire { Empire, Road }
import ./reader

// A decree as it was drawn, so that a model needn't take the reader's word for it.
pub data Edict {
  name: Text,
  origin: Size,
  day: Int,
  corrects: Size? = none,  // The position of an earlier edict.
  is_cancellation: Bool = false,
  clauses: List<(Text, Text)> = [],
}

pub data Tangle { file: Text, edicts: List<Edict> }  // The edicts are oldest first.

// Draws an empire that has five towns, a road between each two, and one matter or several.
pub fn Tangle.draw(seed: Int) -> Tangle {
  var rng = random.new(seed)
  var file = "empire Tangle, seed {seed}, garbles 20%\n"
  file += "season Sun, lasts 7 days\nseason Frost, lasts 4 days\n"
  for town in 0..5 {
    file += "town T{town}, in P{town / 2}\n"
    for other in 0..town { file += road("T{town} - T{other}", edit rng) }
  }

  var edicts = List<Edict>()
  for number in 0..rng.between(1, 8) { edicts.push(Edict.draw(number, edit rng)) }
  for edict in edicts { file += edict.lines() }
  for number in 0..rng.between(2, 8) { file += courier(number, edicts.size, edit rng) }
  Tangle { file, edicts }
}

pub fn tangled(seed: Int) -> Text { Tangle.draw(seed).file }

fn road(ends: Str, edit rng: random.Rng) -> Text {
  var text = "road {ends}, takes {rng.between(1, 8)} days\n"
  if rng.chance(0.3) { text += "closure Snow, on {ends}, in Frost\n" }
  if rng.chance(0.2) {
    text += "closure War, on {ends}, from day 5, until day {rng.between(5, 20)}\n"
  }

  text
}

fn Edict.draw(number: Size, edit rng: random.Rng) -> Edict {
  var edict = Edict { name: "D{number}", origin: rng.below(3), day: 4 * number + rng.between(1, 5) }
  if number > 0 and rng.chance(0.8) {
    edict.corrects = rng.below(number)
    edict.is_cancellation = rng.chance(0.4)
  }

  if rng.chance(0.5) { edict.clauses.push(("rate", "Pay {number + 10} measures.")) }
  if rng.chance(0.4) { edict.clauses.push(("due", "Pay before day {number + 20}.")) }
  if edict.clauses.is_empty() and not edict.is_cancellation {
    edict.clauses.push(("rate", "Pay {number + 10} coins."))
  }

  edict
}

fn Edict.lines(self) -> Text {
  var text = "decree {@name}, from T{@origin}, on day {@day}"
  if @corrects is some(other) {
    text += if @is_cancellation { ", cancels D{other}" } else { ", amends D{other}" }
  }

  for (topic, words) in @clauses { text += "\n  {topic}: {words}" }
  text + "\n"
}

fn courier(number: Int, decree_count: Int, edit rng: random.Rng) -> Text {
  var town = rng.below(5)
  var text = "courier C{number}, rides T{town}"
  for _ in 0..rng.between(1, 3) {
    town = (town + rng.between(1, 4)) % 5
    text += " - T{town}"
  }

  if rng.chance(0.2) {
    text += ", on day {rng.between(1, 20)}"
  } else {
    text += ", every {rng.between(1, 9)} days, from day {rng.between(1, 9)}"
    if rng.chance(0.2) { text += ", until day {rng.between(9, 30)}" }
  }

  if rng.chance(0.5) { text += ", speed {rng.between(50, 400)}%" }
  if rng.chance(0.3) { text += ", one way" }
  if rng.chance(0.2) { text += ", carries D{rng.below(decree_count)}" }
  text + "\n"
}

// The models' own rule for closures.
pub fn is_closed(road: Road, day: Int) -> Bool {
  road.closures.any(closure => {
    in_year = if closure.repeats_after is some(year) { (day - 1) % year + 1 } else { day }
    closure.first <= in_year <= closure.last
  })
}

// Sorts a belief's clauses, since a spell keeps the order that they had on its first day.
pub fn by_topic(belief: Belief?) -> Belief? {
  held = try belief
  Belief { ..held, readings: held.readings.sorted_by(reading => reading.topic) }
}

pub data Trip { day: Int, stops: List<Size>, speed: Int }
pub data Wanderer { home: Size, trips: List<Trip> = [] }
pub data Meeting { name: Text, town: Size, day: Int, named: List<Size>, mentions: List<Text> }

// A tangled empire with four characters, W0 to W3, and their scenes in the file's order.
pub data Novel { file: Text, wanderers: List<Wanderer> = [], meetings: List<Meeting> = [] }

pub fn Novel.draw(seed: Int) -> Novel {
  var rng = random.new(seed + 1), novel = Novel { file: tangled(seed) }
  for _ in 0..4 { novel.add_wanderer(edit rng) }
  empire = reader.read(novel.file) catch _ { panic("a novel is well formed") }
  for _ in 0..20 { novel.add_meeting(empire, edit rng) }
  novel
}

// A scene is set where one of its cast is, often on the day that she arrives or leaves.
fn Novel.add_meeting(edit self, empire: Empire, edit rng: random.Rng) {
  var named: List<Size> = [0, 1, 2, 3]
  var mentions: List<Text> =
    empire.matters.flat_map(matter => matter.decrees).map(decree => decree.name)
  rng.shuffle(edit named)
  rng.shuffle(edit mentions)
  host = empire.characters[named[0]]
  stay = host.stay(rng.below(host.crossings.size + 1))
  day = if rng.chance(0.5) { stay.first } else { stay.last else (stay.first + rng.below(40)) }
  named.truncate(rng.below(9))
  mentions.truncate(rng.below(6))

  name = "S{@meetings.size}"
  @file += "scene {name}, in T{Int(stay.town)}, on day {day}"
  for who in named { @file += ", with W{who}" }
  for decree in mentions { @file += ", mentions {decree}" }
  @file += "\n"
  @meetings.push(Meeting { name, town: Int(stay.town), day, named, mentions })
}

fn Novel.add_wanderer(edit self, edit rng: random.Rng) {
  who = @wanderers.size
  var wanderer = Wanderer { home: rng.below(5) }
  @file += "character W{who}, in T{wanderer.home}\n"
  for _ in 0..rng.below(4) {
    // The reader says how soon she can go on, and the model tests that she has arrived by then.
    empire = reader.read(@file) catch _ { panic("a novel is well formed") }
    stop = empire.characters[who].stay(empire.characters[who].crossings.size)
    var stops: List<Size> = [Int(stop.town)]
    for at in 0..rng.between(1, 3) { stops.push((stops[at] + rng.between(1, 4)) % 5) }

    trip = Trip { day: stop.first + 3 * rng.below(4), stops, speed: rng.between(50, 400) }
    route = trip.stops.map(town => "T{town}").join(" - ")
    @file = "journey W{who}, rides {route}, on day {trip.day}, speed {trip.speed}%\n{@file}"
    wanderer.trips.push(trip)
  }

  @wanderers.push(wanderer)
}

// A chosen slip as it was drawn. `text` is the clause as it should come out.
pub data Slip { decree: Text, topic: Text, town: Size, text: Text }

// Draws slips for the tangled empire or the novel of the same seed, in any order.
pub fn draw_slips(seed: Int) -> List<Slip> {
  var rng = random.new(seed + 2), drawn = List<Slip>()
  for edict in Tangle.draw(seed).edicts {
    for (topic, words) in edict.clauses {
      for town in 0..5 {
        text = words.replace("Pay", "Owe T{town}")
        if rng.chance(0.3) { drawn.push(Slip { decree: edict.name, topic, town, text }) }
      }
    }
  }

  rng.shuffle(edit drawn)
  drawn
}

pub fn slip_lines(drawn: [Slip]) -> Text {
  drawn
    .map(
      slip => "slip {slip.decree}, at T{slip.town}, in {slip.topic}, writes owe T{slip.town} for pay\n"
    )
    .join("")
}

// The tax is snowed in on its way to Peak, and its repeal gets there first. Port gets a garbled
// copy through Ford, and then a better one by barge. Nobody rides to Isle.
pub const valley = """
  empire The Valley, garbles 0%
  town Aurel, in Crown
  town Ford, in Crown, garbles 100%
  town Port, in Coast
  town Isle, in Coast
  town Peak
  road Aurel - Ford, takes 1 day
  road Ford - Port, takes 1 day
  road Aurel - Port, takes 5 days
  road Aurel - Peak, takes 3 days
  road Port - Peak, takes 2 days
  closure Snow, on Aurel - Peak, from day 2, until day 20
  courier Post, rides Aurel - Ford - Port, every day
  courier Barge, sails Aurel - Port, on day 1
  courier Mule, rides Aurel - Peak, on day 1, one way
  courier Herald, rides Port - Peak, on day 12, one way
  decree Tax, from Aurel, on day 1
    rate: Send 3 eels.
  decree Repeal, from Aurel, on day 10, cancels Tax
  """

// Cross gets a garbled copy of the tax, then one as good and one that's worse, and sends its own to
// Mill twice. The tax is repealed, and then restored.
pub const crossroads = """
  empire The Crossroads, garbles 0%
  town Aurel, in Crown
  town Ford, in Crown, garbles 100%
  town Hill, in Hills
  town Cross, in Hills
  town Mill
  road Aurel - Ford, takes 1 day
  road Ford - Cross, takes 1 day
  road Aurel - Hill, takes 1 day
  road Hill - Cross, takes 2 days
  road Hill - Mill, takes 2 days
  road Mill - Cross, takes 1 day
  courier Post, rides Aurel - Ford - Cross, on day 1, one way
  courier Mule, rides Aurel - Hill - Cross, on day 1, one way
  courier Tinker, rides Aurel - Hill - Mill - Cross, on day 1, one way
  courier Carter, rides Cross - Mill, on day 6, one way
  courier Miller, rides Cross - Mill, on day 7, one way
  decree Tax, from Aurel, on day 1
    rate: Send 3 eels.
    due: Send by dusk.
  decree Repeal, from Cross, on day 10, cancels Tax
  decree Restoration, from Cross, on day 20, cancels Repeal
  """

// Kesh amends the tax a day before it hears of it.
pub const hasty_relief = """
  empire E, garbles 0%
  town Aurel
  town Kesh
  town Isle
  road Aurel - Kesh, takes 6 days
  courier Post, rides Aurel - Kesh, every 7 days
  decree Tax, from Aurel, on day 1
    rate: Pay three measures.
    due: Pay by winter.
  decree Relief, from Kesh, on day 6, amends Tax
    rate: Pay two measures.
  """

// Relief replaces both of the tax's clauses, lists them in the other order, and gets to Kesh first.
pub const overtaken_tax = """
  empire E, garbles 0%
  town Aurel
  town Kesh
  road Aurel - Kesh, takes 3 days
  courier The Cart, rides Aurel - Kesh, on day 1, speed 10%
  courier The Herald, rides Aurel - Kesh, on day 5
  character Mira, in Kesh
  decree Tax, from Aurel, on day 1
    rate: Pay three measures.
    due: Pay by winter.
  decree Relief, from Aurel, on day 5, amends Tax
    due: Pay by spring.
    rate: Pay two measures.
  """

// This is much like examples/small.empire, with Mira riding ahead of the letters.
pub const floods = """
  empire E, garbles 0%
  town Aurel
  town Orm, garbles 100%
  town Kesh
  road Aurel - Orm, takes 3 days
  road Orm - Kesh, takes 4 days
  road Aurel - Kesh, takes 6 days
  closure Floods, on Aurel - Kesh, from day 4, until day 30
  courier The Post, rides Aurel - Kesh, every 7 days
  courier The Herald, rides Aurel - Orm - Kesh, on day 10
  decree Salt Tax, from Aurel, on day 1
    rate: Every house shall pay three measures of salt.
  decree Repeal, from Aurel, on day 10, cancels Salt Tax
    debtors: Those jailed for the tax are to be freed.
  character Mira, in Aurel
  journey Mira, rides Aurel - Orm - Kesh, on day 3
  """

// Mira and Ivo come to Kesh with better copies than its own, for two scenes. Una stays at home.
pub const trial = """
  empire E, garbles 0%
  town Aurel
  town Orm, garbles 100%
  town Kesh
  road Aurel - Orm, takes 3 days
  road Orm - Kesh, takes 4 days
  courier Post, rides Aurel - Orm - Kesh, on day 1, one way
  decree Tax, from Aurel, on day 1
    rate: Pay three measures.
  decree Muster, from Aurel, on day 2
    levy: Send forty men.
  decree Repeal, from Aurel, on day 5, cancels Tax
  character Mira, in Aurel
  character Tam, in Kesh
  character Ivo, in Orm
  character Una, in Aurel
  journey Mira, rides Aurel - Orm - Kesh, on day 2
  journey Ivo, rides Orm - Kesh, on day 7
  scene The Trial, in Kesh, on day 11, with Tam, with Ivo, with Mira, mentions Muster, mentions Tax
  scene The Inn, in Kesh, on day 9, with Una, with Tam, with Ivo, with Mira, mentions Repeal, mentions Muster
  """

// Four towns in a row, with careful copyists and one rider.
pub const west = """
  empire E, garbles 0%
  town Aurel, in West
  town Orm, in West
  town Kesh, in West
  town Dun, in West
  road Aurel - Orm, takes 3 days
  road Orm - Kesh, takes 4 days
  road Kesh - Dun, takes 2 days
  courier The Post, rides Aurel - Orm - Kesh - Dun, on day 1, one way
  """

pub const taxed_west = """
  {west}
  decree Tax, from Aurel, on day 1
    rate: Pay three measures.
    mercy: Widows shall pay.
  """
