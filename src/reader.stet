// Reads an empire from the novelist's file. README.md describes the format.
import unicode
import ./calendar { Calendar, Day, Season }
import ./character { Character }
import ./empire {
  CharacterId, ChosenSlip, Clause, Closure, Courier, Decree, Empire, Leg, Matter, Percent, Rank,
  Road, RoadId, Scene, Schedule, Speed, Town, TownId,
}
import ./slip
import ./statement { Mistake, Statement, dashed_list, max_number, name_key }

const usual_garble_chance = 5
const clause_example = "An example: rate: Each house shall pay three measures of salt."

// Statements are read in this order, wherever they are in the file, so each kind can name those
// above it.
table Kind  | example: Str {
  empire    | "empire The Salt Dominion, seed 7, garbles 5%"
  season    | "season Winter, lasts 90 days"
  town      | "town Kesh, in Westmarch, at 120 340, garbles 20%"
  road      | "road Aurel - Kesh, takes 4 days, by sea"
  closure   | "closure Snow, on Aurel - Kesh, in Winter"
  decree    | "decree Salt Relief, from Aurel, on day 20, amends Salt Tax"
  confuse   | "confuse salt - silt"
  courier   | "courier West Post, rides Aurel - Kesh, every 7 days, from day 2, speed 150%, one way"
  character | "character Mira, in Aurel"
  journey   | "journey Mira, rides Aurel - Orm - Kesh, on day 3, speed 50%"
  scene     | "scene The Inn, in Kesh, on day 20, with Mira, with Tam, mentions Tax"
  slip      | "slip Tax, at Orm, in rate, writes thirty for three"
}

// The positions of the things of one kind, by the keys of their names.
type Names { noun: Text, positions: Map<Text, Size> = Map() }

fn Names.add(edit self, entry: Statement) {
  key = name_key(entry.subject)
  if @positions.has(key) {
    fail entry.mistake("there's already a {@noun} named \"{entry.subject}\"")
  }

  @positions[key] = @positions.size
}

fn Names.find(self, name: Str, entry: Statement) -> Size {
  @positions.get(name_key(name)) else fail entry.mistake("there's no {@noun} named \"{name}\"")
}

type Reader {
  empire: Empire = Empire { name: "The Empire", seed: 1, calendar: Calendar.usual() },
  has_heading: Bool = false,
  garble_chance: Percent = usual_garble_chance,
  seasons: Names = Names { noun: "season" },
  towns: Names = Names { noun: "town" },
  decrees: Names = Names { noun: "decree" },
  decree_places: List<(Size, Rank)> = [],  // The matter and rank of each of `decrees`.
  couriers: Names = Names { noun: "courier" },
  characters: Names = Names { noun: "character" },
  scenes: Names = Names { noun: "scene" },
  province_spellings: Map<Text, Text> = Map(),
  roads: Map<(TownId, TownId), RoadId> = Map(),  // Each road is here in both directions.
}

// `day` puts the decrees, journeys and scenes in order, earliest first. For other kinds it's 1.
data Classified { kind: Kind, day: Day, statement: Statement }

fn classify(take entry: Statement) -> Classified {
  kind = Kind.from_name(entry.keyword) else {
    known = Kind.all.map(each_kind => each_kind.name).join(", ")
    fail entry.mistake("a line can't begin with \"{entry.keyword}\". Use one of: {known}")
  }

  if kind is not (:decree | :journey | :scene) {
    return Classified { kind, day: 1, statement: entry }
  }

  day = entry.count("on day") else fail lacks(entry, kind, "a day")
  Classified { kind, day, statement: entry }
}

pub fn read(text: Str) -> Empire {
  var entries = statement.split(text).map(entry => classify(entry))
  entries.sort_by(entry => (Int(entry.kind), entry.day))
  var reader = Reader {}
  for edit entry in entries { reader.add(entry.kind, entry.day, edit entry.statement) }
  if reader.empire.towns.is_empty() {
    fail Mistake { line: 1, message: "an empire needs a town. An example: {Kind.town.example}" }
  }

  reader.empire
}

fn Reader.add(edit self, kind: Kind, day: Day, edit entry: Statement) {
  if entry.subject.is_empty() { fail lacks(entry, kind, "a name") }
  match kind {
    :empire => @add_heading(edit entry)
    :season => @add_season(edit entry)
    :town => @add_town(edit entry)
    :road => @add_road(edit entry)
    :closure => @add_closure(edit entry)
    :decree => @add_decree(day, edit entry)
    :confuse => @add_confusion(entry)
    :courier => @add_courier(edit entry)
    :character => @add_character(edit entry)
    :journey => @add_journey(day, edit entry)
    :scene => @add_scene(day, edit entry)
    :slip => @add_slip(edit entry)
  }

  entry.finish(kind.example)
}

fn lacks(entry: Statement, kind: Kind, what: Str) -> Mistake {
  entry.mistake("this {kind.name} needs {what}. An example: {kind.example}")
}

fn Reader.add_heading(edit self, edit entry: Statement) {
  if @has_heading { fail entry.mistake("the empire already has a name") }
  @has_heading = true
  @empire.name = entry.subject
  if entry.phrase("seed") is some(seed) { @empire.seed = entry.number(seed, 0, Int.max_value()) }
  if entry.phrase("garbles") is some(chance) { @garble_chance = entry.percent(chance, 0, 100) }
}

fn Reader.add_season(edit self, edit entry: Statement) {
  length = entry.count("lasts") else fail lacks(entry, :season, "a length")
  season = Season { name: entry.subject, length }
  if @seasons.positions.is_empty() {
    @empire.calendar = Calendar { seasons: [season] }
  } else {
    @empire.calendar.seasons.push(season)
  }

  @seasons.add(entry)
}

fn Reader.add_town(edit self, edit entry: Statement) {
  if dashed_list(entry.subject).size > 1 {
    fail entry.mistake("a town's name can't have a dash between spaces, since roads use that")
  }

  @towns.add(entry)
  var town = Town { name: entry.subject, garble_chance: @garble_chance }
  if entry.phrase("in") is some(province) {
    town.province = @province_spellings.get_or_insert(name_key(province), province)
  }

  if entry.phrase("garbles") is some(chance) { town.garble_chance = entry.percent(chance, 0, 100) }
  if entry.phrase("at") is some(words) { town.position = @free_position(words, entry) }
  if @empire.towns.first() is some(first) and (first.position is none) != (town.position is none) {
    fail entry.mistake("give every town a position, such as \"at 120 340\", or give none")
  }

  @empire.towns.push(town)
}

fn Reader.free_position(self, words: Str, entry: Statement) -> (Int, Int) {
  [east, south] = words.words().list() else fail lacks(entry, :town, "two numbers after \"at\"")
  position =
    (entry.number(east, -max_number, max_number), entry.number(south, -max_number, max_number))

  if @empire.towns.first_where(town => town.position == position) is some(other) {
    fail entry.mistake("{other.name} is already at {words}")
  }

  position
}

fn Reader.add_road(edit self, edit entry: Statement) {
  [from, to] = @stops(entry.subject, entry) else fail lacks(entry, :road, "two towns")
  if from == to { fail lacks(entry, :road, "two different towns") }
  if @roads.has((from, to)) {
    fail entry.mistake("there's already a road between these towns")
  }

  days = entry.count("takes") else fail lacks(entry, :road, "a length in days")
  id = RoadId(@empire.roads.size)
  @roads[(from, to)] = id
  @roads[(to, from)] = id
  @empire.roads.push(Road { ends: (from, to), days, is_by_sea: entry.has_flag("by sea") })
}

fn Reader.stops(self, route: Str, entry: Statement) -> List<TownId> {
  dashed_list(route).map(name => TownId(@towns.find(name, entry)))
}

fn Reader.legs(self, route: Str, entry: Statement) -> List<Leg> {
  stops = @stops(route, entry)
  if stops.size < 2 {
    fail entry.mistake("expected two or more towns, such as Aurel - Kesh")
  }

  var legs = List<Leg>()
  for at in 1..stops.size {
    (from, to) = (stops[at - 1], stops[at])
    road = @roads.get((from, to))
      else fail entry.mistake("there's no road between {from.name} and {to.name}")
    legs.push(Leg { road, from, to })
  }

  legs
}

fn Reader.add_closure(edit self, edit entry: Statement) {
  route = entry.phrase("on") else fail lacks(entry, :closure, "a road")
  closure = if entry.phrase("in") is some(season) {
    @seasonal_closure(season, entry)
  } else {
    dated_closure(edit entry)
  }

  for leg in @legs(route, entry) {
    @empire.roads[leg.road].closures.push(closure)

    // A courier would wait at such a road for ever.
    seasonal = leg.road.closures.filter(other => other.repeats_after is not none)
    if Set.of(seasonal.map(other => other.first)).size == @empire.calendar.seasons.size {
      fail entry.mistake("the road {leg.from.name} - {leg.to.name} would be closed all year")
    }
  }
}

fn Reader.seasonal_closure(self, name: Str, entry: Statement) -> Closure {
  var first = 1
  for season in @empire.calendar.seasons {
    last = first + season.length - 1
    if name_key(season.name) == name_key(name) {
      year = @empire.calendar.year_length()
      return Closure { reason: entry.subject, first, last, repeats_after: year }
    }

    first = last + 1
  }

  fail entry.mistake("there's no season named \"{name}\"")
}

fn dated_closure(edit entry: Statement) -> Closure {
  needed = "a season, or both \"from day N\" and \"until day N\""
  first = entry.count("from day") else fail lacks(entry, :closure, needed)
  last = entry.count("until day") else fail lacks(entry, :closure, needed)
  if last < first { fail entry.mistake("the closure ends before it begins") }
  Closure { reason: entry.subject, first, last }
}

fn Reader.add_decree(edit self, day: Day, edit entry: Statement) {
  town = entry.phrase("from") else fail lacks(entry, :decree, "the town that it comes from")
  origin = TownId(@towns.find(town, entry))
  clauses = read_clauses(edit entry)

  // allow(slow-guard): it compares the topics of one decree, as read_clauses just has.
  var decree = Decree { name: entry.subject, origin, day, clauses }
  var matter = @empire.matters.size
  if entry.phrase("amends") is some(name) {
    (amended, rank) = @find_earlier_decree(name, entry)
    matter = amended
    decree.purpose = :amends(rank)
  } else if entry.phrase("cancels") is some(name) {
    (canceled, rank) = @find_earlier_decree(name, entry)
    matter = canceled
    decree.purpose = :cancels(rank)
  }

  if decree.clauses.is_empty() and decree.purpose is not :cancels(_) {
    fail entry.mistake("this decree needs an indented clause below it. {clause_example}")
  }

  if matter == @empire.matters.size {
    @empire.matters.push(Matter.new(decree))
  } else {
    @empire.matters[matter].add(decree)
  }

  @decrees.add(entry)
  @decree_places.push((matter, @empire.matters[matter].decrees.size - 1))
}

fn Reader.find_decree(self, name: Str, entry: Statement) -> (Size, Rank) {
  @decree_places[@decrees.find(name, entry)]
}

// Returns a decree's name as it was declared.
fn Reader.decree_name(self, name: Str, entry: Statement) -> Text {
  (matter, rank) = @find_decree(name, entry)
  @empire.matters[matter].decrees[rank].name
}

fn Reader.find_earlier_decree(self, name: Str, entry: Statement) -> (Size, Rank) {
  @find_decree(name, entry) catch _ {
    fail entry.mistake("no decree named \"{name}\" was issued before this one")
  }
}

fn read_clauses(edit entry: Statement) -> List<Clause> {
  var clauses = List<Clause>()
  for indented in entry.indented_lines() {
    line = indented.line
    (label, rest) = indented.text.cut(':')
    clause = Clause {
      topic: name_key(label),
      text: (rest else "").trim(),
      garble_key: unicode.name_key(label),
    }

    if clause.topic.is_empty() or clause.text.is_empty() {
      fail Mistake { line, message: "a clause needs a topic, a colon and words. {clause_example}" }
    }

    if clauses.any(other => other.topic == clause.topic) {
      fail Mistake { line, message: "this decree already has a clause on \"{clause.topic}\"" }
    }

    clauses.push(clause)
  }

  clauses
}

fn Reader.add_confusion(edit self, entry: Statement) {
  words = dashed_list(entry.subject)
  if words.size < 2 or words.any(word => word.has(' ')) {
    fail entry.mistake("expected single words between dashes. An example: {Kind.confuse.example}")
  }

  @empire.confusions.add(words)
}

fn Reader.add_courier(edit self, edit entry: Statement) {
  @couriers.add(entry)
  var legs = @read_route(:courier, edit entry)
  if not entry.has_flag("one way") {
    legs += legs.reversed().map(leg => Leg { road: leg.road, from: leg.to, to: leg.from })
  }

  schedule = read_schedule(edit entry)
  speed = read_speed(edit entry)
  var courier = Courier { name: entry.subject, legs, schedule, speed }
  while entry.phrase("carries") is some(name) { courier.errands.push(@decree_name(name, entry)) }

  @empire.couriers.push(courier)
}

fn Reader.read_route(self, kind: Kind, edit entry: Statement) -> List<Leg> {
  route = entry.phrase("rides") else entry.phrase("sails") else fail lacks(entry, kind, "a route")
  @legs(route, entry)
}

fn read_speed(edit entry: Statement) -> Speed {
  speed = entry.phrase("speed") else return 100
  entry.percent(speed, 1, max_number)
}

fn read_schedule(edit entry: Statement) -> Schedule {
  if entry.count("on day") is some(day) { return Schedule { first: day, interval: 1, last: day } }
  interval = if entry.has_flag("every day") {
    1
  } else {
    entry.count("every") else fail lacks(entry, :courier, "\"every N days\" or \"on day N\"")
  }

  first = entry.count("from day") else 1
  last = entry.count("until day") else return Schedule { first, interval }
  if last < first { fail entry.mistake("the schedule ends before it begins") }
  Schedule { first, interval, last }
}

fn Reader.add_character(edit self, edit entry: Statement) {
  @characters.add(entry)
  home = entry.phrase("in") else fail lacks(entry, :character, "a town")
  @empire.characters.push(Character.new(entry.subject, TownId(@towns.find(home, entry))))
}

fn Reader.add_journey(edit self, day: Day, edit entry: Statement) {
  who = CharacterId(@characters.find(entry.subject, entry))
  legs = @read_route(:journey, edit entry)
  speed = read_speed(edit entry)
  @empire.characters[who].add_journey(@empire.roads, legs, day, speed) catch stop {
    start = "in {stop.town.name}, on day {stop.since} or later"
    fail entry.mistake("this journey must start where {who.name} last stopped: {start}")
  }
}

fn Reader.add_scene(edit self, day: Day, edit entry: Statement) {
  @scenes.add(entry)
  town = entry.phrase("in") else fail lacks(entry, :scene, "a town")
  var scene = Scene { name: entry.subject, town: TownId(@towns.find(town, entry)), day }
  while entry.phrase("with") is some(name) {
    _ = scene.cast.push_unique(CharacterId(@characters.find(name, entry)))
  }

  while entry.phrase("mentions") is some(name) {
    _ = scene.mentions.push_unique(@decree_name(name, entry))
  }

  @empire.scenes.push(scene)
}

fn Reader.add_slip(edit self, edit entry: Statement) {
  place = entry.phrase("at") else fail lacks(entry, :slip, "a town")
  label = entry.phrase("in") else fail lacks(entry, :slip, "a topic")
  (new_words, old_word) = read_change(edit entry)
    else fail lacks(entry, :slip, "\"writes\", new words, \"for\" and one old word")

  (matter, rank) = @find_decree(entry.subject, entry)
  (town, topic) = (TownId(@towns.find(place, entry)), name_key(label))
  decree = @empire.matters[matter].decrees[rank]
  at = decree.clauses.find_where(clause => clause.topic == topic)
    else fail entry.mistake("{decree.name} has no clause on \"{label}\"")

  clause = decree.clauses[at]
  text = slip.substitute(clause.text, new_words, old_word)
    else fail entry.mistake("the clause on \"{topic}\" has no word \"{old_word}\"")
  if text == clause.text {
    fail entry.mistake("this slip would leave the clause as it is")
  }

  if clause.chosen_slips.has(town) {
    fail entry.mistake("{decree.name} already has a slip at {town.name} in \"{topic}\"")
  }

  @empire.matters[matter].choose_slip(rank, at, town, ChosenSlip { text, line: entry.line })
}

// Reads "writes shall not for shall" as ("shall not", "shall").
fn read_change(edit entry: Statement) -> (Text, Text)? {
  change = try entry.phrase("writes")
  (rest, old_word) = change.cut_last(' ')
  (new_words, link) = rest.cut_last(' ')
  if not (try link).equals_no_case_ascii("for") { return none }
  (new_words, try old_word)
}
