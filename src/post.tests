import ./letter { Garble }
import ./reader
import ./worlds { Slip, Edict, Tangle }

// The model moves every rider a day at a time, and shares no logic with the code. It carries all
// the decrees at once, as they were drawn, so it doesn't rely on how the reader groups or links
// them.
data ModelLetter { decree: Size, copied: List<(TownId, Int)> }
data Rider { courier: Size, leg: Size = 0, progress: Int = 0, bag: List<ModelLetter> = [] }
data Received { day: Int, letter: ModelLetter, courier: Int }

type Model {
  empire: read Empire,
  decrees: [Edict],
  received: SideTable<TownId, List<Received>>,
  riders: List<Rider> = [],
  sent: List<(Size, Leg, ModelLetter)> = [],
}

fn model(empire: Empire, decrees: [Edict], last_day: Int) -> SideTable<TownId, List<Received>> {
  var world = Model { empire, decrees, received: SideTable.filled(empire.towns, []) }
  for rank, decree in decrees {
    letter = ModelLetter { decree: rank, copied: [] }
    world.received.items[decree.origin].push(Received { day: decree.day, letter, courier: -1 })
  }

  for day in 1..=last_day {
    var riders = replace(edit world.riders, [])
    for number, courier in empire.couriers {
      plan = courier.schedule
      if plan.first <= day <= (plan.last else day) and (day - plan.first) % plan.interval == 0 {
        riders.push(Rider { courier: number })
      }
    }

    for rider in take riders { world.advance(rider, day) }
  }

  world.received
}

fn Model.advance(edit self, take rider: Rider, day: Int) {
  courier = @empire.couriers[rider.courier]
  leg = courier.legs.get(rider.leg) else return
  road = @empire.roads[leg.road]
  if not worlds.is_closed(road, day) {
    if rider.progress == 0 { rider.bag = @fill_bag(rider.courier, leg, day) }
    rider.progress += courier.speed
  }

  if rider.progress >= road.days * 100 {
    for letter in rider.bag {
      @received[leg.to].push(Received { day: day + 1, letter, courier: rider.courier })
    }

    rider = Rider { courier: rider.courier, leg: rider.leg + 1 }
  }

  @riders.push(rider)
}

fn Model.fill_bag(edit self, courier: Size, leg: Leg, day: Int) -> List<ModelLetter> {
  here = in_order(@received[leg.from]).filter(got => got.day <= day).map(got => got.letter)
  heard = here.map(letter => letter.decree)
  errands = @empire.couriers[courier].errands
  var bag = List<ModelLetter>()
  for rank, decree in @decrees {
    rivals = here.filter(letter => letter.decree == rank)
    best = rivals.min_by(letter => letter.copied.size) else continue
    if not counts(@decrees, heard, rank) or @sent.has((courier, leg, best)) { continue }
    if best.copied.any(step => step.0 == leg.to) { continue }
    if errands.size > 0 and not errands.has(decree.name) { continue }
    @sent.push((courier, leg, best))
    bag.push(ModelLetter { decree: rank, copied: best.copied + [(leg.from, day)] })
  }

  bag
}

fn founder(decrees: [Edict], number: Size) -> Size {
  founder(decrees, decrees[number].corrects else return number)
}

// Whether a decree is `target`, or corrects it, directly or through other corrections.
fn leads_to(decrees: [Edict], number: Size, target: Size?) -> Bool {
  number == target or leads_to(decrees, decrees[number].corrects else return false, target)
}

fn stands(decrees: [Edict], heard: [Size], number: Size) -> Bool {
  not heard.any(other => {
    other > number
      and decrees[other].is_cancellation
      and leads_to(decrees, number, decrees[other].corrects)
      and stands(decrees, heard, other)
  })
}

fn counts(decrees: [Edict], heard: [Size], number: Size) -> Bool {
  related = heard.filter(other => founder(decrees, other) == founder(decrees, number))
  newer = related.filter(other => other > number and stands(decrees, heard, other))
  replaced = newer.flat_map(other => decrees[other].clauses.map(((topic, _)) => topic))
  has_a_clause_left = decrees[number].clauses.any(((topic, _)) => not replaced.has(topic))
  stands(decrees, heard, number) and (decrees[number].is_cancellation or has_a_clause_left)
}

fn in_order(received: [Received]) -> List<Received> {
  received.sorted_by(got => {
    (from, left) = got.letter.copied.last() else (TownId(0), 0)
    (got.day, got.letter.decree, got.letter.copied.size, left, got.courier, Int(from))
  })
}

fn as_received(letter: Letter, matter: Matter, decrees: [Edict]) -> Received {
  decree = decrees.find_where(drawn => drawn.name == matter.decrees[letter.decree].name)
    else panic("every decree was drawn")
  copied = letter.copyings.map(copying => (copying.town, Int(copying.day)))
  courier = if letter.ride is some(ride) { Int(ride.courier) } else { -1 }
  Received { day: letter.day, letter: ModelLetter { decree, copied }, courier }
}

test "every town gets the same letters on the same days as in the model" (seed: u32) {
  Tangle { file, edicts } = Tangle.draw(seed)
  empire = reader.read(file)
  carried = empire.matters.map(matter => carry(empire, matter))
  letters = carried.flat_map(deliveries => deliveries.items.flatten())
  last_day = letters.map(letter => letter.day).max() else panic("a decree was issued")
  expected = model(empire, edicts, last_day + 60)

  founders = edicts.filter(edict => edict.corrects is none).map(edict => edict.name)
  expect empire.matters.map(matter => matter.decrees[0].name) == founders
  for at, matter in empire.matters {
    for town: TownId, _ in empire.towns {
      on_matter = expected[town].filter(
        got => edicts[founder(edicts, got.letter.decree)].name == founders[at]
      )
      expect carried[at][town].map(letter => as_received(letter, matter, edicts))
        == in_order(on_matter)
    }
  }
}

test "the drawn empires have several matters, and every kind of cancellation" {
  var drawn = List<List<Edict>>()
  for seed in 0..100 { drawn.push(Tangle.draw(seed).edicts) }
  expect drawn.any(edicts => edicts.count(edict => edict.corrects is none) >= 3)

  var kinds = Set<(Bool, Text)>()
  for edicts in drawn {
    for edict in edicts.filter(edict => edict.is_cancellation) {
      target = edicts[edict.corrects else panic("it cancels something")]
      kind = if target.is_cancellation {
        "cancellation"
      } else if target.corrects is none {
        "decree"
      } else {
        "amendment"
      }

      _ = kinds.add((edict.clauses.is_empty(), kind))
    }
  }

  expect kinds.size == 6
}

test "each letter was copied from one that its sender had, and its garbles name their maker" (
  seed: u32,
) {
  empire = reader.read(worlds.tangled(seed))
  for matter in empire.matters {
    deliveries = carry(empire, matter)
    for letter in deliveries.items.flatten() {
      ride = letter.ride else continue
      earlier = letter.copyings[..letter.copyings.size - 1]
      expect deliveries[ride.crossing.leg.from].any(source => {
        source.decree == letter.decree
          and source.copyings == earlier
          and source.day <= ride.crossing.leaves
          and explains_garbles(source, letter, ride)
      })
    }
  }
}

fn explains_garbles(source: Letter, letter: Letter, ride: Ride) -> Bool {
  for at, garble in letter.garbles {
    is_new =
      garble?.made.town == ride.crossing.leg.from and garble?.made.day == ride.crossing.leaves
    if is_new and source.garbles[at] is not none { return false }
    if not is_new and source.garbles[at] != garble { return false }
  }

  true
}

test "another town, courier and matter leave the story as it was" (seed: u32) {
  text = worlds.tangled(seed)
  before = reader.read(text)
  after = reader.read("""
    {text}
    town New, garbles 90%
    road T0 - New, takes 1 day
    courier Extra, rides T0 - New, every day
    decree Other, from New, on day 9
      men: Send ten men.
    """)

  kept = after.matters.filter(matter => matter.name() != "Other")
  expect kept == before.matters
  for matter in kept {
    expect carry(after, matter).items[..5] == carry(before, matter).items
  }
}

// Returns a clause's garble once it has `slips`, given the letter as it is without them.
fn first_garble(plain: Letter, at: Size, slips: [Slip]) -> Garble? {
  for made in plain.copyings {
    if slips.first_where(slip => slip.town == Int(made.town)) is some(chosen) {
      return Garble { text: chosen.text, made }
    }

    if plain.garbles[at]?.made == made { break }
  }

  plain.garbles[at]
}

test "chosen slips change only their own clauses, in copies that came through their towns" (
  seed: u32,
) {
  (file, slips) = (worlds.tangled(seed), worlds.draw_slips(seed))
  (before, after) = (reader.read(file), reader.read(file + worlds.slip_lines(slips)))
  for number, matter in after.matters {
    plain_letters = carry(before, before.matters[number]).items.flatten()
    letters = carry(after, matter).items.flatten()
    expect letters.map(
      letter => (letter.decree, letter.town, letter.day, letter.ride, letter.copyings)
    )
      == plain_letters.map(
        letter => (letter.decree, letter.town, letter.day, letter.ride, letter.copyings)
      )

    for position, letter in letters {
      decree = matter.decrees[letter.decree]
      for at, clause in decree.clauses {
        chosen = slips.filter(slip => slip.decree == decree.name and slip.topic == clause.topic)
        expect letter.garbles[at] == first_garble(plain_letters[position], at, chosen)
      }
    }
  }
}
