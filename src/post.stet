// Carries one matter's letters around the empire, until no town has anything new to pass on.
import ./agenda { Agenda }
import ./archive { Archive }
import ./copyist
import ./empire { CourierId, Empire, Leg, Matter, Rank, TownId }
import ./letter { Letter }
import ./travel { Journey }

// Every letter that each town gets, in the order in which it opens them.
pub type Deliveries = SideTable<TownId, List<Letter>>

// A courier takes a decree down a road once, and again only if the town has got a better copy.
// Copies can't improve for ever, so the story ends.
data Dispatch { courier: CourierId, leg: Leg, decree: Rank, times_copied: Size }

type Post {
  empire: read Empire,
  matter: read Matter,
  ways_out: SideTable<TownId, List<(CourierId, Size)>>,  // The legs that start in each town.
  archives: SideTable<TownId, Archive>,
  deliveries: Deliveries,
  agenda: Agenda = Agenda.new(),
  dispatched: Set<Dispatch> = Set(),
}

pub fn carry(empire: Empire, matter: Matter) -> Deliveries {
  var post = Post.new(empire, matter)
  for rank in 0..matter.decrees.size {
    post.agenda.add_arrival(Letter.original(matter.decrees, rank))
  }

  // Letters are opened in the morning, so their news can leave again on the same day.
  while post.agenda.take_next() is some(today) {
    for letter in today.arrivals.sorted_by(opening_order) { post.deliver(letter) }
    for journey in today.departures { post.pack(journey) }
  }

  post.deliveries
}

fn Post.new(empire: Empire, matter: Matter) -> Post {
  var ways_out = SideTable<TownId, List<(CourierId, Size)>>.filled(empire.towns, [])
  for id: CourierId, courier in empire.couriers {
    for number, leg in courier.legs { ways_out[leg.from].push((id, number)) }
  }

  Post {
    empire,
    matter,
    ways_out,
    archives: SideTable.filled(empire.towns, Archive.new(matter.decrees.size)),
    deliveries: SideTable.filled(empire.towns, []),
  }
}

// Older decrees are opened first, so one that comes with its correction isn't old news. Of equally
// good copies, the first to be opened is the one that set out first, or whose courier is listed
// first.
fn opening_order(letter: Letter) -> (Int, Int, Int, Int, Int) {
  journey = letter.journey else return (letter.decree, 0, 0, 0, 0)
  (
    letter.decree,
    letter.times_copied(),
    journey.leaves,
    Int(journey.courier),
    Int(journey.leg.from),
  )
}

fn Post.deliver(edit self, letter: Letter) {
  @deliveries[letter.town].push(letter)
  if @archives[letter.town].receive(letter) is :loses_to(_) { return }
  for (courier, leg_number) in @ways_out[letter.town] {
    journey = travel.next_journey(@empire, courier, leg_number, letter.day) else continue
    @agenda.add_departure(journey)
  }
}

fn Post.pack(edit self, journey: Journey) {
  errands = @empire.couriers[journey.courier].errands
  for rank in @archives[journey.leg.from].law(@matter).in_force(@matter.decrees) {
    decree = @matter.decrees[rank]
    if not errands.is_empty() and not errands.has(decree.name) { continue }

    // A town that this copy came through already has a better one.
    kept = @archives[journey.leg.from].copy_of(rank)
    if kept.copyings.any(copying => copying.town == journey.leg.to) { continue }

    times_copied = kept.times_copied()
    dispatch = Dispatch { courier: journey.courier, leg: journey.leg, decree: rank, times_copied }
    if not @dispatched.add(dispatch) { continue }
    letter = kept.copy_for(journey, copyist.slips(@empire, decree, journey))
    @agenda.add_arrival(letter)
  }
}
