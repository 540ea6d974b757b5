// Decides which clauses of a copy are garbled: by a slip that the novelist chose, or else by
// chance. slip.stet and chance.stet have the words that each kind writes.
import fnv
import random
import ./chance
import ./empire { Decree, Empire }
import ./travel { Ride }

// Returns, for each clause, what the copyist writes in its place, or none if he gets it right.
pub fn garbled_texts(empire: Empire, decree: Decree, ride: Ride) -> List<Text?> {
  claim result.size == decree.clauses.size

  // A slip is made whatever the seed or the chance, and a careful copyist garbles nothing else.
  claim every at, clause in decree.clauses {
    match clause.chosen_slips.get(ride.crossing.leg.from) {
      some(chosen) => result[at] == chosen.text
      none => result[at] is none or empire.towns[ride.crossing.leg.from].garble_chance > 0
    }
  }

  leg = ride.crossing.leg
  town = empire.towns[leg.from]

  // Each copy draws on its own names and day, and not on a shared stream. Otherwise a new town or
  // decree would reshuffle garbles that are already in the novel.
  occasion = "{decree.name},{town.name},{ride.crossing.leaves},{ride.courier.name},{leg.to.name}"
  decree.clauses.map(clause => {
    if clause.chosen_slips.get(leg.from) is some(chosen) { return chosen.text }
    draw = fnv.hash_64("{empire.seed},{occasion},{clause.garble_key}")
    var rng = random.new(draw)
    if rng.below(100) >= town.garble_chance { return none }
    chance.miscopy(clause.text, empire.confusions, edit rng)
  })
}

// What's written for a clause depends on no other clause, and on no slip in another town.
pub proof fn clauses_are_garbled_independently(
  empire: Empire,
  one: Decree,
  other: Decree,
  ride: Ride,
  at: Size,
) {
  require one.name == other.name and at < one.clauses.size and at < other.clauses.size
  require one.clauses[at].text == other.clauses[at].text
  require one.clauses[at].garble_key == other.clauses[at].garble_key
  require one.clauses[at].chosen_slips.get(ride.crossing.leg.from)
    == other.clauses[at].chosen_slips.get(ride.crossing.leg.from)
  claim if garbled_texts(empire, one, ride) returns written {
    if garbled_texts(empire, other, ride) returns rewritten { written[at] == rewritten[at] }
  }
}
