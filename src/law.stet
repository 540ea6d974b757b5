// What a town takes to be the law on one matter, given which of its decrees the town has heard.
// The order in which it heard them makes no difference.
import ./empire { Decree, Matter, Rank, cancels, leads_to }

// One clause of one decree.
pub data Provision { decree: Rank, clause: Size }

pub data Law {
  stands: List<Bool>,                // For each decree, whether it's been heard and not canceled.
  provisions: Map<Text, Provision>,  // The clause that's obeyed on each topic.
}

// A decree that's been heard falls only to a newer one that cancels it, and that itself stands.
pub spec fn is_standing(decrees: [Decree], heard: [Bool], rank: Int) -> Bool {
  decreases decrees.size - rank

  heard.get(rank) == true and every newer in rank + 1..decrees.size {
    not (cancels(decrees, newer, rank) and is_standing(decrees, heard, newer))
  }
}

// Once a decree is struck out, even a cancellation, all stands as if the town had never heard it.
pub proof fn struck_is_as_unheard(decrees: [Decree], heard: [Bool], struck: Size, rank: Int) {
  require struck < heard.size and not is_standing(decrees, heard, struck)
  claim is_standing(decrees, heard, rank)
    == is_standing(decrees, heard[..struck] + [false] + heard[struck + 1..], rank)
}

// Whether a decree is the newest of those that stand and speak of a topic.
pub spec fn governs(decrees: [Decree], heard: [Bool], rank: Int, topic: Text) -> Bool {
  0 <= rank < decrees.size
    and is_standing(decrees, heard, rank)
    and speaks_of(decrees[rank], topic)
    and every newer in rank + 1..decrees.size {
      not (is_standing(decrees, heard, newer) and speaks_of(decrees[newer], topic))
    }
}

spec fn speaks_of(decree: Decree, topic: Text) -> Bool {
  any clause in decree.clauses { clause.topic == topic }
}

// Each topic is obeyed from the decree that governs it, and no topic that stands is left out.
pub spec fn is_law(law: Law, decrees: [Decree], heard: [Bool]) -> Bool {
  law.stands.size == decrees.size
    and every rank, stands in law.stands { stands == is_standing(decrees, heard, rank) }
    and every topic, provision in law.provisions {
      governs(decrees, heard, provision.decree, topic)
        and decrees[provision.decree].clauses.get(provision.clause)?.topic == topic
    }
    and every rank, decree in decrees {
      if law.stands[rank] {
        every clause in decree.clauses { law.provisions.has(clause.topic) }
      }
    }
}

pub fn Law.of(matter: Matter, heard: [Bool]) -> Law {
  require heard.size == matter.decrees.size

  // A town never obeys a decree that it hasn't heard.
  claim every _, provision in result.provisions { heard.get(provision.decree) == true }

  // Whatever older decrees it has heard, it obeys every topic of the newest from that decree.
  claim if heard.find_last_where(is_heard => is_heard) is some(newest) {
    every clause in matter.decrees[newest].clauses {
      result.provisions.get(clause.topic)?.decree == newest
    }
  }

  // While a cancellation stands, the town obeys nothing older that leads back to what it names.
  claim every rank, decree in matter.decrees {
    if result.stands[rank] and decree.purpose is :cancels(named) {
      every _, provision in result.provisions {
        provision.decree >= rank or not leads_to(matter.decrees, provision.decree, named)
      }
    }
  }

  claim is_law(result, matter.decrees, heard)
  claim result.stands == standing(matter, heard)
  claim identical(result.provisions, provisions(matter.decrees, result.stands))

  stands = standing(matter, heard)
  Law { provisions: provisions(matter.decrees, stands), stands }
}

fn standing(matter: Matter, heard: [Bool]) -> List<Bool> {
  require heard.size == matter.decrees.size
  claim result.size == heard.size

  claim every rank, stands in result { stands == is_standing(matter.decrees, heard, rank) }
  claim every rank in 0..heard.size {
    result[rank] == (heard[rank] and not is_struck(matter.decrees, result, rank, rank + 1))
  }

  var stands = copy heard
  var struck = Set<Rank>()
  for rank in reverse 0..heard.size {
    invariant every done in rank..heard.size {
      stands[done] == is_standing(matter.decrees, heard, done)
    }

    invariant every other: Rank {
      struck.has(other) == is_struck(matter.decrees, stands, other, rank)
    }

    stands[rank] = heard[rank] and not struck.has(rank)
    if stands[rank] { struck.extend(matter.strikes[rank]) }
  }

  stands
}

// Whether a decree is canceled by a standing one whose rank is `from` or more.
spec fn is_struck(decrees: [Decree], stands: [Bool], rank: Rank, from: Int) -> Bool {
  any newer in 0..decrees.size {
    newer >= from and stands.get(newer) == true and cancels(decrees, newer, rank)
  }
}

fn provisions(decrees: [Decree], stands: [Bool]) -> Map<Text, Provision> {
  require stands.size == decrees.size
  claim every topic, provision in result {
    stands.get(provision.decree) == true
      and decrees[provision.decree].clauses.get(provision.clause)?.topic == topic
  }

  // On no topic is an older decree obeyed in place of a newer one that stands.
  claim every rank, decree in decrees {
    if stands[rank] {
      every clause in decree.clauses {
        result.get(clause.topic) is some(obeyed) and obeyed.decree >= rank
      }
    }
  }

  var by_topic = Map<Text, Provision>()
  for rank, decree in decrees {
    if not stands[rank] { continue }
    for at, clause in decree.clauses {
      by_topic[clause.topic] = Provision { decree: rank, clause: at }
    }
  }

  by_topic
}

// Returns the decrees that still count for something, oldest first. Towns only pass these on.
pub fn Law.in_force(self, decrees: [Decree]) -> List<Rank> {
  claim every at in 1..result.size { result[at - 1] < result[at] }
  claim every rank: Rank { result.has(rank) == is_in_force(self, decrees, rank) }

  var ranks = @provisions.map((_, provision) => provision.decree)
  for rank, decree in decrees {
    if @stands[rank] and decree.purpose is :cancels(_) { ranks.push(rank) }
  }

  ranks.sort()
  ranks.dedup()
  ranks
}

// A decree counts while one of its clauses is obeyed, and a cancellation for as long as it stands.
pub spec fn is_in_force(law: Law, decrees: [Decree], rank: Int) -> Bool {
  (any _, provision in law.provisions { provision.decree == rank })
    or (law.stands.get(rank) == true and decrees.get(rank)?.purpose is some(:cancels(_)))
}

// The same rule, in terms of what a town has heard.
pub spec fn still_counts(decrees: [Decree], heard: [Bool], rank: Int) -> Bool {
  opaque
  decree = decrees.get(rank) else return false
  (any clause in decree.clauses { governs(decrees, heard, rank, clause.topic) })
    or (is_standing(decrees, heard, rank) and decree.purpose is :cancels(_))
}

pub proof fn what_counts_is_in_force(law: Law, decrees: [Decree], heard: [Bool], rank: Int) {
  require is_law(law, decrees, heard)
  claim is_in_force(law, decrees, rank) == still_counts(decrees, heard, rank)
}
