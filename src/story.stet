// What happened on one matter, town by town. The map and all the reports are made from this.
import ./archive {
  Archive, Verdict, after_every_letter, best_copies, best_copy, heard, is_copy_by, is_verdict,
}
import ./belief { Belief, follows_from }
import ./calendar { Day }
import ./empire { Decree, Empire, Matter, Rank, TownId }
import ./law { still_counts, what_counts_is_in_force }
import ./letter { Letter }
import ./post { Deliveries, is_accounted_for, is_delivered, is_in_order, is_original_of }
import ./spell { Receipt, Spell, is_unbroken, received_by, spells_of }

pub type Story { pub readonly matter: Matter, pub readonly deliveries: Deliveries }
  claim every town, letters in @deliveries.items {
    is_in_order(letters) and every letter in letters { Int(letter.town) == town }
  }

pub fn Story.of(empire: Empire, matter: Matter) -> Story {
  claim identical(result.matter, matter) and result.deliveries.items.size == empire.towns.size
  claim every letters in result.deliveries.items {
    every letter in letters { is_accounted_for(letter, empire, matter, result.deliveries) }
  }

  claim every rank in 0..matter.decrees.size {
    any letter: Letter {
      is_original_of(letter, rank) and is_delivered(letter, result.deliveries)
    }
  }

  Story { matter, deliveries: post.carry(empire, matter) }
}

pub fn Story.first_day(self) -> Day { @matter.decrees[0].day }

pub fn Story.last_day(self) -> Day {
  claim every letters in @deliveries.items {
    every letter in letters { letter.day <= result }
  }

  claim any letters in @deliveries.items {
    any letter in letters { letter.day == result }
  }

  @deliveries.items.filter_map(letters => letters.last()?.day).max()
    else panic("a decree is delivered where it's issued")
}

pub fn Story.name(self, rank: Rank) -> Str { @matter.decrees[rank].name }

// Returns a decree's name and what it does, as in "Salt Repeal (cancels Salt Tax)".
pub fn Story.title(self, rank: Rank) -> Text {
  match @matter.decrees[rank].purpose {
    :founds => @name(rank)
    :amends(other) => "{@name(rank)} (amends {@name(other)})"
    :cancels(other) => "{@name(rank)} (cancels {@name(other)})"
  }
}

// Whether `belief` is what a town should believe at the end of a day.
pub spec fn Story.is_right(self, belief: Belief, town: TownId, day: Int) -> Bool {
  letters = @deliveries.items.get(Int(town)) else return false
  follows_from(belief, @matter.decrees, best_copies(letters, day, @matter.decrees.size))
}

// The rule leaves no choice but the order of the clauses, so whatever meets it agrees.
pub proof fn right_beliefs_agree(story: Story, town: TownId, day: Day, one: Belief, other: Belief) {
  require story.is_right(one, town, day) and story.is_right(other, town, day)
  claim one.newest == other.newest
  claim every reading in one.readings { other.readings.has(reading) }
}

// Returns what a town believes at the end of a day, or none if it hasn't heard anything.
pub fn Story.belief_on(self, town: TownId, day: Day) -> Belief? {
  claim (result is not none) == any letter in @deliveries[town] { letter.day <= day }
  claim if result is some(belief) { @is_right(belief, town, day) }

  Belief.of(@matter, @archive_on(town, day))
}

pub fn Story.archive_on(self, town: TownId, day: Day) -> Archive {
  Archive.on(day, @deliveries[town], @matter.decrees.size)
}

pub fn Story.spells(self, town: TownId) -> List<Spell> {
  claim is_unbroken(result)
  claim result.first()?.from == @deliveries[town].first()?.day
  claim every spell in result {
    every day: Day {
      if spell.covers(day) { @is_right(spell.belief, town, day) }
    }
  }

  receipts = @deliveries[town].map(letter => Receipt { day: letter.day, letter })
  proof receipts_match_letters(receipts, @deliveries[town])
  spells_of(@matter, receipts)
}

proof fn receipts_match_letters(receipts: [Receipt], letters: [Letter]) {
  require receipts.size == letters.size
  require every at, letter in letters {
    receipts[at].day == letter.day and receipts[at].letter == letter
  }

  claim every rank: Rank, day: Day {
    best_copy(received_by(receipts, day), rank, after_every_letter) == best_copy(letters, rank, day)
  }

  if letters.size > 0 {
    receipts_match_letters(receipts[..letters.size - 1], letters[..letters.size - 1])
  }
}

pub data Arrival {
  letter: read Letter,
  verdict: Verdict,
  overtaken_by: Rank?,  // If the letter is old news, the newer decree that got here first.
}

// Whether an arrival truly tells of the last of `letters`, which are all that the town has opened.
spec fn tells_of(arrival: Arrival, letters: [Letter], decrees: [Decree]) -> Bool {
  opaque
  letter = letters.last() else return false
  earlier = letters[..letters.size - 1]
  known = heard(best_copies(letters, after_every_letter, decrees.size))
  is_old_news = (any other in earlier { other.decree > letter.decree })
    and (arrival.verdict is :first_copy or not still_counts(decrees, known, letter.decree))

  arrival.letter == letter
    and is_verdict(arrival.verdict, letter, best_copy(earlier, letter.decree, after_every_letter))
    and (arrival.overtaken_by is not none) == is_old_news
    and if arrival.overtaken_by is some(newest) {
      (any other in earlier { other.decree == newest })
        and every other in earlier { other.decree <= newest }
    } else {
      true
    }
}

pub fn Story.arrivals(self, town: TownId) -> List<Arrival> {
  claim result.size == @deliveries[town].size
  claim every at, arrival in result {
    tells_of(arrival, @deliveries[town][..at + 1], @matter.decrees)
  }

  letters = @deliveries[town]
  var archive = Archive.new(@matter.decrees.size), arrivals = List<Arrival>()
  for at, letter in letters {
    invariant every other in letters[..at] { other.decree < archive.copies.size }
    invariant every rank, kept in archive.copies {
      kept == best_copy(letters[..at], rank, after_every_letter)
    }

    var arrival = Arrival { letter, verdict: archive.receive(letter), overtaken_by: none }
    prove archive.copies == best_copies(letters[..at + 1], after_every_letter, @matter.decrees.size)
    if archive.newest() is some(newest) and newest > letter.decree {
      // Another copy of a decree that the town still obeys is only a rival, and not old news.
      local_law = archive.law(@matter)
      proof what_counts_is_in_force(
        local_law,
        @matter.decrees,
        heard(archive.copies),
        letter.decree,
      )
      is_obeyed = local_law.in_force(@matter.decrees).has(letter.decree)
      if arrival.verdict is :first_copy or not is_obeyed { arrival.overtaken_by = newest }
    }

    prove every other in letters[..at] { archive.copies[other.decree] is not none }

    prove tells_of(arrival, letters[..at + 1], @matter.decrees)
    arrivals.push(arrival)
  }

  arrivals
}

pub fn Story.first_heard(self, town: TownId, rank: Rank) -> Day? {
  claim every day: Day {
    (result is some(first) and first <= day)
      == (best_copy(@deliveries[town], rank, day) is not none)
  }

  @deliveries[town].first_where(letter => letter.decree == rank)?.day
}

// A correction's town hadn't had the decree that it names. `arrives` is none if it never does.
pub data TooSoon { named: Rank, arrives: Day? }

pub fn Story.too_soon(self, rank: Rank) -> TooSoon? {
  spec issued = @matter.decrees[rank]
  claim if issued.purpose is :founds { result is none }
  claim if issued.purpose is :amends(named) | :cancels(named) {
    has_come = any letter in @deliveries[issued.origin] { is_copy_by(letter, named, issued.day) }
    if has_come { result is none } else { result?.named == named }
  }

  claim if result is some(found) { found.arrives == @first_heard(issued.origin, found.named) }

  decree = @matter.decrees[rank]
  named = try decree.purpose.corrects()
  arrives = @first_heard(decree.origin, named)
  if arrives is some(day) and day <= decree.day { return none }
  TooSoon { named, arrives }
}

// How one decree spread. `heard` is in order of day, and so begins with the town that issued it.
pub data Reach { heard: List<(TownId, Day)> = [], unheard: List<TownId> = [] }

pub fn Story.reach(self, rank: Rank) -> Reach {
  var reach = Reach {}
  for at in 0..@deliveries.items.size {
    town = TownId(at)
    match @first_heard(town, rank) {
      some(day) => reach.heard.push((town, day))
      none => reach.unheard.push(town)
    }
  }

  reach.heard.sort_by(((_, day)) => day)
  reach
}

// Returns the towns that share the last day, and that day.
pub fn Reach.last_to_hear(self) -> (List<TownId>, Day) {
  (_, last_day) = @heard.last() else panic("a decree is heard where it's issued")
  (@heard.filter(((_, day)) => day == last_day).map(((town, _)) => town), last_day)
}

// A town that garbles one of a decree's clauses.
pub data GarbleSource { decree: Rank, clause: Size, town: TownId }

spec fn is_garbled_by(letter: Letter, source: GarbleSource) -> Bool {
  letter.decree == source.decree
    and source.clause < letter.garbles.size
    and letter.garbles[source.clause]?.made.town == source.town
}

pub fn Story.garble_sources(self) -> Set<GarbleSource> {
  claim every source: GarbleSource {
    result.has(source) == any letters in @deliveries.items {
      any letter in letters { is_garbled_by(letter, source) }
    }
  }

  var sources = Set<GarbleSource>()
  for letters in @deliveries.items {
    for letter in letters {
      for clause, garble in letter.garbles {
        made = garble?.made else continue
        _ = sources.add(GarbleSource { decree: letter.decree, clause, town: made.town })
      }
    }
  }

  sources
}
