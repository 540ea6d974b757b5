// What happened on one matter, town by town. The map and all the reports are made from this.
import ./archive { Archive, Verdict }
import ./calendar { Day }
import ./empire { Empire, Matter, Rank, TownId }
import ./letter { Copying, Letter }
import ./post { Deliveries }

pub type Story { pub readonly matter: Matter, pub readonly deliveries: Deliveries }

pub fn Story.of(empire: Empire, matter: Matter) -> Story {
  Story { matter, deliveries: post.carry(empire, matter) }
}

pub fn Story.first_day(self) -> Day { @matter.decrees[0].day }

pub fn Story.last_day(self) -> Day {
  @deliveries.items.filter_map(letters => letters.last()?.day).max()
    else panic("a decree is delivered where it's issued")
}

pub fn Story.name(self, rank: Rank) -> Str { @matter.decrees[rank].name }

// Returns a decree's name and what it does, as in "Salt Repeal (cancels Salt Tax)".
pub fn Story.title(self, rank: Rank) -> Text {
  match @matter.decrees[rank].purpose {
    :founds => @name(rank)
    :amends(other) => "{@name(rank)} (amends {@name(other)})"
    :cancels(other) => "{@name(rank)} (cancels {@name(other)})"
  }
}

pub data Belief { newest: Rank, readings: List<Reading> }

// A clause that a town obeys, in the words of the town's own copy.
pub data Reading { topic: Text, text: Text, decree: Rank, garbled: Copying? }

// Returns what a town believes at the end of a day, or none if it hasn't heard anything.
pub fn Story.belief_on(self, town: TownId, day: Day) -> Belief? {
  @belief(Archive.on(day, @deliveries[town], @matter.decrees.size))
}

fn Story.belief(self, archive: Archive) -> Belief? {
  newest = try archive.newest()
  readings = archive.law(@matter).provisions.map((topic, provision) => {
    garble = archive.copy_of(provision.decree).garbles[provision.clause]
    text = garble?.text else @matter.decrees[provision.decree].clauses[provision.clause].text
    Reading { topic, text, decree: provision.decree, garbled: garble?.made }
  })

  Belief { newest, readings }
}

// A run of days on which a town's belief stays the same. `until` is the day on which it changes.
pub data Spell { belief: Belief, from: Day, until: Day? = none }

pub fn Story.spells(self, town: TownId) -> List<Spell> {
  var archive = Archive.new(@matter.decrees.size), spells = List<Spell>()
  for together in @deliveries[town].chunks_by(letter => letter.day) {
    for letter in together { _ = archive.receive(letter) }
    belief = @belief(archive) else panic("a letter has arrived")
    if edit spells.last() is some(previous) {
      if previous.belief == belief { continue }
      previous.until = together[0].day
    }

    spells.push(Spell { belief, from: together[0].day })
  }

  spells
}

pub data Arrival {
  letter: read Letter,
  verdict: Verdict,
  overtaken_by: Rank?,  // If the letter is old news, the newer decree that got here first.
}

pub fn Story.arrivals(self, town: TownId) -> List<Arrival> {
  var archive = Archive.new(@matter.decrees.size), arrivals = List<Arrival>()
  for letter in @deliveries[town] {
    var arrival = Arrival { letter, verdict: archive.receive(letter), overtaken_by: none }
    if archive.newest() is some(newest) and newest > letter.decree {
      // Another copy of a decree that the town still obeys is only a rival, and not old news.
      is_obeyed = archive.law(@matter).in_force(@matter.decrees).has(letter.decree)
      if arrival.verdict is :first_copy or not is_obeyed { arrival.overtaken_by = newest }
    }

    arrivals.push(arrival)
  }

  arrivals
}

pub fn Story.first_heard(self, town: TownId, rank: Rank) -> Day? {
  @deliveries[town].first_where(letter => letter.decree == rank)?.day
}

// How one decree spread. `heard` is in order of day, and so begins with the town that issued it.
pub data Reach { heard: List<(TownId, Day)> = [], unheard: List<TownId> = [] }

pub fn Story.reach(self, rank: Rank) -> Reach {
  var reach = Reach {}
  for at in 0..@deliveries.items.size {
    town = TownId(at)
    match @first_heard(town, rank) {
      some(day) => reach.heard.push((town, day))
      none => reach.unheard.push(town)
    }
  }

  reach.heard.sort_by(((_, day)) => day)
  reach
}

// Returns the towns that share the last day, and that day.
pub fn Reach.last_to_hear(self) -> (List<TownId>, Day) {
  (_, last_day) = @heard.last() else panic("a decree is heard where it's issued")
  (@heard.filter(((_, day)) => day == last_day).map(((town, _)) => town), last_day)
}
