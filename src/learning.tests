import ./belief { Belief }
import ./character { Place }
import ./empire { Leg, RoadId, TownId }
import ./memory { after_every_scene }
import ./reader
import ./worlds { Meeting, Novel, Wanderer }

// The model lives through a novel a day at a time, as it was drawn. It takes only the roads and the
// towns' letters from the code.
data Person {
  town: Size,              // Where she is, or where she last was.
  ahead: List<Size> = [],  // The stops that are left on her journey.
  speed: Int = 100,
  progress: Int = 0,
  held: Map<Text, Letter> = Map(),
  log: List<(Int, Letter, Text)> = [],  // What she has learned, with when and how.
}

fn Person.leg(self, empire: Empire) -> Leg {
  (from, to) = (TownId(@town), TownId(@ahead[0]))
  road = empire.roads.find_where(road => road.ends == (from, to) or road.ends == (to, from))
    else panic("a road joins each two towns")
  Leg { road: RoadId(road), from, to }
}

fn Person.place(self, empire: Empire) -> Place {
  if @progress == 0 { :town(TownId(@town)) } else { :road(@leg(empire)) }
}

fn Person.learn(edit self, name: Str, letter: Letter, day: Int, how: Str) {
  if @held.get(name) is some(own) and own.copyings.size <= letter.copyings.size { return }
  @held[name] = letter
  @log.push((day, letter, how))
}

fn Person.read_letters(edit self, story: Story, day: Int) {
  if @progress > 0 { return }
  for rank, decree in story.matter.decrees {
    rivals = story.deliveries.items[@town].filter(got => got.decree == rank and got.day <= day)
    kept = rivals.min_by(letter => letter.copyings.size) else continue
    @learn(decree.name, kept, day, "read")
  }
}

fn talk(edit people: List<Person>, meeting: Meeting) {
  here = meeting.named.filter(who => people[who].progress == 0 and people[who].town == meeting.town)
  for name in meeting.mentions.sorted() {  // D0 is the oldest.
    versions = here.filter_map(who => people[who].held.get(name).map(letter => (who, copy letter)))
    (teller, best) = versions.min_by(version => version.1.copyings.size) else continue
    for who in here {
      people[who].learn(name, best, meeting.day, "W{teller} in {meeting.name}")
    }
  }
}

fn log_of(empire: Empire, memory: Memory) -> List<(Int, Letter, Text)> {
  memory.news().map(news => {
    how: Text = match news.lesson.source {
      :reading => "read"
      :hearing(scene, teller) => "{teller.name} in {scene.name}"
    }

    (news.lesson.day, news.lesson.letter, how)
  })
}

fn Person.ride(edit self, empire: Empire, plans: Wanderer, day: Int) {
  if plans.trips.first_where(trip => trip.day == day) is some(trip) {
    expect @ahead.is_empty()
    @ahead = trip.stops[1..]
    @speed = trip.speed
  }

  if @ahead.is_empty() { return }
  road = empire.roads[@leg(empire).road]
  if not worlds.is_closed(road, day) { @progress += @speed }
  if @progress >= road.days * 100 {
    @town = @ahead.remove(0)
    @progress = 0
  }
}

fn Person.copies(self, story: Story) -> List<Letter?> {
  story.matter.decrees.map(decree => @held.get(decree.name).map(letter => copy letter))
}

test "each day, every character is where the model has her, with the same copies" (seed: u32) {
  novel = Novel.draw(seed)
  empire = reader.read(novel.file)
  for matter in empire.matters {
    story = Story.of(empire, matter)
    memories = memories_of(empire, story).items
    spells = memories.map(memory => memory.spells(story))
    var people = novel.wanderers.map(wanderer => Person { town: wanderer.home })
    for day in 1..120 {
      for edit person in people { person.read_letters(story, day) }
      for meeting in novel.meetings {
        if meeting.day == day { talk(edit people, meeting) }
      }

      for who, person in people {
        expect empire.characters[who].place_on(day) == person.place(empire)
        archive = memories[who].archive_after(day, after_every_scene)
        expect archive.copies == person.copies(story)
        current = spells[who].filter(spell => spell.from <= day < (spell.until else day + 1))
        expect current.size <= 1
        expect worlds.by_topic(current.first()?.belief)
          == worlds.by_topic(Belief.of(story.matter, archive))
      }

      for who, plans in novel.wanderers { people[who].ride(empire, plans, day) }
    }

    for who, person in people {
      expect log_of(empire, memories[who]).filter(entry => entry.0 < 120) == person.log
    }
  }
}

test "the drawn novels have new decrees and better copies, both read and heard" {
  var kinds = Set<(Bool, Bool)>()
  for seed in 0..100 {
    empire = reader.read(Novel.draw(seed).file)
    for memory in memories_of(empire, Story.of(empire, empire.matters[0])).items {
      kinds.extend(memory.news().map(news => (news.lesson.turn() > 0, news.verdict is :first_copy)))
    }
  }

  expect kinds.size == 4
}

test "a novel's towns get the same letters as they do without its characters" (seed: u32) {
  (bare, peopled) = (reader.read(worlds.tangled(seed)), reader.read(Novel.draw(seed).file))
  expect peopled.matters == bare.matters
  for matter in bare.matters {
    expect Story.of(peopled, matter).deliveries.items == Story.of(bare, matter).deliveries.items
  }
}
