import ./character { Place }
import ./empire { Leg, RoadId, TownId }
import ./letter { Letter }
import ./reader
import ./worlds { Novel, Wanderer }

// The model lives through a novel a day at a time, as it was drawn. It takes only the roads and the
// towns' letters from the code.
data Person {
  town: Size,              // Where she is, or where she last was.
  ahead: List<Size> = [],  // The stops that are left on her journey.
  speed: Int = 100,
  progress: Int = 0,
  held: Map<Text, Letter> = Map(),
}

fn Person.leg(self, empire: Empire) -> Leg {
  (from, to) = (TownId(@town), TownId(@ahead[0]))
  road = empire.roads.find_where(road => road.ends == (from, to) or road.ends == (to, from))
    else panic("a road joins each two towns")
  Leg { road: RoadId(road), from, to }
}

fn Person.place(self, empire: Empire) -> Place {
  if @progress == 0 { :town(TownId(@town)) } else { :road(@leg(empire)) }
}

fn Person.learn(edit self, name: Str, letter: Letter) {
  if @held.get(name) is some(own) and own.copyings.size <= letter.copyings.size { return }
  @held[name] = letter
}

fn Person.read_letters(edit self, story: Story, day: Int) {
  if @progress > 0 { return }
  for rank, decree in story.matter.decrees {
    rivals = story.deliveries.items[@town].filter(got => got.decree == rank and got.day <= day)
    @learn(decree.name, rivals.min_by(letter => letter.copyings.size) else continue)
  }
}

fn Person.ride(edit self, empire: Empire, plans: Wanderer, day: Int) {
  if plans.trips.first_where(trip => trip.day == day) is some(trip) {
    expect @ahead.is_empty()
    @ahead = trip.stops[1..]
    @speed = trip.speed
  }

  if @ahead.is_empty() { return }
  road = empire.roads[@leg(empire).road]
  if not worlds.is_closed(road, day) { @progress += @speed }
  if @progress >= road.days * 100 {
    @town = @ahead.remove(0)
    @progress = 0
  }
}

fn Person.copies(self, story: Story) -> List<Letter?> {
  story.matter.decrees.map(decree => @held.get(decree.name).map(letter => copy letter))
}

test "each day, every character is where the model has her, with the same copies" (seed: u32) {
  novel = Novel.draw(seed)
  empire = reader.read(novel.file)
  for matter in empire.matters {
    story = Story.of(empire, matter)
    memories = memories_of(empire, story).items
    spells = memories.map(memory => memory.spells(story))
    var people = novel.wanderers.map(wanderer => Person { town: wanderer.home })
    for day in 1..120 {
      for edit person in people { person.read_letters(story, day) }
      for who, person in people {
        expect empire.characters[who].place_on(day) == person.place(empire)
        archive = memories[who].archive_on(day)
        expect archive.copies == person.copies(story)
        current = spells[who].filter(spell => spell.from <= day < (spell.until else day + 1))
        expect current.size <= 1 and current.first()?.belief == story.belief(archive)
      }

      for who, plans in novel.wanderers { people[who].ride(empire, plans, day) }
    }
  }
}

test "a novel's towns get the same letters as they do without its characters" (seed: u32) {
  (bare, peopled) = (reader.read(worlds.tangled(seed)), reader.read(Novel.draw(seed).file))
  expect peopled.matters == bare.matters
  for matter in bare.matters {
    expect Story.of(peopled, matter).deliveries.items == Story.of(bare, matter).deliveries.items
  }
}
