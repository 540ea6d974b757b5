// Checks each scene: who can't be there, what nobody there can know, and what each believes.
import /src/archive { Archive }
import /src/empire { CharacterId, Empire, Scene, SceneId }
import /src/learning { Memories }
import /src/story { Story }
import ./wording

// What has been found out about one scene, from the matters so far.
data Findings {
  scene: SceneId,
  present: List<CharacterId>,
  unheard: List<Text> = [],  // The mentions that are too soon.
  beliefs: Text = "",
}

pub fn write(empire: Empire) -> Text {
  if empire.scenes.is_empty() { return "There are no scenes.\n" }
  var scenes = List<Findings>()
  for id: SceneId, scene in empire.scenes {
    scenes.push(Findings { scene: id, present: empire.present_at(scene) })
  }

  for matter in empire.matters {
    story = Story.of(empire, matter)
    memories = learning.memories_of(empire, story)
    for edit findings in scenes { findings.add_matter(empire, story, memories) }
  }

  scenes.map(findings => findings.describe(empire)).join("\n")
}

fn Findings.add_matter(edit self, empire: Empire, story: Story, memories: Memories) {
  scene = empire.scenes[@scene]
  var here = List<(Str, Archive)>()
  here.push((scene.town.name, story.archive_on(scene.town, scene.day)))
  for who in @present {
    here.push((who.name, memories[who].archive_after(scene.day, Int(@scene))))
  }

  for rank, decree in story.matter.decrees {
    if scene.mentions.has(decree.name) and here.all(((_, held)) => held.copies[rank] is none) {
      @unheard.push(decree.name)
    }
  }

  if story.first_day() > scene.day { return }
  @beliefs += "  On {story.matter.name()}\n"
  for (name, held) in here {
    @beliefs += wording.outlook(empire, story, name, held, scene.day)
  }
}

fn Findings.describe(self, empire: Empire) -> Text {
  scene = empire.scenes[@scene]
  var text = "{scene.name}, in {scene.town.name} on day {wording.dated(empire, scene.day)}\n"
  for who in scene.cast {
    if not @present.has(who) {
      text += "  Absent: {who.name} is {place(empire, who, scene)}.\n"
    }
  }

  for name in scene.mentions {
    if @unheard.has(name) { text += "  Too soon: nobody here has heard of {name}.\n" }
  }

  text + @beliefs
}

fn place(empire: Empire, who: CharacterId, scene: Scene) -> Text {
  match empire.characters[who].place_on(scene.day) {
    :town(town) => "in {town.name}"
    :road(leg) => "on the road from {leg.from.name} to {leg.to.name}"
  }
}
