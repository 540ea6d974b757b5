// Lays out one sheet: a heading, the land with its towns and characters, and one matter's story.
import markup
import vectors { vec2 }
import /src/empire { Empire, TownId }
import /src/learning
import /src/spell { Spell }
import /src/story { Story }
import ./events
import ./fitting
import ./layout
import ./markers { Pose }
import ./sidebar
import ./stage { Stage }
import ./svg
import ./symbols
import ./traffic

internal const margin = 20.0
internal const width = layout.width + sidebar.width + 3.0 * margin
const header_height = 72.0
const map_bottom = header_height + layout.height

// The date is at the right end of the heading's two lines, so the heading stops short of it.
const date_width = 200.0
const heading_width = layout.width - date_width

// All that differs from one sheet to another.
data Contents {
  subtitle: Text,
  spells: List<List<Spell>>,   // What each character believes.
  origins: List<TownId> = [],  // The towns that issue decrees.
  colors: Html = "",           // What each town believes.
  marks: List<Html> = [],      // Closures and events.
  couriers: Html = "",
  date: Html = "",
  headlines: Html = "",
  column: Html = "",
  bottom: F64 = map_bottom,
}

// Returns the drawing and its height.
internal fn draw(stage: Stage, poses: [List<Pose>], story: Story?) -> (Html, F64) {
  contents = if story is some(told) { Contents.of(stage, told) } else { Contents.blank(stage) }

  // The parts can be megabytes, so they're moved into lists, and not copied by joining them early.
  // Characters go under the towns, so that one who glides past a name doesn't hide it.
  var layers = take contents.marks
  layers.push(markers.draw(stage, poses, contents.spells))
  layers.push(draw_towns(stage, contents.origins))
  layers.push(take contents.couriers)

  parts: List<Html> = [
    heading(stage.empire, contents.subtitle),
    take contents.date,
    framed(take contents.colors, "{layers}"),
    take contents.headlines,
    take contents.column,
  ]

  ("{parts}", contents.bottom + margin)
}

fn Contents.blank(stage: Stage) -> Contents {
  Contents {
    subtitle: "No decree is issued",
    spells: List.filled(stage.empire.characters.size, []),
  }
}

fn Contents.of(stage: Stage, story: Story) -> Contents {
  moments = events.find(stage.empire, story)
  headlines = events.draw_headlines(stage, story, moments)
  column = sidebar.draw(stage, story, moments)
  Contents {
    subtitle: "Who has heard what of {story.matter.name()}",
    spells: learning.memories_of(stage.empire, story).items.map(memory => memory.spells(story)),
    origins: story.matter.decrees.map(decree => decree.origin),
    colors: draw_beliefs(stage, story),
    marks: [traffic.draw_closures(stage), events.draw_marks(stage, story, moments)],
    couriers: traffic.draw_couriers(stage, story),
    date: "<use href='#date'/>",
    headlines: svg.placed(vec2(0.0, map_bottom + 4.0), 1.0, headlines),
    column: svg.placed(vec2(layout.width + margin, margin), 1.0, "{column.parts}"),
    bottom: max(map_bottom + events.headlines_height, margin + column.height),
  }
}

fn heading(empire: Empire, subtitle: Str) -> Html {
  title = svg.text(0.0, 38.0, 26, fitting.shortened(empire.name, 26, heading_width))
  "{title}{svg.text(0.0, 60.0, 15, fitting.shortened(subtitle, 15, heading_width), svg.faded_ink)}"
}

fn framed(colors: Html, marks: Html) -> Html {
  """
    <g transform='translate(0,{header_height})'><g clip-path='url(#frame)'>
    <use href='#ground'/><g clip-path='url(#land)'>{colors}</g><use href='#lines'/>
    {marks}</g>
    <g fill='none' stroke='{svg.ink}'>{svg.rectangle(0.0, 0.0, layout.width, layout.height)}</g></g>
    """
}

fn draw_towns(stage: Stage, origins: [TownId]) -> Html {
  var marks = List<Html>()
  for town: TownId, _ in stage.empire.towns {
    marks.push(stage.place(stage.places.towns[town], symbols.town(origins.has(town))))
  }

  "{marks}<use href='#names'/>"
}

fn draw_beliefs(stage: Stage, story: Story) -> Html {
  var patches = List<Html>()
  for town: TownId, _ in stage.empire.towns {
    district: Html = "<use href='#district{Int(town)}'/>"
    for spell in story.spells(town) {
      patches.push(
        stage.reel.during(spell.from, spell.until, symbols.painted(district, spell.belief))
      )
    }
  }

  "{patches}"
}
