// Puts the picture together: a sheet for each matter, one below the other.
import markup
import vectors { vec2 }
import /src/calendar { Day }
import /src/empire { Empire, TownId }
import /src/learning
import /src/story { Story }
import ./events
import ./fitting
import ./layout { Layout }
import ./markers { Pose }
import ./reel { Reel }
import ./scenery
import ./sidebar
import ./stage { Stage }
import ./svg
import ./symbols
import ./traffic

const margin = 20.0
const header_height = 72.0
const page_width = layout.width + sidebar.width + 3.0 * margin

// A longer story's date skips quiet days, since they'd go by too fast to read.
const max_quiet_dates = 1000

pub type Timing = animated(seconds: Int?) | still(Day)

pub fn draw(empire: Empire, timing: Timing) -> Text {
  places = Layout.of(empire)
  var sheets = List<Html>(), page_height = 0.0
  stories = empire.matters.map(matter => Story.of(empire, matter))
  stage = Stage { empire, places, reel: reel_for(empire, stories, timing) }
  dates = draw_dates(empire, stories, stage.reel)
  poses = markers.poses(stage)
  for story in take stories {
    (drawing, height) = draw_sheet(stage, story, poses)
    sheets.push(svg.placed(vec2(margin, page_height), 1.0, drawing))
    page_height += height
  }

  if empire.matters.is_empty() {
    characters = markers.draw(stage, poses, _ => [])
    marks: Html = "{characters}{draw_towns(stage, [])}"
    quiet: Html = "{heading(empire, "No decree is issued")}{framed(marks)}"
    sheets.push(svg.placed(vec2(margin, 0.0), 1.0, quiet))
    page_height = header_height + layout.height + margin
  }

  // A browser fits a picture that has no size into its window, and scrolls one that has.
  size = if sheets.size > 1 { (svg.number(page_width), svg.number(page_height)) } else { none }
  picture: Html = """
    <svg xmlns='http://www.w3.org/2000/svg' viewBox='0 0 {page_width} {svg.number(page_height)}'
    width='{size?.0}' height='{size?.1}' font-family='Georgia, Liberation Serif, serif'>
    <title>{empire.name}</title>
    <defs>{scenery.definitions(empire, places)}<g id='date'>{dates}</g></defs>
    <g fill='{svg.paper}'>{svg.rectangle(0.0, 0.0, page_width, page_height)}</g>
    {sheets}</svg>
    """
  picture.xml() + "\n"
}

// All the sheets share one reel, so that they always show the same day.
fn reel_for(empire: Empire, stories: [Story], timing: Timing) -> Reel {
  match timing {
    :still(day) => Reel { first: day, last: day, still_day: day, seconds: none }
    :animated(seconds) => {
      var days = plot_days(empire)
      for story in stories { days += [story.first_day(), story.last_day()] }
      first = days.min() else 1
      last = days.max() else first
      usual = ((last - first) / 3).clamp(10, 90)  // Three days a second is easy to follow.
      Reel { first, last, still_day: (first + last) / 2, seconds: seconds else usual }
    }
  }
}

// Returns the days on which a character leaves or arrives, or a scene is set.
fn plot_days(empire: Empire) -> List<Day> {
  var days: List<Day> = empire.scenes.map(scene => scene.day)
  for character in empire.characters {
    for crossing in character.crossings { days += [crossing.leaves, crossing.arrives] }
  }

  days
}

// Returns the drawing and its height.
fn draw_sheet(stage: Stage, story: Story, poses: [List<Pose>]) -> (Html, F64) {
  origins = story.matter.decrees.map(decree => decree.origin)
  towns = draw_towns(stage, origins)
  moments = events.find(stage.empire, story)
  memories = learning.memories_of(stage.empire, story)
  characters = markers.draw(stage, poses, who => { memories[who].spells(story) })

  layers: List<Html> = [
    traffic.draw_closures(stage),
    events.draw_marks(stage, story, moments),
    characters,  // They go under the towns, so that one who glides past a name doesn't hide it.
    towns,
    traffic.draw_couriers(stage, story),
  ]

  column = sidebar.draw(stage, story, moments)
  map_bottom = header_height + layout.height
  parts: List<Html> = [
    heading(stage.empire, "Who has heard what of {story.matter.name()}"),
    "<use href='#date'/>",
    framed("{layers}", colors: draw_beliefs(stage, story)),
    svg.placed(vec2(0.0, map_bottom + 4.0), 1.0, events.draw_headlines(stage, story, moments)),
    svg.placed(vec2(layout.width + margin, margin), 1.0, "{column.parts}"),
  ]

  ("{parts}", max(map_bottom + events.headlines_height, margin + column.height) + margin)
}

fn heading(empire: Empire, subtitle: Str) -> Html {
  title = svg.text(0.0, 38.0, 26, fitting.shortened(empire.name, 26, 740.0))
  "{title}{svg.text(0.0, 60.0, 15, fitting.shortened(subtitle, 15, 740.0), svg.faded_ink)}"
}

fn framed(marks: Html, colors: Html = "") -> Html {
  """
    <g transform='translate(0,{header_height})'><g clip-path='url(#frame)'>
    <use href='#ground'/><g clip-path='url(#land)'>{colors}</g><use href='#lines'/>
    {marks}</g>
    <g fill='none' stroke='{svg.ink}'>{svg.rectangle(0.0, 0.0, layout.width, layout.height)}</g></g>
    """
}

fn draw_towns(stage: Stage, origins: [TownId]) -> Html {
  var marks = List<Html>()
  for town: TownId, _ in stage.empire.towns {
    marks.push(stage.place(stage.places.towns[town], symbols.town(origins.has(town))))
  }

  "{marks}<use href='#names'/>"
}

fn draw_beliefs(stage: Stage, story: Story) -> Html {
  var patches = List<Html>()
  for town: TownId, _ in stage.empire.towns {
    district: Html = "<use href='#district{Int(town)}'/>"
    for spell in story.spells(town) {
      patches.push(
        stage.reel.during(spell.from, spell.until, symbols.painted(district, spell.belief))
      )
    }
  }

  "{patches}"
}

fn draw_dates(empire: Empire, stories: [Story], reel: Reel) -> Html {
  if reel.seconds is none { return draw_date(empire, reel.still_day) }

  var days: List<Day> = [reel.still_day, reel.last]
  for day in reel.first..reel.last by reel.day_count().ceil_div(max_quiet_dates) { days.push(day) }

  // Skipping a day on which something happens would show it under an earlier date.
  days += plot_days(empire)
  for story in stories {
    for letters in story.deliveries.items {
      for letter in letters {
        days.push(letter.day)
        if letter.journey is some(journey) { days.push(journey.leaves) }
      }
    }
  }

  days.sort()
  days.dedup()

  var dates = List<Html>()
  for at, day in days {
    dates.push(reel.during(day, days.get(at + 1), draw_date(empire, day)))
  }

  "{dates}"
}

fn draw_date(empire: Empire, day: Day) -> Html {
  date = svg.text(layout.width, 60.0, 15, empire.calendar.describe(day), svg.faded_ink)
  "<g text-anchor='end'>{svg.text(layout.width, 38.0, 26, "Day {day}")}{date}</g>"
}
