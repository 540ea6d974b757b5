// Puts the picture together: a sheet for each matter, one below the other.
import markup
import vectors { vec2 }
import /src/calendar { Day }
import /src/empire { Empire }
import /src/story { Story }
import ./layout { Layout }
import ./markers
import ./reel { Reel }
import ./scenery
import ./sheet
import ./stage { Stage }
import ./svg

// A longer story's date skips quiet days, since they'd go by too fast to read.
const max_quiet_dates = 1000

pub type Timing = animated(seconds: Int?) | still(Day)

pub fn draw(empire: Empire, timing: Timing) -> Text {
  places = Layout.of(empire)
  stories = empire.matters.map(matter => Story.of(empire, matter))
  stage = Stage { empire, places, reel: reel_for(empire, stories, timing) }
  dates = draw_dates(empire, stories, stage.reel)
  poses = markers.poses(stage)

  // An empire with no decrees still gets a sheet, which has no story.
  var subjects = List<Story?>()
  for story in take stories { subjects.push(story) }
  if subjects.is_empty() { subjects.push(none) }

  var sheets = List<Html>(), page_height = 0.0
  for story in take subjects {
    (drawing, height) = sheet.draw(stage, poses, story)
    sheets.push(svg.placed(vec2(sheet.margin, page_height), 1.0, drawing))
    page_height += height
  }

  // A browser fits a picture that has no size into its window, and scrolls one that has.
  size = if sheets.size > 1 { (svg.number(sheet.width), svg.number(page_height)) } else { none }
  picture: Html = """
    <svg xmlns='http://www.w3.org/2000/svg' viewBox='0 0 {sheet.width} {svg.number(page_height)}'
    width='{size?.0}' height='{size?.1}' font-family='Georgia, Liberation Serif, serif'>
    <title>{empire.name}</title>
    <defs>{scenery.definitions(empire, places)}<g id='date'>{dates}</g></defs>
    <g fill='{svg.paper}'>{svg.rectangle(0.0, 0.0, sheet.width, page_height)}</g>
    {sheets}</svg>
    """
  picture.xml() + "\n"
}

// All the sheets share one reel, so that they always show the same day.
fn reel_for(empire: Empire, stories: [Story], timing: Timing) -> Reel {
  match timing {
    :still(day) => Reel { first: day, last: day, still_day: day, seconds: none }
    :animated(seconds) => {
      var days = plot_days(empire)
      for story in stories { days += [story.first_day(), story.last_day()] }
      first = days.min() else 1
      last = days.max() else first
      usual = ((last - first) / 3).clamp(10, 90)  // Three days a second is easy to follow.
      Reel { first, last, still_day: (first + last) / 2, seconds: seconds else usual }
    }
  }
}

// Returns the days on which a character leaves or arrives, or a scene is set.
fn plot_days(empire: Empire) -> List<Day> {
  var days: List<Day> = empire.scenes.map(scene => scene.day)
  for character in empire.characters {
    for crossing in character.crossings { days += [crossing.leaves, crossing.arrives] }
  }

  days
}

fn draw_dates(empire: Empire, stories: [Story], reel: Reel) -> Html {
  if reel.seconds is none { return draw_date(empire, reel.still_day) }

  var days: List<Day> = [reel.still_day, reel.last]
  for day in reel.first..reel.last by reel.day_count().ceil_div(max_quiet_dates) { days.push(day) }

  // Skipping a day on which something happens would show it under an earlier date.
  days += plot_days(empire)
  for story in stories {
    for letters in story.deliveries.items {
      for letter in letters {
        days.push(letter.day)
        if letter.ride is some(ride) { days.push(ride.crossing.leaves) }
      }
    }
  }

  days.sort()
  days.dedup()

  var dates = List<Html>()
  for at, day in days {
    dates.push(reel.during(day, days.get(at + 1), draw_date(empire, day)))
  }

  "{dates}"
}

fn draw_date(empire: Empire, day: Day) -> Html {
  date = svg.text(layout.width, 60.0, 15, empire.calendar.describe(day), svg.faded_ink)
  "<g text-anchor='end'>{svg.text(layout.width, 38.0, 26, "Day {day}")}{date}</g>"
}
