// The moments that are worth pointing out. Each gets a mark on the map and a headline below it.
import markup
import vectors { vec2 }
import /src/calendar { Day }
import /src/empire { Empire, Rank, TownId }
import /src/story { Story }
import ./fitting
import ./layout
import ./stage { Stage }
import ./svg
import ./symbols

const headline_count = 3
const line_height = 21.0
internal const headlines_height = line_height * F64(headline_count)

internal data Event { day: Day, town: TownId, decree: Rank, kind: Kind }

internal type Kind = issued | garbled(text: Text) | heard_last | old_news(newer: Rank)

// Returns the story's events in order of day.
internal fn find(empire: Empire, story: Story) -> List<Event> {
  var found = Set<Event>()
  for rank, decree in story.matter.decrees {
    _ = found.add(Event { day: decree.day, town: decree.origin, decree: rank, kind: :issued })
    (towns, day) = story.reach(rank).last_to_hear()
    if day == decree.day { continue }
    found.extend(towns.map(town => Event { day, town, decree: rank, kind: :heard_last }))
  }

  for town: TownId, _ in empire.towns {
    for arrival in story.arrivals(town) {
      decree = arrival.letter.decree
      for garble in arrival.letter.garbles {
        garbled = garble else continue
        _ = found.add(Event {
          day: garbled.made.day,
          town: garbled.made.town,
          decree,
          kind: :garbled(garbled.text),
        })
      }

      newer = arrival.overtaken_by else continue
      _ = found.add(Event { day: arrival.letter.day, town, decree, kind: :old_news(newer) })
    }
  }

  found.keys().sorted_by(event => event.day)
}

fn headline(empire: Empire, story: Story, event: Event) -> Text {
  (town, name) = (event.town.name, story.name(event.decree))
  match event.kind {
    :issued => "{town} issues {story.title(event.decree)}."
    :garbled(text) => "A copyist at {town} garbles {name}: “{text}”"
    :heard_last => "{town} is the last to hear of {name}."
    :old_news(newer) => "Old news at {town}: {name} arrives after {story.name(newer)}."
  }
}

// Shows the latest few headlines, with the newest on top.
internal fn draw_headlines(stage: Stage, story: Story, events: [Event]) -> Html {
  var pages = List<Html>()
  for at, event in events {
    until = events.get(at + 1)?.day
    if until == event.day { continue }

    var lines = List<Html>()
    for row, shown in events[..at + 1].last_items(headline_count).reversed() {
      y = line_height * F64(row + 1)
      ink: Str = if shown.day < event.day {
        svg.faded_ink
      } else if shown.kind is :old_news(_) {
        symbols.alarm
      } else {
        svg.ink
      }

      words = "Day {shown.day} · {headline(stage.empire, story, shown)}"
      lines.push(svg.text(0.0, y, 15, fitting.shortened(words, 15, layout.width), ink))
    }

    pages.push(stage.reel.during(event.day, until, "{lines}"))
  }

  "{pages}"
}

internal fn draw_marks(stage: Stage, story: Story, events: [Event]) -> Html {
  // A mark stays up for about a second. It leaves an hourglass behind if it's for old news.
  days_shown = (story.last_day() - story.first_day()) / 30 + 1
  var marks = List<Html>(), has_hourglass = Set<TownId>()
  for event in events {
    point = stage.places.towns[event.town]
    mark: Html = match event.kind {
      :issued => symbols.ring(svg.ink)
      :garbled(_) => svg.placed(vec2(-15.0, -8.0), 1.1, symbols.blot())
      :heard_last => symbols.ring(svg.paper)
      :old_news(_) =>
        "{symbols.ring(symbols.alarm)}{symbols.label("old news", -33.0, 14, symbols.alarm)}"
    }

    marks.push(stage.reel.during(event.day, event.day + days_shown, stage.place(point, mark)))
    if event.kind is :old_news(_) and has_hourglass.add(event.town) {
      hourglass = svg.placed(vec2(15.0, -7.0), 1.0, symbols.hourglass())
      marks.push(stage.reel.during(event.day, none, stage.place(point, hourglass)))
    }
  }

  "{marks}"
}
