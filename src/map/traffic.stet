// What happens on the roads: letters on their way, and closures.
import markup
import vectors { vec2 }
import /src/letter { Letter }
import /src/story { Story }
import /src/travel { Ride, halts }
import ./course { Course }
import ./stage { Stage }
import ./symbols

internal fn draw_couriers(stage: Stage, story: Story) -> Html {
  var bags = Map<Ride, List<Letter>>()
  for letters in story.deliveries.items {
    for letter in letters {
      if letter.ride is some(ride) { bags.get_or_insert(ride, []).push(letter) }
    }
  }

  couriers = bags.map((ride, bag) => {
    stops = Course.of(stage, ride.crossing).stops()
    moving = stage.reel.moving(stops, draw_bag(stage, story, ride, bag))
    stage.reel.during(ride.crossing.leaves, ride.crossing.arrives, moving)
  })

  "{couriers}"
}

fn draw_bag(stage: Stage, story: Story, ride: Ride, bag: [Letter]) -> Html {
  var envelopes = List<Html>()
  for at, letter in bag {
    offset = vec2(5.0, -5.0).scale(F64(at) * stage.places.symbol_scale())
    envelopes.push(stage.place(offset, symbols.envelope(letter.decree, letter.is_garbled())))
  }

  contents = bag.map(letter => story.name(letter.decree)).join(", ")
  "<title>{stage.empire.couriers[ride.courier].name}: {contents}</title>{envelopes}"
}

internal fn draw_closures(stage: Stage) -> Html {
  reel = stage.reel
  var barriers = List<Html>()
  for road in stage.empire.roads {
    (from, to) = (stage.places.towns[road.ends.0], stage.places.towns[road.ends.1])
    line = symbols.closed_road(from, to, stage.places.symbol_scale())
    for halt in halts(road, reel.first, reel.last) {
      reason = stage.place(from.mix(to, 0.5), symbols.label(halt.reason, -12.0, 12, symbols.alarm))
      until = if halt.last < reel.last { halt.last + 1 } else { none }
      barriers.push(reel.during(halt.first, until, "{line}<g font-style='italic'>{reason}</g>"))
    }
  }

  "{barriers}"
}
