// The characters. Each has a tag with her name and the color of her belief, pinned to where she is.
import markup
import vectors { vec2 }
import /src/character { Character }
import /src/spell { Spell }
import /src/travel { Crossing }
import ./course { Course, Pause }
import ./layout { Point }
import ./reel { Time, midday, position_at }
import ./room { Area, Room }
import ./stage { Stage }
import ./svg
import ./symbols

// A tag finds a new place on up to this many days of a ride, and glides between them.
const max_poses_on_a_road = 8

// Where she is for a time, and the place of her tag.
internal type Pose { pause: Pause, tag: Area }

// Returns each character's poses in order of time. They're the same on every sheet.
internal fn poses(stage: Stage) -> List<List<Pose>> {
  var in_turn = List<(Size, Pause)>()
  for who, character in stage.empire.characters {
    for pause in pauses(stage, character) { in_turn.push((who, pause)) }
  }

  in_turn.sort_by(((_, pause)) => pause.from)
  space = Room.of(stage)
  var found = stage.empire.characters.map(_ => List<Pose>())
  for (who, pause) in in_turn {
    var other_tags = List<Area>()
    for other, earlier in found {
      latest = earlier.last() else continue
      if other != who and pause.from <= latest.pause.until { other_tags.push(latest.tag) }
    }

    tag = space.find(stage.empire.characters[who].name, pause.point, other_tags)
    found[who].push(Pose { pause, tag })
  }

  found
}

fn pauses(stage: Stage, character: Character) -> List<Pause> {
  var found = character.crossings.flat_map(crossing => road_pauses(stage, crossing))
  for crossed in 0..=character.crossings.size {
    // She's still in town at midday on her last day, which is what a still picture shows.
    stay = character.stay(crossed)
    until = if stay.last is some(day) { midday(day) } else { F64(stage.reel.last) + 1.0 }
    from = F64(max(stay.first, stage.reel.first))
    found.push(Pause { from, until, point: stage.places.towns[stay.town] })
  }

  if stage.reel.seconds is none {
    found.retain(pause => pause.from <= midday(stage.reel.still_day) <= pause.until)
  }

  found
}

// Returns where she shelters, and where she is at some of the middays on which she rides.
fn road_pauses(stage: Stage, crossing: Crossing) -> List<Pause> {
  course = Course.of(stage, crossing)
  stops = course.stops()
  var found = take course.halts

  var days: List<Int> = [stage.reel.still_day]
  step = (crossing.arrives - crossing.leaves).ceil_div(max_poses_on_a_road)
  for day in crossing.leaves + 1..crossing.arrives by step { days.push(day) }
  for day in days {
    time = midday(day)
    is_covered = found.any(pause => pause.from <= time <= pause.until)
    if crossing.leaves < day < crossing.arrives and not is_covered {
      found.push(Pause { from: time, until: time, point: position_at(stops, time) })
    }
  }

  found
}

// `all_spells` has what each character believes on the sheet's matter.
internal fn draw(stage: Stage, all_poses: [List<Pose>], all_spells: [List<Spell>]) -> Html {
  scale = stage.places.symbol_scale()
  var pins = List<Html>(), tags = List<Html>()
  for who, character in stage.empire.characters {
    points = track(all_poses[who], pose => pose.pause.point)
    middles = track(all_poses[who], pose => pose.tag.middle)
    pins.push(symbols.pin(stage.reel.joining(points, middles), scale))

    shape = symbols.tag_shape(character.name)
    colors = all_spells[who].map(spell => {
      stage.reel.during(spell.from, spell.until, symbols.painted(shape, spell.belief))
    })

    tag = svg.placed(vec2(0.0, 0.0), scale, symbols.tag(character.name, "{colors}"))
    tags.push(stage.reel.moving(middles, tag))
  }

  "{pins}{tags}"
}

fn track(own_poses: [Pose], part: fn(Pose) -> Point) -> List<(Time, Point)> {
  var stops = List<(Time, Point)>()
  for pose in own_poses {
    stops.push((pose.pause.from, part(pose)))
    if pose.pause.from < pose.pause.until { stops.push((pose.pause.until, part(pose))) }
  }

  stops
}
