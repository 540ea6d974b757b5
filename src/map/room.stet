// Finds room on the map for a character's tag.
import vectors { vec2 }
import /src/empire { TownId }
import ./layout { Point }
import ./stage { Stage }
import ./svg
import ./symbols

// How far a tag may be from its character, and how near to anything else, before scaling.
const reach = 200.0
const gap = 2.0

internal data Area { middle: Point, size: Point }

fn Area.overlaps(self, other: Area) -> Bool {
  (apart, limit) = ((@middle - other.middle).abs(), (@size + other.size).scale(0.5))
  apart.x < limit.x and apart.y < limit.y
}

fn Area.moved_into_frame(self) -> Area {
  half = @size.scale(0.5)
  Area { ..self, middle: @middle.min(vec2(layout.width, layout.height) - half).max(half) }
}

internal type Room {
  scale: F64,
  towns: List<Area>,     // Their names, and their symbols with the marks beside them.
  offsets: List<Point>,  // Where a tag can go, best first.
}

internal fn Room.of(stage: Stage) -> Room {
  scale = stage.places.symbol_scale()
  var towns = List<Area>()
  for id: TownId, town in stage.empire.towns {
    // A name in capitals is wider than the estimate.
    name = vec2(1.4 * svg.text_width(town.name, symbols.town_letters) + gap, 16.0)
    for (down, size) in [(symbols.town_baseline - 4.0, name), (-3.0, vec2(42.0, 23.0))] {
      middle = stage.places.towns[id] + vec2(0.0, down * scale)
      towns.push(Area { middle, size: size.scale(scale) })
    }
  }

  above = vec2(0.0, -24.0)
  var steps = List<Point>()
  for row in -12..=12 {
    for column in -20..=20 { steps.push(vec2(10.0 * F64(column), 18.0 * F64(row))) }
  }

  steps.retain(step => (above + step).length() <= reach)
  steps.sort_by(step => step.length())
  Room { scale, towns, offsets: steps.map(step => (above + step).scale(scale)) }
}

// Returns the nearest place that's clear of the towns and the other tags. In a throng it settles
// for one that's clear of the towns, and on a map that's full, for the nearest of all.
internal fn Room.find(self, name: Str, point: Point, other_tags: [Area]) -> Area {
  size = vec2(symbols.tag_width(name) + gap, symbols.tag_height + gap).scale(@scale)
  around = Area { middle: point, size: (size + vec2(reach, reach).scale(@scale)).scale(2.0) }
  towns = @towns.filter(area => area.overlaps(around))
  tags = other_tags.filter(area => area.overlaps(around))
  @nearest(size, point, tags + towns)
    else @nearest(size, point, towns)
    else Area { middle: point + @offsets[0], size }.moved_into_frame()
}

fn Room.nearest(self, size: Point, point: Point, in_the_way: [Area]) -> Area? {
  for offset in @offsets {
    area = Area { middle: point + offset, size }.moved_into_frame()
    if not in_the_way.any(other => other.overlaps(area)) { return area }
  }

  none
}
