// The parts of the map that never change. They're defined once, and each matter's sheet uses them.
import markup
import unicode
import vectors { vec2 }
import /src/empire { Empire, Province, Road, TownId }
import ./land
import ./layout { Layout, Point }
import ./svg
import ./symbols

// Defines `ground`, which lies under the colors, and `lines` and `names`, which lie over them. The
// colors fill the shapes `district0`, `district1` and so on, clipped to `land`.
internal fn definitions(empire: Empire, places: Layout) -> Html {
  shores = land.coasts(empire, places)
  coast = shores.map(outline => "{svg.path(outline)}z").join("")
  (districts, borders) = districts_and_borders(empire, places)
  roads = empire.roads.map(road => draw_road(road, places))
  in_the_way = obstacles(empire, places, shores + borders.provincial)
  provinces = empire.provinces().filter_map(province => name_province(places, province, in_the_way))
  var towns = List<Html>()
  for id: TownId, town in empire.towns {
    towns.push(svg.placed(places.towns[id], places.symbol_scale(), symbols.town_name(town.name)))
  }

  """
    {symbols.hatching}
    <path id='coast' d='{coast}' stroke-linejoin='round'/>
    <clipPath id='land'><use href='#coast'/></clipPath>
    <clipPath id='frame'>{svg.rectangle(0.0, 0.0, layout.width, layout.height)}</clipPath>
    {districts}
    <g id='ground'>
    <g fill='#b4cfd2'>{svg.rectangle(0.0, 0.0, layout.width, layout.height)}</g>
    <use href='#coast' stroke='#bed7d7' stroke-width='34'/>
    <use href='#coast' stroke='#cde1dd' stroke-width='14'/>
    <use href='#coast' fill='{symbols.unheard_color}'/>
    </g>
    <g id='lines'><g fill='none' stroke='{svg.ink}' stroke-linecap='round' stroke-linejoin='round'>
    <g clip-path='url(#land)'>{draw_borders(borders, places)}</g>
    <use href='#coast' stroke-width='1.3'/>{roads}
    </g>{provinces}</g>
    <g id='names'>{towns}</g>
    """
}

data Borders { inner: List<List<Point>> = [], provincial: List<List<Point>> = [] }

fn districts_and_borders(empire: Empire, places: Layout) -> (List<Html>, Borders) {
  var districts = List<Html>(), borders = Borders {}
  for id: TownId, town in empire.towns {
    sides = land.district(places, id)
    outline = svg.path(sides.flat_map(side => side.points))
    districts.push("<path id='district{Int(id)}' d='{outline}z'/>\n")
    for side in sides {
      neighbor = side.neighbor else continue
      if neighbor < id { continue }
      edit lines = if neighbor.province == town.province {
        borders.inner
      } else {
        borders.provincial
      }

      lines.push(side.points)
    }
  }

  (districts, borders)
}

fn draw_borders(borders: Borders, places: Layout) -> Html {
  width = svg.number(4.0 * places.symbol_scale())
  provincial = borders.provincial.map(line => svg.path(line)).join("")
  """
    <path d='{borders.inner.map(line => svg.path(line)).join("")}' stroke-width='.6' opacity='.22'/>
    <path d='{provincial}' stroke='#fffaf0' stroke-width='{width}' opacity='.7'/>
    <path d='{provincial}' stroke-width='.9' stroke-dasharray='5 3 1 3' opacity='.6'/>
    """
}

fn draw_road(road: Road, places: Layout) -> Html {
  line = svg.path([places.towns[road.ends.0], places.towns[road.ends.1]])
  width = svg.number(1.8 * places.symbol_scale())
  if road.is_by_sea {
    "<path d='{line}' stroke-width='{width}' stroke='#3f6f80' stroke-dasharray='1 6'/>\n"
  } else {
    "<path d='{line}' stroke-width='{width}' stroke='#6b4f2f'/>\n"
  }
}

// A line that a province's name should keep clear of.
data Obstacle { from: Point, to: Point, radius: F64 = 0.0 }

fn Obstacle.distance(self, point: Point) -> F64 {
  land.distance_to_segment(point, @from, @to) - @radius
}

fn obstacles(empire: Empire, places: Layout, lines: [List<Point>]) -> List<Obstacle> {
  scale = places.symbol_scale()
  (left, right) = (vec2(-20.0, 10.0).scale(scale), vec2(20.0, 10.0).scale(scale))
  names = places.towns.items.map(town => {
    Obstacle { from: town + left, to: town + right, radius: 14.0 * scale }
  })

  roads = empire.roads.map(road => {
    Obstacle { from: places.towns[road.ends.0], to: places.towns[road.ends.1] }
  })

  names + roads + lines.flat_map(line => line.map(point => Obstacle { from: point, to: point }))
}

// A province's name is in spaced capitals, which are about this many times as wide as usual text.
const spaced_capitals = 1.5

// Writes a province's name on clear ground near one of its towns, and near its middle if it can.
fn name_province(places: Layout, province: Province, in_the_way: [Obstacle]) -> Html? {
  name = unicode.upper(try province.name)
  scale = places.symbol_scale()
  half_width = spaced_capitals * svg.text_width(name, 11) * scale / 2.0
  towns = province.towns.map(town => places.towns[town])
  middle = layout.center(towns)
  var spots = List<(Point, F64)>()
  for town in towns {
    nearby = in_the_way.filter(obstacle => obstacle.distance(town) < places.spacing + half_width)
    for across in -4..=4 {
      for down in -5..=5 {
        spot = town + vec2(F64(across), F64(down)).scale(0.09 * places.spacing)
        room = min(clearance(nearby, spot, half_width), 12.0 * scale)
        spots.push((spot, room - 0.02 * (spot - middle).length()))
      }
    }
  }

  (best, _) = spots.max_by(((_, score)) => score) else panic("a province has a town")
  words = svg.text(0.0, 4.0, 11, name)
  svg.placed(best, scale, "<g text-anchor='middle' letter-spacing='1.5' opacity='.7'>{words}</g>")
}

fn clearance(nearby: [Obstacle], spot: Point, half_width: F64) -> F64 {
  var room = F64.infinity()
  for part in -4..=4 {
    point = spot + vec2(half_width * F64(part) / 4.0, 0.0)
    for obstacle in nearby { room = min(room, obstacle.distance(point)) }
  }

  room
}
