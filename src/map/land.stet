// Invents the land: a coast around the towns and roads, and a district for each town.
import shading
import vectors { vec2 }
import /src/empire { Empire, TownId }
import ./layout { Layout, Point }

// The coast is traced on a grid, whose nodes are this far apart.
const grid_step = 4.0

type Node = (Int, Int)

const headings: List<Node> = [(1, 0), (0, 1), (-1, 0), (0, -1)]

// Returns the outline of each island and each lake.
internal fn coasts(empire: Empire, places: Layout) -> List<List<Point>> {
  heights = survey(empire, places)
  var outlines = List<List<Point>>(), traced = Set<(Node, Node)>()
  for node, height in heights {
    if height <= 0.0 { continue }
    for heading in headings {
      if heights[step(node, heading)] > 0.0 or traced.has((node, heading)) { continue }
      outlines.push(trace_shore(heights, node, heading, edit traced))
    }
  }

  // A lake or an island of only a node or two would look like a speck of dirt.
  outlines.filter(outline => outline.size > 8)
}

// Returns each node's height above the sea. The outermost nodes are all under water, so every shore
// closes on itself inside the grid.
fn survey(empire: Empire, places: Layout) -> Map<Node, F64> {
  var ridges = places.towns.items.map(point => (point, point))
  for road in empire.roads {
    if not road.is_by_sea {
      ridges.push((places.towns[road.ends.0], places.towns[road.ends.1]))
    }
  }

  reach = max(0.66 * places.spacing, 4.0 * grid_step)
  var heights = Map<Node, F64>()
  for row in 0..=node_count(layout.height) {
    for column in 0..=node_count(layout.width) {
      point = position((column, row))
      var nearest = F64.infinity()
      for (from, to) in ridges { nearest = min(nearest, distance_to_segment(point, from, to)) }
      to_edge = min(min(point.x, layout.width - point.x), min(point.y, layout.height - point.y))
      inland = reach * (1.0 + 0.6 * ripple(point.scale(1.1 / reach))) - nearest
      heights[(column, row)] = min(inland, to_edge - grid_step)
    }
  }

  heights
}

fn node_count(length: F64) -> Int {
  (length / grid_step).ceil().to_int() else panic("the map is small")
}

fn position(node: Node) -> Point { vec2(F64(node.0), F64(node.1)).scale(grid_step) }

fn step(node: Node, heading: Node) -> Node { (node.0 + heading.0, node.1 + heading.1) }

// Walks sideways along the land's last nodes, facing the water, until it's back at the start.
fn trace_shore(
  heights: Map<Node, F64>,
  start: Node,
  facing: Node,
  edit traced: Set<(Node, Node)>,
) -> List<Point> {
  var outline = List<Point>(), node = start, seaward = facing
  while traced.add((node, seaward)) {
    wet = step(node, seaward)
    outline.push(position(node).mix(position(wet), heights[node] / (heights[node] - heights[wet])))

    along = (-seaward.1, seaward.0)
    if heights[step(node, along)] <= 0.0 {
      seaward = along
    } else if heights[step(wet, along)] <= 0.0 {
      node = step(node, along)
    } else {
      (node, seaward) = (step(wet, along), (-along.0, -along.1))
    }
  }

  outline
}

internal fn distance_to_segment(point: Point, from: Point, to: Point) -> F64 {
  if from == to { return (point - from).length() }
  fraction = (point - from).dot(to - from) / (to - from).length_squared()
  (point - from.mix(to, fraction.clamp(0.0, 1.0))).length()
}

// Noise from -1 to 1, with bumps about 1 apart and finer ones on top of those.
fn ripple(point: Point) -> F64 {
  [(1.0, 0.55), (2.3, 0.3), (5.9, 0.15)].sum(((frequency, weight)) => {
    weight * (2.0 * F64(shading.noise(point.scale(frequency).to_f32())) - 1.0)
  })
}

// One side of a district. It has no neighbor if it's the edge of the map.
internal data Border { neighbor: TownId?, points: List<Point> }

// `neighbor` is across the side that runs from this corner to the next.
data Corner { point: Point, neighbor: TownId? = none }

// Returns the sides of the area that's nearest to a town (its Voronoi cell), made to wander a bit.
internal fn district(places: Layout, town: TownId) -> List<Border> {
  home = places.towns[town]
  var corners = [(0.0, 0.0), (1.0, 0.0), (1.0, 1.0), (0.0, 1.0)].map(((x, y)) => {
    Corner { point: vec2(x * layout.width, y * layout.height) }
  })

  for other, rival in places.towns.items {
    if other != Int(town) { corners = nearer_part(corners, home, rival, TownId(other)) }
  }

  List.filled_by(corners.size, at => {
    (from, to) = (corners[at].point, corners[(at + 1) % corners.size].point)
    neighbor = corners[at].neighbor else return Border { neighbor: none, points: [from, to] }
    Border { neighbor, points: wandering(from, to, home, places.spacing) }
  })
}

fn nearer_part(corners: [Corner], home: Point, rival: Point, neighbor: TownId) -> List<Corner> {
  middle = home.mix(rival, 0.5)
  var kept = List<Corner>()
  for at, corner in corners {
    next = corners[(at + 1) % corners.size].point
    beyond = (corner.point - middle).dot(rival - home)
    next_beyond = (next - middle).dot(rival - home)
    if beyond <= 0.0 { kept.push(corner) }
    if (beyond <= 0.0) != (next_beyond <= 0.0) {
      point = corner.point.mix(next, beyond / (beyond - next_beyond))
      kept.push(Corner { point, neighbor: if beyond <= 0.0 { neighbor } else { corner.neighbor } })
    }
  }

  kept
}

// A border is equally far from both its towns, so both move it in the same way and no gap opens.
fn wandering(from: Point, to: Point, home: Point, spacing: F64) -> List<Point> {
  pieces = node_count((to - from).length() / 2.0) + 1
  List.filled_by(pieces + 1, at => {
    point = from.mix(to, F64(at) / F64(pieces))
    sample = point.scale(2.2 / spacing)
    drift = vec2(ripple(sample + vec2(17.0, 3.0)), ripple(sample + vec2(5.0, 41.0)))
    point + drift.scale(0.25 * min((point - home).length(), 0.7 * spacing))
  })
}
