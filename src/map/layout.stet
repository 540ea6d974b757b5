// Where the towns go on the map.
import graph
import random
import vectors { vec2 }
import /src/empire { Empire, TownId }

internal type Point = vectors.Vec2<F64>

internal const width = 940.0
internal const height = 620.0

// Every town is placed by its distance from this many others at most, which keeps the work linear.
const max_landmarks = 100
const rounds = 60
const golden_angle = 2.4

internal data Layout {
  towns: SideTable<TownId, Point>,
  spacing: F64,  // The typical distance from a town to the nearest other.
}

internal fn Layout.of(empire: Empire) -> Layout {
  given = empire.towns.filter_map(town => town.position)
  if given.is_empty() { return fit(laid_flat(by_roads(empire))) }
  fit(given.map(((east, south)) => vec2(F64(east), F64(south))))
}

// How large to draw names and symbols. They shrink with a crowded map, which can then be read by
// zooming in, and grow more slowly on an empty one.
internal fn Layout.symbol_scale(self) -> F64 {
  min(@spacing / 75.0, (@spacing / 100.0).sqrt()).clamp(0.2, 1.5)
}

// Scales the points to fill the map, with room for a coast around them.
fn fit(points: [Point]) -> Layout {
  var low = points[0], high = points[0]
  for point in points { (low, high) = (low.min(point), high.max(point)) }

  spacing = typical_spacing(points)
  size = high - low + vec2(spacing, spacing).scale(1.7)
  scale = min((width - 50.0) / size.x, (height - 30.0) / size.y)
  middle = low.mix(high, 0.5)
  towns = points.map(point => (point - middle).scale(scale) + vec2(width, height).scale(0.5))
  Layout { towns: SideTable { items: towns }, spacing: spacing * scale }
}

fn typical_spacing(points: [Point]) -> F64 {
  gaps = points.filter_map(point => {
    points.map(other => (other - point).length()).filter(gap => gap > 0.0).min_by(gap => gap)
  })

  // A lone town can be drawn at any scale.
  if gaps.is_empty() { 1.0 } else { gaps.sorted_by(gap => gap)[gaps.size / 2] }
}

data Spring { from: Size, to: Size, length: F64 }

// Places the towns so that those further apart by road are further apart on the map. It pulls on
// one spring at a time, ever more gently (stress minimization by stochastic gradient descent).
fn by_roads(empire: Empire) -> List<Point> {
  var springs = springs_between(empire)
  longest = springs.max_by(spring => spring.length)?.length else 1.0
  shortest = springs.min_by(spring => spring.length)?.length else 1.0

  var rng = random.new(1)  // This isn't the empire's seed, so a new seed doesn't move the towns.
  var points = empire.towns.map(_ => vec2(rng.float(), rng.float()).scale(longest))
  for round in 0..=rounds {
    reach = longest * (0.2 * shortest / longest).pow(F64(round) / F64(rounds))
    rng.shuffle(edit springs)
    for spring in springs {
      apart = points[spring.to] - points[spring.from]
      strength = min((reach / spring.length).powi(2), 1.0)
      pull = apart.normalize_or_zero().scale(strength * (apart.length() - spring.length) / 2.0)
      points[spring.from] += pull
      points[spring.to] -= pull
    }
  }

  // Towns can still coincide, since only landmarks have springs to all the others. They're kept
  // half a short road apart, unless that's too little to see or too much to fit.
  room = longest / F64(points.size).sqrt()
  spread_out(points, (shortest / 2.0).clamp(0.1 * room, 0.3 * room))
}

// Moves each point along a spiral until it's at least `gap` from all those before it.
fn spread_out(points: [Point], gap: F64) -> List<Point> {
  var placed = List<Point>(), crowd = Crowd { gap }
  for home in points {
    var point = home, steps = 0.0
    while not crowd.try_add(point) {
      steps += 1.0
      angle = steps * golden_angle
      point = home + vec2(angle.cos(), angle.sin()).scale(steps * gap / 4.0)
    }

    placed.push(point)
  }

  placed
}

// Points that are at least `gap` apart, filed by squares of that size.
type Crowd { gap: F64, squares: Map<(Int, Int), List<Point>> = Map() }

fn Crowd.try_add(edit self, point: Point) -> Bool {
  (column, row) = (@square(point.x), @square(point.y))
  for x in column - 1..=column + 1 {
    for y in row - 1..=row + 1 {
      others = @squares.get((x, y)) else continue
      if others.any(other => (other - point).length() < @gap) { return false }
    }
  }

  @squares.get_or_insert((column, row), []).push(point)
  true
}

fn Crowd.square(self, coordinate: F64) -> Int {
  (coordinate / @gap).floor().to_int() else panic("a position is finite")
}

fn springs_between(empire: Empire) -> List<Spring> {
  count = empire.towns.size
  ends = empire.roads.map(road => (Int(road.ends.0), Int(road.ends.1)))
  network = graph.Network.undirected(count, ends) else panic("roads end at towns")

  // The square root keeps one long voyage from shrinking the rest of the map to a dot.
  costs = empire.roads.map(road => u32((road.days * 10_000).isqrt()))
  var springs = List.filled_by(ends.size, at => Spring {
    from: ends[at].0,
    to: ends[at].1,
    length: F64(costs[at]),
  })

  var unconnected = List<(Size, Size)>()
  for from in 0..count by count.ceil_div(max_landmarks) {
    paths = network.shortest_paths([from], costs)
    for to in 0..count {
      match paths.cost(to) {
        some(0) => {}
        some(cost) => springs.push(Spring { from, to, length: F64(cost) })
        none => unconnected.push((from, to))
      }
    }
  }

  across = springs.max_by(spring => spring.length)?.length else 100.0
  springs + unconnected.map(((from, to)) => Spring { from, to, length: across })
}

// Turns the points so that their longest direction runs across the map.
fn laid_flat(points: [Point]) -> List<Point> {
  middle = center(points)
  offsets = points.map(point => point - middle)
  stretch = offsets.sum(offset => offset.x * offset.x - offset.y * offset.y)
  angle = (2.0 * offsets.sum(offset => offset.x * offset.y)).atan2(stretch) / 2.0
  offsets.map(offset => offset.rotate(vec2(angle.cos(), -angle.sin())))
}

internal fn center(points: [Point]) -> Point {
  vec2(points.sum(point => point.x), points.sum(point => point.y)).scale(1.0 / F64(points.size))
}
