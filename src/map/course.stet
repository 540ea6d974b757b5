// How a courier or a character moves along one road of the map.
import /src/travel { Crossing }
import ./layout { Point }
import ./reel { Time }
import ./stage { Stage }

// A rider is at `point` from one time until another, including both.
internal data Pause { from: Time, until: Time, point: Point }

// A rider keeps a steady pace from `start` to `end`, apart from the halts where she shelters.
internal data Course { start: (Time, Point), halts: List<Pause>, end: (Time, Point) }

internal fn Course.of(stage: Stage, crossing: Crossing) -> Course {
  Crossing { leg, leaves, arrives } = crossing
  (from, to) = (stage.places.towns[leg.from], stage.places.towns[leg.to])
  closed = travel.halts(stage.empire.roads[leg.road], leaves, arrives - 1)
  riding_days = arrives - leaves - closed.sum(halt => halt.length())

  var halts = List<Pause>(), days_lost = 0
  for halt in closed {
    point = from.mix(to, F64(halt.first - leaves - days_lost) / F64(riding_days))
    halts.push(Pause { from: F64(halt.first), until: F64(halt.last + 1), point })
    days_lost += halt.length()
  }

  // The end can differ from `to` by a rounding error, which could show in a digit of the map.
  Course { start: (F64(leaves), from), halts, end: (F64(arrives), from.mix(to, 1.0)) }
}

// Returns where the rider is whenever she starts or stops moving.
internal fn Course.stops(self) -> List<(Time, Point)> {
  var stops: List<(Time, Point)> = [@start]
  for halt in @halts { stops += [(halt.from, halt.point), (halt.until, halt.point)] }
  stops.push(@end)
  stops
}
