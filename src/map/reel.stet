// Turns days into animation. Whatever is drawn through a Reel can also be drawn as a still picture
// of one day, so the two always agree.
import markup
import /src/calendar { Day }
import ./layout { Point }
import ./svg

// The last day stays up for this fraction of each loop.
const closing_pause = 0.1

// A time in days. A whole number is the beginning of that day.
internal type Time = F64

internal fn midday(day: Int) -> Time { F64(day) + 0.5 }

internal data Reel {
  first: Day,
  last: Day,
  still_day: Day,  // What a still picture shows, and so does a viewer that can't animate.
  seconds: Int?,   // The length of a loop, or none for a still picture.
} where first <= still_day <= last

// Shows `content` from one day, and takes it away when `until` begins.
internal fn Reel.during(self, from: Int, until: Int?, content: Html) -> Html {
  is_in_still = from <= @still_day and (until is none or (until is some(day) and @still_day < day))
  seconds = @seconds else return if is_in_still { content } else { "" }

  var frames: List<Keyframe> = [Keyframe { time: 0.0, value: :hidden }]
  frames.push(Keyframe { time: @time(F64(from)), value: :shown })
  if until is some(day) and day <= @last {
    frames.push(Keyframe { time: @time(F64(day)), value: :hidden })
  }

  display: Literal = if is_in_still { "inline" } else { "none" }
  "<g display='{display}'>{animation(frames, seconds)}{content}</g>\n"
}

// Moves `content` at a steady pace, so that it's at each point at that point's time.
internal fn Reel.moving(self, stops: [(Time, Point)], content: Html) -> Html {
  still = svg.pair(position_at(stops, midday(@still_day)))
  motion = @motion(stops, at => :at(stops[at].1))
  "<g transform='translate({still})'>{motion}{content}</g>"
}

// Draws a line between two moving points, which have their stops at the same times.
internal fn Reel.joining(self, one: [(Time, Point)], other: [(Time, Point)]) -> Html {
  time = midday(@still_day)
  still = svg.path([position_at(one, time), position_at(other, time)])
  "<path d='{still}'>{@motion(one, at => :line(one[at].1, other[at].1))}</path>"
}

fn Reel.motion(self, stops: [(Time, Point)], value_at: fn(Size) -> Value) -> Html {
  seconds = @seconds else return ""
  var frames =
    List.filled_by(stops.size, at => Keyframe { time: @time(stops[at].0), value: value_at(at) })
  frames.insert(0, Keyframe { ..frames[0], time: 0.0 })
  frames.push(Keyframe { ..frames[frames.size - 1], time: 1.0 })
  animation(frames, seconds)
}

internal fn position_at(stops: [(Time, Point)], time: Time) -> Point {
  require stops.size > 0

  next = stops.find_where(stop => stop.0 > time) else return stops[stops.size - 1].1
  if next == 0 { return stops[0].1 }
  ((left, from), (arrives, to)) = (stops[next - 1], stops[next])
  from.mix(to, (time - left) / (arrives - left))
}

internal fn Reel.day_count(self) -> Int { @last - @first + 1 }

// The fraction of the loop that has passed at a time.
fn Reel.time(self, time: Time) -> F64 {
  (time - F64(@first)) / F64(@day_count()) * (1.0 - closing_pause)
}

data Keyframe { time: F64, value: Value }
type Value = hidden | shown | at(Point) | line(Point, Point)

// Html refuses any data in an animation's attributes, so this builds the tag itself. Its arguments
// hold only numbers, so nothing from the empire's file can get in unescaped.
fn animation(frames: [Keyframe], seconds: Int) -> Html {
  tag = match frames[0].value {
    :hidden | :shown => "animate attributeName='display' calcMode='discrete'"
    :at(_) => "animateTransform attributeName='transform' type='translate'"
    :line(_, _) => "animate attributeName='d'"
  }

  values = frames.map(frame => match frame.value {
    :hidden => "none"
    :shown => "inline"
    :at(point) => svg.pair(point)
    :line(from, to) => svg.path([from, to])
  })

  times = frames.map(frame => frame.time.to_fixed(6).without_trailing_zeros())
  timing = "keyTimes='{times.join(";")}' dur='{seconds}s' repeatCount='indefinite'"
  markup.any_html("<{tag} values='{values.join(";")}' {timing}/>")
}
