// Turns days into animation. Whatever is drawn through a Reel can also be drawn as a still picture
// of one day, so the two always agree.
import markup
import /src/calendar { Day }
import ./layout { Point }
import ./svg

// The last day stays up for this fraction of each loop.
const closing_pause = 0.1

internal data Reel {
  first: Day,
  last: Day,
  still_day: Day,  // What a still picture shows, and so does a viewer that can't animate.
  seconds: Int?,   // The length of a loop, or none for a still picture.
} where first <= still_day <= last

// Shows `content` from one day, and takes it away when `until` begins.
internal fn Reel.during(self, from: Int, until: Int?, content: Html) -> Html {
  is_in_still = from <= @still_day and (until is none or (until is some(day) and @still_day < day))
  seconds = @seconds else return if is_in_still { content } else { "" }

  var frames: List<Keyframe> = [Keyframe { time: 0.0, value: :hidden }]
  frames.push(Keyframe { time: @time(from), value: :shown })
  if until is some(day) and day <= @last {
    frames.push(Keyframe { time: @time(day), value: :hidden })
  }

  display: Literal = if is_in_still { "inline" } else { "none" }
  "<g display='{display}'>{animation(frames, seconds)}{content}</g>\n"
}

// Moves `content` at a steady pace, so that it's at each point when that point's day begins.
internal fn Reel.moving(self, stops: [(Int, Point)], content: Html) -> Html {
  require stops.size >= 2

  midday = svg.pair(position_at_midday(stops, @still_day))
  seconds = @seconds else return "<g transform='translate({midday})'>{content}</g>"

  var frames = stops.map(((day, point)) => Keyframe { time: @time(day), value: :at(point) })
  frames.insert(0, Keyframe { ..frames[0], time: 0.0 })
  frames.push(Keyframe { ..frames[frames.size - 1], time: 1.0 })
  "<g transform='translate({midday})'>{animation(frames, seconds)}{content}</g>"
}

fn position_at_midday(stops: [(Int, Point)], day: Day) -> Point {
  next = stops.find_where(stop => stop.0 > day) else return stops[stops.size - 1].1
  if next == 0 { return stops[0].1 }
  ((left, from), (arrives, to)) = (stops[next - 1], stops[next])
  from.mix(to, (F64(day - left) + 0.5) / F64(arrives - left))
}

internal fn Reel.day_count(self) -> Int { @last - @first + 1 }

// The fraction of the loop that has passed when a day begins.
fn Reel.time(self, day: Int) -> F64 {
  F64(day - @first) / F64(@day_count()) * (1.0 - closing_pause)
}

data Keyframe { time: F64, value: Value }
type Value = hidden | shown | at(Point)

// Html refuses any data in an animation's attributes, so this builds the tag itself. Its arguments
// hold only numbers, so nothing from the empire's file can get in unescaped.
fn animation(frames: [Keyframe], seconds: Int) -> Html {
  tag = if frames[0].value is :at(_) {
    "animateTransform attributeName='transform' type='translate'"
  } else {
    "animate attributeName='display' calcMode='discrete'"
  }

  values = frames.map(frame => match frame.value {
    :hidden => "none"
    :shown => "inline"
    :at(point) => svg.pair(point)
  })

  times = frames.map(frame => frame.time.to_fixed(6).without_trailing_zeros())
  timing = "keyTimes='{times.join(";")}' dur='{seconds}s' repeatCount='indefinite'"
  markup.any_html("<{tag} values='{values.join(";")}' {timing}/>")
}
