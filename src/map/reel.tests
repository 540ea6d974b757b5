import vectors { vec2 }

// Each of these nine days takes a tenth of the loop.
const playing = Reel { first: 11, last: 19, still_day: 14, seconds: 20 }
const stopped = Reel { ..playing, seconds: none }

expect playing.during(12, 15, "x")
  .text()
  .contains("'none;inline;none' keyTimes='0;0.1;0.4' dur='20s'")

expect playing.during(19, 20, "x").text().contains("'none;inline' keyTimes='0;0.8'")
expect playing.during(12, 14, "x").text().starts_with("<g display='none'>")
expect stopped.during(14, 15, "x").text() == "x"
expect stopped.during(12, 14, "x").text() == ""
expect stopped.during(15, none, "x").text() == ""

test "a moving symbol waits at both ends, and a still picture catches it at midday" {
  stops = [(13.0, vec2(0.0, 0.0)), (15.0, vec2(40.0, 8.0))]
  expect playing.moving(stops, "x").text().contains("'0,0;0,0;40,8;40,8' keyTimes='0;0.2;0.4;1'")
  expect stopped.moving(stops, "x").text() == "<g transform='translate(30,6)'>x</g>"
}
