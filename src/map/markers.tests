import /src/empire { Empire }
import /src/reader
import /src/worlds { Novel }
import ./layout { Layout }
import ./reel { Reel }

fn still(day: Int) -> Reel {
  Reel { first: day, last: day, still_day: day, seconds: none }
}

test "at each midday, a pin is in her town or on her road, as in that day's still" (seed: u32) {
  empire = reader.read(Novel.draw(seed).file)
  places = Layout.of(empire)
  reel = Reel { first: 1, last: 1000, still_day: 20, seconds: 10 }
  playing = poses(Stage { empire, places, reel })
  tracks = playing.map(own => track(own, pose => pose.pause.point))
  for day in 1..60 {
    for who, own in poses(Stage { empire, places, reel: still(day) }) {
      [pose] = own else panic("a still has one pose for each character")
      point = pose.pause.point
      expect (position_at(tracks[who], midday(day)) - point).length() < 0.001
      match empire.characters[who].place_on(day) {
        :town(town) => expect point == places.towns[town]
        :road(leg) => {
          (behind, ahead) = (places.towns[leg.from] - point, places.towns[leg.to] - point)
          expect behind.cross(ahead).abs() < 0.001 and behind.dot(ahead) < 0.0

          headway = position_at(tracks[who], F64(day + 1)) - position_at(tracks[who], F64(day))
          expect (headway.length() < 0.001) == worlds.is_closed(empire.roads[leg.road], day)
        }
      }
    }
  }
}

// Measures each tag and each town's name as it's drawn.
fn expect_all_clear(empire: Empire, reel: Reel) {
  places = Layout.of(empire)
  scale = places.symbol_scale()
  var boxes = List<(Point, Point)>()
  for at, town in empire.towns {
    half = vec2(svg.text_width(town.name, 13) / 2.0, 7.0).scale(scale)
    middle = places.towns.items[at] + vec2(0.0, 15.0 * scale)
    boxes.push((middle - half, middle + half))
  }

  for who, own in poses(Stage { empire, places, reel }) {
    middle = position_at(track(own, pose => pose.tag.middle), midday(reel.still_day))
    half = vec2(symbols.tag_width(empire.characters[who].name), 15.0).scale(scale / 2.0)
    (low, high) = (middle - half, middle + half)
    expect 0.0 <= low.x and 0.0 <= low.y and high.x <= layout.width and high.y <= layout.height
    for (from, to) in boxes {
      expect high.x < from.x or to.x < low.x or high.y < from.y or to.y < low.y
    }

    boxes.push((low, high))
  }
}

test "no tag covers a town's name or another tag, in a still or where a viewer can't animate" (
  seed: u32,
) {
  empire = reader.read(Novel.draw(seed).file)
  for day in 1..40 { expect_all_clear(empire, still(day)) }
  expect_all_clear(empire, Reel { first: 1, last: 1000, still_day: seed % 30 + 1, seconds: 10 })
}

test "a party of 30 fits on the map, even in a corner" {
  var file = "town Far North Tower, at 0 0\ntown B, at 0 10\ntown C, at 150 100\n"
  file += "road Far North Tower - B, takes 9 days\n"
  for number in 0..30 {
    file += "character Guard {number}, in Far North Tower\n"
    file += "journey Guard {number}, rides Far North Tower - B, on day {number % 2 + 1}\n"
  }

  expect_all_clear(reader.read(file), still(each(1..13)))
}
