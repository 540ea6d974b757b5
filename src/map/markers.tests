import /src/reader
import /src/worlds { Novel }

fn still(day: Int) -> Reel {
  Reel { first: day, last: day, still_day: day, seconds: none }
}

test "at each midday, a pin is in her town or on her road, as in that day's still" (seed: u32) {
  empire = reader.read(Novel.draw(seed).file)
  places = Layout.of(empire)
  playing = poses(empire, places, Reel { first: 1, last: 1000, still_day: 20, seconds: 10 })
  tracks = playing.map(own => track(own, pose => pose.pause.point))
  for day in 1..60 {
    for who, own in poses(empire, places, still(day)) {
      [pose] = own else panic("a still has one pose for each character")
      point = pose.pause.point
      expect (position_at(tracks[who], midday(day)) - point).length() < 0.001
      match empire.characters[who].place_on(day) {
        :town(town) => expect point == places.towns[town]
        :road(leg) => {
          (behind, ahead) = (places.towns[leg.from] - point, places.towns[leg.to] - point)
          expect behind.cross(ahead).abs() < 0.001 and behind.dot(ahead) < 0.0

          headway = position_at(tracks[who], F64(day + 1)) - position_at(tracks[who], F64(day))
          expect (headway.length() < 0.001) == worlds.is_closed(empire.roads[leg.road], day)
        }
      }
    }
  }
}
