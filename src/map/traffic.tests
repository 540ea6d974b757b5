import /src/calendar { Day }
import /src/empire { CourierId }
import /src/reader
import /src/worlds
import ./layout { Layout }
import ./reel { Reel }

fn with_valley_on(day: Day, look: fn(Stage, Story)) {
  empire = reader.read(worlds.valley) catch _ { panic("the valley is well formed") }
  places = Layout.of(empire)
  reel = Reel { first: day, last: day, still_day: day, seconds: none }
  look(Stage { empire, places, reel }, Story.of(empire, empire.matters[0]))
}

test "a courier who is snowed in stays where the snow caught him" {
  with_valley_on(1, (stage, _) => {
    mule = travel.next_ride(stage.empire, CourierId(2), 0, 1) else panic("it leaves on day 1")
    (aurel, peak) = (stage.places.towns.items[0], stage.places.towns.items[4])
    expected = [(1, 0.0), (2, 1.0), (21, 1.0), (23, 3.0)]
    expect Course.of(stage, mule.crossing).stops()
      == expected.map(((day, part)) => (F64(day), aurel.mix(peak, part / 3.0)))
  })
}

test "a closure and a letter are each drawn on just their own days" {
  day = each(1..30)
  with_valley_on(day, (stage, story) => {
    expect draw_closures(stage).text().contains(">Snow<") == (2 <= day <= 20)
    expect draw_couriers(stage, story).text().contains("Herald: Repeal") == (12 <= day < 14)
  })
}

test "only a garbled letter is stained" {
  day = each(1..30)
  with_valley_on(day, (stage, story) => {
    expect draw_couriers(stage, story).text().contains(symbols.blot().text()) == (day == 2)
  })
}
