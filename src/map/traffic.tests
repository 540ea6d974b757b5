import /src/calendar { Day }
import /src/empire { CourierId }
import /src/reader
import /src/story { Story }
import /src/worlds
import ./reel { Reel }

fn with_valley_on(day: Day, look: fn(Sheet)) {
  empire = reader.read(worlds.valley) catch _ { panic("the valley is well formed") }
  places = Layout.of(empire)
  reel = Reel { first: day, last: day, still_day: day, seconds: none }
  look(Sheet { empire, places, story: Story.of(empire, empire.matters[0]), reel })
}

test "a courier who is snowed in stays where the snow caught him" {
  with_valley_on(1, sheet => {
    mule = travel.next_journey(sheet.empire, CourierId(2), 0, 1) else panic("it leaves on day 1")
    (aurel, peak) = (sheet.places.towns.items[0], sheet.places.towns.items[4])
    expected = [(1, 0.0), (2, 1.0), (21, 1.0), (23, 3.0)]
    expect stops(sheet.empire, sheet.places, mule.crossing())
      == expected.map(((day, part)) => (F64(day), aurel.mix(peak, part / 3.0)))
  })
}

test "a closure and a letter are each drawn on just their own days" {
  day = each(1..30)
  with_valley_on(day, sheet => {
    expect draw_closures(sheet).text().contains(">Snow<") == (2 <= day <= 20)
    expect draw_couriers(sheet).text().contains("Herald: Repeal") == (12 <= day < 14)
  })
}

test "only a garbled letter is stained" {
  day = each(1..30)
  with_valley_on(day, sheet => {
    expect draw_couriers(sheet).text().contains(symbols.blot().text()) == (day == 2)
  })
}
