import /src/reader
import /src/worlds

fn laid_out(text: Str) -> List<Point> { Layout.of(reader.read(text)).towns.items }

test "given positions keep their shape, at any scale" {
  far = each(2, 1_000_000)
  towns = laid_out("town A, at 0 0\ntown B, at {far} 0\ntown C, at 0 {far / 2}")
  expect towns[0].y == towns[1].y and towns[0].x == towns[2].x
  expect ((towns[1].x - towns[0].x) / (towns[2].y - towns[0].y) - 2.0).abs() < 0.001
  expect towns[1].x > towns[0].x
}

test "without positions, a longer road is drawn longer" {
  towns = laid_out("town A\ntown B\ntown C\nroad A - B, takes 1 day\nroad B - C, takes 9 days")
  expect (towns[2] - towns[1]).length() > 2.0 * (towns[1] - towns[0]).length()
}

fn expect_apart_and_on_the_map(text: Str, gap: F64 = 20.0) {
  towns = laid_out(text)
  for at, town in towns {
    expect 0.0 < town.x < width and 0.0 < town.y < height
    expect towns[..at].all(other => (other - town).length() > gap)
  }
}

test "towns are on the map, and apart" (seed: u32) {
  expect_apart_and_on_the_map(worlds.tangled(seed))
}

test "so are towns that have no roads" {
  expect_apart_and_on_the_map(each("town A", "town A\ntown B\ntown C", worlds.valley))
}

test "the villages of 21 cities each have a place of their own" {
  var file = ""
  for city in 0..21 {
    file += "town C{city}\n"
    if city > 0 { file += "road C{(city - 1) / 2} - C{city}, takes 9 days\n" }
    for village in 0..4 {
      file += "town V{city}x{village}\nroad C{city} - V{city}x{village}, takes 2 days\n"
    }
  }

  expect_apart_and_on_the_map(file, gap: 10.0)
}

test "whatever the roads, each town has room around it" {
  count = each(30, 101, 220)
  hubs = each(0, 1, 6, 1000)
  longest_road = each(1, 1_000_000)
  var rng = random.new(count + hubs), file = "town T0\n"
  for town in 1..count {
    file += "town T{town}\n"
    if hubs == 0 { continue }
    days = if rng.chance(0.1) { longest_road } else { 1 }
    file += "road T{rng.below(min(hubs, town))} - T{town}, takes {days} days\n"
  }

  // Towns that were spread evenly over the map would be 25 times as far apart as this.
  expect_apart_and_on_the_map(file, gap: (width * height / F64(count)).sqrt() / 25.0)
}
