import /src/reader
import /src/worlds

// Counts how often the outlines cross a line that runs east from the point.
fn encloses(outlines: [List<Point>], point: Point) -> Bool {
  var crossings = 0
  for outline in outlines {
    for at, from in outline {
      to = outline[(at + 1) % outline.size]
      if (from.y > point.y) == (to.y > point.y) { continue }
      if from.mix(to, (point.y - from.y) / (to.y - from.y)).x > point.x { crossings += 1 }
    }
  }

  crossings % 2 == 1
}

test "towns and roads are on land, and a long voyage leads to an island" {
  empire = reader.read("""
    town A, at 0 0
    town B, at 0 10
    town C, at 0 20
    town Far, at -50 0
    town Isle, at 50 0
    road A - Far, takes 9 days
    road A - Isle, takes 9 days, by sea
    """)

  places = Layout.of(empire)
  towns = places.towns.items
  outlines = coasts(empire, places)
  expect towns.all(town => encloses(outlines, town))
  expect encloses(outlines, towns[0].mix(towns[3], 0.5))
  expect not encloses(outlines, towns[0].mix(towns[4], 0.5))
}

test "each district holds its own town and no other" (seed: u32) {
  empire = reader.read(worlds.tangled(seed))
  places = Layout.of(empire)
  for town: TownId, _ in empire.towns {
    outline = district(places, town).flat_map(border => border.points)
    for other: TownId, _ in empire.towns {
      expect encloses([outline], places.towns[other]) == (other == town)
    }
  }
}
