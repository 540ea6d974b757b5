import ./reader

// Returns where Mira is on each of the first 12 days: a town's letter, or a dash for a road.
fn whereabouts(lines: Str) -> Text {
  empire = reader.read("""
    town A
    town B
    town C
    road A - B, takes 2 days
    road B - C, takes 3 days
    character Mira, in A
    {lines}
    """)

  var places = ""
  for day in 1..=12 {
    match empire.characters[0].place_on(day) {
      :town(town) => places += empire.towns[town].name
      :road(_) => places += "-"
    }
  }

  places
}

const outward = "journey Mira, rides A - B - C, on day 2"

expect whereabouts("") == "AAAAAAAAAAAA"
expect whereabouts(outward) == "AA-B--CCCCCC"
expect whereabouts("{outward}, speed 50%") == "AA---B-----C"
expect whereabouts("{outward}, speed 200%") == "AAB-CCCCCCCC"

test "journeys are made in order of day, and one can start on the day that another ends" {
  expect whereabouts("journey mira, sails C - B, on day 7\n{outward}") == "AA-B--C--BBB"
}

test "she waits in town for a closed road, and shelters if it closes under her" {
  expect whereabouts("{outward}\nclosure War, on B - C, from day 3, until day 6") == "AA-BBBB--CCC"
  expect whereabouts("{outward}\nclosure War, on B - C, from day 5, until day 6") == "AA-B----CCCC"
}
