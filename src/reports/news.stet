// How long each decree takes to reach each town, and where it comes last, too late or never.
import unicode
import /src/empire { Empire, Rank, TownId }
import /src/story { Story }
import ./wording

pub fn write(empire: Empire) -> Text {
  var accounts = List<Text>()
  for matter in empire.matters {
    story = Story.of(empire, matter)
    late = old_news(empire, story)
    for rank in 0..matter.decrees.size { accounts.push(describe(empire, story, rank) + late[rank]) }
  }

  if accounts.is_empty() { "No decree is issued.\n" } else { accounts.join("\n") }
}

fn describe(empire: Empire, story: Story, rank: Rank) -> Text {
  decree = story.matter.decrees[rank]
  reach = story.reach(rank)
  rows: List<List<Text>> = reach.heard[1..].map(((town, day)) => {
    ["  {town.name}", "day {day}", "{(day - decree.day).with_noun("day")} old"]
  })

  var text = "{story.title(rank)}, issued at {decree.origin.name} "
  text += "on day {wording.dated(empire, decree.day)}\n"
  if wording.too_soon(empire, story, rank) is some(warning) { text += "  {warning}\n" }
  if not rows.is_empty() {
    (last_towns, last_day) = reach.last_to_hear()
    text += unicode.format_table(rows, [:left, :left, :right])
    text += "  Last to hear: {names(empire, last_towns)}, on day {last_day}.\n"
  }

  if not reach.unheard.is_empty() {
    text += "  Never heard in: {names(empire, reach.unheard)}.\n"
  }

  text
}

// Returns, for each decree, a line for each town and day where it arrives as old news.
fn old_news(empire: Empire, story: Story) -> List<Text> {
  var lines = Set<(Int, Rank, Text)>()
  for town: TownId, _ in empire.towns {
    for arrival in story.arrivals(town) {
      newer = arrival.overtaken_by else continue
      day = arrival.letter.day
      line = "  Old news at {town.name} on day {day}: {story.name(newer)} got there first.\n"
      _ = lines.add((day, arrival.letter.decree, line))
    }
  }

  var by_decree: List<Text> = List.filled(story.matter.decrees.size, "")
  for (_, rank, line) in lines.keys().sorted() { by_decree[rank] += line }
  by_decree
}

fn names(empire: Empire, towns: [TownId]) -> Text { towns.map(town => town.name).join(", ") }
