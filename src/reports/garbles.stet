// Each garbled clause: where and when it was miscopied, how far it spread and who obeyed it. Then
// each of the novelist's chosen slips that's never made.
import /src/empire { Empire, Rank, TownId }
import /src/letter { Copying }
import /src/spell { Spell }
import /src/story { GarbleSource, Story }
import ./wording

data GarbledClause { decree: Rank, topic: Text, text: Text, made: Copying }
data Obedience { town: TownId, from: Int, until: Int? }

data Spread {
  true_text: Text,
  reached: Map<TownId, Int> = Map(),  // The day on which each town first gets it.
  obeyed: List<Obedience> = [],
}

pub fn write(empire: Empire) -> Text {
  var accounts = List<(Int, Text)>(), warnings = List<(Int, Text)>()
  for matter in empire.matters {
    story = Story.of(empire, matter)
    for garbled, spread in trace_garbles(empire, story) {
      accounts.push((garbled.made.day, describe(empire, story, garbled, spread)))
    }

    warnings += never_made(empire, story)
  }

  paragraphs: List<Text> = if accounts.is_empty() {
    ["No clause is garbled.\n"]
  } else {
    in_order(accounts)
  }

  (paragraphs + in_order(warnings)).join("\n")
}

fn in_order(numbered: [(Int, Text)]) -> List<Text> {
  numbered.sorted_by(((number, _)) => number).map(((_, text)) => text)
}

// Returns a warning of each chosen slip that's never made, with the slip's line in the file.
fn never_made(empire: Empire, story: Story) -> List<(Int, Text)> {
  made = story.garble_sources()
  var warnings = List<(Int, Text)>()
  for rank, decree in story.matter.decrees {
    for at, clause in decree.clauses {
      for town, chosen in clause.chosen_slips {
        if made.has(GarbleSource { decree: rank, clause: at, town }) { continue }
        warning = "{decree.name}, \"{clause.topic}\": the slip at {town.name} is never made.\n"
        warnings.push((chosen.line, warning))
      }
    }
  }

  warnings
}

fn trace_garbles(empire: Empire, story: Story) -> Map<GarbledClause, Spread> {
  var spreads = Map<GarbledClause, Spread>()
  for town: TownId, _ in empire.towns {
    for letter in story.deliveries[town] {
      for at, clause in story.matter.decrees[letter.decree].clauses {
        garble = letter.garbles[at] else continue
        garbled = GarbledClause {
          decree: letter.decree,
          topic: clause.topic,
          text: garble.text,
          made: garble.made,
        }

        edit spread = spreads.get_or_insert(garbled, Spread { true_text: clause.text })
        if not spread.reached.has(town) { spread.reached[town] = letter.day }
      }
    }

    for spell in story.spells(town) {
      for clause in spell.belief.readings {
        made = clause.garbled else continue
        garbled = GarbledClause {
          decree: clause.decree,
          topic: clause.topic,
          text: clause.text,
          made,
        }

        edit spread = spreads.get(garbled) else panic("a town only obeys what has reached it")
        spread.add_spell(town, spell)
      }
    }
  }

  spreads
}

// A town can go on obeying one garbled clause while its other beliefs change.
fn Spread.add_spell(edit self, town: TownId, spell: Spell) {
  if edit @obeyed.last() is some(last) and last.town == town and last.until == spell.from {
    last.until = spell.until
  } else {
    @obeyed.push(Obedience { town, from: spell.from, until: spell.until })
  }
}

fn describe(empire: Empire, story: Story, garbled: GarbledClause, spread: Spread) -> Text {
  var text = "{story.name(garbled.decree)}, \"{garbled.topic}\": "
  text += "garbled at {garbled.made.town.name} on day {wording.dated(empire, garbled.made.day)}\n"
  text += "  Issued as: {spread.true_text}\n  Copied as: {garbled.text}\n"

  reached = spread.reached.entry_list().sorted_by(entry => entry.value)
  text += "  Reaches {reached.map(entry => "{entry.key.name} on day {entry.value}").join(", ")}.\n"
  if spread.obeyed.is_empty() { text += "  Nobody obeys it.\n" }
  for spell in spread.obeyed.sorted_by(spell => spell.from) {
    ending = if spell.until is some(day) { " until day {day}" } else { ", and is never put right" }
    text += "  {spell.town.name} obeys it from day {spell.from}{ending}.\n"
  }

  text
}
