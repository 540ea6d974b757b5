// The slips that copyists make. They prefer slips that change a clause's meaning and still read as
// law, since those are the ones that a town would obey.
import fnv
import random
import unicode
import ./empire { Decree, Empire }
import ./travel { Journey }

// A copyist may write any word of a group for another.
const usual_confusions: List<List<Text>> = groups("""
  one nine, two ten twelve twenty, three thirteen thirty, four fourteen forty, five fifteen fifty
  six sixteen sixty, seven eleven seventeen seventy, eight eighteen eighty, nine nineteen ninety
  hundred thousand, half double, first last, second seventh, third thirtieth, fifth tenth
  day week month year, days weeks months years, spring autumn, summer winter, dawn dusk
  before after, above below, within beyond, with without, more less, all some, always never
  north south, east west, northern southern, eastern western, eldest youngest, old new
  open shut, opened closed, raised razed, freed fined, pardoned punished, exiled exalted
  permitted forbidden, buy sell, pay receive, son daughter, sons daughters, men hens
  house horse, houses horses, boat goat, boats goats, ship sheep, ships sheep, widows windows
  salt silt malt, corn coin, wool wood, wine twine, gold silver copper, walls wells, monks monkeys
  """)

fn groups(text: Str) -> List<List<Text>> {
  text.replace("\n", ",").split(',').map(group => group.words().map(word => "{word}"))
}

// Returns, for each clause, what the copyist writes in its place, or none if he gets it right.
pub fn slips(empire: Empire, decree: Decree, journey: Journey) -> List<Text?> {
  town = empire.towns[journey.leg.from]

  // Each copy draws on its own names and day, and not on a shared stream. Otherwise a new town or
  // decree would reshuffle garbles that are already in the novel.
  occasion =
    "{decree.name},{town.name},{journey.leaves},{journey.courier.name},{journey.leg.to.name}"
  decree.clauses.map(clause => {
    draw = fnv.hash_64("{empire.seed},{occasion},{clause.topic}")
    var rng = random.new(draw)
    if rng.below(100) >= town.garble_chance { return none }
    miscopy(clause.text, empire.confusions, edit rng)
  })
}

// Changes one word of a clause.
fn miscopy(text: Str, confusions: [List<Text>], edit rng: random.Rng) -> Text {
  var words: List<Text> = text.split(' ').map(word => "{word}")
  var choices = List<(Size, List<Text>)>()
  for at, word in words {
    is_negated = words.get(at + 1) is some(next) and unicode.lower(bare(next)) is "not" | "never"
    others = misreadings(word, is_negated, confusions)
    if not others.is_empty() { choices.push((at, others)) }
    if at > 0 and word == "not" { choices.push((at, [""])) }
  }

  if rng.choice(choices) is some((at, others)) {
    words[at] = others[rng.below(others.size)]
  } else {
    at = rng.below(words.size)
    words[at] = respell(words[at], "{unicode.first_graphemes(bare(words[at]), 1)}[blot]")
  }

  words.filter(word => not word.is_empty()).join(" ")
}

fn misreadings(word: Str, is_negated: Bool, confusions: [List<Text>]) -> List<Text> {
  key = unicode.name_key(bare(word))
  var others = lookalikes(key, confusions)
  if others.is_empty() { others = lookalikes(key, usual_confusions) }
  if key is "shall" | "must" | "may" | "will" | "is" | "are" and not is_negated {
    others.push("{key} not")
  }

  if not key.is_empty() and key.bytes.all(byte => byte.is_digit()) {
    others.push("{key}0")
    if key.size > 1 { others.push(key.first_bytes(key.size - 1)) }
  }

  others.map(other => respell(word, other)).filter(other => other != word)
}

fn lookalikes(key: Str, confusions: [List<Text>]) -> List<Text> {
  var others = List<Text>()
  for group in confusions {
    if group.any(word => unicode.name_key(word) == key) {
      others += group.filter(word => unicode.name_key(word) != key)
    }
  }

  others
}

fn bare(word: Str) -> Str { unicode.trim_where(word, unicode.is_punctuation_or_symbol) }

// Puts `other` in the place of a word, and keeps the word's capital and punctuation.
fn respell(word: Str, other: Str) -> Text {
  (opening, rest) = unicode.split_prefix_where(word, unicode.is_punctuation_or_symbol)
  (letters, closing) = unicode.split_suffix_where(rest, unicode.is_punctuation_or_symbol)
  is_capital = unicode.first_graphemes(letters, 1).chars.any(unicode.is_upper)
  initial = unicode.first_graphemes(other, 1)
  cased = if is_capital { unicode.upper(initial) } else { "{initial}" }
  "{opening}{cased}{other.trim_prefix(initial)}{closing}"
}
