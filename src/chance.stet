// What a copyist writes when he garbles a clause by chance. He prefers garbles that change its
// meaning and still read as law, since those are the ones that a town would obey.
import random
import unicode
import ./word { Word }

// A copyist may write any word of a group for another.
pub type Confusions {
  groups: List<List<Text>> = [],
  by_letters: Map<Text, List<Size>> = Map(),  // The groups that have a word, by its `Word.key`.
}

pub fn Confusions.new() -> Confusions { Confusions {} }

pub fn Confusions.add(edit self, take group: List<Text>) {
  for word in group {
    @by_letters.get_or_insert(read_word(word).key(), []).push_unique(@groups.size)
  }

  @groups.push(group)
}

const usual_confusions: Confusions = Confusions.of("""
  one nine, two ten twelve twenty, three thirteen thirty, four fourteen forty, five fifteen fifty
  six sixteen sixty, seven eleven seventeen seventy, eight eighteen eighty, nine nineteen ninety
  hundred thousand, half double, first last, second seventh, third thirtieth, fifth tenth
  day week month year, days weeks months years, spring autumn, summer winter, dawn dusk
  before after, above below, within beyond, with without, more less, all some, always never
  north south, east west, northern southern, eastern western, eldest youngest, old new
  open shut, opened closed, raised razed, freed fined, pardoned punished, exiled exalted
  permitted forbidden, buy sell, pay receive, son daughter, sons daughters, men hens
  house horse, houses horses, boat goat, boats goats, ship sheep, ships sheep, widows windows
  salt silt malt, corn coin, wool wood, wine twine, gold silver copper, walls wells, monks monkeys
  """)

fn Confusions.of(text: Str) -> Confusions {
  var confusions = Confusions.new()
  for group in text.replace("\n", ",").split(',') {
    confusions.add(group.words().map(word => "{word}"))
  }

  confusions
}

// Changes one word of a clause. Words are told by spaces alone, and any other rule would reshuffle
// garbles that are already in the novel.
pub fn miscopy(text: Str, confusions: Confusions, edit rng: random.Rng) -> Text {
  var words: List<Text> = text.split(' ').map(word => "{word}")
  var choices = List<(Size, List<Text>)>()
  for at, word in words {
    is_negated =
      words.get(at + 1) is some(next) and unicode.lower(read_word(next).letters) is "not" | "never"
    others = misreadings(word, is_negated, confusions)
    if not others.is_empty() { choices.push((at, others)) }
    if at > 0 and word == "not" { choices.push((at, [""])) }
  }

  if rng.choice(choices) is some((at, others)) {
    words[at] = others[rng.below(others.size)]
  } else {
    at = rng.below(words.size)
    blotted = read_word(words[at])
    words[at] = blotted.respell("{unicode.first_graphemes(blotted.letters, 1)}[blot]")
  }

  words.filter(word => not word.is_empty()).join(" ")
}

fn misreadings(word: Str, is_negated: Bool, confusions: Confusions) -> List<Text> {
  parts = read_word(word)
  key = parts.key()
  var others = lookalikes(parts, confusions)
  if others.is_empty() { others = lookalikes(parts, usual_confusions) }
  if key is "shall" | "must" | "may" | "will" | "is" | "are" and not is_negated {
    others.push(parts.respell("{key} not"))
  }

  if not key.is_empty() and key.bytes.all(byte => byte.is_digit()) {
    others.push(parts.respell("{key}0"))
    if key.size > 1 { others.push(parts.respell(key.first_bytes(key.size - 1))) }
  }

  others.filter(other => other != word)
}

fn lookalikes(word: Word, confusions: Confusions) -> List<Text> {
  candidates = confusions.by_letters.get(word.key()) else return []
  var others = List<Text>()
  for at in candidates {
    group = confusions.groups[at]
    matches = group.filter_map(listed => (listed, try match_listed(word, listed)))
    (longest, parts) = matches.max_by(found => found.0.size) else continue
    for other in group {
      if unicode.name_key(other) != unicode.name_key(longest) { others.push(parts.respell(other)) }
    }
  }

  others
}

// Every symbol counts as punctuation, so £5 can become £50.
fn read_word(text: Str) -> Word { Word.split(text, unicode.is_punctuation_or_symbol) }

// If this is the listed word, returns it without the punctuation that's the word's own, as in "St."
fn match_listed(word: Word, listed: Str) -> Word? {
  own = read_word(listed)
  if own.key() != word.key() { return none }
  if word.letters.is_empty() {
    (opening, closing) = word.opening.cut_text(listed)
    return Word { opening, letters: word.letters, closing: try closing }
  }

  Word {
    opening: try word.opening.strip_suffix(own.opening),
    letters: word.letters,
    closing: try word.closing.strip_prefix(own.closing),
  }
}
