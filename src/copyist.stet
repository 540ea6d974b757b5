// The garbles that copyists make. They prefer garbles that change a clause's meaning and still read
// as law, since those are the ones that a town would obey.
import fnv
import random
import unicode
import ./empire { Decree, Empire }
import ./travel { Journey }

// A copyist may write any word of a group for another.
pub type Confusions {
  groups: List<List<Text>> = [],
  by_letters: Map<Text, List<Size>> = Map(),  // The groups that have a word, by its `Parts.key`.
}

pub fn Confusions.new() -> Confusions { Confusions {} }

pub fn Confusions.add(edit self, take group: List<Text>) {
  for word in group {
    @by_letters.get_or_insert(Parts.of(word).key(), []).push_unique(@groups.size)
  }

  @groups.push(group)
}

const usual_confusions: Confusions = Confusions.of("""
  one nine, two ten twelve twenty, three thirteen thirty, four fourteen forty, five fifteen fifty
  six sixteen sixty, seven eleven seventeen seventy, eight eighteen eighty, nine nineteen ninety
  hundred thousand, half double, first last, second seventh, third thirtieth, fifth tenth
  day week month year, days weeks months years, spring autumn, summer winter, dawn dusk
  before after, above below, within beyond, with without, more less, all some, always never
  north south, east west, northern southern, eastern western, eldest youngest, old new
  open shut, opened closed, raised razed, freed fined, pardoned punished, exiled exalted
  permitted forbidden, buy sell, pay receive, son daughter, sons daughters, men hens
  house horse, houses horses, boat goat, boats goats, ship sheep, ships sheep, widows windows
  salt silt malt, corn coin, wool wood, wine twine, gold silver copper, walls wells, monks monkeys
  """)

fn Confusions.of(text: Str) -> Confusions {
  var confusions = Confusions.new()
  for group in text.replace("\n", ",").split(',') {
    confusions.add(group.words().map(word => "{word}"))
  }

  confusions
}

// Returns, for each clause, what the copyist writes in its place, or none if he gets it right.
pub fn garbled_texts(empire: Empire, decree: Decree, journey: Journey) -> List<Text?> {
  claim result.size == decree.clauses.size

  // A slip is made whatever the seed or the chance, and a careful copyist garbles nothing else.
  claim every at, clause in decree.clauses {
    match clause.chosen_slips.get(journey.leg.from) {
      some(chosen) => result[at] == chosen.text
      none => result[at] is none or empire.towns[journey.leg.from].garble_chance > 0
    }
  }

  town = empire.towns[journey.leg.from]

  // Each copy draws on its own names and day, and not on a shared stream. Otherwise a new town or
  // decree would reshuffle garbles that are already in the novel.
  occasion =
    "{decree.name},{town.name},{journey.leaves},{journey.courier.name},{journey.leg.to.name}"
  decree.clauses.map(clause => {
    if clause.chosen_slips.get(journey.leg.from) is some(chosen) { return chosen.text }
    draw = fnv.hash_64("{empire.seed},{occasion},{clause.garble_key}")
    var rng = random.new(draw)
    if rng.below(100) >= town.garble_chance { return none }
    miscopy(clause.text, empire.confusions, edit rng)
  })
}

// What's written for a clause depends on no other clause, and on no slip in another town.
pub proof fn clauses_are_garbled_independently(
  empire: Empire,
  one: Decree,
  other: Decree,
  journey: Journey,
  at: Size,
) {
  require one.name == other.name and at < one.clauses.size and at < other.clauses.size
  require one.clauses[at].text == other.clauses[at].text
  require one.clauses[at].garble_key == other.clauses[at].garble_key
  require one.clauses[at].chosen_slips.get(journey.leg.from)
    == other.clauses[at].chosen_slips.get(journey.leg.from)
  claim if garbled_texts(empire, one, journey) returns written {
    if garbled_texts(empire, other, journey) returns rewritten { written[at] == rewritten[at] }
  }
}

// Changes one word of a clause.
fn miscopy(text: Str, confusions: Confusions, edit rng: random.Rng) -> Text {
  var words: List<Text> = text.split(' ').map(word => "{word}")
  var choices = List<(Size, List<Text>)>()
  for at, word in words {
    is_negated =
      words.get(at + 1) is some(next) and unicode.lower(Parts.of(next).letters) is "not" | "never"
    others = misreadings(word, is_negated, confusions)
    if not others.is_empty() { choices.push((at, others)) }
    if at > 0 and word == "not" { choices.push((at, [""])) }
  }

  if rng.choice(choices) is some((at, others)) {
    words[at] = others[rng.below(others.size)]
  } else {
    at = rng.below(words.size)
    blotted = Parts.of(words[at])
    words[at] = blotted.respell("{unicode.first_graphemes(blotted.letters, 1)}[blot]")
  }

  words.filter(word => not word.is_empty()).join(" ")
}

fn misreadings(word: Str, is_negated: Bool, confusions: Confusions) -> List<Text> {
  parts = Parts.of(word)
  key = parts.key()
  var others = lookalikes(parts, confusions)
  if others.is_empty() { others = lookalikes(parts, usual_confusions) }
  if key is "shall" | "must" | "may" | "will" | "is" | "are" and not is_negated {
    others.push(parts.respell("{key} not"))
  }

  if not key.is_empty() and key.bytes.all(byte => byte.is_digit()) {
    others.push(parts.respell("{key}0"))
    if key.size > 1 { others.push(parts.respell(key.first_bytes(key.size - 1))) }
  }

  others.filter(other => other != word)
}

fn lookalikes(word: Parts, confusions: Confusions) -> List<Text> {
  candidates = confusions.by_letters.get(word.key()) else return []
  var others = List<Text>()
  for at in candidates {
    group = confusions.groups[at]
    matches = group.filter_map(listed => (listed, try word.around(listed)))
    (longest, parts) = matches.max_by(found => found.0.size) else continue
    for other in group {
      if unicode.name_key(other) != unicode.name_key(longest) { others.push(parts.respell(other)) }
    }
  }

  others
}

// Writes `new_words` for the first `old_word` in a clause. Returns none if it has no such word.
pub fn substitute(text: Str, new_words: Str, old_word: Str) -> Text? {
  // An old word such as 3–4 spans several of the clause's words.
  letters = Parts.with_signs(old_word).letters
  count = word_spans(if letters.is_empty() { old_word } else { letters }).size
  spans = word_spans(text)
  for last in count - 1..spans.size {
    (start, end) = (spans[last + 1 - count].start, spans[last].end)
    written = substitute_word(text[start..end], new_words, old_word) else continue
    return "{text[..start]}{written}{text[end..]}"
  }

  none
}

data Span { start: Size, end: Size }

// Finds each word with its punctuation. Between two gaps that touch, there's an empty one.
fn word_spans(text: Str) -> List<Span> {
  var spans = List<Span>(), start = 0
  for (at, _) in unicode.char_indices(text) {
    if at < start { continue }
    size = gap_size(text[at..]) else continue
    spans.push(Span { start, end: at })
    start = at + size
  }

  spans + [Span { start, end: text.size }]
}

// If `text` begins with a space, a dash or an ellipsis, returns that gap's size in bytes.
fn gap_size(text: Str) -> Size? {
  if text.starts_with("--") { return text.skip(0, "-") }
  if text.starts_with("...") { return text.skip(0, ".") }
  [" ", "—", "–", "…"].first_where(gap => text.starts_with(gap))?.size
}

fn substitute_word(issued: Str, new_words: Str, old_word: Str) -> Text? {
  word = Parts.with_signs(issued)
  (written, sought) = (Parts.with_signs(new_words), Parts.with_signs(old_word))
  if sought.letters.is_empty() { return word.around(old_word)?.respell(new_words) }
  if word.key() != sought.key() { return none }
  if written.letters.is_empty() { return word.respell(new_words) }

  // The word keeps its own punctuation, so "Mt. for St." mustn't add a second period.
  opening = word.opening + written.opening.trim_prefix(sought.opening)
  closing = written.closing.trim_suffix(sought.closing) + word.closing
  Parts { opening, letters: word.letters, closing }.respell(written.letters)
}

// A word, and the punctuation on each side of it.
data Parts { opening: Str, letters: Str, closing: Str }

// For chance garbles and confusions, every symbol is punctuation, so £5 can become £50.
fn Parts.of(word: Str) -> Parts { Parts.split(word, unicode.is_punctuation_or_symbol) }

// For a chosen slip, % and the currency signs are part of the word.
fn Parts.with_signs(word: Str) -> Parts {
  Parts.split(word, c => {
    unicode.is_punctuation_or_symbol(c) and c != '%' and unicode.category(c) is not :currency_symbol
  })
}

fn Parts.split(word: Str, is_punctuation: fn(Char) -> Bool) -> Parts {
  (opening, rest) = unicode.split_prefix_where(word, is_punctuation)
  (letters, closing) = unicode.split_suffix_where(rest, is_punctuation)
  Parts { opening, letters, closing }
}

fn Parts.key(self) -> Text { unicode.name_key(@letters) }

// If this is the listed word, returns it without the punctuation that's the word's own, as in "St."
fn Parts.around(self, listed: Str) -> Parts? {
  own = Parts.of(listed)
  if own.key() != @key() { return none }
  if @letters.is_empty() {
    (opening, closing) = @opening.cut_text(listed)
    return Parts { opening, letters: @letters, closing: try closing }
  }

  Parts {
    opening: try @opening.strip_suffix(own.opening),
    letters: @letters,
    closing: try @closing.strip_prefix(own.closing),
  }
}

// Puts `other` in the place of the word, and keeps the word's capital and punctuation.
fn Parts.respell(self, other: Str) -> Text {
  is_capital = unicode.first_graphemes(@letters, 1).chars.any(unicode.is_upper)
  initial = unicode.first_graphemes(other, 1)
  cased = if is_capital { unicode.upper(initial) } else { "{initial}" }
  "{@opening}{cased}{other.trim_prefix(initial)}{@closing}"
}
