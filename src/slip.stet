// What a copyist writes when he makes a slip, which is a garble that the novelist chose.
import unicode
import ./word { Word }

// Writes `new_words` for the first `old_word` in a clause. Returns none if it has no such word.
pub fn substitute(text: Str, new_words: Str, old_word: Str) -> Text? {
  // An old word such as 3–4 spans several of the clause's words.
  letters = read_word(old_word).letters
  count = word_spans(if letters.is_empty() { old_word } else { letters }).size
  spans = word_spans(text)
  for last in count - 1..spans.size {
    (start, end) = (spans[last + 1 - count].start, spans[last].end)
    written = substitute_word(text[start..end], new_words, old_word) else continue
    return "{text[..start]}{written}{text[end..]}"
  }

  none
}

data Span { start: Size, end: Size }

// Finds each word with its punctuation. Between two gaps that touch, there's an empty one.
fn word_spans(text: Str) -> List<Span> {
  var spans = List<Span>(), start = 0
  for (at, _) in unicode.char_indices(text) {
    if at < start { continue }
    size = gap_size(text[at..]) else continue
    spans.push(Span { start, end: at })
    start = at + size
  }

  spans + [Span { start, end: text.size }]
}

// If `text` begins with a space, a dash or an ellipsis, returns that gap's size in bytes.
fn gap_size(text: Str) -> Size? {
  if text.starts_with("--") { return text.skip(0, "-") }
  if text.starts_with("...") { return text.skip(0, ".") }
  [" ", "—", "–", "…"].first_where(gap => text.starts_with(gap))?.size
}

fn substitute_word(issued: Str, new_words: Str, old_word: Str) -> Text? {
  (word, sought) = (read_word(issued), read_word(old_word))
  if word.key() != sought.key() { return none }

  // An old word such as & has no letters to match, so it's looked for among the punctuation.
  if sought.letters.is_empty() {
    (before, after) = issued.cut_text(old_word)
    return "{before}{new_words}{try after}"
  }

  written = read_word(new_words)
  if written.letters.is_empty() { return word.respell(new_words) }

  // The word keeps its own punctuation, so "Mt. for St." mustn't add a second period.
  opening = word.opening + written.opening.trim_prefix(sought.opening)
  closing = written.closing.trim_suffix(sought.closing) + word.closing
  Word { opening, letters: word.letters, closing }.respell(written.letters)
}

// % and the currency signs are part of the word, so "£5" doesn't match "5".
fn read_word(text: Str) -> Word {
  Word.split(text, c => {
    unicode.is_punctuation_or_symbol(c) and c != '%' and unicode.category(c) is not :currency_symbol
  })
}
