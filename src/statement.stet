// Splits an empire's file into statements, without knowing what they mean. Each has the form
//
//     keyword subject, phrase, phrase
//       an indented line
import unicode

pub data Mistake { line: Int, message: Text }
pub data IndentedLine { line: Int, text: Text }

// This keeps sums of days far from overflow. It's over 2,700 years.
pub const max_number = 1_000_000

pub type Statement {
  pub readonly line: Int,
  pub readonly keyword: Text,
  pub readonly subject: Text,
  // These two hold what hasn't been read yet, so that `finish` can report it.
  phrases: List<Text>,
  body: List<IndentedLine> = [],
}

pub fn decode(file: [u8]) -> Text {
  if file.utf8() is some(text) { return text }
  at = file.find_invalid_utf8() else panic("the file isn't UTF-8")
  line = lines(file[..at + 1].utf8_lossy()).size
  fail Mistake { line, message: "the line isn't UTF-8. Save the file as plain text in UTF-8" }
}

pub fn split(text: Str) -> List<Statement> {
  var statements = List<Statement>()
  for index, raw in lines(text) {
    line = index + 1
    content = single_spaced(raw)
    if content.is_empty() or content.starts_with("#") { continue }
    if content.chars.any(c => c.is_unsafe_to_print()) {
      fail Mistake { line, message: "the line has a control character" }
    }

    if raw.starts_with(unicode.trim(raw)) {
      statements.push(read_statement(line, content))
    } else if edit statements.last() is some(statement) {
      statement.body.push(IndentedLine { line, text: content })
    } else {
      fail stray_indent(line)
    }
  }

  statements
}

// Text that's pasted from a word processor can end a line in any of these ways.
fn lines(text: Str) -> List<Text> {
  var plain: Text = text
  for ending in ["\r\n", "\r", "\u{b}", "\u{c}", "\u{85}", "\u{2028}", "\u{2029}"] {
    plain = plain.replace(ending, "\n")
  }

  plain.lines().map(line => "{line}")
}

pub fn single_spaced(text: Str) -> Text { unicode.words(text).join(" ") }

// Two names or topics are the same if their keys are. A word processor types ’ for '.
pub fn name_key(name: Str) -> Text { unicode.name_key(name).replace("’", "'") }

fn read_statement(line: Int, content: Str) -> Statement {
  var phrases: List<Text> = content.split(',').map(part => "{part.trim()}")
  head = phrases.remove(0)
  (keyword, subject) = head.cut(' ')
  Statement { line, keyword: keyword.lower_ascii(), subject: subject else "", phrases }
}

fn stray_indent(line: Int) -> Mistake {
  Mistake { line, message: "only a decree's clauses are indented" }
}

pub fn Statement.mistake(self, message: Str) -> Mistake { Mistake { line: @line, message } }

// Removes the first phrase that begins with the words of `opening`, and returns the rest of it.
pub fn Statement.phrase(edit self, opening: Str) -> Text? {
  at = try @phrases.find_where(phrase => phrase.lower_ascii().starts_with("{opening} "))
  found = @phrases.remove(at)
  found[opening.size..].trim()
}

pub fn Statement.has_flag(edit self, words: Str) -> Bool {
  at = @phrases.find_where(phrase => phrase.equals_no_case_ascii(words)) else return false
  _ = @phrases.remove(at)
  true
}

// Reads a phrase such as "on day 12" or "every 7 days".
pub fn Statement.count(edit self, opening: Str) -> Int? {
  words = try @phrase(opening)
  @number(words.trim_suffix(" days").trim_suffix(" day"), 1, max_number)
}

pub fn Statement.number(self, text: Str, low: Int, high: Int) -> Int {
  if text.to_int() is some(number) and low <= number <= high { return number }
  fail @mistake("expected a whole number from {low} to {high}, but found \"{text}\"")
}

pub fn Statement.percent(self, text: Str, low: Int, high: Int) -> Int {
  digits = text.strip_suffix("%")
    else fail @mistake("expected a percentage such as 10%, but found \"{text}\"")
  @number(digits, low, high)
}

pub fn Statement.indented_lines(edit self) -> List<IndentedLine> { replace(edit @body, []) }

// Fails if any of the statement wasn't read, so that a misspelled phrase is never just ignored.
pub fn Statement.finish(self, example: Str) {
  if @phrases.first() is some(phrase) {
    fail @mistake("didn't expect \"{phrase}\" here. An example: {example}")
  }

  if @body.first() is some(indented) { fail stray_indent(indented.line) }
}

// Splits "Aurel - Kesh" at its dashes, which a word processor may have lengthened.
pub fn dashed_list(text: Str) -> List<Text> {
  plain = text.replace(" – ", " - ").replace(" — ", " - ")
  plain.split_text(" - ").map(part => "{part}")
}
