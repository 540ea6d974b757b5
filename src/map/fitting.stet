// Fits words into a width. The viewer chooses the font, so this allows for a wide one.
import unicode
import unicode/wrapping

// Widths are in hundredths of the font's size. Each line of the file has a width, and then the
// characters that come closest to it, without passing it, in Liberation Serif or DejaVu Serif.
// f and ŵ get more, since DejaVu Serif sets them apart from some of their neighbors.
const widths_file: Str = embed "widths.txt"
const widths: Map<Char, Int> = read_widths(widths_file)
const space_width = 32
const unlisted_width = 130  // No other character of those fonts is wider, and nor is an emoji.

fn read_widths(file: Str) -> Map<Char, Int> {
  var found = Map.of_pairs([(' ', space_width)])
  for line in file.lines() {
    (digits, some(characters)) = line.cut(' ') else panic("a line has a width and characters")
    width = digits.to_int() else panic("a width is a number")
    for character in characters.chars { found[character] = width }
  }

  found
}

fn width_of(words: Str) -> Int {
  var total = 0
  for character in words.chars {
    total += widths.get(character) else (unlisted_width * unicode.char_width(character).sign())
  }

  total
}

// Gives a width on the page in the same units as a character's, so that sums are exact.
fn room_in(width: F64, size: Int) -> Int {
  (100.0 * width / F64(size)).floor().to_int() else panic("a width is finite")
}

// Returns as much of the beginning as fits, and at least one letter.
fn beginning(words: Str, room: Int) -> Str {
  var end = 0, used = 0
  for letter in unicode.graphemes(words) {
    used += width_of(letter)
    if used > room and end > 0 { break }
    end += letter.size
  }

  words[..end]
}

// Returns the words whole if they fit on a line, and otherwise cuts them with an ellipsis.
internal fn shortened(words: Str, size: Int, width: F64) -> Text {
  room = room_in(width, size)
  if width_of(words) <= room { return words }
  "{beginning(words, room - width_of("…"))}…"
}

// Breaks the words into lines at their spaces, or inside a word that's wider than a line.
internal fn wrapped(words: Str, size: Int, width: F64) -> List<Text> {
  room = room_in(width, size)
  var lines = List<Text>()
  for row in wrapping.at_spaces(words, F64(room), part => F64(width_of(part))) {
    var rest: Str = row
    while not rest.is_empty() {
      line = beginning(rest, room)
      lines.push(line)
      rest = rest[line.size..]
    }
  }

  lines
}
