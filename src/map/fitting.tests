// test/browser.py tests that the lines really fit, as a browser draws them.

expect wrapped("mmm mmm", 10, 65.0) == ["mmm mmm"]
expect wrapped("MMM MMM", 10, 65.0) == ["MMM", "MMM"]
expect wrapped("A MMMMMMM A", 10, 35.0) == ["A", "MMM", "MMM", "M", "A"]
expect wrapped("塩を納めよ", 10, 35.0) == ["塩を", "納め", "よ"]
expect wrapped("e\u{301}e\u{301}", 10, 1.0) == ["e\u{301}", "e\u{301}"]

expect shortened("MMMM", 10, 42.0) == "MMMM"
expect shortened("MMMM", 10, 41.0) == "MM…"

type LineWidth = Int where 60 <= it <= 400

test "wrapping loses nothing, and breaks no word that would fit on a line" (
  lengths: List<u8>,
  width: LineWidth,
) {
  words: List<Text> = lengths.map(length => "Wie".repeat(Int(length) % 20 + 1))
  lines = wrapped(words.join(" "), 12, F64(width))
  room = room_in(F64(width), 12)
  expect lines.all(line => 0 < width_of(line) <= room)
  expect lines.join("").replace(" ", "") == words.join("")
  if words.all(word => width_of(word) <= room) { expect lines.join(" ") == words.join(" ") }
}
