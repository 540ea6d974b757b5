import ./reader

// Returns every way that a clause gets miscopied.
fn miscopies(text: Str, confusions: Confusions = Confusions.new()) -> Text {
  var rng = random.new(1), seen = Set<Text>()
  for _ in 0..60 { _ = seen.add(miscopy(text, confusions, edit rng)) }
  seen.keys().sorted().join(" | ")
}

expect miscopies("(Three) eels.") == "(Thirteen) eels. | (Thirty) eels."
expect miscopies("Nine eels.") == "Nineteen eels. | Ninety eels. | One eels."
expect miscopies("Send 25.") == "Send 2. | Send 250."
expect miscopies("Bells shall ring.") == "Bells shall not ring."
expect miscopies("Bells shall not ring.") == "Bells shall ring."
expect miscopies("Ärm yourselves!") == "Ä[blot] yourselves! | Ärm y[blot]!"

test "the novelist's own confusions take the place of the usual ones" {
  empire = reader.read("town A\nconfuse salt - sand\nconfuse Orm - worm")
  expect miscopies("Send salt to Orm.", empire.confusions)
    == "Send salt to Worm. | Send sand to Orm."
}

test "a confusion can have punctuation" {
  empire = reader.read("town A\nconfuse St. - Mt.")
  expect miscopies("Go to St. Orm.", empire.confusions) == "Go to Mt. Orm."
}

test "any two words that the novelist confuses can each be written for the other" {
  words = ["eel", "lb.", "oz.", "'em", "o'er", "10%", "£5", "&", "¿qué?", "塩"]
  (one, other) = (each(words), each(words))
  if one == other { return }
  (opening, closing) = each(("", ""), ("", ","), ("“", "”."))
  empire = reader.read("town A\nconfuse {one} - {other}")
  written = miscopies("Send {opening}{one}{closing}", empire.confusions)
  expect written.split_text(" | ").has("Send {opening}{other}{closing}")
}

table Sample | text: Str {
  negation   | "not"
  verb       | "shall"
  number     | "0"
  dash       | "—"
  blot       | "s[blot]"
  capital    | "SALT,"
  foreign    | "塩"
}

test "a chance garble always changes the clause, and leaves some of it" (
  first: Sample,
  rest: List<Sample>,
  seed: u8,
) {
  text = ([first] + rest).map(word => word.text).join(" ")
  var rng = random.new(seed)
  garbled = miscopy(text, Confusions.new(), edit rng)
  expect garbled != text and not garbled.is_empty()
}

test "chance and confusions tell words by spaces alone, and take % and £ for punctuation" {
  expect miscopies("Ring three—four…five--six.") == "R[blot] three—four…five--six. | Ring t[blot]."
  expect miscopies("Forfeit £5 or 9%.") == "Forfeit £5 or 90%. | Forfeit £50 or 9%."

  empire = reader.read("town A\nconfuse eels - elks")
  expect miscopies("Send—eels or $eels.", empire.confusions) == "Send—eels or $elks."
}
