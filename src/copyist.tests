import ./empire { CourierId }
import ./reader
import ./travel

// Returns every way that a clause gets miscopied.
fn miscopies(text: Str, confusions: Confusions = Confusions.new()) -> Text {
  var rng = random.new(1), seen = Set<Text>()
  for _ in 0..60 { _ = seen.add(miscopy(text, confusions, edit rng)) }
  seen.keys().sorted().join(" | ")
}

expect miscopies("(Three) eels.") == "(Thirteen) eels. | (Thirty) eels."
expect miscopies("Nine eels.") == "Nineteen eels. | Ninety eels. | One eels."
expect miscopies("Send 25.") == "Send 2. | Send 250."
expect miscopies("Bells shall ring.") == "Bells shall not ring."
expect miscopies("Bells shall not ring.") == "Bells shall ring."
expect miscopies("Ärm yourselves!") == "Ä[blot] yourselves! | Ärm y[blot]!"

test "the novelist's own confusions take the place of the usual ones" {
  empire = reader.read("town A\nconfuse salt - sand\nconfuse Orm - worm")
  expect miscopies("Send salt to Orm.", empire.confusions)
    == "Send salt to Worm. | Send sand to Orm."
}

test "a confusion can have punctuation" {
  empire = reader.read("town A\nconfuse St. - Mt.")
  expect miscopies("Go to St. Orm.", empire.confusions) == "Go to Mt. Orm."
}

test "any two words that the novelist confuses can each be written for the other" {
  words = ["eel", "lb.", "oz.", "'em", "o'er", "10%", "£5", "&", "¿qué?", "塩"]
  (one, other) = (each(words), each(words))
  if one == other { return }
  (opening, closing) = each(("", ""), ("", ","), ("“", "”."))
  empire = reader.read("town A\nconfuse {one} - {other}")
  written = miscopies("Send {opening}{one}{closing}", empire.confusions)
  expect written.split_text(" | ").has("Send {opening}{other}{closing}")
}

table Word | text: Str {
  negation | "not"
  verb     | "shall"
  number   | "0"
  dash     | "—"
  blot     | "s[blot]"
  capital  | "SALT,"
  foreign  | "塩"
}

test "a chance garble always changes the clause, and leaves some of it" (
  first: Word,
  rest: List<Word>,
  seed: u8,
) {
  text = ([first] + rest).map(word => word.text).join(" ")
  var rng = random.new(seed)
  garbled = miscopy(text, Confusions.new(), edit rng)
  expect garbled != text and not garbled.is_empty()
}

fn garbles_in_400_seeds(chance: Int) -> Int {
  var empire = reader.read("""
    town A, garbles {chance}%
    town B, garbles 50%
    road A - B, takes 1 day
    courier Post, rides A - B, on day 1
    decree Tax, from A, on day 1
      rate: Pay.
    """)

  journey = travel.next_journey(empire, CourierId(0), 0, 1) else panic("the post rides on day 1")
  var count = 0
  for seed in 0..400 {
    empire.seed = seed
    count += garbled_texts(empire, empire.matters[0].decrees[0], journey)
      .count(text => text is not none)
  }

  count
}

test "a copy is garbled as often as the sending town's chance says" {
  expect garbles_in_400_seeds(0) == 0
  expect 70 <= garbles_in_400_seeds(25) <= 130
  expect garbles_in_400_seeds(100) == 400
}

const errand = """
  town Aurel, garbles 50%
  town Kesh
  road Aurel - Kesh, takes 1 day
  courier Post, rides Aurel - Kesh, on day 5
  decree Tax, from Aurel, on day 1
    rate: Pay ten.
  """

// Returns what the last courier's copy of the last matter's last clause says, under each of 40
// seeds.
fn garbles_by_seed(file: Str) -> List<Text?> {
  var empire = reader.read(file)
  journey =
    travel.next_journey(empire, CourierId(empire.couriers.size - 1), 0, 1) else panic("he rides")
  decree = copy empire.matters[empire.matters.size - 1].decrees[0]
  var written = List<Text?>()
  for seed in 0..40 {
    empire.seed = seed
    written.push(garbled_texts(empire, decree, journey)[decree.clauses.size - 1])
  }

  written
}

test "another day, clause, decree, courier or town makes other garbles" {
  word = each("day 5", "rate", "Tax", "Post", "Aurel", "Kesh")
  expect garbles_by_seed(errand.replace(word, "{word}0")) != garbles_by_seed(errand)
}

test "a chance garble doesn't depend on where anything is in the file" {
  above = """
    town Orm
    town Pell
    road Orm - Pell, takes 1 day
    courier Mule, rides Orm - Pell, every day
    decree Muster, from Orm, on day 1
      men: Send ten.
    """

  longer = errand.replace("  rate:", "  due: Pay at dawn.\n  rate:")
  expect garbles_by_seed("{above}\n{longer}") == garbles_by_seed(errand)
}

test "a seed's garbles stay as the novel has them, in a file with curly apostrophes" {
  file = errand.replace("Aurel", "King’s Ford").replace("rate", "Widow’s share")
  expected: List<Text?> = [none, "Pay twenty.", none, none, none, "Pay twelve.", none, none]
  expect garbles_by_seed(file)[..8] == expected
}

test "a chosen slip changes the first whole word that matches, and keeps its capital and marks" {
  (issued, copied) = each(
    ("Pay three measures.", "Pay thirty measures."),
    (
      "Threescore, three-score. (Three, and three.)",
      "Threescore, three-score. (Thirty, and three.)",
    ),
    ("“THREE!”", "“Thirty!”"),
  )

  expect substitute(issued, "thirty", each("three", "Three", "three.", "(three)")) == copied
}

expect substitute("Pay three measures.", "bushel", "measure") is none
expect substitute("Shall we pay?", "shall not", "shall") == "Shall not we pay?"
expect substitute("Ärm yourselves.", "élan", "a\u{308}rm") == "Élan yourselves."
expect substitute("Pay the king.", "Orm", "King") == "Pay the Orm."
expect substitute("Pay the king’s men.", "queen’s", "king's") is none

test "a chosen slip's own punctuation is written, unless its old word has it too" {
  expect substitute("Go to St. Orm.", "Mt.", "St.") == "Go to Mt. Orm."
  expect substitute("Pay 10%.", "20%", "10%") == "Pay 20%."
  expect substitute("Pay (£5).", "£50", "£5") == "Pay (£50)."
  expect substitute("(Pay three)", "ten (or more)", "three") == "(Pay ten (or more))"
  expect substitute("Them too.", "'em", "them") == "'Em too."
}

test "a chosen slip's word can be nothing but punctuation" {
  expect substitute("Send — salt & eels.", "or", "&") == "Send — salt or eels."
  expect substitute("Send — salt.", "or", "&") is none
  expect substitute("Send—salt — eels.", "or", "—") == "Send—salt or eels."
  expect substitute("Send -- salt - eels.", "or", "-") == "Send -- salt or eels."
  expect substitute("Send salt and eels.", "&", "and") == "Send salt & eels."
}

expect substitute("5", "£", "£5") is none
expect substitute("£5", "£", "£5") == "£"
expect substitute("Pay 10% or 5 %.", "coins", "%") == "Pay 10% or 5 coins."

// The pieces of a clause, so that a test knows where each word is without looking for it.
table Spelling | text: Str {
  plain        | "three"
  capital      | "Three"
  hyphen       | "three-score"
  periods      | "three..score"
  number       | "10"
  percent      | "10%"
  pounds       | "£10"
  euros        | "10€"
  sign         | "&"
}

table Punctuation | opening: Str | closing: Str {
  bare            | ""           | ""
  period          | ""           | "."
  quotes          | "“"          | ",”"
  brackets        | "("          | ")"
}

table Gap       | text: Str {
  space         | " "
  em_dash       | "—"
  en_dash       | "–"
  two_hyphens   | "--"
  three_hyphens | "---"
  ellipsis      | "…"
  three_periods | "..."
  four_periods  | "...."
  spaced_dash   | " — "
  two_marks     | "…—"
}

data Piece { spelling: Spelling, punctuation: Punctuation, gap: Gap }

fn Piece.written(self, word: Str) -> Text {
  "{@punctuation.opening}{word}{@punctuation.closing}{@gap.text}"
}

test "a chosen slip changes the first word that matches and nothing else, whatever is between words" (
  pieces: List<Piece>,
) {
  issued: List<Text> = pieces.map(piece => piece.written(piece.spelling.text))
  for sought in Spelling.all {
    first = pieces.find_where(piece => piece.spelling.text.equals_no_case_ascii(sought.text))
    expected = first.map(at => {
      changed =
        pieces[at].written(if pieces[at].spelling is :capital { "An eel" } else { "an eel" })
      "{issued[..at].join("")}{changed}{issued[at + 1..].join("")}"
    })

    expect substitute(issued.join(""), "an eel", sought.text) == expected
  }
}

test "an old word with a dash or an ellipsis inside matches as a whole, beside any other" {
  inside = each(Gap.all.filter(gap => not gap.text.has(' '))).text
  gap = each(Gap.all).text
  others = "13{inside}4{gap}3{inside}45{gap}3 4{gap}3"
  expect substitute("{others}{gap}(3{inside}4){gap}3{inside}4", "5", "3{inside}4")
    == "{others}{gap}(5){gap}3{inside}4"
}

test "chance and confusions tell words by spaces alone, and take % and £ for punctuation" {
  expect miscopies("Ring three—four…five--six.") == "R[blot] three—four…five--six. | Ring t[blot]."
  expect miscopies("Forfeit £5 or 9%.") == "Forfeit £5 or 90%. | Forfeit £50 or 9%."

  empire = reader.read("town A\nconfuse eels - elks")
  expect miscopies("Send—eels or $eels.", empire.confusions) == "Send—eels or $elks."
}

test "% and every currency sign are part of a slip's word, and no other symbol is" {
  ranges = (unicode.category_ranges("P") else []) + (unicode.category_ranges("S") else [])
  currencies = unicode.category_ranges("Sc") else panic("Unicode has currency signs")
  expect ranges.size > currencies.size
  for range in ranges.chunks(2) {
    for code in range[0]..=range[1] {
      symbol = Char.of(u32(code)) else panic("a symbol is a character")
      is_sign = symbol == '%' or currencies.chunks(2).any(signs => signs[0] <= code <= signs[1])
      for sum in ["{symbol}5", "5{symbol}"] {
        if is_sign {
          expect substitute("Pay 5 or ({sum}).", "half", sum) == "Pay 5 or (half)."
          expect substitute("Pay ({sum}) or 5.", sum, "5") == "Pay ({sum}) or {sum}."
        } else {
          expect substitute("Pay {sum} or 5.", "6", "5") == "Pay {sum.replace("5", "6")} or 5."
        }
      }
    }
  }
}
