test "a chosen slip changes the first whole word that matches, and keeps its capital and marks" {
  (issued, copied) = each(
    ("Pay three measures.", "Pay thirty measures."),
    (
      "Threescore, three-score. (Three, and three.)",
      "Threescore, three-score. (Thirty, and three.)",
    ),
    ("“THREE!”", "“Thirty!”"),
  )

  expect substitute(issued, "thirty", each("three", "Three", "three.", "(three)")) == copied
}

expect substitute("Pay three measures.", "bushel", "measure") is none
expect substitute("Shall we pay?", "shall not", "shall") == "Shall not we pay?"
expect substitute("Ärm yourselves.", "élan", "a\u{308}rm") == "Élan yourselves."
expect substitute("Pay the king.", "Orm", "King") == "Pay the Orm."
expect substitute("Pay the king’s men.", "queen’s", "king's") is none

test "a chosen slip's own punctuation is written, unless its old word has it too" {
  expect substitute("Go to St. Orm.", "Mt.", "St.") == "Go to Mt. Orm."
  expect substitute("Pay 10%.", "20%", "10%") == "Pay 20%."
  expect substitute("Pay (£5).", "£50", "£5") == "Pay (£50)."
  expect substitute("(Pay three)", "ten (or more)", "three") == "(Pay ten (or more))"
  expect substitute("Them too.", "'em", "them") == "'Em too."
}

test "a chosen slip's word can be nothing but punctuation" {
  expect substitute("Send — salt & eels.", "or", "&") == "Send — salt or eels."
  expect substitute("Send — salt.", "or", "&") is none
  expect substitute("Send—salt — eels.", "or", "—") == "Send—salt or eels."
  expect substitute("Send -- salt - eels.", "or", "-") == "Send -- salt or eels."
  expect substitute("Send salt and eels.", "&", "and") == "Send salt & eels."
}

expect substitute("5", "£", "£5") is none
expect substitute("£5", "£", "£5") == "£"
expect substitute("Pay 10% or 5 %.", "coins", "%") == "Pay 10% or 5 coins."

// The pieces of a clause, so that a test knows where each word is without looking for it.
table Spelling | text: Str {
  plain        | "three"
  capital      | "Three"
  hyphen       | "three-score"
  periods      | "three..score"
  number       | "10"
  percent      | "10%"
  pounds       | "£10"
  euros        | "10€"
  sign         | "&"
}

table Punctuation | opening: Str | closing: Str {
  bare            | ""           | ""
  period          | ""           | "."
  quotes          | "“"          | ",”"
  brackets        | "("          | ")"
}

table Gap       | text: Str {
  space         | " "
  em_dash       | "—"
  en_dash       | "–"
  two_hyphens   | "--"
  three_hyphens | "---"
  ellipsis      | "…"
  three_periods | "..."
  four_periods  | "...."
  spaced_dash   | " — "
  two_marks     | "…—"
}

data Piece { spelling: Spelling, punctuation: Punctuation, gap: Gap }

fn Piece.written(self, word: Str) -> Text {
  "{@punctuation.opening}{word}{@punctuation.closing}{@gap.text}"
}

test "a chosen slip changes the first word that matches and nothing else, whatever is between words" (
  pieces: List<Piece>,
) {
  issued: List<Text> = pieces.map(piece => piece.written(piece.spelling.text))
  for sought in Spelling.all {
    first = pieces.find_where(piece => piece.spelling.text.equals_no_case_ascii(sought.text))
    expected = first.map(at => {
      changed =
        pieces[at].written(if pieces[at].spelling is :capital { "An eel" } else { "an eel" })
      "{issued[..at].join("")}{changed}{issued[at + 1..].join("")}"
    })

    expect substitute(issued.join(""), "an eel", sought.text) == expected
  }
}

test "an old word with a dash or an ellipsis inside matches as a whole, beside any other" {
  inside = each(Gap.all.filter(gap => not gap.text.has(' '))).text
  gap = each(Gap.all).text
  others = "13{inside}4{gap}3{inside}45{gap}3 4{gap}3"
  expect substitute("{others}{gap}(3{inside}4){gap}3{inside}4", "5", "3{inside}4")
    == "{others}{gap}(5){gap}3{inside}4"
}

test "% and every currency sign are part of a slip's word, and no other symbol is" {
  ranges = (unicode.category_ranges("P") else []) + (unicode.category_ranges("S") else [])
  currencies = unicode.category_ranges("Sc") else panic("Unicode has currency signs")
  expect ranges.size > currencies.size
  for range in ranges.chunks(2) {
    for code in range[0]..=range[1] {
      symbol = Char.of(u32(code)) else panic("a symbol is a character")
      is_sign = symbol == '%' or currencies.chunks(2).any(signs => signs[0] <= code <= signs[1])
      for sum in ["{symbol}5", "5{symbol}"] {
        if is_sign {
          expect substitute("Pay 5 or ({sum}).", "half", sum) == "Pay 5 or (half)."
          expect substitute("Pay ({sum}) or 5.", sum, "5") == "Pay ({sum}) or {sum}."
        } else {
          expect substitute("Pay {sum} or 5.", "6", "5") == "Pay {sum.replace("5", "6")} or 5."
        }
      }
    }
  }
}
