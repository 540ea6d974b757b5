// One word of a clause. What counts as punctuation is up to the caller, since chance garbles and
// slips have different rules for that.
import unicode

pub data Word { opening: Str, letters: Str, closing: Str }

// If the text is all punctuation, all of it goes in `opening`.
pub fn Word.split(text: Str, is_punctuation: fn(Char) -> Bool) -> Word {
  (opening, rest) = unicode.split_prefix_where(text, is_punctuation)
  (letters, closing) = unicode.split_suffix_where(rest, is_punctuation)
  Word { opening, letters, closing }
}

pub fn Word.key(self) -> Text { unicode.name_key(@letters) }

// Puts `other` in the place of the word, and keeps the word's capital and punctuation.
pub fn Word.respell(self, other: Str) -> Text {
  is_capital = unicode.first_graphemes(@letters, 1).chars.any(unicode.is_upper)
  initial = unicode.first_graphemes(other, 1)
  cased = if is_capital { unicode.upper(initial) } else { "{initial}" }
  "{@opening}{cased}{other.trim_prefix(initial)}{@closing}"
}
