// Breaks text into words that can be compared, in the same way for addresses and the register.
import text_search
import unicode

// The words of a text, without case, accents or punctuation. "St. John's" has "st" and "johns".
pub fn of(text: Str) -> List<Text> {
  // These go first, since NFKC turns "´" into a space and an accent.
  joined = unicode.split_where(text, is_odd_apostrophe).join("")

  // NFKC turns "½" into digits, so that it can't pass for a mistyped letter.
  folded = text_search.fold(unicode.nfkc(joined)).replace("'", "")
  unicode
    .split_where(folded, c => c.is_space() or unicode.is_punctuation_or_symbol(c))
    .filter(word => not word.is_empty())
    .map(word => copy word)
}

// Folding turns the other kinds into "'".
fn is_odd_apostrophe(c: Char) -> Bool { c is '´' | '`' | '‛' }

pub fn has_digit(word: Str) -> Bool {
  for c in word.chars {
    if unicode.is_digit(c) { return true }
  }

  false
}
