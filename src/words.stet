// Breaks text into words that can be compared, in the same way for addresses and the register.
import text_search
import unicode

// The words of a text, without case, accents or punctuation. "St. John's" has "st" and "johns".
pub fn of(text: Str) -> List<Text> {
  // NFKC turns "½" into digits, so that it can't pass for a mistyped letter.
  folded = text_search.fold(unicode.nfkc(text)).replace("'", "").replace("’", "")
  unicode
    .split_where(folded, c => c.is_space() or unicode.is_punctuation_or_symbol(c))
    .filter(word => not word.is_empty())
    .map(word => copy word)
}

pub fn has_digit(word: Str) -> Bool {
  for c in word.chars {
    if unicode.is_digit(c) { return true }
  }

  false
}
