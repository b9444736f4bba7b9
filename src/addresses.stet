// Splits an address into its house number, its `extra`, and each way to read the rest. The steps
// are in tokens.stet, units.stet and readings.stet.
import ./house_numbers { HouseNumber }
import ./places { Places }
import ./readings { Reading, places_after_verbatim_street, readings_of, verbatim_readings }
import ./tokens {
  Token, are_apart, are_in_order, are_moved, lettered_number, pieces_of, text_of, tokens_of,
}
import ./units { remove_units }
import ./words

pub const max_address_size = 300

pub data Parts {
  extra: Text,  // a flat or a building's name, which isn't matched but is kept for the result
  readings: List<Reading>,
}

// The readings may differ on whether the number has a letter, but not on its digits.
pub spec fn Parts.is_one_house(self) -> Bool {
  every reading in @readings { reading.number.is_same_house(@readings[0].number) }
}

pub type Unreadable = too_long | no_house_number | unclear_house_number

// The number is a whole word of the text, and each word ahead of it is "No" or is in `extra`.
pub spec fn is_read_from(text: Str, number: HouseNumber, extra: Str) -> Bool {
  tokens_of(text) returns _ and any first in tokens_of(text) {
    is_number_at(number, first, tokens_of(text)) and every token in tokens_of(text) {
      if token.start < first.start { extra.contains(token.text) or token.is_no() }
    }
  }
}

// The number is this word without a full stop, and perhaps then the next word, which is its letter.
spec fn is_number_at(number: HouseNumber, first: Token, tokens: [Token]) -> Bool {
  word = first.without_stop()
  number.written == word or any letter in tokens {
    letter.start > first.start
      and number.written == word + " " + letter.text
      and every other in tokens { other.start <= first.start or other.start >= letter.start }
  }
}

// Each word of the text is in `extra` or the reading, or is "No".
pub spec fn drops_nothing(text: Str, reading: Reading, extra: Str) -> Bool {
  tokens_of(text) returns _ and every token in tokens_of(text) {
    extra.contains(token.text)
      or reading.number.written.bytes.contains(token.without_stop())
      or reading.has_words_of(token)
      or token.is_no()
  }
}

pub fn split(text: Str, known: Places) -> Parts fails Unreadable {
  claim if succeeds {
    every reading in result.readings {
      is_read_from(text, reading.number, result.extra)
        and drops_nothing(text, reading, result.extra)
    }
  }

  claim if succeeds { result.is_one_house() }

  if text.size > max_address_size { fail :too_long }
  all_tokens = tokens_of(text)
  var tokens = copy all_tokens
  extra = remove_extra(edit tokens, known)
  if tokens.first() is some(first) and words.of(first.text) == ["no"] { tokens.remove(0) }
  prove are_in_order(tokens) and every token in tokens { all_tokens.has(token) }
  prove every token in all_tokens {
    tokens.has(token) or extra.contains(token.text) or token.is_no()
  }

  if tokens.is_empty() or not tokens[0].text[0].is_digit() { fail :no_house_number }
  after_number = all_tokens.filter(token => token.start > tokens[0].start)
  verbatim = places_after_verbatim_street(after_number, known)
  if tokens.size < 2 and verbatim.is_empty() { fail :no_house_number }
  prove every token in all_tokens {
    if token.start < tokens[0].start { extra.contains(token.text) or token.is_no() }
  }

  number = HouseNumber.read(tokens[0].text.trim_suffix(".")) else fail :unclear_house_number
  prove is_number_at(number, tokens[0], all_tokens)
  prove is_read_from(text, number, extra)
  var readings = readings_of(number, tokens[1..], all_tokens, known)
  prove appears_at(number.written.bytes, tokens[0].without_stop(), 0)
  prove every reading in readings { drops_nothing(text, reading, extra) }

  // In "13 Apt 4 B", the letter is beside the number only because the unit has been removed.
  if lettered_number(tokens) is some(lettered) and not are_apart(tokens[0], tokens[1], all_tokens) {
    prove is_read_from(text, lettered, extra)
    proof house_numbers.letter_keeps_house(number, lettered)
    prove appears_at(lettered.written.bytes, tokens[0].without_stop(), 0)
    prove appears_at(lettered.written.bytes, tokens[1].without_stop(), number.written.size + 1)
    readings.append(readings_of(lettered, tokens[2..], all_tokens, known))
  }

  // These go last, so that they only count where they score more than the others.
  readings.append(verbatim_readings(number, after_number, verbatim, known))
  Parts { extra, readings }
}

// Removes the units and any building's name, and returns them as they go in the result.
fn remove_extra(edit tokens: List<Token>, known: Places) -> Text {
  proved require are_in_order(tokens)
  claim are_moved(old tokens, tokens, [result])

  units = remove_units(edit tokens, known)
  building = remove_building(edit tokens)
  (units + building).join(", ")
}

// Removes and returns the fields before the first one that has a digit, such as "Rose Cottage".
fn remove_building(edit tokens: List<Token>) -> List<Text> {
  proved require are_in_order(tokens)
  claim are_moved(old tokens, tokens, result)

  numbered = tokens.first_where(token => words.has_digit(token.text))?.field else return []
  size = tokens.count(token => token.field < numbered)
  names = tokens[..size].chunks_by(token => token.field).map(field => text_of(field))
  tokens.remove_range(0, size)
  names
}

// Whether all that follows one of the address's commas is a row's place.
pub fn ends_in_place(text: Str, known: Places) -> Bool {
  tokens = tokens_of(text)
  pieces = pieces_of(tokens)
  for at in 1..tokens.size {
    follows_comma = tokens[at].field > tokens[at - 1].field
    if follows_comma and not known.read(pieces[at..]).is_empty() { return true }
  }

  false
}
