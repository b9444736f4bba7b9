// Splits an address into parts. Without commas, only the register can tell where the street ends
// and the town begins, so this gives every reading, and leaves the choice to the scores.
import ./house_numbers { HouseNumber }
import ./places { ListedPlace, Places }
import ./tokens {
  Token, are_apart, are_in_order, are_moved, lettered_number, pieces_of, rest_of_field, text_of,
  tokens_of, words_of,
}
import ./towns
import ./units { is_lone_letter, may_begin_unit, remove_units }
import ./words

part proofs/addresses

pub const max_address_size = 300

pub data Reading {
  number: HouseNumber,
  street: List<Text>,
  town: List<Text>,                 // with the region, if that's given
  listed_town: List<Text>? = none,  // the same letters, as the register parts them into words
  town_fields: List<Int>,           // for each word of `town`, the commas since the street began
  named: towns.Named,
  postcode: List<Text>,
  has_number_after_street: Bool,  // The postcode's first word follows the street with no comma.
  is_verbatim: Bool = false,      // The street is as it was written, with any units left in.
  cuts_town: Bool = false,        // Some of a register's town was taken for a unit or a postcode.
}

// Where a reading puts a letter that could be the house number's or the street's, in lower case.
pub type LooseLetter = in_number(Text) | in_street(Text)

pub fn Reading.loose_letter(self) -> LooseLetter? {
  if @number.written.cut(' ') is (_, some(letter)) { return :in_number(letter.lower_ascii()) }
  first = try @street.first()

  // A double number takes no letter, but streets are scored as they are for its first number.
  if house_numbers.with_letter(@number.without_second(), first) is none {
    none
  } else {
    :in_street(first)
  }
}

// The town's words before the street's comma, and those after it.
pub fn Reading.town_around_comma(self) -> ([Text], [Text]) {
  size = @town_fields.count(commas => commas == 0)
  (@town[..size], @town[size..])
}

pub data Parts {
  extra: Text,  // a flat or a building's name, which isn't matched but is kept for the result
  readings: List<Reading>,
}

// The readings may differ on whether the number has a letter, but not on its digits.
pub spec fn Parts.is_one_house(self) -> Bool {
  every reading in @readings { reading.number.is_same_house(@readings[0].number) }
}

pub type Unreadable = too_long | no_house_number | unclear_house_number

// The number is a whole word of the text, and each word ahead of it is "No" or is in `extra`.
pub spec fn is_read_from(text: Str, number: HouseNumber, extra: Str) -> Bool {
  tokens_of(text) returns _ and any first in tokens_of(text) {
    is_number_at(number, first, tokens_of(text)) and every token in tokens_of(text) {
      if token.start < first.start { extra.contains(token.text) or token.is_no() }
    }
  }
}

// Each word of the text is in `extra` or the reading, or is "No".
pub spec fn drops_nothing(text: Str, reading: Reading, extra: Str) -> Bool {
  tokens_of(text) returns _ and every token in tokens_of(text) {
    extra.contains(token.text)
      or reading.number.written.bytes.contains(token.without_stop())
      or reading.has_words_of(token)
      or token.is_no()
  }
}

pub fn split(text: Str, known: Places) -> Parts fails Unreadable {
  claim if succeeds {
    every reading in result.readings {
      is_read_from(text, reading.number, result.extra)
        and drops_nothing(text, reading, result.extra)
    }
  }

  claim if succeeds { result.is_one_house() }

  if text.size > max_address_size { fail :too_long }
  all = tokens_of(text)
  var tokens = copy all
  extra = remove_extra(edit tokens, known)
  if tokens.first() is some(first) and words.of(first.text) == ["no"] { tokens.remove(0) }
  prove are_in_order(tokens) and every token in tokens { all.has(token) }
  prove every token in all {
    tokens.has(token) or extra.contains(token.text) or token.is_no()
  }

  if tokens.is_empty() or not tokens[0].text[0].is_digit() { fail :no_house_number }
  after_number = all.filter(token => token.start > tokens[0].start)
  verbatim = verbatim_streets(after_number, known)
  if tokens.size < 2 and verbatim.is_empty() { fail :no_house_number }
  prove every token in all {
    if token.start < tokens[0].start { extra.contains(token.text) or token.is_no() }
  }

  number = HouseNumber.read(tokens[0].text.trim_suffix(".")) else fail :unclear_house_number
  prove is_number_at(number, tokens[0], all)
  prove is_read_from(text, number, extra)
  var readings = readings_of(number, tokens[1..], all, known)
  prove appears_at(number.written.bytes, tokens[0].without_stop(), 0)
  prove every reading in readings { drops_nothing(text, reading, extra) }

  // In "13 Apt 4 B", the letter is beside the number only because the unit has been removed.
  if lettered_number(tokens) is some(lettered) and not are_apart(tokens[0], tokens[1], all) {
    prove is_read_from(text, lettered, extra)
    proof house_numbers.letter_keeps_house(number, lettered)
    prove appears_at(lettered.written.bytes, tokens[0].without_stop(), 0)
    prove appears_at(lettered.written.bytes, tokens[1].without_stop(), number.written.size + 1)
    readings.append(readings_of(lettered, tokens[2..], all, known))
  }

  // These go last, so that they only count where they score more than the others.
  readings.append(verbatim_readings(number, after_number, verbatim, known))
  Parts { extra, readings }
}

// If a street's name might lose a word to a unit, or has a comma, returns the key that finds it.
pub fn verbatim_key(name: Str) -> Text? {
  tokens = tokens_of(name)
  if tokens.any(token => token.field > 0 or may_begin_unit(token)) { key_of(tokens) } else { none }
}

fn key_of(tokens: [Token]) -> Text { tokens.map(token => token.text).join("").lower_ascii() }

// Each way to read the tokens as such a street, with this many words, a comma and a row's place.
fn verbatim_streets(tokens: [Token], known: Places) -> List<(Size, ListedPlace)> {
  var found = List<(Size, ListedPlace)>()
  for end in 1..tokens.size {
    if tokens[end].field > tokens[end - 1].field and known.has_street(key_of(tokens[..end])) {
      for place in known.read(pieces_of(tokens[end..])) {
        found.push((words_of(tokens[..end]).size, place))
      }
    }
  }

  found
}

fn verbatim_readings(
  number: HouseNumber,
  tokens: [Token],
  streets: [(Size, ListedPlace)],
  known: Places,
) -> List<Reading> {
  claim every reading in result {
    reading.number == number and every token in tokens { reading.has_words_of(token) }
  }

  streets.map(((size, place)) => {
    Reading {
      ..reading_of(number, words_of(tokens), fields_of(tokens), size, size, place, known),
      is_verbatim: true,
    }
  })
}

// Removes the units and any building's name, and returns them as they go in the result.
fn remove_extra(edit tokens: List<Token>, known: Places) -> Text {
  proved require are_in_order(tokens)
  claim are_moved(old tokens, tokens, [result])

  units = remove_units(edit tokens, known)
  building = remove_building(edit tokens)
  (units + building).join(", ")
}

// Whether all that follows one of the address's commas is a row's place.
pub fn ends_in_place(text: Str, known: Places) -> Bool {
  tokens = tokens_of(text)
  pieces = pieces_of(tokens)
  for at in 1..tokens.size {
    follows_comma = tokens[at].field > tokens[at - 1].field
    if follows_comma and not known.read(pieces[at..]).is_empty() { return true }
  }

  false
}

// Removes and returns the fields before the first one that has a digit, such as "Rose Cottage".
fn remove_building(edit tokens: List<Token>) -> List<Text> {
  proved require are_in_order(tokens)
  claim are_moved(old tokens, tokens, result)

  numbered = tokens.first_where(token => words.has_digit(token.text))?.field else return []
  size = tokens.count(token => token.field < numbered)
  names = tokens[..size].chunks_by(token => token.field).map(field => text_of(field))
  tokens.remove_range(0, size)
  names
}

// The street is one or more words, and has no comma in it. What follows its comma may be a row's
// place. Of any other words, those with digits are the postcode.
fn readings_of(
  number: HouseNumber,
  tokens: [Token],
  with_units: [Token],
  known: Places,
) -> List<Reading> {
  claim every reading in result {
    reading.number == number and every token in tokens { reading.has_words_of(token) }
  }

  field = rest_of_field(tokens)
  all = words_of(tokens)
  fields = fields_of(tokens)
  before_comma = fields.count(commas => commas == 0)
  longest = longest_street(field, with_units)
  listed = known.read(pieces_of(tokens[field.size..]))
  ways: List<ListedPlace?> = if listed.is_empty() { [none] } else { listed.map(it => some(it)) }
  town = town_after_street(tokens[field.size..], with_units, known)
  ways.flat_map(place => {
    List.filled_by(longest, last => {
      reading_of(number, all, fields, last + 1, before_comma, place, known).checked_for(town)
    })
  })
}

// The words of the longest of the register's towns that follows the street's comma, if any does.
// They may look like a unit, but one with a "#" is a unit.
fn town_after_street(rest: [Token], with_units: [Token], known: Places) -> List<Text> {
  first = rest.first() else return []
  field = with_units.filter(token => token.field == first.field and token.start >= first.start)
  all = words_of(field[..field.find_where(token => token.text.has('#')) else field.size])
  all[..known.mentions(all).last_where(it => it.is_exact)?.size else 0]
}

// Notes whether the reading has all of the town that follows the street's comma.
fn Reading.checked_for(take self, town: [Text]) -> Reading {
  claim result.number == @number and every word: Text { result.has(word) == @has(word) }

  cuts_town = not @town_around_comma().1.starts_with(town)
  Reading { ..self, cuts_town }
}

// For each of the tokens' words, how many commas are between the first token and it.
fn fields_of(tokens: [Token]) -> List<Int> {
  tokens.flat_map(token => List.filled(words.of(token.text).size, token.field - tokens[0].field))
}

// How many words the street may have. In "High St Apt 4 W Ely", the letter can't be one of them.
fn longest_street(field: [Token], with_units: [Token]) -> Size {
  var size = 0
  for at, token in field {
    if size > 0 and is_lone_letter(token) and are_apart(field[at - 1], token, with_units) { break }
    size += words.of(token.text).size
  }

  size
}

fn reading_of(
  number: HouseNumber,
  all: [Text],
  fields: [Int],
  street_size: Size,
  before_comma: Int,
  place: ListedPlace?,
  known: Places,
) -> Reading {
  claim result.number == number and every word in all { result.has(word) }

  place_start = if place is none { all.size } else { before_comma }
  postcode_start = place_start + (place?.town_size else 0)
  loose = all[street_size..place_start]
  town = loose.filter(word => not words.has_digit(word)) + all[place_start..postcode_start]
  var town_fields = List<Int>()
  for at in street_size..postcode_start {
    if at >= place_start or not words.has_digit(all[at]) { town_fields.push(fields[at]) }
  }

  Reading {
    number,
    street: all[..street_size],
    named: towns.named(town, town_fields, known),
    town,
    listed_town: if loose.is_empty() { place?.town } else { none },
    town_fields,
    postcode: loose.filter(word => words.has_digit(word)) + all[postcode_start..],
    has_number_after_street: street_size < before_comma and words.has_digit(all[street_size]),
  }
}
