// The ways to read what follows a house number. Without commas, only the register can tell where
// the street ends and the town begins, so this gives every reading, and leaves the choice to the
// scores.
import ./house_numbers { HouseNumber }
import ./places { ListedPlace, Places }
import ./tokens { Token, are_apart, pieces_of, rest_of_field, tokens_of, words_of }
import ./towns { Town }
import ./units
import ./words

pub data Reading {
  number: HouseNumber,
  street: List<Text>,
  town: Frozen<Town>,  // shared with each of its queries
  postcode: List<Text>,
  has_number_after_street: Bool,  // The postcode's first word follows the street with no comma.
  is_verbatim: Bool = false,      // The street is as it was written, with any units left in.
}

// Where a reading puts a letter that could be the house number's or the street's, in lower case.
pub type LooseLetter = in_number(Text) | in_street(Text)

pub fn Reading.loose_letter(self) -> LooseLetter? {
  if @number.written.cut(' ') is (_, some(letter)) { return :in_number(letter.lower_ascii()) }
  first = try @street.first()

  // A double number takes no letter, but streets are scored as they are for its first number.
  if house_numbers.with_letter(@number.without_second(), first) is none {
    none
  } else {
    :in_street(first)
  }
}

spec fn Reading.has(self, word: Text) -> Bool {
  @street.has(word) or @town.words.has(word) or @postcode.has(word)
}

pub spec fn Reading.has_words_of(self, token: Token) -> Bool {
  words.of(token.text) returns _ and every word in words.of(token.text) { @has(word) }
}

// The street is one or more words, and has no comma in it. What follows its comma may be a row's
// place. `tokens` follow the number and have no units, and `with_units` is the whole address.
pub fn readings_of(
  number: HouseNumber,
  tokens: [Token],
  with_units: [Token],
  known: Places,
) -> List<Reading> {
  claim every reading in result {
    reading.number == number and every token in tokens { reading.has_words_of(token) }
  }

  street_field = rest_of_field(tokens)
  later_fields = tokens[street_field.size..]
  line = Line.of(number, tokens, town_after_street(later_fields, with_units, known))
  longest = longest_street(street_field, with_units)
  listed = known.read(pieces_of(later_fields))
  ways: List<ListedPlace?> = if listed.is_empty() { [none] } else { listed.map(it => some(it)) }
  var readings = List<Reading>()
  for place in ways {
    for street_size in 1..=longest {
      if line.read(street_size, place, known) is some(reading) { readings.push(reading) }
    }
  }

  readings
}

// How many words the street may have. In "High St Apt 4 W Ely", the letter can't be one of them.
fn longest_street(field: [Token], with_units: [Token]) -> Size {
  var size = 0
  for at, token in field {
    if size > 0 and units.is_lone_letter(token) and are_apart(field[at - 1], token, with_units) {
      break
    }

    size += words.of(token.text).size
  }

  size
}

// The words of the longest of the register's towns that follows the street's comma, if any does.
// They may look like a unit, but one with a "#" is a unit.
fn town_after_street(later_fields: [Token], with_units: [Token], known: Places) -> List<Text> {
  first = later_fields.first() else return []
  field = with_units.filter(token => token.field == first.field and token.start >= first.start)
  written = words_of(field[..field.find_where(token => token.text.has('#')) else field.size])
  written[..known.mentions(written).last_where(it => it.is_exact)?.size else 0]
}

// If a street's name might lose a word to a unit, or has a comma, returns the key that finds it.
pub fn verbatim_key(name: Str) -> Text? {
  tokens = tokens_of(name)
  if tokens.any(token => token.field > 0 or units.may_begin_unit(token)) {
    key_of(tokens)
  } else {
    none
  }
}

fn key_of(tokens: [Token]) -> Text { tokens.map(token => token.text).join("").lower_ascii() }

// Each row's place that the tokens end in, if all before it is such a street and a comma.
pub fn places_after_verbatim_street(tokens: [Token], known: Places) -> List<ListedPlace> {
  var found = List<ListedPlace>()
  for end in 1..tokens.size {
    if tokens[end].field > tokens[end - 1].field and known.has_street(key_of(tokens[..end])) {
      found.append(known.read(pieces_of(tokens[end..])))
    }
  }

  found
}

// For each of those places, the reading whose street is all that comes before it.
pub fn verbatim_readings(
  number: HouseNumber,
  tokens: [Token],
  listed: [ListedPlace],
  known: Places,
) -> List<Reading> {
  claim every reading in result {
    reading.number == number and every token in tokens { reading.has_words_of(token) }
  }

  listed.filter_map(place => {
    line = Line.of(number, tokens)
    Reading {
      ..try line.read(street_size: line.words.size - place.size, place, known),
      is_verbatim: true,
    }
  })
}

// A house number and the words that follow it, which each reading divides in its own way.
data Line {
  number: HouseNumber,
  words: List<Text>,
  commas: List<Int>,  // for each word, how many there have been since the street began
  town_after_street: List<Text>,
}

fn Line.of(number: HouseNumber, tokens: [Token], take town_after_street: List<Text> = []) -> Line {
  commas =
    tokens.flat_map(token => List.filled(words.of(token.text).size, token.field - tokens[0].field))
  Line { number, words: words_of(tokens), commas, town_after_street }
}

// The street is the first words, and the row's place, if there is one, is the last. Of any words
// between them, those with digits are the postcode and the others are the town. Returns none if
// the rules for towns don't let the street end there.
fn Line.read(self, street_size: Size, place: ListedPlace?, known: Places) -> Reading? {
  claim if result is some(reading) {
    reading.number == @number and every word in @words { reading.has(word) }
  }

  place_start = @words.size - (place?.size else 0)
  postcode_start = place_start + (place?.town_size else 0)
  street = @words[..street_size]
  between = @words[street_size..place_start]
  var town_commas = List<Int>()
  for at in street_size..postcode_start {
    if at >= place_start or not words.has_digit(@words[at]) { town_commas.push(@commas[at]) }
  }

  written = towns.Written {
    words: between.filter(word => not words.has_digit(word)) + @words[place_start..postcode_start],
    commas: town_commas,
    as_listed: if between.is_empty() { place?.town } else { none },
  }

  town = try Town.read(written, street, @town_after_street, known)
  Reading {
    number: @number,
    street,
    town: Frozen.of(town),
    postcode: between.filter(word => words.has_digit(word)) + @words[postcode_start..],
    has_number_after_street: @commas.get(street_size) == 0 and words.has_digit(@words[street_size]),
  }
}
