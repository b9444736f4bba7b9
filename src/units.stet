// Finds an address's units. A unit has one of three forms, which `unit_size` tries in this order:
//
//     an ordinal floor   "2nd Floor"
//     a flat's number    "4B", once the street's comma has passed
//     a labeled unit     a unit word, perhaps a number sign, a label, and perhaps an ending, as in
//                        "Apt 4", "Flat No. 4", "#4", "Apt 4 B" and "Unit 4 & 5"
//
// The first two forms, and an ending, need a comma or the end of the address next. A labeled unit's
// parts may touch, so it's one token in "Apt#4" and three in "Apt # 4".
import unicode
import ./places { Places }
import ./tokens {
  Token, are_in_order, are_moved, lettered_number, pieces_of, rest_of_field, text_of, tokens_of,
}
import ./words

const unit_words: List<Text> = [
  "#", "apartment", "apt", "flat", "floor", "room", "ste", "suite", "unit",
]

const number_signs: List<Text> = ["#", "no"]
const max_tokens_to_label = 3  // a word, a number sign and a label

// Removes and returns each "Apt 4" or "#4", so that its number isn't taken for the house's.
pub fn remove_units(edit tokens: List<Token>, known: Places) -> List<Text> {
  proved require are_in_order(tokens)
  claim are_moved(old tokens, tokens, result)

  var units = List<Text>()
  for span in reverse find_units(tokens, known) {
    units.insert(0, text_of(tokens[span.start..span.end]))
    tokens.remove_range(span.start, span.end)
  }

  units
}

// Where the address's last unit ends, or 0 if it has none.
pub fn end_of_units(text: Str, known: Places) -> Int {
  tokens = tokens_of(text)
  last = tokens[(find_units(tokens, known).last() else return 0).end - 1]
  last.start + last.text.size
}

// Some tokens in a row, by their positions.
data Span { start: Int, end: Int }

fn find_units(tokens: [Token], known: Places) -> List<Span> {
  var units = List<Span>(), others = List<Token>(), at = 0
  while at < tokens.size {
    size = unit_size(tokens[at..], earlier: others)
    if size == 0 { others.push(tokens[at]) } else { units.push(Span { start: at, end: at + size }) }
    at += max(size, 1)
  }

  // In "3 Camp St, Kangaroo Flat, 3555", "Flat, 3555" only looks like a unit.
  if not units.is_empty() and find_place(tokens, units, others, known) is some(place) {
    units.retain(unit => unit.end <= place.start or unit.start >= place.end)
  }

  units
}

// Finds a row's place that's all of what follows the street's comma, but for whole units at either
// end. `others` are the tokens that aren't in `units`.
fn find_place(tokens: [Token], units: [Span], others: [Token], known: Places) -> Span? {
  number = try others.find_where(token => words.has_digit(token.text))
  pieces = pieces_of(tokens)

  // A letter after the house number may be the whole street, as in "3 B, Kangaroo Flat, 3555".
  for street in [others.get(number + 1)?.field, street_field(others)].filter_map(field => field) {
    first = tokens.find_where(token => token.field > street) else continue
    for start in [first] + units.map(unit => unit.end) {
      for end in reverse units.map(unit => unit.start) + [tokens.size] {
        if not (first <= start < end) { continue }
        has_the_rest = others.all(
          token => token.field <= street
            or tokens[start].start <= token.start <= tokens[end - 1].start
        )
        if has_the_rest and not known.read(pieces[start..end]).is_empty() {
          return Span { start, end }
        }
      }
    }
  }

  none
}

// The field where the street begins, if these tokens go past the house number and any letter of its
// own.
fn street_field(tokens: [Token]) -> Int? {
  start = try tokens.find_where(token => words.has_digit(token.text))
  number_size = if lettered_number(tokens[start..]) is none { 1 } else { 2 }
  tokens[start + number_size..].first_where(token => not words.of(token.text).is_empty())?.field
}

// How many of the first tokens are a unit, or 0 if none begins there. `earlier` is what comes
// before them, without its units.
fn unit_size(tokens: [Token], earlier: [Token]) -> Size {
  field = rest_of_field(tokens)
  if is_ordinal_floor(field) { return 2 }
  if is_flat_past_street(field, earlier) { return 1 }
  labeled_unit_size(tokens, earlier)
}

fn is_ordinal_floor(tokens: [Token]) -> Bool {
  [ordinal, floor] = tokens else return false
  floor.text.trim_suffix(".").lower_ascii() == "floor"
    and after_digits(ordinal.text.lower_ascii()) is some("st" | "nd" | "rd" | "th")
}

fn is_flat_past_street(tokens: [Token], earlier: [Token]) -> Bool {
  [flat] = tokens else return false
  is_flat_number(flat.text.trim_suffix("."))
    and street_field(earlier) is some(street)
    and street < flat.field
}

// One to three digits and then a letter, as in "4B".
pub fn is_flat_number(word: Str) -> Bool {
  after_digits(word) is some(rest) and word.size - rest.size <= 3 and is_letter(rest)
}

// If the text begins with digits, returns what follows them.
fn after_digits(text: Str) -> Str? {
  count = text.bytes.find_where(byte => not byte.is_digit()) else text.size
  if count == 0 { none } else { text[count..] }
}

fn labeled_unit_size(tokens: [Token], earlier: [Token]) -> Size {
  size = size_through_label(tokens, earlier)
  if size == 0 { return 0 }
  from_label = rest_of_field(tokens[size - 1..])

  // In "Top Flat, 2nd Floor", "2nd" is the floor's, and not the flat's label.
  if is_ordinal_floor(from_label) { 0 } else { size + ending_size(from_label[1..]) }
}

// How many tokens the "B" of "Apt 4 B" or the "& 5" of "Unit 4 & 5" adds, given all that's between
// the label and the next comma.
fn ending_size(after_label: [Token]) -> Size {
  match after_label {
    [letter] if is_lone_letter(letter) => 1
    [sign, label] if sign.text == "&" and is_label(label.text) and not label.is_attached => 2
    else => 0
  }
}

// The size of a labeled unit without its ending, or 0 if the tokens don't begin with one.
fn size_through_label(tokens: [Token], earlier: [Token]) -> Size {
  if not may_begin_unit(tokens[0]) { return 0 }
  first = tokens[0].text.trim_suffix(".").lower_ascii()
  field = rest_of_field(tokens.first_items(max_tokens_to_label))

  // A unit word that stands by itself may have its label on either side of a comma.
  if unit_words.has(first) and tokens.get(1)?.text is some(next) {
    // In "Garden Flat Apt4", "Apt4" is the unit, and not the flat's label.
    if is_word_and_label(next) and not next.starts_with("#") { return 0 }
    if is_label(next) {
      return if is_house_number_next(tokens, earlier) { 0 } else { 2 }
    }

    // In "Apt #, 13 High St", the label was left blank.
    if next == "#" and field.size == 2 { return 2 }
  }

  // No other unit crosses a comma, or "Garden Flat, No. 12 High St" would lose its house number.
  for size in 1..=field.size {
    if is_word_and_label(spaced_text_of(tokens[..size])) { return size }
  }

  // A word that begins with "#" is a unit even if the rest is no label, as in "#LG".
  if first.size > 1 and first.starts_with("#") { 1 } else { 0 }
}

// In "Garden Flat, 13 High St", 13 is the house number and not a label. It follows a comma, more
// words follow it, and the street hasn't begun.
fn is_house_number_next(tokens: [Token], earlier: [Token]) -> Bool {
  [word, label, next, ..] = tokens else return false
  word.field != label.field and next.field == label.field and street_field(earlier) is none
}

// Whether a "#" that touches the word before it has its label before the next comma.
pub fn begins_attached_unit(sign: Token, later: [Token]) -> Bool {
  rest =
    [sign] + later.first_items(max_tokens_to_label - 1).filter(token => token.field == sign.field)
  is_word_and_label(spaced_text_of(rest[..size_through_label(rest, earlier: [])]))
}

// A quick test that rules out most tokens.
pub fn may_begin_unit(token: Token) -> Bool {
  lower = token.text.lower_ascii()
  unit_words.any(word => lower.starts_with(word))
}

// Whether the whole text is a unit word, perhaps a number sign, and a label.
fn is_word_and_label(text: Str) -> Bool {
  lower = text.lower_ascii()
  rest = after_word(lower, unit_words) else return false
  is_label(rest) or (after_word(rest, number_signs) is some(label) and is_label(label))
}

// If the text begins with one of these words, returns what follows it and any full stop or space. A
// word may touch a "#" or a digit, but "unity" doesn't begin with the word "unit".
fn after_word(text: Str, choices: [Text]) -> Str? {
  word = try choices.first_where(choice => text.starts_with(choice))
  rest = text[word.size..]
  next = rest.first_chars(1)
  has_ended = word == "#" or next is " " | "." | "#" or words.has_digit(next)
  if has_ended { rest.trim_prefix(".").trim_prefix(" ") } else { none }
}

fn is_label(text: Str) -> Bool {
  is_letter(text) or text.lower_ascii() == "ph" or (words.has_digit(text) and not text.has(' '))
}

fn is_letter(text: Str) -> Bool { text.char_list() is [only] and unicode.is_letter(only) }

pub fn is_lone_letter(token: Token) -> Bool { is_letter(token.text.trim_suffix(".")) }

// The tokens as they're read, so that "Flat Rd#4" is no more a unit than "Flat Rd #4" is.
fn spaced_text_of(tokens: [Token]) -> Text { tokens.map(token => token.text).join(" ") }
