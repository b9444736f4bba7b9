// Cuts an address's text into tokens, each of which knows where it came from.
import ./house_numbers { HouseNumber }
import ./places { Piece }
import ./units
import ./words

part proofs/tokens

// What's between spaces or commas, as it was written, except that "St#4" is "St" and "#4".
pub data Token {
  text: Str,
  start: Size,                // where it is in the address
  field: Int,                 // how many commas come before it
  is_attached: Bool = false,  // It touches the token before it.
}

pub fn tokens_of(text: Str) -> List<Token> {
  claim are_words_of(result, text, text.size)

  var tokens = between_gaps(text)
  for at in reverse 0..tokens.size { split_off_units(edit tokens, at, proof_only(text)) }
  tokens
}

// This doesn't use `unicode.words`, which tells a proof nothing about where its words come from.
fn between_gaps(text: Str) -> List<Token> {
  claim are_words_of(result, text, text.size)

  var tokens = List<Token>(), field = 0, start = 0, at = 0
  while at < text.size {
    invariant 0 <= start <= at <= text.size and is_edge(text, start)
    invariant are_words_of(tokens, text, start)

    (c, size) = text.bytes.decode_char(at) else panic("a Str is valid UTF-8")
    is_comma = c is ',' | ';' | '\n'
    if is_comma or c.is_space() {
      prove is_gap(text, at, size)
      if start < at { tokens.push(Token { text: text[start..at], start, field }) }
      if is_comma { field += 1 }
      start = at + size
    }

    at += size
  }

  if start < at { tokens.push(Token { text: text[start..], start, field }) }
  tokens
}

// Cuts a token before each "#" that touches a word, and has its label before the next comma.
fn split_off_units(edit tokens: List<Token>, at: Int, text: ProofOnly<Text>) {
  proved require are_words_of(tokens, text, text.size)
  claim are_words_of(tokens, text, text.size)

  Token { text: word, start, field, .. } = tokens[at]
  for sign in reverse 1..word.size {
    invariant are_words_of(tokens, text, text.size)
    invariant 0 <= at < tokens.size and tokens[at].start == start and sign <= tokens[at].text.size

    if word[sign] != '#' or word[sign - 1] == '#' { continue }
    tail = Token { text: tokens[at].text[sign..], start: start + sign, field, is_attached: true }
    if units.begins_attached_unit(tail, tokens[at + 1..]) {
      tokens[at].text = word[..sign]
      tokens.insert(at + 1, tail)
    }
  }
}

// The first token, and those that follow it before the next comma.
pub fn rest_of_field(tokens: [Token]) -> [Token] {
  tokens[..tokens.find_where(token => token.field != tokens[0].field) else tokens.size]
}

// Whether something came between these two of the address's tokens.
pub fn are_apart(left: Token, right: Token, all_tokens: [Token]) -> Bool {
  all_tokens.any(token => left.start < token.start < right.start)
}

// The tokens as they were written, with one space for each gap.
pub fn text_of(tokens: [Token]) -> Text {
  claim every token in tokens { result.contains(token.text) }

  var text = ""
  for at, token in tokens {
    if at > 0 and not token.is_attached { text.push(' ') }
    text.add(token.text)
  }

  text
}

pub fn words_of(tokens: [Token]) -> List<Text> {
  claim every token in tokens {
    words.of(token.text) returns _ and every word in words.of(token.text) { result.has(word) }
  }

  tokens.flat_map(token => words.of(token.text))
}

pub fn pieces_of(tokens: [Token]) -> List<Piece> { tokens.map(token => Piece.of(token.text)) }

// Reads the first two tokens as one house number, if they can be. A letter by itself may belong to
// the number ("12 B High St") or the street ("12 B Street").
pub fn lettered_number(tokens: [Token]) -> HouseNumber? {
  claim if result is some(it) {
    tokens.size >= 2 and it.written == tokens[0].text.trim_suffix(".") + " " + tokens[1].text
  }

  [number, letter, ..] = tokens else return none
  house_numbers.with_letter(number.text.trim_suffix("."), letter.text)
}
