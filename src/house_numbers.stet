// House numbers, and the ranges of them that a street has.

// Only `read` makes one, and nothing can change it afterward.
pub type HouseNumber {
  pub readonly written: Text,  // as the customer wrote it, such as "12b" or "13-15"
  pub readonly first: Int,     // what its first digits say
  pub readonly second: Int?,   // what follows the dash, if it's a double number
}
  claim @written.bytes[..@written.bytes.skip(0, digits)].parse_digits(10) == @first

  // Whatever follows a dash is the second number, so it can't go unchecked.
  claim match after_dash(@written.bytes) {
    some(rest) => @second is some(second) and rest.parse_digits(10) == second and @first < second
    none => @second is none
  }

const max_digits = 18  // as many as always fit in an Int
const digits = ascii_set("0123456789")

// What follows a hyphen or an en dash, if one comes straight after the word's first digits.
spec fn after_dash(word: [u8]) -> [u8]? {
  opaque

  rest = word[word.skip(0, digits)..]
  if rest.starts_with("-") { rest[1..] } else if rest.starts_with("–") { rest[3..] } else { none }
}

// Two numbers of 1 to 18 digits are joined by one dash, and the second is the greater.
spec fn is_double(word: [u8]) -> Bool {
  left = word[..word.skip(0, digits)]
  after_dash(word) is some(right)
    and 1 <= left.size <= 18
    and 1 <= right.size <= 18
    and left.parse_digits(10) is some(first)
    and right.parse_digits(10) is some(second)
    and first < second
}

// Reads digits and at most one letter after them, as in "12", "12b" or "12 B", or else a double
// number, as in "13-15".
pub fn HouseNumber.read(word: Str) -> HouseNumber? {
  claim if result is some(number) { number.written == word }
  claim (result?.second is not none) == is_double(word.bytes)

  digit_count = word.bytes.skip(0, digits)
  first = try read_digits(word.bytes[..digit_count])
  rest = word.bytes[digit_count..]
  if is_suffix(rest) { return HouseNumber { written: word, first, second: none } }
  second = try read_digits(try (rest.strip_prefix("-") else rest.strip_prefix("–")))
  if second > first { HouseNumber { written: word, first, second } } else { none }
}

// Reads a number and the lone letter after it. N, S, E and W are directions, and never the
// number's.
pub fn with_letter(number: Str, letter: Str) -> HouseNumber? {
  claim if result is some(it) { it.written == number + " " + letter }

  if letter.lower_ascii() is "n" | "s" | "e" | "w" { return none }
  HouseNumber.read("{number} {letter}")
}

fn read_digits(text: [u8]) -> Int? {
  if text.size > max_digits { none } else { text.parse_digits(10) }
}

// As it was written, less any dash and second number.
pub fn HouseNumber.without_second(self) -> Str {
  if @second is none { @written } else { @written[..@written.bytes.skip(0, digits)] }
}

// Whether these are checked against the same ranges.
pub spec fn HouseNumber.is_same_house(self, other: HouseNumber) -> Bool {
  @first == other.first and @second == other.second
}

// "12 B" is checked against the same ranges as "12".
pub proof fn letter_keeps_house(plain: HouseNumber, lettered: HouseNumber) {
  require lettered.written.starts_with(plain.written + " ")
  claim lettered.is_same_house(plain)
}

// I, L and O are left out because they may be mistyped digits: is "1O" house 1, or house 10?
fn is_suffix(rest: [u8]) -> Bool {
  match rest {
    [] => true
    [letter] | [' ', letter] => letter.is_letter() and letter.lower_ascii() is not 'i' | 'l' | 'o'
    else => false
  }
}

pub type Side = odd | even | both

pub data Range { first: Int, last: Int, side: Side }

pub fn Range.has(self, number: Int) -> Bool {
  is_on_side = match @side {
    :odd => number % 2 != 0
    :even => number % 2 == 0
    :both => true
  }

  @first <= number <= @last and is_on_side
}
