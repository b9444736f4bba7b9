// House numbers, and the ranges of them that a street has.

// Only `read` makes one, and nothing can change it afterward.
pub type HouseNumber {
  pub readonly written: Text,  // as the customer wrote it, such as "12b"
  pub readonly value: Int,     // what its digits say
}
  claim @written.bytes[..@written.bytes.skip(0, digits)].parse_digits(10) == @value

const max_digits = 18  // as many as always fit in an Int
const digits = ascii_set("0123456789")

// Reads digits and at most one letter after them, as in "12", "12b" or "12 B".
pub fn HouseNumber.read(word: Str) -> HouseNumber? {
  claim if result is some(number) { number.written == word }

  digit_count = word.bytes.skip(0, digits)
  if digit_count > max_digits or not is_suffix(word.bytes[digit_count..]) { return none }
  HouseNumber { written: word, value: try word.bytes[..digit_count].parse_digits(10) }
}

// "12 B" is checked against the same ranges as "12".
pub proof fn letter_keeps_value(plain: HouseNumber, lettered: HouseNumber) {
  require lettered.written.starts_with(plain.written + " ")
  claim lettered.value == plain.value
}

// I, L and O are left out because they may be mistyped digits: is "1O" house 1, or house 10?
fn is_suffix(rest: [u8]) -> Bool {
  match rest {
    [] => true
    [letter] | [' ', letter] => letter.is_letter() and letter.lower_ascii() is not 'i' | 'l' | 'o'
    else => false
  }
}

pub type Side = odd | even | both

pub data Range { first: Int, last: Int, side: Side }

pub fn Range.has(self, number: Int) -> Bool {
  is_on_side = match @side {
    :odd => number % 2 != 0
    :even => number % 2 == 0
    :both => true
  }

  @first <= number <= @last and is_on_side
}
