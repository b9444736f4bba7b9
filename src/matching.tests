// The choice between a clear match, a question and no match, once the streets have their scores.
import ./helpers { Row, answer, offers, register_of, row_of, sample, sample_file }

test "close contests are asked about" {
  expect answer(sample(), "12 High St")
    == "ask: 12 High Street, Springfield, IL, 62704 (90); "
      + "12 High Street, Shelbyville, IL, 62565 (90); "
      + "12 Hugh Street, Springfield, IL, 62704 (75)"
  expect answer(sample(), "12 Hegh St 62704")
    == "ask: 12 High Street, Springfield, IL, 62704 (80); "
      + "12 Hugh Street, Springfield, IL, 62704 (80)"
  expect answer(sample(), "12 Maple, Springfield")
    == "ask: 12 Maple Avenue, Springfield, IL, 62704 (85); "
      + "12 Maple Court, Springfield, IL, 62704 (85)"
  expect answer(sample(), "200 Main St 62701")
    == "ask: 200 North Main Street, Springfield, IL, 62701 (85); "
      + "200 South Main Street, Springfield, IL, 62701 (85)"
}

test "a street doesn't win just because a better one lacks the number" {
  register = register_of(["Oak Lane,Ely,,CB7,1,9,odd", "North Oak Lane,Ely,,CB7,1,9,both"])
  expect answer(register, "3 Oak Lane, Ely CB7") == "3 Oak Lane, Ely, CB7 (100)"
  expect answer(register, "4 Oak Lane, Ely CB7") == "ask: 4 North Oak Lane, Ely, CB7 (90)"
}

test "a contest lists the first ten candidates, and counts the rest" {
  rows = List.filled_by(13, i => "Oak Lane,Ely,,CB{i},1,9,odd")
  :contest(contest) = judge(register_of(rows), "3 Oak Lane") else panic("no contest")
  expect contest.candidates.map(each => each.street.postcode) == List.filled_by(10, i => "CB{i}")
  expect contest.omitted == 3
}

test "a number on the wrong side doesn't quietly move to a street with a similar name" {
  expect answer(sample(), "62 High Street, Springfield 62704")
    == "ask: 62 Hugh Street, Springfield, IL, 62704 (85)"
}

pub type SmallNumber = Int where 0 <= it <= 1000
type Slip = drop(u8) | repeat(u8) | swap(u8) | insert(u8, Char)

fn Slip.apply(self, edit chars: List<Char>) {
  if chars.size < 2 { return }
  match self {
    :drop(at) => _ = chars.remove(at % chars.size)
    :repeat(at) => chars.insert(at % chars.size, chars[at % chars.size])
    :swap(at) => chars.swap(at % chars.size, (Int(at) + 1) % chars.size)
    :insert(at, c) => chars.insert(at % chars.size, c)
  }
}

// This reads the rows of the file itself, and not the Register that was made from them.
pub fn is_listed(number: Int, street: Street) -> Bool {
  sample_file.utf8_lossy().lines().any(line => {
    [name, town, _, postcode, first, last, side] = line.split(',').list() else panic("a bad row")
    (name, town, postcode) == (street.name[..], street.town[..], street.postcode[..])
      and first.to_int() is some(low)
      and last.to_int() is some(high)
      and low <= number <= high
      and side != if number % 2 == 0 { "odd" } else { "even" }
  })
}

test "however a street is mangled, what's offered has the customer's number and is in the file" (
  number: SmallNumber,
  position: u8,
  slips: List<Slip>,
) {
  register = sample()
  street = register.entries[position % register.entries.size].street
  var chars = "{street.name} {street.town} {street.postcode}".char_list()
  for slip in slips.first_items(3) { slip.apply(edit chars) }
  offered = offers(register, "{number}c " + chars.map(c => "{c}").join(""))
  expect offered.all(each => each.number.written == "{number}c" and is_listed(number, each.street))
  if slips.is_empty() and is_listed(number, street) { expect not offered.is_empty() }
}

// The units that were found, and each street's score. If `number` is given, only the readings that
// have just that house number count.
pub fn scores(register: Register, text: Str, number: Str? = none) -> (Text, Map<Row, Int>) {
  var parts = addresses.split(text, register.places) catch why { return ("{why}", Map()) }
  if number is some(written) {
    parts.readings.retain(reading => reading.number.written == written)
  }

  (parts.extra, Map.of(score_streets(register, parts), it => (row_of(it.street), it.score)))
}
