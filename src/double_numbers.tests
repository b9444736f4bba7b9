// Addresses with a double house number, such as "13-15 High St".
import random
import ./helpers {
  Row, answer, lines_of, offers, pick, random_name, register_of, sample, sample_aliases,
  sample_rows,
}
import ./house_numbers { HouseNumber }
import ./matching { SmallNumber, is_listed, scores }
import ./register { Register }

// Reading one

fn both_numbers(word: Str) -> (Int, Int?)? {
  HouseNumber.read(word).map(number => (number.first, number.second))
}

test both_numbers {
  "12"    => (12, none)
  "12 B"  => (12, none)
  "12-14" => (12, 14)
  "12–14" => (12, 14)
  "9-11"  => (9, 11)
  "0-1"   => (0, 1)
  "02-08" => (2, 8)
  "008-9" => (8, 9)
}

test "a double number's second number has the greater value" {
  expect both_numbers(each("15-13", "13-13", "13-013", "123-5", "9-08", "0-0")) is none
}

test "a double number has one hyphen or en dash, and nothing else but digits" {
  expect both_numbers(each("13A-15", "13-15B", "13-15 B", "13-B", "13-+15", "13-1_5")) is none
  expect both_numbers(each("13-", "13–", "–15", "13-15-", "13-15-17", "13-15/17")) is none
  dash = each("/", "--", "-–", "–-", " -", "- ", " - ", "\u{2010}", "\u{2014}", "\u{2212}")
  expect both_numbers("13{dash}15") is none
}

test "each number of a double number may have 18 digits" {
  (one, nines) = ("1".pad_start(18, '0'), "9".repeat(18))
  expect both_numbers("{one}–{nines}") == (1, 999_999_999_999_999_999)
  expect both_numbers(each("0{one}-{nines}", "{one}-0{nines}", "{one}-9{nines}")) is none
}

// Matching with one

// The sample's register and aliases, with any more rows.
fn usual(more_rows: [Text] = []) -> Register {
  register_of(sample_rows + more_rows, sample_aliases)
}

test "a double number costs nothing, and comes back as it was written" {
  expect answer(usual(), "13-15 High St, Springfield 62704")
    == "13-15 High Street, Springfield, IL, 62704 (100)"
  expect answer(usual(), "13–15 High St, Springfield 62704")
    == "13–15 High Street, Springfield, IL, 62704 (100)"
  expect answer(usual(), "9-11 High St, Springfield")
    == "9-11 High Street, Springfield, IL, 62704 (95)"
  expect answer(usual(), "No 02-08 High St, Springfield")
    == "02-08 High Street, Springfield, IL, 62704 (95)"
  expect answer(usual(), "120-124 N Main St, Springfield")
    == "120-124 North Main Street, Springfield, IL, 62701 (95)"
  expect answer(usual(), "12-14 Maple, Springfield")
    == "ask: 12-14 Maple Avenue, Springfield, IL, 62704 (85); "
      + "12-14 Maple Court, Springfield, IL, 62704 (85)"
}

test "a double number goes with units, buildings' names, aliases and countries" {
  expect answer(usual(), "Apt 2-4, 742-746 Evergren Ter, Springfield")
    == "742-746 Evergreen Terrace, Springfield, IL, 62704 (85) [Apt 2-4]"
  expect answer(usual(), "Garden Flat, 13-15 High St, Springfield")
    == "13-15 High Street, Springfield, IL, 62704 (95) [Garden Flat]"
  expect answer(usual(), "101-103 Market St, Springfield, Illinois, USA")
    == "101-103 High Street, Springfield, IL, 62705 (90) as Market Street"
}

test "a double number may be unmatched as any other is" {
  expect answer(usual(), "201-205 Maple Ave, Springfield") == "no_such_number"
  expect answer(usual(), "13-15 Nowhere Rd, Springfield") == "no_such_street"
  expect answer(usual(), "13-15") == "no_house_number"
}

test "a street needs both numbers, each in a range and on that range's side" {
  expect answer(usual(), "{each("798-800", "698-700", "742-745", "741-742")} Evergreen Ter")
    == "no_such_number"
  expect answer(usual(), "700-798 Evergreen Ter")
    == "700-798 Evergreen Terrace, Springfield, IL, 62704 (90)"

  // The two parts of High Street have different postcodes, so neither has both.
  expect answer(usual(), "99-101 {each("High", "Market")} St, Springfield") == "no_such_number"
}

test "the two numbers may be in different ranges, and those between them aren't checked" {
  expect answer(usual(), "13-14 High St, Springfield")
    == "13-14 High Street, Springfield, IL, 62704 (95)"
  expect answer(
    usual(["Oak Lane,Ely,,CB7,1,9,odd", "Oak Lane,Ely,,CB7,21,29,odd"]),
    "9-21 Oak Lane",
  ) == "9-21 Oak Lane, Ely, CB7 (90)"
}

test "a street that lacks the second number isn't offered, but still stops a worse one's win" {
  expect answer(usual(), "20-22 Maple, Springfield")
    == "20-22 Maple Avenue, Springfield, IL, 62704 (85)"
  expect answer(usual(), "60-62 High St, Springfield 62704")
    == "ask: 60-62 Hugh Street, Springfield, IL, 62704 (85)"
}

test "any other number with a dash or a slash is unclear" {
  number = each("15-13", "13-13", "123-5", "13A-15", "13-15B", "13-", "13-15-17", "13/15")
  expect answer(usual(), "{number} High St, Springfield") == "unclear_house_number"
}

test "a postcode, a unit and two numbers with spaces aren't double numbers" {
  expect answer(usual(), "13 High St, Springfield 62704-1234")
    == "13 High Street, Springfield, IL, 62704 (100)"
  expect answer(usual(), "13 {each("-", "–", "&")} 15 High St, Springfield") == "no_such_street"
  expect answer(usual(), "Apt 2-4, 13 High St, Springfield")
    == "13 High Street, Springfield, IL, 62704 (95) [Apt 2-4]"
  expect answer(usual(), "{each("Apt ", "#")}2-4 High St, Springfield") == "no_house_number"
}

test "a flat and a house that are joined by a dash are read as a double number" {
  expect answer(usual(), "4-13 High St, Springfield")
    == "4-13 High Street, Springfield, IL, 62704 (95)"
}

test "a lone letter after a double number is only ever the street's" {
  expect answer(usual(), "13-15 B High St, Springfield") == "no_such_street"
  rows: List<Text> = ["Mall Road,Ely,,CB7,1,20,both", "B Mall Road,Ely,,CB7,1,20,both"]
  expect answer(usual(rows), "12 B Mall Rd, Ely")
    == "ask: 12 B Mall Road, Ely, CB7 (95); 12 B Mall Road, Ely, CB7 (95)"
  expect answer(usual(rows), "12-14 B Mall Rd, Ely") == "12-14 B Mall Road, Ely, CB7 (95)"
  expect answer(usual(rows[..1]), "12-14 B Mall Rd, Ely") == "no_such_street"
}

test "the street has begun at that letter, so a flat's number may follow its comma" {
  expect answer(usual(["B,Ely,,CB7,1,20,both"]), "12-14 B, 4C, Ely")
    == "12-14 B, Ely, CB7 (95) [4C]"
}

test "joining that letter to a name costs what it does after the first number alone" {
  rows: List<Text> = [
    "Bridge Road,Ely,,CB7,1,20,both",
    "D'Arcy Road,Ely,,CB7,1,20,both",
    "O'Neil Road,Ely,,CB7,1,20,both",
  ]
  number = each("12", "12-14", "012–14")
  expect answer(usual(rows), "{number} B Ridge Rd, Ely CB7")
    == "ask: {number} Bridge Road, Ely, CB7 (75)"
  expect answer(usual(rows), "{number} D Arcy Rd, Ely CB7")
    == "ask: {number} D'Arcy Road, Ely, CB7 (75)"
  expect answer(usual(rows), "{number} O Neil Rd, Ely CB7")
    == "{number} O'Neil Road, Ely, CB7 (100)"
}

// The number goes at the "@".
const places_for_numbers: List<Text> = [
  "@", "@.", "@,", "No. @", "Rose Court, @", "Garden Flat, @", "Apt 2-4 @", "Flat, 4, @", "@#4",
  "@ Apt 4", "Apt @", "Flat, @,",
]

test "streets get the same scores for a double number as for its first number" (seed: u64) {
  var rng = random.new(seed)

  // These are kept apart, since a letter that can't be the number's may change what's a unit.
  with_units: List<Text> = ["Camp", "Flat", "Apt", "4", "6W", "#4", "N", "5-7", "St", "Road"]
  with_letters: List<Text> = ["B", "B.", "D", "O", "N", "Ridge", "Bridge", "Arcy", "Darcy", "Road"]
  for pool in [with_units, with_letters] {
    var names = List<Text>(), rows = List<Row>()
    for _ in 0..8 { names.push(random_name(edit rng, pool, 1, 3)) }
    for street in names {
      rows.push(Row { street, town: pick(edit rng, names), region: "", postcode: "CB7" })
    }

    register = register_of(lines_of(rows))
    for start in places_for_numbers {
      row = rows[rng.below(rows.size)]
      stray = if rng.chance(0.4) { pick(edit rng, pool) } else { "" }
      place = "{start} {stray} {row.street}{if rng.chance(0.7) { "," } else { "" }} {row.town}"

      // A lone letter is never a double number's, so the readings that give it to 13 are left out.
      (extra, expected) = scores(register, place.replace("@", "13"), number: "13")
      for double in ["13-15", "13–015"] {
        expect (place, scores(register, place.replace("@", double), number: double))
          == (place, (extra.replace("13", double), expected))
      }
    }
  }
}

test "what's offered for a double number has it whole, and has both numbers in the file" (
  first: SmallNumber,
  step: u8,
  has_en_dash: Bool,
  has_zeros: Bool,
) {
  register = sample()
  second = first + 1 + step
  number = [first, second]
    .map(it => it.zero_pad(if has_zeros { 18 } else { 1 }))
    .join(if has_en_dash { "–" } else { "-" })
  for entry in register.entries {
    street = entry.street
    offered = offers(register, "{number} {street.name}, {street.town}")
    expect offered.all(
      it => it.number.written == number
        and is_listed(first, it.street)
        and is_listed(second, it.street)
    )
    expect offered.any(it => it.street == street)
      == (is_listed(first, street) and is_listed(second, street))
  }
}
