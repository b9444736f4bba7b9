fn value_of(word: Str) -> Int? { HouseNumber.read(word)?.first }

test value_of {
  "12"                   => 12
  "012"                  => 12
  "12b"                  => 12
  "12B"                  => 12
  "12 B"                 => 12
  ""                     => none
  "b"                    => none
  "1O"                   => none
  "1l"                   => none
  "12th"                 => none
  "-12"                  => none
  "12½"                  => none
  "0000000000000000001"  => none
  "99999999999999999999" => none
}

fn both_numbers(word: Str) -> (Int, Int?)? {
  HouseNumber.read(word).map(number => (number.first, number.second))
}

test both_numbers {
  "12"    => (12, none)
  "12 B"  => (12, none)
  "12-14" => (12, 14)
  "12–14" => (12, 14)
  "9-11"  => (9, 11)
  "0-1"   => (0, 1)
  "02-08" => (2, 8)
  "008-9" => (8, 9)
}

test "a double number's second number has the greater value" {
  expect both_numbers(each("15-13", "13-13", "13-013", "123-5", "9-08", "0-0")) is none
}

test "a double number has one hyphen or en dash, and nothing else but digits" {
  expect both_numbers(each("13A-15", "13-15B", "13-15 B", "13-B", "13-+15", "13-1_5")) is none
  expect both_numbers(each("13-", "13–", "–15", "13-15-", "13-15-17", "13-15/17")) is none
  dash = each("/", "--", "-–", "–-", " -", "- ", " - ", "\u{2010}", "\u{2014}", "\u{2212}")
  expect both_numbers("13{dash}15") is none
}

test "each number of a double number may have 18 digits" {
  (one, nines) = ("1".pad_start(18, '0'), "9".repeat(18))
  expect both_numbers("{one}–{nines}") == (1, 999_999_999_999_999_999)
  expect both_numbers(each("0{one}-{nines}", "{one}-0{nines}", "{one}-9{nines}")) is none
}

test "a range has its ends, and only the numbers on its side" {
  numbers = List.filled_by(9, i => i)
  expect numbers.filter(n => Range { first: 3, last: 7, side: :odd }.has(n)) == [3, 5, 7]
  expect numbers.filter(n => Range { first: 2, last: 6, side: :even }.has(n)) == [2, 4, 6]
  expect numbers.filter(n => Range { first: 2, last: 4, side: :both }.has(n)) == [2, 3, 4]
}
