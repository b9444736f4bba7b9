fn value_of(word: Str) -> Int? { HouseNumber.read(word)?.value }

test value_of {
  "12"                   => 12
  "012"                  => 12
  "12b"                  => 12
  "12B"                  => 12
  "12 B"                 => 12
  ""                     => none
  "b"                    => none
  "1O"                   => none
  "1l"                   => none
  "12th"                 => none
  "12-14"                => none
  "-12"                  => none
  "12½"                  => none
  "0000000000000000001"  => none
  "99999999999999999999" => none
}

test "a range has its ends, and only the numbers on its side" {
  numbers = List.filled_by(9, i => i)
  expect numbers.filter(n => Range { first: 3, last: 7, side: :odd }.has(n)) == [3, 5, 7]
  expect numbers.filter(n => Range { first: 2, last: 6, side: :even }.has(n)) == [2, 4, 6]
  expect numbers.filter(n => Range { first: 2, last: 4, side: :both }.has(n)) == [2, 3, 4]
}
