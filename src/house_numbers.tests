import ./addresses { parts_of }
import ./helpers { Letter, answer, register_of, sample }
import ./matching { judge }

fn value_of(word: Str) -> Int? { HouseNumber.read(word)?.first }

test value_of {
  "12"                   => 12
  "012"                  => 12
  "12b"                  => 12
  "12B"                  => 12
  "12 B"                 => 12
  ""                     => none
  "b"                    => none
  "1O"                   => none
  "1l"                   => none
  "12th"                 => none
  "-12"                  => none
  "12½"                  => none
  "0000000000000000001"  => none
  "99999999999999999999" => none
}

test "a range has its ends, and only the numbers on its side" {
  numbers = List.filled_by(9, i => i)
  expect numbers.filter(n => Range { first: 3, last: 7, side: :odd }.has(n)) == [3, 5, 7]
  expect numbers.filter(n => Range { first: 2, last: 6, side: :even }.has(n)) == [2, 4, 6]
  expect numbers.filter(n => Range { first: 2, last: 4, side: :both }.has(n)) == [2, 3, 4]
}

// House numbers in an address

test "the house number picks among the parts of a street, and among towns" {
  expect answer(sample(), "101 High St, Springfield")
    == "101 High Street, Springfield, IL, 62705 (95)"
  expect answer(sample(), "41 High St") == "41 High Street, Springfield, IL, 62704 (90)"
  expect answer(sample(), "700 Main St, Springfield")
    == "700 North Main Street, Springfield, IL, 62701 (85)"
}

test "a number that's out of range or on the wrong side doesn't match" {
  expect answer(sample(), "{each(698, 743, 800)} Evergreen Terrace") == "no_such_number"
}

test "no part of a house number is dropped as a typo" {
  number = each(
    "700 702",
    "700 - 702",
    "700 & 702",
    "700 1/2",
    "700 ½",
    "700,002",
    "700 O",
    "700 AB",
    "700 bis",
  )
  expect answer(sample(), "{number} Evergreen Terrace, Springfield 62704") == "no_such_street"
}

test "the house number doesn't quietly lose its letter to the street's name" {
  register = register_of(["Ridge Road,Ely,,CB7,1,9,odd", "Bridge Road,Ely,,CB7,1,20,both"])
  expect answer(register, "12 B Ridge Road, Ely CB7") == "ask: 12 Bridge Road, Ely, CB7 (75)"
}

test "a name that's split after its first letter is asked about" {
  register = register_of(["JFK Road,Ely,,CB7,1,9,odd"])
  expect answer(register, "3 J. F. K. Road, Ely CB7") == "ask: 3 JFK Road, Ely, CB7 (75)"
}

test "a street's first letter isn't given to the house number as well" {
  name = each("Darcy", "Maple", "High", "Fifth", "Mount Hope")
  register = register_of(["{name} Road,Ely,,CB7,1,9,odd"])
  found = judge(register, "3 {name[..1]} {name[1..]} {each("Road", "Raod")}, Ely CB7")
  if name == "Fifth" {
    expect found is :no_such_street
  } else {
    expect found is :contest(it) and it.candidates.map(each => each.number.written) == ["3"]
  }
}

test "a clear match keeps a lone letter, in its number or as a word of its street" (
  letter: Letter,
  name: [Letter; 5],
  listed: [Bool; 3],
) {
  lone = "{Char(letter)}"
  word = name.map(it => "{Char(it)}").join("")
  var rows: List<Text> = ["Some Other Road,Ely,,CB7,1,20,both"]
  for at, street in [word, "{lone} {word}", "{lone}{word}"] {
    if listed[at] { rows.push("{street} Road,Ely,,CB7,1,20,both") }
  }

  // These letters are never a house number's.
  if "NSEWILO".has(letter) { return }
  register = register_of(rows)
  for start in ["12 {lone}", "12 {lone}.", "12, {lone}", "12 Apt 4 {lone}"] {
    if judge(register, "{start} {word} Road, Ely") is :clear(it) {
      expect it.number.written == "12 {lone}" or it.street.name == "{lone} {word} Road"
    }
  }

  if listed[0] != listed[1] {
    expect judge(register, "12 {lone} {word} Road, Ely") is :clear(_)
  }
}

test "no other number stands in for a missing house number" {
  text = each("", "High St", "Flat 3, High St", "High St, Ely, 62704", "High St, Ely CB7 4AA")
  expect parts_of(text) fails :no_house_number
}

test "\"No.\" needs a space before the house number" {
  expect answer(sample(), "No.13 High St, Springfield") == "no_house_number"
}

test "a house number that could be read in two ways is refused" {
  expect parts_of(
    "{each("14-12", "12/3", "12.5", "12½", "1O", "5th")} High St"
  ) fails :unclear_house_number
}
