// Units, such as "Apt 4": which words make one, that it's kept whole, and that it decides nothing.
import sim
import ./addresses { parts_of }
import ./helpers { Letter, answer, register_of, sample, sample_rows, wider }
import ./matching { judge }
import ./register { Register }

// What the tests draw

type UnitWord = apartment | apt | flat | floor | room | ste | suite | unit

pub type Label =
  | number(u16)
  | letter
  | number_and_letter(u8)
  | letter_and_number(u8)
  | pair(u8, u8)
  | penthouse

pub fn Label.written(self, letter: Letter) -> Text {
  match self {
    :number(n) => "{n}"
    :letter => "{Char(letter)}"
    :number_and_letter(n) => "{n}{Char(letter)}"
    :letter_and_number(n) => "{Char(letter)}{n}"
    :pair(a, b) => "{a}-{b}"
    :penthouse => "PH"
  }
}

// Every way to write a unit with this word and label: perhaps a full stop, and perhaps "#", "No" or
// "No.". Spaces are optional next to "#", after a full stop, and before a digit.
fn spellings(word: Str, label: Str) -> List<Text> {
  var beginnings = List<Text>()
  for start in ["{word}", "{word}."] {
    beginnings.push(start)
    for sign in ["#", "No", "no."] { beginnings.append(spacings(start, sign)) }
  }

  beginnings.flat_map(beginning => spacings(beginning, label))
}

fn spacings(left: Str, right: Str) -> List<Text> {
  may_touch = left.ends_with("#") or right[0] == '#' or left.ends_with(".") or right[0].is_digit()
  if may_touch { ["{left} {right}", "{left}{right}"] } else { ["{left} {right}"] }
}

// The answer, with this `extra` after the score of its match or of each candidate.
fn with_extra(plain: Str, extra: Str) -> Text { plain.replace(")", ") [{extra}]") }

// A word and a label

fn extra_and_number(text: Str) -> Text {
  parts = parts_of(text)
  "{parts.extra}|{parts.readings[0].number.written}"
}

test extra_and_number {
  "12 High St"                       => "|12"
  "Flat 3 12 High St"                => "Flat 3|12"
  "12 High St Apt. B, Ely"           => "Apt. B|12"
  "#3, 12 High St"                   => "#3|12"
  "Flat 3, Rose Cottage, 12 High St" => "Flat 3, Rose Cottage|12"
  "12 Flat Rock Road"                => "|12"
}

test "a \"#\" is a unit by itself, and a \"No.\" isn't" {
  unit = each("#4", "# 4", "#PH", "# No. A")
  expect extra_and_number("{unit} 12 High St") == "{unit}|12"
  expect extra_and_number("No. 12 High St") == "|12"
}

test "any word that begins with \"#\" is a unit, even with no label" {
  expect answer(sample(), "13 High St #LG, Springfield")
    == "13 High Street, Springfield, IL, 62704 (95) [#LG]"
}

test "a name that only begins like a unit isn't one" {
  street =
    each("Unity Road", "Flats Road", "Step St", "Ste.Anne Road", "Flat Nob Hill", "Flat No Road")
  expect extra_and_number("12 {street}") == "|12"
}

test "a label of one character has to be a letter" {
  expect extra_and_number("Flat É 12 High St") == "Flat É|12"
  expect parts_of("Apt {each("#", "-", ".", ":")} 4 High St") fails :no_house_number
}

test "each of several units is kept whole" {
  expect extra_and_number("Floor2 Apt # 4 12 High St Room No.B") == "Floor2, Apt # 4, Room No.B|12"
  unit = each("Apt 4", "Apt4", "Apt#4", "Apt.4")
  expect extra_and_number("Garden Flat {unit}, 12 High St") == "{unit}, Garden Flat|12"
}

// The unit goes at the "@". These have clear matches, contests and each way of not matching.
const places_for_units: List<Text> = [
  "@ 13 High St, Springfield",
  "@, No. 12 High St",
  "13 @ High St",
  "13 High St @, Springfield, IL 62704",
  "13 High St, @ 62704",
  "742 Evergreen Ter @ Springfield",
  "12 Maple, Springfield IL 62704 @",
  "7 B St Johns Rd, @, AL1 4JN",
  "1200 Route 66 @",
  "@ High St, Springfield",
  "@, 743 Evergreen Terrace",
  "12 Nowhere Road @",
]

fn expect_only_extra_changes(register: Register, written: Str, extra: Str) {
  for place in places_for_units {
    text = place.replace("@", written)
    without_unit = answer(register, place.replace("@", ""))
    expect (text, answer(register, text)) == (text, with_extra(without_unit, extra))
  }
}

test "however and wherever a unit is written, it's kept whole and changes nothing else" (
  word: UnitWord?,
  label: Label,
  letter: Letter,
  is_upper: Bool,
  is_spread_out: Bool,
) {
  register = sample()
  for spelling in spellings(word?.name else "#", label.written(letter)) {
    unit = if is_upper { spelling.upper_ascii() } else { spelling }
    written = unit.replace(" ", if is_spread_out { " \t\u{a0} " } else { " " })
    expect_only_extra_changes(register, written, unit)
  }
}

test "a street that only has a unit word is still a clear match" {
  name = each("Flat Rock Road", "Long Flat", "Stevens Road")
  register = register_of(["{name},Ely,,CB7,1,9,odd"])
  expect answer(register, "3 {name}, Ely, CB7") == "3 {name}, Ely, CB7 (100)"
}

// A comma between the word and its label

test "a unit crosses a comma only from its word straight to its label" {
  expect extra_and_number("Flat, 4, 12 High St") == "Flat 4|12"
  expect extra_and_number("Garden Flat, No. 12 High St") == "Garden Flat|12"
  blank = each("Apt #", "Apt#", "Flat No.")
  expect extra_and_number("{blank}, 12 High St") == "{blank}|12"
}

test "a flat's name doesn't take the house number that follows it" {
  name = each("Garden Flat", "Top Flat", "Ground Floor", "Flat")
  expect answer(sample(), "{name}, 13 High St, Springfield")
    == "13 High Street, Springfield, IL, 62704 (95) [{name}]"
  expect answer(sample(), "{name}, 13 High St, Springfield IL 62704")
    == "13 High Street, Springfield, IL, 62704 (100) [{name}]"
}

test "a flat's name is kept beside a unit, and in every candidate" {
  expect answer(sample(), "Room 2, First Floor, 742 Evergreen Ter, Springfield")
    == "742 Evergreen Terrace, Springfield, IL, 62704 (95) [Room 2, First Floor]"
  expect answer(sample(), "Basement Flat, 12 Maple, Springfield")
    == "ask: 12 Maple Avenue, Springfield, IL, 62704 (85) [Basement Flat]; "
      + "12 Maple Court, Springfield, IL, 62704 (85) [Basement Flat]"
}

test "a floor's number doesn't take the house number's place" {
  expect answer(sample(), "2 Floor, 13 High St, Springfield") == "no_such_street"
}

test "with no comma, a floor takes the number after it" {
  expect answer(sample(), "3 Floor 13 High St, Springfield")
    == "3 High Street, Springfield, IL, 62704 (95) [Floor 13]"
}

test "a label may follow a comma if it stands alone, or comes after the street" {
  expect answer(sample(), "Flat, 4, 13 High St, Springfield")
    == "13 High Street, Springfield, IL, 62704 (95) [Flat 4]"
  expect answer(sample(), "Garden Flat, 13, High St") == "no_house_number"
  expect answer(sample(), "13 High St Apt, 4 Springfield IL 62704")
    == "13 High Street, Springfield, IL, 62704 (100) [Apt 4]"
}

// What may come before a unit word while the street is still to come.
const before_the_street: List<Text> = [
  "", "Garden", "Lower Ground", "Rose Court, Top", "Room 2, First", "Apt # B Rear",
  "Top Flat, First", "2", "2,", "No. 2", "2b", "2 B", "2, B,", "2 -", "2nd", "2 Room 5",
  "Top Flat, 2", "Block 2",
]

// These have clear matches, contests and each way of not matching.
const after_the_number: List<Text> = [
  " High St, Springfield",
  "c High St Springfield IL 62704",
  " B St Johns Rd, AL1 4JN",
  " Maple",
  " N Main St, Suite 9, 62701",
  " #3 Hugh St",
  " Nowhere Road",
  "-14 High St",
]

test "ahead of the street, a unit word before the house number's comma is like any other word" (
  word: UnitWord,
  is_upper: Bool,
  has_full_stop: Bool,
  number: u8,
) {
  register = sample()
  name = if is_upper { word.name.upper_ascii() } else { "{word.name}" }
  written = if has_full_stop { "{name}." } else { name }
  comma = sim.one_of([", ", ",", " ; ", "\n", ", , "])
  for before in before_the_street {
    if before == "2nd" and word is :floor { continue }  // That's a unit.
    for after in after_the_number {
      with_cottage = "{before} Cottage{comma}{number}{after}"
      text = with_cottage.replace("Cottage", written)
      expected = answer(register, with_cottage).replace("Cottage", written)
      expect (text, answer(register, text)) == (text, expected)
    }
  }
}

test "a label that stands alone, or follows the street, belongs to its word despite a comma" (
  word: UnitWord?,
  label: u16,
) {
  name = word?.name else "#"
  for place in [
    "@, 13 High St, Springfield",
    "13 @; High St",
    "Top Floor, 13 High St @ Springfield",
    "12 Maple @ 62704",
    "9, 5th, @ Springfield",
    "7 B St Johns Rd, Room 2 @ AL1 4JN",
    "1200 Route 66 @",
  ] {
    expect answer(sample(), place.replace("@", "{name}, {label}"))
      == answer(sample(), place.replace("@", "{name} {label}"))
  }
}

// A "#" that touches a word

test "a \"#\" that touches a word is read as if it didn't" {
  gap = each("", " ")
  expect extra_and_number("12 Flat Rd{gap}#4") == "#4|12"
  expect extra_and_number("Garden Flat, 12{gap}#4 High St") == "#4, Garden Flat|12"
  expect extra_and_number("Rose Cottage{gap}#B, 12 High St") == "#B, Rose Cottage|12"
  expect extra_and_number("12 High St Floor 2{gap}#B{gap}#4") == "Floor 2, #B, #4|12"
  expect extra_and_number("Flat No{gap}#4, 12 High St") == "Flat No{gap}#4|12"
}

test "a \"#\" with no label before the next comma stays part of the word that it touches" {
  expect extra_and_number("12 High {each("St#", "St#LG", "St# Ely", "St#, 62704")}") == "|12"
  expect extra_and_number("12 High St Apt 4#, 62704") == "Apt 4#|12"
  expect extra_and_number("Flat 4# Room2 12 High St") == "Flat 4#, Room2|12"
}

test "a \"#\" that touches the street begins a unit" {
  expect answer(sample(), "13 High {each("St.#4", "St#4")}, Springfield IL 62704")
    == "13 High Street, Springfield, IL, 62704 (100) [#4]"
}

test "whatever word a \"#\" touches, its unit is kept whole and changes nothing else" (
  label: Label,
  letter: Letter,
) {
  register = sample()
  unit = sim.one_of(spellings("#", label.written(letter)))
  for place in places_for_units {
    address = place.replace("@", "")
    without_unit = answer(register, address)
    for end in 1..=address.size {
      ends_word = address[end - 1] is not ' ' | ',' and address.get(end) is none | some(' ' | ',')
      if not ends_word { continue }
      text = "{address[..end]}{unit}{address[end..]}"

      // In "7#4 B", the letter may be the unit's, so it can't be given to the house.
      if address[end..].starts_with(" B ") {
        expect (text, answer(register, text)) == (text, "no_such_street")
        continue
      }

      expect (text, answer(register, text)) == (text, with_extra(without_unit, unit))
    }
  }
}

// Longer endings, and letters after a unit

test "a unit has a longer ending only if a comma or the end of the address is next" {
  for unit in ["Apt 4", "Apt, 4"] {
    expect extra_and_number("12 High St {unit} {each("B", "& 5")} Ely") == "Apt 4|12"
  }

  expect extra_and_number("12 High St Apt, 4 B, Ely") == "Apt 4 B|12"
  expect extra_and_number("12 High St 2nd Floor Ely") == "|12"
}

test "no other ending is part of a unit" {
  ending =
    each(", B", " BC", " B C", ", & 5", " &, 5", " &5", " & Co", " and 5", " & 5 & 6", " - B")
  expect extra_and_number("12 High St Apt 4{ending}, Ely") == "Apt 4|12"
  expect extra_and_number("12 High St Apt 4 &#5, Ely") == "Apt 4, #5|12"
  expect extra_and_number("12 High St {each("Second Floor", "2 Floor", "2nd Fl")}, Ely") == "|12"
}

test "the end of a unit isn't lost" {
  unit = each("Apt 4 B", "Apt PH", "Unit 4 & 5")
  expect answer(wider(), "13 High St {unit}, Springfield IL 62704")
    == "13 High Street, Springfield, IL, 62704 (100) [{unit}]"
  expect answer(wider(), "{unit}, 13 High St, Springfield IL 62704")
    == "13 High Street, Springfield, IL, 62704 (100) [{unit}]"
  expect answer(wider(), "12 Maple {unit}, Springfield")
    == "ask: 12 Maple Avenue, Springfield, IL, 62704 (85) [{unit}]; "
      + "12 Maple Court, Springfield, IL, 62704 (85) [{unit}]"
}

test "a unit's letter doesn't pick the street" {
  expect answer(wider(), "13 High St Apt 4 W, Glossop")
    == "13 High Street, Glossop, SK13 8AZ (95) [Apt 4 W]"
  expect answer(wider(), "13 High St Apt 4 W Glossop") == "no_such_street"
  expect answer(wider(), "13 High St W Apt 4, Glossop")
    == "13 High Street West, Glossop, SK13 8AZ (95) [Apt 4]"
  expect answer(wider(), "113 Apt 4 N Main St, Springfield")
    == "113 North Main Street, Springfield, IL, 62701 (95) [Apt 4]"
}

test "a letter that follows a unit isn't added to the house number" {
  expect answer(sample(), "13 Apt 4 B High St, Springfield") == "no_such_street"
  expect answer(sample(), "13, Flat 4 B, High St, Springfield")
    == "13 High Street, Springfield, IL, 62704 (95) [Flat 4 B]"
}

type Ending = letter | letter_and_stop | second_label(Label)

fn Ending.written(self, letter: Letter) -> Text {
  match self {
    :letter => "{Char(letter)}"
    :letter_and_stop => "{Char(letter)}."
    :second_label(label) => "& {label.written(letter)}"
  }
}

// High Street has a rival for each letter that could be taken for part of its name.
fn register_with_rivals(letter: Letter) -> Register {
  rivals = ["North", "South", "East", "West", "{Char(letter)}"]
  rows = rivals.map(rival => "High Street {rival},Springfield,IL,62704,1,99,both")
  register_of(sample_rows + rows)
}

// The unit goes at the "@", where a comma or the end of the address is next.
const places_before_commas: List<Text> = [
  "@, 13 High St, Springfield",
  "Rose Court, @; No. 12 High St",
  "13 @, High St, Springfield",
  "13 High St @",
  "13 High St @, Springfield",
  "13 High St, @, 62704",
  "13 High St Springfield @\nIL 62704",
  "12 Maple, Springfield IL 62704 @",
  "7 B St Johns Rd, @, AL1 4JN",
  "1200 Route 66 @,",
  "@, High St, Springfield",
  "743 Evergreen Terrace @",
]

fn expect_kept_before_commas(register: Register, unit: Str) {
  for place in places_before_commas {
    text = place.replace("@", unit)
    expected = answer(register, place.replace("@", "Room 1")).replace("Room 1", unit)
    expect (text, answer(register, text)) == (text, expected)
  }
}

test "a unit with a letter or a second label is kept whole, and changes nothing else" (
  word: UnitWord?,
  label: Label,
  ending: Ending,
  letter: Letter,
  is_lower: Bool,
) {
  start = sim.one_of(spellings(word?.name else "#", label.written(letter)))
  unit = "{start} {ending.written(letter)}"
  register = register_with_rivals(letter)
  expect_kept_before_commas(register, if is_lower { unit.lower_ascii() } else { unit })
}

test "once the street has begun, no letter after a unit joins it" (word: UnitWord?, label: Label) {
  for letter in "NSEWB".bytes {
    lone = "{Char(letter)}"
    unit = sim.one_of(spellings(word?.name else "#", label.written(letter)))
    register = register_of([
      "High Street {lone},Ely,,CB7,1,99,both",
      "High {lone} Street,Ely,,CB7,1,99,both",
      "High Street,{lone} Soham,,CB8,1,99,both",
    ])
    for start in ["13 High St {unit} {lone}", "13 B High St {unit} {lone}."] {
      expect answer(register, "{start} Ely") == "no_such_street"
      expect judge(register, "{start} Soham") is :clear(it)
        and (it.street.name, it.extra[..]) == ("High Street", unit)
    }

    expect answer(register, "13 High {unit} {lone} St, Ely") == "no_such_street"
  }
}

// A floor that follows its ordinal

test "an ordinal belongs to the floor that follows it, unless a comma is between them" {
  expect extra_and_number("Top Flat{each(",", "")} 2nd Floor, 12 High St")
    == "2nd Floor, Top Flat|12"
  expect extra_and_number("12 5th, Floor, 4") == "Floor 4|12"
}

test "a floor may follow its ordinal, and then takes no label" {
  expect answer(wider(), "2nd Floor, 13 High St, Springfield")
    == "13 High Street, Springfield, IL, 62704 (95) [2nd Floor]"
  expect answer(wider(), "13 High St, 2nd Floor, 62704")
    == "ask: 13 High Street, Springfield, IL, 62704 (95) [2nd Floor]; "
      + "13 High Street, Ely (90) [2nd Floor]; "
      + ""
      + "13 Hugh Street, Springfield, IL, 62704 (80) [2nd Floor]"
}

test "any floor that follows its ordinal is kept whole, and changes nothing else" (number: u8) {
  ordinal = "{number}{sim.one_of(["st", "nd", "rd", "th", "TH"])}"
  floor = sim.one_of(["Floor", "floor", "FLOOR", "Floor."])
  expect_kept_before_commas(sample(), "{ordinal} {floor}")
}

// A flat's number with no word

test "a flat's number needs no unit word after the street's comma" {
  expect answer(wider(), "13 High St, 4B, Ely") == "13 High Street, Ely (95) [4B]"
  expect answer(wider(), "13 High St, Springfield IL 62704 4B")
    == "13 High Street, Springfield, IL, 62704 (100) [4B]"
}

test "a match that would drop a flat's number is asked about" {
  expect answer(wider(), "13 High St Springfield IL 62704 4B")
    == "ask: 13 High Street, Springfield, IL, 62704 (100); "
      + "13 Hugh Street, Springfield, IL, 62704 (85)"
}

test "a street's number, a house number and the end of a postcode aren't flats" {
  expect answer(wider(), "13 Route 9W, Nyack") == "13 Route 9W, Nyack, NY, 10960 (95)"
  expect answer(wider(), "13 B, Route 9W, Nyack") == "13 B Route 9W, Nyack, NY, 10960 (95)"
  expect answer(wider(), "Flat 2, 13B, High St, Ely") == "13B High Street, Ely (95) [Flat 2]"
  expect answer(wider(), "13 High St, Springfield IL 62704-1234")
    == "13 High Street, Springfield, IL, 62704 (100)"
  expect answer(wider(), "13 High St, Ely, {each("1234B", "4BC", "B4")}")
    == "13 High Street, Ely (95)"
}

type FlatDigits = Int where 0 <= it <= 999

test "wherever a flat's number is written, a clear match keeps it" (
  digits: FlatDigits,
  letter: Letter,
  is_lower: Bool,
) {
  register = wider()
  upper = "{digits}{Char(letter)}"
  flat = if is_lower { upper.lower_ascii() } else { upper }
  for address in [
    "13 High St Ely",
    "13 High St, Ely, CB7 4AA",
    "13 High St, Springfield, IL 62704",
    "13 High St 62704 1234",
    "13 Route 9W Apt2, Nyack 10960",
    "13 High St, Glossop SK13 8AZ",
  ] {
    for end in 1..=address.size {
      if address.get(end) is not none | some(' ' | ',') { continue }
      for written in [" @", ", @", " @,", ", @,", ", @.", " (@)", "-@"] {
        text = address[..end] + written.replace("@", flat) + address[end..]
        if judge(register, text) is :clear(it) {
          expect (text, it.extra.contains(flat)) == (text, true)
        }
      }
    }
  }
}

test "past the street's comma, any flat's number is a unit that changes nothing else" (
  digits: FlatDigits,
  letter: Letter,
  has_full_stop: Bool,
) {
  register = wider()
  flat = "{digits}{Char(letter)}" + if has_full_stop { "." } else { "" }
  for place in [
    "13 High St, @",
    "13 High St; @; Ely",
    "13 High St Ely, @",
    "13, High St, Springfield @, IL 62704",
    "12 Maple, Springfield IL 62704 @",
    "7 B, St Johns Rd, @, AL1 4JN",
    "13 Route 9W, Nyack @",
    "743 Evergreen Terrace, @",
  ] {
    text = place.replace("@", flat)
    expected = with_extra(answer(register, place.replace("@", "")), flat)
    expect (text, answer(register, text)) == (text, expected)
  }
}
