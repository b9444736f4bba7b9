fn parts_of(text: Str) -> Parts { split(text, Places.new()) }

fn readings(text: Str) -> List<Text> {
  parts_of(text).readings.map(reading => {
    parts = [reading.street, reading.town, reading.postcode].map(part => part.join(" "))
    "{reading.number.written}|{parts.join("|")}"
  })
}

test "without commas, the street may end after any word" {
  expect readings("12b High St Ely")
    == ["12b|high|st ely|", "12b|high st|ely|", "12b|high st ely||"]
}

test "the street ends by the first comma, and the postcode may be on either side of the town" {
  expect readings("12, Broadway, Ely CB7 4AA") == ["12|broadway|ely|cb7 4aa"]
  expect readings("No. 12 Broadway\n62704-1234 Springfield")
    == ["12|broadway|springfield|62704 1234"]
}

test "a letter after the number is read both ways, unless it's a compass point" {
  expect readings("12 B Mall") == ["12|b|mall|", "12|b mall||", "12 B|mall||"]
  expect readings("12 N Mall") == ["12|n|mall|", "12|n mall||"]
}

fn extra_and_number(text: Str) -> Text {
  parts = parts_of(text)
  "{parts.extra}|{parts.readings[0].number.written}"
}

test extra_and_number {
  "12 High St"                       => "|12"
  "Flat 3 12 High St"                => "Flat 3|12"
  "12 High St Apt. B, Ely"           => "Apt. B|12"
  "#3, 12 High St"                   => "#3|12"
  "Flat 3, Rose Cottage, 12 High St" => "Flat 3, Rose Cottage|12"
  "12 Flat Rock Road"                => "|12"
}

test "a \"#\" is a unit by itself, and a \"No.\" isn't" {
  unit = each("#4", "# 4", "#PH", "# No. A")
  expect extra_and_number("{unit} 12 High St") == "{unit}|12"
  expect extra_and_number("No. 12 High St") == "|12"
}

test "a name that only begins like a unit isn't one" {
  street =
    each("Unity Road", "Flats Road", "Step St", "Ste.Anne Road", "Flat Nob Hill", "Flat No Road")
  expect extra_and_number("12 {street}") == "|12"
}

test "a label of one character has to be a letter" {
  expect extra_and_number("Flat É 12 High St") == "Flat É|12"
  expect parts_of("Apt {each("#", "-", ".", ":")} 4 High St") fails :no_house_number
}

test "a unit has a longer ending only if a comma or the end of the address is next" {
  for unit in ["Apt 4", "Apt, 4"] {
    expect extra_and_number("12 High St {unit} {each("B", "& 5")} Ely") == "Apt 4|12"
  }

  expect extra_and_number("12 High St Apt, 4 B, Ely") == "Apt 4 B|12"
  expect extra_and_number("12 High St 2nd Floor Ely") == "|12"
}

test "no other ending is part of a unit" {
  ending =
    each(", B", " BC", " B C", ", & 5", " &, 5", " &5", " & Co", " and 5", " & 5 & 6", " - B")
  expect extra_and_number("12 High St Apt 4{ending}, Ely") == "Apt 4|12"
  expect extra_and_number("12 High St Apt 4 &#5, Ely") == "Apt 4, #5|12"
  expect extra_and_number("12 High St {each("Second Floor", "2 Floor", "2nd Fl")}, Ely") == "|12"
}

test "an ordinal belongs to the floor that follows it, unless a comma is between them" {
  expect extra_and_number("Top Flat{each(",", "")} 2nd Floor, 12 High St")
    == "2nd Floor, Top Flat|12"
  expect extra_and_number("12 5th, Floor, 4") == "Floor 4|12"
}

test "each of several units is kept whole" {
  expect extra_and_number("Floor2 Apt # 4 12 High St Room No.B") == "Floor2, Apt # 4, Room No.B|12"
  unit = each("Apt 4", "Apt4", "Apt#4", "Apt.4")
  expect extra_and_number("Garden Flat {unit}, 12 High St") == "{unit}, Garden Flat|12"
}

test "a unit crosses a comma only from its word straight to its label" {
  expect extra_and_number("Flat, 4, 12 High St") == "Flat 4|12"
  expect extra_and_number("Garden Flat, No. 12 High St") == "Garden Flat|12"
  blank = each("Apt #", "Apt#", "Flat No.")
  expect extra_and_number("{blank}, 12 High St") == "{blank}|12"
}

test "a \"#\" that touches a word is read as if it didn't" {
  gap = each("", " ")
  expect extra_and_number("12 Flat Rd{gap}#4") == "#4|12"
  expect extra_and_number("Garden Flat, 12{gap}#4 High St") == "#4, Garden Flat|12"
  expect extra_and_number("Rose Cottage{gap}#B, 12 High St") == "#B, Rose Cottage|12"
  expect extra_and_number("12 High St Floor 2{gap}#B{gap}#4") == "Floor 2, #B, #4|12"
  expect extra_and_number("Flat No{gap}#4, 12 High St") == "Flat No{gap}#4|12"
}

test "a \"#\" with no label before the next comma stays part of the word that it touches" {
  expect extra_and_number("12 High {each("St#", "St#LG", "St# Ely", "St#, 62704")}") == "|12"
  expect extra_and_number("12 High St Apt 4#, 62704") == "Apt 4#|12"
  expect extra_and_number("Flat 4# Room2 12 High St") == "Flat 4#, Room2|12"
}

test "no other number stands in for a missing house number" {
  text = each("", "High St", "Flat 3, High St", "High St, Ely, 62704", "High St, Ely CB7 4AA")
  expect parts_of(text) fails :no_house_number
}

test "a house number that could be read in two ways is refused" {
  expect parts_of(
    "{each("14-12", "12/3", "12.5", "12½", "1O", "5th")} High St"
  ) fails :unclear_house_number
}

test "an address may have 300 bytes" {
  expect parts_of("1 " + "a".repeat(298)) succeeds
  expect parts_of("1 " + "a".repeat(299)) fails :too_long
}

test "any text is split or refused" (text: Text, has_number: Bool) {
  parts = parts_of(if has_number { "12 {text}" } else { text }) catch _ { return }
  expect parts.readings.all(reading => not reading.street.is_empty())
}

test "words end at any space or comma, in any script" (pieces: List<(Text, u8)>) {
  gaps = ["", " ", ",", ";", "\n", "\t", "\u{a0}", "\u{3000}"]
  text = pieces.map(((piece, gap)) => piece + gaps[gap % gaps.size]).join("")
  var expected = List<(Str, Int)>()
  for field, between_commas in unicode.split_where(text, c => c is ',' | ';' | '\n') {
    for word in unicode.words(between_commas) { expected.push((word, field)) }
  }

  expect between_gaps(text).map(token => (token.text, token.field)) == expected
}
