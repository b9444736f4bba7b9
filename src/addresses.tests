fn readings(text: Str) -> List<Text> {
  split(text).readings.map(reading => {
    parts = [reading.street, reading.town, reading.postcode].map(part => part.join(" "))
    "{reading.number.written}|{parts.join("|")}"
  })
}

test "without commas, the street may end after any word" {
  expect readings("12b High St Ely")
    == ["12b|high|st ely|", "12b|high st|ely|", "12b|high st ely||"]
}

test "the street ends by the first comma, and the postcode may be on either side of the town" {
  expect readings("12, Broadway, Ely CB7 4AA") == ["12|broadway|ely|cb7 4aa"]
  expect readings("No. 12 Broadway\n62704-1234 Springfield")
    == ["12|broadway|springfield|62704 1234"]
}

test "a letter after the number is read both ways, unless it's a compass point" {
  expect readings("12 B Mall") == ["12|b|mall|", "12|b mall||", "12 B|mall||"]
  expect readings("12 N Mall") == ["12|n|mall|", "12|n mall||"]
}

fn extra_and_number(text: Str) -> Text {
  parts = split(text)
  "{parts.extra}|{parts.readings[0].number.written}"
}

test extra_and_number {
  "12 High St"                       => "|12"
  "Flat 3 12 High St"                => "Flat 3|12"
  "12 High St Apt. B, Ely"           => "Apt. B|12"
  "#3, 12 High St"                   => "#3|12"
  "Flat 3, Rose Cottage, 12 High St" => "Flat 3, Rose Cottage|12"
  "12 Flat Rock Road"                => "|12"
}

test "no other number stands in for a missing house number" {
  text = each("", "High St", "Flat 3, High St", "High St, Ely, 62704", "High St, Ely CB7 4AA")
  expect split(text) fails :no_house_number
}

test "a house number that could be read in two ways is refused" {
  expect split(
    "{each("12-14", "12/3", "12.5", "12½", "1O", "5th")} High St"
  ) fails :unclear_house_number
}

test "an address may have 300 bytes" {
  expect split("1 " + "a".repeat(298)) succeeds
  expect split("1 " + "a".repeat(299)) fails :too_long
}

test "any text is split or refused" (text: Text, has_number: Bool) {
  parts = split(if has_number { "12 {text}" } else { text }) catch _ { return }
  expect parts.readings.all(reading => not reading.street.is_empty())
}
