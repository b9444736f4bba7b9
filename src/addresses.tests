pub fn parts_of(text: Str) -> Parts { split(text, Places.new()) }

fn readings(text: Str) -> List<Text> {
  parts_of(text).readings.map(reading => {
    parts = [reading.street, reading.town.words, reading.postcode].map(part => part.join(" "))
    "{reading.number.written}|{parts.join("|")}"
  })
}

test "without commas, the street may end after any word" {
  expect readings("12b High St Ely")
    == ["12b|high|st ely|", "12b|high st|ely|", "12b|high st ely||"]
}

test "the street ends by the first comma, and the postcode may be on either side of the town" {
  expect readings("12, Broadway, Ely CB7 4AA") == ["12|broadway|ely|cb7 4aa"]
  expect readings("No. 12 Broadway\n62704-1234 Springfield")
    == ["12|broadway|springfield|62704 1234"]
}

test "a letter after the number is read both ways, unless it's a compass point" {
  expect readings("12 B Mall") == ["12|b|mall|", "12|b mall||", "12 B|mall||"]
  expect readings("12 N Mall") == ["12|n|mall|", "12|n mall||"]
}

test "an address may have 300 bytes" {
  expect parts_of("1 " + "a".repeat(298)) succeeds
  expect parts_of("1 " + "a".repeat(299)) fails :too_long
}

test "any text is split or refused" (text: Text, has_number: Bool) {
  parts = parts_of(if has_number { "12 {text}" } else { text }) catch _ { return }
  expect parts.readings.all(reading => not reading.street.is_empty())
}
