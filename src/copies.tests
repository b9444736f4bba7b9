// Addresses that are copied from a register whose names look like units, labels and postcodes.
import random
import ./helpers { Row, lines_of, offers, pick, random_name, register_of, row_of }
import ./matching { judge }

const plain_streets: List<Text> = ["Camp Street", "Route 9W", "Long Flat", "B", "Avenue A"]

const place_words: List<Text> = [
  "Kangaroo", "Flat", "Apt", "Ste.", "Floor", "No", "100", "4", "6W", "2nd", "Y", "PH", "NY",
  "T12", "XYAF", "Côte-d'Or", "#4",
]

fn random_row(edit rng: random.Rng, street: Str) -> Row {
  Row {
    street,
    town: random_name(edit rng, place_words, 1, 3),
    region: random_name(edit rng, place_words, 0, 1),
    postcode: random_name(edit rng, place_words, 0, 2),
  }
}

fn expect_copies_are_found(rows: [Row], aliases: [Text] = []) {
  register = register_of(lines_of(rows), aliases)
  for row in rows {
    parts = [row.street, row.town, row.region, row.postcode].filter(part => not part.is_empty())
    for number in ["3", "3-5"] {
      text = "{number} {parts.join(", ")}"
      expect (text, offers(register, text).any(it => row_of(it.street) == row)) == (text, true)
    }
  }
}

test "a row that's copied is matched or offered, whatever its place is called" (seed: u64) {
  var rng = random.new(seed), rows = List<Row>()
  for street in plain_streets {
    for _ in 0..10 { rows.push(random_row(edit rng, street)) }
  }

  expect_copies_are_found(rows)
}

test "a row that's copied is matched or offered, whatever its street is called" (seed: u64) {
  var rng = random.new(seed), rows = List<Row>()
  for _ in 0..50 {
    street = random_name(edit rng, place_words, 1, 2)
      + pick(edit rng, ["", " ", ", ", " & ", " # ", "#"])
      + random_name(edit rng, place_words, 0, 2)
    rows.push(random_row(edit rng, street.trim()))
  }

  expect_copies_are_found(rows)
}

test "a row that's copied is matched or offered, whatever the aliases are" (seed: u64) {
  var rng = random.new(seed), rows = List<Row>(), aliases = List<Text>()
  for street in plain_streets + ["Highway #7", "Oak, Upper"] {
    for _ in 0..5 {
      row = random_row(edit rng, street)
      kind = pick(edit rng, ["street", "town", "region"])
      aliases.push("{kind},{random_name(edit rng, place_words, 1, 2)},\"{street}\",{row.town},")
      rows.push(row)
    }
  }

  for _ in 0..8 {
    aliases.push("country,{random_name(edit rng, place_words, 1, 2)},,,")
  }

  expect_copies_are_found(rows, aliases)
}

// The same place, with other case, accents, punctuation and commas.
fn restyled(edit rng: random.Rng, place: Str) -> Text {
  var text = ""
  for at, word in place.words().list() {
    if at > 0 {
      text.add(pick(edit rng, [" ", ", ", ",", "; ", " - ", "\n"]))
    }

    text.add(pick(edit rng, [
      word,
      word.lower_ascii(),
      word.replace("ô", "o").upper_ascii(),
      word.replace("-", " ").replace(".", ""),
      word.replace("NY", "N.Y."),
    ]))
  }

  text
}

test "a row's place is read as just that, in any style and with any unit before it" (seed: u64) {
  var rng = random.new(seed)
  for street in plain_streets {
    row = random_row(edit rng, street)
    register = register_of(lines_of([row]))
    for region in ["", row.region[..]] {
      for postcode in ["", row.postcode[..]] {
        place = restyled(edit rng, "{row.town} {region} {postcode}")
        unit = pick(edit rng, ["", "", "Room 7", "Room 7 C", "Unit 7 & 8", "3rd Floor", "Room #7"])
        text = "3 {street}, {unit}, {place}"
        found = offers(register, text).map(it => (it.score, copy it.extra[..]))

        // A region may be spelled as the postcode is, apart from its punctuation.
        has_postcode = not row.postcode.is_empty()
          and [region, postcode].any(part => part.trim_prefix("#") == row.postcode.trim_prefix("#"))
        expect (text, found) == (text, [(if has_postcode { 100 } else { 95 }, unit)])
        expect judge(register, text) is :clear(_)
      }
    }
  }
}

test "a unit after a row's place doesn't change how the place is read" (seed: u64) {
  var rng = random.new(seed), rows = List<Row>()
  for _ in 0..10 { rows.push(random_row(edit rng, "Camp Street")) }
  register = register_of(lines_of(rows))
  for row in rows {
    text = "3 Camp St, {row.town}, {row.region} {row.postcode}"
    with_unit = offers(register, "{text}, Room 7")
    expect (text, with_unit.map(it => (it.street, it.score, it.extra[..])))
      == (text, offers(register, text).map(it => (it.street, it.score, "Room 7")))
  }
}
