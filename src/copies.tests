// Addresses that are copied from the register, even where its names look like units and postcodes.
import random
import ./helpers { Row, answer, lines_of, offers, pick, random_name, register_of, row_of, sample }
import ./register { Street }

pub const plain_streets: List<Text> = ["Camp Street", "Route 9W", "Long Flat", "B", "Avenue A"]

const place_words: List<Text> = [
  "Kangaroo", "Flat", "Apt", "Ste.", "Floor", "No", "100", "4", "6W", "2nd", "Y", "PH", "NY",
  "T12", "XYAF", "Côte-d'Or", "#4",
]

pub fn random_row(edit rng: random.Rng, street: Str) -> Row {
  Row {
    street,
    town: random_name(edit rng, place_words, 1, 3),
    region: random_name(edit rng, place_words, 0, 1),
    postcode: random_name(edit rng, place_words, 0, 2),
  }
}

fn expect_copies_are_found(rows: [Row], aliases: [Text] = []) {
  register = register_of(lines_of(rows), aliases)
  for row in rows {
    parts = [row.street, row.town, row.region, row.postcode].filter(part => not part.is_empty())
    for number in ["3", "3-5"] {
      text = "{number} {parts.join(", ")}"
      expect (text, offers(register, text).any(it => row_of(it.street) == row)) == (text, true)
    }
  }
}

test "each address in the register, written in full, is a clear match for itself" {
  register = sample()
  for entry in register.entries {
    Street { name, town, region, postcode, ranges } = entry.street
    for number in ranges.flat_map(range => [range.first, range.last]) {
      expect answer(register, "{number} {name}, {town}, {region} {postcode}")
        == "{number} {[name, town, region, postcode].filter(part => part != "").join(", ")} (100)"
    }
  }
}

test "a street whose name looks as if it had a unit is offered, with that unit kept" {
  register = register_of([
    "Highway #7,Ely,,CB7,1,9,odd",
    "Highway,Ely,,CB7,1,5,odd",
    "Highway 8,Ely,,CB7,1,9,odd",
  ])
  expect answer(register, "7 Highway #7, Ely, CB7") == "ask: 7 Highway #7, Ely, CB7 (100) [#7]"
  expect answer(register, "3 highway #7, Ely")
    == "ask: 3 Highway #7, Ely, CB7 (95) [#7]; 3 Highway, Ely, CB7 (95) [#7]"
  expect answer(register, "3 Highway #8, Ely") == "3 Highway, Ely, CB7 (95) [#8]"
  expect answer(register, "7 Highway 7, Ely") == "7 Highway #7, Ely, CB7 (95)"
}

test "a row that's copied is matched or offered, whatever its place is called" (seed: u64) {
  var rng = random.new(seed), rows = List<Row>()
  for street in plain_streets {
    for _ in 0..10 { rows.push(random_row(edit rng, street)) }
  }

  expect_copies_are_found(rows)
}

test "a row that's copied is matched or offered, whatever its street is called" (seed: u64) {
  var rng = random.new(seed), rows = List<Row>()
  for _ in 0..50 {
    street = random_name(edit rng, place_words, 1, 2)
      + pick(edit rng, ["", " ", ", ", " & ", " # ", "#"])
      + random_name(edit rng, place_words, 0, 2)
    rows.push(random_row(edit rng, street.trim()))
  }

  expect_copies_are_found(rows)
}

test "a row that's copied is matched or offered, whatever the aliases are" (seed: u64) {
  var rng = random.new(seed), rows = List<Row>(), aliases = List<Text>()
  for street in plain_streets + ["Highway #7", "Oak, Upper"] {
    for _ in 0..5 {
      row = random_row(edit rng, street)
      kind = pick(edit rng, ["street", "town", "region"])
      aliases.push("{kind},{random_name(edit rng, place_words, 1, 2)},\"{street}\",{row.town},")
      rows.push(row)
    }
  }

  for _ in 0..8 {
    aliases.push("country,{random_name(edit rng, place_words, 1, 2)},,,")
  }

  expect_copies_are_found(rows, aliases)
}
