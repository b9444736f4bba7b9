// Addresses that have a row's place, which is its town, region and postcode as the register spells
// them.
import random
import ./copies { plain_streets, random_row }
import ./helpers { Row, answer, lines_of, offers, pick, register_of, wider }
import ./matching { judge }

test "a town that ends in a unit word doesn't take its postcode for a label" {
  expect answer(
    wider(),
    each("3 Camp Street, Kangaroo Flat, 3555", "3 Camp St, Kangaroo Flat 3555"),
  ) == "3 Camp Street, Kangaroo Flat, VIC, 3555 (100)"
  expect answer(wider(), "3 Camp St, Flat 2, Kangaroo Flat, 3555")
    == "3 Camp Street, Kangaroo Flat, VIC, 3555 (100) [Flat 2]"
  expect answer(wider(), "13 High St, Springfield Flat, 4")
    == "13 High Street, Springfield, IL, 62704 (95) [Flat 4]"
}

test "a town may have digits, and a postcode may have a word without any" {
  expect answer(wider(), "3 Birch Avenue, 100 Mile House, BC V0K 2E0")
    == "3 Birch Avenue, 100 Mile House, BC, V0K 2E0 (100)"
  expect answer(wider(), "3 Birch Ave, 100 mile house")
    == "3 Birch Avenue, 100 Mile House, BC, V0K 2E0 (95)"
  expect answer(wider(), "3 Patrick Street, Cork, T12 XYAF")
    == "3 Patrick Street, Cork, T12 XYAF (100)"
}

test "punctuation in a region costs nothing" {
  expect answer(wider(), "13 Route 9W, Nyack, N.Y. 10960") == "13 Route 9W, Nyack, NY, 10960 (100)"
}

test "a unit may cross the street's comma, or be inside a row's place" {
  text = each("3 Birch Ave Apt, 4, 100 Mile House, BC", "3 Birch Ave, 100 Mile House, Apt 4, BC")
  expect answer(wider(), text) == "3 Birch Avenue, 100 Mile House, BC, V0K 2E0 (95) [Apt 4]"
}

test "a row's place doesn't take a unit, or join numbers, that the row doesn't have" {
  towns = ["Dublin", "Dublin 4", "Dublin 24", "W Dublin"]
  register = register_of(towns.map(town => "Oak Lane,{town},,,1,9,odd"))
  expect answer(register, "3 Oak Lane, Dublin, 4") == "3 Oak Lane, Dublin 4 (95)"
  expect answer(register, "3 Oak Lane, Dublin #4") == "3 Oak Lane, Dublin (95) [#4]"
  expect answer(register, "3 Oak Lane, Dublin 2, 4") == "3 Oak Lane, Dublin (95)"
  expect answer(register, "3 Oak Lane, Apt 4 W, Dublin") == "3 Oak Lane, Dublin (95) [Apt 4 W]"
}

test "a place that no row has is read by the usual rules" {
  expect answer(wider(), "3 Camp St, Kangaroo Flat, 3556") == "no_such_street"
  expect answer(wider(), "13 High St, Springfield Flat 3555")
    == "13 High Street, Springfield, IL, 62704 (95) [Flat 3555]"
}

// The same place, with other case, accents, punctuation and commas.
fn restyled(edit rng: random.Rng, place: Str) -> Text {
  var text = ""
  for at, word in place.words().list() {
    if at > 0 {
      text.add(pick(edit rng, [" ", ", ", ",", "; ", " - ", "\n"]))
    }

    text.add(pick(edit rng, [
      word,
      word.lower_ascii(),
      word.replace("ô", "o").upper_ascii(),
      word.replace("-", " ").replace(".", ""),
      word.replace("NY", "N.Y."),
    ]))
  }

  text
}

test "a row's place is read as just that, in any style and with any unit before it" (seed: u64) {
  var rng = random.new(seed)
  for street in plain_streets {
    row = random_row(edit rng, street)
    register = register_of(lines_of([row]))
    for region in ["", row.region[..]] {
      for postcode in ["", row.postcode[..]] {
        place = restyled(edit rng, "{row.town} {region} {postcode}")
        unit = pick(edit rng, ["", "", "Room 7", "Room 7 C", "Unit 7 & 8", "3rd Floor", "Room #7"])
        text = "3 {street}, {unit}, {place}"
        found = offers(register, text).map(it => (it.score, copy it.extra[..]))

        // A region may be spelled as the postcode is, apart from its punctuation.
        has_postcode = not row.postcode.is_empty()
          and [region, postcode].any(part => part.trim_prefix("#") == row.postcode.trim_prefix("#"))
        expect (text, found) == (text, [(if has_postcode { 100 } else { 95 }, unit)])
        expect judge(register, text) is :clear(_)
      }
    }
  }
}

test "a unit after a row's place doesn't change how the place is read" (seed: u64) {
  var rng = random.new(seed), rows = List<Row>()
  for _ in 0..10 { rows.push(random_row(edit rng, "Camp Street")) }
  register = register_of(lines_of(rows))
  for row in rows {
    text = "3 Camp St, {row.town}, {row.region} {row.postcode}"
    with_unit = offers(register, "{text}, Room 7")
    expect (text, with_unit.map(it => (it.street, it.score, it.extra[..])))
      == (text, offers(register, text).map(it => (it.street, it.score, "Room 7")))
  }
}
