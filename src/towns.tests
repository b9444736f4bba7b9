// Addresses whose towns could be taken for others.
import random
import ./helpers { Row, answer, lines_of, offers, pick, register_of, sample }
import ./matching { judge }
import ./register { Register }

const hartfords: List<Text> = [
  "Main Street,Hartford,CT,06103",
  "Main Street,West Hartford,CT,06107",
]

test "a street's direction doesn't join the town across a comma" {
  register = register_of(hartfords)
  expect answer(register, "12 Main St W, Hartford, CT")
    == "ask: 12 Main Street, Hartford, CT, 06103 (70)"
  expect answer(register, "12 Main St W, Hartford, CT 06103")
    == "ask: 12 Main Street, Hartford, CT, 06103 (75)"
  expect answer(register, each("12 Main St, W Hartford, CT", "12 Main St West Hartford, CT"))
    == "12 Main Street, West Hartford, CT, 06107 (95)"
}

test "a street's kind doesn't join the town across a comma" {
  register = sample()
  expect answer(register, "742 Evergreen Road, Ogdenville 62704") == "no_such_street"
  expect answer(register, "742 Evergreen, Ogdenville 62704")
    == "ask: 742 Evergreen Terrace, Springfield, IL, 62704 (65)"
  text = each("13 High St Springfield, IL", "13 High St, Spring field, IL")
  expect judge(register, text) is :clear(it)
    and (it.street.name[..], it.street.postcode[..], it.score) == ("High Street", "62704", 95)
}

test "a kind of street isn't taken for a region" {
  register = register_of(["Oak Lane,Avon,CT,06001,1,9,odd"])
  expect answer(register, "3 Oak Ct") == "ask: 3 Oak Lane, Avon, CT, 06001 (65)"
}

test "no word joins a register's town that follows the street's comma" {
  register = register_of(["Main Street,York,PA,17401", "Main Street,New York,NY,10001"])
  expect answer(register, "12 Main St New, York") == "no_such_street"
  expect answer(register, "12 Main St New York") == "12 Main Street, New York, NY, 10001 (95)"
}

test "a whole town may come before the first comma, whatever it looks like" {
  register = register_of([
    "Broadway,Elk Grove,CA,95624",
    "Main Street,West,TX,76691",
    "Main Street,Plano,TX,75023",
    "Main Street,Albany,New York,12207",
    "Broadway,New York,New York,10001",
  ])
  expect answer(register, "12 Broadway Elk Grove, CA") == "12 Broadway, Elk Grove, CA, 95624 (95)"
  expect answer(register, "12 Broadway Ekl Grove, CA") == "12 Broadway, Elk Grove, CA, 95624 (85)"
  expect answer(register, "12 Main St West, TX") == "12 Main Street, West, TX, 76691 (95)"
  expect answer(register, "12 Main St Plane, TX") == "12 Main Street, Plano, TX, 75023 (85)"
  expect answer(register, "12 Main St Albany, New York")
    == "12 Main Street, Albany, New York, 12207 (95)"
  expect answer(register, "12 Main St Albny, New York")
    == "12 Main Street, Albany, New York, 12207 (85)"
  expect answer(register, "12 Main St Oak Grove, TX 75023")
    == "ask: 12 Main Street, Plano, TX, 75023 (75)"
}

test "a town and its region aren't run together into another town, or cut out of one" {
  register = register_of(["Main Street,Victor,IA,52347", "Oak Street,Victoria,TX,77901"])
  text = each("12 Oak St, Victor, IA", "12 Oak St, Victor IA", "12 Main St, Victoria")
  expect answer(register, text) == "no_such_street"
  expect answer(register, "12 Oak St, Victor, IA 77901")
    == "ask: 12 Oak Street, Victoria, TX, 77901 (75)"
  expect answer(register, "12 Main St, Victor, IA") == "12 Main Street, Victor, IA, 52347 (95)"
  expect answer(register, "12 Oak St, Victoria") == "12 Oak Street, Victoria, TX, 77901 (95)"
}

test "a region that the register lacks is only taken for one after a comma" {
  register = register_of(["Main Street,Victor,NY,14564", "Oak Street,Victoria,TX,77901"])
  expect answer(register, "12 Oak St, Victor, IA") == "no_such_street"
  expect answer(register, "12 Oak St, Victor IA") == "12 Oak Street, Victoria, TX, 77901 (95)"
}

test "spaces cost nothing in words that aren't a row's place" {
  register = register_of([
    "Main Street,Spring,TX,77373",
    "High Street,Springfield,IL,62704",
    "Oak Street,La Salle,IL,61301",
  ])
  expect answer(register, "12 High St, Spring field{each("", " IL", ", IL")}")
    == "12 High Street, Springfield, IL, 62704 (95)"
  expect answer(register, "12 High St, SpringfieldIL")
    == "12 High Street, Springfield, IL, 62704 (95)"
  expect answer(register, "12 Oak St, LaSalle, IL") == "12 Oak Street, La Salle, IL, 61301 (95)"
}

test "towns that differ by a space are different towns" {
  register = register_of(["Main Street,New Castle,PA,16101", "Oak Street,Newcastle,WA,98056"])
  text = each("12 Oak St, New Castle", "12 Main St, Newcastle")
  expect answer(register, text) == "no_such_street"
}

test "a comma tells a region from the end of a town, or else a postcode does" {
  rows: List<Text> = [
    "Main Street,Port,Washington,98001",
    "Oak Street,Port Washington,,11050",
    "Main Street,Milton,,CB24",
    "Oak Street,Milton Keynes,,MK9",
  ]
  register = register_of(rows)
  expect answer(register, "12 Oak St, Port, Washington") == "no_such_street"
  expect answer(register, "12 Main St, Port Washington")
    == "ask: 12 Main Street, Port, Washington, 98001 (95)"
  expect answer(register, "12 Main St, Port Washington 98001")
    == "12 Main Street, Port, Washington, 98001 (100)"
  expect answer(register, "12 Oak St, Milton, Keynes") == "12 Oak Street, Milton Keynes, MK9 (95)"
}

test "a row whose town has a comma is still found" {
  rows: List<Text> = ["Main Street,Washington,DC,", "Oak Street,\"Washington, DC\",,"]
  expect answer(register_of(rows), "12 Oak St, Washington, DC")
    == "ask: 12 Oak Street, Washington, DC (95)"
}

test "a town that would lose a word to a unit or a postcode isn't a clear match in another" {
  towns = ["Dublin", "Dublin 4", "Kangaroo", "Kangaroo Flat"].map(town => "Oak Lane,{town},,")
  register = register_of(towns)
  expect answer(register, "3 Oak Lane, Dublin 4, D04") == "ask: 3 Oak Lane, Dublin (95)"
  expect answer(register, "3 Oak Lane, Kangaroo Flat, 3556")
    == "ask: 3 Oak Lane, Kangaroo (95) [Flat 3556]"
  expect answer(register, "3 Oak Lane, Kangaroo, Flat 2") == "3 Oak Lane, Kangaroo (95) [Flat 2]"
}

test "a real town isn't corrected to another when a region follows it" {
  register = register_of(["High Street,Boston,MA,02110", "High Street,Bolton,,01740"])
  expect answer(register, "12 High St, Bolton, MA") == "no_such_street"
  expect answer(register, "12 High St, Bolton, MA 01740")
    == "ask: 12 High Street, Bolton, 01740 (75)"
  expect answer(register, "12 High St, Bolton, MA 02110")
    == "ask: 12 High Street, Boston, MA, 02110 (75)"
  expect answer(register, "12 High St, Bostn, MA") == "12 High Street, Boston, MA, 02110 (85)"
}

fn random_rows(edit rng: random.Rng, towns: [Text], regions: [Text]) -> List<Row> {
  var rows = List<Row>()
  for at in 0..rng.between(2, 6) {
    rows.push(Row {
      street: pick(edit rng, ["Main Street", "Oak Street"]),
      town: pick(edit rng, towns),
      region: pick(edit rng, regions),
      postcode: if rng.chance(0.7) { "0610{at}" } else { "" },
    })
  }

  rows
}

fn Register.expect_no_clear_match_outside(self, town: Str, text: Str) {
  if judge(self, text) is :clear(it) { expect (text, it.street.town[..]) == (text, town) }
}

const longer_towns: List<Text> = [
  "Hartford", "Hartford", "West Hartford", "St Hartford", "Grove Hartford", "New Hartford", "West",
  "Grove", "New",
]

test "whatever ends my street, I get no clear match outside the town after its comma" (seed: u64) {
  var rng = random.new(seed)
  rows = random_rows(edit rng, longer_towns, ["", "CT"])
  register = register_of(lines_of(rows))
  for row in rows {
    for street in ["Main", "Main St", "Oak St"] {
      for ending in ["", "W", "West", "Wset", "St", "Grove", "Grvoe", "New", "Nwe"] {
        place =
          "{row.town}, {pick(edit rng, ["", row.region])} {pick(edit rng, ["", row.postcode])}"
        register.expect_no_clear_match_outside(row.town, "12 {street} {ending}, {place}")
      }
    }
  }
}

// The towns in which the address is matched to Main Street or offered it, with their scores.
fn Register.main_streets(self, text: Str) -> List<(Text, Int)> {
  offers(self, text)
    .filter(it => it.street.name == "Main Street")
    .map(it => (it.street.town, it.score))
}

test "before a comma, a wrong kind or direction costs 25, whatever the town" (seed: u64) {
  var rng = random.new(seed)

  // A town that's just "West" or "Grove" may itself come before the comma.
  towns = longer_towns.filter(town => town is not "West" | "Grove")
  row = Row { ..random_rows(edit rng, towns, ["", "CT"])[0], street: "Main Street" }
  register = register_of(lines_of([row]))
  for town in longer_towns + ["Ogdenville", "Hartfrod", "CT"] {
    place = "{town} {pick(edit rng, ["", row.region])} {pick(edit rng, ["", row.postcode])}"
    right = register.main_streets("12 Main St, {place}")
    for (street, cost) in [
      ("Main St W", 25),
      ("Main St Northeast", 25),
      ("Main Grove", 25),
      ("Main Rd", 25),
      ("Main Rd W", 50),
    ] {
      text = "12 {street}, {place}"
      expected = right.map(((name, score)) => (name, score - cost)).filter(it => it.1 >= 60)
      expect (text, register.main_streets(text)) == (text, expected)
    }
  }
}

// Run together, or cut somewhere else, these make each other. So do their abbreviations.
const joinable_towns: List<Text> = [
  "Victor", "Victoria", "Vic Toria", "Vic", "Victor Court", "Victor 4", "Victor Flat", "4 Victor",
]

const joinable_regions: List<Text> = ["", "IA", "Toria", "CT"]

test "I get no clear match outside the register's town that I write, whatever follows it" (
  seed: u64,
) {
  var rng = random.new(seed)
  rows = random_rows(edit rng, joinable_towns, joinable_regions)
  register = register_of(lines_of(rows))
  for row in rows {
    for region in joinable_regions {
      // Commas don't matter in a row's place, so these words may all be the town.
      if rows.any(it => it.town == "{row.town} {region.replace("CT", "Court")}") { continue }
      for street in ["Main St", "Oak St"] {
        for postcode in ["", row.postcode[..], "99999", "06100-1234"] {
          // And with another row's postcode, they may be that row's town and region.
          is_other_place = rows.any(it => {
            "{it.town} {it.region}" == row.town and it.postcode == postcode.cut('-').0
          })

          if is_other_place and region == "" and postcode != "" { continue }
          text = "12 {street}, {row.town}, {region} {postcode}"
          register.expect_no_clear_match_outside(row.town, text)
        }
      }
    }
  }
}

test "a row's place scores in no other town, however it's parted from the street" (seed: u64) {
  var rng = random.new(seed)
  rows = random_rows(edit rng, joinable_towns[..5], joinable_regions)
  register = register_of(lines_of(rows))
  for row in rows {
    for region in ["", row.region[..]] {
      // Without a comma, the same words may be another row's town.
      same_words = rows.filter(it => {
        [it.town, "{it.town} {it.region}"].has("{row.town} {region}".trim())
      })

      for start in ["12 Main St,", "12 Main St"] {
        for gap in [", ", " ", "-"] {
          text = "{start} {row.town}{gap}{region}"
          found = register.main_streets(text).map(((town, _)) => copy town)
          expect (text, found.filter(town => not same_words.any(it => it.town == town)))
            == (text, [])
          if row.street == "Main Street" { expect (text, found.has(row.town)) == (text, true) }
        }
      }
    }
  }
}

// Each is a typo away from another.
const similar_towns: List<Text> = [
  "Boston", "Bolton", "Boulton", "Mount Vernon", "Mont Vernon", "St Ives", "Siant Ives",
]

test "a town of the register or the aliases is never corrected, whatever follows it" (seed: u64) {
  var rng = random.new(seed)
  regions: List<Text> = ["", "MA", "NY", "Mount Ida"]
  rows = random_rows(edit rng, similar_towns, regions)
  alias = pick(edit rng, similar_towns)
  register =
    register_of(lines_of(rows), ["town,{alias},,{rows[0].town},", "region,Mass,,{rows[1].town},"])
  for town in rows.map(row => copy row.town) + [alias] {
    for written in [town, "{town[..town.size - 3]} {town.last_bytes(3)}"] {
      for region in regions + ["Mass", "N.Y.", "Mt Ida"] {
        for text in ["12 Main St, {written}, {region}", "12 Main St {written} {region}"] {
          others = register.main_streets(text)
            .filter(((found, _)) => found != town and (town, found) != (alias, rows[0].town))
          expect (text, others) == (text, [])
        }
      }
    }
  }
}
