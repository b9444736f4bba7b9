import random
import ./helpers {
  Row, answer, lines_of, offers, pick, random_name, register_of, row_of, sample, sample_file,
}

test "close contests are asked about" {
  expect answer(sample(), "12 High St")
    == "ask: 12 High Street, Springfield, IL, 62704 (90); 12 High Street, Shelbyville, IL, 62565 (90); 12 Hugh Street, Springfield, IL, 62704 (75)"
  expect answer(sample(), "12 Hegh St 62704")
    == "ask: 12 High Street, Springfield, IL, 62704 (80); 12 Hugh Street, Springfield, IL, 62704 (80)"
  expect answer(sample(), "12 Maple, Springfield")
    == "ask: 12 Maple Avenue, Springfield, IL, 62704 (85); 12 Maple Court, Springfield, IL, 62704 (85)"
  expect answer(sample(), "200 Main St 62701")
    == "ask: 200 North Main Street, Springfield, IL, 62701 (85); 200 South Main Street, Springfield, IL, 62701 (85)"
}

test "a street doesn't win just because a better one lacks the number" {
  register = register_of(["Oak Lane,Ely,,CB7,1,9,odd", "North Oak Lane,Ely,,CB7,1,9,both"])
  expect answer(register, "3 Oak Lane, Ely CB7") == "3 Oak Lane, Ely, CB7 (100)"
  expect answer(register, "4 Oak Lane, Ely CB7") == "ask: 4 North Oak Lane, Ely, CB7 (90)"
}

test "a contest lists the first ten candidates, and counts the rest" {
  rows = List.filled_by(13, i => "Oak Lane,Ely,,CB{i},1,9,odd")
  :contest(contest) = judge(register_of(rows), "3 Oak Lane") else panic("no contest")
  expect contest.candidates.map(each => each.street.postcode) == List.filled_by(10, i => "CB{i}")
  expect contest.omitted == 3
}

test "a number on the wrong side doesn't quietly move to a street with a similar name" {
  expect answer(sample(), "62 High Street, Springfield 62704")
    == "ask: 62 Hugh Street, Springfield, IL, 62704 (85)"
}

type SmallNumber = Int where 0 <= it <= 1000
type Slip = drop(u8) | repeat(u8) | swap(u8) | insert(u8, Char)

fn Slip.apply(self, edit chars: List<Char>) {
  if chars.size < 2 { return }
  match self {
    :drop(at) => _ = chars.remove(at % chars.size)
    :repeat(at) => chars.insert(at % chars.size, chars[at % chars.size])
    :swap(at) => chars.swap(at % chars.size, (Int(at) + 1) % chars.size)
    :insert(at, c) => chars.insert(at % chars.size, c)
  }
}

// This reads the rows of the file itself, and not the Register that was made from them.
fn is_listed(number: Int, street: Street) -> Bool {
  sample_file.utf8_lossy().lines().any(line => {
    [name, town, _, postcode, first, last, side] = line.split(',').list() else panic("a bad row")
    (name, town, postcode) == (street.name[..], street.town[..], street.postcode[..])
      and first.to_int() is some(low)
      and last.to_int() is some(high)
      and low <= number <= high
      and side != if number % 2 == 0 { "odd" } else { "even" }
  })
}

test "however a street is mangled, what's offered has the customer's number and is in the file" (
  number: SmallNumber,
  position: u8,
  slips: List<Slip>,
) {
  register = sample()
  street = register.entries[position % register.entries.size].street
  var chars = "{street.name} {street.town} {street.postcode}".char_list()
  for slip in slips.first_items(3) { slip.apply(edit chars) }
  offered = offers(register, "{number}c " + chars.map(c => "{c}").join(""))
  expect offered.all(each => each.number.written == "{number}c" and is_listed(number, each.street))
  if slips.is_empty() and is_listed(number, street) { expect not offered.is_empty() }
}

// These look like units, postcodes, abbreviations, and typos of each other.
const odd_words: List<Text> = [
  "Camp", "Damp", "Flat", "Apt", "4", "6W", "#4", "N", "N.Y.", "NY", "Y", "Mt", "Mount", "Mont",
  "St", "Ca", "Mp", "Campn", "Road",
]

// The units that were found, and each street's score. If `number` is given, only the readings that
// have just that house number count.
fn scores(register: Register, text: Str, number: Str? = none) -> (Text, Map<Row, Int>) {
  var parts = addresses.split(text, register.places) catch why { return ("{why}", Map()) }
  if number is some(written) {
    parts.readings.retain(reading => reading.number.written == written)
  }

  (parts.extra, Map.of(score_streets(register, parts), it => (row_of(it.street), it.score)))
}

fn odd_name(edit rng: random.Rng, fewest: Int = 1) -> Text {
  random_name(edit rng, odd_words, fewest, 2)
}

// A row's street, town, region and postcode, for the steps that treat each column alike.
type Cells = [Text; 4]

fn row_with(cells: Cells) -> Row {
  Row { street: cells[0], town: cells[1], region: cells[2], postcode: cells[3] }
}

// One combination of a row's names, and what its aliases cost.
data Renamed { row: Cells, cells: Cells, cost: Int }

// Returns aliases for the rows, and each row under each combination of its names.
fn random_aliases(edit rng: random.Rng, rows: [Cells]) -> (List<Text>, List<Renamed>) {
  var lines = List<Text>()
  var all = rows.map(row => Renamed { row, cells: row, cost: 0 })
  for column, kind in ["street", "town", "region"] {
    before = copy all
    for _ in 0..3 {
      name = odd_name(edit rng)
      var scope = rows[rng.below(rows.size)]
      for at in 0..3 {
        if at != min(column, 1) and rng.chance(0.6) { scope[at] = "" }
      }

      lines.push("{kind},{name},{scope[..3].join(",")}")
      for it in before {
        if not [0, 1, 2].all(at => scope[at] == "" or scope[at] == it.row[at]) { continue }
        var cells = copy it.cells
        cells[column] = name
        all.push(Renamed {
          row: it.row,
          cells,
          cost: it.cost + if kind == "region" { 0 } else { 5 },
        })
      }
    }
  }

  (lines, all)
}

test "a street is scored as if the register had a row for each combination of its names" (
  seed: u64,
) {
  var rng = random.new(seed), rows = List<Cells>()
  for _ in 0..5 {
    var row = [odd_name(edit rng), odd_name(edit rng), odd_name(edit rng, 0), odd_name(edit rng, 0)]
    for at in 0..3 {
      if rng.chance(0.5) and rng.choice(rows) is some(earlier) { row[at] = earlier[at] }
    }

    rows.push(row)
  }

  (alias_lines, all) = random_aliases(edit rng, rows)
  with_aliases = register_of(lines_of(rows.map(row_with)), alias_lines)
  written_out = register_of(lines_of(all.map(it => row_with(it.cells))))
  for _ in 0..50 {
    var text = "3", copied = all[rng.below(all.size)].cells
    for at, cell in copied {
      gap = if at == 0 or rng.chance(0.3) { " " } else { ", " }
      part = match rng.below(8) {
        0 => odd_name(edit rng, 0)
        1 => all[rng.below(all.size)].cells[at]
        else => cell
      }

      text.add(gap + part)
    }

    (extra, plain) = scores(written_out, text)
    var best = Map<Row, Int>()
    for it in all {
      points = (plain.get(row_with(it.cells)) else continue) - it.cost
      row = row_with(it.row)
      if points >= max(60, best.get(row) else 0) { best[row] = points }
    }

    expect (text, scores(with_aliases, text)) == (text, (extra, best))
  }
}

// The number goes at the "@".
const places_for_numbers: List<Text> = [
  "@", "@.", "@,", "No. @", "Rose Court, @", "Garden Flat, @", "Apt 2-4 @", "Flat, 4, @", "@#4",
  "@ Apt 4", "Apt @", "Flat, @,",
]

test "streets get the same scores for a double number as for its first number" (seed: u64) {
  var rng = random.new(seed)

  // These are kept apart, since a letter that can't be the number's may change what's a unit.
  with_units: List<Text> = ["Camp", "Flat", "Apt", "4", "6W", "#4", "N", "5-7", "St", "Road"]
  with_letters: List<Text> = ["B", "B.", "D", "O", "N", "Ridge", "Bridge", "Arcy", "Darcy", "Road"]
  for pool in [with_units, with_letters] {
    var names = List<Text>(), rows = List<Row>()
    for _ in 0..8 { names.push(random_name(edit rng, pool, 1, 3)) }
    for street in names {
      rows.push(Row { street, town: pick(edit rng, names), region: "", postcode: "CB7" })
    }

    register = register_of(lines_of(rows))
    for start in places_for_numbers {
      row = rows[rng.below(rows.size)]
      stray = if rng.chance(0.4) { pick(edit rng, pool) } else { "" }
      place = "{start} {stray} {row.street}{if rng.chance(0.7) { "," } else { "" }} {row.town}"

      // A lone letter is never a double number's, so the readings that give it to 13 are left out.
      (extra, expected) = scores(register, place.replace("@", "13"), number: "13")
      for double in ["13-15", "13–015"] {
        expect (place, scores(register, place.replace("@", double), number: double))
          == (place, (extra.replace("13", double), expected))
      }
    }
  }
}

test "what's offered for a double number has it whole, and has both numbers in the file" (
  first: SmallNumber,
  step: u8,
  has_en_dash: Bool,
  has_zeros: Bool,
) {
  register = sample()
  second = first + 1 + step
  number = [first, second]
    .map(it => it.zero_pad(if has_zeros { 18 } else { 1 }))
    .join(if has_en_dash { "–" } else { "-" })
  for entry in register.entries {
    street = entry.street
    offered = offers(register, "{number} {street.name}, {street.town}")
    expect offered.all(
      it => it.number.written == number
        and is_listed(first, it.street)
        and is_listed(second, it.street)
    )
    expect offered.any(it => it.street == street)
      == (is_listed(first, street) and is_listed(second, street))
  }
}
