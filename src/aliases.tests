import random
import ./helpers { alias_header, answer, lines_of, random_name, register_of, sample_rows }
import ./matching { scores }
import ./register { Register }

// Reading the file

fn streets() -> List<Frozen<Street>> {
  rows: List<(Text, Text, Text)> = [
    ("High Street", "Springfield", "IL"),
    ("High Street", "Springfield", "MA"),
    ("High Street", "Ely", ""),
    ("Broadway", "Springfield", "IL"),
    ("Broadway", "Broadway", ""),
  ]
  rows.map(((name, town, region)) => Frozen.of(Street {
    name,
    town,
    region,
    postcode: "",
    ranges: [],
  }))
}

fn covered_by(row: Str) -> List<Int> { parse("{alias_header}{row}\n", streets())[0].positions }

test covered_by {
  "street,X,High Street,,"            => [0, 1, 2]
  "street,X,High Street,Springfield," => [0, 1]
  "street,X,High Street,,MA"          => [1]
  "street,X,Broadway,,"               => [3, 4]
  "town,X,,Springfield,"              => [0, 1, 3]
  "town,X,,Broadway,"                 => [4]
  "town,X,Broadway,Springfield,IL"    => [3]
  "region,X,,,IL"                     => [0, 3]
  "region,X,High Street,,IL"          => [0]
  " region , X , , Ely , "            => [2]
  "country,X,,,"                      => []
}

fn problem_with(row: Str) -> Problem? {
  _ = parse("{alias_header}country,USA,,,\n{row}\n", streets()) catch BadAlias(bad) {
    expect bad.line == 3
    return bad.problem
  }

  none
}

test problem_with {
  "street,9,Broadway,,"          => none
  "country,中国,,,"              => none
  "street,---,Broadway,,"        => :no_name
  "country,,,,"                  => :no_name
  "country,\u{200b}\u{1},,,"     => :no_name
  "street,X,,Ely,"               => :no_street
  "town,X,Broadway,,IL"          => :no_town
  "region,X,Broadway,,"          => :no_place
  "country,X,Broadway,,"         => :has_cells
  "country,X,,Ely,"              => :has_cells
  "country,X,,,IL"               => :has_cells
  "street,X,High St,,"           => :covers_none
  "street,X,Ely,,"               => :covers_none
  "town,X,,Ely,IL"               => :covers_none
  "region,X,,,il"                => :covers_none
  "town,X,,Rye,\ncounty,X,,Ely," => :covers_none
}

test "a repeated row counts from its first line" {
  groups = parse("{alias_header}town,A,,Ely,\ntown,B,,Ely,\n\ntown,A,,Ely,\n", streets())
  expect groups.map(group => group.lines) == [Map<Text, Int>.of_pairs([("A", 2), ("B", 3)])]
}

test "a cell that names another alias covers nothing" {
  expect parse(
    "{alias_header}town,Isle,,Ely,\nstreet,X,High Street,Isle,\n",
    streets(),
  ) fails BadAlias { line: 3, problem: :covers_none }
}

test "the columns are read as the register's are" {
  groups =
    parse("\u{feff}town, alias ,note,type,street\r\nEly,\"Ely, Isle of\",,town,\r\n", streets())
  expect groups[0].lines.keys() == ["Ely, Isle of"]
}

test "a file needs its header, even with no rows" {
  expect parse(alias_header, streets()).is_empty()
  expect parse(
    each("", "Export failed\n", "country,USA,,,\n", "type,alias,street\n"),
    streets(),
  ) fails BadAlias { line: 1, problem: :no_header }
}

// Matching by alias

const more_rows: List<Text> = [
  "Camp Street,Kangaroo Flat,VIC,3555,1,99,both",
  "Canyon Road,Santa Fe,NM,87501,1,99,both",
]

const usual_aliases: List<Text> = [
  "region,Illinois,,,IL",
  "region,Victoria,,,VIC",
  "region,New Mexico,,,NM",
  "region,Herts,,St Albans,",
  "town,Lincoln Park,,Springfield,IL",
  "street,Market Street,High Street,Springfield,",
  "street,Grand Avenue,Maple Avenue,,",
  "street,Grand Drive,Maple Avenue,,",
  "street,Evergreen Drive,Evergreen Terrace,,",
  "street,Fifth Avenue,North Main Street,,",
  "country,USA,,,",
  "country,United States,,,",
  "country,Mexico,,,",
  "country,Australia,,,",
]

pub fn usual() -> Register { register_of(sample_rows + more_rows, usual_aliases) }

pub const high_street = "13 High Street, Springfield, IL, 62704"

test "a street alias costs 5, and only stands for the rows that it covers" {
  expect answer(usual(), "13 Market St, Springfield") == "{high_street} (90) as Market Street"
  expect answer(usual(), "101 Market St, Springfield")
    == "101 High Street, Springfield, IL, 62705 (90) as Market Street"
  expect answer(usual(), "13 Market St, Shelbyville") == "no_such_street"
  expect answer(usual(), "201 Grand Ave, Springfield") == "no_such_number"
}

test "a street counts once, under the name that scores best" {
  evergreen = "742 Evergreen Terrace, Springfield, IL, 62704"
  expect answer(usual(), "742 Evergreen, Springfield") == "{evergreen} (85)"
  expect answer(usual(), "742 Evergreen Dr, Springfield") == "{evergreen} (90) as Evergreen Drive"
  expect answer(usual(), "12 Grand, Springfield")
    == "12 Maple Avenue, Springfield, IL, 62704 (80) as Grand Avenue"
}

test "an alias that's another street's name competes with that street" {
  place = "Springfield, IL, 62701"
  expect answer(usual(), "120 Fifth Ave, Springfield 62701")
    == "ask: 120 Fifth Avenue, {place} (100); 120 North Main Street, {place} (95) as Fifth Avenue"
  expect answer(usual(), "12 Fifth Ave, Springfield 62701") == "12 Fifth Avenue, {place} (100)"
  expect answer(usual(), "600 Fifth Ave, Springfield 62701")
    == "ask: 600 North Main Street, {place} (95) as Fifth Avenue"
}

test "on equal scores, a street's own name wins" {
  // A typo costs 15 in the short name, and 10 in the alias.
  register = register_of(["Lime Road,Ely,,CB7,1,9,odd"], ["street,Limes Road,Lime Road,,"])
  expect answer(register, "3 Limez Rd, Ely CB7") == "3 Lime Road, Ely, CB7 (85)"
}

test "among equal aliases the file's earliest wins, whatever its cells or its length" {
  aliases = ["street,Marsdens Road,Oak Lane,,", "street,Marsde Road,Oak Lane,Ely,"]
  rows: List<Text> = ["Oak Lane,Ely,,CB7,1,9,odd"]
  for (first, second) in [(0, 1), (1, 0)] {
    register = register_of(rows, [aliases[first], aliases[second], aliases[first]])
    expect answer(register, "3 Marsden Rd, Ely CB7")
      == "3 Oak Lane, Ely, CB7 (85) as {aliases[first].split(',').list()[1]}"
  }
}

test "an alias's cost counts toward the lowest score that's considered" {
  register = register_of(["Oak Lane,Ely,,CB7,1,9,odd"], ["street,Marsden Road,Oak Lane,,"])
  expect answer(register, "3 Marsden Ave") == "ask: 3 Oak Lane, Ely, CB7 (60) as Marsden Road"
  expect answer(register, "3 Marsdan Ave, Ely") == "no_such_street"
}

test "an alias that looks as if it had a unit is offered, with that unit kept" {
  register = register_of(["Oak Lane,Ely,,CB7,1,9,odd"], ["street,Highway #7,Oak Lane,,"])
  expect answer(register, "3 Highway #7, Ely, CB7")
    == "ask: 3 Oak Lane, Ely, CB7 (95) [#7] as Highway #7"
}

test "a region alias costs nothing, and may stand for an empty region" {
  expect answer(usual(), "13 High St, Springfield, Illinois 62704") == "{high_street} (100)"
  expect answer(usual(), "13 High St, Springfield, Illinois") == "{high_street} (95)"
  expect answer(usual(), "13 High St Springfield Ilinois 62704") == "{high_street} (90)"
  expect answer(usual(), "3 St Johns Rd, St Albans, Herts, AL1 4JN")
    == "3 St John's Road, St Albans, AL1 4JN (100)"
  expect answer(usual(), "13 High St, Springfield, Herts") == "no_such_street"
}

test "a town alias costs 5, and goes with the other aliases" {
  expect answer(usual(), "13 High St, Lincoln Park 62704") == "{high_street} (95)"
  expect answer(usual(), "13 High St, Lincoln Pk, IL 62704") == "{high_street} (95)"
  expect answer(usual(), "Apt 2, 12 Grnd Ave, Lincoln Park, Illinois")
    == "ask: 12 Maple Avenue, Springfield, IL, 62704 (75) [Apt 2] as Grand Avenue"
}

const two_streets: List<Text> = ["Oak Lane,Ely,CB,CB7,1,9,odd", "Mill Road,Ely,CB,CB7,1,9,odd"]

test "a town or region alias may cover just one street" {
  register = register_of(two_streets, ["town,Stuntney,Oak Lane,Ely,", "region,Cambs,Mill Road,,CB"])
  expect answer(register, "3 Oak Lane, Stuntney") == "3 Oak Lane, Ely, CB, CB7 (90)"
  expect answer(register, "3 Mill Road, Ely, Cambs") == "3 Mill Road, Ely, CB, CB7 (95)"
  text = each("3 Mill Road, Stuntney", "3 Oak Lane, Ely, Cambs", "3 Oak Lane, Stuntney, Cambs")
  expect answer(register, text) == "no_such_street"
}

test "a town that the aliases have isn't taken for a misspelling of another" {
  register = register_of(two_streets, ["town,Elly,Oak Lane,Ely,"])
  expect answer(register, "3 Mill Road, Elly{each("", ", CB")}") == "no_such_street"
  expect answer(register, "3 Mill Road, Elyy") == "3 Mill Road, Ely, CB, CB7 (85)"
}

test "a place is read as its aliases spell it, whatever it looks like" {
  register = register_of(
    ["Oak Lane,Ely,,3555,1,9,odd"],
    ["town,Long Flat,,Ely,", "town,100 Mile House,,Ely,", "region,Zone 4B,,Ely,"],
  )
  place = each("Long Flat, 3555", "100 Mile House 3555", "Long Flat, Zone 4B, 3555")
  expect answer(register, "3 Oak Lane, {place}") == "3 Oak Lane, Ely, 3555 (95)"
}

test "a street's own name wins a tie, even if it needs a town alias" {
  // The street may end after "Oak" or after "Hill", and either way it takes one alias.
  register = register_of(
    ["Oak Hill,Hill Top,,CB7,1,9,odd"],
    ["street,Oak,Oak Hill,,", "town,Top,,Hill Top,"],
  )
  expect answer(register, "3 Oak Hill Top CB7") == "3 Oak Hill, Hill Top, CB7 (95)"
}

test "a misspelled word is corrected in an alias, however the file writes that word" {
  register = register_of(two_streets, ["town,1st Ward,,Ely,", "region,St Ives,,Ely,"])
  expect answer(register, "3 Oak Lane, Frist Ward CB7") == "3 Oak Lane, Ely, CB, CB7 (85)"
  expect answer(register, "3 Oak Lane, Ely, Siant Ives CB7") == "3 Oak Lane, Ely, CB, CB7 (90)"
}

test "a \"#\" is part of an alias that has one, and is a unit elsewhere" {
  aliases: List<Text> = ["town,Ward #4,,Ely,", "region,Zone #2,,Ely,"]
  register = register_of(two_streets, aliases)
  expect answer(register, "3 Oak Lane, Ward #4, CB") == "3 Oak Lane, Ely, CB, CB7 (90)"
  expect answer(register, "3 Oak Lane, Ely, Zone #2") == "3 Oak Lane, Ely, CB, CB7 (95)"
  expect answer(register, "3 Oak Lane, Ely #4") == "3 Oak Lane, Ely, CB, CB7 (95) [#4]"
}

// These look like units, postcodes, abbreviations, and typos of each other.
const odd_words: List<Text> = [
  "Camp", "Damp", "Flat", "Apt", "4", "6W", "#4", "N", "N.Y.", "NY", "Y", "Mt", "Mount", "Mont",
  "St", "Ca", "Mp", "Campn", "Road",
]

fn odd_name(edit rng: random.Rng, fewest: Int = 1) -> Text {
  random_name(edit rng, odd_words, fewest, 2)
}

// A row's street, town, region and postcode, for the steps that treat each column alike.
type Cells = [Text; 4]

fn row_with(cells: Cells) -> helpers.Row {
  helpers.Row { street: cells[0], town: cells[1], region: cells[2], postcode: cells[3] }
}

// One combination of a row's names, and what its aliases cost.
data Renamed { row: Cells, cells: Cells, cost: Int }

// Returns aliases for the rows, and each row under each combination of its names.
fn random_aliases(edit rng: random.Rng, rows: [Cells]) -> (List<Text>, List<Renamed>) {
  var lines = List<Text>()
  var all = rows.map(row => Renamed { row, cells: row, cost: 0 })
  for column, kind in ["street", "town", "region"] {
    before = copy all
    for _ in 0..3 {
      name = odd_name(edit rng)
      var scope = rows[rng.below(rows.size)]
      for at in 0..3 {
        if at != min(column, 1) and rng.chance(0.6) { scope[at] = "" }
      }

      lines.push("{kind},{name},{scope[..3].join(",")}")
      for it in before {
        if not [0, 1, 2].all(at => scope[at] == "" or scope[at] == it.row[at]) { continue }
        var cells = copy it.cells
        cells[column] = name
        all.push(Renamed {
          row: it.row,
          cells,
          cost: it.cost + if kind == "region" { 0 } else { 5 },
        })
      }
    }
  }

  (lines, all)
}

test "a street is scored as if the register had a row for each combination of its names" (
  seed: u64,
) {
  var rng = random.new(seed), rows = List<Cells>()
  for _ in 0..5 {
    var row = [odd_name(edit rng), odd_name(edit rng), odd_name(edit rng, 0), odd_name(edit rng, 0)]
    for at in 0..3 {
      if rng.chance(0.5) and rng.choice(rows) is some(earlier) { row[at] = earlier[at] }
    }

    rows.push(row)
  }

  (alias_lines, all) = random_aliases(edit rng, rows)
  with_aliases = register_of(lines_of(rows.map(row_with)), alias_lines)
  written_out = register_of(lines_of(all.map(it => row_with(it.cells))))
  for _ in 0..50 {
    var text = "3", copied = all[rng.below(all.size)].cells
    for at, cell in copied {
      gap = if at == 0 or rng.chance(0.3) { " " } else { ", " }
      part = match rng.below(8) {
        0 => odd_name(edit rng, 0)
        1 => all[rng.below(all.size)].cells[at]
        else => cell
      }

      text.add(gap + part)
    }

    (extra, plain) = scores(written_out, text)
    var best = Map<helpers.Row, Int>()
    for it in all {
      points = (plain.get(row_with(it.cells)) else continue) - it.cost
      row = row_with(it.row)
      if points >= max(60, best.get(row) else 0) { best[row] = points }
    }

    expect (text, scores(with_aliases, text)) == (text, (extra, best))
  }
}
