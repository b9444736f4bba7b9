// Compares `judge` with a plain scoring of every row of the register, by the table in README.md.
// The model is given each street and address in parts, and uses none of the program's code.
import random
import ./helpers { answer, pick, register_of }
import ./textbook { plain_count }

data Street { direction: Text, is_direction_last: Bool, name: Text, kind: Text }
data Location { street: Street, town: Text, region: Text, postcode: Text }
data Row { location: Location, first: Int, last: Int, side: Text }

type OtherName = street(Street) | town(Text) | region(Text)
data Alias { name: OtherName, street: Text, town: Text, region: Text }

fn Street.written(self) -> Text {
  parts = if @is_direction_last { [@name, @kind, @direction] } else { [@direction, @name, @kind] }
  parts.filter(part => not part.is_empty()).join(" ")
}

const abbreviations = Map<Text, Text>.of_pairs([
  ("n", "north"),
  ("s", "south"),
  ("rd", "road"),
  ("ln", "lane"),
  ("pl", "place"),
  ("dr", "drive"),
  ("gr", "grove"),
  ("mt", "mount"),
  ("saint", "st"),
  ("fifteenth", "15th"),
])

fn plain_words(text: Str) -> List<Text> {
  lower = text.lower_ascii()
  lower.words().map(word => copy abbreviations.get(word) else copy word)
}

fn letters(text: Str) -> Text { plain_words(text).join("") }

// Whether `other` has each of the numbers, and the words of one or two letters, that `text` has.
fn keeps_exact_words(text: Str, other: Str) -> Bool {
  text.words().all(word => {
    (word.size > 2 and not letters(word)[0].is_digit()) or plain_words(other).has(letters(word))
  })
}

// These are one typo from a word, however the register writes it.
const misspelled_words: List<(Text, Text)> = [
  ("Mont", "Mount"),
  ("Siant", "Saint"),
  ("Fiftenth", "Fifteenth"),
]

fn typos(given: Str, listed: Str) -> Int? {
  var counts: List<Int?> = [typos_as_written(given, listed)]
  written = given.words().map(word => copy word)
  for (typo, word) in misspelled_words {
    for at in 0..written.size {
      if written[at] != typo { continue }
      corrected = (written[..at] + [word] + written[at + 1..]).join(" ")
      counts.push(typos_as_written(corrected, listed).map(count => count + 1))
    }
  }

  counts.filter_map(count => count).min()
}

fn typos_as_written(given: Str, listed: Str) -> Int? {
  if letters(given) == letters(listed) { return 0 }
  if not keeps_exact_words(given, listed) or not keeps_exact_words(listed, given) { return none }
  plain_count(letters(given), letters(listed))
}

fn name_cost(given: Str, listed: Str) -> Int? {
  match try typos(given, listed) {
    0 => 0
    1 => if letters(listed).size <= 4 and not letters(listed)[0].is_digit() { 15 } else { 10 }
    2 if letters(given).size >= 7 => 25
    else => none
  }
}

fn part_cost(given: Str, listed: Str) -> Int {
  if letters(given) == letters(listed) { 0 } else if given.is_empty() { 10 } else { 25 }
}

fn kind_cost(given: Str, listed: Str) -> Int? {
  if kinds.has(given) { return part_cost(given, listed) }
  meant = kinds.filter(kind => kind.size >= 4 and typos(given, kind) == 1)
  10 + try meant.map(kind => part_cost(kind, listed)).min()
}

// What the register and the aliases have. A place is a town, with or without its region.
data RealNames { towns: Set<List<Text>>, places: Set<Text>, regions: Set<Text> }

type Found = right | typo | missing | wrong

fn town_found(written: Location, listed: Location, real: RealNames) -> Found {
  given = "{written.town} {written.region}".trim()
  if given.is_empty() { return :missing }

  // A real town, with any real region, is never cut, joined or corrected to make another.
  is_other_town = real.towns.has(plain_words(written.town))
    and (written.region.is_empty() or real.regions.has(letters(written.region)))
    and plain_words(written.town) != plain_words(listed.town)
  if is_other_town { return :wrong }
  if listed.towns().any(town => typos(given, town) == 0) { return :right }
  is_real = real.places.has(letters(given))
  if not is_real and listed.towns().any(town => typos(given, town) == 1) { :typo } else { :wrong }
}

fn Location.towns(self) -> List<Text> { [@town, "{@town} {@region}".trim()] }

fn postcode_found(given: Str, listed: Str) -> Found {
  if given.is_empty() or listed.is_empty() or listed.starts_with("{given} ") { return :missing }
  if letters(given) == letters(listed) or given.starts_with("{listed}-") { :right } else { :wrong }
}

fn place_cost(town: Found, postcode: Found) -> Int? {
  if town is :wrong and postcode is not :right { return none }
  if postcode is :wrong and town is not :right | :typo { return none }
  [town, postcode].sum(found => match found {
    :right => 0
    :missing => 5
    :typo => 10
    :wrong => 25
  })
}

// If a street has no kind, but its name's last word could be one, it is.
fn Street.with_kind_found(self) -> Street {
  (name, word) = @name.cut_last(' ')
  if @kind.is_empty() and word is some(kind) and kinds.has(kind) {
    Street { ..self, name, kind }
  } else {
    self
  }
}

// A word that could be the kind is also tried as the end of the name, but with no typo in that.
fn street_cost(written: Street, in_register: Street) -> Int? {
  (given, listed) = (written.with_kind_found(), in_register.with_kind_found())
  var costs = List<Int>()
  if name_cost(given.name, listed.name) is some(name)
      and kind_cost(given.kind, listed.kind) is some(kind) {
    costs.push(name + kind)
  }

  // A misspelled kind is an ordinary word there, so "Oak Drove" is a typo of Oak Grove.
  if name_cost("{given.name} {given.kind}", listed.name) is some(name) {
    if name == 0 or not kinds.has(given.kind) { costs.push(name + part_cost("", listed.kind)) }
  }

  part_cost(given.direction, listed.direction) + try costs.min()
}

fn score_as_written(given: Location, listed: Location, real: RealNames) -> Int? {
  town = town_found(given, listed, real)
  100
    - (try street_cost(given.street, listed.street))
    - (try place_cost(town, postcode_found(given.postcode, listed.postcode)))
}

// The street's last words may instead begin the town, and the best reading counts.
fn score(given: Location, listed: Location, real: RealNames) -> Int? {
  var readings: List<Location> = [given], shorter = copy given, moved = List<Text>()
  for part in 0..3 {
    word = match part {
      0 if shorter.street.is_direction_last => replace(edit shorter.street.direction, "")
      1 => replace(edit shorter.street.kind, "")
      2 if given.street.name.cut(' ') is (first_word, some(second_word)) => {
        shorter.street.name = first_word
        copy second_word
      }
      else => ""
    }

    if word.is_empty() { continue }
    moved.insert(0, word)
    shorter.town = "{word} {shorter.town}"
    if may_begin_town(moved, "{given.town} {given.region}", real) { readings.push(shorter) }
  }

  readings.filter_map(reading => score_as_written(reading, listed, real)).max()
}

// A street's kind or direction never joins the town across a comma. But other words may be a whole
// town, with its region after the comma.
fn may_begin_town(moved: [Text], after_comma: Str, real: RealNames) -> Bool {
  if after_comma.is_blank() { return true }
  last = moved[moved.size - 1]
  if real.regions.has(letters(after_comma)) {
    moved.any(word => not (kinds + directions).has(word))
  } else {
    not (kinds + misspelled_kinds + directions).has(last)
  }
}

fn Location.written(self) -> Text { "{@street.written()}, {@town} {@region} {@postcode}" }

// A location under some of its names.
data Renamed { location: Location, cost: Int, alias: Text? }

// Every combination of a row's names. Its own street is first, and then the others in the file's
// order.
fn combinations(listed: Location, aliases: [Alias]) -> List<Renamed> {
  var streets: List<Street> = [listed.street], all_towns: List<Text> = [listed.town]
  var regions: List<Text> = [listed.region]
  for alias in aliases {
    cells = [
      (alias.street, listed.street.written()),
      (alias.town, listed.town),
      (alias.region, listed.region),
    ]
    if not cells.all(((cell, own)) => cell == "" or cell == own) { continue }
    match alias.name {
      :street(name) => streets.push(name)
      :town(name) => all_towns.push(name)
      :region(name) => regions.push(name)
    }
  }

  var all = List<Renamed>()
  for street_at, street in streets {
    for town_at, town in all_towns {
      for region in regions {
        all.push(Renamed {
          location: Location { street, town, region, postcode: listed.postcode },
          cost: 5 * [street_at, town_at].count(at => at > 0),
          alias: if street_at > 0 { street.written() } else { none },
        })
      }
    }
  }

  all
}

data Offer { written: Text, score: Int, has_number: Bool }

// A house number, or the two numbers of a double one.
data Number { houses: List<Int>, dash: Text }

fn Number.written(self) -> Text { @houses.map(house => "{house}").join(@dash) }

fn expected(
  number: Number,
  given: Location,
  extra: Str,
  drops_flat: Bool,
  rows: [Row],
  aliases: [Alias],
) -> Text {
  every_name = rows.flat_map(row => combinations(row.location, aliases))
  real = RealNames {
    towns: Set.of(every_name.map(it => plain_words(it.location.town))),
    places: Set.of(every_name.flat_map(it => it.location.towns().map(town => letters(town)))),
    regions: Set.of(every_name.map(it => letters(it.location.region))),
  }

  var streets = List<Offer>()
  for row in rows {
    var points = 0, alias: Text? = none
    for renamed in combinations(row.location, aliases) {
      earned = (score(given, renamed.location, real) else continue) - renamed.cost
      if earned > points {
        points = earned
        alias = renamed.alias
      }
    }

    if points < 60 { continue }
    has_number = number.houses.all(
      house => rows.any(
        other => other.location.written() == row.location.written()
          and other.first <= house <= other.last
          and other.side != if house % 2 == 0 { "odd" } else { "even" }
      )
    )
    Location { street, town, region, postcode } = row.location
    address = [street.written(), town, region, postcode].filter(part => part != "").join(", ")
    written = "{number.written()} {address} ({points})"
      + (if extra == "" { "" } else { " [{extra}]" })
      + (alias.map(name => " as {name}") else "")
    streets.push_unique(Offer { written, score: points, has_number })
  }

  var candidates = List<Offer>()
  for points in reverse 60..=100 {
    candidates.append(streets.filter(it => it.has_number and it.score == points))
  }

  if streets.is_empty() { return "no_such_street" }
  best = candidates.first() else return "no_such_number"
  listed = candidates.first_items(10).map(it => copy it.written)
  is_clear = best.score >= 80
    and not drops_flat
    and best.score - (candidates.get(1)?.score else 0) >= 10
    and not streets.any(it => not it.has_number and it.score > best.score)
  if is_clear { return listed[0] }
  omitted = candidates.size - listed.size
  "ask: {listed.join("; ")}" + if omitted > 0 { "; {omitted} more" } else { "" }
}

// A register has the names of one of these families, so that its streets are easy to confuse.
const families: List<List<Text>> = [
  ["Oak", "Oaks", "Oaken", "Oka", "Ok"],
  ["Maple", "Marple", "Mapel", "Mple", "Mapples"],
  ["Madison", "Maddison", "Madisn", "Mad Ison", "Addisen", "Mdisn"],
  ["Eastfield", "Westfield", "Estfeld", "Wasfield"],
  ["St Johns", "Saint Johns", "Saint Joans", "St Jons", "Saint Jons", "Siant Johns"],
  ["Mt Hope", "Mount Hope", "Mont Hope", "Mt Hop", "Mount Hoppe"],
  ["Block A", "Block B", "Blok A", "Block"],
  ["Oak Grove", "Oak", "Oakgrove", "Oaks Grove", "Oak Place"],
  ["15th", "Fifteenth", "16th", "115th", "Fiftenth"],
]

const directions: List<Text> = ["", "", "North", "N", "South"]
const kinds: List<Text> = ["", "Road", "Rd", "Lane", "Ln", "Place", "Pl", "Drive", "Grove"]
const misspelled_kinds: List<Text> = ["Raod", "Lanee", "Lace", "Plane", "Drove"]
const towns: List<Text> = ["Milton", "Hilton", "Mount Vernon"]

const other_towns: List<Text> = [
  "", "", "Wilton", "Miltn", "Mltn", "Mt Vernon", "Mt Vernn", "Mont Vernon",
]

const postcodes: List<Text> = ["", "02186", "02187", "AL1 4JN"]
const other_postcodes: List<Text> = ["", "02186-1234", "AL1", "al14jn"]

const units: List<Text> = [
  "", "", "", " Apt 4 N", " Apt PH", " Unit 4 & 5", " 2nd Floor", ", 2nd Floor", ", 4B",
]

fn random_street(edit rng: random.Rng, names: [Text]) -> Street {
  Street {
    direction: pick(edit rng, directions),
    is_direction_last: rng.chance(0.3),
    name: pick(edit rng, names),
    kind: pick(edit rng, kinds),
  }
}

fn random_row(edit rng: random.Rng, names: [Text], earlier: [Row]) -> Row {
  location = Location {
    street: random_street(edit rng, names),
    town: pick(edit rng, towns),
    region: pick(edit rng, ["", "MA"]),
    postcode: pick(edit rng, postcodes),
  }

  // Some streets have several rows.
  repeated = if rng.chance(0.2) { rng.choice(earlier)?.location } else { none }
  first = rng.between(1, 4)
  side = if rng.chance(0.6) { "both" } else if first % 2 == 0 { "even" } else { "odd" }
  Row { location: repeated else location, first, last: first + 2 * rng.below(4), side }
}

fn random_number(edit rng: random.Rng) -> Number {
  var houses: List<Int> = [rng.between(1, 8)]
  if rng.chance(0.3) { houses.push(houses[0] + rng.between(1, 4)) }
  Number { houses, dash: pick(edit rng, ["-", "–"]) }
}

// An alias that covers this row, and perhaps others.
fn random_alias(edit rng: random.Rng, names: [Text], row: Location) -> Alias {
  name: OtherName = match rng.below(3) {
    0 => :street(random_street(edit rng, names))
    1 => :town(pick(edit rng, towns + ["Wilton", "Mt Vernon", "Hiltonma"]))
    else => :region(pick(edit rng, ["MO", "Mass", "Mess", "Mount Ida"]))
  }

  region = if rng.chance(0.4) { row.region } else { "" }
  needs_town = name is :town(_) or (name is :region(_) and region == "")
  Alias {
    street: if name is :street(_) or rng.chance(0.3) { row.street.written() } else { "" },
    town: if needs_town or rng.chance(0.4) { row.town } else { "" },
    region,
    name,
  }
}

fn Alias.line(self) -> Text {
  start = match @name {
    :street(name) => "street,{name.written()}"
    :town(name) => "town,{name}"
    :region(name) => "region,{name}"
  }

  "{start},{@street},{@town},{@region}"
}

// Changes a few parts of a listed address.
fn garbled(edit rng: random.Rng, names: [Text], take location: Location) -> Location {
  if rng.chance(0.4) { location.street.name = pick(edit rng, names) }
  if rng.chance(0.4) {
    location.street.kind = pick(edit rng, kinds + misspelled_kinds)
  }

  if rng.chance(0.2) { location.street.direction = pick(edit rng, directions) }
  if rng.chance(0.4) { location.town = pick(edit rng, towns + other_towns) }
  if rng.chance(0.2) { location.region = pick(edit rng, ["", "MA", "MO"]) }
  if rng.chance(0.4) {
    location.postcode = pick(edit rng, postcodes + other_postcodes)
  }

  location
}

fn compare_on_one_register(seed: u64, row_count: Int, name_count: Size, alias_count: Int = 0) {
  var rng = random.new(seed), rows = List<Row>(), lines = List<Text>()
  names = families[rng.below(families.size)]
  for _ in 0..row_count {
    row = random_row(edit rng, names.first_items(name_count), rows)
    Location { street, town, region, postcode } = row.location
    lines.push("{street.written()},{town},{region},{postcode},{row.first},{row.last},{row.side}")
    rows.push(row)
  }

  var aliases = List<Alias>()
  for _ in 0..alias_count {
    aliases.push(random_alias(edit rng, names, rows[rng.below(rows.size)].location))
  }

  register = register_of(lines, aliases.map(alias => alias.line()))
  for _ in 0..5 {
    known_as = combinations(rows[rng.below(rows.size)].location, aliases)
    var given = garbled(edit rng, names, known_as[rng.below(known_as.size)].location)
    if not aliases.is_empty() and rng.chance(0.3) {
      given.region = pick(edit rng, ["Mass", "Mas", "Amss", "Mt Ida", "Mont Ida"])
    }

    number = random_number(edit rng)
    unit = pick(edit rng, units)
    start = "{number.written()} {given.street.written()}"
    text = "{start}{unit}, {given.town} {given.region} {given.postcode}"
    expect (text, answer(register, text))
      == (
        text,
        expected(
          number,
          given,
          extra: unit.trim_chars(ascii_set(", ")),
          drops_flat: false,
          rows,
          aliases,
        ),
      )

    // This "4B" isn't a unit, since no comma is next. It's taken for part of the postcode.
    given.postcode = "02186-4B"
    stray = "{start}, 02186 4B - {given.town} {given.region}"
    expect (stray, answer(register, stray))
      == (stray, expected(number, given, extra: "", drops_flat: true, rows, aliases))
  }
}

test "matching agrees with a plain scoring of every street" (seed: u64) {
  set_time_limit(120s)
  for row_count in [3, 12, 60] { compare_on_one_register(seed, row_count, name_count: 6) }
  compare_on_one_register(seed, 100, name_count: 1)  // for contests with more than ten candidates
}

test "matching agrees with a plain scoring of every combination of names" (seed: u64) {
  set_time_limit(120s)
  for (row_count, alias_count) in [(1, 6), (3, 6), (12, 12)] {
    compare_on_one_register(seed, row_count, name_count: 6, alias_count)
  }
}
