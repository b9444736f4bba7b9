// The street register, which is read from CSV once and never changes.
import csv
import ./addresses
import ./aliases
import ./house_numbers { Range, Side }
import ./names { Name, StreetName }
import ./places { Places }
import ./scoring { Place }
import ./typos
import ./words

// The part of a street that has one postcode.
pub data Street { name: Text, town: Text, region: Text, postcode: Text, ranges: List<Range> }

pub fn Street.has(self, number: Int) -> Bool { @ranges.any(range => range.has(number)) }

// A street, along with the forms of it that are compared with addresses.
pub data Entry { street: Frozen<Street>, name: StreetName, place: Place }

pub type Register {
  pub readonly entries: List<Entry> = [],
  pub readonly towns: Set<Text> = Set(),  // each with and without its region
  pub readonly places: Places = Places.new(),
  bases: typos.Index = typos.Index.new(),
  by_base: Map<Text, List<Int>> = Map(),  // positions in `entries`
}
  // Every entry can be found by its base.
  claim every base, _ in @by_base { @bases.has(base) }
  claim every position, entry in @entries {
    @by_base.get(entry.name.base.letters) is some(positions) and positions.has(position)
  }

fn Register.add(edit self, street: Frozen<Street>) {
  name = StreetName.of(words.of(street.name))
  place = Place.of(street.town, street.region, street.postcode)
  @towns.add(place.town.letters)
  @towns.add(place.town_and_region.letters)
  @places.add(street.town, street.region, street.postcode)
  if addresses.verbatim_key(street.name) is some(key) { @places.add_street(key) }
  if not @by_base.has(name.base.letters) { @bases.add(name.base.letters) }
  @by_base.get_or_insert(name.base.letters, []).push(@entries.size)
  @entries.push(Entry { street, name, place })
}

// The positions of the entries that are worth scoring against a street with this base.
pub fn Register.find(self, base: Name) -> List<Int> {
  claim every position, entry in @entries {
    if typos.is_near(base.letters, entry.name.base.letters, scoring.typo_limit(base)) {
      result.has(position)
    }
  }

  @bases.near(base.letters, scoring.typo_limit(base)).flat_map(near => @by_base[near])
}

data Row is csv.Csv {
  street: Text,
  town: Text,
  region: Text = "",
  postcode: Text,
  first: Int,
  last: Int,
  side: Side,
}

pub data BadRow { line: Int, problem: Problem }

pub table Problem | message: Literal {
  no_street       | "the street has no name"
  no_town         | "the town has no name"
  negative        | "a house number can't be negative"
  backward        | "first is greater than last"
  wrong_side      | "first and last have to be on the row's side of the street"
}

pub BadRow is Shown {
  fn text(self) -> LogLine { "line {@line} of the register: {@problem.message}" }
}

pub data NoStreets {}

pub NoStreets is Shown {
  fn text(self) -> LogLine { "the register has no streets" }
}

fn Row.range(self) -> Range { Range { first: @first, last: @last, side: @side } }

fn Row.problem(self) -> Problem? {
  if words.of(@street).is_empty() { return :no_street }
  if words.of(@town).is_empty() { return :no_town }
  if @first < 0 { return :negative }
  if @first > @last { return :backward }
  if not @range().has(@first) or not @range().has(@last) { return :wrong_side }
  none
}

// Rows that differ only in their ranges become one Street, so a street never competes with itself.
fn read_streets(text: Str) -> List<Frozen<Street>> {
  claim if succeeds { not result.is_empty() }

  options = csv.RecordOptions { allow_missing: ["region"], trim_cells: true }
  var reader = csv.named_reader(text, ',')
  var streets = Map<(Text, Text, Text, Text), Street>()
  while reader.next() {
    row = reader.decode<Row>(options)
    if row.problem() is some(problem) { fail BadRow { line: reader.line, problem } }
    Row { street: name, town, region, postcode, .. } = row
    edit street = streets.get_or_insert((name, town, region, postcode), Street {
      name,
      town,
      region,
      postcode,
      ranges: [],
    })

    street.ranges.push(row.range())
  }

  if streets.is_empty() { fail NoStreets {} }
  var all = List<Frozen<Street>>()
  for (_, street) in take streets.into_list() { all.push(Frozen.of(street)) }
  all
}

pub fn Register.parse(text: Str, alias_file: Str? = none) -> Register {
  claim if succeeds { not result.entries.is_empty() }

  streets = read_streets(text)
  if alias_file is some(file) { _ = aliases.parse(file, streets) }
  var register = Register {}
  for street in streets { register.add(street) }
  register
}
