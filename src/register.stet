// The street register, which is read from CSV once and never changes.
import csv
import ./aliases { Group, Scope }
import ./countries { Countries }
import ./house_numbers { HouseNumber, Range, Side }
import ./names { Name, StreetName }
import ./places { Places, RowNames }
import ./readings
import ./scoring { Place }
import ./typos
import ./words

// The part of a street that has one postcode.
pub data Street { name: Text, town: Text, region: Text, postcode: Text, ranges: List<Range> }

// A street needs both numbers of a double number, though they may be in different ranges.
pub fn Street.has(self, number: HouseNumber) -> Bool {
  @has_house(number.first) and (number.second is not some(second) or @has_house(second))
}

fn Street.has_house(self, house: Int) -> Bool { @ranges.any(range => range.has(house)) }

// A street, along with the forms of it that are compared with addresses.
pub data Entry { street: Frozen<Street>, name: StreetName, place: Place }

// Another name for the streets at these positions. `line` is where the file first has it.
pub data StreetAlias {
  spelling: Text,
  line: Int,
  name: StreetName,
  scope: Scope,
  positions: Frozen<List<Int>>,
}

// The entry at this position, under an alias or else its own name.
pub data Listing { position: Int, alias: Frozen<StreetAlias>? }

// Finds positions in a list by the bases of their names.
type BaseIndex { bases: typos.Index = typos.Index.new(), by_base: Map<Text, List<Int>> = Map() }
  claim every base, _ in @by_base { @bases.has(base) }

spec fn BaseIndex.has(self, base: Name, position: Int) -> Bool {
  @by_base.get(base.letters) is some(positions) and positions.has(position)
}

fn BaseIndex.add(edit self, base: Name, position: Int) {
  claim @has(base, position)
  claim every other: Name {
    every at: Int {
      if (old self).has(other, at) { @has(other, at) }
    }
  }

  if not @by_base.has(base.letters) { @bases.add(base.letters) }
  @by_base.get_or_insert(base.letters, []).push(position)
}

fn BaseIndex.near(self, base: Name, limit: Int) -> List<Int> {
  claim every other: Name {
    every at: Int {
      if @has(other, at) and typos.is_near(base.letters, other.letters, limit) { result.has(at) }
    }
  }

  if limit == 0 { return @by_base.get(base.letters) else [] }
  @bases.near(base.letters, limit).flat_map(near => @by_base[near])
}

pub type Register {
  pub readonly entries: List<Entry> = [],
  pub readonly street_aliases: List<Frozen<StreetAlias>> = [],
  pub readonly places: Places = Places.new(),
  pub readonly countries: Countries = Countries.new(),
  entry_index: BaseIndex = BaseIndex {},
  alias_index: BaseIndex = BaseIndex {},
}
  // Every entry and every alias can be found by its base.
  claim every position, entry in @entries { @entry_index.has(entry.name.base, position) }
  claim every at, alias in @street_aliases { @alias_index.has(alias.name.base, at) }
  claim every _, positions in @entry_index.by_base {
    every position in positions { 0 <= position < @entries.size }
  }

  // An alias only stands for streets that have its cells.
  claim every alias in @street_aliases {
    every position in alias.positions {
      0 <= position < @entries.size and alias.scope.covers(@entries[position].street)
    }
  }

fn Register.add(edit self, street: Frozen<Street>, take called: RowNames) {
  name = StreetName.of(words.of(street.name))
  @places.add_row(called, street.postcode)
  place = Place.of(street.town, street.region, street.postcode, called)
  if readings.verbatim_key(street.name) is some(key) { @places.add_street(key) }
  @entry_index.add(name.base, @entries.size)
  @entries.push(Entry { street, name, place })
}

// Adds the names of towns and regions, and returns the ones that each street has.
fn Register.add_place_names(
  edit self,
  streets: [Frozen<Street>],
  groups: [Group],
) -> List<RowNames> {
  var called = streets.map(street => @places.add_own_names(street.town, street.region))
  for group in groups {
    match group.kind {
      :town => {
        synonyms = @places.add_town_aliases(group.lines.keys())
        for position in group.positions { called[position].towns.push(synonyms) }
      }
      :region => {
        synonyms = @places.add_region_aliases(group.lines.keys())
        for position in group.positions { called[position].regions.push(synonyms) }
      }
      :street | :country => {}
    }
  }

  called
}

fn Register.add_street_aliases(edit self, group: Group) {
  proved require group.is_within(@entries.map(entry => entry.street))
  claim @entries == old @entries

  for spelling, line in group.lines {
    name = StreetName.of(words.of(spelling))
    if readings.verbatim_key(spelling) is some(key) { @places.add_street(key) }
    @alias_index.add(name.base, @street_aliases.size)
    alias = StreetAlias { spelling, line, name, scope: group.scope, positions: group.positions }
    @street_aliases.push(Frozen.of(alias))
  }
}

fn Register.add_countries(edit self, streets: [Frozen<Street>], groups: [Group]) {
  if not groups.any(group => group.kind is :country) { return }
  var other_names = Set<Text>()
  for street in streets {
    other_names.extend([street.name, street.town, street.region])
  }

  for group in groups {
    for name, _ in group.lines {
      if group.kind is :country { @countries.add(name) } else { other_names.add(name) }
    }
  }

  for name in other_names { @countries.spare(name) }
}

pub spec fn Register.lists(self, listing: Listing) -> Bool {
  0 <= listing.position < @entries.size and match listing.alias {
    none => true
    some(alias) => @street_aliases.has(alias) and alias.positions.has(listing.position)
  }
}

pub fn Register.name_of(self, listing: Listing) -> read StreetName {
  if listing.alias is some(alias) { alias.name } else { @entries[listing.position].name }
}

spec fn is_near(base: Name, name: StreetName, limit: Int) -> Bool {
  typos.is_near(base.letters, name.base.letters, limit)
}

// The listings that are worth scoring against a street with this base, and up to `limit` typos.
pub fn Register.find(self, base: Name, limit: Int) -> List<Listing> {
  claim every listing: Listing {
    if @lists(listing) and is_near(base, @name_of(listing), limit) { result.has(listing) }
  }

  claim every listing in result { @lists(listing) }

  @find_by_name(base, limit) + @find_by_alias(base, limit)
}

fn Register.find_by_name(self, base: Name, limit: Int) -> List<Listing> {
  claim every listing in result { @lists(listing) }
  claim every position, entry in @entries {
    if is_near(base, entry.name, limit) { result.has(Listing { position, alias: none }) }
  }

  @entry_index.near(base, limit).map(position => Listing { position, alias: none })
}

fn Register.find_by_alias(self, base: Name, limit: Int) -> List<Listing> {
  claim every listing in result { @lists(listing) }
  claim every alias in @street_aliases {
    every position in alias.positions {
      if is_near(base, alias.name, limit) { result.has(Listing { position, alias }) }
    }
  }

  var found = List<Listing>()
  near = @alias_index.near(base, limit)
  for done, at in near {
    invariant every earlier in near[..done] {
      0 <= earlier < @street_aliases.size and every position in @street_aliases[earlier].positions {
        found.has(Listing { position, alias: @street_aliases[earlier] })
      }
    }

    alias = @street_aliases[at]
    found.append(alias.positions.map(position => Listing { position, alias }))
  }

  found
}

data Row is csv.Csv {
  street: Text,
  town: Text,
  region: Text = "",
  postcode: Text,
  first: Int,
  last: Int,
  side: Side,
}

pub data BadRow { line: Int, problem: Problem }

pub table Problem | message: Literal {
  no_street       | "the street has no name"
  no_town         | "the town has no name"
  negative        | "a house number can't be negative"
  backward        | "first is greater than last"
  wrong_side      | "first and last have to be on the row's side of the street"
}

pub BadRow is Shown {
  fn text(self) -> LogLine { "line {@line} of the register: {@problem.message}" }
}

pub data NoStreets {}

pub NoStreets is Shown {
  fn text(self) -> LogLine { "the register has no streets" }
}

fn Row.range(self) -> Range { Range { first: @first, last: @last, side: @side } }

fn Row.problem(self) -> Problem? {
  if words.of(@street).is_empty() { return :no_street }
  if words.of(@town).is_empty() { return :no_town }
  if @first < 0 { return :negative }
  if @first > @last { return :backward }
  if not @range().has(@first) or not @range().has(@last) { return :wrong_side }
  none
}

// Rows that differ only in their ranges become one Street, so a street never competes with itself.
fn read_streets(text: Str) -> List<Frozen<Street>> {
  claim if succeeds { not result.is_empty() }

  options = csv.RecordOptions { allow_missing: ["region"], trim_cells: true }
  var reader = csv.named_reader(text, ',')
  var streets = Map<(Text, Text, Text, Text), Street>()
  while reader.next() {
    row = reader.decode<Row>(options)
    if row.problem() is some(problem) { fail BadRow { line: reader.line, problem } }
    Row { street: name, town, region, postcode, .. } = row
    edit street = streets.get_or_insert((name, town, region, postcode), Street {
      name,
      town,
      region,
      postcode,
      ranges: [],
    })

    street.ranges.push(row.range())
  }

  if streets.is_empty() { fail NoStreets {} }
  var all = List<Frozen<Street>>()
  for (_, street) in take streets.into_list() { all.push(Frozen.of(street)) }
  all
}

pub fn Register.parse(text: Str, alias_file: Str? = none) -> Register {
  claim if succeeds { not result.entries.is_empty() }

  streets = read_streets(text)
  groups = if alias_file is some(file) { aliases.parse(file, streets) } else { [] }
  var register = Register {}
  called = register.add_place_names(streets, groups)
  for position, street in streets {
    invariant register.entries.map(entry => entry.street) == streets[..position]

    register.add(street, called[position])
  }

  for group in groups {
    if group.kind is :street { register.add_street_aliases(group) }
  }

  register.add_countries(streets, groups)
  register
}
