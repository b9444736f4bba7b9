// Scores a reading of an address against a street. A perfect score is 100, and each difference
// costs points. The house number plays no part, since it can only fit or not.
import ./names { Agreement, Name, StreetName }
import ./places { RowNames, Spelling, Synonyms }
import ./readings { LooseLetter, Reading }
import ./towns { Town }
import ./typos
import ./units
import ./words

// Where a street is, as the register has it.
pub data Place {
  town: Frozen<Synonyms>,  // just the register's own spelling
  town_and_region: Name,
  postcode: List<Text>,
  called: Frozen<RowNames>?,  // if the town or the region has an alias
}

pub fn Place.of(town: Str, region: Str, postcode: Str, take called: RowNames) -> Place {
  has_alias = called.towns.size > 1 or called.regions.size > 1
  Place {
    town: called.towns[0],
    town_and_region: Name.of(words.of("{town} {region}")),
    postcode: words.of(postcode),
    called: if has_alias { Frozen.of(called) } else { none },
  }
}

// What a reading asks for.
pub data Query {
  street: StreetName,
  words_corrected: Size = 0,  // Each counts as a typo in the street's name.
  is_kind_corrected: Bool = false,
  is_kind_in_name: Bool = false,  // The "Grove" of "Oak Grove" is read as in Oak Grove Road.
  loose_letter: LooseLetter?,
  town: Frozen<Town>,
  postcode: List<Text>,
  has_number_after_street: Bool,
}

// A word that looks like a misspelled "Street" or "First" may be right, so it's tried both ways.
pub fn queries(reading: Reading) -> List<Query> {
  query = Query {
    street: StreetName.of(reading.street),
    loose_letter: reading.loose_letter(),
    town: reading.town,
    postcode: reading.postcode,
    has_number_after_street: reading.has_number_after_street,
  }

  corrected = names.with_word_corrected(reading.street)
    .filter(street => may_correct(reading, street))
    .flat_map(street => {
      with_each_kind(
        Query { ..copy query, street: StreetName.of(street), words_corrected: 1 },
        street,
      )
    })

  kind_in_name = with_kind_in_name(query, reading.street)
  with_each_kind(query, reading.street) + kind_in_name + corrected
}

// If the street's last word could be its kind, the query that has it as the end of the name.
fn with_kind_in_name(query: Query, street: [Text]) -> List<Query> {
  if query.street.kind.is_empty() { return [] }
  [Query { ..query, street: StreetName.of(street, may_have_kind: false), is_kind_in_name: true }]
}

// Whether a reading's street may be corrected to these words. "Station Road Louth" may end in its
// town, so it isn't Station Road South. And "3 M Ount Rd" isn't house "3 M" on Mount Road.
fn may_correct(reading: Reading, street: [Text]) -> Bool {
  may_be_town =
    reading.town.words.is_empty() and street.size > 1 and street.last() != reading.street.last()
  repeats_letter =
    reading.loose_letter() is some(:in_number(letter)) and street[0] == letter + reading.street[0]
  not may_be_town and not repeats_letter
}

// The query for a street with these words, and one more for each way to correct its kind.
fn with_each_kind(take query: Query, street: [Text]) -> List<Query> {
  others = names.with_kind_corrected(street)
    .map(corrected => Query { ..query, street: StreetName.of(corrected), is_kind_corrected: true })
  [query] + others
}

// How many typos the base of a street's name may have, as the address spells it.
pub fn Query.typo_limit(self) -> Int {
  if @is_kind_in_name { 0 } else if @street.base.letters.size >= 7 { 2 } else { 1 }
}

fn compare(given: Str, listed: Str) -> Agreement {
  if given == listed { return :same }
  if given.is_empty() { :missing } else if listed.is_empty() { :extra } else { :different }
}

fn compare_postcodes(given: [Text], listed: [Text]) -> Agreement {
  if given.is_empty() or listed.is_empty() { return :missing }

  // The address may say more than the register, as "62704-1234" does, or less, as "AL1" does.
  if given.join("") == listed.join("") or given[..1] == listed { return :same }
  if given == listed[..1] { :missing } else { :different }
}

// Whether only the caller may accept a street in this place for the reading, whatever its score.
pub fn is_doubtful(reading: Reading, place: Place) -> Bool {
  // The "#7" of "Highway #7" may be a unit after all.
  if reading.is_verbatim { return true }

  if reading.town.is_incomplete() { return true }

  // Only a postcode can tell which town was meant.
  if reading.town.is_ambiguous()
      and compare_postcodes(reading.postcode, place.postcode) is not :same {
    return true
  }

  // A "4B" that was read as part of the postcode would be dropped, and it may be a flat.
  reading.postcode.any(word => units.is_flat_number(word) and not place.postcode.has(word))
    and reading.postcode.join("") != place.postcode.join("")
}

// Anything that contradicts the register costs 25 or more, which is too much for a clear match.
table street_part_cost(agreement: Agreement) -> Int {
  :same                   => 0
  :misspelled or :missing => 10
  :extra or :different    => 25
}

// Two typos often make another real name, as with Eastfield and Westfield. So does one in a very
// short name.
table base_cost(typos: Int, is_short: Bool) -> Int {
  0 | _     => 0
  1 | false => 10
  1 | true  => 15
  _ | _     => 25
}

// "12 D Arcy Road" may be D'Arcy Road, but taking "12 B Ridge Road" for 12 Bridge Road would change
// the house number. Only the caller can tell those apart.
fn joined_letter_cost(query: Query, base: Name) -> Int {
  loose = query.loose_letter else return 0
  is_joined = match loose {
    :in_street(letter) => not base.short_words.any(word => word.standard == letter)
    :in_number(letter) => base.letters == letter + query.street.base.letters
  }

  if is_joined { 25 } else { 0 }
}

// A wrong town or postcode is worth a question only if the other one is right.
table place_cost(town: Agreement, postcode: Agreement) -> Int {
  :same       | :same    => 0
  :same       | :missing => 5
  :same       | _        => 25
  :misspelled | :same    => 10
  :misspelled | :missing => 15
  :misspelled | _        => 35
  :missing    | :same    => 5
  :missing    | :missing => 10
  :missing    | :extra   => 30
  _           | :same    => 25
  _           | _        => 50
}

const street_alias_cost = 5
const town_alias_cost = 5  // A region's costs nothing.

// The lowest cost of the place, under any name of its town with any name of its region.
fn lowest_place_cost(query: Query, place: Place) -> Int {
  // Only a postcode in the register could show that the 12 of "County Road 12" is one.
  is_extra = place.postcode.is_empty() and query.has_number_after_street
  postcode: Agreement = if is_extra {
    :extra
  } else {
    compare_postcodes(query.postcode, place.postcode)
  }

  as_listed = query.town.compare(place.town.spellings[0], place.town_and_region)
  var lowest = place_cost(as_listed, postcode)
  called = place.called else return lowest
  if as_listed is :same | :missing { return lowest }

  // There may be thousands of each, so only those that could be part of a match are paired.
  var towns = List<(read Spelling, Int)>(), regions = List<read Spelling>()
  for at, synonyms in called.towns {
    for town in synonyms.spellings {
      if query.town.may_begin_with(town) {
        towns.push((town, if at == 0 { 0 } else { town_alias_cost }))
      }
    }
  }

  if towns.is_empty() { return lowest }
  for synonyms in called.regions {
    for region in synonyms.spellings {
      if query.town.may_end_with(region) { regions.push(region) }
    }
  }

  for (town, alias_cost) in towns {
    for with_region in [town.name]
        + regions.map(region => Name.of(copy town.words + region.words)) {
      cost = alias_cost + place_cost(query.town.compare(town, with_region), postcode)
      lowest = min(lowest, cost)
    }
  }

  lowest
}

// Returns none if the address names some other street.
pub fn score(query: Query, street: StreetName, is_alias: Bool, place: Place) -> Int? {
  // A street only gets a score if the register's search would find it.
  claim if result is not none {
    typos.is_near(query.street.base.letters, street.base.letters, query.typo_limit())
  }

  limit = query.typo_limit()
  typo_count = query.words_corrected + try query.street.base.typos_from(street.base, limit)
  if typo_count > limit { return none }

  // Fore Street isn't Forest Road without its kind.
  if query.is_kind_in_name
      and query.street.base.ends_in_street()
      and not street.base.ends_in_street() {
    return none
  }

  // "Fifth" isn't a short name, though it's kept as "5".
  is_short = street.base.letters.size <= 4 and street.base.letters != street.base.numbers
  100
    - (if is_alias { street_alias_cost } else { 0 })
    - base_cost(typo_count, is_short)
    - joined_letter_cost(query, street.base)
    - street_part_cost(if query.is_kind_corrected { :misspelled } else { :same })
    - street_part_cost(compare(query.street.kind, street.kind))
    - street_part_cost(compare(query.street.direction, street.direction))
    - lowest_place_cost(query, place)
}
