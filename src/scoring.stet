// Scores a reading of an address against a street. A perfect score is 100, and each difference
// costs points. The house number plays no part, since it can only fit or not.
import ./addresses { Reading }
import ./names { Name, StreetName }
import ./words

// Where a street is, as the register has it.
pub data Place { town: Name, town_and_region: Name, postcode: List<Text> }

pub fn Place.of(town: Str, region: Str, postcode: Str) -> Place {
  Place {
    town: Name.of(words.of(town)),
    town_and_region: Name.of(words.of("{town} {region}")),
    postcode: words.of(postcode),
  }
}

// What a reading asks for.
pub data Query { street: StreetName, town: Name, postcode: List<Text> }

pub fn Query.of(reading: Reading) -> Query {
  Query {
    street: StreetName.of(reading.street),
    town: Name.of(reading.town),
    postcode: reading.postcode,
  }
}

// A part is `missing` if the address leaves it out, and `extra` if only the address has it.
type Agreement = same | missing | extra | different

fn compare(given: Str, listed: Str) -> Agreement {
  if given == listed { return :same }
  if given.is_empty() { :missing } else if listed.is_empty() { :extra } else { :different }
}

fn compare_towns(given: Name, place: Place) -> Agreement {
  if given == place.town or given == place.town_and_region { return :same }
  if given.letters.is_empty() { :missing } else { :different }
}

fn compare_postcodes(given: [Text], listed: [Text]) -> Agreement {
  if given.is_empty() or listed.is_empty() { return :missing }

  // The address may say more than the register, as "62704-1234" does, or less, as "AL1" does.
  if given.join("") == listed.join("") or given[..1] == listed { return :same }
  if given == listed[..1] { :missing } else { :different }
}

// Anything that contradicts the register costs 25 or more, which is too much for a clear match.
table street_part_cost(agreement: Agreement) -> Int {
  :same                => 0
  :missing             => 10
  :extra or :different => 25
}

// A wrong town or postcode is worth a question only if the other one is right.
table place_cost(town: Agreement, postcode: Agreement) -> Int {
  :same    | :same    => 0
  :same    | :missing => 5
  :missing | :same    => 5
  :missing | :missing => 10
  :same    | _        => 25
  _        | :same    => 25
  _        | _        => 50
}

// Returns none if the address names some other street.
pub fn score(query: Query, street: StreetName, place: Place) -> Int? {
  if query.street.base != street.base { return none }
  100
    - street_part_cost(compare(query.street.kind, street.kind))
    - street_part_cost(compare(query.street.direction, street.direction))
    - place_cost(
      compare_towns(query.town, place),
      compare_postcodes(query.postcode, place.postcode),
    )
}
