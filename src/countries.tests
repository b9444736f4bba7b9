// Addresses that end in a country.
import ./aliases { high_street, usual }
import ./helpers { answer, register_of }
import ./register { Register }

test "a country at the end costs nothing, and isn't in `extra`" {
  expect answer(usual(), "13 High St, Springfield, IL 62704, U.S.A.") == "{high_street} (100)"
  expect answer(usual(), "13 High St Springfield Illinois 62704 United States")
    == "{high_street} (100)"
  expect answer(usual(), "13 High St, 62704, USA") == "{high_street} (95)"
  expect answer(usual(), "13 High St, Springfield, Apt 4 B USA") == "{high_street} (95) [Apt 4 B]"
  expect answer(usual(), "13 High St, Springfield IL 62704, Canada")
    == "ask: {high_street} (75); 13 Hugh Street, Springfield, IL, 62704 (60)"
}

test "a place is read as it's listed when a country follows it" {
  expect answer(usual(), "3 Camp St, Kangaroo Flat, {each("", "Victoria, ")}3555, Australia")
    == "3 Camp Street, Kangaroo Flat, VIC, 3555 (100)"
}

test "a region keeps the country that it includes" {
  expect answer(usual(), "3 Canyon Rd, Santa Fe, New Mexico{each("", ", USA")}")
    == "3 Canyon Road, Santa Fe, NM, 87501 (95)"
}

fn with_countries() -> Register {
  countries = [
    "USA", "Mexico", "Lebanon", "Guinea", "Papua New Guinea", "Perú", "PH", "D", "4B", "A Samoa",
    "Samoa",
  ]
  register_of(
    ["Gulf of Mexico,Mount Lebanon,West Samoa,CB7,1,9,odd", "Oak Lane,Guinea,,,1,9,odd"],
    ["street,Rue Peru,Oak Lane,,", "town,Old USA,,Guinea,"]
      + countries.map(name => "country,{name},,,"),
  )
}

fn without_country(text: Str) -> Text {
  register = with_countries()
  register.countries.drop_from(text, register.places)
}

test without_country {
  "3 Elm, Ely, usa"              => "3 Elm, Ely"
  "3 Elm, Ely U. S. A. , "       => "3 Elm, Ely"
  "3 Elm, Ely - (PERU)"          => "3 Elm, Ely"
  "3 Elm, 62704/USA"             => "3 Elm, 62704/"
  "3 Elm, Ely, Papua New Guinea" => "3 Elm, Ely"
  "3 Elm, Ely, Mexico, USA"      => "3 Elm, Ely, Mexico"
  "3 Elm, Ely, New Mexico"       => "3 Elm, Ely, New"
  "3 Elm, Apt 4 PH"              => "3 Elm, Apt 4"
  "3 Elm, Apt 4, D"              => "3 Elm, Apt 4"
  "3 Elm, Apt 4 B. USA"          => "3 Elm, Apt 4 B."
  "3 Elm, Apt # USA"             => "3 Elm, Apt #"
  "3 Elm, Apt A Samoa"           => "3 Elm, Apt A"
  "3 Elm, Apt 4 W, Samoa"        => "3 Elm, Apt 4 W"
  "USA"                          => ""
}

test "a country has to be whole words at the very end, with no typo" {
  text = "3 Elm, {each("Medusa", "USAF", "Mexco", "USA, Ely", "USA, Apt 4", "John'D")}"
  expect without_country(text) == text
}

test "a country isn't dropped from a unit, or if it may be a flat" {
  text = "3 Elm {each("Apt PH", "Apt, PH", "Apt D", "Apt 4 D", "Apt 4 D.", "Apt 4-D", "Unit 4 & PH", "#USA", "Ely 4B")}"
  expect without_country(text) == text
}

test "a country isn't dropped from a street, a town or a region, or an alias of one" {
  name = each("Gulf of Mexico", "Mt. Lebanon", "W Samoa", "Ely, Guinea", "Rue Pérú", "Old U.S.A.")
  expect without_country("3 {name}") == "3 {name}"
}

test "a country counts toward an address's 300 bytes" {
  expect answer(usual(), "13 High St, Springfield".pad_end(297) + "USA") == "{high_street} (95)"
  expect answer(usual(), "13 High St, Springfield".pad_end(298) + "USA") == "too_long"
}

const address_words: List<Text> = [
  "13", "High St", "High", "Market St", "Camp St", "Springfield", "Kangaroo Flat", "Illinois",
  "62704", "3555", "Apt", "Apt 4", "#", "B", "W", "4B", "& 5", "2nd Floor", "PH", "New Mexico",
  "Rose Cottage",
]

test "adding a country to any address changes nothing" (picks: List<(u8, Bool)>, country: u8) {
  register = usual()
  countries = [", USA", " usa", " U.S.A.", "; United-States", ", Austrália,", " - (Mexico)"]
  for start in ["", "13", "13 High St", "13 Camp St, Kangaroo Flat", "13 Market St, Springfield"] {
    text = start
      + picks.first_items(4)
        .map(((pick, has_comma)) => {
          (if has_comma { ", " } else { " " }) + address_words[pick % address_words.size]
        })
        .join("")
    with_country = text + countries[country % countries.size]
    expect (with_country, answer(register, with_country)) == (with_country, answer(register, text))
  }
}

test "a country is dropped from a postcode, unless that would lose the row" {
  rows = List.filled_by(10, i => "Damrak,Amsterdam,,1012 A{i},1,3,odd")
    + ["Damrak,Amsterdam,,1012 NL,1,9,odd", "Camp Street,Kangaroo Flat,,3555 NL,1,9,odd"]
  register = register_of(rows, ["country,NL,,,"])
  expect answer(register, "9 Damrak, Amsterdam, 1012 NL") == "9 Damrak, Amsterdam, 1012 NL (95)"
  expect answer(register, "3 Damrak, Amsterdam, 1012 NL") == "3 Damrak, Amsterdam, 1012 NL (100)"
  expect answer(register, "3 Camp Street, Kangaroo Flat, 3555 NL")
    == "3 Camp Street, Kangaroo Flat, 3555 NL (100)"
}
