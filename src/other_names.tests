// Addresses that use aliases.
import ./helpers { answer, register_of, sample_rows }
import ./register { Register }

const more_rows: List<Text> = [
  "Camp Street,Kangaroo Flat,VIC,3555,1,99,both",
  "Canyon Road,Santa Fe,NM,87501,1,99,both",
]

const usual_aliases: List<Text> = [
  "region,Illinois,,,IL",
  "region,Victoria,,,VIC",
  "region,New Mexico,,,NM",
  "region,Herts,,St Albans,",
  "town,Lincoln Park,,Springfield,IL",
  "street,Market Street,High Street,Springfield,",
  "street,Grand Avenue,Maple Avenue,,",
  "street,Grand Drive,Maple Avenue,,",
  "street,Evergreen Drive,Evergreen Terrace,,",
  "street,Fifth Avenue,North Main Street,,",
  "country,USA,,,",
  "country,United States,,,",
  "country,Mexico,,,",
  "country,Australia,,,",
]

fn usual() -> Register { register_of(sample_rows + more_rows, usual_aliases) }

const high_street = "13 High Street, Springfield, IL, 62704"

test "a street alias costs 5, and only stands for the rows that it covers" {
  expect answer(usual(), "13 Market St, Springfield") == "{high_street} (90) as Market Street"
  expect answer(usual(), "101 Market St, Springfield")
    == "101 High Street, Springfield, IL, 62705 (90) as Market Street"
  expect answer(usual(), "13 Market St, Shelbyville") == "no_such_street"
  expect answer(usual(), "201 Grand Ave, Springfield") == "no_such_number"
}

test "a street counts once, under the name that scores best" {
  evergreen = "742 Evergreen Terrace, Springfield, IL, 62704"
  expect answer(usual(), "742 Evergreen, Springfield") == "{evergreen} (85)"
  expect answer(usual(), "742 Evergreen Dr, Springfield") == "{evergreen} (90) as Evergreen Drive"
  expect answer(usual(), "12 Grand, Springfield")
    == "12 Maple Avenue, Springfield, IL, 62704 (80) as Grand Avenue"
}

test "an alias that's another street's name competes with that street" {
  place = "Springfield, IL, 62701"
  expect answer(usual(), "120 Fifth Ave, Springfield 62701")
    == "ask: 120 Fifth Avenue, {place} (100); 120 North Main Street, {place} (95) as Fifth Avenue"
  expect answer(usual(), "12 Fifth Ave, Springfield 62701") == "12 Fifth Avenue, {place} (100)"
  expect answer(usual(), "600 Fifth Ave, Springfield 62701")
    == "ask: 600 North Main Street, {place} (95) as Fifth Avenue"
}

test "on equal scores, a street's own name wins" {
  // A typo costs 15 in the short name, and 10 in the alias.
  register = register_of(["Lime Road,Ely,,CB7,1,9,odd"], ["street,Limes Road,Lime Road,,"])
  expect answer(register, "3 Limez Rd, Ely CB7") == "3 Lime Road, Ely, CB7 (85)"
}

test "among equal aliases the file's earliest wins, whatever its cells or its length" {
  aliases = ["street,Marsdens Road,Oak Lane,,", "street,Marsde Road,Oak Lane,Ely,"]
  rows: List<Text> = ["Oak Lane,Ely,,CB7,1,9,odd"]
  for (first, second) in [(0, 1), (1, 0)] {
    register = register_of(rows, [aliases[first], aliases[second], aliases[first]])
    expect answer(register, "3 Marsden Rd, Ely CB7")
      == "3 Oak Lane, Ely, CB7 (85) as {aliases[first].split(',').list()[1]}"
  }
}

test "an alias's cost counts toward the lowest score that's considered" {
  register = register_of(["Oak Lane,Ely,,CB7,1,9,odd"], ["street,Marsden Road,Oak Lane,,"])
  expect answer(register, "3 Marsden Ave") == "ask: 3 Oak Lane, Ely, CB7 (60) as Marsden Road"
  expect answer(register, "3 Marsdan Ave, Ely") == "no_such_street"
}

test "an alias that looks as if it had a unit is offered, with that unit kept" {
  register = register_of(["Oak Lane,Ely,,CB7,1,9,odd"], ["street,Highway #7,Oak Lane,,"])
  expect answer(register, "3 Highway #7, Ely, CB7")
    == "ask: 3 Oak Lane, Ely, CB7 (95) [#7] as Highway #7"
}

test "a region alias costs nothing, and may stand for an empty region" {
  expect answer(usual(), "13 High St, Springfield, Illinois 62704") == "{high_street} (100)"
  expect answer(usual(), "13 High St, Springfield, Illinois") == "{high_street} (95)"
  expect answer(usual(), "13 High St Springfield Ilinois 62704") == "{high_street} (90)"
  expect answer(usual(), "3 St Johns Rd, St Albans, Herts, AL1 4JN")
    == "3 St John's Road, St Albans, AL1 4JN (100)"
  expect answer(usual(), "13 High St, Springfield, Herts") == "no_such_street"
}

test "a town alias costs 5, and goes with the other aliases" {
  expect answer(usual(), "13 High St, Lincoln Park 62704") == "{high_street} (95)"
  expect answer(usual(), "13 High St, Lincoln Pk, IL 62704") == "{high_street} (95)"
  expect answer(usual(), "Apt 2, 12 Grnd Ave, Lincoln Park, Illinois")
    == "ask: 12 Maple Avenue, Springfield, IL, 62704 (75) [Apt 2] as Grand Avenue"
}

const two_streets: List<Text> = ["Oak Lane,Ely,CB,CB7,1,9,odd", "Mill Road,Ely,CB,CB7,1,9,odd"]

test "a town or region alias may cover just one street" {
  register = register_of(two_streets, ["town,Stuntney,Oak Lane,Ely,", "region,Cambs,Mill Road,,CB"])
  expect answer(register, "3 Oak Lane, Stuntney") == "3 Oak Lane, Ely, CB, CB7 (90)"
  expect answer(register, "3 Mill Road, Ely, Cambs") == "3 Mill Road, Ely, CB, CB7 (95)"
  text = each("3 Mill Road, Stuntney", "3 Oak Lane, Ely, Cambs", "3 Oak Lane, Stuntney, Cambs")
  expect answer(register, text) == "no_such_street"
}

test "a town that the aliases have isn't taken for a misspelling of another" {
  register = register_of(two_streets, ["town,Elly,Oak Lane,Ely,"])
  expect answer(register, "3 Mill Road, Elly{each("", ", CB")}") == "no_such_street"
  expect answer(register, "3 Mill Road, Elyy") == "3 Mill Road, Ely, CB, CB7 (85)"
}

test "a place is read as its aliases spell it, whatever it looks like" {
  register = register_of(
    ["Oak Lane,Ely,,3555,1,9,odd"],
    ["town,Long Flat,,Ely,", "town,100 Mile House,,Ely,", "region,Zone 4B,,Ely,"],
  )
  place = each("Long Flat, 3555", "100 Mile House 3555", "Long Flat, Zone 4B, 3555")
  expect answer(register, "3 Oak Lane, {place}") == "3 Oak Lane, Ely, 3555 (95)"
}

test "a street's own name wins a tie, even if it needs a town alias" {
  // The street may end after "Oak" or after "Hill", and either way it takes one alias.
  register = register_of(
    ["Oak Hill,Hill Top,,CB7,1,9,odd"],
    ["street,Oak,Oak Hill,,", "town,Top,,Hill Top,"],
  )
  expect answer(register, "3 Oak Hill Top CB7") == "3 Oak Hill, Hill Top, CB7 (95)"
}

test "a misspelled word is corrected in an alias, however the file writes that word" {
  register = register_of(two_streets, ["town,1st Ward,,Ely,", "region,St Ives,,Ely,"])
  expect answer(register, "3 Oak Lane, Frist Ward CB7") == "3 Oak Lane, Ely, CB, CB7 (85)"
  expect answer(register, "3 Oak Lane, Ely, Siant Ives CB7") == "3 Oak Lane, Ely, CB, CB7 (90)"
}

test "a \"#\" is part of an alias that has one, and is a unit elsewhere" {
  aliases: List<Text> = ["town,Ward #4,,Ely,", "region,Zone #2,,Ely,"]
  register = register_of(two_streets, aliases)
  expect answer(register, "3 Oak Lane, Ward #4, CB") == "3 Oak Lane, Ely, CB, CB7 (90)"
  expect answer(register, "3 Oak Lane, Ely, Zone #2") == "3 Oak Lane, Ely, CB, CB7 (95)"
  expect answer(register, "3 Oak Lane, Ely #4") == "3 Oak Lane, Ely, CB, CB7 (95) [#4]"
}

test "a country at the end costs nothing, and isn't in `extra`" {
  expect answer(usual(), "13 High St, Springfield, IL 62704, U.S.A.") == "{high_street} (100)"
  expect answer(usual(), "13 High St Springfield Illinois 62704 United States")
    == "{high_street} (100)"
  expect answer(usual(), "13 High St, 62704, USA") == "{high_street} (95)"
  expect answer(usual(), "13 High St, Springfield, Apt 4 B USA") == "{high_street} (95) [Apt 4 B]"
  expect answer(usual(), "13 High St, Springfield IL 62704, Canada")
    == "ask: {high_street} (75); 13 Hugh Street, Springfield, IL, 62704 (60)"
}

test "a place is read as it's listed when a country follows it" {
  expect answer(usual(), "3 Camp St, Kangaroo Flat, {each("", "Victoria, ")}3555, Australia")
    == "3 Camp Street, Kangaroo Flat, VIC, 3555 (100)"
}

test "a region keeps the country that it includes" {
  expect answer(usual(), "3 Canyon Rd, Santa Fe, New Mexico{each("", ", USA")}")
    == "3 Canyon Road, Santa Fe, NM, 87501 (95)"
}

fn with_countries() -> Register {
  countries = [
    "USA", "Mexico", "Lebanon", "Guinea", "Papua New Guinea", "Perú", "PH", "D", "4B", "A Samoa",
    "Samoa",
  ]
  register_of(
    ["Gulf of Mexico,Mount Lebanon,West Samoa,CB7,1,9,odd", "Oak Lane,Guinea,,,1,9,odd"],
    ["street,Rue Peru,Oak Lane,,", "town,Old USA,,Guinea,"]
      + countries.map(name => "country,{name},,,"),
  )
}

fn without_country(text: Str) -> Text {
  register = with_countries()
  register.countries.drop_from(text, register.places)
}

test without_country {
  "3 Elm, Ely, usa"              => "3 Elm, Ely"
  "3 Elm, Ely U. S. A. , "       => "3 Elm, Ely"
  "3 Elm, Ely - (PERU)"          => "3 Elm, Ely"
  "3 Elm, 62704/USA"             => "3 Elm, 62704/"
  "3 Elm, Ely, Papua New Guinea" => "3 Elm, Ely"
  "3 Elm, Ely, Mexico, USA"      => "3 Elm, Ely, Mexico"
  "3 Elm, Ely, New Mexico"       => "3 Elm, Ely, New"
  "3 Elm, Apt 4 PH"              => "3 Elm, Apt 4"
  "3 Elm, Apt 4, D"              => "3 Elm, Apt 4"
  "3 Elm, Apt 4 B. USA"          => "3 Elm, Apt 4 B."
  "3 Elm, Apt # USA"             => "3 Elm, Apt #"
  "3 Elm, Apt A Samoa"           => "3 Elm, Apt A"
  "3 Elm, Apt 4 W, Samoa"        => "3 Elm, Apt 4 W"
  "USA"                          => ""
}

test "a country has to be whole words at the very end, with no typo" {
  text = "3 Elm, {each("Medusa", "USAF", "Mexco", "USA, Ely", "USA, Apt 4", "John'D")}"
  expect without_country(text) == text
}

test "a country isn't dropped from a unit, or if it may be a flat" {
  text = "3 Elm {each("Apt PH", "Apt, PH", "Apt D", "Apt 4 D", "Apt 4 D.", "Apt 4-D", "Unit 4 & PH", "#USA", "Ely 4B")}"
  expect without_country(text) == text
}

test "a country isn't dropped from a street, a town or a region, or an alias of one" {
  name = each("Gulf of Mexico", "Mt. Lebanon", "W Samoa", "Ely, Guinea", "Rue Pérú", "Old U.S.A.")
  expect without_country("3 {name}") == "3 {name}"
}

test "a country counts toward an address's 300 bytes" {
  expect answer(usual(), "13 High St, Springfield".pad_end(297) + "USA") == "{high_street} (95)"
  expect answer(usual(), "13 High St, Springfield".pad_end(298) + "USA") == "too_long"
}

const address_words: List<Text> = [
  "13", "High St", "High", "Market St", "Camp St", "Springfield", "Kangaroo Flat", "Illinois",
  "62704", "3555", "Apt", "Apt 4", "#", "B", "W", "4B", "& 5", "2nd Floor", "PH", "New Mexico",
  "Rose Cottage",
]

test "adding a country to any address changes nothing" (picks: List<(u8, Bool)>, country: u8) {
  register = usual()
  countries = [", USA", " usa", " U.S.A.", "; United-States", ", Austrália,", " - (Mexico)"]
  for start in ["", "13", "13 High St", "13 Camp St, Kangaroo Flat", "13 Market St, Springfield"] {
    text = start
      + picks.first_items(4)
        .map(((pick, has_comma)) => {
          (if has_comma { ", " } else { " " }) + address_words[pick % address_words.size]
        })
        .join("")
    with_country = text + countries[country % countries.size]
    expect (with_country, answer(register, with_country)) == (with_country, answer(register, text))
  }
}

test "a country is dropped from a postcode, unless that would lose the row" {
  rows = List.filled_by(10, i => "Damrak,Amsterdam,,1012 A{i},1,3,odd")
    + ["Damrak,Amsterdam,,1012 NL,1,9,odd", "Camp Street,Kangaroo Flat,,3555 NL,1,9,odd"]
  register = register_of(rows, ["country,NL,,,"])
  expect answer(register, "9 Damrak, Amsterdam, 1012 NL") == "9 Damrak, Amsterdam, 1012 NL (95)"
  expect answer(register, "3 Damrak, Amsterdam, 1012 NL") == "3 Damrak, Amsterdam, 1012 NL (100)"
  expect answer(register, "3 Camp Street, Kangaroo Flat, 3555 NL")
    == "3 Camp Street, Kangaroo Flat, 3555 NL (100)"
}
