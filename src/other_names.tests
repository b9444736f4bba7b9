// Addresses that use aliases.
import ./matching { Candidate, Verdict, judge }
import ./register { Register }

const sample: [u8] = embed "../sample/register.csv"
const header = "street,town,region,postcode,first,last,side\n"
const alias_header = "type,alias,street,town,region\n"

const more_rows = """
  Camp Street,Kangaroo Flat,VIC,3555,1,99,both
  Canyon Road,Santa Fe,NM,87501,1,99,both
  """

const usual_aliases = """
  region,Illinois,,,IL
  region,Victoria,,,VIC
  region,New Mexico,,,NM
  region,Herts,,St Albans,
  town,Lincoln Park,,Springfield,IL
  street,Market Street,High Street,Springfield,
  street,Grand Avenue,Maple Avenue,,
  street,Grand Drive,Maple Avenue,,
  street,Evergreen Drive,Evergreen Terrace,,
  street,Fifth Avenue,North Main Street,,
  country,USA,,,
  country,United States,,,
  country,Mexico,,,
  country,Australia,,,
  """

// As in "13 High Street, Springfield, IL, 62704 (90) [Apt 2] as Market Street".
fn Candidate.written(self) -> Text {
  parts = [@street.name, @street.town, @street.region, @street.postcode]
  "{@number.written} {parts.filter(part => not part.is_empty()).join(", ")} ({@score})"
    + (if @extra.is_empty() { "" } else { " [{@extra[..]}]" })
    + (@alias.map(alias => " as {alias.spelling}") else "")
}

fn Verdict.written(self) -> Text {
  match self {
    :clear(only) => only.written()
    :contest(contest) => "ask: " + contest.candidates.map(each => each.written()).join("; ")
    :unreadable(why) => why.name
    :no_such_street => "no_such_street"
    :no_such_number => "no_such_number"
  }
}

fn register_of(rows: [Str], aliases: [Str]) -> Register {
  Register.parse(header + rows.join("\n"), alias_header + aliases.join("\n"))
}

fn Register.answer(self, text: Str) -> Text { judge(self, text).written() }

fn answer(text: Str) -> Text {
  Register.parse(sample.utf8_lossy() + more_rows, alias_header + usual_aliases).answer(text)
}

const high_street = "13 High Street, Springfield, IL, 62704"

test "a street alias costs 5, and only stands for the rows that it covers" {
  expect answer("13 Market St, Springfield") == "{high_street} (90) as Market Street"
  expect answer("101 Market St, Springfield")
    == "101 High Street, Springfield, IL, 62705 (90) as Market Street"
  expect answer("13 Market St, Shelbyville") == "no_such_street"
  expect answer("201 Grand Ave, Springfield") == "no_such_number"
}

test "a street counts once, under the name that scores best" {
  evergreen = "742 Evergreen Terrace, Springfield, IL, 62704"
  expect answer("742 Evergreen, Springfield") == "{evergreen} (85)"
  expect answer("742 Evergreen Dr, Springfield") == "{evergreen} (90) as Evergreen Drive"
  expect answer("12 Grand, Springfield")
    == "12 Maple Avenue, Springfield, IL, 62704 (80) as Grand Avenue"
}

test "an alias that's another street's name competes with that street" {
  place = "Springfield, IL, 62701"
  expect answer("120 Fifth Ave, Springfield 62701")
    == "ask: 120 Fifth Avenue, {place} (100); 120 North Main Street, {place} (95) as Fifth Avenue"
  expect answer("12 Fifth Ave, Springfield 62701") == "12 Fifth Avenue, {place} (100)"
  expect answer("600 Fifth Ave, Springfield 62701")
    == "ask: 600 North Main Street, {place} (95) as Fifth Avenue"
}

test "on equal scores, a street's own name wins" {
  // A typo costs 15 in the short name, and 10 in the alias.
  register = register_of(["Lime Road,Ely,,CB7,1,9,odd"], ["street,Limes Road,Lime Road,,"])
  expect register.answer("3 Limez Rd, Ely CB7") == "3 Lime Road, Ely, CB7 (85)"
}

test "among equal aliases the file's earliest wins, whatever its cells or its length" {
  aliases = ["street,Marsdens Road,Oak Lane,,", "street,Marsde Road,Oak Lane,Ely,"]
  rows = ["Oak Lane,Ely,,CB7,1,9,odd"]
  for (first, second) in [(0, 1), (1, 0)] {
    register = register_of(rows, [aliases[first], aliases[second], aliases[first]])
    expect register.answer("3 Marsden Rd, Ely CB7")
      == "3 Oak Lane, Ely, CB7 (85) as {aliases[first].split(',').list()[1]}"
  }
}

test "an alias's cost counts toward the lowest score that's considered" {
  register = register_of(["Oak Lane,Ely,,CB7,1,9,odd"], ["street,Marsden Road,Oak Lane,,"])
  expect register.answer("3 Marsden Ave") == "ask: 3 Oak Lane, Ely, CB7 (60) as Marsden Road"
  expect register.answer("3 Marsdan Ave, Ely") == "no_such_street"
}

test "an alias that looks as if it had a unit is offered, with that unit kept" {
  register = register_of(["Oak Lane,Ely,,CB7,1,9,odd"], ["street,Highway #7,Oak Lane,,"])
  expect register.answer("3 Highway #7, Ely, CB7")
    == "ask: 3 Oak Lane, Ely, CB7 (95) [#7] as Highway #7"
}

test "a region alias costs nothing, and may stand for an empty region" {
  expect answer("13 High St, Springfield, Illinois 62704") == "{high_street} (100)"
  expect answer("13 High St, Springfield, Illinois") == "{high_street} (95)"
  expect answer("13 High St Springfield Ilinois 62704") == "{high_street} (90)"
  expect answer("3 St Johns Rd, St Albans, Herts, AL1 4JN")
    == "3 St John's Road, St Albans, AL1 4JN (100)"
  expect answer("13 High St, Springfield, Herts") == "no_such_street"
}

test "a town alias costs 5, and goes with the other aliases" {
  expect answer("13 High St, Lincoln Park 62704") == "{high_street} (95)"
  expect answer("13 High St, Lincoln Pk, IL 62704") == "{high_street} (95)"
  expect answer("Apt 2, 12 Grnd Ave, Lincoln Park, Illinois")
    == "ask: 12 Maple Avenue, Springfield, IL, 62704 (75) [Apt 2] as Grand Avenue"
}

const two_streets: List<Str> = ["Oak Lane,Ely,CB,CB7,1,9,odd", "Mill Road,Ely,CB,CB7,1,9,odd"]

test "a town or region alias may cover just one street" {
  register = register_of(two_streets, ["town,Stuntney,Oak Lane,Ely,", "region,Cambs,Mill Road,,CB"])
  expect register.answer("3 Oak Lane, Stuntney") == "3 Oak Lane, Ely, CB, CB7 (90)"
  expect register.answer("3 Mill Road, Ely, Cambs") == "3 Mill Road, Ely, CB, CB7 (95)"
  text = each("3 Mill Road, Stuntney", "3 Oak Lane, Ely, Cambs", "3 Oak Lane, Stuntney, Cambs")
  expect register.answer(text) == "no_such_street"
}

test "a town that the aliases have isn't taken for a misspelling of another" {
  register = register_of(two_streets, ["town,Elly,Oak Lane,Ely,"])
  expect register.answer("3 Mill Road, Elly{each("", ", CB")}") == "no_such_street"
  expect register.answer("3 Mill Road, Elyy") == "3 Mill Road, Ely, CB, CB7 (85)"
}

test "a place is read as its aliases spell it, whatever it looks like" {
  register = register_of(
    ["Oak Lane,Ely,,3555,1,9,odd"],
    ["town,Long Flat,,Ely,", "town,100 Mile House,,Ely,", "region,Zone 4B,,Ely,"],
  )
  place = each("Long Flat, 3555", "100 Mile House 3555", "Long Flat, Zone 4B, 3555")
  expect register.answer("3 Oak Lane, {place}") == "3 Oak Lane, Ely, 3555 (95)"
}

test "a street's own name wins a tie, even if it needs a town alias" {
  // The street may end after "Oak" or after "Hill", and either way it takes one alias.
  register = register_of(
    ["Oak Hill,Hill Top,,CB7,1,9,odd"],
    ["street,Oak,Oak Hill,,", "town,Top,,Hill Top,"],
  )
  expect register.answer("3 Oak Hill Top CB7") == "3 Oak Hill, Hill Top, CB7 (95)"
}

test "a misspelled word is corrected in an alias, however the file writes that word" {
  register = register_of(two_streets, ["town,1st Ward,,Ely,", "region,St Ives,,Ely,"])
  expect register.answer("3 Oak Lane, Frist Ward CB7") == "3 Oak Lane, Ely, CB, CB7 (85)"
  expect register.answer("3 Oak Lane, Ely, Siant Ives CB7") == "3 Oak Lane, Ely, CB, CB7 (90)"
}

test "a \"#\" is part of an alias that has one, and is a unit elsewhere" {
  aliases = ["town,Ward #4,,Ely,", "region,Zone #2,,Ely,"]
  register = register_of(two_streets, aliases)
  expect register.answer("3 Oak Lane, Ward #4, CB") == "3 Oak Lane, Ely, CB, CB7 (90)"
  expect register.answer("3 Oak Lane, Ely, Zone #2") == "3 Oak Lane, Ely, CB, CB7 (95)"
  expect register.answer("3 Oak Lane, Ely #4") == "3 Oak Lane, Ely, CB, CB7 (95) [#4]"
}
