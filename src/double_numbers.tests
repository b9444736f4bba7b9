// Addresses with a double house number, such as "13-15 High St".
import ./matching { Candidate, Verdict, judge }
import ./register { Register }

const sample: [u8] = embed "../sample/register.csv"
const sample_aliases: [u8] = embed "../sample/aliases.csv"

// The sample's register and aliases, with any more rows.
fn register_with(rows: [Str] = []) -> Register {
  Register.parse(sample.utf8_lossy() + rows.join("\n"), sample_aliases.utf8_lossy())
}

// As in "101-103 High Street 62705 (90) [Apt 2] as Market Street".
fn Candidate.written(self) -> Text {
  "{@number.written} {@street.name} {@street.postcode} ({@score})"
    + (if @extra.is_empty() { "" } else { " [{@extra[..]}]" })
    + (@alias.map(alias => " as {alias.spelling}") else "")
}

fn Verdict.written(self) -> Text {
  match self {
    :clear(only) => only.written()
    :contest(contest) => "ask: " + contest.candidates.map(each => each.written()).join("; ")
    :unreadable(why) => why.name
    :no_such_street => "no_such_street"
    :no_such_number => "no_such_number"
  }
}

fn answer(text: Str, more_rows: [Str] = []) -> Text {
  judge(register_with(more_rows), text).written()
}

test "a double number costs nothing, and comes back as it was written" {
  expect answer("13-15 High St, Springfield 62704") == "13-15 High Street 62704 (100)"
  expect answer("13–15 High St, Springfield 62704") == "13–15 High Street 62704 (100)"
  expect answer("9-11 High St, Springfield") == "9-11 High Street 62704 (95)"
  expect answer("No 02-08 High St, Springfield") == "02-08 High Street 62704 (95)"
  expect answer("120-124 N Main St, Springfield") == "120-124 North Main Street 62701 (95)"
  expect answer("12-14 Maple, Springfield")
    == "ask: 12-14 Maple Avenue 62704 (85); 12-14 Maple Court 62704 (85)"
}

test "a double number goes with units, buildings' names, aliases and countries" {
  expect answer("Apt 2-4, 742-746 Evergren Ter, Springfield")
    == "742-746 Evergreen Terrace 62704 (85) [Apt 2-4]"
  expect answer("Garden Flat, 13-15 High St, Springfield")
    == "13-15 High Street 62704 (95) [Garden Flat]"
  expect answer("101-103 Market St, Springfield, Illinois, USA")
    == "101-103 High Street 62705 (90) as Market Street"
}

test "a double number may be unmatched as any other is" {
  expect answer("201-205 Maple Ave, Springfield") == "no_such_number"
  expect answer("13-15 Nowhere Rd, Springfield") == "no_such_street"
  expect answer("13-15") == "no_house_number"
}

test "a street needs both numbers, each in a range and on that range's side" {
  expect answer("{each("798-800", "698-700", "742-745", "741-742")} Evergreen Ter")
    == "no_such_number"
  expect answer("700-798 Evergreen Ter") == "700-798 Evergreen Terrace 62704 (90)"

  // The two parts of High Street have different postcodes, so neither has both.
  expect answer("99-101 {each("High", "Market")} St, Springfield") == "no_such_number"
}

test "the two numbers may be in different ranges, and those between them aren't checked" {
  expect answer("13-14 High St, Springfield") == "13-14 High Street 62704 (95)"
  expect answer("9-21 Oak Lane", ["Oak Lane,Ely,,CB7,1,9,odd", "Oak Lane,Ely,,CB7,21,29,odd"])
    == "9-21 Oak Lane CB7 (90)"
}

test "a street that lacks the second number isn't offered, but still stops a worse one's win" {
  expect answer("20-22 Maple, Springfield") == "20-22 Maple Avenue 62704 (85)"
  expect answer("60-62 High St, Springfield 62704") == "ask: 60-62 Hugh Street 62704 (85)"
}

test "any other number with a dash or a slash is unclear" {
  number = each("15-13", "13-13", "123-5", "13A-15", "13-15B", "13-", "13-15-17", "13/15")
  expect answer("{number} High St, Springfield") == "unclear_house_number"
}

test "a postcode, a unit and two numbers with spaces aren't double numbers" {
  expect answer("13 High St, Springfield 62704-1234") == "13 High Street 62704 (100)"
  expect answer("13 {each("-", "–", "&")} 15 High St, Springfield") == "no_such_street"
  expect answer("Apt 2-4, 13 High St, Springfield") == "13 High Street 62704 (95) [Apt 2-4]"
  expect answer("{each("Apt ", "#")}2-4 High St, Springfield") == "no_house_number"
}

test "a flat and a house that are joined by a dash are read as a double number" {
  expect answer("4-13 High St, Springfield") == "4-13 High Street 62704 (95)"
}

test "a lone letter after a double number is only ever the street's" {
  expect answer("13-15 B High St, Springfield") == "no_such_street"
  rows = ["Mall Road,Ely,,CB7,1,20,both", "B Mall Road,Ely,,CB7,1,20,both"]
  expect answer("12 B Mall Rd, Ely", rows)
    == "ask: 12 B Mall Road CB7 (95); 12 B Mall Road CB7 (95)"
  expect answer("12-14 B Mall Rd, Ely", rows) == "12-14 B Mall Road CB7 (95)"
  expect answer("12-14 B Mall Rd, Ely", rows[..1]) == "no_such_street"
}

test "the street has begun at that letter, so a flat's number may follow its comma" {
  expect answer("12-14 B, 4C, Ely", ["B,Ely,,CB7,1,20,both"]) == "12-14 B CB7 (95) [4C]"
}

test "joining that letter to a name costs what it does after the first number alone" {
  rows = [
    "Bridge Road,Ely,,CB7,1,20,both",
    "D'Arcy Road,Ely,,CB7,1,20,both",
    "O'Neil Road,Ely,,CB7,1,20,both",
  ]
  number = each("12", "12-14", "012–14")
  expect answer("{number} B Ridge Rd, Ely CB7", rows) == "ask: {number} Bridge Road CB7 (75)"
  expect answer("{number} D Arcy Rd, Ely CB7", rows) == "ask: {number} D'Arcy Road CB7 (75)"
  expect answer("{number} O Neil Rd, Ely CB7", rows) == "{number} O'Neil Road CB7 (100)"
}
