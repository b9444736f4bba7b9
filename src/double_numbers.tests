// Addresses with a double house number, such as "13-15 High St".
import ./helpers { answer, register_of, sample_aliases, sample_rows }
import ./register { Register }

// The sample's register and aliases, with any more rows.
fn usual(more_rows: [Text] = []) -> Register {
  register_of(sample_rows + more_rows, sample_aliases)
}

test "a double number costs nothing, and comes back as it was written" {
  expect answer(usual(), "13-15 High St, Springfield 62704")
    == "13-15 High Street, Springfield, IL, 62704 (100)"
  expect answer(usual(), "13–15 High St, Springfield 62704")
    == "13–15 High Street, Springfield, IL, 62704 (100)"
  expect answer(usual(), "9-11 High St, Springfield")
    == "9-11 High Street, Springfield, IL, 62704 (95)"
  expect answer(usual(), "No 02-08 High St, Springfield")
    == "02-08 High Street, Springfield, IL, 62704 (95)"
  expect answer(usual(), "120-124 N Main St, Springfield")
    == "120-124 North Main Street, Springfield, IL, 62701 (95)"
  expect answer(usual(), "12-14 Maple, Springfield")
    == "ask: 12-14 Maple Avenue, Springfield, IL, 62704 (85); 12-14 Maple Court, Springfield, IL, 62704 (85)"
}

test "a double number goes with units, buildings' names, aliases and countries" {
  expect answer(usual(), "Apt 2-4, 742-746 Evergren Ter, Springfield")
    == "742-746 Evergreen Terrace, Springfield, IL, 62704 (85) [Apt 2-4]"
  expect answer(usual(), "Garden Flat, 13-15 High St, Springfield")
    == "13-15 High Street, Springfield, IL, 62704 (95) [Garden Flat]"
  expect answer(usual(), "101-103 Market St, Springfield, Illinois, USA")
    == "101-103 High Street, Springfield, IL, 62705 (90) as Market Street"
}

test "a double number may be unmatched as any other is" {
  expect answer(usual(), "201-205 Maple Ave, Springfield") == "no_such_number"
  expect answer(usual(), "13-15 Nowhere Rd, Springfield") == "no_such_street"
  expect answer(usual(), "13-15") == "no_house_number"
}

test "a street needs both numbers, each in a range and on that range's side" {
  expect answer(usual(), "{each("798-800", "698-700", "742-745", "741-742")} Evergreen Ter")
    == "no_such_number"
  expect answer(usual(), "700-798 Evergreen Ter")
    == "700-798 Evergreen Terrace, Springfield, IL, 62704 (90)"

  // The two parts of High Street have different postcodes, so neither has both.
  expect answer(usual(), "99-101 {each("High", "Market")} St, Springfield") == "no_such_number"
}

test "the two numbers may be in different ranges, and those between them aren't checked" {
  expect answer(usual(), "13-14 High St, Springfield")
    == "13-14 High Street, Springfield, IL, 62704 (95)"
  expect answer(
    usual(["Oak Lane,Ely,,CB7,1,9,odd", "Oak Lane,Ely,,CB7,21,29,odd"]),
    "9-21 Oak Lane",
  ) == "9-21 Oak Lane, Ely, CB7 (90)"
}

test "a street that lacks the second number isn't offered, but still stops a worse one's win" {
  expect answer(usual(), "20-22 Maple, Springfield")
    == "20-22 Maple Avenue, Springfield, IL, 62704 (85)"
  expect answer(usual(), "60-62 High St, Springfield 62704")
    == "ask: 60-62 Hugh Street, Springfield, IL, 62704 (85)"
}

test "any other number with a dash or a slash is unclear" {
  number = each("15-13", "13-13", "123-5", "13A-15", "13-15B", "13-", "13-15-17", "13/15")
  expect answer(usual(), "{number} High St, Springfield") == "unclear_house_number"
}

test "a postcode, a unit and two numbers with spaces aren't double numbers" {
  expect answer(usual(), "13 High St, Springfield 62704-1234")
    == "13 High Street, Springfield, IL, 62704 (100)"
  expect answer(usual(), "13 {each("-", "–", "&")} 15 High St, Springfield") == "no_such_street"
  expect answer(usual(), "Apt 2-4, 13 High St, Springfield")
    == "13 High Street, Springfield, IL, 62704 (95) [Apt 2-4]"
  expect answer(usual(), "{each("Apt ", "#")}2-4 High St, Springfield") == "no_house_number"
}

test "a flat and a house that are joined by a dash are read as a double number" {
  expect answer(usual(), "4-13 High St, Springfield")
    == "4-13 High Street, Springfield, IL, 62704 (95)"
}

test "a lone letter after a double number is only ever the street's" {
  expect answer(usual(), "13-15 B High St, Springfield") == "no_such_street"
  rows: List<Text> = ["Mall Road,Ely,,CB7,1,20,both", "B Mall Road,Ely,,CB7,1,20,both"]
  expect answer(usual(rows), "12 B Mall Rd, Ely")
    == "ask: 12 B Mall Road, Ely, CB7 (95); 12 B Mall Road, Ely, CB7 (95)"
  expect answer(usual(rows), "12-14 B Mall Rd, Ely") == "12-14 B Mall Road, Ely, CB7 (95)"
  expect answer(usual(rows[..1]), "12-14 B Mall Rd, Ely") == "no_such_street"
}

test "the street has begun at that letter, so a flat's number may follow its comma" {
  expect answer(usual(["B,Ely,,CB7,1,20,both"]), "12-14 B, 4C, Ely")
    == "12-14 B, Ely, CB7 (95) [4C]"
}

test "joining that letter to a name costs what it does after the first number alone" {
  rows: List<Text> = [
    "Bridge Road,Ely,,CB7,1,20,both",
    "D'Arcy Road,Ely,,CB7,1,20,both",
    "O'Neil Road,Ely,,CB7,1,20,both",
  ]
  number = each("12", "12-14", "012–14")
  expect answer(usual(rows), "{number} B Ridge Rd, Ely CB7")
    == "ask: {number} Bridge Road, Ely, CB7 (75)"
  expect answer(usual(rows), "{number} D Arcy Rd, Ely CB7")
    == "ask: {number} D'Arcy Road, Ely, CB7 (75)"
  expect answer(usual(rows), "{number} O Neil Rd, Ely CB7")
    == "{number} O'Neil Road, Ely, CB7 (100)"
}
