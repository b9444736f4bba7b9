// What each difference costs, by the table in README.md. Typos and towns have files of their own.
import random
import ./helpers { Letter, Row, answer, offers, random_name, register_of, sample }
import ./matching { judge }
import ./units { Label }

test "abbreviations and missing parts still match" {
  expect answer(sample(), "12 High Street, Springfield, IL 62704")
    == "12 High Street, Springfield, IL, 62704 (100)"
  expect answer(sample(), "12 high st springfield") == "12 High Street, Springfield, IL, 62704 (95)"
  expect answer(sample(), "12 High St 62704-1234") == "12 High Street, Springfield, IL, 62704 (95)"
  expect answer(sample(), "742 Ever Green Ter.")
    == "742 Evergreen Terrace, Springfield, IL, 62704 (90)"
  expect answer(sample(), "742 Evergreen") == "742 Evergreen Terrace, Springfield, IL, 62704 (80)"
  expect answer(sample(), "9 5th Ave") == "9 Fifth Avenue, Springfield, IL, 62701 (90)"
  expect answer(sample(), "1200 Rte 66 62707") == "1200 Route 66, Springfield, IL, 62707 (95)"
  expect answer(sample(), "7 B Saint Johns Rd St Albans al14jn")
    == "7 B St John's Road, St Albans, AL1 4JN (100)"
  expect answer(sample(), "7 St Johns Rd, AL1") == "7 St John's Road, St Albans, AL1 4JN (90)"
}

test "an accent that's typed for an apostrophe costs nothing" {
  expect answer(sample(), "7 St John´s Rd, St Albans")
    == "7 St John's Road, St Albans, AL1 4JN (95)"
}

test "an address that contradicts the register is never a clear match" {
  expect answer(sample(), "742 Evergreen Road, Springfield 62704")
    == "ask: 742 Evergreen Terrace, Springfield, IL, 62704 (75)"
  expect answer(sample(), "742 Evergreen Ter, Springfield 62705")
    == "ask: 742 Evergreen Terrace, Springfield, IL, 62704 (75)"
  expect answer(sample(), "742 Evergreen Ter, Ogdenville 62704")
    == "ask: 742 Evergreen Terrace, Springfield, IL, 62704 (75)"
  expect answer(sample(), "700 S Main St, Springfield 62701")
    == "ask: 700 North Main Street, Springfield, IL, 62701 (75)"
  expect answer(sample(), "742 Evergreen Ter, Ogdenville") == "no_such_street"
  expect answer(sample(), "742 Evergreen Ter, Springfield MA") == "no_such_street"
}

test "a name that ends in a word like \"Grove\" is found without its kind" {
  register =
    register_of(["Oak Grove Road,Ely,,CB7", "Oak Avenue,Ely,,CB7", "Earls Court Road,London,,SW5"])
  expect answer(register, "12 Oak Grove, Ely") == "12 Oak Grove Road, Ely, CB7 (85)"
  expect answer(register, "12 Earls Ct, London SW5") == "12 Earls Court Road, London, SW5 (90)"
  expect answer(register, "12 Erls Court, London") == "no_such_street"
}

test "a street that has the kind beats one that has it in its name" {
  register = register_of(["Elm Grove,Ely,,CB7,1,20,both", "Elm Grove Road,Ely,,CB7,1,200,both"])
  expect answer(register, "12 Elm Grove, Ely") == "12 Elm Grove, Ely, CB7 (95)"
  expect answer(register, "50 Elm Grove, Ely") == "ask: 50 Elm Grove Road, Ely, CB7 (85)"
}

test "a kind may be run together with the name, unless it's \"Street\"" {
  rows = ["Oakgrove Road", "Forest Road", "Kingsway"].map(street => "{street},Ely,,CB7,1,9,odd")
  register = register_of(rows)
  expect answer(register, "3 Oak Grove, Ely") == "3 Oakgrove Road, Ely, CB7 (85)"
  expect answer(register, "3 Kings Way, Ely") == "3 Kingsway, Ely, CB7 (95)"
  expect answer(register, "3 Fore {each("St", "Street")}, Ely") == "no_such_street"
}

test "a direction isn't run together with the name" {
  register = register_of(["Station Road,Ely,,CB7", "Southgate Road,Ely,,CB7"])
  expect answer(register, "12 South Gate Road, Ely") == "no_such_street"
}

test "a kind that's run together with the name costs nothing if the row has no kind" {
  register = register_of(["Ridge Way,Ely,,CB7", "Ridgeway,Ely,,CB7"])
  expect answer(register, "12 Ridge Way, Ely")
    == "ask: 12 Ridge Way, Ely, CB7 (95); 12 Ridgeway, Ely, CB7 (95)"
}

const name_words: List<Text> = [
  "Oak", "Earls", "5th", "Mount", "Park", "Grove", "Gr", "Court", "Ct", "Gardens", "Row", "Way",
  "Street", "St", "Drive",
]

test "leaving out a street's kind costs 10, whatever its name is" (seed: u64) {
  var rng = random.new(seed)
  name = random_name(edit rng, name_words, 1, 3)
  for form in ["@", "North @", "@ SW"] {
    street = form.replace("@", "{name} Road")
    own = register_of(["{street},Ely,,CB7,1,9,odd"])
    renamed = register_of(["Elm Lane,Ely,,CB7,1,9,odd"], ["street,{street},Elm Lane,,"])
    for (place, score) in [(", Ely CB7", 90), (" Ely CB7", 90), (", Elyy CB7", 80), (", CB7", 85)] {
      text = "3 {form.replace("@", name)}{place}"
      expect (text, offers(own, text).map(it => it.score)) == (text, [score])
      expect (text, offers(renamed, text).map(it => it.score)) == (text, [score - 5])
    }
  }
}

test "a street's own number isn't dropped as a postcode that the register can't check" {
  register = register_of(["County Road,Ely,,,1,99,both", "County Road 12,Ely,,,1,9,odd"])
  expect answer(register, "30 County Road 12, Ely") == "ask: 30 County Road, Ely (75)"
  expect answer(register, "3 County Road 15") == "ask: 3 County Road, Ely (70)"
  expect answer(register, "3 County Road 12, Ely") == "3 County Road 12, Ely (95)"
}

test "a clear match has the whole street that was written, with or without postcodes" (
  label: Label,
  letter: Letter,
  is_listed_too: Bool,
) {
  for plain in ["County Road", "Highway", "North Loop"] {
    numbered = "{plain} {label.written(letter)}"
    for postcode in ["", "CB7 4AA"] {
      streets: List<Text> = if is_listed_too { [plain, numbered] } else { [plain] }
      register = register_of(streets.map(street => "{street},Ely,,{postcode},1,9,odd"))
      for place in ["", " Ely", ", Ely", " Ely CB7 4AA", ", CB7 4AA"] {
        if judge(register, "3 {numbered}{place}") is :clear(it) {
          expect it.street.name == numbered
        }

        expect judge(register, "3 {plain}{place}") is :clear(it) and it.street.name == plain
      }
    }
  }
}
