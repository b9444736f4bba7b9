import random
import ./helpers {
  Letter, Row, answer, lines_of, offers, pick, random_name, register_of, row_of, sample,
  sample_file, wider,
}
import ./textbook
import ./units { Label }

test "abbreviations and missing parts still match" {
  expect answer(sample(), "12 High Street, Springfield, IL 62704")
    == "12 High Street, Springfield, IL, 62704 (100)"
  expect answer(sample(), "12 high st springfield") == "12 High Street, Springfield, IL, 62704 (95)"
  expect answer(sample(), "12 High St 62704-1234") == "12 High Street, Springfield, IL, 62704 (95)"
  expect answer(sample(), "742 Ever Green Ter.")
    == "742 Evergreen Terrace, Springfield, IL, 62704 (90)"
  expect answer(sample(), "742 Evergreen") == "742 Evergreen Terrace, Springfield, IL, 62704 (80)"
  expect answer(sample(), "9 5th Ave") == "9 Fifth Avenue, Springfield, IL, 62701 (90)"
  expect answer(sample(), "1200 Rte 66 62707") == "1200 Route 66, Springfield, IL, 62707 (95)"
  expect answer(sample(), "7 B Saint Johns Rd St Albans al14jn")
    == "7 B St John's Road, St Albans, AL1 4JN (100)"
  expect answer(sample(), "7 St Johns Rd, AL1") == "7 St John's Road, St Albans, AL1 4JN (90)"
}

test "an accent that's typed for an apostrophe costs nothing" {
  expect answer(sample(), "7 St John´s Rd, St Albans")
    == "7 St John's Road, St Albans, AL1 4JN (95)"
}

test "the house number picks among the parts of a street, and among towns" {
  expect answer(sample(), "101 High St, Springfield")
    == "101 High Street, Springfield, IL, 62705 (95)"
  expect answer(sample(), "41 High St") == "41 High Street, Springfield, IL, 62704 (90)"
  expect answer(sample(), "700 Main St, Springfield")
    == "700 North Main Street, Springfield, IL, 62701 (85)"
}

test "a number that's out of range or on the wrong side doesn't match" {
  expect answer(sample(), "{each(698, 743, 800)} Evergreen Terrace") == "no_such_number"
}

test "close contests are asked about" {
  expect answer(sample(), "12 High St")
    == "ask: 12 High Street, Springfield, IL, 62704 (90); 12 High Street, Shelbyville, IL, 62565 (90); 12 Hugh Street, Springfield, IL, 62704 (75)"
  expect answer(sample(), "12 Hegh St 62704")
    == "ask: 12 High Street, Springfield, IL, 62704 (80); 12 Hugh Street, Springfield, IL, 62704 (80)"
  expect answer(sample(), "12 Maple, Springfield")
    == "ask: 12 Maple Avenue, Springfield, IL, 62704 (85); 12 Maple Court, Springfield, IL, 62704 (85)"
  expect answer(sample(), "200 Main St 62701")
    == "ask: 200 North Main Street, Springfield, IL, 62701 (85); 200 South Main Street, Springfield, IL, 62701 (85)"
}

test "an address that contradicts the register is never a clear match" {
  expect answer(sample(), "742 Evergreen Road, Springfield 62704")
    == "ask: 742 Evergreen Terrace, Springfield, IL, 62704 (75)"
  expect answer(sample(), "742 Evergreen Ter, Springfield 62705")
    == "ask: 742 Evergreen Terrace, Springfield, IL, 62704 (75)"
  expect answer(sample(), "742 Evergreen Ter, Ogdenville 62704")
    == "ask: 742 Evergreen Terrace, Springfield, IL, 62704 (75)"
  expect answer(sample(), "700 S Main St, Springfield 62701")
    == "ask: 700 North Main Street, Springfield, IL, 62701 (75)"
  expect answer(sample(), "742 Evergreen Ter, Ogdenville") == "no_such_street"
  expect answer(sample(), "742 Evergreen Ter, Springfield MA") == "no_such_street"
}

test "a street doesn't win just because a better one lacks the number" {
  register = register_of(["Oak Lane,Ely,,CB7,1,9,odd", "North Oak Lane,Ely,,CB7,1,9,both"])
  expect answer(register, "3 Oak Lane, Ely CB7") == "3 Oak Lane, Ely, CB7 (100)"
  expect answer(register, "4 Oak Lane, Ely CB7") == "ask: 4 North Oak Lane, Ely, CB7 (90)"
}

test "a contest lists the first ten candidates, and counts the rest" {
  rows = List.filled_by(13, i => "Oak Lane,Ely,,CB{i},1,9,odd")
  :contest(contest) = judge(register_of(rows), "3 Oak Lane") else panic("no contest")
  expect contest.candidates.map(each => each.street.postcode) == List.filled_by(10, i => "CB{i}")
  expect contest.omitted == 3
}

test "a kind of street isn't taken for a region" {
  register = register_of(["Oak Lane,Avon,CT,06001,1,9,odd"])
  expect answer(register, "3 Oak Ct") == "ask: 3 Oak Lane, Avon, CT, 06001 (65)"
}

test "a typo in the street, its kind or the town still matches" {
  expect answer(sample(), "742 Evergren Terrace")
    == "742 Evergreen Terrace, Springfield, IL, 62704 (80)"
  expect answer(sample(), "742 Evergreen Terace, Springfield")
    == "742 Evergreen Terrace, Springfield, IL, 62704 (85)"
  expect answer(sample(), "30 Maple Ave, Sprngfield")
    == "30 Maple Avenue, Springfield, IL, 62704 (85)"
  expect answer(sample(), "30 Mapel Ave Sprngfield IL 62704")
    == "30 Maple Avenue, Springfield, IL, 62704 (80)"
}

test "a misspelled kind that could be either of two is asked about" {
  register = register_of(["Oak Place,Ely,,CB7,1,9,odd", "Oak Lane,Ely,,CB7,1,9,odd"])
  expect answer(register, "3 Oak {each("Lace", "Plane")}, Ely CB7")
    == "ask: 3 Oak Place, Ely, CB7 (90); 3 Oak Lane, Ely, CB7 (90)"
}

test "a name that ends in a word like \"Grove\" is found without its kind" {
  register =
    register_of(["Oak Grove Road,Ely,,CB7", "Oak Avenue,Ely,,CB7", "Earls Court Road,London,,SW5"])
  expect answer(register, "12 Oak Grove, Ely") == "12 Oak Grove Road, Ely, CB7 (85)"
  expect answer(register, "12 Earls Ct, London SW5") == "12 Earls Court Road, London, SW5 (90)"
  expect answer(register, "12 Erls Court, London") == "no_such_street"
}

test "a street that has the kind beats one that has it in its name" {
  register = register_of(["Elm Grove,Ely,,CB7,1,20,both", "Elm Grove Road,Ely,,CB7,1,200,both"])
  expect answer(register, "12 Elm Grove, Ely") == "12 Elm Grove, Ely, CB7 (95)"
  expect answer(register, "50 Elm Grove, Ely") == "ask: 50 Elm Grove Road, Ely, CB7 (85)"
}

test "a kind may be run together with the name, unless it's \"Street\"" {
  rows = ["Oakgrove Road", "Forest Road", "Kingsway"].map(street => "{street},Ely,,CB7,1,9,odd")
  register = register_of(rows)
  expect answer(register, "3 Oak Grove, Ely") == "3 Oakgrove Road, Ely, CB7 (85)"
  expect answer(register, "3 Kings Way, Ely") == "3 Kingsway, Ely, CB7 (95)"
  expect answer(register, "3 Fore {each("St", "Street")}, Ely") == "no_such_street"
}

const name_words: List<Text> = [
  "Oak", "Earls", "5th", "Mount", "Park", "Grove", "Gr", "Court", "Ct", "Gardens", "Row", "Way",
  "Street", "St", "Drive",
]

test "leaving out a street's kind costs 10, whatever its name is" (seed: u64) {
  var rng = random.new(seed)
  name = random_name(edit rng, name_words, 1, 3)
  for form in ["@", "North @", "@ SW"] {
    street = form.replace("@", "{name} Road")
    own = register_of(["{street},Ely,,CB7,1,9,odd"])
    renamed = register_of(["Elm Lane,Ely,,CB7,1,9,odd"], ["street,{street},Elm Lane,,"])
    for (place, score) in [(", Ely CB7", 90), (" Ely CB7", 90), (", Elyy CB7", 80), (", CB7", 85)] {
      text = "3 {form.replace("@", name)}{place}"
      expect (text, offers(own, text).map(it => it.score)) == (text, [score])
      expect (text, offers(renamed, text).map(it => it.score)) == (text, [score - 5])
    }
  }
}

test "a kind may be misspelled when a direction follows it" {
  register = register_of(["Main Street NW,Ely,,CB7,1,9,odd"])
  expect answer(register, "3 Main Stret NW, Ely CB7") == "3 Main Street NW, Ely, CB7 (90)"
}

test "an abbreviation costs nothing in a name that also has a typo" {
  expect answer(sample(), "7 Saint Jons Rd, AL1 4JN") == "7 St John's Road, St Albans, AL1 4JN (85)"
  expect answer(sample(), "7 St Johns Rd, Saint Albns")
    == "7 St John's Road, St Albans, AL1 4JN (85)"
}

test "how a word is abbreviated doesn't settle a contest" {
  register = register_of(["St Johns Road,Ely,,CB7,1,9,odd", "Saint Joans Road,Ely,,CB7,1,9,odd"])
  expect answer(register, "3 {each("St", "Saint")} Jons Rd, Ely CB7")
    == "ask: 3 St Johns Road, Ely, CB7 (90); 3 Saint Joans Road, Ely, CB7 (90)"
}

test "a typo in a word that has an abbreviation doesn't hide its street" {
  register = register_of(["First Street,Ely,,CB7,1,9,odd", "Frost Street,Ely,,CB7,1,9,odd"])
  expect answer(register, "3 Frist St, Ely CB7")
    == "ask: 3 First Street, Ely, CB7 (90); 3 Frost Street, Ely, CB7 (90)"
  expect answer(sample(), "9 Fith Avenue, Springfield")
    == "9 Fifth Avenue, Springfield, IL, 62701 (85)"
  expect answer(sample(), "200 Nroth Main St, Springfield")
    == "200 North Main Street, Springfield, IL, 62701 (80)"
  expect answer(sample(), "7 St Johns Rd, Siant Albans")
    == "7 St John's Road, St Albans, AL1 4JN (85)"
}

test "a corrected word counts with the name's other typos" {
  expect answer(sample(), "7 Siant Johms Rd, St Albans")
    == "ask: 7 St John's Road, St Albans, AL1 4JN (70)"
  expect answer(sample(), "7 Siant Jahms Rd, St Albans") == "no_such_street"
  expect answer(sample(), "9 Fith Avenu, Springfield 62701")
    == "9 Fifth Avenue, Springfield, IL, 62701 (80)"
}

test "a town isn't taken for a misspelled direction" {
  register = register_of(["Station Road South,Ely,,CB7,1,9,odd"])
  expect answer(register, "3 Station Road Louth") == "no_such_street"
  expect answer(register, "3 Station Road Suoth Ely") == "3 Station Road South, Ely, CB7 (85)"
}

test "\"Saint\" isn't taken for the first two letters of another name" {
  register = register_of(["Stiles Road,Ely,,CB7,1,9,odd"])
  expect answer(register, "3 {each("St", "Saint")} Ives Road, Ely CB7") == "no_such_street"
}

test "two typos in a name are asked about, and three don't match" {
  expect answer(sample(), "742 Evrgren Ter 62704")
    == "ask: 742 Evergreen Terrace, Springfield, IL, 62704 (70)"
  expect answer(sample(), "742 Evrgrn Ter 62704") == "no_such_street"
}

test "a number on the wrong side doesn't quietly move to a street with a similar name" {
  expect answer(sample(), "62 High Street, Springfield 62704")
    == "ask: 62 Hugh Street, Springfield, IL, 62704 (85)"
}

test "numbers, short words, regions and real towns aren't taken for typos" {
  register = register_of([
    "115th Street,Milton,MA,02186,1,9,odd",
    "Avenue A,Milton,MA,02186,1,9,odd",
    "Wellington Road,Milton,MA,02186,1,9,odd",
    "Oak Lane,Hilton,MA,02187,1,9,odd",
  ])
  text = each(
    "3 116th St",
    "3 Avenue B",
    "3 Avenue A, Milton MO",
    "3 Avenue A, Hilton",
    "3 O Wellington Rd",
  )
  expect answer(register, text) == "no_such_street"
}

test "no part of a house number is dropped as a typo" {
  number = each(
    "700 702",
    "700 - 702",
    "700 & 702",
    "700 1/2",
    "700 ½",
    "700,002",
    "700 O",
    "700 AB",
    "700 bis",
  )
  expect answer(sample(), "{number} Evergreen Terrace, Springfield 62704") == "no_such_street"
}

test "the house number doesn't quietly lose its letter to the street's name" {
  register = register_of(["Ridge Road,Ely,,CB7,1,9,odd", "Bridge Road,Ely,,CB7,1,20,both"])
  expect answer(register, "12 B Ridge Road, Ely CB7") == "ask: 12 Bridge Road, Ely, CB7 (75)"
}

test "a name that's split after its first letter is asked about" {
  register = register_of(["JFK Road,Ely,,CB7,1,9,odd"])
  expect answer(register, "3 J. F. K. Road, Ely CB7") == "ask: 3 JFK Road, Ely, CB7 (75)"
}

test "a street's first letter isn't given to the house number as well" {
  name = each("Darcy", "Maple", "High", "Fifth", "Mount Hope")
  register = register_of(["{name} Road,Ely,,CB7,1,9,odd"])
  found = judge(register, "3 {name[..1]} {name[1..]} {each("Road", "Raod")}, Ely CB7")
  if name == "Fifth" {
    expect found is :no_such_street
  } else {
    expect found is :contest(it) and it.candidates.map(each => each.number.written) == ["3"]
  }
}

test "a street's own number isn't dropped as a postcode that the register can't check" {
  register = register_of(["County Road,Ely,,,1,99,both", "County Road 12,Ely,,,1,9,odd"])
  expect answer(register, "30 County Road 12, Ely") == "ask: 30 County Road, Ely (75)"
  expect answer(register, "3 County Road 15") == "ask: 3 County Road, Ely (70)"
  expect answer(register, "3 County Road 12, Ely") == "3 County Road 12, Ely (95)"
}

test "each address in the register, written in full, is a clear match for itself" {
  register = sample()
  for entry in register.entries {
    Street { name, town, region, postcode, ranges } = entry.street
    for number in ranges.flat_map(range => [range.first, range.last]) {
      expect answer(register, "{number} {name}, {town}, {region} {postcode}")
        == "{number} {[name, town, region, postcode].filter(part => part != "").join(", ")} (100)"
    }
  }
}

type SmallNumber = Int where 0 <= it <= 1000
type Slip = drop(u8) | repeat(u8) | swap(u8) | insert(u8, Char)

fn Slip.apply(self, edit chars: List<Char>) {
  if chars.size < 2 { return }
  match self {
    :drop(at) => _ = chars.remove(at % chars.size)
    :repeat(at) => chars.insert(at % chars.size, chars[at % chars.size])
    :swap(at) => chars.swap(at % chars.size, (Int(at) + 1) % chars.size)
    :insert(at, c) => chars.insert(at % chars.size, c)
  }
}

// This reads the rows of the file itself, and not the Register that was made from them.
fn is_listed(number: Int, street: Street) -> Bool {
  sample_file.utf8_lossy().lines().any(line => {
    [name, town, _, postcode, first, last, side] = line.split(',').list() else panic("a bad row")
    (name, town, postcode) == (street.name[..], street.town[..], street.postcode[..])
      and first.to_int() is some(low)
      and last.to_int() is some(high)
      and low <= number <= high
      and side != if number % 2 == 0 { "odd" } else { "even" }
  })
}

test "however a street is mangled, what's offered has the customer's number and is in the file" (
  number: SmallNumber,
  position: u8,
  slips: List<Slip>,
) {
  register = sample()
  street = register.entries[position % register.entries.size].street
  var chars = "{street.name} {street.town} {street.postcode}".char_list()
  for slip in slips.first_items(3) { slip.apply(edit chars) }
  offered = offers(register, "{number}c " + chars.map(c => "{c}").join(""))
  expect offered.all(each => each.number.written == "{number}c" and is_listed(number, each.street))
  if slips.is_empty() and is_listed(number, street) { expect not offered.is_empty() }
}

test "a clear match keeps a lone letter, in its number or as a word of its street" (
  letter: Letter,
  name: [Letter; 5],
  listed: [Bool; 3],
) {
  lone = "{Char(letter)}"
  word = name.map(it => "{Char(it)}").join("")
  var rows: List<Text> = ["Some Other Road,Ely,,CB7,1,20,both"]
  for at, street in [word, "{lone} {word}", "{lone}{word}"] {
    if listed[at] { rows.push("{street} Road,Ely,,CB7,1,20,both") }
  }

  // These letters are never a house number's.
  if "NSEWILO".has(letter) { return }
  register = register_of(rows)
  for start in ["12 {lone}", "12 {lone}.", "12, {lone}", "12 Apt 4 {lone}"] {
    if judge(register, "{start} {word} Road, Ely") is :clear(it) {
      expect it.number.written == "12 {lone}" or it.street.name == "{lone} {word} Road"
    }
  }

  if listed[0] != listed[1] {
    expect judge(register, "12 {lone} {word} Road, Ely") is :clear(_)
  }
}

test "a clear match has the whole street that was written, with or without postcodes" (
  label: Label,
  letter: Letter,
  is_listed_too: Bool,
) {
  for plain in ["County Road", "Highway", "North Loop"] {
    numbered = "{plain} {label.written(letter)}"
    for postcode in ["", "CB7 4AA"] {
      streets: List<Text> = if is_listed_too { [plain, numbered] } else { [plain] }
      register = register_of(streets.map(street => "{street},Ely,,{postcode},1,9,odd"))
      for place in ["", " Ely", ", Ely", " Ely CB7 4AA", ", CB7 4AA"] {
        if judge(register, "3 {numbered}{place}") is :clear(it) {
          expect it.street.name == numbered
        }

        expect judge(register, "3 {plain}{place}") is :clear(it) and it.street.name == plain
      }
    }
  }
}

// The word with each of its letters dropped, doubled, replaced, or swapped with the next.
fn misspellings(word: Str) -> List<Text> {
  var all = List<Text>()
  for at in 0..word.size {
    (start, letter, rest) = (word[..at], word[at..at + 1], word[at + 1..])
    all.append(["{start}{rest}", "{start}{letter}{letter}{rest}", "{start}z{rest}"])
    if not rest.is_empty() { all.push("{start}{rest[..1]}{letter}{rest[1..]}") }
  }

  all.filter(it => it != word)
}

const abbreviated: List<(Text, Text)> = [
  ("first", "1st"),
  ("eighth", "8th"),
  ("twelfth", "12th"),
  ("saint", "st"),
  ("street", "st"),
  ("doctor", "dr"),
  ("mount", "mt"),
  ("great", "gt"),
  ("upper", "upr"),
  ("avenue", "ave"),
  ("north", "n"),
  ("southwest", "sw"),
]

test "a typo in any word costs 10 points, however the register writes that word" {
  for (word, short) in abbreviated {
    for listed in [word, short] {
      register = register_of(["{listed} Maple Road,{listed} Albans,,CB7,1,9,odd"])
      for typo in misspellings(word) {
        for text in ["{typo} Maple Rd, {word} Albans", "{word} Maple Rd, {typo} Albans"] {
          expect (text, answer(register, "3 {text} CB7"))
            == (text, "3 {listed} Maple Road, {listed} Albans, CB7 (90)")
        }
      }
    }
  }
}

test "a word in full matches no name that's far from both it and its abbreviation" {
  for (word, short) in abbreviated {
    for start in ["st", "drive", word, short] {
      for listed in misspellings("{start}maple") {
        register = register_of(["{listed} Road,Ely,,CB7,1,9,odd"])
        if judge(register, "3 {word} Maple Road, Ely CB7") is :no_such_street { continue }
        expect textbook.plain_count("{word}maple", listed) <= 2
          or judge(register, "3 {short} Maple Road, Ely CB7") is not :no_such_street
      }
    }
  }
}

test "a town that ends in a unit word doesn't take its postcode for a label" {
  expect answer(
    wider(),
    each("3 Camp Street, Kangaroo Flat, 3555", "3 Camp St, Kangaroo Flat 3555"),
  ) == "3 Camp Street, Kangaroo Flat, VIC, 3555 (100)"
  expect answer(wider(), "3 Camp St, Flat 2, Kangaroo Flat, 3555")
    == "3 Camp Street, Kangaroo Flat, VIC, 3555 (100) [Flat 2]"
  expect answer(wider(), "13 High St, Springfield Flat, 4")
    == "13 High Street, Springfield, IL, 62704 (95) [Flat 4]"
}

test "a town may have digits, and a postcode may have a word without any" {
  expect answer(wider(), "3 Birch Avenue, 100 Mile House, BC V0K 2E0")
    == "3 Birch Avenue, 100 Mile House, BC, V0K 2E0 (100)"
  expect answer(wider(), "3 Birch Ave, 100 mile house")
    == "3 Birch Avenue, 100 Mile House, BC, V0K 2E0 (95)"
  expect answer(wider(), "3 Patrick Street, Cork, T12 XYAF")
    == "3 Patrick Street, Cork, T12 XYAF (100)"
}

test "punctuation in a region costs nothing" {
  expect answer(wider(), "13 Route 9W, Nyack, N.Y. 10960") == "13 Route 9W, Nyack, NY, 10960 (100)"
}

test "a unit may cross the street's comma, or be inside a row's place" {
  text = each("3 Birch Ave Apt, 4, 100 Mile House, BC", "3 Birch Ave, 100 Mile House, Apt 4, BC")
  expect answer(wider(), text) == "3 Birch Avenue, 100 Mile House, BC, V0K 2E0 (95) [Apt 4]"
}

test "a row's place doesn't take a unit, or join numbers, that the row doesn't have" {
  towns = ["Dublin", "Dublin 4", "Dublin 24", "W Dublin"]
  register = register_of(towns.map(town => "Oak Lane,{town},,,1,9,odd"))
  expect answer(register, "3 Oak Lane, Dublin, 4") == "3 Oak Lane, Dublin 4 (95)"
  expect answer(register, "3 Oak Lane, Dublin #4") == "3 Oak Lane, Dublin (95) [#4]"
  expect answer(register, "3 Oak Lane, Dublin 2, 4") == "3 Oak Lane, Dublin (95)"
  expect answer(register, "3 Oak Lane, Apt 4 W, Dublin") == "3 Oak Lane, Dublin (95) [Apt 4 W]"
}

test "a place that no row has is read by the usual rules" {
  expect answer(wider(), "3 Camp St, Kangaroo Flat, 3556") == "no_such_street"
  expect answer(wider(), "13 High St, Springfield Flat 3555")
    == "13 High Street, Springfield, IL, 62704 (95) [Flat 3555]"
}

test "a street whose name looks as if it had a unit is offered, with that unit kept" {
  register = register_of([
    "Highway #7,Ely,,CB7,1,9,odd",
    "Highway,Ely,,CB7,1,5,odd",
    "Highway 8,Ely,,CB7,1,9,odd",
  ])
  expect answer(register, "7 Highway #7, Ely, CB7") == "ask: 7 Highway #7, Ely, CB7 (100) [#7]"
  expect answer(register, "3 highway #7, Ely")
    == "ask: 3 Highway #7, Ely, CB7 (95) [#7]; 3 Highway, Ely, CB7 (95) [#7]"
  expect answer(register, "3 Highway #8, Ely") == "3 Highway, Ely, CB7 (95) [#8]"
  expect answer(register, "7 Highway 7, Ely") == "7 Highway #7, Ely, CB7 (95)"
}

// These look like units, postcodes, abbreviations, and typos of each other.
const odd_words: List<Text> = [
  "Camp", "Damp", "Flat", "Apt", "4", "6W", "#4", "N", "N.Y.", "NY", "Y", "Mt", "Mount", "Mont",
  "St", "Ca", "Mp", "Campn", "Road",
]

// The units that were found, and each street's score. If `number` is given, only the readings that
// have just that house number count.
fn scores(register: Register, text: Str, number: Str? = none) -> (Text, Map<Row, Int>) {
  var parts = addresses.split(text, register.places) catch why { return ("{why}", Map()) }
  if number is some(written) {
    parts.readings.retain(reading => reading.number.written == written)
  }

  (parts.extra, Map.of(score_streets(register, parts), it => (row_of(it.street), it.score)))
}

fn odd_name(edit rng: random.Rng, fewest: Int = 1) -> Text {
  random_name(edit rng, odd_words, fewest, 2)
}

// A row's street, town, region and postcode, for the steps that treat each column alike.
type Cells = [Text; 4]

fn row_with(cells: Cells) -> Row {
  Row { street: cells[0], town: cells[1], region: cells[2], postcode: cells[3] }
}

// One combination of a row's names, and what its aliases cost.
data Renamed { row: Cells, cells: Cells, cost: Int }

// Returns aliases for the rows, and each row under each combination of its names.
fn random_aliases(edit rng: random.Rng, rows: [Cells]) -> (List<Text>, List<Renamed>) {
  var lines = List<Text>()
  var all = rows.map(row => Renamed { row, cells: row, cost: 0 })
  for column, kind in ["street", "town", "region"] {
    before = copy all
    for _ in 0..3 {
      name = odd_name(edit rng)
      var scope = rows[rng.below(rows.size)]
      for at in 0..3 {
        if at != min(column, 1) and rng.chance(0.6) { scope[at] = "" }
      }

      lines.push("{kind},{name},{scope[..3].join(",")}")
      for it in before {
        if not [0, 1, 2].all(at => scope[at] == "" or scope[at] == it.row[at]) { continue }
        var cells = copy it.cells
        cells[column] = name
        all.push(Renamed {
          row: it.row,
          cells,
          cost: it.cost + if kind == "region" { 0 } else { 5 },
        })
      }
    }
  }

  (lines, all)
}

test "a street is scored as if the register had a row for each combination of its names" (
  seed: u64,
) {
  var rng = random.new(seed), rows = List<Cells>()
  for _ in 0..5 {
    var row = [odd_name(edit rng), odd_name(edit rng), odd_name(edit rng, 0), odd_name(edit rng, 0)]
    for at in 0..3 {
      if rng.chance(0.5) and rng.choice(rows) is some(earlier) { row[at] = earlier[at] }
    }

    rows.push(row)
  }

  (alias_lines, all) = random_aliases(edit rng, rows)
  with_aliases = register_of(lines_of(rows.map(row_with)), alias_lines)
  written_out = register_of(lines_of(all.map(it => row_with(it.cells))))
  for _ in 0..50 {
    var text = "3", copied = all[rng.below(all.size)].cells
    for at, cell in copied {
      gap = if at == 0 or rng.chance(0.3) { " " } else { ", " }
      part = match rng.below(8) {
        0 => odd_name(edit rng, 0)
        1 => all[rng.below(all.size)].cells[at]
        else => cell
      }

      text.add(gap + part)
    }

    (extra, plain) = scores(written_out, text)
    var best = Map<Row, Int>()
    for it in all {
      points = (plain.get(row_with(it.cells)) else continue) - it.cost
      row = row_with(it.row)
      if points >= max(60, best.get(row) else 0) { best[row] = points }
    }

    expect (text, scores(with_aliases, text)) == (text, (extra, best))
  }
}

// The number goes at the "@".
const places_for_numbers: List<Text> = [
  "@", "@.", "@,", "No. @", "Rose Court, @", "Garden Flat, @", "Apt 2-4 @", "Flat, 4, @", "@#4",
  "@ Apt 4", "Apt @", "Flat, @,",
]

test "streets get the same scores for a double number as for its first number" (seed: u64) {
  var rng = random.new(seed)

  // These are kept apart, since a letter that can't be the number's may change what's a unit.
  with_units: List<Text> = ["Camp", "Flat", "Apt", "4", "6W", "#4", "N", "5-7", "St", "Road"]
  with_letters: List<Text> = ["B", "B.", "D", "O", "N", "Ridge", "Bridge", "Arcy", "Darcy", "Road"]
  for pool in [with_units, with_letters] {
    var names = List<Text>(), rows = List<Row>()
    for _ in 0..8 { names.push(random_name(edit rng, pool, 1, 3)) }
    for street in names {
      rows.push(Row { street, town: pick(edit rng, names), region: "", postcode: "CB7" })
    }

    register = register_of(lines_of(rows))
    for start in places_for_numbers {
      row = rows[rng.below(rows.size)]
      stray = if rng.chance(0.4) { pick(edit rng, pool) } else { "" }
      place = "{start} {stray} {row.street}{if rng.chance(0.7) { "," } else { "" }} {row.town}"

      // A lone letter is never a double number's, so the readings that give it to 13 are left out.
      (extra, expected) = scores(register, place.replace("@", "13"), number: "13")
      for double in ["13-15", "13–015"] {
        expect (place, scores(register, place.replace("@", double), number: double))
          == (place, (extra.replace("13", double), expected))
      }
    }
  }
}

test "what's offered for a double number has it whole, and has both numbers in the file" (
  first: SmallNumber,
  step: u8,
  has_en_dash: Bool,
  has_zeros: Bool,
) {
  register = sample()
  second = first + 1 + step
  number = [first, second]
    .map(it => it.zero_pad(if has_zeros { 18 } else { 1 }))
    .join(if has_en_dash { "–" } else { "-" })
  for entry in register.entries {
    street = entry.street
    offered = offers(register, "{number} {street.name}, {street.town}")
    expect offered.all(
      it => it.number.written == number
        and is_listed(first, it.street)
        and is_listed(second, it.street)
    )
    expect offered.any(it => it.street == street)
      == (is_listed(first, street) and is_listed(second, street))
  }
}
