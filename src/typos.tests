import ./helpers { answer, register_of, sample }
import ./matching { judge }
import ./textbook { plain_count }

// Counting typos

test count {
  "maple", "maple", 0  => 0
  "maple", "mapel", 2  => 1
  "maple", "mple", 2   => 1
  "maple", "marple", 2 => 1
  "maple", "naple", 2  => 1
  "maple", "ampel", 2  => 2
  "maple", "ampel", 1  => none
  "", "ab", 2          => 2
}

// All the words of up to four letters from a to d.
fn small_words() -> List<Text> {
  var all: List<Text> = [""], at = 0
  while all[at].size < 4 {
    for letter in ["a", "b", "c", "d"] { all.push(all[at] + letter) }
    at += 1
  }

  all
}

test "counts and searches agree with the textbook on all small words" {
  all = small_words()
  var index = Index {}
  for word in all { index.add(word) }
  for word in all {
    distances = all.map(other => plain_count(word, other))
    for limit in 1..=2 {
      var near = List<Str>()
      for at, other in all {
        expect count(word, other, limit)
          == if distances[at] <= limit { distances[at] } else { none }
        if distances[at] <= limit { near.push(other) }
      }

      expect index.near(word, limit) == near
    }
  }
}

// Typos in an address

test "a typo in the street, its kind or the town still matches" {
  expect answer(sample(), "742 Evergren Terrace")
    == "742 Evergreen Terrace, Springfield, IL, 62704 (80)"
  expect answer(sample(), "742 Evergreen Terace, Springfield")
    == "742 Evergreen Terrace, Springfield, IL, 62704 (85)"
  expect answer(sample(), "30 Maple Ave, Sprngfield")
    == "30 Maple Avenue, Springfield, IL, 62704 (85)"
  expect answer(sample(), "30 Mapel Ave Sprngfield IL 62704")
    == "30 Maple Avenue, Springfield, IL, 62704 (80)"
}

test "two typos in a name are asked about, and three don't match" {
  expect answer(sample(), "742 Evrgren Ter 62704")
    == "ask: 742 Evergreen Terrace, Springfield, IL, 62704 (70)"
  expect answer(sample(), "742 Evrgrn Ter 62704") == "no_such_street"
}

test "numbers, short words, regions and real towns aren't taken for typos" {
  register = register_of([
    "115th Street,Milton,MA,02186,1,9,odd",
    "Avenue A,Milton,MA,02186,1,9,odd",
    "Wellington Road,Milton,MA,02186,1,9,odd",
    "Oak Lane,Hilton,MA,02187,1,9,odd",
  ])
  text = each(
    "3 116th St",
    "3 Avenue B",
    "3 Avenue A, Milton MO",
    "3 Avenue A, Hilton",
    "3 O Wellington Rd",
  )
  expect answer(register, text) == "no_such_street"
}

test "a kind is only corrected if it's written with four letters or more" {
  register = register_of(["Station Road,Ely,,CB7", "Southgate Road,Ely,,CB7"])
  expect answer(register, "12 Station Raod, Ely") == "12 Station Road, Ely, CB7 (85)"
  expect answer(register, "12 Station Rod, Ely") == "no_such_street"
}

test "a misspelled kind that could be either of two is asked about" {
  register = register_of(["Oak Place,Ely,,CB7,1,9,odd", "Oak Lane,Ely,,CB7,1,9,odd"])
  expect answer(register, "3 Oak {each("Lace", "Plane")}, Ely CB7")
    == "ask: 3 Oak Place, Ely, CB7 (90); 3 Oak Lane, Ely, CB7 (90)"
}

test "a kind may be misspelled when a direction follows it" {
  register = register_of(["Main Street NW,Ely,,CB7,1,9,odd"])
  expect answer(register, "3 Main Stret NW, Ely CB7") == "3 Main Street NW, Ely, CB7 (90)"
}

test "a town isn't taken for a misspelled direction" {
  register = register_of(["Station Road South,Ely,,CB7,1,9,odd"])
  expect answer(register, "3 Station Road Louth") == "no_such_street"
  expect answer(register, "3 Station Road Suoth Ely") == "3 Station Road South, Ely, CB7 (85)"
}

// Typos in words that have abbreviations

test "an abbreviation costs nothing in a name that also has a typo" {
  expect answer(sample(), "7 Saint Jons Rd, AL1 4JN") == "7 St John's Road, St Albans, AL1 4JN (85)"
  expect answer(sample(), "7 St Johns Rd, Saint Albns")
    == "7 St John's Road, St Albans, AL1 4JN (85)"
}

test "how a word is abbreviated doesn't settle a contest" {
  register = register_of(["St Johns Road,Ely,,CB7,1,9,odd", "Saint Joans Road,Ely,,CB7,1,9,odd"])
  expect answer(register, "3 {each("St", "Saint")} Jons Rd, Ely CB7")
    == "ask: 3 St Johns Road, Ely, CB7 (90); 3 Saint Joans Road, Ely, CB7 (90)"
}

test "a typo in a word that has an abbreviation doesn't hide its street" {
  register = register_of(["First Street,Ely,,CB7,1,9,odd", "Frost Street,Ely,,CB7,1,9,odd"])
  expect answer(register, "3 Frist St, Ely CB7")
    == "ask: 3 First Street, Ely, CB7 (90); 3 Frost Street, Ely, CB7 (90)"
  expect answer(sample(), "9 Fith Avenue, Springfield")
    == "9 Fifth Avenue, Springfield, IL, 62701 (85)"
  expect answer(sample(), "200 Nroth Main St, Springfield")
    == "200 North Main Street, Springfield, IL, 62701 (80)"
  expect answer(sample(), "7 St Johns Rd, Siant Albans")
    == "7 St John's Road, St Albans, AL1 4JN (85)"
}

test "the same misspelling in a town and in its region is two typos" {
  register = register_of(["Oak Lane,Mount Vernon,Mount Ida,"])
  expect answer(register, "3 Oak Lane, Mont Vernon Mount Ida")
    == "3 Oak Lane, Mount Vernon, Mount Ida (85)"
  expect answer(register, "3 Oak Lane, Mont Vernon Mont Ida") == "no_such_street"
}

test "a corrected word counts with the name's other typos" {
  expect answer(sample(), "7 Siant Johms Rd, St Albans")
    == "ask: 7 St John's Road, St Albans, AL1 4JN (70)"
  expect answer(sample(), "7 Siant Jahms Rd, St Albans") == "no_such_street"
  expect answer(sample(), "9 Fith Avenu, Springfield 62701")
    == "9 Fifth Avenue, Springfield, IL, 62701 (80)"
}

test "\"Saint\" isn't taken for the first two letters of another name" {
  register = register_of(["Stiles Road,Ely,,CB7,1,9,odd"])
  expect answer(register, "3 {each("St", "Saint")} Ives Road, Ely CB7") == "no_such_street"
}

// The word with each of its letters dropped, doubled, replaced, or swapped with the next.
fn misspellings(word: Str) -> List<Text> {
  var all = List<Text>()
  for at in 0..word.size {
    (start, letter, rest) = (word[..at], word[at..at + 1], word[at + 1..])
    all.append(["{start}{rest}", "{start}{letter}{letter}{rest}", "{start}z{rest}"])
    if not rest.is_empty() { all.push("{start}{rest[..1]}{letter}{rest[1..]}") }
  }

  all.filter(it => it != word)
}

const abbreviated: List<(Text, Text)> = [
  ("first", "1st"),
  ("eighth", "8th"),
  ("twelfth", "12th"),
  ("saint", "st"),
  ("street", "st"),
  ("doctor", "dr"),
  ("mount", "mt"),
  ("great", "gt"),
  ("upper", "upr"),
  ("avenue", "ave"),
  ("north", "n"),
  ("southwest", "sw"),
]

test "a typo in any word costs 10 points, however the register writes that word" {
  for (word, short) in abbreviated {
    for listed in [word, short] {
      register = register_of(["{listed} Maple Road,{listed} Albans,,CB7,1,9,odd"])
      for typo in misspellings(word) {
        for text in ["{typo} Maple Rd, {word} Albans", "{word} Maple Rd, {typo} Albans"] {
          expect (text, answer(register, "3 {text} CB7"))
            == (text, "3 {listed} Maple Road, {listed} Albans, CB7 (90)")
        }
      }
    }
  }
}

test "a word in full matches no name that's far from both it and its abbreviation" {
  for (word, short) in abbreviated {
    for start in ["st", "drive", word, short] {
      for listed in misspellings("{start}maple") {
        register = register_of(["{listed} Road,Ely,,CB7,1,9,odd"])
        if judge(register, "3 {word} Maple Road, Ely CB7") is :no_such_street { continue }
        expect plain_count("{word}maple", listed) <= 2
          or judge(register, "3 {short} Maple Road, Ely CB7") is not :no_such_street
      }
    }
  }
}
