// The names of streets and towns, in a form where abbreviations make no difference.
import ./typos
import ./words

// In each list of spellings, the first is the one that the others become.
const kind_spellings: List<Text> = [
  "alley aly",
  "avenue ave av",
  "boulevard blvd",
  "circle cir",
  "close cl",
  "court ct",
  "crescent cres",
  "drive dr",
  "gardens gdns",
  "grove gr",
  "highway hwy",
  "lane ln",
  "parkway pkwy",
  "place pl",
  "road rd",
  "row",
  "square sq",
  "st street str saint",
  "terrace ter terr",
  "trail trl",
  "walk",
  "way wy",
]

const direction_spellings: List<Text> = [
  "north n", "south s", "east e", "west w", "northeast ne", "northwest nw", "southeast se",
  "southwest sw",
]

const other_spellings: List<Text> = [
  "drive doctor", "fort ft", "great gt", "heights hts", "lower lwr", "mount mt", "park pk",
  "route rte", "upper upr", "1 first", "2 second", "3 third", "4 fourth", "5 fifth", "6 sixth",
  "7 seventh", "8 eighth", "9 ninth", "10 tenth", "11 eleventh", "12 twelfth", "13 thirteenth",
  "14 fourteenth", "15 fifteenth", "16 sixteenth", "17 seventeenth", "18 eighteenth",
  "19 nineteenth", "20 twentieth",
]

fn by_spelling(lists: [Text]) -> Map<Text, Text> {
  var standard = Map<Text, Text>()
  for list in lists {
    spellings = list.words().list()
    for spelling in spellings { standard[spelling] = spellings[0] }
  }

  standard
}

const kinds = by_spelling(kind_spellings)
const directions = by_spelling(direction_spellings)
const standard_words = by_spelling(kind_spellings + direction_spellings + other_spellings)

pub fn standard(word: Str) -> Text {
  if standard_words.get(word) is some(known) { return known }
  for ending in ["st", "nd", "rd", "th"] {
    if word.strip_suffix(ending) is some(number) and number.parse_digits(10) is not none {
      return number
    }
  }

  word
}

// The standard words that can also be spelled with one or two letters, as "mount" can.
const shortenable = Set.of(standard_words.filter_map((spelling, word) => if spelling.size <= 2 {
  copy word
} else {
  none
}))

// A word that has one or two letters, or could have been written so. If it's exact, it can't have a
// typo. "Saint" and "Doctor" are exact too, since they're kept as other words, "st" and "drive".
pub data ShortWord { standard: Text, is_exact: Bool }

// A name's words are run together, so that "Ever Green" is "Evergreen".
pub data Name {
  letters: Text,
  numbers: Text,  // the words that have digits, kept apart so that "1 2" isn't "12"
  short_words: List<ShortWord>,
}

pub fn Name.of(all: [Text]) -> Name {
  spelled = all.map(word => standard(word))
  letters = spelled.join("")
  numbers = spelled.filter(word => words.has_digit(word)).join(" ")
  var short_words = List<ShortWord>()
  for at, word in take spelled {
    is_exact = all[at].size <= 2 or word.size < all[at].size
    if (is_exact or shortenable.has(word)) and not words.has_digit(word) {
      short_words.push(ShortWord { standard: word, is_exact })
    }
  }

  Name { letters, numbers, short_words }
}

// How a part of an address compares with a row's. It's `missing` if the address leaves it out, and
// `extra` if only the address has it.
pub type Agreement = same | misspelled | missing | extra | different

// The words of this name that are exact in it or in the other.
fn Name.exact_words(self, other: Name) -> List<Str> {
  both = [@short_words[..], other.short_words[..]]
  @short_words.filter_map(word => {
    is_exact = both.any(list => list.any(it => it.is_exact and it.standard == word.standard))
    if is_exact { word.standard[..] } else { none }
  })
}

pub fn Name.is_same_as(self, other: Name) -> Bool {
  @letters == other.letters and @numbers == other.numbers
}

// Returns how many typos apart two names are, or none if they're different names. A number or a
// short word can't be misspelled: 15th isn't 16th, and Avenue A isn't Avenue B. But the other name
// may have that word in full.
pub fn Name.typos_from(self, other: Name, limit: Int) -> Int? {
  if @numbers != other.numbers { return none }
  if @letters == other.letters { return 0 }
  count = try typos.count(@letters, other.letters, limit)
  if @exact_words(other) == other.exact_words(self) { count } else { none }
}

// "Street" is kept as "st", which is also how "Forest" ends.
pub fn Name.ends_in_street(self) -> Bool {
  @short_words.last()?.standard == "st" and @letters.ends_with("st")
}

// The known spellings that are one typo from this word, unless it's short or is known itself.
fn spellings_near(word: Str, known: Map<Text, Text>) -> List<Text> {
  if word.size < 4 or standard_words.has(word) { return [] }
  var near = List<Text>()
  for spelling, _ in known {
    if spelling.size >= 4 and typos.count(word, spelling, 1) is not none { near.push(spelling) }
  }

  near
}

// Whether the word is a kind or a direction, or else, if `may_be_misspelled`, is a typo from one.
pub fn is_kind_or_direction(word: Str, may_be_misspelled: Bool) -> Bool {
  if kinds.has(word) or directions.has(word) { return true }
  may_be_misspelled
    and not (spellings_near(word, kinds) + spellings_near(word, directions)).is_empty()
}

// The work grows with the cube of an address's words, and no real name has this many.
const max_words_to_correct = 12

// Returns a name's words once for each way to mend a typo in a known word. That has to come before
// the word is made standard, since "Frist" is near to "First" but not to "1".
pub fn with_word_corrected(all: [Text]) -> List<List<Text>> {
  if all.size > max_words_to_correct { return [] }
  var corrected = List<List<Text>>()
  for at, word in all {
    if words.has_digit(word) { continue }
    for meant in spellings_near(word, standard_words) {
      corrected.push(all[..at] + [meant] + all[at + 1..])
    }
  }

  corrected
}

// How many of a street's words come before any directions at its end.
fn size_before_directions(all: [Text]) -> Size {
  var end = all.size
  while end > 1 and directions.has(all[end - 1]) { end -= 1 }
  end
}

// If a street has a misspelled kind, such as "Stret", returns its words with that mended, once for
// each kind that it could be. "Lace" is as near to "Place" as to "Lane".
pub fn with_kind_corrected(all: [Text]) -> List<List<Text>> {
  end = size_before_directions(all)
  if end < 2 { return [] }
  spellings_near(all[end - 1], kinds).map(kind => all[..end - 1] + [kind] + all[end..])
}

// "N Main St" has the direction "north", the base "main" and the kind "st". The direction and the
// kind are empty if there are none, but there's always a base, as in "North Street".
pub data StreetName { direction: Text, base: Name, kind: Text }

pub fn StreetName.of(all: [Text], may_have_kind: Bool = true) -> StreetName {
  var start = 0, end = size_before_directions(all), kind = ""
  trailing = all[end..]
  if may_have_kind and end > 1 and kinds.get(all[end - 1]) is some(known) {
    kind = known
    end -= 1
  }

  while start < end - 1 and directions.has(all[start]) { start += 1 }
  direction = Name.of(all[..start] + trailing).letters
  StreetName { direction, base: Name.of(all[start..end]), kind }
}
