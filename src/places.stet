// The register's towns, regions and postcodes, and a few of its streets, as it spells them. No rule
// could tell that "100 Mile House" is a town, or that "Kangaroo Flat, 3555" has no unit.
import ./words

// What's between an address's spaces and commas.
pub data Piece { words: List<Text>, has_sign: Bool }

pub fn Piece.of(text: Str) -> Piece { Piece { words: words.of(text), has_sign: text.has('#') } }

// A way to read some words as a row's place. The first `town_size` are its town and any region,
// which the register spells as `town`. The rest are its postcode.
pub data ListedPlace { town_size: Size, town: List<Text> }

// A town, with or without its region.
data Town {
  spellings: List<List<Text>> = [],
  postcodes: Set<Text> = Set(),
  has_sign: Bool = false,  // One of its rows has a "#".
}

// Towns and postcodes are kept by their words run together, so that "N.Y." finds "NY".
pub type Places {
  towns: Map<Text, Town> = Map(),
  streets: Set<Text> = Set(),  // just those that have an `addresses.verbatim_key`
  most_letters: Int = 0,       // in any row's place
}

pub fn Places.new() -> Places { Places {} }

pub fn Places.add(edit self, name: Str, region: Str, postcode: Str) {
  code = words.of(postcode).join("")
  for spelling in [words.of(name), words.of("{name} {region}")] {
    letters = spelling.join("")
    @most_letters = max(@most_letters, letters.size + code.size)
    edit town = @towns.get_or_insert(letters, Town {})
    town.spellings.push_unique(spelling)
    town.postcodes.add(code)
    if [name, region, postcode].any(part => part.has('#')) { town.has_sign = true }
  }
}

pub fn Places.add_street(edit self, key: Str) { @streets.add(key) }

pub fn Places.has_street(self, key: Str) -> Bool { @streets.has(key) }

// Each way to read all of these pieces as a row's town, then perhaps its region, and then perhaps
// its postcode.
pub fn Places.read(self, pieces: [Piece]) -> List<ListedPlace> {
  if pieces.sum(piece => piece.words.sum(word => word.size)) > @most_letters { return [] }
  all = pieces.flat_map(piece => copy piece.words)
  var found = List<ListedPlace>()
  for town_size in 1..=all.size {
    town = @towns.get(all[..town_size].join("")) else continue
    if town_size < all.size and not town.postcodes.has(all[town_size..].join("")) { continue }

    // A "#" is more than punctuation, or "Dublin #4" would lose its unit to the town of Dublin 4.
    if pieces.any(piece => piece.has_sign) and not town.has_sign { continue }
    for spelling in town.spellings {
      if not splits_a_word(pieces, spelling) {
        found.push(ListedPlace { town_size, town: spelling })
      }
    }
  }

  found
}

// Whether a piece ends inside one of these words, as in "Dublin 2, 4" for "Dublin 24".
fn splits_a_word(pieces: [Piece], spelling: [Text]) -> Bool {
  gaps = ends_of(pieces.map(piece => piece.words.join("")))
  ends = ends_of(spelling)
  gaps.any(gap => not ends.has(gap) and ends.any(end => gap < end))
}

// Where these texts begin and end, once they're run together.
fn ends_of(texts: [Text]) -> List<Int> {
  var ends: List<Int> = [0]
  for at, text in texts { ends.push(ends[at] + text.size) }
  ends
}
