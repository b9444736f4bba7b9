// The register's towns, regions and postcodes, and a few of its streets, as it spells them. No rule
// could tell that "100 Mile House" is a town, or that "Kangaroo Flat, 3555" has no unit.
import ./names { Name }
import ./typos
import ./words

// What's between an address's spaces and commas.
pub data Piece { words: List<Text>, has_sign: Bool }

pub fn Piece.of(text: Str) -> Piece { Piece { words: words.of(text), has_sign: text.has('#') } }

// A way to read `size` words as a row's place. The first `town_size` are its town and any region,
// which the register spells as `town`. The rest are its postcode.
pub data ListedPlace { size: Size, town_size: Size, town: List<Text> }

// One name of a town or a region.
pub data Spelling {
  words: List<Text>,
  letters: Text,   // the words run together
  standard: Text,  // the words with spaces between, and the same however they're abbreviated
  name: Name,
  letter_set: u32,  // of `name`
  has_sign: Bool,
  has_comma: Bool,
}

fn standard_of(all: [Text]) -> Text { all.map(word => names.standard(word)).join(" ") }

fn Spelling.of(text: Str) -> Spelling {
  all = words.of(text)
  name = Name.of(all)
  letter_set = typos.letter_set(name.letters)
  Spelling {
    words: all,
    letters: all.join(""),
    standard: standard_of(all),
    name,
    letter_set,
    has_sign: text.has('#'),
    has_comma: text.has(',') or text.has(';') or text.has('\n'),
  }
}

// Names that all stand for the town, or for the region, of the same rows.
pub data Synonyms { id: Int, spellings: List<Spelling>, most_letters: Int, has_sign: Bool }

// All that a row's town and its region are called. In each list, the register's name is first.
pub data RowNames { towns: List<Frozen<Synonyms>>, regions: List<Frozen<Synonyms>> }

// The rows that have some town and some region. `has_sign` is for a "#" that's in neither.
data Rows { postcodes: Set<Text> = Set(), has_sign: Bool = false }

// A town and a region, which may be empty, that some rows have together.
data Pair { town: read Spelling, region: read Spelling, rows: read Rows }

// Names and postcodes are kept by their words run together, so that "N.Y." finds "NY". A town and
// its region are kept apart, since each may have many names, and are paired as they're looked up.
pub type Places {
  spellings: Map<Text, Map<Int, List<Spelling>>> = Map(),  // by key, and then by their synonyms' id
  rows: List<Map<Int, Rows>> = [],                         // by the town's id, and the region's
  listed: Map<Text, Frozen<Synonyms>> = Map(),             // the register's own names
  key_sizes: List<Int> = [],
  towns: Map<Text, List<Text>> = Map(),  // each one's `standard`, by its name's letters
  longest_town: Int = 0,                 // in those letters
  regions: Set<Text> = Set(),            // by key
  region_ids: Set<Int> = Set(),
  streets: Set<Text> = Set(),  // just those that have an `readings.verbatim_key`
  most_letters: Int = 0,       // in any row's place
}

pub fn Places.new() -> Places { Places {} }

pub fn Places.add_synonyms(edit self, texts: [Text]) -> Frozen<Synonyms> {
  id = @rows.size
  @rows.push(Map())
  spellings = texts.map(text => Spelling.of(text))
  for spelling in spellings {
    for key in [spelling.letters, spelling.name.letters] {
      @spellings.get_or_insert(key, Map()).get_or_insert(id, []).push_unique(spelling)
      @key_sizes.push_unique(key.size)
    }
  }

  Frozen.of(Synonyms {
    id,
    spellings,
    most_letters: spellings.map(it => it.letters.size).max() else 0,
    has_sign: spellings.any(it => it.has_sign),
  })
}

// A town or a region as the register spells it. Each is only added once.
pub fn Places.add_listed(edit self, text: Str) -> Frozen<Synonyms> {
  if not @listed.has(text) { @listed[text] = @add_synonyms([text]) }
  @listed[text]
}

pub fn Places.add_row(edit self, row: RowNames, postcode: Str) {
  code = words.of(postcode).join("")
  no_region = @add_listed("")
  @add_roles(row)
  for region in row.regions + [no_region] {
    for town in row.towns {
      @most_letters = max(@most_letters, town.most_letters + region.most_letters + code.size)
      edit rows = @rows[town.id].get_or_insert(region.id, Rows {})
      rows.postcodes.add(code)
      if postcode.has('#') or (region.id == no_region.id and row.regions.any(it => it.has_sign)) {
        rows.has_sign = true
      }
    }
  }
}

// Notes which names are towns and which are regions, the first time that a row has them.
fn Places.add_roles(edit self, row: RowNames) {
  for town in row.towns {
    if not @rows[town.id].is_empty() { continue }
    for spelling in town.spellings {
      @towns.get_or_insert(spelling.name.letters, []).push_unique(spelling.standard)
      @longest_town = max(@longest_town, spelling.name.letters.size)
    }
  }

  for region in row.regions {
    if not @region_ids.add(region.id) { continue }
    for spelling in region.spellings { @regions.extend([spelling.letters, spelling.name.letters]) }
  }
}

pub fn Places.is_town(self, all: [Text]) -> Bool { @towns.has(Name.of(all).letters) }

// The first `size` of some words have the letters of these towns, each given as its `standard`. If
// they're one's very words, it's exact, and has just that town.
pub data Mention { size: Size, is_exact: Bool, towns: List<Text> }

// The towns that these words begin with, shortest first.
pub fn Places.mentions(self, all: [Text]) -> List<Mention> {
  var found = List<Mention>(), letters = ""
  for at, word in all {
    letters.add(names.standard(word))
    if letters.size > @longest_town { break }
    towns = @towns.get(letters) else continue
    written = standard_of(all[..=at])
    is_exact = towns.has(written)
    found.push(Mention { size: at + 1, is_exact, towns: if is_exact { [written] } else { towns } })
  }

  found
}

// Ranks a mention as the town of these words. What counts most is that they're a row's town and
// region, then that the town has no comma but its own, and then that no abbreviation differs.
pub fn Places.likeness(self, all: [Text], mention: Mention, has_comma: Bool) -> (Bool, Bool, Bool) {
  pairs = (@pairs(all.join("")) + @pairs(Name.of(all).letters)).filter(
    it => mention.towns.has(it.town.standard)
  )
  (
    not pairs.is_empty(),
    not has_comma or pairs.any(it => it.town.has_comma),
    pairs.any(it => it.town.letters + it.region.letters == all.join("")),
  )
}

pub fn Places.is_region(self, all: [Text]) -> Bool {
  @regions.has(all.join("")) or @regions.has(Name.of(all).letters)
}

// Each town and region of a row whose keys make up these letters.
fn Places.pairs(self, letters: Str) -> List<Pair> {
  var found = List<Pair>()
  for end in @key_sizes {
    if not (0 < end <= letters.size) or not @key_sizes.has(letters.size - end) { continue }
    towns = @spellings.get(letters.slice(0, end) else continue) else continue
    regions = @spellings.get(letters[end..]) else continue
    for town_id, town_spellings in towns {
      by_region = @rows[town_id]

      // An id has to be in both, so it's enough to go through the one that has fewer.
      for id in if by_region.size < regions.size { by_region.keys() } else { regions.keys() } {
        rows = by_region.get(id) else continue
        for region in regions.get(id) else continue {
          for town in town_spellings { found.push(Pair { town, region, rows }) }
        }
      }
    }
  }

  found
}

// Whether a row has this town, with or without its region.
pub fn Places.has_town(self, name: Name) -> Bool {
  @pairs(name.letters)
    .any(it => name.letters.strip_prefix(it.town.name.letters) == it.region.name.letters)
}

pub fn Places.add_street(edit self, key: Str) { @streets.add(key) }

pub fn Places.has_street(self, key: Str) -> Bool { @streets.has(key) }

// Each way to read all of these pieces as a row's town, then perhaps its region, and then perhaps
// its postcode.
pub fn Places.read(self, pieces: [Piece]) -> List<ListedPlace> {
  if pieces.sum(piece => piece.words.sum(word => word.size)) > @most_letters { return [] }
  all = pieces.flat_map(piece => copy piece.words)
  var found = List<ListedPlace>()
  for town_size in 1..=all.size {
    letters = all[..town_size].join("")
    var pairs = @pairs(letters)
    if pairs.is_empty() { continue }
    code = all[town_size..].join("")
    pairs.retain(it => letters.strip_prefix(it.town.letters) == it.region.letters)
    if not code.is_empty() and not pairs.any(it => it.rows.postcodes.has(code)) { continue }

    // A "#" is more than punctuation, or "Dublin #4" would lose its unit to the town of Dublin 4.
    has_sign = pairs.any(it => it.town.has_sign or it.region.has_sign or it.rows.has_sign)
    if pieces.any(piece => piece.has_sign) and not has_sign { continue }
    for pair in pairs {
      town = pair.town.words + pair.region.words
      if not splits_a_word(pieces, town) {
        found.push_unique(ListedPlace { size: all.size, town_size, town })
      }
    }
  }

  found
}

// Whether a piece ends inside one of these words, as in "Dublin 2, 4" for "Dublin 24".
fn splits_a_word(pieces: [Piece], spelling: [Text]) -> Bool {
  gaps = ends_of(pieces.map(piece => piece.words.join("")))
  ends = ends_of(spelling)
  gaps.any(gap => not ends.has(gap) and ends.any(end => gap < end))
}

// Where these texts begin and end, once they're run together.
fn ends_of(texts: [Text]) -> List<Int> {
  var ends: List<Int> = [0]
  for at, text in texts { ends.push(ends[at] + text.size) }
  ends
}
