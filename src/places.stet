// The register's towns, regions and postcodes, and a few of its streets, as it spells them. No rule
// could tell that "100 Mile House" is a town, or that "Kangaroo Flat, 3555" has no unit.
import ./names { Name }
import ./typos
import ./words

// What's between an address's spaces and commas.
pub data Piece { words: List<Text>, has_sign: Bool }

pub fn Piece.of(text: Str) -> Piece { Piece { words: words.of(text), has_sign: text.has('#') } }

// A way to read `size` words as a row's place. The first `town_size` are its town and any region,
// which the register spells as `town`. The rest are its postcode.
pub data ListedPlace { size: Size, town_size: Size, town: List<Text> }

// One name of a town or a region.
pub data Spelling {
  words: List<Text>,
  letters: Text,   // the words run together
  standard: Text,  // the words with spaces between, and the same however they're abbreviated
  name: Name,
  letter_set: u32,  // of `name`
  has_sign: Bool,
  has_comma: Bool,
}

fn standard_of(all: [Text]) -> Text { all.map(word => names.standard(word)).join(" ") }

fn Spelling.of(text: Str) -> Spelling {
  all = words.of(text)
  name = Name.of(all)
  letter_set = typos.letter_set(name.letters)
  Spelling {
    words: all,
    letters: all.join(""),
    standard: standard_of(all),
    name,
    letter_set,
    has_sign: text.has('#'),
    has_comma: text.has(',') or text.has(';') or text.has('\n'),
  }
}

// Names that all stand for the town, or for the region, of the same rows.
pub data Synonyms { id: Int, spellings: List<Spelling>, most_letters: Int, has_sign: Bool }

// All that a row's town and its region are called. In each list, the register's name is first.
pub data RowNames { towns: List<Frozen<Synonyms>>, regions: List<Frozen<Synonyms>> }

// The rows that have some town and some region. `has_sign` is for a "#" that's in neither.
data Rows { postcodes: Set<Text> = Set(), has_sign: Bool = false }

// A town and a region, which may be empty, that some rows have together.
pub type Pair { pub town: read Spelling, region: read Spelling, rows: read Rows }

// Whether the town and then the region, as the register spells them, make up these letters.
pub fn Pair.has_letters(self, letters: Str) -> Bool {
  letters.strip_prefix(@town.letters) == @region.letters
}

// The same, once their abbreviations are made standard.
pub fn Pair.has_standard_letters(self, letters: Str) -> Bool {
  letters.strip_prefix(@town.name.letters) == @region.name.letters
}

// A spelling, and the ids of all the synonyms that have it.
data SharedSpelling { spelling: Spelling, ids: Set<Int> }

// The names of all the towns, or of all the regions. A name's keys are its words run together, as
// they're written and as they're made standard, so that "N.Y." finds NY and "Mt Ida" Mount Ida.
type Index {
  by_key: Map<Text, List<SharedSpelling>> = Map(),
  key_sizes: List<Int> = [],
  longest_key: Int = 0,
  next_id: Int = 0,
  own_names: Map<Text, Frozen<Synonyms>> = Map(),  // those that the register has, by their text
}

fn Index.add_synonyms(edit self, texts: [Text]) -> Frozen<Synonyms> {
  id = @next_id
  @next_id += 1
  spellings = texts.map(text => Spelling.of(text))
  for spelling in spellings {
    for key in [spelling.letters, spelling.name.letters] { @add_key(key, spelling, id) }
  }

  Frozen.of(Synonyms {
    id,
    spellings,
    most_letters: spellings.map(it => it.letters.size).max() else 0,
    has_sign: spellings.any(it => it.has_sign),
  })
}

fn Index.add_key(edit self, key: Str, spelling: Spelling, id: Int) {
  @key_sizes.push_unique(key.size)
  @longest_key = max(@longest_key, key.size)
  edit spellings = @by_key.get_or_insert(key, [])
  match spellings.find_where(it => it.spelling == spelling) {
    some(at) => _ = spellings[at].ids.add(id)
    none => spellings.push(SharedSpelling { spelling, ids: Set.of([id]) })
  }
}

// A name as the register spells it. Each is only added once.
fn Index.add_own_name(edit self, text: Str) -> Frozen<Synonyms> {
  if not @own_names.has(text) { @own_names[text] = @add_synonyms([text]) }
  @own_names[text]
}

// A town and its region are kept apart, since each may have many names, and are paired as they're
// looked up.
pub type Places {
  towns: Index = Index {},
  regions: Index = Index {},
  rows: List<Map<Int, Rows>> = [],  // by the town's id, and then the region's
  streets: Set<Text> = Set(),       // just those that have a `readings.verbatim_key`
  most_letters: Int = 0,            // in any row's place
}

pub fn Places.new() -> Places { Places {} }

pub fn Places.add_own_names(edit self, town: Str, region: Str) -> RowNames {
  RowNames { towns: [@towns.add_own_name(town)], regions: [@regions.add_own_name(region)] }
}

pub fn Places.add_town_aliases(edit self, texts: [Text]) -> Frozen<Synonyms> {
  @towns.add_synonyms(texts)
}

pub fn Places.add_region_aliases(edit self, texts: [Text]) -> Frozen<Synonyms> {
  @regions.add_synonyms(texts)
}

pub fn Places.add_row(edit self, row: RowNames, postcode: Str) {
  code = words.of(postcode).join("")
  no_region = @regions.add_own_name("")
  @rows.grow_to(@towns.next_id, Map())
  for region in row.regions + [no_region] {
    for town in row.towns {
      @most_letters = max(@most_letters, town.most_letters + region.most_letters + code.size)
      edit rows = @rows[town.id].get_or_insert(region.id, Rows {})
      rows.postcodes.add(code)
      if postcode.has('#') or (region.id == no_region.id and row.regions.any(it => it.has_sign)) {
        rows.has_sign = true
      }
    }
  }
}

// The first `size` of some words have the letters of these towns, each given as its `standard`. If
// they're one's very words, it's exact, and has just that town.
pub data Mention { size: Size, is_exact: Bool, towns: List<Text> }

// The towns that these words begin with, shortest first.
pub fn Places.mentions(self, all: [Text]) -> List<Mention> {
  var found = List<Mention>(), letters = ""
  for at, word in all {
    letters.add(names.standard(word))
    if letters.size > @towns.longest_key { break }
    spellings = @towns.by_key.get(letters) else continue
    towns = spellings.filter_map(it => if it.spelling.name.letters == letters {
      copy it.spelling.standard
    } else {
      none
    })

    if towns.is_empty() { continue }
    written = standard_of(all[..=at])
    is_exact = towns.has(written)
    found.push(Mention { size: at + 1, is_exact, towns: if is_exact { [written] } else { towns } })
  }

  found
}

pub fn Places.is_region(self, all: [Text]) -> Bool {
  @regions.by_key.has(all.join("")) or @regions.by_key.has(Name.of(all).letters)
}

// Each town and region of a row whose keys make up these letters.
pub fn Places.pairs(self, letters: Str) -> List<Pair> {
  var found = List<Pair>()
  for end in @towns.key_sizes {
    if not (0 < end <= letters.size) or not @regions.key_sizes.has(letters.size - end) { continue }
    towns = @towns.by_key.get(letters.slice(0, end) else continue) else continue
    regions = @regions.by_key.get(letters[end..]) else continue
    for town in towns {
      for region in regions { found.append(@pairs_of(town, region)) }
    }
  }

  found
}

fn Places.pairs_of(self, town: SharedSpelling, region: SharedSpelling) -> List<Pair> {
  var found = List<Pair>()
  for town_id in town.ids {
    by_region = @rows[town_id]

    // An id has to be in both, so it's enough to go through the one that has fewer.
    for id in if by_region.size < region.ids.size { by_region.keys() } else { region.ids.keys() } {
      if region.ids.has(id) and by_region.get(id) is some(rows) {
        found.push(Pair { town: town.spelling, region: region.spelling, rows })
      }
    }
  }

  found
}

pub fn Places.add_street(edit self, key: Str) { @streets.add(key) }

pub fn Places.has_street(self, key: Str) -> Bool { @streets.has(key) }

// Each way to read all of these pieces as a row's town, then perhaps its region, and then perhaps
// its postcode.
pub fn Places.read(self, pieces: [Piece]) -> List<ListedPlace> {
  if pieces.sum(piece => piece.words.sum(word => word.size)) > @most_letters { return [] }
  all = pieces.flat_map(piece => copy piece.words)
  var found = List<ListedPlace>()
  for town_size in 1..=all.size {
    letters = all[..town_size].join("")
    var pairs = @pairs(letters)
    if pairs.is_empty() { continue }
    code = all[town_size..].join("")
    pairs.retain(it => it.has_letters(letters))
    if not code.is_empty() and not pairs.any(it => it.rows.postcodes.has(code)) { continue }

    // A "#" is more than punctuation, or "Dublin #4" would lose its unit to the town of Dublin 4.
    has_sign = pairs.any(it => it.town.has_sign or it.region.has_sign or it.rows.has_sign)
    if pieces.any(piece => piece.has_sign) and not has_sign { continue }
    for pair in pairs {
      town = pair.town.words + pair.region.words
      if not splits_a_word(pieces, town) {
        found.push_unique(ListedPlace { size: all.size, town_size, town })
      }
    }
  }

  found
}

// Whether a piece ends inside one of these words, as in "Dublin 2, 4" for "Dublin 24".
fn splits_a_word(pieces: [Piece], spelling: [Text]) -> Bool {
  gaps = ends_of(pieces.map(piece => piece.words.join("")))
  ends = ends_of(spelling)
  gaps.any(gap => not ends.has(gap) and ends.any(end => gap < end))
}

// Where these texts begin and end, once they're run together.
fn ends_of(texts: [Text]) -> List<Int> {
  var ends: List<Int> = [0]
  for at, text in texts { ends.push(ends[at] + text.size) }
  ends
}
