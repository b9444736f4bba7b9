// The rules for which town an address names. `Town.read` works out what a reading's words may stand
// for, and `Town.compare` judges a row's town by that. Each rule is a function:
//
//     extent_of                  A street's kind or direction never joins the town across a comma.
//     Town.crosses_comma_to      Nor does any word join a register's town that follows that comma.
//     recognize                  Which of the register's towns the words are, if any.
//     Town.is_cut_or_joined_to   A register's town is never cut or joined to make another.
//     Town.may_be_corrected_to   Nor is it corrected to another as a typo.
//     Town.is_incomplete         A match is in doubt if its reading lost some of a register's town,
//     Town.is_ambiguous          or if the same words are two of them.
import ./names { Agreement, Name, StreetName }
import ./places { Mention, Places, Spelling }
import ./typos

// What a reading has for its town, with the region if that's given.
pub data Written {
  words: List<Text>,
  commas: List<Int>,       // for each word, how many there have been since the street began
  as_listed: List<Text>?,  // the same letters as the register parts them, if they're a row's place
}

// A reading's town, and all that the register says about it.
pub type Town {
  pub readonly words: List<Text>,
  name: Name,
  corrections: List<Name>,  // `name`, with a misspelled word such as "Siant" mended
  letter_set: u32,          // of `name` and its corrections
  extent: Extent,
  recognized: Recognized,
  is_in_a_row: Bool,  // A row has this town, and this region if there is one.
  has_lost_words: Bool,
}

// Returns none if the words begin with the end of the street, so that they can't be a town.
// `after_street` is the register's town that follows the street's comma in the address, if any
// does.
pub fn Town.read(
  take written: Written,
  street: [Text],
  after_street: [Text],
  known: Places,
) -> Town? {
  claim if result is some(town) { town.words == old written.words }

  comma = written.commas.count(commas => commas == 0)
  (before_comma, after_comma) = (written.words[..comma], written.words[comma..])
  extent = try extent_of(street, before_comma, after_comma, known)
  name = Name.of(written.as_listed else written.words)
  corrections = corrections_of(written.words)
  var letter_set = typos.letter_set(name.letters)
  for it in corrections { letter_set |= typos.letter_set(it.letters) }
  Town {
    extent,
    recognized: recognize(written, known),
    is_in_a_row: known.pairs(name.letters).any(pair => pair.has_standard_letters(name.letters)),
    has_lost_words: not after_comma.starts_with(after_street),
    name,
    corrections,
    letter_set,
    words: take written.words,
  }
}

fn corrections_of(words: [Text]) -> List<Name> {
  names.with_word_corrected(words).map(corrected => Name.of(corrected))
}

// How this agrees with one name of a row's town, either alone or with a name of its region.
pub fn Town.compare(self, listed: Spelling, with_region: Name) -> Agreement {
  if @name.letters.is_empty() { return :missing }
  if @crosses_comma_to(listed) { return :different }
  if @name.is_same_as(listed.name) or @name.is_same_as(with_region) {
    return if @is_cut_or_joined_to(listed) { :different } else { :same }
  }

  is_misspelled =
    @may_be_corrected_to(listed) and (@is_typo_of(listed.name) or @is_typo_of(with_region))
  if is_misspelled { :misspelled } else { :different }
}

fn Town.is_typo_of(self, listed: Name) -> Bool {
  @name.typos_from(listed, 1) == 1 or @corrections.any(it => it.is_same_as(listed))
}

// The street's comma

// Which of the words may be the town itself, and not its region.
type Extent =
  | any_words
  | up_to_comma(List<Name>)  // just those before the street's comma, as written or corrected

fn ending_at_comma(words: [Text]) -> Extent {
  :up_to_comma([Name.of(words)] + corrections_of(words))
}

// Judges a town by its words before and after the street's comma. Returns none if those before it
// are the street's own kind or direction, as the "W" of "12 Main St W, Hartford" is.
fn extent_of(street: [Text], before: [Text], after: [Text], known: Places) -> Extent? {
  if before.is_empty() or after.is_empty() { return :any_words }
  town_follows = not known.mentions(after).is_empty()
  region_follows = known.is_region(after)

  // Ahead of a region, "Louth" is a town, and not a misspelled "South".
  may_be_misspelled = town_follows or not region_follows
  if before.all(word => names.is_kind_or_direction(word, may_be_misspelled)) {
    // They may still be the whole town, as in "12 Main St West, TX".
    return if is_town(before, known) and not town_follows { ending_at_comma(before) } else { none }
  }

  lacks_kind = StreetName.of(street).kind.is_empty()
  if lacks_kind and names.is_kind_or_direction(before[before.size - 1], may_be_misspelled) {
    // The street may have no kind, as in "12 Broadway Elk Grove, CA".
    return if is_town(before, known) or region_follows { ending_at_comma(before) } else { none }
  }

  if town_follows { ending_at_comma(before) } else { :any_words }
}

fn is_town(words: [Text], known: Places) -> Bool {
  known.mentions(words).last()?.size == words.size
}

// "12 Main St New, York" isn't in New York, if York is a town.
fn Town.crosses_comma_to(self, listed: Spelling) -> Bool {
  @extent is :up_to_comma(allowed) and allowed.all(it => it.typos_from(listed.name, 1) is none)
}

// The register's towns

// The register's towns that the words are, with nothing after them but a region. Each is given as
// its `Spelling.standard`.
type Recognized =
  | unknown
  | by_letters(List<Text>)  // They're parted differently, as "Spring field" is.
  | by_words(List<Text>)

fn recognize(written: Written, known: Places) -> Recognized {
  var mentions = known.mentions(written.words).filter(it => written.may_end_at(it.size, known))
  if mentions.is_empty() { return :unknown }
  is_exact = mentions.any(it => it.is_exact)
  mentions.retain(it => it.is_exact == is_exact)

  // "Hampton, CT" could also be Hampton Court, and "Milton, Keynes" could also be Milton.
  if mentions.size > 1 {
    ranked = mentions.map(it => (written.evidence_for(it, known), it))
    best = ranked.map(it => it.0).max()
    mentions = ranked.filter(it => it.0 == best).map(it => it.1)
  }

  towns = mentions.flat_map(it => copy it.towns)
  if is_exact { :by_words(towns) } else { :by_letters(towns) }
}

// Whether the first `size` words are followed by nothing, by a comma, or by just a known region.
fn Written.may_end_at(self, size: Size, known: Places) -> Bool {
  size == @words.size or @commas[size] > @commas[size - 1] or known.is_region(@words[size..])
}

// The reasons to prefer one town to another, strongest first.
data Evidence {
  is_in_a_row: Bool,         // The words are this town and its region.
  has_no_stray_comma: Bool,  // Any comma inside the town is in the register's name too.
  is_abbreviated_alike: Bool,
}

Evidence is Ordered

fn Written.evidence_for(self, mention: Mention, known: Places) -> Evidence {
  letters = @words.join("")
  pairs = (known.pairs(letters) + known.pairs(Name.of(@words).letters)).filter(
    pair => mention.towns.has(pair.town.standard)
  )
  has_comma = @commas[mention.size - 1] > @commas[0]
  Evidence {
    is_in_a_row: not pairs.is_empty(),
    has_no_stray_comma: not has_comma or pairs.any(pair => pair.town.has_comma),
    is_abbreviated_alike: pairs.any(pair => pair.has_letters(letters)),
  }
}

// "Victor, IA" has the letters of Victoria, but isn't Victoria if the register has Victor.
fn Town.is_cut_or_joined_to(self, listed: Spelling) -> Bool {
  @recognized is :by_words(towns) and not towns.has(listed.standard)
}

// "Bolton, MA" is no typo for Boston if the register has Bolton, though the region of
// "Bolton, Mas" may be one.
fn Town.may_be_corrected_to(self, listed: Spelling) -> Bool {
  not @is_in_a_row and match @recognized {
    :unknown => true
    :by_letters(towns) | :by_words(towns) => towns.has(listed.standard)
  }
}

// "Dublin 4, D04" may be in the town of Dublin 4, though this reading takes the "4" for a postcode.
pub fn Town.is_incomplete(self) -> Bool { @has_lost_words }

// "Port Washington" may be that town, or Port in the region Washington.
pub fn Town.is_ambiguous(self) -> Bool { @recognized is :by_words(towns) and towns.size > 1 }

// Quick tests, which spare a search through a row's aliases from pairing most of them

pub fn Town.may_begin_with(self, town: Spelling) -> Bool {
  @has_most_letters_of(town) and @has_at_edge(town.name, :start)
}

pub fn Town.may_end_with(self, region: Spelling) -> Bool {
  @has_most_letters_of(region) and @has_at_edge(region.name, :end)
}

// A typo loses one letter at most, and this rules out most names without reading them.
fn Town.has_most_letters_of(self, part: Spelling) -> Bool {
  (part.letter_set & ~@letter_set).count_ones() <= 1
}

type Edge = start | end

// Whether the town begins or ends with this name, given that it may have a typo. As a call, this
// makes a search through many aliases 8% slower.
inline fn Town.has_at_edge(self, part: Name, edge: Edge) -> Bool {
  is_near_edge(@name, part, edge) or @corrections.any(it => is_near_edge(it, part, edge))
}

fn is_near_edge(whole: Name, part: Name, edge: Edge) -> Bool {
  letters = whole.letters.bytes
  for size in max(part.letters.size - 1, 0)..=min(part.letters.size + 1, letters.size) {
    piece = if edge is :start { letters.first_items(size) } else { letters.last_items(size) }
    if typos.count(piece, part.letters, 1) is not none { return true }
  }

  false
}
