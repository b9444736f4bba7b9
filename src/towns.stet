// Which towns an address's words may stand for, going by its commas and the register's names.
import ./names { Name, StreetName }
import ./places { Places, Spelling }
import ./readings { Reading }

// What a reading's town may be, given where the street's first comma falls in it.
pub type Extent =
  | anything
  | just(List<Text>)  // the words before that comma, since the others can only be its region
  | nothing           // It begins with the street's own kind or direction.

pub fn extent(reading: Reading, known: Places) -> Extent {
  (before, after) = reading.town_around_comma()
  if before.is_empty() or after.is_empty() { return :anything }
  town_follows = not known.mentions(after).is_empty()
  region_follows = known.is_region(after)

  // Ahead of a region, "Louth" is a town, and not a misspelled "South".
  may_be_misspelled = town_follows or not region_follows
  if before.all(word => names.is_kind_or_direction(word, may_be_misspelled)) {
    // It may still be the whole town, as in "12 Main St West, TX".
    return if known.is_town(before) and not town_follows { :just(before) } else { :nothing }
  }

  lacks_kind = StreetName.of(reading.street).kind.is_empty()
  if lacks_kind and names.is_kind_or_direction(before[before.size - 1], may_be_misspelled) {
    return if known.is_town(before) or region_follows { :just(before) } else { :nothing }
  }

  if town_follows { :just(before) } else { :anything }
}

// The register's towns that a reading's town is, with nothing after them but a region. Those are
// never corrected to another town. If it has their very words, nor are they cut or joined.
pub data Named { towns: List<Text>, is_exact: Bool }

pub fn Named.rules_out(self, town: Spelling) -> Bool {
  not @towns.is_empty() and not @towns.has(town.standard)
}

// Whether the same words are two different towns.
pub fn Named.is_ambiguous(self) -> Bool { @is_exact and @towns.size > 1 }

pub fn named(town: [Text], fields: [Int], known: Places) -> Named {
  var mentions = known.mentions(town).filter(it => {
    it.size == town.size
      or fields[it.size] > fields[it.size - 1]
      or known.is_region(town[it.size..])
  })

  is_exact = mentions.any(it => it.is_exact)
  mentions.retain(it => it.is_exact == is_exact)

  // "Hampton, CT" could also be Hampton Court, and "Milton, Keynes" could also be Milton.
  if mentions.size > 1 {
    ranked = mentions.map(it => (known.likeness(town, it, fields[it.size - 1] > fields[0]), it))
    best = ranked.map(it => it.0).max()
    mentions = ranked.filter(it => it.0 == best).map(it => it.1)
  }

  Named { towns: mentions.flat_map(it => copy it.towns), is_exact }
}
