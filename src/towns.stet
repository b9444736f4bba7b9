// Which towns an address's words may stand for, going by its commas and the register's names.
import ./addresses { Reading }
import ./names { Name, StreetName }
import ./places { Places }

// What a reading's town may be, given where the street's first comma falls in it.
pub type Extent =
  | anything
  | just(List<Text>)  // the words before that comma, since the others can only be its region
  | nothing           // It begins with the street's own kind or direction.

pub fn extent(reading: Reading, known: Places) -> Extent {
  (before, after) = reading.town_around_comma()
  if before.is_empty() or after.is_empty() { return :anything }
  town_follows = not known.mentions(after).is_empty()
  region_follows = known.is_region(after)

  // Ahead of a region, "Louth" is a town, and not a misspelled "South".
  may_be_misspelled = town_follows or not region_follows
  if before.all(word => names.is_kind_or_direction(word, may_be_misspelled)) {
    // It may still be the whole town, as in "12 Main St West, TX".
    return if known.is_town(before) and not town_follows { :just(before) } else { :nothing }
  }

  lacks_kind = StreetName.of(reading.street).kind.is_empty()
  if lacks_kind and names.is_kind_or_direction(before[before.size - 1], may_be_misspelled) {
    return if known.is_town(before) or region_follows { :just(before) } else { :nothing }
  }

  if town_follows { :just(before) } else { :anything }
}

// The register's towns that a reading's town spells, word for word, with nothing after them but a
// region. There's only more than one if the text can't tell them apart.
pub fn named(town: [Text], fields: [Int], known: Places) -> List<Text> {
  mentions = known.mentions(town).filter(it => {
    it.is_exact
      and (it.size == town.size
        or fields[it.size] > fields[it.size - 1]
        or known.is_region(town[it.size..]))
  })

  if mentions.size < 2 { return mentions.flat_map(it => copy it.towns) }

  // "Hampton, CT" could also be Hampton Court, and "Milton, Keynes" could also be Milton.
  ranked = mentions.map(it => (known.likeness(town, it, fields[it.size - 1] > fields[0]), it.towns))
  best = ranked.map(it => it.0).max()
  ranked.filter(it => it.0 == best).flat_map(it => copy it.1)
}
