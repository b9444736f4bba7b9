// Which towns an address's words may stand for, going by its commas and the register's names.
import ./addresses { Reading }
import ./names { Name, StreetName }
import ./places { Places }

// What a reading's town may be, given where the street's first comma falls in it.
pub type Extent =
  | anything
  | just(List<Text>)  // the words before that comma, since the others can only be its region
  | nothing           // It begins with the street's own kind or direction.

pub fn extent(reading: Reading, known: Places) -> Extent {
  size = reading.town_fields.count(field => field == 0)
  (before, after) = (reading.town[..size], reading.town[size..])
  if before.is_empty() or after.is_empty() { return :anything }
  town_follows = begins_with_town(after, known)
  region_follows = known.is_region(after)

  // Ahead of a region, "Louth" is a town, and not a misspelled "South".
  may_be_misspelled = town_follows or not region_follows
  if before.all(word => names.is_kind_or_direction(word, may_be_misspelled)) {
    // It may still be the whole town, as in "12 Main St West, TX".
    return if known.is_town(before) and not town_follows { :just(before) } else { :nothing }
  }

  lacks_kind = StreetName.of(reading.street).kind.is_empty()
  if lacks_kind and names.is_kind_or_direction(before[size - 1], may_be_misspelled) {
    return if known.is_town(before) or region_follows { :just(before) } else { :nothing }
  }

  if town_follows { :just(before) } else { :anything }
}

fn begins_with_town(all: [Text], known: Places) -> Bool {
  for size in 1..=all.size {
    if known.is_town(all[..size]) { return true }
  }

  false
}
