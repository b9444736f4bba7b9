// Counts typos, and finds the names that are within a few of a given one. A typo is one byte added,
// dropped or replaced, or two neighbors swapped.
part proofs/typos

// Returns the fewest typos that turn one text into the other, or none if it's more than `limit`.
pub fn count(a: [u8], b: [u8], limit: Int) -> Int? {
  claim terminates
  decreases a.size + b.size

  claim if a == b and limit >= 0 { result == 0 }
  claim if result == 0 { a == b }

  // Each typo changes the size by one at most, loses at most one letter and gains at most one.
  claim if result is some(typos) {
    (a.size - b.size).abs() <= typos <= limit
      and letters_lost(a, b) <= typos
      and letters_lost(b, a) <= typos
  }

  if (a.size - b.size).abs() > limit { return none }
  var same = 0
  while same < a.size and same < b.size and a[same] == b[same] { same += 1 }
  x = a[same..]
  y = b[same..]
  proof same_start_loses_nothing(a, b, same)
  proof same_start_loses_nothing(b, a, same)
  proof loses_at_most_its_size(x, y)
  proof loses_at_most_its_size(y, x)
  if x.is_empty() or y.is_empty() { return max(x.size, y.size) }

  // The first bytes differ, so some typo is here.
  is_swapped = x.size > 1 and y.size > 1 and x[0] == y[1] and x[1] == y[0]
  var fewest: Int? = none
  for (from_x, from_y) in [(1, 1), (1, 0), (0, 1), (2, 2)] {
    if from_x == 2 and not is_swapped { continue }

    // allow(deep-input): each level lowers `limit`, which callers keep small.
    rest = count(x[from_x..], y[from_y..], limit - 1) else continue
    proof one_typo_loses_one(x, y, from_x, from_y)
    proof one_typo_loses_one(y, x, from_y, from_x)
    if rest < (fewest else limit + 1) { fewest = rest + 1 }
  }

  fewest
}

pub spec fn is_near(a: Str, b: Str, limit: Int) -> Bool {
  (a == b and limit >= 0) or (count(a, b, limit) returns _ and count(a, b, limit) is not none)
}

// Names of one size. Their letter sets are kept apart so that scanning them is fast.
type Shelf { names: List<Text> = [], letter_sets: List<u32> = [] }

pub type Index { by_size: Map<Int, Shelf> = Map() }
  claim every _, shelf in @by_size {
    shelf.letter_sets.size == shelf.names.size
      and every at, name in shelf.names { shelf.letter_sets[at] == letters_of(name) }
  }

pub fn Index.new() -> Index { Index {} }

pub spec fn Index.has(self, name: Text) -> Bool {
  @by_size.get(name.size) is some(shelf) and shelf.names.has(name)
}

// A bit for each letter that a name has. Other bytes share those bits.
pub fn letter_set(name: [u8]) -> u32 {
  claim result == letters_of(name)

  var set: u32 = 0
  for byte in name { set |= u32(1) << (byte % 32) }
  set
}

pub fn Index.add(edit self, name: Str) {
  claim every other: Text { @has(other) == (other == name or (old self).has(other)) }

  edit shelf = @by_size.get_or_insert(name.size, Shelf {})
  shelf.names.push(name)
  shelf.letter_sets.push(letter_set(name))
}

// Returns the names that are at most `limit` typos from this one.
pub fn Index.near(self, name: Str, limit: Int) -> List<Str> {
  // The shortcuts by size and by letters miss no name.
  claim every other: Text {
    if @has(other) and is_near(name, other, limit) { result.has(other) }
  }

  letters = letter_set(name)
  var found = List<Str>()
  for size in name.size - limit..=name.size + limit {
    shelf = @by_size.get(size) else continue
    for at, other in shelf.letter_sets {
      invariant every it: Text {
        if it.size < size and @has(it) and is_near(name, it, limit) { found.has(it) }
      }

      invariant every it in shelf.names[..at] {
        if is_near(name, it, limit) { found.has(it) }
      }

      // Each typo loses at most one letter from the set, and gains at most one.
      if (letters & ~other).count_ones() > limit or (other & ~letters).count_ones() > limit {
        continue
      }

      if count(name, shelf.names[at], limit) is not none { found.push(shelf.names[at]) }
    }
  }

  found
}
