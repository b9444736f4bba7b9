// Counts typos, and finds the names that are within a few of a given one. A typo is one byte added,
// dropped or replaced, or two neighbors swapped.

// Returns the fewest typos that turn one text into the other, or none if it's more than `limit`.
pub fn count(a: [u8], b: [u8], limit: Int) -> Int? {
  claim terminates
  decreases a.size + b.size

  if (a.size - b.size).abs() > limit { return none }
  var same = 0
  while same < a.size and same < b.size and a[same] == b[same] { same += 1 }
  x = a[same..]
  y = b[same..]
  if x.is_empty() or y.is_empty() { return max(x.size, y.size) }

  // The first bytes differ, so some typo is here.
  is_swapped = x.size > 1 and y.size > 1 and x[0] == y[1] and x[1] == y[0]
  var fewest: Int? = none
  for (from_x, from_y) in [(1, 1), (1, 0), (0, 1), (2, 2)] {
    if from_x == 2 and not is_swapped { continue }

    // allow(deep-input): each level lowers `limit`, which callers keep small.
    rest = count(x[from_x..], y[from_y..], limit - 1) else continue
    if rest < (fewest else limit + 1) { fewest = rest + 1 }
  }

  fewest
}

// Names of one size. Their letter sets are kept apart so that scanning them is fast.
type Shelf { names: List<Text> = [], letter_sets: List<u32> = [] }

pub type Index { by_size: Map<Int, Shelf> = Map() }

pub fn Index.new() -> Index { Index {} }

// A bit for each letter that a name has. Other bytes share those bits.
fn letter_set(name: [u8]) -> u32 {
  var set: u32 = 0
  for byte in name { set |= u32(1) << (byte % 32) }
  set
}

pub fn Index.add(edit self, name: Str) {
  edit shelf = @by_size.get_or_insert(name.size, Shelf {})
  shelf.names.push(name)
  shelf.letter_sets.push(letter_set(name))
}

// Returns the names that are at most `limit` typos from this one.
pub fn Index.near(self, name: Str, limit: Int) -> List<Str> {
  letters = letter_set(name)
  var found = List<Str>()
  for size in name.size - limit..=name.size + limit {
    shelf = @by_size.get(size) else continue
    for at, other in shelf.letter_sets {
      // Each typo loses at most one letter from the set, and gains at most one.
      if (letters & ~other).count_ones() > limit or (other & ~letters).count_ones() > limit {
        continue
      }

      if count(name, shelf.names[at], limit) is not none { found.push(shelf.names[at]) }
    }
  }

  found
}
