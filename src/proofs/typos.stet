// Why comparing letter sets never rules out a name that's near.
part of typos

spec fn bit_of(byte: u8) -> u32 { u32(1) << (byte % 32) }

spec fn letters_of(name: [u8]) -> u32 {
  last = name.last() else return 0
  letters_of(name[..name.size - 1]) | bit_of(last)
}

// How many bits are set in one word and not in the other.
spec fn bits_lost(a: u32, b: u32) -> Int { (a & ~b).count_ones() }

spec fn letters_lost(a: [u8], b: [u8]) -> Int { bits_lost(letters_of(a), letters_of(b)) }

proof fn letters_of_parts(name: [u8], at: Int) {
  require 0 <= at <= name.size
  claim letters_of(name) == letters_of(name[..at]) | letters_of(name[at..])

  if at < name.size {
    start = name[..name.size - 1]
    letters_of_parts(start, at)
    prove letters_of(name) == letters_of(start) | bit_of(name[name.size - 1])
  }
}

// This is why a swap costs nothing: both names have the two bytes.
proof fn shared_bits_are_not_lost(a: u32, b: u32, shared_bits: u32) {
  claim bits_lost(shared_bits | a, shared_bits | b) <= bits_lost(a, b) by bits
}

proof fn same_start_loses_nothing(a: [u8], b: [u8], same: Int) {
  require 0 <= same <= a.size, same <= b.size, a[..same] == b[..same]
  claim letters_lost(a, b) <= letters_lost(a[same..], b[same..])

  letters_of_parts(a, same)
  letters_of_parts(b, same)
}

proof fn loses_at_most_its_size(a: [u8], b: [u8]) {
  claim letters_lost(a, b) <= a.size

  if a.last() is some(last) { loses_at_most_its_size(a[..a.size - 1], b) }
}

// A typo takes up to one byte from the start of each name, or the same two bytes from both.
proof fn one_typo_loses_one(a: [u8], b: [u8], from_a: Int, from_b: Int) {
  require 0 <= from_a <= a.size, 0 <= from_b <= b.size
  require from_a <= 1 or (from_a == 2 and from_b == 2 and a[0] == b[1] and a[1] == b[0])
  claim letters_lost(a, b) <= letters_lost(a[from_a..], b[from_b..]) + 1

  letters_of_parts(a, from_a)
  letters_of_parts(b, from_b)
  rest_of_a = letters_of(a[from_a..])
  rest_of_b = letters_of(b[from_b..])
  if from_a == 2 {
    prove letters_of(a[..2]) == bit_of(a[0]) | bit_of(a[1])

    // After a swap, the other name begins with the same two letters, so neither is lost.
    prove letters_of(b[..2]) == bit_of(b[0]) | bit_of(b[1])

    // So only the rest of the names can differ.
    shared_bits_are_not_lost(rest_of_a, rest_of_b, letters_of(a[..2]))
  } else if from_a == 1 {
    prove letters_of(a[..1]) == bit_of(a[0]) by { unfold letters_of(a[..1]) 2 }
  }
}
