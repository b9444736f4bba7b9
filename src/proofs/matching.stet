// What holds of the streets' best scores while they're being gathered.
part of matching

spec fn Scored.is_by(self, register: Register, reading: Reading) -> Bool {
  @number == reading.number
    and 0 <= @position < register.entries.size
    and register.entries[@position].street == @street
    and earns(register, reading, Listing { position: @position, alias: @alias }, @score)
    and @is_doubtful == is_in_doubt(reading, register.entries[@position])
}

spec fn has_at_least(best: Map<Int, Scored>, listing: Listing, points: Int) -> Bool {
  best.get(listing.position) is some(scored) and scored.is_as_good_as(listing, points)
}

spec fn covers(best: Map<Int, Scored>, register: Register, reading: Reading) -> Bool {
  every listing: Listing {
    every points: Int {
      if earns(register, reading, listing, points) { has_at_least(best, listing, points) }
    }
  }
}

spec fn covers_query(best: Map<Int, Scored>, register: Register, query: Query) -> Bool {
  every listing: Listing {
    every points: Int {
      if query_earns(register, query, listing, points) { has_at_least(best, listing, points) }
    }
  }
}

// No score has gone down, and each one that's new is by this reading.
spec fn is_improved(
  before: Map<Int, Scored>,
  after: Map<Int, Scored>,
  register: Register,
  reading: Reading,
) -> Bool {
  (every position, scored in before {
    has_at_least(after, Listing { position, alias: scored.alias }, scored.score)
  })
    and every position, scored in after {
      before.get(position) == scored
        or (scored.position == position and scored.is_by(register, reading))
    }
}
