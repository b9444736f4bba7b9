// What holds of the streets' best scores while they're being gathered.
part of matching

spec fn Scored.is_by(self, register: Register, reading: Reading) -> Bool {
  @number == reading.number
    and 0 <= @position < register.entries.size
    and register.entries[@position].street == @street
    and earns(register, reading, register.entries[@position], @score)
    and @is_doubtful == is_in_doubt(reading, register.entries[@position])
}

spec fn has_at_least(best: Map<Int, Scored>, position: Int, points: Int) -> Bool {
  best.get(position) is some(scored) and scored.score >= points
}

spec fn covers(best: Map<Int, Scored>, register: Register, reading: Reading) -> Bool {
  every position, entry in register.entries {
    every points: Int {
      if earns(register, reading, entry, points) { has_at_least(best, position, points) }
    }
  }
}

spec fn covers_query(best: Map<Int, Scored>, register: Register, query: Query) -> Bool {
  every position, entry in register.entries {
    every points: Int {
      if query_earns(query, entry, points) { has_at_least(best, position, points) }
    }
  }
}

// No score has gone down, and each one that's new is by this reading.
spec fn is_improved(
  before: Map<Int, Scored>,
  after: Map<Int, Scored>,
  register: Register,
  reading: Reading,
) -> Bool {
  (every position, scored in before { has_at_least(after, position, scored.score) })
    and every position, scored in after {
      before.get(position) == scored
        or (scored.position == position and scored.is_by(register, reading))
    }
}
