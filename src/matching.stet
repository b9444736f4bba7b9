// Decides what an address matches in the register.
import ./addresses { Parts, Unreadable }
import ./house_numbers { HouseNumber }
import ./register { Register, Street }
import ./scoring

const min_score = 60  // A street that scores less isn't considered at all.
const min_clear_score = 80
const min_clear_lead = 10
const max_candidates = 10

// A street that resembles the address, whether or not it has the house number. `position`
// is where it is in the register.
data Scored { position: Int, number: HouseNumber, street: Frozen<Street>, score: Int }

fn Scored.fits(self) -> Bool { @street.has(@number.value) }

// An address that the register has. `extra` and `number` are the customer's own.
pub type Candidate {
  pub readonly extra: Frozen<Text>,  // shared, since a contest's candidates all have the same
  pub readonly number: HouseNumber,
  pub readonly street: Frozen<Street>,
  pub readonly score: Int,
}
  // The house number is inside one of the street's ranges, and on that range's side.
  claim any range in @street.ranges {
    range.first <= @number.value <= range.last
      and range.side != if @number.value % 2 == 0 { :odd } else { :even }
  }

// The best candidates, best first, and how many more there were.
pub data Contest { candidates: List<Candidate>, omitted: Int }

pub type Verdict =
  | clear(Candidate)
  | contest(Contest)
  | unreadable(Unreadable)
  | no_such_street
  | no_such_number

spec fn offered(verdict: Verdict) -> [Candidate] {
  match verdict {
    :clear(only) => [only]
    :contest(contest) => contest.candidates
    :unreadable(_) | :no_such_street | :no_such_number => []
  }
}

pub fn judge(register: Register, text: Str) -> Verdict {
  // Every match and candidate has the house number that's in the text. Its `extra` has each word
  // that isn't part of that number or of what was scored.
  claim every it in offered(result) { addresses.is_read_from(text, it.number, it.extra) }
  claim if addresses.split(text) returns parts {
    every it in offered(result) {
      it.extra == parts.extra and any reading in parts.readings {
        reading.number == it.number and addresses.drops_nothing(text, reading, it.extra)
      }
    }
  }

  claim match result {
    :unreadable(why) => addresses.split(text) fails refusal and refusal == why
    else => addresses.split(text) succeeds
  }

  parts = addresses.split(text) catch why { return :unreadable(why) }
  match_parts(register, parts)
}

fn match_parts(register: Register, parts: Parts) -> Verdict {
  // Matching never changes the house number that was read, and never makes up a street.
  claim every candidate in offered(result) {
    parts.readings.any(reading => reading.number == candidate.number)
      and register.entries.any(entry => entry.street == candidate.street)
  }

  // Every match and candidate keeps all the units that were read.
  claim every candidate in offered(result) { candidate.extra == parts.extra }

  claim result is not :unreadable(_)

  decide(Frozen.of(parts.extra), score_streets(register, parts))
}

spec fn Scored.is_of(self, register: Register, parts: Parts) -> Bool {
  parts.readings.any(reading => reading.number == @number)
    and 0 <= @position < register.entries.size
    and register.entries[@position].street == @street
}

// Scores each street by the reading that suits it best. They're returned in the register's order.
fn score_streets(register: Register, parts: Parts) -> List<Scored> {
  claim every scored in result { scored.is_of(register, parts) }
  claim is_in_register_order(result)

  var best = Map<Int, Scored>()
  for reading in parts.readings {
    invariant every position, scored in best {
      scored.position == position and scored.is_of(register, parts)
    }

    for query in scoring.queries(reading, register.towns) {
      invariant every position, scored in best {
        scored.position == position and scored.is_of(register, parts)
      }

      for position in register.find(query.street.base) {
        invariant every at, scored in best {
          scored.position == at and scored.is_of(register, parts)
        }

        entry = register.entries[position]
        score = scoring.score(query, entry.name, entry.place) else continue
        if score >= min_score and score > (best.get(position)?.score else 0) {
          best[position] = Scored { position, number: reading.number, street: entry.street, score }
        }
      }
    }
  }

  best.keys().sorted().map(position => best[position])
}

spec fn Candidate.is_from(self, scored: Scored) -> Bool {
  @number == scored.number and @street == scored.street and @score == scored.score
}

// This street is strong, no other with the number is within 10 points of it, and no street at all
// is ahead of it.
spec fn Scored.wins(self, streets: [Scored]) -> Bool {
  @fits()
    and @score >= 80
    and streets.count(other => other.fits() and other.score > @score - 10) == 1
    and streets.all(other => other.score <= @score)
}

// The higher score comes first, and equal scores are in the register's order.
spec fn Scored.outranks(self, other: Scored) -> Bool {
  @score > other.score or (@score == other.score and @position < other.position)
}

spec fn is_in_register_order(streets: [Scored]) -> Bool {
  every j in 0..streets.size {
    every i in 0..j { streets[i].position < streets[j].position }
  }
}

fn decide(extra: Frozen<Text>, streets: [Scored]) -> Verdict {
  proved require is_in_register_order(streets)

  claim every it in offered(result) {
    it.extra == extra and any scored in streets { it.is_from(scored) }
  }

  // The server never guesses, and never asks or gives up when it needn't.
  claim match result {
    :clear(it) => any scored in streets { it.is_from(scored) and scored.wins(streets) }
    :contest(_) => streets.any(scored => scored.fits())
      and every scored in streets { not scored.wins(streets) }
    :no_such_number => not streets.is_empty() and not streets.any(scored => scored.fits())
    :no_such_street => streets.is_empty()
    :unreadable(_) => false
  }

  // A contest lists up to ten of the streets that have the number, and counts the others. Each
  // comes after exactly those that outrank it, so they're the best, in order, with no repeats.
  claim if result is :contest(contest) {
    fitting = streets.count(scored => scored.fits())
    contest.candidates.size == min(fitting, 10)
      and contest.omitted == fitting - contest.candidates.size
      and every at, it in contest.candidates {
        any scored in streets {
          it.is_from(scored)
            and at == streets.count(other => other.fits() and other.outranks(scored))
        }
      }
  }

  if streets.is_empty() { return :no_such_street }
  ranked = rank(streets)
  best = ranked.first() else return :no_such_number

  // If a better street lacks the number, the number may be the mistake, and only the caller knows.
  is_clear = best.score >= min_clear_score
    and ranked[1..].all(other => other.score <= best.score - min_clear_lead)
    and streets.all(other => other.score <= best.score)
  prove streets.has(best) and best.fits()
  prove streets.count(other => other.fits() and other.score > best.score - 10)
    == ranked.count(other => other.score > best.score - 10)
  prove is_clear == best.wins(streets)
  if is_clear { return :clear(candidate(extra, best)) }

  candidates = ranked.first_items(max_candidates).map(scored => candidate(extra, scored))
  :contest(Contest { candidates, omitted: ranked.size - candidates.size })
}

// The streets that have the number, best first.
fn rank(streets: [Scored]) -> List<Scored> {
  proved require is_in_register_order(streets)

  claim is_permutation(result, streets.filter(scored => scored.fits()))
  claim every j in 0..result.size {
    every i in 0..j { result[i].outranks(result[j]) }
  }

  claim every at, scored in result {
    at == streets.count(other => other.fits() and other.outranks(scored))
  }

  spec fitting = streets.filter(scored => scored.fits())
  prove is_in_register_order(fitting)
  ranked = streets.filter(scored => scored.fits()).sorted_by(scored => -scored.score)
  prove every j in 0..ranked.size {
    every i in 0..j { ranked[i].outranks(ranked[j]) }
  }

  prove every at, scored in ranked {
    at == streets.count(other => other.fits() and other.outranks(scored))
  } by {
    prove ranked[..at].count(other => other.outranks(scored)) == at
    prove ranked[at..].count(other => other.outranks(scored)) == 0
    prove ranked.count(other => other.outranks(scored)) == at
    prove fitting.count(other => other.outranks(scored)) == at
  }

  ranked
}

fn candidate(extra: Frozen<Text>, scored: Scored) -> Candidate {
  proved require scored.fits()

  Candidate { extra, number: scored.number, street: scored.street, score: scored.score }
}
