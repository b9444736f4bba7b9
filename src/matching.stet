// Decides what an address matches in the register.
import ./addresses { Parts, Unreadable }
import ./house_numbers { HouseNumber }
import ./register { Register, Street }
import ./scoring

const min_score = 60  // A street that scores less isn't considered at all.
const min_clear_score = 80
const min_clear_lead = 10
const max_candidates = 10

// A street that resembles the address, whether or not it has the house number.
data Scored { number: HouseNumber, street: Frozen<Street>, score: Int }

fn Scored.fits(self) -> Bool { @street.has(@number.value) }

// An address that the register has. `extra` and `number` are the customer's own.
pub type Candidate {
  pub readonly extra: Frozen<Text>,  // shared, since a contest's candidates all have the same
  pub readonly number: HouseNumber,
  pub readonly street: Frozen<Street>,
  pub readonly score: Int,
}
  // The house number is inside one of the street's ranges, and on that range's side.
  claim any range in @street.ranges {
    range.first <= @number.value <= range.last
      and range.side != if @number.value % 2 == 0 { :odd } else { :even }
  }

// The best candidates, best first, and how many more there were.
pub data Contest { candidates: List<Candidate>, omitted: Int }

pub type Verdict =
  | clear(Candidate)
  | contest(Contest)
  | unreadable(Unreadable)
  | no_such_street
  | no_such_number

spec fn offered(verdict: Verdict) -> [Candidate] {
  match verdict {
    :clear(only) => [only]
    :contest(contest) => contest.candidates
    :unreadable(_) | :no_such_street | :no_such_number => []
  }
}

pub fn judge(register: Register, text: Str) -> Verdict {
  parts = addresses.split(text) catch why { return :unreadable(why) }
  match_parts(register, parts)
}

fn match_parts(register: Register, parts: Parts) -> Verdict {
  // Matching never changes the house number that was read, and never makes up a street.
  claim every candidate in offered(result) {
    parts.readings.any(reading => reading.number == candidate.number)
      and register.entries.any(entry => entry.street == candidate.street)
  }

  // Every match and candidate keeps all the units that were read.
  claim every candidate in offered(result) { candidate.extra == parts.extra }

  decide(Frozen.of(parts.extra), score_streets(register, parts))
}

// Scores each street by the reading that suits it best. They're returned in the register's order.
fn score_streets(register: Register, parts: Parts) -> List<Scored> {
  claim every scored in result {
    parts.readings.any(reading => reading.number == scored.number)
      and register.entries.any(entry => entry.street == scored.street)
  }

  var best = Map<Int, Scored>()
  for reading in parts.readings {
    for query in scoring.queries(reading, register.towns) {
      for position in register.find(query.street.base) {
        entry = register.entries[position]
        score = scoring.score(query, entry.name, entry.place) else continue
        if score >= min_score and score > (best.get(position)?.score else 0) {
          best[position] = Scored { number: reading.number, street: entry.street, score }
        }
      }
    }
  }

  best.keys().sorted().map(position => best[position])
}

fn decide(extra: Frozen<Text>, streets: [Scored]) -> Verdict {
  claim every it in offered(result) {
    streets.has(Scored { number: it.number, street: it.street, score: it.score })
      and it.extra == extra
  }

  // A clear match is strong, no other street with the number is within 10 points of it, and no
  // street at all is ahead of it.
  claim if result is :clear(it) {
    it.score >= 80
      and streets.count(other => other.fits() and other.score > it.score - 10) == 1
      and streets.all(other => other.score <= it.score)
  }

  // If any street has the number, there's a match or something to choose from.
  claim (offered(result).size > 0) == streets.any(scored => scored.fits())

  if streets.is_empty() { return :no_such_street }
  ranked = streets.filter(scored => scored.fits()).sorted_by(scored => -scored.score)
  best = ranked.first() else return :no_such_number

  // If a better street lacks the number, the number may be the mistake, and only the caller knows.
  is_clear = best.score >= min_clear_score
    and ranked[1..].all(other => other.score <= best.score - min_clear_lead)
    and streets.all(other => other.score <= best.score)
  if is_clear { return :clear(candidate(extra, best)) }

  candidates = ranked.first_items(max_candidates).map(scored => candidate(extra, scored))
  :contest(Contest { candidates, omitted: ranked.size - candidates.size })
}

fn candidate(extra: Frozen<Text>, scored: Scored) -> Candidate {
  proved require scored.fits()

  Candidate { extra, number: scored.number, street: scored.street, score: scored.score }
}
