// Decides what an address matches in the register.
import ./addresses { Parts, Unreadable }
import ./house_numbers { HouseNumber }
import ./register { Register, Street }
import ./scoring

const min_score = 60  // A street that scores less isn't considered at all.
const min_clear_score = 80
const min_clear_lead = 10
const max_candidates = 10

// A street that resembles the address, whether or not it has the house number.
data Scored { number: HouseNumber, street: Frozen<Street>, score: Int }

fn Scored.fits(self) -> Bool { @street.has(@number.value) }

// An address that the register has. `extra` and `number` are the customer's own.
pub type Candidate {
  pub readonly extra: Frozen<Text>,  // shared, since a contest's candidates all have the same
  pub readonly number: HouseNumber,
  pub readonly street: Frozen<Street>,
  pub readonly score: Int,
}

// The best candidates, best first, and how many more there were.
pub data Contest { candidates: List<Candidate>, omitted: Int }

pub type Verdict =
  | clear(Candidate)
  | contest(Contest)
  | unreadable(Unreadable)
  | no_such_street
  | no_such_number

pub fn judge(register: Register, text: Str) -> Verdict {
  parts = addresses.split(text) catch why { return :unreadable(why) }
  decide(Frozen.of(parts.extra), score_streets(register, parts))
}

// Scores each street by the reading that suits it best. They're returned in the register's order.
fn score_streets(register: Register, parts: Parts) -> List<Scored> {
  var best = Map<Int, Scored>()
  for reading in parts.readings {
    for query in scoring.queries(reading, register.towns) {
      for position in register.find(query.street.base) {
        entry = register.entries[position]
        score = scoring.score(query, entry.name, entry.place) else continue
        if score >= min_score and score > (best.get(position)?.score else 0) {
          best[position] = Scored { number: reading.number, street: entry.street, score }
        }
      }
    }
  }

  best.keys().sorted().map(position => best[position])
}

fn decide(extra: Frozen<Text>, streets: [Scored]) -> Verdict {
  if streets.is_empty() { return :no_such_street }
  ranked = streets.filter(scored => scored.fits()).sorted_by(scored => -scored.score)
  best = ranked.first() else return :no_such_number

  // If a better street lacks the number, the number may be the mistake, and only the caller knows.
  is_clear = best.score >= min_clear_score
    and ranked[1..].all(other => other.score <= best.score - min_clear_lead)
    and streets.all(other => other.score <= best.score)
  if is_clear { return :clear(candidate(extra, best)) }

  candidates = ranked.first_items(max_candidates).map(scored => candidate(extra, scored))
  :contest(Contest { candidates, omitted: ranked.size - candidates.size })
}

fn candidate(extra: Frozen<Text>, scored: Scored) -> Candidate {
  Candidate { extra, number: scored.number, street: scored.street, score: scored.score }
}
