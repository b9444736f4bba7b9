// Decides what an address matches in the register.
import ./addresses { Parts, Unreadable }
import ./aliases { Scope }
import ./house_numbers { HouseNumber }
import ./readings { Reading }
import ./register { Entry, Listing, Register, Street, StreetAlias }
import ./scoring { Query }

part proofs/matching

const min_score = 60  // A street that scores less isn't considered at all.
const min_clear_score = 80
const min_clear_lead = 10
const max_candidates = 10

// A street that resembles the address, whether or not it has the house number. `position`
// is where it is in the register.
data Scored {
  position: Int,
  number: HouseNumber,
  street: Frozen<Street>,
  alias: Frozen<StreetAlias>?,  // the name that got the score, unless that's the street's own
  score: Int,
  is_doubtful: Bool,  // It can be offered, but can't be a clear match.
}

fn Scored.fits(self) -> Bool { @street.has(@number) }

// Among names with equal scores, the street's own comes first, and then the file's earliest.
fn Scored.is_beaten_by(self, score: Int, alias: Frozen<StreetAlias>?) -> Bool {
  score > @score or (score == @score and (alias?.line else 0) < (@alias?.line else 0))
}

// An address that the register has. `extra` and `number` are the customer's own.
pub type Candidate {
  pub readonly extra: Frozen<Text>,  // shared, since a contest's candidates all have the same
  pub readonly number: HouseNumber,
  pub readonly street: Frozen<Street>,
  pub readonly alias: Frozen<StreetAlias>?,
  pub readonly score: Int,
}
  // The street has the house number, and both numbers of a double one.
  claim is_on_street(@number.first, @street)
  claim if @number.second is some(second) { is_on_street(second, @street) }

// The house is inside one of the street's ranges, and on that range's side.
spec fn is_on_street(house: Int, street: Street) -> Bool {
  any range in street.ranges {
    range.first <= house <= range.last and range.side != if house % 2 == 0 { :odd } else { :even }
  }
}

// The best candidates, best first, and how many more there were.
pub data Contest { candidates: List<Candidate>, omitted: Int }

pub type Verdict =
  | clear(Candidate)
  | contest(Contest)
  | unreadable(Unreadable)
  | no_such_street
  | no_such_number

spec fn Candidate.is_covered(self) -> Bool {
  alias = @alias else return true
  Scope { street, town, region } = alias.scope
  (street == "" or street == @street.name)
    and (town == "" or town == @street.town)
    and (region == "" or region == @street.region)
}

spec fn offered(verdict: Verdict) -> [Candidate] {
  match verdict {
    :clear(only) => [only]
    :contest(contest) => contest.candidates
    :unreadable(_) | :no_such_street | :no_such_number => []
  }
}

pub fn judge(register: Register, text: Str) -> Verdict {
  // The address gets all that `judge_whole` claims, less its country. But if it ends in a row's
  // place, it may be read with its country.
  claim result == judge_whole(register, register.countries.drop_from(text, register.places))
    or (addresses.ends_in_place(text, register.places) and result == judge_whole(register, text))

  // A match or a candidate only has an alias that covers its street.
  claim every it in offered(result) { it.is_covered() }

  shorter = register.countries.drop_from(text, register.places)
  verdict = judge_whole(register, shorter)
  if shorter.size == text.size or not addresses.ends_in_place(text, register.places) {
    return verdict
  }

  // The "NL" of "Amsterdam, 1012 NL" may be the postcode's, and a copied row mustn't be lost.
  as_written = judge_whole(register, text)
  best = as_written.candidates()
  loses_row = best.any(it => {
    it.score == best[0].score and not verdict.candidates().any(kept => kept.street == it.street)
  })

  if loses_row { as_written } else { verdict }
}

fn Verdict.candidates(self) -> List<Candidate> {
  match self {
    :clear(only) => [only]
    :contest(contest) => contest.candidates
    :unreadable(_) | :no_such_street | :no_such_number => []
  }
}

fn judge_whole(register: Register, text: Str) -> Verdict {
  // Every match and candidate has the house number that's in the text. Its `extra` has each word
  // that isn't part of that number or of what was scored.
  claim every it in offered(result) { addresses.is_read_from(text, it.number, it.extra) }
  claim if addresses.split(text, register.places) returns parts {
    every it in offered(result) {
      it.extra == parts.extra and any reading in parts.readings {
        reading.number == it.number and addresses.drops_nothing(text, reading, it.extra)
      }
    }
  }

  claim every it in offered(result) { it.is_covered() }

  // An address that can be read gets all that `match_parts` claims.
  claim if addresses.split(text, register.places) returns parts {
    result == match_parts(register, parts)
  }

  claim match result {
    :unreadable(why) => addresses.split(text, register.places) fails refusal and refusal == why
    else => addresses.split(text, register.places) succeeds
  }

  parts = addresses.split(text, register.places) catch why { return :unreadable(why) }
  match_parts(register, parts)
}

fn score_of(register: Register, query: Query, listing: Listing) -> Int? {
  place = register.entries[listing.position].place
  scoring.score(query, register.name_of(listing), is_alias: listing.alias is not none, place)
}

spec fn query_earns(register: Register, query: Query, listing: Listing, points: Int) -> Bool {
  register.lists(listing)
    and score_of(register, query, listing) returns _
    and score_of(register, query, listing) is some(score)
    and score == points
    and points >= 60
}

// The register has this listing, and scoring it against this reading gives these points, which are
// enough to be considered. The register's search plays no part.
spec fn earns(register: Register, reading: Reading, listing: Listing, points: Int) -> Bool {
  scoring.queries(reading) returns _
    and any query in scoring.queries(reading) { query_earns(register, query, listing, points) }
}

spec fn is_in_doubt(reading: Reading, entry: Entry) -> Bool {
  scoring.is_doubtful(reading, entry.place) returns _ and scoring.is_doubtful(reading, entry.place)
}

// This reading gives the candidate its score, as this entry, under the name that it shows.
spec fn Candidate.is_earned(self, register: Register, reading: Reading, position: Int) -> Bool {
  earns(register, reading, Listing { position, alias: @alias }, @score)
    and register.entries[position].street == @street
}

// The verdict does right by a street that has these points, and may have the house number.
spec fn respects(verdict: Verdict, street: Frozen<Street>, has_number: Bool, points: Int) -> Bool {
  match verdict {
    :clear(it) => it.score >= 80
      and points <= it.score
      and (it.street == street or not has_number or points <= it.score - 10)
    :contest(contest) => not has_number
      or (any it in contest.candidates { it.street == street and points <= it.score })
      or (contest.candidates.size == 10
        and contest.omitted > 0
        and every it in contest.candidates { points <= it.score })
    :no_such_number => not has_number
    :no_such_street | :unreadable(_) => false
  }
}

fn match_parts(register: Register, parts: Parts) -> Verdict {
  proved require parts.is_one_house()

  // Matching never changes the house number that was read, and never makes up a street or a score.
  claim every it in offered(result) {
    any reading in parts.readings {
      reading.number == it.number
        and any position in 0..register.entries.size { it.is_earned(register, reading, position) }
    }
  }

  // A clear match never comes from a reading that's in doubt, such as one that drops a "4B".
  claim if result is :clear(it) {
    any reading in parts.readings {
      any position, entry in register.entries {
        it.is_earned(register, reading, position) and not is_in_doubt(reading, entry)
      }
    }
  }

  // No street in the whole register is overlooked, under any of its names, by any reading.
  claim every reading in parts.readings {
    every listing: Listing {
      every points: Int {
        if earns(register, reading, listing, points) {
          street = register.entries[listing.position].street
          respects(result, street, street.has(reading.number), points)
        }
      }
    }
  }

  // Every match and candidate keeps all the units that were read.
  claim every candidate in offered(result) { candidate.extra == parts.extra }
  claim every candidate in offered(result) { candidate.is_covered() }
  claim result is not :unreadable(_)

  // The verdict gets all that `decide` claims: when it's clear, the order, and the count omitted.
  claim result == decide(Frozen.of(parts.extra), score_streets(register, parts))

  decide(Frozen.of(parts.extra), score_streets(register, parts))
}

// The score is higher, or else it's equal, and is by the street's own name or an alias that's no
// later in the file.
spec fn Scored.is_as_good_as(self, listing: Listing, points: Int) -> Bool {
  @score > points or (@score == points and (@alias?.line else 0) <= (listing.alias?.line else 0))
}

// Scores each street once, by the reading and the name that suit it best. They're returned in the
// register's order.
fn score_streets(register: Register, parts: Parts) -> List<Scored> {
  claim every scored in result {
    any reading in parts.readings { scored.is_by(register, reading) }
  }

  claim every reading in parts.readings {
    every listing: Listing {
      every points: Int {
        if earns(register, reading, listing, points) {
          any scored in result {
            scored.position == listing.position and scored.is_as_good_as(listing, points)
          }
        }
      }
    }
  }

  claim is_in_register_order(result)

  var best = Map<Int, Scored>()
  for at, reading in parts.readings {
    invariant every position, scored in best {
      scored.position == position
        and any earlier in parts.readings { scored.is_by(register, earlier) }
    }

    invariant every earlier in parts.readings[..at] { covers(best, register, earlier) }

    score_reading(edit best, register, reading)
  }

  streets = best.keys().sorted().map(position => best[position])
  prove every _, scored in best { streets.has(scored) }

  // With this step, the second claim needs no long search.
  prove every listing: Listing {
    every points: Int {
      if has_at_least(best, listing, points) {
        any scored in streets {
          scored.position == listing.position and scored.is_as_good_as(listing, points)
        }
      }
    }
  }

  streets
}

// Raises each street's best score, by its position, to what it gets for this reading.
fn score_reading(edit best: Map<Int, Scored>, register: Register, reading: Reading) {
  claim is_improved(old best, best, register, reading) and covers(best, register, reading)

  queries = scoring.queries(reading)
  for done, query in queries {
    invariant every earlier in queries[..done] { covers_query(best, register, earlier) }

    spec before = best
    found = register.find(query.street.base, query.typo_limit())
    for at, listing in found {
      invariant is_improved(before, best, register, reading)
      invariant every earlier in found[..at] {
        every points: Int {
          if query_earns(register, query, earlier, points) { has_at_least(best, earlier, points) }
        }
      }

      Listing { position, alias } = listing
      score = score_of(register, query, listing) else continue
      if score >= min_score and (best.get(position)?.is_beaten_by(score, alias) else true) {
        prove query_earns(register, query, listing, score)
        entry = register.entries[position]
        best[position] = Scored {
          position,
          number: reading.number,
          street: entry.street,
          alias,
          score,
          is_doubtful: scoring.is_doubtful(reading, entry.place),
        }
      }
    }

    prove covers_query(best, register, query)
  }
}

spec fn Candidate.is_from(self, scored: Scored) -> Bool {
  @number == scored.number
    and @street == scored.street
    and @alias == scored.alias
    and @score == scored.score
}

// This street is strong and not in doubt, no other with the number is within 10 points of it, and
// no street at all is ahead of it.
spec fn Scored.wins(self, streets: [Scored]) -> Bool {
  @fits()
    and @score >= 80
    and not @is_doubtful
    and streets.count(other => other.fits() and other.score > @score - 10) == 1
    and streets.all(other => other.score <= @score)
}

// The higher score comes first, and equal scores are in the register's order.
spec fn Scored.outranks(self, other: Scored) -> Bool {
  @score > other.score or (@score == other.score and @position < other.position)
}

spec fn is_in_register_order(streets: [Scored]) -> Bool {
  every j in 0..streets.size {
    every i in 0..j { streets[i].position < streets[j].position }
  }
}

fn decide(extra: Frozen<Text>, streets: [Scored]) -> Verdict {
  proved require is_in_register_order(streets)

  claim every it in offered(result) {
    it.extra == extra and any scored in streets { it.is_from(scored) }
  }

  // The server never guesses, and never asks or gives up when it needn't.
  claim match result {
    :clear(it) => any scored in streets { it.is_from(scored) and scored.wins(streets) }
    :contest(_) => streets.any(scored => scored.fits())
      and every scored in streets { not scored.wins(streets) }
    :no_such_number => not streets.is_empty() and not streets.any(scored => scored.fits())
    :no_such_street => streets.is_empty()
    :unreadable(_) => false
  }

  claim every scored in streets { respects(result, scored.street, scored.fits(), scored.score) }

  // A contest lists up to ten of the streets that have the number, and counts the others. Each
  // comes after exactly those that outrank it, so they're the best, in order, with no repeats.
  claim if result is :contest(contest) {
    fitting = streets.count(scored => scored.fits())
    contest.candidates.size == min(fitting, 10)
      and contest.omitted == fitting - contest.candidates.size
      and every at, it in contest.candidates {
        any scored in streets {
          it.is_from(scored)
            and at == streets.count(other => other.fits() and other.outranks(scored))
        }
      }
  }

  if streets.is_empty() { return :no_such_street }
  ranked = rank(streets)
  best = ranked.first() else return :no_such_number

  // If a better street lacks the number, the number may be the mistake, and only the caller knows.
  is_clear = best.score >= min_clear_score
    and not best.is_doubtful
    and ranked[1..].all(other => other.score <= best.score - min_clear_lead)
    and streets.all(other => other.score <= best.score)
  prove streets.has(best) and best.fits()
  prove streets.count(other => other.fits() and other.score > best.score - 10)
    == ranked.count(other => other.score > best.score - 10)
  prove is_clear == best.wins(streets)
  if is_clear { return :clear(candidate(extra, best)) }

  candidates = ranked.first_items(max_candidates).map(scored => candidate(extra, scored))
  :contest(Contest { candidates, omitted: ranked.size - candidates.size })
}

// The streets that have the number, best first.
fn rank(streets: [Scored]) -> List<Scored> {
  proved require is_in_register_order(streets)

  claim is_permutation(result, streets.filter(scored => scored.fits()))
  claim every j in 0..result.size {
    every i in 0..j { result[i].outranks(result[j]) }
  }

  claim every at, scored in result {
    at == streets.count(other => other.fits() and other.outranks(scored))
  }

  ranked = streets.filter(scored => scored.fits()).sorted_by(scored => -scored.score)
  prove every j in 0..ranked.size {
    every i in 0..j { ranked[i].outranks(ranked[j]) }
  }

  // A street is outranked by all that come before it, and by none that come after.
  prove every at, scored in ranked {
    at == streets.count(other => other.fits() and other.outranks(scored))
  } by {
    prove ranked[..at].count(other => other.outranks(scored)) == at
    prove ranked[at..].count(other => other.outranks(scored)) == 0
  }

  ranked
}

fn candidate(extra: Frozen<Text>, scored: Scored) -> Candidate {
  proved require scored.fits()

  Scored { number, street, alias, score, .. } = scored
  Candidate { extra, number, street, alias, score }
}
