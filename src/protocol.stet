// What goes over the wire, which is a JSON object on each line. README.md describes each message.
import json { Json }
import ./matching { Candidate, Contest, Verdict }

pub const max_line_size = 1 << 20

// The tool's own name for an address, which the server only repeats.
pub type Id = Text where it.size <= 200

pub data Submitted { id: Id, text: Text }
pub data Batch { addresses: List<Submitted> }

pub type Request = batch(Batch)
pub Request is Json { tag = :member("type") }

data Address {
  extra: Text?,
  number: Text,
  street: Text,
  town: Text,
  region: Text?,
  postcode: Text?,
  score: Int,
}

type Status = matched | ambiguous | unmatched

data Result {
  id: Text,
  status: Status,
  reason: Text? = none,
  address: Address? = none,
  candidates: List<Address>? = none,
  omitted: Int? = none,
}

data Goodbye { reason: Text, detail: Text? }

type Message = result(Result) | goodbye(Goodbye)
Message is Json { tag = :member("type") }

fn Message.line(self) -> Text { "{json.encode(self)}\n" }

fn unless_empty(text: Str) -> Text? {
  if text.is_empty() { none } else { text }
}

fn address_of(candidate: Candidate) -> Address {
  Address {
    extra: unless_empty(candidate.extra),
    number: candidate.number.written,
    street: candidate.street.name,
    town: candidate.street.town,
    region: unless_empty(candidate.street.region),
    postcode: unless_empty(candidate.street.postcode),
    score: candidate.score,
  }
}

pub fn result_line(id: Str, verdict: Verdict) -> Text {
  Message.result(match verdict {
    :clear(candidate) => Result { id, status: :matched, address: address_of(candidate) }
    :contest(Contest { candidates, omitted }) => Result {
      id,
      status: :ambiguous,
      candidates: candidates.map(address_of),
      omitted,
    }
    :unreadable(why) => Result { id, status: :unmatched, reason: why.name }
    :no_such_street => Result { id, status: :unmatched, reason: "no_such_street" }
    :no_such_number => Result { id, status: :unmatched, reason: "no_such_number" }
  }).line()
}

pub fn goodbye_line(reason: Str, take detail: Text? = none) -> Text {
  Message.goodbye(Goodbye { reason, detail }).line()
}
