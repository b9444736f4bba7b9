// What goes over the wire, which is a JSON object on each line. README.md describes each message.
import json { Json }
import ./desk { Question, Refusal, Result, Ticket }
import ./matching { Candidate, Contest }

pub const max_line_size = 1 << 20

// The tool's own name for an address, which the server only repeats.
pub type Id = Text where it.size <= 200

pub data Submitted { id: Id, text: Text }
pub data Batch { addresses: List<Submitted> }
pub data Choice { ticket: Ticket, candidate: Int }
pub data About { ticket: Ticket }

pub type Request = batch(Batch) | choose(Choice) | reject(About) | skip(About)
pub Request is Json { tag = :member("type") }

data Address {
  extra: Text?,
  number: Text,
  street: Text,
  town: Text,
  region: Text?,
  postcode: Text?,
  alias: Text?,
  score: Int,
}

type Status = matched | ambiguous | unmatched | unchecked

data ResultBody {
  ticket: Ticket,
  id: Text,
  status: Status,
  reason: Text,
  address: Address? = none,
  candidates: List<Address>? = none,
  omitted: Int? = none,
}

data QuestionBody { ticket: Ticket, id: Text, candidates: List<Address>, omitted: Int }
data RefusedBody { ticket: Ticket, reason: Refusal }
data GoodbyeBody { reason: Text, detail: Text? = none }

type Message =
  | result(ResultBody)
  | question(QuestionBody)
  | refused(RefusedBody)
  | goodbye(GoodbyeBody)

Message is Json { tag = :member("type") }

fn Message.line(self) -> Text { "{json.encode(self)}\n" }

fn unless_empty(text: Str) -> Text? {
  if text.is_empty() { none } else { text }
}

// The customer's own number and extra, with the register's street.
spec fn Address.shows(self, candidate: Candidate) -> Bool {
  @number == candidate.number.written
    and (@extra else "") == candidate.extra
    and @street == candidate.street.name
    and @town == candidate.street.town
    and (@region else "") == candidate.street.region
    and (@postcode else "") == candidate.street.postcode
    and @alias == candidate.alias?.spelling
    and @score == candidate.score
}

// An answer names a candidate by its position, so they have to be listed in the desk's order.
spec fn lists(addresses: [Address], omitted: Int?, contest: Contest) -> Bool {
  omitted == contest.omitted
    and addresses.size == contest.candidates.size
    and every at, address in addresses { address.shows(contest.candidates[at]) }
}

fn address_of(candidate: Candidate) -> Address {
  Address {
    extra: unless_empty(candidate.extra),
    number: candidate.number.written,
    street: candidate.street.name,
    town: candidate.street.town,
    region: unless_empty(candidate.street.region),
    postcode: unless_empty(candidate.street.postcode),
    alias: candidate.alias?.spelling,
    score: candidate.score,
  }
}

fn body_of(finished: Result) -> ResultBody {
  claim result.ticket == finished.ticket and result.id == finished.id
  claim match finished.outcome {
    :clear(it) | :chosen(it) =>
      result.status is :matched and result.address is some(address) and address.shows(it)
    :ambiguous(contest, _) => result.status is :ambiguous
      and result.candidates is some(listed)
      and lists(listed, result.omitted, contest)
    :unreadable(_) | :no_such_street | :no_such_number | :rejected => result.status is :unmatched
    :unchecked => result.status is :unchecked
  }

  claim (result.address is not none) == (result.status is :matched)

  Result { ticket, id, outcome } = finished
  match outcome {
    :clear(it) => ResultBody {
      ticket,
      id,
      status: :matched,
      reason: "clear",
      address: address_of(it),
    }
    :chosen(it) => ResultBody {
      ticket,
      id,
      status: :matched,
      reason: "chosen",
      address: address_of(it),
    }
    :ambiguous(contest, why) => ResultBody {
      ticket,
      id,
      status: :ambiguous,
      reason: why.name,
      candidates: contest.candidates.map(address_of),
      omitted: contest.omitted,
    }
    :unreadable(why) => ResultBody { ticket, id, status: :unmatched, reason: why.name }
    :no_such_street => ResultBody { ticket, id, status: :unmatched, reason: "no_such_street" }
    :no_such_number => ResultBody { ticket, id, status: :unmatched, reason: "no_such_number" }
    :rejected => ResultBody { ticket, id, status: :unmatched, reason: "rejected" }
    :unchecked => ResultBody { ticket, id, status: :unchecked, reason: "shutdown" }
  }
}

pub fn result_line(finished: Result) -> Text { Message.result(body_of(finished)).line() }

fn question_body_of(question: Question) -> QuestionBody {
  claim result.ticket == question.ticket
    and result.id == question.id
    and lists(result.candidates, result.omitted, question.contest)

  Question { ticket, id, contest, .. } = question
  candidates = contest.candidates.map(address_of)
  QuestionBody { ticket, id, candidates, omitted: contest.omitted }
}

pub fn question_line(question: Question) -> Text {
  Message.question(question_body_of(question)).line()
}

pub fn refused_line(ticket: Ticket, reason: Refusal) -> Text {
  Message.refused(RefusedBody { ticket, reason }).line()
}

// Why the server is ending a connection. A bad message has a detail.
pub type Goodbye = bad_message(Text) | line_too_long | idle | shutdown | full

pub fn goodbye_line(goodbye: Goodbye) -> Text {
  body = match goodbye {
    :bad_message(detail) => GoodbyeBody { reason: "bad_message", detail }
    :line_too_long => GoodbyeBody { reason: "line_too_long" }
    :idle => GoodbyeBody { reason: "idle" }
    :shutdown => GoodbyeBody { reason: "shutdown" }
    :full => GoodbyeBody { reason: "full" }
  }

  Message.goodbye(body).line()
}
