// One connection's addresses. Each gets a ticket, and then either its result or a question. A
// question stays open until it's turned into the result. Nothing here waits, and a time is a
// Duration on whatever clock the caller keeps.
import ./addresses { Unreadable }
import ./matching { Candidate, Contest, Verdict }

// A connection's addresses are numbered from 0, in the order that they were submitted.
pub type Ticket = Int

pub data Question { ticket: Ticket, id: Text, contest: Contest, deadline: Duration }

// Why a contest was left undecided.
pub type Undecided = skipped | timed_out | input_ended | shutdown | too_many_questions

pub type Outcome =
  | clear(Candidate)
  | chosen(Candidate)
  | ambiguous(Contest, Undecided)
  | unreadable(Unreadable)
  | no_such_street
  | no_such_number
  | rejected
  | unchecked  // The server was shutting down.

pub data Result { ticket: Ticket, id: Text, outcome: Outcome }

pub type Step = finished(Result) | asked(Question)

// `choose` has a candidate's position. `reject` says that none is right, and `skip` that the caller
// can't tell.
pub type Answer = choose(Int) | reject | skip

pub type Refusal = no_open_question | no_such_candidate

pub type Desk {
  max_open: Size,
  next_ticket: Size = 0,
  open: Map<Ticket, Question> = Map(),
  oldest: Size = 0,                                    // No earlier ticket has an open question.
  returned: ProofOnly<List<Ticket>> = proof_only([]),  // the ticket of each Result so far
}
  // Each ticket has had exactly one result, or else has an open question and has had none.
  claim every ticket: Ticket {
    @returned.count(it => it == ticket)
      == if 0 <= ticket < @next_ticket and not @open.has(ticket) { 1 } else { 0 }
  }
  claim every ticket, question in @open {
    @oldest <= ticket < @next_ticket and question.ticket == ticket
  }
  claim @oldest <= @next_ticket and @open.size <= @max_open

  // Questions expire in the order that they were asked.
  claim every earlier, first in @open {
    every later, second in @open {
      if earlier < later { first.deadline <= second.deadline }
    }
  }

pub fn Desk.new(max_open: Size) -> Desk { Desk { max_open } }

// No open question has a deadline after this time.
pub spec fn Desk.is_all_due_by(self, time: Duration) -> Bool {
  every _, question in @open { question.deadline <= time }
}

pub fn Desk.submit(edit self, id: Str, take verdict: Verdict, deadline: Duration) -> Step {
  proved require @is_all_due_by(deadline)
  claim @next_ticket == old @next_ticket + 1
  claim match result {
    :finished(it) =>
      it.ticket == old @next_ticket and it.id == id and @returned == old @returned + [it.ticket]
    :asked(it) => it.ticket == old @next_ticket
      and it.id == id
      and it.deadline == deadline
      and @returned == old @returned
      and @open.get(it.ticket) == it
      and old verdict == :contest(it.contest)
  }

  claim every earlier in 0..old @next_ticket { @open.get(earlier) == (old @open).get(earlier) }

  // Only a contest waits, and it does if there's room.
  claim (result is :asked(_)) == (old verdict is :contest(_) and old @open.size < @max_open)

  // The result says what the verdict said. A contest that can't be asked about is ambiguous.
  claim if result is :finished(it) {
    match it.outcome {
      :clear(candidate) => old verdict == :clear(candidate)
      :ambiguous(contest, why) => old verdict == :contest(contest) and why is :too_many_questions
      :unreadable(why) => old verdict == :unreadable(why)
      :no_such_street => old verdict is :no_such_street
      :no_such_number => old verdict is :no_such_number
      :chosen(_) | :rejected | :unchecked => false
    }
  }

  ticket = @next_ticket
  @next_ticket += 1
  outcome: Outcome = match take verdict {
    :clear(candidate) => :clear(candidate)
    :contest(contest) if @open.size >= @max_open => :ambiguous(contest, :too_many_questions)
    :contest(contest) => {
      question = Question { ticket, id, contest, deadline }
      @open[ticket] = question
      return :asked(question)
    }
    :unreadable(why) => :unreadable(why)
    :no_such_street => :no_such_street
    :no_such_number => :no_such_number
  }

  @returned = proof_only(@returned + [ticket])
  :finished(Result { ticket, id, outcome })
}

// Finishes an address that there's no time to match.
pub fn Desk.turn_away(edit self, id: Str) -> Result {
  claim result.ticket == old @next_ticket
    and result.id == id
    and result.outcome is :unchecked
    and @next_ticket == old @next_ticket + 1
  claim @returned == old @returned + [result.ticket] and identical(@open, old @open)

  @returned = proof_only(@returned + [@next_ticket])
  @next_ticket += 1
  Result { ticket: @next_ticket - 1, id, outcome: :unchecked }
}

// An answer that's refused changes nothing, so the caller can try again.
pub fn Desk.answer(edit self, ticket: Ticket, answer: Answer) -> Result fails Refusal {
  claim succeeds
    == ((old @open).get(ticket) is some(asked)
      and if answer is :choose(at) { 0 <= at < asked.contest.candidates.size })
  claim if fails { identical(self, old self) }
  claim (fails :no_open_question) == not (old @open).has(ticket)

  // The answer completes the address that was asked about, as the caller said, and no other.
  claim if succeeds {
    asked = (old @open)[ticket]
    result.ticket == ticket
      and result.id == asked.id
      and @returned == old @returned + [ticket]
      and result.outcome == match answer {
        :choose(at) => :chosen(asked.contest.candidates[at])
        :reject => :rejected
        :skip => :ambiguous(asked.contest, :skipped)
      }
  }

  claim every other: Ticket {
    other == ticket or @open.get(other) == (old @open).get(other)
  }

  question = @open.get(ticket) else fail :no_open_question
  outcome: Outcome = match answer {
    :choose(at) => :chosen(question.contest.candidates.get(at) else fail :no_such_candidate)
    :reject => :rejected
    :skip => :ambiguous(question.contest, :skipped)
  }

  finished = Result { ticket, id: question.id, outcome }
  @open.swap_remove(ticket)
  @returned = proof_only(@returned + [ticket])
  finished
}

// When the next question expires, or none if no question is open.
pub fn Desk.next_deadline(edit self) -> Duration? {
  claim identical(self, Desk { ..old self, oldest: @oldest })
  claim match result {
    none => @open.is_empty()
    some(next) => @open.get(@oldest)?.deadline == next
      and every _, question in @open { next <= question.deadline }
  }

  while @oldest < @next_ticket and not @open.has(@oldest) { @oldest += 1 }
  @open.get(@oldest)?.deadline
}

// `finished` is an open question's address, marked ambiguous, and nothing else has changed.
spec fn gave_up(before: Desk, after: Desk, why: Undecided, finished: Result?) -> Bool {
  it = finished else return after.returned == before.returned and after.open == before.open
  before.open.get(it.ticket) is some(asked)
    and it.id == asked.id
    and it.outcome == :ambiguous(asked.contest, why)
    and after.returned == before.returned + [it.ticket]
    and every other: Ticket {
      other == it.ticket or after.open.get(other) == before.open.get(other)
    }
}

// Every address has had exactly one result.
pub spec fn Desk.is_settled(self) -> Bool {
  every ticket in 0..@next_ticket { @returned.count(it => it == ticket) == 1 }
}

// Marks the oldest open question's address as ambiguous. Returns none if no question is open.
pub fn Desk.give_up(edit self, why: Undecided) -> Result? {
  claim gave_up(old self, self, why, result)

  claim (result is none) == (old @open).is_empty()
  claim if result is none { @is_settled() }

  _ = try @next_deadline()
  Question { ticket, id, contest, .. } = try @open.swap_remove(@oldest)
  @returned = proof_only(@returned + [ticket])
  Result { ticket, id, outcome: :ambiguous(contest, why) }
}

// Gives up on the oldest open question, if its time has run out.
pub fn Desk.expire(edit self, now: Duration) -> Result? {
  claim gave_up(old self, self, :timed_out, result)

  // No question is cut short, and none outstays its time.
  claim if result is some(it) { (old @open)[it.ticket].deadline <= now }
  claim if result is none {
    every _, question in @open { now < question.deadline }
  }

  if (try @next_deadline()) <= now { @give_up(:timed_out) } else { none }
}
