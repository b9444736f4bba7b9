// One connection's addresses. Each gets a ticket, and then either its result or a question. A
// question stays open until it's turned into the result. Nothing here waits.
import ./addresses { Unreadable }
import ./matching { Candidate, Contest, Verdict }

// A connection's addresses are numbered from 0, in the order that they were submitted.
pub type Ticket = Int

pub data Question { ticket: Ticket, id: Text, contest: Contest, deadline: MonotonicTime }

// Why a contest was left undecided.
pub type Undecided = skipped | timed_out | input_ended | shutdown | too_many_questions

pub type Outcome =
  | clear(Candidate)
  | chosen(Candidate)
  | ambiguous(Contest, Undecided)
  | unreadable(Unreadable)
  | no_such_street
  | no_such_number
  | rejected
  | unchecked  // The server was shutting down.

pub data Result { ticket: Ticket, id: Text, outcome: Outcome }

pub type Step = finished(Result) | asked(Question)

// `choose` has a candidate's position. `reject` says that none is right, and `skip` that the caller
// can't tell.
pub type Answer = choose(Int) | reject | skip

pub type Refusal = no_open_question | no_such_candidate

pub type Desk {
  max_open: Size,
  next_ticket: Size = 0,
  open: Map<Ticket, Question> = Map(),
  oldest: Size = 0,  // No earlier ticket has an open question.
}

pub fn Desk.new(max_open: Size) -> Desk { Desk { max_open } }

// Questions expire in the order that they were asked, so `deadline` shouldn't go back.
pub fn Desk.submit(edit self, id: Str, take verdict: Verdict, deadline: MonotonicTime) -> Step {
  ticket = @next_ticket
  @next_ticket += 1
  outcome: Outcome = match take verdict {
    :clear(candidate) => :clear(candidate)
    :contest(contest) if @open.size >= @max_open => :ambiguous(contest, :too_many_questions)
    :contest(contest) => {
      question = Question { ticket, id, contest, deadline }
      @open[ticket] = question
      return :asked(question)
    }
    :unreadable(why) => :unreadable(why)
    :no_such_street => :no_such_street
    :no_such_number => :no_such_number
  }

  :finished(Result { ticket, id, outcome })
}

// Finishes an address that there's no time to match.
pub fn Desk.turn_away(edit self, id: Str) -> Result {
  @next_ticket += 1
  Result { ticket: @next_ticket - 1, id, outcome: :unchecked }
}

// An answer that's refused changes nothing, so the caller can try again.
pub fn Desk.answer(edit self, ticket: Ticket, answer: Answer) -> Result fails Refusal {
  question = @open.get(ticket) else fail :no_open_question
  outcome: Outcome = match answer {
    :choose(at) => :chosen(question.contest.candidates.get(at) else fail :no_such_candidate)
    :reject => :rejected
    :skip => :ambiguous(question.contest, :skipped)
  }

  finished = Result { ticket, id: question.id, outcome }
  @open.swap_remove(ticket)
  finished
}

// When the oldest open question expires, or none if no question is open.
pub fn Desk.next_deadline(edit self) -> MonotonicTime? {
  while @oldest < @next_ticket and not @open.has(@oldest) { @oldest += 1 }
  @open.get(@oldest)?.deadline
}

// Marks the oldest open question's address as ambiguous. Returns none if no question is open.
pub fn Desk.give_up(edit self, why: Undecided) -> Result? {
  _ = try @next_deadline()
  Question { ticket, id, contest, .. } = try @open.swap_remove(@oldest)
  Result { ticket, id, outcome: :ambiguous(contest, why) }
}

// Gives up on the oldest open question, if its time has run out.
pub fn Desk.expire(edit self, now: MonotonicTime) -> Result? {
  if (try @next_deadline()) <= now { @give_up(:timed_out) } else { none }
}
