// Handles one connection: it reads batches and answers, and sends results and questions.
import json
import net
import tasks
import server/listener { EndReason }
import ./desk { Answer, Desk, Ticket, Undecided }
import ./matching
import ./protocol { Goodbye, Request }
import ./register { Register }

part endings

const max_open_questions = 20_000
const max_unread_size = 4 << 20  // How much a tool may send ahead while it isn't reading.
const max_unsent_size = 8 << 10  // A long batch's replies go out in pieces of about this size.
const shutdown_check_interval = 250ms

// The listener's waits that take a timeout also watch for an event, by a Notify and a test. A
// session has no event to watch for, so it passes these.
const never_woken = tasks.Notify.new()

fn no_event() -> Bool { false }

// How long a tool may seem not to be reading. Its system takes our output in large steps, and tells
// us nothing in between.
const max_time_without_reading = 10m

pub const options: listener.Options = listener.Options {
  write_timeout: max_time_without_reading,
  shutdown_timeout: 4s,
  files_per_connection: 0,
  memory_per_connection: 16 << 20,
  queues_new_callers: false,  // Otherwise a new tool may wait 5 s behind a long batch.
  limits: tasks.Limits { cpu: :per_slice(10s), memory: 64 << 20 },
}

type Session {
  register: read Register,
  answer_timeout: Duration,
  desk: Desk = Desk.new(max_open_questions),
  unsent: Text = "",

  // The clock for questions, which runs only while waiting for input. An answer may be stuck behind
  // a long batch, and that mustn't make it late.
  time_waited: Duration = 0s,
}
  // No question has more than the answer timeout left.
  claim @desk.is_all_due_by(@time_waited + @answer_timeout)

type Elapsed = Duration where it >= 0s  // A monotonic clock doesn't go back.

data BadMessage { detail: Text }

pub fn handle_connection(
  edit connection: listener.Connection,
  register: Register,
  answer_timeout: Duration,
) {
  // Unless the connection is broken, it ends with every address settled.
  claim Session.finish called or Session.converse failed EndReason.aborted
  claim before Session.converse(_, _) { not Session.finish called }

  var session = Session { register, answer_timeout }
  ending: Ending = {
    session.converse(edit connection)
    :input_closed
  } catch e {
    match e {
      EndReason(reason) => ending_for(reason)
      BadMessage(bad) => :dismissed(:bad_message(bad.detail))
    }
  }

  if ending is not :broken { session.finish(edit connection) }
  match ending {
    :input_closed => hang_up(edit connection)
    :dismissed(goodbye) => {
      connection.send_while_reading(protocol.goodbye_line(goodbye), max_unread_size)
      hang_up(edit connection)
    }
    :left_to_listener(reason) => fail reason
    :broken => fail EndReason.aborted
  }
}

// However the input ends, no answer can come after that, so the open questions get their results.
fn Session.finish(edit self, edit connection: listener.Connection) {
  claim if succeeds { @desk.is_settled() and @unsent.is_empty() }

  @give_up_all(edit connection, if listener.is_draining() { :shutdown } else { :input_ended })
  @flush(edit connection)
  connection.mark_idle()  // Otherwise the listener takes the reply for unfinished, and resets.
}

// Returns when the tool has closed its sending side.
fn Session.converse(edit self, edit connection: listener.Connection) {
  loop {
    is_open = @wait(edit connection)
    buffered = connection.buffered()
    size = if is_open { (buffered.find_last('\n') else -1) + 1 } else { buffered.size }
    is_too_long = buffered.size - size > protocol.max_line_size
    lines = copy buffered[..size]
    connection.skip(size)
    for line in lines.split('\n') { @handle_line(edit connection, line) }
    if is_too_long { fail EndReason.too_long }

    while @desk.expire(@time_waited) is some(expired) {
      @say(edit connection, protocol.result_line(expired))
    }

    if listener.is_draining() { @give_up_all(edit connection, :shutdown) }
    @flush(edit connection)
    if not is_open { return }
  }
}

// Waits for input, or for a question to expire. Returns false if there will be no more input.
fn Session.wait(edit self, edit connection: listener.Connection) -> Bool {
  if connection.buffered().has('\n') { return true }  // Lines arrive during a flush, too.
  deadline = @desk.next_deadline()

  // A shutdown cuts off an idle session, and doesn't wake a busy one. So one with open questions
  // stays busy, and looks for a shutdown itself.
  if deadline is none { connection.mark_idle() }
  timeout =
    deadline.map(it => min(it - @time_waited, shutdown_check_interval)) else connection.idle_timeout
  began = Clock.monotonic()
  event = connection.wait_for_more_input_or(never_woken, timeout, no_event) catch :closed {
    return false
  }

  waited: Elapsed = Clock.monotonic() - began
  @time_waited += waited
  if event is :timed_out and deadline is none { fail EndReason.idle }
  true
}

fn Session.handle_line(edit self, edit connection: listener.Connection, line: [u8]) {
  if line.size > protocol.max_line_size { fail EndReason.too_long }
  if line.trim().is_empty() { return }

  // A bad line ends the connection, since the client may be speaking some other protocol.
  request = json.decode_strict<Request>(line) catch e { fail BadMessage { detail: "{e}" } }
  match request {
    :batch(batch) => for address in batch.addresses { @say(edit connection, @submit(address)) }
    :choose(choice) => @say(edit connection, @answer(choice.ticket, :choose(choice.candidate)))
    :reject(about) => @say(edit connection, @answer(about.ticket, :reject))
    :skip(about) => @say(edit connection, @answer(about.ticket, :skip))
  }
}

fn Session.submit(edit self, address: protocol.Submitted) -> Text {
  // The desk gets each address once, with its own id and verdict, and the full time to answer.
  claim Desk.submit.calls.size + Desk.turn_away.calls.size == 1
  claim before Desk.turn_away(_, id) { id == address.id }
  claim before Desk.submit(_, id, given, deadline) {
    id == address.id
      and given == matching.judge(old @register, address.text)
      and deadline == old @time_waited + old @answer_timeout
  }

  if listener.is_draining() { return protocol.result_line(@desk.turn_away(address.id)) }
  verdict = matching.judge(@register, address.text)
  match @desk.submit(address.id, verdict, @time_waited + @answer_timeout) {
    :finished(finished) => protocol.result_line(finished)
    :asked(question) => protocol.question_line(question)
  }
}

fn Session.answer(edit self, ticket: Ticket, given: Answer) -> Text {
  protocol.result_line(@desk.answer(ticket, given)) catch why { protocol.refused_line(ticket, why) }
}

fn Session.give_up_all(edit self, edit connection: listener.Connection, why: Undecided) {
  claim if succeeds { @desk.is_settled() }

  while @desk.give_up(why) is some(finished) {
    @say(edit connection, protocol.result_line(finished))
  }
}

fn Session.say(edit self, edit connection: listener.Connection, line: Str) {
  @unsent.add(line)
  if @unsent.size >= max_unsent_size { @flush(edit connection) }
  _ = tasks.yield_now()  // so that a long batch doesn't hold up the other connections
}

fn Session.flush(edit self, edit connection: listener.Connection) {
  if not @unsent.is_empty() { connection.send_while_reading(@unsent, max_unread_size) }
  @unsent.clear()
}
