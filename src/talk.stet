// Handles one connection: it reads batches and answers, and sends results and questions.
import json
import net
import tasks
import server/listener
import ./desk { Answer, Desk, Ticket }
import ./matching
import ./protocol { Request }
import ./register { Register }

const max_open_questions = 20_000

pub const options: listener.Options = listener.Options {
  shutdown_timeout: 4s,
  files_per_connection: 0,
  memory_per_connection: 16 << 20,
  limits: tasks.Limits { cpu: :per_slice(10s), memory: 64 << 20 },
}

pub fn handle_connection(edit connection: listener.Connection, register: Register) {
  var desk = Desk.new(max_open_questions)
  loop {
    connection.mark_idle()
    line = connection.read_line(protocol.max_line_size)

    // A bad line closes the connection, since the client may be speaking some other protocol.
    request = json.decode_strict<Request>(line) catch e {
      return connection.send(protocol.goodbye_line("bad_message", "{e}"))
    }

    match request {
      :batch(batch) => for address in batch.addresses {
        connection.send(submit(edit desk, register, address))
      }
      :choose(choice) =>
        connection.send(answer(edit desk, choice.ticket, :choose(choice.candidate)))
      :reject(about) => connection.send(answer(edit desk, about.ticket, :reject))
      :skip(about) => connection.send(answer(edit desk, about.ticket, :skip))
    }
  }
}

fn submit(edit desk: Desk, register: Register, address: protocol.Submitted) -> Text {
  match desk.submit(address.id, matching.judge(register, address.text)) {
    :finished(finished) => protocol.result_line(finished)
    :asked(question) => protocol.question_line(question)
  }
}

fn answer(edit desk: Desk, ticket: Ticket, given: Answer) -> Text {
  protocol.result_line(desk.answer(ticket, given)) catch why { protocol.refused_line(ticket, why) }
}

// The listener calls this whenever a connection ends, unless handle_connection returned normally.
pub fn send_goodbye(socket: net.Conn, reason: listener.EndReason) {
  word = match reason {
    :full => "full"
    :idle => "idle"
    :draining => "shutdown"
    :too_long => "line_too_long"
    :stopped(_) | :closed | :aborted => return
  }

  _ = Net.write(socket, protocol.goodbye_line(word))
}
