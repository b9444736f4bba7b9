// Handles one connection: it reads each batch, and sends a result for each address.
import json
import net
import tasks
import server/listener
import ./matching
import ./protocol { Request }
import ./register { Register }

pub const options: listener.Options = listener.Options {
  shutdown_timeout: 4s,
  files_per_connection: 0,
  memory_per_connection: 16 << 20,
  limits: tasks.Limits { cpu: :per_slice(10s), memory: 64 << 20 },
}

pub fn handle_connection(edit connection: listener.Connection, register: Register) {
  loop {
    connection.mark_idle()
    line = connection.read_line(protocol.max_line_size)

    // A bad line closes the connection, since the client may be speaking some other protocol.
    :batch(batch) = json.decode_strict<Request>(line) catch e {
      return connection.send(protocol.goodbye_line("bad_message", "{e}"))
    }

    for address in batch.addresses {
      connection.send(protocol.result_line(address.id, matching.judge(register, address.text)))
    }
  }
}

// The listener calls this whenever a connection ends, unless handle_connection returned normally.
pub fn send_goodbye(socket: net.Conn, reason: listener.EndReason) {
  word = match reason {
    :full => "full"
    :idle => "idle"
    :draining => "shutdown"
    :too_long => "line_too_long"
    :stopped(_) | :closed | :aborted => return
  }

  _ = Net.write(socket, protocol.goodbye_line(word))
}
