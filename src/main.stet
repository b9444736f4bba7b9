// address-desk --listen HOST:PORT --register FILE
//
// Matches postal addresses against a street register. README.md describes the protocol.

import cli
import io
import net
import tasks
import server/listener
import ./register { Register }
import ./talk

data Options is cli.Cli {
  listen: net.Address,  // where tools connect
  register: cli.File,   // the street register, as CSV
}

// The exit code is 2 for a bad option, and 1 for any other failure.
fn main() {
  options = cli.read<Options>("address-desk")
  register = Register.parse(io.read_text(options.register.path()))
  has_listened = listener.serve(
    options.listen.host,
    options.listen.port,
    talk.options,
    port => Console.line("listening on {options.listen.line_with_port(port)}"),
    connection => talk.handle_connection(edit connection, register),
    talk.send_goodbye,
  )
  if not has_listened { tasks.quit(1) }
}
