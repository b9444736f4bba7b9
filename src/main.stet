// address-desk --listen HOST:PORT --register FILE [--aliases FILE] [--answer-timeout 30s]
//
// Matches postal addresses against a street register. README.md describes the protocol.

import cli
import io
import net
import tasks
import server/listener
import ./register { Register }
import ./talk

type AnswerTimeout = Duration where it > 0s

data Options is cli.Cli {
  listen: net.Address,                  // where tools connect
  register: cli.File,                   // the street register, as CSV
  aliases: cli.File?,                   // other names for its streets and places, as CSV
  answer_timeout: AnswerTimeout = 30s,  // how long a question stays open
}

// The exit code is 2 for a bad option, and 1 for any other failure.
fn main() {
  options = cli.read<Options>("address-desk")
  register = Register.parse(
    io.read_text(options.register.path()),
    options.aliases.map(file => io.read_text(file.path())),
  )
  has_listened = listener.serve(
    options.listen.host,
    options.listen.port,
    talk.options,
    port => Console.line("listening on {options.listen.line_with_port(port)}"),
    connection => talk.handle_connection(edit connection, register, options.answer_timeout),
    talk.send_goodbye,
  )
  if not has_listened { tasks.quit(1) }
}
