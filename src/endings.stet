// How a connection ends. Unless it's broken, the tool first gets all the results that it's owed.
// Then a goodbye leaves in one of two ways:
//
// - The session sends it, and `hang_up` keeps the socket while the tool may still be reading.
// - The listener calls `send_goodbye`, and closes within seconds. That's right for a shutdown, and
//   is the only way for a tool that's turned away before it has a session.
part of talk

type Ending =
  | input_closed                 // The tool closed its sending side, and gets no goodbye.
  | dismissed(Goodbye)           // The session sends this goodbye.
  | left_to_listener(EndReason)  // There's no time to wait for the tool, or no tool to wait for.
  | broken                       // Nothing more can be sent.

fn ending_for(reason: EndReason) -> Ending {
  if reason is :aborted { return :broken }
  match goodbye_for(reason) {
    none | some(:shutdown) => :left_to_listener(reason)
    some(goodbye) => :dismissed(goodbye)
  }
}

fn goodbye_for(reason: EndReason) -> Goodbye? {
  match reason {
    :full => :full
    :idle => :idle
    :too_long => :line_too_long
    :draining => :shutdown
    :closed | :aborted => none  // The tool has gone.
    :stopped(_) => none         // A panic or a limit may have come partway through a line.
  }
}

// The listener calls this whenever a connection ends, unless handle_connection returned normally.
pub fn send_goodbye(socket: net.Conn, reason: EndReason) {
  if goodbye_for(reason) is some(goodbye) { _ = Net.write(socket, protocol.goodbye_line(goodbye)) }
}

// Ends the output, and keeps the socket until the tool can't lose any of it. Input to a closed
// socket resets the connection, and the system soon drops output that's left in one.
fn hang_up(edit connection: listener.Connection) {
  Net.shutdown(connection.socket)
  began = Clock.monotonic()
  var delivery = Delivery { undelivered: Net.unacked_bytes(connection.socket), last_read: began }
  var progress = Progress.under_way
  while progress is :under_way { progress = delivery.watch(edit connection) }

  // In a shutdown, only a tool whose output has just ended gets the listener's own short wait.
  if progress is :interrupted and Clock.monotonic() - began > options.close_wait {
    Net.close(connection.socket)
  }
}

// The last of a connection's output, on its way to the tool.
type Delivery { undelivered: Int, last_read: MonotonicTime }

type Progress =
  | under_way
  | over         // The tool has closed its side, and has taken all the output or gone.
  | stalled      // It hasn't been seen to read for `max_time_without_reading`.
  | interrupted  // The server is shutting down.

// Waits for a moment, and says how the delivery stands.
fn Delivery.watch(edit self, edit connection: listener.Connection) -> Progress {
  if listener.is_draining() { return :interrupted }
  quiet = Clock.monotonic() - @last_read
  if quiet >= max_time_without_reading { return :stalled }

  // Most tools are done at once, so the first pauses are short.
  pause = min(quiet + 1ms, shutdown_check_interval)
  is_open = ignore_input(edit connection, pause)
  @note_reading(Net.unacked_bytes(connection.socket))
  if is_open { return :under_way }
  if @undelivered == 0 or Net.peek(connection.socket) is :broken { return :over }

  // Once the input has ended, `ignore_input` returns at once, so it can't make the pause.
  if tasks.sleep(pause) is :woke { :under_way } else { :interrupted }
}

fn Delivery.note_reading(edit self, undelivered: Int) {
  if undelivered < @undelivered { @last_read = Clock.monotonic() }
  @undelivered = undelivered
}

// Returns false if there will be no more input.
fn ignore_input(edit connection: listener.Connection, timeout: Duration) -> Bool {
  connection.skip(connection.buffered_size())
  connection.mark_idle()  // so that a shutdown doesn't wait for it
  _ = connection.wait_for_input_or(never_woken, timeout, no_event) catch _ { return false }
  true
}
