// Handles one connection: it seats the player, passes on their lines, and sends them their mail.
import net
import shared_state
import tasks
import server/listener { Connection, EndReason }
import ./limits
import ./lines
import ./mail
import ./protocol
import ./room { Room, Session, Shared }

const how_to_join = "Type: join NAME (or, to come back: rejoin KEY)"

pub const options: listener.Options = listener.Options {
  idle_timeout: 5m,
  request_read_timeout: 5m,
  shutdown_timeout: 4s,
  files_per_connection: 0,
  queues_new_callers: false,  // One who's kept in line could miss a deadline.
}

// However the connection ends, even in a panic, dropping this tells the room.
unique type Seat { session: Session } cleanup leave(session)

fn leave(session: Session) {
  shared_state.change(Shared, (state, tx) => state.leave(edit tx, session))
}

pub fn handle_connection(edit connection: Connection) {
  connection.send("The Setter's Prize. {how_to_join}\n")
  seat = admit(edit connection) else return
  connection.idle_timeout = forever  // A player may only listen. TCP keepalive drops a dead one.
  play(edit connection, seat)
}

// Returns none if the caller is to be sent away.
fn admit(edit connection: Connection) -> Seat? {
  loop {
    connection.mark_idle()
    bytes = connection.read_line(limits.max_line_size)
    if bytes.trim().is_empty() { continue }

    // A stranger may be speaking another protocol, so anything else ends the connection.
    greeting = protocol.parse_greeting(bytes) catch _ { break }
    if greeting is :rejoin(key) { hear_out_earlier_connection(key) }
    session = shared_state.change(Shared, (state, tx) => state.admit(edit tx, greeting)) catch e {
      connection.send("{e.apology()}\n")
      if e is :wrong_key { return none }
      continue
    }

    return Seat { session }
  }

  connection.send("Sorry, you have to join first. Connect again. {how_to_join}\n")
  none
}

// A player who gets no reply may rejoin while their answer is still unread. Once its connection has
// been replaced, that line would do nothing.
fn hear_out_earlier_connection(key: Str) {
  var heard: Session? = none
  while shared_state.read(Shared, state => state.session_with_key(key)) is some(earlier)
      and heard != earlier {
    if not room.hear_out([earlier]) { return }
    heard = earlier
  }
}

// Mail is sent by a task of its own, so that lines can be read even while a write is stuck.
fn play(edit connection: Connection, seat: Seat) {
  connection.flush()
  (socket, session) = (connection.socket, seat.session)
  (failure, _) = tasks.all(
    () => listen_to_end(edit connection, session),
    () => mail.send_all(socket, session, options.write_timeout),
  )
  if failure is some(reason) { fail reason }
}

// A failure is returned, since passing it up would cancel the sending of the last replies.
fn listen_to_end(edit connection: Connection, session: Session) -> EndReason? {
  var failure: EndReason? = none
  listen(edit connection, session) catch reason { failure = reason }
  shared_state.change(Shared, (state, tx) => state.hang_up(edit tx, session))
  failure
}

fn listen(edit connection: Connection, session: Session) {
  signal = room.signal(session)
  while tasks.yield_now() {
    // A player's next line waits until they've made room for its reply, unless it can't wait.
    _ = signal.wait_until(forever, () => not mail.is_behind(session) or must_hand_in(session))
    if must_hand_in(session) {
      hand_in(edit connection, session)
      if mail.is_closing(session) { return }
    } else if not lines.run_next(edit connection, session) {
      connection.mark_idle()
      _ = connection.wait_for_more_input_or(signal, forever, () => must_hand_in(session))
    }
  }
}

// Runs the lines that have arrived, as far as the first that's urgent. The rest can wait, so a
// player who keeps sending can't hold a deadline off.
fn hand_in(edit connection: Connection, session: Session) {
  lines.read_ahead(edit connection)
  arrived = connection.buffered()
  for _ in 0..shared_state.read(Shared, state => count_urgent(state, session, arrived)) {
    _ = lines.run_next(edit connection, session)
    _ = tasks.sleep(0s)  // This lets the reply go out.
  }

  shared_state.change(Shared, (state, tx) => state.cross_off(edit tx, session))
}

// How many lines there are up to and including the first urgent one, or 0 if none is.
fn count_urgent(state: Room, session: Session, input: [u8]) -> Size {
  var rest = input, count: Size = 0
  while rest.cut('\n') is (line, some(after)) {
    (rest, count) = (after, count + 1)
    command = (protocol.parse_line(line) catch _ { none }) else continue
    if state.is_urgent(session, command) { return count }
  }

  0
}

// Whether a deadline has passed, or the connection is about to be replaced or to end.
fn must_hand_in(session: Session) -> Bool {
  shared_state.read(Shared, state => state.is_called(session) or state.is_closing(session))
}

// The listener calls this whenever a connection ends, unless handle_connection returned normally.
pub fn send_goodbye(socket: net.Conn, reason: EndReason) {
  match reason {
    :full => _ = Net.write(socket, "Sorry, the server is full.\n")
    :draining => _ = Net.write(socket, "The server is stopping. Goodbye.\n")
    :idle | :too_long | :stopped(_) | :closed | :aborted => {}
  }
}
