// The life of one connection: it seats the player, and then runs their lines and sends their mail.
import net
import shared_state
import tasks
import server/listener { Connection, EndReason }
import ./hearing
import ./limits
import ./lines
import ./mail
import ./protocol
import ./room { Session, Shared }

const how_to_join = "Type: join NAME (or, to come back: rejoin KEY)"

pub const options: listener.Options = listener.Options {
  idle_timeout: 5m,
  request_read_timeout: 5m,
  shutdown_timeout: 4s,
  files_per_connection: 0,
  queues_new_callers: false,  // One who's kept in line could miss a deadline.
}

// However the connection ends, even in a panic, dropping this tells the room.
unique type Seat { session: Session } cleanup leave(session)

fn leave(session: Session) {
  shared_state.change(Shared, (state, tx) => state.leave(edit tx, session))
}

pub fn handle_connection(edit connection: Connection) {
  connection.send("The Setter's Prize. {how_to_join}\n")
  seat = admit(edit connection) else return
  connection.idle_timeout = forever  // A player may only listen. TCP keepalive drops a dead one.
  play(edit connection, seat)
}

// Returns none if the caller is to be sent away.
fn admit(edit connection: Connection) -> Seat? {
  loop {
    connection.mark_idle()
    bytes = connection.read_line(limits.max_line_size)
    if bytes.trim().is_empty() { continue }

    // A stranger may be speaking another protocol, so anything else ends the connection.
    greeting = protocol.parse_greeting(bytes) catch _ { break }
    if greeting is :rejoin(key) { hearing.wait_before_rejoin(key) }
    session = shared_state.change(Shared, (state, tx) => state.admit(edit tx, greeting)) catch e {
      connection.send("{e.apology()}\n")
      if e is :wrong_key { return none }
      continue
    }

    return Seat { session }
  }

  connection.send("Sorry, you have to join first. Connect again. {how_to_join}\n")
  none
}

// Mail is sent by a task of its own, so that lines can be read even while a write is stuck.
fn play(edit connection: Connection, seat: Seat) {
  connection.flush()
  (socket, session) = (connection.socket, seat.session)
  (failure, _) = tasks.all(
    () => listen_to_end(edit connection, session),
    () => mail.send_all(socket, session, options.write_timeout),
  )
  if failure is some(reason) { fail reason }
}

// A failure is returned, since passing it up would cancel the sending of the last replies.
fn listen_to_end(edit connection: Connection, session: Session) -> EndReason? {
  var failure: EndReason? = none
  listen(edit connection, session) catch reason { failure = reason }
  shared_state.change(Shared, (state, tx) => state.hang_up(edit tx, session))
  failure
}

fn listen(edit connection: Connection, session: Session) {
  signal = room.signal(session)
  while tasks.yield_now() {
    // A player's next line waits until they've made room for its reply.
    _ = signal.wait_until(forever, () => not mail.is_behind(session) or is_interrupted(session))
    if is_interrupted(session) {
      hearing.hear(edit connection, session)
      if mail.is_closing(session) { return }
    } else if not lines.run_next(edit connection, session) {
      connection.mark_idle()
      _ = connection.wait_for_more_input_or(signal, forever, () => is_interrupted(session))
    }
  }
}

// Two things can't wait for the player: someone needs the session heard, or it has to close.
fn is_interrupted(session: Session) -> Bool {
  shared_state.read(Shared, state => state.hearing.is_unheard(session) or state.is_closing(session))
}

// The listener calls this whenever a connection ends, unless handle_connection returned normally.
pub fn send_goodbye(socket: net.Conn, reason: EndReason) {
  match reason {
    :full => _ = Net.write(socket, "Sorry, the server is full.\n")
    :draining => _ = Net.write(socket, "The server is stopping. Goodbye.\n")
    :idle | :too_long | :stopped(_) | :closed | :aborted => {}
  }
}
