// Handles one connection: it seats the player, passes on their lines, and sends them their mail.
import net
import shared_state
import server/listener { Connection, EndReason }
import ./limits
import ./protocol
import ./refusal { Refusal }
import ./room { Session, Shared }

const how_to_join = "Type: join NAME (or, to come back: rejoin KEY)"

pub const options: listener.Options = listener.Options {
  idle_timeout: 5m,
  request_read_timeout: 5m,
  shutdown_timeout: 4s,
  files_per_connection: 0,
}

// However the connection ends, even in a panic, dropping this tells the room.
unique type Seat { session: Session } cleanup leave(session)

fn leave(session: Session) {
  shared_state.change(Shared, (state, tx) => state.leave(edit tx, session))
}

pub fn handle_connection(edit connection: Connection) {
  connection.send("The Setter's Prize. {how_to_join}\n")
  seat = admit(edit connection) else return
  connection.idle_timeout = forever  // A player may only listen. TCP keepalive drops a dead one.
  play(edit connection, seat)
}

fn refuse(edit connection: Connection, reason: Refusal) {
  connection.send("Sorry, {reason.message}\n")
}

// Returns none if the caller is to be sent away.
fn admit(edit connection: Connection) -> Seat? {
  loop {
    connection.mark_idle()
    bytes = connection.read_line(limits.max_line_size)
    if bytes.trim().is_empty() { continue }

    // A stranger may be speaking another protocol, so anything else ends the connection.
    greeting = protocol.parse_greeting(bytes) catch _ { break }
    session = shared_state.change(Shared, (state, tx) => state.admit(edit tx, greeting)) catch e {
      refuse(edit connection, e)
      if e is :wrong_key { return none }
      continue
    }

    return Seat { session }
  }

  connection.send("Sorry, you have to join first. Connect again. {how_to_join}\n")
  none
}

fn play(edit connection: Connection, seat: Seat) {
  loop {
    mail = shared_state.change(Shared, (state, _) => state.take_mail(seat.session))
    connection.send(mail.messages.map(message => "{message.value}\n").join(""))
    if mail.is_last { return }

    line = next_line(edit connection, seat) else continue
    if line.trim().is_empty() { continue }
    run_line(seat.session, line) catch reason { refuse(edit connection, reason) }
  }
}

fn run_line(session: Session, line: [u8]) {
  command = protocol.parse_command(line)
  shared_state.change(Shared, (state, tx) => state.run(edit tx, session, command))
}

// Returns none if mail came first, or the line was too long.
fn next_line(edit connection: Connection, seat: Seat) -> List<u8>? {
  connection.mark_idle()
  connection.read_line_or(
    limits.max_line_size,
    room.mail_signal(seat.session),
    () => shared_state.read(Shared, state => state.has_mail(seat.session)),
  ) catch :too_long {
    connection.skip_line()
    refuse(edit connection, :line_too_long)
    none
  }
}

// The listener calls this whenever a connection ends, unless handle_connection returned normally.
pub fn send_goodbye(socket: net.Conn, reason: EndReason) {
  match reason {
    :full => _ = Net.write(socket, "Sorry, the server is full.\n")
    :draining => _ = Net.write(socket, "The server is stopping. Goodbye.\n")
    :idle | :too_long | :stopped(_) | :closed | :aborted => {}
  }
}
