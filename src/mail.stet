// Sends a connection what the room has put in its outbox.
import net
import shared_state
import ./room { Session, Shared }

const max_replies_ahead = 16      // A burst of lines is answered this many to a write.
const max_wasted_mail = 64 << 10  // in bytes. After that, only an urgent line is still run.

// Returns after the last message, or once the player can't be reached. The connection then closes.
pub fn send_all(socket: net.ConnId, session: Session, write_timeout: Duration) {
  var wasted = 0
  while room.signal(session).wait_until(forever, () => has_mail(session) or is_closing(session)) {
    mail = shared_state.change(Shared, (state, tx) => state.take_mail(edit tx, session))
    text = mail.messages.map(message => "{message.value}\n").join("")
    (outcome, _) = net.write_counted(socket, text, write_timeout)

    // A player who has hung up may have left lines that are still to be run.
    if outcome is :closed { wasted += text.size }
    if mail.is_last or wasted > max_wasted_mail or outcome is not :sent | :closed { break }
  }

  shared_state.change(Shared, (state, tx) => state.close_outbox(edit tx, session))
}

fn has_mail(session: Session) -> Bool {
  shared_state.read(Shared, state => state.unsent_count(session) > 0)
}

pub fn is_behind(session: Session) -> Bool {
  shared_state.read(Shared, state => state.unsent_count(session) >= max_replies_ahead)
}

pub fn is_closing(session: Session) -> Bool {
  shared_state.read(Shared, state => state.is_closing(session))
}
