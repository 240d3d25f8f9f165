// Splits what a seated player has sent into lines, and runs them.
import net
import shared_state
import server/listener { Connection }
import ./limits
import ./protocol
import ./room { Session, Shared }

const max_read_ahead = 1 << 20  // in bytes, for each connection

// An endless line is cut down to this, so that it can't fill the memory. What's kept has to be over
// the limit even without a closing CR, or the end of the line could be run as a command.
const kept_of_endless_line = 2 * limits.max_line_size

// Buffers what has arrived, up to the limit. It never waits.
pub fn read_ahead(edit connection: Connection) {
  while connection.buffered_size() <= max_read_ahead
      and not net.read_would_block(connection.socket) {
    connection.fill_buffer() catch _ { break }  // What came before the end still counts.
  }
}

// Returns false if no whole line is buffered. It never waits.
pub fn run_next(edit connection: Connection, session: Session) -> Bool {
  (line, rest) = connection.buffered().cut('\n')
  size = line.size
  if rest is none {
    if size > max_read_ahead { connection.skip(size - kept_of_endless_line) }
    return false
  }

  run(session, line) catch reason {
    shared_state.change(Shared, (state, tx) => state.refuse(edit tx, session, reason))
  }

  connection.skip(size + 1)
  true
}

fn run(session: Session, line: [u8]) {
  command = protocol.parse_line(line) else return
  shared_state.change(Shared, (state, tx) => state.run(edit tx, session, command))
}
