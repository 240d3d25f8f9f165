// How a deadline waits for the lines that haven't been read yet.
//
// The server may be busy or suspended as a deadline passes, and then the clock can't say whether an
// unread line came in time. So nothing closes until every connection has been heard.
//
// A line is *urgent* if it would be taken now, and refused after the deadline. `commands.is_urgent`
// says which those are. To *hear* a connection is to run the lines that have arrived on it, in
// order, as far as the first urgent one.
//
// 1. The timekeeper wakes at the deadline, and calls `pass_deadline`.
// 2. That lets in any callers who are waiting, marks every session unheard, and waits.
// 3. The mark interrupts each connection's loop in talk.stet, which calls `hear`. That marks the
//    session heard, and so does `Room.hang_up` if the connection ends first.
// 4. When all have been heard, `heard_until` moves up to the moment that the timekeeper woke.
//    `Quiz.advance` runs time limits out by that, and not by the clock.
//
// A connection is also heard just before a rejoin replaces it, and before the server closes it.
import shared_state { Tx }
import tasks
import server/listener { Connection }
import ./limits
import ./lines
import ./protocol
import ./room { Room, Session, Shared }

const session_heard = tasks.Notify.new()

// The room keeps this.
pub type Hearing {
  unheard: Set<Session> = Set(),
  pub readonly heard_until: MonotonicTime,  // Every urgent line that had arrived by then has run.
}

pub fn Hearing.new(now: MonotonicTime) -> Hearing { Hearing { heard_until: now } }

pub fn Hearing.is_unheard(self, session: Session) -> Bool { @unheard.has(session) }

fn Hearing.mark_unheard(edit self, edit tx: Tx, session: Session) {
  @unheard.add(session)
  tx.wake_all(room.signal(session))
}

pub fn Hearing.mark_heard(edit self, edit tx: Tx, session: Session) {
  @unheard.swap_remove(session)
  tx.wake_all(session_heard)
}

// ## Waiting for connections to be heard

// However long the server was held up, the lines that had reached it by `moment` are run first.
pub fn pass_deadline(moment: MonotonicTime) {
  let_callers_in()
  if wait_until_heard(shared_state.read(Shared, state => state.current_sessions())) {
    shared_state.change(Shared, (state, tx) => move_on_to(edit state, edit tx, moment))
  }
}

// A player may have sent `rejoin` and an answer on a connection that hasn't been accepted yet. So
// this waits while callers keep being seated, but for no more of them than the room can hold.
fn let_callers_in() {
  for _ in 0..limits.max_players {
    seated = sessions_opened()

    // Seating one takes the other tasks a few turns. A hold-up could use up a single long sleep.
    for _ in 0..10 { _ = tasks.sleep(1ms) }
    if sessions_opened() == seated { return }
  }
}

fn sessions_opened() -> Int { shared_state.read(Shared, state => state.sessions_opened) }

// Returns false if the task is canceled first.
fn wait_until_heard(sessions: [Session]) -> Bool {
  shared_state.change(Shared, (state, tx) => {
    for session in sessions {
      if state.is_current(session) { state.hearing.mark_unheard(edit tx, session) }
    }
  })

  session_heard.wait_until(forever, () => {
    shared_state.read(Shared, state => not sessions.any(each => state.hearing.is_unheard(each)))
  })
}

// Every session has to have been heard since `moment`.
pub fn move_on_to(edit state: Room, edit tx: Tx, moment: MonotonicTime) {
  state.hearing.heard_until = moment
  state.move_on(edit tx)
}

// A player who gets no reply may rejoin while their answer is still unread. Once its connection has
// been replaced, that line would do nothing.
pub fn wait_before_rejoin(key: Str) {
  var heard: Session? = none
  while shared_state.read(Shared, state => state.session_with_key(key)) is some(earlier)
      and heard != earlier {
    if not wait_until_heard([earlier]) { return }
    heard = earlier
  }
}

// ## Hearing one connection

// The lines after the urgent one are left, so a player who keeps sending can't hold a deadline off.
pub fn hear(edit connection: Connection, session: Session) {
  lines.read_ahead(edit connection)
  arrived = connection.buffered()
  for _ in 0..shared_state.read(Shared, state => count_lines_to_run(state, session, arrived)) {
    _ = lines.run_next(edit connection, session)
    _ = tasks.sleep(0s)  // This lets the reply go out.
  }

  shared_state.change(Shared, (state, tx) => state.hearing.mark_heard(edit tx, session))
}

// How many lines there are up to and including the first urgent one, or 0 if none is.
fn count_lines_to_run(state: Room, session: Session, input: [u8]) -> Size {
  var rest = input, count: Size = 0
  while rest.cut('\n') is (line, some(after)) {
    (rest, count) = (after, count + 1)
    command = (protocol.parse_line(line) catch _ { none }) else continue
    if state.is_urgent(session, command) { return count }
  }

  0
}
