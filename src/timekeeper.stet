// Moves the quiz on when a deadline passes.
import shared_state
import tasks
import ./limits
import ./room { Shared }

// Runs until it's canceled.
pub fn run() {
  var checked_at = Clock.monotonic()
  while not tasks.is_canceled() {
    // A pause can outlast its deadline, which needs only one check.
    deadline = current_deadline()
    time_left = match deadline {
      some(due) if due > checked_at => due - Clock.monotonic()
      else => forever
    }

    has_moved = room.deadline_moved.wait_until(time_left, () => current_deadline() != deadline)
    if has_moved or tasks.is_canceled() { continue }

    // The scores are only in memory, so a panic here mustn't end the process.
    woke_at = Clock.monotonic()
    tasks.isolated(() => pass_time(woke_at)) catch why {
      Log.line("the quiz couldn't move on: {why}")
      _ = tasks.sleep(1s)
      continue
    }

    checked_at = woke_at
  }
}

// However long the server was held up, the lines that had reached it by `moment` are run first.
fn pass_time(moment: MonotonicTime) {
  let_callers_in()
  if room.hear_out(shared_state.read(Shared, state => state.current_sessions())) {
    shared_state.change(Shared, (state, tx) => state.pass_time(edit tx, moment))
  }
}

// A player may have sent `rejoin` and an answer on a connection that hasn't been accepted yet. So
// this waits while callers keep being seated, but for no more of them than the room can hold.
fn let_callers_in() {
  for _ in 0..limits.max_players {
    seated = sessions_opened()

    // Seating one takes the other tasks a few turns. A hold-up could use up a single long sleep.
    for _ in 0..10 { _ = tasks.sleep(1ms) }
    if sessions_opened() == seated { return }
  }
}

fn sessions_opened() -> Int { shared_state.read(Shared, state => state.sessions_opened) }

fn current_deadline() -> MonotonicTime? { shared_state.read(Shared, state => state.deadline()) }
