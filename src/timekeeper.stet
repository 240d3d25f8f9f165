// Moves the quiz on when a deadline passes with nobody typing.
import shared_state
import tasks
import ./room { Shared }

// Runs until it's canceled.
pub fn run() {
  while not tasks.is_canceled() {
    deadline = current_deadline()
    time_left = if deadline is some(due) { due - Clock.monotonic() } else { forever }
    has_moved = room.deadline_moved.wait_until(time_left, () => current_deadline() != deadline)
    if has_moved or tasks.is_canceled() { continue }

    // The scores are only in memory, so a panic here mustn't end the process.
    tasks.isolated(
      () => shared_state.change(Shared, (state, tx) => state.move_on(edit tx))
    ) catch why {
      Log.line("the quiz couldn't move on: {why}")
      _ = tasks.sleep(1s)
    }
  }
}

fn current_deadline() -> MonotonicTime? { shared_state.read(Shared, state => state.deadline()) }
