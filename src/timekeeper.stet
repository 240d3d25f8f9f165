// Wakes at each deadline. hearing.stet says what happens then.
import shared_state
import tasks
import ./hearing
import ./room { Shared }

// Runs until it's canceled.
pub fn run() {
  var checked_at = Clock.monotonic()
  while not tasks.is_canceled() {
    // A pause can outlast its deadline, which needs only one check.
    deadline = current_deadline()
    time_left = match deadline {
      some(due) if due > checked_at => due - Clock.monotonic()
      else => forever
    }

    has_moved = room.deadline_moved.wait_until(time_left, () => current_deadline() != deadline)
    if has_moved or tasks.is_canceled() { continue }

    // The scores are only in memory, so a panic here mustn't end the process.
    woke_at = Clock.monotonic()
    tasks.isolated(() => hearing.pass_deadline(woke_at)) catch why {
      Log.line("the quiz couldn't move on: {why}")
      _ = tasks.sleep(1s)
      continue
    }

    checked_at = woke_at
  }
}

fn current_deadline() -> MonotonicTime? { shared_state.read(Shared, state => state.deadline()) }
