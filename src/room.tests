import ./question
import ./vote

fn empty_room() -> Room {
  Room {
    game: Quiz(quiz.Settings { allowance: 3, time_limit: 60s }, 0),
    hearing: Hearing(Clock.monotonic()),
  }
}

test "a player who reads nothing is cut off, and the others aren't" {
  var state = empty_room(), tx = Tx.for_test()
  slow = state.join(edit tx, "slow")
  var busy = state.join(edit tx, "busy")
  key = state.keys.keys_where((_, player) => player == busy.player)[0]
  for _ in 0..600 {
    state.leave(edit tx, busy)
    busy = state.rejoin(edit tx, key)
  }

  mail = state.take_mail(edit tx, slow)
  expect mail.is_last and mail.messages.size == 1_001
  expect not state.take_mail(edit tx, busy).is_last
  expect state.outboxes.size() == 2  // The connections that ended left nothing behind.
}

type Seat = Int where 0 <= it < 4
type Number = Int where 1 <= it <= 3

type Step =
  | one_says(Seat, Command)
  | all_ready
  | all_answer([Bool; 4])
  | dispute(Seat, Number)
  | all_vote([vote.Ballot; 4])
  | disconnect(Seat)
  | rejoin(Seat)
  | wait

// Four players, who have each brought a question.
type Club { state: Room, tx: Tx = Tx.for_test() }

fn Club.new() -> Club {
  var club = Club { state: empty_room() }
  for seat in 0..4 {
    _ = club.state.join(edit club.tx, "p{seat}")
    club.say(seat, :ask(question.parse("Why? | *yes | no")))
  }

  club
}

fn Club.say(edit self, seat: Seat, command: Command) {
  session = @state.sessions.get(seat) else return
  @state.run(edit @tx, session, command) catch _ {}  // Most generated commands are out of turn.
}

fn Club.take_step(edit self, step: Step) {
  match step {
    :one_says(seat, command) => @say(seat, command)
    :all_ready => for seat in 0..4 { @say(seat, :ready) }
    :all_answer(are_wrong) => for seat in 0..4 { @say(seat, :answer(Int(are_wrong[seat]))) }
    :dispute(seat, number) => @say(seat, :dispute(number, "no"))
    :all_vote(ballots) => for seat in 0..4 { @say(seat, :cast(ballots[seat])) }
    :disconnect(seat) => if @state.sessions.get(seat) is some(session) {
      @state.leave(edit @tx, session)
    }
    :rejoin(seat) => {
      key = @state.keys.keys_where((_, player) => player == seat)[0]
      _ = @state.rejoin(edit @tx, key)
    }
    :wait => {
      _ = tasks.sleep(60s)
      hearing.move_on_to(edit @state, edit @tx, Clock.monotonic())
    }
  }
}

test "whatever players have done, the quiz can finish with every question asked" (
  steps: List<Step>,
) {
  var club = Club()
  club.take_step(:all_ready)
  for step in steps { club.take_step(step) }

  for seat in 0..4 { club.take_step(:rejoin(seat)) }
  club.take_step(:all_ready)
  while club.state.deadline() is not none {
    club.take_step(:all_answer([false; 4]))
    club.take_step(:all_vote([:keep; 4]))
    club.take_step(:wait)
    expect club.state.game.phase is not :paused(_)
  }

  expect club.state.game.phase is :finished and not club.state.game.has_business()
}

test "a line that was on its way when its connection was replaced, or quit, does nothing" {
  var club = Club()
  club.take_step(:all_ready)
  seat = Seat(club.state.game.awaited()[0])
  stale = copy club.state.sessions.at(seat)
  club.take_step(each(Step.rejoin(seat), :one_says(seat, :quit)))

  club.state.run(edit club.tx, stale, :answer(0))
  expect club.state.game.phase is :asking(open) and open.number == 1 and not open.has_answered(seat)
}
