import tasks

// A lobby in which each of `authors` has written a question whose right choice is 0.
fn lobby_of(player_count: Size, authors: [PlayerId]) -> Quiz {
  var game = Quiz(Settings { allowance: 3, time_limit: 60s }, 0)
  for player in 0..player_count { game.join("p{player}") }
  for author in authors { game.write(author, question.parse("Why? | *yes | no")) }
  game
}

fn Quiz.wait(edit self, length: Duration) {
  _ = tasks.sleep(length)
  now = Clock.monotonic()
  while @advance(now, now) is not none {}
}

fn Quiz.get_ready(edit self, players: [PlayerId]) {
  for player in players { @mark_ready(player) }
  @wait(0s)
}

// Player 1 answers the open question, and the others let its time run out.
fn Quiz.play_out(edit self) {
  @answer(1, 0)
  @wait(60s)
}

test "a quiz needs three players, a question, and more than half of them ready" {
  var two = lobby_of(2, [0]), unwritten = lobby_of(3, []), half = lobby_of(4, [0])
  two.get_ready([0, 1])
  unwritten.get_ready([0, 1, 2])
  half.get_ready([0, 1])
  expect two.phase is :lobby and unwritten.phase is :lobby and half.phase is :lobby
}

test "silent players can't hold up any phase, so long as one answers" {
  var game = lobby_of(3, [0, 0])
  game.get_ready([0, 1])
  game.wait(59s)
  expect game.phase is :countdown
  game.wait(1s)
  game.wait(59s)
  expect game.phase is :asking(_) and game.awaited() == [1, 2]
  game.answer(2, 0)
  game.wait(1s)
  expect game.answer(1, 0) fails :no_open_question
  game.wait(10s)
  expect game.asked_count == 2
  game.play_out()
  game.wait(10s)
  expect game.phase is :last_call
  game.wait(60s)
  expect game.phase is :finished and game.deadline is none
  expect game.join("late") fails :quiz_over
}

test "newcomers can stop a countdown" {
  var game = lobby_of(3, [0])
  game.get_ready([0, 1])
  game.join("new")
  game.wait(60s)
  expect game.phase is :lobby and game.deadline is none
}

test "a player who drops is waited for during that question, and not the next" {
  var game = lobby_of(4, [0, 0])
  game.get_ready([0, 1, 2, 3])
  for player in [1, 3] { game.answer(player, 0) }
  game.roster.set_presence(2, :dropped)
  game.wait(59s)
  expect game.awaited() == [2]
  game.wait(1s)
  game.get_ready([0, 1, 3])
  expect game.asked_count == 2 and game.awaited() == [1, 3]
}

test "a question that's written as late as the last call is still asked" {
  var game = lobby_of(3, [0])
  game.get_ready([0, 1, 2])
  game.play_out()
  game.wait(10s)
  expect game.phase is :last_call
  late = game.join("late")
  game.write(late, question.parse("When? | *now | never"))
  game.wait(0s)
  expect game.phase is :asking(open) and open.author == late
}

test "disputes wait for the open question, and then come before the next, in order" {
  var game = lobby_of(3, [0, 0, 0])
  game.get_ready([0, 1, 2])
  expect game.dispute(1, each(-1, 0, 1, 2), "not closed") fails :not_standing
  game.play_out()
  game.wait(10s)
  game.dispute(1, 1, "unclear")
  game.answer(1, 0)
  game.wait(59s)
  expect game.phase is :asking(_)
  game.wait(1s)
  game.dispute(0, 2, "my mistake")
  expect game.cast(1, :strike) fails :no_open_vote

  for number in [1, 2] {
    game.wait(10s)
    expect game.phase is :voting(open) and open.dispute.disputed.number == number
    game.cast(1, :strike)
    game.wait(60s)
    expect game.dispute(2, number, "again") fails :already_disputed
  }

  game.wait(10s)
  expect game.history.rounds.size == 2 and game.asked_count == 3
}

test "the final scores are final" {
  var game = lobby_of(3, [0])
  game.get_ready([0, 1, 2])
  game.play_out()
  game.wait(10s)
  game.get_ready([0, 1, 2])
  expect game.dispute(1, 1, "too late") fails :quiz_over
  expect game.write(1, question.parse("More? | *yes | no")) fails :quiz_over
}

// ## Pausing

fn Quiz.set_all(edit self, players: [PlayerId], presence: roster.Presence) {
  for player in players { @roster.set_presence(player, presence) }
  @wait(0s)
}

test "a player who left before the start isn't expected, and one who has come since is" {
  var game = lobby_of(6, [0, 0, 0])
  game.set_all([3, 4, 5], :dropped)
  game.get_ready([0, 1, 2])
  game.wait(60s)  // The countdown waits for them.
  game.play_out()
  game.wait(10s)
  expect game.phase is :asking(_)

  late = game.join("late")
  game.set_all([3, 4], :here)
  game.set_all([3, 4, late], :dropped)
  game.play_out()
  game.wait(10s)
  expect game.phase is :paused(_) and game.roster.cut_off() == [3, 4, late]
}

test "a vote that's open when the room goes short counts the missing as silent" {
  var game = lobby_of(5, [0])
  game.get_ready([0, 1, 2, 3, 4])
  game.play_out()
  game.dispute(1, 1, "unclear")
  game.wait(10s)
  game.set_all([2, 3, 4], :dropped)
  game.cast(1, :strike)
  game.wait(59s)
  later = Clock.monotonic() + 1s
  expect game.advance(later, later) == :vote_closed(1, Tally { strike: 1, keep: 0, silent: 3 })
}

test "the few who are left can't end a last call by all being ready" {
  var game = lobby_of(5, [0])
  game.get_ready([0, 1, 2, 3, 4])
  game.set_all([3, 4], :dropped)
  game.play_out()
  game.wait(10s)
  game.set_all([2], :away)
  expect game.phase is :last_call
  game.get_ready([0, 1])
  expect game.phase is :paused(_)
}

test "one player can resume for the last call, and not for a question" {
  var game = lobby_of(3, [0, 0])
  game.get_ready([0, 1, 2])
  game.play_out()
  game.set_all([1, 2], :dropped)
  game.wait(10s)
  game.get_ready([0])
  game.wait(1h)
  expect game.phase is :paused(_)
  game.withdraw(0, 2)
  game.wait(0s)
  expect game.phase is :last_call
  game.wait(60s)
  expect game.phase is :finished
}

test "a held question uses up just one of its author's allowance" {
  var game = lobby_of(3, [0])
  for _ in 0..4 {
    game.get_ready([0, 1, 2])
    expect game.phase is :asking(open) and open.number == 1
    game.wait(60s)
  }

  expect game.write(0, question.parse("More? | *yes | no")) == 1
}

test "the five time limits begin again after a break, and not when one more player drops" {
  var game = lobby_of(6, [0])
  game.get_ready([0, 1, 2, 3, 4, 5])
  game.set_all([3, 4, 5], :dropped)
  game.wait(60s)
  game.wait(each(200s, 1h))
  game.set_all([3], :here)
  game.set_all([3], :dropped)
  game.get_ready([0, 1])
  game.wait(100s)
  game.set_all([2], :dropped)
  game.wait(199s)
  expect game.phase is :paused(_)
  game.wait(1s)
  expect game.phase is :asking(_)
}

test "a player who quits can start the five time limits" {
  var game = lobby_of(5, [0])
  game.get_ready([0, 1, 2, 3, 4])
  game.set_all([3, 4], :dropped)
  game.wait(60s)
  game.wait(1h)
  game.set_all([2], :away)
  game.get_ready([0, 1])
  game.wait(299s)
  expect game.phase is :paused(_)
  game.wait(1s)
  expect game.phase is :asking(_)
}

// ## Before the start

type Move = ready | drop | quit | come_back
type LobbyStep = some_make(Move, [Bool; 7]) | wait

// Keeps its own record of who was connected during a countdown.
type Lobby { game: Quiz, connected: Set<Int>, counted: Set<Int> = Set(), gone: Set<Int> = Set() }

fn Lobby.has_started(self) -> Bool { @game.phase is not :lobby | :countdown }

fn Lobby.make(edit self, player: PlayerId, move: Move) {
  if @has_started() or @connected.has(player) == (move is :come_back) { return }
  match move {
    :ready => @game.mark_ready(player) catch :already_ready {}
    :drop => @game.roster.set_presence(player, :dropped)
    :quit => {
      @game.roster.set_presence(player, :away)
      @gone.add(player)
    }
    :come_back => {
      @game.roster.set_presence(player, :here)
      @connected.add(player)
      @gone.swap_remove(player)
    }
  }

  if move is :drop | :quit { @connected.swap_remove(player) }
  was_counting = @game.phase is :countdown
  @game.wait(0s)
  if was_counting or @game.phase is :countdown { @counted.add_all(@connected) }
}

test "however players come and go, the quiz never starts without most of those it counted on" (
  steps: [LobbyStep; 12],
) {
  var lobby = Lobby { game: lobby_of(7, [0]), connected: Set.of(List.filled_by(7, at => Int(at))) }
  for step in steps {
    match step {
      :some_make(move, movers) => for player, moves in movers {
        if moves { lobby.make(player, move) }
      }
      :wait => lobby.game.wait(60s)
    }

    if lobby.has_started() {
      missing = lobby.counted.difference(lobby.gone).difference(lobby.connected)
      expect (lobby.game.phase is :paused(_)) == (missing.size >= lobby.connected.size)
      expect lobby.game.roster.cut_off().map(player => Int(player)) == missing.keys().sorted()
      return
    }
  }
}
