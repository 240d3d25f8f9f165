// Proves that what players are told doesn't depend on one another's secrets. Each proof takes two
// quizzes that differ only in those (`Quiz.looks_like`), and compares what happens in them. Nothing
// calls this code.
import ./commands { Reply }
import ./deck
import ./protocol { Command }
import ./quiz { Event, Quiz }
import ./refusal { Refusal }
import ./roster { PlayerId }
import ./wording

// A refusal could give a secret away too, so those are compared as well.
type Outcome = replied(Reply) | refused(Refusal)

fn outcome_of(edit game: Quiz, sender: PlayerId, command: Command, now: MonotonicTime) -> Outcome {
  :replied(commands.carry_out(edit game, sender, command, now) catch why { return :refused(why) })
}

proof fn counts_are_public(game: Quiz, twin: Quiz) {
  require game.looks_like(twin)
  claim game.deck.size() == twin.deck.size()
  claim game.awaited() == twin.awaited()
  claim game.roster.everyone().map(player => game.deck.unasked(player).size)
    == twin.roster.everyone().map(player => twin.deck.unasked(player).size)

  deck.size_is_public(game.deck, twin.deck)
  prove every player: PlayerId {
    (game.open_answer_of(player) is none) == (twin.open_answer_of(player) is none)
  }

  prove every player in game.roster.in_room() { game.awaits(player) == twin.awaits(player) } by {
    prove (game.open_answer_of(player) is none) == (twin.open_answer_of(player) is none)
    prove (game.open_ballot_of(player) is none) == (twin.open_ballot_of(player) is none)
  }

  filter_same(game.roster.in_room(), player => game.awaits(player), player => twin.awaits(player))
}

proof fn who_is_public(game: Quiz, twin: Quiz) {
  require game.looks_like(twin)
  claim wording.who(game) == wording.who(twin)

  counts_are_public(game, twin)
}

// **Replies.** Whatever a player types, the reply depends on no secret but their own questions.
pub fn replies_keep_secrets(
  edit game: Quiz,
  edit twin: Quiz,
  sender: PlayerId,
  command: Command,
  now: MonotonicTime,
) -> Bool fails nothing {
  proved require game.looks_like(twin)
  proved require game.deck.unasked(sender) == twin.deck.unasked(sender)
  claim result

  proof counts_are_public(game, twin)
  proof who_is_public(game, twin)
  prove (game.open_answer_of(sender) is none) == (twin.open_answer_of(sender) is none)
  outcome_of(edit game, sender, command, now) == outcome_of(edit twin, sender, command, now)
}

// **Announcements,** and what a player is told on arriving, depend on no secret at all.
pub fn announcements_keep_secrets(
  game: Quiz,
  twin: Quiz,
  event: Event,
  name: Str,
  key: Str,
  now: MonotonicTime,
) -> Bool {
  proved require game.looks_like(twin)
  claim result

  proof counts_are_public(game, twin)
  wording.event(game, event, now) == wording.event(twin, event, now)
    and wording.situation(game, now) == wording.situation(twin, now)
    and wording.welcome(game, name, key) == wording.welcome(twin, name, key)
}
