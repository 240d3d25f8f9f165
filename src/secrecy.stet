// Proves that what players are told doesn't depend on one another's secrets. Each proof takes two
// quizzes that differ only in those (`Quiz.looks_like`), and compares what happens in them. Nothing
// calls this code.
import ./commands { Reply }
import ./deck
import ./protocol { Command }
import ./quiz { Event, Quiz }
import ./recap
import ./refusal { Refusal }
import ./roster { PlayerId }
import ./wording

// A refusal could give a secret away too, so those are compared as well.
type Outcome = replied(Reply) | refused(Refusal)

fn outcome_of(edit game: Quiz, sender: PlayerId, command: Command, now: MonotonicTime) -> Outcome {
  :replied(commands.carry_out(edit game, sender, command, now) catch why { return :refused(why) })
}

proof fn counts_are_public(game: Quiz, twin: Quiz) {
  require game.looks_like(twin)
  claim game.deck.size() == twin.deck.size()
  claim game.deck.dealt_size() == twin.deck.dealt_size()
  claim game.awaited() == twin.awaited()
  claim game.roster.everyone().map(player => game.deck.unasked(player).size)
    == twin.roster.everyone().map(player => twin.deck.unasked(player).size)

  deck.outlines_are_public(game.deck, twin.deck)

  filter_same(game.roster.in_room(), player => game.awaits(player), player => twin.awaits(player))
}

proof fn who_is_public(game: Quiz, twin: Quiz) {
  require game.looks_like(twin)
  claim wording.who(game) == wording.who(twin)

  counts_are_public(game, twin)
}

proof fn deal_is_public(game: Quiz, twin: Quiz) {
  require game.looks_like(twin)
  claim game.roster.everyone().filter(player => game.has_turn_in_lap(player))
    == twin.roster.everyone().filter(player => twin.has_turn_in_lap(player))

  filter_same(
    game.roster.everyone(),
    player => game.has_turn_in_lap(player),
    player => twin.has_turn_in_lap(player),
  )
}

// **Replies.** Whatever a player types, the reply depends on no secret but their own questions.
pub fn replies_keep_secrets(
  edit game: Quiz,
  edit twin: Quiz,
  sender: PlayerId,
  command: Command,
  now: MonotonicTime,
) -> Bool fails nothing {
  proved require game.looks_like(twin)
  proved require game.deck.unasked(sender) == twin.deck.unasked(sender)
  claim result

  proof counts_are_public(game, twin)
  proof who_is_public(game, twin)
  prove (game.open_answer_of(sender) is none) == (twin.open_answer_of(sender) is none)
  outcome_of(edit game, sender, command, now) == outcome_of(edit twin, sender, command, now)
}

// **Announcements,** and what a player is told on arriving, depend on no secret at all.
pub fn announcements_keep_secrets(
  game: Quiz,
  twin: Quiz,
  event: Event,
  player: PlayerId,
  name: Str,
  key: Str,
  now: MonotonicTime,
) -> Bool {
  proved require game.looks_like(twin)
  claim result

  proof counts_are_public(game, twin)
  proof deal_is_public(game, twin)
  wording.event(game, event, now) == wording.event(twin, event, now)
    and wording.welcome(game, name, key) == wording.welcome(twin, name, key)
    and wording.look(game, now) == wording.look(twin, now)
    and wording.catch_up(game.roster, recap.of(game, player))
      == wording.catch_up(twin.roster, recap.of(twin, player))
}

// The same questions stand, and this player gave the same answers, whatever the others gave.
spec fn differ_in_others_answers(game: Quiz, twin: Quiz, player: PlayerId) -> Bool {
  identical(game.roster, twin.roster)
    and game.open_answer_of(player) == twin.open_answer_of(player)
    and game.history.rounds.size == twin.history.rounds.size
    and every at, played in game.history.rounds {
      other = twin.history.rounds[at]
      played.number == other.number
        and played.author == other.author
        and played.question == other.question
        and played.value.answer_of(player) == other.value.answer_of(player)
    }
}

// **Catching up** gives no other player's answer, even to a question that has closed.
pub fn catching_up_gives_no_other_answer(game: Quiz, twin: Quiz, player: PlayerId) -> Bool {
  proved require differ_in_others_answers(game, twin, player)
  claim result

  wording.catch_up(game.roster, recap.of(game, player))
    == wording.catch_up(twin.roster, recap.of(twin, player))
}

// ## Secrets stay where they are
// The proofs above would miss a secret that was copied into something public, to be shown later.

// The same command, but for the question, the ballot or which of the choices that it gives.
spec fn differ_in_secret(game: Quiz, one: Command, other: Command) -> Bool {
  match (one, other, game.phase) {
    (:ask(_), :ask(_), _) | (:cast(_), :cast(_), _) => true
    (:answer(first), :answer(second), :asking(open)) =>
      (first < open.question.choices.size) == (second < open.question.choices.size)
    else => one == other
  }
}

fn as_others_see_it(take outcome: Outcome) -> Outcome {
  if outcome is :replied(:to_sender(_)) { :replied(:to_sender("")) } else { outcome }
}

// **Commands.** The rest of the room can't tell, then or later, which secret a player gave.
pub fn commands_keep_secrets(
  edit game: Quiz,
  edit twin: Quiz,
  sender: PlayerId,
  command: Command,
  twin_command: Command,
  now: MonotonicTime,
) -> ProofOnly<Bool> fails nothing {
  proved require game.looks_like(twin) and differ_in_secret(game, command, twin_command)
  claim result

  prove (game.open_answer_of(sender) is none) == (twin.open_answer_of(sender) is none)
  prove (game.open_ballot_of(sender) is none) == (twin.open_ballot_of(sender) is none)
  seen = as_others_see_it(outcome_of(edit game, sender, command, now))
  twin_seen = as_others_see_it(outcome_of(edit twin, sender, twin_command, now))

  // Without these steps, the result takes a long search.
  prove seen == twin_seen
  prove game.deck.looks_like(twin.deck) by { cases command }
  proof_only(seen == twin_seen and game.looks_like(twin))
}

// **Waiting.** No secret decides when a question or a vote closes, and none is let out before, even
// if it's held.
pub fn waiting_keeps_secrets(
  edit game: Quiz,
  edit twin: Quiz,
  now: MonotonicTime,
  heard_until: MonotonicTime,
) -> ProofOnly<Bool> {
  proved require game.looks_like(twin) and game.phase is :asking(_) | :voting(_)
  claim result

  stays_open = game.advance(now, heard_until) is none
  twin_stays_open = twin.advance(now, heard_until) is none
  have_closed = game.phase is :interval and twin.phase is :interval
  proof_only(stays_open == twin_stays_open and (have_closed or game.looks_like(twin)))
}

spec fn drew_other_words(game: Quiz, twin: Quiz) -> Bool {
  (:asking(open), :asking(other)) = (game.phase, twin.phase) else return false
  open.author == other.author
    and (open.question.text != other.question.text
      or open.question.choices != other.question.choices)
}

// **Opening.** No secret decides what comes next, and opening a question lets out only its words.
pub fn opening_keeps_secrets(
  edit game: Quiz,
  edit twin: Quiz,
  now: MonotonicTime,
  heard_until: MonotonicTime,
) -> ProofOnly<Bool> {
  proved require game.looks_like(twin) and not (game.phase is :asking(_) | :voting(_))
  claim result

  proof deck.outlines_are_public(game.deck, twin.deck)
  proof deck.draws_are_public(game.deck, twin.deck)
  prove game.deck.size() == twin.deck.size()
  prove game.has_business() == twin.has_business()
  event = game.advance(now, heard_until)
  twin_event = twin.advance(now, heard_until)
  prove event == twin_event
  prove (game.phase is :lobby | :countdown) == (twin.phase is :lobby | :countdown)
  prove (game.phase is :asking(_)) == (twin.phase is :asking(_))

  // Without this step, the next takes a long search.
  prove every id, player in game.roster.players { player == twin.roster.players[id] }

  prove identical(game.roster, twin.roster)

  proof_only(event == twin_event and (game.looks_like(twin) or drew_other_words(game, twin)))
}

// **Closing** a question lets out only its own answers, and closing a vote only its count.
pub fn closing_keeps_secrets(
  edit game: Quiz,
  edit twin: Quiz,
  now: MonotonicTime,
  heard_until: MonotonicTime,
) -> ProofOnly<Bool> {
  proved require game.looks_like(twin)
  proved require match (game.phase, twin.phase) {
    (:asking(open), :asking(other)) => open == other
    (:voting(open), :voting(other)) =>
      open.tally(game.roster.in_room()) == other.tally(twin.roster.in_room())
    else => false
  }

  claim result

  event = game.advance(now, heard_until)
  twin_event = twin.advance(now, heard_until)
  proof_only(event == twin_event and game.looks_like(twin))
}
