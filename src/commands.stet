// What each command does to the quiz, and what's said in reply. The room delivers that.
import ./protocol { Command }
import ./question
import ./quiz { Quiz }
import ./reports
import ./roster { PlayerId }
import ./wording

pub type Reply = to_sender(Text) | to_everyone(Text) | farewell

pub fn carry_out(edit game: Quiz, sender: PlayerId, command: Command, now: MonotonicTime) -> Reply {
  // **A command speaks only for its sender.** It leaves the history as it was, and what's being
  // asked or voted on, and everyone else's questions and seats.
  claim identical(game.history, old game.history)
  claim quiz.is_same_business(old game.phase, game.phase)
  claim every other: PlayerId {
    if other != sender {
      game.deck.unasked(other) == (old game).deck.unasked(other)
        and game.roster.players.get(other) == (old game).roster.players.get(other)
    }
  }

  // The sender's own questions gain just the one that they bring, or lose just the one they drop.
  spec held = (old game).deck.unasked(sender)
  claim game.deck.unasked(sender) == match command {
    :ask(written) if succeeds => held + [Frozen.of(written)]
    :drop(number) if succeeds => {
      at = (old game).deck.place_of(sender, number)
      held[..at] + held[at + 1..]
    }
    else => held
  }

  claim every player: PlayerId {
    game.deck.asked_count(player) == (old game).deck.asked_count(player)
  }

  // **What's dealt stays dealt.** No command adds a question to the lap, or takes one out of it.
  claim game.deck.lap == old game.deck.lap
  claim every player: PlayerId { game.deck.dealt(player) == (old game).deck.dealt(player) }

  // An answer or a ballot changes only when its own player gives it, and that isn't refused.
  claim every player: PlayerId {
    if succeeds and player == sender and command is :answer(choice) {
      game.open_answer_of(player) == choice
    } else {
      game.open_answer_of(player) == (old game).open_answer_of(player)
    }
  }

  claim every player: PlayerId {
    if succeeds and player == sender and command is :cast(ballot) {
      game.open_ballot_of(player) == ballot
    } else {
      game.open_ballot_of(player) == (old game).open_ballot_of(player)
    }
  }

  // Anyone but the author has their first answer or ballot taken, and never a second.
  claim if command is :answer(choice) {
    succeeds
      == (old game.phase is :asking(open)
        and sender != open.author
        and open.answer_of(sender) is none
        and choice < open.question.choices.size)
  }

  claim if command is :cast(_) {
    succeeds
      == (old game.phase is :voting(open)
        and sender != open.dispute.disputed.author
        and open.ballot_of(sender) is none)
  }

  // A deadline waits for urgent lines. That's every one that would be taken now, and refused after.
  claim is_urgent(old game, sender, command)
    == (succeeds and match command {
      :answer(_) | :cast(_) => true
      :dispute(_, _) => old game.phase is :last_call
      else => false
    })

  match command {
    :ask(written) => {
      room_left = game.write(sender, written)
      :to_sender("Got it. You can bring {room_left} more.")
    }
    :drop(number) => {
      game.withdraw(sender, number)
      :to_sender("Dropped. {wording.hand(game, sender)}")
    }
    :ready => mark_ready(edit game, sender)
    :answer(choice) => {
      game.answer(sender, choice)
      :to_sender("You answered {question.letter(choice)}.")
    }
    :dispute(number, reason) => {
      game.dispute(sender, number, reason)
      name = game.roster.name(sender)
      :to_everyone("{name} disputes Q{number}. We vote before the next question.")
    }
    :cast(ballot) => {
      game.cast(sender, ballot)
      :to_sender("You voted to {ballot.name}.")
    }
    :quit => :farewell
    :mine => :to_sender(wording.hand(game, sender))
    :look => :to_sender(wording.look(game, now))
    :who => :to_sender(wording.who(game))
    :show(number) => :to_sender(wording.result_at(game, game.position_of(number)))
    :scores => :to_sender(wording.standings(game))
    :alike => :to_sender(reports.look_alikes(game.roster, game.history))
    :tree => :to_sender(reports.knowledge_tree(game.roster, game.history))
    :help => :to_sender(wording.help)
  }
}

// Whether a deadline has to wait for this command. hearing.stet says how it does.
pub fn is_urgent(game: Quiz, sender: PlayerId, command: Command) -> Bool {
  match (command, game.phase) {
    (:answer(choice), :asking(open)) => game.awaits(sender) and choice < open.question.choices.size
    (:cast(_), :voting(_)) => game.awaits(sender)
    (:dispute(number, _), :last_call) => game.can_dispute(number)
    else => false
  }
}

fn mark_ready(edit game: Quiz, sender: PlayerId) -> Reply {
  game.mark_ready(sender)
  count = "{game.roster.ready_count()} of {game.roster.connected_count()}"

  // In an interval, a line for each player would scroll away the result that others are reading.
  if game.phase is :interval { return :to_sender("You're ready ({count}).") }
  :to_everyone("{game.roster.name(sender)} is ready ({count}).")
}
