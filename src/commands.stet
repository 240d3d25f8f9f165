// What each command does to the quiz, and what's said in reply. The room delivers that.
import ./protocol { Command }
import ./question
import ./quiz { Quiz }
import ./reports
import ./roster { PlayerId }
import ./wording

pub type Reply = to_sender(Text) | to_everyone(Text) | farewell

pub fn carry_out(edit game: Quiz, sender: PlayerId, command: Command, now: MonotonicTime) -> Reply {
  match command {
    :ask(written) => {
      room_left = game.write(sender, written)
      :to_sender("Got it. You can bring {room_left} more.")
    }
    :drop(position) => {
      game.withdraw(sender, position)
      :to_sender("Dropped. {wording.hand(game, sender)}")
    }
    :ready => mark_ready(edit game, sender)
    :answer(choice) => {
      game.answer(sender, choice)
      :to_sender("You answered {question.letter(choice)}.")
    }
    :dispute(number, reason) => {
      game.dispute(sender, number, reason)
      name = game.roster.name(sender)
      :to_everyone("{name} disputes Q{number}. We vote before the next question.")
    }
    :cast(ballot) => {
      game.cast(sender, ballot)
      :to_sender("You voted to {ballot.name}.")
    }
    :quit => :farewell
    :mine => :to_sender(wording.hand(game, sender))
    :look => :to_sender(wording.situation(game, now))
    :who => :to_sender(wording.who(game))
    :show(number) => :to_sender(wording.result_at(game, game.position_of(number)))
    :scores => :to_sender(reports.standings(game.roster, game.history))
    :alike => :to_sender(reports.look_alikes(game.roster, game.history))
    :tree => :to_sender(reports.knowledge_tree(game.roster, game.history))
    :help => :to_sender(wording.help)
  }
}

fn mark_ready(edit game: Quiz, sender: PlayerId) -> Reply {
  game.mark_ready(sender)
  count = "{game.roster.ready_count()} of {game.roster.connected_count()}"

  // In an interval, a line for each player would scroll away the result that others are reading.
  if game.phase is :interval { return :to_sender("You're ready ({count}).") }
  :to_everyone("{game.roster.name(sender)} is ready ({count}).")
}
