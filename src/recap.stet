// What a player who comes back, or comes late, may have missed.
import ./question { Choice }
import ./quiz { Quiz }
import ./roster { PlayerId }
import ./round { Round }

const max_listed = 10

// All that the player is told of one question. It has no place for anyone else's answer.
pub data Entry {
  number: Int,
  author: PlayerId,
  text: Text,
  right_choice: Choice,
  right_words: Text,
  own_answer: Choice?,
}

pub data Recap { left_out: Size, entries: List<Entry> }

// The player has answered nothing since the round at this position in the history.
spec fn may_have_missed(game: Quiz, player: PlayerId, at: Int) -> Bool {
  game.open_answer_of(player) is none and every later in at + 1..game.history.rounds.size {
    game.history.rounds[later].value.answer_of(player) is none
  }
}

spec fn describes(line: Entry, closed: Round, player: PlayerId) -> Bool {
  line.number == closed.number
    and line.author == closed.author
    and line.text == closed.question.text
    and line.right_choice == closed.question.right_choice
    and line.right_words == closed.question.choices[closed.question.right_choice]
    and line.own_answer == closed.answer_of(player)
}

pub fn of(game: Quiz, player: PlayerId) -> Recap {
  // **What's covered** is just the standing questions from the player's last answer on.
  spec standing = game.history.rounds
  spec covered = result.left_out + result.entries.size
  claim covered <= standing.size
  claim every at in 0..standing.size {
    (at >= standing.size - covered) == may_have_missed(game, player, at)
  }

  // **What's listed** is the latest ten of those, in order, with the starred choice and the
  // player's own answer.
  claim result.entries.size == min(covered, 10)
  claim every at, line in result.entries {
    describes(line, standing[standing.size - result.entries.size + at].value, player)
  }

  // Nobody is given the answer to a question that can still be answered.
  claim if game.phase is :asking(open) | :paused(:no_answers(open)) {
    every line in result.entries { line.number != open.number }
  }

  missed = game.history.rounds[first_missed(game, player)..]
  listed = missed.last_items(max_listed)
  Recap {
    left_out: missed.size - listed.size,
    entries: listed.map(played => entry(played.value, player)),
  }
}

// Where the list starts, as a position in the history. An open or held question isn't there yet,
// and mustn't be listed, since its right choice is still a secret.
fn first_missed(game: Quiz, player: PlayerId) -> Size {
  if game.phase is :asking(open) and open.has_answered(player) { return game.history.rounds.size }
  game.history.rounds.find_last_where(played => played.value.has_answered(player)) else 0
}

fn entry(closed: Round, player: PlayerId) -> Entry {
  Entry {
    number: closed.number,
    author: closed.author,
    text: closed.question.text,
    right_choice: closed.question.right_choice,
    right_words: closed.question.choices[closed.question.right_choice],
    own_answer: closed.answer_of(player),
  }
}
