// What a player who comes back, or comes late, may have missed.
import ./question { Choice }
import ./quiz { Quiz }
import ./roster { PlayerId }
import ./round { Round }

const max_listed = 10

// All that the player is told of one question. It has no place for anyone else's answer.
pub data Entry {
  number: Int,
  author: PlayerId,
  text: Text,
  right_choice: Choice,
  right_words: Text,
  own_answer: Choice?,
}

pub data Recap { left_out: Size, entries: List<Entry> }

pub fn of(game: Quiz, player: PlayerId) -> Recap {
  missed = game.history.rounds[first_missed(game, player)..]
  listed = missed.last_items(max_listed)
  Recap {
    left_out: missed.size - listed.size,
    entries: listed.map(played => entry(played.value, player)),
  }
}

// Where the list starts, as a position in the history. An open or held question isn't there yet,
// and mustn't be listed, since its right choice is still a secret.
fn first_missed(game: Quiz, player: PlayerId) -> Size {
  if game.phase is :asking(open) and open.has_answered(player) { return game.history.rounds.size }
  game.history.rounds.find_last_where(played => played.value.has_answered(player)) else 0
}

fn entry(closed: Round, player: PlayerId) -> Entry {
  Entry {
    number: closed.number,
    author: closed.author,
    text: closed.question.text,
    right_choice: closed.question.right_choice,
    right_words: closed.question.choices[closed.question.right_choice],
    own_answer: closed.answer_of(player),
  }
}
