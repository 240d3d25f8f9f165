// One question as it was put to the room, with the answers that it got.
import ./question { Choice, Question }
import ./refusal { Refusal }
import ./roster { PlayerId }

pub type Round {
  pub readonly number: Int,  // as players see it, from 1
  pub readonly lap: Int,     // Without laps, each question is a lap of its own.
  pub readonly author: PlayerId,
  pub readonly question: Question,
  answers: List<Choice?> = [],  // by player, as far as the last who answered
}
  // **Authors sit out.** A question never has an answer from its author.
  claim @author >= @answers.size or @answers[@author] is none

pub data Pair { first: PlayerId, second: PlayerId }

pub fn Round.new(number: Int, lap: Int, author: PlayerId, take question: Question) -> Round {
  Round { number, lap, author, question }
}

// All that's left of a round if its place in the order is forgotten.
pub spec fn Round.unnumbered(self) -> Round { Round { ..self, number: 0 } }

pub fn Round.answer_of(self, player: PlayerId) -> Choice? {
  if player < @answers.size { @answers[player] } else { none }
}

pub fn Round.has_answered(self, player: PlayerId) -> Bool { @answer_of(player) is not none }

pub fn Round.has_answers(self) -> Bool {
  claim result == any player: PlayerId { @answer_of(player) is not none }

  @answers.any(answer => answer is not none)
}

pub fn Round.answer(edit self, player: PlayerId, choice: Choice) {
  // **One answer each.** Anyone but the author can answer once, which changes nobody else's answer.
  claim succeeds
    == (player != @author
      and not (old self).has_answered(player)
      and choice < @question.choices.size)
  claim every other: PlayerId {
    if succeeds and other == player {
      @answer_of(other) == choice
    } else {
      @answer_of(other) == (old self).answer_of(other)
    }
  }

  if player == @author { fail Refusal.own_question }
  if @has_answered(player) { fail Refusal.already_answered }
  if choice >= @question.choices.size { fail Refusal.no_such_choice }
  @answers.grow_to(player + 1, none)
  @answers[player] = choice
}

pub fn Round.is_right(self, player: PlayerId) -> Bool {
  claim result == (@answer_of(player) is some(choice) and choice == @question.right_choice)

  @answer_of(player) == @question.right_choice
}

// A player who gave no answer is neither right nor wrong.
pub fn Round.is_wrong(self, player: PlayerId) -> Bool {
  claim result == (@answer_of(player) is some(choice) and choice != @question.right_choice)

  @has_answered(player) and not @is_right(player)
}

pub fn Round.tells_apart(self, pair: Pair) -> Bool {
  // Both answered, and exactly one chose what the author marked as right.
  claim result
    == (@answer_of(pair.first) is some(first)
      and @answer_of(pair.second) is some(second)
      and (first == @question.right_choice) != (second == @question.right_choice))

  // **Authors count in no pair** for their own question.
  claim if result { pair.first != @author and pair.second != @author }

  (@is_right(pair.first) and @is_wrong(pair.second))
    or (@is_wrong(pair.first) and @is_right(pair.second))
}
