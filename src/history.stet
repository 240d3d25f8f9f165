// The questions that stand, and the scores that follow from them. No score is stored: each is
// worked out from the history when it's wanted, so a struck question can leave nothing behind.
import ./roster { PlayerId }
import ./round { Pair, Round }

// The rounds that have closed and haven't been struck, in the order that they were asked.
pub data History { rounds: List<Frozen<Round>> = [] }

pub fn History.record(edit self, take played: Frozen<Round>) { @rounds.push(played) }

pub fn History.strike(edit self, number: Int) { @rounds.retain(played => played.number != number) }

// ## Answering

pub fn History.right_answers(self, player: PlayerId) -> Size {
  // **Answering.** A player has a point for each question where they chose what its author starred.
  claim result
    == @rounds.count(played => played.value.answer_of(player) == played.question.right_choice)

  // Nobody can score more than they had chances, as they could from their own questions.
  claim result <= @rounds.count(played => played.author != player)

  @rounds.count(played => played.value.is_right(player))
}

pub fn History.has_heard_from(self, player: PlayerId) -> Bool {
  @rounds.any(played => played.value.has_answered(player))
}

// How many questions were set by someone else.
pub fn History.chances(self, player: PlayerId) -> Size {
  @rounds.count(played => played.author != player)
}

// ## Setting

pub fn all_pairs(player_count: Size) -> List<Pair> {
  // Any two players make exactly one pair.
  claim every pair: Pair {
    result.count(each => each == pair) == Int(pair.first < pair.second < player_count)
  }

  var pairs = List<Pair>()
  for second in 0..player_count {
    for first in 0..second {
      invariant every pair: Pair {
        pairs.count(each => each == pair) == Int(
          pair.first < pair.second < second or (pair.first < first and pair.second == second)
        )
      }

      pairs.push(Pair { first, second })
    }
  }

  pairs
}

// SPEC.md's rule: the round tells the pair apart, and no earlier one did.
spec fn is_first_to_split(history: History, at: Int, pair: Pair) -> Bool {
  0 <= at < history.rounds.size
    and history.rounds[at].value.tells_apart(pair)
    and every earlier in 0..at { not history.rounds[earlier].value.tells_apart(pair) }
}

// The position of the one round that this pair pays, if there is one.
fn History.paid_round(self, pair: Pair) -> Size? {
  claim every at: Size { (result == at) == is_first_to_split(self, at, pair) }

  @rounds.find_where(played => played.value.tells_apart(pair))
}

pub fn History.look_alike(self, pair: Pair) -> Bool {
  claim result == every played in @rounds { not played.value.tells_apart(pair) }

  @paid_round(pair) is none
}

pub fn History.alike_pairs(self, player_count: Size) -> List<Pair> {
  all_pairs(player_count).filter(pair => @look_alike(pair))
}

// For each round, the pairs that it was the first to tell apart.
pub fn History.payouts(self, player_count: Size) -> List<List<Pair>> {
  claim result.size == @rounds.size
  claim every at, paid in result {
    paid == all_pairs(player_count).filter(pair => is_first_to_split(self, at, pair))
  }

  var payouts = List.filled(@rounds.size, List<Pair>())
  for pair in all_pairs(player_count) {
    if @paid_round(pair) is some(at) { payouts[at].push(pair) }
  }

  payouts
}

spec fn pays_author(history: History, pair: Pair, author: Int) -> Bool {
  any at, played in history.rounds {
    played.author == author and is_first_to_split(history, at, pair)
  }
}

// Each player's score for setting.
pub fn History.setting_points(self, player_count: Size) -> List<Int> {
  // **Scoring.** An author has a point for each pair that one of their questions told apart first.
  claim result.size == player_count
  claim every author, points in result {
    points == all_pairs(player_count).count(pair => pays_author(self, pair, author))
  }

  // **Each pair pays once.** There are just as many points as pairs that no longer look alike.
  claim result.sum() == all_pairs(player_count).count(pair => not @look_alike(pair))

  // Nobody scores for setting without a question that stands.
  claim every author, points in result {
    points == 0 or any played in @rounds { played.author == author }
  }

  var points = List.filled(player_count, 0)
  for pair in all_pairs(player_count) {
    if @paid_round(pair) is some(at) { points[@rounds[at].author] += 1 }
  }

  points
}

// ## Striking

// **Striking.** Whatever was asked before and after a question, striking it leaves the very history
// that there would have been without it, and so the same scores and the same tree.
pub fn striking_leaves_no_trace(
  before: History,
  struck: Frozen<Round>,
  later: [Frozen<Round>],
) -> Bool {
  require before.rounds.all(played => played.number != struck.number)
  require later.all(played => played.number != struck.number)
  claim result

  var asked = copy before, never_asked = copy before
  asked.record(struck)
  for played in later {
    asked.record(played)
    never_asked.record(played)
  }

  asked.strike(struck.number)
  asked == never_asked
}
