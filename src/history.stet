// The questions that stand, and the scores that follow from them. No score is stored: each is
// worked out from the history when it's wanted, so a struck question can leave nothing behind.
part history_lemmas, history_theorems

import ./roster { PlayerId }
import ./round { Pair, Round }
import ./shares { Hundredths, nearest, parts_in_a_point, Shares }

// The rounds that have closed and haven't been struck, in the order that they were asked.
pub type History { pub readonly rounds: List<Frozen<Round>> = [] }
  claim every later in 0..@rounds.size {
    every earlier in 0..later { @rounds[earlier].lap <= @rounds[later].lap }
  }

pub fn History.new() -> History { History {} }

pub fn History.record(edit self, take played: Frozen<Round>) {
  proved require every earlier in @rounds { earlier.lap <= played.lap }

  @rounds.push(played)
}

pub fn History.strike(edit self, number: Int) { @rounds.retain(played => played.number != number) }

// ## Answering

pub fn History.right_answers(self, player: PlayerId) -> Size {
  // **Answering.** A player has a point for each question where they chose what its author starred.
  claim result
    == @rounds.count(played => played.value.answer_of(player) == played.question.right_choice)

  // Nobody can score more than they had chances, as they could from their own questions.
  claim result <= @rounds.count(played => played.author != player)

  @rounds.count(played => played.value.is_right(player))
}

pub fn History.has_heard_from(self, player: PlayerId) -> Bool {
  @rounds.any(played => played.value.has_answered(player))
}

// How many questions were set by someone else.
pub fn History.chances(self, player: PlayerId) -> Size {
  @rounds.count(played => played.author != player)
}

// ## Setting

pub fn all_pairs(player_count: Size) -> List<Pair> {
  // Any two players make exactly one pair.
  claim every pair: Pair {
    result.count(each => each == pair) == Int(pair.first < pair.second < player_count)
  }

  var pairs = List<Pair>()
  for second in 0..player_count {
    for first in 0..second {
      invariant every pair: Pair {
        pairs.count(each => each == pair) == Int(
          pair.first < pair.second < second or (pair.first < first and pair.second == second)
        )
      }

      pairs.push(Pair { first, second })
    }
  }

  pairs
}

// SPEC.md's rule: the round tells the pair apart, and no earlier one did.
spec fn is_first_to_split(history: History, at: Int, pair: Pair) -> Bool {
  0 <= at < history.rounds.size
    and history.rounds[at].value.tells_apart(pair)
    and every earlier in 0..at { not history.rounds[earlier].value.tells_apart(pair) }
}

fn History.first_to_split(self, pair: Pair) -> Size? {
  claim every at: Size { (result == at) == is_first_to_split(self, at, pair) }

  @rounds.find_where(played => played.value.tells_apart(pair))
}

pub fn History.look_alike(self, pair: Pair) -> Bool {
  claim result == every played in @rounds { not played.value.tells_apart(pair) }

  @first_to_split(pair) is none
}

pub fn History.alike_pairs(self, player_count: Size) -> List<Pair> {
  all_pairs(player_count).filter(pair => @look_alike(pair))
}

// The rule for laps: the round tells the pair apart, and no round of an earlier lap did.
spec fn has_share(history: History, played: Round, pair: Pair) -> Bool {
  played.tells_apart(pair) and every other in history.rounds {
    other.lap >= played.lap or not other.value.tells_apart(pair)
  }
}

// Claims count exact scores in parts, of which a point has this many.
spec fn point(history: History) -> Int { parts_in_a_point(history.rounds.size) }

// What the round gets of the pair's point, which is split equally.
spec fn share(history: History, played: Round, pair: Pair) -> Int {
  if has_share(history, played, pair) { one_share(history, pair) } else { 0 }
}

spec fn one_share(history: History, pair: Pair) -> Int {
  ways = history.rounds.count(played => has_share(history, played.value, pair))
  if ways > 0 { point(history) / ways } else { 0 }
}

spec fn authors_share(history: History, pair: Pair, author: Int) -> Int {
  history.rounds.sum(played => if played.author == author {
    share(history, played.value, pair)
  } else {
    0
  })
}

// The author of each round that has a share of this pair's point.
fn History.sharers(self, pair: Pair) -> List<PlayerId> {
  claim result
    == @rounds.filter(played => has_share(self, played.value, pair)).map(played => played.author)

  first = @first_to_split(pair) else return []
  var authors = List<PlayerId>()
  for at in first..@rounds.size {
    invariant authors == @rounds[..at]
      .filter(played => has_share(self, played.value, pair))
      .map(played => played.author)

    played = @rounds[at]
    if played.lap > @rounds[first].lap {
      prove @rounds[at..].filter(later => has_share(self, later.value, pair)) == []
      break
    }

    if played.value.tells_apart(pair) { authors.push(played.author) }
  }

  authors
}

// The pairs that a round has a share in, and what those come to.
pub data Payout { pairs: List<Pair>, points: Hundredths }

pub fn History.payout(self, at: Size, player_count: Size) -> Payout {
  require at < @rounds.size

  // **A question** earns the exact sum of its shares, rounded once.
  spec asked = @rounds[at].value
  claim result.pairs == all_pairs(player_count).filter(pair => has_share(self, asked, pair))
  claim result.points
    == nearest(all_pairs(player_count).sum(pair => share(self, asked, pair)), point(self))

  played = @rounds[at].value
  pairs = all_pairs(player_count).filter(pair => {
    played.tells_apart(pair)
      and @first_to_split(pair) is some(first)
      and @rounds[first].lap == played.lap
  })

  var earned = Shares(@rounds.size)
  prove pairs == all_pairs(player_count).filter(pair => has_share(self, asked, pair))
  for done, pair in pairs {
    invariant earned.most_ways() == @rounds.size
    invariant earned.parts() == pairs[..done].sum(each => one_share(self, each))

    earned.add(@sharers(pair).size)
  }

  proof filter_sum(
    all_pairs(player_count),
    pair => has_share(self, asked, pair),
    pair => one_share(self, pair),
  )
  Payout { pairs, points: earned.rounded() }
}

// Each player's exact score for setting.
fn History.setting_shares(self, player_count: Size) -> List<Shares> {
  claim result.size == player_count
  claim every author, earned in result {
    earned.most_ways() == @rounds.size
      and earned.parts() == all_pairs(player_count).sum(pair => authors_share(self, pair, author))
  }

  // **Each pair pays once.** The exact scores come to a point for each pair that's been told apart.
  claim result.sum(earned => earned.parts())
    == point(self) * all_pairs(player_count).count(pair => not @look_alike(pair))

  var earned = List.filled(player_count, Shares(@rounds.size))
  pairs = all_pairs(player_count)
  for done, pair in pairs {
    invariant earned.size == player_count
    invariant every author, total in earned {
      total.most_ways() == @rounds.size
        and total.parts() == pairs[..done].sum(each => authors_share(self, each, author))
    }

    invariant earned.sum(total => total.parts())
      == point(self) * pairs[..done].count(each => not @look_alike(each))

    authors = @sharers(pair)
    proof sharers_split_a_point(self, pair, authors)
    spec before = earned
    for paid, author in authors {
      invariant earned.size == player_count
      invariant every each, total in earned {
        total.most_ways() == @rounds.size
          and total.parts()
            == before[each].parts()
              + authors[..paid].count(one => one == each) * one_share(self, pair)
      }

      invariant earned.sum(total => total.parts())
        == before.sum(total => total.parts()) + paid * one_share(self, pair)

      earned[author].add(authors.size)
    }
  }

  earned
}

// That's how it is in a quiz without laps.
pub spec fn History.has_no_shared_lap(self) -> Bool {
  every later in 0..@rounds.size {
    every earlier in 0..later { @rounds[earlier].lap != @rounds[later].lap }
  }
}

spec fn pays_author(history: History, pair: Pair, author: Int) -> Bool {
  any at, played in history.rounds {
    played.author == author and is_first_to_split(history, at, pair)
  }
}

// Each player's score for setting.
pub fn History.setting_points(self, player_count: Size) -> List<Hundredths> {
  // **Scoring.** An author earns the exact sum of their questions' shares, rounded once.
  claim result.size == player_count
  claim every author, points in result {
    points == nearest(
      all_pairs(player_count).sum(pair => authors_share(self, pair, author)),
      point(self),
    )
  }

  // Without laps, that's a point for each pair that one of their questions told apart first.
  claim if @has_no_shared_lap() {
    every author, points in result {
      points == 100 * all_pairs(player_count).count(pair => pays_author(self, pair, author))
    }
  }

  // Nobody scores for setting without a question that stands.
  claim every author, points in result {
    points == 0 or any played in @rounds { played.author == author }
  }

  points = @setting_shares(player_count).map(earned => earned.rounded())
  prove every author in 0..player_count {
    if @has_no_shared_lap() {
      points[author] == 100 * all_pairs(player_count).count(pair => pays_author(self, pair, author))
    }
  } by {
    whole_points_without_laps(self, all_pairs(player_count), author)
  }

  prove every author in 0..player_count {
    points[author] == 0 or any played in @rounds { played.author == author }
  } by {
    nothing_without_a_question(self, all_pairs(player_count), author)
  }

  points
}
