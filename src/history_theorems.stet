// What's proved about scoring as a whole, beyond any one of history.stet's functions. Nothing calls
// this code.
part of history

// **One point for a pair.** Its exact shares add up to just that, or to nothing if it looks alike.
pub proof fn shares_make_one_point(history: History, pair: Pair) {
  claim history.rounds.sum(played => share(history, played.value, pair))
    == if history.look_alike(pair) { 0 } else { point(history) }

  equal_shares_fill_a_point(history, pair)
  counted_sum(
    history.rounds,
    played => has_share(history, played.value, pair),
    one_share(history, pair),
    played => share(history, played.value, pair),
  )
}

// They have the same questions, with the same answers and in the same laps, but in any order.
spec fn is_reordered(one: History, other: History) -> Bool {
  is_permutation(
    one.rounds.map(played => played.value.unnumbered()),
    other.rounds.map(played => played.value.unnumbered()),
  )
}

// **Order.** The order of questions within a lap changes nobody's score.
pub fn order_changes_no_score(
  one: History,
  other: History,
  player_count: Size,
  player: PlayerId,
) -> Bool {
  proved require is_reordered(one, other) and player < player_count
  claim result

  proof reordered_count(one, other, played => played.is_right(player))
  proof reordered_total(one, other, all_pairs(player_count), player)
  one.right_answers(player) == other.right_answers(player)
    and one.setting_points(player_count)[player] == other.setting_points(player_count)[player]
}

// **Striking.** Whatever was asked before and after a question, striking it leaves the very history
// that there would have been without it, and so the same scores and the same tree.
pub fn striking_leaves_no_trace(
  before: History,
  struck: Frozen<Round>,
  later: [Frozen<Round>],
) -> Bool {
  require before.rounds.all(played => played.number != struck.number)
  require later.all(played => played.number != struck.number)
  proved require every played in before.rounds { played.lap <= struck.lap }
  proved require every at, played in later {
    struck.lap <= played.lap and every earlier in later[..at] { earlier.lap <= played.lap }
  }

  claim result

  var asked = copy before, never_asked = copy before
  asked.record(struck)
  for played in later {
    asked.record(played)
    never_asked.record(played)
  }

  asked.strike(struck.number)
  asked == never_asked
}
