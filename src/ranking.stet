// The order of both standings, and who wins the prize.
import ./history { History }
import ./roster { PlayerId }

pub data Placing { place: Int, player: PlayerId, score: Int }

// Everyone is listed once, highest score first. A place is one more than the number who did better,
// so equal scores share one.
pub spec fn is_ranked(placings: [Placing], player_count: Int) -> Bool {
  every player: PlayerId {
    placings.count(row => row.player == player) == Int(player < player_count)
  }
    and every at in 1..placings.size { placings[at - 1].score >= placings[at].score }
    and every row in placings {
      row.place == 1 + placings.count(other => other.score > row.score)
    }
}

fn rank(scores: [Int]) -> List<Placing> {
  claim is_ranked(result, scores.size)
  claim every row in result { row.player < scores.size and row.score == scores[row.player] }

  var placings = List<Placing>()
  for player, score in scores {
    invariant placings.map(row => row.score) == scores[..player]

    placings.push(Placing { place: 1 + scores.count(other => other > score), player, score })
  }

  prove every row in placings { row.place == 1 + scores.count(other => other > row.score) }
  prove every row in placings {
    row.place == 1 + placings.count(other => other.score > row.score)
  }

  placings.sorted_by(row => -row.score)
}

pub fn for_answering(past: History, player_count: Size) -> List<Placing> {
  claim is_ranked(result, player_count)
  claim every row in result { row.score == past.right_answers(row.player) }

  rank(List.filled_by(player_count, player => Int(past.right_answers(player))))
}

pub fn for_setting(past: History, player_count: Size) -> List<Placing> {
  claim is_ranked(result, player_count)
  claim every row in result { row.score == past.setting_points(player_count)[row.player] }

  rank(past.setting_points(player_count))
}

pub fn prize_winners(past: History, player_count: Size) -> List<PlayerId> {
  // **The prize** goes to each author who has scored, and whom nobody has beaten.
  claim every player, points in past.setting_points(player_count) {
    result.has(player)
      == (points > 0 and every other in past.setting_points(player_count) { other <= points })
  }

  points = past.setting_points(player_count)
  players = List.filled_by(player_count, player => PlayerId(player))
  players.filter(player => points[player] > 0 and points.max() == points[player])
}
