import random
import ./samples { generated_history, generated_laps, history_in_laps, history_of, Row }

expect History().setting_points(0) == []
expect History().alike_pairs(3).size == 3

test "an even split pays most, and a question that everyone or nobody knows pays nothing" {
  expect history_of(["A++--"]).setting_points(5)[0] == 400
  expect history_of(["A+---"]).setting_points(5)[0] == 300
  expect history_of([each("A++++", "A--xx")]).setting_points(5)[0] == 0
}

test "a split that's repeated, or turned around, pays nothing" {
  expect history_of(["A++--", each("A++--", "A--++")]).payout(1, 5)
    == Payout { pairs: [], points: 0 }
}

test "an author still looks like everyone after their own question" {
  expect history_of(["A+-"]).alike_pairs(3)
    == [Pair { first: 0, second: 1 }, Pair { first: 0, second: 2 }]
}

test "a struck question's pairs pass to the next that told them apart, or look alike again" {
  var played = history_of(["A++--", "+A+-+"])
  expect played.setting_points(5) == [400, 200, 0, 0, 0]
  expect played.right_answers(2) == 2 and played.chances(2) == 2

  played.strike(1)
  expect played.setting_points(5) == [0, 300, 0, 0, 0]
  expect played.right_answers(2) == 1 and played.chances(2) == 1
  expect played.look_alike(Pair { first: 2, second: 4 })
}

// Keeps score as someone with a pencil would, crossing pairs off as the quiz goes.
fn score_by_hand(rows: [Row]) -> (List<Int>, List<Int>) {
  var answering = List.filled(5, 0), setting = List.filled(5, 0), crossed_off = Set<(Int, Int)>()
  for row in rows {
    for knower, mark in row.marks {
      if knower == row.author or mark is not :right { continue }
      answering[knower] += 1
      for other, other_mark in row.marks {
        if other == row.author or other_mark is not :wrong { continue }
        if crossed_off.add((min(knower, other), max(knower, other))) { setting[row.author] += 100 }
      }
    }
  }

  (answering, setting)
}

test "after any strikes, the scores are those of a quiz without them" (rows: List<(Row, Bool)>) {
  var played = generated_history(rows.map(((row, _)) => row)), kept = List<Row>()
  for at, (row, is_struck) in rows {
    if is_struck { played.strike(at + 1) } else { kept.push(row) }
  }

  answering = List.filled_by(5, player => Int(played.right_answers(player)))
  expect (answering, played.setting_points(5)) == score_by_hand(kept)
}

// ## Laps

test "a pair's point is shared within the first lap that tells it apart" {
  played = history_in_laps([each("A--++ +A-++", "+A-++ A--++"), "A+-+-"])
  expect played.setting_points(5) == [500, 200, 0, 0, 0]
  expect played.payout(2, 5)
    == Payout { pairs: [Pair { first: 1, second: 2 }, Pair { first: 3, second: 4 }], points: 200 }
}

test "a strike hands shares to the rest of the lap, or else frees the pairs for later laps" {
  var played = history_in_laps(["A--++ +A-++", "A+-+-"])
  played.strike(1)
  expect played.setting_points(5) == [300, 300, 0, 0, 0]
}

test "an author's score isn't the sum of their questions' rounded figures" {
  played = history_in_laps(["A-+ ".repeat(8)])
  expect played.payout(each(0..8), 3).points == 13 and played.setting_points(3) == [100, 0, 0]
}

test "the order of a lap's questions changes nobody's score" (laps: List<List<Row>>, seed: Int) {
  var shuffled = copy laps, rng = random.new(seed)
  for edit rows in shuffled { rng.shuffle(edit rows) }
  expect generated_laps(shuffled).setting_points(5) == generated_laps(laps).setting_points(5)
}

test "after any strikes, the scores are those of laps without them" (
  laps: List<List<(Row, Bool)>>,
) {
  var played = generated_laps(laps.map(rows => rows.map(((row, _)) => row)))
  for at, (_, is_struck) in laps.flat_map(rows => copy rows) {
    if is_struck { played.strike(at + 1) }
  }

  kept = laps.map(rows => rows.filter(((_, is_struck)) => not is_struck).map(((row, _)) => row))
  expect played.setting_points(5) == generated_laps(kept).setting_points(5)
}
