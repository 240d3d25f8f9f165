import ./pencil { Asked, Sheet, unpadded }
import ./samples { generated_history, generated_laps, history_in_laps, history_of, Row }

fn club(size: Size = 5) -> Roster {
  var players = Roster()
  for name in ["ann", "bo", "cy", "di", "ed", "flo", "gus"][..size] { _ = players.add(name) }
  players
}

fn evening() -> History { history_of(["A++--", "+A+-+", "+-A--"]) }

test "a payout names its pairs, up to a point" {
  expect payout(club(), evening(), 1, :off) == "bo earns 2 points for telling apart ann/di, di/ed."
  expect payout(club(), history_of(["A++++"]), 0, :off).starts_with("ann earns nothing")
  large = payout(club(7), history_of(["A+++---"]), 0, :off)
  expect large.starts_with("ann earns 9 points") and large.ends_with("cy/gus, and 1 more.")
}

test "equal scores share a place" {
  expect standings(club(), evening(), :off) == """
    Answering:
      1.  ann  2  of 2
      1.  cy   2  of 2
      3.  bo   1  of 2
      3.  ed   1  of 3
      5.  di   0  of 3
    Setting:
      1.  ann  4
      2.  bo   2
      2.  cy   2
      4.  di   0
      4.  ed   0
    """
}

test "the prize can be won, shared or unclaimed" {
  expect prize(club(), evening()) == "The Setter's Prize goes to ann!"
  expect prize(club(3), history_of(["A+-", "+A-"])) == "The Setter's Prize is shared by ann, bo!"
  expect prize(club(), History()).ends_with("unclaimed.")
}

test "only a result from the lap that's being played says so far" {
  past = history_in_laps(["A+-..", "A+.-. +A.-."])
  expect payout(club(), past, 0, :during(2)) == "ann earns 1.00 points for telling apart bo/cy."
  expect payout(club(), past, 1, :during(2))
    == "ann earns 1.00 points so far for telling apart bo/di."
  expect payout(club(), history_in_laps(["A+-", "A+-"]), 1, :during(2))
    == "ann earns nothing: no pair was told apart for the first time."
}

test "a share that rounds to nothing still names its pair" {
  expect payout(club(), history_in_laps(["A+- ".repeat(201)]), 0, :between)
    == "ann earns 0.00 points for telling apart bo/cy."
}

test "places and the prize go by the rounded scores" {
  // ann has 101/201 of a point, and bo 100/201.
  past = history_in_laps(["A.+- ".repeat(101) + ".A+- ".repeat(100)])
  expect standings(club(4), past, :between)
    .ends_with("Setting:\n  1.  ann  0.50\n  1.  bo   0.50\n  3.  cy   0.00\n  3.  di   0.00")
  expect prize(club(4), past) == "The Setter's Prize is shared by ann, bo!"
}

test "an author can look like two players who differ" {
  expect look_alikes(club(3), history_of(["A+-"])) == """
    2 pairs still look alike.
      ann looks like bo, cy
      bo looks like ann
      cy looks like ann
    """
  expect look_alikes(club(3), history_of(["A+-", "+A-", "+-A"]))
    == "Every pair has been told apart."
}

test "the tree shows who went each way" {
  expect knowledge_tree(club(), evening()) == """
    Tree of shared knowledge:
      Q1: Question 1?
      |-- right: (ann), bo, cy
      |   Q3: Question 3?
      |   |-- right: ann, (cy)
      |   `-- wrong: bo
      `-- wrong: di, ed
          Q2: Question 2?
          |-- right: ed
          `-- wrong: di
      A (name) sat that question out, and follows the player most like them.
    """
}

// The same questions and answers, written down for the pencil. With laps, the last is still open.
fn sheet_of(laps: [List<Row>], has_laps: Bool) -> Sheet {
  var sheet = Sheet { names: club().players.map(player => player.name), has_laps }
  if has_laps { sheet.open_lap = laps.size }
  for at, rows in laps {
    for row in rows {
      number = sheet.questions.size + 1
      var asked = Asked { number, author: row.author, text: "Question {number}?", right_choice: 0 }
      if has_laps { asked.lap = at + 1 }
      for player, mark in row.marks {
        if player != row.author and mark is not :silent {
          asked.picks[player] = Int(mark is :wrong)
        }
      }

      sheet.questions.push(asked)
    }
  }

  sheet
}

test "with laps or without, every report is the one that a pencil gives" (laps: List<List<Row>>) {
  rows = laps.flat_map(lap => copy lap)
  for (past, mode) in [
    (generated_history(rows), Laps.off),
    (generated_laps(laps), Laps.during(laps.size)),
  ] {
    sheet = sheet_of(laps, has_laps: mode is not :off)
    expect unpadded(standings(club(), past, mode)) == sheet.standings()
    expect prize(club(), past) == sheet.prize()
    expect look_alikes(club(), past) == sheet.look_alikes()
    expect knowledge_tree(club(), past) == sheet.tree()
    for at in 0..rows.size { expect payout(club(), past, at, mode) == sheet.payout(at) }
  }
}
