// Helpers that several modules' tests share.
import ./history { History }
import ./question
import ./roster { PlayerId }
import ./round { Round }

// `marks` has a character for each player: A for the author, + for a right answer, - or x for one
// of two wrong answers, and . for none.
pub fn round_of(number: Int, marks: Str) -> Round {
  author: PlayerId = marks.find('A') else panic("a round needs an author")
  var played = Round(number, author, question.parse("Question {number}? | *yes | no | maybe"))
  for player, mark in marks.bytes {
    if "+-x".find(mark) is some(choice) { played.answer(player, choice) }
  }

  played
}

pub fn history_of(rows: [Str]) -> History {
  var played = History {}
  for at, marks in rows { played.record(Frozen.of(round_of(at + 1, marks))) }
  played
}

// A generated round for five players.
pub type Mark = right | wrong | silent
pub type OneOfFive = Int where 0 <= it < 5
pub data Row { author: OneOfFive, marks: [Mark; 5] }

pub fn generated_history(rows: [Row]) -> History {
  var played = History {}
  for at, row in rows {
    var marks = ""
    for player, mark in row.marks {
      marks.push(if player == row.author { 'A' } else { "+-."[Int(mark)] })
    }

    played.record(Frozen.of(round_of(at + 1, marks)))
  }

  played
}
