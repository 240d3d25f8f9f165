// Helpers that several modules' tests share.
import ./history { History }
import ./question
import ./roster { PlayerId }
import ./round { Round }

// `marks` has a character for each player: A for the author, + for a right answer, - or x for one
// of two wrong answers, and . for none.
pub fn round_of(number: Int, marks: Str, lap: Int = 1) -> Round {
  author: PlayerId = marks.find('A') else panic("a round needs an author")
  var played = Round(number, lap, author, question.parse("Question {number}? | *yes | no | maybe"))
  for player, mark in marks.bytes {
    if "+-x".find(mark) is some(choice) { played.answer(player, choice) }
  }

  played
}

pub fn history_of(rows: [Str]) -> History { history_in_laps(rows.map(marks => copy marks)) }

// Each text is a lap, with a word of marks for each of its rounds.
pub fn history_in_laps(laps: [Text]) -> History {
  var played = History()
  for at, lap in laps {
    for marks in lap.words() {
      played.record(Frozen.of(round_of(played.rounds.size + 1, marks, at + 1)))
    }
  }

  played
}

// A generated round for five players.
pub type Mark = right | wrong | silent
pub type OneOfFive = Int where 0 <= it < 5
pub data Row { author: OneOfFive, marks: [Mark; 5] }

fn Row.word(self) -> Text {
  var marks = ""
  for player, mark in @marks {
    marks.push(if player == @author { 'A' } else { "+-."[Int(mark)] })
  }

  marks
}

pub fn generated_history(rows: [Row]) -> History { history_in_laps(rows.map(row => row.word())) }

pub fn generated_laps(laps: [List<Row>]) -> History {
  history_in_laps(laps.map(rows => rows.map(row => row.word()).join(" ")))
}
