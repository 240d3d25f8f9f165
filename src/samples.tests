// Helpers that several modules' tests share.
import ./question
import ./roster { PlayerId }
import ./round { Round }

// `marks` has a character for each player: A for the author, + for a right answer, - or x for one
// of two wrong answers, and . for none.
pub fn round_of(number: Int, marks: Str) -> Round {
  author: PlayerId = marks.find('A') else panic("a round needs an author")
  var played = Round(number, author, question.parse("Question {number}? | *yes | no | maybe"))
  for player, mark in marks.bytes {
    if "+-x".find(mark) is some(choice) { played.answer(player, choice) }
  }

  played
}
