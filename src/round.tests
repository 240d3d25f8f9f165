import ./samples { round_of }

const pair = Pair { first: 0, second: 1 }

test "one right and one wrong are told apart" {
  expect round_of(1, each("+-A", "x+A")).tells_apart(pair)
}

test "two different wrong answers, silence and an author tell nobody apart" {
  expect not round_of(1, each("++A", "--A", "-xA", "+.A", ".-A", "A+-", "-A+")).tells_apart(pair)
}

test "a refused answer leaves no trace" {
  var played = round_of(1, "A-.")
  expect played.answer(0, 0) fails :own_question
  expect played.answer(1, 0) fails :already_answered
  expect played.answer(2, 3) fails :no_such_choice
  expect played == round_of(1, "A-.")
}
