import ./samples { generated_history, history_of, Row }

fn sketch(tree: Tree) -> Text {
  match tree {
    :leaf(group) => group.map(member => "{member}").join("")
    :fork(divider, right, wrong) => "Q{divider.number}({sketch(right)} {sketch(wrong)})"
  }
}

fn sketch_of(rows: [Str]) -> Text { sketch(of(history_of(rows), 5)) }

expect sketch_of([]) == ""

test "a question that divides nobody makes no fork, and a silent player isn't shown" {
  expect sketch_of(["A+++.", "-A-x."]) == "0123"
}

test "each group forks at the earliest question that divides it" {
  expect sketch_of(["A++--", "A+++-", "A+-+-"]) == "Q1(Q3(1 2) Q2(3 4))"
}

test "an author follows the player who is most like them" {
  expect sketch_of(["A++--", "-++-A"]) == "Q1(12 034)"
  expect sketch_of(["A++--", "+A+--"]) == "Q1(012 34)"
}

fn has_true_branches(tree: Tree) -> Bool {
  :fork(divider, right, wrong) = tree else return true
  right.members().any(member => divider.value.is_right(member))
    and not right.members().any(member => divider.value.is_wrong(member))
    and wrong.members().any(member => divider.value.is_wrong(member))
    and not wrong.members().any(member => divider.value.is_right(member))
    and has_true_branches(right)
    and has_true_branches(wrong)
}

test "everyone who answered is in the tree once, on the side that they took" (rows: List<Row>) {
  grown = of(generated_history(rows), 5)
  expect has_true_branches(grown)
  for player in 0..5 {
    has_answered = rows.any(row => row.author != player and row.marks[player] is not :silent)
    expect grown.members().count(member => member == player) == Int(has_answered)
  }
}
