import ./samples { round_of }

fn vote_on(marks: Str) -> Vote {
  Vote(Dispute {
    disputed: Frozen.of(round_of(1, marks)),
    raised_by: 1,
    reason: Frozen.of("wrong"),
  })
}

test "the author has no vote, and nobody has two" {
  var held = vote_on("A+-.")
  expect held.cast(0, :keep) fails :own_question
  held.cast(1, :strike)
  expect held.cast(1, each(Ballot.all)) fails :already_voted
  held.cast(3, :keep)
  expect held.tally([0, 1, 2, 3]) == Tally { strike: 1, keep: 1, silent: 1 }
}

test "a player who has left counts only if they voted" {
  var held = vote_on("A+--")
  held.cast(1, :keep)
  expect held.tally([0, 3]) == Tally { strike: 0, keep: 1, silent: 1 }
}

expect Tally { strike: 2, keep: 1, silent: 0 }.is_carried()
expect not Tally { strike: 2, keep: 2, silent: 0 }.is_carried()
expect not Tally { strike: 2, keep: 1, silent: 1 }.is_carried()
expect not Tally { strike: 0, keep: 0, silent: 0 }.is_carried()
