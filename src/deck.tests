fn titled(text: Str) -> Question { question.parse("{text} | *yes | no") }

type Brought = Int where 0 <= it <= 3

test "every question comes up once, and nobody gets a turn ahead" (
  brought: [Brought; 4],
  seed: Int,
) {
  var pile = Deck(3, seed)
  for author, count in brought {
    for turn in 0..count { pile.add(author, titled("{author}.{turn}")) }
  }

  expect pile.size() == brought.sum()
  var turns = [0; 4]
  while pile.draw() is some((author, drawn)) {
    expect drawn.text == "{author}.{turns[author]}"
    for other in 0..4 {
      expect turns[other] >= turns[author] or turns[other] == brought[other]
    }

    turns[author] += 1
  }

  for author in 0..4 { expect turns[author] == brought[author] }
}

test "joining or writing first doesn't help an author to go first" {
  var firsts = [0; 3]
  for seed in 0..900 {
    var pile = Deck(1, seed)
    for author in 0..3 { pile.add(author, titled("Why?")) }
    (author, _) = pile.draw() else panic("the deck is empty")
    firsts[author] += 1
  }

  expect firsts.all(count => 250 < count < 350)
}

test "a withdrawn question frees its place, and one that was asked doesn't" {
  var pile = Deck(2, 0)
  expect pile.add(0, titled("one")) == 1
  expect pile.add(0, titled("two")) == 0
  expect pile.add(0, titled("three")) fails :allowance_used
  expect pile.withdraw(0, each(-1, 0, 3)) fails :not_in_hand
  expect pile.withdraw(1, 1) fails :not_in_hand

  pile.withdraw(0, 1)
  pile.add(0, titled("three"))
  expect pile.draw() == (0, titled("two"))
  expect pile.withdraw(0, each(Int.min_value(), 1, 3, Int.max_value())) fails :not_in_hand
  expect pile.add(0, titled("four")) fails :allowance_used
}

// ## Laps

type UpToFour = Int where 1 <= it <= 4

test "each lap has the next few questions of every author, and nobody gets a turn ahead" (
  brought: [Brought; 4],
  lap_size: UpToFour,
  seed: Int,
) {
  var pile = Deck(3, seed, lap_size)
  for author, count in brought {
    for turn in 0..count { pile.add(author, titled("{author}.{turn}")) }
  }

  var turns = [0; 4], lap = 1
  while pile.draw() is some((author, drawn)) {
    expect drawn.text == "{author}.{turns[author]}"
    expect pile.lap == lap and lap == 1 + turns[author] / lap_size
    for other in 0..4 {
      expect turns[other] >= turns[author] or turns[other] == brought[other]
    }

    turns[author] += 1
    if pile.dealt_size() == 0 { lap += 1 }
  }

  for author in 0..4 { expect turns[author] == brought[author] }
}

test "a question that's written after the deal waits for the next lap, and can be dropped" {
  var pile = Deck(4, 0, 3)
  for text in ["one", "two"] { pile.add(0, titled(text)) }
  expect pile.draw() == (0, titled("one"))
  for text in ["three", "four"] { pile.add(0, titled(text)) }
  pile.add(1, titled("late"))
  expect pile.withdraw(0, 2) fails :already_dealt
  pile.withdraw(0, 3)

  expect pile.draw() == (0, titled("two")) and pile.lap == 1
  expect pile.draw() == (1, titled("late")) and pile.lap == 2
  expect pile.draw() == (0, titled("four")) and pile.lap == 2
  expect pile.draw() is none and pile.lap == 2
}
