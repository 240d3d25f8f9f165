// The steps behind the claims about shares in history.stet and history_theorems.stet.
part of history

proof fn counted_sum<T: Exact>(items: [T], is_paid: fn(T) -> Bool, amount: Int, pay: fn(T) -> Int) {
  require every item in items {
    pay(item) == if is_paid(item) { amount } else { 0 }
  }

  claim items.sum(pay) == items.count(is_paid) * amount
}

proof fn equal_shares_fill_a_point(history: History, pair: Pair) {
  spec ways = history.rounds.count(played => has_share(history, played.value, pair))
  claim (ways == 0) == history.look_alike(pair)
  claim ways == 0 or ways * one_share(history, pair) == point(history)

  if history.rounds.find_where(played => played.value.tells_apart(pair)) is some(first) {
    shares.shares_are_whole(history.rounds.size, ways)
  }
}

proof fn sharers_split_a_point(history: History, pair: Pair, authors: [PlayerId]) {
  require authors == history.rounds
    .filter(played => has_share(history, played.value, pair))
    .map(played => played.author)
  claim authors.size == 0 or one_share(history, pair) == point(history) / authors.size
  claim authors.size * one_share(history, pair)
    == if history.look_alike(pair) { 0 } else { point(history) }
  claim every author: PlayerId {
    authors_share(history, pair, author)
      == authors.count(one => one == author) * one_share(history, pair)
  } by {
    shares_by_count(history, pair, author)
  }

  equal_shares_fill_a_point(history, pair)
}

proof fn first_takes_all(history: History, pair: Pair, author: Int) {
  require history.has_no_shared_lap()
  claim authors_share(history, pair, author)
    == if pays_author(history, pair, author) { point(history) } else { 0 }

  rounds = history.rounds
  if rounds.find_where(played => played.value.tells_apart(pair)) is some(first) {
    prove every at, played in rounds { has_share(history, played.value, pair) == (at == first) }
    count_differs_at(rounds, first, played => has_share(history, played.value, pair), _ => false)
    prove one_share(history, pair) == point(history)
  }
}

proof fn whole_points_without_laps(history: History, pairs: [Pair], author: Int) {
  require history.has_no_shared_lap()

  spec won = pairs.count(pair => pays_author(history, pair, author))
  claim nearest(pairs.sum(pair => authors_share(history, pair, author)), point(history))
    == 100 * won

  prove every pair in pairs {
    authors_share(history, pair, author)
      == if pays_author(history, pair, author) { point(history) } else { 0 }
  } by {
    first_takes_all(history, pair, author)
  }

  counted_sum(
    pairs,
    pair => pays_author(history, pair, author),
    point(history),
    pair => authors_share(history, pair, author),
  )
}

proof fn nothing_without_a_question(history: History, pairs: [Pair], author: Int) {
  claim if every played in history.rounds { played.author != author } {
    nearest(pairs.sum(pair => authors_share(history, pair, author)), point(history)) == 0
  }
}

// ## Reordering

proof fn reordered_count(one: History, other: History, passes: fn(Round) -> Bool) {
  require is_reordered(one, other)
  require every played in one.rounds { passes(played.value) == passes(played.value.unnumbered()) }
  require every played in other.rounds { passes(played.value) == passes(played.value.unnumbered()) }
  claim one.rounds.count(played => passes(played.value))
    == other.rounds.count(played => passes(played.value))

  first = one.rounds.map(played => played.value.unnumbered())
  second = other.rounds.map(played => played.value.unnumbered())
  permutation_sum(first, second, played => Int(passes(played)))
}

proof fn reordered_share(one: History, other: History, pair: Pair, author: Int) {
  require is_reordered(one, other) and point(one) == point(other)
  claim authors_share(one, pair, author) == authors_share(other, pair, author)

  prove every played in other.rounds {
    has_share(one, played.value, pair) == has_share(other, played.value, pair)
  }

  reordered_count(one, other, played => has_share(one, played, pair))
  prove one_share(one, pair) == one_share(other, pair)

  reordered_count(one, other, played => has_share(one, played, pair) and played.author == author)
  count_same(
    other.rounds,
    played => has_share(one, played.value, pair) and played.author == author,
    played => has_share(other, played.value, pair) and played.author == author,
  )

  // Each side is then the same number of the same share.
  shares_by_count(one, pair, author)
  shares_by_count(other, pair, author)
}

proof fn shares_by_count(history: History, pair: Pair, author: Int) {
  claim authors_share(history, pair, author)
    == history.rounds.count(
      played => has_share(history, played.value, pair) and played.author == author
    ) * one_share(history, pair)

  counted_sum(
    history.rounds,
    played => has_share(history, played.value, pair) and played.author == author,
    one_share(history, pair),
    played => if played.author == author { share(history, played.value, pair) } else { 0 },
  )
}

proof fn reordered_total(one: History, other: History, pairs: [Pair], author: Int) {
  require is_reordered(one, other) and point(one) == point(other)
  claim pairs.sum(pair => authors_share(one, pair, author))
    == pairs.sum(pair => authors_share(other, pair, author))

  prove every pair in pairs {
    authors_share(one, pair, author) == authors_share(other, pair, author)
  } by {
    reordered_share(one, other, pair, author)
  }
}
