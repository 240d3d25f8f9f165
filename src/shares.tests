fn sum_of(splits: [Size]) -> Hundredths {
  var sum = Shares(1_000)
  for ways in splits { sum.add(ways) }
  sum.rounded()
}

expect Shares(0).rounded() == 0

test "a sum is rounded once, and not share by share" {
  expect sum_of([3]) == 33 and sum_of([3, 3]) == 67 and sum_of([3, 3, 3]) == 100
  expect sum_of(List.filled(8, Size(8))) == 100
  expect sum_of(List.filled(1_000, Size(1_000))) == 100
}

test "a half goes up, and anything less goes down" {
  expect sum_of([8]) == 13 and sum_of([200]) == 1 and sum_of([201]) == 0
  expect sum_of([300, 600]) == 1 and sum_of([300, 601]) == 0
  expect sum_of([1, 200]) == 101  // A float holds 1.005 as a little less.
}

test "a sum with every denominator is still exact" {
  var splits: List<Size> = [8]
  for ways in 1..=1_000 { splits += List.filled(ways, Size(ways)) }
  expect sum_of(splits) == 100_013
}

type UpToTen = Int where 1 <= it <= 10

test "a sum is the one that a common denominator gives" (splits: List<UpToTen>) {
  parts = splits.sum(ways => 2_520 / ways)
  expect sum_of(splits.map(ways => Size(ways))) == parts.mul_div(100, 2_520, :half_up)
}
