// Adds up shares of points exactly, and rounds the sum once. A point can be split up to 1,000 ways,
// so a common denominator doesn't fit in an Int, and a float could round a half the wrong way.
import big { Integer }

// A rounded score, in hundredths of a point.
pub type Hundredths = Int

// `counts[at]` is the number of shares in points that were split `at + 1` ways.
pub type Shares { counts: List<Size> }

// Claims count in parts so small that every share is a whole number of them.
pub spec fn parts_in_a_point(most_ways: Int) -> Int {
  claim result >= 1

  if most_ways <= 0 { 1 } else { most_ways * parts_in_a_point(most_ways - 1) }
}

// The nearest number of hundredths, with halves going up.
pub spec fn nearest(parts: Int, point: Int) -> Int {
  if point <= 0 { 0 } else { (200 * parts + point) / (2 * point) }
}

pub spec fn Shares.most_ways(self) -> Int { @counts.size }

pub spec fn Shares.parts(self) -> Int {
  range_list(0, @counts.size).sum(at => @counts[at] * (parts_in_a_point(@counts.size) / (at + 1)))
}

pub fn Shares.new(most_ways: Size) -> Shares {
  claim result.most_ways() == most_ways and result.parts() == 0

  Shares { counts: List.filled(most_ways, Size(0)) }
}

// Adds one share of a point that's split this many ways.
pub fn Shares.add(edit self, ways: Size) {
  require 1 <= ways <= @counts.size
  claim @most_ways() == (old self).most_ways()
  claim @parts() == (old self).parts() + parts_in_a_point(@most_ways()) / ways

  spec before = @counts
  @counts[ways - 1] += 1
  spec point = parts_in_a_point(@counts.size)
  proof sum_differs_at(
    range_list(0, @counts.size),
    ways - 1,
    at => before[at] * (point / (at + 1)),
    at => @counts[at] * (point / (at + 1)),
  )
}

pub fn Shares.rounded(self) -> Hundredths {
  // **Rounding.** The exact sum is rounded once, to the nearest hundredth, with halves going up.
  claim result == nearest(@parts(), parts_in_a_point(@most_ways()))

  spec point = parts_in_a_point(@counts.size)
  var numerator = Integer.from_int(0), denominator = Integer.from_int(1)
  for at, count in @counts {
    // The fraction is exactly the shares so far.
    invariant numerator.value() * point
      == denominator.value() * range_list(0, at).sum(each => @counts[each] * (point / (each + 1)))

    if count == 0 { continue }
    proof shares_are_whole(@counts.size, at + 1)

    // Adding count / ways to the fraction keeps it equal to the parts that have been summed.
    proof adding_fractions(
      numerator.value(),
      denominator.value(),
      range_list(0, at).sum(each => @counts[each] * (point / (each + 1))),
      point,
      count,
      at + 1,
    )
    numerator = numerator.mul_int(at + 1).add(denominator.mul_int(count))
    denominator = denominator.mul_int(at + 1)
  }

  hundredths = numerator.mul_int(100).div_rounded(denominator, :half_up)?.to_int()
    else panic("a score fits in an Int")
  proof equal_fractions_round_alike(
    numerator.value(),
    denominator.value(),
    @parts(),
    point,
    hundredths,
  )
  hundredths
}

// ## Lemmas

pub proof fn shares_are_whole(most_ways: Int, ways: Int) {
  require 1 <= ways <= most_ways
  claim ways * (parts_in_a_point(most_ways) / ways) == parts_in_a_point(most_ways)

  if ways < most_ways { shares_are_whole(most_ways - 1, ways) }
}

proof fn adding_fractions(
  numerator: Int,
  denominator: Int,
  parts: Int,
  point: Int,
  count: Int,
  ways: Int,
) {
  require ways > 0 and ways * (point / ways) == point and numerator * point == denominator * parts
  claim (numerator * ways + denominator * count) * point
    == denominator * ways * (parts + count * (point / ways))
}

proof fn equal_fractions_round_alike(
  numerator: Int,
  denominator: Int,
  parts: Int,
  point: Int,
  hundredths: Int,
) {
  require numerator >= 0
    and denominator > 0
    and point > 0
    and numerator * point == denominator * parts
  require -denominator < 2 * (hundredths * denominator - 100 * numerator) <= denominator
  claim hundredths == nearest(parts, point)
}
