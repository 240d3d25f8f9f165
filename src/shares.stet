// Adds up shares of points exactly, and rounds the sum once. A point can be split up to 1,000 ways,
// so a common denominator doesn't fit in an Int, and a float could round a half the wrong way.
import big { Integer }

// A rounded score, in hundredths of a point.
pub type Hundredths = Int

// `counts[at]` is the number of shares in points that were split `at + 1` ways.
pub type Shares { counts: List<Size> }

// Claims count in parts so small that every share is a whole number of them.
pub spec fn parts_in_a_point(most_ways: Int) -> Int {
  claim result >= 1

  if most_ways <= 0 { 1 } else { most_ways * parts_in_a_point(most_ways - 1) }
}

// The nearest number of hundredths, with halves going up.
pub spec fn nearest(parts: Int, point: Int) -> Int {
  if point <= 0 { 0 } else { (200 * parts + point) / (2 * point) }
}

pub spec fn Shares.most_ways(self) -> Int { @counts.size }

pub spec fn Shares.parts(self) -> Int {
  range_list(0, @counts.size).sum(at => @counts[at] * (parts_in_a_point(@counts.size) / (at + 1)))
}

pub fn Shares.new(most_ways: Size) -> Shares {
  claim result.most_ways() == most_ways and result.parts() == 0

  Shares { counts: List.filled(most_ways, Size(0)) }
}

// Adds one share of a point that's split this many ways.
pub fn Shares.add(edit self, ways: Size) {
  require 1 <= ways <= @counts.size
  claim @most_ways() == (old self).most_ways()
  claim @parts() == (old self).parts() + parts_in_a_point(@most_ways()) / ways

  @counts[ways - 1] += 1
}

pub fn Shares.rounded(self) -> Hundredths {
  // **Rounding.** The exact sum is rounded once, to the nearest hundredth, with halves going up.
  claim result == nearest(@parts(), parts_in_a_point(@most_ways()))

  var numerator = Integer.from_int(0), denominator = Integer.from_int(1)
  for at, count in @counts {
    if count == 0 { continue }
    numerator = numerator.mul_int(at + 1).add(denominator.mul_int(count))
    denominator = denominator.mul_int(at + 1)
  }

  numerator.mul_int(100).div_rounded(denominator, :half_up)?.to_int()
    else panic("a score fits in an Int")
}
