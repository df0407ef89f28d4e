// Statistics of whole numbers. The sums are exact, so rounding can't pass for a spread.
import ./fraction { Fraction, nearest_root }

// The two ways that figures are printed.
pub type Points = Decimal(1)      // Scores, their means and their margins.
pub type Hundredths = Decimal(2)  // Correlations, reliabilities, and shares as whole percentages.

// A whole percentage, with halves rounded up.
pub spec fn percentage(part: Int, whole: Int) -> Int {
  if whole <= 0 { 0 } else { (200 * part + whole) / (2 * whole) }
}

// Every percentage in the report is rounded here.
pub fn rounded_share(share: Fraction) -> Hundredths {
  claim if share.numerator >= 0 {
    result.units == percentage(share.numerator, share.denominator)
  }

  share.rounded<Hundredths>()
}

// A group's mean score, as a share of the questions that the scores are out of.
pub fn mean_share(scores: [Int], out_of: Size) -> Fraction {
  require scores.size > 0 and out_of > 0
  claim result.numerator == scores.sum() and result.denominator == scores.size * out_of

  Fraction(scores.sum(), scores.size * out_of)
}

pub fn mean(values: [Int]) -> Fraction {
  require values.size > 0
  claim result.numerator == values.sum() and result.denominator == values.size

  Fraction(values.sum(), values.size)
}

// One of the values is above their median just if at least half of them are lower, and below it
// just if at least half are higher.
pub spec fn is_above_median(value: Int, values: [Int]) -> Bool {
  opaque
  2 * values.count(other => other < value) >= values.size
}

pub spec fn is_below_median(value: Int, values: [Int]) -> Bool {
  opaque
  2 * values.count(other => other > value) >= values.size
}

// If not, half of the values would be lower than `above` and half higher, though it is one of them.
pub proof fn median_divides(above: Int, below: Int, values: [Int]) {
  require values.has(above) and is_above_median(above, values) and is_below_median(below, values)
  claim above > below
}

// A median can lie midway between two whole numbers, so it's doubled to keep it exact.
pub fn twice_median(values: [Int]) -> Int {
  require values.size > 0
  claim every value in values {
    (2 * value > result) == is_above_median(value, values)
      and (2 * value < result) == is_below_median(value, values)
  }

  ascending = values.sorted()
  (low, high) = ((values.size - 1) / 2, values.size / 2)
  prove every value in values {
    (2 * value > ascending[low] + ascending[high]) == is_above_median(value, values)
      and (2 * value < ascending[low] + ascending[high]) == is_below_median(value, values)
  } by {
    position_gives_counts(ascending, low, value)
    position_gives_counts(ascending, high, value)
  }

  ascending[low] + ascending[high]
}

// In a sorted list, the lower values come first and the higher ones last.
proof fn position_gives_counts(ascending: [Int], at: Int, value: Int) {
  require 0 <= at < ascending.size
  require every later in 0..ascending.size {
    every earlier in 0..later { ascending[earlier] <= ascending[later] }
  }

  claim (ascending[at] < value) == (ascending.count(other => other < value) > at)
  claim (ascending[at] > value) == (ascending.count(other => other > value) >= ascending.size - at)
}

pub spec fn scaled_covariance_of(xs: [Int], ys: [Int]) -> Int {
  if xs.size != ys.size { return 0 }
  xs.size * range_list(0, xs.size).sum(at => xs[at] * ys[at]) - xs.sum() * ys.sum()
}

// Returns the covariance times the square of the number of values, which is a whole number.
pub fn scaled_covariance(xs: [Int], ys: [Int]) -> i128 {
  require xs.size == ys.size
  claim result == scaled_covariance_of(xs, ys)

  var products = 0
  for at, x in xs { products += x * ys[at] }
  i128(xs.size) * products - i128(xs.sum()) * ys.sum()
}

// Divides by the number of values and not by one less, as is usual in test statistics.
pub fn variance(values: [Int]) -> Fraction {
  require values.size > 0

  Fraction(scaled_covariance(values, values), i128(values.size) * values.size)
}

pub fn varies(values: [Int]) -> Bool { values.any(value => value != values[0]) }

// Pearson's formula, with a member counted as 1 and anyone else as 0.
pub spec fn correlation_of(is_member: [Bool], scores: [Int]) -> Hundredths? {
  opaque
  members = is_member.map(member => if member { 1 } else { 0 })
  if every member in members { member == members[0] } { return none }
  if every score in scores { score == scores[0] } { return none }
  covariance = scaled_covariance_of(members, scores)
  spreads = scaled_covariance_of(members, members) * scaled_covariance_of(scores, scores)
  size = nearest_root(10_000 * covariance * covariance, spreads)
  Hundredths.units(if covariance < 0 { -size } else { size })
}

// Returns the point-biserial correlation, which is positive if the members have the higher scores.
// There's none unless both the membership and the scores vary.
pub fn correlation(is_member: [Bool], scores: [Int]) -> Hundredths? {
  require is_member.size == scores.size
  claim result == correlation_of(is_member, scores)

  members = is_member.map(member => if member { 1 } else { 0 })
  if not varies(members) or not varies(scores) { return none }
  covariance = scaled_covariance(members, scores)
  spreads = scaled_covariance(members, members) * scaled_covariance(scores, scores)
  size = Fraction(covariance * covariance, spreads).rounded_root<Hundredths>()
  if covariance < 0 { -size } else { size }
}

expect mean([1, 2, 6]).rounded<Hundredths>() == 3
expect rounded_share(mean_share([1, 0], 4)) == 0.13
expect twice_median([9, 1, 2]) == 4
expect twice_median([9, 1, 5, 2]) == 7
expect variance([2, 4, 4, 4, 5, 5, 7, 9]).rounded<Hundredths>() == 4
expect correlation([false, false, true, true], [1, 2, 3, 4]) == 0.89
expect correlation([true, false], [0, 9]) == -1
expect correlation([true, true], [0, 9]) is none
expect correlation([true, false], [3, 3]) is none
expect correlation([], []) is none
