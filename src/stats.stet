// Statistics of whole numbers. The sums are exact, so rounding can't pass for a spread.

pub type Hundredths = Decimal(2)

pub fn hundredths(value: F64) -> Hundredths {
  Hundredths.from_float(value, :half_up) else panic("a statistic is finite")
}

pub fn mean(values: [Int]) -> F64 {
  require values.size > 0

  F64(values.sum()) / F64(values.size)
}

// Divides by the number of values and not by one less, as is usual in test statistics.
fn covariance(xs: [Int], ys: [Int]) -> F64 {
  require xs.size == ys.size and xs.size > 0

  var products = 0
  for at, x in xs { products += x * ys[at] }
  F64(i128(xs.size) * products - i128(xs.sum()) * ys.sum()) / F64(xs.size).powi(2)
}

pub fn variance(values: [Int]) -> F64 {
  require values.size > 0

  covariance(values, values)
}

pub fn varies(values: [Int]) -> Bool { values.any(value => value != values[0]) }

// Returns the point-biserial correlation, which is positive if the members have the higher scores.
// There's none unless both the membership and the scores vary.
pub fn correlation(is_member: [Bool], scores: [Int]) -> Hundredths? {
  require is_member.size == scores.size

  members = is_member.map(member => if member { 1 } else { 0 })
  if not varies(members) or not varies(scores) { return none }
  hundredths(covariance(members, scores) / (variance(members) * variance(scores)).sqrt())
}

expect mean([1, 2, 6]) == 3.0
expect variance([2, 4, 4, 4, 5, 5, 7, 9]) == 4.0
expect correlation([false, false, true, true], [1, 2, 3, 4]) == 0.89
expect correlation([true, false], [0, 9]) == -1
expect correlation([true, true], [0, 9]) is none
expect correlation([true, false], [3, 3]) is none
expect correlation([], []) is none
