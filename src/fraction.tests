type Tenths = Decimal(1)

expect Fraction(1, 2).minus(Fraction(1, 3)).times(3).rounded<Tenths>() == 0.5

test "a half rounds away from 0, and what's just short of one doesn't" {
  sign = each(1, -1)
  expect Fraction(sign * 23, 20).rounded<Tenths>().units == sign * 12
  expect Fraction(sign * 1_149_999_999_999, 1_000_000_000_000).rounded<Tenths>().units == sign * 11
}

test "a root that's a half rounds up, and one that's just short of it doesn't" {
  expect Fraction(529, 400).rounded_root<Tenths>() == 1.2
  expect Fraction(528_999_999_999, 400_000_000_000).rounded_root<Tenths>() == 1.1
  expect Fraction(0).rounded_root<Tenths>() == 0
}
