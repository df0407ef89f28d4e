// Exact figures, which are only rounded to be printed.

pub data Fraction { numerator: i128, denominator: i128 } where denominator > 0

pub fn Fraction.new(numerator: i128, denominator: i128 = 1) -> Fraction {
  require denominator > 0

  Fraction { numerator, denominator }
}

pub fn Fraction.plus(self, other: Fraction) -> Fraction {
  Fraction(
    @numerator * other.denominator + other.numerator * @denominator,
    @denominator * other.denominator,
  )
}

pub fn Fraction.minus(self, other: Fraction) -> Fraction {
  @plus(Fraction(-other.numerator, other.denominator))
}

pub fn Fraction.times(self, factor: i128) -> Fraction {
  Fraction(@numerator * factor, @denominator)
}

// Whether a whole number is the nearest to a fraction. Of two as near, it's the one further from 0.
pub spec fn is_nearest(whole: Int, numerator: Int, denominator: Int) -> Bool {
  twice_error = 2 * (whole * denominator - numerator)
  if numerator >= 0 {
    -denominator < twice_error <= denominator
  } else {
    -denominator <= twice_error < denominator
  }
}

pub fn Fraction.rounded<D: Decimal>(self) -> D {
  claim is_nearest(result.units, @numerator * 10.power(D.places), @denominator)

  units = (@numerator * 10.pow(D.places)).div_round(@denominator, :half_up) else never
  D.units(Int(units))
}
