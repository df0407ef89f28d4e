// Exact figures, which are only rounded to be printed. A float can land just short of a half, so no
// figure is worked out in floats.

pub data Fraction { numerator: i128, denominator: i128 } where denominator > 0

pub fn Fraction.new(numerator: i128, denominator: i128 = 1) -> Fraction {
  require denominator > 0

  Fraction { numerator, denominator }
}

pub fn Fraction.plus(self, other: Fraction) -> Fraction {
  Fraction(
    @numerator * other.denominator + other.numerator * @denominator,
    @denominator * other.denominator,
  )
}

pub fn Fraction.minus(self, other: Fraction) -> Fraction {
  @plus(Fraction(-other.numerator, other.denominator))
}

pub fn Fraction.times(self, factor: i128) -> Fraction {
  Fraction(@numerator * factor, @denominator)
}

// Multiplies a variance, so that its root is multiplied by `factor`.
pub fn Fraction.times_square_of(self, factor: Fraction) -> Fraction {
  Fraction(
    @numerator * factor.numerator * factor.numerator,
    @denominator * factor.denominator * factor.denominator,
  )
}

// Whether a whole number is the nearest to a fraction. Of two as near, it's the one further from 0.
pub spec fn is_nearest(whole: Int, numerator: Int, denominator: Int) -> Bool {
  twice_error = 2 * (whole * denominator - numerator)
  if numerator >= 0 {
    -denominator < twice_error <= denominator
  } else {
    -denominator <= twice_error < denominator
  }
}

pub fn Fraction.rounded<D: Decimal>(self) -> D {
  claim is_nearest(result.units, @numerator * 10.power(D.places), @denominator)

  units = (@numerator * 10.pow(D.places)).div_round(@denominator, :half_up) else never
  D.units(Int(units))
}

// The whole number that's nearest to a fraction's square root, with halves rounded up. The code
// would have stopped on a fraction that's negative or too large.
pub spec fn nearest_root(numerator: Int, denominator: Int) -> Int {
  opaque
  if numerator < 0 or denominator <= 0 { return 0 }
  quadrupled = Int.of(4 * numerator / denominator) else return 0
  (quadrupled.isqrt() + 1) / 2
}

pub fn Fraction.rounded_root<D: Decimal>(self) -> D {
  require @numerator >= 0
  spec scaled = @numerator * 100.power(D.places)
  claim result.units == nearest_root(scaled, @denominator)

  // The root is at most half a unit below the result, and less than half a unit above it.
  claim {
    (low, high) = (max(2 * result.units - 1, 0), 2 * result.units + 1)
    low * low * @denominator <= 4 * scaled < high * high * @denominator
  }

  quadrupled = @numerator.mul_div(4 * 100.pow(D.places), @denominator, :floor)
    else panic("a figure is far smaller than an i128")
  D.units((Int(quadrupled).isqrt() + 1) / 2)
}
