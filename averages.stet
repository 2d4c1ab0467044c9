// The mean of a stream of finite numbers, and its standard error, in a fixed amount of memory.

// The standard error is the sample standard deviation, with n - 1, divided by the square root of n.
pub data Estimate { mean: F64, standard_error: F64 }

// `remainder` is the part of the mean that rounding has left out of `mean`. Without it, numbers
// that are large and close together would lose digits of their differences from the mean.
pub type Average { count: Int, mean: F64, remainder: F64 = 0.0, standard_error: F64 = 0.0 }

pub fn Average.new(first: F64) -> Average { Average { count: 1, mean: first } }

// This is Welford's method, but it keeps the standard error in place of a sum of squares, which
// would overflow or underflow long before the numbers do. A number that equals the mean makes a
// step of exactly 0.
pub fn Average.add(edit self, number: F64) {
  @count += 1
  count = F64(@count)

  // Halving first keeps the difference of two huge numbers finite.
  step = ((number / 2.0 - @mean / 2.0) - @remainder / 2.0) / (count / 2.0)
  @standard_error = (@standard_error * ((count - 2.0) / count).sqrt()).hypot(step)

  change = @remainder + step
  moved = @mean + change
  @remainder = change - (moved - @mean)
  @mean = moved
}

pub fn Average.estimate(self) -> Estimate {
  Estimate { mean: @mean, standard_error: @standard_error }
}
