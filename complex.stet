// Complex numbers, with only the operations that gates and observables need.

pub data Complex { re: F64, im: F64 = 0.0 }

pub Complex is vector

pub fn Complex.times(self, other: Complex) -> Complex {
  Complex { re: @re * other.re - @im * other.im, im: @re * other.im + @im * other.re }
}

// Subtracting from 0 keeps a real number's conjugate from printing with a -0.
pub fn Complex.conjugate(self) -> Complex { Complex { re: @re, im: 0.0 - @im } }

pub const zero = Complex { re: 0.0 }
pub const one = Complex { re: 1.0 }

// Returns the number of length 1 that's at this angle, in radians. Plain `cos` and `sin` give NaN
// beyond 2^53, which would spread through a whole array.
pub fn at_angle(angle: F64) -> Complex {
  Complex { re: angle.cos_full_range(), im: angle.sin_full_range() }
}
