// The gates, and their matrices.

import ./complex { Complex, at_angle, one, zero }

// A gate on one qubit. Angles are in radians.
pub type Gate =
  | x
  | y
  | z
  | h
  | s
  | t
  | phase(F64)  // Multiplies the amplitude of 1 by e^(i * angle).
  | rx(F64)     // These three are e^(-i * angle * P / 2), where P is x, y or z.
  | ry(F64)
  | rz(F64)

// An operator whose values are 1 and -1. It has the same matrix as the gate of its name.
pub type Pauli = x | y | z

// A unitary matrix, as its two rows.
pub type Matrix = [[Complex; 2]; 2]

const root_half = 0.7071067811865476

internal fn Gate.has_finite_angle(self) -> Bool {
  match self {
    :x | :y | :z | :h | :s | :t => true
    :phase(angle) | :rx(angle) | :ry(angle) | :rz(angle) => angle.is_finite()
  }
}

internal fn Gate.matrix(self) -> Matrix {
  match self {
    :x => [[zero, one], [one, zero]]
    :y => [[zero, imaginary(-1.0)], [imaginary(1.0), zero]]
    :z => diagonal(one, real(-1.0))
    :h => [[real(root_half), real(root_half)], [real(root_half), real(-root_half)]]
    :s => diagonal(one, imaginary(1.0))
    :t => diagonal(one, Complex { re: root_half, im: root_half })
    :phase(angle) => diagonal(one, at_angle(angle))
    :rx(angle) => {
      half = at_angle(angle / 2.0)
      [[real(half.re), imaginary(-half.im)], [imaginary(-half.im), real(half.re)]]
    }
    :ry(angle) => {
      half = at_angle(angle / 2.0)
      [[real(half.re), real(-half.im)], [real(half.im), real(half.re)]]
    }
    :rz(angle) => diagonal(at_angle(-angle / 2.0), at_angle(angle / 2.0))
  }
}

fn real(re: F64) -> Complex { Complex { re } }

fn imaginary(im: F64) -> Complex { Complex { re: 0.0, im } }

fn diagonal(first: Complex, second: Complex) -> Matrix { [[first, zero], [zero, second]] }
