// A slow, obvious simulator for the tests to compare with. It keeps one array, in which bit k of an
// index is qubit k's value. It builds its gates from the Pauli matrices, as a textbook does, and
// calls nothing of the package's.

import math { pi }
import ./complex { Complex }
import ./gates { Gate, Pauli }

pub data Amplitude { re: F64, im: F64 }

pub Amplitude is vector

pub fn Amplitude.times(self, other: Amplitude) -> Amplitude {
  Amplitude { re: @re * other.re - @im * other.im, im: @re * other.im + @im * other.re }
}

pub fn Amplitude.conjugate(self) -> Amplitude { Amplitude { re: @re, im: -@im } }

pub fn Amplitude.weight(self) -> F64 { @re * @re + @im * @im }

pub const nought = Amplitude { re: 0.0, im: 0.0 }
pub const unit = Amplitude { re: 1.0, im: 0.0 }

const i = Amplitude { re: 0.0, im: 1.0 }

pub fn is_close(a: F64, b: F64) -> Bool { (a - b).abs() < 1e-12 }

pub fn are_close(a: [Amplitude], b: [Amplitude]) -> Bool {
  a.size == b.size and List.filled_by(a.size, k => a[k] - b[k]).all(gap => gap.weight() < 1e-24)
}

pub fn is_set(index: Int, bit: Int) -> Bool { (index >> bit) % 2 == 1 }

// Returns what a gate makes of one qubit's two amplitudes.
pub fn turn(gate: Gate, a: Amplitude, b: Amplitude) -> (Amplitude, Amplitude) {
  match gate {
    :x => (b, a)
    :y => (-(i * b), i * a)
    :z => (a, -b)
    :h => ((a + b) / F64(2).sqrt(), (a - b) / F64(2).sqrt())
    :s => turn(:phase(pi / 2.0), a, b)
    :t => turn(:phase(pi / 4.0), a, b)
    :phase(angle) => (a, b * Amplitude { re: angle.cos_full_range(), im: angle.sin_full_range() })
    :rx(angle) => rotate(:x, angle, a, b)
    :ry(angle) => rotate(:y, angle, a, b)
    :rz(angle) => rotate(:z, angle, a, b)
  }
}

fn rotate(axis: Gate, angle: F64, a: Amplitude, b: Amplitude) -> (Amplitude, Amplitude) {
  (turned_a, turned_b) = turn(axis, a, b)
  (cos, sin) = ((angle / 2.0).cos_full_range(), (angle / 2.0).sin_full_range())
  (a * cos - i * turned_a * sin, b * cos - i * turned_b * sin)
}

pub fn apply(edit state: [Amplitude], gate: Gate, controls: [Int], target: Int) {
  for index in 0..state.size {
    if is_set(index, target) or not controls.all(bit => is_set(index, bit)) { continue }
    partner = index + (1 << target)
    (state[index], state[partner]) = turn(gate, state[index], state[partner])
  }
}

// One gate of each kind.
pub const sample_gates: List<Gate> = [
  :x,
  :y,
  :z,
  :h,
  :s,
  :t,
  :phase(0.7),
  :rx(1.1),
  :ry(-2.3),
  :rz(0.4),
]

// Returns the state of two separate groups together, with the second as the high bits.
pub fn joined(low: [Amplitude], high: [Amplitude]) -> List<Amplitude> {
  high.flat_map(b => low.map(a => a * b))
}

// Returns the chance that each of these bits would be measured to have its value.
pub fn probability(state: [Amplitude], outcome: [(Int, Bool)]) -> F64 {
  var total = 0.0
  for index, amplitude in state {
    if outcome.all(((bit, value)) => is_set(index, bit) == value) { total += amplitude.weight() }
  }

  total
}

// Returns the state once a bit has been measured to have this value. The bit stays in the array.
pub fn collapsed(state: [Amplitude], bit: Int, value: Bool) -> List<Amplitude> {
  length = probability(state, [(bit, value)]).sqrt()
  List.filled_by(state.size, k => if is_set(k, bit) == value { state[k] / length } else { nought })
}

// Applies each operator to a copy of the state, and returns the copy's inner product with it.
pub fn expectation(state: [Amplitude], factors: [(Int, Pauli)]) -> F64 {
  var turned = copy state
  for (bit, pauli) in factors {
    apply(
      edit turned,
      match pauli {
        :x => Gate.x
        :y => Gate.y
        :z => Gate.z
      },
      [],
      bit,
    )
  }

  List.filled_by(state.size, k => (state[k].conjugate() * turned[k]).re).sum()
}

// Returns the reduced density matrix of these bits, one row after another. It tries every two
// amplitudes, and counts those whose other bits all agree.
pub fn density_matrix(state: [Amplitude], bits: [Int]) -> List<Amplitude> {
  size = 1 << bits.size
  var entries = List.filled(size * size, nought)
  labels = List.filled_by(state.size, index => label(index, bits))
  for a, (row, rest) in labels {
    for b, (column, other_rest) in labels {
      if rest == other_rest {
        entries[size * row + column] += state[a] * state[b].conjugate()
      }
    }
  }

  entries
}

// Returns the number that these bits of an index spell, and the index without them.
fn label(index: Int, bits: [Int]) -> (Int, Int) {
  var number = 0, rest = index
  for bit in bits {
    number = 2 * number + Int(is_set(index, bit))
    if is_set(index, bit) { rest -= 1 << bit }
  }

  (number, rest)
}

// Whether the package's matrix is square, and has these entries, one row after another.
pub fn is_matrix(matrix: [List<Complex>], entries: [Amplitude]) -> Bool {
  matrix.all(row => row.size == matrix.size)
    and are_close(matrix.flatten().map(entry => Amplitude { re: entry.re, im: entry.im }), entries)
}
