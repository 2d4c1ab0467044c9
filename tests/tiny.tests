// Tests amplitudes that have become tiny. test/speed.sh times them.

import qubits { Complex, Simulator }
import ../plain { is_set }
import ./helpers { gibibyte }

test "a qubit that has decayed for long enough is exactly 0" {
  set_time_limit(120s)
  var sim = Simulator.new(each(0..=5), 128)
  s = sim.allocate(())
  sim.apply(:h, s)
  for _ in 0..100_000 {
    bath = sim.allocate(s)
    sim.controlled(:ry(1.0), [s], bath, s)
    sim.cnot(bath, s, s)
  }

  sim.collect(s)
  entries = sim.density_matrix([s]).flatten()
  expect entries == [1.0, 0.0, 0.0, 0.0].map(re => Complex { re })
}

fn has_12_digits(found: F64, expected: F64) -> Bool { (found / expected - 1.0).abs() < 1e-12 }

type Exponent = Int where 0 <= it <= 150

// An entry is a product of one amplitude from each side of each qubit.
test "a matrix of separate qubits keeps each entry, unless it's too small for a normal float" (
  exponents: [Exponent; 4],
) {
  var sim = Simulator.new(1, gibibyte)
  held = List.filled_by(4, _ => sim.allocate(()))
  for k, qubit in held { sim.apply(:ry(2e-1 * F64(0.1).powi(exponents[k])), qubit) }
  for row, entries in sim.density_matrix(held) {
    for column, entry in entries {
      var expected = 1.0
      for k, exponent in exponents {
        half = 1e-1 * F64(0.1).powi(exponent)
        for index in [row, column] {
          expected *= if is_set(index, 3 - k) { half.sin() } else { half.cos() }
        }
      }

      expect entry.im == 0.0
      expect if expected < F64.smallest_normal() {
        entry.re == 0.0
      } else {
        has_12_digits(entry.re, expected)
      }
    }
  }
}

test "a tiny chance keeps its digits" {
  var sim = Simulator.new(1, gibibyte)
  a = sim.allocate(())
  b = sim.allocate(a)
  sim.apply(:ry(2e-40), a)
  sim.controlled(:ry(2e-40), [a], b, ())
  expect has_12_digits(sim.probability(a), 1e-80) and has_12_digits(sim.probability(b), 1e-160)
}

fn chance_after(count: Int, angle: F64) -> F64 {
  var sim = Simulator.new(1, gibibyte)
  qubit = sim.allocate(())
  for _ in 0..count { sim.apply(:ry(angle), qubit) }
  sim.probability(qubit)
}

test "a part that was taken as 0 stays so, though the same turn in larger steps is kept" {
  expect chance_after(1000, 1e-152) == 0.0
  expect has_12_digits(chance_after(1, 1e-149), 2.5e-299)
  expect has_12_digits(chance_after(250, 4e-152), 2.5e-299)
}
