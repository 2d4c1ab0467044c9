// Tests amplitudes that have become tiny. test/speed.sh times them.

import qubits { Complex, Simulator }

test "a qubit that has decayed for long enough is exactly 0" {
  set_time_limit(120s)
  var sim = Simulator.new(each(0..=5), 128)
  s = sim.allocate(())
  sim.apply(:h, s)
  for _ in 0..100_000 {
    bath = sim.allocate(s)
    sim.controlled(:ry(1.0), [s], bath, s)
    sim.cnot(bath, s, s)
  }

  sim.collect(s)
  entries = sim.density_matrix([s]).flatten()
  expect entries == [1.0, 0.0, 0.0, 0.0].map(re => Complex { re })
}

fn has_12_digits(found: F64, expected: F64) -> Bool { (found / expected - 1.0).abs() < 1e-12 }

test "a tiny chance keeps its digits" {
  var sim = Simulator.new(1, 1 << 30)
  a = sim.allocate(())
  b = sim.allocate(a)
  sim.apply(:ry(2e-40), a)
  sim.controlled(:ry(2e-40), [a], b, ())
  expect has_12_digits(sim.probability(a), 1e-80) and has_12_digits(sim.probability(b), 1e-160)
}
