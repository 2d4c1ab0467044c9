// Tests which qubits are exact, and which depend on a hidden outcome.

import qubits { Report, Simulator }
import ../plain { is_close }
import ./helpers { bell_pair, entangled, expectation_of, gibibyte }

test "a hidden outcome spreads through merges, and measuring a qubit clears just that one" (
  seed: Int,
) {
  var sim = Simulator.new(seed, gibibyte)
  triple = entangled(edit sim, 3, ())
  (a, b) = (triple[0], triple[1])
  e = sim.allocate(())
  _ = entangled(edit sim, 2, ())
  expect sim.is_exact(a) and is_close(expectation_of(sim, [(a, :z)]), 0.0)

  sim.collect((a, b, e))
  twin = copy sim
  expect not sim.is_exact(a) and not sim.is_exact(b) and sim.is_exact(e)
  expect not twin.is_exact(a) and not twin.is_exact(b) and twin.is_exact(e)
  expect is_close(expectation_of(sim, [(a, :z)]).abs(), 1.0)
  expect is_close(expectation_of(sim, [(a, :z), (b, :z)]), 1.0)

  d = sim.allocate(())
  expect sim.is_exact(d)
  sim.cnot(d, a, ())
  expect not sim.is_exact(d)

  _ = sim.measure(a)
  expect sim.is_exact(a) and not sim.is_exact(b) and not sim.is_exact(d)
}

test "an ancilla costs nothing if its other outcome's chance is below 10^-20" {
  // The middle two give chances of 0.9 and 1.1 times that.
  (angle, stays_exact) =
    each((0.0, true), (1e-11, true), (1.9e-10, true), (2.1e-10, false), (1e-9, false))
  var sim = Simulator.new(1, gibibyte)
  (a, t) = bell_pair(edit sim)
  sim.cnot(a, t, ())
  if each(false, true) { sim.apply(:x, t) }
  sim.apply(:ry(angle), t)
  expect sim.collect(a) == Report { collections: 1, measured_qubits: 1 }
  expect sim.is_exact(a) == stays_exact
  expect is_close(expectation_of(sim, [(a, :x)]), 1.0)
}

test "a certain outcome doesn't make up for an uncertain one" {
  var sim = Simulator.new(1, gibibyte)
  triple = entangled(edit sim, 3, ())  // Once one is measured, the next is certain.
  if each(false, true) { sim.collect(triple[..2]) }
  sim.collect(triple[0])
  expect sim.totals.measured_qubits == 2 and not sim.is_exact(triple[0])
}

test "a merge is inexact whichever part was, and a lone qubit is exact once it's measured" {
  var sim = Simulator.new(1, gibibyte)
  tainted = entangled(edit sim, each(2, 4), ())[1..]
  sim.collect(tainted)
  clean = entangled(edit sim, 2, ())
  var twin = copy sim
  _ = twin.measure(tainted[0])
  expect twin.is_exact(tainted[0])

  sim.cnot(clean[0], tainted[0], ())
  expect (clean + tainted).all(qubit => not sim.is_exact(qubit))
}

test "a visible outcome leaves the rest of an exact group exact" {
  var sim = Simulator.new(1, gibibyte)
  triple = entangled(edit sim, 3, ())
  _ = sim.measure(triple[1])
  expect triple.all(qubit => sim.is_exact(qubit))
}

test "a collected or foreign qubit is refused" {
  var sim = Simulator.new(1, gibibyte), other = Simulator.new(2, gibibyte)
  g = sim.allocate(())
  f = other.allocate(())
  sim.collect(())
  expect sim.is_exact(g) fails :collected(g)
  expect sim.is_exact(f) fails :foreign(f)
}
