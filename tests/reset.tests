// Tests resetting a qubit. test/memory.sh resets one of a group that fills 256 MB.

import qubits { Complex, Gate, Qubit, Report, Simulator }
import ../plain { is_close }
import ./helpers { bell_pair, expectation_of, gibibyte, tangle }

data Holder { qubit: Qubit }

test "a lone qubit in any state becomes 0, though the limit is full" (seed: Int) {
  var sim = Simulator.new(seed, 32)
  a = sim.allocate(())
  if each(some(Gate.x), some(Gate.h), some(Gate.ry(1.0)), none) is some(gate) { sim.apply(gate, a) }
  for _ in 0..each(1, 2) { sim.reset(a) }
  expect sim.probability(a) == 0.0
  if each(false, true) { expect not sim.measure(a) }

  sim.apply(:h, a)
  expect is_close(expectation_of(sim, [(a, :x)]), 1.0) and sim.totals == Report {}
}

test "a reset halves a full array at once, and the others stay together" (seed: Int) {
  var sim = Simulator.new(seed, 128)
  (a, b) = bell_pair(edit sim)
  t = sim.allocate((a, b))
  for _ in 0..2 { sim.cnot(a, t, b) }
  sim.apply(:x, t)
  expect sim.bytes_used() == 128

  sim.reset(t)
  expect sim.probability(t) == 0.0 and sim.array_size(t) == 2 and sim.array_size(a) == 4
  expect sim.qubit_count() == 3 and sim.group_count() == 2 and sim.bytes_used() == 96
  expect sim.totals == Report {}
  expect is_close(expectation_of(sim, [(a, :x), (b, :x)]), 1.0)
  expect is_close(expectation_of(sim, [(a, :z), (b, :z)]), 1.0)
  expect sim.is_exact(a) and sim.is_exact(b) and sim.is_exact(t)
}

test "a stored handle still works, and what's abandoned stays until a collection" (seed: Int) {
  var sim = Simulator<Holder>.new(seed, gibibyte)
  q = sim.allocate(())
  ref = sim.store(Holder { qubit: q })
  sim.apply(:x, q)
  g = sim.allocate(ref)
  if each(false, true) { sim.cnot(q, g, ref) }

  sim.reset(q)
  stored = sim.object(ref)?.qubit else panic("a reset frees no object")
  expect stored == q and sim.probability(stored) == 0.0 and sim.has(g)
  expect sim.collect(ref) == Report { collections: 1, dropped_groups: 1, dropped_qubits: 1 }
  expect sim.has(q) and not sim.has(g)
}

test "a collected or foreign qubit isn't reset, and nor is a copy's original" (seed: Int) {
  var sim = Simulator.new(seed, gibibyte), other = Simulator.new(seed ^ 1, gibibyte)
  a = sim.allocate(())
  f = other.allocate(())  // It has the same number as `a`.
  g = sim.allocate(a)
  sim.collect(a)
  sim.apply(:x, a)
  other.apply(:x, f)
  expect sim.reset(g) fails :collected(g)
  expect sim.reset(f) fails :foreign(f)
  expect sim.probability(a) == 1.0 and other.probability(f) == 1.0 and not sim.has(g)

  var twin = copy sim
  twin.reset(a)
  expect twin.probability(a) == 0.0 and sim.probability(a) == 1.0
}

test "one check qubit serves for 100,000 rounds with no collection" {
  var sim = Simulator.new(1, 256), held = List<Qubit>()
  for _ in 0..4 { held.push(sim.allocate(held)) }
  c = held[3]
  sim.apply(:x, held[0])
  for round in 0..100_000 {
    sim.cnot(held[round % 2], c, held)
    sim.cnot(held[round % 2 + 1], c, held)
    expect sim.probability(c) == if round % 2 == 0 { 1.0 } else { 0.0 }
    sim.reset(c)
  }

  expect sim.qubit_count() == 4 and sim.group_count() == 2 and sim.bytes_used() == 160
  expect sim.totals == Report {}
}

test "resetting half of a Bell pair makes the other half inexact, until that's reset" (seed: Int) {
  var sim = Simulator.new(seed, 64)
  (a, b) = bell_pair(edit sim)

  sim.reset(a)
  expect sim.probability(a) == 0.0 and sim.bytes_used() == 64
  expect is_close(expectation_of(sim, [(b, :z)]).abs(), 1.0)
  expect sim.is_exact(a) and not sim.is_exact(b)

  sim.reset(b)
  expect sim.probability(b) == 0.0 and sim.is_exact(b)
}

test "a reset leaves the others exact just if its other outcome's chance is below 10^-20" {
  // These give chances of 0.9 and 1.1 times that.
  (angle, stays_exact) = each((1.9e-10, true), (2.1e-10, false))
  var sim = Simulator.new(1, gibibyte)
  a = sim.allocate(())
  t = sim.allocate(a)
  sim.cnot(a, t, ())
  if each(false, true) { sim.apply(:x, t) }
  sim.apply(:ry(angle), t)
  sim.reset(t)
  expect sim.is_exact(a) == stays_exact and sim.is_exact(t)
}

// A run has one of just two results. Weighting those by their true chances leaves no sampling
// error, so how often each comes up is checked apart from that.
test "averaged over seeds, a reset leaves the others' density matrix as it was" {
  place = each(0..4)
  var untouched = Simulator.new(0, gibibyte), results = List<List<Complex>>()
  var kept = tangle(edit untouched)
  chance_of_one = untouched.probability(kept.remove(place))
  before = untouched.density_matrix(kept).flatten()
  for seed in 0..2000 {
    var sim = Simulator.new(seed, gibibyte)
    var others = tangle(edit sim)
    sim.reset(others.remove(place))
    results.push(sim.density_matrix(others).flatten())
  }

  first = results[0]
  second = results.first_where(result => result != first) else panic("both outcomes come up")
  expect results.all(result => result == first or result == second)

  share = F64(results.count(result => result == first)) / 2000.0
  expect [chance_of_one, 1.0 - chance_of_one].any(chance => {
    gaps = List.filled_by(64, k => first[k] * chance + second[k] * (1.0 - chance) - before[k])
    gaps.all(gap => is_close(gap.re, 0.0) and is_close(gap.im, 0.0))
      and (share - chance).abs() < 4.0 * (chance * (1.0 - chance) / 2000.0).sqrt()
  })
}
