// Tests reading out observables, with values that are known from textbooks.

import qubits { Pauli, Qubit, Report, Simulator, Term }
import ../plain { Amplitude, is_close, is_matrix }
import ./helpers { bell_pair, expectation_of, gibibyte }

// Returns two separate qubits. The first is 1, and the second has a Y of 1.
fn one_and_plus_i(edit sim: Simulator) -> (Qubit, Qubit) {
  p = sim.allocate(())
  q = sim.allocate(p)
  sim.apply(:x, p)
  sim.apply(:h, q)
  sim.apply(:s, q)
  (p, q)
}

// Returns a live qubit, one that has been collected, and a foreign one.
fn live_gone_and_foreign(edit sim: Simulator) -> (Qubit, Qubit, Qubit) {
  var other = Simulator.new(99, gibibyte)
  live = sim.allocate(())
  gone = sim.allocate(())
  sim.collect(live)
  (live, gone, other.allocate(()))
}

test "a Bell pair has its correlations, and their sum" {
  var sim = Simulator.new(1, gibibyte)
  (a, b) = bell_pair(edit sim)
  expect is_close(expectation_of(sim, [(a, :x), (b, :x)]), 1.0)
  expect is_close(expectation_of(sim, [(a, :y), (b, :y)]), -1.0)
  expect is_close(expectation_of(sim, [(a, :z), (b, :z)]), 1.0)
  expect is_close(expectation_of(sim, [(a, :z)]), 0.0)

  terms = [
    Term { weight: 2.0 },
    Term { weight: 0.5, factors: [(a, :x), (b, :x)] },
    Term { weight: -3.0, factors: [(a, :y), (b, :y)] },
    Term { weight: 1.0, factors: [(a, :z), (b, :z)] },
  ]

  expect is_close(sim.expectation(terms), 6.5)
  expect sim.expectation(terms[..1]) == 2.0 and sim.expectation([]) == 0.0
}

test "a term spans separate groups when the limit is full, and leaves them separate" {
  var sim = Simulator.new(1, 64)
  (p, q) = one_and_plus_i(edit sim)
  expect is_close(expectation_of(sim, [(q, :y)]), 1.0)
  expect is_close(expectation_of(sim, [(p, :z), (q, :y)]), -1.0)
  expect sim.group_count() == 2 and sim.totals == Report {}
}

test "a term can name 1,001 separate qubits" {
  var sim = Simulator.new(1, 32_032), held = List<Qubit>()
  for _ in 0..1001 { held.push(sim.allocate(held)) }
  for qubit in held { sim.apply(:x, qubit) }
  expect expectation_of(sim, held.map(qubit => (qubit, Pauli.z))) == -1.0
}

test "huge terms that cancel leave a small one as it was" {
  var sim = Simulator.new(1, gibibyte)
  (p, _) = one_and_plus_i(edit sim)
  huge = each(1e20, F64.max_value())
  plus = Term { weight: huge }
  minus = Term { weight: huge, factors: [(p, :z)] }
  expect sim.expectation([plus, plus, Term { weight: 0.1 }, minus, minus]) == 0.1
  expect sim.expectation([plus, plus]) == 2.0 * huge
}

test "a bad weight in any term is refused first, and then the first bad qubit" {
  var sim = Simulator.new(1, gibibyte)
  (a, g, f) = live_gone_and_foreign(edit sim)
  twice = Term { weight: 1.0, factors: [(a, :x), (a, :z)] }
  gone = Term { weight: 0.0, factors: [(g, :z)] }
  foreign = Term { weight: 1.0, factors: [(f, :z)] }
  expect sim.expectation([twice]) fails :repeated(a)
  expect sim.expectation([gone, foreign]) fails :collected(g)
  expect sim.expectation([foreign, gone]) fails :foreign(f)
  expect sim.expectation([twice, gone]) fails :repeated(a)

  bad = Term { weight: each(F64.nan(), F64.infinity(), -F64.infinity()) }
  expect sim.expectation([gone, foreign, bad]) fails :weight_not_finite
}

const half = Amplitude { re: 0.5, im: 0.0 }
const half_i = Amplitude { re: 0.0, im: 0.5 }

// Returns a square matrix's entries, which are 0 apart from these.
fn sparse(size: Int, given: [(Int, Int, Amplitude)]) -> List<Amplitude> {
  var entries = List.filled(size * size, plain.nought)
  for (row, column, entry) in given { entries[size * row + column] = entry }
  entries
}

test "a Bell pair's matrix has four corners, and half of the pair is mixed" {
  var sim = Simulator.new(1, gibibyte)
  (a, b) = bell_pair(edit sim)
  corners = [(0, 0, half), (0, 3, half), (3, 0, half), (3, 3, half)]
  expect is_matrix(sim.density_matrix([a, b]), sparse(4, corners))
  expect is_matrix(sim.density_matrix([a]), sparse(2, [(0, 0, half), (1, 1, half)]))
  expect is_matrix(sim.density_matrix([]), [plain.unit])
}

// Returns the matrix of a qubit whose Y is 1, in these two rows and columns of a larger one.
fn plus_i_block(size: Int, low: Int, high: Int) -> List<Amplitude> {
  sparse(size, [(low, low, half), (low, high, -half_i), (high, low, half_i), (high, high, half)])
}

test "a matrix spans separate groups when the limit is full, with the first qubit highest" {
  var sim = Simulator.new(1, 64)
  (p, q) = one_and_plus_i(edit sim)
  expect is_matrix(sim.density_matrix([q]), plus_i_block(2, 0, 1))
  expect is_matrix(sim.density_matrix([p, q]), plus_i_block(4, 2, 3))
  expect is_matrix(sim.density_matrix([q, p]), plus_i_block(4, 1, 3))
  expect sim.group_count() == 2 and sim.totals == Report {}
}

test "a matrix of 10 qubits counts toward neither the limit nor the load" {
  set_time_limit(120s)
  var sim = Simulator.new(1, 11 * 32), held = List<Qubit>()
  for _ in 0..10 { held.push(sim.allocate(held)) }
  sim.apply(:x, held[0])
  sim.apply(:h, held[9])
  sim.apply(:s, held[9])
  expect is_matrix(sim.density_matrix(held), plus_i_block(1024, 512, 513))

  held.push(sim.allocate(held))
  expect sim.totals == Report {} and sim.bytes_used() == 11 * 32
  expect sim.density_matrix(held) fails :too_many_qubits
}

test "too many qubits for a matrix are refused first, and then the first bad one" {
  var sim = Simulator.new(1, gibibyte)
  (a, g, f) = live_gone_and_foreign(edit sim)
  expect sim.density_matrix([a, f, g]) fails :foreign(f)
  expect sim.density_matrix([a, a, g]) fails :repeated(a)
  expect sim.density_matrix(List.filled(10, g)) fails :collected(g)
  expect sim.density_matrix(List.filled(11, g)) fails :too_many_qubits
}
