import math { tau }
import random
import sim
import ./complex { Complex }
import ./gates { Gate, Pauli }
import ./plain { Amplitude, are_close, is_close, is_set }

// Returns amplitudes that are all different, so that any mix-up of indexes shows.
fn scrambled(qubits: Int, seed: Int) -> List<Amplitude> {
  var rng = random.new(seed)
  amplitudes = List.filled_by(1 << qubits, _ => Amplitude { re: rng.normal(), im: rng.normal() })
  length = amplitudes.sum(amplitude => amplitude.weight()).sqrt()
  amplitudes.map(amplitude => amplitude / length)
}

fn state_of(amplitudes: [Amplitude], page_bits: PageBits) -> State {
  all_rows = amplitudes.chunks(2).map(pair => [pair[0].re, pair[0].im, pair[1].re, pair[1].im])
  pages = all_rows.chunks(1 << (page_bits - 1)).map(page => copy page)
  State { size: amplitudes.size, page_bits, pages }
}

fn State.stored(self) -> List<Amplitude> {
  var stored = List<Amplitude>()
  for row in @pages.flatten() {
    stored.extend([Amplitude { re: row[0], im: row[1] }, Amplitude { re: row[2], im: row[3] }])
  }

  stored
}

// Whether the state has these amplitudes, in just the pages that they need.
fn State.holds(self, expected: [Amplitude]) -> Bool {
  @size == expected.size
    and @pages.all(page => 2 * page.size == min(@size, @page_size()))
    and are_close(@stored(), expected)
}

test "a new qubit is 0 or 1" {
  expect State(false, default_page_bits).holds([plain.unit, plain.nought])
  expect State(true, default_page_bits).holds([plain.nought, plain.unit])
}

test "every gate, target and set of controls agrees with the plain simulator" {
  page_bits = each(2, 3, 5, default_page_bits)
  target = each(0..5)
  var expected = scrambled(5, target)
  var state = state_of(expected, page_bits)
  for controls in 0..32 {
    if is_set(controls, target) { continue }
    control_bits = [0, 1, 2, 3, 4].filter(bit => is_set(controls, bit))
    for gate in plain.sample_gates {
      state.apply(gate.matrix(), target, controls)
      plain.apply(edit expected, gate, control_bits, target)
      expect state.holds(expected)
    }
  }
}

// A tiny angle's cosine is exactly 1, as a phase gate's first entry is, and a whole turn negates a
// rotation, which shows once it's controlled.
test "tiny, whole and huge angles agree with the plain simulator" {
  angle = each(0.0, 1e-9, tau, -tau - 1.0, 1e6, F64.max_value())
  gate = each(Gate.phase(angle), :rx(angle), :ry(angle), :rz(angle))
  var expected = scrambled(2, 1)
  var state = state_of(expected, default_page_bits)
  state.apply(gate.matrix(), 0, 0b10)
  plain.apply(edit expected, gate, [1], 0)
  expect state.holds(expected) and is_close(plain.probability(state.stored(), []), 1.0)
}

// The largest number that a generator can draw.
const last_draw = 0.9999999999999999

test "joining multiplies every two amplitudes" {
  page_bits = each(2, 3, 5, default_page_bits)
  low = scrambled(each(1..=4), 1)
  high = scrambled(each(1..=4), 2)
  var state = state_of(low, page_bits)
  state.join(state_of(high, page_bits))
  expect state.holds(plain.joined(low, high))
}

test "every pattern has the plain simulator's probability" {
  amplitudes = scrambled(4, 3)
  state = state_of(amplitudes, each(2, 3, default_page_bits))
  for mask in 0..16 {
    for value in 0..16 {
      outcome = [0, 1, 2, 3].filter(bit => is_set(mask, bit)).map(bit => (bit, is_set(value, bit)))
      expect is_close(state.probability(mask, value & mask), plain.probability(amplitudes, outcome))
    }
  }
}

test "every product of Pauli operators has the plain simulator's expectation value" {
  amplitudes = scrambled(5, 4)
  state = state_of(amplitudes, each(2, 3, default_page_bits))
  for flips in 0..32 {
    for signs in 0..32 {
      var factors = List<(Int, Pauli)>()
      for bit in 0..5 {
        match (is_set(flips, bit), is_set(signs, bit)) {
          (true, false) => factors.push((bit, :x))
          (true, true) => factors.push((bit, :y))
          (false, true) => factors.push((bit, :z))
          (false, false) => {}
        }
      }

      expect is_close(state.expectation(flips, signs), plain.expectation(amplitudes, factors))
    }
  }
}

test "every set of bits, in any order, has the plain simulator's density matrix" {
  amplitudes = scrambled(6, 6)
  state = state_of(amplitudes, each(2, 3, 4, default_page_bits))
  var rng = random.new(1)
  for mask in 0..64 {
    var bits = List.filled_by(6, bit => Bit(bit)).filter(bit => is_set(mask, bit))
    rng.shuffle(edit bits)
    expected = plain.density_matrix(amplitudes, bits.map(bit => Int(bit)))
    expect plain.is_matrix(state.density_matrix(bits), expected)
  }
}

test "a reading isn't changed by a length that has drifted" {
  amplitudes = scrambled(3, 5)
  drifted = state_of(amplitudes.map(amplitude => amplitude * 1.000001), 2)
  expect is_close(
    drifted.expectation(0b101, 0b110),
    state_of(amplitudes, 2).expectation(0b101, 0b110),
  )

  expect plain.is_matrix(drifted.density_matrix([0, 2]), plain.density_matrix(amplitudes, [0, 2]))
}

test "a removal keeps the half that was measured, and the draw picks it by its chance" {
  qubits = each(2..=5)
  bit = each(0..qubits)
  outcome = each(false, true)
  amplitudes = scrambled(qubits, bit)
  var state = state_of(amplitudes, each(2, 3, default_page_bits))
  chance_of_one = plain.probability(amplitudes, [(bit, true)])
  removed = state.remove(bit, chance_of_one + if outcome { -1e-12 } else { 1e-12 })
  expect removed.value == outcome
  expect is_close(removed.other_chance, plain.probability(amplitudes, [(bit, not outcome)]))

  var expected = List<Amplitude>()
  for index, amplitude in plain.collapsed(amplitudes, bit, outcome) {
    if is_set(index, bit) == outcome { expected.push(amplitude) }
  }

  expect 2 * expected.size == amplitudes.size and state.holds(expected)
}

// Each of a draw's two ends gives one outcome, so weighting them covers all the hidden outcomes
// with no sampling error. Equal density matrices agree on every later experiment too.
test "averaged over both outcomes, a removal leaves the others' density matrix as it was" {
  bit = each(0..4)
  page_bits = each(2, 3, default_page_bits)
  before = scrambled(4, 7)
  var if_one = state_of(before, page_bits), if_zero = state_of(before, page_bits)
  chance_of_one = if_one.probability(1 << bit, 1 << bit)
  expect if_one.remove(bit, 0.0).value and not if_zero.remove(bit, last_draw).value

  indexes = List.filled_by(16, index => index)
  zeros = indexes.filter(index => not is_set(index, bit)).map(index => before[index])
  ones = indexes.filter(index => is_set(index, bit)).map(index => before[index])
  for row in 0..8 {
    for column in 0..8 {
      average = density(if_one.stored(), row, column) * chance_of_one
        + density(if_zero.stored(), row, column) * (1.0 - chance_of_one)
      expect are_close([average], [density(zeros, row, column) + density(ones, row, column)])
    }
  }
}

fn density(amplitudes: [Amplitude], row: Int, column: Int) -> Amplitude {
  amplitudes[row] * Amplitude { re: amplitudes[column].re, im: -amplitudes[column].im }
}

test "no draw picks an impossible outcome, even after the length has drifted" {
  value = each(false, true)
  drift = each(0.999999, 1.000001)
  drifted = scrambled(2, 5).map(amplitude => amplitude * drift)
  var state = state_of(drifted, default_page_bits)
  state.join(State(value, default_page_bits))
  expect state.remove(2, each(0.0, last_draw)) == Outcome { value, other_chance: 0.0 }
}

test "an outcome that's all but impossible still leaves a state of length 1" {
  rare = Amplitude { re: 0.0, im: each(1e-9, 1e-150) }
  var state = state_of([plain.unit, plain.nought, rare * 0.6, rare * 0.8], default_page_bits)
  expect state.remove(1, 0.0) == Outcome { value: true, other_chance: 1.0 }
  expect state.holds([Amplitude { re: 0.0, im: 0.6 }, Amplitude { re: 0.0, im: 0.8 }])
}

// Returns 0, or a number of any size up to 1. Many are just above or below 1e-152.
fn any_size(edit rng: random.Rng) -> F64 {
  exponent = [0, rng.below(330), rng.between(150, 154), rng.between(74, 78), 999][rng.below(5)]
  (2.0 * rng.float() - 1.0) * F64(0.1).pow(F64(exponent))
}

// A part is taken as 0 just if its size is below 1e-152.
fn as_stored(amplitude: Amplitude) -> Amplitude {
  Amplitude {
    re: if amplitude.re.abs() < 1e-152 { 0.0 } else { amplitude.re },
    im: if amplitude.im.abs() < 1e-152 { 0.0 } else { amplitude.im },
  }
}

fn of_any_sizes(qubits: Int, edit rng: random.Rng) -> List<Amplitude> {
  List.filled_by(1 << qubits, _ => as_stored(Amplitude {
    re: any_size(edit rng),
    im: any_size(edit rng),
  }))
}

fn times(entry: Complex, amplitude: Amplitude) -> Amplitude {
  Amplitude { re: entry.re, im: entry.im } * amplitude
}

// These compare exactly, since any tolerance would hide the parts that they're about.
test "a gate of any angle takes just the parts below 1e-152 as 0" (seed: Int) {
  var rng = random.new(seed)
  before = of_any_sizes(4, edit rng)
  angle = any_size(edit rng)
  (target, controls) = (rng.below(4), rng.below(16))
  mask = controls & ~(1 << target)
  for gate in plain.sample_gates + [Gate.phase(angle), :rx(angle), :ry(angle), :rz(angle)] {
    var state = state_of(before, 2 + rng.below(3))
    state.apply(gate.matrix(), target, mask)
    for index, found in state.stored() {
      [from_zero, from_one] = gate.matrix()[(index >> target) & 1]
      turned = times(from_zero, before[index & ~(1 << target)])
        + times(from_one, before[index | (1 << target)])
      expect found == if (index & mask) == mask { as_stored(turned) } else { before[index] }
    }
  }
}

test "a join takes just the parts below 1e-152 as 0" (seed: Int) {
  var rng = random.new(seed)
  low = of_any_sizes(rng.between(1, 4), edit rng)
  high = of_any_sizes(rng.between(1, 3), edit rng)
  page_bits = 2 + rng.below(3)
  var state = state_of(low, page_bits)
  state.join(state_of(high, page_bits))
  expect state.stored() == plain.joined(low, high).map(amplitude => as_stored(amplitude))
}

test "a removal loses no part, however unlikely its outcome was" (seed: Int) {
  var rng = random.new(seed)
  bit = rng.below(4)
  size = each(0.1, 1e-76, 1e-151)
  var before = of_any_sizes(4, edit rng)
  for index, edit amplitude in before {
    amplitude = as_stored(amplitude * if is_set(index, bit) { size } else { 0.1 })
  }

  before[15].re = size
  var state = state_of(before, 2 + rng.below(3))
  expect state.remove(bit, 0.0).value
  collapsed = plain.collapsed(before, bit, true)
  kept = List.filled_by(16, index => index).filter(index => is_set(index, bit))
  for k, found in state.stored() {
    expected = collapsed[kept[k]]
    expect (found.re - expected.re).abs() <= 1e-12 * expected.re.abs()
    expect (found.im - expected.im).abs() <= 1e-12 * expected.im.abs()
  }
}

test "a removal leaves no part whose square is subnormal, even after the length has drifted" {
  var amplitudes = List.filled(16, Amplitude { re: 1e-152, im: -1e-152 })
  amplitudes[0].re = each(0.999999, 1.000001)
  var state = state_of(amplitudes, 2)
  expect not state.remove(each(0..4), last_draw).value  // That's a lane, a row and two pages.
  for part in state.pages.flatten().flat_map(row => copy row[..]) {
    expect part == 0.0 or part * part >= F64.smallest_normal()
  }
}

test "a part of exactly 1e-152 is kept, and the next smaller isn't" {
  below = F64.from_bits(F64(1e-152).bits() - 1)
  var state = State(false, default_page_bits)
  state.apply([[complex.one, complex.zero], [Complex { re: 1e-152, im: below }, complex.one]], 0, 0)
  expect state.stored()[1] == Amplitude { re: 1e-152, im: 0.0 }
}

test "full-sized pages agree with the plain simulator" {
  var expected = plain.joined(scrambled(13, 1), scrambled(2, 2))
  var state = state_of(scrambled(13, 1), default_page_bits)
  state.join(state_of(scrambled(2, 2), default_page_bits))
  state.apply(Gate.ry(0.3).matrix(), 14, 1 << 13)
  plain.apply(edit expected, :ry(0.3), [13], 14)
  expect state.pages.size == 2 and state.holds(expected)
}

// What a call may ask the heap for besides amplitudes, such as its lists of pages.
const bookkeeping = 1024

fn all_zero(qubits: Int) -> State {
  var state = State(false, default_page_bits)
  for _ in 1..qubits { state.join(State(false, default_page_bits)) }
  state
}

// Room that's reserved and never written doesn't show in a process's peak memory, but it does here.
test "a join reserves room for just the joined array, and reuses its full pages" {
  var state = all_zero(each(1, 7, 13, 14, 15))
  other = all_zero(each(1, 3))
  reused = if state.size >= state.page_size() { state.size } else { 0 }
  bytes = sim.bytes_allocated(() => state.join(other))
  expect 0 <= bytes - 16 * (state.size - reused) <= bookkeeping
}

test "a removal reserves room for just the half that's kept, or none if that's whole pages" {
  qubits = each(2, 8, 14, 15, 16)
  bit = each(0, 1, qubits - 1)
  var state = all_zero(qubits)
  bytes = sim.bytes_allocated(() => { _ = state.remove(bit, 0.5) })
  packed = if bit < default_page_bits { state.size } else { 0 }
  expect 0 <= bytes - 16 * packed <= bookkeeping
}

test "a gate or a reading copies no page" {
  var state = all_zero(15)
  bit = each(0, 1, 14)
  gate = each(Gate.h, Gate.t)
  expect sim.bytes_allocated(() => state.apply(gate.matrix(), bit, 0)) <= bookkeeping
  expect sim.bytes_allocated(() => { _ = state.probability(1 << bit, 0) }) <= bookkeeping
  expect sim.bytes_allocated(() => { _ = state.expectation(1 << bit, 0) }) <= bookkeeping
  expect sim.bytes_allocated(() => { _ = state.density_matrix([bit]) }) <= bookkeeping
}
