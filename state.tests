import random
import ./plain { Amplitude, are_close, is_set }

// Returns amplitudes that are all different, so that any mix-up of indexes shows.
fn scrambled(qubits: Int, seed: Int) -> List<Amplitude> {
  var rng = random.new(seed)
  amplitudes = List.filled_by(1 << qubits, _ => Amplitude { re: rng.normal(), im: rng.normal() })
  length = amplitudes.sum(amplitude => amplitude.weight()).sqrt()
  amplitudes.map(amplitude => amplitude / length)
}

fn state_of(amplitudes: [Amplitude], page_bits: PageBits) -> State {
  all_rows = amplitudes.chunks(2).map(pair => [pair[0].re, pair[0].im, pair[1].re, pair[1].im])
  pages = all_rows.chunks(1 << (page_bits - 1)).map(page => copy page)
  State { size: amplitudes.size, page_bits, pages }
}

// Whether the state has these amplitudes, in just the pages that they need.
fn State.holds(self, expected: [Amplitude]) -> Bool {
  var stored = List<Amplitude>()
  for row in @pages.flatten() {
    stored.extend([Amplitude { re: row[0], im: row[1] }, Amplitude { re: row[2], im: row[3] }])
  }

  @size == expected.size
    and @pages.all(page => 2 * page.size == min(@size, @page_size()))
    and are_close(stored, expected)
}

test "a new qubit is 0 or 1" {
  expect State(false, default_page_bits).holds([plain.unit, plain.nought])
  expect State(true, default_page_bits).holds([plain.nought, plain.unit])
}

test "every gate, target and set of controls agrees with the plain simulator" {
  page_bits = each(1, 3, 5, default_page_bits)
  target = each(0..5)
  var expected = scrambled(5, target)
  var state = state_of(expected, page_bits)
  for controls in 0..32 {
    if is_set(controls, target) { continue }
    control_bits = [0, 1, 2, 3, 4].filter(bit => is_set(controls, bit))
    for gate in plain.sample_gates {
      state.apply(gate.matrix(), target, controls)
      plain.apply(edit expected, gate, control_bits, target)
      expect state.holds(expected)
    }
  }
}
