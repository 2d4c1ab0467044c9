// Pins the outcomes that a seed gives, since researchers' saved results depend on them. A change to
// which calls take a draw, or to the order that a collection measures in, shows here.

import qubits { Qubit, Simulator }
import ./helpers { bell_pair, gibibyte }

// Returns a digit for a qubit whose value is certain.
fn digit(sim: Simulator, qubit: Qubit) -> Text { "{sim.probability(qubit)}" }

const hidden_digits = "111110111011001100011011"

test "a lone qubit's measurements have their saved outcomes" {
  var sim = Simulator.new(7, gibibyte), digits = ""
  qubit = sim.allocate(())
  for _ in 0..24 {
    sim.reset(qubit)
    sim.apply(:h, qubit)
    digits.add_int(Int(sim.measure(qubit)))
  }

  expect digits == "001000010011000110101111"
}

// Makes 24 pairs in turn, and returns what's left of each once half of it is reset or collected.
fn survivors(edit sim: Simulator, resets: Bool) -> Text {
  List
    .filled_by(24, _ => {
      (a, b) = bell_pair(edit sim)
      if resets { sim.reset(b) } else { sim.collect(a) }
      digit(sim, a)
    })
    .join("")
}

test "collections and resets have the same saved outcomes" {
  var sim = Simulator.new(7, gibibyte)
  expect survivors(edit sim, resets: each(false, true)) == hidden_digits
}

test "resetting a lone qubit takes no draw" {
  var sim = Simulator.new(7, gibibyte)
  lone = sim.allocate(())
  sim.apply(:h, lone)
  sim.reset(lone)
  expect survivors(edit sim, resets: true) == hidden_digits
}

test "resetting a qubit in a group takes one draw, though its outcome is certain" {
  var sim = Simulator.new(7, gibibyte)
  first = sim.allocate(())
  sim.cnot(first, sim.allocate(()), ())
  sim.reset(first)
  expect survivors(edit sim, resets: true) == "111101110110011000110110"
}

test "one collection of many groups has its saved outcomes, whatever order the roots are in" {
  var sim = Simulator.new(7, gibibyte)
  held = List.filled_by(24, _ => bell_pair(edit sim).0)
  expect sim.collect(each(held, held.reversed())).measured_qubits == 24
  expect held.map(a => digit(sim, a)).join("") == hidden_digits
}
