// Teleports half of an entangled pair along a relay of 100 stations, in 4 KB of memory.
//
// Each hop uses two new qubits, and abandons two that share an array with the pair. With no
// collector, the 202 qubits would need an array of 2^202 amplitudes.

import qubits { Qubit, Simulator, Traced, both }

const hops = 100
const memory_limit = 4096

// The program's own objects. The collector finds the qubits in them with no help.
data Relay { message: Qubit, witness: Qubit }

// Returns a qubit that has the message's state. Quantum gates make the corrections that would
// usually follow two measurements, so the program never measures or frees the qubits that it
// leaves.
fn teleport(edit sim: Simulator, message: Qubit, roots: any Traced) -> Qubit {
  near = sim.allocate(both(roots, message))
  far = sim.allocate(both(roots, [message, near]))
  working = [message, near, far]
  held = both(roots, working)

  sim.apply(:h, near)
  sim.cnot(near, far, held)
  sim.cnot(message, near, held)
  sim.apply(:h, message)
  sim.cnot(near, far, held)
  sim.controlled(:z, [message], far, held)
  far
}

fn main() {
  var sim = Simulator.new(seed: 2027, memory_limit: memory_limit)
  witness = sim.allocate(())
  var relay = Relay { witness, message: sim.allocate(witness) }
  sim.apply(:h, relay.witness)
  sim.cnot(relay.witness, relay.message, relay)

  for hop in 1..=hops {
    relay.message = teleport(edit sim, relay.message, relay)
    if hop <= 6 or hop == hops {
      Console.print("hop {hop}: {usage(sim)}, {sim.totals.measured_qubits} reclaimed")
    }
  }

  sim.collect(relay)
  Console.print("after a last collection: {usage(sim)}")

  // Undoing the first two gates is only sure to give 00 if the pair is still entangled.
  sim.cnot(relay.witness, relay.message, relay)
  sim.apply(:h, relay.witness)
  fidelity = sim.joint_probability([(relay.witness, false), (relay.message, false)])
  Console.print("the pair arrived with fidelity {fidelity.to_fixed(12)}")
}

fn usage(sim: Simulator) -> Text {
  "{sim.qubit_count().with_noun("qubit", "qubits")} in {sim.bytes_used()} bytes"
}
