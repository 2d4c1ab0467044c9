// Measures the most memory that the process really holds, first as it abandons millions of qubits,
// and then as it fills a memory limit of 256 MB again and again. It only runs on Linux.

import io
import qubits { Qubit, Simulator, both }

const count = 24

// There's room for one group of `count` qubits, and for one qubit that's about to join it.
const memory_limit = (16 << count) + 32

// This is for the program, its threads and the allocator's spare blocks, which take about 15 MB on
// four cores. A removal that freed nothing would take 128 MB.
const allowance = 32 << 20

data OverLimit { step: Text, peak_bytes: Int }

fn peak_bytes() -> Int {
  (_, rest) = io.read_text("/proc/self/status").cut_text("VmHWM:")
  kilobytes = rest?.words().first()?.to_int() else panic("Linux reports a process's peak memory")
  1024 * kilobytes
}

fn check(step: Str, sim: Simulator) {
  Console.print("{step}: {sim.bytes_used() >> 20} MB in use")
  check_peak(step, memory_limit + allowance)
}

fn check_peak(step: Str, most_bytes: Int) {
  Log.line("the peak so far is {peak_bytes() >> 20} MB")
  if peak_bytes() > most_bytes { fail OverLimit { step, peak_bytes: peak_bytes() } }
}

// Checks the parity of two held qubits five million times, with a new qubit each time.
fn abandon_checks() {
  var sim = Simulator.new(1, 64 << 20), held = List<Qubit>(), most_qubits = 0
  for _ in 0..3 { held.push(sim.allocate(held)) }
  for round in 0..5_000_000 {
    parity = sim.allocate(held)
    most_qubits = max(most_qubits, sim.qubit_count())
    sim.cnot(held[round % 2], parity, held)
    sim.cnot(held[round % 2 + 1], parity, held)
    _ = sim.measure(parity)
  }

  step = "abandon five million checks"
  Console.print("{step}: at most {most_qubits} qubits, {sim.totals.measured_qubits} measured")
  check_peak(step, 32_000_000)
}

// Adds qubits to a group until it has this many. Each is the control of the gate that merges it, so
// that the smaller group is named first.
fn grow(edit sim: Simulator, edit group: List<Qubit>, size: Int, others: [Qubit]) {
  while group.size < size {
    qubit = sim.allocate(both(group, others))
    sim.apply(:h, qubit)
    if group.first() is some(first) { sim.cnot(qubit, first, both(group, others)) }
    group.push(qubit)
  }
}

fn main() {
  abandon_checks()  // This has to come first, since the peak never goes down.

  var sim = Simulator.new(1, memory_limit), large = List<Qubit>()
  grow(edit sim, edit large, count, [])
  check("build one group", sim)

  // A lane, a row and a page are each picked by different code.
  for bit in [0, 8, count - 1] {
    sim.apply(:h, large[bit])
    _ = sim.probability(large[bit])
    large.remove(bit)
    sim.collect(large)
    check("remove bit {bit}", sim)

    // The allocator keeps what's freed, so only using it again shows that it was given back.
    var second = List<Qubit>()
    grow(edit sim, edit second, count - 1, large)
    check("build a second group in the half that it freed", sim)

    grow(edit sim, edit large, count, [])
    check("abandon that, and grow the first again", sim)
  }

  _ = sim.measure(large[3])
  check("measure a qubit", sim)

  var small = List<Qubit>()
  for _ in 0..1 << (count - 11) {
    var group = List<Qubit>()
    grow(edit sim, edit group, 11, small)
    small.extend(group)
  }

  check("abandon it all, and build groups that are smaller than a page", sim)
}
