// Measures the most memory that the process really holds, first as it abandons millions of qubits,
// runs millions of seeds and traces millions of handles, and then as it fills a memory limit of
// 256 MB again and again. It only runs on Linux.

import io
import qubits { Pauli, Qubit, Ref, Simulator, Term, both, estimate }
import ./timing { check_time, time_of }

const count = 24

// There's room for one group of `count` qubits, and for one qubit that's about to join it.
const memory_limit = (16 << count) + 32

// This is for the program, its threads and the allocator's spare blocks, which take about 15 MB on
// four cores. A removal that freed nothing would take 128 MB.
const allowance = 32_000_000

data OverLimit { step: Text, peak_bytes: Int }

fn peak_bytes() -> Int {
  (_, rest) = io.read_text("/proc/self/status").cut_text("VmHWM:")
  kilobytes = rest?.words().first()?.to_int() else panic("Linux reports a process's peak memory")
  1024 * kilobytes
}

fn check(step: Str, sim: Simulator) {
  Console.print("{step}: {sim.bytes_used() >> 20} MB in use")
  check_peak(step, memory_limit)
}

// The process may have held this many bytes of arrays, and the allowance.
fn check_peak(step: Str, array_bytes: Int) {
  Log.line("the peak so far is {peak_bytes() >> 20} MB")
  if peak_bytes() > array_bytes + allowance { fail OverLimit { step, peak_bytes: peak_bytes() } }
}

// Checks the parity of two held qubits five million times, with a new qubit each time.
fn abandon_checks() {
  var sim = Simulator.new(1, 64 << 20), held = List<Qubit>(), most_qubits = 0
  for _ in 0..3 { held.push(sim.allocate(held)) }
  for round in 0..5_000_000 {
    parity = sim.allocate(held)
    most_qubits = max(most_qubits, sim.qubit_count())
    sim.cnot(held[round % 2], parity, held)
    sim.cnot(held[round % 2 + 1], parity, held)
    _ = sim.measure(parity)
  }

  step = "abandon five million checks"
  Console.print("{step}: at most {most_qubits} qubits, {sim.totals.measured_qubits} measured")
  check_peak(step, array_bytes: 0)
}

// Keeping each run's numbers would take 64 MB.
fn run_many_seeds() {
  found = estimate(1, 2_000_000, 32, (edit sim, seed) => {
    List.filled(4, F64(seed) + sim.probability(sim.allocate(())))
  }) catch error {
    panic("one qubit always fits, but {error}")
  }

  step = "run two million seeds"
  Console.print("{step}: the mean is {found[3].mean.to_fixed(6)}")
  check_peak(step, array_bytes: 0)
}

type Circuit = leaf(List<Qubit>, Ref?) | then(Frozen<Circuit>, Frozen<Circuit>)

// Collects with a root that names the same handles 2 to the power of `doublings` times.
fn trace_a_doubled_circuit(memory: Size, qubit_count: Size, has_ref: Bool, doublings: Int) {
  var sim = Simulator.new(1, memory)
  named = List.filled_by(qubit_count, _ => sim.allocate(()))
  var circuit = Frozen.of(Circuit.leaf(named, if has_ref { sim.store(()) } else { none }))
  for _ in 0..doublings { circuit = Frozen.of(Circuit.then(circuit, circuit)) }
  sim.collect(circuit)
  step = "trace a circuit that's doubled {doublings} times"
  Console.print("{step}: kept {sim.qubit_count()} and {sim.object_count()}")
  check_peak(step, array_bytes: 0)
}

type Links = Frozen<[Ref; 3000]>

// Each of 3,000 objects leads to all of them, by one array that they share.
fn trace_objects_that_share_their_links() {
  var sim = Simulator<Links?>.new(1, 1024)
  var refs = [sim.store(none); 3000]
  for edit ref in refs[1..] { ref = sim.store(none) }
  links = Frozen.of(refs)
  for ref in refs {
    if edit sim.object(ref) is some(object) { object = links }
  }

  sim.collect(refs[0])
  step = "trace objects that share their links"
  Console.print("{step}: kept {sim.object_count()}")
  check_peak(step, array_bytes: 0)
}

// Fills a limit of exactly 256 MB with qubits that are all 0 or all 1, and reads them. There are
// two runs, and there's only room for one of their simulators.
fn read_a_full_limit() {
  _ = estimate(1, 2, 16 << count, (edit sim, seed) => {
    var all: List<Qubit> = [sim.allocate(())]
    sim.apply(:h, all[0])
    for k in 1..count {
      all.push(sim.allocate(all))
      sim.cnot(all[0], all[k], all)
    }

    for y_count in [0, 2] {
      factors = List.filled_by(count, k => (all[k], if k < y_count { Pauli.y } else { Pauli.x }))
      step = "{y_count} y and the rest x"
      time = time_of(() => {
        Console.print("{step}: {sim.expectation([Term { weight: 1.0, factors }]).to_fixed(12)}")
      })

      check_time(step, time, 1s)
    }

    time = time_of(() => {
      entries = sim.density_matrix([all[0], all[count - 1]]).flatten()
      texts = entries.map(entry => "{entry.re.round_to(12)}+{entry.im.round_to(12)}i")
      Console.print("the ends' matrix: {texts.join(" ")}")
    })

    check_time("the ends' matrix", time, 1s)
    check("read with seed {seed}", sim)
    List<F64>()
  })
}

// Fills a limit of exactly 256 MB with qubits that are all 1, and resets one of them.
fn reset_in_a_full_limit(bit: Int) {
  var sim = Simulator.new(1, 16 << count)
  var all: List<Qubit> = [sim.allocate(())]
  sim.apply(:x, all[0])
  for k in 1..count {
    all.push(sim.allocate(all))
    sim.cnot(all[0], all[k], all)
  }

  qubit = all.remove(bit)
  step = "reset qubit {bit}"
  check_time(step, time_of(() => sim.reset(qubit)), 1s)
  Console.print("{step}: {sim.bytes_used()} bytes in use")

  ones = all.count(other => sim.probability(other) == 1.0)
  Console.print("its chance is {sim.probability(qubit)}, and {ones} others are still 1")
  check_peak(step, sim.memory_limit)
}

// Adds qubits to a group until it has this many. Each is the control of the gate that merges it, so
// that the smaller group is named first.
fn grow(edit sim: Simulator, edit group: List<Qubit>, size: Int, others: [Qubit]) {
  while group.size < size {
    qubit = sim.allocate(both(group, others))
    sim.apply(:h, qubit)
    if group.first() is some(first) { sim.cnot(qubit, first, both(group, others)) }
    group.push(qubit)
  }
}

fn main() {
  // These have to come first, since the peak never goes down.
  abandon_checks()
  run_many_seeds()
  trace_a_doubled_circuit(memory: 1024, qubit_count: 1, has_ref: false, doublings: 28)
  trace_a_doubled_circuit(memory: 4096, qubit_count: 100, has_ref: true, doublings: 21)
  trace_objects_that_share_their_links()

  read_a_full_limit()
  for bit in [0, 8, count - 1] { reset_in_a_full_limit(bit) }

  var sim = Simulator.new(1, memory_limit), large = List<Qubit>()
  grow(edit sim, edit large, count, [])
  check("build one group", sim)

  // A lane, a row and a page are each picked by different code.
  for bit in [0, 8, count - 1] {
    sim.apply(:h, large[bit])
    _ = sim.probability(large[bit])
    large.remove(bit)
    sim.collect(large)
    check("remove bit {bit}", sim)

    // The allocator keeps what's freed, so only using it again shows that it was given back.
    var second = List<Qubit>()
    grow(edit sim, edit second, count - 1, large)
    check("build a second group in the half that it freed", sim)

    grow(edit sim, edit large, count, [])
    check("abandon that, and grow the first again", sim)
  }

  _ = sim.measure(large[3])
  check("measure a qubit", sim)

  var small = List<Qubit>()
  for _ in 0..1 << (count - 11) {
    var group = List<Qubit>()
    grow(edit sim, edit group, 11, small)
    small.extend(group)
  }

  check("abandon it all, and build groups that are smaller than a page", sim)
}
