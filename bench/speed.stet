// Times programs that mustn't be slow, and fails if one is. Times go to standard error, and
// standard output has only results.

import qubits { Simulator }

data TooSlow { step: Text, time: Duration, most: Duration }

fn time_of<E>(work: fn() fails E) -> Duration fails E {
  start = Clock.monotonic()
  work()
  Clock.monotonic() - start
}

fn check_time(step: Str, time: Duration, most: Duration) {
  Log.line("{step} took {time}, and may take {most}")
  if time > most { fail TooSlow { step, time, most } }
}

// Abandons 1,000 qubits in a small group, while a group of 1 GB is held.
fn abandon_beside_a_large_group() {
  var sim = Simulator.new(1, 16 << 30)
  large = List.filled_by(26, _ => sim.allocate(()))
  sim.controlled(:z, large[1..], large[0], large)
  a = sim.allocate(large)
  sim.apply(:h, a)
  held = (large, a)
  sim.collect(held)
  before = sim.totals.collections
  time = time_of(() => {
    for _ in 0..1000 {
      sim.cnot(a, sim.allocate(held), held)
      for _ in 0..10 { sim.apply(:h, a) }
    }
  })

  step = "abandon beside a large group"
  collections = sim.totals.collections - before
  Console.print("{step}: {collections} collections, {sim.totals.measured_qubits} measured")
  check_time(step, time, 1s)
}

fn main() { abandon_beside_a_large_group() }
