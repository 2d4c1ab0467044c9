import random
import sim
import ./handles { Qubit }

type Shift = Int where 0 <= it <= 40

// Shifted numbers share slots, and so do equal numbers with different seeds. Each new handle comes
// after enough repeats to have filled the table.
test "no handle is lost, whichever slots they share" (seed: Int, shift: Shift) {
  var rng = random.new(seed), seen = Seen<Qubit>(), named = List<Qubit>()
  for _ in 0..30 {
    named.push(Qubit { seed: rng.below(2), number: rng.below(20) << shift })
    for _ in 0..20 {
      qubit = named[rng.below(named.size)]
      seen.add(qubit)
    }

    for qubit in named { seen.add(qubit) }
    expect seen.handles == Set.of(named)
  }
}

test "the table stops growing, even if two handles always share a slot" {
  var seen = Seen<Qubit>()
  for k in 0..100_000 { seen.add(Qubit { seed: k % 2, number: 0 }) }
  expect seen.handles.size == 2 and seen.recent.size == 65_536
  expect sim.bytes_allocated(() => {
    for k in 0..100_000 { seen.add(Qubit { seed: k % 2, number: 0 }) }
  }) == 0
}
