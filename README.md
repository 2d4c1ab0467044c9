# qubits

This package is a small quantum simulator with a garbage collector for qubits. It's for programs that keep making temporary qubits and abandoning them.

Qubits that have interacted form a *group*, whose state is an array that doubles with each one, so abandoned qubits would soon fill any machine. The collector finds those that your program no longer holds. It removes each by a hidden, seeded measurement that halves its array, even if it's entangled with qubits that you still use. Groups that have never interacted have separate arrays, and one that you've wholly abandoned is dropped with no measurement.

## A first program
Add the package to your project with `stet add PATH/TO/THIS/FOLDER lab/qubits`. Put this in src/main.stet, and `stet run` prints the two lines below it.

```stet
import lab/qubits { Qubit, Simulator }

data Experiment { pair: [Qubit; 2] }

fn main() {
  var sim = Simulator.new(seed: 7, memory_limit: 1024)  // That's room for one group of 6 qubits.
  first = sim.allocate(roots: ())
  experiment = Experiment { pair: [first, sim.allocate(roots: first)] }
  sim.apply(:h, first)
  sim.cnot(first, experiment.pair[1], roots: experiment)

  // Each temporary is entangled with the pair, and then abandoned.
  for _ in 0..1000 {
    temporary = sim.allocate(roots: experiment)
    sim.cnot(first, temporary, roots: experiment)
  }

  sim.collect(roots: experiment)
  Console.print("{sim.totals.measured_qubits} reclaimed, {sim.bytes_used()} bytes in use")
  Console.print("the pair agrees: {sim.measure(first) == sim.measure(experiment.pair[1])}")
}
```

    1000 reclaimed, 64 bytes in use
    the pair agrees: true

demo/main.stet is a longer example, which teleports a qubit 100 times in 4 KB. Run it with `stet run demo/main.stet`.

## Roots
Each call that may collect takes `roots`, which tells it what you still hold. **However large the limit is, the roots have to lead to every qubit and object that you'll use again,** apart from the qubits of the gate itself. A qubit that you leave out may be collected, and using it then fails with `:collected`. **To keep a qubit unmeasured, hold it,** even if you'll never use it again.

- The roots can be a qubit, or tuples, `data` records, variants, optionals, lists, maps and sets of them, to any depth. `()` holds nothing. A type that can't be searched doesn't compile.
- A record with private fields needs the line `Name is Traced { may read }`, with `pub` in front if other modules pass it. tests/own_types.tests shows that, and how to trace another library's container. If you write a `trace` of your own, nothing checks that it finds every qubit.
- A function with qubits of its own takes `roots: any Traced` from its caller, and passes on `both(roots, mine)`, which copies nothing. The demo's `teleport` does that. A recursive function [needs another way](#recursive-functions).
- For objects that are shared or form cycles, make a `Simulator<Node>`, `store` each Node, and link them by `Ref`. Unreachable objects are freed along with their qubits.

## Calls
| Call | What it does |
|-|-|
| `Simulator.new(seed, memory_limit)` | Makes a simulator. The seed decides every measurement. |
| `allocate(roots)` | Returns a new qubit, which is 0. |
| `apply(gate, qubit)` | Applies `:x`, `:y`, `:z`, `:h`, `:s`, `:t`, `:phase(a)`, `:rx(a)`, `:ry(a)` or `:rz(a)`. Angles are in radians. |
| `controlled(gate, controls, target, roots)` | Merges the qubits' groups, and applies the gate where every control is 1. |
| `cnot(control, target, roots)` | Does the same, for `:x` and one control. |
| `measure(qubit)` | Returns true for 1, and moves the qubit to an array of its own. |
| `reset(qubit)` | Makes the qubit 0, in an array of its own, and keeps its handle. |
| `probability(qubit)`, `joint_probability([(qubit, value), …])` | Return a chance, without disturbing anything. |
| `expectation(terms)` | Returns the expectation value of a sum of Pauli terms. |
| `density_matrix(qubits)` | Returns the reduced density matrix of up to 10 qubits. |
| `is_exact(qubit)` | Returns false if a hidden outcome may have affected the qubit's group. |
| `collect(roots)` | Collects now, and returns a `Report`. `totals` adds up all the reports. |
| `store(object)`, `object(ref)` | Put an object in the heap, and read or edit it by its `Ref`. |
| `has(qubit)`, `array_size(qubit)`, `bytes_used()`, `qubit_count()`, `group_count()`, `object_count()` | Say what's there now. |

A call can fail with `:collected(qubit)`, `:foreign(qubit)`, `:repeated(qubit)`, `:angle_not_finite`, `:weight_not_finite` or `:too_many_qubits`, and then changes nothing. One that fails with `:over_memory_limit(bytes)` has still collected.

## What a hidden measurement changes
**One run follows one hidden outcome.** After half of a Bell pair is collected, `probability` of the other half is 0 or 1, and it's the average over seeds that stays ½. `measure` has the same statistics as it would with no collector.

**Resetting an entangled qubit is a hidden measurement too.** To keep the rest of its group exact, `measure` it first.

`is_exact` says which kind of number you have. If every qubit that you ask about is exact, the answer is, within rounding, what a simulator with no collector gives after the same visible outcomes, however any resets came out. Otherwise it may be just one hidden outcome's.
- A new qubit is exact, and so is one that you've just measured or reset.
- A hidden measurement makes the rest of its group inexact, unless the other outcome's chance was below 10⁻²⁰. So an ancilla that you've uncomputed costs nothing.
- A merged group is exact just if all its parts were. Nothing else changes a qubit's exactness.

## Averaging over seeds
To estimate a probability, repeat the whole run with different seeds. **Copies of one simulator won't do,** since they all draw the same outcomes.

`estimate` runs your experiment on a new simulator for each seed, in order, including the last. Each run returns a list of numbers, and you get the mean and the standard error of each place in it.

```stet
import lab/qubits { Simulator, Term, estimate }

// A qubit that starts at 1 decays, by meeting 20 others that are each abandoned.
fn decay(edit sim: Simulator) -> List<F64> {
  system = sim.allocate(roots: ())
  sim.apply(:x, system)
  for _ in 0..20 {
    bath = sim.allocate(roots: system)
    sim.controlled(:ry(0.5), [system], bath, roots: system)
    sim.cnot(bath, system, roots: system)
  }

  [sim.probability(system), sim.expectation([Term { weight: 1.0, factors: [(system, :z)] }])]
}

fn main() {
  estimates = estimate(first_seed: 0, last_seed: 99_999, memory_limit: 128, (edit sim, _seed) => {
    decay(edit sim)
  })

  for place, label in ["the chance of 1", "Z"] {
    found = estimates[place]
    Console.print("{label} is {found.mean.to_fixed(6)} ± {found.standard_error.to_fixed(6)}")
  }
}
```

    the chance of 1 is 0.281320 ± 0.001299
    Z is 0.437360 ± 0.002598

The true chance is 0.282736. If the experiment stores objects, name their type, as in `estimate<Node>(…)`.

**Work out purity or entropy from the averaged matrix, and never average them over runs.** They aren't linear in the state, as chances, expectation values and a matrix's entries are. Once half of a Bell pair is collected, the other half has a purity of 1 in every run, but its true purity is ½. So return each entry's `re` and `im`, and build the matrix from their means.

## The memory limit, and when it collects
The limit is in bytes, for all the arrays together, and a group of n qubits takes 16 × 2ⁿ. Set it to what the machine can spare. It counts only the arrays, as `bytes_used` does, so [the process takes more](#speed-and-memory).

A simulator's *load* is its arrays' bytes, plus 256 for each qubit and each stored object, abandoned or not. `allocate`, `controlled` and `cnot` collect first for any of three reasons:
1. The arrays would pass the limit. If there's still no room, the call fails with `:over_memory_limit`.
2. The load would pass both 1 MiB and twice what the last collection left, even one that you asked for. That goes for a gate that merges nothing too.
3. A merge would make an array of more than both 1 MiB and 256 bytes for each qubit and stored object, abandoned or not.

A call collects once at most, and only the limit causes a refusal. A call that takes no `roots` never collects.

Call `collect` yourself when you've finished with a large state, since the load's bound stays high until the next collection. Call it now and then if you abandon large objects, which count as only 256 bytes each, or store many with no call that takes roots.

## Observables
A `Term` is a real weight, and a list of different qubits, each with `:x`, `:y` or `:z`. One with no qubits is just its weight, and no terms give 0. This is 2 + 0.5 XX − 3 YY:

```stet
energy = sim.expectation([
  Term { weight: 2.0 },
  Term { weight: 0.5, factors: [(a, :x), (b, :x)] },
  Term { weight: -3.0, factors: [(a, :y), (b, :y)] },
])
```

`sim.density_matrix([a, b])` returns rows of `Complex { re, im }`. The first qubit is the index's most significant bit, so row 2 is for `a` being 1 and `b` being 0. No qubits give [[1]]. The matrix counts toward neither the limit nor the load.

Both calls take qubits from any mix of groups. Reading never merges, collects, measures, uses up a draw or copies an array, so it works when the limit is full.

## What's proved, and what's only tested
These rules are proved, for calls that return.

- **What you hold is safe.** No call removes a qubit that you give it, or that its roots lead to through any chain of stored objects, and only a collection frees an object. Tracing only passes over a handle that it has already recorded. A qubit is only measured by `measure`, by its own `reset`, or by the collector as it removes that qubit.
- **A collection removes all the rest.** It removes every unreachable qubit, and frees just the unreachable objects. Each qubit that it measures halves its group's array, and it measures nothing in a wholly unreachable group. It leaves a wholly reachable group just as it was, and so does the call that caused it, apart from a gate's own groups.
- **Groups stay separate.** A new qubit has an array of its own. Only `controlled` and `cnot` merge arrays, and only those of the qubits that you give them. Unless it collects, a gate or a measurement changes only its own qubits' arrays.
- **The limit holds.** Between calls, `bytes_used` is 16 bytes for each stored amplitude, and is within your limit. A call is only refused for memory if there's no room both before and after a collection.
- **It collects just when it should.** `allocate`, `controlled` and `cnot` collect once if one of the three reasons calls for it, and otherwise not at all. If one succeeds with the load or a newly merged array past the bounds that it began with, nothing unreachable is left. Its record of the load that the last collection left starts at 0, and only a collection changes that. `collect` and `allocate` record just that load. A gate records at most the load that it leaves, and only tests show that it leaves out the gate's merge.
- **A reset works for every live qubit,** however full the limit is. It leaves the qubit 0, exact and alone, the rest of its group together in half the space, and every other array as it was. It never collects, and loses no qubit or object.
- **Bad arguments are refused.** A gate with a bad angle or a collected, foreign or repeated qubit changes nothing, and nor does a reset of a collected or foreign one. A call fails with `:foreign` if its first bad argument is a foreign qubit, and foreign handles find nothing and keep nothing alive.
- **Reading changes nothing.** `expectation`, `density_matrix` and `is_exact` succeed just when their arguments are valid. A bad weight, or too many qubits, is refused before any bad qubit.
- **Exactness is tracked.** A new qubit is exact, `measure` makes just its own qubit exact, and an inexact qubit stays so until you measure or reset it. Unless a gate collects, the group that it merges is exact just if all its parts were. One hidden measurement follows the rule of 10⁻²⁰, by the chance that it works out. That a whole collection or a reset does is only tested.
- **The draws are kept apart.** Only `measure` uses up the program's draws, and it never uses up the collector's.
- **An estimate runs each seed once.** It refuses fewer than two seeds, and runs nothing. Otherwise it starts one run for each seed, in order, and has made them all if it succeeds.

The proofs count amplitudes, but say nothing of their values, apart from a reset qubit's 0 and the arrays that are left alone. **So no chance, outcome or reading is proved to be right.** They take as given which handles are inside one value, which angles are bad, and which qubits a term names. They don't see the allocator, spare room, or what's held while a call runs. Some index and overflow checks are made at run time, so it's not proved that no call panics.

These are only tested:
- Survivors keep their probabilities after a collection or a reset. Their density matrix, averaged exactly over both outcomes, is unchanged to 10⁻¹², and their statistics over thousands of seeds are right.
- Gates, merges, measurements and readings agree with a plain simulator, and just the parts below 10⁻¹⁵² are taken as 0.
- Exact qubits read as they would with no collector, and the reports' counts are right. Random programs are compared with a model after every step.
- Measurements have their true chances, and are independent of each other and of generators that you make from the same seed. A seed gives the same results on one core or several.
- Tracing finds every handle in each kind of value, and a bad angle or a bad qubit in a term is noticed.
- Each run of an estimate is what its seed and your limit give alone, the first bad run stops it, and its means and errors match the textbook's.
- A merge or a removal reserves just the room that it needs. The process stays within 32 MB of a full limit of 256 MB as it merges, removes, resets and reads. It stays under 32 MB as it abandons five million qubits, runs two million seeds, or traces the same handles again and again.
- Large roots and tiny amplitudes aren't slow, and the programs on this page print what's shown.

`stet prove --thorough` checks the proofs, and `stet test --thorough --scripts` runs the tests. AGENTS.md says where each kind of test is.

## Less common cases

### Using a qubit again
`reset` leaves a live qubit as good as a new one, and every copy of its handle still works. If it shared an array, that array is halved at once. A reset costs about as much as `measure`. It isn't a collection, so `totals` doesn't change, and what you've abandoned stays.

### Copies, and other simulators' handles
A `Qubit` or a `Ref` is *foreign* to a simulator if it was made by one with a different seed. A call on a foreign qubit fails with `:foreign`, `has` is false for it, and `object` gives none for a foreign `Ref`. In the roots or in a stored object, a foreign handle is ignored. Handles from different seeds are never equal.

A copy of a simulator has the same seed, state and exactness, and the handles made so far work in both. **Simulators with the same seed aren't told apart.** Each takes the other's handles to mean its own, so give each run a different seed.

**Going back to a saved copy can revive the handles that were made since,** and a different seed can't help there. Say that you save a copy, allocate `stale`, and put the copy back. A call on `stale` fails with `:collected` at first, but the next qubit that you allocate equals `stale`, and the call then acts on that one. So discard the newer handles when you go back.

### Recursive functions
**A function can't call itself with `both(roots, …)`,** even through other functions. Each level's roots would have a larger type than the last's, so the build fails with `endless-instances`, and the error may point into this package. Pass `roots` on unchanged instead, beside one list of the qubits that all the levels hold. That works at any depth, and copies nothing.

```stet
import lab/qubits { Qubit, Simulator, Traced, both }

fn nest(edit sim: Simulator, above: Qubit, levels: Int, roots: any Traced, edit mine: List<Qubit>) {
  if levels == 0 {
    sim.collect(both(roots, mine))
    Console.print("{sim.qubit_count()} qubits are held at the bottom")
    return
  }

  ancilla = sim.allocate(both(roots, mine))
  mine.push(ancilla)
  sim.cnot(above, ancilla, both(roots, mine))
  nest(edit sim, ancilla, levels - 1, roots, edit mine)
  sim.cnot(above, ancilla, both(roots, mine))
  _ = mine.pop()
}

fn main() {
  var sim = Simulator.new(seed: 1, memory_limit: 1 << 30)
  a = sim.allocate(roots: ())
  sim.apply(:h, a)
  var ancillas = List<Qubit>()
  nest(edit sim, a, 10, a, edit ancillas)
  Console.print("{sim.collect(a).measured_qubits} reclaimed, and a is exact: {sim.is_exact(a)}")
}
```

    11 qubits are held at the bottom
    10 reclaimed, and a is exact: true

### Large roots
**Every collection reads all of the roots,** and every object that they lead to, and their size never decides when a collection runs. So with a circuit in the roots, ten times the gates make a hundred times the tracing. To avoid that, pass just the qubits that the circuit names. Storing the circuit doesn't help.

The time depends on the machine. On an AMD EPYC, a repeated handle in a list takes about 0.4 ns and a new one 10 ns or more, and a run of 300,000 gates with 42,857 collections took 10 s with its circuit as the roots, against 4 s with its bare qubits. On an Intel Xeon it took 23 to 27 s, against 5 s, and just reading the list takes most of that difference. Meeting a handle again takes no more memory, beyond two tables of repeats that stop growing at 1 MiB each.

**Share parts by `Ref`, and not by `Frozen`,** which is traced once for each path to it. A circuit that's doubled 28 times in that way takes 0.5 s to trace, and each further doubling doubles that. **Link very long chains by `Ref` too,** since tracing a plain recursive value panics if it's millions deep.

### An estimate's errors and precision
An estimate fails with an `EstimateError`, which is `:too_few_seeds` if there are fewer than two. Otherwise it stops at the first bad run, with `:failed(seed, error)` for the experiment's own error, `:not_finite(seed)`, or `:wrong_count(seed)` if the run returned more or fewer numbers than the first. To replay that run, give the experiment `Simulator.new(seed, memory_limit)`. The error's type depends on what the experiment can fail with, so a function that runs two experiments with different failures has to `catch` one of them.

The standard error is the sample standard deviation, with n − 1, divided by √n, and is exactly 0 where all the runs agree. Means and errors usually have 12 right digits, even for numbers that are huge, tiny or close together. But a mean has fewer if its numbers cancel, as 10⁹, 0.1 and −10⁹ do, and over 50 million seeds, a standard error may have only about 10. Only one simulator exists at a time, and memory doesn't grow with the number of seeds.

### Tiny amplitudes
A gate or a merge takes an amplitude's real or imaginary part as 0 if its size is below 10⁻¹⁵², since processors are slow to multiply smaller ones together. So a chance of 10⁻¹⁶⁰ has all its digits, but one that comes only from smaller parts reads as 0. A matrix of several groups has 0 for any part below 2.2 × 10⁻³⁰⁸, which is the smallest normal float.

## Speed and memory
Arrays are kept in pages of 256 KB, so they grow and halve without a second copy, and a large gate uses vector instructions on every core. To time your machine, run `stet build bench/main.stet -o tmp/bench && tmp/bench 28`. These times are from four cores of an AMD EPYC.

| | 28 qubits (4 GB) | 30 qubits (16 GB) |
|-|-|-|
| A gate | 30 to 100 ms | 0.2 to 0.4 s |
| Collecting one qubit | 80 to 120 ms | 0.5 to 0.7 s |
| Merging in a new qubit | 0.1 s | 1 s |
| The process's peak memory | 2% over the limit | 2% over the limit |

- A gate on a small group takes 40 to 100 ns. Abandoned qubits slow every gate on their group until they're collected, so 1,000 entangled temporaries take 0.4 ms under a limit of 1 KiB, and 8 ms under 1 GiB.
- Each collection visits every group, which takes about 10 ms for 100,000 qubits. A program that holds all that it makes pays for that each time its load doubles.
- A term takes as long as one or two gates on each large group that it touches. A matrix of 2 qubits takes about three gates, and each further qubit from the same group doubles that, so 10 qubits of a group of 24 take 3 to 6 s. A matrix of 10 qubits takes 16 MB.
- Each group takes a few hundred bytes outside the limit, and the allocator rounds up some small arrays, so 256 MB of 9-qubit groups take 340 MB in all.
- The allocator keeps what a collection frees, so don't expect the process to shrink. Scattered survivors can stop it from reusing that memory. Filling 256 MB with groups of one size after another, and keeping one group in 100, reached about 600 MB.
