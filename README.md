# qubits

A small quantum simulator with a garbage collector for qubits. It traces your program's objects to find the qubits that nobody holds, and removes each by a hidden, seeded measurement that halves its array, even if it's entangled with qubits that you still use. Groups that have never interacted have separate arrays, and a collection runs before any merge that would exceed your memory limit, or sooner if garbage could be piling up.

Add it with `stet add PATH/TO/THIS/FOLDER lab/qubits`.

```stet
import lab/qubits { Qubit, Simulator }

data Experiment { pair: [Qubit; 2] }

fn main() {
  var sim = Simulator.new(seed: 7, memory_limit: 1024)  // That's room for one group of 6 qubits.
  first = sim.allocate(roots: ())
  experiment = Experiment { pair: [first, sim.allocate(roots: first)] }
  sim.apply(:h, first)
  sim.cnot(first, experiment.pair[1], roots: experiment)

  // Each temporary is entangled with the pair, and then abandoned.
  for _ in 0..1000 {
    temporary = sim.allocate(roots: experiment)
    sim.cnot(first, temporary, roots: experiment)
  }

  sim.collect(roots: experiment)
  Console.print("{sim.totals.measured_qubits} reclaimed, {sim.bytes_used()} bytes in use")
  Console.print("the pair agrees: {sim.measure(first) == sim.measure(experiment.pair[1])}")
}
```

    1000 reclaimed, 64 bytes in use
    the pair agrees: true

demo/main.stet is a longer example, which teleports a qubit 100 times in 4 KB. Run it with `stet run demo/main.stet`.

## Calls
| Call | What it does |
|-|-|
| `Simulator.new(seed, memory_limit)` | The limit is in bytes, for all the arrays together. A group of n qubits takes 16 × 2ⁿ. |
| `allocate(roots)` | Returns a new qubit, which is 0. |
| `apply(gate, qubit)` | Applies `:x`, `:y`, `:z`, `:h`, `:s`, `:t`, `:phase(a)`, `:rx(a)`, `:ry(a)` or `:rz(a)`. Angles are in radians. |
| `controlled(gate, controls, target, roots)` | Merges the qubits' groups, and applies the gate where every control is 1. |
| `cnot(control, target, roots)` | The same, for `:x` and one control. |
| `measure(qubit)` | Returns true for 1. |
| `reset(qubit)` | Makes the qubit 0, in an array of its own, and keeps its handle. |
| `probability(qubit)`, `joint_probability([(qubit, value), …])` | Returns a chance, without disturbing anything. |
| `expectation(terms)` | Returns the expectation value of a sum of Pauli terms. |
| `density_matrix(qubits)` | Returns the reduced density matrix of up to 10 qubits. |
| `is_exact(qubit)` | Returns false if a hidden outcome may have affected the qubit's group. |
| `collect(roots)` | Collects now, and returns a `Report`. `totals` adds up all the reports. |
| `store(object)`, `object(ref)` | Puts an object in the heap, and reads or edits it by its `Ref`. |
| `has(qubit)`, `array_size(qubit)`, `bytes_used()`, `qubit_count()`, `group_count()`, `object_count()` | Say what's there now. |

A call fails with `:collected(qubit)`, `:foreign(qubit)`, `:repeated(qubit)`, `:angle_not_finite`, `:weight_not_finite`, `:too_many_qubits` or `:over_memory_limit(bytes)`.

## Using a qubit again
`reset` leaves a live qubit as good as a new one, whatever its state was, and every copy of its handle still works. If it shared an array, that array is halved at once, and the others in it stay together. It takes no roots, works when the limit is full, and costs about as much as `measure`. It isn't a collection, so `totals` doesn't change, and what you've abandoned stays.

**Resetting an entangled qubit is a hidden measurement,** which affects the rest of its group just as collecting it would. To keep them exact, `measure` it first.

## Observables
A `Term` is a real weight, and a list of different qubits, each with `:x`, `:y` or `:z`. One with no qubits is just its weight, and no terms give 0. This is 2 + 0.5 XX − 3 YY:

```stet
energy = sim.expectation([
  Term { weight: 2.0 },
  Term { weight: 0.5, factors: [(a, :x), (b, :x)] },
  Term { weight: -3.0, factors: [(a, :y), (b, :y)] },
])
```

`sim.density_matrix([a, b])` returns rows of `Complex { re, im }`. The first qubit is the index's most significant bit, so row 2 is for `a` being 1 and `b` being 0. No qubits give [[1]]. The matrix is yours, and counts toward neither the limit nor the load.

Both calls take qubits from any mix of groups. Reading needs no roots and copies no array, so it works when the limit is full. It never merges, collects, measures or uses up a draw.

## Tiny amplitudes
A gate or a merge takes an amplitude's real or imaginary part as 0 if its size is below 10⁻¹⁵², and keeps every other. That keeps gates, removals and readings as fast after a long decay as before it, since processors are slow to multiply numbers whose product is too small for a normal float. So a chance of 10⁻¹⁶⁰ has all its digits, but one that comes only from smaller parts reads as 0. A matrix of several groups has 0 for any part below 2.2 × 10⁻³⁰⁸, which is the smallest normal float.

## When it collects
A simulator's *load* is its arrays' bytes, plus 256 for each qubit and each stored object, abandoned or not. `allocate`, `controlled` and `cnot` collect first if the call would otherwise leave any of these:
- The arrays above the limit. If there's still no room, the call fails with `:over_memory_limit`.
- The load above both 1 MiB and twice the load that the last collection left, even one that you asked for. That goes for a gate that merges nothing too.
- A newly merged array that takes more than 1 MiB, and more than 256 bytes for each qubit and each stored object, abandoned or not. So a large group doesn't let garbage swell a small one.

A call collects once at most, and only the limit causes a refusal. The limit and `bytes_used` count only the arrays. A call that takes no `roots`, such as `store`, never collects.

## Roots
**However large the limit is, the roots have to lead to every qubit and object that you'll use again,** apart from the qubits of the gate itself. A qubit that you leave out may be collected, and using it then fails with `:collected`. **To keep a qubit unmeasured, hold it,** even if you'll never use it again. A large limit won't spare it.

- Roots can be any value: a qubit, or tuples, `data` records, variants, optionals, lists, maps and sets of them, to any depth. `()` holds nothing. A type that can't be searched doesn't compile.
- A record with private fields needs one line, `Name is Traced { may read }`, with `pub` in front if other modules pass it. tests/own_types.tests shows that, and how to trace another library's container.
- A function with qubits of its own takes `roots: any Traced` from its caller, and passes on `both(roots, mine)`, which copies nothing. The demo's `teleport` does. A recursive function has to do it another way, which is shown below.
- For objects that are shared or form cycles, make a `Simulator<Node>`, `store` each Node, and link them by `Ref`. Unreachable objects are freed along with their qubits. Keep very long chains there too, since a plain recursive value is traced by recursion, and panics if it's millions deep.
- **Every collection reads all of the roots,** and every object that they lead to, and their size doesn't make collections rarer. A handle that has been met before takes about 0.4 ns in a list, and a new one 10 ns or more. So a circuit of 300,000 gates in the roots adds 0.1 ms to each collection, and a run with 42,857 collections takes 10 s instead of 4. Ten times the gates make ten times the collections too, and so a hundred times that cost. To avoid it, pass just the qubits that the circuit names, and keep the circuit out of the roots. Storing it doesn't help.
- Share parts by `Ref`, and not by `Frozen`, which is traced once for each path to it. A circuit that's doubled 28 times in that way takes 0.5 s to trace, and each further doubling doubles that. Meeting a handle again takes no more memory, beyond a table of repeats that stops growing at 1 MiB.

## Recursion
**A function can't call itself with `both(roots, …)`,** even through other functions. Each level's roots would have a larger type than the last's, so the build fails with `endless-instances`, and the error may point into this package. Pass `roots` on unchanged instead, beside one list of the qubits that all the levels hold, and give the simulator `both` of them. That works at any depth, and copies nothing.

```stet
import lab/qubits { Qubit, Simulator, Traced, both }

fn nest(edit sim: Simulator, above: Qubit, levels: Int, roots: any Traced, edit mine: List<Qubit>) {
  if levels == 0 {
    sim.collect(both(roots, mine))
    Console.print("{sim.qubit_count()} qubits are held at the bottom")
    return
  }

  ancilla = sim.allocate(both(roots, mine))
  mine.push(ancilla)
  sim.cnot(above, ancilla, both(roots, mine))
  nest(edit sim, ancilla, levels - 1, roots, edit mine)
  sim.cnot(above, ancilla, both(roots, mine))
  _ = mine.pop()
}

fn main() {
  var sim = Simulator.new(seed: 1, memory_limit: 1 << 30)
  a = sim.allocate(roots: ())
  sim.apply(:h, a)
  var ancillas = List<Qubit>()
  nest(edit sim, a, 10, a, edit ancillas)
  Console.print("{sim.collect(a).measured_qubits} reclaimed, and a is exact: {sim.is_exact(a)}")
}
```

    11 qubits are held at the bottom
    10 reclaimed, and a is exact: true

## Another simulator's handles
A `Qubit` or a `Ref` is *foreign* to a simulator if it was made by one with a different seed. A call on a foreign qubit fails with `:foreign` and changes nothing, `has` is false for it, and `object` gives none for a foreign `Ref`. In the roots or in a stored object, a foreign handle is ignored. Handles from different seeds are never equal.

**Simulators with the same seed aren't told apart.** That lets a copy use the handles that were made before it. But any other handle from a simulator with the same seed is taken to mean one of this simulator's own, so give each run a different seed.

## What a hidden measurement changes
One run follows one hidden outcome. So after half of a Bell pair is collected or reset, `probability` of the other half is 0 or 1, and it's the average over seeds that stays ½. `measure` has the same statistics as it would with no collector. To estimate a probability, repeat the whole run with different seeds, as `estimate` does. Copies of one simulator won't do, since they all draw the same outcomes.

`is_exact` says which kind of number you have. If every qubit that you ask about is exact, a chance, an expectation value or a matrix is what a simulator with no collector gives after the same visible outcomes, within rounding, and however any resets came out. Otherwise it may be just one hidden outcome's.
- A new qubit is exact, and so is one that you've just measured or reset. After `measure`, the rest of its group stays as it was.
- When the collector or a reset measures a qubit, the rest of its group becomes inexact, unless the other outcome's chance was below 10⁻²⁰. So an ancilla that you've uncomputed costs nothing.
- A merged group is exact just if all its parts were. Nothing else changes it, and a copy of a simulator keeps it.

## Averaging over seeds
`estimate(first_seed, last_seed, memory_limit, experiment)` runs your experiment once for each seed, in order, including the last. It gives each run a new simulator and the seed, and the run returns a list of numbers. For each place in that list you get the mean and its standard error, which is the sample standard deviation, with n − 1, divided by √n. That's exactly 0 where all the runs agree. Only one simulator exists at a time, and memory doesn't grow with the number of seeds.

```stet
import lab/qubits { Simulator, Term, estimate }

// A qubit that starts at 1 decays, by meeting 20 others that are each abandoned.
fn decay(edit sim: Simulator) -> List<F64> {
  system = sim.allocate(roots: ())
  sim.apply(:x, system)
  for _ in 0..20 {
    bath = sim.allocate(roots: system)
    sim.controlled(:ry(0.5), [system], bath, roots: system)
    sim.cnot(bath, system, roots: system)
  }

  [sim.probability(system), sim.expectation([Term { weight: 1.0, factors: [(system, :z)] }])]
}

fn main() {
  estimates = estimate(first_seed: 0, last_seed: 99_999, memory_limit: 128, (edit sim, _seed) => {
    decay(edit sim)
  })

  for place, label in ["the chance of 1", "Z"] {
    found = estimates[place]
    Console.print("{label} is {found.mean.to_fixed(6)} ± {found.standard_error.to_fixed(6)}")
  }
}
```

    the chance of 1 is 0.281320 ± 0.001299
    Z is 0.437360 ± 0.002598

The true chance is 0.282736. If the experiment stores objects, name their type, as in `estimate<Node>(…)`.

**Work out purity or entropy from the averaged matrix, and never average them over runs.** They aren't linear in the state, as chances, expectation values and a matrix's entries are. Once half of a Bell pair is collected, the other half has a purity of 1 in every run, but its true purity is ½. So return each entry's `re` and `im` from the experiment, and build the matrix from their means.

An estimate fails with an `EstimateError`. It's `:too_few_seeds` if there are fewer than two, and then nothing runs. Otherwise it stops at the first bad run, with `:failed(seed, error)` for the experiment's own error, `:not_finite(seed)`, or `:wrong_count(seed)` if the run returned more or fewer numbers than the first. To replay that run, give the experiment `Simulator.new(seed, memory_limit)`. The error's type depends on what the experiment can fail with, so a function that runs two experiments with different failures has to `catch` one of them.

## What's proved, and what's tested
These rules are proved, for calls that return.

**Collecting**
- No call removes a qubit that you give it, or that its roots lead to through any chain of stored objects. Only a collection frees an object.
- Tracing only passes over a handle as a repeat if it has already recorded that very handle, whatever the order.
- A collection removes every other qubit, and frees just the unreachable objects.
- A qubit is only measured by `measure`, by a `reset` of that qubit, or by the collector as it removes that qubit.
- Each qubit that the collector measures halves its group's array. It measures nothing in a group that's wholly unreachable.
- A collection leaves a wholly reachable group just as it was, in its amplitudes and its exactness. So does the call that caused it, apart from a gate's own groups.

**Arrays and memory**
- A new qubit has an array of its own. Only `controlled` and `cnot` merge arrays, and only those of the qubits that you give them.
- Unless it collects, a gate or a measurement changes only its own qubits' arrays.
- Between calls, `bytes_used` is 16 bytes for each stored amplitude, and is within your limit.
- `allocate`, `controlled` and `cnot` collect once if the limit, the load or a large merge calls for it, and otherwise not at all. They're only refused for memory if there's no room both before and after that collection.
- If one of those three succeeds with the load above both of the bounds that it began with, nothing unreachable is left.
- Nor is anything unreachable left by a gate that merges groups into an array of more than 1 MiB, and of more than 256 bytes for each qubit and object that it began with, whatever else you hold.
- The simulator's record of the load that the last collection left starts at 0, and only a collection changes it. It's just that load after `collect` or `allocate`. After a gate it's at most the load that the gate left, and only tests show that it leaves out the gate's merge.

**Resetting**
- After `reset`, the qubit is 0, exact and alone in its array. Any others that shared its array are still together, in one of half the size. Every other array is just as it was.
- A reset succeeds for every live qubit, however full the limit is. It never collects, and loses no qubit or object.
- For a collected or a foreign qubit it fails with `:collected` or `:foreign`, and changes nothing.

**Bad arguments, and reading**
- A gate with a bad angle, or a collected, foreign or repeated qubit, is refused and changes nothing.
- Each handle has its simulator's seed. A call fails with `:foreign` if its first bad argument is a foreign qubit. `has` is false for one, `object` gives none for a foreign `Ref`, and neither kind keeps anything alive.
- `expectation`, `density_matrix` and `is_exact` can't change a simulator. They succeed just when their arguments are valid, however full the limit is. A bad weight, or too many qubits, is refused before any bad qubit.

**Exactness**
- A new qubit is exact. `measure` makes its qubit exact, and changes no other's exactness.
- An inexact qubit stays so until you measure or reset it.
- Unless a gate collects, the group that it merges is exact just if all its parts were.
- One hidden measurement leaves an exact group exact just if the chance that it works out for the other outcome is below 10⁻²⁰. That a whole collection or a reset follows this rule is only tested.

**Seeds**
- Only `measure` uses up the program's draws, and it never uses up the collector's. That the two are independent is only tested.
- `estimate` refuses fewer than two seeds, and runs nothing. Otherwise it starts one run for each seed, in order, and has made them all if it succeeds. That each run gets a new simulator with its seed and your limit is only tested.

The proofs stop in four places:
- They take as given which handles are inside one value, such as the roots or an object.
- They take as given which gates have a bad angle, and which qubits a term names.
- They count amplitudes, but say nothing of their values, apart from a reset qubit's 0 and the arrays that are left alone. So no chance, outcome or reading is proved to be right.
- They don't see spare room, the allocator, or what's held while a call runs.

So these are only tested:
- Tracing finds every handle in each kind of value and container. If you write a `trace` of your own, nothing checks that.
- An angle that isn't finite is noticed, and so is a bad qubit in a term.
- Gates, merges and measurements give the right amplitudes, even for tiny and huge angles. They're compared with a plain simulator, and the optimized code is run on 24 qubits.
- Just the parts below 10⁻¹⁵² are taken as 0. Gates and merges are compared exactly on parts and angles of every size, and test/speed.sh times each kind of call on tiny amplitudes against ordinary ones.
- Expectation values, density matrices and the chance of a measurement's other outcome are right. Every product of Pauli operators on a group of 5 qubits, and the matrix of every subset of a group of 6, is compared with a plain simulator. test/memory.sh reads a full limit of 256 MB, in under a second and within 32 MB of it.
- What's read of exact qubits is what a simulator with no collector gives. Random programs, with and without resets, are compared with one after every step.
- Each run of an estimate is what its seed gives alone, and the first bad run stops it. Its means and errors match the textbook's to 12 digits, even for numbers that are huge, tiny or close together. But a mean has fewer right digits if its numbers cancel, as 10⁹, 0.1 and −10⁹ do. test/memory.sh runs two million seeds in under 32 MB, and two seeds that each fill 256 MB in the room for one.
- Survivors keep their probabilities. Their density matrix, averaged exactly over both hidden outcomes, is unchanged to 10⁻¹², and their statistics over 4,000 seeds match a run with no collector.
- A reset keeps the other qubits' probabilities. Their density matrix, averaged exactly over both outcomes, is unchanged to 10⁻¹², and each outcome has its true chance over 2,000 seeds. test/memory.sh resets a qubit in a full limit of 256 MB, in under a second and within 32 MB of it.
- Measurements have their true chances, and hidden and visible ones are independent of each other, over 2,000 seeds. They're also independent of the generators that you make from the same seed with `random.new` or `random.stream`. The same seed gives the same results, on one core or several.
- A merge or a removal reserves just the room that it needs, and what a removal frees can be used again. test/memory.sh refills a limit of 256 MB after each kind of removal, and the process's peak has to stay within 32 MB of it.
- Garbage doesn't swell the process. test/memory.sh abandons five million qubits under a limit of 64 MiB, and the peak has to stay under 32 MB.
- Naming a handle again takes no memory. test/memory.sh traces a circuit that's doubled 28 times, and 3,000 objects that each link to all of them, in under 32 MB.
- Large roots are quick to trace. test/speed.sh times circuits on 1 to 1,000 qubits or objects against just reading them, and a run with a circuit of 300,000 gates as its roots against one without.
- The programs on this page print what's shown. test/readme.sh builds and runs each.
- The reports' counts are right. Random programs are compared with a model that keeps every qubit, under tight limits, with the load near its bound, and with foreign handles in every root and object.

Index and overflow checks that aren't proved are made at run time, so it's not proved that no call panics.

## Speed and memory
Arrays are kept in pages of 256 KB, so they grow and halve without a second copy, and a large gate uses vector instructions on every core. To time your machine, run `stet build bench/main.stet -o tmp/bench && tmp/bench 28`. These are from four cores of an AMD EPYC:

| | 28 qubits (4 GB) | 30 qubits (16 GB) |
|-|-|-|
| A gate | 30 to 100 ms | 0.2 to 0.4 s |
| Collecting one qubit | 80 to 120 ms | 0.5 to 0.7 s |
| Merging in a new qubit | 0.1 s | 1 s |
| The process's peak memory | 2% over the limit | 2% over the limit |

A gate on a small group takes 40 to 100 ns, and collecting a million qubits from a million pairs takes 0.7 s.

A term takes as long as one or two gates on each large group that it touches, however many qubits it names, and 0.1 to 0.4 µs on a small one. A matrix of 2 qubits takes about three gates, and each further qubit from the same group doubles that, so 10 qubits of a group of 24 take 3 to 6 s. A matrix of 10 qubits takes 16 MB.

Set the limit to what the machine can spare. Abandoned qubits slow every gate on their group until they're collected, but the bounds on the load and on a merge keep them few, so 1,000 entangled temporaries take 0.4 ms with a limit of 1 KiB, and 8 ms with 1 GiB. The load's bound stays high until the next collection, so call `collect` when you've finished with a large state. Each collection traces all of the roots and visits every group, which takes about 10 ms for 100,000 qubits. A program that holds all that it makes pays for that each time its load doubles, which is about half of the 1.5 s that it takes to build a million pairs.

The limit counts only amplitudes. Each group also takes a few hundred bytes of bookkeeping, which the load allows for, so five million abandoned check qubits peak at 3 MB. But an object counts as 256 bytes whatever its size, so call `collect` now and then if you abandon large ones, or store many with no call that takes roots. The allocator also rounds up some arrays that are smaller than a page, so that 256 MB of 9-qubit groups take 340 MB in all. It keeps what a collection frees for the next arrays, so don't expect the process to shrink. Scattered survivors can stop it from reusing that: filling 256 MB with groups of one size after another, and keeping one group in 100, reached about 600 MB.
