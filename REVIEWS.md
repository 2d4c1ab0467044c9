# Reviews

## 2027-01-09, at 4397383
**No bug found.** One sentence of README.md promised too much, and there are gaps for the owner to decide.

### What I tried
All of it ran from a separate project that added this package, on four cores, and nearly all in the optimized build.
- 5,192 random programs of 400 steps, on 2 to 20 qubits with no room to spare, against a plain simulator of my own. They mixed gates with up to 3 controls, measurements, resets, collections, expectation values and matrices of up to 10 qubits. The worst difference was 2 × 10⁻¹⁴.
- A reset, a collection and a measurement with known chances, over 400,000 seeds in each of four ranges, including both ends of an Int. Every mean was within 1.6 standard errors.
- 3,000 estimates of huge, tiny and close numbers, against exact fractions.
- Limits of 0, 31, 32, 63, 64 and 2⁵⁶ bytes, the largest angle, empty lists, and gates with 52 to 79 controls.
- Roots in nested variants, generic records, maps of sets, `Term`, `both` and an edited cycle of objects. A stored function that holds a qubit doesn't compile as a root, which is right.
- 400 resets in a full limit of 256 MB (a peak of 274 MB), 20 million resets of a pair (1 MB), collections after a million qubits or objects had gone (no slower), 16 simulators in parallel (the same results as alone), and README.md's two programs.

### Where README.md promised too much
It said that means match the textbook's to 12 digits. That fails if the numbers cancel: runs that return 10⁹, 0.1 and −10⁹ have a mean of 0.0333333333, and `estimate` gives 0.0333333611. In the 3,000 estimates, no mean was off by more than 2 × 10⁻¹⁶ of the largest number. That's ordinary rounding, and far below the standard error, so I count it as a fault in the sentence.

### Gaps for the owner to decide
Each follows from a rule that README.md or NOTES.md gives. Those likeliest to hurt come first.
1. **A circuit in the roots makes a run quadratic.** Hold 8 qubits in one group, and a list of n records that each name one of them. For each record, allocate a temporary, apply a controlled `:ry(0.1)` to it and abandon it, with the list as the roots. That takes 18 s for n = 100,000, and 114 s for 300,000. With just the 8 qubits as the roots, 300,000 take 5 s, with the same 42,857 collections. Should the size of the roots count in the load?
2. **A large group lets garbage swell a small one.** Under a limit of 16 GiB, hold a group of 26 qubits, and a separate qubit `a`. 1,000 times, `cnot` `a` onto a new temporary, abandon that, and apply `:h` to `a` 10 times. It takes 35 to 44 s, and a second gigabyte. With a `collect` in each round it takes 2 ms. Should each group have a bound of its own?
3. **Going back to a saved copy revives stale handles.** Copy a simulator, allocate `stale`, put the copy back, and allocate `fresh`. `apply(:x, stale)` succeeds, and flips `fresh`. The owner has accepted that equal seeds aren't told apart, but README.md's advice, a different seed for each run, can't help with a checkpoint.
4. **Parts that are shared by `Frozen` take memory to trace, as well as time.** A circuit on one qubit that's doubled 28 times takes 6 s and 4 GB in one `collect`, under a limit of 1 KiB. Each further doubling doubles both. README.md gives only the time.
5. **Large objects pile up.** Allocating a qubit and storing it in an object of 1 MiB, 5,000 times with nothing held, peaks at 1.9 GB under a limit of 1 MiB.
6. **Scattered survivors keep memory.** Filling a limit of 256 MB with groups of 7 qubits, then 8, and so on to 14, and keeping one in 100, peaks at 451 MB.
7. **A `trace` of your own that omits a field gets that qubit measured.** The only signs are in `totals` and `is_exact`, until the qubit is used.
8. **A plain recursive root panics** at 4 million levels. It works at 2 million.

Copies also draw the same outcomes: 1,000 copies of a Bell pair all measured 1. The owner has already chosen that.

## 2027-01-09, at eb30fd9
**One bug, which is in speed.** I found no wrong answer.

### Bug: a long decay makes its group ten times slower, and it stays so
This is the decay of README.md's estimate, for a qubit that starts in a superposition, in a group of 15.

```stet
import lab/qubits { Qubit, Simulator }

fn main() {
  var sim = Simulator.new(seed: 1, memory_limit: 1 << 30), held = List<Qubit>()
  for _ in 0..15 { held.push(sim.allocate(held)) }
  for qubit in held { sim.apply(:h, qubit) }
  for k in 1..15 { sim.controlled(:z, [held[k - 1]], held[k], held) }
  for _ in 0..100_000 {
    bath = sim.allocate(held)
    sim.controlled(:ry(1.0), [held[0]], bath, held)
    sim.cnot(bath, held[0], held)
  }

  Console.print("{sim.probability(held[0])} {sim.totals} {sim.bytes_used()}")
}
```

**What's right:** about 20 s with any seed. Every seed makes the same calls on arrays of the same sizes, and abandoning one temporary after another is what the package is for.

**What it did:** seed 2 takes 19 s, and seed 1 takes 193 s, in the optimized build on four cores of an Intel Xeon. They print the same line, with 100,000 collections. I had no other processor to try, and README.md's times are from an AMD.
- The first 4,000 rounds run at about full speed. From about round 6,000, each takes some 13 times as long, to the end.
- Afterwards, `:h` on `held[7]`, which never met a temporary, takes 580 µs, against 15 µs with seed 2.
- 13 of the seeds from 0 to 19 are slow, so an `estimate` can't avoid it.
- It also happens without the `cnot`, and with README.md's `:ry(0.5)`, where it starts between rounds 20,000 and 24,000.

A much shorter program is slow too, perhaps for the same reason. Apply `:rx(pi)` or `:ry(pi)` to each of n qubits, and `cnot` each onto the next. With 20 qubits, a term then takes as long as 12 gates, where README.md and the ticket say one or two. With 24, a matrix of 10 qubits takes 20 to 26 s, against 4 s if the gate was `:x` or `:ry(3.0)`.

### What else I tried
All of it ran from separate projects that added this package, and it passed apart from the gaps below.
- The Fourier transform of a known number and its inverse, on 15 to 28 qubits in a full limit, starting with a merge of two halves. The worst error was 8 × 10⁻¹⁵, and at 4 GB the peak was 2% over the limit.
- 400 random programs with no resets. Their outcomes and chances are the same to the bit as before each of the last two tickets, and take about as long. They're also the same on one core, and in the development build.
- 40,940 angles, of every exponent, against the C library's sine and cosine, and 50,000 sums of terms against exact fractions. Only sums below 10⁻²⁸⁰ differed, and those that I looked at only in the last digit or two.
- The first 48 hidden and 48 visible outcomes of 300,000 seeds. None is correlated with another of its own seed, or of a nearby seed, beyond chance.
- Ancillas that were uncomputed after 3 million gates, which left their group exact.
- Some 25 more kinds of root, including distinct, refined and unique types, nested `Box` and `Frozen`, nested optionals, and a map and a set after removals.
- Terms, joint chances and controls that name 100,000 qubits, an object that grows to hold as many, the errors' texts as another package sees them, and a release of a program that uses this package.

### Gaps for the owner to decide
1. **A recursive function can't pass on its roots as README.md says.** If it takes `roots: any Traced`, and calls itself with `both(roots, ancilla)`, it doesn't compile. The error is `endless-instances`, at `Simulator.controlled`, and says that this package's author needs to fix it, with no line of the caller's. It works to pass `roots` on unchanged, beside a list of the function's own qubits. Should README.md say so?
2. **A standard error has fewer than 12 right digits over very many seeds.** Over 50 million, with one run that returns 1 and the rest 0, it's 1.9999999998 × 10⁻⁸ for a true 2 × 10⁻⁸. That would mislead nobody.
