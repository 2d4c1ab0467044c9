# Reviews

## 2027-01-09, at 4397383
**No bug found.** One sentence of README.md promised too much, and there are gaps for the owner to decide.

### What I tried
All of it ran from a separate project that added this package, on four cores, and nearly all in the optimized build.
- 5,192 random programs of 400 steps, on 2 to 20 qubits with no room to spare, against a plain simulator of my own. They mixed gates with up to 3 controls, measurements, resets, collections, expectation values and matrices of up to 10 qubits. The worst difference was 2 × 10⁻¹⁴.
- A reset, a collection and a measurement with known chances, over 400,000 seeds in each of four ranges, including both ends of an Int. Every mean was within 1.6 standard errors.
- 3,000 estimates of huge, tiny and close numbers, against exact fractions.
- Limits of 0, 31, 32, 63, 64 and 2⁵⁶ bytes, the largest angle, empty lists, and gates with 52 to 79 controls.
- Roots in nested variants, generic records, maps of sets, `Term`, `both` and an edited cycle of objects. A stored function that holds a qubit doesn't compile as a root, which is right.
- 400 resets in a full limit of 256 MB (a peak of 274 MB), 20 million resets of a pair (1 MB), collections after a million qubits or objects had gone (no slower), 16 simulators in parallel (the same results as alone), and README.md's two programs.

### Where README.md promised too much
It said that means match the textbook's to 12 digits. That fails if the numbers cancel: runs that return 10⁹, 0.1 and −10⁹ have a mean of 0.0333333333, and `estimate` gives 0.0333333611. In the 3,000 estimates, no mean was off by more than 2 × 10⁻¹⁶ of the largest number. That's ordinary rounding, and far below the standard error, so I count it as a fault in the sentence.

### Gaps for the owner to decide
Each follows from a rule that README.md or NOTES.md gives. Those likeliest to hurt come first.
1. **A circuit in the roots makes a run quadratic.** Hold 8 qubits in one group, and a list of n records that each name one of them. For each record, allocate a temporary, apply a controlled `:ry(0.1)` to it and abandon it, with the list as the roots. That takes 18 s for n = 100,000, and 114 s for 300,000. With just the 8 qubits as the roots, 300,000 take 5 s, with the same 42,857 collections. Should the size of the roots count in the load?
2. **A large group lets garbage swell a small one.** Under a limit of 16 GiB, hold a group of 26 qubits, and a separate qubit `a`. 1,000 times, `cnot` `a` onto a new temporary, abandon that, and apply `:h` to `a` 10 times. It takes 35 to 44 s, and a second gigabyte. With a `collect` in each round it takes 2 ms. Should each group have a bound of its own?
3. **Going back to a saved copy revives stale handles.** Copy a simulator, allocate `stale`, put the copy back, and allocate `fresh`. `apply(:x, stale)` succeeds, and flips `fresh`. The owner has accepted that equal seeds aren't told apart, but README.md's advice, a different seed for each run, can't help with a checkpoint.
4. **Parts that are shared by `Frozen` take memory to trace, as well as time.** A circuit on one qubit that's doubled 28 times takes 6 s and 4 GB in one `collect`, under a limit of 1 KiB. Each further doubling doubles both. README.md gives only the time.
5. **Large objects pile up.** Allocating a qubit and storing it in an object of 1 MiB, 5,000 times with nothing held, peaks at 1.9 GB under a limit of 1 MiB.
6. **Scattered survivors keep memory.** Filling a limit of 256 MB with groups of 7 qubits, then 8, and so on to 14, and keeping one in 100, peaks at 451 MB.
7. **A `trace` of your own that omits a field gets that qubit measured.** The only signs are in `totals` and `is_exact`, until the qubit is used.
8. **A plain recursive root panics** at 4 million levels. It works at 2 million.

Copies also draw the same outcomes: 1,000 copies of a Bell pair all measured 1. The owner has already chosen that.
