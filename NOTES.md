# Notes

## Open questions about the spec
- **What are "the program's objects"?** A Stet library can't see its caller's variables. So each call that may collect takes the program's roots, which are any value that holds qubits, and follows them through records, lists, maps and the simulator's own heap of shared objects. A qubit that's only in a variable that wasn't passed counts as abandoned.
- **What does the memory limit count?** It's taken to be the bytes of all the state arrays together, at 16 bytes an amplitude. Bookkeeping and the program's objects aren't counted. So abandoning 20 million separate qubits under a limit of 256 MB takes 2.2 GB, and storing 20 million small objects takes 870 MB and never collects. The alternative is to count those too, which would leave less room for arrays than the limit says.
- **What if collection doesn't free enough?** The call fails, and its gate isn't applied. The limit is never exceeded, and no reachable qubit is given up to make room.
- **Should it collect before it has to?** It waits for the limit, so a larger limit can be far slower: 1,000 entangled temporaries take under 1 ms with 1 KB, and 10 s or more with 1 GB. Collecting whenever the arrays or the number of qubits have doubled would mend that, and bound the bookkeeping. But a program would then need complete roots even when there's plenty of room.
- **Should another simulator's handle be refused?** It isn't. Simulators number their handles alike, so a gate silently acts on whichever qubit has that number, and in the roots it keeps that qubit alive. A handle could carry its simulator's seed, but that would miss two simulators with the same seed. A full check needs a name from the caller, or access to the system's random numbers.
- **Should a copy of a simulator take a new seed?** It can't. So a program that prepares a state once, and measures 1,000 copies, gets the same outcome 1,000 times. A call that reseeds would allow that, though the copies would still share their earlier hidden outcomes.

## Rules that must always hold
1. The collector never measures or removes a qubit that my program can still reach.
2. Averaged over the hidden outcomes, my surviving qubits keep their probabilities, within rounding error.
3. A collection removes every unreachable qubit, and each removal exactly halves its group's array.
4. A group that's wholly unreachable is dropped without any measurement.
5. Qubits that have never interacted stay in separate arrays.
6. The arrays stay within the memory limit, and a merge is only refused after a collection has failed to make room.
7. The same seed and the same calls give the same results.

## Other rules that a user would notice
- `allocate` collects too, if the 32 bytes of a new qubit wouldn't fit. Nothing else collects by itself, and storing objects never does.
- A call that's refused for memory has still collected. Any other refusal changes nothing.
- A qubit that the program measures moves to an array of its own. Groups split in no other way, even if gates have disentangled them.
- Any finite angle is accepted, however large.
- A controlled gate always merges its qubits' groups, even if a control is certain to be 0.
- While a merge runs, it also holds the smaller arrays that it's joining. A merge or a removal may hold one extra page for each core.
- A handle to something that has been collected is ignored in the roots, and never refers to anything again.
- The collector and `measure` draw from separate streams of the seed. Neither is `random.new(seed)`, or `random.stream(seed, i)` for any i from 0 up to 2⁶¹, so a program can use the same seed for its own choices.
- Copying a simulator copies its arrays and its generators. Each copy has its own limit, and the handles made so far work in both.
