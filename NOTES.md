# Notes

## Open questions about the spec
None.

## Rules that must always hold
1. The collector never measures or removes a qubit that my program can still reach, however often, and in whatever order, my roots name it.
2. Averaged over the hidden outcomes, my surviving qubits keep their probabilities, within rounding error.
3. A collection removes every unreachable qubit, and each removal exactly halves its group's array.
4. A group that's wholly unreachable is dropped without any measurement.
5. Qubits that have never interacted stay in separate arrays.
6. The arrays stay within the memory limit, and a merge is only refused after a collection has failed to make room.
7. The same seed and the same calls give the same results.
8. However large the limit is, what I've abandoned is collected before a call that takes roots lets the load pass both 1 MiB and twice what the last collection left. The load never causes a refusal.
9. A foreign handle, which is one that was made by a simulator with a different seed, never reads, changes or keeps alive anything in my simulator.
10. Reading changes nothing: it never merges, collects, measures or uses up a draw.
11. If every qubit that I ask about is exact, the answer is, within rounding, what a simulator with no collector gives after the same visible outcomes, however any resets' hidden outcomes came out.
12. Each run of an estimate is just what I'd get by running that seed alone.
13. After a reset, the qubit is 0 and alone in its array, whatever it was before.
14. Averaged over seeds, a reset changes no other qubit's probabilities, within rounding error.
15. A reset never collects, never loses a qubit or an object, and is never refused for memory.
16. Whatever else I hold, a merge whose array would take more than 1 MiB, and more than 256 bytes for each qubit and stored object, leaves nothing that I've abandoned. That never causes a refusal.
17. Tiny amplitudes slow nothing down, and only parts below 10⁻¹⁵² are taken as 0.

## Other rules that a user would notice
- A merge's own bound goes by the array that it would make before any collection, and by the counts of qubits and objects then.
- A call collects once at most. A collection that ends in a refusal sets the load's next bound, as any other does.
- If several of a call's qubits are bad, the first decides the error, and the controls come before the target. A bad angle, a bad weight in any term, or too many qubits for a matrix comes before them all. Terms are checked in order.
- A call that's refused for memory has still collected. Any other refusal changes nothing.
- A qubit that the program measures or resets moves to an array of its own. Groups split in no other way, even if gates have disentangled them.
- Resetting a qubit that shares an array is a hidden measurement. So the rest of its group becomes inexact, unless the other outcome's chance was below 10⁻²⁰. The qubit itself is exact, as a new one is.
- A part is judged by its size right after each gate or merge. One that was taken as 0 stays so, even if an unlikely measurement would have enlarged it later.
- Any finite angle is accepted, however large.
- A controlled gate always merges its qubits' groups, even if a control is certain to be 0.
- While a merge runs, it also holds the smaller arrays that it's joining. A merge or a removal may hold one extra page for each core.
- Tracing takes memory for each different handle that it meets, and none for meeting one again, apart from two tables of repeats that stop growing at 1 MiB each.
- The roots' size never decides when a collection runs.
- A handle to something that has been collected is ignored in the roots, and never refers to anything again.
- The collector and `measure` draw from separate streams of the seed. Neither is `random.new(seed)`, or `random.stream(seed, i)` for any i from 0 up to 2⁶¹, so a program can use the same seed for its own choices.
- A reset takes one draw from the collector's stream, or none if the qubit is already alone. It never uses up one of `measure`'s.
- Copying a simulator copies its arrays and its generators, and takes no new seed. Each copy has its own limit and load, and the handles made so far work in both.
- Terms are added exactly and rounded once, so their order makes no difference, and large ones that cancel don't hide a small one. A sum that's too large for a float is an infinity.
- If a run of an estimate returns both a number that isn't finite and the wrong count of numbers, the error is the first of those. Runs that all return no numbers give an empty list.
