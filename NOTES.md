# Notes

## Open questions about the spec
None.

## Rules that must always hold
1. The collector never measures or removes a qubit that my program can still reach, however often, and in whatever order, my roots name it.
2. Averaged over the hidden outcomes, neither a collection nor a reset changes the other qubits' probabilities, within rounding error.
3. A collection removes every unreachable qubit. A group that's wholly unreachable is dropped without any measurement, and each other removal exactly halves its group's array.
4. Qubits that have never interacted stay in separate arrays.
5. The arrays stay within the memory limit, and a merge is only refused after a collection has failed to make room.
6. However large the limit is, and whatever else I hold, what I've abandoned doesn't pile up. It's collected before a call that takes roots lets the load pass both 1 MiB and twice what the last collection left, and before a merge whose array would take more than both 1 MiB and 256 bytes for each qubit and stored object. Neither bound ever causes a refusal.
7. The same seed and the same calls give the same results, whether I run them alone or as one run of an estimate.
8. A foreign handle, which is one that was made by a simulator with a different seed, never reads, changes or keeps alive anything in my simulator.
9. Reading changes nothing: it never merges, collects, measures or uses up a draw.
10. If every qubit that I ask about is exact, the answer is, within rounding, what a simulator with no collector gives after the same visible outcomes, however any resets' hidden outcomes came out.
11. A reset leaves the qubit 0 and alone in its array, whatever it was before. It never collects, never loses a qubit or an object, and is never refused for memory.
12. Tiny amplitudes slow nothing down, and only parts below 10⁻¹⁵² are taken as 0.

## Other rules that a user would notice
- A collection that ends in a refusal sets the load's next bound, as any other does.
- If several of a call's qubits are bad, the first decides the error. Controls come before the target, and terms are checked in order. A bad angle, or a bad weight in any term, comes before them all.
- A controlled gate always merges its qubits' groups, even if a control is certain to be 0. A group only splits when the program measures or resets one of its qubits, and never because gates have disentangled them.
- Any finite angle is accepted, however large.
- A part is judged by its size right after each gate or merge. One that was taken as 0 stays so, even if later gates or an unlikely measurement would have enlarged it.
- While a merge runs, it also holds the smaller arrays that it's joining. A merge or a removal may hold one extra page for each core.
- A handle to something that has been collected is ignored in the roots. It never refers to anything again, unless the program goes back to a saved copy.
- The collector and `measure` draw from separate streams of the seed. Neither is `random.new(seed)`, or `random.stream(seed, i)` for any i from 0 up to 2⁶¹, so a program can use the same seed for its own choices.
- A reset takes one draw from the collector's stream, even if its outcome is certain, or none if the qubit is already alone.
- A copy of a simulator has its own arrays, objects, limit and load.
- Terms are added exactly and rounded once, so their order makes no difference, and large ones that cancel don't hide a small one. A sum that's too large for a float is an infinity.
- If a run of an estimate returns both a number that isn't finite and the wrong count of numbers, the error is the first of those. Runs that all return no numbers give an empty list.
