import ./gates { Gate }
import ./plain { is_close }

fn Register.cnot(edit self, control: Qubit, target: Qubit) {
  @merge([target, control])
  @apply(Gate.x.matrix(), [control], target)
}

// Returns new qubits that are all 0 or all 1, with equal chances.
fn Register.entangled(edit self, count: Int) -> List<Qubit> {
  chain = List.filled_by(count, _ => @allocate())
  @apply(Gate.h.matrix(), [], chain[0])
  for qubit in chain[1..] { @cnot(chain[0], qubit) }
  chain
}

test "qubits that haven't interacted have separate arrays" {
  var register = Register(1, 2)
  pair = register.entangled(2)
  triple = register.entangled(3)
  expect register.array_size(pair[0]) == 4 and register.array_size(triple[2]) == 8
  expect register.group_count() == 2 and register.amplitudes == 12
  expect is_close(register.probability([(pair[0], true), (triple[1], false)]), 0.25)
  expect register.probability([(pair[0], true), (triple[1], false), (pair[1], false)]) == 0.0
}

test "a merge keeps each qubit's state, whichever group is the larger" {
  var register = Register(1, 2)
  control = register.entangled(each(1, 3))[0]
  pair = [register.allocate(), register.allocate()]
  register.apply(Gate.x.matrix(), [], pair[1])
  register.merge(pair)
  register.cnot(control, pair[0])
  expect register.group_count() == 1 and register.amplitudes == 1 << register.qubit_count()
  expect is_close(register.probability([(control, true), (pair[0], true), (pair[1], true)]), 0.5)
}

test "a measured qubit leaves its group, and its partners agree with it" (seed: Int) {
  var register = Register(1, 2), rng = random.new(seed)
  triple = register.entangled(3)
  outcome = register.measure(triple[1], edit rng)
  expect triple.map(qubit => register.array_size(qubit)) == [4, 2, 4] and register.amplitudes == 6
  for qubit in triple { expect register.measure(qubit, edit rng) == outcome }
  expect register.group_count() == 3 and register.amplitudes == 6
}

test "a sweep halves the array once for each qubit that isn't held" (seed: Int) {
  var register = Register(1, 2), rng = random.new(seed)
  chain = register.entangled(5)
  swept = register.sweep(Set.of([chain[1], chain[3]]), edit rng)
  expect swept == Report { measured_qubits: 3 }
  expect chain.map(qubit => register.has(qubit)) == [false, true, false, true, false]
  expect register.array_size(chain[1]) == 4 and register.amplitudes == 4
  expect register.measure(chain[1], edit rng) == register.measure(chain[3], edit rng)
}

test "a sweep draws nothing for a group that's wholly held or wholly unreachable" {
  var register = Register(1, 2), rng = random.new(1), unused = random.new(1)
  _ = register.entangled(4)
  kept = register.entangled(3)
  _ = register.allocate()
  expect register.sweep(Set.of(kept), edit rng) == Report { dropped_groups: 2, dropped_qubits: 5 }
  expect rng.next() == unused.next()
  expect register.qubit_count() == 3 and register.amplitudes == 8
  expect is_close(register.probability(kept.map(qubit => (qubit, true))), 0.5)
}
