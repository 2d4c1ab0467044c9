import ./gates { Gate }
import ./plain { is_close }

fn Register.cnot(edit self, control: Qubit, target: Qubit) {
  @merge(control, target)
  @apply(Gate.x.matrix(), [control], target)
}

// Returns new qubits that are all 0 or all 1, with equal chances.
fn Register.entangled(edit self, count: Int) -> List<Qubit> {
  chain = List.filled_by(count, _ => @allocate())
  @apply(Gate.h.matrix(), [], chain[0])
  for qubit in chain[1..] { @cnot(chain[0], qubit) }
  chain
}

test "qubits that haven't interacted have separate arrays" {
  var register = Register(2)
  pair = register.entangled(2)
  triple = register.entangled(3)
  expect register.array_size(pair[0]) == 4 and register.array_size(triple[2]) == 8
  expect register.group_count() == 2 and register.amplitudes == 12
  expect is_close(register.probability([(pair[0], true), (triple[1], false)]), 0.25)
  expect register.probability([(pair[0], true), (triple[1], false), (pair[1], false)]) == 0.0
}

test "a merge keeps each qubit's state, whichever group is the larger" {
  var register = Register(2)
  control = register.entangled(each(1, 3))[0]
  pair = [register.allocate(), register.allocate()]
  register.apply(Gate.x.matrix(), [], pair[1])
  register.merge(pair[0], pair[1])
  register.cnot(control, pair[0])
  expect register.group_count() == 1 and register.amplitudes == 1 << register.qubit_count()
  expect is_close(register.probability([(control, true), (pair[0], true), (pair[1], true)]), 0.5)
}

test "a measured qubit leaves its group, and its partners agree with it" (seed: Int) {
  var register = Register(2), rng = random.new(seed)
  triple = register.entangled(3)
  outcome = register.measure(triple[1], edit rng)
  expect triple.map(qubit => register.array_size(qubit)) == [4, 2, 4] and register.amplitudes == 6
  for qubit in triple { expect register.measure(qubit, edit rng) == outcome }
  expect register.group_count() == 3 and register.amplitudes == 6
}
