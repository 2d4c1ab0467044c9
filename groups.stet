// Keeps track of which qubits share an array. It takes the qubits that it's given to be live and
// distinct, and knows nothing of the memory limit.

import random { Rng }
import ./gates { Matrix }
import ./handles { Qubit }
import ./state { Bit, PageBits, State }

// Qubits that have interacted. Member k is bit k of the state's indexes.
type Group { members: List<Qubit>, state: State }

type GroupId = Size

pub type Register {
  page_bits: PageBits,
  groups: Map<GroupId, Group> = Map(),
  homes: Map<Qubit, GroupId> = Map(),
  next_qubit: Size = 0,
  next_group: GroupId = 0,

  // The total size of the groups' arrays.
  pub readonly amplitudes: Size = 0,
}

fn Group.bit_of(self, qubit: Qubit) -> Bit {
  @members.find(qubit) else panic("a qubit is a member of its home group")
}

// Measures a member, and takes it out of the group.
fn Group.remove(edit self, bit: Bit, edit rng: Rng) -> Bool {
  @members.remove(bit)
  @state.remove(bit, rng.float())
}

pub fn Register.new(page_bits: PageBits) -> Register { Register { page_bits } }

pub fn Register.has(self, qubit: Qubit) -> Bool { @homes.has(qubit) }

pub fn Register.qubit_count(self) -> Size { @homes.size }

pub fn Register.group_count(self) -> Size { @groups.size }

// Returns the number of amplitudes in this qubit's array.
pub fn Register.array_size(self, qubit: Qubit) -> Size { @groups[@homes[qubit]].state.size }

pub fn Register.allocate(edit self) -> Qubit {
  qubit = Qubit { number: @next_qubit }
  @next_qubit += 1
  @add_alone(qubit, false)
  qubit
}

fn Register.add_alone(edit self, qubit: Qubit, value: Bool) {
  @groups[@next_group] = Group { members: [qubit], state: State(value, @page_bits) }
  @homes[qubit] = @next_group
  @next_group += 1
  @amplitudes += 2
}

fn Register.take_group(edit self, id: GroupId) -> Group {
  group = @groups.swap_remove(id) else panic("a qubit's home is a group")
  @amplitudes -= group.state.size
  group
}

// Returns what `amplitudes` would be if these qubits were all in one group, or none if that's too
// large to count.
pub fn Register.amplitudes_if_merged(self, qubits: [Qubit]) -> Int? {
  var homes = List<GroupId>(), others: Int = @amplitudes, merged = 1
  for qubit in qubits {
    home = @homes[qubit]
    if homes.has(home) { continue }
    homes.push(home)
    size = @groups[home].state.size
    others -= size
    merged = try merged.checked_mul(size)
  }

  others.checked_add(merged)
}

// Puts two qubits in the same group. The smaller array is joined to the larger one.
pub fn Register.merge(edit self, first: Qubit, second: Qubit) {
  if @homes[first] == @homes[second] { return }
  (large, small) = if @array_size(first) >= @array_size(second) {
    (first, second)
  } else {
    (second, first)
  }

  home = @homes[large]
  joining = @take_group(@homes[small])
  for qubit in joining.members { @homes[qubit] = home }

  edit group = @groups[home]
  @amplitudes -= group.state.size
  group.state.join(joining.state)
  group.members.extend(joining.members)
  @amplitudes += group.state.size
}

// The controls have to be in the target's group already.
pub fn Register.apply(edit self, matrix: Matrix, controls: [Qubit], target: Qubit) {
  edit group = @groups[@homes[target]]
  var mask = 0
  for control in controls { mask |= 1 << group.bit_of(control) }
  group.state.apply(matrix, group.bit_of(target), mask)
}

// A qubit that has been measured is no longer entangled, so it moves to an array of its own.
pub fn Register.measure(edit self, qubit: Qubit, edit rng: Rng) -> Bool {
  home = @homes[qubit]
  edit group = @groups[home]
  if group.members.size == 1 {
    outcome = rng.float() < group.state.probability(1, 1)
    group.state = State(outcome, @page_bits)
    return outcome
  }

  outcome = group.remove(group.bit_of(qubit), edit rng)
  @amplitudes -= group.state.size
  @add_alone(qubit, outcome)
  outcome
}

// Returns the chance that each qubit would be measured to have its value. Groups are independent,
// so their chances multiply.
pub fn Register.probability(self, outcome: [(Qubit, Bool)]) -> F64 {
  var chance = 1.0
  for home, part in outcome.group_by(((qubit, _)) => @homes[qubit]) {
    group = @groups[home]
    var mask = 0, ones = 0
    for _, (qubit, value) in part {
      mask |= 1 << group.bit_of(qubit)
      ones |= Int(value) << group.bit_of(qubit)
    }

    chance *= group.state.probability(mask, ones)
  }

  chance
}

// What the collector did. It doesn't say how any hidden measurement came out.
pub data Swept {
  // Qubits that were measured out of a group that's still in use.
  measured_qubits: Size = 0,

  // Wholly unreachable groups, and the qubits in them. None of those was measured.
  dropped_groups: Size = 0,
  dropped_qubits: Size = 0,
}

// Removes every qubit that isn't held.
pub fn Register.sweep(edit self, held: Set<Qubit>, edit rng: Rng) -> Swept {
  var swept = Swept {}
  for id in @groups.keys() {
    if @groups[id].members.any(qubit => held.has(qubit)) {
      swept.measured_qubits += @measure_unheld(id, held, edit rng)
    } else {
      swept.dropped_qubits += @drop_group(id)
      swept.dropped_groups += 1
    }
  }

  swept
}

// Nothing else is entangled with a whole group, so no outcome of measuring it could matter.
fn Register.drop_group(edit self, id: GroupId) -> Size {
  group = @take_group(id)
  for qubit in group.members { _ = @homes.swap_remove(qubit) }
  group.members.size
}

// Returns how many were measured. It starts at the highest bit, which is the cheapest to remove,
// and so that the bits that are still to be visited don't move.
fn Register.measure_unheld(edit self, id: GroupId, held: Set<Qubit>, edit rng: Rng) -> Size {
  edit group = @groups[id]
  count = group.members.size
  for bit in reverse 0..count {
    qubit = group.members[bit]
    if held.has(qubit) { continue }
    _ = group.remove(bit, edit rng)
    _ = @homes.swap_remove(qubit)
    @amplitudes -= group.state.size
  }

  count - group.members.size
}
