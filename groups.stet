// Keeps track of which qubits share an array. It takes the qubits that it's given to be live and
// distinct, and knows nothing of the memory limit.

part proofs/groups

import random { Rng }
import ./complex { Complex }
import ./gates { Matrix, Pauli }
import ./handles { Qubit }
import ./products { Product }
import ./reports { Report }
import ./state { Bit, PageBits, State }

// An outcome counts as certain if the other one's chance was below this.
const negligible_chance = 1e-20

// Qubits that have interacted. Member k is bit k of the state's indexes. A group is exact if no
// hidden outcome can have affected it.
type Group { members: List<Qubit>, state: State, is_exact: Bool }
  claim 1 <= @members.size <= 56 and @state.size == 1 << @members.size

type GroupId = Size

pub type Register {
  // The simulator's seed, which goes in each handle.
  pub readonly seed: Int,

  page_bits: PageBits,
  groups: Map<GroupId, Group> = Map(),
  homes: Map<Qubit, GroupId> = Map(),
  next_qubit: Size = 0,
  next_group: GroupId = 0,

  // The total size of the groups' arrays.
  pub readonly amplitudes: Size = 0,
}
  claim @amplitudes == @groups.values().sum(group => group.state.size)

  // Each live qubit is in exactly one place, and `homes` says which.
  claim every qubit, id in @homes { @groups.has(id) and @groups[id].members.has(qubit) }
  claim every id, group in @groups {
    are_distinct(group.members) and every qubit in group.members { @homes.get(qubit) == id }
  }
  claim every id, _ in @groups { id < @next_group }
  claim every qubit, _ in @homes { qubit.seed == @seed and qubit.number < @next_qubit }

fn Group.bit_of(self, qubit: Qubit) -> Bit {
  @members.find(qubit) else panic("a qubit is a member of its home group")
}

pub fn Register.new(seed: Int, page_bits: PageBits) -> Register {
  claim result.seed == seed and result.amplitudes == 0

  Register { seed, page_bits }
}

pub fn Register.has(self, qubit: Qubit) -> Bool { @homes.has(qubit) }

pub fn Register.qubit_count(self) -> Size { @homes.size }

pub fn Register.group_count(self) -> Size { @groups.size }

// Returns the number of amplitudes in this qubit's array.
pub fn Register.array_size(self, qubit: Qubit) -> Size {
  claim result == @groups[@homes[qubit]].state.stored_count()

  @groups[@homes[qubit]].state.size
}

pub fn Register.is_exact(self, qubit: Qubit) -> Bool { @groups[@homes[qubit]].is_exact }

pub fn Register.allocate(edit self) -> Qubit {
  claim not (old self).has(result) and @array_size(result) == 2
  claim every other: Qubit { @has(other) == (other == result or (old self).has(other)) }
  claim @amplitudes == old @amplitudes + 2 and @qubit_count() == (old self).qubit_count() + 1
  claim @joins_nothing(old self) and not @is_inexact(result)
  claim every other: Qubit {
    if (old self).has(other) { @keeps_array_of(old self, other) }
  }

  qubit = Qubit { seed: @seed, number: @next_qubit }
  @next_qubit += 1
  @add_alone(qubit, false)
  qubit
}

fn Register.add_alone(edit self, qubit: Qubit, value: Bool) {
  proved require qubit.seed == @seed, qubit.number < @next_qubit, not @has(qubit)

  @groups[@next_group] = Group { members: [qubit], state: State(value, @page_bits), is_exact: true }
  @homes[qubit] = @next_group
  @next_group += 1
  @amplitudes += 2
}

// Measures a member of a group that has others, and forgets it. The outcome is hidden if the
// program won't be told it.
fn Register.measure_out(edit self, id: GroupId, bit: Bit, is_hidden: Bool, edit rng: Rng) -> Bool {
  spec before = old @groups[id]
  claim @groups.has(id) and 2 * @groups[id].state.size == before.state.size
  claim 2 * @groups[id].state.stored_count() == before.state.stored_count()
  claim @groups[id].members == before.members[..bit] + before.members[bit + 1..]
  claim @amplitudes == old @amplitudes - @groups[id].state.size
  claim every qubit: Qubit {
    @has(qubit) == ((old self).has(qubit) and qubit != before.members[bit])
  }

  claim @keeps_groups_apart_from(old self, id) and @keeps_homes(old self)
  claim @stays_inexact(old self)

  claim last State.remove returned removed
    and @groups[id].is_exact
      == (before.is_exact and (not is_hidden or removed.other_chance < 1e-20))

  // Measuring any other bit would halve the array too, but would collapse a qubit that's staying.
  claim before State.remove(state, measured, _) {
    measured == bit and identical(state, before.state)
  }

  edit group = @groups[id]
  outcome = group.state.remove(bit, rng.float())
  _ = @homes.swap_remove(group.members.remove(bit))
  @amplitudes -= group.state.size
  was_certain = outcome.other_chance < negligible_chance
  if is_hidden and not was_certain { group.is_exact = false }
  outcome.value
}

pub fn Register.are_together(self, qubits: [Qubit]) -> Bool {
  claim result == every qubit in qubits { @shares_array(qubits[0], qubit) }
  claim if result and qubits.size > 0 { @total_after_merging(qubits) == @amplitudes }

  proof one_group_needs_no_room(self, qubits)
  qubits.all(qubit => @homes[qubit] == @homes[qubits[0]])
}

// Returns the groups that these qubits are in, with the largest first.
fn Register.groups_of(self, qubits: [Qubit]) -> List<GroupId> {
  claim are_distinct(result) and every id in result { @groups.has(id) }
  claim every id: GroupId {
    result.has(id) == any qubit in qubits { @homes.get(qubit) == id }
  }

  Set.of(qubits.map(qubit => @homes[qubit])).keys().sorted_by(id => -@groups[id].state.size)
}

// What a call would leave: the number of qubits, the amplitudes in all of the arrays, and those in
// the array that it would make by merging, if there is one.
pub data Sizes { qubits: Int, total: Int, merged: Int = 0 }

pub fn Register.sizes(self) -> Sizes { Sizes { qubits: @qubit_count(), total: @amplitudes } }

pub fn Register.sizes_if_allocated(self) -> Sizes {
  Sizes { qubits: @qubit_count() + 1, total: @amplitudes + 2 }
}

// Returns the sizes if these qubits were all in one group, or none if they're too large to count.
pub fn Register.sizes_if_merged(self, qubits: [Qubit]) -> Sizes? {
  claim if result is some(sizes) { sizes.qubits == @qubit_count() }
  claim if result is some(sizes) { sizes.total == @total_if_merged(@groups_of(qubits)) }
  claim if result is some(sizes) {
    sizes.merged == @size_after_merging(qubits) and sizes.total == @total_after_merging(qubits)
  } else {
    @total_after_merging(qubits) > 1 << 56
  }

  ids = @groups_of(qubits)
  proof totals_agree(self, ids, qubits)
  var others: Int = @amplitudes, merged = 1
  for k, id in ids {
    invariant merged == @product_of_sizes(ids[..k])
      and others == @amplitudes - @sum_of_sizes(ids[..k])

    proof product_grows(self, ids, k + 1)
    size = @groups[id].state.size
    others -= size
    merged = try merged.checked_mul(size)
  }

  Sizes { qubits: @qubit_count(), total: try others.checked_add(merged), merged }
}

// Puts the qubits in one group. The largest array grows in place, and the others are joined to it.
pub fn Register.merge(edit self, qubits: [Qubit]) {
  claim if (old self).sizes_if_merged(qubits) is some(sizes) { @amplitudes == sizes.total }
  claim @array_size(qubits[0]) == (old self).size_after_merging(qubits)
  claim @amplitudes >= old @amplitudes and @qubit_count() == (old self).qubit_count()
  claim every qubit: Qubit { @has(qubit) == (old self).has(qubit) }

  claim @joins_only(old self, qubits) and @keeps_arrays_apart_from(old self, qubits)

  // The groups that these qubits are in become one, and every other is left just as it was.
  claim every other: Qubit {
    if (old self).touches(qubits, other) {
      @shares_array(qubits[0], other)
    } else if (old self).has(other) {
      @keeps_array_of(old self, other)
    }
  }

  claim @is_inexact(qubits[0]) == (old self).has_inexact(qubits)

  spec before = self
  ids = @groups_of(qubits)
  proof totals_agree(self, ids, qubits)
  home = ids[0]
  for k in 1..ids.size {
    invariant @groups.has(home) and @groups[home].state.size == before.product_of_sizes(ids[..k])
    invariant @amplitudes == before.total_if_merged(ids[..k])
    invariant @is_inexact_group(home) == any j in 0..k { before.is_inexact_group(ids[j]) }
    invariant every later in k..ids.size {
      identical(@groups.get(ids[later]), before.groups.get(ids[later]))
    }

    // The groups that aren't being merged are left alone.
    invariant every id: GroupId {
      ids.has(id) or identical(@groups.get(id), before.groups.get(id))
    }

    invariant every qubit: Qubit {
      @homes.get(qubit)
        == if before.homes.get(qubit) is some(id) and ids[..k].has(id) {
          some(home)
        } else {
          before.homes.get(qubit)
        }
    }

    @absorb(home, ids[k])
  }
}

// Moves all of one group into another, as its high bits.
fn Register.absorb(edit self, home: GroupId, id: GroupId) {
  require home != id
  spec large = old @groups[home].state.size
  spec small = old @groups[id].state.size
  claim @groups.has(home) and @groups[home].state.size == large * small
  claim @amplitudes == old @amplitudes - large - small + large * small
  claim @amplitudes >= old @amplitudes and @homes.size == old @homes.size
  claim @groups[home].is_exact == (old @groups[home].is_exact and old @groups[id].is_exact)
  claim every other: GroupId {
    other == home or other == id or identical(@groups.get(other), (old @groups).get(other))
  }

  claim every qubit: Qubit { @has(qubit) == (old self).has(qubit) }
  claim every qubit: Qubit {
    @homes.get(qubit)
      == if (old @homes).get(qubit) == id { some(home) } else { (old @homes).get(qubit) }
  }

  joining = @groups.swap_remove(id) else panic("a qubit's home is a group")
  @amplitudes -= joining.state.size
  prove @amplitudes == amplitudes_in(@groups)

  edit group = @groups[home]
  @amplitudes -= group.state.size
  proof shift_of_sum(group.members.size, joining.members.size)
  group.state.join(joining.state)
  group.members.extend(joining.members)
  group.is_exact = group.is_exact and joining.is_exact

  // The joined array's size still fits in a Size, so the group isn't too large.
  prove group.state.size == 1 << group.members.size and group.members.size <= 56
  @amplitudes += group.state.size
  prove @amplitudes == amplitudes_in(@groups)

  // The joined group has the members of both. The proof of `homes` is slow without this.
  prove every qubit, was in old @homes {
    if was == home or was == id { @groups[home].members.has(qubit) }
  }

  for k, qubit in joining.members {
    invariant @homes.size == old @homes.size
    invariant every other: Qubit {
      @homes.get(other)
        == if joining.members[..k].has(other) { some(home) } else { (old @homes).get(other) }
    }

    @homes[qubit] = home
  }
}

// The controls have to be in the target's group already.
pub fn Register.apply(edit self, matrix: Matrix, controls: [Qubit], target: Qubit) {
  claim @amplitudes == old @amplitudes and identical(@homes, old @homes)
  claim @keeps_arrays_apart_from(old self, [target])
  claim every qubit: Qubit { @is_inexact(qubit) == (old self).is_inexact(qubit) }

  edit group = @groups[@homes[target]]
  var mask = 0
  for control in controls { mask |= 1 << group.bit_of(control) }
  group.state.apply(matrix, group.bit_of(target), mask)
}

// A qubit that has been measured is no longer entangled, so it moves to an array of its own. Its
// state is then just the outcome, which makes it exact.
pub fn Register.measure(edit self, qubit: Qubit, edit rng: Rng) -> Bool {
  claim every other: Qubit { @shares_array(qubit, other) == (other == qubit) }
  claim every other: Qubit {
    @is_inexact(other) == (other != qubit and (old self).is_inexact(other))
  }

  @set_apart(qubit, is_reset: false, edit rng)
}

// Leaves a qubit as a new one is. If it shares an array, it's first measured out of that. Nobody is
// told the outcome, so the rest of the group fares just as if the qubit had been collected.
pub fn Register.reset(edit self, qubit: Qubit, edit rng: Rng) {
  claim @is_like_new(qubit) and @has_split_off(old self, qubit)
  claim @others_stay_inexact(old self, qubit)

  // It measures no other qubit.
  claim before Register.measure_out(register, id, bit, is_hidden, _) {
    is_hidden and register.groups.get(id) is some(group) and group.members.get(bit) == qubit
  }

  claim never uses State.remove except [Register.measure_out]

  _ = @set_apart(qubit, is_reset: true, edit rng)
}

// Leaves a qubit exact and alone in its array, and returns its value there. That's 0 for a reset,
// and otherwise the outcome of measuring it. Without `inline`, a lone reset takes a tenth longer.
inline fn Register.set_apart(edit self, qubit: Qubit, is_reset: Bool, edit rng: Rng) -> Bool {
  claim @amplitudes <= old @amplitudes
  claim every other: Qubit { @has(other) == (old self).has(other) }
  claim @joins_nothing(old self) and @keeps_arrays_apart_from(old self, [qubit])

  home = @homes[qubit]
  edit group = @groups[home]
  if group.members.size == 1 {
    // No other qubit depends on the outcome, so a reset takes no draw here.
    value = not is_reset and rng.float() < group.state.probability(1, 1)
    group.state = State(value, @page_bits)
    group.is_exact = true
    return value
  }

  outcome = @measure_out(home, group.bit_of(qubit), is_hidden: is_reset, edit rng)
  value = not is_reset and outcome
  @add_alone(qubit, value)
  value
}

// Returns the chance that each qubit would be measured to have its value. Groups are independent,
// so their chances multiply.
pub fn Register.probability(self, outcome: [(Qubit, Bool)]) -> F64 {
  var chance = 1.0
  for home, part in outcome.group_by(((qubit, _)) => @homes[qubit]) {
    group = @groups[home]
    var mask = 0, ones = 0
    for _, (qubit, value) in part {
      mask |= 1 << group.bit_of(qubit)
      ones |= Int(value) << group.bit_of(qubit)
    }

    chance *= group.state.probability(mask, ones)
  }

  chance
}

// Returns the expectation value of a product of Pauli operators. Like chances, the groups' values
// multiply.
pub fn Register.expectation(self, factors: [(Qubit, Pauli)]) -> F64 {
  var product = 1.0
  for home, part in factors.group_by(((qubit, _)) => @homes[qubit]) {
    group = @groups[home]
    var flips = 0, signs = 0
    for _, (qubit, pauli) in part {
      bit = group.bit_of(qubit)
      flips |= Int(pauli is :x | :y) << bit
      signs |= Int(pauli is :y | :z) << bit
    }

    product *= group.state.expectation(flips, signs)
  }

  product
}

// Returns these qubits' reduced density matrix, with the first as the index's most significant bit.
pub fn Register.density_matrix(self, qubits: [Qubit]) -> List<List<Complex>> {
  parts = qubits.group_by(qubit => @homes[qubit])

  // One group's matrix is already the answer, and a second of the same size could take 16 MB.
  if parts.size == 1 { return @groups[@homes[qubits[0]]].density_matrix(qubits) }

  var product = Product(qubits)
  for home, part in parts { product.include(part, @groups[home].density_matrix(part)) }
  product.into_matrix()
}

fn Group.density_matrix(self, qubits: [Qubit]) -> List<List<Complex>> {
  @state.density_matrix(qubits.map(qubit => @bit_of(qubit)))
}

// Removes every qubit that isn't held, and reports just the qubits and the groups.
pub fn Register.sweep(edit self, held: Set<Qubit>, edit rng: Rng) -> Report {
  claim every qubit: Qubit { @has(qubit) == ((old self).has(qubit) and held.has(qubit)) }
  claim @amplitudes <= old @amplitudes
  claim @keeps_homes(old self) and @stays_inexact(old self)

  // A group that's wholly held isn't disturbed at all.
  claim @keeps_held_groups(old self, held)

  // A qubit is only measured if it isn't held, and another in its group is. Its outcome is hidden.
  claim before Register.measure_out(register, id, bit, is_hidden, _) {
    is_hidden
      and register.groups.get(id) is some(group)
      and bit < group.members.size
      and not held.has(group.members[bit])
      and any member in group.members { held.has(member) }
  }

  claim never uses State.remove except [Register.measure_out]

  spec before = self
  ids = @groups.keys()
  var swept = Report {}
  for k, id in ids {
    invariant every later in k..ids.size {
      identical(@groups.get(ids[later]), before.groups.get(ids[later]))
    }

    invariant every qubit: Qubit {
      @has(qubit) == (before.has(qubit) and (held.has(qubit) or ids[k..].has(before.homes[qubit])))
    }

    invariant @amplitudes <= before.amplitudes and @keeps_homes(before)
    invariant @keeps_held_groups(before, held) and @stays_inexact(before)

    if @groups[id].is_in_use(held) {
      swept.measured_qubits += @measure_unheld(id, held, edit rng)
    } else {
      prove not before.is_wholly_held(id, held) by { prove not held.has(@groups[id].members[0]) }
      swept.dropped_qubits += @drop_group(id)
      swept.dropped_groups += 1
    }
  }

  swept
}

fn Group.is_in_use(self, held: Set<Qubit>) -> Bool { @members.any(qubit => held.has(qubit)) }

// Nothing else is entangled with a whole group, so no outcome of measuring it could matter.
fn Register.drop_group(edit self, id: GroupId) -> Size {
  claim every qubit: Qubit {
    @has(qubit) == ((old self).has(qubit) and (old @homes)[qubit] != id)
  }

  claim @amplitudes <= old @amplitudes and @keeps_groups_apart_from(old self, id)
  claim @keeps_homes(old self)

  group = @groups.swap_remove(id) else panic("a qubit's home is a group")
  for qubit in group.members { _ = @homes.swap_remove(qubit) }
  @amplitudes -= group.state.size
  group.members.size
}

// Returns how many were measured. It starts at the highest bit, which is the cheapest to remove,
// and so that the bits that are still to be visited don't move.
fn Register.measure_unheld(edit self, id: GroupId, held: Set<Qubit>, edit rng: Rng) -> Size {
  proved require @groups.has(id) and @groups[id].is_in_use(held)
  claim every qubit: Qubit {
    @has(qubit) == ((old self).has(qubit) and (held.has(qubit) or (old @homes)[qubit] != id))
  }

  claim @amplitudes <= old @amplitudes and @keeps_groups_apart_from(old self, id)
  claim @keeps_homes(old self) and @stays_inexact(old self)
  claim if (old self).is_wholly_held(id, held) { identical(self, old self) }

  spec before = self
  spec members = @groups[id].members
  count = @groups[id].members.size
  for bit in reverse 0..count {
    invariant bit <= @groups[id].members.size and @groups[id].members[..bit] == members[..bit]
    invariant every qubit: Qubit {
      @has(qubit) == (before.has(qubit) and (held.has(qubit) or not members[bit..].has(qubit)))
    }

    invariant @amplitudes <= before.amplitudes and @keeps_groups_apart_from(before, id)
    invariant @keeps_homes(before) and @stays_inexact(before)
    invariant if before.is_wholly_held(id, held) { identical(self, before) }

    if not held.has(@groups[id].members[bit]) {
      _ = @measure_out(id, bit, is_hidden: true, edit rng)
    }
  }

  count - @groups[id].members.size
}

// The rest is only for the claims.

spec fn are_distinct<T: Exact + Equal>(items: [T]) -> Bool {
  every i in 0..items.size {
    every j in 0..i { items[i] != items[j] }
  }
}

// Whether both qubits are live, and in the same array.
pub spec fn Register.shares_array(self, first: Qubit, second: Qubit) -> Bool {
  @homes.has(first) and @homes.get(first) == @homes.get(second)
}

// Whether a gate on these operands would involve this qubit's array.
pub spec fn Register.touches(self, operands: [Qubit], qubit: Qubit) -> Bool {
  any operand in operands { @shares_array(operand, qubit) }
}

// Whether this qubit is live, and a hidden outcome may have affected its group.
pub spec fn Register.is_inexact(self, qubit: Qubit) -> Bool {
  @homes.get(qubit) is some(id) and @is_inexact_group(id)
}

spec fn Register.is_inexact_group(self, id: GroupId) -> Bool {
  @groups.get(id) is some(group) and not group.is_exact
}

pub spec fn Register.has_inexact(self, qubits: [Qubit]) -> Bool {
  any qubit in qubits { @is_inexact(qubit) }
}

// Whether each qubit that was inexact still is, unless it's gone.
pub spec fn Register.stays_inexact(self, before: Register) -> Bool {
  every qubit: Qubit {
    if before.is_inexact(qubit) and @has(qubit) { @is_inexact(qubit) }
  }
}

// The same, for every qubit but one.
pub spec fn Register.others_stay_inexact(self, before: Register, qubit: Qubit) -> Bool {
  every other: Qubit {
    if other != qubit and before.is_inexact(other) { @is_inexact(other) }
  }
}

// Whether this qubit is 0, exact and alone in its array.
pub spec fn Register.is_like_new(self, qubit: Qubit) -> Bool {
  @homes.get(qubit) is some(id)
    and @groups.get(id) is some(group)
    and group.state.is_lone_zero()
    and group.is_exact
    and every other: Qubit { @shares_array(qubit, other) == (other == qubit) }
}

// Whether the others that were in this qubit's array are still together, in one of half the size.
pub spec fn Register.has_split_off(self, before: Register, qubit: Qubit) -> Bool {
  every other: Qubit {
    if other != qubit and before.shares_array(qubit, other) {
      @homes.get(other) == before.homes.get(qubit)
        and 2 * @size_of(@homes[other]) == before.size_of(before.homes[qubit])
    }
  }
}

// Whether no two qubits share an array that didn't before.
pub spec fn Register.joins_nothing(self, before: Register) -> Bool {
  every first: Qubit {
    every second: Qubit {
      if first != second and @shares_array(first, second) { before.shares_array(first, second) }
    }
  }
}

// Whether any two qubits that have come to share an array were both in these operands' arrays.
pub spec fn Register.joins_only(self, before: Register, operands: [Qubit]) -> Bool {
  every first: Qubit {
    every second: Qubit {
      if first != second and @shares_array(first, second) {
        before.shares_array(first, second)
          or (before.touches(operands, first) and before.touches(operands, second))
      }
    }
  }
}

// Whether this qubit's array has just the members and the amplitudes that it had before.
pub spec fn Register.keeps_array_of(self, before: Register, qubit: Qubit) -> Bool {
  before.homes.get(qubit) is some(id)
    and @homes.get(qubit) == id
    and identical(@groups.get(id), before.groups.get(id))
}

// Whether every array that these operands weren't in is just as it was.
pub spec fn Register.keeps_arrays_apart_from(self, before: Register, operands: [Qubit]) -> Bool {
  every qubit: Qubit {
    if before.has(qubit) and not before.touches(operands, qubit) { @keeps_array_of(before, qubit) }
  }
}

// Whether each qubit that's left is in the group that it was in before.
pub spec fn Register.keeps_homes(self, before: Register) -> Bool {
  every qubit, id in @homes { before.homes.get(qubit) == id }
}

spec fn Register.is_wholly_held(self, id: GroupId, held: Set<Qubit>) -> Bool {
  @groups.get(id) is some(group) and every qubit in group.members { held.has(qubit) }
}

spec fn Register.keeps_held_groups(self, before: Register, held: Set<Qubit>) -> Bool {
  every id: GroupId {
    if before.is_wholly_held(id, held) { identical(@groups.get(id), before.groups.get(id)) }
  }
}

spec fn Register.keeps_groups_apart_from(self, before: Register, id: GroupId) -> Bool {
  every other: GroupId {
    other == id or identical(@groups.get(other), before.groups.get(other))
  }
}

// Counts the amplitudes that are really stored, in all of the arrays.
pub spec fn Register.stored_count(self) -> Int {
  claim result == @amplitudes

  @groups.values().sum(group => group.state.stored_count())
}

spec fn amplitudes_in(groups: Map<GroupId, Group>) -> Int {
  groups.values().sum(group => group.state.size)
}

spec fn Register.size_of(self, id: GroupId) -> Int {
  if @groups.get(id) is some(group) { group.state.size } else { 0 }
}

spec fn Register.sum_of_sizes(self, ids: [GroupId]) -> Int { ids.sum(id => @size_of(id)) }

spec fn Register.product_of_sizes(self, ids: [GroupId]) -> Int {
  last = ids.last() else return 1
  @product_of_sizes(ids[..ids.size - 1]) * @size_of(last)
}

spec fn Register.total_if_merged(self, ids: [GroupId]) -> Int {
  @amplitudes - @sum_of_sizes(ids) + @product_of_sizes(ids)
}

// If these qubits were in one group, it would have 2^n amplitudes for the n members of theirs.
pub spec fn Register.size_after_merging(self, qubits: [Qubit]) -> Int {
  1 << members_involved(@groups, qubits)
}

// What the arrays' sizes would then add up to. The rest would stay as they are.
pub spec fn Register.total_after_merging(self, qubits: [Qubit]) -> Int {
  @size_after_merging(qubits) + amplitudes_uninvolved(@groups, qubits)
}

spec fn members_involved(groups: Map<GroupId, Group>, qubits: [Qubit]) -> Int {
  claim result >= 0

  groups.values().sum(group => if group.has_any(qubits) { group.members.size } else { 0 })
}

spec fn amplitudes_uninvolved(groups: Map<GroupId, Group>, qubits: [Qubit]) -> Int {
  claim result >= 0

  groups.values().sum(group => if group.has_any(qubits) { 0 } else { group.state.size })
}

spec fn Group.has_any(self, qubits: [Qubit]) -> Bool {
  any qubit in qubits { @members.has(qubit) }
}
