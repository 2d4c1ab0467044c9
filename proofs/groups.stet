// The lemmas about merges, and chiefly that the size that's worked out for one is what it needs.

part of groups

// Whether these are just the groups that hold any of the qubits, each listed once.
spec fn lists_groups_of(groups: Map<GroupId, Group>, ids: [GroupId], qubits: [Qubit]) -> Bool {
  are_distinct(ids) and every id: GroupId {
    ids.has(id) == (groups.get(id) is some(group) and group.has_any(qubits))
  }
}

proof fn totals_agree(register: Register, ids: [GroupId], qubits: [Qubit]) {
  require are_distinct(ids)
  require every id: GroupId {
    ids.has(id) == any qubit in qubits { register.homes.get(qubit) == id }
  }

  claim register.total_if_merged(ids) == register.total_after_merging(qubits)
  claim register.product_of_sizes(ids) == register.size_after_merging(qubits)
  claim register.sum_of_sizes(ids) <= register.amplitudes

  sums_agree(register.groups, ids, qubits)
  product_is_power(register, ids)
  sum_same(ids, id => size_in(register.groups, id), id => register.size_of(id))
}

proof fn one_group_needs_no_room(register: Register, qubits: [Qubit]) {
  claim if qubits.size > 0 and every qubit in qubits { register.shares_array(qubits[0], qubit) } {
    register.total_after_merging(qubits) == register.amplitudes
  }

  if qubits.size > 0 and every qubit in qubits { register.shares_array(qubits[0], qubit) } {
    totals_agree(register, [register.homes[qubits[0]]], qubits)
  }
}

// It takes the listed groups out of the map one at a time, until none is involved.
proof fn sums_agree(groups: Map<GroupId, Group>, ids: [GroupId], qubits: [Qubit]) {
  require lists_groups_of(groups, ids, qubits)
  claim ids.sum(id => members_in(groups, id)) == members_involved(groups, qubits)
  claim ids.sum(id => size_in(groups, id)) + amplitudes_uninvolved(groups, qubits)
    == groups.values().sum(group => group.state.size)
  decreases ids.size

  if ids.last() is some(last) {
    earlier = ids[..ids.size - 1]
    rest = without(groups, last)
    prove lists_groups_of(rest, earlier, qubits)
    sums_agree(rest, earlier, qubits)
    sum_same(earlier, id => size_in(groups, id), id => size_in(rest, id))
    sum_same(earlier, id => members_in(groups, id), id => members_in(rest, id))
  } else {
    prove every group in groups.values() { not group.has_any(qubits) }
  }
}

proof fn product_is_power(register: Register, ids: [GroupId]) {
  require every id in ids { register.groups.has(id) }
  claim ids.sum(id => members_in(register.groups, id)) >= 0
  claim register.product_of_sizes(ids) == 1 << ids.sum(id => members_in(register.groups, id))
  decreases ids.size

  if ids.last() is some(last) {
    earlier = ids[..ids.size - 1]
    product_is_power(register, earlier)
    shift_of_sum(
      earlier.sum(id => members_in(register.groups, id)),
      members_in(register.groups, last),
    )
  }
}

spec fn members_in(groups: Map<GroupId, Group>, id: GroupId) -> Int {
  if groups.get(id) is some(group) { group.members.size } else { 0 }
}

spec fn size_in(groups: Map<GroupId, Group>, id: GroupId) -> Int {
  if groups.get(id) is some(group) { group.state.size } else { 0 }
}

spec fn without(groups: Map<GroupId, Group>, id: GroupId) -> Map<GroupId, Group> {
  var rest = groups
  _ = rest.swap_remove(id)
  rest
}

proof fn product_grows(register: Register, ids: [GroupId], count: Int) {
  require 0 <= count <= ids.size, every id in ids { register.groups.has(id) }
  claim 1 <= register.product_of_sizes(ids[..count]) <= register.product_of_sizes(ids)
  decreases ids.size

  if ids.size > 0 {
    product_grows(register, ids[..ids.size - 1], min(count, ids.size - 1))
  }
}

// A collection before a merge can only make the operands' groups smaller.
pub proof fn joins_only_after_removals(
  before: Register,
  collected: Register,
  merged: Register,
  operands: [Qubit],
) {
  require collected.joins_nothing(before), merged.joins_only(collected, operands)
  require every operand in operands { before.has(operand) }
  claim merged.joins_only(before, operands)

  prove every qubit: Qubit {
    if collected.touches(operands, qubit) { before.touches(operands, qubit) }
  }
}

// So a merge that fits before a collection still fits after it.
pub proof fn removals_never_enlarge_a_merge(before: Register, after: Register, operands: [Qubit]) {
  require after.keeps_homes(before), every operand in operands { after.has(operand) }
  claim after.total_after_merging(operands) <= before.total_after_merging(operands)

  prove every id, group in after.groups {
    before.groups.has(id) and is_what_is_left_of(group, before.groups[id], operands)
  } by {
    prove after.homes.get(group.members[0]) == id
    prove every qubit in group.members { before.groups[id].members.has(qubit) }
    pigeonhole(group.members, qubit => qubit, before.groups[id].members)
  }

  smaller_groups_sum_to_less(before.groups, after.groups, operands)
}

spec fn is_what_is_left_of(left: Group, whole: Group, operands: [Qubit]) -> Bool {
  left.members.size <= whole.members.size
    and left.state.size <= whole.state.size
    and left.has_any(operands) == whole.has_any(operands)
}

proof fn smaller_groups_sum_to_less(
  before: Map<GroupId, Group>,
  after: Map<GroupId, Group>,
  operands: [Qubit],
) {
  require every id, group in after {
    before.has(id) and is_what_is_left_of(group, before[id], operands)
  }

  claim members_involved(after, operands) <= members_involved(before, operands)
  claim amplitudes_uninvolved(after, operands) <= amplitudes_uninvolved(before, operands)
  decreases after.size

  if after.keys().last() is some(id) {
    smaller_groups_sum_to_less(without(before, id), without(after, id), operands)
  }
}
