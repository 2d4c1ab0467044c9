// The terms that the simulator's claims use. None of this is built. It repeats the code on purpose,
// numbers included, so that one slip can't change both a rule and the claim that checks it.

part of qubits

spec fn Simulator.seed(self) -> Int { @register.seed }

spec fn Simulator.are_all_foreign(self, found: Holdings) -> Bool {
  (every qubit in found.qubits() { qubit.seed != @seed() })
    and every ref in found.refs() { ref.seed != @seed() }
}

// Whether this is a foreign operand, and nothing is wrong with those before it.
spec fn Simulator.is_first_foreign(self, operands: [Qubit], qubit: Qubit) -> Bool {
  qubit.seed != @seed()
    and any k in 0..operands.size { operands[k] == qubit and @are_valid(operands[..k]) }
}

// Whether these qubits are all live, and all different.
spec fn Simulator.are_valid(self, operands: [Qubit]) -> Bool {
  every k in 0..operands.size {
    @has(operands[k]) and every j in 0..k { operands[j] != operands[k] }
  }
}

// Whether just the operands' arrays were merged. Unless there was a collection, every other array
// also has to be just as it was.
spec fn Simulator.merges_only(self, before: Simulator<Object>, operands: [Qubit]) -> Bool {
  @register.joins_only(before.register, operands)
    and (@has_collected_since(before)
      or @register.keeps_arrays_apart_from(before.register, operands))
}

// Whether the operands' group is inexact just if one of them was. A collection may add to that.
spec fn Simulator.is_as_exact_as_its_parts(
  self,
  before: Simulator<Object>,
  operands: [Qubit],
) -> Bool {
  @has_collected_since(before) or every operand in operands {
    @register.is_inexact(operand) == before.register.has_inexact(operands)
  }
}

// Whether each qubit that was live and reachable before a call is still live after it.
spec fn Simulator.keeps_reachable(
  self,
  before: Simulator<Object>,
  roots: Holdings,
  operands: [Qubit],
) -> Bool {
  every qubit: Qubit {
    if before.has(qubit) and (operands.has(qubit) or before.objects.reaches_qubit(roots, qubit)) {
      @has(qubit)
    }
  }
}

// Whether what's left is exactly what was reachable before, with each object as it was.
spec fn Simulator.has_just_reachable(
  self,
  before: Simulator<Object>,
  roots: Holdings,
  operands: [Qubit],
) -> Bool {
  @has_just_reachable_objects(before, roots) and every qubit: Qubit {
    @has(qubit)
      == (before.has(qubit) and (operands.has(qubit) or before.objects.reaches_qubit(roots, qubit)))
  }
}

spec fn Simulator.has_just_reachable_objects(
  self,
  before: Simulator<Object>,
  roots: Holdings,
) -> Bool {
  every ref: Ref {
    if before.objects.reaches_ref(roots, ref) {
      @objects.keeps_object(before.objects, ref)
    } else {
      not @objects.has(ref)
    }
  }
}

// Whether each array whose qubits were all reachable has just the amplitudes that it had.
spec fn Simulator.spares_groups_in_use(
  self,
  before: Simulator<Object>,
  roots: Holdings,
  operands: [Qubit],
) -> Bool {
  every qubit: Qubit {
    if before.is_wholly_reachable(qubit, roots, operands) {
      @register.keeps_array_of(before.register, qubit)
    }
  }
}

// The same for a gate, which does change its operands' arrays.
spec fn Simulator.spares_bystanders(
  self,
  before: Simulator<Object>,
  roots: Holdings,
  operands: [Qubit],
) -> Bool {
  every qubit: Qubit {
    if before.is_wholly_reachable(qubit, roots, operands)
        and not before.register.touches(operands, qubit) {
      @register.keeps_array_of(before.register, qubit)
    }
  }
}

// Whether this qubit is live, and every qubit in its array is reachable.
spec fn Simulator.is_wholly_reachable(
  self,
  qubit: Qubit,
  roots: Holdings,
  operands: [Qubit],
) -> Bool {
  @has(qubit) and every other: Qubit {
    if @register.shares_array(qubit, other) {
      operands.has(other) or @objects.reaches_qubit(roots, other)
    }
  }
}

spec fn Simulator.load(self) -> Int {
  16 * @register.stored_count() + 256 * (@qubit_count() + @object_count())
}

spec fn Simulator.is_past_both_bounds(self, load: Int) -> Bool {
  load > 1_048_576 and load > 2 * @last_load
}

// Whether a call that left the load past both bounds left nothing that the program can't reach.
spec fn Simulator.piles_up_no_garbage(
  self,
  before: Simulator<Object>,
  roots: Holdings,
  operands: [Qubit],
) -> Bool {
  if before.is_past_both_bounds(@load()) { @has_no_garbage(before, roots, operands) }
}

// Whether every qubit and object that's left was reachable before, or is one of the operands.
spec fn Simulator.has_no_garbage(
  self,
  before: Simulator<Object>,
  roots: Holdings,
  operands: [Qubit],
) -> Bool {
  @has_just_reachable_objects(before, roots) and every qubit: Qubit {
    if @has(qubit) {
      operands.has(qubit) or before.objects.reaches_qubit(roots, qubit)
    }
  }
}

// Whether a gate that joined arrays into a large one left nothing that the program can't reach. It
// goes by the array that was really made, whatever the other arrays and the last collection were.
spec fn Simulator.swells_no_array(
  self,
  before: Simulator<Object>,
  roots: Holdings,
  operands: [Qubit],
) -> Bool {
  if before.are_apart(operands) and before.is_large_array(@register.array_size(operands[0])) {
    @has_just_reachable(before, roots, operands)
  }
}

// Whether a gate on these operands has groups to merge.
spec fn Simulator.are_apart(self, operands: [Qubit]) -> Bool {
  any operand in operands { not @register.shares_array(operands[0], operand) }
}

spec fn Simulator.is_large_array(self, amplitudes: Int) -> Bool {
  16 * amplitudes > 1_048_576 and 16 * amplitudes > 256 * (@qubit_count() + @object_count())
}

spec fn Simulator.is_large_merge(self, operands: [Qubit]) -> Bool {
  @are_apart(operands) and @is_large_array(@register.size_after_merging(operands))
}

spec fn Simulator.has_collected_since(self, before: Simulator<Object>) -> Bool {
  @totals.collections > before.totals.collections
}

spec fn Simulator.has_collected_once_since(self, before: Simulator<Object>) -> Bool {
  @totals.collections == before.totals.collections + 1
}

// Whether there has been no collection, and every qubit and object is still there.
spec fn Simulator.has_lost_nothing(self, before: Simulator<Object>) -> Bool {
  identical(@totals, before.totals)
    and @last_load == before.last_load
    and identical(@objects, before.objects)
    and every qubit: Qubit {
      if before.has(qubit) { @has(qubit) }
    }
}

spec fn Simulator.has_room_for(self, operands: [Qubit]) -> Bool {
  16 * @register.total_after_merging(operands) <= @memory_limit
}

spec fn Simulator.load_after_merging(self, operands: [Qubit]) -> Int {
  16 * @register.total_after_merging(operands) + 256 * (@qubit_count() + @object_count())
}

// Whether a gate made one full collection if it would otherwise have passed the limit or both of
// the load's bounds, or merged groups into a large array, and otherwise none.
spec fn Simulator.collects_just_when_due(
  self,
  before: Simulator<Object>,
  roots: Holdings,
  operands: [Qubit],
) -> Bool {
  if before.has_room_for(operands)
      and not before.is_past_both_bounds(before.load_after_merging(operands))
      and not before.is_large_merge(operands) {
    @has_lost_nothing(before)
  } else {
    @has_collected_once_since(before)
      and @last_load <= @load()
      and @has_just_reachable(before, roots, operands)
  }
}

// Whether a merge fits neither before nor after a collection, and no part of it has been made.
spec fn Simulator.is_out_of_room(self, before: Simulator<Object>, operands: [Qubit]) -> Bool {
  @has_collected_since(before)
    and not before.has_room_for(operands)
    and not @has_room_for(operands)
    and @register.joins_nothing(before.register)
}

spec fn Simulator.has_room_for_a_qubit(self) -> Bool {
  16 * @register.stored_count() + 32 <= @memory_limit
}

// Whether a new qubit would pass the limit or both of the load's bounds. It adds 32 + 256 to the
// load.
spec fn Simulator.is_due_for_a_qubit(self) -> Bool {
  not @has_room_for_a_qubit() or @is_past_both_bounds(@load() + 288)
}

// Whether `allocate` made one full collection if that was due, and otherwise none.
spec fn Simulator.collects_just_when_due_for_a_qubit(
  self,
  before: Simulator<Object>,
  roots: Holdings,
  added: Qubit,
) -> Bool {
  if before.is_due_for_a_qubit() {
    @has_collected_once_since(before)
      and @last_load == @load() - 288
      and @has_no_garbage(before, roots, [added])
  } else {
    @has_lost_nothing(before)
  }
}

// Whether a new qubit fits neither before nor after one full collection.
spec fn Simulator.is_out_of_room_for_a_qubit(
  self,
  before: Simulator<Object>,
  roots: Holdings,
) -> Bool {
  @has_collected_once_since(before)
    and @last_load == @load()
    and @has_just_reachable(before, roots, [])
    and not before.has_room_for_a_qubit()
    and not @has_room_for_a_qubit()
}
