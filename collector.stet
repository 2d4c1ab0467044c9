// When a call collects, and what a collection does.

part of qubits

// Each qubit and each stored object counts as this many bytes of bookkeeping.
const bytes_per_item = 256

// A load, or a merged array, of up to this many bytes is too small to be worth a collection.
const small_load = 1 << 20
const small_array = 1 << 20

// Whether a call that would leave these sizes has to collect first, for any of README.md's three
// reasons. None stands for sizes that are too large to count. The limit is tried first, since sizes
// that pass it could overflow the others' arithmetic.
fn Simulator.should_collect(self, planned: Sizes?) -> Bool {
  sizes = planned else return true
  @passes_limit(sizes) or @doubles_load(sizes) or @makes_large_array(sizes)
}

fn Simulator.passes_limit(self, sizes: Sizes) -> Bool {
  sizes.total > @memory_limit / bytes_per_amplitude
}

// Waiting for the load to double keeps the cost of tracing in step with the program's own work,
// even if it abandons nothing.
fn Simulator.doubles_load(self, sizes: Sizes) -> Bool {
  @load_of(sizes) > max(small_load, 2 * @last_load)
}

// A large group raises the load's bound for all the others, so a merge also has a bound of its own.
// Past that, making the array costs about as much as visiting every qubit and object does.
fn Simulator.makes_large_array(self, sizes: Sizes) -> Bool {
  sizes.merged * bytes_per_amplitude > max(small_array, @bookkeeping_of(sizes))
}

// The load is the bytes of the arrays and of the bookkeeping.
fn Simulator.load_of(self, sizes: Sizes) -> Int {
  sizes.total * bytes_per_amplitude + @bookkeeping_of(sizes)
}

fn Simulator.bookkeeping_of(self, sizes: Sizes) -> Int {
  (sizes.qubits + @object_count()) * bytes_per_item
}

// Of the three reasons, only the limit can refuse a call that has collected.
fn Simulator.check_room(self, planned: Sizes?) fails Error {
  if planned is some(sizes) and not @passes_limit(sizes) { return }
  fail :over_memory_limit(@memory_limit)
}

// Checks a gate's qubits and puts them in one group, after any collection that's due.
fn Simulator.gather(edit self, operands: [Qubit], roots: any Traced) fails Error {
  @check_operands(operands)
  if not @register.are_together(operands) {
    @merge(operands, roots)
  } else if @should_collect(@register.sizes()) {
    _ = @collect_keeping(holdings_of(roots), operands)
  }
}

// Collects first if that's due, and refuses the merge if it still wouldn't fit.
fn Simulator.merge(edit self, operands: [Qubit], roots: any Traced) fails Error {
  proved require @are_apart(operands), every operand in operands { @has(operand) }
  claim @keeps_reachable(old self, holdings_of(roots), operands)
  claim if succeeds {
    @load() == (old self).load_after_merging(operands) or @has_collected_since(old self)
  }

  claim if succeeds { @swells_no_array(old self, holdings_of(roots), operands) }
  claim @collects_just_when_due(old self, holdings_of(roots), operands)
  claim succeeds or (fails :over_memory_limit(_) and @is_out_of_room(old self, operands))
  claim @merges_only(old self, operands)
  claim @spares_bystanders(old self, holdings_of(roots), operands)
  claim if succeeds {
    every operand in operands { @register.shares_array(operands[0], operand) }
  }

  claim @register.stays_inexact(old @register)
  claim if succeeds { @is_as_exact_as_its_parts(old self, operands) }

  if @should_collect(@register.sizes_if_merged(operands)) {
    _ = @collect_keeping(holdings_of(roots), operands)
    proof groups.removals_never_enlarge_a_merge(old @register, @register, operands)
    @check_room(@register.sizes_if_merged(operands))
  }

  spec collected = @register
  @register.merge(operands)
  proof groups.joins_only_after_removals(old @register, collected, @register, operands)
}

fn Simulator.collect_keeping(edit self, roots: Holdings, operands: [Qubit]) -> Report {
  claim @keeps_reachable(old self, roots, operands)
  claim @has_just_reachable(old self, roots, operands)
  claim @spares_groups_in_use(old self, roots, operands)
  claim @register.joins_nothing(old @register) and @register.keeps_homes(old @register)
  claim @register.stays_inexact(old @register)
  claim @totals.collections == old @totals.collections + 1 and @last_load == @load()

  // The sweep is the only way that it measures, and a sweep removes each qubit that it measures.
  claim never uses Register.measure
  claim never uses State.remove except [Register.sweep]

  var marks = @objects.mark(roots)
  marks.held.extend(operands)
  @objects.free(marks.unreached)
  swept = @register.sweep(marks.held, edit @hidden_draws)
  report = Report { ..swept, collections: 1, freed_objects: marks.unreached.size }
  @totals.add(report)
  @last_load = @load_of(@register.sizes())
  report
}
