// A set of handles that's quick to add the same ones to again and again, as a circuit does.

import ./handles { Numbered }

// The table's sizes are the powers of two between these. The largest takes 1 MiB.
const fewest_slots = 64
const most_slots = 1 << 16

// Filling this many slots takes less time than one lookup in the set does.
const slots_per_miss = 16

// `recent` is a table of handles that have been met more than once, each at the low bits of its
// number. It saves hashing them again. It doubles whenever misses have cost more than that would,
// so handles that share a slot soon stop doing so, and a set with no repeats has no table.
pub type Seen<Handle: Numbered + Key + Copy + Plain> {
  pub readonly handles: Set<Handle> = Set(),
  recent: List<Handle> = [],
  misses_left: Size = fewest_slots / slots_per_miss,
}
  // So a handle is only passed over if it's already in the set.
  claim every handle in @recent { @handles.has(handle) }

pub fn Seen.new() -> Seen<Handle> { Seen {} }

pub inline fn Seen.add(edit self, handle: Handle) {
  claim every other: Handle {
    @handles.has(other) == (other == handle or (old @handles).has(other))
  }

  // With no table yet the mask is -1, and any slot that it gives is past the end, and so a miss.
  // That spares the hot loop a test for an empty table.
  slot = handle.sequence_number() & (@recent.size - 1)
  @check_recent(handle, slot) catch Miss(_) { @add_to_set(handle, slot) }
}

// This is a failure because the compiler keeps what handles one out of a hot loop. With a plain
// `if`, a long circuit takes three times as long to trace.
type Miss {}

inline fn Seen.check_recent(self, handle: Handle, slot: Size) fails Miss {
  if slot >= @recent.size or @recent[slot] != handle { fail Miss {} }
}

// `simd` keeps this from being inlined, which would make each level of a deep value take ten times
// as much stack to trace.
simd fn Seen.add_to_set(edit self, handle: Handle, slot: Size) {
  claim every other: Handle {
    @handles.has(other) == (other == handle or (old @handles).has(other))
  }

  if @handles.put(handle) { return }
  if slot < @recent.size { @recent[slot] = handle }
  if @misses_left > 0 {
    @misses_left -= 1
  } else if @recent.size < most_slots {
    // A slot is never empty, so that a lookup is just one comparison. Any handle that's in the set
    // can fill the new ones, since it only ever matches itself.
    @recent = List.filled(max(2 * @recent.size, fewest_slots), handle)
    @misses_left = @recent.size / slots_per_miss
  }
}
