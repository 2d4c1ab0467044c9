// Finds the handles in a program's own values. Records and variants are traced field by field with
// no code of the program's, so a field that's added later can't be forgotten.

import type_parts { Array, Read, Slice }
import ./handles { Qubit, Ref }
import ./seen { Seen }

// The handles that have been found in a value. Meeting one again takes no more room.
pub type Holdings { seen_qubits: Seen<Qubit> = Seen(), seen_refs: Seen<Ref> = Seen() }

internal fn Holdings.qubits(self) -> read Set<Qubit> { @seen_qubits.handles }

internal fn Holdings.refs(self) -> read Set<Ref> { @seen_refs.handles }

// A type that can be searched for handles. Tuples, variants and `data` records meet it if their
// parts do. A record with private fields has to say `pub Name is Traced { may read }`.
pub trait Traced reads { trace(self, edit found: Holdings) uses nothing }

pub fn holdings_of(value: any Traced) -> Holdings {
  var found = Holdings {}
  value.trace(edit found)
  found
}

pub Qubit is Traced {
  fn trace(self, edit found: Holdings) { found.seen_qubits.add(self) }
}

pub Ref is Traced {
  fn trace(self, edit found: Holdings) { found.seen_refs.add(self) }
}

every record of Traced is Traced {
  fn trace(self, edit found: Holdings) {
    for part in Self { self[part].trace(edit found) }
  }
}

every variant of Traced is Traced {
  fn trace(self, edit found: Holdings) {
    match self {
      for case(values) => {
        for part in case { values[part].trace(edit found) }
      }
    }
  }
}

// This covers Box, Frozen, and refined and distinct types.
every wrapper of Traced is Traced {
  fn trace(self, edit found: Holdings) {
    for part in Self { self[part].trace(edit found) }
  }
}

Read<T: Traced> is Traced {
  fn trace(self, edit found: Holdings) { T.trace(self, edit found) }
}

// A list of this many items is long enough to make up for the call to `trace_in_blocks`. Either way
// finds the same handles, so the number only affects speed.
const many_items = 64

inline fn trace_items<T: Traced>(items: [T], edit found: Holdings) {
  if items.size >= many_items { return trace_in_blocks(items, edit found) }
  for item in items { item.trace(edit found) }
}

// A long circuit takes a fifth less time this way. `simd` keeps it from being inlined, so that a
// deep tree of short lists doesn't pay for its room on the stack.
simd fn trace_in_blocks<T: Traced>(items: [T], edit found: Holdings) {
  var at: Size = 0
  while at + 4 <= items.size {
    for k in 0..4 { items[at + k].trace(edit found) }
    at += 4
  }

  for item in items[at..] { item.trace(edit found) }
}

Slice<T: Traced> is Traced {
  fn trace(self, edit found: Holdings) { trace_items(self, edit found) }
}

// An array doesn't use `trace_items`. With its size known to the compiler, the plain loop is at
// least as fast, even for thousands of items.
Array<T: Traced, n> is Traced {
  fn trace(self, edit found: Holdings) {
    for item in self { item.trace(edit found) }
  }
}

List<T: Traced> is Traced {
  fn trace(self, edit found: Holdings) { trace_items(self, edit found) }
}

Deque<T: Traced> is Traced {
  fn trace(self, edit found: Holdings) {
    for item in self { item.trace(edit found) }
  }
}

Set<T: Traced> is Traced {
  fn trace(self, edit found: Holdings) {
    for item in self { item.trace(edit found) }
  }
}

Heap<T: Traced> is Traced {
  fn trace(self, edit found: Holdings) { @unordered().trace(edit found) }
}

Map<K: Traced, V: Traced> is Traced {
  fn trace(self, edit found: Holdings) {
    for key, value in self {
      key.trace(edit found)
      value.trace(edit found)
    }
  }
}

// These can't hold a handle. They're listed, and `trace` has no default, so that a type which can't
// be searched is refused instead of being taken to hold nothing.
every Decimal is Traced {
  fn trace(self, edit _found: Holdings) {}
}

every Index is Traced {
  fn trace(self, edit _found: Holdings) {}
}

Bool is Traced {
  fn trace(self, edit _found: Holdings) {}
}

Char is Traced {
  fn trace(self, edit _found: Holdings) {}
}

Text is Traced {
  fn trace(self, edit _found: Holdings) {}
}

Str is Traced {
  fn trace(self, edit _found: Holdings) {}
}

Int is Traced {
  fn trace(self, edit _found: Holdings) {}
}

i8 is Traced {
  fn trace(self, edit _found: Holdings) {}
}

i16 is Traced {
  fn trace(self, edit _found: Holdings) {}
}

i32 is Traced {
  fn trace(self, edit _found: Holdings) {}
}

i128 is Traced {
  fn trace(self, edit _found: Holdings) {}
}

u8 is Traced {
  fn trace(self, edit _found: Holdings) {}
}

u16 is Traced {
  fn trace(self, edit _found: Holdings) {}
}

u32 is Traced {
  fn trace(self, edit _found: Holdings) {}
}

u64 is Traced {
  fn trace(self, edit _found: Holdings) {}
}

F32 is Traced {
  fn trace(self, edit _found: Holdings) {}
}

F64 is Traced {
  fn trace(self, edit _found: Holdings) {}
}

Duration is Traced {
  fn trace(self, edit _found: Holdings) {}
}

Moment is Traced {
  fn trace(self, edit _found: Holdings) {}
}
