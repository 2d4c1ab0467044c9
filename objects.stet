// A heap for the objects that a program shares or links in cycles, which plain values can't do, and
// the search that finds what's reachable through them.

import ./handles { Qubit, Ref }
import ./tracing { Holdings, Traced, holdings_of }

pub type Objects<Object: Traced + Owned> { stored: Map<Ref, Object>, next_ref: Size }

// What a search from the roots found.
pub data Marks { held: Set<Qubit>, unreached: Set<Ref> }

pub fn Objects.new() -> Objects<Object> { Objects { stored: Map(), next_ref: 0 } }

pub fn Objects.count(self) -> Size { @stored.size }

pub fn Objects.store(edit self, take object: Object) -> Ref {
  ref = Ref { number: @next_ref }
  @next_ref += 1
  @stored[ref] = object
  ref
}

pub fn Objects.get(self, ref: Ref) -> edit Object? { try @stored.get(ref) }

// Follows references from the roots, and traces each object at most once. It keeps a list of those
// that are waiting and doesn't recurse, so a chain of objects can be of any length.
pub fn Objects.mark(self, roots: Holdings) -> Marks {
  var held = Set.of(roots.qubits), unreached = Set.of(@stored.keys()), waiting = copy roots.refs
  while waiting.pop() is some(ref) {
    decreases (unreached.size, waiting.size)

    if not unreached.swap_remove(ref) { continue }
    found = holdings_of(@stored[ref])
    held.extend(found.qubits)
    waiting.extend(found.refs)
  }

  Marks { held, unreached }
}

pub fn Objects.free(edit self, unreached: Set<Ref>) {
  @stored.retain((ref, _) => not unreached.has(ref))
}
