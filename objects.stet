// A heap for the objects that a program shares or links in cycles, which plain values can't do, and
// the search that finds what's reachable through them.

part proofs/objects

import ./handles { Qubit, Ref }
import ./tracing { Holdings, Traced, holdings_of }

// `seed` is the simulator's, and goes in each handle.
pub type Objects<Object: Traced + Owned> {
  pub readonly seed: Int,
  stored: Map<Ref, Object>,
  next_ref: Size,
}
  claim every ref, _ in @stored { ref.seed == @seed and ref.number < @next_ref }

// What a search from the roots found.
pub data Marks { held: Set<Qubit>, unreached: Set<Ref> }

pub fn Objects.new(seed: Int) -> Objects<Object> { Objects { seed, stored: Map(), next_ref: 0 } }

pub fn Objects.count(self) -> Size { @stored.size }

pub fn Objects.store(edit self, take object: Object) -> Ref {
  // No object is overwritten, which would abandon the qubits that it holds.
  claim @has(result) and not (old self).has(result)
  claim every other: Ref { other == result or @keeps_object(old self, other) }

  ref = Ref { seed: @seed, number: @next_ref }
  @next_ref += 1
  @stored[ref] = object
  ref
}

pub fn Objects.get(self, ref: Ref) -> edit Object? { try @stored.get(ref) }

// Follows references from the roots, and traces each object at most once. It keeps a list of those
// that are waiting and doesn't recurse, so a chain of objects can be of any length.
pub fn Objects.mark(self, roots: Holdings) -> Marks {
  claim every chain: Chain {
    if @is_path(roots, chain.refs) { result.covers(@holdings_at(roots, chain.refs)) }
  }

  // Nothing else is marked, so no garbage is kept.
  claim every qubit: Qubit { result.held.has(qubit) == @reaches_qubit(roots, qubit) }
  claim every ref: Ref {
    result.unreached.has(ref) == (@stored.has(ref) and not @reaches_ref(roots, ref))
  }

  proof roots_are_reached(self, roots)

  var held = copy roots.qubits(), unreached = Set.of(@stored.keys()), waiting = List<Ref>()
  reach(roots.refs(), edit unreached, edit waiting)
  while waiting.pop() is some(ref) {
    decreases unreached.size + waiting.size

    // However many links there are, the search takes no more room than the objects do.
    invariant waiting.size + unreached.size <= @stored.size

    invariant is_noted(roots, held, unreached)
    invariant every seen, object in @stored {
      unreached.has(seen) or waiting.has(seen) or is_noted(holdings_of(object), held, unreached)
    }

    invariant every qubit in held { @reaches_qubit(roots, qubit) }
    invariant every next in waiting { @stored.has(next) and @reaches_ref(roots, next) }
    invariant every seen, _ in @stored { unreached.has(seen) or @reaches_ref(roots, seen) }
    invariant every unseen in unreached { @stored.has(unseen) }

    proof holdings_are_reached(self, roots, ref)
    found = holdings_of(@stored[ref])
    held.add_all(found.qubits())
    reach(found.refs(), edit unreached, edit waiting)
  }

  marks = Marks { held, unreached }
  prove every chain: Chain {
    if @is_path(roots, chain.refs) { marks.covers(@holdings_at(roots, chain.refs)) }
  } by {
    closed_marks_cover_paths(self, roots, marks, chain.refs)
  }

  marks
}

// Moves these references from `unreached` to `waiting`, apart from any that have been met before or
// that lead nowhere.
fn reach(refs: Set<Ref>, edit unreached: Set<Ref>, edit waiting: List<Ref>) {
  claim waiting.size + unreached.size == old waiting.size + old unreached.size
  claim every ref: Ref {
    unreached.has(ref) == ((old unreached).has(ref) and not refs.has(ref))
      and waiting.has(ref)
        == ((old waiting).has(ref) or ((old unreached).has(ref) and refs.has(ref)))
  }

  for ref in refs {
    if unreached.swap_remove(ref) { waiting.push(ref) }
  }
}

pub fn Objects.free(edit self, unreached: Set<Ref>) {
  claim every ref: Ref {
    if unreached.has(ref) { not @has(ref) } else { @keeps_object(old self, ref) }
  }

  @stored.retain((ref, _) => not unreached.has(ref))
}

// The rest is only for the claims.

// A path of any length. A plain List has a size limit, so it couldn't always be extended.
pub spec data Chain { refs: List<Ref> }

pub spec fn Objects.has(self, ref: Ref) -> Bool { @stored.has(ref) }

// Whether a reference leads to just what it did before.
pub spec fn Objects.keeps_object(self, before: Objects<Object>, ref: Ref) -> Bool {
  identical(@stored.get(ref), before.stored.get(ref))
}

// Whether the roots hold this qubit, directly or through any chain of objects.
pub spec fn Objects.reaches_qubit(self, roots: Holdings, qubit: Qubit) -> Bool {
  any chain: Chain {
    @is_path(roots, chain.refs) and @holdings_at(roots, chain.refs).qubits().has(qubit)
  }
}

pub spec fn Objects.reaches_ref(self, roots: Holdings, ref: Ref) -> Bool {
  any chain: Chain {
    @is_path(roots, chain.refs) and @holdings_at(roots, chain.refs).refs().has(ref)
  }
}

// Whether the roots hold the path's first reference, and each object on it holds the next.
pub spec fn Objects.is_path(self, roots: Holdings, path: [Ref]) -> Bool {
  (every ref in path { @stored.has(ref) })
    and every k in 0..path.size { @holdings_at(roots, path[..k]).refs().has(path[k]) }
}

// What's held at the end of a path, which is by the roots themselves if it's empty.
pub spec fn Objects.holdings_at(self, roots: Holdings, path: [Ref]) -> Holdings {
  if path.last() is some(ref) and @stored.get(ref) is some(object) {
    holdings_of(object)
  } else {
    roots
  }
}

// Whether a collection with these marks keeps all that was found.
pub spec fn Marks.covers(self, found: Holdings) -> Bool { is_noted(found, @held, @unreached) }

spec fn is_noted(found: Holdings, held: Set<Qubit>, unreached: Set<Ref>) -> Bool {
  (every qubit in found.qubits() { held.has(qubit) })
    and every ref in found.refs() { not unreached.has(ref) }
}
