// The lemmas that show that marking finds all that the roots lead to, and nothing else.

part of objects

proof fn closed_marks_cover_paths<Object: Traced + Owned>(
  objects: Objects<Object>,
  roots: Holdings,
  marks: Marks,
  path: [Ref],
) {
  require marks.covers(roots), objects.is_path(roots, path)
  require every ref, object in objects.stored {
    marks.unreached.has(ref) or marks.covers(holdings_of(object))
  }

  claim marks.covers(objects.holdings_at(roots, path))

  if path.size > 0 {
    closed_marks_cover_paths(objects, roots, marks, path[..path.size - 1])
  }
}

proof fn roots_are_reached<Object: Traced + Owned>(objects: Objects<Object>, roots: Holdings) {
  claim every qubit in roots.qubits() { objects.reaches_qubit(roots, qubit) }
  claim every ref in roots.refs() { objects.reaches_ref(roots, ref) }

  end_of_path_is_reached(objects, roots, Chain { refs: [] })
}

proof fn holdings_are_reached<Object: Traced + Owned>(
  objects: Objects<Object>,
  roots: Holdings,
  ref: Ref,
) {
  require objects.stored.has(ref), objects.reaches_ref(roots, ref)

  spec found = holdings_of(objects.stored[ref])
  claim every qubit in found.qubits() { objects.reaches_qubit(roots, qubit) }
  claim every next in found.refs() { objects.reaches_ref(roots, next) }

  prove every chain: Chain {
    if objects.is_path(roots, chain.refs)
        and objects.holdings_at(roots, chain.refs).refs().has(ref) {
      (every qubit in found.qubits() { objects.reaches_qubit(roots, qubit) })
        and every next in found.refs() { objects.reaches_ref(roots, next) }
    }
  } by {
    // A path to whatever holds the reference goes on to the object itself.
    prove objects.is_path(roots, chain.refs + [ref])

    // So that longer path reaches all that the object holds.
    end_of_path_is_reached(objects, roots, Chain { refs: chain.refs + [ref] })
  }
}

proof fn end_of_path_is_reached<Object: Traced + Owned>(
  objects: Objects<Object>,
  roots: Holdings,
  chain: Chain,
) {
  require objects.is_path(roots, chain.refs)
  claim every qubit in objects.holdings_at(roots, chain.refs).qubits() {
    objects.reaches_qubit(roots, qubit)
  }

  claim every ref in objects.holdings_at(roots, chain.refs).refs() {
    objects.reaches_ref(roots, ref)
  }
}

// No path can start at a foreign reference, so the roots reach just what they hold themselves.
pub proof fn foreign_refs_lead_nowhere<Object: Traced + Owned>(
  objects: Objects<Object>,
  roots: Holdings,
) {
  claim if every ref in roots.refs() { ref.seed != objects.seed } {
    every chain: Chain {
      if objects.is_path(roots, chain.refs) { chain.refs.size == 0 }
    }
  }
}
