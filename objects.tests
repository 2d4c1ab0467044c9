data Node { qubit: Qubit, links: List<Ref> = [] }

fn qubit(number: Size) -> Qubit { Qubit { seed: 1, number } }

fn Objects.collect(edit self, roots: any Traced) -> Set<Qubit> {
  marks = @mark(holdings_of(roots))
  @free(marks.unreached)
  marks.held
}

test "a cycle is kept while a root leads to it, and freed once none does" {
  var objects = Objects<Node>.new(1)
  first = objects.store(Node { qubit: qubit(1) })
  second = objects.store(Node { qubit: qubit(2), links: [first] })
  if edit objects.get(first) is some(node) { node.links.push(second) }
  expect objects.collect(second) == Set.of([qubit(1), qubit(2)]) and objects.count() == 2
  expect objects.collect(qubit(3)) == Set.of([qubit(3)]) and objects.count() == 0
}

test "a reference to a freed object leads nowhere, even after more are stored" {
  var objects = Objects<Node>.new(1)
  stale = objects.store(Node { qubit: qubit(1) })
  _ = objects.collect(())
  _ = objects.store(Node { qubit: qubit(2) })
  expect objects.get(stale) is none and objects.collect(stale).is_empty()
}

test "a long chain doesn't use up the stack" {
  var objects = Objects<Node>.new(1)
  var head = objects.store(Node { qubit: qubit(0) })
  for number in 1..100_000 {
    head = objects.store(Node { qubit: qubit(number), links: [head] })
  }

  expect objects.collect(head).size == 100_000
}

test "every graph of three objects is marked as its paths say" {
  for edges in 0..512 {
    var objects = Objects<Node>.new(1)
    for source in 0..3 {
      links =
        [0, 1, 2].filter(to => has_edge(edges, source, to)).map(to => Ref { seed: 1, number: to })
      _ = objects.store(Node { qubit: qubit(source), links })
    }

    reachable = [0, 1, 2].filter(to => {
      to == 0
        or has_edge(edges, 0, to)
        or (has_edge(edges, 0, 3 - to) and has_edge(edges, 3 - to, to))
    })

    expect objects.collect(Ref { seed: 1, number: 0 })
      == Set.of(reachable.map(number => qubit(number)))
    expect objects.count() == reachable.size
  }
}

fn has_edge(edges: Int, source: Int, to: Int) -> Bool { (edges >> (3 * source + to)) % 2 == 1 }
