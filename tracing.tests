fn qubit(number: Size) -> Qubit { Qubit { number } }

fn numbers_in(value: any Traced) -> List<Int> {
  holdings_of(value).qubits.map(found => Int(found.number))
}

type Tree = empty | leaf(Qubit) | branch(Text, List<Tree>)
type Ancilla = distinct Qubit

data Lab { name: Text, runs: Size, spare: Qubit?, tree: Tree, partner: Ref }
data Borrower { lab: read Lab, extra: [Qubit] }

test "values without handles hold nothing" {
  expect numbers_in(()) == []
  expect numbers_in((1, 2.5, true, "text", u8(3), 5s)) == []
}

test "records, variants and optionals are traced to any depth" {
  tree = Tree.branch("top", [:empty, :leaf(qubit(2)), :branch("inner", [:leaf(qubit(3))])])
  lab = Lab { name: "north", runs: 9, spare: qubit(1), tree, partner: Ref { number: 7 } }
  expect numbers_in(lab) == [1, 2, 3] and holdings_of(lab).refs == [Ref { number: 7 }]
  expect numbers_in(Lab { ..lab, spare: none }) == [2, 3]
  expect numbers_in(Borrower { lab, extra: [qubit(4)] }) == [1, 2, 3, 4]
}

test "every container is traced, including a map's keys" {
  var deque = Deque<Qubit>(), heap = Heap<Qubit>()
  deque.push_back(qubit(1))
  heap.push(qubit(2), (a, b) => a.number < b.number)
  expect numbers_in((deque, heap, [qubit(3)], Set.of([qubit(4)]))) == [1, 2, 3, 4]
  expect numbers_in(Map.of_pairs([(qubit(1), qubit(2))])) == [1, 2]
  expect numbers_in((Box.of(qubit(1)), Frozen.of(qubit(2)), Ancilla(qubit(3)))) == [1, 2, 3]
}
