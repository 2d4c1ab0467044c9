fn qubit(number: Size) -> Qubit { Qubit { seed: 1, number } }

fn numbers_in(value: any Traced) -> List<Int> {
  holdings_of(value).qubits().map(found => Int(found.number))
}

type Tree = empty | leaf(Qubit) | branch(Text, List<Tree>)
type Ancilla = distinct Qubit

data Lab { name: Text, runs: Size, spare: Qubit?, tree: Tree, partner: Ref }
data Borrower { lab: read Lab, extra: [Qubit] }

test "values without handles hold nothing" {
  expect numbers_in(()) == []
  expect numbers_in((1, 2.5, true, "text", u8(3), 5s)) == []
}

test "records, variants and optionals are traced to any depth" {
  tree = Tree.branch("top", [:empty, :leaf(qubit(2)), :branch("inner", [:leaf(qubit(3))])])
  lab = Lab { name: "north", runs: 9, spare: qubit(1), tree, partner: Ref { seed: 1, number: 7 } }
  expect numbers_in(lab) == [1, 2, 3]
    and holdings_of(lab).refs().keys() == [Ref { seed: 1, number: 7 }]
  expect numbers_in(Lab { ..lab, spare: none }) == [2, 3]
  expect numbers_in(Borrower { lab, extra: [qubit(4)] }) == [1, 2, 3, 4]
}

test "every container is traced, including a map's keys" {
  var deque = Deque<Qubit>(), heap = Heap<Qubit>()
  deque.push_back(qubit(1))
  heap.push(qubit(2), (a, b) => a.number < b.number)
  expect numbers_in((deque, heap, [qubit(3)], Set.of([qubit(4)]))) == [1, 2, 3, 4]
  expect numbers_in(Map.of_pairs([(qubit(1), qubit(2))])) == [1, 2]
  expect numbers_in((Box.of(qubit(1)), Frozen.of(qubit(2)), Ancilla(qubit(3)))) == [1, 2, 3]
}

// Holds one handle of each kind, so that a container which lost either would show it.
data Item { qubit: Qubit, ref: Ref }

fn item(number: Size) -> Item { Item { qubit: qubit(number), ref: Ref { seed: 1, number } } }

// Whether a value holds the handles of just the first `count` items, each once.
fn holds_items(value: any Traced, count: Int) -> Bool {
  found = holdings_of(value)
  expected = List.filled_by(count, number => number)
  found.qubits().map(held => Int(held.number)).sorted() == expected
    and found.refs().map(held => Int(held.number)).sorted() == expected
}

test "every item of a container is traced, however many there are" {
  count = each(0, 1, 2, 3, 17, 63, 64, 65, 66, 67, 1000)
  items = List.filled_by(count, number => item(number))
  expect holds_items(items, count) and holds_items(items[..], count)
  expect holds_items(Set.of(items), count)
  expect holds_items(Map.of(items, entry => (entry.qubit, entry.ref)), count)
  expect holds_items(Map.of(items, entry => (entry.ref, entry.qubit)), count)

  // Pushing at both ends makes the deque wrap around its buffer.
  var deque = Deque<Item>(), heap = Heap<Item>()
  for k, entry in items {
    if k % 2 == 0 { deque.push_back(entry) } else { deque.push_front(entry) }
    heap.push(entry, (a, b) => a.qubit.number > b.qubit.number)
  }

  expect holds_items(deque, count) and holds_items(heap, count)
}

test "every item of a long array is traced" {
  var array = [item(0); 67]
  for number, edit entry in array { entry = item(number) }
  expect holds_items(array, 67)
}

type Few = Int where 0 <= it < 4

// With so few seeds and numbers, most lists name some handle twice.
test "each handle is kept once, however often and in whatever order it's named" (
  named: List<(Few, Few)>,
) {
  qubits = named.map(((seed, number)) => Qubit { seed, number })
  refs = named.map(((seed, number)) => Ref { seed, number })
  found = holdings_of((qubits, refs))
  expect found.qubits().size == Set.of(qubits).size and qubits.all(held => found.qubits().has(held))
  expect found.refs().size == Set.of(refs).size and refs.all(held => found.refs().has(held))
}

type Bundle = nothing | triple(Item, Item, Item)

data Borrowed { bundle: read Bundle }

test "every part of an array, a tuple, a case or a borrow is traced" {
  array = [item(0), item(1), item(2)]
  bundle = Bundle.triple(item(0), item(1), item(2))
  expect holds_items(array, 3) and holds_items((item(0), item(1), item(2)), 3)
  expect holds_items(bundle, 3) and holds_items(Borrowed { bundle }, 3)
  expect holds_items(Bundle.nothing, 0)
}
