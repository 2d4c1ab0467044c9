import ./plain { Amplitude, is_matrix }

fn qubit(number: Size) -> Qubit { Qubit { seed: 1, number } }

fn diagonal(chances: [F64]) -> List<List<Complex>> {
  List.filled_by(chances.size, row => {
    List.filled_by(chances.size, column => Complex {
      re: if row == column { chances[row] } else { 0.0 },
    })
  })
}

test "a group's qubits can lie on both sides of another's" {
  asked = [qubit(0), qubit(1), qubit(2)]
  var product = Product(asked)
  product.include([qubit(0), qubit(2)], diagonal([0.1, 0.2, 0.3, 0.4]))
  product.include([qubit(1)], diagonal([0.25, 0.75]))
  expected = diagonal([0.025, 0.05, 0.075, 0.15, 0.075, 0.1, 0.225, 0.3]).flatten()
  expect is_matrix(
    product.into_matrix(),
    expected.map(entry => Amplitude { re: entry.re, im: 0.0 }),
  )
}

test "just a part of less than one unit is taken as 0, and a 0 keeps its sign" {
  (units, kept) = each((1.0, 1.0), (-1.0, -1.0), (0.999, 0.0), (-0.999, 0.0), (-0.0, -0.0))
  expect zero_if_subnormal(units).bits() == kept.bits()
}
