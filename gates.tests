import ./plain { Amplitude, are_close, nought, unit }

fn column(matrix: Matrix, at: Int) -> List<Amplitude> {
  matrix.map(row => Amplitude { re: row[at].re, im: row[at].im })
}

test "each gate has its textbook matrix" {
  gate = each(plain.sample_gates)
  from_zero = plain.turn(gate, unit, nought)
  from_one = plain.turn(gate, nought, unit)
  expect are_close(column(gate.matrix(), 0), [from_zero.0, from_zero.1])
  expect are_close(column(gate.matrix(), 1), [from_one.0, from_one.1])
  expect gate.has_finite_angle()
}

test "an angle that isn't a finite number is noticed" {
  angle = each(F64.infinity(), -F64.infinity(), 0.0 / 0.0)
  expect not each(Gate.phase(angle), :rx(angle), :ry(angle), :rz(angle)).has_finite_angle()
}
