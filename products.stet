// The density matrix of qubits from separate groups. Each of its entries is a product of one from
// each group's own matrix. In all of these, the first qubit is the index's most significant bit.

import ./complex { Complex, one }
import ./handles { Qubit }

// Subnormal numbers are slow to multiply. So a product's entries count in units of the smallest
// normal float, and less than one unit is taken as 0. That's a power of two, so it changes no
// rounding, and a density matrix has no entry above 1, so none overflows.
const unit = F64.smallest_normal()

// The matrix of the `covered` qubits, which are those of `asked` whose groups are in it so far.
pub type Product { asked: [Qubit], covered: List<Qubit>, in_units: List<List<Complex>> }

pub fn Product.new(asked: [Qubit]) -> Product {
  Product { asked, covered: [], in_units: [[one / unit]] }
}

// Multiplies in the matrix of one group's qubits, which are in the order that they were asked for.
pub fn Product.include(edit self, part: [Qubit], own: [List<Complex>]) {
  wider = @asked.filter(qubit => @covered.has(qubit) or part.has(qubit))
  indexes = List.filled_by(1 << wider.size, index => {
    (index_among(@covered, wider, index), index_among(part, wider, index))
  })

  @in_units = indexes.map(((row, own_row)) => {
    indexes.map(((column, own_column)) => {
      entry = @in_units[row][column] * own[own_row][own_column]
      Complex { re: zero_if_subnormal(entry.re), im: zero_if_subnormal(entry.im) }
    })
  })

  @covered = wider
}

pub fn Product.into_matrix(take self) -> List<List<Complex>> {
  var matrix = take @in_units
  for edit entries in matrix {
    for edit entry in entries { entry *= unit }
  }

  matrix
}

// Takes a number of units as 0 if it stands for a subnormal float. One that's already 0 keeps its
// sign, which shows in the program's matrix.
fn zero_if_subnormal(units: F64) -> F64 {
  if 0.0 < units.abs() < 1.0 { 0.0 } else { units }
}

// Turns an index of the matrix of all the qubits into one of the matrix of a part of them.
fn index_among(part: [Qubit], all: [Qubit], index: Int) -> Int {
  var own = 0
  for k, qubit in all {
    if part.has(qubit) { own = 2 * own + ((index >> (all.size - 1 - k)) & 1) }
  }

  own
}
