// The joint state of a group of qubits: an array of complex amplitudes, in which bit k of an index
// is the value of the group's qubit k.
//
// The array is kept in pages of equal size. That lets it grow and shrink a page at a time, without
// ever holding an old and a new copy at once, and lets the cores share a gate by pages.

import parallel
import ./complex { Complex, one, zero }
import ./gates { Matrix }
import ./rows { Factor, Mixer, Row }

// A full page has 2 to the power of this many amplitudes.
pub type PageBits = Int where 1 <= it <= 20

// That's 256 KB. Smaller pages were slower to allocate, and larger ones are harder to share.
pub const default_page_bits: PageBits = 14

// A bit of an amplitude's index. No array can be larger than a Size.
pub type Bit = Int where 0 <= it < 56

type Page = List<Row>

// `size` counts the amplitudes. An array that's smaller than a full page has one short page.
pub type State { pub readonly size: Size, page_bits: PageBits, pages: List<Page> }

// Some bits of an amplitude's index, divided by what they pick.
type Place { lane: Bool, row: Size, page: Size }

// Returns the state of one qubit that's certain to be 0 or 1.
pub fn State.new(value: Bool, page_bits: PageBits) -> State {
  row = if value { [0.0, 0.0, 1.0, 0.0] } else { [1.0, 0.0, 0.0, 0.0] }
  State { size: 2, page_bits, pages: [[row]] }
}

fn State.page_size(self) -> Size { 1 << @page_bits }

fn State.place_of(self, bits: Size) -> Place {
  Place { lane: (bits & 1) == 1, row: (bits & (@page_size() - 1)) >> 1, page: bits >> @page_bits }
}

fn has_all(index: Int, mask: Size) -> Bool { (index & mask) == mask }

// Applies a matrix to the target bit, wherever every bit in the mask `controls` is 1.
pub fn State.apply(edit self, matrix: Matrix, target: Bit, controls: Size) {
  require (1 << target) < @size, controls < @size, (controls & (1 << target)) == 0

  stride = 1 << target
  if matrix[0] == [one, zero] and matrix[1][0] == zero {
    @shift_phase(matrix[1][1], @place_of(controls | stride))
  } else if target == 0 {
    @mix_lanes(matrix, @place_of(controls))
  } else if target < @page_bits {
    @mix_rows(matrix, @place_of(stride).row, @place_of(controls))
  } else {
    @mix_pages(matrix, @place_of(stride).page, @place_of(controls))
  }
}

// A gate that only changes the phase of 1 needn't touch the other half of the array.
fn State.shift_phase(edit self, phase: Complex, mask: Place) {
  factor = Factor(if mask.lane { one } else { phase }, phase)
  @pages.parallel_each((number, edit page) => {
    if has_all(number, mask.page) { rows.scale(edit page, mask.row, factor) }
  })
}

fn State.mix_lanes(edit self, matrix: Matrix, controls: Place) {
  factors = [Factor(matrix[0][0], matrix[1][1]), Factor(matrix[0][1], matrix[1][0])]
  @pages.parallel_each((number, edit page) => {
    if has_all(number, controls.page) { rows.mix_lanes(edit page, controls.row, factors) }
  })
}

fn State.mix_rows(edit self, matrix: Matrix, stride: Size, controls: Place) {
  mixer = mixer_for(matrix, controls)
  @pages.parallel_each((number, edit page) => {
    if has_all(number, controls.page) { rows.mix_rows(edit page, stride, controls.row, mixer) }
  })
}

fn State.mix_pages(edit self, matrix: Matrix, stride: Size, controls: Place) {
  mixer = mixer_for(matrix, controls)
  @pages.parallel_chunks(2 * stride, (start, edit block) => {
    block.edit_split(stride, (lows, highs) => {
      parallel.each_index(stride, k => {
        if has_all(start + k, controls.page) {
          rows.mix_pages(edit lows[k], edit highs[k], controls.row, mixer)
        }
      })
    })
  })
}

// If bit 0 is a control, the even lane is multiplied by the identity.
fn mixer_for(matrix: Matrix, controls: Place) -> Mixer {
  even = if controls.lane { [[one, zero], [zero, one]] } else { matrix }
  [
    [Factor(even[0][0], matrix[0][0]), Factor(even[0][1], matrix[0][1])],
    [Factor(even[1][0], matrix[1][0]), Factor(even[1][1], matrix[1][1])],
  ]
}
