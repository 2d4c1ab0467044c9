// The joint state of a group of qubits: an array of complex amplitudes, in which bit k of an index
// is the value of the group's qubit k.
//
// The array is kept in pages of equal size. That lets it grow and shrink a page at a time, without
// ever holding an old and a new copy at once, and lets the cores share a gate by pages.

part proofs/state

import parallel
import ./complex { Complex, one, zero }
import ./gates { Matrix }
import ./rows { Factor, Mixer, Row }

// A full page has 2 to the power of this many amplitudes. It needs at least two rows, so that half
// of it is a whole number of rows. Only tests use a size other than the default.
pub type PageBits = Int where 2 <= it <= 20

// That's 256 KB. Smaller pages were slower to allocate, and larger ones are harder to share.
pub const default_page_bits: PageBits = 14

// A sum over the pages is split into at most this many parts, for the cores to share.
const most_parts = 64

// A bit of an amplitude's index. No array can be larger than a Size.
pub type Bit = Int where 0 <= it < 56

type Page = List<Row>

// `size` counts the amplitudes. An array that's smaller than a full page has one short page.
pub type State { pub readonly size: Size, page_bits: PageBits, pages: List<Page> }
  claim is_power_of_two(@size) and @size >= 2
  claim every page in @pages { 2 * page.size == min(@size, 1 << @page_bits) }
  claim @pages.size * min(@size, 1 << @page_bits) == @size

// Some bits of an amplitude's index, divided by what they pick.
type Place { lane: Bool, row: Size, page: Size }

// Returns the state of one qubit that's certain to be 0 or 1.
pub fn State.new(value: Bool, page_bits: PageBits) -> State {
  claim result.size == 2
  claim result.is_lone_zero() == not value

  row = if value { [0.0, 0.0, 1.0, 0.0] } else { [1.0, 0.0, 0.0, 0.0] }
  State { size: 2, page_bits, pages: [[row]] }
}

fn State.page_size(self) -> Size { 1 << @page_bits }

fn State.place_of(self, bits: Size) -> Place {
  Place { lane: (bits & 1) == 1, row: (bits & (@page_size() - 1)) >> 1, page: bits >> @page_bits }
}

fn has_all(index: Int, mask: Size) -> Bool { (index & mask) == mask }

// Applies a matrix to the target bit, wherever every bit in the mask `controls` is 1.
pub fn State.apply(edit self, matrix: Matrix, target: Bit, controls: Size) {
  require (1 << target) < @size, controls < @size, (controls & (1 << target)) == 0
  claim @size == old @size

  stride = 1 << target
  if matrix[0] == [one, zero] and matrix[1][0] == zero {
    @shift_phase(matrix[1][1], @place_of(controls | stride))
  } else if target == 0 {
    @mix_lanes(matrix, @place_of(controls))
  } else if target < @page_bits {
    @mix_rows(matrix, @place_of(stride).row, @place_of(controls))
  } else {
    @mix_pages(matrix, @place_of(stride).page, @place_of(controls))
  }
}

// A gate that only changes the phase of 1 needn't touch the other half of the array.
fn State.shift_phase(edit self, phase: Complex, mask: Place) {
  factor = Factor(if mask.lane { one } else { phase }, phase)
  @pages.parallel_each((number, edit page) => {
    if has_all(number, mask.page) { rows.scale(edit page, mask.row, factor) }
  })
}

fn State.mix_lanes(edit self, matrix: Matrix, controls: Place) {
  factors = [Factor(matrix[0][0], matrix[1][1]), Factor(matrix[0][1], matrix[1][0])]
  @pages.parallel_each((number, edit page) => {
    if has_all(number, controls.page) { rows.mix_lanes(edit page, controls.row, factors) }
  })
}

fn State.mix_rows(edit self, matrix: Matrix, stride: Size, controls: Place) {
  mixer = mixer_for(matrix, controls)
  @pages.parallel_each((number, edit page) => {
    if has_all(number, controls.page) { rows.mix_rows(edit page, stride, controls.row, mixer) }
  })
}

fn State.mix_pages(edit self, matrix: Matrix, stride: Size, controls: Place) {
  mixer = mixer_for(matrix, controls)
  @pages.parallel_chunks(2 * stride, (start, edit block) => {
    block.edit_split(stride, (lows, highs) => {
      parallel.each_index(stride, k => {
        if has_all(start + k, controls.page) {
          rows.mix_pages(edit lows[k], edit highs[k], controls.row, mixer)
        }
      })
    })
  })
}

// If bit 0 is a control, the even lane is multiplied by the identity.
fn mixer_for(matrix: Matrix, controls: Place) -> Mixer {
  even = if controls.lane { [[one, zero], [zero, one]] } else { matrix }
  [
    [Factor(even[0][0], matrix[0][0]), Factor(even[0][1], matrix[0][1])],
    [Factor(even[1][0], matrix[1][0]), Factor(even[1][1], matrix[1][1])],
  ]
}

// Adds another group's qubits as the high bits. It's cheapest if the other is the smaller one.
pub fn State.join(edit self, other: State) {
  require @page_bits == other.page_bits
  claim @size == old @size * other.size

  if @size >= @page_size() { @join_in_place(other) } else { @join_short_page(other) }
}

// The joined array is a copy of this one for each of the other's amplitudes, multiplied by it. The
// pages that are here already become the first copy.
fn State.join_in_place(edit self, other: State) {
  proved require @size >= @page_size()
  claim @size == old @size * other.size

  proof product_is_power_of_two(@size, other.size)

  count = @pages.size
  added = parallel.filled_by(count * (other.size - 1), k => {
    var page = page_for(@page_size())
    rows.push_scaled(edit page, @pages[k % count], other.factor(1 + k / count))
    page
  })

  first = other.factor(0)
  @pages.parallel_each((_, edit page) => rows.scale(edit page, 0, first))
  @pages.append(added)
  @size *= other.size
}

// Here several copies fit in each page.
fn State.join_short_page(edit self, other: State) {
  proved require @size < @page_size()
  claim @size == old @size * other.size

  proof product_is_power_of_two(@size, other.size)
  proof power_of_two_divides(@size, @page_size())
  proof power_of_two_divides(min(other.size, @page_size() / @size), other.size)

  copies = min(other.size, @page_size() / @size)
  @pages = parallel.filled_by(other.size / copies, number => {
    var page = page_for(copies * @size)
    for k in 0..copies {
      invariant 2 * page.size == k * @size

      rows.push_scaled(edit page, @pages[0], other.factor(number * copies + k))
    }

    page
  })

  @size *= other.size
}

// Returns an empty page with room for just this many amplitudes.
fn page_for(size: Size) -> Page {
  var page = Page()
  page.reserve_exact(size / 2)
  page
}

// Returns one amplitude, as a factor for both lanes.
fn State.factor(self, index: Size) -> Factor {
  place = @place_of(index)
  row = @pages[place.page][place.row]
  amplitude = if place.lane {
    Complex { re: row[2], im: row[3] }
  } else {
    Complex { re: row[0], im: row[1] }
  }

  Factor(amplitude, amplitude)
}

// The squared lengths of the amplitudes that match a pattern, and of the rest. They add up to 1,
// apart from rounding.
data Weights { inside: F64, outside: F64 }

Weights is vector

// Dividing by the total cancels the drift of many gates, and makes a certainty exactly 1.
fn Weights.share(self) -> F64 { @inside / (@inside + @outside) }

fn State.weigh(self, mask: Size, value: Size) -> Weights {
  (asked, wanted) = (@place_of(mask), @place_of(value))
  by_page = parallel.filled_by(@pages.size, number => {
    (inside, outside) = rows.sum_squares(@pages[number], asked.row, wanted.row)
    var weights = Weights { inside: 0.0, outside: outside.sum() }
    for is_odd in [false, true] {
      weight = if is_odd { inside[2] + inside[3] } else { inside[0] + inside[1] }
      matches = (number & asked.page) == wanted.page and (not asked.lane or is_odd == wanted.lane)
      if matches { weights.inside += weight } else { weights.outside += weight }
    }

    weights
  })

  // The pages are added in order, so that a seed gives the same results on any number of cores.
  var total = Weights { inside: 0.0, outside: 0.0 }
  for weights in by_page { total += weights }
  total
}

// Returns the chance that measuring the bits in `mask` would give those of `value`.
pub fn State.probability(self, mask: Size, value: Size) -> F64 { @weigh(mask, value).share() }

// Returns the expectation value of a product of Pauli operators. It has x on each bit that's only
// in `flips`, z on each that's only in `signs`, and y on each that's in both.
pub fn State.expectation(self, flips: Size, signs: Size) -> F64 {
  require flips < @size, signs < @size

  (flipped, signed) = (@place_of(flips), @place_of(signs))
  by_page = parallel.filled_by(@pages.size, number => {
    partner = @pages[number ^ flipped.page]
    (even, odd, weight) =
      rows.signed_overlap(@pages[number], partner, flipped.row, flipped.lane, signed.row)
    sum = if signed.lane { even - odd } else { even + odd }
    (if (number & signed.page).count_ones() % 2 == 0 { sum } else { -sum }, weight)
  })

  var total = zero, total_weight = 0.0
  for (sum, weight) in by_page {
    total += sum
    total_weight += weight
  }

  // Each y is i times x times z, and the total times that power of i is real. As with a
  // probability, dividing by the total weight cancels the drift of many gates.
  [total.re, -total.im, -total.re, total.im][(flips & signs).count_ones() % 4] / total_weight
}

// Returns the reduced density matrix of some different bits. The first of them is the most
// significant bit of the matrix's index.
pub fn State.density_matrix(self, bits: [Bit]) -> List<List<Complex>> {
  var matrix = @lower_triangle(bits), total_weight = 0.0
  for row, entries in matrix { total_weight += entries[row].re }

  // Dividing by the trace cancels drift, and each entry above the diagonal mirrors one below it.
  for row in 0..matrix.size {
    for column in 0..=row {
      entry = matrix[row][column] / total_weight
      matrix[row][column] = entry
      matrix[column][row] = entry.conjugate()
    }
  }

  matrix
}

// Adds up a density matrix's entries on and below the diagonal, and leaves the others 0.
fn State.lower_triangle(self, bits: [Bit]) -> List<List<Complex>> {
  size = 1 << bits.size
  places = List.filled_by(size, index => @place_of(spread(index, bits)))
  mask = places[size - 1]
  starts = List.filled_by(@pages.size, number => number).filter(number => (number & mask.page) == 0)

  // The cores share a small matrix by pages, with a sum for each part of them. They share a large
  // one by rows, so that there's just one sum. Neither split depends on the number of cores.
  parts = min((@page_size() / (size * size)).clamp(1, most_parts), starts.size)
  var sums = parallel.filled_by(parts, part => {
    var sum = List.filled_by(size, _ => List.filled(size, zero))
    for k in part..starts.size by parts {
      sum.parallel_each((row, edit entries) => {
        for column in 0..=row {
          entries[column] += @overlap(starts[k], mask, places[row], places[column])
        }
      })
    }

    sum
  })

  var total = sums.remove(0)
  for sum in sums {
    for row, entries in sum {
      for column, entry in entries { total[row][column] += entry }
    }
  }

  total
}

// Returns the amplitude's index in which these bits spell a matrix's index, and the rest are 0.
fn spread(index: Int, bits: [Bit]) -> Int {
  var spread_out = 0
  for k, bit in bits { spread_out |= ((index >> (bits.size - 1 - k)) & 1) << bit }
  spread_out
}

// Returns the part of a density matrix's entry that comes from the pages whose numbers differ from
// `start` only under the mask.
fn State.overlap(self, start: Size, mask: Place, row: Place, column: Place) -> Complex {
  (even, odd) = rows.partial_overlap(
    @pages[start | row.page],
    @pages[start | column.page],
    mask.row,
    row.row,
    column.row,
    row.lane != column.lane,
  )

  if not mask.lane { even + odd } else if row.lane { odd } else { even }
}

// How a measurement came out, and the chance that it had of coming out the other way.
pub data Outcome { value: Bool, other_chance: F64 }

// Measures a bit, and takes it out of the array. The bits above it move down by one. The outcome is
// 1 if `draw`, which should be uniform from 0 up to but not including 1, is below the chance of 1.
pub fn State.remove(edit self, bit: Bit, draw: F64) -> Outcome {
  require (1 << bit) < @size, @size >= 4
  claim @size == old @size / 2
  claim 2 * @stored_count() == (old self).stored_count()

  proof page_count_is_power_of_two(self)

  weights = @weigh(1 << bit, 1 << bit)
  outcome = draw < weights.share()
  (kept, lost) = if outcome {
    (weights.inside, weights.outside)
  } else {
    (weights.outside, weights.inside)
  }

  // A removal needn't drop tiny parts, since it makes none. What's kept has a length of at most 1,
  // so this only enlarges them. Drift can leave it a hair below 1, but a part would have to shrink
  // 67 times from `smallest_part` for its square to be subnormal.
  scale = 1.0 / kept.sqrt()
  stride = @place_of(1 << bit)
  if bit >= @page_bits {
    keep_pages(edit @pages, stride.page, outcome, scale)
  } else {
    keep_half_of_each_page(edit @pages, min(@size / 2, @page_size()), stride, outcome, scale)
  }

  @size /= 2

  // Subtracting the outcome's own chance from 1 would round a tiny chance to 0.
  Outcome { value: outcome, other_chance: lost / (kept + lost) }
}

// Frees the pages that have the other outcome. It scales the rest by a gate's own loop, which is
// the only reason that it drops tiny parts.
fn keep_pages(edit pages: List<Page>, stride: Size, outcome: Bool, scale: F64) {
  proved require is_power_of_two(stride) and is_power_of_two(pages.size) and stride < pages.size
  proved require every page in pages { page.size == pages[0].size > 0 }
  claim 2 * pages.size == old pages.size
  claim every page in pages { page.size == (old pages)[0].size }

  factor = Factor(Complex { re: scale }, Complex { re: scale })
  spec before = pages
  pages.parallel_each((number, edit page) => {
    invariant every k in 0..pages.size {
      pages[k].size == if k >= number or has_all(k, stride) == outcome { before[0].size } else { 0 }
    }

    if has_all(number, stride) == outcome { rows.scale(edit page, 0, factor) } else { page = [] }
  })

  proof half_are_left(pages, stride, outcome)

  pages.retain(page => not page.is_empty())
}

// Packs what's kept of each two pages into one, which has `packed_size` amplitudes.
fn keep_half_of_each_page(
  edit pages: List<Page>,
  packed_size: Size,
  stride: Place,
  outcome: Bool,
  scale: F64,
) {
  proved require pages.size == 1 or pages.size % 2 == 0
  proved require every page in pages {
    page.size > 0 and page.size % 2 == 0 and min(pages.size, 2) * page.size == packed_size
  }

  claim pages.size == (old pages.size + 1) / 2
  claim every page in pages { 2 * page.size == packed_size }

  spec before = pages
  pages.parallel_chunks(2, (start, edit pair) => {
    invariant every k in 0..pages.size {
      pages[k].size
        == if k >= start { before[0].size } else if k % 2 == 0 { packed_size / 2 } else { 0 }
    }

    var packed = page_for(packed_size)
    for at, edit page in pair {
      invariant 2 * packed.size == at * before[0].size

      if stride.lane {
        rows.push_lane(edit packed, page, outcome, scale)
      } else {
        rows.push_half(edit packed, page, stride.row, outcome, scale)
      }

      page = []
    }

    pair[0] = packed
  })

  proof every_other_is_left(pages)

  pages.retain(page => not page.is_empty())
}

// The rest is only for the claims.

// Counts the amplitudes that are really in the pages.
pub spec fn State.stored_count(self) -> Int {
  spec per_page = min(@size, 1 << @page_bits)
  claim result == @size by {
    sum_bounds(@pages, page => 2 * page.size, per_page, per_page)
  }

  @pages.sum(page => 2 * page.size)
}

// Whether this is one qubit, whose amplitudes are exactly 1 for 0, and 0 for 1.
pub spec fn State.is_lone_zero(self) -> Bool { @size == 2 and @pages[0][0] == [1.0, 0.0, 0.0, 0.0] }

spec fn is_power_of_two(n: Int) -> Bool {
  any bits in 0..=56 { n == 1 << bits }
}
