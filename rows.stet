// The vector loops that run over one or two pages of a state array.
//
// A row is two neighboring amplitudes, which fill one 32-byte vector. So bit 0 of an amplitude's
// index picks a lane of a row, and the bits above it pick the row. A `mask` here is about a row's
// index, and a loop only visits the rows that have all of its bits.

import ./complex { Complex }

// The real and imaginary parts of the even lane's amplitude, and then the odd lane's.
pub type Row = [F64; 4]

// A gate or a join takes a part that's smaller than this as 0, so that the product of two parts is
// never subnormal. Multiplying with such numbers can take 30 times as long.
const smallest_part = 1e-152

// A factor is kept this many times too large, so that its product with a part is never subnormal
// either. It's a power of two, so it changes no rounding.
const headroom = F64(2).powi(256)

// A factor that's smaller than this can't change any digit of a part that's kept.
const smallest_factor = 1e-200

inline fn zero_if_below(number: F64, least: F64) -> F64 {
  if number.abs() < least { 0.0 } else { number }
}

// Drops a factor's parts that are too small to matter, and gives the rest their headroom.
inline fn raised(parts: Row) -> Row {
  var out = [0.0; 4]
  for k in 0..4 { out[k] = headroom * zero_if_below(parts[k], smallest_factor) }
  out
}

// Drops a product's tiny parts, and takes the headroom off the rest.
inline fn lowered(product: Row) -> Row {
  (least, scale) = (smallest_part * headroom, 1.0 / headroom)
  var out = [0.0; 4]
  for k in 0..4 { out[k] = scale * zero_if_below(product[k], least) }
  out
}

// A complex factor for each lane, laid out so that multiplying a row takes one shuffle. Most are
// real, and the work that those skip makes up for dropping tiny parts.
pub type Factor { straight: Row, crossed: Row, is_real: Bool }

pub inline fn Factor.new(even: Complex, odd: Complex) -> Factor {
  Factor {
    straight: raised([even.re, even.re, odd.re, odd.re]),
    crossed: raised([-even.im, even.im, -odd.im, odd.im]),
    is_real: even.im == 0.0 and odd.im == 0.0,
  }
}

// A 2 by 2 matrix for each lane.
pub type Mixer = [[Factor; 2]; 2]

// Returns a product that still has the factor's headroom.
inline fn raised_product(factor: Factor, row: Row) -> Row {
  var product = [0.0; 4]
  for k in 0..4 { product[k] = factor.straight[k] * row[k] }
  if not factor.is_real {
    for k in 0..4 { product[k] += factor.crossed[k] * row[k ^ 1] }
  }

  product
}

inline fn times(factor: Factor, row: Row) -> Row { lowered(raised_product(factor, row)) }

inline fn combine(factors: [Factor; 2], first: Row, second: Row) -> Row {
  left = raised_product(factors[0], first)
  right = raised_product(factors[1], second)
  var sum = [0.0; 4]
  for k in 0..4 { sum[k] = left[k] + right[k] }
  lowered(sum)
}

// Returns the next index after `at` that has the same `fixed` bits. Setting those bits first makes
// the carry pass over them.
inline fn next_index(at: Int, fixed: Int) -> Int { (((at | fixed) + 1) & ~fixed) | (at & fixed) }

pub simd fn scale(edit rows: [Row], mask: Size, factor: Factor) {
  var at: Int = mask
  for _ in 0..rows.size >> mask.count_ones() {
    rows[at] = times(factor, rows[at])
    at = next_index(at, mask)
  }
}

// Mixes the two lanes of each row. The first factor is for a lane itself, and the second for its
// neighbor.
pub simd fn mix_lanes(edit rows: [Row], mask: Size, factors: [Factor; 2]) {
  var at: Int = mask
  for _ in 0..rows.size >> mask.count_ones() {
    row = rows[at]
    var swapped = [0.0; 4]
    for k in 0..4 { swapped[k] = row[k ^ 2] }
    rows[at] = combine(factors, row, swapped)
    at = next_index(at, mask)
  }
}

// Mixes each two rows whose indexes differ only in the one bit of `stride`.
pub simd fn mix_rows(edit rows: [Row], stride: Size, mask: Size, mixer: Mixer) {
  fixed = mask | stride
  var at: Int = mask
  for _ in 0..rows.size >> fixed.count_ones() {
    low = rows[at]
    high = rows[at + stride]
    rows[at] = combine(mixer[0], low, high)
    rows[at + stride] = combine(mixer[1], low, high)
    at = next_index(at, fixed)
  }
}

// Mixes each row of one page with the same row of another.
pub simd fn mix_pages(edit lows: [Row], edit highs: [Row], mask: Size, mixer: Mixer) {
  require lows.size == highs.size

  var at: Int = mask
  for _ in 0..lows.size >> mask.count_ones() {
    low = lows[at]
    high = highs[at]
    lows[at] = combine(mixer[0], low, high)
    highs[at] = combine(mixer[1], low, high)
    at = next_index(at, mask)
  }
}

// Appends each row, multiplied by the factor.
pub simd fn push_scaled(edit out: List<Row>, rows: [Row], factor: Factor) {
  claim out.size == old out.size + rows.size

  for row in rows { out.push(times(factor, row)) }
}

// Appends the rows whose index has the one bit of `stride` equal to `value`, multiplied by `scale`.
// Like `push_lane`, it's only for a removal, and drops no tiny part. `State.remove` says why.
pub simd fn push_half(edit out: List<Row>, rows: [Row], stride: Size, value: Bool, scale: F64) {
  claim out.size == old out.size + rows.size / 2

  var at = if value { stride } else { 0 }
  for _ in 0..rows.size / 2 {
    var row = rows[at]
    for k in 0..4 { row[k] *= scale }
    out.push(row)
    at = next_index(at, stride)
  }
}

// Appends just the odd or the even lane of each row, multiplied by `scale`.
pub simd fn push_lane(edit out: List<Row>, rows: [Row], is_odd: Bool, scale: F64) {
  require rows.size % 2 == 0
  claim out.size == old out.size + rows.size / 2

  re = if is_odd { 2 } else { 0 }
  for at in 0..rows.size / 2 {
    first = rows[2 * at]
    second = rows[2 * at + 1]
    var row = [first[re], first[re + 1], second[re], second[re + 1]]
    for k in 0..4 { row[k] *= scale }
    out.push(row)
  }
}

// Adds up the squares in the rows whose index has the bits of `value` under `mask`, and then those
// in all the other rows.
pub simd fn sum_squares(rows: [Row], mask: Size, value: Size) -> (Row, Row) {
  var inside = [0.0; 4], outside = [0.0; 4]
  for at, row in rows {
    share = if (at & mask) == value { 1.0 } else { 0.0 }
    for k in 0..4 {
      square = row[k] * row[k]
      inside[k] += square * share
      outside[k] += square * (1.0 - share)
    }
  }

  (inside, outside)
}

// For each lane, a running sum of amplitudes that are each multiplied by another's conjugate.
type Overlap { straight: Row = [0.0; 4], crossed: Row = [0.0; 4] }

inline fn Overlap.add(edit self, row: Row, partner: Row) {
  for k in 0..4 {
    @straight[k] += row[k] * partner[k]
    @crossed[k] += row[k] * partner[k ^ 1]
  }
}

inline fn Overlap.lane(self, is_odd: Bool) -> Complex {
  re = if is_odd { 2 } else { 0 }
  Complex { re: @straight[re] + @straight[re + 1], im: @crossed[re + 1] - @crossed[re] }
}

// Looking a sign up is faster than choosing it.
const sign_by_parity: [Row; 2] = [[1.0; 4], [-1.0; 4]]

// Pairs each row with the partner whose index differs in the bits of `flips`, and negates the pair
// once for each bit of `signs` that's in the row's index. Returns the even lane's overlap, the odd
// lane's, and the sum of the rows' squares.
pub simd fn signed_overlap(
  rows: [Row],
  partners: [Row],
  flips: Size,
  swaps_lanes: Bool,
  signs: Size,
) -> (Complex, Complex, F64) {
  var overlap = Overlap {}, squares = [0.0; 4]
  for at, row in rows {
    partner = partners[at ^ flips]
    sign = sign_by_parity[(at & signs).count_ones() & 1]
    var signed = [0.0; 4]
    for k in 0..4 {
      signed[k] = sign[k] * if swaps_lanes { partner[k ^ 2] } else { partner[k] }
    }

    overlap.add(row, signed)
    for k in 0..4 { squares[k] += row[k] * row[k] }
  }

  (overlap.lane(false), overlap.lane(true), (squares[0] + squares[1]) + (squares[2] + squares[3]))
}

// Pairs each row whose index has the bits of `value` under `mask` with the partner that has those
// of `partner_value` instead. Returns the even lane's overlap, and the odd lane's.
pub simd fn partial_overlap(
  rows: [Row],
  partners: [Row],
  mask: Size,
  value: Size,
  partner_value: Size,
  swaps_lanes: Bool,
) -> (Complex, Complex) {
  var overlap = Overlap {}, at = 0
  for _ in 0..rows.size >> mask.count_ones() {
    partner = partners[at | partner_value]
    var facing = [0.0; 4]
    for k in 0..4 {
      facing[k] = if swaps_lanes { partner[k ^ 2] } else { partner[k] }
    }

    overlap.add(rows[at | value], facing)
    at = next_index(at, mask)
  }

  (overlap.lane(false), overlap.lane(true))
}
