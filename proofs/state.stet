// The lemmas that show that joins and removals leave just the right pages.

part of state

proof fn product_is_power_of_two(a: Int, b: Int) {
  require is_power_of_two(a), is_power_of_two(b)
  claim if a * b <= 1 << 56 { is_power_of_two(a * b) }

  prove every i in 0..=56 {
    every j in 0..=56 {
      if a == 1 << i and b == 1 << j and a * b <= 1 << 56 { i + j <= 56 and a * b == 1 << (i + j) }
    }
  }
}

// Packing leaves the even pages full and the odd ones empty.
proof fn every_other_is_left(pages: [Page]) {
  require every k in 0..pages.size { (pages[k].size > 0) == (k % 2 == 0) }
  claim pages.count(page => not page.is_empty()) == (pages.size + 1) / 2

  if pages.size > 0 { every_other_is_left(pages[..pages.size - 1]) }
}

// Each block of 2 * stride pages has a run without the bit, and then a run with it.
proof fn half_are_left(pages: [Page], stride: Size, outcome: Bool) {
  require is_power_of_two(stride), pages.size % (2 * stride) == 0, pages.size <= 1 << 56
  require every k in 0..pages.size { (pages[k].size > 0) == (has_all(k, stride) == outcome) }
  claim 2 * pages.count(page => not page.is_empty()) == pages.size
  decreases pages.size

  if pages.size > 0 {
    start = pages.size - 2 * stride
    half_are_left(pages[..start], stride, outcome)
    prove every k in start..pages.size { has_all(k, stride) == (k >= start + stride) } by {
      bit_in_block(start, stride, k)
    }

    lows = pages[start..start + stride]
    highs = pages[start + stride..]
    prove lows.count(page => not page.is_empty()) == if outcome { 0 } else { stride }
    prove highs.count(page => not page.is_empty()) == if outcome { stride } else { 0 }
  }
}

proof fn bit_in_block(start: Size, stride: Size, k: Size) {
  require is_power_of_two(stride), start % (2 * stride) == 0, start <= k < start + 2 * stride
  claim has_all(k, stride) == (k >= start + stride)

  prove every bit in 0..=56 {
    if stride == 1 << bit { has_all(k, stride) == (k >= start + stride) }
  } by {
    cases bit
  }
}

proof fn power_of_two_divides(small: Int, large: Int) {
  require is_power_of_two(small), is_power_of_two(large), small <= large
  claim large % small == 0 and is_power_of_two(large / small)

  prove every i in 0..=56 {
    every j in 0..=56 {
      if small == 1 << i and large == 1 << j { i <= j and large == small * (1 << (j - i)) }
    }
  }
}

proof fn page_count_is_power_of_two(state: State) {
  claim is_power_of_two(state.pages.size)
  claim state.pages.size == 1 or state.pages.size % 2 == 0

  power_of_two_divides(min(state.size, 1 << state.page_bits), state.size)
}
