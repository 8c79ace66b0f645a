// Why a share's window holds just the ratios that are printed as its figure.
part of shares

spec fn clears_lower_edge(dividend: Int, size: Int, digits: Int, mode: Mode) -> Bool {
  edge = lower_edge(mode, digits % 2 == 0)
  (2 * digits + edge.halves) * size - 2 * dividend <= edge.limit()
}

spec fn clears_upper_edge(dividend: Int, size: Int, digits: Int, mode: Mode) -> Bool {
  edge = upper_edge(mode, digits % 2 == 0)
  2 * dividend - (2 * digits + edge.halves) * size <= edge.limit()
}

// The tables of edges say the same as `rounded`.
proof fn window_is_exact(dividend: Int, size: Int, digits: Int, mode: Mode) {
  require dividend >= 0, size > 0, digits >= 0
  claim (rounded(dividend, size, mode) == digits)
    == (clears_lower_edge(dividend, size, digits, mode)
      and clears_upper_edge(dividend, size, digits, mode))
}

// `scale` is the digits of 100%. Below that, the window keeps a count within its base, and from
// there up, the base keeps it within the window.
proof fn one_cap_is_enough(count: Int, size: Int, scale: Int, digits: Int, mode: Mode) {
  require count >= 0, size > 0, scale > 0, digits >= 0

  spec is_clear = clears_upper_edge(count * scale, size, digits, mode)
  claim if digits < scale and is_clear { count <= size }
  claim if digits >= scale and count <= size { is_clear }

  prove (count <= size) == (count * scale <= size * scale)
  prove if digits < scale {
    (digits + 1) * size <= scale * size
  } else {
    digits * size >= scale * size
  }
}

proof fn Share.is_window(self, count: Int, size: Int) {
  require count >= 0, size > 0

  spec scale = 100 * big.power(10, @percent.places)
  spec digits = @percent.digits.value()
  claim @is_true_of(count, size)
    == (clears_lower_edge(count * scale, size, digits, @mode)
      and if digits >= scale {
        count <= size
      } else {
        clears_upper_edge(count * scale, size, digits, @mode)
      })

  // The edges say what rounding does.
  window_is_exact(count * scale, size, digits, @mode)

  // Of the upper edge and the base, one implies the other.
  one_cap_is_enough(count, size, scale, digits, @mode)
}

// More out of less is never printed as less.
proof fn rounding_keeps_order(less: Int, larger_size: Int, more: Int, size: Int, mode: Mode) {
  require 0 <= less <= more, 0 < size <= larger_size
  claim rounded(less, larger_size, mode) <= rounded(more, size, mode)

  prove rounded(less, size, mode) <= rounded(more, size, mode)

  quotient = less / larger_size
  prove quotient * size <= quotient * larger_size
  big.at_most_quotient(quotient, less, size)
  prove if less / size == quotient { less % size >= less % larger_size }
  prove rounded(less, larger_size, mode) <= rounded(less, size, mode)
}

proof fn Share.keeps_order(self, less: Int, larger_size: SampleSize, more: Int, size: SampleSize) {
  claim if 0 <= less <= more and size <= larger_size {
    @out_of(larger_size).digits_of(less) <= @out_of(size).digits_of(more)
  } by {
    power = big.power(10, @percent.places)

    // Scaling both counts to the figure's places keeps their order.
    rounding_keeps_order(less * 100 * power, larger_size, more * 100 * power, size, @mode)
  }
}
