// Which whole counts are printed as a given percentage. All of the arithmetic is exact.
import big { Integer, Nat }
import system
import ./spans { Count, Span }

pub table Mode | word: Str {
  half_up      | "half-up"
  half_down    | "half-down"
  half_even    | "half-even"
  truncate     | "truncate"
  ceiling      | "ceiling"
}

pub fn Mode.parse(word: Str) -> Mode? { Mode.all.first_where(mode => mode.word == word) }

// A percentage as it was printed. 40.0 has the digits 400 and one place, so it differs from 40.
pub data Percent { digits: Nat, places: Size }

pub type SampleSize = Int where it >= 1

// A published percentage, with what it's a percentage of and how it was rounded.
pub data Figure { percent: Percent, sample: SampleSize, mode: Mode }

// What each mode means: divide, and let the remainder decide whether to add one.
pub spec fn rounded(dividend: Int, divisor: Int, mode: Mode) -> Int {
  require dividend >= 0, divisor > 0

  quotient = dividend / divisor
  remainder = dividend % divisor
  goes_up = match mode {
    :half_up => 2 * remainder >= divisor
    :half_down => 2 * remainder > divisor
    :half_even => 2 * remainder > divisor or (2 * remainder == divisor and quotient % 2 == 1)
    :truncate => false
    :ceiling => remainder > 0
  }

  if goes_up { quotient + 1 } else { quotient }
}

// The digits that `count` is printed with, given the figure's sample, places and mode.
pub spec fn Figure.digits_of(self, count: Int) -> Int {
  require count >= 0

  rounded(count * 100 * big.power(10, @percent.places), @sample, @mode)
}

pub spec fn Figure.is_printed_for(self, count: Int) -> Bool {
  0 <= count <= @sample and @digits_of(count) == @percent.digits.value()
}

pub spec fn are_digits(text: [u8]) -> Bool {
  text.size > 0 and every byte in text { '0' <= byte <= '9' }
}

// The text has exactly `places` digits after its point, and has no point if that's 0.
pub spec fn Percent.is_written_as(self, text: [u8]) -> Bool {
  point = text.size - @places - 1
  if @places > 0 and (point < 0 or text[point] != '.') { return false }
  digits = if @places == 0 { text } else { text[..point] + text[point + 1..] }
  are_digits(digits) and value_of_digits(digits, 10) == @digits.value()
}

// Reads a number such as 43, 40.0 or .5, with no sign and no percent sign.
pub fn Percent.parse(text: Str) -> Percent? {
  claim if result is some(percent) { percent.is_written_as(text) }
  claim every percent: Percent {
    if percent.is_written_as(text) { result is not none }
  }

  (whole, after_point) = text.cut('.')
  if after_point == "" { return none }
  fraction = after_point else ""
  digits = try Nat.parse_decimal("{whole}{fraction}", system.no_limit)
  Percent { digits, places: fraction.size }
}

proof fn leading_zeros_add_nothing(count: Int, digits: [u8]) {
  require count >= 0
  decreases count + digits.size
  claim value_of_digits(repeated_byte('0', count) + digits, 10) == value_of_digits(digits, 10)

  if digits.size > 0 {
    leading_zeros_add_nothing(count, digits[..digits.size - 1])
  } else if count > 0 {
    leading_zeros_add_nothing(count - 1, digits)
  }
}

pub fn Percent.text(self) -> Text {
  claim result.ends_with("%") and @is_written_as(result.bytes[..result.size - 1])

  digits = @digits.decimal().pad_start(@places + 1, '0')
  spec bare = decimal(@digits.value())
  prove value_of_digits(digits, 10) == @digits.value() by {
    leading_zeros_add_nothing(digits.size - bare.size, bare)
  }

  point = digits.size - @places
  if @places == 0 { "{digits}%" } else { "{digits[..point]}.{digits[point..]}%" }
}

// How `count` would have been printed in place of this figure.
pub fn Figure.printed(self, count: Count) -> Percent {
  claim result.digits.value() == @digits_of(count)
  claim result.places == @percent.places

  sample = Integer.from_int(@sample)
  exact = Integer.from_int(10).pow(@percent.places).mul_int(100).mul_int(count)
  division = exact.div_rem_floor(sample) else panic("a sample is never empty")
  versus_half = division.remainder.mul_int(2).compare(sample)
  goes_up = match @mode {
    :half_up => versus_half >= 0
    :half_down => versus_half > 0
    :half_even => versus_half > 0 or (versus_half == 0 and division.quotient.magnitude.is_odd())
    :truncate => false
    :ceiling => not division.remainder.is_zero()
  }

  digits = if goes_up { division.quotient.add_int(1) } else { division.quotient }
  Percent { digits: digits.magnitude, places: @percent.places }
}

// The largest count whose printed digits are below `limit`, or -1 if there's none. A larger count
// is never printed as less, so this is a binary search.
pub fn Figure.last_count_below(self, limit: Nat) -> Int {
  claim -1 <= result <= @sample
  claim result == -1 or @digits_of(result) < limit.value()
  claim result == @sample or @digits_of(result + 1) >= limit.value()

  var low = -1, high: Int = @sample
  while low < high {
    // The answer is from `low` to `high`.
    invariant low == -1 or @digits_of(low) < limit.value()

    // It's no higher, since the next count is printed as too much.
    invariant high == @sample or @digits_of(high + 1) >= limit.value()

    middle = high - (high - (low + 1)) / 2
    if @printed(middle).digits.compare(limit) < 0 { low = middle } else { high = middle - 1 }
  }

  low
}

// All of the counts that would be printed as this figure.
pub fn Figure.counts(self) -> Span {
  claim every count: Int { result.has(count) == @is_printed_for(count) }

  last_below = @last_count_below(@percent.digits)
  last = @last_count_below(@percent.digits.add(Nat.from_u64(1)))
  if last_below >= last { return Span { low: 1, high: 0 } }
  Span { low: last_below + 1, high: last }
}
