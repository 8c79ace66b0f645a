// A percentage of another count. Whatever the size of that base, the figure is printed for the
// same window of ratios, so it comes to two inequalities between the count and the base.
part proofs/shares

import big { Integer, Nat }
import ./inequalities { Inequality, Multiple }
import ./rounding { Figure, Mode, Percent, SampleSize, rounded }
import ./spans { Count, Span }

// The count called `name` is `percent` of the one called `base`.
pub data Share { name: Text, percent: Percent, base: Text, mode: Mode }

// What the line says if its base is known to be `size`.
pub fn Share.out_of(self, size: SampleSize) -> Figure {
  Figure { percent: @percent, sample: size, mode: @mode }
}

pub spec fn Share.is_true_of(self, count: Int, size: Int) -> Bool {
  size >= 1
    and 0 <= count <= size
    and rounded(count * 100 * big.power(10, @percent.places), size, @mode)
      == @percent.digits.value()
}

// The same as `is_true_of`, for use at run time.
pub fn Share.accepts(self, count: Count, size: Count) -> Bool {
  claim result == @is_true_of(count, size)

  size >= 1 and count <= size and @out_of(size).printed(count).digits.compare(@percent.digits) == 0
}

// From the least count that the smallest of `sizes` allows to the most that the largest does.
pub fn Share.counts_within(self, sizes: Span) -> Span {
  claim every count: Count {
    every size: SampleSize {
      if sizes.has(size) and @is_true_of(count, size) { result.has(count) }
    }
  }

  claim every count: Count {
    if sizes.low == sizes.high and result.has(count) { @is_true_of(count, sizes.low) }
  }

  last_below = @out_of(sizes.low).last_count_below(@percent.digits)
  last = @out_of(sizes.high).last_count_below(@percent.digits.add(Nat.from_u64(1)))
  prove every count: Count {
    every size: SampleSize {
      if sizes.has(size) and @is_true_of(count, size) { last_below < count <= last }
    }
  } by {
    @keeps_order(count, size, last_below, sizes.low)
    @keeps_order(last + 1, sizes.high, count, size)
  }

  prove every count: Count {
    if sizes.low == sizes.high and last_below < count <= last { @is_true_of(count, sizes.low) }
  } by {
    @keeps_order(last_below + 1, sizes.low, count, sizes.low)

    // Nor is it printed as more than the last count is.
    @keeps_order(count, sizes.low, last, sizes.low)
  }

  Span { low: last_below + 1, high: last }
}

// An end of a window. It's this many halves of a last digit from the figure.
data Edge { halves: Int, is_inside: Bool }

table lower_edge(mode: Mode, is_even: Bool) -> Edge {
  :half_up   | _ => Edge { halves: -1, is_inside: true }
  :half_down | _ => Edge { halves: -1, is_inside: false }
  :half_even | _ => Edge { halves: -1, is_inside: is_even }
  :truncate  | _ => Edge { halves: 0, is_inside: true }
  :ceiling   | _ => Edge { halves: -2, is_inside: false }
}

table upper_edge(mode: Mode, is_even: Bool) -> Edge {
  :half_up   | _ => Edge { halves: 1, is_inside: false }
  :half_down | _ => Edge { halves: 1, is_inside: true }
  :half_even | _ => Edge { halves: 1, is_inside: is_even }
  :truncate  | _ => Edge { halves: 2, is_inside: false }
  :ceiling   | _ => Edge { halves: 0, is_inside: true }
}

// Among whole numbers, "below 0" is "at most -1".
fn Edge.limit(self) -> Int {
  if @is_inside { 0 } else { -1 }
}

// `count` and `base` are the positions of the two names. Each inequality has them in that order.
pub fn Share.inequalities(self, count: Size, base: Size) -> List<Inequality> {
  claim result.size == 2
  claim every inequality in result {
    inequality.terms is [first, second] and first.position == count and second.position == base
  }

  claim every counts: List<Int> {
    if counts.get(count) is some(part)
        and part >= 0
        and counts.get(base) is some(size)
        and size >= 1 {
      @is_true_of(part, size) == (result[0].is_met_by(counts) and result[1].is_met_by(counts))
    }
  } by {
    @is_window(counts[count], counts[base])
  }

  hundred_percent = Integer.from_int(10).pow(@percent.places).mul_int(200)
  figure = @percent.digits.to_integer().mul_int(2)
  is_even = not @percent.digits.is_odd()
  (lower, upper) = (lower_edge(@mode, is_even), upper_edge(@mode, is_even))
  floor = between(count, hundred_percent.neg(), base, figure.add_int(lower.halves), lower.limit())

  // From 100% up, it's the base itself that caps the count.
  if figure.compare(hundred_percent) >= 0 {
    return [floor, between(count, Integer.from_int(1), base, Integer.from_int(-1), 0)]
  }

  [floor, between(count, hundred_percent, base, figure.add_int(upper.halves).neg(), upper.limit())]
}

fn between(
  count: Size,
  take per_count: Integer,
  base: Size,
  take per_base: Integer,
  limit: Int,
) -> Inequality {
  claim every counts: List<Int> {
    result.is_met_by(counts)
      == (per_count.value() * (counts.get(count) else 0)
          + per_base.value() * (counts.get(base) else 0)
        <= limit)
  }

  Inequality {
    terms: [
      Multiple { position: count, factor: per_count },
      Multiple { position: base, factor: per_base },
    ],
    limit: Integer.from_int(limit),
  }
}
