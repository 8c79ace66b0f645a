// Closes in on the smallest and the largest size that works for each base, from both sides. It sees
// one group, as numbered counts. size_ranges.stet does so for a whole file, by name.
import ./agenda { Agenda }
import ./bases { solve_constraints }
import ./constraints { Constraints }
import ./effort { Effort, run_to_end }
import ./equations { is_within }
import ./size_search { rounds_for }
import ./spans { SizeRange, Span, with_span }
import ./tightening { tighten, tighten_from }

// What is known so far of each count. No solution is outside `outer`, and both ends of `inner`
// work.
type EndSearch { outer: List<Span>, inner: List<Span> }

spec fn EndSearch.is_right_for(self, spans: [Span], constraints: Constraints) -> Bool {
  have_working_ends(@inner, spans, constraints) and every counts: List<Int> {
    if constraints.allow(counts, spans) { is_within(counts, @outer) }
  }
}

spec fn have_working_ends(inner: [Span], spans: [Span], constraints: Constraints) -> Bool {
  every position, span in inner {
    constraints.reach(position, span.low, spans) and constraints.reach(position, span.high, spans)
  }
}

fn widened(inner: [Span], counts: [Int]) -> List<Span> {
  claim result.size == inner.size
  claim every position, span in result {
    (span.low == inner[position].low or counts.get(position) == span.low)
      and (span.high == inner[position].high or counts.get(position) == span.high)
  }

  List.filled_by(inner.size, at => Span {
    low: min(inner[at].low, counts[at]),
    high: max(inner[at].high, counts[at]),
  })
}

fn EndSearch.add(edit self, solution: [Int], spans: [Span], constraints: Constraints) {
  proved require @is_right_for(spans, constraints)
  claim @is_right_for(spans, constraints)

  if not constraints.accept(solution, spans) { panic("the solver's counts miss a line") }
  @inner = widened(@inner, solution)
}

fn EndSearch.is_open(self, base: Size, direction: Int) -> Bool {
  @outer[base].end(direction) != @inner[base].end(direction)
}

// Each base with each direction in which its end isn't known yet.
fn EndSearch.open_ends(self, bases: [Size]) -> List<(Size, Int)> {
  bases.flat_map(base => [-1, 1].filter(way => @is_open(base, way)).map(way => (base, way)))
}

// Brings a base's two spans together at their top (a positive direction) or bottom, or as near
// as the effort allows. The size that works is usually near the outer end, so the sizes there are
// tried first, in growing blocks.
fn EndSearch.close(
  edit self,
  base: Size,
  direction: Int,
  spans: [Span],
  constraints: Constraints,
  bases: [Size],
  edit effort: Effort,
) {
  proved require @is_right_for(spans, constraints)
  claim @is_right_for(spans, constraints)

  var stride: i128 = 0
  while @is_open(base, direction) {
    Span { low, high } = @outer[base]
    gap = (@outer[base].end(direction) - @inner[base].end(direction)).abs()
    reach = Int(min(stride, (gap - 1) / 2))
    (block, rest) = if direction > 0 {
      (Span { low: high - reach, high }, Span { low, high: high - reach - 1 })
    } else {
      (Span { low, high: low + reach }, Span { low: low + reach + 1, high })
    }

    tried = with_span(copy @outer, base, block)
    if solve_constraints(tried, constraints, bases, edit effort) is some(counts) {
      @add(counts, spans, constraints)
    } else {
      @outer[base] = rest
      stride = 4 * i128(reach) + 3
    }
  }
}

// Takes sizes off one end of a base's outer span, for as long as tightening alone rules them out.
fn EndSearch.shave(
  edit self,
  base: Size,
  direction: Int,
  spans: [Span],
  constraints: Constraints,
  edit agenda: Agenda,
  edit effort: Effort,
) {
  proved require @is_right_for(spans, constraints)
  claim @is_right_for(spans, constraints)

  while @is_open(base, direction) {
    Span { low, high } = @outer[base]
    size = @outer[base].end(direction)
    tried = with_span(copy @outer, base, Span { low: size, high: size })
    if tighten_from(base, tried, constraints, 2, edit agenda, edit effort) is not none { return }
    @outer[base] = if direction > 0 {
      Span { low, high: high - 1 }
    } else {
      Span { low: low + 1, high }
    }
  }
}

// An end takes a search or more by itself. That's affordable for both ends of each of a poll's
// groups, but not for an election's hundreds of seats.
const max_ends_one_by_one = 32

// Among many bases, one can usually be at its end wherever half of the others are, since the rest
// make up for them. So a few searches may do for all of the ends.
fn EndSearch.close_many(
  edit self,
  spans: [Span],
  constraints: Constraints,
  bases: [Size],
  edit effort: Effort,
) {
  proved require @is_right_for(spans, constraints)
  claim @is_right_for(spans, constraints)

  var agenda = Agenda(spans.size, constraints)
  for (base, direction) in @open_ends(bases) {
    effort.give_turn(effort.left() / (10 * bases.size), (edit turn) => {
      @shave(base, direction, spans, constraints, edit agenda, edit turn)
    }) catch _ {}
  }

  var batch_size = (bases.size + 1) / 2
  while batch_size > 1 {
    open = bases.filter(base => @outer[base] != @inner[base])
    if open.is_empty() { return }

    // They go up and down in turn, in case they have a total.
    var tried = copy @outer
    for at, base in open.first_items(batch_size) {
      direction = if at % 2 == 0 { -1 } else { 1 }
      size = @outer[base].end(if @is_open(base, direction) { direction } else { -direction })
      tried[base] = Span { low: size, high: size }
    }

    found = effort.give_turn(effort.left() / 2, (edit turn) => {
      solve_constraints(tried, constraints, bases, edit turn)
    }) catch _ {
      none
    }

    if found is some(counts) { @add(counts, spans, constraints) } else { batch_size /= 2 }
  }
}

// Nothing outside the range works for the count at `position`. If it's exact, both of its ends do.
// `puzzles.is_range_by_name` says the same of a named count.
pub spec fn is_range_by_position(
  position: Int,
  range: SizeRange,
  spans: [Span],
  constraints: Constraints,
) -> Bool {
  (if range.is_exact {
    constraints.reach(position, range.span.low, spans)
      and constraints.reach(position, range.span.high, spans)
  })
    and every counts: List<Int> {
      if constraints.allow(counts, spans) {
        counts.get(position) is some(count) and range.span.has(count)
      }
    }
}

fn EndSearch.around(
  solution: [Int],
  spans: [Span],
  constraints: Constraints,
  bases: [Size],
) -> EndSearch {
  claim result.is_right_for(spans, constraints)

  if not constraints.accept(solution, spans) { panic("the counts that were found miss a line") }
  tight = run_to_end((edit effort) => tighten(spans, constraints, rounds_for(bases), edit effort))
  outer = tight else panic("tightening loses no solution")
  var known = EndSearch { outer, inner: solution.map(count => Span { low: count, high: count }) }

  // Without totals, the least counts often work together, and so do the greatest.
  for direction in [-1, 1] {
    ends = known.outer.map(span => span.end(direction))
    if constraints.accept(ends, spans) { known.inner = widened(known.inner, ends) }
  }

  known
}

// The range of each base, by position. They are all exact unless the effort runs out.
pub fn find_ranges(
  solution: [Int],
  spans: [Span],
  constraints: Constraints,
  bases: [Size],
  edit effort: Effort,
) -> Map<Size, SizeRange> {
  claim every base, range in result { is_range_by_position(base, range, spans, constraints) }

  var known = EndSearch.around(solution, spans, constraints, bases)

  if known.open_ends(bases).size > max_ends_one_by_one {
    known.close_many(spans, constraints, bases, edit effort)
  }

  // The ends share the effort, so that a hard one doesn't starve the rest. What the easy ones
  // leave is shared out again.
  while effort.left() > 0 {
    ends = known.open_ends(bases)
    if ends.is_empty() { break }
    for at, (base, direction) in ends {
      effort.give_turn(effort.left() / (ends.size - at), (edit turn) => {
        known.close(base, direction, spans, constraints, bases, edit turn)
      }) catch _ {}
    }
  }

  var sizes = Map<Size, SizeRange>()
  for base in bases {
    sizes[base] = SizeRange {
      span: known.outer[base],
      is_exact: known.outer[base] == known.inner[base],
    }
  }

  sizes
}
