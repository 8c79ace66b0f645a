// Finds whole counts where some are percentages of others, or shows that there are none.
import ./constraints { Constraints }
import ./effort { Effort }
import ./equations { is_within }
import ./focus { Focus, try_sizes }
import ./search
import ./size_search { SizeSearch, rounds_for }
import ./slicing { Slicing }
import ./spans { Span }
import ./tightening { tighten }

// About how many sizes can be tried in the time that one cut takes.
fn sizes_per_cut(open_count: Size) -> Int { 10 + open_count.pow(2) }

// A cut among a few counts never takes this much effort.
const least_for_cut = 100_000

// Trying sizes is quick if there are few of them, and slicing is if there are few counts. Either
// would get there alone, so they take turns until one does.
fn race(spans: [Span], constraints: Constraints, bases: [Size], edit effort: Effort) -> List<Int>? {
  claim if succeeds and result is none { constraints.rule_out(spans) }

  open = constraints.open_counts(spans)
  var by_size = SizeSearch(spans, bases.filter(base => open.has(base))), by_cuts: Slicing? = none
  var owed = 0
  loop {
    invariant every counts: List<Int> {
      if constraints.allow(counts, spans) {
        by_size.covers(counts, constraints)
          and if by_cuts is some(slicing) { slicing.covers(counts) }
      }
    }

    start = effort.spent
    var step_count = 0
    while step_count < sizes_per_cut(open.size) or effort.spent - start < owed {
      if by_size.step(constraints, edit effort) is some(counts) { return counts }
      if by_size.is_over() { return none }
      step_count += 1
    }

    // One cut can take far longer than all of the sizes would. If it's stopped, both get a longer
    // turn next time.
    var slicing = by_cuts.take() else Slicing(open.keys())
    var turn = effort.part(effort.spent - start + least_for_cut)
    found = slicing.step(spans, constraints, edit turn) catch _ { none }
    effort.count(turn)
    owed = if turn.left() == 0 { 2 * turn.spent } else { turn.spent }
    if found is some(counts) { return counts }
    if slicing.is_over() { return none }
    by_cuts = slicing
  }
}

// How far a size's neighbors go on either side.
const nearby = 6

// Sizes that nearly worked usually have neighbors that do, and those are quicker to search.
fn race_near(
  last: List<Int>?,
  spans: [Span],
  constraints: Constraints,
  bases: [Size],
  edit effort: Effort,
) -> List<Int>? {
  counts = try last
  if bases.all(base => spans[base].width() <= 5 * nearby) { return none }
  var near = copy spans
  for base in bases {
    Span { low, high } = spans[base]
    size = counts[base]
    near[base] = Span { low: max(size - nearby, low), high: size + min(nearby, high - size) }
  }

  race(near, constraints, bases, edit effort)
}

fn widen_until_solved(
  spans: [Span],
  constraints: Constraints,
  bases: [Size],
  edit effort: Effort,
) -> List<Int>? {
  claim if succeeds and result is none { constraints.rule_out(spans) }

  start = Focus.of_bases(spans, constraints, bases)
  var watched = copy start, last: List<Int>? = none
  loop {
    part = watched.part_of(constraints)
    counts = try (race_near(last, spans, part, bases, edit effort)
      else race(spans, part, bases, edit effort))
    last = counts
    var sized = copy spans
    for base in bases { sized[base] = Span { low: counts[base], high: counts[base] } }
    match try_sizes(sized, constraints, edit effort) {
      :solved(all) => return all
      :failed(blamed) => {
        // A misprint is quickest to refute without the totals that failed before it.
        var latest = copy start
        latest.add(blamed)
        if race(spans, latest.part_of(constraints), bases, edit effort) is none { return none }
        watched.add(blamed)
      }
    }
  }
}

// Each inequality has to be between one of `bases` and another count.
pub fn find_counts(
  spans: [Span],
  constraints: Constraints,
  bases: [Size],
  edit effort: Effort,
) -> List<Int>? {
  claim if succeeds and result is some(counts) { constraints.allow(counts, spans) }
  claim if succeeds and result is none { constraints.rule_out(spans) }

  if constraints.inequalities.is_empty() {
    return search.find_counts(spans, constraints.equations, edit effort)
  }

  if spans.any(span => span.is_empty()) { return none }
  tight = try tighten(spans, constraints, rounds_for(bases), edit effort)
  counts = try widen_until_solved(tight, constraints, bases, edit effort)
  if not constraints.accept(counts, spans) { panic("the solver's counts miss a line") }
  counts
}

// What is known of each count. No solution is outside `outer`, and both ends of `inner` work.
type Bracket { outer: List<Span>, inner: List<Span> }

spec fn Bracket.is_right_for(self, spans: [Span], constraints: Constraints) -> Bool {
  have_working_ends(@inner, spans, constraints) and every counts: List<Int> {
    if constraints.allow(counts, spans) { is_within(counts, @outer) }
  }
}

spec fn have_working_ends(inner: [Span], spans: [Span], constraints: Constraints) -> Bool {
  every position, span in inner {
    constraints.reach(position, span.low, spans) and constraints.reach(position, span.high, spans)
  }
}

fn widened(inner: [Span], counts: [Int]) -> List<Span> {
  claim result.size == inner.size
  claim every position, span in result {
    (span.low == inner[position].low or counts.get(position) == span.low)
      and (span.high == inner[position].high or counts.get(position) == span.high)
  }

  List.filled_by(inner.size, at => Span {
    low: min(inner[at].low, counts[at]),
    high: max(inner[at].high, counts[at]),
  })
}

// Brings a base's two spans together at their top (a positive direction) or bottom, and returns
// that end. The size that works is usually near the outer end, so the sizes there are tried first,
// in growing blocks.
fn Bracket.close(
  edit self,
  base: Size,
  direction: Int,
  spans: [Span],
  constraints: Constraints,
  bases: [Size],
  edit effort: Effort,
) -> Int {
  proved require @is_right_for(spans, constraints)
  claim @is_right_for(spans, constraints)
  claim if succeeds { constraints.reach(base, result, spans) }
  claim every counts: List<Int> {
    if succeeds and constraints.allow(counts, spans) {
      counts.get(base) is some(size) and if direction > 0 { size <= result } else { size >= result }
    }
  }

  var stride: i128 = 0
  while @outer[base].end(direction) != @inner[base].end(direction) {
    Span { low, high } = @outer[base]
    gap = (@outer[base].end(direction) - @inner[base].end(direction)).abs()
    reach = Int(min(stride, (gap - 1) / 2))
    (block, rest) = if direction > 0 {
      (Span { low: high - reach, high }, Span { low, high: high - reach - 1 })
    } else {
      (Span { low, high: low + reach }, Span { low: low + reach + 1, high })
    }

    tried = search.with_span(copy spans, base, block.intersection(spans[base]))
    if find_counts(tried, constraints, bases, edit effort) is some(counts) {
      @inner = widened(@inner, counts)
    } else {
      @outer[base] = rest
      stride = 4 * i128(reach) + 3
    }
  }

  @inner[base].end(direction)
}

// Both ends of the span work for the count at `position`, and nothing outside it does.
pub spec fn is_exact(span: Span, position: Int, spans: [Span], constraints: Constraints) -> Bool {
  constraints.reach(position, span.low, spans)
    and constraints.reach(position, span.high, spans)
    and every counts: List<Int> {
      if constraints.allow(counts, spans) {
        counts.get(position) is some(count) and span.low <= count <= span.high
      }
    }
}

// The smallest and the largest size of each base, by position. There has to be a solution.
pub fn working_sizes(
  spans: [Span],
  constraints: Constraints,
  bases: [Size],
  edit effort: Effort,
) -> Map<Size, Span> {
  claim if succeeds {
    every base, span in result { is_exact(span, base, spans, constraints) }
  }

  outer =
    tighten(spans, constraints, rounds_for(bases), edit effort) else panic("there's a solution")
  counts = find_counts(spans, constraints, bases, edit effort) else panic("there's a solution")
  var bracket = Bracket { outer, inner: counts.map(count => Span { low: count, high: count }) }

  // Without totals, the least counts often work together, and so do the greatest.
  for direction in [-1, 1] {
    invariant bracket.is_right_for(spans, constraints)

    ends = bracket.outer.map(span => span.end(direction))
    if constraints.accept(ends, spans) { bracket.inner = widened(bracket.inner, ends) }
  }

  var sizes = Map<Size, Span>()
  for base in bases {
    low = bracket.close(base, -1, spans, constraints, bases, edit effort)
    high = bracket.close(base, 1, spans, constraints, bases, edit effort)
    sizes[base] = Span { low, high }
  }

  sizes
}
