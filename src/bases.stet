// Finds whole counts where some are percentages of others, or shows that there are none.
import ./constraints { Constraints }
import ./focus { Focus, try_sizes }
import ./search
import ./size_search { SizeSearch, rounds_for }
import ./slicing { Slicing }
import ./spans { Span }
import ./tightening { tighten }

// About how many sizes can be tried in the time that one cut takes.
fn sizes_per_cut(open_count: Size) -> Int { 10 + open_count.pow(2) }

// Trying sizes is quick if there are few of them, and slicing is if there are few counts. Either
// would get there alone, so they take turns until one does.
fn race(spans: [Span], constraints: Constraints, bases: [Size]) -> List<Int>? {
  claim if result is none { constraints.rule_out(spans) }

  open = constraints.open_counts(spans)
  var by_size = SizeSearch(spans, bases.filter(base => open.has(base))), by_cuts: Slicing? = none
  loop {
    invariant every counts: List<Int> {
      if constraints.allow(counts, spans) {
        by_size.covers(counts, constraints)
          and if by_cuts is some(slicing) { slicing.covers(counts) }
      }
    }

    for _ in 0..sizes_per_cut(open.size) {
      invariant every counts: List<Int> {
        if constraints.allow(counts, spans) { by_size.covers(counts, constraints) }
      }

      if by_size.step(constraints) is some(counts) { return counts }
      if by_size.is_over() { return none }
    }

    var slicing = by_cuts.take() else Slicing(open.keys())
    if slicing.step(spans, constraints) is some(counts) { return counts }
    if slicing.is_over() { return none }
    by_cuts = slicing
  }
}

fn widen_until_solved(spans: [Span], constraints: Constraints, bases: [Size]) -> List<Int>? {
  claim if result is none { constraints.rule_out(spans) }

  start = Focus.of_bases(spans, constraints, bases)
  var watched = copy start
  loop {
    counts = try race(spans, watched.part_of(constraints), bases)
    var sized = copy spans
    for base in bases { sized[base] = Span { low: counts[base], high: counts[base] } }
    match try_sizes(sized, constraints) {
      :solved(all) => return all
      :failed(blamed) => {
        // A misprint is quickest to refute without the totals that failed before it.
        var latest = copy start
        latest.add(blamed)
        if race(spans, latest.part_of(constraints), bases) is none { return none }
        watched.add(blamed)
      }
    }
  }
}

// Each inequality has to be between one of `bases` and another count.
pub fn find_counts(spans: [Span], constraints: Constraints, bases: [Size]) -> List<Int>? {
  claim if result is some(counts) { constraints.allow(counts, spans) }
  claim if result is none { constraints.rule_out(spans) }

  if constraints.inequalities.is_empty() { return search.find_counts(spans, constraints.equations) }
  if spans.any(span => span.is_empty()) { return none }
  tight = try tighten(spans, constraints, rounds_for(bases))
  counts = try widen_until_solved(tight, constraints, bases)
  if not constraints.accept(counts, spans) { panic("the solver's counts miss a line") }
  counts
}

// What is known of each count. No solution is outside `outer`, and both ends of `inner` work.
type Bracket { outer: List<Span>, inner: List<Span> }

fn Bracket.widen(edit self, counts: [Int]) {
  for position, edit span in @inner {
    span = Span { low: min(span.low, counts[position]), high: max(span.high, counts[position]) }
  }
}

// Brings a base's two spans together at their top (a positive direction) or bottom. The size that
// works is usually near the outer end, so the sizes there are tried first, in growing blocks.
fn Bracket.close(edit self, base: Size, direction: Int, constraints: Constraints, bases: [Size]) {
  var stride: i128 = 0
  while @outer[base].end(direction) != @inner[base].end(direction) {
    Span { low, high } = @outer[base]
    gap = (@outer[base].end(direction) - @inner[base].end(direction)).abs()
    reach = Int(min(stride, (gap - 1) / 2))
    (block, rest) = if direction > 0 {
      (Span { low: high - reach, high }, Span { low, high: high - reach - 1 })
    } else {
      (Span { low, high: low + reach }, Span { low: low + reach + 1, high })
    }

    if find_counts(search.with_span(copy @outer, base, block), constraints, bases) is some(counts) {
      @widen(counts)
    } else {
      @outer[base] = rest
      stride = 4 * i128(reach) + 3
    }
  }
}

// Narrows the spans, so that both ends of each base's work. There has to be a solution.
pub fn working_spans(spans: [Span], constraints: Constraints, bases: [Size]) -> List<Span> {
  outer = tighten(spans, constraints, rounds_for(bases)) else panic("there's a solution")
  counts = find_counts(outer, constraints, bases) else panic("there's a solution")
  var bracket = Bracket { outer, inner: counts.map(count => Span { low: count, high: count }) }
  for base in bases {
    for direction in [-1, 1] { bracket.close(base, direction, constraints, bases) }
  }

  bracket.outer
}
