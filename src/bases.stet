// Finds whole counts where some are percentages of others, or shows that there are none.
import ./constraints { Constraints }
import ./effort { Effort }
import ./equations { is_within }
import ./focus { Focus, try_sizes }
import ./lessons { Lessons }
import ./rival { Rival }
import ./search
import ./simplex { Tableau }
import ./size_search { SizeSearch, rounds_for }
import ./slicing { Slicing }
import ./spans { Span, any_count }
import ./tightening { tighten }

// What lasts from one race to the next. There's no rival if it couldn't win.
type Progress { lessons: Lessons, rival: Rival? }

// The counts are a solution that hasn't been ruled out.
spec fn Progress.expects(self, counts: [Int]) -> Bool {
  @lessons.admit(counts) and if @rival is some(rival) { rival.covers(counts) }
}

fn Progress.new(spans: [Span], constraints: Constraints, bases: [Size]) -> Progress {
  claim every counts: List<Int> {
    if constraints.allow(counts, spans) { result.expects(counts) }
  }

  can_win = Rival.can_win(spans, constraints, bases)
  Progress {
    lessons: Lessons(),
    rival: if can_win { Rival(spans, constraints, bases) } else { none },
  }
}

// About how many sizes can be tried in the time that one cut takes.
fn sizes_per_cut(open_count: Size) -> Int { 10 + open_count.pow(2) }

// A cut among a few counts never takes this much effort.
const least_for_cut = 100_000

// Trying sizes is quick if there are few of them, and slicing is if there are few counts. Either
// would get there alone, so they take turns until one does. The constraints are some of any
// rival's, and it may get there first, even with counts that are outside `spans`.
fn race(
  spans: [Span],
  constraints: Constraints,
  bases: [Size],
  edit progress: Progress,
  edit effort: Effort,
) -> List<Int>? {
  claim every counts: List<Int> {
    if succeeds and (old progress).expects(counts) and constraints.are_met_by(counts) {
      progress.expects(counts) and if result is none { not is_within(counts, spans) }
    }
  }

  open = constraints.open_counts(spans)
  var by_size = SizeSearch(spans, constraints, bases.filter(base => open.has(base)))
  var by_cuts: Slicing? = none, owed = 0
  loop {
    invariant every counts: List<Int> {
      if (old progress).expects(counts) and constraints.are_met_by(counts) {
        progress.expects(counts)
          and if is_within(counts, spans) {
            by_size.covers(counts, constraints)
              and if by_cuts is some(slicing) { slicing.covers(counts) }
          }
      }
    }

    start = effort.spent
    var step_count = 0
    while step_count < sizes_per_cut(open.size) or effort.spent - start < owed {
      before = effort.spent
      if by_size.step(constraints, edit progress.lessons, edit effort) is some(counts) {
        return counts
      }

      if by_size.is_over() { return none }
      if edit progress.rival is some(rival) {
        found = rival.keep_up(effort.spent - before, edit progress.lessons, edit effort)
        if found is not none or rival.is_over() { return found }
      }

      step_count += 1
    }

    // One cut can take far longer than all of the sizes would. If it's stopped, both get a longer
    // turn next time.
    var slicing = by_cuts.take() else Slicing(open.keys())
    cut_start = effort.spent
    limit = cut_start - start + least_for_cut
    found = effort.give_turn(limit, (edit turn) => {
      slicing.step(spans, constraints, edit turn)
    }) catch _ {
      none
    }

    cost = effort.spent - cut_start
    owed = if cost >= limit { 2 * cost } else { cost }
    if found is some(counts) { return counts }
    if slicing.is_over() { return none }
    by_cuts = slicing
  }
}

// How far a size's neighbors go on either side.
const nearby = 6

// Sizes that nearly worked usually have neighbors that do, and those are quicker to search.
fn race_near(
  last: List<Int>?,
  spans: [Span],
  constraints: Constraints,
  bases: [Size],
  edit progress: Progress,
  edit effort: Effort,
) -> List<Int>? {
  claim every counts: List<Int> {
    if succeeds and (old progress).expects(counts) and constraints.are_met_by(counts) {
      progress.expects(counts)
    }
  }

  counts = try last
  if bases.all(base => spans[base].width() <= 5 * nearby) { return none }
  var near = copy spans
  for base in bases {
    Span { low, high } = spans[base]
    size = counts[base]
    near[base] = Span { low: max(size - nearby, low), high: size + min(nearby, high - size) }
  }

  race(near, constraints, bases, edit progress, edit effort)
}

fn widen_until_solved(
  spans: [Span],
  constraints: Constraints,
  bases: [Size],
  edit effort: Effort,
) -> List<Int>? {
  claim if succeeds and result is none { constraints.rule_out(spans) }

  start = Focus.of_bases(spans, constraints, bases)
  var watched = copy start, last: List<Int>? = none
  var progress = Progress(spans, constraints, bases)
  loop {
    invariant every counts: List<Int> {
      if constraints.allow(counts, spans) { progress.expects(counts) }
    }

    part = watched.part_of(constraints)
    counts = try (race_near(last, spans, part, bases, edit progress, edit effort)
      else race(spans, part, bases, edit progress, edit effort))
    last = counts
    var sized = copy spans
    for base in bases { sized[base] = Span { low: counts[base], high: counts[base] } }
    match try_sizes(sized, constraints, edit effort) {
      :solved(all) => return all
      :failed(blamed) => {
        // A misprint is quickest to refute without the totals that failed before it.
        var latest = copy start
        latest.add(blamed)
        if race(spans, latest.part_of(constraints), bases, edit progress, edit effort) is none {
          return none
        }

        watched.add(blamed)
      }
    }
  }
}

// Fractions this small can be multiplied by a long denominator and still be counts.
const small_size = 100_000

// If no line gives a number, any multiple of a solution is one too. So a fractional solution is
// multiplied until it's whole, where a search could wander among sizes of 63 bits for minutes.
fn scale_up(spans: [Span], constraints: Constraints, edit effort: Effort) -> List<Int>? {
  is_all_relative = spans.all(span => span.high == any_count.high)
    and constraints.equations.all(equation => equation.target == 0)
  if not is_all_relative or constraints.equations.size < 2 { return none }
  small = spans.map(span => Span { low: span.low, high: max(span.low, small_size) })
  var tableau = Tableau.new(small, constraints.equations, constraints.inequalities)
  if tableau.solve(small, edit effort) is not none { return none }
  counts = tableau.point().numerators[..spans.size].filter_map(numerator => numerator.to_int())
  if constraints.accept(counts, spans) { counts } else { none }
}

// Each inequality has to be between one of `bases` and another count.
pub fn solve_constraints(
  spans: [Span],
  constraints: Constraints,
  bases: [Size],
  edit effort: Effort,
) -> List<Int>? {
  claim if succeeds and result is some(counts) { constraints.allow(counts, spans) }
  claim if succeeds and result is none { constraints.rule_out(spans) }

  if constraints.inequalities.is_empty() {
    return search.solve_equations(spans, constraints.equations, edit effort)
  }

  if spans.any(span => span.is_empty()) { return none }
  tight = try tighten(spans, constraints, rounds_for(bases), edit effort)
  counts = try (scale_up(spans, constraints, edit effort)
    else widen_until_solved(tight, constraints, bases, edit effort))
  if not constraints.accept(counts, spans) { panic("the solver's counts miss a line") }
  counts
}
