// Tries sizes for the bases. Once each has just one, a share is only a span of counts, and the
// totals can be solved like any others.
import ./agenda { Agenda }
import ./constraints { Constraints }
import ./effort { Effort }
import ./equations { is_within }
import ./lessons { Lessons }
import ./search
import ./simplex { Tableau }
import ./spans { Span, with_span }
import ./tightening { is_out_of_reach, tighten_from }

// A span for every count. Only the base that was `split` has changed since they were tightened.
data Case { spans: List<Span>, split: Size? = none }

pub type SizeSearch {
  cases: List<Case>,
  bases: List<Size>,
  agenda: Agenda,
  uses_fractions: Bool,
  tableau: Tableau? = none,
  last_split: Size? = none,
  failures: Map<Size, Int> = Map(),  // A narrow base that has often failed is split first.
}

// The counts are a solution in one of the open cases.
pub spec fn SizeSearch.covers(self, counts: [Int], constraints: Constraints) -> Bool {
  any case in @cases { constraints.allow(counts, case.spans) }
}

// Each inequality has to be between one of `bases` and another count. The spans can't be empty.
pub fn SizeSearch.new(
  spans: [Span],
  constraints: Constraints,
  bases: [Size],
  uses_fractions: Bool = true,
) -> SizeSearch {
  SizeSearch {
    cases: [Case { spans }],
    bases,
    agenda: Agenda(spans.size, constraints),
    uses_fractions,
  }
}

pub fn SizeSearch.is_over(self) -> Bool { @cases.is_empty() }

// Enough rounds of tightening to get through a chain of bases, and then skip some of their sizes.
pub fn rounds_for(bases: [Size]) -> Int { bases.size + 16 }

// Whether not even fractions would work. The first sizes that are tried often do, so the tableau
// isn't asked until some have failed.
fn SizeSearch.is_refuted(
  edit self,
  spans: [Span],
  constraints: Constraints,
  edit lessons: Lessons,
  edit effort: Effort,
) -> Bool {
  claim every counts: List<Int> {
    if (old lessons).admit(counts) and constraints.are_met_by(counts) {
      lessons.admit(counts) and if succeeds and result { not is_within(counts, spans) }
    }
  }

  if lessons.refute(spans, edit effort) { return true }
  edit tableau = @tableau else return false
  refutation = tableau.solve(spans, edit effort) else return false
  sum = refutation.sum_of(constraints, spans.size) else panic("the solver's weight is negative")
  if not is_out_of_reach(sum, spans) { panic("the solver's refutation is unsound") }
  effort.spend(2 * spans.size + 8 * sum.terms.size)
  lessons.add(sum)
  true
}

fn SizeSearch.note_failure(edit self, spans: [Span], constraints: Constraints) {
  if @last_split is some(base) { @failures.increment(base) }
  if @uses_fractions and @tableau is none {
    @tableau = Tableau.new(spans, constraints.equations, constraints.inequalities)
  }
}

// With more bases than this, there are too many choices of sizes to halve each base's span in turn.
const max_bases_to_halve = 16

// A span this narrow can be walked through one size at a time.
const walkable_width = 2000

// The size nearest to the fractional solution is the likeliest to work, and takes the tableau the
// fewest pivots. But only the middle is sure to halve a wide span, so there it's just a first
// guess, for when there are too many bases to halve them all.
fn SizeSearch.size_to_try(self, span: Span, base: Size) -> Int {
  is_worth_a_guess = @bases.size > max_bases_to_halve and not @failures.has(base)
  if (span.width() <= walkable_width or is_worth_a_guess) and @tableau is some(tableau) {
    return tableau.counts()[base]
  }

  // A base with no claim of its own may have 63 bits, but seldom needs a dozen. And if many share a
  // total, the middles of the first few would leave nothing for the rest.
  if @failures.is_empty() and @bases.size <= max_bases_to_halve { return span.middle() }
  Int(min(i128(span.middle()), 4 * i128(span.low) + walkable_width))
}

fn SizeSearch.push(edit self, spans: [Span], base: Size, sizes: Span) {
  @cases.push(Case { spans: with_span(spans, base, sizes), split: base })
}

// One size is tried first, and then those on either side of it.
fn SizeSearch.split(edit self, spans: [Span], base: Size) {
  Span { low, high } = spans[base]
  size = @size_to_try(spans[base], base)
  @last_split = base
  if size < high { @push(spans, base, Span { low: size + 1, high }) }

  if low < size { @push(spans, base, Span { low, high: size - 1 }) }

  @push(spans, base, Span { low: size, high: size })
}

// Solves one case, rules it out or splits it. A case that is solved stays open.
pub fn SizeSearch.step(
  edit self,
  constraints: Constraints,
  edit lessons: Lessons,
  edit effort: Effort,
) -> List<Int>? {
  claim every counts: List<Int> {
    if succeeds and (old lessons).admit(counts) and constraints.are_met_by(counts) {
      lessons.admit(counts)
        and if (old self).covers(counts, constraints) { @covers(counts, constraints) }
    }
  }

  Case { spans, split } = try @cases.pop()

  // Shares come to spans only once every one of them has been tightened at its base's one size.
  is_sized = @bases.all(base => spans[base].width() == 0)
  changed = if is_sized { none } else { split }
  if tighten_from(changed, spans, constraints, rounds_for(@bases), edit @agenda, edit effort)
      is some(tight) {
    if is_sized {
      if search.solve_equations(tight, constraints.equations, edit effort) is some(counts) {
        @cases.push(Case { spans })
        return counts
      }
    } else if not @is_refuted(tight, constraints, edit lessons, edit effort) {
      open = @bases.filter(base => tight[base].width() > 0)
      if open.min_by(base => tight[base].width() / (1 + (@failures.get(base) else 0)))
          is some(base) {
        @split(tight, base)
      } else {
        @cases.push(Case { spans: tight })
      }

      return none
    }
  }

  @note_failure(spans, constraints)
  none
}
