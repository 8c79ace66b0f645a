// Finds whole counts that meet the equations, or shows that there are none. The tableau only
// proposes: each of its answers is checked here before it's believed.
import ./effort { Effort }
import ./equations { Equation, check_solution, has_no_solution, is_solution }
import ./refutation { Refutation }
import ./simplex { Fraction, Held, Tableau }
import ./spans { Span, with_span }

// Two cases: the count at `position` is at most `last_low`, or it's above that.
data Split { position: Size, last_low: Int }

// Splits whichever of the counts has the least room to move. A wide span may leave little, if the
// totals hold its count near one end, and splitting any other would then try its values one by one.
fn split_tightest(
  edit tableau: Tableau,
  suspects: [Size],
  spans: [Span],
  edit effort: Effort,
) -> Split {
  narrowest = suspects.min_by(position => spans[position].width()) else panic("there's a suspect")
  var margin = 1
  while margin <= spans[narrowest].width() / 2 {
    if tableau.find_held(spans, suspects, margin, edit effort)
        is some(Held { position, direction }) {
      Span { low, high } = spans[position]
      return Split {
        position,
        last_low: if direction > 0 { high - margin } else { low + margin - 1 },
      }
    }

    margin *= 2
  }

  Split { position: narrowest, last_low: spans[narrowest].middle() }
}

// Cutting out the fraction itself is usually best, but can creep through a span of millions one
// count at a time. So every other split is of the tightest count that has a part in the fraction.
fn choose_split(
  edit tableau: Tableau,
  counts: [Int],
  spans: [Span],
  depth: Size,
  edit effort: Effort,
) -> Split {
  Fraction { position, causes } = tableau.fraction() else panic("the solver's counts miss a total")
  if depth % 2 == 0 { return Split { position, last_low: counts[position] } }
  var suspects: List<Size> = [position]
  suspects.extend(causes)
  split_tightest(edit tableau, suspects, spans, edit effort)
}

fn confirm(refutation: Refutation, spans: [Span], equations: [Equation]) {
  claim has_no_solution(spans, equations)

  if not refutation.refutes_equations(spans, equations) {
    panic("the solver's refutation is unsound")
  }
}

fn search(
  edit tableau: Tableau,
  spans: [Span],
  equations: [Equation],
  depth: Size,
  edit effort: Effort,
) -> List<Int>? {
  claim if succeeds and result is some(counts) { is_solution(counts, spans, equations) }
  claim if succeeds and result is none { has_no_solution(spans, equations) }

  if tableau.solve(spans, edit effort) is some(refutation) {
    confirm(refutation, spans, equations)
    return none
  }

  counts = tableau.counts()
  if check_solution(counts, spans, equations) { return counts }
  if tableau.refute_by_steps() is some(refutation) {
    confirm(refutation, spans, equations)
    return none
  }

  Split { position, last_low } = choose_split(edit tableau, counts, spans, depth, edit effort)
  Span { low, high } = spans[position]
  if not (low <= last_low < high) { panic("a split has to leave counts on both sides") }

  lower = with_span(spans, position, Span { low, high: last_low })
  if search(edit tableau, lower, equations, depth + 1, edit effort) is some(found) { return found }
  upper = with_span(spans, position, Span { low: last_low + 1, high })
  search(edit tableau, upper, equations, depth + 1, edit effort)
}

// No span may include a negative count.
pub fn solve_equations(spans: [Span], equations: [Equation], edit effort: Effort) -> List<Int>? {
  claim if succeeds and result is some(counts) { is_solution(counts, spans, equations) }
  claim if succeeds and result is none { has_no_solution(spans, equations) }

  if spans.any(span => span.is_empty()) { return none }
  var tableau = Tableau.new(spans, equations)
  search(edit tableau, spans, equations, 0, edit effort)
}
