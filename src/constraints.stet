// Equations and inequalities together, and what it means for counts to meet them.
import ./equations { Equation, check_solution, is_solution }
import ./inequalities { Inequality }
import ./spans { Span }

pub data Constraints { equations: List<Equation> = [], inequalities: List<Inequality> = [] }

pub spec fn Constraints.are_met_by(self, counts: [Int]) -> Bool {
  (every equation in @equations { equation.is_met_by(counts) })
    and every inequality in @inequalities { inequality.is_met_by(counts) }
}

pub spec fn Constraints.allow(self, counts: [Int], spans: [Span]) -> Bool {
  is_solution(counts, spans, @equations)
    and every inequality in @inequalities { inequality.is_met_by(counts) }
}

pub spec fn Constraints.rule_out(self, spans: [Span]) -> Bool {
  every counts: List<Int> { not @allow(counts, spans) }
}

// Some solution has `count` at `position`.
pub spec fn Constraints.reach(self, position: Int, count: Int, spans: [Span]) -> Bool {
  any counts: List<Int> { @allow(counts, spans) and counts.get(position) == count }
}

// The same as `allow`, for use at run time.
pub fn Constraints.accept(self, counts: [Int], spans: [Span]) -> Bool {
  claim result == @allow(counts, spans)

  check_solution(counts, spans, @equations)
    and @inequalities.all(inequality => inequality.accepts(counts))
}

// The counts that are in some constraint, and could still have more than one value.
pub fn Constraints.open_counts(self, spans: [Span]) -> Set<Size> {
  var open = Set<Size>()
  for each in @equations { open.extend(each.terms.map(term => term.position)) }
  for each in @inequalities { open.extend(each.terms.map(term => term.position)) }
  open.retain(position => spans[position].width() > 0)
  open
}
