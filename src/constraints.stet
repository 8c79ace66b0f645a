// Equations and inequalities together, and what it means for counts to meet them.
import ./equations { Equation, check_solution, is_solution }
import ./inequalities { Inequality }
import ./spans { Span }

pub data Constraints { equations: List<Equation> = [], inequalities: List<Inequality> = [] }

pub spec fn Constraints.allow(self, counts: [Int], spans: [Span]) -> Bool {
  is_solution(counts, spans, @equations)
    and every inequality in @inequalities { inequality.is_met_by(counts) }
}

pub spec fn Constraints.rule_out(self, spans: [Span]) -> Bool {
  every counts: List<Int> { not @allow(counts, spans) }
}

// The same as `allow`, for use at run time.
pub fn Constraints.accept(self, counts: [Int], spans: [Span]) -> Bool {
  claim result == @allow(counts, spans)

  check_solution(counts, spans, @equations)
    and @inequalities.all(inequality => inequality.accepts(counts))
}
