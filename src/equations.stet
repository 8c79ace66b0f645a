// The totals as equations over numbered counts, and what it means for counts to meet them.
import ./spans { Span }

pub type Sign = Int where it == 1 or it == -1

pub data Term { position: Size, sign: Sign }

// The signed counts have to add up to `target`. A total's parts come first, and if its whole is a
// count, that's the last term and the only negative one. Only the solver's speed depends on that.
pub data Equation { terms: List<Term>, target: Int }

pub spec fn Term.value(self, counts: [Int]) -> Int { @sign * (counts.get(@position) else 0) }

pub spec fn Equation.is_met_by(self, counts: [Int]) -> Bool {
  @terms.sum(term => term.value(counts)) == @target
}

pub spec fn is_within(counts: [Int], spans: [Span]) -> Bool {
  counts.size == spans.size and every at in 0..spans.size { spans[at].has(counts[at]) }
}

pub spec fn is_solution(counts: [Int], spans: [Span], equations: [Equation]) -> Bool {
  is_within(counts, spans) and every equation in equations { equation.is_met_by(counts) }
}

pub spec fn has_no_solution(spans: [Span], equations: [Equation]) -> Bool {
  every counts: List<Int> { not is_solution(counts, spans, equations) }
}

pub fn Equation.left_side(self, counts: [Int]) -> i128 {
  claim result == @terms.sum(term => term.value(counts))

  @terms.sum(term => i128(counts[term.position]) * term.sign)
}

pub fn check_solution(counts: [Int], spans: [Span], equations: [Equation]) -> Bool {
  claim result == is_solution(counts, spans, equations)

  counts.size == spans.size
    and (every at in 0..spans.size { spans[at].has(counts[at]) })
    and equations.all(equation => equation.left_side(counts) == equation.target)
}
