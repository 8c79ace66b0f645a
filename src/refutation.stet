// Checks an argument that no counts can meet the equations. The code that finds such arguments is
// intricate and isn't proved, so nothing is called impossible until this module agrees.
import big { Integer }
import ./constraints { Constraints }
import ./equations { Equation, has_no_solution, is_solution, is_within }
import ./inequalities { Inequality, Multiple }
import ./integers { is_multiple }
import ./spans { Span }
import ./tightening

// Multiply each equation by its weight and add them all up. The sum has the flaw. The weights of
// any inequalities come after those of the equations.
pub data Refutation { weights: List<Integer>, flaw: Flaw }

pub type Flaw =
  // Its target is below the least or above the most that the counts can come to.
  | out_of_reach
  // The counts can only move it by multiples of this number, which skip over its target.
  | steps_of(Integer)

// A weighted sum of equations, with a factor for each count.
data Combination { factors: List<Integer>, target: Integer }

spec fn dot(factors: [Integer], counts: [Int]) -> Int {
  last = factors.last() else return 0
  dot(factors[..factors.size - 1], counts) + last.value() * (counts.get(factors.size - 1) else 0)
}

proof fn dot_after_change(before: [Integer], after: [Integer], at: Int, counts: [Int]) {
  require before.size == after.size, 0 <= at < before.size
  require every other in 0..before.size { other == at or before[other] == after[other] }
  claim dot(after, counts)
    == dot(before, counts) + (after[at].value() - before[at].value()) * (counts.get(at) else 0)

  last = before.size - 1
  if at < last { dot_after_change(before[..last], after[..last], at, counts) }
}

fn Combination.add_to_factor(edit self, position: Size, amount: Integer) {
  claim @factors.size == old @factors.size
  claim every counts: List<Int> {
    dot(@factors, counts)
      == dot(old @factors, counts) + amount.value() * (counts.get(position) else 0)
  } by {
    dot_after_change(old @factors, @factors, position, counts)
  }

  @factors[position] = @factors[position].add(amount)
}

fn Combination.add(edit self, equation: Equation, weight: Integer) {
  claim @factors.size == old @factors.size
  claim @target.value() == old @target.value() + weight.value() * equation.target
  claim every counts: List<Int> {
    dot(@factors, counts)
      == dot(old @factors, counts) + weight.value() * equation.terms.sum(term => term.value(counts))
  }

  for term in equation.terms { @add_to_factor(term.position, weight.mul_int(term.sign)) }
  @target = @target.add(weight.mul_int(equation.target))
}

fn Combination.add_inequality(edit self, inequality: Inequality, weight: Integer) {
  claim @factors.size == old @factors.size
  claim @target.value() == old @target.value() + weight.value() * inequality.limit.value()
  claim every counts: List<Int> {
    dot(@factors, counts)
      == dot(old @factors, counts)
        + weight.value() * inequality.terms.sum(term => term.value(counts))
  }

  for term in inequality.terms { @add_to_factor(term.position, weight.mul(term.factor)) }
  @target = @target.add(weight.mul(inequality.limit))
}

fn combine(equations: [Equation], weights: [Integer], size: Size) -> Combination {
  claim result.factors.size == size
  claim every counts: List<Int> {
    if (every equation in equations { equation.is_met_by(counts) }) {
      dot(result.factors, counts) == result.target.value()
    }
  }

  zero = Integer.from_int(0)
  var sum = Combination { factors: List.filled(size, zero), target: zero }

  for at, equation in equations {
    invariant every counts: List<Int> {
      if (every each in equations { each.is_met_by(counts) }) {
        dot(sum.factors, counts) == sum.target.value()
      }
    }

    if not weights[at].is_zero() { sum.add(equation, weights[at]) }
  }

  sum
}

// The least and the most that the counts can come to.
fn Combination.reach(self, spans: [Span]) -> (Integer, Integer) {
  require @factors.size == spans.size
  claim every counts: List<Int> {
    if is_within(counts, spans) {
      result.0.value() <= dot(@factors, counts) <= result.1.value()
    }
  }

  var least = Integer.from_int(0), most = Integer.from_int(0)
  for at, factor in @factors {
    invariant every counts: List<Int> {
      if is_within(counts, spans) { least.value() <= dot(@factors[..at], counts) <= most.value() }
    }

    span = spans[at]
    least = least.add(factor.mul_int(if factor.negative { span.high } else { span.low }))
    most = most.add(factor.mul_int(if factor.negative { span.low } else { span.high }))
  }

  (least, most)
}

fn Combination.is_out_of_reach(self, spans: [Span]) -> Bool {
  require @factors.size == spans.size
  claim every counts: List<Int> {
    if result and is_within(counts, spans) { dot(@factors, counts) != @target.value() }
  }

  (least, most) = @reach(spans)
  @target.compare(least) < 0 or @target.compare(most) > 0
}

fn Combination.is_skipped(self, spans: [Span], step: Integer) -> Bool {
  require @factors.size == spans.size
  claim every counts: List<Int> {
    if result and is_within(counts, spans) { dot(@factors, counts) != @target.value() }
  }

  if step.sign() <= 0 { return false }
  var settled = Integer.from_int(0)
  for at, factor in @factors {
    invariant every counts: List<Int> {
      if is_within(counts, spans) {
        (dot(@factors[..at], counts) - settled.value()) % step.value() == 0
      }
    }

    if spans[at].low == spans[at].high {
      settled = settled.add(factor.mul_int(spans[at].low))
    } else if not is_multiple(factor, step) {
      return false
    }
  }

  not is_multiple(@target.sub(settled), step)
}

pub fn Refutation.refutes_equations(self, spans: [Span], equations: [Equation]) -> Bool {
  claim if result { has_no_solution(spans, equations) }

  sum = combine(equations, @weights, spans.size)
  match @flaw {
    :out_of_reach => sum.is_out_of_reach(spans)
    :steps_of(step) => sum.is_skipped(spans, step)
  }
}

fn Combination.as_limit(self) -> Inequality {
  claim every counts: List<Int> {
    result.is_met_by(counts) == (dot(@factors, counts) <= @target.value())
  }

  var terms = List<Multiple>()
  for position, factor in @factors {
    invariant every counts: List<Int> {
      terms.sum(term => term.value(counts)) == dot(@factors[..position], counts)
    }

    if not factor.is_zero() { terms.push(Multiple { position, factor }) }
  }

  Inequality { terms, limit: @target }
}

// Where there are inequalities too, the weighted sum is at most its target. It's none if one of
// them has a negative weight. `size` is the number of counts.
pub fn Refutation.sum_of(self, constraints: Constraints, size: Size) -> Inequality? {
  claim every counts: List<Int> {
    if result is some(sum) and constraints.are_met_by(counts) { sum.is_met_by(counts) }
  }

  var sum = combine(constraints.equations, @weights, size)
  for at, inequality in constraints.inequalities {
    invariant every counts: List<Int> {
      if constraints.are_met_by(counts) { dot(sum.factors, counts) <= sum.target.value() }
    }

    weight = @weights[constraints.equations.size + at]
    if weight.negative { return none }
    if not weight.is_zero() { sum.add_inequality(inequality, weight) }
  }

  sum.as_limit()
}

// The same as `refutes_equations`, where there are inequalities too. The only flaw that their sum
// can have is to be above its target.
pub fn Refutation.refutes_constraints(self, spans: [Span], constraints: Constraints) -> Bool {
  claim if result { constraints.rule_out(spans) }

  @sum_of(constraints, spans.size) is some(sum) and tightening.is_out_of_reach(sum, spans)
}
