// Narrows each count's span by what the other parts of its totals leave room for. Where totals
// overlap, a narrowed span may still hold counts that don't work, but it never loses one that does.
import ./equations { Equation, Term, is_solution, is_within }
import ./spans { Span }

fn least(term: Term, spans: [Span]) -> i128 {
  i128(term.sign) * spans[term.position].end(-term.sign)
}

fn most(term: Term, spans: [Span]) -> i128 { i128(term.sign) * spans[term.position].end(term.sign) }

// For each term, the counts that the other terms could make up to the target.
fn room_for_terms(equation: Equation, spans: [Span]) -> List<Span> {
  claim result.size == equation.terms.size
  claim every counts: List<Int> {
    if is_within(counts, spans) and equation.is_met_by(counts) {
      every at, term in equation.terms { result[at].has(counts[term.position]) }
    }
  }

  can_rise = equation.target - equation.terms.sum(term => least(term, spans))
  can_fall = equation.terms.sum(term => most(term, spans)) - equation.target
  equation.terms.map(term => {
    Span { low, high } = spans[term.position]
    (up, down) = if term.sign > 0 { (can_rise, can_fall) } else { (can_fall, can_rise) }
    Span { low: Int(max(high - down, low)), high: Int(min(low + up, high)) }
  })
}

// For each count, the equations that it's in.
fn users_of(equations: [Equation], size: Size) -> List<List<Size>> {
  var users = List.filled(size, List<Size>())
  for at, equation in equations {
    for term in equation.terms { users[term.position].push(at) }
  }

  users
}

// The equations have to have a solution.
pub fn narrow(spans: [Span], equations: [Equation]) -> List<Span> {
  claim every counts: List<Int> {
    if is_solution(counts, spans, equations) { is_within(counts, result) }
  }

  users = users_of(equations, spans.size)
  var narrowed = copy spans, due = Set.of(List.filled_by(equations.size, at => at))

  // That's enough rounds to carry a limit through every total. More could only creep around a
  // circle of them.
  for _ in 0..equations.size {
    for at in replace(edit due, Set()) {
      rooms = room_for_terms(equations[at], narrowed)
      for index, term in equations[at].terms {
        if rooms[index] == narrowed[term.position] { continue }
        narrowed[term.position] = rooms[index]
        due.extend(users[term.position])
      }
    }
  }

  narrowed
}
