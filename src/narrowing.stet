// Narrows each count's span by what the other parts of its totals leave room for. It never loses a
// count that works. Where totals form a ring, a narrowed span may still hold some that don't.
part proofs/narrowing

import ./equations { Equation, Term, has_no_solution, is_solution, is_within }
import ./spans { Span }

// Each term has a count of its own, out of `size` counts.
pub spec fn is_well_formed(equation: Equation, size: Int) -> Bool {
  equation.terms.all_distinct(term => term.position)
    and every term in equation.terms { term.position < size }
}

pub spec fn is_in(position: Int, equation: Equation) -> Bool {
  any term in equation.terms { term.position == position }
}

pub spec fn is_in_any(position: Int, equations: [Equation]) -> Bool {
  any equation in equations { is_in(position, equation) }
}

// Each equation shares at most one count with those before it.
pub spec fn is_tree(order: [Equation]) -> Bool {
  every at, equation in order {
    every one in equation.terms {
      every other in equation.terms {
        if is_in_any(one.position, order[..at]) and is_in_any(other.position, order[..at]) {
          one.position == other.position
        }
      }
    }
  }
}

pub spec fn is_order_of(order: [Equation], equations: [Equation]) -> Bool {
  order.size == equations.size
    and (every equation in order { equations.has(equation) })
    and every equation in equations { order.has(equation) }
}

// Some solution has `count` at `position`.
pub spec fn works(position: Int, count: Int, spans: [Span], equations: [Equation]) -> Bool {
  any counts: List<Int> {
    is_solution(counts, spans, equations) and counts.get(position) == count
  }
}

fn least(term: Term, spans: [Span]) -> i128 {
  claim result == lowest(term, spans)

  i128(term.sign) * spans[term.position].end(-term.sign)
}

fn most(term: Term, spans: [Span]) -> i128 {
  claim result == highest(term, spans)

  i128(term.sign) * spans[term.position].end(term.sign)
}

// How far the target is below the least, or above the most, that the terms can come to.
pub fn distance_to_target(equation: Equation, spans: [Span]) -> i128 {
  claim every counts: List<Int> {
    if is_within(counts, spans) and equation.is_met_by(counts) { result == 0 }
  }

  excess = equation.terms.sum(term => least(term, spans)) - equation.target
  shortfall = equation.target - equation.terms.sum(term => most(term, spans))
  max(max(excess, shortfall), 0)
}

// For each term, the counts that the other terms could make up to the target, which has to be in
// reach.
pub fn room_for_terms(equation: Equation, spans: [Span]) -> List<Span> {
  claim result.size == equation.terms.size
  claim every counts: List<Int> {
    if is_within(counts, spans) and equation.is_met_by(counts) {
      every at, term in equation.terms { result[at].has(counts[term.position]) }
    }
  }

  claim every at, term in equation.terms {
    every count: Int {
      if result[at].has(count) { is_in_reach(equation, spans, term, count) }
    }
  }

  can_rise = equation.target - equation.terms.sum(term => least(term, spans))
  can_fall = equation.terms.sum(term => most(term, spans)) - equation.target
  prove can_fall == equation.terms.sum(term => highest(term, spans)) - equation.target
  equation.terms.map(term => {
    Span { low, high } = spans[term.position]
    (up, down) = if term.sign > 0 { (can_rise, can_fall) } else { (can_fall, can_rise) }
    Span { low: Int(max(high - down, low)), high: Int(min(low + up, high)) }
  })
}

// For each count, the equations that it's in.
fn users_of(equations: [Equation], size: Size) -> List<List<Size>> {
  claim result.size == size and are_users(result, equations)

  var users = List.filled(size, List<Size>())
  for at, equation in equations {
    for term in equation.terms { users[term.position].push(at) }
  }

  users
}

// Narrows the spans of one equation's terms. The users of each span that changes become due.
fn narrow_by(equation: Equation, edit spans: List<Span>, users: [List<Size>], edit due: Set<Size>) {
  proved require is_well_formed(equation, spans.size) and users.size == spans.size
  proved require every span in spans { not span.is_empty() }
  claim is_inside(spans, old spans) and is_supported(equation, spans, old spans)
  claim every counts: List<Int> {
    if is_within(counts, old spans) and equation.is_met_by(counts) { is_within(counts, spans) }
  }

  claim every at: Size {
    if (old due).has(at) { due.has(at) }
  }

  claim every position, span in spans {
    span == (old spans)[position] or every user in users[position] { due.has(user) }
  }

  rooms = room_for_terms(equation, spans)
  for index, term in equation.terms {
    invariant every at in 0..index { spans[equation.terms[at].position] == rooms[at] }
    invariant every position, span in spans {
      span == (old spans)[position]
        or any at in 0..index { equation.terms[at].position == position }
    }

    if rooms[index] == spans[term.position] { continue }
    spans[term.position] = rooms[index]
    due.extend(users[term.position])
  }

  prove every at, term in equation.terms {
    every count: Int {
      if rooms[at].has(count) { can_meet(equation, old spans, term.position, count) }
    }
  } by {
    reach_is_enough(equation, old spans, at)
  }
}

// One round, through the equations that are due. Any other has nothing left to narrow.
fn narrow_once(
  equations: [Equation],
  edit spans: List<Span>,
  users: [List<Size>],
  edit due: Set<Size>,
) {
  proved require every equation in equations { is_well_formed(equation, spans.size) }
  proved require users.size == spans.size and are_users(users, equations)
  proved require not has_no_solution(spans, equations)
  proved require every at, equation in equations {
    due.has(at) or is_supported(equation, spans, spans)
  }

  claim is_round(old spans, spans, equations)
  claim every at, equation in equations { due.has(at) or is_supported(equation, spans, spans) }

  pending = replace(edit due, Set())
  for at in pending {
    invariant is_inside(spans, old spans)
    invariant every counts: List<Int> {
      if is_solution(counts, old spans, equations) { is_within(counts, spans) }
    }

    invariant every each, equation in equations {
      _rest.has(each) or is_supported(equation, spans, old spans)
    }

    invariant every each, equation in equations {
      _rest.has(each) or due.has(each) or is_supported(equation, spans, spans)
    }

    spec before = spans
    narrow_by(equations[at], edit spans, users, edit due)

    prove is_supported(equations[at], spans, old spans) by {
      support_is_kept(equations[at], spans, before, spans, old spans)
    }

    prove every each, equation in equations {
      if not due.has(each) and (each == at or is_supported(equation, before, before)) {
        is_supported(equation, spans, spans)
      }
    } by {
      prove every term in equation.terms { spans[term.position] == before[term.position] }
      support_is_kept(equation, spans, before, spans, spans)
    }
  }
}

pub fn narrow(spans: [Span], equations: [Equation]) -> List<Span> {
  proved require every equation in equations { is_well_formed(equation, spans.size) }
  proved require not has_no_solution(spans, equations)
  claim is_inside(result, spans)
  claim every counts: List<Int> {
    if is_solution(counts, spans, equations) { is_within(counts, result) }
  }

  claim every order: List<Equation> {
    if is_order_of(order, equations) and is_tree(order) { all_work(result, spans, equations) }
  }

  users = users_of(equations, spans.size)
  var narrowed = copy spans, due: Set<Size> = Set.of(List.filled_by(equations.size, at => at))
  spec var rounds: List<List<Span>> = [narrowed]

  // That's enough rounds to carry a limit through every total. More could only creep around a
  // circle of them.
  for round in 0..equations.size {
    invariant rounds.size == round + 1 and rounds[0] == spans and rounds[round] == narrowed

    // What each round left is supported by what the one before it left.
    invariant are_rounds(rounds, equations)

    narrow_once(equations, edit narrowed, users, edit due)
    spec rounds += [narrowed]
  }

  prove every order: List<Equation> {
    if is_order_of(order, equations) and is_tree(order) { all_work(narrowed, spans, equations) }
  } by {
    tree_is_tight(order, rounds, equations)
  }

  narrowed
}

// Every count in the narrowed spans is in some solution.
pub spec fn all_work(narrowed: [Span], spans: [Span], equations: [Equation]) -> Bool {
  every position, span in narrowed {
    every count: Int {
      if span.has(count) { works(position, count, spans, equations) }
    }
  }
}
