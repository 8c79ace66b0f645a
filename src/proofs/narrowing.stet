// Why narrowing leaves only counts that work, where the equations form a tree.
//
// A count that is left after a round can meet any one equation, with counts that were left after
// the round before. So it can be carried through a tree, at the cost of a round for each equation.
part of narrowing

spec fn span_at(spans: [Span], position: Int) -> Span {
  spans.get(position) else Span { low: 0, high: 0 }
}

spec fn lowest(term: Term, spans: [Span]) -> Int {
  if term.sign > 0 {
    span_at(spans, term.position).low
  } else {
    -span_at(spans, term.position).high
  }
}

spec fn highest(term: Term, spans: [Span]) -> Int {
  if term.sign > 0 {
    span_at(spans, term.position).high
  } else {
    -span_at(spans, term.position).low
  }
}

// With this count for one term, the target is between the least and the most that all come to.
spec fn is_in_reach(equation: Equation, spans: [Span], term: Term, count: Int) -> Bool {
  left = equation.target - (if term.sign > 0 { count } else { -count })
  span_at(spans, term.position).low <= count <= span_at(spans, term.position).high
    and equation.terms.sum(each => lowest(each, spans)) - lowest(term, spans) <= left
    and left <= equation.terms.sum(each => highest(each, spans)) - highest(term, spans)
}

spec fn are_users(users: [List<Size>], equations: [Equation]) -> Bool {
  every at, equation in equations {
    every term in equation.terms { term.position < users.size and users[term.position].has(at) }
  }
}

pub spec fn is_inside(inner: [Span], outer: [Span]) -> Bool {
  inner.size == outer.size and every position, span in inner {
    every count: Int {
      if span.has(count) { outer[position].has(count) }
    }
  }
}

spec fn are_terms_within(terms: [Term], counts: [Int], spans: [Span]) -> Bool {
  counts.size == spans.size and every term in terms {
    term.position < spans.size
      and spans[term.position].low <= counts[term.position] <= spans[term.position].high
  }
}

// Some counts meet this one equation, and have `count` at `position`.
spec fn can_meet(equation: Equation, spans: [Span], position: Int, count: Int) -> Bool {
  any counts: List<Int> {
    are_terms_within(equation.terms, counts, spans)
      and equation.is_met_by(counts)
      and counts.get(position) == count
  }
}

// Whichever count a term takes from `inner`, the others can meet the equation from `outer`.
spec fn is_supported(equation: Equation, inner: [Span], outer: [Span]) -> Bool {
  opaque
  every term in equation.terms {
    every count: Int {
      if span_at(inner, term.position).has(count) {
        can_meet(equation, outer, term.position, count)
      }
    }
  }
}

// Support is kept if the terms' inner spans shrink, or their outer ones grow.
proof fn support_is_kept(
  equation: Equation,
  inner: [Span],
  outer: [Span],
  smaller: [Span],
  larger: [Span],
) {
  require is_inside(smaller, inner), outer.size == larger.size, inner.size == outer.size
  require is_well_formed(equation, outer.size)
  require every term in equation.terms {
    every count: Int {
      if outer[term.position].has(count) { larger[term.position].has(count) }
    }
  }

  claim if is_supported(equation, inner, outer) { is_supported(equation, smaller, larger) }
}

spec fn is_round(before: [Span], after: [Span], equations: [Equation]) -> Bool {
  is_inside(after, before)
    and (every equation in equations { is_supported(equation, after, before) })
    and every counts: List<Int> {
      if is_solution(counts, before, equations) { is_within(counts, after) }
    }
}

spec fn are_rounds(rounds: [List<Span>], equations: [Equation]) -> Bool {
  every at in 1..rounds.size { is_round(rounds[at - 1], rounds[at], equations) }
}

// Counts that make the terms add up to `target`, each as low as the earlier ones allow.
spec fn spread(target: Int, terms: [Term], spans: [Span]) -> [Int] {
  claim result.size == spans.size
  claim every count in result { Int.min_value() <= count <= Int.max_value() }

  last = terms.last() else return spans.map(span => span.low)
  others = terms[..terms.size - 1]
  wanted = target - others.sum(term => highest(term, spans))
  share = max(lowest(last, spans), min(wanted, highest(last, spans)))
  counts = spread(target - share, others, spans)
  if last.position >= spans.size { return counts }
  counts.with_item_at(last.position, if last.sign > 0 { share } else { -share })
}

proof fn spread_reaches(target: Int, terms: [Term], spans: [Span]) {
  require terms.all_distinct(term => term.position)
  require every term in terms {
    term.position < spans.size and lowest(term, spans) <= highest(term, spans)
  }

  require terms.sum(term => lowest(term, spans))
    <= target
    <= terms.sum(term => highest(term, spans))

  spec counts = spread(target, terms, spans)
  claim are_terms_within(terms, counts, spans)
  claim terms.sum(term => term.value(counts)) == target

  if terms.last() is some(last) {
    others = terms[..terms.size - 1]
    left = target - last.value(counts)
    spread_reaches(left, others, spans)
    before = spread(left, others, spans)
    prove every term in others { counts[term.position] == before[term.position] }
    prove others.sum(term => term.value(counts)) == others.sum(term => term.value(before))
  }
}

proof fn reach_is_enough(equation: Equation, spans: [Span], at: Int) {
  require is_well_formed(equation, spans.size), 0 <= at < equation.terms.size
  require every span in spans { not span.is_empty() }

  spec term = equation.terms[at]
  claim every count: Int {
    if is_in_reach(equation, spans, term, count) { can_meet(equation, spans, term.position, count) }
  } by {
    others = equation.terms.without(at)
    left = equation.target - (if term.sign > 0 { count } else { -count })
    spread_reaches(left, others, spans)
    before = spread(left, others, spans)
    counts = before.with_item_at(term.position, count)
    prove every each in others { counts[each.position] == before[each.position] }
    prove others.sum(each => each.value(counts)) == others.sum(each => each.value(before))
    prove equation.is_met_by(counts)
  }
}

proof fn rounds_nest(rounds: [List<Span>], equations: [Equation], early: Int, late: Int) {
  require are_rounds(rounds, equations), 0 <= early <= late < rounds.size
  decreases late
  claim is_inside(rounds[late], rounds[early])
  claim every counts: List<Int> {
    if is_solution(counts, rounds[early], equations) { is_within(counts, rounds[late]) }
  }

  if early < late { rounds_nest(rounds, equations, early, late - 1) }
}

proof fn same_terms_meet(equation: Equation, counts: [Int], changed: [Int]) {
  require every term in equation.terms { counts.get(term.position) == changed.get(term.position) }
  claim equation.is_met_by(counts) == equation.is_met_by(changed)
}

// Counts for the last equation can be laid over counts for the others, if they agree where they
// meet.
proof fn lay_over(
  order: [Equation],
  spans: [Span],
  own: List<Int>,
  others: List<Int>,
  position: Size,
) {
  require order.size > 0, position < spans.size

  spec last = order[order.size - 1]
  spec earlier = order[..order.size - 1]

  require are_terms_within(last.terms, own, spans),
    last.is_met_by(own),
    is_solution(others, spans, earlier)
  require every term in last.terms {
    if is_in_any(term.position, earlier) { own[term.position] == others[term.position] }
  }

  claim works(
    position,
    if is_in(position, last) { own[position] } else { others[position] },
    spans,
    order,
  )

  counts = range_list(0, spans.size).map(at => if is_in(at, last) { own[at] } else { others[at] })

  same_terms_meet(last, own, counts)
  prove every equation in earlier { equation.is_met_by(counts) } by {
    same_terms_meet(equation, others, counts)
  }
}

// A count that is left `order.size` rounds after `start` works with counts from that round.
proof fn carry_through(
  order: [Equation],
  rounds: [List<Span>],
  equations: [Equation],
  solution: List<Int>,
  start: Int,
  position: Size,
  count: Int,
) {
  require are_rounds(rounds, equations), 0 <= start, start + order.size < rounds.size
  require is_solution(solution, rounds[0], equations), is_tree(order)
  require every equation in order {
    equations.has(equation) and is_well_formed(equation, solution.size)
  }

  require position < solution.size,
    span_at(rounds[start + order.size], position).low
      <= count
      <= span_at(rounds[start + order.size], position).high
  decreases order.size
  claim works(position, count, rounds[start], order)

  spans = rounds[start]
  end = start + order.size
  rounds_nest(rounds, equations, 0, start)
  if order.size == 0 {
    prove is_solution(solution.with_item_at(position, count), spans, order)
  } else {
    last = order[order.size - 1]
    earlier = order[..order.size - 1]
    link = last.terms.first_where(term => is_in_any(term.position, earlier))?.position else position
    prove every term in last.terms {
      if is_in_any(term.position, earlier) { term.position == link }
    }

    if is_in(position, last) {
      // Meet the last equation, and carry the count that it shares through the others.
      prove is_round(rounds[end - 1], rounds[end], equations)
      prove can_meet(last, rounds[end - 1], position, count)
      rounds_nest(rounds, equations, start, end - 1)
      prove every own: List<Int> {
        if are_terms_within(last.terms, own, rounds[end - 1])
            and last.is_met_by(own)
            and own[position] == count {
          works(position, count, spans, order)
        }
      } by {
        carry_through(earlier, rounds, equations, solution, start, link, own[link])
        prove every others: List<Int> {
          if is_solution(others, spans, earlier) and others[link] == own[link] {
            works(position, count, spans, order)
          }
        } by {
          lay_over(order, spans, own, others, position)
        }
      }
    } else {
      // Carry the count through the others, with a round to spare for the last equation.
      carry_through(earlier, rounds, equations, solution, start + 1, position, count)
      prove is_supported(last, rounds[start + 1], spans)
      prove every others: List<Int> {
        if is_solution(others, rounds[start + 1], earlier) and others[position] == count {
          works(position, count, spans, order)
        }
      } by {
        if is_in(link, last) {
          prove can_meet(last, spans, link, others[link])
          prove every own: List<Int> {
            if are_terms_within(last.terms, own, spans)
                and last.is_met_by(own)
                and own[link] == others[link] {
              works(position, count, spans, order)
            }
          } by {
            lay_over(order, spans, own, others, position)
          }
        } else {
          lay_over(order, spans, solution, others, position)
        }
      }
    }
  }
}

proof fn tree_is_tight(order: [Equation], rounds: [List<Span>], equations: [Equation]) {
  require is_order_of(order, equations), is_tree(order), are_rounds(rounds, equations)
  require rounds.size == equations.size + 1, not has_no_solution(rounds[0], equations)
  require every equation in equations { is_well_formed(equation, rounds[0].size) }

  spec narrowed = rounds[equations.size]
  claim all_work(narrowed, rounds[0], equations)

  rounds_nest(rounds, equations, 0, equations.size)
  prove every solution: List<Int> {
    if is_solution(solution, rounds[0], equations) { all_work(narrowed, rounds[0], equations) }
  } by {
    prove every position, span in narrowed {
      every count: Int {
        if span.has(count) { works(position, count, rounds[0], equations) }
      }
    } by {
      carry_through(order, rounds, equations, solution, 0, position, count)
    }
  }
}
