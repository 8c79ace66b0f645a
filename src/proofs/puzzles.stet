// Why what is proved about narrowing a puzzle holds of its statements too.
part of puzzles

// Each position in the equation is for a name that the total mentions.
spec fn Numbering.is_for(self, equation: Equation, total: Statement) -> Bool {
  every term in equation.terms {
    @names.get(term.position) is some(name) and total.mentions(name)
  }
}

spec fn Puzzle.stands_for(self, statements: [Statement]) -> Bool {
  totals = totals_in(statements)
  @spans.size == @numbering.names.size
    and (every span in @spans { span.low >= 0 })
    and (has_shares(statements)
      or @spans == @numbering.names.map(name => allowed_by(statements, name)))
    and @constraints.equations.size == totals.size
    and (every at, total in totals { @numbering.is_for(@constraints.equations[at], total) })
    and (every counts: Choice {
      are_all_true(statements, counts) == @constraints.allow(@numbering.listed(counts), @spans)
    })
    and every counts: Choice {
      if is_solution(@numbering.listed(counts), @spans, @constraints.equations) {
        every statement in statements { statement.is_share() or statement.is_true_of(counts) }
      }
    }
}

spec fn is_nested(inner: Span, outer: Span) -> Bool {
  outer.low <= inner.low and inner.high <= outer.high
}

spec fn are_nested(inner: [Span], outer: [Span]) -> Bool {
  inner.size == outer.size and every position, span in inner { is_nested(span, outer[position]) }
}

spec fn Numbering.loses_nothing(self, spans: [Span], statements: [Statement]) -> Bool {
  every counts: Choice {
    if are_all_true(statements, counts) { is_within(@listed(counts), spans) }
  }
}

spec fn Numbering.keeps_bases_to(
  self,
  sizes: SizeRanges,
  spans: [Span],
  statements: [Statement],
) -> Bool {
  spans.size == @names.size and every position, name in @names {
    if is_base(name, statements) {
      sizes.get(name) is some(range) and is_nested(spans[position], range.span)
    }
  }
}

// Any counts within the spans meet each share in `done`, unless it's unsettled.
spec fn Numbering.settles(
  self,
  done: [Statement],
  spans: [Span],
  statements: [Statement],
  sizes: SizeRanges,
) -> Bool {
  every counts: Choice {
    if is_within(@listed(counts), spans) {
      every statement in done {
        if statement.is_share() {
          statement.is_true_of(counts) or is_unsettled(statement, statements, sizes)
        }
      }
    }
  }
}

spec fn named(names: [Text], counts: [Int], others: Choice) -> Choice {
  name = names.last() else return others
  count = counts.get(names.size - 1) else 0
  named(names[..names.size - 1], counts, others).with_entry(name, count.clamp(0, Int.max_value()))
}

proof fn named_reads_back(names: [Text], counts: List<Int>, others: Choice) {
  require names.all_distinct(name => name), names.size <= counts.size
  require every count in counts { 0 <= count <= Int.max_value() }
  claim every at, name in names { count_of(named(names, counts, others), name) == counts[at] }

  if names.size > 0 { named_reads_back(names[..names.size - 1], counts, others) }
}

spec fn Numbering.choice(self, solution: [Int]) -> Choice {
  named(@names, solution, SpecMap<Text, Count>())
}

proof fn Numbering.choice_reads_back(self, solution: List<Int>) {
  require solution.size == @names.size, every count in solution { 0 <= count <= Int.max_value() }
  claim @listed(@choice(solution)) == solution

  named_reads_back(@names, solution, SpecMap<Text, Count>())
}

proof fn Puzzle.solution_is_choice(self, statements: [Statement], position: Size, count: Int) {
  require @stands_for(statements), position < @spans.size
  require @constraints.reach(position, count, @spans)
  claim can_be(@numbering.names[position], count, statements)

  prove every solution: List<Int> {
    if @constraints.allow(solution, @spans) and solution[position] == count {
      can_be(@numbering.names[position], count, statements)
    }
  } by {
    @numbering.choice_reads_back(solution)
  }
}

proof fn Puzzle.range_is_right(self, statements: [Statement], position: Size, range: SizeRange) {
  require @stands_for(statements), position < @spans.size
  require end_search.is_range_by_position(position, range, @spans, @constraints)
  claim is_range_by_name(@numbering.names[position], range, statements)

  // Each end has its own solution.
  if range.is_exact {
    @solution_is_choice(statements, position, range.span.low)
    @solution_is_choice(statements, position, range.span.high)
  }
}

proof fn Puzzle.solution_fits_settled(
  self,
  statements: [Statement],
  sizes: SizeRanges,
  sized: [Span],
  position: Size,
  count: Int,
) {
  require @stands_for(statements), position < @spans.size
  require are_nested(sized, @spans), @numbering.settles(statements, sized, statements, sizes)
  require works(position, count, sized, @constraints.equations)
  claim fits_settled(@numbering.names[position], count, statements, sizes)

  prove every solution: List<Int> {
    if is_solution(solution, sized, @constraints.equations) and solution[position] == count {
      fits_settled(@numbering.names[position], count, statements, sizes)
    }
  } by {
    @numbering.choice_reads_back(solution)
  }
}

proof fn Puzzle.has_tree(self, statements: [Statement]) {
  require @stands_for(statements), form_no_ring(totals_in(statements))

  spec has_order = any order: List<Equation> {
    is_order_of(order, @constraints.equations) and is_tree(order)
  }

  claim has_order

  totals = totals_in(statements)
  prove every order: List<Size> {
    if is_ringless_order(order, totals) { has_order }
  } by {
    ordered = order.map(at => @constraints.equations[at])
    prove every at, equation in @constraints.equations { ordered.has(equation) } by {
      prove order.has(at)
    }

    prove is_order_of(ordered, @constraints.equations)
    prove every at, equation in ordered {
      every term in equation.terms {
        if is_in_any(term.position, ordered[..at]) {
          is_shared(@numbering.names[term.position], order, at, totals)
        }
      }
    }

    prove is_tree(ordered)
  }
}

// A check on `form_no_ring` itself: it's true of a grand total followed by its subtotals, and so of
// totals that have nothing in common.
pub proof fn subtotals_form_no_ring(totals: List<Statement>) {
  require totals.size <= 1 << 48
  require every at in 1..totals.size {
    every earlier in 1..at {
      every name: Text {
        not (totals[at].mentions(name) and totals[earlier].mentions(name))
      }
    }
  }

  require every at in 1..totals.size {
    any subtotal: Text {
      every name: Text {
        if totals[at].mentions(name) and totals[0].mentions(name) { name == subtotal }
      }
    }
  }

  claim form_no_ring(totals)

  order = range_list(0, totals.size)
  prove every index in 0..totals.size { order[index] == index and order.has(index) }
  prove is_ringless_order(order, totals)
}
