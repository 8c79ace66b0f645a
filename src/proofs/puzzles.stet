// Why what is proved about narrowing a puzzle holds of its statements too.
part of puzzles

// Each position in the equation is for a name that the total mentions.
spec fn Numbering.is_for(self, equation: Equation, total: Statement) -> Bool {
  every term in equation.terms {
    @names.get(term.position) is some(name) and total.mentions(name)
  }
}

spec fn Puzzle.stands_for(self, statements: [Statement]) -> Bool {
  totals = totals_in(statements)
  @spans == @numbering.names.map(name => allowed_by(statements, name))
    and @constraints.equations.size == totals.size
    and (every at, total in totals { @numbering.is_for(@constraints.equations[at], total) })
    and every counts: Choice {
      are_all_true(statements, counts)
        == is_solution(@numbering.listed(counts), @spans, @constraints.equations)
    }
}

spec fn named(names: [Text], counts: [Int], others: Choice) -> Choice {
  name = names.last() else return others
  count = counts.get(names.size - 1) else 0
  named(names[..names.size - 1], counts, others).with_entry(name, count.clamp(0, Int.max_value()))
}

proof fn named_reads_back(names: [Text], counts: List<Int>, others: Choice) {
  require names.all_distinct(name => name), names.size <= counts.size
  require every count in counts { 0 <= count <= Int.max_value() }
  claim every at, name in names { count_of(named(names, counts, others), name) == counts[at] }

  if names.size > 0 { named_reads_back(names[..names.size - 1], counts, others) }
}

proof fn Puzzle.solution_is_choice(self, statements: [Statement], position: Size, count: Int) {
  require @stands_for(statements), position < @spans.size
  require works(position, count, @spans, @constraints.equations)
  claim can_be(@numbering.names[position], count, statements)

  prove every solution: List<Int> {
    if is_solution(solution, @spans, @constraints.equations) and solution[position] == count {
      can_be(@numbering.names[position], count, statements)
    }
  } by {
    nothing = SpecMap<Text, Count>()
    named_reads_back(@numbering.names, solution, nothing)
    counts = named(@numbering.names, solution, nothing)
    prove @numbering.listed(counts) == solution
  }
}

proof fn Puzzle.has_tree(self, statements: [Statement]) {
  require @stands_for(statements), form_no_ring(totals_in(statements))

  spec has_order = any order: List<Equation> {
    is_order_of(order, @constraints.equations) and is_tree(order)
  }

  claim has_order

  totals = totals_in(statements)
  prove every order: List<Size> {
    if is_ringless_order(order, totals) { has_order }
  } by {
    ordered = order.map(at => @constraints.equations[at])
    prove every at, equation in @constraints.equations { ordered.has(equation) } by {
      prove order.has(at)
    }

    prove is_order_of(ordered, @constraints.equations)
    prove every at, equation in ordered {
      every term in equation.terms {
        if is_in_any(term.position, ordered[..at]) {
          is_shared(@numbering.names[term.position], order, at, totals)
        }
      }
    }

    prove is_tree(ordered)
  }
}

// A check on `form_no_ring` itself: it's true of a grand total followed by its subtotals, and so of
// totals that have nothing in common.
pub proof fn subtotals_form_no_ring(totals: List<Statement>) {
  require totals.size <= 1 << 48
  require every at in 1..totals.size {
    every earlier in 1..at {
      every name: Text {
        not (totals[at].mentions(name) and totals[earlier].mentions(name))
      }
    }
  }

  require every at in 1..totals.size {
    any subtotal: Text {
      every name: Text {
        if totals[at].mentions(name) and totals[0].mentions(name) { name == subtotal }
      }
    }
  }

  claim form_no_ring(totals)

  order = range_list(0, totals.size)
  prove every index in 0..totals.size { order[index] == index and order.has(index) }
  prove is_ringless_order(order, totals)
}
