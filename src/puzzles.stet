// Turns statements about named counts into spans, equations and inequalities, and solves those.
part proofs/puzzles

import ./bases
import ./end_search
import ./constraints { Constraints }
import ./effort { Effort }
import ./equations { Equation, Term, is_solution, is_within }
import ./inequalities { Inequality }
import ./narrowing { all_work, is_in_any, is_order_of, is_tree, is_well_formed, works }
import ./shares { Share }
import ./spans { Count, SizeRange, Span, any_count }
import ./statements {
  Choice, Counts, Statement, Whole, allowed_by, are_all_true, are_impossible, are_possible,
  count_of, has_shares,
}

// Gives each name a position, in order of first mention.
pub type Numbering { pub readonly names: List<Text> = [], positions: Map<Text, Size> = Map() }
  claim every name, position in @positions { position < @names.size and @names[position] == name }
  claim every position, name in @names { @positions.get(name) == position }

fn Numbering.of(statements: [Statement]) -> Numbering {
  var numbering = Numbering {}
  for statement in statements {
    for name in statement.names() { numbering.add(name) }
  }

  numbering
}

fn Numbering.add(edit self, name: Str) {
  if @positions.has(name) { return }
  @positions[name] = @names.size
  @names.push(name)
}

fn Numbering.position(self, name: Str) -> Size {
  claim result < @names.size and @names[result] == name

  @positions.get(name) else panic("every name was numbered")
}

pub spec fn Numbering.listed(self, counts: Choice) -> [Int] {
  @names.map(name => count_of(counts, name))
}

fn Numbering.equation(self, parts: [Text], whole: Whole) -> Equation {
  proved require parts.all_distinct(part => part)
    and not (whole is :named(name) and parts.has(name))
  claim is_well_formed(result, @names.size)
  claim every at, term in result.terms {
    (term.sign < 0) == (whole is :named(_) and at == result.terms.size - 1)
  }

  claim every term in result.terms {
    parts.has(@names[term.position]) or (whole is :named(name) and name == @names[term.position])
  }

  claim every counts: Choice {
    result.is_met_by(@listed(counts))
      == (parts.sum(part => count_of(counts, part)) == whole.value(counts))
  }

  var terms = List<Term>()
  for at, part in parts {
    invariant terms.size == at
      and every index, term in terms { @names.get(term.position) == parts[index] }
    invariant every counts: Choice {
      terms.sum(term => term.value(@listed(counts)))
        == parts[..at].sum(each => count_of(counts, each))
    }

    terms.push(Term { position: @position(part), sign: 1 })
  }

  match whole {
    :number(number) => Equation { terms, target: number }
    :named(name) => {
      terms.push(Term { position: @position(name), sign: -1 })
      Equation { terms, target: 0 }
    }
  }
}

fn Numbering.inequalities(self, share: Share) -> List<Inequality> {
  claim every counts: Choice {
    share.is_true_of(count_of(counts, share.name), count_of(counts, share.base))
      == (count_of(counts, share.base) >= 1
        and every inequality in result { inequality.is_met_by(@listed(counts)) })
  }

  share.inequalities(@position(share.name), @position(share.base))
}

// Each span holds the counts that fit all of the claims about one name, apart from its shares. A
// base's span doesn't hold 0.
pub data Puzzle {
  numbering: Numbering,
  spans: List<Span>,
  constraints: Constraints,
  bases: List<Size>,
}

pub fn Puzzle.of(statements: [Statement]) -> Puzzle {
  claim result.stands_for(statements)
  claim every equation in result.constraints.equations {
    is_well_formed(equation, result.spans.size)
  }

  numbering = Numbering.of(statements)
  var spans = List.filled(numbering.names.size, any_count), equations = List<Equation>()
  var inequalities = List<Inequality>(), base_positions = Set<Size>()
  for at, statement in statements {
    invariant every position, name in numbering.names {
      spans[position].low >= 0
        and (has_shares(statements) or spans[position] == allowed_by(statements[..at], name))
    }

    invariant equations.size == totals_in(statements[..at]).size
    invariant every index, total in totals_in(statements[..at]) {
      numbering.is_for(equations[index], total)
    }

    invariant every counts: Choice {
      are_all_true(statements[..at], counts)
        == (is_solution(numbering.listed(counts), spans, equations)
          and every inequality in inequalities { inequality.is_met_by(numbering.listed(counts)) })
    }

    invariant every counts: Choice {
      if is_solution(numbering.listed(counts), spans, equations) {
        every each in statements[..at] { each.is_share() or each.is_true_of(counts) }
      }
    }

    match statement.says {
      :about(about) => {
        position = numbering.position(about.name)
        spans[position] = spans[position].intersection(about.counts)
      }
      :share(share) => {
        base = numbering.position(share.base)
        spans[base].low = max(spans[base].low, 1)
        inequalities.append(numbering.inequalities(share))
        _ = base_positions.add(base)
      }
      :total(parts, whole) => equations.push(numbering.equation(parts, whole))
    }
  }

  Puzzle {
    numbering,
    spans,
    constraints: Constraints { equations, inequalities },
    bases: base_positions.keys(),
  }
}

pub fn Puzzle.span_of(self, name: Str) -> Span { @spans[@numbering.position(name)] }

// Returns a count for each name that the statements mention.
pub fn solve(statements: [Statement], edit effort: Effort) -> Counts? {
  claim if succeeds and result is none { are_impossible(statements) }

  puzzle = Puzzle.of(statements)
  found = try bases.solve_constraints(puzzle.spans, puzzle.constraints, puzzle.bases, edit effort)
  var counts = Map<Text, Count>()
  for position, name in puzzle.numbering.names { counts[name] = found[position] }
  counts
}

// Some counts that meet all of the statements give `name` this one.
pub spec fn can_be(name: Text, count: Int, statements: [Statement]) -> Bool {
  any counts: Choice {
    are_all_true(statements, counts) and count_of(counts, name) == count
  }
}

pub spec fn totals_in(statements: [Statement]) -> [Statement] {
  statements.filter(statement => statement.is_total())
}

// The total that comes at `at` in the order mentions `name`, and so does an earlier one.
spec fn is_shared(name: Text, order: [Size], at: Int, totals: [Statement]) -> Bool {
  require 0 <= at < order.size, every index in order { index < totals.size }

  totals[order[at]].mentions(name)
    and any earlier in 0..at { totals[order[earlier]].mentions(name) }
}

spec fn is_ringless_order(order: [Size], totals: [Statement]) -> Bool {
  order.size == totals.size
    and (every index in order { index < totals.size })
    and (every index in 0..totals.size { order.has(index) })
    and every at in 0..order.size {
      every one: Text {
        every other: Text {
          if is_shared(one, order, at, totals) and is_shared(other, order, at, totals) {
            one == other
          }
        }
      }
    }
}

// In some order, each total shares at most one count with all of those before it.
pub spec fn form_no_ring(totals: [Statement]) -> Bool {
  any order: List<Size> { is_ringless_order(order, totals) }
}

// The range of each base, by name.
pub type SizeRanges = Map<Text, SizeRange>

// Nothing outside the range works for `name`. If it's exact, both of its ends do.
// `end_search.is_range_by_position` says the same of a numbered count.
pub spec fn is_range_by_name(name: Text, range: SizeRange, statements: [Statement]) -> Bool {
  (if range.is_exact {
    can_be(name, range.span.low, statements) and can_be(name, range.span.high, statements)
  })
    and every counts: Choice {
      if are_all_true(statements, counts) { range.span.has(count_of(counts, name)) }
    }
}

pub spec fn is_base(name: Text, statements: [Statement]) -> Bool {
  any statement in statements { statement.says is :share(share) and share.base == name }
}

// `counts` have to meet the statements.
pub fn ranges_of_bases(statements: [Statement], counts: Counts, edit effort: Effort) -> SizeRanges {
  claim every name, range in result {
    is_base(name, statements) and is_range_by_name(name, range, statements)
  }

  puzzle = Puzzle.of(statements)
  var sizes: SizeRanges = Map()
  if puzzle.bases.is_empty() { return sizes }
  solution = puzzle.numbering.names.map(name => Int(counts[name]))
  found =
    end_search.find_ranges(solution, puzzle.spans, puzzle.constraints, puzzle.bases, edit effort)
  for statement in statements {
    :share(share) = statement.says else continue
    base = puzzle.numbering.position(share.base)
    range = found[base]
    proof puzzle.range_is_right(statements, base, range)
    sizes[share.base] = range
  }

  sizes
}

// The statement is a share whose base has several working sizes, or a range that isn't exact.
pub spec fn is_unsettled(statement: Statement, statements: [Statement], sizes: SizeRanges) -> Bool {
  statement.says is :share(share)
    and ((sizes.get(share.base) is some(range) and not range.is_exact) or any ends: Span {
      ends.low != ends.high
        and can_be(share.base, ends.low, statements)
        and can_be(share.base, ends.high, statements)
    })
}

// Some counts give `name` this one, and meet every statement that isn't unsettled.
pub spec fn fits_settled(
  name: Text,
  count: Int,
  statements: [Statement],
  sizes: SizeRanges,
) -> Bool {
  any counts: Choice {
    count_of(counts, name) == count and every statement in statements {
      statement.is_true_of(counts) or is_unsettled(statement, statements, sizes)
    }
  }
}

// Keeps a share's base to `sizes`, and its count to what those allow.
fn Numbering.confine(self, edit spans: List<Span>, share: Share, sizes: Span) {
  proved require spans.size == @names.size
  claim are_nested(spans, old spans)
  claim every position, name in @names {
    if name == share.base { is_nested(spans[position], sizes) }
  }

  claim every counts: Choice {
    if is_within(@listed(counts), old spans)
        and sizes.low <= count_of(counts, share.base) <= sizes.high
        and share.is_true_of(count_of(counts, share.name), count_of(counts, share.base)) {
      is_within(@listed(counts), spans)
    }
  }

  claim every counts: Choice {
    if sizes.low == sizes.high and is_within(@listed(counts), spans) {
      share.is_true_of(count_of(counts, share.name), count_of(counts, share.base))
    }
  }

  (count, base) = (@position(share.name), @position(share.base))
  spans[base] = spans[base].intersection(sizes)
  spans[count] = spans[count].intersection(share.counts_within(sizes))
}

// The spans that the shares leave, given their bases' sizes.
fn Puzzle.spans_at(self, statements: [Statement], sizes: SizeRanges) -> List<Span> {
  proved require @stands_for(statements)
  proved require every name, range in sizes { is_range_by_name(name, range, statements) }
  claim are_nested(result, @spans)
  claim @numbering.loses_nothing(result, statements)
  claim @numbering.keeps_bases_to(sizes, result, statements)
  claim @numbering.settles(statements, result, statements, sizes)

  var spans = copy @spans
  for at, statement in statements {
    invariant @numbering.settles(statements[..at], spans, statements, sizes)

    if statement.says is :share(share) {
      @numbering.confine(edit spans, share, sizes[share.base].span)
    }
  }

  spans
}

// The spans that the bases' sizes and the statements' totals leave.
pub fn Puzzle.narrowed(statements: [Statement], sizes: SizeRanges) -> Puzzle {
  proved require are_possible(statements)
  proved require every name, range in sizes { is_range_by_name(name, range, statements) }
  claim every counts: Choice {
    if are_all_true(statements, counts) { is_within(result.numbering.listed(counts), result.spans) }
  }

  claim every position, name in result.numbering.names {
    if is_base(name, statements) {
      sizes.get(name) is some(range)
        and is_range_by_name(name, SizeRange { ..range, span: result.spans[position] }, statements)
    }
  }

  // `size_ranges.unlinked_count_works` goes on from here to `can_be`.
  claim if form_no_ring(totals_in(statements)) {
    every position, span in result.spans {
      every count: Int {
        if span.has(count) {
          fits_settled(result.numbering.names[position], count, statements, sizes)
        }
      }
    }
  }

  puzzle = Puzzle.of(statements)
  sized = puzzle.spans_at(statements, sizes)
  equations = puzzle.constraints.equations
  prove every counts: Choice {
    if are_all_true(statements, counts) {
      is_solution(puzzle.numbering.listed(counts), sized, equations)
    }
  }

  spans = narrowing.narrow(sized, equations)
  prove puzzle.numbering.loses_nothing(spans, statements)
  prove every position, name in puzzle.numbering.names {
    if is_base(name, statements) {
      sizes.get(name) is some(range)
        and is_range_by_name(name, SizeRange { ..range, span: spans[position] }, statements)
    }
  }

  prove if form_no_ring(totals_in(statements)) { all_work(spans, sized, equations) } by {
    puzzle.has_tree(statements)
  }

  prove every position in 0..spans.size {
    every count: Int {
      if works(position, count, sized, equations) {
        fits_settled(puzzle.numbering.names[position], count, statements, sizes)
      }
    }
  } by {
    puzzle.solution_fits_settled(statements, sizes, sized, position, count)
  }

  Puzzle { ..puzzle, spans }
}
