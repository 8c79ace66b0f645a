// Turns statements about named counts into spans and equations, and solves those.
import ./equations { Equation, Term, is_solution, is_within }
import ./narrowing { is_well_formed }
import ./search
import ./spans { Count, Span, any_count }
import ./statements {
  Choice, Counts, Statement, Whole, allowed_by, are_all_true, are_impossible, are_possible,
  count_of,
}

// Gives each name a position, in order of first mention.
pub type Numbering { pub readonly names: List<Text> = [], positions: Map<Text, Size> = Map() }
  claim every name, position in @positions { position < @names.size and @names[position] == name }
  claim every position, name in @names { @positions.get(name) == position }

fn Numbering.of(statements: [Statement]) -> Numbering {
  var numbering = Numbering {}
  for statement in statements {
    for name in statement.names() { numbering.add(name) }
  }

  numbering
}

fn Numbering.add(edit self, name: Str) {
  if @positions.has(name) { return }
  @positions[name] = @names.size
  @names.push(name)
}

fn Numbering.position(self, name: Str) -> Size {
  claim result < @names.size and @names[result] == name

  @positions.get(name) else panic("every name was numbered")
}

pub spec fn Numbering.listed(self, counts: Choice) -> [Int] {
  @names.map(name => count_of(counts, name))
}

fn Numbering.equation(self, parts: [Text], whole: Whole) -> Equation {
  proved require parts.all_distinct(part => part)
    and not (whole is :named(name) and parts.has(name))
  claim is_well_formed(result, @names.size)
  claim every counts: Choice {
    result.is_met_by(@listed(counts))
      == (parts.sum(part => count_of(counts, part)) == whole.value(counts))
  }

  var terms = List<Term>()
  for at, part in parts {
    invariant terms.size == at
      and every index, term in terms { @names.get(term.position) == parts[index] }
    invariant every counts: Choice {
      terms.sum(term => term.value(@listed(counts)))
        == parts[..at].sum(each => count_of(counts, each))
    }

    terms.push(Term { position: @position(part), sign: 1 })
  }

  match whole {
    :number(number) => Equation { terms, target: number }
    :named(name) => {
      terms.push(Term { position: @position(name), sign: -1 })
      Equation { terms, target: 0 }
    }
  }
}

// Each span holds the counts that fit all of the claims about one name.
pub data Puzzle { numbering: Numbering, spans: List<Span>, equations: List<Equation> }

pub fn Puzzle.of(statements: [Statement]) -> Puzzle {
  claim every counts: Choice {
    if are_all_true(statements, counts) {
      is_solution(result.numbering.listed(counts), result.spans, result.equations)
    }
  }

  claim every equation in result.equations { is_well_formed(equation, result.spans.size) }
  claim result.spans == result.numbering.names.map(name => allowed_by(statements, name))

  numbering = Numbering.of(statements)
  var spans = List.filled(numbering.names.size, any_count), equations = List<Equation>()
  for at, statement in statements {
    invariant spans.size == numbering.names.size
    invariant every position, name in numbering.names {
      spans[position] == allowed_by(statements[..at], name)
    }

    match statement.says {
      :about(about) => {
        position = numbering.position(about.name)
        spans[position] = spans[position].intersection(about.counts)
      }
      :total(parts, whole) => equations.push(numbering.equation(parts, whole))
    }
  }

  Puzzle { numbering, spans, equations }
}

pub fn Puzzle.span_of(self, name: Str) -> Span { @spans[@numbering.position(name)] }

// Returns a count for each name that the statements mention.
pub fn solve(statements: [Statement]) -> Counts? {
  claim if result is none { are_impossible(statements) }

  puzzle = Puzzle.of(statements)
  found = try search.find_counts(puzzle.spans, puzzle.equations)
  var counts = Map<Text, Count>()
  for position, name in puzzle.numbering.names { counts[name] = found[position] }
  counts
}

// For statements that are possible, the spans that their totals leave.
pub fn Puzzle.narrowed(statements: [Statement]) -> Puzzle {
  proved require are_possible(statements)
  claim every counts: Choice {
    if are_all_true(statements, counts) { is_within(result.numbering.listed(counts), result.spans) }
  }

  puzzle = Puzzle.of(statements)
  Puzzle { ..puzzle, spans: narrowing.narrow(puzzle.spans, puzzle.equations) }
}
