// Equations for the tests of several modules.
import random
import ./equations { Equation, Sign, Term }
import ./spans { Span }

pub fn span(low: Int, high: Int) -> Span { Span { low, high } }

pub fn sum_of(positions: [Size], target: Int) -> Equation {
  Equation { terms: positions.map(position => Term { position, sign: 1 }), target }
}

// Each pair of three counts adds up to `target`, so all three are half of it.
pub fn triangle(target: Int) -> List<Equation> {
  [sum_of([0, 1], target), sum_of([1, 2], target), sum_of([0, 2], target)]
}

pub data Puzzle { spans: List<Span>, equations: List<Equation> }

// Overlapping totals of `size` counts below `largest`. Some hidden counts meet them all, except
// that one total in four is then put off by one.
pub fn random_puzzle(edit rng: random.Rng, size: Size, largest: Int, total_count: Size) -> Puzzle {
  var hidden = List<Int>(), spans = List<Span>(), equations = List<Equation>()
  for _ in 0..size {
    count = rng.below(largest)
    hidden.push(count)
    spans.push(span(count - rng.below(count + 1), count + rng.below(largest - count)))
  }

  for _ in 0..total_count {
    var terms = List<Term>(), target = if rng.below(4) == 0 { 1 } else { 0 }
    for position in 0..size {
      if rng.below(2) == 0 { continue }
      sign: Sign = if rng.below(5) == 0 { -1 } else { 1 }
      terms.push(Term { position, sign })
      target += sign * hidden[position]
    }

    equations.push(Equation { terms, target })
  }

  Puzzle { spans, equations }
}

// Tries every choice of counts.
pub fn Puzzle.all_solutions(self) -> List<List<Int>> {
  var choices: List<List<Int>> = [[]]
  for each in @spans {
    choices = choices.flat_map(start => List.filled_by(each.high - each.low + 1, step => {
      start + [each.low + step]
    }))
  }

  choices.filter(counts => @equations.all(equation => {
    equation.terms.sum(term => term.sign * counts[term.position]) == equation.target
  }))
}
