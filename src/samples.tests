// Equations for the tests of several modules.
import ./equations { Equation, Term }
import ./spans { Span }

pub fn span(low: Int, high: Int) -> Span { Span { low, high } }

pub fn sum_of(positions: [Size], target: Int) -> Equation {
  Equation { terms: positions.map(position => Term { position, sign: 1 }), target }
}

// Each pair of three counts adds up to `target`, so all three are half of it.
pub fn triangle(target: Int) -> List<Equation> {
  [sum_of([0, 1], target), sum_of([1, 2], target), sum_of([0, 2], target)]
}
