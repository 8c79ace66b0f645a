// Searches by cutting the region of fractional solutions where it's thinnest, as in Lenstra's
// algorithm. A precise share of a huge base is a long, slanted sliver, which has billions of sizes
// to try, but only a few layers of whole points.
import big { Integer }
import ./constraints { Constraints }
import ./effort { Effort, steps_for }
import ./inequalities { Inequality, Multiple }
import ./integers { floor_div, is_multiple, nearest_div }
import ./lattice { Basis, Vector, dot, plus_multiple }
import ./simplex { Point, Tableau }
import ./spans { Span }

// Each case that is still open is a list of cuts. The basis is for the counts at `open`.
pub type Slicing { cases: List<List<Inequality>>, open: List<Size>, basis: Basis }

spec fn meets_all(counts: [Int], cuts: [Inequality]) -> Bool {
  every cut in cuts { cut.is_met_by(counts) }
}

pub spec fn Slicing.covers(self, counts: [Int]) -> Bool {
  any cuts in @cases { meets_all(counts, cuts) }
}

pub fn Slicing.new(take open: List<Size>) -> Slicing {
  claim every counts: List<Int> { result.covers(counts) }

  Slicing { cases: [[]], basis: Basis(open.size), open }
}

pub fn Slicing.is_over(self) -> Bool { @cases.is_empty() }

// A point well inside a region, and how many bits each variable's range there takes, in 256ths.
data Region { center: Point, bits: List<Int> }

// Visits the corners where each count is least and greatest, and each inequality is most slack.
fn Slicing.measure(self, edit tableau: Tableau, first_slack: Size, edit effort: Effort) -> Region {
  var center = tableau.point(), corner_count = 1, bits = List.filled(center.numerators.size, 0)
  for variable in 0..bits.size {
    is_count = @open.has(variable)
    if not is_count and variable < first_slack { continue }
    var range = Integer.from_int(0)
    for direction in [1, -1] {
      if direction < 0 and not is_count { continue }
      tableau.push_to_extreme(variable, direction, edit effort)
      corner = tableau.point()
      range = range.add(
        floor_div(corner.numerators[variable].mul_int(256), corner.denominator).mul_int(direction)
      )
      center = center.plus(corner)
      corner_count += 1
      effort.spend(8 * bits.size * steps_for(center.denominator))
    }

    bits[variable] = range.magnitude.bit_length()
  }

  center.denominator = center.denominator.mul_int(corner_count)
  Region { center, bits }
}

// The factors of each of the tableau's variables, scaled so that all have about the same range.
fn Slicing.rulers(self, count_size: Size, constraints: Constraints, bits: [Int]) -> List<Vector> {
  var sums: List<List<Multiple>> = List.filled_by(count_size, position => {
    List.filled(1, Multiple { position, factor: Integer.from_int(1) })
  })

  for equation in constraints.equations {
    sums.push(equation.terms.map(term => Multiple {
      position: term.position,
      factor: Integer.from_int(term.sign),
    }))
  }

  for inequality in constraints.inequalities { sums.push(inequality.terms) }
  most = bits.max() else panic("there's a count")
  List.filled_by(sums.size, at => @open.map(position => {
    term = sums[at].first_where(term => term.position == position) else return Integer.from_int(0)
    term.factor.shl(most - bits[at])
  }))
}

// Whole counts near the region's center, and a cut through that center if it isn't whole.
data Proposal { counts: List<Int>?, cut: Inequality? }

fn Slicing.counts_at(self, point: [Integer], spans: [Span]) -> List<Int>? {
  var counts = spans.map(span => span.middle())
  for at, position in @open { counts[position] = try point[at].to_int() }
  counts
}

fn Slicing.propose(
  edit self,
  edit tableau: Tableau,
  spans: [Span],
  constraints: Constraints,
  edit effort: Effort,
) -> Proposal {
  Region { center, bits } =
    @measure(edit tableau, spans.size + constraints.equations.size, edit effort)
  @basis.reduce(@rulers(spans.size, constraints, bits), edit effort)
  numerators = @open.map(position => copy center.numerators[position])
  var nearest = List.filled(@open.size, Integer.from_int(0)), cut: Inequality? = none

  // The last steps are the longest, so the fewest of them fit in the region.
  for at, gauge in @basis.gauges {
    reading = dot(gauge, numerators)
    nearest = plus_multiple(nearest, nearest_div(reading, center.denominator), @basis.steps[at])
    if is_multiple(reading, center.denominator) { continue }
    terms =
      List.filled_by(@open.size, index => Multiple { position: @open[index], factor: gauge[index] })
    cut = Inequality { terms, limit: floor_div(reading, center.denominator) }
  }

  Proposal { counts: @counts_at(nearest, spans), cut }
}

// Solves one case, rules it out or cuts it in two. If it gives up, the case stays open. The spans
// can't be empty.
pub fn Slicing.step(
  edit self,
  spans: [Span],
  constraints: Constraints,
  edit effort: Effort,
) -> List<Int>? {
  claim every counts: List<Int> {
    if (fails or result is none)
        and constraints.allow(counts, spans)
        and (old self).covers(counts) {
      @covers(counts)
    }
  }

  cuts = copy (try @cases.last())
  case = Constraints { ..constraints, inequalities: constraints.inequalities + cuts }
  var tableau = Tableau.new(spans, case.equations, case.inequalities)
  if tableau.solve(spans, edit effort) is some(refutation) {
    if not refutation.refutes_constraints(spans, case) {
      panic("the solver's refutation is unsound")
    }

    _ = @cases.pop()
    return none
  }

  proposal = @propose(edit tableau, spans, case, edit effort)
  if proposal.counts is some(counts) and constraints.accept(counts, spans) { return counts }
  cut = proposal.cut else panic("a whole center is a solution")
  _ = @cases.pop()
  @cases.push(cuts + [cut.opposite()])
  @cases.push(cuts + [cut])
  none
}
