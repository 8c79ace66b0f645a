// A poll has hundreds of lines, but few of them have a say in the sizes of its groups. So sizes are
// sought for just a few totals, and then tried on all. Those that they fail join the few.
import ./constraints { Constraints }
import ./effort { Effort }
import ./narrowing { distance_to_target }
import ./search
import ./simplex { Tableau }
import ./spans { Span, any_count }
import ./tightening { tighten_by }

// The positions of some equations, and of the counts whose inequalities go with them.
pub data Focus { totals: Set<Size> = Set(), counts: Set<Size> = Set() }

fn Focus.of_totals(constraints: Constraints, is_wanted: fn(Size) -> Bool) -> Focus {
  var focus = Focus {}
  for at, equation in constraints.equations {
    if not is_wanted(at) { continue }
    _ = focus.totals.add(at)
    focus.counts.extend(equation.terms.map(term => term.position))
  }

  focus
}

// The bases, and the totals that have no other count left to choose.
pub fn Focus.of_bases(spans: [Span], constraints: Constraints, bases: [Size]) -> Focus {
  counts: Set<Size> = Set.of(bases)
  var focus = Focus.of_totals(constraints, at => {
    constraints.equations[at].terms.all(
      term => counts.has(term.position) or spans[term.position].width() == 0
    )
  })

  focus.counts.add_all(counts)
  focus
}

pub fn Focus.add(edit self, other: Focus) {
  @totals.add_all(other.totals)
  @counts.add_all(other.counts)
}

pub fn Focus.part_of(self, constraints: Constraints) -> Constraints {
  claim every equation in result.equations { constraints.equations.has(equation) }
  claim every inequality in result.inequalities { constraints.inequalities.has(inequality) }

  Constraints {
    equations: @totals.keys().map(at => constraints.equations[at]),
    inequalities: constraints.inequalities.filter(inequality => {
      inequality.terms.all(term => @counts.has(term.position))
    }),
  }
}

pub type Trial = solved(List<Int>) | failed(Focus)

// The totals that not even fractions within `spans` can meet together.
fn refuting_totals(spans: [Span], constraints: Constraints, edit effort: Effort) -> Focus? {
  var tableau = Tableau.new(spans, constraints.equations)
  refutation = try tableau.solve(spans, edit effort)
  Focus.of_totals(constraints, at => not refutation.weights[at].is_zero())
}

// Looks for counts within `spans`, which have one size for each base.
pub fn try_sizes(take spans: List<Span>, constraints: Constraints, edit effort: Effort) -> Trial {
  // Totals may imply what the bases add up to, and no share should take the blame for missing that.
  loose = spans.map(span => if span.width() == 0 { span } else { any_count })
  if refuting_totals(loose, constraints, edit effort) is some(blamed) { return :failed(blamed) }
  var unfit = Set<Size>()
  for inequality in constraints.inequalities {
    if not tighten_by(inequality, edit spans) {
      unfit.extend(inequality.terms.map(term => term.position))
    }
  }

  if not unfit.is_empty() { return :failed(Focus { counts: unfit }) }

  // Sizes that are far off miss most totals, and the worst one is enough to move them.
  if constraints.equations.find_max_by(equation => distance_to_target(equation, spans))
        is some(worst)
      and distance_to_target(constraints.equations[worst], spans) > 0 {
    return :failed(Focus.of_totals(constraints, at => at == worst))
  }

  if search.solve_equations(spans, constraints.equations, edit effort) is some(counts) {
    return :solved(counts)
  }

  // If fractions would work, there's no telling which totals are to blame.
  :failed(
    refuting_totals(spans, constraints, edit effort) else Focus.of_totals(constraints, _ => true)
  )
}
