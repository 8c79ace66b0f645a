// Chooses which constraint to tighten by next. Any order would be sound, so nothing is claimed.
//
// Constraints are numbered with the inequalities first. Those that share out one base are local.
// They skip that base's useless sizes one at a time, so they go on until they have nothing left to
// do before each round of the rest.
import ./constraints { Constraints }
import ./spans { Span }

// Enough to get from one multiple of 100 to the next, for a few bases.
const max_local_rounds = 300

pub type Agenda {
  on_low: List<List<Size>>,  // For each count, the constraints that look at the bottom of its span.
  on_high: List<List<Size>>,
  is_local: List<Bool>,
  seen: List<Span> = [],
  is_due: List<Bool>,
  local: List<Size> = [],
  others: List<Size> = [],
  local_rounds: Int = 0,
  rounds: Int = 0,
}

// For each constraint, whether it's a total of a base's shares, or a share in such a total. This
// relies on the order of terms that `Share.inequalities` and `Numbering.equation` claim: a share's
// base comes after its count, and a total's named whole comes last.
fn find_local(size: Size, constraints: Constraints) -> List<Bool> {
  var base_of = List.filled_by(size, position => position), is_part = List.filled(size, false)
  for inequality in constraints.inequalities {
    if inequality.terms is [count, base] { base_of[count.position] = base.position }
  }

  var totals = List<Bool>()
  for equation in constraints.equations {
    is_local = equation.terms is [.., whole]
      and equation.terms.all(term => { term == whole or base_of[term.position] == whole.position })

    totals.push(is_local)
    for term in equation.terms { is_part[term.position] |= is_local and term.sign > 0 }
  }

  constraints.inequalities.map(each => each.terms.any(term => is_part[term.position])) + totals
}

// `size` is the number of counts.
pub fn Agenda.new(size: Size, constraints: Constraints) -> Agenda {
  var on_low = List.filled(size, List<Size>()), on_high = List.filled(size, List<Size>())
  for at, inequality in constraints.inequalities {
    for term in inequality.terms {
      edit users = if term.factor.negative { on_high[term.position] } else { on_low[term.position] }
      users.push(at)
    }
  }

  for at, equation in constraints.equations {
    for term in equation.terms {
      on_low[term.position].push(constraints.inequalities.size + at)
      on_high[term.position].push(constraints.inequalities.size + at)
    }
  }

  is_local = find_local(size, constraints)
  Agenda { on_low, on_high, is_due: List.filled(is_local.size, false), is_local }
}

fn Agenda.add(edit self, at: Size) {
  if @is_due[at] { return }
  @is_due[at] = true
  if @is_local[at] { @local.push(at) } else { @others.push(at) }
}

fn Agenda.add_users(edit self, position: Size, of_low: Bool, of_high: Bool) {
  if of_low {
    for index in 0..@on_low[position].size { @add(@on_low[position][index]) }
  }

  if of_high {
    for index in 0..@on_high[position].size { @add(@on_high[position][index]) }
  }
}

// Starts again with every constraint, or just those of the one count that has `changed` since the
// spans were last tightened.
pub fn Agenda.start(edit self, spans: [Span], changed: Size?) {
  @seen = spans
  @is_due.fill(false)
  @local.clear()
  @others.clear()
  @local_rounds = 0
  @rounds = 0
  if changed is some(position) {
    @add_users(position, true, true)
  } else {
    for at in 0..@is_due.size { @add(at) }
  }
}

// The constraints to go through next. There are none if it's time to stop.
pub fn Agenda.next_round(edit self, max_rounds: Int) -> List<Size> {
  var round = replace(edit @local, [])
  if not round.is_empty() and @local_rounds < max_local_rounds {
    @local_rounds += 1
    return round
  }

  @rounds += 1
  if @rounds > max_rounds { return [] }
  round.extend(@others)
  @others.clear()
  round
}

// If a count's span has changed, the constraints that look at that end become due.
pub fn Agenda.note(edit self, position: Size, span: Span) {
  before = replace(edit @seen[position], span)
  if span != before {
    @add_users(position, span.low != before.low, span.high != before.high)
  }
}

pub fn Agenda.finish(edit self, at: Size) { @is_due[at] = false }
