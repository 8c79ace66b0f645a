// Solves the equations as if counts could be fractions, by the simplex method in exact arithmetic.
// Trying counts one by one would never finish for a cross table of a large sample.
import big { Integer }
import ./divisibility
import ./effort { Effort, steps_for }
import ./equations { Equation }
import ./inequalities { Inequality }
import ./integers { floor_div, is_multiple, is_unit, lcm }
import ./refutation { Refutation }
import ./rows { Row }
import ./spans { Span }

// The variables are the counts, and then one for each equation, which is added to its left side and
// has to be 0, and then one for each inequality, which can be anything from 0 up. A row's factors
// for those slack variables show which equations and inequalities it's a sum of.
//
// Each row is solved for one variable, its basic one, which is in no other row. Every other
// variable has a whole value within its span, and is counted in the row's `rest`. So the basic
// variable's value is `rest` divided by its factor, which is kept positive.
pub type Tableau {
  rows: List<Row>,
  basics: List<Size>,
  values: List<Int?>,  // This is none for a basic variable.
  spans: List<Span>,
  rows_with: List<Set<Size>>,
  count_size: Size,
  first_unbounded: Size,  // The variables from here on have no upper end, whatever their spans say.
}

// The spans can't be empty.
pub fn Tableau.new(
  spans: [Span],
  equations: [Equation],
  inequalities: [Inequality] = [],
) -> Tableau {
  // Real counts are seldom far from the middles of their spans.
  middles = spans.map(span => span.middle())
  var tableau = Tableau {
    rows: [],
    basics: [],
    values: middles.map(middle => some(middle)),
    spans,
    rows_with: List.filled(spans.size, Set<Size>()),
    count_size: spans.size,
    first_unbounded: spans.size + equations.size,
  }

  for equation in equations {
    var row = Row.of(equation.target)
    for term in equation.terms {
      row.add_to_factor(term.position, Integer.from_int(term.sign))
    }

    tableau.add_row(row)
  }

  for inequality in inequalities {
    var row = Row { factors: Map(), rest: inequality.limit }
    for term in inequality.terms { row.add_to_factor(term.position, term.factor) }
    tableau.add_row(row)
  }

  tableau
}

// Adds a row of counts that aren't basic, and solves it for a new slack variable.
fn Tableau.add_row(edit self, take row: Row) {
  for position, factor in row.factors { row.rest = row.rest.sub(factor.mul_int(@value(position))) }
  slack = @values.size
  row.add_to_factor(slack, Integer.from_int(1))
  @basics.push(slack)
  @values.push(none)
  @spans.push(Span { low: 0, high: 0 })
  @rows_with.push(Set())
  for variable, _ in row.factors { _ = @rows_with[variable].add(@rows.size) }
  @rows.push(row)
}

// Where a variable has to stop if it goes up (a positive direction) or down.
fn Tableau.end(self, variable: Size, direction: Int) -> Int? {
  if direction > 0 and variable >= @first_unbounded { return none }
  @spans[variable].end(direction)
}

fn Tableau.row_numbers(self) -> List<Size> { List.filled_by(@rows.size, at => at) }

fn Tableau.denominator(self, at: Size) -> read Integer { @rows[at].factors[@basics[at]] }

fn Tableau.value(self, variable: Size) -> Int {
  @values[variable] else panic("the variable isn't basic")
}

// Whether the row's basic variable has to rise (1) or fall (-1) to get into its span, or is in it.
fn Tableau.needed_direction(self, at: Size) -> Int {
  span = @spans[@basics[at]]
  if @rows[at].rest.compare(@denominator(at).mul_int(span.low)) < 0 { return 1 }
  if @basics[at] >= @first_unbounded { return 0 }
  if @rows[at].rest.compare(@denominator(at).mul_int(span.high)) > 0 { -1 } else { 0 }
}

// Moves a variable that isn't basic. The basic ones follow.
fn Tableau.move(edit self, variable: Size, to: Int) {
  change = to - @value(variable)
  @values[variable] = to
  for at in @rows_with[variable] {
    edit row = @rows[at]
    row.rest = row.rest.sub(row.factors[variable].mul_int(change))
  }
}

// Solves a row for `entering`, and leaves its basic variable at the value `stop`.
fn Tableau.pivot(edit self, at: Size, entering: Size, stop: Int, edit effort: Effort) {
  @move(entering, 0)
  var row = replace(edit @rows[at], Row.of(0))
  row.rest = row.rest.sub(row.factors[@basics[at]].mul_int(stop))
  if row.factors[entering].negative { row.multiply(Integer.from_int(-1)) }
  for other in @rows_with[entering].keys() {
    if other == at { continue }
    @rows[other].eliminate(entering, row)
    effort.spend((row.factors.size + @rows[other].factors.size) * steps_for(@denominator(other)))
    for variable, _ in row.factors {
      edit users = @rows_with[variable]
      _ = if @rows[other].factors.has(variable) {
        users.add(other)
      } else {
        users.swap_remove(other)
      }
    }
  }

  @values[@basics[at]] = stop
  @values[entering] = none
  @basics[at] = entering
  @rows[at] = row
}

// Which way moving `variable` would bring a row's basic variable nearer to its span. It's 0 if
// neither would, or it has no room to move that way.
fn Tableau.helpful_direction(self, at: Size, needed: Int, variable: Size) -> Int {
  value = @values[variable] else return 0
  factor = @rows[at].factors.get(variable) else return 0
  direction = -needed * factor.sign()
  if @end(variable, direction) == value { 0 } else { direction }
}

// A row whose basic variable reaches `stop` once another has moved by `gap / rate`.
data Limit { at: Size, stop: Int, gap: Integer, rate: Integer }

// What first stops `variable` from moving in `direction`: the goal row reaching its span, or a row
// that is in its span reaching the end of it.
fn Tableau.first_limit(self, goal: Size?, variable: Size, direction: Int) -> Limit? {
  var first: Limit? = none
  for at in @rows_with[variable] {
    if at != goal and @needed_direction(at) != 0 { continue }
    factor = @rows[at].factors[variable]
    heading = -direction * factor.sign()
    stop = @end(@basics[at], if at == goal { -heading } else { heading }) else continue
    gap = @rows[at].rest.sub(@denominator(at).mul_int(stop)).abs()
    if first is some(best) {
      order = gap.mul(best.rate).compare(best.gap.mul(factor.abs()))
      if order > 0 or (order == 0 and @basics[at] > @basics[best.at]) { continue }
    }

    first = Limit { at, stop, gap, rate: factor.abs() }
  }

  first
}

// Moves `variable` as far as it helps. Returns false if that was no distance at all.
fn Tableau.advance(
  edit self,
  goal: Size?,
  variable: Size,
  direction: Int,
  edit effort: Effort,
) -> Bool {
  effort.spend(5 * @rows_with[variable].size)
  limit = @first_limit(goal, variable, direction) else {
    @move(variable, @end(variable, direction) else panic("the counts' spans limit every slack"))
    return true
  }

  if @end(variable, direction) is some(end)
      and limit.rate.mul_int((end - @value(variable)).abs()).compare(limit.gap) <= 0 {
    @move(variable, end)
    return true
  }

  @pivot(limit.at, variable, limit.stop, edit effort)
  not limit.gap.is_zero()
}

// Brings a row's basic variable into its span, without taking any other out of its own. Returns
// false if that can't be done.
fn Tableau.repair(edit self, goal: Size, edit effort: Effort) -> Bool {
  var is_stalled = false
  needed = @needed_direction(goal)
  while @needed_direction(goal) != 0 {
    effort.spend(@rows[goal].factors.size)
    var helpers = @rows[goal].factors.keys()
    helpers.retain(variable => @helpful_direction(goal, needed, variable) != 0)
    if helpers.is_empty() { return false }
    helpers.sort()

    // Always taking the lowest variable (Bland's rule) is slow, but can't go around in circles.
    if is_stalled { helpers.truncate(1) }

    // A base is in every one of its shares' rows, so it moves only if nothing else helps.
    if @first_unbounded < @values.size { helpers.sort_by(variable => @rows_with[variable].size) }
    is_stalled = true
    for variable in helpers {
      direction = @helpful_direction(goal, needed, variable)
      if direction != 0 and @advance(goal, variable, direction, edit effort) { is_stalled = false }
      if @needed_direction(goal) == 0 { break }
    }
  }

  true
}

// How many times each equation and inequality went into a row.
fn Tableau.weights(self, row: Row) -> List<Integer> {
  List.filled_by(@rows.size, at => row.factors.get(@count_size + at) else Integer.from_int(0))
}

// Brings every count into `spans`, starting from the last values. If that can't be done, it returns
// the row that shows why.
fn Tableau.repair_all(edit self, spans: [Span], edit effort: Effort) -> Size? {
  effort.spend(spans.size + 5 * @rows.size)
  for position, span in spans {
    @spans[position] = span
    if @values[position] is some(value) and not span.has(value) {
      @move(position, value.clamp(span.low, span.high))
    }
  }

  // Short rows go first, so that a grand total isn't copied into all of the others.
  order = @row_numbers().sorted_by(at => @rows[at].factors.size)
  for at in order {
    if not @repair(at, edit effort) { return at }
  }

  none
}

// Finds fractional counts within `spans`, or else says why there are none. The spans can't be
// empty.
pub fn Tableau.solve(edit self, spans: [Span], edit effort: Effort) -> Refutation? {
  at = try @repair_all(spans, edit effort)

  // An inequality can't be given a negative weight.
  var row = copy @rows[at]
  if @needed_direction(at) < 0 { row.multiply(Integer.from_int(-1)) }
  Refutation { weights: @weights(row), flaw: :out_of_reach }
}

// A count that the equations keep near the top (1) or the bottom (-1) of its span.
pub data Held { position: Size, direction: Int }

// Returns none if all of `suspects` can be at least `margin` from both ends of their spans at once.
// There have to be fractional counts within `spans`, and each suspect's must have room for that.
pub fn Tableau.find_held(
  edit self,
  spans: [Span],
  suspects: [Size],
  margin: Int,
  edit effort: Effort,
) -> Held? {
  var inner = copy spans
  for position in suspects {
    inner[position] = Span {
      low: spans[position].low + margin,
      high: spans[position].high - margin,
    }
  }

  at = try @repair_all(inner, edit effort)

  // The row needs all of its counts to be near an end, and the largest factor leaves the least
  // room.
  factors = @rows[at].factors
  var held = suspects.filter(position => factors.has(position))
  held.sort_with((one, other) => factors[one].magnitude.compare(factors[other].magnitude) > 0)
  position = held.first() else panic("only the suspects' spans have changed")
  Held { position, direction: -@needed_direction(at) * factors[position].sign() }
}

// After `solve`, takes a variable as far up (1) or down (-1) as the others let it go.
pub fn Tableau.push_to_extreme(edit self, variable: Size, direction: Int, edit effort: Effort) {
  loop {
    if @basics.find(variable) is some(at) {
      helpers =
        @rows[at].factors.keys().filter(each => @helpful_direction(at, direction, each) != 0)
      lowest = helpers.min() else return  // This is Bland's rule again.
      _ = @advance(none, lowest, @helpful_direction(at, direction, lowest), edit effort)
    } else {
      if @values[variable] == @end(variable, direction) { return }
      _ = @advance(none, variable, direction, edit effort)
    }
  }
}

// An exact fraction for each variable.
pub data Point { numerators: List<Integer>, denominator: Integer }

pub fn Point.plus(self, other: Point) -> Point {
  denominator = lcm(@denominator, other.denominator)
  (own, others) = (floor_div(denominator, @denominator), floor_div(denominator, other.denominator))
  numerators = List.filled_by(
    @numerators.size,
    at => @numerators[at].mul(own).add(other.numerators[at].mul(others)),
  )
  Point { numerators, denominator }
}

pub fn Tableau.point(self) -> Point {
  var denominator = Integer.from_int(1)
  for at in 0..@rows.size { denominator = lcm(denominator, @denominator(at)) }
  var numerators = @values.map(value => denominator.mul_int(value else 0))
  for at, row in @rows {
    numerators[@basics[at]] = row.rest.mul(floor_div(denominator, @denominator(at)))
  }

  Point { numerators, denominator }
}

// The counts that `solve` found, with any fractions rounded down.
pub fn Tableau.counts(self) -> List<Int> {
  var values = @values
  for at, row in @rows {
    values[@basics[at]] = floor_div(row.rest, @denominator(at)).to_int()
  }

  values[..@count_size].map(value => value else panic("a solved count is within its span"))
}

// A count that `solve` left fractional, and the others whose values decide its fraction.
pub data Fraction { position: Size, causes: List<Size> }

// Returns none if every count is whole.
pub fn Tableau.fraction(self) -> Fraction? {
  at = try @row_numbers().first_where(at => not is_multiple(@rows[at].rest, @denominator(at)))
  causes = @rows[at].factors.filter_map((variable, factor) => {
    if @is_open(variable) and not is_multiple(factor, @denominator(at)) { variable } else { none }
  })

  Fraction { position: @basics[at], causes }
}

// After `solve` has found fractions, says why there are no whole counts, if the reason is one that
// would hold however wide the open spans were.
pub fn Tableau.refute_by_steps(self) -> Refutation? {
  var rows = List<Row>()
  for at, row in @rows {
    if not @is_open(@basics[at]) {
      // The basic variable is at its one value, so it makes up all of `rest`.
      rows.push(Row { ..row, rest: Integer.from_int(0) })
    } else if not is_unit(@denominator(at)) {
      rows.push(row)
    }
  }

  obstacle = try divisibility.find_obstacle(rows, variable => @is_open(variable))
  Refutation { weights: @weights(obstacle.row), flaw: :steps_of(obstacle.step) }
}

// Whether a variable could still have more than one value.
fn Tableau.is_open(self, variable: Size) -> Bool { @end(variable, 1) != @end(variable, -1) }
