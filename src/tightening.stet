// Takes the counts that can't work off the ends of their spans, going by one constraint at a time.
// Unlike narrowing, it knows of inequalities, and may find that nothing works at all.
import big { Integer }
import ./agenda { Agenda }
import ./constraints { Constraints }
import ./effort { Effort, steps_for }
import ./equations { Equation, is_within }
import ./inequalities { Inequality, Multiple }
import ./integers { floor_div }
import ./narrowing { distance_to_target, room_for_terms }
import ./spans { Span }

spec fn least(term: Multiple, spans: [Span]) -> Int {
  span = spans.get(term.position) else return 0
  term.factor.value() * if term.factor.value() < 0 { span.high } else { span.low }
}

// No term is further above its least than all of them are together.
proof fn terms_share_slack(terms: [Multiple], spans: [Span], counts: [Int]) {
  require is_within(counts, spans)

  spec used = terms.sum(term => term.value(counts)) - terms.sum(term => least(term, spans))
  claim used >= 0
  claim every term in terms { term.value(counts) - least(term, spans) <= used }

  if terms.last() is some(last) { terms_share_slack(terms[..terms.size - 1], spans, counts) }
}

// How far below its limit the inequality is when every term is at its least.
fn slack_in(inequality: Inequality, spans: [Span]) -> Integer {
  claim result.value()
    == inequality.limit.value() - inequality.terms.sum(term => least(term, spans))

  var slack = copy inequality.limit
  for at, term in inequality.terms {
    invariant slack.value()
      == inequality.limit.value() - inequality.terms[..at].sum(each => least(each, spans))

    slack = slack.sub(term.factor.mul_int(spans[term.position].end(-term.factor.sign())))
  }

  slack
}

// Whether the terms are above the limit even at their least.
pub fn is_out_of_reach(inequality: Inequality, spans: [Span]) -> Bool {
  claim every counts: List<Int> {
    if is_within(counts, spans) and inequality.is_met_by(counts) { not result }
  }

  slack = slack_in(inequality, spans)

  // No term is below its least, so counts that meet the limit leave some slack.
  prove every counts: List<Int> {
    if is_within(counts, spans) and inequality.is_met_by(counts) { slack.value() >= 0 }
  } by {
    // The sum of the terms is at least the sum of their least values.
    terms_share_slack(inequality.terms, spans, counts)
  }

  slack.compare(Integer.from_int(0)) < 0
}

// The counts in a term's span that put it no more than `slack` above its least.
fn room_for(term: Multiple, spans: [Span], slack: Integer) -> Span {
  claim every counts: List<Int> {
    if is_within(counts, spans) and term.value(counts) - least(term, spans) <= slack.value() {
      counts.get(term.position) is some(count) and result.has(count)
    }
  }

  span = spans[term.position]
  rate = term.factor.abs()
  if rate.mul_int(span.width()).compare(slack) <= 0 { return span }
  room = floor_div(slack, rate).to_int() else panic("the room is less than the span's width")
  if term.factor.negative {
    Span { low: span.high - room, high: span.high }
  } else {
    Span { low: span.low, high: span.low + room }
  }
}

// A term whose factor is short enough for the machine's own arithmetic, which is ten times as fast.
data ShortTerm { position: Size, factor: i32 }

fn ShortTerm.of(term: Multiple) -> ShortTerm? {
  claim if result is some(short) {
    short.position == term.position and short.factor == term.factor.value()
  }

  ShortTerm { position: term.position, factor: try i32.of(try term.factor.to_int()) }
}

spec fn ShortTerm.value(self, counts: [Int]) -> Int { @factor * (counts.get(@position) else 0) }

spec fn ShortTerm.least_value(self, spans: [Span]) -> Int {
  span = spans.get(@position) else return 0
  @factor * if @factor < 0 { span.high } else { span.low }
}

fn ShortTerm.least(self, spans: [Span]) -> i128 {
  claim result == @least_value(spans)
  claim every counts: List<Int> {
    if is_within(counts, spans) { result <= @value(counts) }
  }

  i128(@factor) * spans[@position].end(-Int(@factor))
}

// The same as `room_for`.
fn ShortTerm.room(self, spans: [Span], slack: i128) -> Span {
  claim every counts: List<Int> {
    if is_within(counts, spans) and @value(counts) - @least_value(spans) <= slack {
      counts.get(@position) is some(count) and result.has(count)
    }
  }

  span = spans[@position]
  rate = i128(@factor).abs()
  if rate * span.width() <= slack { return span }
  room = Int(slack / rate)
  if @factor < 0 {
    Span { low: span.high - room, high: span.high }
  } else {
    Span { low: span.low, high: span.low + room }
  }
}

fn tighten_by_pair(one: ShortTerm, other: ShortTerm, limit: Int, edit spans: List<Span>) -> Bool {
  claim every counts: List<Int> {
    if is_within(counts, old spans) and one.value(counts) + other.value(counts) <= limit {
      result and is_within(counts, spans)
    }
  }

  slack = limit - one.least(spans) - other.least(spans)
  if slack < 0 { return false }
  rooms = (one.room(spans, slack), other.room(spans, slack))
  spans[one.position] = rooms.0
  spans[other.position] = rooms.1
  true
}

// Returns false, and changes nothing, if no counts within `spans` meet the inequality.
pub fn tighten_by(inequality: Inequality, edit spans: List<Span>) -> Bool {
  claim every counts: List<Int> {
    if is_within(counts, old spans) and inequality.is_met_by(counts) {
      result and is_within(counts, spans)
    }
  }

  if inequality.terms is [first, second]
      and ShortTerm.of(first) is some(one)
      and ShortTerm.of(second) is some(other)
      and inequality.limit.to_int() is some(limit) {
    return tighten_by_pair(one, other, limit, edit spans)
  }

  slack = slack_in(inequality, spans)
  prove every counts: List<Int> {
    if is_within(counts, spans) and inequality.is_met_by(counts) {
      slack.value() >= 0 and every term in inequality.terms {
        term.value(counts) - least(term, spans) <= slack.value()
      }
    }
  } by {
    terms_share_slack(inequality.terms, spans, counts)
  }

  if slack.sign() < 0 { return false }
  rooms = inequality.terms.map(term => room_for(term, spans, slack))

  for at, term in inequality.terms { spans[term.position] = rooms[at] }

  true
}

fn tighten_by_total(equation: Equation, edit spans: List<Span>) -> Bool {
  claim every counts: List<Int> {
    if is_within(counts, old spans) and equation.is_met_by(counts) {
      result and is_within(counts, spans)
    }
  }

  if distance_to_target(equation, spans) > 0 { return false }
  rooms = room_for_terms(equation, spans)
  for at, term in equation.terms { spans[term.position] = rooms[at] }
  true
}

fn steps_to_tighten(inequality: Inequality) -> Int {
  first = inequality.terms.first() else return 1
  if ShortTerm.of(first) is none { 8 * steps_for(first.factor) } else { 1 }
}

// Returns none only if no counts work. A count and its base can wear each other's spans down one
// person at a time, so it stops after `max_rounds`. The spans can't be empty. The agenda has to be
// for these constraints, and `changed` is as for `Agenda.start`.
pub fn tighten_from(
  changed: Size?,
  spans: [Span],
  constraints: Constraints,
  max_rounds: Int,
  edit agenda: Agenda,
  edit effort: Effort,
) -> List<Span>? {
  claim every counts: List<Int> {
    if succeeds and constraints.allow(counts, spans) {
      result is some(tight) and is_within(counts, tight)
    }
  }

  var tight = copy spans
  effort.spend(5 + spans.size / 16)
  agenda.start(spans, changed)
  loop {
    round = agenda.next_round(max_rounds)
    if round.is_empty() { return tight }
    for at in round {
      if constraints.inequalities.get(at) is some(inequality) {
        effort.spend(steps_to_tighten(inequality))
        if not tighten_by(inequality, edit tight) { return none }
        for term in inequality.terms { agenda.note(term.position, tight[term.position]) }
      } else {
        equation = constraints.equations[at - constraints.inequalities.size]
        effort.spend(1 + equation.terms.size / 3)
        if not tighten_by_total(equation, edit tight) { return none }
        for term in equation.terms { agenda.note(term.position, tight[term.position]) }
      }

      agenda.finish(at)
    }
  }
}

// The same, for spans that haven't been tightened before.
pub fn tighten(
  spans: [Span],
  constraints: Constraints,
  max_rounds: Int,
  edit effort: Effort,
) -> List<Span>? {
  claim every counts: List<Int> {
    if succeeds and constraints.allow(counts, spans) {
      result is some(tight) and is_within(counts, tight)
    }
  }

  var agenda = Agenda(spans.size, constraints)
  effort.spend(4 * spans.size)
  tighten_from(none, spans, constraints, max_rounds, edit agenda, edit effort)
}
