// Takes the counts that can't work off the ends of their spans, going by one constraint at a time.
// Unlike narrowing, it knows of inequalities, and may find that nothing works at all.
import big { Integer }
import ./constraints { Constraints }
import ./effort { Effort }
import ./equations { Equation, is_within }
import ./inequalities { Inequality, Multiple }
import ./integers { floor_div }
import ./narrowing { distance_to_target, room_for_terms }
import ./spans { Span }

spec fn least(term: Multiple, spans: [Span]) -> Int {
  span = spans.get(term.position) else return 0
  term.factor.value() * if term.factor.value() < 0 { span.high } else { span.low }
}

// No term is further above its least than all of them are together.
proof fn terms_share_slack(terms: [Multiple], spans: [Span], counts: [Int]) {
  require is_within(counts, spans)

  spec used = terms.sum(term => term.value(counts)) - terms.sum(term => least(term, spans))
  claim used >= 0
  claim every term in terms { term.value(counts) - least(term, spans) <= used }

  if terms.last() is some(last) { terms_share_slack(terms[..terms.size - 1], spans, counts) }
}

// How far below its limit the inequality is when every term is at its least.
fn slack_in(inequality: Inequality, spans: [Span]) -> Integer {
  claim result.value()
    == inequality.limit.value() - inequality.terms.sum(term => least(term, spans))

  var slack = copy inequality.limit
  for at, term in inequality.terms {
    invariant slack.value()
      == inequality.limit.value() - inequality.terms[..at].sum(each => least(each, spans))

    slack = slack.sub(term.factor.mul_int(spans[term.position].end(-term.factor.sign())))
  }

  slack
}

// The counts in a term's span that put it no more than `slack` above its least.
fn room_for(term: Multiple, spans: [Span], slack: Integer) -> Span {
  claim every counts: List<Int> {
    if is_within(counts, spans) and term.value(counts) - least(term, spans) <= slack.value() {
      counts.get(term.position) is some(count) and result.has(count)
    }
  }

  span = spans[term.position]
  rate = term.factor.abs()
  if rate.mul_int(span.width()).compare(slack) <= 0 { return span }
  room = floor_div(slack, rate).to_int() else panic("the room is less than the span's width")
  if term.factor.negative {
    Span { low: span.high - room, high: span.high }
  } else {
    Span { low: span.low, high: span.low + room }
  }
}

// Returns false, and changes nothing, if no counts within `spans` meet the inequality.
pub fn tighten_by(inequality: Inequality, edit spans: List<Span>) -> Bool {
  claim every counts: List<Int> {
    if is_within(counts, old spans) and inequality.is_met_by(counts) {
      result and is_within(counts, spans)
    }
  }

  slack = slack_in(inequality, spans)
  prove every counts: List<Int> {
    if is_within(counts, spans) and inequality.is_met_by(counts) {
      slack.value() >= 0 and every term in inequality.terms {
        term.value(counts) - least(term, spans) <= slack.value()
      }
    }
  } by {
    terms_share_slack(inequality.terms, spans, counts)
  }

  if slack.sign() < 0 { return false }
  rooms = inequality.terms.map(term => room_for(term, spans, slack))

  for at, term in inequality.terms { spans[term.position] = rooms[at] }

  true
}

fn tighten_by_total(equation: Equation, edit spans: List<Span>) -> Bool {
  claim every counts: List<Int> {
    if is_within(counts, old spans) and equation.is_met_by(counts) {
      result and is_within(counts, spans)
    }
  }

  if distance_to_target(equation, spans) > 0 { return false }
  rooms = room_for_terms(equation, spans)
  for at, term in equation.terms { spans[term.position] = rooms[at] }
  true
}

// Returns none only if no counts work. A count and its base can wear each other's spans down one
// person at a time, so it stops after `max_rounds`. The spans can't be empty.
pub fn tighten(
  spans: [Span],
  constraints: Constraints,
  max_rounds: Int,
  edit effort: Effort,
) -> List<Span>? {
  claim every counts: List<Int> {
    if succeeds and constraints.allow(counts, spans) {
      result is some(tight) and is_within(counts, tight)
    }
  }

  var tight = copy spans, has_changed = List.filled(spans.size, true)
  for _ in 0..max_rounds {
    effort.spend(spans.size + 3 * constraints.inequalities.size)
    before = copy tight
    for inequality in constraints.inequalities {
      if not inequality.terms.any(term => has_changed[term.position]) { continue }
      if not tighten_by(inequality, edit tight) { return none }
    }

    for equation in constraints.equations {
      if not equation.terms.any(term => has_changed[term.position]) { continue }
      if not tighten_by_total(equation, edit tight) { return none }
    }

    if tight == before { break }
    has_changed = List.filled_by(spans.size, position => tight[position] != before[position])
  }

  tight
}
