// Equations and inequalities for the tests of several modules.
import big
import random
import ./constraints { Constraints }
import ./effort { GaveUp }
import ./equations { Equation, Sign, Term }
import ./inequalities { Inequality }
import ./rounding { Figure, Mode, Percent }
import ./shares { Share }
import ./spans { Span }

pub fn span(low: Int, high: Int) -> Span { Span { low, high } }

pub fn sum_of(positions: [Size], target: Int) -> Equation {
  Equation { terms: positions.map(position => Term { position, sign: 1 }), target }
}

// Each pair of three counts adds up to `target`, so all three are half of it.
pub fn triangle(target: Int) -> List<Equation> {
  [sum_of([0, 1], target), sum_of([1, 2], target), sum_of([0, 2], target)]
}

pub data Totals { spans: List<Span>, equations: List<Equation> }

// Overlapping totals of `size` counts below `largest`. Some hidden counts meet them all, except
// that one total in four is then put off by one.
pub fn random_totals(edit rng: random.Rng, size: Size, largest: Int, total_count: Size) -> Totals {
  var hidden = List<Int>(), spans = List<Span>(), equations = List<Equation>()
  for _ in 0..size {
    count = rng.below(largest)
    hidden.push(count)
    spans.push(span(count - rng.below(count + 1), count + rng.below(largest - count)))
  }

  for _ in 0..total_count {
    var terms = List<Term>(), target = if rng.below(4) == 0 { 1 } else { 0 }
    for position in 0..size {
      if rng.below(2) == 0 { continue }
      sign: Sign = if rng.below(5) == 0 { -1 } else { 1 }
      terms.push(Term { position, sign })
      target += sign * hidden[position]
    }

    equations.push(Equation { terms, target })
  }

  Totals { spans, equations }
}

// Tries every choice of counts.
pub fn Totals.all_solutions(self) -> List<List<Int>> {
  var choices: List<List<Int>> = [[]]
  for each in @spans {
    choices = choices.flat_map(start => List.filled_by(each.high - each.low + 1, step => {
      start + [each.low + step]
    }))
  }

  choices.filter(counts => @equations.all(equation => {
    equation.terms.sum(term => term.sign * counts[term.position]) == equation.target
  }))
}

pub fn share_of(count: Size, figure: Str, base: Size, mode: Mode = :half_up) -> List<Inequality> {
  percent = Percent.parse(figure) else panic("not a percentage")
  Share { name: "count", percent, base: "base", mode }.inequalities(count, base)
}

pub data Survey { spans: List<Span>, constraints: Constraints, bases: List<Size> }

// Four counts with a few totals, of which some are percentages of others. Some hidden counts meet
// or nearly meet it all. The spans are narrow, however large the counts.
pub fn random_survey(edit rng: random.Rng) -> Survey {
  length = [1, 1, 2, 3, 9, 18][rng.below(6)]
  var hidden = List<Int>(), survey = Survey { spans: [], constraints: Constraints {}, bases: [] }
  for _ in 0..4 { hidden.push(1 + rng.below(10.pow(length))) }
  hidden.sort()
  for count in hidden {
    survey.spans.push(span(max(count - rng.below(6), 1), count + rng.below(6)))
  }

  for _ in 0..rng.below(3) {
    var parts: List<Size> = [0, 1, 2, 3]
    rng.shuffle(edit parts)
    parts.truncate(2 + rng.below(3))
    survey.constraints.equations.push(sum_of(parts, parts.sum(at => hidden[at]) + rng.below(2)))
  }

  for _ in 0..1 + rng.below(4) {
    base = 1 + rng.below(3)
    count = rng.below(base)
    mode = Mode.all[rng.below(5)]
    percent = Percent { digits: big.Nat.zero(), places: max(length - 1 - rng.below(3), 0) }
    printed =
      Figure { percent, sample: hidden[base], mode }.printed(hidden[count] + rng.below(4) / 3)
    survey.constraints.inequalities.append(
      share_of(count, printed.text().trim_suffix("%"), base, mode)
    )
    _ = survey.bases.push_unique(base)
  }

  survey
}

pub fn Survey.all_solutions(self) -> List<List<Int>> {
  Totals { spans: @spans, equations: @constraints.equations }.all_solutions().filter(counts => {
    @constraints.inequalities.all(inequality => inequality.accepts(counts))
  })
}

// Expects `solve` to agree with trying every choice on `count` drawn surveys. Returns how many of
// them were possible.
pub fn check_on_surveys(
  edit rng: random.Rng,
  count: Size,
  solve: fn(Survey) -> List<Int>? fails GaveUp,
) -> Int {
  var possible_count = 0
  for _ in 0..count {
    survey = random_survey(edit rng)
    if solve(survey) is some(counts) {
      expect survey.all_solutions().has(counts)
      possible_count += 1
    } else {
      expect survey.all_solutions().is_empty()
    }
  }

  possible_count
}
