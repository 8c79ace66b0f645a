// Small random files, and a slow, plain judge of them that uses none of the program's code.
import random

const name_count = 4
const largest_limit = 5

pub type Line =
  | percentage(name: Size, tenths: Int, has_decimal: Bool, sample: Int, mode: Text)
  | at_most(name: Size, limit: Int)
  | adds_to_number(parts: List<Size>, number: Int)
  | adds_to_count(parts: List<Size>, whole: Size)

// The printed value, in tenths of a percent. It's one of the two marks beside the true value.
fn printed_tenths(count: Int, sample: Int, has_decimal: Bool, mode: Str) -> Int {
  step = if has_decimal { 1 } else { 10 }
  var below = 0
  for leap in [100 * step, 10 * step, step] {
    while (below + leap) * sample <= 1000 * count { below += leap }
  }

  above = below + step
  to_below = 1000 * count - below * sample
  to_above = above * sample - 1000 * count
  if to_below == 0 or mode == "truncate" { return below }
  if mode == "ceiling" or to_above < to_below { return above }
  if to_below < to_above or mode == "half-down" { return below }
  if mode == "half-up" or above / step % 2 == 0 { above } else { below }
}

pub fn Line.holds(self, counts: [Int]) -> Bool {
  match self {
    :percentage(name, tenths, has_decimal, sample, mode) =>
      counts[name] <= sample and printed_tenths(counts[name], sample, has_decimal, mode) == tenths
    :at_most(name, limit) => counts[name] <= limit
    :adds_to_number(parts, number) => parts.sum(part => counts[part]) == number
    :adds_to_count(parts, whole) => parts.sum(part => counts[part]) == counts[whole]
  }
}

fn sum_text(parts: [Size]) -> Text { parts.map(part => "c{part}").join(" + ") }

fn Line.text(self) -> Text {
  match self {
    :percentage(name, tenths, has_decimal, sample, mode) => {
      decimal = if has_decimal { ".{tenths % 10}" } else { "" }
      "c{name}: {tenths / 10}{decimal}% of {sample} {mode}"
    }
    :at_most(name, limit) => "c{name}: at most {limit}"
    :adds_to_number(parts, number) => "{sum_text(parts)} = {number}"
    :adds_to_count(parts, whole) => "{sum_text(parts)} = c{whole}"
  }
}

pub fn file_text(lines: [Line]) -> Text { lines.map(line => line.text()).join("\n") }

// Mostly a true claim about `count`, and sometimes one about its neighbor or with a wrong digit.
fn random_claim(edit rng: random.Rng, name: Size, count: Int) -> Line {
  if rng.below(2) == 0 {
    return :at_most(name, count + rng.below(largest_limit + 1 - count))
  }

  modes = ["half-up", "half-down", "half-even", "truncate", "ceiling"]
  mode = modes[rng.below(5)]
  sample = [3, 7, 8, 16, 400][rng.below(5)]
  has_decimal = rng.below(2) == 0
  tenths = printed_tenths(count + rng.below(8) / 7, sample, has_decimal, mode)
  :percentage(name, tenths + 10 * (rng.below(20) / 19), has_decimal, sample, mode)
}

// The first lines are one claim about each count, in order.
pub fn random_file(edit rng: random.Rng) -> List<Line> {
  var hidden = List<Int>(), lines = List<Line>()
  for name in 0..name_count {
    hidden.push(rng.below(4))
    lines.push(random_claim(edit rng, name, hidden[name]))
  }

  for _ in 0..rng.below(6) {
    var names: List<Size> = List.filled_by(name_count, name => name)
    rng.shuffle(edit names)
    parts = copy names[1..2 + rng.below(3)]
    lines.push(match rng.below(6) {
      0 => random_claim(edit rng, names[0], hidden[names[0]])
      1 => :adds_to_count(parts, names[0])
      else => :adds_to_number(parts, parts.sum(part => hidden[part]) + rng.below(4) / 3)
    })
  }

  lines
}

// Every choice of counts up to `largest` that meets all of the lines.
pub fn solutions(lines: [Line], largest: Int) -> List<List<Int>> {
  var found = List<List<Int>>()
  for a in 0..=largest {
    for b in 0..=largest {
      for c in 0..=largest {
        for d in 0..=largest {
          if lines.all(line => line.holds([a, b, c, d])) { found.push([a, b, c, d]) }
        }
      }
    }
  }

  found
}

// No claim in a random file allows a count above this.
pub const largest_count = 16
