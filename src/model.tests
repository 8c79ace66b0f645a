// Random files, and a slow, plain judge of them that uses none of the program's code.
import random

pub const name_count = 4

// How many values of each count the judge tries.
const window_size = 17

pub const modes: List<Text> = ["half-up", "half-down", "half-even", "truncate", "ceiling"]

// The apostrophes, the double quotes and the dashes. In a name, those of one family are the same.
pub const families: List<List<Char>> = [
  ['\u{27}', '\u{2018}', '\u{2019}', '\u{2bc}'],
  ['\u{22}', '\u{201c}', '\u{201d}'],
  ['\u{2d}', '\u{2010}', '\u{2011}', '\u{2012}', '\u{2013}', '\u{2014}', '\u{2212}'],
]

// All of a percentage claim but the percentage.
pub data Printing { places: Size, sample: Int, mode: Text }

pub type Line =
  | percentage(name: Size, digits: i128, printing: Printing)
  | share(name: Size, digits: i128, printing: Printing, base: Size)  // The base is the sample.
  | exactly(name: Size, number: Int)
  | at_most(name: Size, limit: Int)
  | adds_to_number(parts: List<Size>, number: Int)
  | adds_to_count(parts: List<Size>, whole: Size)

// Long division, as on paper. The first digit that's cut off decides, unless it's a bare 5.
pub fn Printing.digits_of(self, count: Int) -> i128 {
  var digits = i128(count / @sample), left = i128(count % @sample)
  for _ in 0..@places + 3 {
    digits = 10 * digits + 10 * left / @sample
    left = 10 * left % @sample
  }

  (below, cut) = (digits / 10, digits % 10)
  if (cut == 0 and left == 0) or @mode == "truncate" { return below }
  if @mode == "ceiling" or cut > 5 or (cut == 5 and left > 0) { return below + 1 }
  if cut < 5 or @mode == "half-down" { return below }
  if @mode == "half-up" or below % 2 == 1 { below + 1 } else { below }
}

pub fn Printing.text(self, digits: i128) -> Text {
  var whole = digits, decimals = ""
  for _ in 0..@places {
    decimals = "{whole % 10}{decimals}"
    whole /= 10
  }

  if @places == 0 { "{whole}%" } else { "{whole}.{decimals}%" }
}

// The count that a claim is about. It's none for a line that links several.
pub fn Line.subject(self) -> Size? {
  match self {
    :percentage(name, _, _) | :exactly(name, _) | :at_most(name, _) => name
    :adds_to_number(_, _) | :adds_to_count(_, _) | :share(_, _, _, _) => none
  }
}

pub fn Line.holds(self, counts: [Int]) -> Bool {
  match self {
    :percentage(name, digits, printing) =>
      counts[name] <= printing.sample and printing.digits_of(counts[name]) == digits
    :share(name, digits, printing, base) => counts[base] >= 1
      and counts[name] <= counts[base]
      and Printing { ..printing, sample: counts[base] }.digits_of(counts[name]) == digits
    :exactly(name, number) => counts[name] == number
    :at_most(name, limit) => counts[name] <= limit
    :adds_to_number(parts, number) => parts.sum(part => i128(counts[part])) == number
    :adds_to_count(parts, whole) => parts.sum(part => i128(counts[part])) == counts[whole]
  }
}

fn sum_text(parts: [Size]) -> Text { parts.map(part => "c{part}").join(" + ") }

pub fn Line.text(self) -> Text {
  match self {
    :percentage(name, digits, printing) =>
      "c{name}: {printing.text(digits)} of {printing.sample} {printing.mode}"
    :share(name, digits, printing, base) =>
      "c{name}: {printing.text(digits)} of c{base} {printing.mode}"
    :exactly(name, number) => "c{name}: exactly {number}"
    :at_most(name, limit) => "c{name}: at most {limit}"
    :adds_to_number(parts, number) => "{sum_text(parts)} = {number}"
    :adds_to_count(parts, whole) => "{sum_text(parts)} = c{whole}"
  }
}

pub fn file_text(lines: [Line]) -> Text { lines.map(line => line.text()).join("\n") }

// Each count has a claim that keeps it in a window, which begins at its item of `starts`. The
// windows are narrow, so every choice can be tried however large the counts are.
pub data File { lines: List<Line>, starts: List<Int> }

// The counts in a name's window that fit all of the claims about it in `lines`.
pub fn File.fitting(self, lines: [Line], name: Size) -> List<Int> {
  claims = lines.filter(line => line.subject() == name)
  List.filled_by(window_size, step => @starts[name] + step).filter(count => {
    claims.all(line => line.holds(List.filled(name_count, count)))
  })
}

// Every choice of counts in the windows that meets all of `lines`.
pub fn File.solutions(self, lines: [Line]) -> List<List<Int>> {
  choices = List.filled_by(name_count, name => @fitting(lines, name))
  totals = lines.filter(line => line.subject() is none)
  var found = List<List<Int>>()
  for a in choices[0] {
    for b in choices[1] {
      for c in choices[2] {
        for d in choices[3] {
          if totals.all(line => line.holds([a, b, c, d])) { found.push([a, b, c, d]) }
        }
      }
    }
  }

  found
}

// Small counts are 0 to 3. Large ones are of any size, up to the largest that a file can hold.
pub type Scale = small | large

// A sample that `count` is in, with enough places that at most four counts print alike.
fn random_printing(edit rng: random.Rng, count: Int) -> Printing {
  var sample = [3, 7, 8, 16, 400][rng.below(5)], places: Size = 0
  if count > 3 {
    sample = count + 1 + rng.below(Int(min(3 * i128(count), Int.max_value() - count)))

    // Of a round sample, many counts fall exactly on a rounding boundary.
    if rng.below(2) == 0 and count < 10.pow(18) { sample = 4 * 10.pow("{count}".size) }
  }

  while 400 * i128(10.pow(places)) < sample { places += 1 }
  Printing {
    places: places + [0, 0, 0, 1, 1, 2, 3, 9][rng.below(8)],
    sample,
    mode: modes[rng.below(5)],
  }
}

// Mostly a true claim about `count`, and sometimes one about its neighbor or with a wrong digit.
fn random_claim(edit rng: random.Rng, name: Size, count: Int, can_be_limit: Bool) -> Line {
  if can_be_limit and rng.below(2) == 0 { return :at_most(name, count + rng.below(5)) }
  claimed = count + rng.below(8) / 7
  if rng.below(5) == 0 { return :exactly(name, claimed) }
  printing = random_printing(edit rng, count)
  :percentage(name, printing.digits_of(claimed) + rng.below(20) / 19, printing)
}

fn random_count(edit rng: random.Rng, scale: Scale) -> Int {
  if scale == :small or rng.below(8) == 0 { return rng.below(4) }
  if rng.below(10) == 0 { return Int.max_value() - 12 }
  4 + rng.below(4 * 10.pow(1 + rng.below(18)))
}

// Mostly the true share that the smaller of two counts is of the larger.
fn random_share(edit rng: random.Rng, hidden: [Int]) -> Line {
  var name: Size = rng.below(name_count)
  var base: Size = (name + 1 + rng.below(name_count - 1)) % name_count
  if hidden[name] > hidden[base] and rng.below(8) > 0 { swap(edit name, edit base) }
  places = random_printing(edit rng, hidden[base]).places
  printing = Printing {
    places,
    sample: max(hidden[base], 1) + rng.below(6) / 5,
    mode: modes[rng.below(5)],
  }

  :share(name, printing.digits_of(hidden[name]) + rng.below(10) / 9, printing, base)
}

// Claims and totals in any order, which some hidden counts come close to meeting.
pub fn random_file(edit rng: random.Rng, scale: Scale, share_count: Size = 0) -> File {
  var hidden = List<Int>(), lines = List<Line>()
  for _ in 0..name_count { hidden.push(random_count(edit rng, scale)) }

  // Large counts would never add up to another by chance.
  if scale == :large and rng.below(2) == 0 {
    hidden[2] = Int(min(i128(hidden[0]) + hidden[1] + rng.below(4) / 3, Int.max_value() - 12))
    lines.push(:adds_to_count([0, 1], 2))
  }

  for name, count in hidden { lines.push(random_claim(edit rng, name, count, count <= 3)) }
  for _ in 0..rng.below(6) {
    var names: List<Size> = List.filled_by(name_count, name => name)
    rng.shuffle(edit names)
    parts = copy names[1..2 + rng.below(3)]
    sum = parts.sum(part => i128(hidden[part])) + rng.below(4) / 3
    lines.push(match rng.below(6) {
      0 => random_claim(edit rng, names[0], hidden[names[0]], true)
      1 if scale == :small or rng.below(3) == 0 => :adds_to_count(parts, names[0])
      else => :adds_to_number(parts, Int(min(sum, Int.max_value())))
    })
  }

  for _ in 0..share_count { lines.push(random_share(edit rng, hidden)) }
  rng.shuffle(edit lines)
  File { lines, starts: hidden.map(count => max(count - 4, 0)) }
}

// A true claim that allows many counts, if the count is large.
fn loose_claim(edit rng: random.Rng, name: Size, count: Int) -> Line {
  if rng.below(3) == 0 { return :at_most(name, count + rng.below(count + 1)) }
  sample = count + 1 + rng.below(count + 1)
  printing = Printing { places: [0, 0, 1, 2][rng.below(4)], sample, mode: modes[rng.below(5)] }
  :percentage(name, printing.digits_of(count), printing)
}

// A possible file whose totals nest or form chains, but no ring: each shares just one count with
// those that were drawn before it. Its ranges are too wide to try every choice.
pub fn random_tree(edit rng: random.Rng) -> List<Line> {
  limit = 10.pow(1 + rng.below(16))
  var hidden: List<Int> = [rng.below(limit)], lines = List<Line>()
  for _ in 0..1 + rng.below(8) {
    first_new = hidden.size
    linked: Size = if rng.below(2) == 0 { first_new - 1 } else { rng.below(first_new) }
    if rng.below(2) == 0 {
      share = rng.below(hidden[linked] + 1)
      hidden.extend([share, hidden[linked] - share])
      lines.push(:adds_to_count([first_new, first_new + 1], linked))
      continue
    }

    for _ in 0..1 + rng.below(2) { hidden.push(rng.below(limit)) }
    var parts: List<Size> = [linked]
    for name in first_new..hidden.size { parts.push(name) }
    sum = parts.sum(part => hidden[part])
    if rng.below(2) == 0 {
      lines.push(:adds_to_number(parts, sum))
    } else {
      lines.push(:adds_to_count(parts, hidden.size))
      hidden.push(sum)
    }
  }

  for name, count in hidden { lines.push(loose_claim(edit rng, name, count)) }
  rng.shuffle(edit lines)
  lines
}

test "the drawn files have every kind of line, many places and the largest counts" {
  var rng = random.new(1), lines = List<Line>()
  for _ in 0..100 { lines.append(random_file(edit rng, :large).lines) }
  expect lines.any(line => line is :exactly(_, number) and number > 1 << 62)
  expect lines.any(line => line is :at_most(_, limit) and limit > 1 << 32)
  expect lines.any(line => line is :adds_to_number(_, number) and number == Int.max_value())
  expect lines.any(line => line is :adds_to_count(_, _))
  for places in 0..=18 {
    expect lines.any(line => line is :percentage(_, _, printing) and printing.places == places)
  }
}
