fn figure(percent: Str, sample: SampleSize, mode: Mode) -> Figure {
  Figure { percent: Percent.parse(percent) else panic("not a percentage"), sample, mode }
}

fn only(count: Int) -> Span { Span { low: count, high: count } }

test "43% of 19 is only possible by rounding up" {
  expect figure("43", 19, each(Mode.half_up, :half_down, :half_even, :truncate)).counts().is_empty()
  expect figure("43", 19, :ceiling).counts() == only(8)
}

test "a value on a boundary falls as the mode says" {
  // Of 200, 25 is 12.5% and 27 is 13.5%.
  expect figure("13", 200, :half_up).counts() == Span { low: 25, high: 26 }
  expect figure("13", 200, :half_down).counts() == Span { low: 26, high: 27 }
  expect figure("13", 200, :half_even).counts() == only(26)
  expect figure("12", 200, :half_even).counts() == Span { low: 23, high: 25 }
  expect figure("13", 200, :truncate).counts() == Span { low: 26, high: 27 }
  expect figure("13", 200, :ceiling).counts() == Span { low: 25, high: 26 }
}

test "values that floating point gets wrong" {
  expect figure("29", 100, :truncate).counts() == only(29)
  expect figure("7", 100, :ceiling).counts() == only(7)
  expect figure("1.01", 20_000, :half_up).counts() == Span { low: 201, high: 202 }
}

test "40 and 40.0 are different figures" {
  expect figure("40", 1000, :half_up).counts() == Span { low: 395, high: 404 }
  expect figure("40.0", 1000, :half_up).counts() == only(400)
  expect figure("40", 47, :half_up).counts() == only(19)
  expect figure("40.0", 47, :half_up).counts().is_empty()
}

test "no count is negative or above its sample" {
  expect figure("0", 1000, :half_up).counts() == Span { low: 0, high: 4 }
  expect figure("100", 1000, :half_up).counts() == Span { low: 995, high: 1000 }
  expect figure("101", 1000, each(Mode.all)).counts().is_empty()
}

test "the largest sample, and more digits than a machine number holds" {
  largest = Int.max_value()
  expect figure("100", largest, :truncate).counts() == only(largest)
  expect figure("0", largest, :ceiling).counts() == only(0)
  expect figure("101", largest, :half_up).counts().is_empty()
  expect figure("66.{"6".repeat(60)}7", 3, :half_up).counts() == only(2)
  expect figure("66.{"6".repeat(60)}7", 3, :truncate).counts().is_empty()
}

test "a percentage keeps its places" {
  text = each("0", "40", "40.0", "0.05", "100.00")
  expect Percent.parse(text)?.text() == "{text}%"
  expect Percent.parse(".5")?.text() == "0.5%"
}

test "what isn't a plain decimal is refused" {
  expect Percent.parse(each("", ".", "4.", "-4", "+4", "4,5", "1e1", "4.5.6", "4 5")) is none
}

// This goes by the distance from the printed value, where the program divides.
fn is_near_enough(count: Int, sample: Int, digits: Int, scale: Int, mode: Mode) -> Bool {
  excess = count * scale - digits * sample
  match mode {
    :half_up => -sample <= 2 * excess < sample
    :half_down => -sample < 2 * excess <= sample
    :half_even => 2 * excess.abs() < sample or (2 * excess.abs() == sample and digits % 2 == 0)
    :truncate => 0 <= excess < sample
    :ceiling => -sample < excess <= 0
  }
}

test "every figure of a small sample agrees with a plain model" {
  mode = each(Mode.all)
  sample = each(1, 2, 3, 8, 16, 19, 40, 80, 200, 400)
  places = each(0, 1)
  scale = 10.pow(places + 2)
  for digits in 0..=scale + 1 {
    percent = Percent { digits: Nat.from_u64(u64(digits)), places }
    counts = Figure { percent, sample, mode }.counts()
    for count in 0..=sample {
      expect counts.has(count) == is_near_enough(count, sample, digits, scale, mode)
    }
  }
}
