import ./parser

fn shown(input: Str, values: [Count]) -> List<Int> {
  var counts: Counts = Map()
  for at, value in values { counts[["a", "b", "c", "s"][at]] = value }
  lines_shown_by(counts, parser.parse(input)).keys().sorted()
}

const parts = "a: exactly 5\nb: exactly 1\nc: exactly 5\n"

test "every part of a total that can't be reached is needed" {
  expect shown(parts + "a + b + c = 12", [5, 1, 5]) == [1, 2, 3, 4]
  expect shown(parts + "a + b + c = 12", [6, 1, 5]) == [1, 2, 3, 4]
}

test "a part that would have to be negative isn't" {
  expect shown(parts + "a + b + c = 9", [5, 1, 5]) == [1, 3, 4]
}

test "a breach is followed through a subtotal" {
  expect shown(parts + "s: at most 99\na + b = s\ns + c = 12", [5, 1, 5, 6]) == [1, 2, 3, 5, 6]
}

test "counts that break two lines show nothing" {
  expect shown(parts + "a + b + c = 12", [4, 1, 5]) == []
}

test "neither of two claims that say the same is needed" {
  expect shown(parts + "a + b + c = 12\nb: at most 1", [5, 1, 5]) == [1, 3, 4]
}

test "a share is needed like any claim, but its base is never moved" {
  shares = "a: 50% of s half-up\nb: 10% of s half-up\nc: 30% of s half-up\ns: exactly 10\n"
  expect shown(shares + "a + b + c = s", [5, 1, 3, 10]) == [1, 2, 3, 5]
  expect shown(shares + "a + b + c = s", [0, 0, 0, 0]) == []
}
