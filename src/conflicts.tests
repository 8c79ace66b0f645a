import random
import ./model { Line, Scale, file_text, name_count, random_file }
import ./parser

fn conflict_lines(input: Str) -> List<List<Int>> {
  find(parser.parse(input)).conflicts.map(conflict => conflict.map(statement => statement.line))
}

test "a possible file has no conflicts" {
  expect conflict_lines("a: 42% of 19 half-up\nb: at most 19\na + b = 19") == []
}

test "each claim that is impossible alone is a conflict by itself" {
  expect conflict_lines("a: 43% of 19 half-up\na: 44% of 19 half-up\nb: 1% of 2 ceiling\na + b = 5")
    == [[1], [2], [3]]
}

test "a claim that is impossible alone doesn't drag in another about the same count" {
  expect conflict_lines("a: 43% of 19 half-up\na: exactly 5") == [[1]]
}

test "only the claims that disagree are blamed" {
  expect conflict_lines("a: exactly 3\na: at most 9\nb: exactly 1\na: at most 2\na + b = 4")
    == [[1, 4]]
}

test "a part that makes no difference to a total's conflict is left out" {
  parts = "a: 60% of 100 half-up\nb: 1% of 100 half-up\nc: 50% of 100 half-up\n"
  expect conflict_lines(parts + "a + b + c = 100") == [[1, 3, 4]]
  expect conflict_lines(parts + "a + b + c = 110") == [[1, 2, 3, 4]]
  expect conflict_lines(parts + "a + b + c = 112") == [[1, 2, 3, 4]]
}

test "totals may conflict with each other, whatever the claims say" {
  cells = "a: at most 9\nb: at most 9\nc: at most 9\nd: at most 9\n"
  expect conflict_lines(cells + "a + b = 5\nc + d = 5\na + c = 5\nb + d = 6") == [[5, 6, 7, 8]]
  expect conflict_lines(cells + "a + b = 5\nb + c = 5\nc + d = 5\na + c = 5") == [[5, 6, 8]]
}

test "half a person is found among billions when a total, and not a claim, holds a count at 0" {
  input = """
    a + b + c + d + refused = 999999999
    c + d + e + f = 999999999
    a + b + e + f = 999999999
    refused + absent = 0
    refused: 0% of 1000000000 half-up
    absent: 0% of 1000000000 half-up

    """
  claims = ["a", "b", "c", "d", "e", "f"].map(name => "{name}: at most 1000000000\n").join("")
  expect conflict_lines(input + claims) == [[1, 2, 3, 4]]
}

// Whether the solver finds counts for these lines, which the model then has to agree with.
fn is_shown_possible(statements: [Statement], lines: [Line]) -> Bool {
  found = groups.solve(statements) else return false
  counts = List.filled_by(name_count, name => Int(found.get("c{name}") else 0))
  counts.all(count => count >= 0) and statements.all(each => lines[each.line - 1].holds(counts))
}

test "by the model, each conflict is impossible and needs all of its lines" {
  scale = each(Scale.all)
  var rng = random.new(each(0..20)), tangled_count = 0
  for round in 0..130 {
    file = random_file(edit rng, scale, if round < 100 { 0 } else { 1 + round % 3 })
    lines = file.lines
    var rest = parser.parse(file_text(lines))
    found = find(rest)
    for conflict in found.conflicts {
      expect file.solutions(conflict.map(each => lines[each.line - 1])).is_empty()
      for dropped in conflict {
        expect is_shown_possible(conflict.filter(each => each != dropped), lines)
        expect rest.has(dropped)
        rest.retain(each => each != dropped)
      }

      if conflict.count(each => each.says is :total(_, _)) > 1 { tangled_count += 1 }
    }

    expect found.rest == rest
    expect is_shown_possible(rest, lines)
  }

  expect tangled_count >= 3
}

test "the rest may still conflict after a conflict has taken the claims about many bases" {
  (other, conflict_count) = each((40, 1), (39, 2))
  var lines = List<Text>()
  for seat in 0..20 {
    lines.extend(["d{seat}: exactly 100", "a{seat}: 10% of d{seat} half-up"])
  }

  lines.push(List.filled_by(20, seat => "a{seat}").join(" + ") + " = 201")
  lines.extend(["b: 60% of d0 half-up", "c: {other}% of d0 half-up", "e: at most 0"])
  lines.extend(["f + e = d0", "b + c = f", "f: at most 999"])
  found = conflict_lines(lines.join("\n"))
  expect found.size == conflict_count and found[0].size == 41
}

test "however little effort a line gets at first, each that is left is needed" {
  scale = each(Scale.all)
  var rng = random.new(each(0..4)), conflict_count = 0
  for round in 0..150 {
    file = random_file(edit rng, scale, 1 + round % 3)
    statements = parser.parse(file_text(file.lines))
    if groups.solve(statements) is not none { continue }
    allowance = rng.below(300)
    conflict = shrink(shortcuts.thin_out(statements, allowance), allowance)
    expect file.solutions(conflict.map(each => file.lines[each.line - 1])).is_empty()
    for dropped in conflict {
      expect is_shown_possible(conflict.filter(each => each != dropped), file.lines)
    }

    conflict_count += 1
  }

  expect conflict_count > 50
}
