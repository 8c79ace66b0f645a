// Compares the reports on drawn files with the model, which tries every choice of counts.
import random
import ./groups
import ./main { report_on }
import ./model { File, Scale, families, file_text, modes, random_file, random_tree }
import ./model_report { squeezed }
import ./parser
import ./report

// What a report says of one name. It `is_doubted` if an end of its range may not work.
data Row { count: Int, low: Int, high: Int, is_doubted: Bool }

// The rows of the report's last table, by name.
fn rows_in(text: Str) -> List<Row> {
  listed = text.cut_text("must be within\n").1 else panic("the report has no counts")
  listed.cut_text("\nThe search").0
    .lines()
    .sorted_by(row => row.cut(' ').0[1..].to_int() else panic("not a drawn name"))
    .map(row => {
      numbers = row.words().filter_map(word => word.to_int())
      is_doubted = text.contains("An end of the range for {row.cut(' ').0} may not work.")
      Row { count: numbers[0], low: numbers[1], high: numbers[numbers.size - 1], is_doubted }
    })
}

fn bases_of(file: File) -> List<Size> {
  file.lines.filter_map(line => if line is :share(_, _, _, base) { base } else { none })
}

// Compares the report on a possible file with all of its `working` counts, and returns its rows.
fn checked_rows(text: Str, file: File, working: [List<Int>]) -> List<Row> {
  expect squeezed(text).starts_with(model_report.start_of_possible(file))
  rows = rows_in(text)
  expect working.has(rows.map(row => row.count))
  for name, row in rows {
    values = working.map(counts => counts[name])
    expect values.all(value => row.low <= value <= row.high)
    if not bases_of(file).has(name) {
      expect not row.is_doubted
    } else if not row.is_doubted {
      expect values.has(row.low) and values.has(row.high)
    }
  }

  rows
}

// A possible file is `open` if a base has several working sizes. Otherwise its ranges are `exact`,
// unless it has `several_totals`, which may form a ring.
type Kind = impossible | open | several_totals | exact

// Compares the verdict on the file, and its counts and ranges, with trying every choice.
fn checked_kind(file: File) -> Kind {
  working = file.solutions(file.lines)
  (is_possible, text) = report_on(file_text(file.lines))
  expect is_possible == not working.is_empty()
  if not is_possible {
    expect text.starts_with("IMPOSSIBLE") and text.contains("Conflict 1.")
    return :impossible
  }

  expect not text.contains("The search")
  rows = checked_rows(text, file, working)
  if bases_of(file).any(base => working.any(counts => counts[base] != working[0][base])) {
    return :open
  }

  if file.lines.count(line => line.text().contains("=")) > 1 { return :several_totals }
  for name, row in rows {
    expect Set.of(working.map(counts => counts[name])).size == row.high - row.low + 1
  }

  :exact
}

test "the verdict, the counts and their ranges agree with trying every choice" {
  scale = each(Scale.all)
  var rng = random.new(each(4, 5, 6)), kinds = List<Kind>()
  for _ in 0..100 { kinds.push(checked_kind(random_file(edit rng, scale))) }
  expect 20 < kinds.count(kind => kind != :impossible) < 80  // Both verdicts were tried.
}

test "with named bases, the verdict, the counts and their ranges agree with trying every choice" {
  scale = each(Scale.all)
  var rng = random.new(each(0..4)), kinds = List<Kind>()
  for round in 0..800 {
    kinds.push(checked_kind(random_file(edit rng, scale, 1 + round % 3)))
  }

  // Each kind was tried.
  expect 50 < kinds.count(kind => kind != :impossible) < 400
  expect kinds.count(kind => kind == :open) > 3 and kinds.count(kind => kind == :exact) > 3
}

test "however soon the search is cut short, a base's ends work unless the report says otherwise" {
  scale = each(Scale.all)
  var rng = random.new(each(0..4)), warned_count = 0, exact_count = 0
  for round in 0..800 {
    file = random_file(edit rng, scale, 1 + round % 3)
    statements = parser.parse(file_text(file.lines))
    found = groups.solve(statements) else continue
    working = file.solutions(file.lines)
    for limit in [0, 30, 100, 300, 1000] {
      for name, row in checked_rows(report.possible(statements, found, limit), file, working) {
        if row.is_doubted {
          warned_count += 1
        } else if bases_of(file).has(name) {
          exact_count += 1
        }
      }
    }
  }

  expect warned_count > 0 and exact_count > 50  // Both were tried.
}

test "unless totals form a ring, both ends of each range work" {
  var rng = random.new(each(0..5))
  for _ in 0..30 {
    lines = random_tree(edit rng)
    for name, row in rows_in(report_on(file_text(lines)).1) {
      for end in [row.low, row.high] {
        pinned = lines + [:exactly(name, end)]
        (is_possible, text) = report_on(file_text(pinned))
        expect is_possible
        counts = rows_in(text).map(each => each.count)
        expect pinned.all(line => line.holds(counts))
      }
    }
  }
}

// Renames a drawn line's counts. Three have a mark from a family of their own, and one has none.
fn with_marks(edit rng: random.Rng, line: Str) -> Text {
  var text = line.replace("c3", "ab")
  for name, family in families {
    text = text.replace("c{name}", "a{family[rng.below(family.size)]}b")
  }

  text
}

test "the verdict is the same whichever quotes and dashes each line's names are typed with" {
  var rng = random.new(each(0..3)), possible_count = 0
  for _ in 0..100 {
    file = random_file(edit rng, :small)
    var typed = List<Text>()
    for line in file.lines { typed.push(with_marks(edit rng, line.text())) }
    is_possible = not file.solutions(file.lines).is_empty()
    expect report_on(typed.join("\n")).0 == is_possible
    if is_possible { possible_count += 1 }
  }

  expect 20 < possible_count < 80  // Both verdicts were tried.
}

test "a rounding line gives the report that blanking it and typing its mode does" {
  scale = each(Scale.all)
  var rng = random.new(each(0..3)), possible_count = 0, left_out_count = 0
  for round in 0..200 {
    mode = modes[rng.below(5)]
    var typed = random_file(edit rng, scale, round % 3).lines.map(line => line.text())
    var short = List<Text>()
    for line in typed {
      short.push(if rng.below(4) == 0 { line } else { line.trim_suffix(mode) })
    }

    left_out_count += short.count(line => not typed.has(line))
    at = rng.below(typed.size + 1)
    typed.insert(at, "")
    short.insert(at, "rounding: {mode}")

    verdict = report_on(short.join("\n"))
    expect verdict == report_on(typed.join("\n"))
    if verdict.0 { possible_count += 1 }
  }

  expect 20 < possible_count < 180 and left_out_count > 50  // Each kind was tried.
}
