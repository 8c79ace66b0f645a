// The wording of the answer.
import printf
import unicode
import ./conflicts { Findings }
import ./puzzles { Puzzle, SizeRanges }
import ./size_ranges
import ./reasons { Neighbor, Reason }
import ./shrinking { is_conflict }
import ./spans { Span }
import ./statements { Counts, Statement, Whole, are_all_true, have_own_lines }

fn describe(span: Span) -> Text {
  if span.is_empty() { return "none" }
  if span.low == span.high { "{span.low}" } else { "{span.low} to {span.high}" }
}

// The claims, each with the counts that fit it alone, and then the totals. Those stay out of the
// table because one may be thousands of names wide.
fn listing(statements: [Statement]) -> Text {
  var rows: List<List<Text>> = [["line", "claim", "fits alone"]], totals = ""
  for statement in statements {
    line = "{statement.line}"
    match statement.says {
      :about(about) => rows.push([line, statement.text(), describe(about.counts)])
      :share(share) => rows.push([line, statement.text(), "depends on {share.base}"])
      :total(_, _) =>
        totals.add("{line.pad_start(4)}  {printf.replace_control_chars(statement.text())}\n")
    }
  }

  claims = if rows.size > 1 { unicode.format_table(rows, [:right]) } else { "" }
  if totals.is_empty() { claims } else { "{claims}line  total\n{totals}" }
}

// A line for each base whose range isn't exact.
fn warnings(sizes: SizeRanges) -> Text {
  lines = sizes.filter_map((base, range) => {
    if range.is_exact { return none }
    "An end of the range for {printf.replace_control_chars(base)} may not work.\n"
  })

  if lines.is_empty() { return "" }
  "\nThe search for the smallest and largest sizes was cut short. No size outside a range works.\n"
    + lines.join("")
}

// `limit` is the effort to spend on the bases' ranges.
pub fn possible(
  statements: [Statement],
  counts: Counts,
  limit: Int = size_ranges.usual_limit,
) -> Text {
  proved require are_all_true(statements, SpecMap.of(counts))

  sizes = size_ranges.of_bases(statements, counts, limit)
  narrowed = Puzzle.narrowed(statements, sizes)
  var rows: List<List<Text>> = [["name", "count", "must be within"]]
  for name in narrowed.numbering.names {
    rows.push([name, "{counts[name]}", describe(narrowed.span_of(name))])
  }

  "POSSIBLE: whole counts can meet every claim and total.\n\n{listing(statements)}\n"
    + "One set of counts that works:\n{unicode.format_table(rows, [:left, :right])}"
    + warnings(sizes)
}

fn gives(neighbor: Neighbor) -> Text { "{neighbor.count} gives {neighbor.printed.text()}" }

// `bound` is how a count that is the whole is limited, such as "at most".
fn describe_whole(whole: Whole, bound: Str, limit: Int) -> Text {
  match whole {
    :number(_) => "the total is {limit}"
    :named(name) => "{name} is {bound} {limit}"
  }
}

fn explain(conflict: [Statement]) -> Text {
  proved require is_conflict(conflict) and have_own_lines(conflict)

  match Reason.of(conflict) {
    :skipped(figure, below, above) => {
      nearest = if above is some(next) { "{gives(below)} and {gives(next)}" } else { gives(below) }
      "No count out of {figure.sample} gives {figure.percent.text()}: {nearest}."
    }
    :claims_disagree => "No count fits both claims."
    :parts_too_large(least, whole, limit) =>
      "The parts add up to at least {least}, but {describe_whole(whole, "at most", limit)}."
    :parts_too_small(most, whole, limit) =>
      "The parts add up to at most {most}, but {describe_whole(whole, "at least", limit)}."
    :totals_disagree(total_count) => "No whole counts meet these {total_count} totals together."
    :fits_no_base(share) => "No count gives {share.percent.text()} of {share.base}."
    :fits_no_size(share, sizes) =>
      "No count gives {share.percent.text()} when {share.base} is {describe(sizes)}."
    :lines_disagree(line_count) => "No whole counts meet these {line_count} lines together."
  }
}

pub fn impossible(findings: Findings) -> Text {
  proved require every conflict in findings.conflicts {
    is_conflict(conflict) and have_own_lines(conflict)
  }

  var text = "IMPOSSIBLE: no whole counts meet every claim and total.\n"
  for index, conflict in findings.conflicts {
    reason = printf.replace_control_chars(explain(conflict))
    text.add("\nConflict {index + 1}. {reason}\n{listing(conflict)}")
  }

  if not findings.rest.is_empty() {
    text.add("\nWithout those lines, the rest are possible:\n{listing(findings.rest)}")
  }

  text
}
