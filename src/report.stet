// The wording of the answer.
import printf
import unicode
import ./conflicts { Findings }
import ./puzzles { Puzzle }
import ./rounding { Figure }
import ./spans { Span }
import ./statements { Counts, Statement, Whole }

fn describe(span: Span) -> Text {
  if span.is_empty() { return "none" }
  if span.low == span.high { "{span.low}" } else { "{span.low} to {span.high}" }
}

// The claims, each with the counts that fit it alone, and then the totals. Those stay out of the
// table because one may be thousands of names wide.
fn listing(statements: [Statement]) -> Text {
  var rows: List<List<Text>> = [["line", "claim", "fits alone"]], totals = ""
  for statement in statements {
    if statement.says is :about(about) {
      rows.push(["{statement.line}", statement.text(), describe(about.counts)])
    } else {
      totals.add(
        "{"{statement.line}".pad_start(4)}  {printf.replace_control_chars(statement.text())}\n"
      )
    }
  }

  claims = if rows.size > 1 { unicode.format_table(rows, [:right]) } else { "" }
  if totals.is_empty() { claims } else { "{claims}line  total\n{totals}" }
}

pub fn possible(statements: [Statement], counts: Counts) -> Text {
  narrowed = Puzzle.narrowed(statements)
  var rows: List<List<Text>> = [["name", "count", "must be within"]]
  for name in narrowed.numbering.names {
    rows.push([name, "{counts[name]}", describe(narrowed.span_of(name))])
  }

  "POSSIBLE: whole counts can meet every claim and total.\n\n{listing(statements)}\n"
    + "One set of counts that works:\n{unicode.format_table(rows, [:left, :right])}"
}

fn explain_figure(figure: Figure) -> Text {
  nearest = figure.nearest_counts().map(count => "{count} gives {figure.printed(count).text()}")
  "No count out of {figure.sample} gives {figure.percent.text()}: {nearest.join(" and ")}."
}

// For a conflict with one total, whose parts either overshoot it or fall short.
fn explain_total(conflict: [Statement], parts: [Text], whole: Whole) -> Text {
  puzzle = Puzzle.of(conflict)
  least = parts.sum(part => i128(puzzle.span_of(part).low))
  most = parts.sum(part => i128(puzzle.span_of(part).high))
  reach = match whole {
    :number(number) => Span { low: number, high: number }
    :named(name) => puzzle.span_of(name)
  }

  is_over = least > reach.high
  sum = if is_over { "at least {least}" } else { "at most {most}" }
  wanted = match whole {
    :number(number) => "the total is {number}"
    :named(name) if is_over => "{name} is at most {reach.high}"
    :named(name) => "{name} is at least {reach.low}"
  }

  "The parts add up to {sum}, but {wanted}."
}

fn explain(conflict: [Statement]) -> Text {
  if conflict is [only] and only.says is :about(about) and about.fact is :percentage(figure) {
    return explain_figure(figure)
  }

  totals = conflict.filter(statement => statement.says is :total(_, _))
  if totals.is_empty() { return "No count fits both claims." }
  if totals is [only] and only.says is :total(parts, whole) {
    return explain_total(conflict, parts, whole)
  }

  "No whole counts meet these {totals.size} totals together."
}

pub fn impossible(findings: Findings) -> Text {
  var text = "IMPOSSIBLE: no whole counts meet every claim and total.\n"
  for index, conflict in findings.conflicts {
    reason = printf.replace_control_chars(explain(conflict))
    text.add("\nConflict {index + 1}. {reason}\n{listing(conflict)}")
  }

  if not findings.rest.is_empty() {
    text.add("\nWithout those lines, the rest are possible:\n{listing(findings.rest)}")
  }

  text
}
