// The wording of the answer.
import unicode
import ./spans { Span }
import ./statements { Counts, Statement }

fn describe(span: Span) -> Text {
  if span.is_empty() { return "none" }
  if span.low == span.high { "{span.low}" } else { "{span.low} to {span.high}" }
}

// Each statement, with the counts that fit it alone if it's a claim.
fn statement_table(statements: [Statement]) -> Text {
  var rows: List<List<Text>> = [["line", "claim", "fits alone"]]
  for statement in statements {
    if statement.says is :about(about) {
      rows.push(["{statement.line}", statement.text(), describe(about.counts)])
    }
  }

  unicode.format_table(rows, [:right])
}

pub fn possible(statements: [Statement], counts: Counts) -> Text {
  var rows: List<List<Text>> = [["name", "count"]]
  for name, count in counts { rows.push([name, "{count}"]) }
  "POSSIBLE: whole counts can meet every claim and total.\n\n{statement_table(statements)}\n"
    + "One set of counts that works:\n{unicode.format_table(rows, [:left, :right])}"
}

pub fn impossible(statements: [Statement]) -> Text {
  "IMPOSSIBLE: no whole counts meet every claim and total.\n\n{statement_table(statements)}"
}
