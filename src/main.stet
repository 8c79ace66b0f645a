// percent_check FILE
import cli
import io
import system
import ./conflicts
import ./groups
import ./parser
import ./report
import ./statements { Statement, are_impossible, have_own_lines }

// Tests whether rounded percentages could come from whole counts.
//
// FILE, or - for standard input, has one of these on each line:
//
//   NAME: 43% of 19 MODE    a percentage as printed, and its sample size
//   NAME: exactly 8         a published count
//   NAME: at most 19        a count that wasn't published
//   A + B + C = 19          a total, which may also be a NAME
//
// MODE is half-up, half-down, half-even, truncate or ceiling. # starts a comment.
// Exits with 0 if the figures are possible, 1 if they aren't, and 2 for bad input.
data Options { file: cli.FileOrDash }

Options is cli.Cli { file as "FILE" }

table Exit    | code: u8 {
  possible    | 0
  impossible  | 1
  bad_input   | 2
  output_lost | 3
}

fn complain(exit: Exit, message: Str) -> u8 {
  io.report(exit.code, "percent_check: {system.unquoted_line(message)}")
}

fn judge(statements: [Statement]) -> (Exit, Text) {
  proved require have_own_lines(statements)
  claim (result.0 == :impossible) == are_impossible(statements)

  if groups.solve(statements) is some(counts) {
    return (:possible, report.possible(statements, counts))
  }

  (:impossible, report.impossible(conflicts.find(statements)))
}

fn main() -> u8 {
  options = cli.read<Options>("percent_check") catch e { return cli.report(e) }
  input = io.reader_or_stdin(options.file.path()).read_all() catch e {
    return complain(:bad_input, "{e}")
  }

  statements = parser.parse(input) catch mistakes {
    for mistake in mistakes.all {
      _ = complain(:bad_input, "line {mistake.line}: {mistake.problem.message()}")
    }

    return Exit.bad_input.code
  }

  if statements.is_empty() { return complain(:bad_input, "there are no claims to test") }
  (exit, text) = judge(statements)
  io.with_stdout(add => add(text)) catch e { return complain(:output_lost, "output was lost: {e}") }
  exit.code
}
