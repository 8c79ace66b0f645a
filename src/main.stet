// percent_check FILE
import cli
import io
import system
import ./conflicts
import ./groups
import ./parser
import ./report
import ./statements { Statement, are_impossible, have_own_lines }

// Tests whether rounded percentages could come from whole counts.
//
// FILE, or - for standard input, has one of these on each line:
//
//   NAME: 43% of 19 MODE    a percentage as printed, and its sample size
//   NAME: 43% of BASE MODE  a percentage of another count, whose NAME is BASE
//   NAME: exactly 8         a published count
//   NAME: at most 19        a count that wasn't published
//   A + B + C = 19          a total, which may also be a NAME
//   rounding: MODE          the MODE of every percentage that leaves its own out
//
// A BASE needs a claim of its own, and every size from 1 up that its claims allow is considered.
// MODE is half-up, half-down, half-even, truncate or ceiling. # starts a comment.
// Exits with 0 if the figures are possible, 1 if they aren't, and 2 for bad input.
data Options { file: cli.FileOrDash }

Options is cli.Cli { file as "FILE" }

table Exit    | code: u8 {
  possible    | 0
  impossible  | 1
  bad_input   | 2
  output_lost | 3
}

fn complain(exit: Exit, message: Str) -> u8 {
  io.report(exit.code, "percent_check: {system.unquoted_line(message)}")
}

fn judge(statements: [Statement]) -> (Exit, Text) {
  proved require have_own_lines(statements)
  claim (result.0 == :impossible) == are_impossible(statements)
  claim result.0 is :possible | :impossible
  claim result.1.starts_with(if are_impossible(statements) { "IMPOSSIBLE:" } else { "POSSIBLE:" })

  if groups.solve(statements) is some(counts) {
    return (:possible, report.possible(statements, counts))
  }

  (:impossible, report.impossible(conflicts.find(statements)))
}

fn main() -> u8 {
  // Given a valid command line, no exit code passes for a verdict unless the input was judged.
  claim cli.read called
  claim after cli.read returned _ { result == 2 or judge returned _ }
  claim after io.Reader.read_all returned _ { parser.parse called }
  claim after cli.read returned _ { result != 3 or io.with_stdout failed _ }

  // What is read is the whole input, and a file that is refused gets no report.
  claim before parser.parse(input) {
    last io.Reader.read_all returned contents and contents == input
  }

  claim before io.with_stdout(_) { parser.parse returned _ }
  claim if parser.parse failed _ { result == 2 and io.printed() == "" }

  // The exit code is the verdict on all of the lines, unless there's none or the report was lost.
  claim every parser.parse(_) returned statements {
    if statements.is_empty() {
      result == 2 and io.printed() == ""
    } else {
      result == 3 or result == if are_impossible(statements) { 1 } else { 0 }
    }
  }

  // That verdict's report is all that's printed.
  claim before judge(judged) {
    last parser.parse returned statements and judged == statements
  }

  claim every judge(_) returned verdict { result == 3 or io.printed() == verdict.1 }

  options = cli.read<Options>("percent_check") catch e { return cli.report(e) }
  input = io.reader_or_stdin(options.file.path()).read_all() catch e {
    return complain(:bad_input, "{e}")
  }

  statements = parser.parse(input) catch mistakes {
    for mistake in mistakes.all {
      _ = complain(:bad_input, "line {mistake.line}: {mistake.problem.message()}")
    }

    return Exit.bad_input.code
  }

  if statements.is_empty() { return complain(:bad_input, "there are no claims to test") }
  (exit, text) = judge(statements)
  io.with_stdout(add => add(text)) catch e { return complain(:output_lost, "output was lost: {e}") }
  exit.code
}
