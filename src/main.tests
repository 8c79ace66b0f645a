// These tests run the real main on a simulated machine. They cover its verdicts, its lines' numbers
// and its help. Each other topic has a file called main_TOPIC.tests, which uses the helpers here.
import server/scenarios { CommandResult, run_command }
import ./rounding { Mode }

pub fn with_tool(scene: fn()) {
  scenarios.run(main, autostart: false, files: [("in", "yes: 42% of 19 half-up\n")], scene)
}

pub fn check(input: Str) -> CommandResult { run_command("-", input: input) }

// Whether the input is possible, and its report. This is quicker than running the whole command.
pub fn report_on(input: Str) -> (Bool, Text) {
  (exit, text) = judge(parser.parse(input))
  expect exit is :possible | :impossible
  (exit == :possible, text)
}

test "a possible file gets a set of counts" with scenarios {
  input = """
    yes: 43% of 200 half-up
    no: 52% of 200 half-up
    unsure: 4% of 200 half-up
    yes + no + unsure = 198
    """
  stdout = """
    POSSIBLE: whole counts can meet every claim and total.

    line  claim                      fits alone
       1  yes: 43% of 200 half-up    85 to 86
       2  no: 52% of 200 half-up     103 to 104
       3  unsure: 4% of 200 half-up  7 to 8
    line  total
       4  yes + no + unsure = 198

    One set of counts that works:
    name    count  must be within
    yes        86  86
    no        104  104
    unsure      8  8

    """
  with_tool(() => { expect check(input) == CommandResult { stdout } })
}

test "an impossible file gets each of its conflicts" with scenarios {
  input = """
    agree: 43% of 19 half-up
    yes: 33% of 100 half-up
    no: 66% of 100 half-up
    yes + no = 100
    other: 40.0% of 20 truncate
    """
  stdout = """
    IMPOSSIBLE: no whole counts meet every claim and total.

    Conflict 1. No count out of 19 gives 43%: 8 gives 42% and 9 gives 47%.
    line  claim                     fits alone
       1  agree: 43% of 19 half-up  none

    Conflict 2. The parts add up to at most 99, but the total is 100.
    line  claim                    fits alone
       2  yes: 33% of 100 half-up  33
       3  no: 66% of 100 half-up   66
    line  total
       4  yes + no = 100

    Without those lines, the rest are possible:
    line  claim                        fits alone
       5  other: 40.0% of 20 truncate  8

    """
  with_tool(() => {
    expect check(input) == CommandResult { exit_code: 1, stdout }
  })
}

test "totals that conflict with each other are listed without their claims" with scenarios {
  input = """
    a: at most 9
    b: at most 9
    c: at most 9
    a + b = 5
    b + c = 5
    a + c = 5
    """
  stdout = """
    IMPOSSIBLE: no whole counts meet every claim and total.

    Conflict 1. No whole counts meet these 3 totals together.
    line  total
       4  a + b = 5
       5  b + c = 5
       6  a + c = 5

    Without those lines, the rest are possible:
    line  claim         fits alone
       1  a: at most 9  0 to 9
       2  b: at most 9  0 to 9
       3  c: at most 9  0 to 9

    """
  with_tool(() => {
    expect check(input) == CommandResult { exit_code: 1, stdout }
  })
}

test "parts that are above a named whole say what that is at most" with scenarios {
  input = """
    yes: 60% of 50 half-up
    no: 44% of 50 half-up
    asked: at most 50
    yes + no = asked
    """
  stdout = """
    IMPOSSIBLE: no whole counts meet every claim and total.

    Conflict 1. The parts add up to at least 52, but asked is at most 50.
    line  claim                   fits alone
       1  yes: 60% of 50 half-up  30
       2  no: 44% of 50 half-up   22
       3  asked: at most 50       0 to 50
    line  total
       4  yes + no = asked

    """
  with_tool(() => {
    expect check(input) == CommandResult { exit_code: 1, stdout }
  })
}

test "the exit code gives the verdict" with scenarios {
  with_tool(() => {
    expect run_command("in").exit_code == 0
    expect check("yes: 43% of 19 half-up").exit_code == 1
  })
}

test "a comment doesn't hide the claim after a pasted line break" with scenarios {
  with_tool(() => {
    expect check("yes: 43% of 100 half-up # page 3\u{2028}yes: 52% of 100 half-up").exit_code == 1
  })
}

test "a form feed at the start of a file doesn't change its lines' numbers" with scenarios {
  stdout = """
    IMPOSSIBLE: no whole counts meet every claim and total.

    Conflict 1. No count out of 19 gives 43%: 8 gives 42% and 9 gives 47%.
    line  claim                     fits alone
       1  agree: 43% of 19 half-up  none

    Without those lines, the rest are possible:
    line  claim             fits alone
       2  other: exactly 1  1

    """
  with_tool(() => {
    expect check("\u{c}agree: 43% of 19 half-up\n\u{c}other: exactly 1\n")
      == CommandResult { exit_code: 1, stdout }
    refused = check("\u{c}\nmen: at most 100\nyes: 40% of mne half-up\n")
    expect refused.exit_code == 2
    expect refused.stderr.contains("line 3: no line gives a claim about \"mne\"")
  })
}

test "the help names every mode, and shows a named base" with scenarios {
  with_tool(() => {
    help = run_command("--help").stdout
    for mode in Mode.all { expect help.contains(mode.word) }
    expect help.contains("43% of BASE MODE")
  })
}

test "the help shows the rounding line" with scenarios {
  with_tool(() => {
    expect run_command("--help").stdout.contains("rounding: MODE")
  })
}
