// These tests run the real main on a simulated machine.
import server/scenarios { CommandResult, run_command }
import ./model { modes }
import ./rounding { Mode }

fn with_tool(scene: fn()) {
  scenarios.run(main, autostart: false, files: [("in", "yes: 42% of 19 half-up\n")], scene)
}

fn check(input: Str) -> CommandResult { run_command("-", input: input) }

// Whether the input is possible, and its report. This is quicker than running the whole command.
pub fn report_on(input: Str) -> (Bool, Text) {
  (exit, text) = judge(parser.parse(input))
  expect exit is :possible | :impossible
  (exit == :possible, text)
}

test "a possible file gets a set of counts" with scenarios {
  input = """
    yes: 43% of 200 half-up
    no: 52% of 200 half-up
    unsure: 4% of 200 half-up
    yes + no + unsure = 198
    """
  stdout = """
    POSSIBLE: whole counts can meet every claim and total.

    line  claim                      fits alone
       1  yes: 43% of 200 half-up    85 to 86
       2  no: 52% of 200 half-up     103 to 104
       3  unsure: 4% of 200 half-up  7 to 8
    line  total
       4  yes + no + unsure = 198

    One set of counts that works:
    name    count  must be within
    yes        86  86
    no        104  104
    unsure      8  8

    """
  with_tool(() => { expect check(input) == CommandResult { stdout } })
}

test "an impossible file gets each of its conflicts" with scenarios {
  input = """
    agree: 43% of 19 half-up
    yes: 33% of 100 half-up
    no: 66% of 100 half-up
    yes + no = 100
    other: 40.0% of 20 truncate
    """
  stdout = """
    IMPOSSIBLE: no whole counts meet every claim and total.

    Conflict 1. No count out of 19 gives 43%: 8 gives 42% and 9 gives 47%.
    line  claim                     fits alone
       1  agree: 43% of 19 half-up  none

    Conflict 2. The parts add up to at most 99, but the total is 100.
    line  claim                    fits alone
       2  yes: 33% of 100 half-up  33
       3  no: 66% of 100 half-up   66
    line  total
       4  yes + no = 100

    Without those lines, the rest are possible:
    line  claim                        fits alone
       5  other: 40.0% of 20 truncate  8

    """
  with_tool(() => {
    expect check(input) == CommandResult { exit_code: 1, stdout }
  })
}

test "the exit code gives the verdict" with scenarios {
  with_tool(() => {
    expect run_command("in").exit_code == 0
    expect check("yes: 43% of 19 half-up").exit_code == 1
  })
}

test "an invisible character in a name doesn't let two claims contradict each other"
    with scenarios {
  with_tool(() => {
    expect check("yes: 43% of 100 half-up\nyes\u{200b}: 52% of 100 half-up").exit_code == 1
  })
}

test "a curly apostrophe doesn't let two claims contradict each other" with scenarios {
  input = "don't know: 12% of 1000 half-up\ndon\u{2019}t know: 21% of 1000 half-up\n"
  stdout = """
    IMPOSSIBLE: no whole counts meet every claim and total.

    Conflict 1. No count fits both claims.
    line  claim                            fits alone
       1  don't know: 12% of 1000 half-up  115 to 124
       2  don't know: 21% of 1000 half-up  205 to 214

    """
  with_tool(() => {
    expect check(input) == CommandResult { exit_code: 1, stdout }
  })
}

test "a name in curly quotes is the same count in straight ones" with scenarios {
  input = "“Yes”: 43% of 1000 half-up\n\"yes\": 21.7% of 2000 truncate\n"
  stdout = """
    POSSIBLE: whole counts can meet every claim and total.

    line  claim                          fits alone
       1  “Yes”: 43% of 1000 half-up     425 to 434
       2  “Yes”: 21.7% of 2000 truncate  434 to 435

    One set of counts that works:
    name   count  must be within
    “Yes”    434  434

    """
  with_tool(() => { expect check(input) == CommandResult { stdout } })
}

test "a claim serves a total that spells its name with another dash" with scenarios {
  input = """
    18\u{2013}24: 43% of 100 half-up
    25-34: at most 100
    18\u{2014}34: exactly 60
    18-24 + 25\u{2011}34 = 18\u{2212}34
    """
  stdout = """
    POSSIBLE: whole counts can meet every claim and total.

    line  claim                      fits alone
       1  18–24: 43% of 100 half-up  43
       2  25-34: at most 100         0 to 100
       3  18—34: exactly 60          60
    line  total
       4  18–24 + 25-34 = 18—34

    One set of counts that works:
    name   count  must be within
    18–24     43  43
    25-34     17  17
    18—34     60  60

    """
  with_tool(() => { expect check(input) == CommandResult { stdout } })
}

test "names that differ by more than the kind of quote or dash are other counts" with scenarios {
  input = """
    don't know: exactly 1
    dont know: exactly 2
    don"t know: exactly 3
    18-24: exactly 4
    18 - 24: exactly 5
    """
  stdout = """
    POSSIBLE: whole counts can meet every claim and total.

    line  claim                  fits alone
       1  don't know: exactly 1  1
       2  dont know: exactly 2   2
       3  don"t know: exactly 3  3
       4  18-24: exactly 4       4
       5  18 - 24: exactly 5     5

    One set of counts that works:
    name        count  must be within
    don't know      1  1
    dont know       2  2
    don"t know      3  3
    18-24           4  4
    18 - 24         5  5

    """
  with_tool(() => { expect check(input) == CommandResult { stdout } })
}

test "a dash doesn't hide a repeated name or a number, or pass in a mode" with scenarios {
  (input, message) = each(
    (
      "18-24: at most 100\n18\u{2013}24: at most 100\n18-24 + 18\u{2013}24 = 100\n",
      "line 3: \"18-24\" is in this total twice",
    ),
    (
      "\u{2212}5: at most 3\n",
      "line 1: \"\u{2212}5\" can't be a name, since it looks like a number or holds : + or =",
    ),
    (
      "yes: 43% of 1000 half\u{2013}up\n",
      "line 1: \"half\u{2013}up\" isn't a rounding mode; use one of {modes.join(", ")}",
    ),
  )
  with_tool(() => {
    expect check(input) == CommandResult { exit_code: 2, stderr: "percent_check: {message}\n" }
  })
}

test "a comment doesn't hide the claim after a pasted line break" with scenarios {
  with_tool(() => {
    expect check("yes: 43% of 100 half-up # page 3\u{2028}yes: 52% of 100 half-up").exit_code == 1
  })
}

test "bad input gets an error for each bad line, and no verdict" with scenarios {
  stderr = """
    percent_check: line 1: the rounding mode is missing, and is never guessed; add one of half-up, half-down, half-even, truncate, ceiling
    percent_check: line 3: "43" isn't a percentage such as 43% or 40.0%

    """
  with_tool(() => {
    expect check("a: 42% of 19\nb: 43% of 19 half-up\nc: 43 of 19 half-up")
      == CommandResult { exit_code: 2, stderr }
  })
}

test "a missing or empty file gets no verdict" with scenarios {
  with_tool(() => {
    expect run_command("x")
      == CommandResult { exit_code: 2, stderr: "percent_check: \"x\": no such file or folder\n" }
    expect check("# nothing yet\n")
      == CommandResult { exit_code: 2, stderr: "percent_check: there are no claims to test\n" }
    expect run_command("").exit_code == 2
  })
}

test "a base gets the one size that fits the whole poll" with scenarios {
  input = """
    men: 48% of 1000 half-up
    women: 52% of 1000 half-up
    men + women = 1000
    yes men: 40.3% of men half-up
    yes women: 49.8% of women half-up
    yes: 45.3% of 1000 half-up
    yes men + yes women = yes
    """
  stdout = """
    POSSIBLE: whole counts can meet every claim and total.

    line  claim                              fits alone
       1  men: 48% of 1000 half-up           475 to 484
       2  women: 52% of 1000 half-up         515 to 524
       4  yes men: 40.3% of men half-up      depends on men
       5  yes women: 49.8% of women half-up  depends on women
       6  yes: 45.3% of 1000 half-up         453
    line  total
       3  men + women = 1000
       7  yes men + yes women = yes

    One set of counts that works:
    name       count  must be within
    men          476  476
    women        524  524
    yes men      192  192
    yes women    261  261
    yes          453  453

    """
  with_tool(() => { expect check(input) == CommandResult { stdout } })
}

test "a base may be a share itself, and is shown as it was first spelled" with scenarios {
  input = """
    agree: 67% of Out of work half-up
    out of work: 12% of 18 to 24 half-even
    18 TO 24: at most 24
    """
  stdout = """
    POSSIBLE: whole counts can meet every claim and total.

    line  claim                                   fits alone
       1  agree: 67% of Out of work half-up       depends on Out of work
       2  Out of work: 12% of 18 to 24 half-even  depends on 18 to 24
       3  18 to 24: at most 24                    0 to 24

    One set of counts that works:
    name         count  must be within
    agree            2  2
    Out of work      3  3
    18 to 24        24  24

    """
  with_tool(() => { expect check(input) == CommandResult { stdout } })
}

test "a base has one size for all of its shares" with scenarios {
  input = """
    men: 48% of 1000 half-up
    yes men: 40.3% of men half-up
    no men: 40.2% of men half-up
    """
  stdout = """
    IMPOSSIBLE: no whole counts meet every claim and total.

    Conflict 1. No whole counts meet these 3 lines together.
    line  claim                          fits alone
       1  men: 48% of 1000 half-up       475 to 484
       2  yes men: 40.3% of men half-up  depends on men
       3  no men: 40.2% of men half-up   depends on men

    """
  with_tool(() => {
    expect check(input) == CommandResult { exit_code: 1, stdout }
  })
}

test "a share that fits none of its base's sizes says what they are" with scenarios {
  input = """
    nurses: exactly 19
    a: 43% of nurses half-up
    doctors: 3% of 500 truncate
    b: 43% of doctors half-up
    porters: exactly 0
    c: 0% of porters half-up
    d: 101% of nurses half-up
    """
  stdout = """
    IMPOSSIBLE: no whole counts meet every claim and total.

    Conflict 1. No count out of 19 gives 43%: 8 gives 42% and 9 gives 47%.
    line  claim                     fits alone
       1  nurses: exactly 19        19
       2  a: 43% of nurses half-up  depends on nurses

    Conflict 2. No count gives 43% when doctors is 15 to 19.
    line  claim                        fits alone
       3  doctors: 3% of 500 truncate  15 to 19
       4  b: 43% of doctors half-up    depends on doctors

    Conflict 3. No count gives 0% when porters is 0.
    line  claim                     fits alone
       5  porters: exactly 0        0
       6  c: 0% of porters half-up  depends on porters

    Conflict 4. No count gives 101% of nurses.
    line  claim                      fits alone
       7  d: 101% of nurses half-up  depends on nurses

    """
  with_tool(() => {
    expect check(input) == CommandResult { exit_code: 1, stdout }
  })
}

test "shares that can't add up to their base conflict at any size" with scenarios {
  input = """
    people: at most 9000000000
    yes: 60% of people half-up
    no: 39% of people half-up
    yes + no = people
    """
  stdout = """
    IMPOSSIBLE: no whole counts meet every claim and total.

    Conflict 1. No whole counts meet these 3 lines together.
    line  claim                       fits alone
       2  yes: 60% of people half-up  depends on people
       3  no: 39% of people half-up   depends on people
    line  total
       4  yes + no = people

    Without those lines, the rest are possible:
    line  claim                       fits alone
       1  people: at most 9000000000  0 to 9000000000

    """
  with_tool(() => {
    expect check(input) == CommandResult { exit_code: 1, stdout }
  })
}

test "a share needs a mode, and another count with a claim as its base" with scenarios {
  (input, message) = each(
    (
      "young men: at most 100\nyes: 40% of young men\n",
      "\"men\" isn't a rounding mode; use one of {modes.join(", ")}",
    ),
    (
      "men: at most 100\nyes: 40% of mne half-up\n",
      "no line gives a claim about \"mne\"; if it wasn't published, add `mne: at most N`",
    ),
    ("men: at most 100\nmen: 100% of Men half-up\n", "\"men\" can't be its own base"),
  )
  with_tool(() => {
    expect check(input)
      == CommandResult { exit_code: 2, stderr: "percent_check: line 2: {message}\n" }
  })
}

test "a rounding line gives its mode to the percentages, and isn't listed" with scenarios {
  input = """
    rounding: half-up
    yes: 63% of 8
    no: 38% of 8
    yes + no = 8
    """
  stdout = """
    POSSIBLE: whole counts can meet every claim and total.

    line  claim                  fits alone
       2  yes: 63% of 8 half-up  5
       3  no: 38% of 8 half-up   3
    line  total
       4  yes + no = 8

    One set of counts that works:
    name  count  must be within
    yes       5  5
    no        3  3

    """
  with_tool(() => { expect check(input) == CommandResult { stdout } })
}

test "a rounding line may come last, with spaces and a comment" with scenarios {
  input = """
    yes: 63% of 8
    no: 38% of 8
    yes + no = 8
      rounding :  half-even  # from the footnote
    """
  stdout = """
    IMPOSSIBLE: no whole counts meet every claim and total.

    Conflict 1. No count out of 8 gives 63%: 5 gives 62% and 6 gives 75%.
    line  claim                    fits alone
       1  yes: 63% of 8 half-even  none

    Without those lines, the rest are possible:
    line  claim                   fits alone
       2  no: 38% of 8 half-even  3
    line  total
       3  yes + no = 8

    """
  with_tool(() => {
    expect check(input) == CommandResult { exit_code: 1, stdout }
  })
}

test "a percentage keeps its own mode in spite of a rounding line" with scenarios {
  input = """
    rounding: truncate
    agree: 66% of 3
    agree: 66.7% of 3 half-up
    """
  stdout = """
    POSSIBLE: whole counts can meet every claim and total.

    line  claim                      fits alone
       2  agree: 66% of 3 truncate   2
       3  agree: 66.7% of 3 half-up  2

    One set of counts that works:
    name   count  must be within
    agree      2  2

    """
  with_tool(() => { expect check(input) == CommandResult { stdout } })
}

test "a rounding line serves bases of several words" with scenarios {
  input = """
    women of color: exactly 19
    18 to 24: 42% of women of color
    rounding: half-down
    yes: 37% of 18 to 24
    """
  stdout = """
    POSSIBLE: whole counts can meet every claim and total.

    line  claim                                      fits alone
       1  women of color: exactly 19                 19
       2  18 to 24: 42% of women of color half-down  depends on women of color
       4  yes: 37% of 18 to 24 half-down             depends on 18 to 24

    One set of counts that works:
    name            count  must be within
    women of color     19  19
    18 to 24            8  8
    yes                 3  3

    """
  with_tool(() => { expect check(input) == CommandResult { stdout } })
}

test "a rounding line isn't counted among a conflict's lines" with scenarios {
  input = """
    men: at most 1
    yes men: 43% of men
    women: exactly 20
    yes women: 60% of women
    rounding: half-up
    no women: 45% of women
    yes women + no women = women
    """
  stdout = """
    IMPOSSIBLE: no whole counts meet every claim and total.

    Conflict 1. No count gives 43% when men is 0 to 1.
    line  claim                        fits alone
       1  men: at most 1               0 to 1
       2  yes men: 43% of men half-up  depends on men

    Conflict 2. No whole counts meet these 3 lines together.
    line  claim                            fits alone
       4  yes women: 60% of women half-up  depends on women
       6  no women: 45% of women half-up   depends on women
    line  total
       7  yes women + no women = women

    Without those lines, the rest are possible:
    line  claim              fits alone
       3  women: exactly 20  20

    """
  with_tool(() => {
    expect check(input) == CommandResult { exit_code: 1, stdout }
  })
}

test "a count may be called rounding" with scenarios {
  input = """
    rounding: exactly 8
    rounding: ceiling
    rounding: 43% of 19
    """
  stdout = """
    POSSIBLE: whole counts can meet every claim and total.

    line  claim                        fits alone
       1  rounding: exactly 8          8
       3  rounding: 43% of 19 ceiling  8

    One set of counts that works:
    name      count  must be within
    rounding      8  8

    """
  with_tool(() => { expect check(input) == CommandResult { stdout } })
}

test "a rounding line needs a mode that no other contradicts, and isn't a claim" with scenarios {
  (input, message) = each(
    (
      "rounding: nearest\nagree: 42% of 19 half-up\n",
      "line 1: \"nearest\" isn't a rounding mode; use one of {modes.join(", ")}",
    ),
    ("rounding: half-up\n", "there are no claims to test"),
    (
      "rounding: half-up\nagree: 42% of 19\nrounding: truncate\n",
      "line 3: an earlier `rounding` line says half-up, and the mode is never guessed; keep just one",
    ),
  )
  with_tool(() => {
    expect check(input) == CommandResult { exit_code: 2, stderr: "percent_check: {message}\n" }
  })
}

test "a line with two readings gets no verdict" with scenarios {
  input = """
    rounding: half-up
    debt: exactly 19
    debt ceiling: exactly 100
    worried: 43% of debt ceiling
    """
  stderr = """
    percent_check: line 4: "debt ceiling" could be a count, or end in this line's mode; add a mode, or rename that count

    """
  with_tool(() => {
    expect check(input) == CommandResult { exit_code: 2, stderr }
  })
}

test "a number with words after it isn't advised to get an `at most` line" with scenarios {
  (input, line, name) = each(
    ("x: 43% of 19 people half-up\n", 1, "19 people"),
    ("rounding: half-up\nx: 43% of 1,004 likely voters\n", 2, "1,004 likely voters"),
    ("a: exactly 3\nb: exactly 4\na + b = 8 people\n", 3, "8 people"),
    ("x: 43% of 1k half-up\n", 1, "1k"),
    ("x: 43% of 18-24 half-up\n", 1, "18-24"),
  )
  stderr = "percent_check: line {line}: no line gives a claim about \"{name}\"; "
    + "a sample size or a total must be a number alone, and otherwise the name needs a claim\n"
  with_tool(() => {
    expect check(input) == CommandResult { exit_code: 2, stderr }
  })
}

test "any other name with no claim is advised to get an `at most` line" with scenarios {
  (input, line, name) = each(
    ("x: 43% of about 19 people half-up\n", 1, "about 19 people"),
    ("a: exactly 3\nb: exactly 4\na + b < = 6\n", 3, "b <"),
  )
  stderr = "percent_check: line {line}: no line gives a claim about \"{name}\"; "
    + "if it wasn't published, add `{name}: at most N`\n"
  with_tool(() => {
    expect check(input) == CommandResult { exit_code: 2, stderr }
  })
}

test "a total that is a comparison gets no verdict, whatever the claims are" with scenarios {
  total = each("a + b <= 6", "a + b <= 6\nb <: at most 100", "a + b => 8")
  stderr =
    "percent_check: line 3: a total must be exact, so its = can't have <, > or ! next to it\n"
  with_tool(() => {
    expect check("a: exactly 3\nb: exactly 4\n{total}\n") == CommandResult { exit_code: 2, stderr }
  })
}

test "a name with a claim may start with a number, or hold a comparison's sign" with scenarios {
  input = """
    18 to 24: exactly 19
    yes!: 42% of 18 to 24 half-up
    <18: exactly 27
    18 to 24 + yes! = <18
    """
  stdout = """
    POSSIBLE: whole counts can meet every claim and total.

    line  claim                          fits alone
       1  18 to 24: exactly 19           19
       2  yes!: 42% of 18 to 24 half-up  depends on 18 to 24
       3  <18: exactly 27                27
    line  total
       4  18 to 24 + yes! = <18

    One set of counts that works:
    name      count  must be within
    18 to 24     19  19
    yes!          8  8
    <18          27  27

    """
  with_tool(() => { expect check(input) == CommandResult { stdout } })
}

test "a form feed at the start of a file doesn't change its lines' numbers" with scenarios {
  stdout = """
    IMPOSSIBLE: no whole counts meet every claim and total.

    Conflict 1. No count out of 19 gives 43%: 8 gives 42% and 9 gives 47%.
    line  claim                     fits alone
       1  agree: 43% of 19 half-up  none

    Without those lines, the rest are possible:
    line  claim             fits alone
       2  other: exactly 1  1

    """
  with_tool(() => {
    expect check("\u{c}agree: 43% of 19 half-up\n\u{c}other: exactly 1\n")
      == CommandResult { exit_code: 1, stdout }
    refused = check("\u{c}\nmen: at most 100\nyes: 40% of mne half-up\n")
    expect refused.exit_code == 2
    expect refused.stderr.contains("line 3: no line gives a claim about \"mne\"")
  })
}

test "the help names every mode, and shows a named base" with scenarios {
  with_tool(() => {
    help = run_command("--help").stdout
    for mode in Mode.all { expect help.contains(mode.word) }
    expect help.contains("43% of BASE MODE")
  })
}

test "the help shows the rounding line" with scenarios {
  with_tool(() => {
    expect run_command("--help").stdout.contains("rounding: MODE")
  })
}
