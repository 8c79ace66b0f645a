// The command's reports under each mode, and on files that have a `rounding` line.
import server/scenarios { CommandResult }
import ./main { check, with_tool }

test "a value on a boundary falls as its mode says" with scenarios {
  input = """
    a: 12% of 8 half-even
    b: 38% of 8 half-even
    c: 62% of 8 half-down
    d: 88% of 8 half-up
    e: 40% of 42 half-up
    """
  stdout = """
    POSSIBLE: whole counts can meet every claim and total.

    line  claim                  fits alone
       1  a: 12% of 8 half-even  1
       2  b: 38% of 8 half-even  3
       3  c: 62% of 8 half-down  5
       4  d: 88% of 8 half-up    7
       5  e: 40% of 42 half-up   17

    One set of counts that works:
    name  count  must be within
    a         1  1
    b         3  3
    c         5  5
    d         7  7
    e        17  17

    """
  with_tool(() => { expect check(input) == CommandResult { stdout } })
}

test "a figure that no count gives is shown with its neighbors, at its own places" with scenarios {
  input = """
    a: 40% of 42 half-up
    b: 40.0% of 42 half-up
    c: 101% of 19 half-up
    d: 13% of 8 half-even
    """
  stdout = """
    IMPOSSIBLE: no whole counts meet every claim and total.

    Conflict 1. No count out of 42 gives 40.0%: 16 gives 38.1% and 17 gives 40.5%.
    line  claim                   fits alone
       2  b: 40.0% of 42 half-up  none

    Conflict 2. No count out of 19 gives 101%: 19 gives 100%.
    line  claim                  fits alone
       3  c: 101% of 19 half-up  none

    Conflict 3. No count out of 8 gives 13%: 1 gives 12% and 2 gives 25%.
    line  claim                  fits alone
       4  d: 13% of 8 half-even  none

    Without those lines, the rest are possible:
    line  claim                 fits alone
       1  a: 40% of 42 half-up  17

    """
  with_tool(() => {
    expect check(input) == CommandResult { exit_code: 1, stdout }
  })
}

test "a rounding line gives its mode to the percentages, and isn't listed" with scenarios {
  input = """
    rounding: half-up
    yes: 63% of 8
    no: 38% of 8
    yes + no = 8
    """
  stdout = """
    POSSIBLE: whole counts can meet every claim and total.

    line  claim                  fits alone
       2  yes: 63% of 8 half-up  5
       3  no: 38% of 8 half-up   3
    line  total
       4  yes + no = 8

    One set of counts that works:
    name  count  must be within
    yes       5  5
    no        3  3

    """
  with_tool(() => { expect check(input) == CommandResult { stdout } })
}

test "a rounding line may come last, with spaces and a comment" with scenarios {
  input = """
    yes: 63% of 8
    no: 38% of 8
    yes + no = 8
      rounding :  half-even  # from the footnote
    """
  stdout = """
    IMPOSSIBLE: no whole counts meet every claim and total.

    Conflict 1. No count out of 8 gives 63%: 5 gives 62% and 6 gives 75%.
    line  claim                    fits alone
       1  yes: 63% of 8 half-even  none

    Without those lines, the rest are possible:
    line  claim                   fits alone
       2  no: 38% of 8 half-even  3
    line  total
       3  yes + no = 8

    """
  with_tool(() => {
    expect check(input) == CommandResult { exit_code: 1, stdout }
  })
}

test "a percentage keeps its own mode in spite of a rounding line" with scenarios {
  input = """
    rounding: truncate
    agree: 66% of 3
    agree: 66.7% of 3 half-up
    """
  stdout = """
    POSSIBLE: whole counts can meet every claim and total.

    line  claim                      fits alone
       2  agree: 66% of 3 truncate   2
       3  agree: 66.7% of 3 half-up  2

    One set of counts that works:
    name   count  must be within
    agree      2  2

    """
  with_tool(() => { expect check(input) == CommandResult { stdout } })
}

test "a rounding line serves bases of several words" with scenarios {
  input = """
    women of color: exactly 19
    18 to 24: 42% of women of color
    rounding: half-down
    yes: 37% of 18 to 24
    """
  stdout = """
    POSSIBLE: whole counts can meet every claim and total.

    line  claim                                      fits alone
       1  women of color: exactly 19                 19
       2  18 to 24: 42% of women of color half-down  depends on women of color
       4  yes: 37% of 18 to 24 half-down             depends on 18 to 24

    One set of counts that works:
    name            count  must be within
    women of color     19  19
    18 to 24            8  8
    yes                 3  3

    """
  with_tool(() => { expect check(input) == CommandResult { stdout } })
}

test "a rounding line isn't counted among a conflict's lines" with scenarios {
  input = """
    men: at most 1
    yes men: 43% of men
    women: exactly 20
    yes women: 60% of women
    rounding: half-up
    no women: 45% of women
    yes women + no women = women
    """
  stdout = """
    IMPOSSIBLE: no whole counts meet every claim and total.

    Conflict 1. No count gives 43% when men is 0 to 1.
    line  claim                        fits alone
       1  men: at most 1               0 to 1
       2  yes men: 43% of men half-up  depends on men

    Conflict 2. No whole counts meet these 3 lines together.
    line  claim                            fits alone
       4  yes women: 60% of women half-up  depends on women
       6  no women: 45% of women half-up   depends on women
    line  total
       7  yes women + no women = women

    Without those lines, the rest are possible:
    line  claim              fits alone
       3  women: exactly 20  20

    """
  with_tool(() => {
    expect check(input) == CommandResult { exit_code: 1, stdout }
  })
}
