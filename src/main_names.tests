// Which spellings the command takes for one count, and what a name may hold.
import server/scenarios { CommandResult, run_command, write_file }
import ./main { check, with_tool }

test "a name in capitals is the same count, even if it has more letters" with scenarios {
  input = "Maße: 43% of 1000 half-up\n\nMASSE: 21.7% of 2000 truncate # again\n"
  stdout = """
    POSSIBLE: whole counts can meet every claim and total.

    line  claim                         fits alone
       1  Maße: 43% of 1000 half-up     425 to 434
       3  Maße: 21.7% of 2000 truncate  434 to 435

    One set of counts that works:
    name  count  must be within
    Maße    434  434

    """
  with_tool(() => {
    write_file("claims.txt", input)
    expect run_command("claims.txt") == CommandResult { stdout }
  })
}

test "an invisible character in a name doesn't let two claims contradict each other"
    with scenarios {
  with_tool(() => {
    expect check("yes: 43% of 100 half-up\nyes\u{200b}: 52% of 100 half-up").exit_code == 1
  })
}

test "a curly apostrophe doesn't let two claims contradict each other" with scenarios {
  input = "don't know: 12% of 1000 half-up\ndon\u{2019}t know: 21% of 1000 half-up\n"
  stdout = """
    IMPOSSIBLE: no whole counts meet every claim and total.

    Conflict 1. No count fits both claims.
    line  claim                            fits alone
       1  don't know: 12% of 1000 half-up  115 to 124
       2  don't know: 21% of 1000 half-up  205 to 214

    """
  with_tool(() => {
    expect check(input) == CommandResult { exit_code: 1, stdout }
  })
}

test "a name in curly quotes is the same count in straight ones" with scenarios {
  input = "“Yes”: 43% of 1000 half-up\n\"yes\": 21.7% of 2000 truncate\n"
  stdout = """
    POSSIBLE: whole counts can meet every claim and total.

    line  claim                          fits alone
       1  “Yes”: 43% of 1000 half-up     425 to 434
       2  “Yes”: 21.7% of 2000 truncate  434 to 435

    One set of counts that works:
    name   count  must be within
    “Yes”    434  434

    """
  with_tool(() => { expect check(input) == CommandResult { stdout } })
}

test "a claim serves a total that spells its name with another dash" with scenarios {
  input = """
    18\u{2013}24: 43% of 100 half-up
    25-34: at most 100
    18\u{2014}34: exactly 60
    18-24 + 25\u{2011}34 = 18\u{2212}34
    """
  stdout = """
    POSSIBLE: whole counts can meet every claim and total.

    line  claim                      fits alone
       1  18–24: 43% of 100 half-up  43
       2  25-34: at most 100         0 to 100
       3  18—34: exactly 60          60
    line  total
       4  18–24 + 25-34 = 18—34

    One set of counts that works:
    name   count  must be within
    18–24     43  43
    25-34     17  17
    18—34     60  60

    """
  with_tool(() => { expect check(input) == CommandResult { stdout } })
}

test "names that differ by more than the kind of quote or dash are other counts" with scenarios {
  input = """
    don't know: exactly 1
    dont know: exactly 2
    don"t know: exactly 3
    18-24: exactly 4
    18 - 24: exactly 5
    """
  stdout = """
    POSSIBLE: whole counts can meet every claim and total.

    line  claim                  fits alone
       1  don't know: exactly 1  1
       2  dont know: exactly 2   2
       3  don"t know: exactly 3  3
       4  18-24: exactly 4       4
       5  18 - 24: exactly 5     5

    One set of counts that works:
    name        count  must be within
    don't know      1  1
    dont know       2  2
    don"t know      3  3
    18-24           4  4
    18 - 24         5  5

    """
  with_tool(() => { expect check(input) == CommandResult { stdout } })
}

test "a name with a claim may start with a number, or hold a comparison's sign" with scenarios {
  input = """
    18 to 24: exactly 19
    yes!: 42% of 18 to 24 half-up
    <18: exactly 27
    18 to 24 + yes! = <18
    """
  stdout = """
    POSSIBLE: whole counts can meet every claim and total.

    line  claim                          fits alone
       1  18 to 24: exactly 19           19
       2  yes!: 42% of 18 to 24 half-up  depends on 18 to 24
       3  <18: exactly 27                27
    line  total
       4  18 to 24 + yes! = <18

    One set of counts that works:
    name      count  must be within
    18 to 24     19  19
    yes!          8  8
    <18          27  27

    """
  with_tool(() => { expect check(input) == CommandResult { stdout } })
}

test "a count may be called rounding" with scenarios {
  input = """
    rounding: exactly 8
    rounding: ceiling
    rounding: 43% of 19
    """
  stdout = """
    POSSIBLE: whole counts can meet every claim and total.

    line  claim                        fits alone
       1  rounding: exactly 8          8
       3  rounding: 43% of 19 ceiling  8

    One set of counts that works:
    name      count  must be within
    rounding      8  8

    """
  with_tool(() => { expect check(input) == CommandResult { stdout } })
}
