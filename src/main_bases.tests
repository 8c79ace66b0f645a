// The command's reports on percentages of other counts.
import server/scenarios { CommandResult }
import ./main { check, with_tool }

test "a base gets the one size that fits the whole poll" with scenarios {
  input = """
    men: 48% of 1000 half-up
    women: 52% of 1000 half-up
    men + women = 1000
    yes men: 40.3% of men half-up
    yes women: 49.8% of women half-up
    yes: 45.3% of 1000 half-up
    yes men + yes women = yes
    """
  stdout = """
    POSSIBLE: whole counts can meet every claim and total.

    line  claim                              fits alone
       1  men: 48% of 1000 half-up           475 to 484
       2  women: 52% of 1000 half-up         515 to 524
       4  yes men: 40.3% of men half-up      depends on men
       5  yes women: 49.8% of women half-up  depends on women
       6  yes: 45.3% of 1000 half-up         453
    line  total
       3  men + women = 1000
       7  yes men + yes women = yes

    One set of counts that works:
    name       count  must be within
    men          476  476
    women        524  524
    yes men      192  192
    yes women    261  261
    yes          453  453

    """
  with_tool(() => { expect check(input) == CommandResult { stdout } })
}

test "a base may be a share itself, and is shown as it was first spelled" with scenarios {
  input = """
    agree: 67% of Out of work half-up
    out of work: 12% of 18 to 24 half-even
    18 TO 24: at most 24
    """
  stdout = """
    POSSIBLE: whole counts can meet every claim and total.

    line  claim                                   fits alone
       1  agree: 67% of Out of work half-up       depends on Out of work
       2  Out of work: 12% of 18 to 24 half-even  depends on 18 to 24
       3  18 to 24: at most 24                    0 to 24

    One set of counts that works:
    name         count  must be within
    agree            2  2
    Out of work      3  3
    18 to 24        24  24

    """
  with_tool(() => { expect check(input) == CommandResult { stdout } })
}

test "a base has one size for all of its shares" with scenarios {
  input = """
    men: 48% of 1000 half-up
    yes men: 40.3% of men half-up
    no men: 40.2% of men half-up
    """
  stdout = """
    IMPOSSIBLE: no whole counts meet every claim and total.

    Conflict 1. No whole counts meet these 3 lines together.
    line  claim                          fits alone
       1  men: 48% of 1000 half-up       475 to 484
       2  yes men: 40.3% of men half-up  depends on men
       3  no men: 40.2% of men half-up   depends on men

    """
  with_tool(() => {
    expect check(input) == CommandResult { exit_code: 1, stdout }
  })
}

test "a share that fits none of its base's sizes says what they are" with scenarios {
  input = """
    nurses: exactly 19
    a: 43% of nurses half-up
    doctors: 3% of 500 truncate
    b: 43% of doctors half-up
    porters: exactly 0
    c: 0% of porters half-up
    d: 101% of nurses half-up
    """
  stdout = """
    IMPOSSIBLE: no whole counts meet every claim and total.

    Conflict 1. No count out of 19 gives 43%: 8 gives 42% and 9 gives 47%.
    line  claim                     fits alone
       1  nurses: exactly 19        19
       2  a: 43% of nurses half-up  depends on nurses

    Conflict 2. No count gives 43% when doctors is 15 to 19.
    line  claim                        fits alone
       3  doctors: 3% of 500 truncate  15 to 19
       4  b: 43% of doctors half-up    depends on doctors

    Conflict 3. No count gives 0% when porters is 0.
    line  claim                     fits alone
       5  porters: exactly 0        0
       6  c: 0% of porters half-up  depends on porters

    Conflict 4. No count gives 101% of nurses.
    line  claim                      fits alone
       7  d: 101% of nurses half-up  depends on nurses

    """
  with_tool(() => {
    expect check(input) == CommandResult { exit_code: 1, stdout }
  })
}

test "shares that can't add up to their base conflict at any size" with scenarios {
  input = """
    people: at most 9000000000
    yes: 60% of people half-up
    no: 39% of people half-up
    yes + no = people
    """
  stdout = """
    IMPOSSIBLE: no whole counts meet every claim and total.

    Conflict 1. No whole counts meet these 3 lines together.
    line  claim                       fits alone
       2  yes: 60% of people half-up  depends on people
       3  no: 39% of people half-up   depends on people
    line  total
       4  yes + no = people

    Without those lines, the rest are possible:
    line  claim                       fits alone
       1  people: at most 9000000000  0 to 9000000000

    """
  with_tool(() => {
    expect check(input) == CommandResult { exit_code: 1, stdout }
  })
}

test "a base may be the largest count" with scenarios {
  input = """
    all: exactly 9223372036854775807
    none: exactly 0
    yes: 100% of all truncate
    yes + none = all
    """
  stdout = """
    POSSIBLE: whole counts can meet every claim and total.

    line  claim                             fits alone
       1  all: exactly 9223372036854775807  9223372036854775807
       2  none: exactly 0                   0
       3  yes: 100% of all truncate         depends on all
    line  total
       4  yes + none = all

    One set of counts that works:
    name                count  must be within
    all   9223372036854775807  9223372036854775807
    none                    0  0
    yes   9223372036854775807  9223372036854775807

    """
  with_tool(() => { expect check(input) == CommandResult { stdout } })
}
