// The input that the command refuses, and what it says about it.
import server/scenarios { CommandResult, run_command }
import ./main { check, with_tool }
import ./model { modes }

test "bad input gets an error for each bad line, and no verdict" with scenarios {
  stderr = """
    percent_check: line 1: the rounding mode is missing, and is never guessed; add one of half-up, half-down, half-even, truncate, ceiling
    percent_check: line 3: "43" isn't a percentage such as 43% or 40.0%

    """
  with_tool(() => {
    expect check("a: 42% of 19\nb: 43% of 19 half-up\nc: 43 of 19 half-up")
      == CommandResult { exit_code: 2, stderr }
  })
}

test "a sample of 0 and a number that is too large are each refused" with scenarios {
  input = """
    a: 40% of 0 half-up
    b: exactly 3
    c: exactly 9223372036854775808
    """
  stderr = """
    percent_check: line 1: a sample of 0 has no percentages
    percent_check: line 3: 9223372036854775808 is above the largest count, 9223372036854775807

    """
  with_tool(() => {
    expect check(input) == CommandResult { exit_code: 2, stderr }
  })
}

test "a missing or empty file gets no verdict" with scenarios {
  with_tool(() => {
    expect run_command("x")
      == CommandResult { exit_code: 2, stderr: "percent_check: \"x\": no such file or folder\n" }
    expect check("# nothing yet\n")
      == CommandResult { exit_code: 2, stderr: "percent_check: there are no claims to test\n" }
    expect run_command("").exit_code == 2
  })
}

test "a dash doesn't hide a repeated name or a number, or pass in a mode" with scenarios {
  (input, message) = each(
    (
      "18-24: at most 100\n18\u{2013}24: at most 100\n18-24 + 18\u{2013}24 = 100\n",
      "line 3: \"18-24\" is in this total twice",
    ),
    (
      "\u{2212}5: at most 3\n",
      "line 1: \"\u{2212}5\" can't be a name, since it looks like a number or holds : + or =",
    ),
    (
      "yes: 43% of 1000 half\u{2013}up\n",
      "line 1: \"half\u{2013}up\" isn't a rounding mode; use one of {modes.join(", ")}",
    ),
  )
  with_tool(() => {
    expect check(input) == CommandResult { exit_code: 2, stderr: "percent_check: {message}\n" }
  })
}

test "a number with words after it isn't advised to get an `at most` line" with scenarios {
  (input, line, name) = each(
    ("x: 43% of 19 people half-up\n", 1, "19 people"),
    ("rounding: half-up\nx: 43% of 1,004 likely voters\n", 2, "1,004 likely voters"),
    ("a: exactly 3\nb: exactly 4\na + b = 8 people\n", 3, "8 people"),
    ("x: 43% of 1k half-up\n", 1, "1k"),
    ("x: 43% of 18-24 half-up\n", 1, "18-24"),
  )
  stderr = "percent_check: line {line}: no line gives a claim about \"{name}\"; "
    + "a sample size or a total must be a number alone, and otherwise the name needs a claim\n"
  with_tool(() => {
    expect check(input) == CommandResult { exit_code: 2, stderr }
  })
}

test "any other name with no claim is advised to get an `at most` line" with scenarios {
  (input, line, name) = each(
    ("x: 43% of about 19 people half-up\n", 1, "about 19 people"),
    ("a: exactly 3\nb: exactly 4\na + b < = 6\n", 3, "b <"),
  )
  stderr = "percent_check: line {line}: no line gives a claim about \"{name}\"; "
    + "if it wasn't published, add `{name}: at most N`\n"
  with_tool(() => {
    expect check(input) == CommandResult { exit_code: 2, stderr }
  })
}

test "a total that is a comparison gets no verdict, whatever the claims are" with scenarios {
  total = each("a + b <= 6", "a + b <= 6\nb <: at most 100", "a + b => 8")
  stderr =
    "percent_check: line 3: a total must be exact, so its = can't have <, > or ! next to it\n"
  with_tool(() => {
    expect check("a: exactly 3\nb: exactly 4\n{total}\n") == CommandResult { exit_code: 2, stderr }
  })
}

test "a share needs a mode, and another count with a claim as its base" with scenarios {
  (input, message) = each(
    (
      "young men: at most 100\nyes: 40% of young men\n",
      "\"men\" isn't a rounding mode; use one of {modes.join(", ")}",
    ),
    (
      "men: at most 100\nyes: 40% of mne half-up\n",
      "no line gives a claim about \"mne\"; if it wasn't published, add `mne: at most N`",
    ),
    ("men: at most 100\nmen: 100% of Men half-up\n", "\"men\" can't be its own base"),
  )
  with_tool(() => {
    expect check(input)
      == CommandResult { exit_code: 2, stderr: "percent_check: line 2: {message}\n" }
  })
}

test "a rounding line needs a mode that no other contradicts, and isn't a claim" with scenarios {
  (input, message) = each(
    (
      "rounding: nearest\nagree: 42% of 19 half-up\n",
      "line 1: \"nearest\" isn't a rounding mode; use one of {modes.join(", ")}",
    ),
    ("rounding: half-up\n", "there are no claims to test"),
    (
      "rounding: half-up\nagree: 42% of 19\nrounding: truncate\n",
      "line 3: an earlier `rounding` line says half-up, and the mode is never guessed; keep just one",
    ),
  )
  with_tool(() => {
    expect check(input) == CommandResult { exit_code: 2, stderr: "percent_check: {message}\n" }
  })
}

test "a line with two readings gets no verdict" with scenarios {
  input = each(
    "rounding: half-up\ndebt: exactly 19\ndebt ceiling: exactly 100\nworried: 43% of debt ceiling",
    "rounding: half-up\ndebt: exactly 10\ndebt ceiling: exactly 20\nx: 40% of debt ceiling\n",
  )
  stderr = """
    percent_check: line 4: "debt ceiling" could be a count, or end in this line's mode; add a mode, or rename that count

    """
  with_tool(() => {
    expect check(input) == CommandResult { exit_code: 2, stderr }
  })
}
