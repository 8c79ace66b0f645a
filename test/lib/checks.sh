# These run the built program, $PROGRAM, on the file `in`, and check its report. A check that fails
# ends the script.

# Says what's wrong with the latest run, and shows the start of the report in the file `out`.
fail() {
  echo "$what: $1"
  head -c 1000 out
  exit 1
}

# Runs the program for $1 seconds at most, or with no limit if that's 0. Its exit code has to match
# the pattern $2, and is left in `code`. $3 says what the file is. The report goes in the file $4,
# or else in `out`.
expect_exit() {
  what=$3 code=0
  timeout "$1" "$PROGRAM" in > "${4:-out}" || code=$?
  case $code in
    $2) ;;
    124) fail "expected a report within $1 s" ;;
    *) fail "expected exit code $2, but got $code" ;;
  esac
}

# The report has to have the line $1.
expect_line() { grep -qxF -- "$1" out || fail "expected the line '$1'"; }

# The report has to have a line that matches the regular expression $1.
expect_match() { grep -qxE -- "$1" out || fail "expected a line like '$1'"; }

# Each count in the file `truth` has to be in the range that the report shows for it.
expect_truth_in_ranges() {
  awk '
  NR == FNR { real[$1] = $2; missing++; next }
  $1 in real && $3 <= real[$1] && real[$1] <= $NF { missing-- }
  END { exit missing != 0 }
  ' truth out || fail 'some real counts are outside their ranges'
}
