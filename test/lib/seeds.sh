# The loops that test/ and slow/ both run, each with seeds of its own. They need checks.sh and
# generators.sh.

# The poll from each seed in the arguments is impossible under two modes that it wasn't rounded by.
expect_wrong_modes_caught() {
  for seed in "$@"; do
    for mode in truncate ceiling; do
      poll_under "$seed" "$mode"
      expect_exit 20 1 "a poll from seed $seed, under $mode"
    done
  done
}

# A true election of $2 seats gets ranges that hold its real counts, within $1 seconds. The other
# arguments are seeds.
expect_election_ranges() {
  seconds=$1 seats=$2
  shift 2
  for seed in "$@"; do
    election "$seed" "$seats" turnout 0
    expect_exit "$seconds" 0 "an election of $seats seats, from seed $seed"
    expect_truth_in_ranges
  done
}
