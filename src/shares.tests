import big { Nat }

test "a share's inequalities allow just the counts that are printed as its figure" {
  mode = each(Mode.all)
  size = each(1, 2, 3, 8, 19, 200, 400, 2000, Int.max_value() - 1)
  places = each(0, 1)
  for digits in 0..=10.pow(places + 2) + 2 {
    percent = Percent { digits: Nat.from_u64(u64(digits)), places }
    share = Share { name: "a", percent, base: "b", mode }
    both = share.inequalities(0, 1)
    fitting = share.out_of(size).counts()
    below = share.out_of(size).last_count_below(percent.digits)
    for count in [0, max(below, 0), below + 1, fitting.high, fitting.high + 1, size, size + 1] {
      expect both.all(inequality => inequality.accepts([count, size])) == fitting.has(count)
    }
  }
}
