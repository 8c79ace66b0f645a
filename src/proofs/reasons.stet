// Why a conflict with one claim, or with one total, always has the reason that it's given.
part of reasons

proof fn lone_claim_fits_nothing(conflict: [Statement]) {
  require is_conflict(conflict), conflict.size == 1
  claim if conflict[0].says is :about(about) { about.counts.is_empty() }

  prove every counts: Choice {
    are_all_true(conflict, counts) == conflict[0].is_true_of(counts)
  }

  if conflict[0].says is :about(about) and not about.counts.is_empty() {
    prove about.counts.has(about.counts.low)
    prove about.fact.is_true_of(about.counts.low)
    prove about.counts.low >= 0
    nothing = SpecMap<Text, Count>()
    fitting = nothing.with_entry(about.name, about.counts.low)
    prove count_of(fitting, about.name) == about.counts.low
    prove conflict[0].is_true_of(fitting)
    prove are_all_true(conflict, fitting)
  }
}

spec fn least_of(parts: [Text], conflict: [Statement]) -> Int {
  parts.sum(part => allowed_by(conflict, part).low)
}

spec fn most_of(parts: [Text], conflict: [Statement]) -> Int {
  parts.sum(part => allowed_by(conflict, part).high)
}

// Changes the parts' counts to add up to `target`, keeping each as low as the earlier ones allow.
spec fn spread(target: Int, parts: [Text], conflict: [Statement], counts: Choice) -> Choice {
  last = parts.last() else return counts
  others = parts[..parts.size - 1]
  span = allowed_by(conflict, last)
  share = max(span.low, min(target - most_of(others, conflict), span.high))
  spread(target - share, others, conflict, counts).with_entry(last, share)
}

proof fn spread_reaches(target: Int, parts: [Text], conflict: [Statement], counts: Choice) {
  require parts.all_distinct(part => part), meets_claims(counts, conflict), not has_shares(conflict)
  require least_of(parts, conflict) <= target <= most_of(parts, conflict)

  spec after = spread(target, parts, conflict, counts)
  claim meets_claims(after, conflict)
  claim parts.sum(part => count_of(after, part)) == target
  claim every name: Text {
    parts.has(name) or count_of(after, name) == count_of(counts, name)
  }

  if parts.last() is some(last) {
    others = parts[..parts.size - 1]
    share = count_of(after, last)
    prove every part in parts { allowed_by(conflict, part).has(count_of(counts, part)) }
    spread_reaches(target - share, others, conflict, counts)
    before = spread(target - share, others, conflict, counts)
    prove every part in others { count_of(after, part) == count_of(before, part) }
  }
}

// If the parts could reach the whole, some counts would meet all of the lines.
proof fn lone_total_is_out_of_reach(
  conflict: [Statement],
  total: Statement,
  parts: [Text],
  whole: Whole,
) {
  require is_conflict(conflict), have_own_lines(conflict), not has_shares(conflict)
  require totals_in(conflict) == [total]
  require total.says is :total(names, stated) and names == parts and stated == whole

  spec reach = reach_of(whole, conflict)
  claim least_of(parts, conflict) > reach.high or most_of(parts, conflict) < reach.low

  prove every counts: Choice {
    if every each in conflict { each.line == total.line or each.is_true_of(counts) } {
      least_of(parts, conflict) > reach.high or most_of(parts, conflict) < reach.low
    }
  } by {
    prove meets_claims(counts, conflict)
    prove least_of(parts, conflict) <= most_of(parts, conflict)
    if least_of(parts, conflict) <= reach.high and most_of(parts, conflict) >= reach.low {
      target = max(least_of(parts, conflict), reach.low)
      start = if whole is :named(name) { counts.with_entry(name, target) } else { counts }
      spread_reaches(target, parts, conflict, start)
      prove total.is_true_of(spread(target, parts, conflict, start))
    }
  }
}

// If the base can have this size, then no count out of it is printed as the share.
proof fn share_fits_nothing(conflict: [Statement], share: Share, size: SampleSize) {
  require is_conflict(conflict), is_about_base(conflict, share)
  require allowed_by(conflict, share.base).has(size)
  claim every count: Count { not share.out_of(size).is_printed_for(count) } by {
    counts = SpecMap<Text, Count>().with_entry(share.name, count).with_entry(share.base, size)

    prove not are_all_true(conflict, counts)
  }
}

proof fn shares_allow_all(statements: [Statement], name: Text) {
  claim allowed_by(statements.filter(statement => not statement.is_share()), name)
    == allowed_by(statements, name)

  if statements.size > 0 { shares_allow_all(statements[..statements.size - 1], name) }
}
