// Why the lines that `lines_shown_by` finds really are needed.
part of needed

spec fn shortfall_in(statement: Statement, counts: Choice) -> Int {
  claim (result == 0) == statement.is_true_of(counts)

  match statement.says {
    :about(about) => about.counts.shortfall(count_of(counts, about.name))
    :share(_) => if statement.is_true_of(counts) { 0 } else { 1 }
    :total(parts, whole) => whole.value(counts) - parts.sum(part => count_of(counts, part))
  }
}

spec fn are_mentions_of(name: Text, positions: [Size], conflict: [Statement]) -> Bool {
  (every at in positions { at < conflict.size and conflict[at].mentions(name) })
    and every at, statement in conflict {
      if statement.mentions(name) { positions.has(at) }
    }
}

// The breach has the right shortfall, and its counts meet all of the other statements.
spec fn Breach.is_in(self, conflict: [Statement]) -> Bool {
  @at < conflict.size and every at, statement in conflict {
    shortfall_in(statement, @counts) == if at == @at { @shortfall } else { 0 }
  }
}

// The bases, and the names that are still in `mentions`, haven't been moved.
spec fn Breach.keeps(
  self,
  mentions: Map<Text, List<Size>>,
  bases: Set<Text>,
  counts: Counts,
) -> Bool {
  every name: Text {
    if mentions.has(name) or bases.has(name) { count_of(@counts, name) == count_for(counts, name) }
  }
}

spec fn keeps_base(moved: Choice, statement: Statement, counts: Counts) -> Bool {
  if statement.says is :share(share) {
    count_of(moved, share.base) == count_for(counts, share.base)
  }
}

// `plain` is no share, and says what `statement` does while any base has its size from `counts`.
spec fn stands_in(plain: Statement, statement: Statement, counts: Counts) -> Bool {
  plain.line == statement.line and not plain.is_share() and every moved: Choice {
    if keeps_base(moved, statement, counts) {
      plain.is_true_of(moved) == statement.is_true_of(moved)
    }
  }
}

spec fn all_stand_in(plain: [Statement], conflict: [Statement], counts: Counts) -> Bool {
  plain.size == conflict.size and every at, each in plain { stands_in(each, conflict[at], counts) }
}

proof fn breach_is_needed(
  breach: Breach,
  plain: [Statement],
  conflict: [Statement],
  counts: Counts,
) {
  require breach.is_in(plain), all_stand_in(plain, conflict, counts)
  require every statement in conflict { keeps_base(breach.counts, statement, counts) }
  claim is_needed(plain[breach.at].line, conflict)
}

proof fn shortfall_after_move(statement: Statement, counts: Choice, name: Text, moved: Count) {
  require not statement.is_share()
  claim shortfall_in(statement, counts.with_entry(name, moved))
    == if not statement.mentions(name) {
      shortfall_in(statement, counts)
    } else if statement.says is :about(about) {
      about.counts.shortfall(moved)
    } else {
      shortfall_in(statement, counts) - (moved - count_of(counts, name)) * sign_in(statement, name)
    }
}
