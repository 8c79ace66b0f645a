// Why the lines that `lines_shown_by` finds really are needed.
part of needed

spec fn shortfall_in(statement: Statement, counts: Choice) -> Int {
  claim (result == 0) == statement.is_true_of(counts)

  match statement.says {
    :about(about) => about.counts.shortfall(count_of(counts, about.name))
    :share(_) => if statement.is_true_of(counts) { 0 } else { 1 }
    :total(parts, whole) => whole.value(counts) - parts.sum(part => count_of(counts, part))
  }
}

spec fn are_mentions_of(name: Text, positions: [Size], conflict: [Statement]) -> Bool {
  (every at in positions { at < conflict.size and conflict[at].mentions(name) })
    and every at, statement in conflict {
      if statement.mentions(name) { positions.has(at) }
    }
}

// The breach has the right shortfall, and its counts meet all of the other statements.
spec fn Breach.is_in(self, conflict: [Statement]) -> Bool {
  @at < conflict.size and every at, statement in conflict {
    shortfall_in(statement, @counts) == if at == @at { @shortfall } else { 0 }
  }
}

// The names that are still in `mentions` haven't been moved.
spec fn Breach.keeps(self, mentions: Map<Text, List<Size>>, counts: Counts) -> Bool {
  every name: Text {
    if mentions.has(name) { count_of(@counts, name) == count_for(counts, name) }
  }
}

proof fn breach_is_needed(breach: Breach, conflict: [Statement]) {
  require breach.is_in(conflict)
  claim is_needed(conflict[breach.at].line, conflict)
}

proof fn shortfall_after_move(statement: Statement, counts: Choice, name: Text, moved: Count) {
  require not statement.is_share()
  claim shortfall_in(statement, counts.with_entry(name, moved))
    == if not statement.mentions(name) {
      shortfall_in(statement, counts)
    } else if statement.says is :about(about) {
      about.counts.shortfall(moved)
    } else {
      shortfall_in(statement, counts) - (moved - count_of(counts, name)) * sign_in(statement, name)
    }
}
