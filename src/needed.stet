// Shows many of a conflict's lines to be needed from one set of counts. Solving again without each
// line would take minutes for a total that has thousands of parts.
//
// A line is needed if some counts break that line alone. Changing one count to mend it often breaks
// just one other line, which is then needed too, and can be mended in turn.
part proofs/needed

import ./rounding { SampleSize }
import ./spans { Count }
import ./statements { Choice, Claim, Counts, Statement, bases_in, count_of, has_shares }

// Some counts meet all of the conflict's other lines.
pub spec fn is_needed(line: Int, conflict: [Statement]) -> Bool {
  any counts: Choice {
    every statement in conflict { statement.line == line or statement.is_true_of(counts) }
  }
}

// A statement that is the only one that `counts` break. Mending it takes moving a name by
// `shortfall`, in the direction of that name's sign.
data Breach { at: Size, shortfall: i128, counts: ProofOnly<Choice> }

// Which way `name` counts in the statement: up for a part or a claim, and down for a total's whole.
fn sign_in(statement: Statement, name: Text) -> Int {
  if statement.says is :total(_, :named(whole)) and whole == name { -1 } else { 1 }
}

// A name that has no count is in no other statement, so it can be 0.
fn count_for(counts: Counts, name: Text) -> Int { counts.get(name) else 0 }

// This is 0 if the statement is true.
fn shortfall_of(statement: Statement, counts: Counts) -> i128 {
  claim result == shortfall_in(statement, SpecMap.of(counts))

  match statement.says {
    :about(about) => about.counts.shortfall(count_for(counts, about.name))
    :share(_) => panic("a share has no shortfall")
    :total(parts, whole) => {
      target = match whole {
        :number(number) => number
        :named(name) => count_for(counts, name)
      }

      target - parts.sum(part => i128(count_for(counts, part)))
    }
  }
}

// For each name, the positions of the statements that mention it.
fn mentions_in(conflict: [Statement]) -> Map<Text, List<Size>> {
  claim every name, positions in result { are_mentions_of(name, positions, conflict) }

  var mentions = Map<Text, List<Size>>()
  for at, statement in conflict {
    invariant every name: Text {
      are_mentions_of(name, mentions.get(name) else [], conflict[..at])
    }

    names = statement.names()
    for index, name in names {
      invariant every each: Text {
        are_mentions_of(
          each,
          mentions.get(each) else [],
          conflict[..if names[..index].has(each) { at + 1 } else { at }],
        )
      }

      mentions.get_or_insert(name, []).push(at)
    }
  }

  mentions
}

// Mends a breach by moving `name` away from `count`. Returns the breach that this causes, if it
// causes just one. The name is in the statements at `positions`.
fn Breach.pass_on(
  self,
  conflict: [Statement],
  name: Text,
  count: Int,
  positions: [Size],
) -> Breach? {
  proved require @is_in(conflict) and conflict[@at].mentions(name) and not has_shares(conflict)
  proved require count_of(@counts, name) == count and are_mentions_of(name, positions, conflict)
  claim if result is some(next) { next.is_in(conflict) }
  claim if result is some(next) {
    every other: Text {
      other == name or count_of(next.counts, other) == count_of(@counts, other)
    }
  }

  // No change can mend a claim that fits no count.
  if conflict[@at].says is :about(about) and about.counts.is_empty() { return none }
  change = @shortfall * sign_in(conflict[@at], name)
  moved = try Count.of(count + change)
  spec after = @counts.with_entry(name, moved)
  prove every at, statement in conflict {
    shortfall_in(statement, after)
      == if at == @at or not positions.has(at) {
        0
      } else if statement.says is :about(about) {
        about.counts.shortfall(moved)
      } else {
        -change * sign_in(statement, name)
      }
  } by {
    shortfall_after_move(statement, @counts, name, moved)
  }

  var next: Breach? = none
  for index, at in positions {
    invariant every each in positions[..index] {
      shortfall_in(conflict[each], after) == 0 or (next is some(found) and found.at == each)
    }

    invariant if next is some(found) {
      found.at < conflict.size
        and found.shortfall == shortfall_in(conflict[found.at], after)
        and identical(found.counts, after)
    }

    shortfall = if conflict[at].says is :about(about) {
      about.counts.shortfall(moved)
    } else {
      -change * sign_in(conflict[at], name)
    }

    if at == @at or shortfall == 0 { continue }
    if next is not none { return none }
    next = Breach { at, shortfall, counts: proof_only(after) }
  }

  next
}

// The breach of the only statement that `counts` break, if there's just one.
fn only_breach(counts: Counts, conflict: [Statement]) -> Breach? {
  claim if result is some(breach) {
    breach.is_in(conflict) and identical(breach.counts, SpecMap.of(counts))
  }

  var only: Breach? = none
  for at, statement in conflict {
    invariant if only is some(breach) {
      breach.is_in(conflict[..at]) and identical(breach.counts, SpecMap.of(counts))
    } else {
      every each in conflict[..at] { shortfall_in(each, SpecMap.of(counts)) == 0 }
    }

    shortfall = shortfall_of(statement, counts)
    if shortfall == 0 { continue }
    if only is not none { return none }
    only = Breach { at, shortfall, counts: proof_only(SpecMap.of(counts)) }
  }

  only
}

// What the statement says while its base keeps its size. It's none if that size is 0.
fn at_size(statement: Statement, counts: Counts) -> Statement? {
  claim if result is some(plain) { stands_in(plain, statement, counts) }

  :share(share) = statement.says else return statement
  figure = share.out_of(try SampleSize.of(count_for(counts, share.base)))
  Statement(statement.line, :about(Claim(share.name, :percentage(figure)))) catch _ {
    panic("a claim has just one name")
  }
}

fn at_sizes(conflict: [Statement], counts: Counts) -> List<Statement>? {
  claim if result is some(plain) { all_stand_in(plain, conflict, counts) }

  var plain = List<Statement>()
  for statement in conflict { plain.push(try at_size(statement, counts)) }

  plain
}

// The lines that `counts` show to be needed. There are none unless they break just one.
pub fn lines_shown_by(counts: Counts, conflict: [Statement]) -> Set<Int> {
  claim every line in result { is_needed(line, conflict) }

  // No base is moved, so each share is like any other claim.
  plain = at_sizes(conflict, counts) else return Set()
  bases = bases_in(conflict)
  first = only_breach(counts, plain) else return Set()
  var mentions = mentions_in(plain), breaches: List<Breach> = [first], needed = Set<Int>()
  while breaches.pop() is some(mended) {
    invariant every line in needed { is_needed(line, conflict) }
    invariant every name, positions in mentions { are_mentions_of(name, positions, plain) }
    invariant every breach in breaches {
      breach.is_in(plain) and breach.keeps(mentions, bases, counts)
    }

    statement = plain[mended.at]
    proof breach_is_needed(mended, plain, conflict, counts)
    if not needed.add(statement.line) { continue }
    for name in statement.names() {
      invariant every each, positions in mentions { are_mentions_of(each, positions, plain) }
      invariant every breach in breaches {
        breach.is_in(plain) and breach.keeps(mentions, bases, counts)
      }

      invariant mended.keeps(mentions, bases, counts)

      if bases.has(name) { continue }

      // Each name is moved once at most, so it still has its value from `counts`.
      positions = mentions.swap_remove(name) else continue
      if mended.pass_on(plain, name, count_for(counts, name), positions) is some(next) {
        breaches.push(next)
      }
    }
  }

  needed
}
