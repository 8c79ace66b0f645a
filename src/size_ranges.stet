// The range of sizes for each base in a file, by name. This shares out the effort among the file's
// groups, and end_search.stet finds the ends within each.
import ./effort { Effort }
import ./groups { only_for, share_a_name }
import ./puzzles { SizeRanges, can_be, fits_settled, is_range_by_name, is_unsettled }
import ./spans { SizeRange }
import ./statements { Choice, Counts, Statement, are_all_true, are_possible, count_of }

// The group has all of the statements that `name` is linked to, by any chain of shared names.
pub spec fn has_all_links(name: Text, group: [Statement], statements: [Statement]) -> Bool {
  (any member in group { member.mentions(name) })
    and (every member in group { statements.has(member) })
    and every statement in statements {
      group.has(statement) or every member in group { not share_a_name(member, statement) }
    }
}

// A count that works in its own group works in the whole file.
proof fn group_decides(name: Text, count: Int, group: [Statement], statements: [Statement]) {
  require has_all_links(name, group, statements),
    are_possible(statements),
    can_be(name, count, group)
  claim can_be(name, count, statements)

  rest = statements.filter(statement => not group.has(statement))
  prove every ones: Choice {
    if are_all_true(group, ones) and count_of(ones, name) == count {
      can_be(name, count, statements)
    }
  } by {
    prove every others: Choice {
      if are_all_true(statements, others) { can_be(name, count, statements) }
    } by {
      both = only_for(group, ones).union(only_for(rest, others))
      prove every each: Text {
        if group.any(member => member.mentions(each)) {
          count_of(both, each) == count_of(ones, each)
        }
      }

      prove every statement in group { statement.is_true_of(both) }

      prove every statement in rest { statement.is_true_of(both) } by {
        statement.ignores_other_names(others, both)
      }

      prove are_all_true(statements, both) and count_of(both, name) == count
    }
  }
}

proof fn group_gives_range(
  name: Text,
  range: SizeRange,
  group: [Statement],
  statements: [Statement],
) {
  require has_all_links(name, group, statements),
    are_possible(statements),
    is_range_by_name(name, range, group)
  claim is_range_by_name(name, range, statements)

  // Each end has its own counts.
  if range.is_exact {
    group_decides(name, range.span.low, group, statements)
    group_decides(name, range.span.high, group, statements)
  }
}

// Only a link to a base that has several working sizes, or a range that isn't exact, can make a
// range loose.
pub proof fn unlinked_count_works(
  name: Text,
  count: Int,
  group: [Statement],
  statements: [Statement],
  sizes: SizeRanges,
) {
  require are_possible(statements), fits_settled(name, count, statements, sizes)
  claim if (every statement in statements { not is_unsettled(statement, statements, sizes) }) {
    can_be(name, count, statements)
  }

  claim if has_all_links(name, group, statements)
      and (every member in group { not is_unsettled(member, statements, sizes) }) {
    can_be(name, count, statements)
  } by {
    group_decides(name, count, group, statements)
  }
}

fn has_bases(statements: [Statement]) -> Bool { statements.any(statement => statement.is_share()) }

// Ten to fifteen seconds' work, which leaves room for a slower machine within half a minute.
pub const usual_limit = 150_000_000

// The ranges are exact if they can be found with an effort of `limit`. `counts` have to meet the
// statements.
pub fn of_bases(statements: [Statement], counts: Counts, limit: Int) -> SizeRanges {
  claim if are_possible(statements) {
    every name, range in result { is_range_by_name(name, range, statements) }
  }

  var sizes: SizeRanges = Map()
  if not has_bases(statements) { return sizes }
  split = groups.split(statements)
  var effort = Effort(limit), waiting = split.count(group => has_bases(group))
  for group in split {
    invariant if are_possible(statements) {
      every name, range in sizes { is_range_by_name(name, range, statements) }
    }

    prove every statement in statements {
      group.has(statement) or every member in group { not share_a_name(member, statement) }
    }

    // A hard group leaves half of the effort for those after it.
    if not has_bases(group) { continue }
    waiting -= 1
    allowed = if waiting == 0 { limit } else { effort.left() / 2 }
    found =
      effort.give_turn(allowed, (edit turn) => puzzles.ranges_of_bases(group, counts, edit turn))
    for base, range in found {
      prove if are_possible(statements) { is_range_by_name(base, range, statements) } by {
        group_gives_range(base, range, group, statements)
      }

      sizes[base] = range
    }
  }

  sizes
}
