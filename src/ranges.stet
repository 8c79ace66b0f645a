// The smallest and the largest size that works for each base.
import ./groups { only_for, share_a_name }
import ./puzzles { Sizes, can_be, fits_settled, is_range_of, is_unsettled }
import ./spans { Span }
import ./statements { Choice, Statement, are_all_true, are_possible, count_of }

// The group has all of the statements that `name` is linked to, by any chain of shared names.
pub spec fn has_all_links(name: Text, group: [Statement], statements: [Statement]) -> Bool {
  (any member in group { member.mentions(name) })
    and (every member in group { statements.has(member) })
    and every statement in statements {
      group.has(statement) or every member in group { not share_a_name(member, statement) }
    }
}

// A count that works in its own group works in the whole file.
proof fn group_decides(name: Text, count: Int, group: [Statement], statements: [Statement]) {
  require has_all_links(name, group, statements),
    are_possible(statements),
    can_be(name, count, group)
  claim can_be(name, count, statements)

  rest = statements.filter(statement => not group.has(statement))
  prove every ones: Choice {
    if are_all_true(group, ones) and count_of(ones, name) == count {
      can_be(name, count, statements)
    }
  } by {
    prove every others: Choice {
      if are_all_true(statements, others) { can_be(name, count, statements) }
    } by {
      both = only_for(group, ones).union(only_for(rest, others))
      prove every each: Text {
        if group.any(member => member.mentions(each)) {
          count_of(both, each) == count_of(ones, each)
        }
      }

      prove every statement in group { statement.is_true_of(both) }

      prove every statement in rest { statement.is_true_of(both) } by {
        statement.ignores_other_names(others, both)
      }

      prove are_all_true(statements, both) and count_of(both, name) == count
    }
  }
}

proof fn group_gives_range(name: Text, span: Span, group: [Statement], statements: [Statement]) {
  require has_all_links(name, group, statements),
    are_possible(statements),
    is_range_of(name, span, group)
  claim is_range_of(name, span, statements)

  // Each end has its own counts.
  group_decides(name, span.low, group, statements)
  group_decides(name, span.high, group, statements)
}

// Only a link to a base that has several working sizes can make a range loose.
pub proof fn unlinked_count_works(
  name: Text,
  count: Int,
  group: [Statement],
  statements: [Statement],
) {
  require are_possible(statements), fits_settled(name, count, statements)
  claim if (every statement in statements { not is_unsettled(statement, statements) }) {
    can_be(name, count, statements)
  }

  claim if has_all_links(name, group, statements)
      and (every member in group { not is_unsettled(member, statements) }) {
    can_be(name, count, statements)
  } by {
    group_decides(name, count, group, statements)
  }
}

pub fn of_bases(statements: [Statement]) -> Sizes {
  claim if are_possible(statements) {
    every name, span in result { is_range_of(name, span, statements) }
  }

  var sizes: Sizes = Map()
  if not statements.any(statement => statement.is_share()) { return sizes }
  for group in groups.split(statements) {
    invariant if are_possible(statements) {
      every name, span in sizes { is_range_of(name, span, statements) }
    }

    prove every statement in statements {
      group.has(statement) or every member in group { not share_a_name(member, statement) }
    }

    for base, range in puzzles.base_sizes(group) {
      prove if are_possible(statements) { is_range_of(base, range, statements) } by {
        group_gives_range(base, range, group, statements)
      }

      sizes[base] = range
    }
  }

  sizes
}
