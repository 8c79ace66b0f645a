// Keeps statements that have nothing to do with each other apart, so that a file of many surveys
// is as easy as each of them alone.
import graph
import ./effort { Effort, run_to_end }
import ./puzzles
import ./statements { Choice, Counts, Statement, are_all_true, are_impossible, are_possible }

pub spec fn share_a_name(one: Statement, other: Statement) -> Bool {
  any name: Text { one.mentions(name) and other.mentions(name) }
}

pub spec fn are_apart(first: [Statement], second: [Statement]) -> Bool {
  every one in first {
    every other in second { not share_a_name(one, other) }
  }
}

spec fn is_linked(
  at: Int,
  name: Text,
  links: graph.UnionFind,
  first_mentions: Map<Text, Size>,
) -> Bool {
  first_mentions.get(name) is some(first)
    and links.smallest_in_set(at) == links.smallest_in_set(first)
}

// A number for each statement. Those that are linked by shared names get the same one. Only a name
// that passes `is_link` links them.
pub inline fn group_labels(statements: [Statement], is_link: fn(Text) -> Bool) -> List<Size> {
  claim result.size == statements.size
  claim every i, one in statements {
    every j, other in statements {
      every name: Text {
        if is_link(name) and one.mentions(name) and other.mentions(name) { result[i] == result[j] }
      }
    }
  }

  var links = graph.UnionFind.new(), first_mentions = Map<Text, Size>()
  for at, statement in statements {
    names = statement.names()
    for index, name in names {
      invariant every i in 0..at {
        every each: Text {
          if statements[i].mentions(each) and is_link(each) {
            is_linked(i, each, links, first_mentions)
          }
        }
      }

      invariant every each in names[..index] {
        not is_link(each) or is_linked(at, each, links, first_mentions)
      }

      if is_link(name) { _ = links.union(at, first_mentions.get_or_insert(name, at)) }
    }
  }

  links.labels(statements.size)
}

pub fn split(statements: [Statement]) -> List<List<Statement>> {
  claim every group in result {
    every statement in group { statements.has(statement) }
  }

  claim every statement in statements {
    any group in result { group.has(statement) }
  }

  claim every i, group in result {
    every earlier in result[..i] { are_apart(earlier, group) }
  }

  labels = group_labels(statements, _ => true)
  var groups = Map<Size, List<Statement>>()
  for at, statement in statements {
    invariant every label, group in groups {
      every member in group {
        any i in 0..at { statements[i] == member and labels[i] == label }
      }
    }

    invariant every i in 0..at {
      groups.get(labels[i]) is some(group) and group.has(statements[i])
    }

    groups.get_or_insert(labels[at], []).push(statement)
  }

  groups.values()
}

pub spec fn only_for(statements: [Statement], counts: Choice) -> Choice {
  counts.filter((name, _) => statements.any(statement => statement.mentions(name)))
}

proof fn join_choices(first: [Statement], second: [Statement], ones: Choice, others: Choice) {
  require are_apart(first, second), are_all_true(first, ones), are_all_true(second, others)
  claim are_possible(first + second)

  both = only_for(first, ones).union(only_for(second, others))

  // Each side sees only its own names, whose counts haven't changed.
  prove every statement in first { statement.is_true_of(both) }

  prove every statement in second { statement.is_true_of(both) } by {
    statement.ignores_other_names(others, both)
  }
}

// Counts for one group can be put beside counts for the others.
pub proof fn possible_together(first: [Statement], second: [Statement]) {
  require are_apart(first, second), are_possible(first), are_possible(second)
  claim are_possible(first + second)

  prove every ones: Choice {
    if are_all_true(first, ones) { are_possible(first + second) }
  } by {
    prove every others: Choice {
      if are_all_true(second, others) { are_possible(first + second) }
    } by {
      join_choices(first, second, ones, others)
    }
  }
}

// Returns counts that make all of the statements true, if there are any.
pub fn solve_within(statements: [Statement], edit effort: Effort) -> Counts? {
  claim if succeeds and result is some(counts) { are_all_true(statements, SpecMap.of(counts)) }
  claim if succeeds and result is none { are_impossible(statements) }

  var counts: Counts = Map()
  for group in split(statements) {
    for name, count in try puzzles.solve(group, edit effort) { counts[name] = count }
  }

  if not statements.all(statement => statement.accepts(counts)) {
    panic("the counts that were found miss a statement")
  }

  counts
}

// The same, however long it takes.
pub fn solve(statements: [Statement]) -> Counts? {
  claim if result is some(counts) { are_all_true(statements, SpecMap.of(counts)) }
  claim if result is none { are_impossible(statements) }

  run_to_end((edit effort) => solve_within(statements, edit effort))
}
