// Keeps statements that have nothing to do with each other apart, so that a file of many surveys
// is as easy as each of them alone.
import graph
import ./puzzles
import ./statements { Counts, Statement, are_all_true, are_impossible }

// A number for each statement. Those that are linked by shared names get the same one.
fn group_labels(statements: [Statement]) -> List<Size> {
  var links = graph.UnionFind.new(), first_mentions = Map<Text, Size>()
  for at, statement in statements {
    for name in statement.names() { _ = links.union(at, first_mentions.get_or_insert(name, at)) }
  }

  links.labels(statements.size)
}

pub fn split(statements: [Statement]) -> List<List<Statement>> {
  claim every group in result {
    every statement in group { statements.has(statement) }
  }

  labels = group_labels(statements)
  var groups = Map<Size, List<Statement>>()
  for at, statement in statements { groups.get_or_insert(labels[at], []).push(statement) }
  groups.values()
}

// Returns counts that make all of the statements true, if there are any.
pub fn solve(statements: [Statement]) -> Counts? {
  claim if result is some(counts) { are_all_true(statements, counts) }
  claim if result is none { are_impossible(statements) }

  var counts: Counts = Map()
  for group in split(statements) {
    for name, count in try puzzles.solve(group) { counts[name] = count }
  }

  if not statements.all(statement => statement.accepts(counts)) {
    panic("the counts that were found miss a statement")
  }

  counts
}
