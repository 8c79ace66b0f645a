// Keeps the conflicts that have been found so far, and sees that no line is in two of them.
import ./statements { Statement }

spec fn has_line(statements: [Statement], line: Int) -> Bool {
  any statement in statements { statement.line == line }
}

pub spec fn is_blamed(line: Int, conflicts: [List<Statement>]) -> Bool {
  any conflict in conflicts { has_line(conflict, line) }
}

pub spec fn share_no_line(conflicts: [List<Statement>]) -> Bool {
  every i, one in conflicts {
    every j, other in conflicts {
      i == j or every statement in one { not has_line(other, statement.line) }
    }
  }
}

// `lines` has the numbers of all of the conflicts' lines.
pub type Blame {
  pub readonly conflicts: List<List<Statement>> = [],
  pub readonly lines: Set<Int> = Set(),
}
  claim every line: Int { @lines.has(line) == is_blamed(line, @conflicts) }
  claim share_no_line(@conflicts)

pub fn Blame.new() -> Blame { Blame {} }

pub fn Blame.add(edit self, take conflict: List<Statement>) {
  proved require every statement in conflict { not @lines.has(statement.line) }

  @lines.extend(conflict.map(statement => statement.line))
  @conflicts.push(conflict)
}

// The statements that are in no conflict so far.
pub fn Blame.rest_of(self, statements: [Statement]) -> List<Statement> {
  statements.filter(statement => not @lines.has(statement.line))
}
