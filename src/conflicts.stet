// Picks out the lines that are to blame when a file is impossible.
import ./groups
import ./needed
import ./statements { Statement, are_impossible }

pub spec fn is_conflict_in(conflict: [Statement], statements: [Statement]) -> Bool {
  are_impossible(conflict) and every statement in conflict { statements.has(statement) }
}

// Totals are dropped first and large counts last, which tends to leave a short, simple conflict.
fn dropping_order(statement: Statement) -> Int {
  if statement.says is :about(about) { about.counts.low } else { -1 }
}

// Drops statements for as long as the rest stay impossible, so that each one that's left is needed.
// They are dropped in blocks, since a conflict is usually a small part of a file.
fn shrink(statements: [Statement]) -> List<Statement> {
  proved require are_impossible(statements)
  claim is_conflict_in(result, statements)

  var kept = copy statements, block_size = 1
  var untried = statements.sorted_by(each => dropping_order(each)).map(each => each.line)
  while not untried.is_empty() {
    block = Set.of(untried.first_items(block_size))
    rest = kept.filter(statement => not block.has(statement.line))
    if groups.solve(rest) is some(counts) {
      if block.size == 1 { untried.remove_range(0, 1) }
      shown = needed.lines_shown_by(counts, kept)
      untried.retain(line => not shown.has(line))
      block_size = max(block.size / 2, 1)
    } else {
      kept = rest
      untried.remove_range(0, block.size)
      block_size = 2 * block.size
    }
  }

  kept
}

// Where to look for conflicts, as positions, with the simplest kinds first: the claims about each
// count, and then each total with the claims about its counts.
fn neighborhoods(statements: [Statement]) -> List<List<Size>> {
  var claims_about = Map<Text, List<Size>>()
  for at, statement in statements {
    if statement.says is :about(about) { claims_about.get_or_insert(about.name, []).push(at) }
  }

  var found = claims_about.values()
  for at, statement in statements {
    if statement.says is :about(_) { continue }
    var positions: List<Size> = [at]
    for name in statement.names() {
      if claims_about.get(name) is some(claims) { positions.extend(claims) }
    }

    found.push(positions.sorted())
  }

  found
}

// Takes conflicts out of `suspects` until what's left is possible.
fn extract(suspects: [Statement], edit blamed_lines: Set<Int>) -> List<List<Statement>> {
  claim every conflict in result { is_conflict_in(conflict, suspects) }

  var conflicts = List<List<Statement>>()
  loop {
    rest = suspects.filter(statement => not blamed_lines.has(statement.line))
    if groups.solve(rest) is not none { return conflicts }
    conflict = shrink(rest)
    blamed_lines.extend(conflict.map(statement => statement.line))
    conflicts.push(conflict)
  }
}

// Conflicts that share no line, such that the lines in none of them are possible together.
pub fn find(statements: [Statement]) -> List<List<Statement>> {
  claim every conflict in result { is_conflict_in(conflict, statements) }

  var conflicts = List<List<Statement>>(), blamed_lines = Set<Int>()
  for positions in neighborhoods(statements) {
    conflicts.append(extract(positions.map(at => statements[at]), edit blamed_lines))
  }

  for group in groups.split(statements) { conflicts.append(extract(group, edit blamed_lines)) }
  conflicts.sorted_by(conflict => conflict[0].line)
}
