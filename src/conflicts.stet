// Picks out the lines that are to blame when a file is impossible.
//
// The answer is right because each group of linked lines is solved in the end, and while what's
// left of it is impossible, that is shrunk to a conflict and blamed. All else only makes the
// conflicts simpler, or quicker to find. Things are tried in this order:
//
// - `find` goes through the neighborhoods, which give the simplest conflicts, and then the groups.
// - In each, `extract` tries a poll's questions alone (a shortcut), and then all of the lines.
// - Before each conflict, `extract_within` tries the rest at its blamed sizes (a shortcut).
// - `one_conflict` solves the rest. If it's impossible, it's thinned out (a shortcut) and shrunk.
import ./blame { Blame, is_blamed, share_no_line }
import ./effort { Effort, no_limit, run_to_end }
import ./groups
import ./neighborhoods { neighborhoods }
import ./shortcuts
import ./shrinking { is_conflict_in, shrink }
import ./spans { Count }
import ./statements { Statement, are_all_true, are_possible }

// `rest` is the statements that are in no conflict.
pub data Findings { conflicts: List<List<Statement>>, rest: List<Statement> }

pub fn find(statements: [Statement]) -> Findings {
  claim result.conflicts.is_empty() == are_possible(statements)
  claim every conflict in result.conflicts { is_conflict_in(conflict, statements) }
  claim share_no_line(result.conflicts)
  claim result.rest == statements.filter(each => not is_blamed(each.line, result.conflicts))
  claim are_possible(result.rest)

  var blame = Blame()
  for positions in neighborhoods(statements) {
    invariant every conflict in blame.conflicts { is_conflict_in(conflict, statements) }

    extract(edit blame, positions.map(at => statements[at]))
  }

  split = groups.split(statements)
  spec var cleared = List<Statement>()
  prove are_all_true(cleared, SpecMap<Text, Count>())
  for at, group in split {
    invariant every conflict in blame.conflicts { is_conflict_in(conflict, statements) }
    invariant are_possible(cleared)
    invariant every statement in cleared {
      any done in split[..at] { done.has(statement) }
    }

    invariant every done in split[..at] {
      every statement in done { blame.lines.has(statement.line) or cleared.has(statement) }
    }

    extract(edit blame, group)
    spec left = blame.rest_of(group)
    proof groups.possible_together(cleared, left)
    spec cleared += left
  }

  rest = blame.rest_of(statements)
  prove every statement in rest { cleared.has(statement) }
  spec blamed_lines = blame.lines
  conflicts = blame.conflicts.sorted_by(conflict => conflict[0].line)
  prove every line: Int { blamed_lines.has(line) == is_blamed(line, conflicts) }
  prove conflicts.is_empty() or is_conflict_in(conflicts[0], statements)
  Findings { conflicts, rest }
}

// Takes conflicts out of `suspects` until what's left is possible.
fn extract(edit blame: Blame, suspects: [Statement]) {
  claim every conflict in blame.conflicts {
    (old blame.conflicts).has(conflict) or is_conflict_in(conflict, suspects)
  }

  claim every line: Int {
    if (old blame.lines).has(line) { blame.lines.has(line) }
  }

  claim are_possible(blame.rest_of(suspects))

  for positions in shortcuts.questions_to_try_alone(blame, suspects) {
    question = positions.map(at => suspects[at])
    extract_within(edit blame, question, shortcuts.limit_for_question) catch _ {}
  }

  run_to_end((edit effort) => extract_within(edit blame, suspects, effort.left()))
}

// Takes conflicts out of `suspects` until what's left is possible, or takes more than `limit` to
// judge.
fn extract_within(edit blame: Blame, suspects: [Statement], limit: Int) {
  claim every conflict in blame.conflicts {
    (old blame.conflicts).has(conflict) or is_conflict_in(conflict, suspects)
  }

  claim every line: Int {
    if (old blame.lines).has(line) { blame.lines.has(line) }
  }

  claim if succeeds { are_possible(blame.rest_of(suspects)) }

  loop {
    if shortcuts.rest_fits_claimed_sizes(blame, suspects) { return }
    conflict = one_conflict(blame.rest_of(suspects), limit) else return
    blame.add(conflict)
  }
}

// Gives up if it takes more than `limit` to tell whether there is one.
fn one_conflict(statements: [Statement], limit: Int) -> List<Statement>? {
  claim if succeeds and result is some(conflict) { is_conflict_in(conflict, statements) }
  claim if succeeds and result is none { are_possible(statements) }

  var effort = Effort(limit)
  if groups.solve_within(statements, edit effort) is not none { return none }
  if shortcuts.has_many_lines_on_few_bases(statements) {
    allowance = shortcuts.allowance_for(effort.spent)
    return shrink(shortcuts.thin_out(statements, allowance), allowance)
  }

  shrink(statements, no_limit)
}
