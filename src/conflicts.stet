// Picks out the lines that are to blame when a file is impossible.
import graph
import ./blame { Blame, is_blamed, share_no_line }
import ./effort { Effort, no_limit, run_to_end }
import ./groups
import ./neighborhoods { neighborhoods }
import ./shrinking { Shrinker, is_conflict_in, lines_to_drop, shrink }
import ./spans { Count }
import ./statements { Statement, are_all_true, are_impossible, are_possible, bases_in }

// This is enough for a poll that's split in four ways, and leaves out an election's seats.
const max_poll_bases = 16

// Whether the statements are like a poll's: many lines about a few bases. Some ways to drop lines
// from those are a thousand times as hard to judge as others, so it pays to look for easy ones.
fn is_poll(statements: [Statement]) -> Bool {
  20 < statements.size <= 2000 and 1 <= bases_in(statements).size <= max_poll_bases
}

// The effort for dropping some lines from a poll, if it took `cost` to refute with them.
fn allowance_for(cost: Int) -> Int { cost + cost / 3 + 30_000 }

// Leaves out the claims about each count that is neither a base nor in a total.
fn without_loose_ends(statements: [Statement]) -> List<Statement> {
  var linked = bases_in(statements)
  for statement in statements {
    if statement.is_total() { linked.extend(statement.names()) }
  }

  statements.filter(statement => statement.names().all(name => linked.has(name)))
}

// Drops the totals that are easily shown not to be needed, each with the claims that only it uses.
// Those claims would otherwise take a search each.
fn thin_out(statements: [Statement], allowance: Int) -> List<Statement> {
  proved require are_impossible(statements)
  claim are_impossible(result) and every statement in result { statements.has(statement) }

  var shrinker = Shrinker(statements, lines_to_drop(statements, each => each.is_total()))
  while not shrinker.is_done() {
    rest = without_loose_ends(shrinker.without_block())
    is_dropped = (shrinker.try_dropping(rest, allowance) is none) catch _ { false }
    if not is_dropped { shrinker.spare_block(4) }
  }

  shrinker.kept
}

// Gives up if it takes more than `limit` to tell whether there is one.
fn one_conflict(statements: [Statement], limit: Int) -> List<Statement>? {
  claim if succeeds and result is some(conflict) { is_conflict_in(conflict, statements) }
  claim if succeeds and result is none { are_possible(statements) }

  var effort = Effort(limit)
  if groups.solve_within(statements, edit effort) is not none { return none }
  if not is_poll(statements) { return shrink(statements, no_limit) }
  allowance = allowance_for(effort.spent)
  shrink(thin_out(statements, allowance), allowance)
}

// The large sets of lines that are linked by counts other than bases, as each of a poll's questions
// is. Where there are many conflicts, one within a question is quicker to find than one across
// several.
fn questions(statements: [Statement]) -> List<List<Size>> {
  bases = bases_in(statements)
  var links = graph.UnionFind.new(), first_mentions = Map<Text, Size>()
  for at, statement in statements {
    for name in statement.names() {
      if not bases.has(name) { _ = links.union(at, first_mentions.get_or_insert(name, at)) }
    }
  }

  var linked = Map<Size, List<Size>>()
  for at, label in links.labels(statements.size) { linked.get_or_insert(label, []).push(at) }
  large = linked.values().filter(positions => is_poll(positions.map(at => statements[at])))
  if large.size > 1 { large } else { [] }
}

// Each size that's doubted takes a search, which is too many for an election's seats.
const max_sizes_to_doubt = 16

// A few seconds' work, for the one try at an election's sizes.
const limit_at_many_sizes = 50_000_000

// A poll gets several tries, and seldom needs this much for each line if its sizes are right.
const limit_per_line = 5000

// Whether `statements` are soon found to be possible even with `sizes`.
fn fit_sizes(statements: [Statement], sizes: [Statement], limit: Int) -> Bool {
  claim if result { are_possible(statements) }

  var effort = Effort(limit)
  (groups.solve_within(statements + sizes, edit effort) is not none) catch _ { false }
}

// A base whose claim is in a conflict may be of any size in the rest, which is slow to solve for.
// But one misprint leaves all of those claims true, or all but one.
fn rest_fits_claimed_sizes(blame: Blame, suspects: [Statement]) -> Bool {
  claim if result { are_possible(blame.rest_of(suspects)) }

  bases = bases_in(suspects)
  sizes = suspects.filter(statement => {
    blame.lines.has(statement.line) and statement.subject() is some(name) and bases.has(name)
  })

  if sizes.is_empty() { return false }
  rest = blame.rest_of(suspects)
  if sizes.size > max_sizes_to_doubt { return fit_sizes(rest, sizes, limit_at_many_sizes) }
  limit = limit_per_line * rest.size
  if fit_sizes(rest, sizes, limit) { return true }
  for doubted in sizes {
    if fit_sizes(rest, sizes.filter(each => each.line != doubted.line), limit) { return true }
  }

  false
}

// Takes conflicts out of `suspects` until what's left is possible, or takes more than `limit` to
// judge.
fn extract_within(edit blame: Blame, suspects: [Statement], limit: Int) {
  claim every conflict in blame.conflicts {
    (old blame.conflicts).has(conflict) or is_conflict_in(conflict, suspects)
  }

  claim every line: Int {
    if (old blame.lines).has(line) { blame.lines.has(line) }
  }

  claim if succeeds { are_possible(blame.rest_of(suspects)) }

  loop {
    rest = blame.rest_of(suspects)
    if rest_fits_claimed_sizes(blame, suspects) { return }
    conflict = one_conflict(rest, limit) else return
    blame.add(conflict)
  }
}

// A misprint causes one conflict at most, while a poll under the wrong mode has a dozen or more.
const few_misprints = 4

// About a tenth of a second's work.
const limit_for_question = 1_000_000

// Takes conflicts out of `suspects` until what's left is possible.
fn extract(edit blame: Blame, suspects: [Statement]) {
  claim every conflict in blame.conflicts {
    (old blame.conflicts).has(conflict) or is_conflict_in(conflict, suspects)
  }

  claim every line: Int {
    if (old blame.lines).has(line) { blame.lines.has(line) }
  }

  claim are_possible(blame.rest_of(suspects))

  // A question comes without the lines about its groups' sizes, so it can take minutes to solve.
  // That's only worth a try in a poll that's wrong throughout.
  if suspects.count(each => each.is_total() and blame.lines.has(each.line)) > few_misprints {
    for positions in questions(suspects) {
      extract_within(edit blame, positions.map(at => suspects[at]), limit_for_question) catch _ {}
    }
  }

  run_to_end((edit effort) => extract_within(edit blame, suspects, effort.left()))
}

// `rest` is the statements that are in no conflict.
pub data Findings { conflicts: List<List<Statement>>, rest: List<Statement> }

pub fn find(statements: [Statement]) -> Findings {
  claim result.conflicts.is_empty() == are_possible(statements)
  claim every conflict in result.conflicts { is_conflict_in(conflict, statements) }
  claim share_no_line(result.conflicts)
  claim result.rest == statements.filter(each => not is_blamed(each.line, result.conflicts))
  claim are_possible(result.rest)

  var blame = Blame()
  for positions in neighborhoods(statements) {
    invariant every conflict in blame.conflicts { is_conflict_in(conflict, statements) }

    extract(edit blame, positions.map(at => statements[at]))
  }

  split = groups.split(statements)
  spec var cleared = List<Statement>()
  prove are_all_true(cleared, SpecMap<Text, Count>())
  for at, group in split {
    invariant every conflict in blame.conflicts { is_conflict_in(conflict, statements) }
    invariant are_possible(cleared)
    invariant every statement in cleared {
      any done in split[..at] { done.has(statement) }
    }

    invariant every done in split[..at] {
      every statement in done { blame.lines.has(statement.line) or cleared.has(statement) }
    }

    extract(edit blame, group)
    spec left = blame.rest_of(group)
    proof groups.possible_together(cleared, left)
    spec cleared += left
  }

  rest = blame.rest_of(statements)
  prove every statement in rest { cleared.has(statement) }
  spec blamed_lines = blame.lines
  conflicts = blame.conflicts.sorted_by(conflict => conflict[0].line)
  prove every line: Int { blamed_lines.has(line) == is_blamed(line, conflicts) }
  prove conflicts.is_empty() or is_conflict_in(conflicts[0], statements)
  Findings { conflicts, rest }
}
