// The special cases that make conflicts quick to find in polls and elections. Without any of them,
// the conflicts would be just as true. But to change one, or one of its numbers, can change which
// conflicts are shown.
import ./blame { Blame }
import ./effort { Effort }
import ./groups
import ./shrinking { Shrinker, lines_to_drop }
import ./statements { Statement, are_impossible, are_possible, bases_in }

// This many lines are shrunk in a few small searches, in whatever order they're dropped.
const max_lines_to_shrink_plainly = 20

// Thinning out takes a search of all the lines for each total that stays, so it has to stop
// somewhere. A poll of ten questions and fourteen groups has about half this many.
const max_lines_to_thin_out = 2000

// This is enough for a poll that's split in four ways, and leaves out an election's seats.
const max_bases_to_thin_out = 16

// This is true of a poll, and of one of its questions. Some ways to drop such lines are a thousand
// times as hard to judge as others, so it pays to look for easy ones.
pub fn has_many_lines_on_few_bases(statements: [Statement]) -> Bool {
  max_lines_to_shrink_plainly < statements.size <= max_lines_to_thin_out
    and 1 <= bases_in(statements).size <= max_bases_to_thin_out
}

// A few milliseconds' work. Finding counts can take that long, however quick refuting was.
const least_allowance = 30_000

// The effort for judging some lines without a block of them, if it took `cost` to refute them all.
// Dropping lines that play no part should leave that cost about the same, and the third is a rough
// margin. A larger one mostly wastes more on the hard ways: four times the cost is a third slower.
pub fn allowance_for(cost: Int) -> Int { cost + cost / 3 + least_allowance }

// Leaves out the claims about each count that is neither a base nor in a total.
fn without_loose_ends(statements: [Statement]) -> List<Statement> {
  var linked = bases_in(statements)
  for statement in statements {
    if statement.is_total() { linked.extend(statement.names()) }
  }

  statements.filter(statement => statement.names().all(name => linked.has(name)))
}

// Drops the totals that are easily shown not to be needed, each with the claims that only it uses.
// Those claims would otherwise take a search each.
pub fn thin_out(statements: [Statement], allowance: Int) -> List<Statement> {
  proved require are_impossible(statements)
  claim are_impossible(result) and every statement in result { statements.has(statement) }

  var shrinker = Shrinker(statements, lines_to_drop(statements, each => each.is_total()))
  while not shrinker.is_done() {
    rest = without_loose_ends(shrinker.without_block())
    is_dropped = (shrinker.try_dropping(rest, allowance) is none) catch _ { false }
    if not is_dropped { shrinker.spare_block(4) }
  }

  shrinker.kept
}

// The large sets of lines that are linked by counts other than bases, as each of a poll's questions
// is. There are none unless there are several.
fn questions(statements: [Statement]) -> List<List<Size>> {
  bases = bases_in(statements)
  var linked = Map<Size, List<Size>>()
  for at, label in groups.group_labels(statements, name => not bases.has(name)) {
    linked.get_or_insert(label, []).push(at)
  }

  large = linked.values()
    .filter(positions => has_many_lines_on_few_bases(positions.map(at => statements[at])))
  if large.size > 1 { large } else { [] }
}

// A misprint causes one conflict at most, while a poll under the wrong mode has a dozen or more.
const few_misprints = 4

// About a tenth of a second's work.
pub const limit_for_question = 1_000_000

// Where there are many conflicts, one within a question is quicker to find than one across several.
// But a question comes without the lines about its groups' sizes, so it can take minutes to solve.
// That's only worth a try in a poll that's wrong throughout.
pub fn questions_to_try_alone(blame: Blame, suspects: [Statement]) -> List<List<Size>> {
  blamed_total_count = suspects.count(each => each.is_total() and blame.lines.has(each.line))
  if blamed_total_count > few_misprints { questions(suspects) } else { [] }
}

// Each size that's doubted takes a search, which is too many for an election's seats.
const max_sizes_to_doubt = 16

// A few seconds' work, for the one try at an election's sizes.
const limit_at_many_sizes = 50_000_000

// A poll gets several tries, and seldom needs this much for each line if its sizes are right.
const limit_per_line = 5000

// Whether `statements` are soon found to be possible even with `sizes`.
fn fit_sizes(statements: [Statement], sizes: [Statement], limit: Int) -> Bool {
  claim if result { are_possible(statements) }

  var effort = Effort(limit)
  (groups.solve_within(statements + sizes, edit effort) is not none) catch _ { false }
}

// A base whose claim is in a conflict may be of any size in the rest, which is slow to solve for.
// But one misprint leaves all of those claims true, or all but one.
pub fn rest_fits_claimed_sizes(blame: Blame, suspects: [Statement]) -> Bool {
  claim if result { are_possible(blame.rest_of(suspects)) }

  bases = bases_in(suspects)
  sizes = suspects.filter(statement => {
    blame.lines.has(statement.line) and statement.subject() is some(name) and bases.has(name)
  })

  if sizes.is_empty() { return false }
  rest = blame.rest_of(suspects)
  if sizes.size > max_sizes_to_doubt { return fit_sizes(rest, sizes, limit_at_many_sizes) }
  limit = limit_per_line * rest.size
  if fit_sizes(rest, sizes, limit) { return true }
  for doubted in sizes {
    if fit_sizes(rest, sizes.filter(each => each.line != doubted.line), limit) { return true }
  }

  false
}
