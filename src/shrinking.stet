// Cuts some impossible statements down to a conflict.
import ./effort { Effort }
import ./groups
import ./needed { is_needed }
import ./statements { Counts, Statement, are_all_true, are_impossible, bases_in }

// The lines can't all be true, and without any one of them the others could be.
pub spec fn is_conflict(conflict: [Statement]) -> Bool {
  are_impossible(conflict) and every statement in conflict { is_needed(statement.line, conflict) }
}

pub spec fn is_conflict_in(conflict: [Statement], statements: [Statement]) -> Bool {
  is_conflict(conflict) and every statement in conflict { statements.has(statement) }
}

// Totals are dropped first, then shares, and large counts last, which tends to leave a short,
// simple conflict. What's said of `bases` is kept until after all that, since it leaves few sizes
// to try.
fn dropping_order(statement: Statement, bases: Set<Text>) -> (Bool, Int) {
  match statement.says {
    :total(parts, _) => (parts.all(part => bases.has(part)), -2)
    :share(share) => (bases.has(share.name), -1)
    :about(about) => (bases.has(about.name), about.counts.low)
  }
}

pub fn lines_to_drop(statements: [Statement], is_wanted: fn(Statement) -> Bool) -> List<Int> {
  bases = bases_in(statements)
  statements.filter(is_wanted).sorted_by(each => dropping_order(each, bases)).map(each => each.line)
}

// Tries to drop the `untried` lines from those that are `kept`. They go in blocks, since a conflict
// is usually a small part of a file. A block is larger after one that could go, and smaller after
// one that couldn't.
pub type Shrinker { pub readonly kept: List<Statement>, untried: List<Int>, block_size: Int = 1 }
  claim are_impossible(@kept)

pub fn Shrinker.new(statements: [Statement], take untried: List<Int>) -> Shrinker {
  proved require are_impossible(statements)

  Shrinker { kept: statements, untried }
}

pub fn Shrinker.is_done(self) -> Bool { @untried.is_empty() }

fn Shrinker.block(self) -> [Int] { @untried.first_items(@block_size) }

pub fn Shrinker.without_block(self) -> List<Statement> {
  block = Set.of(@block())
  @kept.filter(statement => not block.has(statement.line))
}

// Keeps just `rest`, which leaves out the block, if it's impossible. Otherwise nothing changes, and
// it returns counts that meet `rest`, or gives up after an effort of `allowance`.
pub fn Shrinker.try_dropping(edit self, take rest: List<Statement>, allowance: Int) -> Counts? {
  claim if succeeds and result is none {
    @kept == old rest and @untried == (old @untried)[(old self).block().size..]
  } else {
    identical(self, old self)
  }

  claim if succeeds and result is some(counts) { are_all_true(old rest, SpecMap.of(counts)) }

  var effort = Effort(allowance)
  if groups.solve_within(rest, edit effort) is some(counts) { return counts }
  size = @block().size
  @kept = rest
  @untried.remove_range(0, size)
  @block_size = 2 * size
  none
}

// Makes the block `divisor` times smaller. If it's just one line, that line is kept for good.
pub fn Shrinker.spare_block(edit self, divisor: Int) {
  size = @block().size
  if size == 1 { @untried.remove_range(0, 1) }
  @block_size = max(size / divisor, 1)
}

// Drops statements for as long as the rest stay impossible, so that each one that's left is needed.
// A line that takes more than `first_allowance` to judge waits until there are fewer.
pub fn shrink(statements: [Statement], first_allowance: Int) -> List<Statement> {
  proved require are_impossible(statements)
  claim is_conflict_in(result, statements)

  var shrinker = Shrinker(statements, lines_to_drop(statements, _ => true))
  var allowance = first_allowance
  while not shrinker.is_done() {
    invariant every each in shrinker.kept {
      shrinker.untried.has(each.line) or is_needed(each.line, shrinker.kept)
    }

    spec before = shrinker
    found = shrinker.try_dropping(shrinker.without_block(), allowance) catch _ {
      size = shrinker.block().size
      if size == 1 {
        shrinker.untried.push(shrinker.untried.remove(0))

        // In a round where every line has to wait, this grows three to seven times, however many
        // lines there are. So a few rounds reach any cost. The 1 lets it grow from nothing.
        allowance += 1 + 2 * allowance / shrinker.untried.size
      }

      shrinker.block_size = max(size / 2, 1)
      continue
    }

    counts = found else {
      prove every each in shrinker.kept {
        if is_needed(each.line, before.kept) { is_needed(each.line, shrinker.kept) }
      }

      continue
    }

    shrinker.spare_block(2)
    prove every each in shrinker.kept {
      shrinker.untried.has(each.line) or is_needed(each.line, shrinker.kept)
    }

    shown = needed.lines_shown_by(counts, shrinker.kept)
    shrinker.untried.retain(line => not shown.has(line))
  }

  take shrinker.kept
}
