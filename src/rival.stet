// A second search for sizes, which goes by all of the constraints at once and never solves for
// fractions. Its steps are so quick that it's usually the first to finish a poll whose groups may
// be of any size. It uses the lessons of the main search, and shares its time.
import ./constraints { Constraints }
import ./effort { Effort }
import ./lessons { Lessons }
import ./size_search { SizeSearch }
import ./spans { Span }

// Most files are solved before the rival takes a step.
const head_start = 20_000

// Without fractions to guide it, the rival gets nowhere among more open bases than this, as in an
// election, unless the totals tie them together a few at a time.
const max_open_bases = 16

// A total with more parts than this is likelier to be over an election's seats than a poll's
// groups.
const max_groups_in_split = 16

// `lead` is how far the rival is ahead of its share of the effort.
pub type Rival { constraints: Constraints, search: SizeSearch, lead: Int }

// The counts are a solution that hasn't been ruled out.
pub spec fn Rival.covers(self, counts: [Int]) -> Bool { @search.covers(counts, @constraints) }

// Whether a count that isn't a base is the whole of two short totals, as a poll's answer is of its
// parts by sex and by age. However many such splits there are, each ties only a few bases together.
// This relies on a named whole being the last term, as `Numbering.equation` claims.
fn has_several_splits(constraints: Constraints, bases: [Size]) -> Bool {
  var wholes = Set<Size>()
  for equation in constraints.equations {
    if equation.terms is [.., whole]
        and whole.sign < 0
        and equation.terms.size - 1 <= max_groups_in_split
        and not wholes.add(whole.position)
        and not bases.has(whole.position) {
      return true
    }
  }

  false
}

// Whether a rival is worth its share of the effort.
pub fn Rival.can_win(spans: [Span], constraints: Constraints, bases: [Size]) -> Bool {
  bases.count(base => spans[base].width() > 0) <= max_open_bases
    or has_several_splits(constraints, bases)
}

pub fn Rival.new(spans: [Span], constraints: Constraints, bases: [Size]) -> Rival {
  claim every counts: List<Int> {
    if constraints.allow(counts, spans) { result.covers(counts) }
  }

  open = bases.filter(base => spans[base].width() > 0)
  Rival {
    constraints,
    search: SizeSearch(spans, constraints, open, uses_fractions: false),
    lead: head_start,
  }
}

pub fn Rival.is_over(self) -> Bool { @search.is_over() }

// Searches for twice the effort that the main search has just `spent`. Once it has found a
// solution, it returns that every time.
pub fn Rival.keep_up(
  edit self,
  spent: Int,
  edit lessons: Lessons,
  edit effort: Effort,
) -> List<Int>? {
  claim every counts: List<Int> {
    if succeeds and (old self).covers(counts) and (old lessons).admit(counts) {
      @covers(counts) and lessons.admit(counts)
    }
  }

  @lead -= 2 * spent
  while @lead < 0 and not @is_over() {
    start = effort.spent
    if @search.step(@constraints, edit lessons, edit effort) is some(counts) { return counts }
    @lead += effort.spent - start
  }

  none
}
