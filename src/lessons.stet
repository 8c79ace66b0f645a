// The weighted sum that refutes one case usually refutes many more, and trying it again is far
// quicker than solving for fractions. So the most useful sums are kept.
import ./effort { Effort }
import ./equations { is_within }
import ./inequalities { Inequality }
import ./spans { Span }
import ./tightening { is_out_of_reach }

// Floats pick out the sums that are worth an exact test, and decide nothing.
data Lesson { sum: Inequality, factors: List<(Size, F64)>, limit: F64 }

fn Lesson.looks_out_of_reach(self, spans: [Span]) -> Bool {
  var least = 0.0
  for (position, factor) in @factors {
    least += factor * F64(if factor < 0.0 { spans[position].high } else { spans[position].low })
  }

  least > @limit
}

const max_lessons = 60

// Those that have been of use lately are nearest the front.
pub type Lessons { all: List<Lesson> = [] }

pub fn Lessons.new() -> Lessons { Lessons {} }

pub spec fn Lessons.admit(self, counts: [Int]) -> Bool {
  every lesson in @all { lesson.sum.is_met_by(counts) }
}

pub fn Lessons.add(edit self, take sum: Inequality) {
  claim every counts: List<Int> {
    if (old self).admit(counts) and (old sum).is_met_by(counts) { @admit(counts) }
  }

  factors = sum.terms.map(term => (term.position, term.factor.to_float() else 0.0))
  limit = sum.limit.to_float() else F64.infinity()
  @all.insert(@all.size / 2, Lesson { sum, factors, limit })
  @all.truncate(max_lessons)
}

pub fn Lessons.refute(edit self, spans: [Span], edit effort: Effort) -> Bool {
  claim every counts: List<Int> {
    if (old self).admit(counts) {
      @admit(counts) and if succeeds and result { not is_within(counts, spans) }
    }
  }

  for at in 0..@all.size {
    effort.spend(1 + @all[at].factors.size / 32)
    if not @all[at].looks_out_of_reach(spans) { continue }
    effort.spend(2 * @all[at].factors.size)
    if is_out_of_reach(@all[at].sum, spans) {
      @all.swap(at, at / 2)
      return true
    }
  }

  false
}
