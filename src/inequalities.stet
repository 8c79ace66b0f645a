// Linear limits on numbered counts, whose numbers can be of any size.
import big { Integer }

pub data Multiple { position: Size, factor: Integer }

// The terms add up to `limit` at most.
pub data Inequality { terms: List<Multiple>, limit: Integer }

pub spec fn Multiple.value(self, counts: [Int]) -> Int {
  @factor.value() * (counts.get(@position) else 0)
}

pub spec fn Inequality.is_met_by(self, counts: [Int]) -> Bool {
  @terms.sum(term => term.value(counts)) <= @limit.value()
}

// The same as `is_met_by`, for use at run time.
pub fn Inequality.accepts(self, counts: [Int]) -> Bool {
  claim result == @is_met_by(counts)

  var sum = Integer.from_int(0)
  for at, term in @terms {
    invariant sum.value() == @terms[..at].sum(each => each.value(counts))

    sum = sum.add(term.factor.mul_int(counts[term.position]))
  }

  sum.compare(@limit) <= 0
}

// Any whole counts meet just one of an inequality and its opposite.
pub fn Inequality.opposite(self) -> Inequality {
  claim every counts: List<Int> { result.is_met_by(counts) != @is_met_by(counts) }

  var terms = List<Multiple>()
  for at, term in @terms {
    invariant every counts: List<Int> {
      terms.sum(each => each.value(counts)) == -@terms[..at].sum(each => each.value(counts))
    }

    terms.push(Multiple { position: term.position, factor: term.factor.neg() })
  }

  Inequality { terms, limit: @limit.neg().sub_int(1) }
}
