// Finds whole counts where some are percentages of others, or shows that there are none.
import ./constraints { Constraints }
import ./search
import ./size_search { SizeSearch }
import ./spans { Span }

// Each inequality has to be between one of `bases` and another count.
pub fn find_counts(spans: [Span], constraints: Constraints, bases: [Size]) -> List<Int>? {
  claim if result is none { constraints.rule_out(spans) }

  if bases.is_empty() { return search.find_counts(spans, constraints.equations) }
  if spans.any(span => span.is_empty()) { return none }
  var by_size = SizeSearch(spans, bases)
  while not by_size.is_over() {
    if by_size.step(constraints) is some(counts) { return counts }
  }

  none
}
