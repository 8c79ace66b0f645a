// Runs of consecutive whole counts.

pub type Count = Int where it >= 0

// The counts from `low` to `high`, including both. It's empty if `low` is above `high`.
pub data Span { low: Int, high: Int }

pub fn Span.has(self, count: Int) -> Bool { @low <= count <= @high }

pub fn Span.is_empty(self) -> Bool { @low > @high }

// Rounds down, so it's below `high` unless the span has just one count.
pub fn Span.middle(self) -> Int { @low + (@high - @low) / 2 }

// The end that is met by going up (a positive direction) or down.
pub fn Span.end(self, direction: Int) -> Int {
  if direction > 0 { @high } else { @low }
}

pub fn Span.width(self) -> Int { @high - @low }

pub fn Span.intersection(self, other: Span) -> Span {
  Span { low: max(@low, other.low), high: min(@high, other.high) }
}

// What has to be added to `count` to bring it into the span. It's never 0 for an empty span.
pub fn Span.shortfall(self, count: Int) -> i128 {
  if count < @low { i128(@low) - count } else { min(i128(@high) - count, 0) }
}

pub fn with_span(take spans: List<Span>, position: Size, span: Span) -> List<Span> {
  spans[position] = span
  spans
}

pub const any_count = Span { low: 0, high: Int.max_value() }

// A Span says nothing of whether its counts work. This is an answer about a base: the span has
// every size that works, and if it's exact, both of its ends do.
pub data SizeRange { span: Span, is_exact: Bool }
