// Runs of consecutive whole counts.

pub type Count = Int where it >= 0

// The counts from `low` to `high`, including both. It's empty if `low` is above `high`.
pub data Span { low: Int, high: Int }

pub fn Span.has(self, count: Int) -> Bool { @low <= count <= @high }

pub fn Span.is_empty(self) -> Bool { @low > @high }
