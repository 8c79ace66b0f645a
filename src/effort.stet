// Limits a search by the work that it does. A limit on time would make a file's report depend on
// the machine, and on what else is running.
import big { Integer }

// The search used up its effort before it had an answer.
pub data GaveUp {}

// A step is about one sum or product of short numbers. Some 10 to 15 million take a second.
pub type Effort { limit: Int, pub readonly spent: Int = 0 }

pub fn Effort.new(limit: Int) -> Effort { Effort { limit } }

// This would last for thousands of years.
pub const no_limit = Int.max_value()

pub fn Effort.unlimited() -> Effort { Effort(no_limit) }

pub fn Effort.left(self) -> Int { max(@limit - @spent, 0) }

pub fn Effort.spend(edit self, steps: Int) {
  @spent += steps
  if @spent > @limit { fail GaveUp {} }
}

// An effort for one try, of `limit` at most. Pass it to `count` when the try is over.
pub fn Effort.part(self, limit: Int) -> Effort { Effort(min(limit, @left())) }

pub fn Effort.count(edit self, part: Effort) { @spent += part.spent }

// The steps that it takes to multiply or divide numbers as long as this one.
pub fn steps_for(number: Integer) -> Int {
  words = number.magnitude.limbs.size
  1 + words * (words + 8) / 24
}
