// Limits a search by the work that it does. A limit on time would make a file's report depend on
// the machine, and on what else is running.
import big { Integer }

// The search used up its effort before it had an answer.
pub data GaveUp {}

// A step is about one sum or product of short numbers. Some 10 to 15 million take a second.
pub type Effort { limit: Int, pub readonly spent: Int = 0 }

pub fn Effort.new(limit: Int) -> Effort { Effort { limit } }

// This would last for thousands of years.
pub const no_limit = Int.max_value()

// Runs a search that has to get its answer, however long it takes.
pub inline fn run_to_end<T>(work: fn(edit Effort) -> T fails GaveUp) -> T {
  var effort = Effort(no_limit)
  work(edit effort) catch _ { panic("the effort has no limit") }
}

pub fn Effort.left(self) -> Int { max(@limit - @spent, 0) }

pub fn Effort.spend(edit self, steps: Int) {
  @spent += steps
  if @spent > @limit { fail GaveUp {} }
}

// Gives `work` a turn of `limit` at most. What it spends is counted here, even if it gives up.
pub inline fn Effort.give_turn<T, E>(edit self, limit: Int, work: fn(edit Effort) -> T fails E) -> T
    fails E {
  var turn = Effort(min(limit, @left()))
  outcome = work(edit turn) catch failure {
    @spent += turn.spent
    fail failure
  }

  @spent += turn.spent
  outcome
}

// The steps that it takes to multiply or divide numbers as long as this one.
pub fn steps_for(number: Integer) -> Int {
  words = number.magnitude.limbs.size
  1 + words * (words + 8) / 24
}
