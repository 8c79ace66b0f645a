// What the lines of a file say about its counts.
import ./rounding { Figure }
import ./shares { Share }
import ./spans { Count, Span, any_count }

// One line of the file: a claim about one count, its share of another, or a total of several.
pub type Statement { pub readonly line: Int, pub readonly says: Assertion }
  // A total never names a count twice.
  claim if @says is :total(parts, whole) {
    parts.all_distinct(part => part) and not (whole is :named(name) and parts.has(name))
  }

  // No count is its own base.
  claim if @says is :share(share) { share.name != share.base }

pub type Assertion = about(Claim) | share(Share) | total(parts: List<Text>, whole: Whole)

// A fact about the count called `name`, with all of the counts that it allows.
pub type Claim { pub readonly name: Text, pub readonly fact: Fact, pub readonly counts: Span }
  claim every count: Int { @counts.has(count) == @fact.is_true_of(count) }

pub type Fact = percentage(Figure) | exactly(Count) | at_most(Count)

// What a total's parts add up to.
pub type Whole = number(Count) | named(Text)

pub spec fn Fact.is_true_of(self, count: Int) -> Bool {
  match self {
    :percentage(figure) => figure.is_printed_for(count)
    :exactly(number) => count == number
    :at_most(number) => 0 <= count <= number
  }
}

pub fn Claim.new(take name: Text, take fact: Fact) -> Claim {
  counts = match fact {
    :percentage(figure) => figure.counts()
    :exactly(number) => Span { low: number, high: number }
    :at_most(number) => Span { low: 0, high: number }
  }

  Claim { name, fact, counts }
}

pub data RepeatedName { name: Text }

pub fn Statement.new(line: Int, take says: Assertion) -> Statement {
  claim if succeeds { result.line == line and result.says == says }

  if says is :total(parts, whole) {
    var seen = Set<Text>()
    for part in parts {
      if not seen.add(part) { fail RepeatedName { name: part } }
    }

    if whole is :named(name) and seen.has(name) { fail RepeatedName { name } }
  }

  if says is :share(share) and share.name == share.base { fail RepeatedName { name: share.name } }
  Statement { line, says }
}

// The counts that were found, by name.
pub type Counts = Map<Text, Count>

// Any choice of counts. Unlike a Map it can't fill up, so a proof can make one out of others.
pub type Choice = SpecMap<Text, Count>

pub spec fn count_of(counts: Choice, name: Text) -> Int { counts.get(name) else 0 }

pub spec fn Whole.value(self, counts: Choice) -> Int {
  match self {
    :number(number) => number
    :named(name) => count_of(counts, name)
  }
}

pub spec fn Statement.is_true_of(self, counts: Choice) -> Bool {
  match @says {
    :about(about) => about.fact.is_true_of(count_of(counts, about.name))
    :share(share) => share.is_true_of(count_of(counts, share.name), count_of(counts, share.base))
    :total(parts, whole) => parts.sum(part => count_of(counts, part)) == whole.value(counts)
  }
}

pub spec fn are_all_true(statements: [Statement], counts: Choice) -> Bool {
  every statement in statements { statement.is_true_of(counts) }
}

pub spec fn are_impossible(statements: [Statement]) -> Bool {
  every counts: Choice { not are_all_true(statements, counts) }
}

pub spec fn are_possible(statements: [Statement]) -> Bool {
  any counts: Choice { are_all_true(statements, counts) }
}

// No two different statements have the same line number.
pub spec fn have_own_lines(statements: [Statement]) -> Bool {
  every one in statements {
    every other in statements { one.line != other.line or one == other }
  }
}

// The counts that fit all of the claims about `name` that name no base.
pub spec fn allowed_by(statements: [Statement], name: Text) -> Span {
  claim result.low >= 0
  claim every count: Count {
    result.has(count) == every statement in statements {
      if statement.says is :about(about) and about.name == name { about.fact.is_true_of(count) }
    }
  }

  last = statements.last() else return any_count
  earlier = allowed_by(statements[..statements.size - 1], name)
  if last.says is :about(about) and about.name == name {
    earlier.intersection(about.counts)
  } else {
    earlier
  }
}

pub spec fn meets_claims(counts: Choice, statements: [Statement]) -> Bool {
  every statement in statements { statement.is_total() or statement.is_true_of(counts) }
}

pub fn Statement.is_total(self) -> Bool { @says is :total(_, _) }

pub fn Statement.is_share(self) -> Bool { @says is :share(_) }

pub spec fn has_shares(statements: [Statement]) -> Bool {
  any statement in statements { statement.is_share() }
}

pub fn bases_in(statements: [Statement]) -> Set<Text> {
  claim every statement in statements {
    if statement.says is :share(share) { result.has(share.base) }
  }

  var bases = Set<Text>()
  for statement in statements {
    if statement.says is :share(share) { _ = bases.add(share.base) }
  }

  bases
}

// The count that the statement is a claim about. A share isn't a claim about its base.
pub fn Statement.subject(self) -> Str? {
  match @says {
    :about(about) => about.name[..]
    :share(share) => share.name[..]
    :total(_, _) => none
  }
}

pub spec fn Statement.mentions(self, name: Text) -> Bool {
  match @says {
    :about(about) => about.name == name
    :share(share) => share.name == name or share.base == name
    :total(parts, whole) => parts.has(name) or (whole is :named(other) and other == name)
  }
}

pub proof fn Statement.ignores_other_names(self, counts: Choice, changed: Choice) {
  require every name: Text {
    if @mentions(name) { count_of(counts, name) == count_of(changed, name) }
  }

  claim @is_true_of(counts) == @is_true_of(changed)
}

// The same as `is_true_of`, for use at run time. Each name has to have a count.
pub fn Statement.accepts(self, counts: Counts) -> Bool {
  claim result == @is_true_of(SpecMap.of(counts))

  match @says {
    :about(about) => about.counts.has(counts[about.name])
    :share(share) => share.accepts(counts[share.name], counts[share.base])
    :total(parts, whole) => {
      sum = parts.sum(part => i128(counts[part]))
      match whole {
        :number(number) => sum == number
        :named(name) => sum == counts[name]
      }
    }
  }
}

// The names of the counts that the statement mentions.
pub fn Statement.names(self) -> List<Text> {
  claim every name: Text { result.has(name) == @mentions(name) }

  match @says {
    :about(about) => [about.name]
    :share(share) => [share.name, share.base]
    :total(parts, :number(_)) => parts
    :total(parts, :named(whole)) => parts + [whole]
  }
}

fn Fact.text(self) -> Text {
  match self {
    :percentage(figure) => "{figure.percent.text()} of {figure.sample} {figure.mode.word}"
    :exactly(number) => "exactly {number}"
    :at_most(number) => "at most {number}"
  }
}

// The statement as it would be written in a file.
pub fn Statement.text(self) -> Text {
  match @says {
    :about(about) => "{about.name}: {about.fact.text()}"
    :share(share) => "{share.name}: {share.percent.text()} of {share.base} {share.mode.word}"
    :total(parts, :number(number)) => "{parts.join(" + ")} = {number}"
    :total(parts, :named(whole)) => "{parts.join(" + ")} = {whole}"
  }
}
