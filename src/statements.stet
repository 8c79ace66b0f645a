// What the lines of a file say about its counts.
import ./rounding { Figure }
import ./spans { Count, Span }

// One line of the file: a claim about one count, or a total of several.
pub data Statement { line: Int, says: Assertion }

pub type Assertion = about(name: Text, fact: Fact) | total(parts: List<Text>, whole: Whole)

pub type Fact = percentage(Figure) | exactly(Count) | at_most(Count)

// What a total's parts add up to.
pub type Whole = number(Count) | named(Text)

pub spec fn Fact.is_true_of(self, count: Int) -> Bool {
  match self {
    :percentage(figure) => figure.is_printed_for(count)
    :exactly(number) => count == number
    :at_most(number) => 0 <= count <= number
  }
}

// All of the counts that this fact allows.
pub fn Fact.counts(self) -> Span {
  claim every count: Int { result.has(count) == @is_true_of(count) }

  match self {
    :percentage(figure) => figure.counts()
    :exactly(number) => Span { low: number, high: number }
    :at_most(number) => Span { low: 0, high: number }
  }
}

// The names of the counts that the statement mentions.
pub fn Statement.names(self) -> List<Text> {
  match @says {
    :about(name, _) => [name]
    :total(parts, :number(_)) => parts
    :total(parts, :named(whole)) => parts + [whole]
  }
}

// The statement as it would be written in a file.
pub fn Statement.text(self) -> Text {
  match @says {
    :about(name, :percentage(figure)) =>
      "{name}: {figure.percent.text()} of {figure.sample} {figure.mode.word}"
    :about(name, :exactly(number)) => "{name}: exactly {number}"
    :about(name, :at_most(number)) => "{name}: at most {number}"
    :total(parts, :number(number)) => "{parts.join(" + ")} = {number}"
    :total(parts, :named(whole)) => "{parts.join(" + ")} = {whole}"
  }
}
