// What can be wrong with a line of a file, and the message that says so.
import ./names { starts_with_number }
import ./rounding { Mode }

pub type Problem =
  | not_utf8
  | unknown_layout
  | bad_name(Text)
  | bad_percentage(Text)
  | bad_number(Text)
  | number_too_large(Text)
  | empty_sample
  | missing_mode
  | unknown_mode(Text)
  | second_mode(first: Mode)
  | base_or_mode(Text)
  | inexact_total
  | repeated_name(Text)
  | own_base(Text)
  | unclaimed_name(Text)

pub data Mistake { line: Int, problem: Problem }

// Every line that couldn't be read, in order.
pub data Mistakes { all: List<Mistake> }

pub fn Problem.message(self) -> Text {
  modes = Mode.all.map(mode => mode.word).join(", ")
  match self {
    :not_utf8 => "this line isn't UTF-8 text"
    :unknown_layout =>
      "expected `NAME: 43% of 19 MODE`, `NAME: exactly 8`, `NAME: at most 19` or `A + B = TOTAL`"
    :bad_name(name) => "\"{name}\" can't be a name, since it looks like a number or holds : + or ="
    :bad_percentage(word) => "\"{word}\" isn't a percentage such as 43% or 40.0%"
    :bad_number(word) => "\"{word}\" isn't a whole number in plain digits"
    :number_too_large(word) => "{word} is above the largest count, {Int.max_value()}"
    :empty_sample => "a sample of 0 has no percentages"
    :missing_mode => "the rounding mode is missing, and is never guessed; add one of {modes}"
    :unknown_mode(word) => "\"{word}\" isn't a rounding mode; use one of {modes}"
    :second_mode(first) =>
      "an earlier `rounding` line says {first.word}, and the mode is never guessed; keep just one"
    :base_or_mode(name) =>
      "\"{name}\" could be a count, or end in this line's mode; add a mode, or rename that count"
    :inexact_total => "a total must be exact, so its = can't have <, > or ! next to it"
    :repeated_name(name) => "\"{name}\" is in this total twice"
    :own_base(name) => "\"{name}\" can't be its own base"
    // An `at most` line would let "19 people" be fewer than 19.
    :unclaimed_name(name) if starts_with_number(name) =>
      "no line gives a claim about \"{name}\"; a sample size or a total must be a number alone, "
        + "and otherwise the name needs a claim"
    :unclaimed_name(name) =>
      "no line gives a claim about \"{name}\"; if it wasn't published, add `{name}: at most N`"
  }
}
