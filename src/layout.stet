// How each thing is written in a file. The parser's claims are stated in these terms.
import ./rounding { Mode, are_digits }
import ./statements { Fact }

pub spec fn is_number_for(word: [u8], number: Int) -> Bool {
  are_digits(word) and value_of_digits(word, 10) == number
}

// These are spelled out again, so that a slip in Mode's table can't change the claims too.
spec fn is_word_for(word: [u8], mode: Mode) -> Bool {
  match mode {
    :half_up => word == "half-up"
    :half_down => word == "half-down"
    :half_even => word == "half-even"
    :truncate => word == "truncate"
    :ceiling => word == "ceiling"
  }
}

// A percentage always has a fourth word, which is its mode.
pub spec fn states_fact(text: [u8], fact: Fact) -> Bool {
  words = text.replace(" %", "%").word_list()
  match fact {
    :exactly(number) =>
      words.size == 2 and words[0] == "exactly" and is_number_for(words[1], number)
    :at_most(number) => words.size == 3
      and words[0] == "at"
      and words[1] == "most"
      and is_number_for(words[2], number)
    :percentage(figure) => words.size == 4
      and words[0].ends_with("%")
      and figure.percent.is_written_as(words[0][..words[0].size - 1])
      and words[1] == "of"
      and is_number_for(words[2], figure.sample)
      and is_word_for(words[3], figure.mode)
  }
}
