// How each thing is written in a file. The parser's claims are stated in these terms, and none of
// them is ever run. They take the rules for names on trust, from names.stet.
import ./names { key_of, looks_like_number }
import ./rounding { Mode, are_digits }
import ./shares { Share }
import ./statements { Assertion, Fact, Statement, Whole }

pub spec fn is_number_for(word: [u8], number: Int) -> Bool {
  are_digits(word) and value_of_digits(word, 10) == number
}

// These are spelled out again, so that a slip in Mode's table can't change the claims too.
spec fn is_word_for(word: [u8], mode: Mode) -> Bool {
  match mode {
    :half_up => word == "half-up"
    :half_down => word == "half-down"
    :half_even => word == "half-even"
    :truncate => word == "truncate"
    :ceiling => word == "ceiling"
  }
}

spec fn is_mode(word: [u8]) -> Bool { Mode.all.any(mode => is_word_for(word, mode)) }

// A percentage always has a fourth word, which is its mode.
pub spec fn states_fact(text: [u8], fact: Fact) -> Bool {
  words = text.replace(" %", "%").word_list()
  match fact {
    :exactly(number) =>
      words.size == 2 and words[0] == "exactly" and is_number_for(words[1], number)
    :at_most(number) => words.size == 3
      and words[0] == "at"
      and words[1] == "most"
      and is_number_for(words[2], number)
    :percentage(figure) => words.size == 4
      and words[0].ends_with("%")
      and figure.percent.is_written_as(words[0][..words[0].size - 1])
      and words[1] == "of"
      and is_number_for(words[2], figure.sample)
      and is_word_for(words[3], figure.mode)
  }
}

// The last word is the mode, and all between the first `of` and that word is the base.
pub spec fn states_share(text: [u8], share: Share) -> Bool {
  (figure, some(rest)) = text.cut_bytes(" of ") else return false
  (base, some(mode)) = rest.cut_last(' ') else return false
  words = figure.replace(" %", "%").word_list()
  words.size == 1
    and words[0].ends_with("%")
    and share.percent.is_written_as(words[0][..words[0].size - 1])
    and is_name_for(base, share.base)
    and is_word_for(mode, share.mode)
}

pub spec fn is_name_for(text: [u8], name: Str) -> Bool {
  opaque
  text.trim().utf8() is some(typed) and key_of(name) == key_of(typed)
}

pub spec fn states_whole(text: [u8], whole: Whole) -> Bool {
  match whole {
    :number(number) => is_number_for(text.trim(), number)
    :named(name) => is_name_for(text, name)
  }
}

pub spec fn states_parts(text: [u8], parts: [Text]) -> Bool {
  pieces = text.parts('+')
  pieces.size == parts.size and every at, part in parts { is_name_for(pieces[at], part) }
}

pub spec fn states(text: [u8], assertion: Assertion) -> Bool {
  opaque
  match assertion {
    :about(about) => text.cut(':') is (name, some(fact))
      and is_name_for(name, about.name)
      and states_fact(fact, about.fact)
    :share(share) => text.cut(':') is (name, some(rest))
      and is_name_for(name, share.name)
      and states_share(rest, share)
      // A sample size is never taken for a base.
      and every fact: Fact { not states_fact(rest, fact) }
    :total(parts, whole) =>
      text.cut('=') is (sum, some(rest)) and states_parts(sum, parts) and states_whole(rest, whole)
  }
}

// Names with the same key are one count, however they were typed.
pub spec fn spell_names_alike(statements: [Statement]) -> Bool {
  every one: Text {
    every other: Text {
      if is_mentioned(one, statements) and is_mentioned(other, statements) {
        one == other or key_of(one) != key_of(other)
      }
    }
  }
}

spec fn is_mentioned(name: Text, statements: [Statement]) -> Bool {
  any statement in statements { statement.mentions(name) }
}

// Each line that isn't blank became one statement, which says what the line does. A line is none
// if it isn't text.
pub spec fn is_reading_of(statements: [Statement], lines: [Text?]) -> Bool {
  (every at, line in lines {
    line == "" or any statement in statements { statement.line == at + 1 }
  })
    and statements.all_distinct(statement => statement.line)
    and every statement in statements {
      lines.get(statement.line - 1) is some(some(text)) and states(text, statement.says)
    }
}

// The one word after the colon, if this is a `rounding` line.
pub spec fn rounding_word_in(text: [u8]) -> [u8]? {
  opaque
  (name, some(rest)) = text.cut(':') else return none
  words = rest.word_list()
  if name.trim() == "rounding" and words.size == 1 { words[0] } else { none }
}

pub spec fn is_rounding_line(line: Text?) -> Bool {
  line is some(text) and rounding_word_in(text) is not none
}

pub spec fn states_rounding(line: Text?, mode: Mode) -> Bool {
  line is some(text) and rounding_word_in(text) is some(word) and is_word_for(word, mode)
}

// Some line other than a `rounding` line has a name with this key before its colon.
pub spec fn has_claim(key: Text, lines: [Text?]) -> Bool {
  any line in lines { not is_rounding_line(line) and is_about(line, key) }
}

pub spec fn is_about(line: Text?, key: Text) -> Bool {
  line is some(text) and text.cut(':') is (name, some(_)) and key_of(name) == key
}

// The count `name` could be a percentage of `text`, which is a number or another count.
pub spec fn is_base_for(text: Str, name: Str, lines: [Text?]) -> Bool {
  opaque
  looks_like_number(text.trim_prefix("+"))
    or (has_claim(key_of(text), lines) and key_of(text) != key_of(name))
}

// All after the first `of` is one word, or could be a base. Failing that, its last word is taken
// for its own mode if it's a mode or follows a base.
pub spec fn omits_mode(text: Str, lines: [Text?]) -> Bool {
  opaque
  (name, some(fact)) = text.cut(':') else return false
  (_, some(rest)) = fact.cut_text(" of ") else return false
  (base, some(last_word)) = rest.cut_last(' ') else return true
  is_base_for(rest, name, lines) or not (is_mode(last_word) or is_base_for(base, name, lines))
}

// All after the first `of` could be a base, and could also be a base and a mode.
pub spec fn has_two_readings(text: Str, lines: [Text?]) -> Bool {
  opaque
  (name, some(fact)) = text.cut(':') else return false
  (_, some(rest)) = fact.cut_text(" of ") else return false
  (base, some(last_word)) = rest.cut_last(' ') else return false
  is_base_for(rest, name, lines) and is_base_for(base, name, lines) and is_mode(last_word)
}

// `typed` is what `line`, one of `lines`, would be if the file didn't state `mode` once.
pub spec fn is_typed_out(typed: Text?, line: Text?, lines: [Text?], mode: Mode) -> Bool {
  if is_rounding_line(line) { return states_rounding(line, mode) and typed == "" }
  text = line else return typed is none
  full = typed else return false
  not has_two_readings(text, lines)
    and if omits_mode(text, lines) { adds_mode(full, text, mode) } else { full == text }
}

pub spec fn adds_mode(full: [u8], text: [u8], mode: Mode) -> Bool {
  opaque
  full.size > text.size
    and full[..text.size] == text
    and full[text.size] == ' '
    and is_word_for(full[text.size + 1..], mode)
}

// Each `rounding` line is blanked, and their one mode is typed after each percentage that left it
// out. A file with no such line stays as it is.
pub spec fn are_typed_out(typed: [Text?], lines: [Text?]) -> Bool {
  if not any line in lines { is_rounding_line(line) } { return typed == lines }
  typed.size == lines.size and any mode: Mode {
    every at, line in lines { is_typed_out(typed[at], line, lines, mode) }
  }
}
