// Reads the claims and totals in a file's lines. README.md describes the layout.
part proofs/parser

import ./layout {
  are_typed_out, is_name_for, is_number_for, is_reading_of, is_rounding_line, rounding_word_in,
  spell_names_alike, states, states_fact, states_parts, states_share, states_whole,
}
import ./lines { tidy_lines }
import ./mistakes { Mistake, Mistakes, Problem }
import ./names { key_of, looks_like_number, visible }
import ./rounding { Figure, Mode, Percent, SampleSize }
import ./rounding_line { apply_rounding }
import ./shares { Share }
import ./spans { Count }
import ./statements { Assertion, Claim, Fact, Statement, Whole }

fn is_digits(text: Str) -> Bool {
  not text.is_empty() and text.bytes.all(byte => byte.is_digit())
}

fn parse_number(word: Str) -> Count {
  claim if succeeds { is_number_for(word, result) }
  claim every number: Count {
    if is_number_for(word, number) { succeeds }
  }

  if not is_digits(word) { fail Problem.bad_number(word) }
  word.to_int() else fail Problem.number_too_large(word)
}

fn parse_percent(word: Str) -> Percent {
  number = word.strip_suffix("%") else fail Problem.bad_percentage(word)
  Percent.parse(number) else fail Problem.bad_percentage(word)
}

fn parse_mode(word: Str) -> Mode { Mode.parse(word) else fail Problem.unknown_mode(word) }

fn parse_figure(percent_word: Str, sample_word: Str, mode_word: Str) -> Figure {
  percent = parse_percent(percent_word)
  mode = parse_mode(mode_word)
  sample = SampleSize.of(parse_number(sample_word)) else fail Problem.empty_sample
  Figure { percent, sample, mode }
}

// Returns none if the text isn't laid out as a fact.
fn parse_fact(text: Str) -> Fact? {
  claim if succeeds {
    if result is some(fact) { states_fact(text, fact) }
  }

  claim every fact: Fact {
    if states_fact(text, fact) { succeeds and result is not none }
  }

  joined = text.replace(" %", "%")
  match joined.words().list() {
    ["exactly", number] => :exactly(parse_number(number))
    ["at", "most", number] => :at_most(parse_number(number))
    [percent, "of", sample, mode] if is_digits(sample) =>
      :percentage(parse_figure(percent, sample, mode))
    else => none
  }
}

// The first spelling of each name. "Yes" and "yes" have to be one count, or two claims that
// contradict each other would pass as claims about different things.
type Spellings { by_key: Map<Text, Text> = Map() }
  claim every key, name in @by_key { key_of(name) == key }

spec fn Spellings.extends(self, earlier: Spellings) -> Bool {
  every name: Text {
    if earlier.has(name) { @has(name) }
  }
}

spec fn Spellings.has(self, name: Text) -> Bool {
  any key: Text { @by_key.get(key) == name }
}

spec fn Spellings.has_names_in(self, says: Assertion) -> Bool {
  match says {
    :about(about) => @has(about.name)
    :share(share) => @has(share.name) and @has(share.base)
    :total(parts, whole) => (every part in parts { @has(part) })
      and if whole is :named(name) { @has(name) }
  }
}

fn Spellings.parse_name(edit self, text: Str) -> Text {
  claim @extends(old self)
  claim if succeeds { is_name_for(text, result) and @has(result) }

  name = text.trim()
  key = key_of(name)
  if key.is_empty() { fail Problem.unknown_layout }
  if looks_like_number(name) or name.bytes.any(byte => byte is ':' | '+' | '=') {
    fail Problem.bad_name(name)
  }

  @by_key.get_or_insert(key, name)
}

fn Spellings.parse_parts(edit self, text: Str) -> List<Text> {
  claim @extends(old self)
  claim if succeeds {
    states_parts(text, result) and every part in result { @has(part) }
  }

  var parts = List<Text>()
  for part in text.split('+').list() { parts.push(@parse_name(part)) }
  parts
}

fn Spellings.parse_whole(edit self, text: Str) -> Whole {
  claim @extends(old self)
  claim if succeeds {
    states_whole(text, result) and if result is :named(name) { @has(name) }
  }

  word = text.trim()
  if looks_like_number(word) { :number(parse_number(word)) } else { :named(@parse_name(word)) }
}

// Reads what follows the colon, if that isn't a fact.
fn Spellings.parse_share(edit self, take name: Text, text: Str) -> Share {
  claim @extends(old self)
  claim if succeeds {
    result.name == name and states_share(text, result) and @has(result.base)
  }

  claim if succeeds { text.bytes.word_list().size >= 2 }

  (figure, some(rest)) = text.cut_text(" of ") else fail Problem.unknown_layout
  joined = figure.replace(" %", "%")
  [word] = joined.words().list() else fail Problem.unknown_layout
  proof of_follows_a_word(text, figure, rest)
  percent = parse_percent(word)
  (base, some(last_word)) = rest.cut_last(' ') else fail Problem.missing_mode
  mode = parse_mode(last_word)
  if looks_like_number(base.trim_prefix("+")) { fail Problem.bad_number(base) }
  Share { name, percent, base: @parse_name(base), mode }
}

// Such as `a + b <= 6`, which would otherwise be a total of `a` and `b <`.
fn is_comparison(text: Str) -> Bool {
  seen = visible(text)
  ["<", ">", "!"].any(sign => seen.contains("{sign}=") or seen.contains("={sign}"))
}

fn Spellings.parse_assertion(edit self, text: Str) -> Assertion {
  claim @extends(old self)
  claim if succeeds { states(text, result) and @has_names_in(result) }
  claim if succeeds { rounding_word_in(text) is none }

  if text.cut(':') is (typed, some(rest)) {
    proof joining_adds_no_word(rest)
    name = @parse_name(typed)
    if parse_fact(rest) is some(fact) { return :about(Claim(name, fact)) }
    return :share(@parse_share(name, rest))
  }

  (sum, some(whole)) = text.cut('=') else fail Problem.unknown_layout
  if is_comparison(text) { fail Problem.inexact_total }
  :total(@parse_parts(sum), @parse_whole(whole))
}

fn Spellings.parse_line(edit self, line: Int, content: Text?) -> Statement {
  claim @extends(old self)
  claim if succeeds {
    result.line == line and content is some(text) and states(text, result.says)
  }

  claim if succeeds { @has_names_in(result.says) }

  // No claim or total is ever lost by being taken for a `rounding` line.
  claim if succeeds { not is_rounding_line(content) }

  text = content else fail Problem.not_utf8
  says = @parse_assertion(text)
  is_share = says is :share(_)
  Statement(line, says) catch repeated {
    fail if is_share {
      Problem.own_base(repeated.name)
    } else {
      Problem.repeated_name(repeated.name)
    }
  }
}

// A name that is only in totals, or only a base, may be a typo, and could take any value that made
// them work.
fn unclaimed_names(statements: [Statement]) -> List<Mistake> {
  var claimed = Set<Text>(), mistakes = List<Mistake>()
  for statement in statements {
    if statement.subject() is some(name) { _ = claimed.add(name) }
  }

  for statement in statements {
    for name in statement.names() {
      if not claimed.has(name) {
        mistakes.push(Mistake { line: statement.line, problem: :unclaimed_name(name) })
      }
    }
  }

  mistakes
}

pub fn parse(input: [u8]) -> List<Statement> {
  claim if succeeds {
    any typed: List<Text?> {
      are_typed_out(typed, tidy_lines(input)) and is_reading_of(result, typed)
    }
  }

  claim if succeeds { spell_names_alike(result) }

  var spellings = Spellings {}, statements = List<Statement>(), lines = tidy_lines(input)
  var mistakes = apply_rounding(edit lines)
  for index, content in lines {
    invariant if mistakes.is_empty() { is_reading_of(statements, lines[..index]) }
    invariant every each in statements { spellings.has_names_in(each.says) }

    if content == "" { continue }
    line = index + 1
    statement = spellings.parse_line(line, content) catch problem {
      mistakes.push(Mistake { line, problem })
      continue
    }

    statements.push(statement)
  }

  // A name may only look unclaimed because its claim couldn't be read.
  if mistakes.is_empty() { mistakes = unclaimed_names(statements) }
  if not mistakes.is_empty() {
    fail Mistakes { all: mistakes.sorted_by(mistake => mistake.line) }
  }

  statements
}
