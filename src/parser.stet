// Reads a file of claims and totals. README.md describes the layout.
part proofs/parser

import ./layout {
  adds_mode, are_typed_out, has_claim, has_two_readings, is_about, is_base_for, is_name_for,
  is_number_for, is_reading_of, is_rounding_line, is_typed_out, omits_mode, rounding_word_in,
  spell_names_alike, states, states_fact, states_parts, states_rounding, states_share, states_whole,
}
import ./lines { tidy_lines }
import ./mistakes { Mistake, Mistakes, Problem }
import ./names { key_of, looks_like_number, visible }
import ./rounding { Figure, Mode, Percent, SampleSize }
import ./shares { Share }
import ./spans { Count }
import ./statements { Assertion, Claim, Fact, Statement, Whole }

fn is_digits(text: Str) -> Bool {
  not text.is_empty() and text.bytes.all(byte => byte.is_digit())
}

fn parse_number(word: Str) -> Count {
  claim if succeeds { is_number_for(word, result) }
  claim every number: Count {
    if is_number_for(word, number) { succeeds }
  }

  if not is_digits(word) { fail Problem.bad_number(word) }
  word.to_int() else fail Problem.number_too_large(word)
}

fn parse_percent(word: Str) -> Percent {
  number = word.strip_suffix("%") else fail Problem.bad_percentage(word)
  Percent.parse(number) else fail Problem.bad_percentage(word)
}

fn parse_mode(word: Str) -> Mode {
  Mode.all.first_where(mode => mode.word == word) else fail Problem.unknown_mode(word)
}

fn parse_figure(percent_word: Str, sample_word: Str, mode_word: Str) -> Figure {
  percent = parse_percent(percent_word)
  mode = parse_mode(mode_word)
  sample = SampleSize.of(parse_number(sample_word)) else fail Problem.empty_sample
  Figure { percent, sample, mode }
}

// Returns none if the text isn't laid out as a fact.
fn parse_fact(text: Str) -> Fact? {
  claim if succeeds {
    if result is some(fact) { states_fact(text, fact) }
  }

  claim every fact: Fact {
    if states_fact(text, fact) { succeeds and result is not none }
  }

  joined = text.replace(" %", "%")
  match joined.words().list() {
    ["exactly", number] => :exactly(parse_number(number))
    ["at", "most", number] => :at_most(parse_number(number))
    [percent, "of", sample, mode] if is_digits(sample) =>
      :percentage(parse_figure(percent, sample, mode))
    else => none
  }
}

// The first spelling of each name. "Yes" and "yes" have to be one count, or two claims that
// contradict each other would pass as claims about different things.
type Spellings { by_key: Map<Text, Text> = Map() }
  claim every key, name in @by_key { key_of(name) == key }

spec fn Spellings.extends(self, earlier: Spellings) -> Bool {
  every name: Text {
    if earlier.has(name) { @has(name) }
  }
}

spec fn Spellings.has(self, name: Text) -> Bool {
  any key: Text { @by_key.get(key) == name }
}

spec fn Spellings.has_names_in(self, says: Assertion) -> Bool {
  match says {
    :about(about) => @has(about.name)
    :share(share) => @has(share.name) and @has(share.base)
    :total(parts, whole) => (every part in parts { @has(part) })
      and if whole is :named(name) { @has(name) }
  }
}

fn Spellings.parse_name(edit self, text: Str) -> Text {
  claim @extends(old self)
  claim if succeeds { is_name_for(text, result) and @has(result) }

  name = text.trim()
  key = key_of(name)
  if key.is_empty() { fail Problem.unknown_layout }
  if looks_like_number(name) or name.bytes.any(byte => byte is ':' | '+' | '=') {
    fail Problem.bad_name(name)
  }

  @by_key.get_or_insert(key, name)
}

fn Spellings.parse_parts(edit self, text: Str) -> List<Text> {
  claim @extends(old self)
  claim if succeeds {
    states_parts(text, result) and every part in result { @has(part) }
  }

  var parts = List<Text>()
  for part in text.split('+').list() { parts.push(@parse_name(part)) }
  parts
}

fn Spellings.parse_whole(edit self, text: Str) -> Whole {
  claim @extends(old self)
  claim if succeeds {
    states_whole(text, result) and if result is :named(name) { @has(name) }
  }

  word = text.trim()
  if looks_like_number(word) { :number(parse_number(word)) } else { :named(@parse_name(word)) }
}

// Reads what follows the colon, if that isn't a fact.
fn Spellings.parse_share(edit self, take name: Text, text: Str) -> Share {
  claim @extends(old self)
  claim if succeeds {
    result.name == name and states_share(text, result) and @has(result.base)
  }

  claim if succeeds { text.bytes.word_list().size >= 2 }

  (figure, some(rest)) = text.cut_text(" of ") else fail Problem.unknown_layout
  joined = figure.replace(" %", "%")
  [word] = joined.words().list() else fail Problem.unknown_layout
  proof of_follows_a_word(text, figure, rest)
  percent = parse_percent(word)
  (base, some(last_word)) = rest.cut_last(' ') else fail Problem.missing_mode
  mode = parse_mode(last_word)
  if looks_like_number(base.trim_prefix("+")) { fail Problem.bad_number(base) }
  Share { name, percent, base: @parse_name(base), mode }
}

// Such as `a + b <= 6`, which would otherwise be a total of `a` and `b <`.
fn is_comparison(text: Str) -> Bool {
  seen = visible(text)
  ["<", ">", "!"].any(sign => seen.contains("{sign}=") or seen.contains("={sign}"))
}

fn Spellings.parse_assertion(edit self, text: Str) -> Assertion {
  claim @extends(old self)
  claim if succeeds { states(text, result) and @has_names_in(result) }
  claim if succeeds { rounding_word_in(text) is none }

  if text.cut(':') is (typed, some(rest)) {
    proof joining_adds_no_word(rest)
    name = @parse_name(typed)
    if parse_fact(rest) is some(fact) { return :about(Claim(name, fact)) }
    return :share(@parse_share(name, rest))
  }

  (sum, some(whole)) = text.cut('=') else fail Problem.unknown_layout
  if is_comparison(text) { fail Problem.inexact_total }
  :total(@parse_parts(sum), @parse_whole(whole))
}

// The one word after the colon, if this is a `rounding` line. A claim always has more than one.
fn rounding_word(text: Str) -> Str? {
  claim if result is some(word) {
    rounding_word_in(text) == word.bytes
  } else {
    rounding_word_in(text) is none
  }

  (name, some(rest)) = text.cut(':') else return none
  if name.trim() != "rounding" { return none }
  [word] = rest.words().list() else return none
  word
}

// Blanks the `rounding` lines, and returns their mode.
fn take_rounding(edit lines: List<Text?>, edit mistakes: List<Mistake>) -> Mode? {
  claim lines.size == (old lines).size
  claim every at, line in old lines {
    if is_rounding_line(line) { lines[at] == "" } else { lines[at] == line }
  }

  claim if mistakes.is_empty() {
    if result is some(mode) {
      (any line in old lines { is_rounding_line(line) }) and every line in old lines {
        if is_rounding_line(line) { states_rounding(line, mode) }
      }
    } else {
      every line in old lines { not is_rounding_line(line) }
    }
  }

  var stated: Mode? = none
  for index in 0..lines.size {
    invariant every at, line in old lines {
      if at < index and is_rounding_line(line) { lines[at] == "" } else { lines[at] == line }
    }

    invariant if mistakes.is_empty() {
      every at, line in old lines {
        if at < index and is_rounding_line(line) {
          stated is some(mode) and states_rounding(line, mode)
        }
      }
    }

    text = lines[index] else continue
    word = copy (rounding_word(text) else continue)
    lines[index] = ""
    mode = parse_mode(word) catch problem {
      mistakes.push(Mistake { line: index + 1, problem })
      continue
    }

    first = stated else mode
    if mode != first {
      mistakes.push(Mistake { line: index + 1, problem: :second_mode(first) })
    }

    stated = first
  }

  stated
}

// The keys of the names that stand before a colon.
fn claimed_keys(lines: [Text?]) -> Set<Text> {
  claim every key: Text {
    result.has(key) == any line in lines { is_about(line, key) }
  }

  var keys = Set<Text>()
  for line in lines {
    if line is some(text) and text.cut(':') is (name, some(_)) { _ = keys.add(key_of(name)) }
  }

  keys
}

spec fn are_claimed_in(keys: Set<Text>, lines: [Text?]) -> Bool {
  every key: Text { keys.has(key) == has_claim(key, lines) }
}

// Whether `text` is a number, or a count other than `name` that has a claim.
fn could_be_base(text: Str, name: Str, claimed: Set<Text>) -> Bool {
  claim every lines: List<Text?> {
    if are_claimed_in(claimed, lines) { result == is_base_for(text, name, lines) }
  }

  if looks_like_number(text.trim_prefix("+")) { return true }
  key = key_of(text)
  claimed.has(key) and key != key_of(name)
}

// The last word alone doesn't settle this, since a base may be called "debt ceiling".
fn leaves_mode_out(text: Str, claimed: Set<Text>) -> Bool {
  claim every lines: List<Text?> {
    if are_claimed_in(claimed, lines) {
      if has_two_readings(text, lines) {
        fails
      } else {
        succeeds and result == omits_mode(text, lines)
      }
    }
  }

  (name, some(fact)) = text.cut(':') else return false
  (_, some(rest)) = fact.cut_text(" of ") else return false
  (base, some(last_word)) = rest.cut_last(' ') else return true
  ends_in_mode = Mode.all.any(mode => mode.word == last_word)
  if could_be_base(rest, name, claimed) {
    if ends_in_mode and could_be_base(base, name, claimed) { fail Problem.base_or_mode(rest) }
    return true
  }

  // A word after a base is the line's own mode, even if it's mistyped.
  not ends_in_mode and not could_be_base(base, name, claimed)
}

// Makes the lines what they'd have to be with no `rounding` line, and returns its mistakes.
fn apply_rounding(edit lines: List<Text?>) -> List<Mistake> {
  claim if result.is_empty() { are_typed_out(lines, old lines) }

  var mistakes = List<Mistake>()
  stated = take_rounding(edit lines, edit mistakes)
  if stated is none and mistakes.is_empty() { return mistakes }

  // A file whose mode is mistyped is refused, and any mode will do to find its other mistakes.
  mode = stated else :half_up
  claimed = claimed_keys(lines)
  prove are_claimed_in(claimed, old lines)
  spec blanked = lines
  spec was_clean = mistakes.is_empty()
  for index in 0..lines.size {
    invariant lines.size == blanked.size
    invariant every at in index..lines.size { lines[at] == blanked[at] }
    invariant if mistakes.is_empty() {
      was_clean
        and every at in 0..index { is_typed_out(lines[at], (old lines)[at], old lines, mode) }
    }

    text = lines[index] else continue
    is_left_out = leaves_mode_out(text, claimed) catch problem {
      mistakes.push(Mistake { line: index + 1, problem })
      continue
    }

    if is_left_out { lines[index] = "{text} {mode.word}" }
  }

  mistakes
}

fn Spellings.parse_line(edit self, line: Int, content: Text?) -> Statement {
  claim @extends(old self)
  claim if succeeds {
    result.line == line and content is some(text) and states(text, result.says)
  }

  claim if succeeds { @has_names_in(result.says) }

  // No claim or total is ever lost by being taken for a `rounding` line.
  claim if succeeds { not is_rounding_line(content) }

  text = content else fail Problem.not_utf8
  says = @parse_assertion(text)
  is_share = says is :share(_)
  Statement(line, says) catch repeated {
    fail if is_share {
      Problem.own_base(repeated.name)
    } else {
      Problem.repeated_name(repeated.name)
    }
  }
}

// A name that is only in totals, or only a base, may be a typo, and could take any value that made
// them work.
fn unclaimed_names(statements: [Statement]) -> List<Mistake> {
  var claimed = Set<Text>(), mistakes = List<Mistake>()
  for statement in statements {
    if statement.subject() is some(name) { _ = claimed.add(name) }
  }

  for statement in statements {
    for name in statement.names() {
      if not claimed.has(name) {
        mistakes.push(Mistake { line: statement.line, problem: :unclaimed_name(name) })
      }
    }
  }

  mistakes
}

pub fn parse(input: [u8]) -> List<Statement> {
  claim if succeeds {
    any typed: List<Text?> {
      are_typed_out(typed, tidy_lines(input)) and is_reading_of(result, typed)
    }
  }

  claim if succeeds { spell_names_alike(result) }

  var spellings = Spellings {}, statements = List<Statement>(), lines = tidy_lines(input)
  var mistakes = apply_rounding(edit lines)
  for index, content in lines {
    invariant if mistakes.is_empty() { is_reading_of(statements, lines[..index]) }
    invariant every each in statements { spellings.has_names_in(each.says) }

    if content == "" { continue }
    line = index + 1
    statement = spellings.parse_line(line, content) catch problem {
      mistakes.push(Mistake { line, problem })
      continue
    }

    statements.push(statement)
  }

  // A name may only look unclaimed because its claim couldn't be read.
  if mistakes.is_empty() { mistakes = unclaimed_names(statements) }
  if not mistakes.is_empty() {
    fail Mistakes { all: mistakes.sorted_by(mistake => mistake.line) }
  }

  statements
}
