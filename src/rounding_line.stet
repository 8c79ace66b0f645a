// Types out a file's `rounding` line: it's blanked, and its mode is put after each percentage that
// left it out. So the parser only ever sees percentages that have a mode.
import ./layout {
  are_typed_out, has_claim, has_two_readings, is_about, is_base_for, is_rounding_line, is_typed_out,
  omits_mode, rounding_word_in, states_rounding,
}
import ./mistakes { Mistake, Problem }
import ./names { key_of, looks_like_number }
import ./rounding { Mode }

// The one word after the colon, if this is a `rounding` line. A claim always has more than one.
fn rounding_word(text: Str) -> Str? {
  claim if result is some(word) {
    rounding_word_in(text) == word.bytes
  } else {
    rounding_word_in(text) is none
  }

  (name, some(rest)) = text.cut(':') else return none
  if name.trim() != "rounding" { return none }
  [word] = rest.words().list() else return none
  word
}

// Blanks the `rounding` lines, and returns their mode.
fn take_rounding(edit lines: List<Text?>, edit mistakes: List<Mistake>) -> Mode? {
  claim lines.size == (old lines).size
  claim every at, line in old lines {
    if is_rounding_line(line) { lines[at] == "" } else { lines[at] == line }
  }

  claim if mistakes.is_empty() {
    if result is some(mode) {
      (any line in old lines { is_rounding_line(line) }) and every line in old lines {
        if is_rounding_line(line) { states_rounding(line, mode) }
      }
    } else {
      every line in old lines { not is_rounding_line(line) }
    }
  }

  var stated: Mode? = none
  for index in 0..lines.size {
    // The `rounding` lines so far are blank, and no other line has changed.
    invariant every at, line in old lines {
      if at < index and is_rounding_line(line) { lines[at] == "" } else { lines[at] == line }
    }

    // Unless there was a mistake, they all gave the stated mode.
    invariant if mistakes.is_empty() {
      every at, line in old lines {
        if at < index and is_rounding_line(line) {
          stated is some(mode) and states_rounding(line, mode)
        }
      }
    }

    text = lines[index] else continue
    word = copy (rounding_word(text) else continue)
    lines[index] = ""
    mode = Mode.parse(word) else {
      mistakes.push(Mistake { line: index + 1, problem: :unknown_mode(word) })
      continue
    }

    first = stated else mode
    if mode != first {
      mistakes.push(Mistake { line: index + 1, problem: :second_mode(first) })
    }

    stated = first
  }

  stated
}

// The keys of the names that stand before a colon.
fn claimed_keys(lines: [Text?]) -> Set<Text> {
  claim every key: Text {
    result.has(key) == any line in lines { is_about(line, key) }
  }

  var keys = Set<Text>()
  for line in lines {
    if line is some(text) and text.cut(':') is (name, some(_)) { _ = keys.add(key_of(name)) }
  }

  keys
}

spec fn are_claimed_in(keys: Set<Text>, lines: [Text?]) -> Bool {
  every key: Text { keys.has(key) == has_claim(key, lines) }
}

// Whether `text` is a number, or a count other than `name` that has a claim.
fn could_be_base(text: Str, name: Str, claimed: Set<Text>) -> Bool {
  claim every lines: List<Text?> {
    if are_claimed_in(claimed, lines) { result == is_base_for(text, name, lines) }
  }

  if looks_like_number(text.trim_prefix("+")) { return true }
  key = key_of(text)
  claimed.has(key) and key != key_of(name)
}

// The last word alone doesn't settle this, since a base may be called "debt ceiling".
fn leaves_mode_out(text: Str, claimed: Set<Text>) -> Bool {
  claim every lines: List<Text?> {
    if are_claimed_in(claimed, lines) {
      if has_two_readings(text, lines) {
        fails
      } else {
        succeeds and result == omits_mode(text, lines)
      }
    }
  }

  (name, some(fact)) = text.cut(':') else return false
  (_, some(rest)) = fact.cut_text(" of ") else return false
  (base, some(last_word)) = rest.cut_last(' ') else return true
  ends_in_mode = Mode.parse(last_word) is not none
  if could_be_base(rest, name, claimed) {
    if ends_in_mode and could_be_base(base, name, claimed) { fail Problem.base_or_mode(rest) }
    return true
  }

  // A word after a base is the line's own mode, even if it's mistyped.
  not ends_in_mode and not could_be_base(base, name, claimed)
}

// Makes the lines what they'd have to be with no `rounding` line, and returns its mistakes.
pub fn apply_rounding(edit lines: List<Text?>) -> List<Mistake> {
  claim if result.is_empty() { are_typed_out(lines, old lines) }

  var mistakes = List<Mistake>()
  stated = take_rounding(edit lines, edit mistakes)
  if stated is none and mistakes.is_empty() { return mistakes }

  // A file whose mode is mistyped is refused, and any mode will do to find its other mistakes.
  mode = stated else :half_up
  claimed = claimed_keys(lines)
  prove are_claimed_in(claimed, old lines)
  spec blanked = lines
  spec was_clean = mistakes.is_empty()
  for index in 0..lines.size {
    invariant lines.size == blanked.size
    invariant every at in index..lines.size { lines[at] == blanked[at] }
    invariant if mistakes.is_empty() {
      was_clean
        and every at in 0..index { is_typed_out(lines[at], (old lines)[at], old lines, mode) }
    }

    text = lines[index] else continue
    is_left_out = leaves_mode_out(text, claimed) catch problem {
      mistakes.push(Mistake { line: index + 1, problem })
      continue
    }

    if is_left_out { lines[index] = "{text} {mode.word}" }
  }

  mistakes
}
