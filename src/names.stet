// Which spellings are one name, and what is a number instead. These rules are only tested.
import unicode

// What a reader sees of `text`. Pasting often brings in a zero-width space or a direction mark.
pub fn visible(text: Str) -> Text {
  var seen = ""
  for character in text.chars {
    if not unicode.is_default_ignorable(character) and not character.is_unsafe_to_print() {
      seen.push_char(character)
    }
  }

  seen.words().list().join(" ")
}

// The keyboard's apostrophe, double quote or hyphen, for each mark that is printed in its place.
table plain_mark(character: Char) -> Char {
  '\u{2018}' or '\u{2019}' or '\u{2bc}' => '\''
  '\u{201c}' or '\u{201d}'              => '"'
  '\u{2010}'..='\u{2014}' or '\u{2212}' => '-'
  else                                  => character
}

fn with_plain_marks(text: Str) -> Text {
  var plain = ""
  for character in text.chars { plain.push_char(plain_mark(character)) }
  plain
}

// Such as 1,000, -5 or 100%. These are mistyped totals or samples, and not names.
pub fn looks_like_number(text: Str) -> Bool {
  seen = with_plain_marks(visible(text))
  unsigned = seen.trim_prefix("-")
  not unsigned.is_empty() and unsigned.bytes.all(byte => byte is '0'..='9' | ',' | '.' | '%' | ' ')
}

// Such as "19 people" or "1.5k". With no claim, these are likelier to be numbers than names.
pub fn starts_with_number(text: Str) -> Bool {
  seen = with_plain_marks(visible(text))
  first = seen.trim_prefix("-").trim().trim_prefix(".").chars.first()
  looks_like_number(seen.cut(' ').0) or (first is some(digit) and unicode.is_digit(digit))
}

// Names that differ only in case, in how an accent was typed, in invisible characters or in the
// kind of apostrophe, double quote or dash have the same key. The marks come last, since dropping
// the case can make one: U+0149 becomes U+02BC and an n.
pub fn key_of(name: Str) -> Text { with_plain_marks(unicode.name_key(visible(name))) }
