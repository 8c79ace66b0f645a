// Splits a file into lines. This is only tested, and the parser's claims start from its result.

// This may start any line, if files were joined.
const byte_order_mark = "\u{feff}"

// Every way to end a line other than LF and a form feed. If one were missed, a comment would hide
// the lines after it. The pair comes before its parts.
const other_line_ends: List<Text> = ["\r\n", "\r", "\u{b}", "\u{85}", "\u{2028}", "\u{2029}"]

// A form feed ends a line too, but one that starts a line only marks a new page.
fn split_at_pages(text: [u8]) -> List<[u8]> {
  pieces = text.split('\u{c}').list()
  last = pieces.size - 1
  pieces[..last].filter(piece => not piece.is_empty() and piece != byte_order_mark) + [pieces[last]]
}

// Leaves one plain space between words. Text pasted from a report often has other kinds.
fn tidy_spaces(text: Str) -> Text {
  var spaced = ""
  for character in text.chars {
    spaced.push_char(if character.is_space() { ' ' } else { character })
  }

  spaced.words().list().join(" ")
}

// Each line without its comment, and with its spaces tidied. It's none if it isn't UTF-8.
pub fn tidy_lines(input: [u8]) -> List<Text?> {
  var text = copy input
  for end in other_line_ends { text = text.replace(end, "\n") }
  text.split('\n').list().flat_map(piece => split_at_pages(piece)).map(line => {
    tidy_spaces((try line.cut('#').0.utf8()).trim_prefix(byte_order_mark))
  })
}
