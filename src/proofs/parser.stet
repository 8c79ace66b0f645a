// Why a claim has more than one word after its colon, and so is never a `rounding` line.
part of parser

spec fn has_word(text: [u8]) -> Bool {
  any at in 0..text.size { not text[at].is_space() }
}

spec fn has_word_after_space(text: [u8]) -> Bool {
  any at in 0..text.size {
    text[at].is_space() and any later in at..text.size { not text[later].is_space() }
  }
}

spec fn has_two_words(text: [u8]) -> Bool {
  any at in 0..text.size {
    text[at].is_space()
      and (any earlier in 0..at { not text[earlier].is_space() })
      and any later in at..text.size { not text[later].is_space() }
  }
}

proof fn words_are_counted(text: [u8]) {
  decreases text.size
  claim (text.word_list().size >= 1) == has_word(text)
  claim (text.word_list().size >= 2) == has_two_words(text)

  start = text.word_start(0)
  if start < text.size { words_are_counted(text[text.word_end(start + 1)..]) }
}

proof fn joining_splits_nothing(text: [u8]) {
  decreases text.size
  claim if has_word(text.replace(" %", "%")) { has_word(text) }
  claim if has_word_after_space(text.replace(" %", "%")) { has_word_after_space(text) }
  claim if has_two_words(text.replace(" %", "%")) { has_two_words(text) }

  if text.find_bytes(" %") is some(at) { joining_splits_nothing(text[at + 2..]) }
}

pub proof fn joining_adds_no_word(text: [u8]) {
  claim if text.replace(" %", "%").word_list().size >= 2 { text.word_list().size >= 2 }

  words_are_counted(text)
  joining_splits_nothing(text)
}

pub proof fn of_follows_a_word(text: [u8], figure: [u8], rest: [u8]) {
  require text == figure + " of " + rest, figure.replace(" %", "%").word_list().size >= 1
  claim text.word_list().size >= 2

  joining_splits_nothing(figure)
  words_are_counted(text)
}
