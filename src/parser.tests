import random
import unicode
import ./model { families, modes, random_file }

fn read_back(input: Str) -> List<Text> {
  parse(input).map(statement => "{statement.line} {statement.text()}")
}

fn mistakes_in(input: [u8]) -> List<Mistake> {
  _ = parse(input) catch mistakes { return mistakes.all }
  []
}

fn is_refused(line: [u8], problem: Problem) -> Bool {
  mistakes_in(line) == [Mistake { line: 1, problem }]
}

test "each kind of line is read" {
  input = """
    # A survey

    yes :  40.0 %  of 20 half-even  # from page 3
    no: exactly 7
    not  sure: at most 20
    yes+no + not sure=20
    yes + no = 18-24
    18-24: at most 20
    """
  expect read_back(input) == [
    "3 yes: 40.0% of 20 half-even",
    "4 no: exactly 7",
    "5 not sure: at most 20",
    "6 yes + no + not sure = 20",
    "7 yes + no = 18-24",
    "8 18-24: at most 20",
  ]
}

test "every mode is read by its word" {
  line = "a: 43% of 19 {each(Mode.all).word}"
  expect read_back(line) == ["1 {line}"]
}

test "any line ending, a byte-order mark and pasted spaces are accepted" {
  end = each("\n", "\r\n", "\r")
  expect read_back("\u{feff}# note{end}a\u{a0}: 5\u{202f}% of\t20 truncate{end}a = 1{end}")
    == ["2 a: 5% of 20 truncate", "3 a = 1"]
}

test "names that differ only in case or in how an accent is typed are one count" {
  expect read_back("Café: exactly 1\ncafe\u{301}: exactly 2")
    == ["1 Café: exactly 1", "2 Café: exactly 2"]
}

test "a byte-order mark from a joined file isn't part of a name" {
  expect read_back("a: exactly 1\n\u{feff}a: exactly 2") == ["1 a: exactly 1", "2 a: exactly 2"]
}

// Every character that has a Unicode property or category.
fn characters_with(property: Str) -> List<Char> {
  var found = List<Char>()
  ranges = unicode.property_ranges(property) else panic("there's no such property")
  for range in ranges.chunks(2) {
    for code in range[0]..=range[1] { found.push(Char.of(u32(code)) else panic("not a character")) }
  }

  found
}

// The characters that Unicode says aren't shown, apart from spaces and line ends.
fn invisible_characters() -> List<Char> {
  all = characters_with("Default_Ignorable_Code_Point") + characters_with("Cc")
  all.filter(character => not character.is_space())
}

test "no invisible character makes a name another count, wherever it is in the name" {
  typed = each("~ne\u{301} le", "n~e\u{301} le", "ne~\u{301} le", "ne\u{301} ~ le", "né le~ ~")
  for character in invisible_characters() {
    name = typed.replace("~", "{character}")
    expect read_back("né le: exactly 1\n {name}: exactly 2\n {name} = 3")
      == ["1 né le: exactly 1", "2 né le: exactly 2", "3 né le = 3"]
  }
}

test "no invisible character is a name, or makes one out of a number" {
  for character in invisible_characters() {
    expect is_refused(" {character}: exactly 1", :unknown_layout)
    expect is_refused("12{character}: exactly 1", :bad_name("12{character}"))
    expect is_refused("a = 12{character}", :bad_number("12{character}"))
  }
}

test "a visible character makes a name another count, and a name is shown as it was typed" {
  name = each("a b", "a-b", "ab.", "ab2", "ab\u{301}", "ab是", "ab\u{2764}\u{fe0f}", "a\u{200c}bc")
  expect read_back("ab: exactly 1\n{name}: exactly 2") == ["1 ab: exactly 1", "2 {name}: exactly 2"]
}

test "any two marks of a family spell one count, wherever they are in a name or a line" {
  (first, later) = each(
    ("~", "~"),
    ("~a~~b~", "~a~~b~"),
    ("18~24", "18~24"),
    ("É~ b", "e\u{301}\u{200b}~\u{ad}  B"),
  )
  for family in families {
    for one in family {
      for other in family {
        (shown, typed) = (first.replace("~", "{one}"), later.replace("~", "{other}"))
        expect read_back("{shown}: exactly 1\n{typed}: exactly 2")
          == ["1 {shown}: exactly 1", "2 {shown}: exactly 2"]
        expect read_back("{shown} = z\nz = {typed}\n{typed}: exactly 1\nz: exactly 1")
          == ["1 {shown} = z", "2 z = {shown}", "3 {shown}: exactly 1", "4 z: exactly 1"]
        expect is_refused("{shown} + {typed} = 3", :repeated_name(shown))
        expect is_refused("{shown} + z = {typed}", :repeated_name(shown))
      }
    }
  }
}

// Every character that can be seen in a name, apart from those with no meaning in Unicode.
fn name_characters() -> List<Char> {
  left_out = Set.of(invisible_characters() + ":+=#".char_list())
  ["L", "M", "N", "P", "S", "Cf"]
    .flat_map(category => characters_with(category))
    .filter(character => not left_out.has(character))
}

test "characters spell one count only if they differ by case, an accent's typing or their family" {
  set_time_limit(120s)
  var spellings = Spellings {}, first_spelled = Map<Text, Text>()
  expect spellings.parse_name("az") == "az"  // A character that was dropped would give this name.
  for character in name_characters() {
    typed = "a{character}z"
    plain = families.first_where(family => family.has(character))?.first() else character
    expected = first_spelled.get_or_insert(unicode.name_key("a{plain}z"), typed)
    expect spellings.parse_name(typed) == expected
  }
}

test "a character spells the same count as its lower case or its parts, even if one is a mark" {
  for character in characters_with("Changes_When_Casefolded") {
    var spellings = Spellings {}
    typed = spellings.parse_name("a{character}z")
    expect spellings.parse_name(unicode.fold_full(unicode.nfd(typed))) == typed
  }

  // Without its case, U+0149 is an apostrophe and an n.
  apostrophe = each(families[0])
  expect read_back("\u{149}: exactly 1\n{apostrophe}N: exactly 2")
    == ["1 \u{149}: exactly 1", "2 \u{149}: exactly 2"]
}

test "a number isn't a name, whichever dash is its sign" {
  for dash in families[2] {
    for word in ["{dash}5", "{dash} 1,000.5%", "\u{200b}{dash}5"] {
      expect is_refused(" {word}: exactly 1", :bad_name(word))
      expect is_refused("a + {word} = 1", :bad_name(word))
      expect is_refused("a = {word}", :bad_number(word))
    }

    for name in ["{dash}{dash}5", "5{dash}", "{dash}5a"] {
      expect read_back("{name}: exactly 1") == ["1 {name}: exactly 1"]
    }
  }
}

test "only a plain hyphen spells a mode" {
  for dash in families[2][1..] {
    expect is_refused("a: 43% of 19 half{dash}up", :unknown_mode("half{dash}up"))
  }
}

// All of Unicode's white space moves on to another line, apart from its spaces and the tab.
fn line_breaks() -> List<Char> {
  spaces = characters_with("Zs") + ['\t']
  characters_with("White_Space").filter(character => not spaces.has(character))
}

test "every line break ends a line, with or without a comment" {
  comment = each("", " # note")
  for end in line_breaks() {
    expect read_back("a: exactly 1{comment}{end}a: exactly 2{comment}{end}a = 3")
      == ["1 a: exactly 1", "2 a: exactly 2", "3 a = 3"]
  }
}

test "no space or invisible character ends a comment" {
  for character in characters_with("Zs") + ['\t'] + invisible_characters() {
    expect read_back("a: exactly 1 # note{character}a: exactly 2") == ["1 a: exactly 1"]
  }
}

test "a page break at the start of a line doesn't change its number" {
  end = each("\n", "\r\n", "\r")
  expect read_back("a: exactly 1{end}\u{c}a: exactly 2") == ["1 a: exactly 1", "2 a: exactly 2"]
}

test "page breaks at the start of any line, after any kind of line break, change no line's number" {
  var rng = random.new(1)
  ends = line_breaks().map(end => "{end}") + ["\r\n"]
  for _ in 0..500 {
    var input = "", expected = List<Text>()
    for number in 1..=4 {
      line = ["a: exactly {number}", "# note", " "][rng.below(3)]
      if line.starts_with("a") { expected.push("{number} {line}") }
      start = ["", "\u{feff}"][rng.below(2)] + "\u{c}".repeat(rng.below(3))
      input.add("{start}{line}{ends[rng.below(ends.size)]}")
    }

    expect read_back(input) == expected
  }
}

test "the rounding mode is never guessed" {
  expect is_refused("a: 43% of 19", :missing_mode)
  expect is_refused("a: 50% of 2 # half-up", :missing_mode)
  expect mistakes_in("a: 42% of 19 half-up\na: 42% of 19")
    == [Mistake { line: 2, problem: :missing_mode }]

  word = each("round", "half", "nearest")
  expect is_refused("a: 43% of 19 {word}", :unknown_mode(word))
  expect is_refused("a: 43% of 19 half up", :unknown_mode("up"))
  expect is_refused("a: 43% of 19 half-up truncate", :unclaimed_name("19 half-up"))
  expect is_refused("a: 43% of men", :missing_mode)
  expect is_refused("a: 43% of young men", :unknown_mode("men"))
  expect is_refused("a: 43% of half-up men", :unknown_mode("men"))
  expect is_refused("a: 43% of {each("men", "0", "1,000")} {word}", :unknown_mode(word))
}

test "a bad percentage is refused" {
  word = each("43", "43,5%", "-1%", "%", "43.%", "43%%", "<1%")
  expect is_refused("a: {word} of 19 half-up", :bad_percentage(word))
}

test "a bad number is refused" {
  word = each("1,000", "-1", "+1", "19.0", "1 000", "\u{2212}5", "50%", "1\u{200b}9")
  expect is_refused("a: 43% of {word} half-up", :bad_number(word))

  count = each("1,000", "-1", "+1", "19.0", "many")
  expect is_refused("a: exactly {count}", :bad_number(count))
}

test "all between the first `of` and the last word is the base" {
  base = each("men", "18 to 24", "women of color", "of", "top 10 % earners", "% sure", "truncate")
  figure = each("40.0%", "40.0 %")
  expect read_back("a of b:{figure}  of {base} ceiling\n{base.upper_ascii()}: at most 9")
    == ["1 a of b: 40.0% of {base} ceiling", "2 {base}: at most 9"]
}

test "a base follows the rules of names" {
  base = each("b + c", "b = c", "b: c")
  expect is_refused("a: 40% of {base} half-up", :bad_name(base))
  expect is_refused("a: 40% of \u{200b} half-up", :unknown_layout)
  expect is_refused("a: about 40% of b half-up", :unknown_layout)
  expect is_refused("a: 40 of b half-up", :bad_percentage("40"))
  expect is_refused("don't: 100% of DON\u{2019}T half-up", :own_base("don't"))
}

test "a share is a claim about its count, but not about its base" {
  expect is_refused("a: 43% of many half-up", :unclaimed_name("many"))
  expect mistakes_in("a: 100% of b half-up\nb: 100% of a half-up\na + b = 2") == []
}

test "a mistyped total isn't taken for a name" {
  word = each("1,000", "1 000", "-5", "19.0", "100%")
  expect is_refused("a + b = {word}", :bad_number(word))
  expect is_refused("{word}: exactly 1", :bad_name(word))
}

test "a number out of range is refused" {
  expect is_refused("a: 0% of 0 half-up", :empty_sample)
  expect is_refused("a = 9223372036854775808", :number_too_large("9223372036854775808"))
  expect mistakes_in("a: at most 9223372036854775807") == []
}

test "a line of no known layout is refused" {
  line = each("a", "a:", ": exactly 1", "a: 43%", "a: exactly 1 2", "a + = 3", "a + b", "a =")
  expect is_refused(line, :unknown_layout)
}

test "a bad name is refused" {
  expect is_refused("12: exactly 1", :bad_name("12"))
  expect is_refused("a + 2 = 3", :bad_name("2"))
  expect is_refused("a = b + c", :bad_name("b + c"))
  expect is_refused("a + b + A = 3", :repeated_name("a"))
  expect is_refused("a + b = a", :repeated_name("a"))
  expect is_refused([0xff, ':'], :not_utf8)
}

test "a misspelled name in a total isn't taken for a new count" {
  expect mistakes_in("yes: exactly 1\nno: exactly 2\nyes + noo = 19")
    == [Mistake { line: 3, problem: :unclaimed_name("noo") }]
}

test "a total that is another count needs a claim for each of its names too" {
  unclaimed = each("a", "b", "all")
  claims = ["a", "b", "all"].filter(name => name != unclaimed).map(name => "{name}: at most 9")
  expect mistakes_in("a + b = all\n{claims.join("\n")}")
    == [Mistake { line: 1, problem: :unclaimed_name(unclaimed) }]
}

// The file once each line that its errors ask for has been added.
fn with_advice_taken(input: Str) -> Text {
  added = mistakes_in(input).filter_map(mistake => {
    (_, advice) = mistake.problem.message().cut_text("add `")
    (try advice).replace("N`", "{Int.max_value()}")
  })

  "{input}\n{added.join("\n")}"
}

// How a sample size or a total may be printed in a report, if it isn't in plain digits alone.
fn random_quantity(edit rng: random.Rng) -> Text {
  starts = ["", "", "", "\u{200b}", "-", "\u{2212}", "."]
  numbers = ["19", "0", "1,004", "1 004", "1.5", "100%", "\u{ff11}\u{ff19}", "\u{661}\u{669}"]
  ends = [" people", "\u{a0}likely voters", " (weighted)", " of them", "k", "*", "-ish", "e3"]
  "{starts[rng.below(starts.size)]}{numbers[rng.below(numbers.size)]}{ends[rng.below(ends.size)]}"
}

test "no advice turns a sample size or a total into a count that could be smaller" {
  var rng = random.new(1)
  for _ in 0..300 {
    quantity = random_quantity(edit rng)
    for line in ["a: 43% of {quantity} half-up", "a: 43% of {quantity}", "a = {quantity}"] {
      input = "rounding: half-up\na: at most 9\n{line}"
      mistakes = mistakes_in(with_advice_taken(input))
      expect mistakes.map(mistake => mistake.line) == [3]
      expect not mistakes[0].problem.message().contains("at most")
    }
  }
}

test "taking the advice mends a file whose count just wasn't published" {
  name = each("men", "age 65", "<18", "q1", "-a", ".com users")
  input = each("a: 43% of {name} half-up", "a: at most 9\na + {name} = 9")
  expect mistakes_in(input) != [] and mistakes_in(with_advice_taken(input)) == []
}

test "a comparison is never read as a total, even if what's left on each side has a claim" {
  (sign, unseen) = (each("<", ">", "!"), each("", "\u{200b}"))
  for (left, right) in [("{sign}{unseen}", ""), ("", "{unseen}{sign}"), (sign, sign)] {
    for space in ["", " "] {
      (part, whole) = ("b{space}{left}", "{right}{space}c")
      claims = "a: at most 9\n{part}: at most 9\n{whole}: at most 9"
      for input in ["a + {part}={whole}", "a + {part}={whole}\n{claims}"] {
        expect mistakes_in(input) is [only] and only.problem.message().contains("must be exact")
      }

      // With a space between them, the sign is part of a name.
      expect mistakes_in("a + {part} = {whole}\n{claims}") == []
    }
  }
}

test "every bad line is reported" {
  expect mistakes_in("a: 1% of 9\nb: exactly 1\nwhat\na + b = 2")
    == [Mistake { line: 1, problem: :missing_mode }, Mistake { line: 3, problem: :unknown_layout }]
}

test "damaged input is either refused, or read as something that reads back the same" (
  position: u16,
  byte: u8,
) {
  var input = copy "a: 40.0% of 20 half-up\nb: at most 9 # c\nc: exactly 3\na + b = c\n".bytes
  input[Int(position) % input.size] = byte
  statements = parse(input) catch _ { return }
  again = parse(statements.map(statement => statement.text()).join("\n"))
  expect again.map(statement => statement.says) == statements.map(statement => statement.says)
}

// A line as someone might type or paste it, with a comment that mustn't be read.
fn dressed(edit rng: random.Rng, line: Str) -> Text {
  var text = copy ["", "", " ", "\u{feff}"][rng.below(4)]
  for word in line.replace(":", " :").replace("%", ["%", " %"][rng.below(2)]).words() {
    text.add(word + [" ", " ", "  ", "\t", "\u{a0}", "\u{202f}"][rng.below(6)])
  }

  text + ["", "# {modes[rng.below(5)]}", "#c0: exactly 1 # 2"][rng.below(3)]
}

test "however a file is laid out, it's read as written, and each line without a mode is refused" {
  var rng = random.new(each(0..5)), refused_count = 0
  for _ in 0..100 {
    end = ["\n", "\r\n", "\r"][rng.below(3)]
    var typed = List<Text>(), expected = List<Text>(), mistakes = List<Mistake>()
    for line in random_file(edit rng, :large).lines {
      if rng.below(3) == 0 { typed.push(dressed(edit rng, "")) }
      var text = line.text()
      expected.push("{typed.size + 1} {text}")
      if line is :percentage(_, _, printing) and rng.below(4) == 0 {
        text = text.trim_suffix(printing.mode)
        mistakes.push(Mistake { line: typed.size + 1, problem: :missing_mode })
      }

      typed.push(dressed(edit rng, text))
    }

    expect mistakes_in(typed.join(end)) == mistakes
    if mistakes.is_empty() { expect read_back(typed.join(end)) == expected }
    if mistakes.size > 1 { refused_count += 1 }
  }

  expect refused_count >= 5  // Several lines were refused at once.
}

test "a comment needn't be UTF-8, and a line that isn't doesn't hide the others" {
  expect mistakes_in(concat(["a: exactly 1 # ", [0xe9], "\nb", [0xe9], "\nc: 5% of 20"]))
    == [Mistake { line: 2, problem: :not_utf8 }, Mistake { line: 3, problem: :missing_mode }]
}

test "a rounding line gives any mode to the percentages before and after it, and to nothing else" {
  (mode, own) = (each(modes), each(modes))
  input = """
    a of b: 40 % of 20
    rounding:{mode}
    c:5% of a of b
    c: 5% of 20 {own}
    c: 5% of a of b {own}
    a of b: at most 9
    c + a of b = 9
    """
  expect read_back(input) == [
    "1 a of b: 40% of 20 {mode}",
    "3 c: 5% of a of b {mode}",
    "4 c: 5% of 20 {own}",
    "5 c: 5% of a of b {own}",
    "6 a of b: at most 9",
    "7 c + a of b = 9",
  ]
}

test "a rounding line takes spaces and a comment like any other" {
  var rng = random.new(1)
  for _ in 0..100 {
    mode = modes[rng.below(5)]
    rounding = dressed(edit rng, "rounding: {mode}")
    expect read_back("{dressed(edit rng, "a: 5% of 20")}\n{rounding}") == ["1 a: 5% of 20 {mode}"]
  }
}

test "only `rounding` in lower case, with one word after its colon, is a rounding line" {
  line =
    each("Rounding: half-up", "rounding half-up", "rounding:", "rounding: half up", "a: ceiling")
  expect mistakes_in("{line}\na: 5% of 20")
    == [Mistake { line: 1, problem: :unknown_layout }, Mistake { line: 2, problem: :missing_mode }]
  expect is_refused("a: 5% of 20 # rounding: half-up", :missing_mode)
  expect is_refused("a: 5% of 20\nrounding: 5% of 20 half-up", :missing_mode)
}

test "a rounding line is no claim about a count called rounding" {
  expect is_refused("a: 5% of rounding\nrounding: half-up", :unclaimed_name("rounding"))
}

test "a mistyped rounding line is reported among the other bad lines, but its percentages aren't" {
  word = each("nearest", "Half-Up", "half\u{2013}up", "8", "43%", "exactly")
  expect mistakes_in("what\na: 5% of 20\nrounding: {word}\nb: 5% of a\nc: 5% of 0") == [
    Mistake { line: 1, problem: :unknown_layout },
    Mistake { line: 3, problem: :unknown_mode(word) },
    Mistake { line: 5, problem: :empty_sample },
  ]
}

test "rounding lines have to agree, even if no percentage needs them" {
  (first, second) = (each(Mode.all), each(Mode.all))
  input = "rounding: {first.word}\na: 5% of 20 {each("", first.word)}\nrounding: {second.word}"
  if first == second {
    expect read_back(input) == ["2 a: 5% of 20 {first.word}"]
  } else {
    expect mistakes_in(input) == [Mistake { line: 3, problem: :second_mode(first) }]
  }
}

test "a percentage that leaves its mode out is refused for what it would be with it" {
  line = each(
    "a: 5 of 20",
    "a: 5% of 0",
    "a: 5% of 1,000",
    "a: 5% of 1 000",
    "a: 5% of +1 000",
    "a: 5% of A",
    "a b: 5% of a b",
    "a: 5% of b + c",
    "a: 5% of young men",
    "a: exactly 1 of 20",
  )
  mistakes = mistakes_in("{line}\nrounding: half-up")
  expect mistakes.size == 1 and mistakes == mistakes_in("{line} half-up")
}

test "a rounding line doesn't cover for a mistyped mode" {
  word = each("nearest", "Half-Up", "half\u{2013}up")
  expect is_refused(
    "a: 43% of {each("19", "men", "young men")} {word}\n"
      + "men: at most 9\nyoung men: at most 9\nrounding: half-up",
    :unknown_mode(word),
  )
}

test "a rounding line serves a base that ends in a mode, or starts with a number or a count" {
  base = each("ceiling", "debt ceiling", "a ceiling", "men Ceiling", "men aged", "65 plus")
  expect read_back("{base}: at most 9\na: 43% of {base}\nmen: at most 9\nrounding: half-up")[1]
    == "2 a: 43% of {base} half-up"
}

test "a line that could give its own mode or be of a longer name is refused until it says which" {
  (base, mode) = (each("debt", "2024"), each(modes))
  name = "{base} {mode}"
  counts = "debt: at most 9\n{name.upper_ascii()} : at most 9"
  expect is_refused("a: 43% of {name}\n{counts}\nrounding: ceiling", :base_or_mode(name))
  expect read_back("a: 43% of {name} truncate\n{counts}\nrounding: ceiling")[0]
    == "1 a: 43% of {name} truncate"

  // There's one reading if no mode can be left out, or if the other makes a count its own base.
  expect read_back("a: 43% of {name}\n{counts}")[0] == "1 a: 43% of {name}"
  expect read_back("{name}: 43% of {name}\n{counts}\nrounding: ceiling")[0]
    == "1 {name}: 43% of {name}"
}
