// What the report on a random file should say, worked out with none of the program's code. Its
// columns aren't lined up, so compare it with what `squeezed` makes of the real one.
import ./model { File, Line, Printing, name_count }

pub fn squeezed(report: Str) -> Text {
  report.lines().map(line => line.words().list().join(" ") + "\n").join("")
}

fn range_text(counts: [Int]) -> Text {
  low = counts.min() else return "none"
  high = counts.max() else return "none"
  if low == high { "{low}" } else { "{low} to {high}" }
}

// Some of the counts that the claims in `lines` allow for a name, with the least and the most. Each
// of those is in the name's window, or else is where all counts end.
fn allowed(file: File, lines: [Line], name: Size) -> List<Int> {
  claims = lines.filter(line => line.subject() == name)
  file.fitting(lines, name) + [0, Int.max_value()].filter(count => {
    claims.all(line => line.holds(List.filled(name_count, count)))
  })
}

fn listing(file: File, numbers: [Int]) -> Text {
  var claims = "", totals = ""
  for number in numbers {
    line = file.lines[number - 1]
    if line.subject() is some(name) {
      claims.add("{number} {line.text()} {range_text(allowed(file, [line], name))}\n")
    } else if line is :share(_, _, _, base) {
      claims.add("{number} {line.text()} depends on c{base}\n")
    } else {
      totals.add("{number} {line.text()}\n")
    }
  }

  (if claims.is_empty() { "" } else { "line claim fits alone\n{claims}" })
    + if totals.is_empty() { "" } else { "line total\n{totals}" }
}

fn figure_reason(file: File, name: Size, digits: i128, printing: Printing) -> Text {
  counts = file.fitting([], name).filter(count => count <= printing.sample)
  below = counts.filter(count => printing.digits_of(count) < digits).last_items(1)
  above = counts.filter(count => printing.digits_of(count) > digits).first_items(1)
  nearest =
    (below + above).map(count => { "{count} gives {printing.text(printing.digits_of(count))}" })

  "No count out of {printing.sample} gives {printing.text(digits)}: {nearest.join(" and ")}."
}

fn total_reason(file: File, conflict: [Line], total: Line) -> Text {
  (parts, wholes, floor, cap) = match total {
    :adds_to_number(parts, number) =>
      (parts, List.filled(1, number), "the total is", "the total is")
    :adds_to_count(parts, whole) =>
      (parts, allowed(file, conflict, whole), "c{whole} is at least", "c{whole} is at most")
    else => panic("this is a claim")
  }

  choices = parts.map(part => allowed(file, conflict, part).sorted())
  least = choices.sum(counts => i128(counts[0]))
  most = choices.sum(counts => i128(counts[counts.size - 1]))
  if wholes.max() is some(high) and least > high {
    return "The parts add up to at least {least}, but {cap} {high}."
  }

  if wholes.min() is some(low) and most < low {
    return "The parts add up to at most {most}, but {floor} {low}."
  }

  panic("the parts can reach the total")
}

fn share_reason(file: File, conflict: [Line], share: Line) -> Text {
  :share(name, digits, printing, base) = share else panic("this isn't a share")
  if conflict.size == 1 { return "No count gives {printing.text(digits)} of c{base}." }
  if conflict.count(line => line.subject() == base) < conflict.size - 1 {
    return "No whole counts meet these {conflict.size} lines together."
  }

  sizes = allowed(file, conflict, base)
  if sizes.all(size => size == sizes[0] and size > 0) {
    return figure_reason(file, name, digits, Printing { ..printing, sample: sizes[0] })
  }

  "No count gives {printing.text(digits)} when c{base} is {range_text(sizes)}."
}

fn reason(file: File, conflict: [Line]) -> Text {
  if conflict.first_where(line => line is :share(_, _, _, _)) is some(share) {
    return share_reason(file, conflict, share)
  }

  totals = conflict.filter(line => line.subject() is none)
  if totals is [total] { return total_reason(file, conflict, total) }
  if totals.size > 1 {
    return "No whole counts meet these {totals.size} totals together."
  }

  match conflict {
    [:percentage(name, digits, printing)] => figure_reason(file, name, digits, printing)
    [first, second] if first.subject() == second.subject() => "No count fits both claims."
    else => panic("a conflict without totals is one figure, or two claims about a count")
  }
}

fn line_numbers(file: File) -> List<Int> { List.filled_by(file.lines.size, at => at + 1) }

// A file's conflicts can be chosen in more than one way, so they're given, as line numbers.
pub fn impossible(file: File, conflicts: [List<Int>]) -> Text {
  var text = "IMPOSSIBLE: no whole counts meet every claim and total.\n"
  for index, numbers in conflicts {
    why = reason(file, numbers.map(number => file.lines[number - 1]))
    text.add("\nConflict {index + 1}. {why}\n{listing(file, numbers.sorted())}")
  }

  rest = line_numbers(file).filter(number => not conflicts.any(numbers => numbers.has(number)))
  if rest.is_empty() { return text }
  "{text}\nWithout those lines, the rest are possible:\n{listing(file, rest)}"
}

// All that comes before the rows of counts.
pub fn start_of_possible(file: File) -> Text {
  "POSSIBLE: whole counts can meet every claim and total.\n\n{listing(file, line_numbers(file))}"
    + "\nOne set of counts that works:\nname count must be within\n"
}
