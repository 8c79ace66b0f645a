// Shows many of a conflict's lines to be needed from one set of counts. Solving again without each
// line would take minutes for a total that has thousands of parts.
//
// A line is needed if some counts break that line alone. Changing one count to mend it often breaks
// just one other line, which is then needed too, and can be mended in turn.
import ./spans { Count }
import ./statements { Counts, Statement }

// A statement that is the only broken one. Mending it takes moving a name by `shortfall`, in the
// direction of that name's sign.
data Breach { at: Size, shortfall: i128 }

// Which way `name` counts in the statement: up for a part or a claim, and down for a total's whole.
fn sign_in(statement: Statement, name: Text) -> Int {
  if statement.says is :total(_, :named(whole)) and whole == name { -1 } else { 1 }
}

// A name that has no count is in no other statement, so it can be 0.
fn count_for(counts: Counts, name: Text) -> Int { counts.get(name) else 0 }

// This is 0 if the statement is true.
fn shortfall_of(statement: Statement, counts: Counts) -> i128 {
  if statement.says is :about(about) {
    return about.counts.shortfall(count_for(counts, about.name))
  }

  target = if statement.says is :total(_, :number(number)) { number } else { 0 }
  target - statement.names().sum(name => i128(count_for(counts, name)) * sign_in(statement, name))
}

// The lines that `counts` show to be needed. There are none unless they break just one.
pub fn lines_shown_by(counts: Counts, conflict: [Statement]) -> Set<Int> {
  var mentions = Map<Text, List<Size>>(), breaches = List<Breach>(), needed = Set<Int>()
  for at, statement in conflict {
    for name in statement.names() { mentions.get_or_insert(name, []).push(at) }
    shortfall = shortfall_of(statement, counts)
    if shortfall != 0 { breaches.push(Breach { at, shortfall }) }
  }

  if breaches.size != 1 { return needed }
  while breaches.pop() is some(mended) {
    statement = conflict[mended.at]
    if not needed.add(statement.line) { continue }

    // No change can mend a claim that fits no count.
    if statement.says is :about(about) and about.counts.is_empty() { continue }
    for name in statement.names() {
      // Each name is moved once at most, so it still has its value from `counts`.
      others = mentions.swap_remove(name) else continue
      change = mended.shortfall * sign_in(statement, name)
      moved = Count.of(count_for(counts, name) + change) else continue
      broken = others.filter_map(at => {
        shortfall = if conflict[at].says is :about(about) {
          about.counts.shortfall(moved)
        } else {
          -change * sign_in(conflict[at], name)
        }

        if at == mended.at or shortfall == 0 { none } else { Breach { at, shortfall } }
      })

      if broken is [only] { breaches.push(only) }
    }
  }

  needed
}
