// The small sets of lines in which to look for conflicts first, so that those shown are simple. Any
// sets would give true conflicts, so nothing is claimed.
import ./statements { Statement }

// The claims at `positions`, with those about the bases that they name, in order.
fn with_bases(
  positions: [Size],
  statements: [Statement],
  claims_about: Map<Text, List<Size>>,
) -> List<Size> {
  var all: Set<Size> = Set.of(positions)
  for at in positions {
    if statements[at].says is :share(share) and claims_about.get(share.base) is some(claims) {
      all.extend(claims)
    }
  }

  all.keys().sorted()
}

// Each is a list of positions. First come the claims about each count, then those with the claims
// about its bases, and then each total with both for its counts.
pub fn neighborhoods(statements: [Statement]) -> List<List<Size>> {
  var claims_about = Map<Text, List<Size>>()
  for at, statement in statements {
    if statement.subject() is some(name) { claims_about.get_or_insert(name, []).push(at) }
  }

  var found = claims_about.values()
  for _, claims in claims_about {
    if claims.any(at => statements[at].is_share()) {
      found.push(with_bases(claims, statements, claims_about))
    }
  }

  for at, statement in statements {
    if not statement.is_total() { continue }
    var positions: List<Size> = [at]
    for name in statement.names() {
      if claims_about.get(name) is some(claims) { positions.extend(claims) }
    }

    found.push(with_bases(positions, statements, claims_about))
  }

  found
}
