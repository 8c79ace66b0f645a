// Why a conflict's lines can't all be true, in numbers that a reader can quote.
part proofs/reasons

import ./puzzles { Puzzle, totals_in }
import ./rounding { Figure, Percent, SampleSize }
import ./shares { Share }
import ./shrinking { is_conflict }
import ./spans { Count, Span }
import ./statements {
  Choice, Statement, Whole, allowed_by, are_all_true, are_possible, count_of, has_shares,
  have_own_lines, meets_claims,
}

// A count, and how it would have been printed in place of a figure.
pub data Neighbor { count: Count, printed: Percent }

pub type Reason =
  // The figure falls between two counts, or is above the whole sample.
  | skipped(figure: Figure, below: Neighbor, above: Neighbor?)
  | claims_disagree
  | parts_too_large(least: i128, whole: Whole, limit: Int)
  | parts_too_small(most: i128, whole: Whole, limit: Int)
  | totals_disagree(total_count: Size)
  // No count gives the share, at any size of its base or at those that the base's claims allow.
  | fits_no_base(share: Share)
  | fits_no_size(share: Share, sizes: Span)
  | lines_disagree(line_count: Size)

spec fn Neighbor.is_printed_like(self, figure: Figure) -> Bool {
  @count <= figure.sample
    and @printed.digits.value() == figure.digits_of(@count)
    and @printed.places == figure.percent.places
}

// What a total's whole may be, by the conflict's claims.
spec fn reach_of(whole: Whole, conflict: [Statement]) -> Span {
  match whole {
    :number(number) => Span { low: number, high: number }
    :named(name) => allowed_by(conflict, name)
  }
}

// The conflict is the share, and otherwise only claims about its base that name no base themselves.
spec fn is_about_base(conflict: [Statement], share: Share) -> Bool {
  conflict.filter(statement => statement.is_share()) is [only]
    and only.says == :share(share)
    and every statement in conflict {
      statement.is_share() or (statement.says is :about(about) and about.name == share.base)
    }
}

// The conflict is the figure alone, or a share whose base can only be the figure's sample.
spec fn comes_to(conflict: [Statement], figure: Figure) -> Bool {
  (conflict is [only] and only.says is :about(about) and about.fact == :percentage(figure))
    or any statement in conflict {
      statement.says is :share(share)
        and is_about_base(conflict, share)
        and allowed_by(conflict, share.base) == Span { low: figure.sample, high: figure.sample }
        and figure == share.out_of(figure.sample)
    }
}

spec fn are_around(figure: Figure, below: Neighbor, above: Neighbor?) -> Bool {
  below.is_printed_like(figure)
    and below.printed.digits.value() < figure.percent.digits.value()
    and if above is some(next) {
      next.count == below.count + 1
        and next.is_printed_like(figure)
        and next.printed.digits.value() > figure.percent.digits.value()
    } else {
      below.count == figure.sample
    }
}

pub spec fn Reason.is_right_for(self, conflict: [Statement]) -> Bool {
  totals = totals_in(conflict)
  match self {
    :skipped(figure, below, above) =>
      comes_to(conflict, figure) and are_around(figure, below, above)
    :claims_disagree => totals.is_empty() and not has_shares(conflict)
    :parts_too_large(least, whole, limit) => not has_shares(conflict)
      and totals is [only]
      and only.says is :total(parts, stated)
      and stated == whole
      and least == parts.sum(part => allowed_by(conflict, part).low)
      and limit == reach_of(whole, conflict).high
      and least > limit
    :parts_too_small(most, whole, limit) => not has_shares(conflict)
      and totals is [only]
      and only.says is :total(parts, stated)
      and stated == whole
      and most == parts.sum(part => allowed_by(conflict, part).high)
      and limit == reach_of(whole, conflict).low
      and most < limit
    :totals_disagree(total_count) =>
      total_count == totals.size and total_count > 1 and not has_shares(conflict)
    :fits_no_base(share) => conflict is [only] and only.says == :share(share)
    :fits_no_size(share, sizes) => conflict.size > 1
      and is_about_base(conflict, share)
      and sizes == allowed_by(conflict, share.base)
      and not (sizes.low == sizes.high and sizes.low > 0)
    :lines_disagree(line_count) => line_count == conflict.size
      and has_shares(conflict)
      and every share: Share { not is_about_base(conflict, share) }
  }
}

fn neighbor(figure: Figure, count: Count) -> Neighbor {
  Neighbor { count, printed: figure.printed(count) }
}

// For a figure that no count is printed as.
fn of_figure(figure: Figure) -> Reason {
  proved require every count: Count { not figure.is_printed_for(count) }
  claim result is :skipped(shown, below, above)
    and shown == figure
    and are_around(figure, below, above)

  below = figure.last_count_below(figure.percent.digits)
  above = if below == figure.sample { none } else { some(neighbor(figure, below + 1)) }
  :skipped(figure, neighbor(figure, below), above)
}

// For a conflict with one total, whose parts either overshoot it or fall short.
fn of_total(conflict: [Statement], parts: [Text], whole: Whole) -> Reason {
  proved require is_conflict(conflict) and have_own_lines(conflict)
  proved require not has_shares(conflict)
  proved require totals_in(conflict) is [only] and only.says == :total(parts, whole)
  claim result.is_right_for(conflict)

  proof lone_total_is_out_of_reach(conflict, totals_in(conflict)[0], parts, whole)
  puzzle = Puzzle.of(conflict)
  reach = match whole {
    :number(number) => Span { low: number, high: number }
    :named(name) => puzzle.span_of(name)
  }

  least = parts.sum(part => i128(puzzle.span_of(part).low))
  if least > reach.high { return :parts_too_large(least, whole, reach.high) }
  :parts_too_small(parts.sum(part => i128(puzzle.span_of(part).high)), whole, reach.low)
}

// For a conflict between one share and what is claimed about its base.
fn of_share(conflict: [Statement], share: Share) -> Reason {
  proved require is_conflict(conflict) and is_about_base(conflict, share)
  claim result.is_right_for(conflict)

  if conflict.size == 1 { return :fits_no_base(share) }
  sizes = Puzzle.of(conflict.filter(statement => not statement.is_share())).span_of(share.base)
  proof shares_allow_all(conflict, share.base)
  if sizes.low == sizes.high and sizes.low > 0 {
    proof share_fits_nothing(conflict, share, sizes.low)
    return of_figure(share.out_of(sizes.low))
  }

  :fits_no_size(share, sizes)
}

pub fn Reason.of(conflict: [Statement]) -> Reason {
  proved require is_conflict(conflict) and have_own_lines(conflict)
  claim result.is_right_for(conflict)

  if conflict is [only] and only.says is :about(about) and about.fact is :percentage(figure) {
    proof lone_claim_fits_nothing(conflict)
    return of_figure(figure)
  }

  shares = conflict.filter(statement => statement.is_share())
  if shares is [only]
      and only.says is :share(share)
      and conflict.all(statement => statement.is_share() or statement.subject() == share.base[..]) {
    return of_share(conflict, share)
  }

  if not shares.is_empty() { return :lines_disagree(conflict.size) }
  totals = conflict.filter(statement => statement.is_total())
  if totals.is_empty() { return :claims_disagree }
  if totals is [only] and only.says is :total(parts, whole) {
    return of_total(conflict, parts, whole)
  }

  :totals_disagree(totals.size)
}
