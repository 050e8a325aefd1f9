// Compares the reports on two ledgers, to show what a standing can't depend on.
part of standings

spec fn rows_in(ledger: Ledger, period: Period) -> [Row] {
  ledger.rows.filter(row => row.is_in(ledger.window.span(period)))
}

// Two ledgers with the same settled rows in one period give a seller the same counts, rates, limits
// and verdict for it, whatever rows each has in the other.
pub proof fn only_its_own_period_matters(
  a: Ledger,
  b: Ledger,
  odds: Odds,
  margin: Margin,
  period: Period,
) {
  require a.window == b.window, is_permutation(rows_in(a, period), rows_in(b, period))
  require compare(a, odds, margin) returns _, compare(b, odds, margin) returns _

  claim every id: Text {
    have_same_standing(compare(a, odds, margin), id, compare(b, odds, margin), id, period)
  } by {
    same_rows_in(a, b, id, period)
    same_standing(a, id, b, id, odds, margin, period)
  }
}

spec fn settled_rows(ledger: Ledger) -> [Row] {
  ledger.rows.filter(row => row.is_settled(ledger.window))
}

// Two ledgers with the same settled rows give a seller the same counts, rates, limits, verdicts and
// trend, whatever open rows each has, and whatever order the rows are in.
pub proof fn only_settled_rows_matter(a: Ledger, b: Ledger, odds: Odds, margin: Margin) {
  require a.window == b.window, is_permutation(settled_rows(a), settled_rows(b))
  require compare(a, odds, margin) returns _, compare(b, odds, margin) returns _

  claim every x in compare(a, odds, margin).sellers {
    every y in compare(b, odds, margin).sellers {
      if x.id == y.id {
        identical(x.recent, y.recent) and identical(x.earlier, y.earlier) and x.trend == y.trend
      }
    }
  } by {
    same_settled_rows(a, b, x.id, :recent)
    same_standing(a, x.id, b, x.id, odds, margin, :recent)

    // The same goes for the earlier period, and a trend comes from the two standings alone.
    same_settled_rows(a, b, x.id, :earlier)
    same_standing(a, x.id, b, x.id, odds, margin, :earlier)
  }
}

// A seller whose orders can all still be returned isn't judged at all.
pub proof fn open_rows_flag_nobody(ledger: Ledger, odds: Odds, margin: Margin) {
  require compare(ledger, odds, margin) returns _

  claim every seller in compare(ledger, odds, margin).sellers {
    if every row in ledger.rows {
      row.seller_id != seller.id or not row.is_settled(ledger.window)
    } {
      seller.recent.verdict == :no_settled_orders and seller.earlier.verdict == :no_settled_orders
    }
  } by {
    no_tallies(seller.recent.tallies, seller.id, ledger.rows, ledger.window.span(:recent))
    no_tallies(seller.earlier.tallies, seller.id, ledger.rows, ledger.window.span(:earlier))
  }
}

proof fn no_tallies(tallies: [Tally], id: Text, rows: [Row], span: Span) {
  require are_tallies_of(tallies, id, rows, span)
  claim if every row in rows { row.seller_id != id or not row.is_in(span) } {
    tallies.size == 0
  } by {
    if tallies.size > 0 {
      prove own_total(rows, span, id, tallies[0].category).orders == 0
    }
  }
}

spec fn have_same_totals(a: [Row], a_id: Text, b: [Row], b_id: Text, span: Span) -> Bool {
  every category: Text {
    own_total(a, span, a_id, category) == own_total(b, span, b_id, category)
      and market_total(a, span, category) == market_total(b, span, category)
  }
}

proof fn same_rows_in(a: Ledger, b: Ledger, id: Text, period: Period) {
  require a.window == b.window, is_permutation(rows_in(a, period), rows_in(b, period))
  claim have_same_totals(a.rows, id, b.rows, id, a.window.span(period))

  prove have_same_totals(a.rows, id, rows_in(a, period), id, a.window.span(period))
  prove have_same_totals(b.rows, id, rows_in(b, period), id, a.window.span(period))
  prove have_same_totals(rows_in(a, period), id, rows_in(b, period), id, a.window.span(period))
}

proof fn same_settled_rows(a: Ledger, b: Ledger, id: Text, period: Period) {
  require a.window == b.window, is_permutation(settled_rows(a), settled_rows(b))
  claim have_same_totals(a.rows, id, b.rows, id, a.window.span(period))

  prove have_same_totals(a.rows, id, settled_rows(a), id, a.window.span(period))
  prove have_same_totals(b.rows, id, settled_rows(b), id, a.window.span(period))
  prove have_same_totals(settled_rows(a), id, settled_rows(b), id, a.window.span(period))
}

spec fn have_same_standing(a: Report, a_id: Text, b: Report, b_id: Text, period: Period) -> Bool {
  every x in a.sellers {
    every y in b.sellers {
      if x.id == a_id and y.id == b_id { identical(x.standing_in(period), y.standing_in(period)) }
    }
  }
}

// A standing depends on nothing but the seller's settled totals and the marketplace's.
proof fn same_standing(
  a: Ledger,
  a_id: Text,
  b: Ledger,
  b_id: Text,
  odds: Odds,
  margin: Margin,
  period: Period,
) {
  require a.window == b.window, have_same_totals(a.rows, a_id, b.rows, b_id, a.window.span(period))
  require compare(a, odds, margin) returns _, compare(b, odds, margin) returns _
  claim have_same_standing(compare(a, odds, margin), a_id, compare(b, odds, margin), b_id, period)

  prove every x in compare(a, odds, margin).sellers {
    every y in compare(b, odds, margin).sellers {
      if x.id == a_id and y.id == b_id {
        identical(x.standing_in(period).tallies, y.standing_in(period).tallies)
      }
    }
  } by {
    same_tallies(
      x.standing_in(period).tallies,
      a.rows,
      a_id,
      y.standing_in(period).tallies,
      b.rows,
      b_id,
      a.window.span(period),
    )
  }
}

proof fn same_tallies(
  x: [Tally],
  a: [Row],
  a_id: Text,
  y: [Tally],
  b: [Row],
  b_id: Text,
  span: Span,
) {
  require are_tallies_of(x, a_id, a, span), are_tallies_of(y, b_id, b, span)
  require have_same_totals(a, a_id, b, b_id, span)
  claim identical(x, y)

  same_members_sorted(x, y, (first, second) => first.is_before(second))
}
