// Compares the reports on two ledgers, to show what a standing can't depend on.
part of standings

spec fn settled_rows(ledger: Ledger) -> [Row] {
  ledger.rows.filter(row => row.is_settled(ledger.window))
}

// Two ledgers with the same settled rows give a seller the same counts, rates, limits and verdict,
// whatever open rows each has, and whatever order the rows are in.
pub proof fn only_settled_rows_matter(a: Ledger, b: Ledger, odds: Odds) {
  require a.window == b.window, is_permutation(settled_rows(a), settled_rows(b))
  require compare(a, odds) returns _, compare(b, odds) returns _

  claim every x in compare(a, odds).sellers {
    every y in compare(b, odds).sellers {
      if x.id == y.id { identical(x.standing, y.standing) }
    }
  }

  prove every id: Text {
    have_same_standing(compare(a, odds), id, compare(b, odds), id)
  } by {
    same_settled_rows(a, b, id)
    same_standing(a, id, b, id, odds)
  }
}

// A seller whose orders can all still be returned isn't judged at all.
pub proof fn open_rows_flag_nobody(ledger: Ledger, odds: Odds) {
  require compare(ledger, odds) returns _

  claim every seller in compare(ledger, odds).sellers {
    if every row in ledger.rows {
      row.seller_id != seller.id or not row.is_settled(ledger.window)
    } {
      seller.standing.verdict == :too_early
    }
  } by {
    no_lines(seller.standing.lines, seller.id, ledger.rows, ledger.window)
  }
}

proof fn no_lines(lines: [Line], id: Text, rows: [Row], window: Window) {
  require are_lines_of(lines, id, rows, window)
  claim if every row in rows { row.seller_id != id or not row.is_settled(window) } {
    lines.size == 0
  } by {
    if lines.size > 0 {
      prove own_total(rows, window, id, lines[0].category).orders == 0
    }
  }
}

spec fn have_same_totals(a: [Row], a_id: Text, b: [Row], b_id: Text, window: Window) -> Bool {
  every category: Text {
    own_total(a, window, a_id, category) == own_total(b, window, b_id, category)
      and market_total(a, window, category) == market_total(b, window, category)
  }
}

proof fn same_settled_rows(a: Ledger, b: Ledger, id: Text) {
  require a.window == b.window, is_permutation(settled_rows(a), settled_rows(b))
  claim have_same_totals(a.rows, id, b.rows, id, a.window)

  prove have_same_totals(a.rows, id, settled_rows(a), id, a.window)
  prove have_same_totals(b.rows, id, settled_rows(b), id, a.window)
  prove have_same_totals(settled_rows(a), id, settled_rows(b), id, a.window)
}

spec fn have_same_standing(a: Report, a_id: Text, b: Report, b_id: Text) -> Bool {
  every x in a.sellers {
    every y in b.sellers {
      if x.id == a_id and y.id == b_id { identical(x.standing, y.standing) }
    }
  }
}

// A standing depends on nothing but the seller's settled totals and the marketplace's.
proof fn same_standing(a: Ledger, a_id: Text, b: Ledger, b_id: Text, odds: Odds) {
  require a.window == b.window, have_same_totals(a.rows, a_id, b.rows, b_id, a.window)
  require compare(a, odds) returns _, compare(b, odds) returns _
  claim have_same_standing(compare(a, odds), a_id, compare(b, odds), b_id)

  prove every x in compare(a, odds).sellers {
    every y in compare(b, odds).sellers {
      if x.id == a_id and y.id == b_id { identical(x.standing.lines, y.standing.lines) }
    }
  } by {
    same_lines(x.standing.lines, a.rows, a_id, y.standing.lines, b.rows, b_id, a.window)
  }
}

proof fn same_lines(
  x: [Line],
  a: [Row],
  a_id: Text,
  y: [Line],
  b: [Row],
  b_id: Text,
  window: Window,
) {
  require are_lines_of(x, a_id, a, window), are_lines_of(y, b_id, b, window)
  require have_same_totals(a, a_id, b, b_id, window)
  claim identical(x, y)

  same_members_sorted(x, y, (first, second) => first.is_before(second))
}
