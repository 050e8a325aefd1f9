// What comes of orders in a category that nobody else sells.
part of standings

spec fn has_one_seller(rows: [Row], window: Window, category: Text, id: Text) -> Bool {
  every row in rows {
    if row.category == category and row.is_settled(window) and row.counts.orders > 0 {
      row.seller_id == id
    }
  }
}

spec fn rows_outside(rows: [Row], category: Text) -> [Row] {
  rows.filter(row => row.category != category)
}

// Add, remove or change any rows of a category in which only one seller has settled orders, and the
// same sellers are flagged.
pub proof fn lone_category_changes_no_flag(
  a: Ledger,
  b: Ledger,
  odds: Odds,
  lone: Text,
  owner: Text,
) {
  require a.window == b.window
  require is_permutation(rows_outside(a.rows, lone), rows_outside(b.rows, lone))
  require has_one_seller(a.rows, a.window, lone, owner),
    has_one_seller(b.rows, b.window, lone, owner)
  require compare(a, odds) returns _, compare(b, odds) returns _

  claim every x in compare(a, odds).sellers {
    every y in compare(b, odds).sellers {
      if x.id == y.id {
        (x.standing.verdict == :flagged) == (y.standing.verdict == :flagged)
      }
    }
  } by {
    same_totals_elsewhere(a.rows, b.rows, a.window, lone, x.id)
    only_seller_is_lone(x.standing.lines, x.id, a.rows, a.window, lone, owner)
    only_seller_is_lone(y.standing.lines, y.id, b.rows, b.window, lone, owner)
    same_shared_lines(x.standing.lines, a.rows, y.standing.lines, b.rows, x.id, a.window, lone)
  }
}

// A seller isn't compared exactly when they have settled orders, and nobody else has any in those
// categories.
pub proof fn only_lone_sellers_go_uncompared(ledger: Ledger, odds: Odds) {
  require compare(ledger, odds) returns _

  claim every seller in compare(ledger, odds).sellers {
    (seller.standing.verdict == :not_compared)
      == (seller.standing.orders > 0 and every line in seller.standing.lines {
        has_one_seller(ledger.rows, ledger.window, line.category, seller.id)
      })
  } by {
    lone_lines(seller.standing.lines, seller.id, ledger.rows, ledger.window)
  }
}

proof fn lone_lines(lines: [Line], id: Text, rows: [Row], window: Window) {
  require are_lines_of(lines, id, rows, window)
  claim every line in lines {
    line.is_lone() == has_one_seller(rows, window, line.category, id)
  } by {
    lone_totals(rows, window, line.category, id)
  }
}

proof fn lone_totals(rows: [Row], window: Window, category: Text, id: Text) {
  claim own_total(rows, window, id, category).orders <= market_total(rows, window, category).orders
  claim has_one_seller(rows, window, category, id)
    == (own_total(rows, window, id, category) == market_total(rows, window, category))
}

spec fn agree_elsewhere(a: [Row], b: [Row], window: Window, lone: Text, id: Text) -> Bool {
  every category: Text {
    if category != lone {
      own_total(a, window, id, category) == own_total(b, window, id, category)
        and market_total(a, window, category) == market_total(b, window, category)
    }
  }
}

proof fn same_totals_elsewhere(a: [Row], b: [Row], window: Window, lone: Text, id: Text) {
  require is_permutation(rows_outside(a, lone), rows_outside(b, lone))
  claim agree_elsewhere(a, b, window, lone, id)

  prove agree_elsewhere(a, rows_outside(a, lone), window, lone, id)
  prove agree_elsewhere(b, rows_outside(b, lone), window, lone, id)
  prove agree_elsewhere(rows_outside(a, lone), rows_outside(b, lone), window, lone, id)
}

spec fn is_lone_in(lines: [Line], category: Text) -> Bool {
  every line in lines { line.category != category or line.is_lone() }
}

proof fn only_seller_is_lone(
  lines: [Line],
  id: Text,
  rows: [Row],
  window: Window,
  category: Text,
  owner: Text,
) {
  require are_lines_of(lines, id, rows, window), has_one_seller(rows, window, category, owner)
  claim is_lone_in(lines, category)
}

proof fn same_shared_lines(
  x: [Line],
  a: [Row],
  y: [Line],
  b: [Row],
  id: Text,
  window: Window,
  lone: Text,
) {
  require are_lines_of(x, id, a, window), are_lines_of(y, id, b, window)
  require agree_elsewhere(a, b, window, lone, id), is_lone_in(x, lone), is_lone_in(y, lone)
  claim identical(shared_lines(x), shared_lines(y))

  // Each list has the other's shared lines, and both are sorted the same way.
  prove every line in x { line.is_lone() or y.has(line) }
  prove every line in y { line.is_lone() or x.has(line) }

  same_members_sorted(shared_lines(x), shared_lines(y), (first, second) => first.is_before(second))
}
