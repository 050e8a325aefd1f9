// What comes of orders in a category that nobody else sells, in either period.
part of standings

spec fn has_one_seller(rows: [Row], span: Span, category: Text, id: Text) -> Bool {
  every row in rows {
    if row.category == category and row.is_in(span) and row.counts.orders > 0 {
      row.seller_id == id
    }
  }
}

spec fn rows_outside(rows: [Row], category: Text) -> [Row] {
  rows.filter(row => row.category != category)
}

// Add, remove or change any rows of a category in which only one seller has settled orders, and the
// same sellers are flagged.
pub proof fn lone_category_changes_no_flag(
  a: Ledger,
  b: Ledger,
  odds: Odds,
  margin: Margin,
  period: Period,
  lone: Text,
  owner: Text,
) {
  require a.window == b.window
  require is_permutation(rows_outside(a.rows, lone), rows_outside(b.rows, lone))
  require has_one_seller(a.rows, a.window.span(period), lone, owner),
    has_one_seller(b.rows, b.window.span(period), lone, owner)
  require compare(a, odds, margin) returns _, compare(b, odds, margin) returns _

  claim every x in compare(a, odds, margin).sellers {
    every y in compare(b, odds, margin).sellers {
      if x.id == y.id {
        (x.standing_in(period).verdict == :flagged) == (y.standing_in(period).verdict == :flagged)
      }
    }
  } by {
    spec span = a.window.span(period)
    spec first = x.standing_in(period)
    spec second = y.standing_in(period)
    same_totals_elsewhere(a.rows, b.rows, span, lone, x.id)
    only_seller_is_lone(first.tallies, x.id, a.rows, span, lone, owner)
    only_seller_is_lone(second.tallies, y.id, b.rows, span, lone, owner)
    same_shared_tallies(first.tallies, a.rows, second.tallies, b.rows, x.id, span, lone)
    same_flag(first, second, odds, margin)
  }
}

proof fn same_flag(x: Standing, y: Standing, odds: Odds, margin: Margin) {
  require x.tallies.all(tally => tally.own.orders > 0), y.tallies.all(tally => tally.own.orders > 0)
  require x.is_judged_on(shared_tallies(x.tallies), odds, margin),
    y.is_judged_on(shared_tallies(y.tallies), odds, margin)
  require identical(shared_tallies(x.tallies), shared_tallies(y.tallies))
  claim (x.verdict == :flagged) == (y.verdict == :flagged)
}

// A seller isn't compared exactly when they have settled orders, and nobody else has any in those
// categories.
pub proof fn only_lone_sellers_go_uncompared(
  ledger: Ledger,
  odds: Odds,
  margin: Margin,
  period: Period,
) {
  require compare(ledger, odds, margin) returns _

  claim every seller in compare(ledger, odds, margin).sellers {
    (seller.standing_in(period).verdict == :not_compared)
      == (seller.standing_in(period).orders > 0
        and every tally in seller.standing_in(period).tallies {
          has_one_seller(ledger.rows, ledger.window.span(period), tally.category, seller.id)
        })
  } by {
    lone_tallies(
      seller.standing_in(period).tallies,
      seller.id,
      ledger.rows,
      ledger.window.span(period),
    )
  }
}

proof fn lone_tallies(tallies: [Tally], id: Text, rows: [Row], span: Span) {
  require are_tallies_of(tallies, id, rows, span)
  claim every tally in tallies {
    tally.is_lone() == has_one_seller(rows, span, tally.category, id)
  } by {
    lone_totals(rows, span, tally.category, id)
  }
}

proof fn lone_totals(rows: [Row], span: Span, category: Text, id: Text) {
  claim own_total(rows, span, id, category).orders <= market_total(rows, span, category).orders
  claim has_one_seller(rows, span, category, id)
    == (own_total(rows, span, id, category) == market_total(rows, span, category))
}

spec fn agree_elsewhere(a: [Row], b: [Row], span: Span, lone: Text, id: Text) -> Bool {
  every category: Text {
    if category != lone {
      own_total(a, span, id, category) == own_total(b, span, id, category)
        and market_total(a, span, category) == market_total(b, span, category)
    }
  }
}

proof fn same_totals_elsewhere(a: [Row], b: [Row], span: Span, lone: Text, id: Text) {
  require is_permutation(rows_outside(a, lone), rows_outside(b, lone))
  claim agree_elsewhere(a, b, span, lone, id)

  prove agree_elsewhere(a, rows_outside(a, lone), span, lone, id)
  prove agree_elsewhere(b, rows_outside(b, lone), span, lone, id)
  prove agree_elsewhere(rows_outside(a, lone), rows_outside(b, lone), span, lone, id)
}

spec fn is_lone_in(tallies: [Tally], category: Text) -> Bool {
  every tally in tallies { tally.category != category or tally.is_lone() }
}

proof fn only_seller_is_lone(
  tallies: [Tally],
  id: Text,
  rows: [Row],
  span: Span,
  category: Text,
  owner: Text,
) {
  require are_tallies_of(tallies, id, rows, span), has_one_seller(rows, span, category, owner)
  claim is_lone_in(tallies, category)
}

proof fn same_shared_tallies(
  x: [Tally],
  a: [Row],
  y: [Tally],
  b: [Row],
  id: Text,
  span: Span,
  lone: Text,
) {
  require are_tallies_of(x, id, a, span), are_tallies_of(y, id, b, span)
  require agree_elsewhere(a, b, span, lone, id), is_lone_in(x, lone), is_lone_in(y, lone)
  claim identical(shared_tallies(x), shared_tallies(y))

  // Each list has the other's shared tallies, and both are sorted the same way.
  prove every tally in x { tally.is_lone() or y.has(tally) }
  prove every tally in y { tally.is_lone() or x.has(tally) }

  same_members_sorted(
    shared_tallies(x),
    shared_tallies(y),
    (first, second) => first.is_before(second),
  )
}
