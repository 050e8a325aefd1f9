// Orders in a category that nobody else sells never change who is flagged.
part of standings

spec fn has_one_seller(rows: [Row], window: Window, category: Text, id: Text) -> Bool {
  every row in rows {
    if row.category == category and row.is_settled(window) and row.counts.orders > 0 {
      row.seller_id == id
    }
  }
}

spec fn rows_outside(rows: [Row], category: Text) -> [Row] {
  rows.filter(row => row.category != category)
}

// Add, remove or change any rows of a category in which only one seller has settled orders, and the
// same sellers are flagged.
pub proof fn lone_category_changes_no_flag(
  a: Ledger,
  b: Ledger,
  odds: Odds,
  lone: Text,
  owner: Text,
) {
  require a.window == b.window
  require is_permutation(rows_outside(a.rows, lone), rows_outside(b.rows, lone))
  require has_one_seller(a.rows, a.window, lone, owner),
    has_one_seller(b.rows, b.window, lone, owner)
  require compare(a, odds) returns _, compare(b, odds) returns _

  claim every x in compare(a, odds).sellers {
    every y in compare(b, odds).sellers {
      if x.id == y.id {
        (x.standing.verdict == :flagged) == (y.standing.verdict == :flagged)
      }
    }
  }
}
