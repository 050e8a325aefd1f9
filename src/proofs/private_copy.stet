// A private copy doesn't depend on what the other sellers are called in the rows that it's made
// from.
part of private_copy

// Give the other sellers any names and identifiers, and a seller's copy is the same to the byte,
// even if that puts the report in another order.
pub proof fn others_are_nameless(a: Ledger, b: Ledger, odds: Odds, margin: Margin, own_id: Text) {
  spec first = compare(a, odds, margin)
  spec second = compare(b, odds, margin)

  require a.window == b.window, is_renaming(a.rows, b.rows)
  require every i in 0..a.rows.size {
    if a.rows[i].seller_id == own_id { identical(a.rows[i], b.rows[i]) }
  }

  require compare(a, odds, margin) returns _, compare(b, odds, margin) returns _
  require Crowd.of(first) returns _, Crowd.of(second) returns _

  claim every x in first.sellers {
    every y in second.sellers {
      if x.id == own_id and y.id == own_id {
        draw(x, first.terms, Crowd.of(first)) == draw(y, second.terms, Crowd.of(second))
      }
    }
  }

  standings.renaming_keeps_points(a, b, odds, margin, :recent)
  standings.renaming_keeps_points(b, a, odds, margin, :recent)
  standings.renaming_keeps_points(a, b, odds, margin, :earlier)
  standings.renaming_keeps_points(b, a, odds, margin, :earlier)
  same_crowd(first, second)
  standings.renaming_keeps_seller(a, b, odds, margin, own_id)
}

spec fn have_same_points(a: Report, b: Report, period: Period) -> Bool {
  plot.are_among(a.points(period), b.points(period))
    and plot.are_among(b.points(period), a.points(period))
}

proof fn same_crowd(a: Report, b: Report) {
  require have_same_points(a, b, :recent), have_same_points(a, b, :earlier)
  require Crowd.of(a) returns _, Crowd.of(b) returns _
  claim identical(Crowd.of(a), Crowd.of(b))

  plot.same_axes(a.points(:recent), b.points(:recent))
  plot.same_axes(a.points(:earlier), b.points(:earlier))  // So they round to the same ends.
  plot.same_dots(Crowd.of(a).axes, a.points(:recent), b.points(:recent), crowd_grid, "crowd")
}
