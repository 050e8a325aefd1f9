// Renaming sellers changes nobody's standing, and so no point of the plot.
part of standings

// The same orders in the same rows. Sellers may have any new names and identifiers, so long as none
// is split in two or merged with another.
pub spec fn is_renaming(a: [Row], b: [Row]) -> Bool {
  a.size == b.size
    and (every i in 0..a.size {
      a[i].category == b[i].category and a[i].date == b[i].date and a[i].counts == b[i].counts
    })
    and every i in 0..a.size {
      every j in 0..a.size {
        (a[i].seller_id == a[j].seller_id) == (b[i].seller_id == b[j].seller_id)
      }
    }
}

pub proof fn renaming_keeps_points(
  a: Ledger,
  b: Ledger,
  odds: Odds,
  margin: Margin,
  period: Period,
) {
  spec first = compare(a, odds, margin)
  spec second = compare(b, odds, margin)

  require a.window == b.window, is_renaming(a.rows, b.rows)
  require compare(a, odds, margin) returns _, compare(b, odds, margin) returns _

  claim plot.are_among(first.points(period), second.points(period))

  prove every x in first.sellers {
    any y in second.sellers { identical(x.standing_in(period), y.standing_in(period)) }
  } by {
    if a.rows.find_where(row => row.seller_id == x.id) is some(index) {
      renaming_keeps_standing(a, b, odds, margin, index, period)
    }
  }

  same_points(first, second, period)
}

proof fn same_points(a: Report, b: Report, period: Period) {
  require every x in a.sellers {
    any y in b.sellers { identical(x.standing_in(period), y.standing_in(period)) }
  }

  claim plot.are_among(a.points(period), b.points(period))
}

// A seller whose own rows aren't renamed is just as they were.
pub proof fn renaming_keeps_seller(a: Ledger, b: Ledger, odds: Odds, margin: Margin, id: Text) {
  require a.window == b.window, is_renaming(a.rows, b.rows)
  require every i in 0..a.rows.size {
    if a.rows[i].seller_id == id { identical(a.rows[i], b.rows[i]) }
  }

  require compare(a, odds, margin) returns _, compare(b, odds, margin) returns _
  claim every x in compare(a, odds, margin).sellers {
    every y in compare(b, odds, margin).sellers {
      if x.id == id and y.id == id { identical(x, y) }
    }
  } by {
    if a.rows.find_where(row => row.seller_id == id) is some(index) {
      renaming_keeps_standing(a, b, odds, margin, index, :recent)
      renaming_keeps_standing(a, b, odds, margin, index, :earlier)
      renaming_keeps_totals(a.rows, b.rows, a.window.span(:recent), index)
    }
  }
}

// This and the next are about the seller of the row at `index`.
proof fn renaming_keeps_standing(
  a: Ledger,
  b: Ledger,
  odds: Odds,
  margin: Margin,
  index: Int,
  period: Period,
) {
  require a.window == b.window, is_renaming(a.rows, b.rows), 0 <= index < a.rows.size
  require compare(a, odds, margin) returns _, compare(b, odds, margin) returns _
  claim have_same_standing(
    compare(a, odds, margin),
    a.rows[index].seller_id,
    compare(b, odds, margin),
    b.rows[index].seller_id,
    period,
  )

  renaming_keeps_totals(a.rows, b.rows, a.window.span(period), index)
  same_standing(a, a.rows[index].seller_id, b, b.rows[index].seller_id, odds, margin, period)
}

proof fn renaming_keeps_totals(a: [Row], b: [Row], span: Span, index: Int) {
  require is_renaming(a, b), 0 <= index < a.size
  claim have_same_totals(a, a[index].seller_id, b, b[index].seller_id, span)
  claim open_total(a, span.window, a[index].seller_id)
    == open_total(b, span.window, b[index].seller_id)
}
