// Compares the reports on one ledger with two margins.
part of standings

// Whoever is flagged with one margin, in either period, is flagged with any smaller one, or none.
pub proof fn margin_flags_nobody(
  ledger: Ledger,
  odds: Odds,
  smaller: Margin,
  larger: Margin,
  period: Period,
) {
  require smaller <= larger
  require compare(ledger, odds, smaller) returns _, compare(ledger, odds, larger) returns _

  claim every x in compare(ledger, odds, smaller).sellers {
    every y in compare(ledger, odds, larger).sellers {
      if x.id == y.id and y.standing_in(period).verdict == :flagged {
        x.standing_in(period).verdict == :flagged
      }
    }
  } by {
    spec first = x.standing_in(period)
    spec second = y.standing_in(period)
    same_tallies(
      first.tallies,
      ledger.rows,
      x.id,
      second.tallies,
      ledger.rows,
      y.id,
      ledger.window.span(period),
    )
    flag_stays(first, second, odds, smaller, larger)
  }
}

proof fn flag_stays(x: Standing, y: Standing, odds: Odds, smaller: Margin, larger: Margin) {
  require smaller <= larger, identical(x.tallies, y.tallies), y.verdict == :flagged
  require x.is_judged_on(shared_tallies(x.tallies), odds, smaller),
    y.is_judged_on(shared_tallies(y.tallies), odds, larger)
  claim x.verdict == :flagged

  if smaller > 0 {
    margins.larger_allows_more(shared_tallies(x.tallies), smaller, larger)
  }
}

// A margin clears a flagged seller of one category exactly when their rate is that near their
// rivals', in either period.
pub proof fn margin_is_against_rivals(ledger: Ledger, odds: Odds, margin: Margin, period: Period) {
  require margin > 0
  require compare(ledger, odds, 0) returns _, compare(ledger, odds, margin) returns _

  claim every x in compare(ledger, odds, 0).sellers {
    every y in compare(ledger, odds, margin).sellers {
      plain = x.standing_in(period)
      if x.id == y.id and plain.verdict == :flagged and plain.tallies.size == 1 {
        (y.standing_in(period).verdict != :flagged) == plain.tallies[0].is_near_rivals(margin)
      }
    }
  } by {
    spec first = x.standing_in(period)
    spec second = y.standing_in(period)
    spec span = ledger.window.span(period)
    same_tallies(first.tallies, ledger.rows, x.id, second.tallies, ledger.rows, y.id, span)
    cleared_if_near(first, second, odds, margin)
  }
}

proof fn cleared_if_near(x: Standing, y: Standing, odds: Odds, margin: Margin) {
  require margin > 0, identical(x.tallies, y.tallies), x.tallies.size == 1, x.verdict == :flagged
  require x.is_judged_on(shared_tallies(x.tallies), odds, 0),
    y.is_judged_on(shared_tallies(y.tallies), odds, margin)
  claim (y.verdict != :flagged) == x.tallies[0].is_near_rivals(margin)

  prove identical(shared_tallies(x.tallies), x.tallies)

  margins.one_category_allows(shared_tallies(x.tallies), margin)
}

// With any two margins, a seller has the same trend and the same steady range.
pub proof fn margin_changes_no_trend(ledger: Ledger, odds: Odds, one: Margin, other: Margin) {
  require compare(ledger, odds, one) returns _, compare(ledger, odds, other) returns _

  claim every x in compare(ledger, odds, one).sellers {
    every y in compare(ledger, odds, other).sellers {
      if x.id == y.id { x.trend == y.trend }
    }
  } by {
    spec rows = ledger.rows
    same_tallies(
      x.recent.tallies,
      rows,
      x.id,
      y.recent.tallies,
      rows,
      y.id,
      ledger.window.span(:recent),
    )
    same_tallies(
      x.earlier.tallies,
      rows,
      x.id,
      y.earlier.tallies,
      rows,
      y.id,
      ledger.window.span(:earlier),
    )
  }
}
