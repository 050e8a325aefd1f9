// Compares each seller's returns with what their own orders would give at the marketplace's rates.
part proofs/lone_category, proofs/margin, proofs/renaming, proofs/standings

import ./expected_returns
import ./ledger {
  Account, Count, Counts, Ledger, Period, Row, Span, Window, accounts_total, counts_in, is_name_of,
  market_total, open_total, own_total,
}
import ./luck { Batch, Limits, Luck, Odds }
import ./margins { Margin }
import ./plot { Point }
import ./tallies { Tally }
import ./trends { Trend }

pub table Verdict   | words: Str {
  flagged           | "flagged"
  within_limits     | "within limits"
  below_limits      | "below limits"
  not_compared      | "not compared"
  no_settled_orders | "no settled orders"
}

// How a seller did in one period.
pub type Standing {
  pub readonly tallies: List<Tally>,
  pub readonly orders: Int,
  pub readonly returns: Int,
  pub readonly expected: F64,
  pub readonly limits: Limits,
  pub readonly verdict: Verdict,
}
  claim @orders == @tallies.sum(tally => tally.own.orders)
  claim @returns == @tallies.sum(tally => tally.own.returns)
  claim (@verdict == :flagged) == (@orders > 0 and @returns > @limits.high)
  claim (@verdict == :no_settled_orders) == (@orders == 0)
  claim (@verdict == :not_compared) == (@orders > 0 and @tallies.all(tally => tally.is_lone()))

pub data Seller {
  id: Text,
  name: Text,
  open_orders: Count,
  recent: Standing,
  earlier: Standing,
  trend: Trend,
}

// How the sellers were judged. This is the same for all of them.
pub data Terms { window: Window, odds: Odds, margin: Margin }

// Among the flagged sellers, and among the rest, the most returns beyond expected come first.
pub type Report { pub readonly terms: Terms, pub readonly sellers: List<Seller> }
  // The flagged sellers come before all the others.
  claim every j in 0..@sellers.size {
    every i in 0..j { @sellers[i].is_flagged() or not @sellers[j].is_flagged() }
  }

pub fn Terms.has_periods(self) -> Bool { @window.since is not none }

fn dealt_limits(tallies: [Tally], odds: Odds) -> Limits {
  if tallies.is_empty() { return Limits { low: 0, high: 0 } }
  Luck(tallies.map(tally => tally.batch())).limits(odds)
}

// An upper limit for these tallies, or their expected returns plus the margin if that's more.
fn raised(limit: Int, tallies: [Tally], margin: Margin) -> Int {
  if margin == 0 { return limit }
  max(limit, margins.allowance(tallies, margin))
}

spec fn shared_tallies(tallies: [Tally]) -> [Tally] { tallies.filter(tally => not tally.is_lone()) }

// The seller is as far from each limit as they'd be with these tallies alone. If there are none,
// they're on both limits.
spec fn Standing.is_judged_on(self, tallies: [Tally], odds: Odds, margin: Margin) -> Bool {
  total = tallies.sum(tally => tally.own.returns)
  dealt_limits(tallies, odds) returns _
    and @limits.low - @returns == dealt_limits(tallies, odds).low - total
    and raised(dealt_limits(tallies, odds).high, tallies, margin) returns _
    and @limits.high - @returns == raised(dealt_limits(tallies, odds).high, tallies, margin) - total
}

pub fn Standing.new(take tallies: List<Tally>, odds: Odds, margin: Margin) -> Standing {
  claim result.tallies == old tallies
  claim result.is_judged_on(shared_tallies(old tallies), odds, margin)

  orders = tallies.sum(tally => tally.own.orders)
  returns = tallies.sum(tally => tally.own.returns)
  expected = expected_returns.approximate(tallies)

  // All of a lone category's returns are dealt to its seller. They're added as a whole number, so
  // that not even rounding lets them sway a verdict.
  with_rivals = tallies.filter(tally => not tally.is_lone())
  certain = returns - with_rivals.sum(tally => tally.own.returns)
  dealt = dealt_limits(with_rivals, odds)
  high = certain + raised(dealt.high, with_rivals, margin)
  limits = Limits { low: certain + dealt.low, high }
  Standing {
    tallies,
    orders,
    returns,
    expected,
    limits,
    verdict: verdict(orders, returns, limits, has_rivals: not with_rivals.is_empty()),
  }
}

fn verdict(orders: Int, returns: Int, limits: Limits, has_rivals: Bool) -> Verdict {
  if orders == 0 { return :no_settled_orders }
  if not has_rivals { return :not_compared }
  if returns > limits.high { return :flagged }
  if returns < limits.low { :below_limits } else { :within_limits }
}

// Actual over expected. There's none for a seller who is expected to have no returns at all.
pub fn Standing.ratio(self) -> F64? {
  if @expected > 0.0 { F64(@returns) / @expected } else { none }
}

// The one return rate that would give the same spread as this mix, for as many expected returns.
// There's none for a seller who has no dot.
pub fn Standing.mix_rate(self) -> F64? {
  if @point() is none { return none }
  @tallies.sum(tally => tally.batch().expected() * tally.batch().rate()) / @expected
}

pub fn Standing.point(self) -> Point? {
  if @verdict == :not_compared { return none }
  Point { expected: @expected, ratio: try @ratio() }
}

fn Seller.is_flagged(self) -> Bool { @recent.verdict == :flagged }

pub fn Seller.label(self) -> Text {
  if @name == "" { @id } else { "{@id} {@name}" }
}

fn Report.new(terms: Terms, take sellers: List<Seller>) -> Report {
  claim result.terms == terms and is_permutation(result.sellers, old sellers)

  sellers.sort_by(seller => (seller.recent.expected - F64(seller.recent.returns), seller.id[..]))

  // This is a sort of its own, so that no float has a say in who comes first.
  sellers.sort_by(seller => not seller.is_flagged())
  Report { terms, sellers }
}

pub fn Report.points(self, period: Period) -> List<Point> {
  @sellers.filter_map(seller => seller.standing_in(period).point())
}

pub fn Report.count(self, wanted: Verdict) -> Int {
  @sellers.count(seller => seller.recent.verdict == wanted)
}

pub fn Report.flagged(self) -> [Seller] {
  claim identical(result, @sellers.filter(seller => seller.recent.verdict == :flagged))

  @sellers[..@count(:flagged)]
}

// There's one tally for each category that the seller has settled orders in, with the sum of their
// own settled rows and that of everyone's.
pub spec fn are_tallies_of(tallies: [Tally], id: Text, rows: [Row], span: Span) -> Bool {
  tallies.strictly_sorted((a, b) => a.is_before(b))
    and every tally in tallies {
      tally.own.orders > 0
        and tally.own.exact() == own_total(rows, span, id, tally.category)
        and tally.marketplace.exact() == market_total(rows, span, tally.category)
    }
    and every category: Text {
      own_total(rows, span, id, category).orders == 0
        or any tally in tallies { tally.category == category }
    }
}

pub spec fn Seller.is_from(self, rows: [Row], terms: Terms) -> Bool {
  (any row in rows { row.seller_id == @id })
    and is_name_of(@name, @id, rows)
    and @open_orders == open_total(rows, terms.window, @id)
    and every period: Period {
      are_tallies_of(@standing_in(period).tallies, @id, rows, terms.window.span(period))
    }
}

// The seller's standings come from their tallies alone, and their trend from those standings.
pub spec fn Seller.is_judged_by(self, odds: Odds, margin: Margin) -> Bool {
  Trend(@earlier, @recent, odds) returns _
    and identical(@trend, Trend(@earlier, @recent, odds))
    and every period: Period {
      standing = @standing_in(period)
      Standing(standing.tallies, odds, margin) returns _
        and identical(standing, Standing(standing.tallies, odds, margin))
    }
}

pub fn Seller.standing_in(self, period: Period) -> read Standing {
  match period {
    :earlier => @earlier
    :recent => @recent
  }
}

pub fn compare(ledger: Ledger, odds: Odds, margin: Margin) -> Report {
  claim result.terms == Terms { window: ledger.window, odds, margin }

  // Each seller who has a row is in the report once, and nobody else is.
  claim is_permutation(result.sellers.map(seller => seller.id), ledger.accounts.keys())
  claim every row in ledger.rows {
    any seller in result.sellers { seller.id == row.seller_id }
  }

  // They have their own name and counts, and are judged on those counts at everyone's rates.
  claim every seller in result.sellers { seller.is_from(ledger.rows, result.terms) }
  claim every seller in result.sellers { seller.is_judged_by(odds, margin) }

  terms = Terms { window: ledger.window, odds, margin }
  recent_totals = category_totals(ledger, :recent)
  earlier_totals = category_totals(ledger, :earlier)
  var sellers = List<Seller>()
  for id, account in ledger.accounts {
    // These repeat three of the claims, for the sellers so far. The prover doesn't find them
    // itself.
    invariant every row in ledger.rows {
      _rest.has(row.seller_id) or any seller in sellers { seller.id == row.seller_id }
    }

    invariant every seller in sellers { seller.is_from(ledger.rows, terms) }
    invariant every seller in sellers { seller.is_judged_by(odds, margin) }

    recent = standing_of(id, ledger, :recent, recent_totals, terms)
    earlier = standing_of(id, ledger, :earlier, earlier_totals, terms)
    trend = Trend(earlier, recent, odds)
    sellers.push(Seller {
      id,
      name: account.name,
      open_orders: account.open_orders,
      recent,
      earlier,
      trend,
    })
  }

  // Without this, the search for why sorting loses nobody is a long one.
  prove sellers.map(seller => seller.id) == ledger.accounts.keys()

  Report(terms, sellers)
}

// The totals are passed in, since they're the same for every seller.
fn standing_of(
  id: Text,
  ledger: Ledger,
  period: Period,
  totals: Map<Text, Counts>,
  terms: Terms,
) -> Standing {
  proved require ledger.accounts.has(id), are_totals_of(totals, ledger, period)
  claim are_tallies_of(result.tallies, id, ledger.rows, ledger.window.span(period))

  Standing(tallies_of(ledger.accounts[id].settled(period), totals), terms.odds, terms.margin)
}

spec fn are_totals_of(totals: Map<Text, Counts>, ledger: Ledger, period: Period) -> Bool {
  every category: Text {
    counts_in(totals, category) == accounts_total(ledger.accounts, period, category)
  }
}

fn category_totals(ledger: Ledger, period: Period) -> Map<Text, Counts> {
  claim are_totals_of(result, ledger, period)

  var totals = Map<Text, Counts>()
  for _, account in ledger.accounts { add_all(edit totals, account.settled(period)) }
  totals
}

fn add_all(edit totals: Map<Text, Counts>, more: Map<Text, Counts>) {
  claim every category: Text {
    counts_in(totals, category) == counts_in(old totals, category).plus(counts_in(more, category))
  }

  for category, counts in more {
    invariant every other: Text {
      before = counts_in(old totals, other)
      counts_in(totals, other)
        == if _rest.has(other) { before } else { before.plus(counts_in(more, other)) }
    }

    edit total = totals.get_or_insert(category, Counts {})
    total = total.plus(counts)
  }
}

// These are sorted, largest first, so that the order of the file's rows changes nothing.
fn tallies_of(settled: Map<Text, Counts>, totals: Map<Text, Counts>) -> List<Tally> {
  claim every tally in result {
    settled.get(tally.category) == tally.own and totals.get(tally.category) == tally.marketplace
  }

  claim every category, _ in settled {
    any tally in result { tally.category == category }
  }

  claim result.strictly_sorted((a, b) => a.is_before(b))

  settled
    .map((category, own) => Tally { category, own, marketplace: totals[category] })
    .sorted_by(tally => (-tally.own.orders, tally.category[..]))
}
