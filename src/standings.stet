// Compares each seller's returns with what their own orders would give at the marketplace's rates.
part proofs/lone_category, proofs/margin, proofs/renaming, proofs/standings

import ./ledger {
  Account, Count, Counts, Ledger, Period, Row, Span, Window, accounts_total, counts_in, is_name_of,
  market_total, open_total, own_total,
}
import ./luck { Batch, Limits, Luck, Odds }
import ./margins { Margin }
import ./plot { Point }
import ./trends { Trend }

// A seller's settled orders in one category, beside everyone's, which include them.
pub data Line { category: Text, own: Counts, marketplace: Counts } where marketplace.orders > 0

pub table Verdict   | words: Str {
  flagged           | "flagged"
  within_limits     | "within limits"
  below_limits      | "below limits"
  not_compared      | "not compared"
  no_settled_orders | "no settled orders"
}

// How a seller did in one period.
pub type Standing {
  pub readonly lines: List<Line>,
  pub readonly orders: Int,
  pub readonly returns: Int,
  pub readonly expected: F64,
  pub readonly limits: Limits,
  pub readonly verdict: Verdict,
}
  claim @orders == @lines.sum(line => line.own.orders)
  claim @returns == @lines.sum(line => line.own.returns)
  claim (@verdict == :flagged) == (@orders > 0 and @returns > @limits.high)
  claim (@verdict == :no_settled_orders) == (@orders == 0)
  claim (@verdict == :not_compared) == (@orders > 0 and @lines.all(line => line.is_lone()))

pub data Seller {
  id: Text,
  name: Text,
  open_orders: Count,
  recent: Standing,
  earlier: Standing,
  trend: Trend,
}

// How the sellers were judged. This is the same for all of them.
pub data Terms { window: Window, odds: Odds, margin: Margin }

// Among the flagged sellers, and among the rest, the most returns beyond expected come first.
pub type Report { pub readonly terms: Terms, pub readonly sellers: List<Seller> }
  // The flagged sellers come before all the others.
  claim every j in 0..@sellers.size {
    every i in 0..j { @sellers[i].is_flagged() or not @sellers[j].is_flagged() }
  }

pub fn Terms.has_periods(self) -> Bool { @window.since is not none }

pub fn Line.batch(self) -> Batch {
  // Luck is worked out for the seller's own volume, among everyone's orders and returns.
  claim result.orders == @own.orders and result.category == @marketplace

  Batch { orders: @own.orders, category: @marketplace }
}

pub fn Line.rivals(self) -> Counts { @marketplace.minus(@own) }

// Nobody else has settled orders in this category.
pub fn Line.is_lone(self) -> Bool { @own == @marketplace }

fn dealt_limits(lines: [Line], odds: Odds) -> Limits {
  if lines.is_empty() { return Limits { low: 0, high: 0 } }
  Luck(lines.map(line => line.batch())).limits(odds)
}

// An upper limit for these lines, or their expected returns plus the margin if that's more.
fn raised(limit: Int, lines: [Line], margin: Margin) -> Int {
  if margin == 0 { return limit }
  max(limit, margins.allowance(lines, margin))
}

spec fn shared_lines(lines: [Line]) -> [Line] { lines.filter(line => not line.is_lone()) }

// The seller is as far from each limit as they'd be with these lines alone. If there are none,
// they're on both limits.
spec fn Standing.is_judged_on(self, lines: [Line], odds: Odds, margin: Margin) -> Bool {
  total = lines.sum(line => line.own.returns)
  dealt_limits(lines, odds) returns _
    and @limits.low - @returns == dealt_limits(lines, odds).low - total
    and raised(dealt_limits(lines, odds).high, lines, margin) returns _
    and @limits.high - @returns == raised(dealt_limits(lines, odds).high, lines, margin) - total
}

pub fn Standing.new(take lines: List<Line>, odds: Odds, margin: Margin) -> Standing {
  claim result.lines == old lines
  claim result.orders == (old lines).sum(line => line.own.orders)
  claim result.is_judged_on(shared_lines(old lines), odds, margin)

  orders = lines.sum(line => line.own.orders)
  returns = lines.sum(line => line.own.returns)
  expected = lines.sum(line => line.batch().expected())

  // All of a lone category's returns are dealt to its seller. They're added as a whole number, so
  // that not even rounding lets them sway a verdict.
  with_rivals = lines.filter(line => not line.is_lone())
  certain = returns - with_rivals.sum(line => line.own.returns)
  dealt = dealt_limits(with_rivals, odds)
  high = certain + raised(dealt.high, with_rivals, margin)
  limits = Limits { low: certain + dealt.low, high }
  Standing {
    lines,
    orders,
    returns,
    expected,
    limits,
    verdict: verdict(orders, returns, limits, has_rivals: not with_rivals.is_empty()),
  }
}

fn verdict(orders: Int, returns: Int, limits: Limits, has_rivals: Bool) -> Verdict {
  if orders == 0 { return :no_settled_orders }
  if not has_rivals { return :not_compared }
  if returns > limits.high { return :flagged }
  if returns < limits.low { :below_limits } else { :within_limits }
}

// Actual over expected. There's none for a seller who is expected to have no returns at all.
pub fn Standing.ratio(self) -> F64? {
  if @expected > 0.0 { F64(@returns) / @expected } else { none }
}

// The one return rate that would give the same spread as this mix, for as many expected returns.
// There's none for a seller who has no dot.
pub fn Standing.mix_rate(self) -> F64? {
  if @point() is none { return none }
  @lines.sum(line => line.batch().expected() * line.batch().rate()) / @expected
}

pub fn Standing.point(self) -> Point? {
  if @verdict == :not_compared { return none }
  Point { expected: @expected, ratio: try @ratio() }
}

fn Seller.is_flagged(self) -> Bool { @recent.verdict == :flagged }

pub fn Seller.label(self) -> Text {
  if @name == "" { @id } else { "{@id} {@name}" }
}

fn Report.new(terms: Terms, take sellers: List<Seller>) -> Report {
  claim result.terms == terms and is_permutation(result.sellers, old sellers)

  sellers.sort_by(seller => (seller.recent.expected - F64(seller.recent.returns), seller.id[..]))

  // This is a sort of its own, so that no float has a say in who comes first.
  sellers.sort_by(seller => not seller.is_flagged())
  Report { terms, sellers }
}

pub fn Report.points(self, period: Period) -> List<Point> {
  @sellers.filter_map(seller => seller.standing_in(period).point())
}

pub fn Report.count(self, wanted: Verdict) -> Int {
  @sellers.count(seller => seller.recent.verdict == wanted)
}

pub fn Report.flagged(self) -> [Seller] {
  claim identical(result, @sellers.filter(seller => seller.recent.verdict == :flagged))

  @sellers[..@count(:flagged)]
}

spec fn Line.is_before(self, other: Line) -> Bool {
  @own.orders > other.own.orders or (@own.orders == other.own.orders and @category < other.category)
}

// There's one line for each category that the seller has settled orders in, with the sum of their
// own settled rows and that of everyone's.
pub spec fn are_lines_of(lines: [Line], id: Text, rows: [Row], span: Span) -> Bool {
  lines.strictly_sorted((a, b) => a.is_before(b))
    and every line in lines {
      line.own.orders > 0
        and line.own.exact() == own_total(rows, span, id, line.category)
        and line.marketplace.exact() == market_total(rows, span, line.category)
    }
    and every category: Text {
      own_total(rows, span, id, category).orders == 0
        or any line in lines { line.category == category }
    }
}

pub spec fn Seller.is_from(self, rows: [Row], terms: Terms) -> Bool {
  (any row in rows { row.seller_id == @id })
    and is_name_of(@name, @id, rows)
    and @open_orders == open_total(rows, terms.window, @id)
    and are_lines_of(@recent.lines, @id, rows, terms.window.span(:recent))
    and are_lines_of(@earlier.lines, @id, rows, terms.window.span(:earlier))
}

pub fn Seller.standing_in(self, period: Period) -> read Standing {
  match period {
    :earlier => @earlier
    :recent => @recent
  }
}

pub fn compare(ledger: Ledger, odds: Odds, margin: Margin) -> Report {
  claim result.terms == Terms { window: ledger.window, odds, margin }

  // Each seller who has a row is in the report once, and nobody else is.
  claim is_permutation(result.sellers.map(seller => seller.id), ledger.accounts.keys())
  claim every row in ledger.rows {
    any seller in result.sellers { seller.id == row.seller_id }
  }

  // They have their own name and counts, and are judged on those counts at everyone's rates.
  claim every seller in result.sellers { seller.is_from(ledger.rows, result.terms) }
  claim every seller in result.sellers {
    identical(seller.recent, Standing(seller.recent.lines, odds, margin))
      and identical(seller.earlier, Standing(seller.earlier.lines, odds, margin))
  }

  claim every seller in result.sellers {
    seller.recent.is_judged_on(shared_lines(seller.recent.lines), odds, margin)
      and seller.earlier.is_judged_on(shared_lines(seller.earlier.lines), odds, margin)
  }

  // Their trend comes from those same counts.
  claim every seller in result.sellers {
    identical(seller.trend, Trend(seller.earlier, seller.recent, odds))
  }

  terms = Terms { window: ledger.window, odds, margin }
  recent_totals = category_totals(ledger, :recent)
  earlier_totals = category_totals(ledger, :earlier)
  var sellers = List<Seller>()
  for id, account in ledger.accounts {
    invariant every row in ledger.rows {
      _rest.has(row.seller_id) or any seller in sellers { seller.id == row.seller_id }
    }

    invariant every seller in sellers { seller.is_from(ledger.rows, terms) }
    invariant every seller in sellers {
      identical(seller.recent, Standing(seller.recent.lines, odds, margin))
        and identical(seller.earlier, Standing(seller.earlier.lines, odds, margin))
    }

    invariant every seller in sellers {
      seller.recent.is_judged_on(shared_lines(seller.recent.lines), odds, margin)
        and seller.earlier.is_judged_on(shared_lines(seller.earlier.lines), odds, margin)
    }

    invariant every seller in sellers {
      identical(seller.trend, Trend(seller.earlier, seller.recent, odds))
    }

    recent = Standing(lines_of(account.recent, recent_totals), odds, margin)
    earlier = Standing(lines_of(account.earlier, earlier_totals), odds, margin)

    // The proof is much quicker if it takes one period at a time.
    prove are_lines_of(recent.lines, id, ledger.rows, ledger.window.span(:recent))
    prove are_lines_of(earlier.lines, id, ledger.rows, ledger.window.span(:earlier))

    trend = Trend(earlier, recent, odds)
    sellers.push(Seller {
      id,
      name: account.name,
      open_orders: account.open_orders,
      recent,
      earlier,
      trend,
    })
  }

  // Without this, the search for why sorting loses nobody is a long one.
  prove sellers.map(seller => seller.id) == ledger.accounts.keys()

  Report(terms, sellers)
}

fn category_totals(ledger: Ledger, period: Period) -> Map<Text, Counts> {
  claim every category: Text {
    counts_in(result, category) == accounts_total(ledger.accounts, period, category)
  }

  var totals = Map<Text, Counts>()
  for _, account in ledger.accounts { add_all(edit totals, account.settled(period)) }
  totals
}

fn add_all(edit totals: Map<Text, Counts>, more: Map<Text, Counts>) {
  claim every category: Text {
    counts_in(totals, category) == counts_in(old totals, category).plus(counts_in(more, category))
  }

  for category, counts in more {
    invariant every other: Text {
      before = counts_in(old totals, other)
      counts_in(totals, other)
        == if _rest.has(other) { before } else { before.plus(counts_in(more, other)) }
    }

    edit total = totals.get_or_insert(category, Counts {})
    total = total.plus(counts)
  }
}

// These are sorted, largest first, so that the order of the file's rows changes nothing.
fn lines_of(settled: Map<Text, Counts>, totals: Map<Text, Counts>) -> List<Line> {
  claim every line in result {
    settled.get(line.category) == line.own and totals.get(line.category) == line.marketplace
  }

  claim every category, _ in settled {
    any line in result { line.category == category }
  }

  claim result.strictly_sorted((a, b) => a.is_before(b))

  settled
    .map((category, own) => Line { category, own, marketplace: totals[category] })
    .sorted_by(line => (-line.own.orders, line.category[..]))
}
