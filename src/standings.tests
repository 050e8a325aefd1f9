import random
import ./exact_luck
import ./helpers { Aisle, Sale, Shop, find, report_across, report_on, row, rows_of }

test "the same return rate is fine for clothing, and flagged for books" {
  report = report_on([
    row("boutique", "clothing", 200, 60),
    row("bookshop", "books", 200, 60),
    row("giant", "clothing", 9800, 2940),
    row("giant", "books", 9800, 340),
  ])

  expect find(report, "boutique").recent.verdict == :within_limits
  expect find(report, "boutique").recent.expected == 60.0
  expect find(report, "bookshop").recent.ratio() == 7.5
  expect report.sellers[0].id == "bookshop" and report.count(:flagged) == 1
}

test "three times the expected returns is fine for a small shop, and flagged for a larger one" {
  report = report_on([
    row("small", "toys", 10, 3),
    row("large", "toys", 100, 30),
    row("rest", "toys", 9890, 967),
  ])
  expect find(report, "small").recent.verdict == :within_limits
  expect find(report, "large").recent.verdict == :flagged
}

// At a rate of 10%, more than 20 of 100 has a chance of 0.0008, and fewer than 2 has one of 0.0003.
test "being on a limit isn't passing it" {
  cases: List<(Int, Verdict)> = [
    (1, :below_limits),
    (2, :within_limits),
    (20, :within_limits),
    (21, :flagged),
  ]
  for (returns, wanted) in cases {
    report = report_on([row("a", "toys", 100, returns), row("b", "toys", 9900, 1000 - returns)])
    expect find(report, "a").recent.limits == Limits { low: 2, high: 20 }
    expect find(report, "a").recent.verdict == wanted
  }
}

test "sellers with nothing to be compared with aren't flagged" {
  report = report_on([
    row("new", "toys", 50, 50, date: "2026-12-20"),
    row("alone", "pianos", 50, 49),
    row("spotless", "bread", 50, 0),
    row("baker", "bread", 5, 0),
    row("alone and spotless", "stamps", 1, 0),
  ])

  expect find(report, "new").recent.verdict == :no_settled_orders
  expect find(report, "alone").recent.verdict == :not_compared
  expect find(report, "alone and spotless").recent.verdict == :not_compared
  expect find(report, "spotless").recent.verdict == :within_limits
  expect find(report, "spotless").recent.ratio() is none
}

test "expected returns match a plain model, and a flagged seller has more" (sales: List<Sale>) {
  for seller in report_on(rows_of(sales)).sellers {
    var expected = 0.0, returns = 0
    for aisle in Aisle.all {
      settled = sales.filter(sale => sale.category == aisle and not sale.is_open)
      all_returns = settled.sum(sale => Int(sale.returned))
      all_orders = all_returns + settled.sum(sale => Int(sale.kept))
      for sale in settled {
        if sale.seller.name != seller.id or all_orders == 0 { continue }
        expected += F64((Int(sale.kept) + sale.returned) * all_returns) / F64(all_orders)
        returns += sale.returned
      }
    }

    expect seller.recent.returns == returns
    expect seller.recent.expected.is_near(expected, 1e-9)
    if seller.recent.verdict == :flagged { expect F64(returns) > expected }
  }
}

type Few = Int where 0 <= it <= 25
type SmallMarket = List<(Shop, Aisle, Few, Few)> where it.size <= 12

test "everyone's limits are those of dealing out each category's returns" (market: SmallMarket) {
  rows = market.map(
    ((shop, aisle, kept, returned)) => row(shop.name, aisle.name, kept + returned, returned)
  )
  for seller in report_on(rows).sellers {
    batches = seller.recent.tallies.map(tally => tally.batch())
    expect seller.recent.limits == exact_luck.limits(batches, 1000)
  }
}

test "neither open orders nor the order of the rows changes a standing" (sales: List<Sale>) {
  full = report_on(rows_of(sales))
  settled = sales.filter(sale => not sale.is_open).reversed()
  for seller in report_on(rows_of(settled)).sellers {
    expect seller.recent == find(full, seller.id).recent
  }
}

test "each period is judged as if the other's rows had been cut" (
  earlier: List<Sale>,
  recent: List<Sale>,
) {
  settled = rows_of(earlier.map(sale => Sale { ..sale, is_open: false }))
  both = report_across(settled, rows_of(recent))
  for seller in report_on(settled).sellers { expect find(both, seller.id).earlier == seller.recent }

  for seller in report_on(rows_of(recent)).sellers {
    expect find(both, seller.id).recent == seller.recent
  }
}

test "of 3,000 sellers who differ only by luck and mix, no more than 3 are flagged" {
  var rng = random.new(1), rows = List<ledger.Row>()
  for id in 0..3000 {
    for (category, rate) in [("books", 0.04), ("clothing", 0.3)] {
      orders = rng.below(1 << rng.below(8))
      var returns = 0
      for _ in 0..orders {
        if rng.float() < rate { returns += 1 }
      }

      rows.push(row("{id}", category, orders, returns))
    }
  }

  expect report_on(rows).count(:flagged) <= 3
}

test "a flagged shop comes before a giant that has more returns beyond expected" {
  report = report_on([
    row("giant", "clothing", 100_000, 30_100),
    row("rival", "clothing", 100_000, 29_900),
    row("twin b", "toys", 10, 8),
    row("twin a", "toys", 10, 8),
    row("worst", "toys", 10, 10),
    row("rest", "toys", 9970, 974),
  ])

  expect report.sellers.map(seller => seller.id)
    == ["worst", "twin a", "twin b", "giant", "rest", "rival"]
  expect report.flagged().map(seller => seller.id) == ["worst", "twin a", "twin b"]
}

test "a category that nobody else sells gets no margin, even if its seller isn't compared" {
  rows = [
    row("both", "books", 8000, 921),
    row("both", "gowns", 1000, 300),
    row("rival", "books", 16_000, 1479),
    row("alone", "pianos", 50, 49),
  ]

  report = report_on(rows, margin: 15)
  expect find(report, "both").recent.limits.high == 873 + 300
  expect find(report, "both").recent.verdict == :flagged
  expect find(report, "alone").recent.limits == Limits { low: 49, high: 49 }
  expect find(report, "alone").recent.verdict == :not_compared
}

// What a margin makes of a standing that had none, over a common denominator.
fn plain_with_margin(plain: Standing, margin: Margin) -> Standing {
  var expected: i128 = 0, from_others: i128 = 0, denominator: i128 = 1
  for tally in plain.tallies {
    (own, all) = (tally.own, tally.marketplace)
    expected = expected * all.orders + denominator * own.orders * all.returns
    from_others = from_others * all.orders + denominator * own.orders * (all.returns - own.returns)
    denominator *= all.orders
  }

  high = max(plain.limits.high, Int((100 * expected + margin * from_others) / (denominator * 100)))
  is_cleared = plain.verdict == :flagged and plain.returns <= high
  Standing {
    ..plain,
    limits: Limits { ..plain.limits, high },
    verdict: if is_cleared { :within_limits } else { plain.verdict },
  }
}

test "a margin raises both periods' upper limits as a plain model does, and changes nothing else" (
  earlier: List<Sale>,
  recent: List<Sale>,
  margin: Margin,
) {
  report = report_across(rows_of(earlier), rows_of(recent), margin: margin)
  for plain in report_across(rows_of(earlier), rows_of(recent)).sellers {
    expect find(report, plain.id) == Seller {
      ..plain,
      recent: plain_with_margin(plain.recent, margin),
      earlier: plain_with_margin(plain.earlier, margin),
    }
  }
}

test "a margin clears a flagged seller of one category just when they're that near their rivals" (
  orders: u16,
  rivals: List<(u16, u8)>,
  margin: Margin,
) {
  var rows: List<Row> = [row("steady", "toys", 1000, 100)]
  for index, (kept, returned) in rivals {
    rows.push(row("{index}", "toys", Int(kept) + 20 * Int(returned), 20 * Int(returned)))
  }

  rival_orders = rows.sum(one => one.counts.orders)
  rival_returns = rows.sum(one => one.counts.returns)
  allowed = Int(orders) * rival_returns * (100 + margin) / (rival_orders * 100)
  for returns in [allowed, allowed + 1, Int(orders)].filter(count => count <= orders) {
    market = rows + [row("own", "toys", orders, returns)]
    if find(report_on(market), "own").is_flagged() {
      own = find(report_across(market, market, margin: margin), "own")
      expect own.is_flagged() == (returns > allowed) and own.earlier == own.recent
    }
  }
}
