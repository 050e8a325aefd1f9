import ./deal { Split }
import ./exact_luck

const trillion = 1_000_000_000_000

fn batch(orders: Size, returns: Int, of: Int) -> Batch {
  Batch { orders, category: Counts { orders: of, returns } }
}

type FewOrders = Int where 0 <= it <= 60
type Percent = Int where 0 <= it <= 100
type Mix = List<(FewOrders, Percent)> where it.size <= 5

test "the limits are those of exact arithmetic" (mix: Mix, odds: Odds) {
  batches = mix.map(((orders, percent)) => batch(orders, percent, 100))
  for one_in in [odds, 40, 1000] {
    expect Luck(batches).limits(one_in) == exact_luck.limits(batches, one_in)
  }
}

// Takes as many of each category's orders as are wanted, or else all of them.
fn batches_of(mix: [(Int, Counts)]) -> List<Batch> {
  mix
    .filter(((_, category)) => category.orders > 0)
    .map(((wanted, category)) => Batch { orders: min(wanted, category.orders), category })
}

test "a small shop's limits are exact, in categories of any size" (
  first: (FewOrders, Counts),
  second: (FewOrders, Counts),
  odds: Odds,
) {
  batches = batches_of([(first.0, first.1), (second.0, second.1)])
  expect Luck(batches).limits(odds) == exact_luck.limits(batches, odds)
}

test "the limits are exact for a shop that's large enough for terms and counts to be dropped" {
  batches = [batch(700, 1000, 3000), batch(300, 100, 2500), batch(200, 400, 500)]
  expect Luck(batches).first > 0
  expect Luck(batches).limits(1000) == exact_luck.limits(batches, 1000)
}

test "a funnel's limits are exact" (orders: FewOrders, percent: Percent, odds: Odds) {
  one = batch(orders, percent, 100)
  for one_in in [odds, 40, 1000] {
    expect Luck.at_rate(one).limits(one_in) == exact_luck.limits_at_rate(one, one_in)
  }
}

test "a seller with nearly all of a category gets the returns that their small rival doesn't" (
  rival: FewOrders,
  category: Counts,
  odds: Odds,
) {
  for small in batches_of([(rival, category)]) {
    Limits { low, high } = exact_luck.limits([small], odds)
    expect Luck([Batch { orders: category.orders - small.orders, category }]).limits(odds)
      == Limits { low: category.returns - high, high: category.returns - low }
  }
}

test "a chance of exactly 1 in 1,000 isn't rare" {
  all = each(1000, trillion)
  expect Luck([batch(1, all / 1000, all)]).limits(1000).high == 1
  expect Luck([batch(all / 1000, 1, all)]).limits(1000).high == 1
  expect Luck([batch(all / 1000, 1, all)]).limits(999).high == 0
  expect Luck([batch(1, all / 10, all); 3]).limits(1000).high == 3
  expect Luck([batch(1, all / 10, all); 3]).limits(999).high == 2
  expect Luck([batch(1, all / 10 * 9, all); 3]).limits(1000).low == 0
  expect Luck([batch(1, all / 10 * 9, all); 3]).limits(999).low == 1
}

test "the same volume and expected returns have other limits with another mix" {
  expect Luck([batch(100, 5000, 10_000)]).limits(1000) == Limits { low: 35, high: 65 }
  expect Luck([batch(50, 0, 100), batch(50, 100, 100)]).limits(1000) == Limits { low: 50, high: 50 }
}

test "the limits are right among a trillion orders" {
  // The bell curve is exact enough here: 3.090232306 deviations of 250,000, less half a return.
  expect Luck([batch(trillion / 2, trillion / 2, trillion)]).limits(1000)
    == Limits { low: 249_999_227_442, high: 250_000_772_558 }

  // These are Poisson counts with a mean of 1, of which more than 5 has a chance of 0.0006.
  expect Luck([batch(1_000_000, 1_000_000, trillion)]).limits(1000) == Limits { low: 0, high: 5 }
  expect Luck([batch(1_000_000, trillion - 1_000_000, trillion)]).limits(1000)
    == Limits { low: 999_995, high: 1_000_000 }
}

test "a wide distribution's chances are well within the allowance for rounding" {
  // These were worked out a count at a time, to 40 digits. The first two are on either side of the
  // size at which counts begin to be skipped.
  cases = [
    (batch(2040, 2040, 4080), 1069, 9.66441989488729e-4),
    (batch(2050, 2050, 4100), 1074, 9.91458841722817e-4),
    (batch(2_570_000, 100_000_000, trillion), 308, 8.93520708629143e-4),
    (batch(9000, 3000, 10_500), 2621, 9.03740561271776e-4),
    (batch(trillion - 5000, 300_000_000_000, trillion), 299_999_998_600, 9.04240997718825e-4),
    (batch(3_000_000, 1_000_000, 10_000_000), 301_344, 9.95417441637237e-4),
    (batch(1_000_000_000, 900_000_000_000, trillion), 900_029_301, 9.99722366291774e-4),
    (batch(400_000_000_000, 300_000_000_007, trillion), 120_000_693_758, 9.99997691938810e-4),
  ]
  for (one, limit, chance) in cases {
    luck = Luck([one])
    expect luck.limits(1000).high == limit
    expect (luck.chance_above(limit) - chance).abs() < luck.rounding / 100.0
  }
}

test "a funnel's limits are right to within one return at a trillion orders" {
  // The deviation is now 500,000. The allowance for rounding is most of a return at this size, so a
  // limit may be one wider.
  limits = Luck.at_rate(batch(trillion, 1, 2)).limits(1000)
  expect 0 <= limits.high - 500_001_545_116 <= 1
  expect 0 <= 499_998_454_884 - limits.low <= 1

  expect Luck.at_rate(batch(trillion, 1, trillion)).limits(1000) == Limits { low: 0, high: 5 }
  expect Luck.at_rate(batch(trillion, trillion - 1, trillion)).limits(1000)
    == Limits { low: trillion - 5, high: trillion }
}

test "the expected count is never rare, however it's rounded" (
  mix: List<(u32, Counts)>,
  odds: Odds,
) {
  batches = batches_of(mix.map(((orders, category)) => (Int(orders), category)))
  expected = batches.sum(one => one.expected())
  limits = Luck(batches).limits(odds)
  expect F64(limits.low) <= expected.ceil() and expected.floor() <= F64(limits.high)
  expect 0 <= limits.low <= limits.high <= batches.sum(one => one.orders)
}

test "the same counts pass the drawn edges as pass the limits" (mix: Mix, odds: Odds) {
  batches = mix.map(((orders, percent)) => batch(orders, percent, 100))
  for luck in batches.map(one => Luck.at_rate(one)) + [Luck(batches)] {
    (low, high) = luck.edges(odds)
    expect low.ceil() == F64(luck.limits(odds).low) and high.floor() == F64(luck.limits(odds).high)
  }
}

fn split(orders: Int, returns: Int, rival_orders: Int, rival_returns: Int) -> Split {
  Split {
    own: Counts { orders, returns },
    rivals: Counts { orders: rival_orders, returns: rival_returns },
  }
}

type Handful = Int where 0 <= it <= 25
data SmallCounts { kept: Handful, returned: Handful }

fn SmallCounts.counts(self) -> Counts { Counts { orders: @kept + @returned, returns: @returned } }

type SmallCategories = List<[SmallCounts; 4]> where it.size <= 4

test "given a seller's totals, the limits are those of exact arithmetic" (
  mix: SmallCategories,
  odds: Odds,
) {
  categories = mix.map(four => TwoPeriods {
    earlier: Split { own: four[0].counts(), rivals: four[1].counts() },
    recent: Split { own: four[2].counts(), rivals: four[3].counts() },
  })

  for one_in in [odds, 10, 1000] {
    expect Luck.given_totals(categories).limits(one_in)
      == exact_luck.limits_given_totals(categories, one_in)
  }
}

test "given their totals, the limits are exact for a small shop and for rivals of any size" (
  own: (SmallCounts, SmallCounts),
  rivals: (Counts, Counts),
  odds: Odds,
) {
  // Halving the rivals leaves room for the shop, within the most orders that a file may have.
  earlier = Split { own: own.0.counts(), rivals: halved(rivals.0) }
  recent = Split { own: own.1.counts(), rivals: halved(rivals.1) }
  exact = exact_luck.limits_given_totals([TwoPeriods { earlier, recent }], odds)
  expect Luck.given_totals([TwoPeriods { earlier, recent }]).limits(odds) == exact

  all = recent.own.returns + recent.rivals.returns
  expect Luck.given_totals([TwoPeriods { earlier: swapped(earlier), recent: swapped(recent) }])
      .limits(odds)
    == Limits { low: all - exact.high, high: all - exact.low }
}

fn halved(counts: Counts) -> Counts {
  Counts { orders: counts.orders / 2, returns: counts.returns / 2 }
}

fn swapped(sides: Split) -> Split { Split { own: sides.rivals, rivals: sides.own } }

test "given a seller's total, a chance of exactly 1 in 1,000 isn't rare" {
  // Their one return is 999 times as likely to fall in the usual period as in the quiet one.
  all = each(1000, trillion / 2)
  (usual, quiet) = (split(1, 1, all - 1, all / 2 - 1), split(1, 0, all - 1, all / 1000))
  fell = Luck.given_totals([TwoPeriods { earlier: usual, recent: quiet }])
  expect fell.limits(1000).high == 1 and fell.limits(999).high == 0
  rose = Luck.given_totals([TwoPeriods { earlier: quiet, recent: usual }])
  expect rose.limits(1000).low == 0 and rose.limits(999).low == 1
}

test "given a seller's total, wide chances are well within the allowance for rounding too" {
  // These were also worked out a count at a time, and counts are skipped in all but the first.
  cases = [
    (split(4080, 2040, 4080, 2040), split(4080, 2040, 4080, 2040), 2089, 9.67157626089813e-4),
    (split(4100, 2050, 4100, 2050), split(4100, 2050, 4100, 2050), 2099, 9.92178702154961e-4),
    (
      split(9000, 600, 500_000_000_000, 150_000_000_000),
      split(20_000, 700, 400_000_000_000, 40_000_000_000),
      549,
      9.10961543360913e-4,
    ),
    (
      split(400_000_000_000, 100_000_000_000, 5000, 900),
      split(500_000_000_000, 100_000_000_000, 7000, 3000),
      100_000_000_989,
      9.02877893885285e-4,
    ),
    (
      split(3_000_000, 1_000_000, 10_000_000, 2_000_000),
      split(1_000_000, 900_000, 100_000_000, 80_000_000),
      891_723,
      9.95680619108087e-4,
    ),
    (
      split(200_000_000_000, 90_000_000_007, 300_000_000_000, 140_000_000_000),
      split(249_999_999_999, 130_000_000_000, 250_000_000_000, 120_000_000_003),
      126_535_517_609,
      9.99979403878613e-4,
    ),
  ]
  for (earlier, recent, limit, chance) in cases {
    luck = Luck.given_totals([TwoPeriods { earlier, recent }])
    expect luck.limits(1000).high == limit
    expect (luck.chance_above(limit) - chance).abs() < luck.rounding / 100.0
  }
}
