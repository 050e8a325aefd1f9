import big { Nat }

fn batch(orders: Size, returns: Int, of: Int) -> Batch {
  Batch { orders, category: Counts { orders: of, returns } }
}

fn nat(n: Int) -> Nat { Nat.from_u64(u64(n)) }

// Counts the ways to get each number of returns, an order at a time, with no floats.
fn exact_limits(batches: [Batch], odds: Odds) -> Limits {
  var ways: List<Nat> = [nat(1)], all_ways = nat(1)
  for one in batches {
    (returned, kept) = (nat(one.category.returns), nat(one.category.orders - one.category.returns))
    for _ in 0..one.orders {
      var next = ways.map(way => way.mul(kept))
      next.push(nat(0))
      for count, way in ways { next[count + 1] = next[count + 1].add(way.mul(returned)) }
      ways = next
      all_ways = all_ways.mul(nat(one.category.orders))
    }
  }

  Limits {
    low: rare_counts(ways, all_ways, odds),
    high: ways.size - 1 - rare_counts(ways.reversed(), all_ways, odds),
  }
}

// How many counts at the start of the list are rare.
fn rare_counts(ways: [Nat], all_ways: Nat, odds: Odds) -> Int {
  var tail = nat(0)
  for count, way in ways {
    tail = tail.add(way)
    if tail.mul(nat(odds)).compare(all_ways) >= 0 { return count }
  }

  panic("the ways add up to all of them")
}

type FewOrders = Int where 0 <= it <= 60
type Percent = Int where 0 <= it <= 100
type Mix = List<(FewOrders, Percent)> where it.size <= 5

test "the limits are those of exact arithmetic" (mix: Mix, odds: Odds) {
  batches = mix.map(((orders, percent)) => batch(orders, percent, 100))
  for one_in in [odds, 40, 1000] {
    expect Luck(batches).limits(one_in) == exact_limits(batches, one_in)
  }
}

test "so are those of a shop that's large enough for terms and counts to be dropped" {
  batches = [batch(700, 1, 3), batch(300, 1, 25), batch(200, 4, 5)]
  expect Luck(batches).first > 0
  expect Luck(batches).limits(1000) == exact_limits(batches, 1000)
}

test "a chance of exactly 1 in 1,000 isn't rare" {
  expect Luck([batch(3, 1, 10)]).limits(1000).high == 3
  expect Luck([batch(3, 1, 10)]).limits(999).high == 2
  expect Luck([batch(3, 9, 10)]).limits(1000).low == 0
  expect Luck([batch(3, 9, 10)]).limits(999).low == 1
}

test "the same volume and expected returns have other limits with another mix" {
  expect Luck([batch(100, 50, 100)]).limits(1000) == Limits { low: 35, high: 65 }
  expect Luck([batch(50, 0, 100), batch(50, 100, 100)]).limits(1000) == Limits { low: 50, high: 50 }
}

test "a trillion orders" {
  // The bell curve is exact enough here: 3.090232306 deviations of 500,000, less half a return.
  // The allowance for rounding is most of a return at this size, so a limit may be one wider.
  limits = Luck([batch(1_000_000_000_000, 1, 2)]).limits(1000)
  expect 0 <= limits.high - 500_001_545_116 <= 1
  expect 0 <= 499_998_454_884 - limits.low <= 1

  // These are Poisson counts with a mean of 1, of which more than 5 has a chance of 0.0006.
  trillion = 1_000_000_000_000
  expect Luck([batch(trillion, 1, trillion)]).limits(1000) == Limits { low: 0, high: 5 }
  expect Luck([batch(trillion, trillion - 1, trillion)]).limits(1000)
    == Limits { low: trillion - 5, high: trillion }
}

test "the expected count is never rare, however it's rounded" (
  mix: List<(u32, Counts)>,
  odds: Odds,
) {
  batches = mix
    .filter(((_, category)) => category.orders > 0)
    .map(((orders, category)) => Batch { orders, category })
  expected = batches.sum(one => one.expected())
  limits = Luck(batches).limits(odds)
  expect F64(limits.low) <= expected.ceil() and expected.floor() <= F64(limits.high)
  expect 0 <= limits.low <= limits.high <= batches.sum(one => one.orders)
}

test "the same counts pass the drawn edges as pass the limits" (mix: Mix, odds: Odds) {
  luck = Luck(mix.map(((orders, percent)) => batch(orders, percent, 100)))
  (low, high) = luck.edges(odds)
  expect low.ceil() == F64(luck.limits(odds).low) and high.floor() == F64(luck.limits(odds).high)
}
