import ./helpers { tally }
import ./ledger { Counts }

fn with_own_returns(one: Tally, returns: Int) -> Tally {
  Tally { ..one, own: Counts { ..one.own, returns } }
}

expect allowance([], 100) == 0
expect allowance([tally(8000, 2400, 24_000)], 15) == 920

test "a seller's own returns add nothing to their margin" {
  expect allowance([with_own_returns(tally(9000, 8200, 10_000), 8100)], 20) == 7380 + 18
  expect allowance([with_own_returns(tally(50, 49, 50), 49)], 100) == 49
}

test "an allowance is rounded down once, after the categories and the margin are added" {
  expect allowance([tally(1, 1, 3), tally(1, 2, 3)], 0) == 1
  expect allowance([tally(1, 1, 2), tally(1, 1, 3)], 19) == 0
  expect allowance([tally(1, 1, 2), tally(1, 1, 3)], 20) == 1
}

test "a sum that's short of a whole number by 1 in 10^24 is rounded down" {
  all = 500_000_000_000
  expect allowance([tally(1, all - 2, all - 1), tally(1, 1, all)], 100) == 1
  expect allowance([tally(1, all - 1, all), tally(1, 1, all - 1)], 100) == 2
}

test "an allowance may be more than the orders, even among a trillion" {
  all = 1_000_000_000_000
  expect allowance([with_own_returns(tally(all / 2, all, all), all / 2)], 100) == all / 4 * 3
}

type CategorySize = Int where 1 <= it <= 10

test "an allowance is what counting in 2,520ths gives, for categories of up to 10 orders" (
  categories: List<(u8, u8, u8, CategorySize)>,
  margin: Margin,
) {
  var tallies = List<Tally>(), expected = 0, from_rivals = 0
  for (sold, returned, rivals_returned, all) in categories {
    orders = Int(sold) % (all + 1)
    (own, rivals) = (Int(returned) % (orders + 1), Int(rivals_returned) % (all - orders + 1))
    tallies.push(with_own_returns(tally(orders, own + rivals, all), own))
    expected += orders * (own + rivals) * (2520 / all)
    from_rivals += orders * rivals * (2520 / all)
  }

  expect allowance(tallies, margin) == (100 * expected + margin * from_rivals) / 252_000
}
