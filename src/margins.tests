import ./ledger { Counts }

fn batch(orders: Int, returned: Int, all: Int) -> Batch {
  Batch { orders, category: Counts { orders: all, returns: returned } }
}

expect allowance([], 100) == 0
expect allowance([batch(8000, 2400, 24_000)], 15) == 920

test "it's rounded down once, after the categories and the margin are added" {
  expect allowance([batch(1, 1, 3), batch(1, 2, 3)], 0) == 1
  expect allowance([batch(1, 1, 2), batch(1, 1, 3)], 19) == 0
  expect allowance([batch(1, 1, 2), batch(1, 1, 3)], 20) == 1
}

test "a sum that's short of a whole number by 1 in 10^24 is rounded down" {
  all = 500_000_000_000
  expect allowance([batch(1, all - 2, all - 1), batch(1, 1, all)], 100) == 1
  expect allowance([batch(1, all - 1, all), batch(1, 1, all - 1)], 100) == 2
}

test "it may be more than the orders, up to twice a trillion" {
  all = 1_000_000_000_000
  expect allowance([batch(all, all, all)], 100) == 2 * all
}

type CategorySize = Int where 1 <= it <= 10

test "it's what counting in 2,520ths gives, for categories of up to 10 orders" (
  categories: List<(u8, u8, CategorySize)>,
  margin: Margin,
) {
  batches = categories.map(((own, returned, all)) => {
    batch(Int(own) % (all + 1), Int(returned) % (all + 1), all)
  })

  parts = batches.sum(one => one.orders * one.category.returns * (2520 / one.category.orders))
  expect allowance(batches, margin) == parts * (100 + margin) / 252_000
}
