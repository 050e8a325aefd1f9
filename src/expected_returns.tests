import ./helpers { tally }

test "the floats' errors in many categories don't carry a sum across a half" {
  (count, orders) = (each(3, 300, 3000), each(1, 2, 10_000_000))
  thirds = List.filled(count, tally(orders, 10_000_000, 30_000_000))
  whole = count / 3 * orders
  expect nearest(thirds) == whole
  expect nearest(thirds + [tally(1, 400_000_000_000, 800_000_000_001)]) == whole
  expect nearest(thirds + [tally(1, 1, 2)]) == whole + 1
}
