import ./helpers { day, row, since_november, year_end }

test "a window is open on its last day, and closed on the next" {
  expect year_end().has_closed(day("2026-12-16"))
  expect not year_end()
    .has_closed(day(each("2026-12-17", "2026-12-31", "2027-01-01", "9999-12-31")))
}

test "a leap day is a day of the window" {
  expect Window { as_of: day("2028-03-01"), days: 14 }.has_closed(day("2028-02-15"))
  expect not Window { as_of: day("2027-03-01"), days: 14 }.has_closed(day("2027-02-15"))
}

test "settled rows add up, and open ones are left out along with their returns" {
  var ledger = Ledger.new(year_end())
  ledger.add(row("a", "books", 10, 1))
  ledger.add(row("a", "books", 7, 7, date: "2026-12-17"))
  ledger.add(row("a", "toys", 2, 0, date: "2026-12-30"))
  ledger.add(row("a", "shoes", 0, 0))
  ledger.add(row("a", "books", 5, 2, date: "2026-12-16"))
  expect ledger.accounts["a"].recent == Map.of_pairs([("books", Counts { orders: 15, returns: 3 })])
  expect ledger.accounts["a"].open_orders == 9
}

test "a settled row is recent from the day of --since on, and an open one is in neither period" {
  var ledger = Ledger.new(since_november())
  ledger.add(row("a", "books", 1, 0, date: "1999-12-31"))
  ledger.add(row("a", "books", 2, 1, date: "2026-10-31"))
  ledger.add(row("a", "books", 4, 2, date: "2026-11-01"))
  ledger.add(row("a", "books", 8, 4, date: "2026-12-16"))
  ledger.add(row("a", "books", 16, 8, date: "2026-12-17"))
  expect ledger.accounts["a"] == Account {
    earlier: Map.of_pairs([("books", Counts { orders: 3, returns: 1 })]),
    recent: Map.of_pairs([("books", Counts { orders: 12, returns: 6 })]),
    open_orders: 16,
  }
}

test "a seller has one name, which a row may leave blank" {
  var ledger = Ledger.new(year_end())
  for name in ["", "Işık", "", "Işık"] { ledger.add(row("a", "books", 1, 0, name: name)) }
  expect ledger.add(row("a", "books", 1, 0, name: "İpek")) fails :name_differs
  expect ledger.accounts["a"].name == "Işık"
}

test "orders beyond the limit are refused" {
  var ledger = Ledger.new(year_end())
  ledger.add(row("a", "books", max_orders, max_orders))
  expect ledger.add(row("b", "toys", 1, 0)) fails :too_many_orders
}
