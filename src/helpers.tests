// Shorthand for building the inputs of tests.
import time
import ./ledger { Count, Counts, Ledger, Row, Window }
import ./luck { Odds }
import ./margins { Margin }
import ./standings { Report, Seller }
import ./tallies { Tally }

pub fn day(text: Str) -> time.Date { time.Date.read(text) else panic("not a date") }

// Orders up to 2026-12-16 are settled.
pub fn year_end() -> Window { Window { as_of: day("2026-12-31"), days: 14 } }

pub fn since_november() -> Window { Window { ..year_end(), since: day("2026-11-01") } }

pub fn row(
  seller_id: Str,
  category: Str,
  orders: Count,
  returns: Count,
  date: Str = "2026-11-01",
  name: Str = "",
) -> Row {
  Row {
    seller_id,
    seller_name: name,
    category,
    date: day(date),
    counts: Counts { orders, returns },
  }
}

// A category in which all the returns are other sellers'.
pub fn tally(orders: Int, returned: Int, all: Int) -> Tally {
  Tally {
    category: "",
    own: Counts { orders },
    marketplace: Counts { orders: all, returns: returned },
  }
}

pub fn report_on(
  rows: [Row],
  odds: Odds = 1000,
  window: Window = year_end(),
  margin: Margin = 0,
) -> Report {
  var ledger = Ledger.new(window)
  for one in rows { ledger.add(one) }
  standings.compare(ledger, odds, margin)
}

// The earlier rows are moved to the last day of October.
pub fn report_across(
  earlier: [Row],
  recent: [Row],
  odds: Odds = 1000,
  margin: Margin = 0,
) -> Report {
  moved = earlier.map(one => Row { ..one, date: day("2026-10-31") })
  report_on(moved + recent, odds, since_november(), margin)
}

pub fn find(report: Report, id: Str) -> Seller {
  report.sellers.first_where(seller => seller.id == id) else panic("no such seller")
}

// A generated row. It has few sellers and categories to choose from, so that they overlap.
pub data Sale { seller: Shop, category: Aisle, kept: u8, returned: u8, is_open: Bool }
pub type Shop = ada | bora | cem | deniz
pub type Aisle = books | clothing | toys

pub fn Sale.row(self) -> Row {
  date = if @is_open { "2026-12-17" } else { "2026-12-16" }
  row(@seller.name, @category.name, Int(@kept) + @returned, @returned, date)
}

pub fn rows_of(sales: [Sale]) -> List<Row> { sales.map(sale => sale.row()) }

// Sellers of many sizes and mixes, with every verdict, and with dots and limits both in and above
// the plot.
pub fn varied_rows() -> List<Row> {
  [
    row("just over", "toys", 100, 21),
    row("on the limit", "toys", 100, 20),
    row("three times", "toys", 100, 30),
    row("in the strip", "toys", 100, 31),
    row("limit above the plot", "toys", 10, 9),
    row("tiny", "toys", 2, 1),
    row("careful", "toys", 100, 1),
    row("giant", "toys", 99_088, 9847),
    row("mixed", "toys", 400, 40),
    row("mixed", "gowns", 100, 70),
    row("boutique", "gowns", 200, 110),
    row("bridal chain", "gowns", 99_700, 59_820),
    row("new", "toys", 5, 0, date: "2026-12-30"),
    row("spotless", "bread", 5, 0),
    row("baker", "bread", 5, 0),
    row("alone", "pianos", 50, 49),
  ]
}
