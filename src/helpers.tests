// Shorthand for building the inputs of tests.
import time
import ./ledger { Count, Counts, Row, Window }

pub fn day(text: Str) -> time.Date { time.Date.read(text) else panic("not a date") }

// Orders up to 2026-12-16 are settled.
pub fn year_end() -> Window { Window { as_of: day("2026-12-31"), days: 14 } }

pub fn row(
  seller_id: Str,
  category: Str,
  orders: Count,
  returns: Count,
  date: Str = "2026-11-01",
  name: Str = "",
) -> Row {
  Row {
    seller_id,
    seller_name: name,
    category,
    date: day(date),
    counts: Counts { orders, returns },
  }
}
