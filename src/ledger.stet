// Adds up each seller's orders and returns by category, leaving out those that can still be
// returned.
import time

// Far more than any marketplace has. Up to here, floats can tell one return from the next.
pub const max_orders = 1_000_000_000_000

pub type Count = Int where 0 <= it <= max_orders
pub data Counts { orders: Count = 0, returns: Count = 0 } where returns <= orders

// The day that returns were counted up to, and how long a buyer has to return an order.
pub data Window { as_of: time.Date, days: Size }

// Some of one seller's orders in one category, whose return windows all began on `date`.
pub data Row { seller_id: Text, seller_name: Text, category: Text, date: time.Date, counts: Counts }

pub data Account {
  name: Text = "",
  settled: Map<Text, Counts> = Map(),  // By category.
  open_orders: Count = 0,
}

pub type Ledger {
  pub readonly window: Window,
  pub readonly accounts: Map<Text, Account> = Map(),  // By seller's identifier.
  orders_read: Count = 0,
}

pub table Refusal | message: Str {
  too_many_orders | "the orders add up to more than a trillion"
  name_differs    | "this seller_id has a different seller_name on an earlier line"
}

// A buyer can still return an order on the last day of its window, so that day has to be over.
pub fn Window.has_closed(self, start: time.Date) -> Bool {
  claim result == (start.day_number() + @days < @as_of.day_number())

  time.days_between(start, @as_of) > @days
}

pub fn Counts.plus(self, more: Counts) -> Counts {
  Counts { orders: @orders + more.orders, returns: @returns + more.returns }
}

pub fn Ledger.new(window: Window) -> Ledger { Ledger { window } }

// What a seller is judged on in a category.
spec fn Ledger.counted(self, seller_id: Text, category: Text) -> Counts {
  account = @accounts.get(seller_id) else return Counts {}
  account.settled.get(category) else Counts {}
}

pub fn Ledger.add(edit self, row: Row) {
  // A row whose window has closed is added to its own seller and category.
  claim if succeeds and @window.has_closed(row.date) {
    before = (old self).counted(row.seller_id, row.category)
    after = @counted(row.seller_id, row.category)
    after.orders == before.orders + row.counts.orders
      and after.returns == before.returns + row.counts.returns
  }

  // No other count changes, and none at all does for orders that can still be returned.
  claim every seller_id: Text, category: Text {
    is_own = seller_id == row.seller_id and category == row.category
    if fails or not is_own or not @window.has_closed(row.date) {
      @counted(seller_id, category) == (old self).counted(seller_id, category)
    }
  }

  claim @window == old @window

  orders_read = Count.of(@orders_read + row.counts.orders) else fail Refusal.too_many_orders

  // A row with the wrong identifier could otherwise put one seller's name on another's copy.
  if @accounts.get(row.seller_id) is some(known) and known.name != "" {
    if row.seller_name != "" and row.seller_name != known.name { fail Refusal.name_differs }
  }

  @orders_read = orders_read
  edit account = @accounts.get_or_insert(row.seller_id, Account {})
  if account.name == "" { account.name = row.seller_name }
  if not @window.has_closed(row.date) {
    account.open_orders += row.counts.orders
  } else if row.counts.orders > 0 {
    edit counts = account.settled.get_or_insert(row.category, Counts {})
    counts = counts.plus(row.counts)
  }
}
