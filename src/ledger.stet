// Adds up each seller's orders and returns by category, leaving out those that can still be
// returned.
import time

// Far more than any marketplace has. Up to here, floats can tell one return from the next.
pub const max_orders = 1_000_000_000_000

pub type Count = Int where 0 <= it <= max_orders
pub data Counts { orders: Count = 0, returns: Count = 0 } where returns <= orders

// The day that returns were counted up to, and how long a buyer has to return an order.
pub data Window { as_of: time.Date, days: Size }

// Some of one seller's orders in one category, whose return windows all began on `date`.
pub data Row { seller_id: Text, seller_name: Text, category: Text, date: time.Date, counts: Counts }

pub data Account {
  name: Text = "",
  settled: Map<Text, Counts> = Map(),  // By category.
  open_orders: Count = 0,
}

pub type Ledger {
  pub readonly window: Window,
  pub readonly accounts: Map<Text, Account> = Map(),  // By seller's identifier.
  orders_read: Count = 0,
  pub readonly rows: ProofOnly<List<Row>> = proof_only([]),  // All that have been added.
}
  // There's an account for each seller who has a row, and for nobody else.
  claim every id: Text {
    @accounts.has(id) == any row in @rows { row.seller_id == id }
  }
  // It has the name that its own rows give.
  claim every id: Text { is_name_of(@name_of(id), id, @rows) }
  // Each settled row counts once for its own seller and category.
  claim every id: Text, category: Text {
    @counted(id, category) == own_total(@rows, @window, id, category)
  }
  // So it counts once for the marketplace too.
  claim every category: Text {
    accounts_total(@accounts, category) == market_total(@rows, @window, category)
  }
  // The other rows' orders are only counted as left out.
  claim every id: Text { @open_orders_of(id) == open_total(@rows, @window, id) }
  // An account has no category without settled orders, so each has a rate.
  claim every _, account in @accounts {
    every _, counts in account.settled { counts.orders > 0 }
  }

pub table Refusal | message: Str {
  too_many_orders | "the orders add up to more than a trillion"
  name_differs    | "this seller_id has a different seller_name on an earlier line"
}

// A buyer can still return an order on the last day of its window, so that day has to be over.
pub fn Window.has_closed(self, start: time.Date) -> Bool {
  claim result == (start.day_number() + @days < @as_of.day_number())

  time.days_between(start, @as_of) > @days
}

pub fn Counts.plus(self, more: Counts) -> Counts {
  Counts { orders: @orders + more.orders, returns: @returns + more.returns }
}

pub fn Ledger.new(window: Window) -> Ledger { Ledger { window } }

// Counts for claims, with no limit on their size.
pub spec data Total { orders: Int = 0, returns: Int = 0 }

pub spec fn Counts.exact(self) -> Total { Total { orders: @orders, returns: @returns } }

pub spec fn Total.plus(self, more: Total) -> Total {
  Total { orders: @orders + more.orders, returns: @returns + more.returns }
}

pub spec fn Row.is_settled(self, window: Window) -> Bool {
  @date.day_number() + window.days < window.as_of.day_number()
}

spec fn Row.settled_in(self, window: Window, category: Text) -> Total {
  if @is_settled(window) and @category == category { @counts.exact() } else { Total {} }
}

// A seller's name comes from a row of their own, and none of their rows gives another.
pub spec fn is_name_of(name: Text, id: Text, rows: [Row]) -> Bool {
  (name == "" or any row in rows { row.seller_id == id and row.seller_name == name })
    and every row in rows {
      row.seller_id != id or row.seller_name == "" or row.seller_name == name
    }
}

pub spec fn own_total(rows: [Row], window: Window, id: Text, category: Text) -> Total {
  Total {
    orders: rows.sum(row => if row.seller_id == id {
      row.settled_in(window, category).orders
    } else {
      0
    }),
    returns: rows.sum(row => if row.seller_id == id {
      row.settled_in(window, category).returns
    } else {
      0
    }),
  }
}

pub spec fn market_total(rows: [Row], window: Window, category: Text) -> Total {
  Total {
    orders: rows.sum(row => row.settled_in(window, category).orders),
    returns: rows.sum(row => row.settled_in(window, category).returns),
  }
}

pub spec fn open_total(rows: [Row], window: Window, id: Text) -> Int {
  rows.sum(row => if row.seller_id == id and not row.is_settled(window) {
    row.counts.orders
  } else {
    0
  })
}

pub spec fn counts_in(by_category: Map<Text, Counts>, category: Text) -> Total {
  counts = by_category.get(category) else return Total {}
  Total { orders: counts.orders, returns: counts.returns }
}

pub spec fn accounts_total(accounts: Map<Text, Account>, category: Text) -> Total {
  Total {
    orders: accounts.values().sum(account => counts_in(account.settled, category).orders),
    returns: accounts.values().sum(account => counts_in(account.settled, category).returns),
  }
}

// What a seller is judged on in a category.
spec fn Ledger.counted(self, seller_id: Text, category: Text) -> Total {
  account = @accounts.get(seller_id) else return Total {}
  counts_in(account.settled, category)
}

spec fn Ledger.name_of(self, id: Text) -> Text { @accounts.get(id)?.name else "" }

spec fn Ledger.open_orders_of(self, id: Text) -> Int { @accounts.get(id)?.open_orders else 0 }

pub fn Ledger.add(edit self, row: Row) {
  // A row whose window has closed is added to its own seller and category.
  claim if succeeds and @window.has_closed(row.date) {
    before = (old self).counted(row.seller_id, row.category)
    after = @counted(row.seller_id, row.category)
    after.orders == before.orders + row.counts.orders
      and after.returns == before.returns + row.counts.returns
  }

  // No other count changes, and none at all does for orders that can still be returned.
  claim every seller_id: Text, category: Text {
    is_own = seller_id == row.seller_id and category == row.category
    if fails or not is_own or not @window.has_closed(row.date) {
      @counted(seller_id, category) == (old self).counted(seller_id, category)
    }
  }

  claim @window == old @window
  claim @rows == if succeeds { old @rows + [row] } else { old @rows }

  orders_read = Count.of(@orders_read + row.counts.orders) else fail Refusal.too_many_orders

  // A row with the wrong identifier could otherwise put one seller's name on another's copy.
  if @accounts.get(row.seller_id) is some(known) and known.name != "" {
    if row.seller_name != "" and row.seller_name != known.name { fail Refusal.name_differs }
  }

  @orders_read = orders_read
  @rows = proof_only(@rows + [row])
  post(edit @accounts, row, @window)
}

// Adds a row to its seller's account, and so to the sum of them all.
fn post(edit accounts: Map<Text, Account>, row: Row, window: Window) {
  claim every category: Text {
    accounts_total(accounts, category)
      == accounts_total(old accounts, category).plus(row.settled_in(window, category))
  }

  accounts.get_or_insert(row.seller_id, Account {}).add(row, window)
}

fn Account.add(edit self, row: Row, window: Window) {
  claim every category: Text {
    counts_in(@settled, category)
      == counts_in(old @settled, category).plus(row.settled_in(window, category))
  }

  if @name == "" { @name = row.seller_name }
  if not window.has_closed(row.date) {
    @open_orders += row.counts.orders
  } else if row.counts.orders > 0 {
    edit counts = @settled.get_or_insert(row.category, Counts {})
    counts = counts.plus(row.counts)
  }
}
