// Adds up each seller's orders and returns by period and category, leaving out those that can still
// be returned.
import time

// Far more than any marketplace has. Up to here, floats can tell one return from the next.
pub const max_orders = 1_000_000_000_000

pub type Count = Int where 0 <= it <= max_orders
pub data Counts { orders: Count = 0, returns: Count = 0 } where returns <= orders

// The day that returns were counted up to, and how long a buyer has to return an order.
// Orders before `since` are earlier. If there's no such day, they're all recent.
pub data Window { as_of: time.Date, days: Size, since: time.Date? = none }

pub type Period = earlier | recent

// Some of one seller's orders in one category, whose return windows all began on `date`.
pub data Row { seller_id: Text, seller_name: Text, category: Text, date: time.Date, counts: Counts }

pub data Account {
  name: Text = "",
  earlier: Map<Text, Counts> = Map(),  // Settled orders, by category.
  recent: Map<Text, Counts> = Map(),
  open_orders: Count = 0,
}

pub type Ledger {
  pub readonly window: Window,
  pub readonly accounts: Map<Text, Account> = Map(),  // By seller's identifier.
  orders_read: Count = 0,
  pub readonly rows: ProofOnly<List<Row>> = proof_only([]),  // All that have been added.
}
  // There's an account for each seller who has a row, and for nobody else.
  claim every id: Text {
    @accounts.has(id) == any row in @rows { row.seller_id == id }
  }
  // It has the name that its own rows give.
  claim every id: Text { is_name_of(@name_of(id), id, @rows) }
  // Each settled row counts once for its own seller, period and category.
  claim every id: Text, period: Period, category: Text {
    @counted(id, period, category) == own_total(@rows, @window.span(period), id, category)
  }
  // So it counts once for the marketplace too.
  claim every period: Period, category: Text {
    accounts_total(@accounts, period, category)
      == market_total(@rows, @window.span(period), category)
  }
  // The other rows' orders are only counted as left out.
  claim every id: Text { @open_orders_of(id) == open_total(@rows, @window, id) }
  // An account has no category without settled orders, so each has a rate.
  claim every _, account in @accounts {
    (every _, counts in account.earlier { counts.orders > 0 })
      and every _, counts in account.recent { counts.orders > 0 }
  }

pub table Refusal | message: Str {
  too_many_orders | "the orders add up to more than a trillion"
  name_differs    | "this seller_id has a different seller_name on an earlier line"
}

// A buyer can still return an order on the last day of its window, so that day has to be over.
pub fn Window.has_closed(self, start: time.Date) -> Bool {
  claim result == (start.day_number() + @days < @as_of.day_number())

  time.days_between(start, @as_of) > @days
}

fn Window.period_of(self, start: time.Date) -> Period {
  if @since is some(since) and start < since { :earlier } else { :recent }
}

pub fn Account.settled(self, period: Period) -> edit Map<Text, Counts> {
  match period {
    :earlier => @earlier
    :recent => @recent
  }
}

pub fn Counts.plus(self, more: Counts) -> Counts {
  Counts { orders: @orders + more.orders, returns: @returns + more.returns }
}

pub fn Counts.minus(self, part: Counts) -> Counts {
  Counts { orders: @orders - part.orders, returns: @returns - part.returns }
}

pub fn Counts.kept(self) -> Int { @orders - @returns }

pub fn Ledger.new(window: Window) -> Ledger { Ledger { window } }

// Counts for claims, with no limit on their size.
pub spec data Total { orders: Int = 0, returns: Int = 0 }

pub spec fn Counts.exact(self) -> Total { Total { orders: @orders, returns: @returns } }

pub spec fn Total.plus(self, more: Total) -> Total {
  Total { orders: @orders + more.orders, returns: @returns + more.returns }
}

pub spec fn Row.is_settled(self, window: Window) -> Bool {
  @date.day_number() + window.days < window.as_of.day_number()
}

// The days whose rows are settled, and in one period.
pub spec data Span { window: Window, period: Period }

pub spec fn Window.span(self, period: Period) -> Span { Span { window: self, period } }

pub spec fn Row.is_in(self, span: Span) -> Bool {
  is_earlier = span.window.since is some(since) and @date.day_number() < since.day_number()
  @is_settled(span.window) and is_earlier == (span.period == :earlier)
}

spec fn Row.settled_in(self, span: Span, category: Text) -> Total {
  if @is_in(span) and @category == category { @counts.exact() } else { Total {} }
}

// A seller's name comes from a row of their own, and none of their rows gives another.
pub spec fn is_name_of(name: Text, id: Text, rows: [Row]) -> Bool {
  (name == "" or any row in rows { row.seller_id == id and row.seller_name == name })
    and every row in rows {
      row.seller_id != id or row.seller_name == "" or row.seller_name == name
    }
}

pub spec fn own_total(rows: [Row], span: Span, id: Text, category: Text) -> Total {
  Total {
    orders: rows.sum(row => if row.seller_id == id {
      row.settled_in(span, category).orders
    } else {
      0
    }),
    returns: rows.sum(row => if row.seller_id == id {
      row.settled_in(span, category).returns
    } else {
      0
    }),
  }
}

pub spec fn market_total(rows: [Row], span: Span, category: Text) -> Total {
  Total {
    orders: rows.sum(row => row.settled_in(span, category).orders),
    returns: rows.sum(row => row.settled_in(span, category).returns),
  }
}

pub spec fn open_total(rows: [Row], window: Window, id: Text) -> Int {
  rows.sum(row => if row.seller_id == id and not row.is_settled(window) {
    row.counts.orders
  } else {
    0
  })
}

pub spec fn counts_in(by_category: Map<Text, Counts>, category: Text) -> Total {
  counts = by_category.get(category) else return Total {}
  Total { orders: counts.orders, returns: counts.returns }
}

pub spec fn accounts_total(accounts: Map<Text, Account>, period: Period, category: Text) -> Total {
  Total {
    orders: accounts.values().sum(account => counts_in(account.settled(period), category).orders),
    returns: accounts.values().sum(account => counts_in(account.settled(period), category).returns),
  }
}

// What a seller is judged on in a category.
spec fn Ledger.counted(self, seller_id: Text, period: Period, category: Text) -> Total {
  account = @accounts.get(seller_id) else return Total {}
  counts_in(account.settled(period), category)
}

spec fn Ledger.name_of(self, id: Text) -> Text { @accounts.get(id)?.name else "" }

spec fn Ledger.open_orders_of(self, id: Text) -> Int { @accounts.get(id)?.open_orders else 0 }

pub fn Ledger.add(edit self, row: Row) {
  // A row whose window has closed is added to its own seller, period and category.
  claim if succeeds and @window.has_closed(row.date) {
    before = (old self).counted(row.seller_id, @window.period_of(row.date), row.category)
    after = @counted(row.seller_id, @window.period_of(row.date), row.category)
    after.orders == before.orders + row.counts.orders
      and after.returns == before.returns + row.counts.returns
  }

  // No other count changes, and none at all does for orders that can still be returned.
  claim every seller_id: Text, period: Period, category: Text {
    is_own = seller_id == row.seller_id
      and period == @window.period_of(row.date)
      and category == row.category
    if fails or not is_own or not @window.has_closed(row.date) {
      @counted(seller_id, period, category) == (old self).counted(seller_id, period, category)
    }
  }

  claim @window == old @window
  claim @rows == if succeeds { old @rows + [row] } else { old @rows }

  orders_read = Count.of(@orders_read + row.counts.orders) else fail Refusal.too_many_orders

  // A row with the wrong identifier could otherwise put one seller's name on another's copy.
  if @accounts.get(row.seller_id) is some(known) and known.name != "" {
    if row.seller_name != "" and row.seller_name != known.name { fail Refusal.name_differs }
  }

  @orders_read = orders_read
  @rows = proof_only(@rows + [row])
  post(edit @accounts, row, @window)
}

// Adds a row to its seller's account, and so to the sum of them all.
fn post(edit accounts: Map<Text, Account>, row: Row, window: Window) {
  claim every period: Period, category: Text {
    accounts_total(accounts, period, category)
      == accounts_total(old accounts, period, category)
        .plus(row.settled_in(window.span(period), category))
  }

  accounts.get_or_insert(row.seller_id, Account {}).add(row, window)
}

fn Account.add(edit self, row: Row, window: Window) {
  claim every period: Period, category: Text {
    counts_in(@settled(period), category) == counts_in(old @settled(period), category)
      .plus(row.settled_in(window.span(period), category))
  }

  if @name == "" { @name = row.seller_name }
  if not window.has_closed(row.date) {
    @open_orders += row.counts.orders
  } else if row.counts.orders > 0 {
    edit counts = @settled(window.period_of(row.date)).get_or_insert(row.category, Counts {})
    counts = counts.plus(row.counts)
  }
}
