// The counts that a seller's expected returns, limits, margin and trend all come from.
import ./ledger { Counts }
import ./luck { Batch }

// A seller's settled orders in one category, beside everyone's, which include them.
pub data Tally { category: Text, own: Counts, marketplace: Counts } where marketplace.orders > 0

pub fn Tally.batch(self) -> Batch {
  // Luck is worked out for the seller's own volume, among everyone's orders and returns.
  claim result.orders == @own.orders and result.category == @marketplace

  Batch { orders: @own.orders, category: @marketplace }
}

pub fn Tally.rivals(self) -> Counts { @marketplace.minus(@own) }

// Nobody else has settled orders in this category.
pub fn Tally.is_lone(self) -> Bool { @own == @marketplace }

// The seller's rate is at most this percent above that of all the other sellers together.
pub spec fn Tally.is_near_rivals(self, percent: Int) -> Bool {
  rival_orders = @marketplace.orders - @own.orders
  rival_returns = @marketplace.returns - @own.returns
  100 * @own.returns * rival_orders <= (100 + percent) * rival_returns * @own.orders
}

// The order of a seller's tallies, which is largest first.
pub spec fn Tally.is_before(self, other: Tally) -> Bool {
  @own.orders > other.own.orders or (@own.orders == other.own.orders and @category < other.category)
}
