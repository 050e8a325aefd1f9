// Whether a seller's returns have changed between the two periods, beyond luck and the season.
import ./deal { Split, TwoPeriods }
import ./luck { Batch, Limits, Luck, Odds }
import ./standings { Standing }
import ./tallies { Tally }

pub table Direction | words: Str {
  better            | "better"
  worse             | "worse"
  no_clear_change   | "no clear change"
  not_comparable    | "not comparable"
}

// The steady range is the fewest and the most recent returns that show no change.
pub type Trend { pub readonly direction: Direction, pub readonly steady: Limits? }
  claim (@direction == :not_comparable) == (@steady is none)

pub fn Trend.new(earlier: Standing, recent: Standing, odds: Odds) -> Trend {
  claim result.is_true_of(recent.returns)
  claim (result.direction != :not_comparable) == have_comparable(earlier.tallies, recent.tallies)

  categories = comparable(earlier.tallies, recent.tallies)
  if categories.is_empty() { return Trend { direction: :not_comparable, steady: none } }

  // Returns in the seller's other categories are added as they are.
  certain = recent.returns - categories.sum(periods => periods.recent.own.returns)
  dealt = steady_range(categories, odds)
  steady = Limits { low: certain + dealt.low, high: certain + dealt.high }
  Trend { direction: direction(recent.returns, steady), steady }
}

// A trend says where the recent returns are, compared with the steady range.
pub spec fn Trend.is_true_of(self, recent_returns: Int) -> Bool {
  steady = @steady else return @direction == :not_comparable
  match @direction {
    :better => recent_returns < steady.low
    :worse => recent_returns > steady.high
    :no_clear_change => steady.low <= recent_returns <= steady.high
    :not_comparable => false
  }
}

spec fn have_comparable(earlier: [Tally], recent: [Tally]) -> Bool {
  any now in recent {
    any before in earlier { are_comparable(before, now) }
  }
}

spec fn are_comparable(before: Tally, now: Tally) -> Bool {
  before.category == now.category and not before.is_lone() and not now.is_lone()
}

// The categories where both the seller and someone else have settled orders in each period.
fn comparable(earlier: [Tally], recent: [Tally]) -> List<TwoPeriods> {
  claim result.is_empty() != have_comparable(earlier, recent)

  before =
    Map.of(earlier.filter(tally => not tally.is_lone()), tally => (tally.category, split(tally)))
  recent
    .filter(tally => not tally.is_lone() and before.has(tally.category))
    .map(tally => TwoPeriods { earlier: before[tally.category], recent: split(tally) })
}

fn split(tally: Tally) -> Split { Split { own: tally.own, rivals: tally.rivals() } }

// A seller is steady if they kept their own rates, or if they moved just as their rivals did.
fn steady_range(categories: [TwoPeriods], odds: Odds) -> Limits {
  alone = Luck(categories.map(own_batch)).limits(odds)
  with_season = Luck.given_totals(categories).limits(odds)
  Limits { low: min(alone.low, with_season.low), high: max(alone.high, with_season.high) }
}

// The seller's recent orders, among their own of both periods.
fn own_batch(periods: TwoPeriods) -> Batch {
  Batch {
    orders: periods.recent.own.orders,
    category: periods.earlier.own.plus(periods.recent.own),
  }
}

fn direction(returns: Int, steady: Limits) -> Direction {
  if returns < steady.low { return :better }
  if returns > steady.high { :worse } else { :no_clear_change }
}
