import ./exact_luck
import ./helpers { Aisle, Sale, Shop, find, report_across, row, rows_of }
import ./ledger { Counts, Row }

type Few = Int where 0 <= it <= 12

// How many orders were kept and returned, if there were any, for each of three shops in each aisle.
type Market = [(Few, Few)?; 9]

fn rows_in(market: Market) -> List<Row> {
  var rows = List<Row>()
  for index, sold in market {
    (kept, returned) = sold else continue
    rows.push(row(Shop.all[index / 3].name, Aisle.all[index % 3].name, kept + returned, returned))
  }

  rows
}

fn total(rows: [Row]) -> Counts {
  Counts {
    orders: rows.sum(one => one.counts.orders),
    returns: rows.sum(one => one.counts.returns),
  }
}

fn split_rows(rows: [Row], id: Str, aisle: Aisle) -> Split {
  sold = rows.filter(one => one.category == aisle.name)
  Split {
    own: total(sold.filter(one => one.seller_id == id)),
    rivals: total(sold.filter(one => one.seller_id != id)),
  }
}

// The steady range as it's defined, from the rows themselves and in whole numbers.
fn exact_range(earlier: [Row], recent: [Row], id: Str, odds: Odds) -> Limits? {
  var batches = List<Batch>(), categories = List<TwoPeriods>(), added = 0
  for aisle in Aisle.all {
    (before, now) = (split_rows(earlier, id, aisle), split_rows(recent, id, aisle))
    if [before.own, before.rivals, now.own, now.rivals].all(counts => counts.orders > 0) {
      batches.push(Batch { orders: now.own.orders, category: before.own.plus(now.own) })
      categories.push(TwoPeriods { earlier: before, recent: now })
    } else {
      added += now.own.returns
    }
  }

  if batches.is_empty() { return none }
  first = exact_luck.limits(batches, odds)
  second = exact_luck.limits_given_totals(categories, odds)
  Limits { low: added + min(first.low, second.low), high: added + max(first.high, second.high) }
}

test "every trend is that of exact arithmetic" (before: Market, now: Market, odds: Odds) {
  (earlier, recent) = (rows_in(before), rows_in(now))
  for one_in in [odds, 10] {
    for seller in report_across(earlier, recent, one_in).sellers {
      steady = exact_range(earlier, recent, seller.id, one_in)
      returns = total(recent.filter(one => one.seller_id == seller.id)).returns
      wanted: Direction = match steady {
        none => :not_comparable
        some(range) if returns < range.low => :better
        some(range) if returns > range.high => :worse
        else => :no_clear_change
      }

      expect seller.trend == Trend { direction: wanted, steady }
    }
  }
}

type Scale = Int where 1 <= it <= 100_000_000

// One seller's rate in a category, their volume in each period, and whatever a rival did.
data Unmoved { kept: u8, returned: u8, scales: [Scale; 2], rival: [(u32, u32); 2] }

test "a seller whose own rates haven't moved is steady, whatever their mix or their rivals did" (
  mix: [Unmoved?; 4],
  elsewhere: [u8; 2],
  odds: Odds,
) {
  periods = [0, 1].map(period => {
    var rows: List<Row> = [row("own", "not comparable", 255, elsewhere[period])]
    for index, category in mix {
      one = category else continue
      (scale, (kept, returned)) = (one.scales[period], one.rival[period])
      rows.push(
        row("own", "{index}", (Int(one.kept) + one.returned) * scale, Int(one.returned) * scale)
      )
      rows.push(row("rival", "{index}", Int(kept) + returned, returned))
    }

    rows
  })

  for one_in in [odds, 10] {
    trend = find(report_across(periods[0], periods[1], one_in), "own").trend
    expect trend.direction is not :better | :worse
  }
}

test "neither open orders nor the order of the rows changes a trend" (
  before: Market,
  now: Market,
  more: List<Sale>,
) {
  open = rows_of(more.map(sale => Sale { ..sale, is_open: true }))
  full = report_across(rows_in(before), rows_in(now) + open)
  for seller in report_across(rows_in(before).reversed(), rows_in(now).reversed()).sellers {
    expect seller.trend == find(full, seller.id).trend
  }
}
