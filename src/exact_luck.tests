// The limits as they're defined, by counting the ways that returns can be dealt, with no floats.
import big { Nat }
import ./deal { Split, TwoPeriods }
import ./luck { Batch, Limits, Odds }

fn nat(n: Int) -> Nat { Nat.from_u64(u64(n)) }

pub fn limits(batches: [Batch], odds: Odds) -> Limits { limits_of_sum(batches.map(ways_for), odds) }

// The limits on recent returns, among the deals of both periods that give the seller their real
// total in each category.
pub fn limits_given_totals(categories: [TwoPeriods], odds: Odds) -> Limits {
  limits_of_sum(categories.map(ways_given_total), odds)
}

fn ways_given_total(periods: TwoPeriods) -> List<Nat> {
  (earlier, recent) = (ways_within(periods.earlier), ways_within(periods.recent))
  total = periods.earlier.own.returns + periods.recent.own.returns
  List.filled_by(recent.size, count => recent[count].mul(earlier.get(total - count) else nat(0)))
}

fn ways_within(split: Split) -> List<Nat> {
  if split.own.orders == 0 { return [nat(1)] }
  ways_for(Batch { orders: split.own.orders, category: split.own.plus(split.rivals) })
}

fn limits_of_sum(terms: [List<Nat>], odds: Odds) -> Limits {
  var ways: List<Nat> = [nat(1)]
  for more in terms {
    var together = List.filled(ways.size + more.size - 1, nat(0))
    for i, a in ways {
      for j, b in more { together[i + j] = together[i + j].add(a.mul(b)) }
    }

    ways = together
  }

  limits_of(ways, odds)
}

// The limits if each order came back at its category's rate, whatever the others did.
pub fn limits_at_rate(batch: Batch, odds: Odds) -> Limits {
  (returned, kept) = (batch.category.returns, batch.category.orders - batch.category.returns)
  var ways: List<Nat> = [nat(1)]
  for _ in 0..batch.orders {
    var next = ways.map(way => way.mul(nat(kept)))
    next.push(nat(0))
    for count, way in ways {
      next[count + 1] = next[count + 1].add(way.mul(nat(returned)))
    }

    ways = next
  }

  limits_of(ways, odds)
}

fn limits_of(ways: [Nat], odds: Odds) -> Limits {
  Limits { low: rare_counts(ways, odds), high: ways.size - 1 - rare_counts(ways.reversed(), odds) }
}

// The ways to get each number of returns, as each order in turn takes one of the category's
// outcomes that are left.
fn ways_for(batch: Batch) -> List<Nat> {
  (returned, kept) = (batch.category.returns, batch.category.orders - batch.category.returns)
  var ways: List<Nat> = [nat(1)]
  for dealt in 0..batch.orders {
    var next = List.filled(dealt + 2, nat(0))
    for count, way in ways {
      if way.is_zero() { continue }
      next[count] = next[count].add(way.mul(nat(kept - (dealt - count))))
      next[count + 1] = way.mul(nat(returned - count))
    }

    ways = next
  }

  ways
}

// How many counts at the start of the list are rare.
fn rare_counts(ways: [Nat], odds: Odds) -> Int {
  var all_ways = nat(0), tail = nat(0)
  for way in ways { all_ways = all_ways.add(way) }
  for count, way in ways {
    tail = tail.add(way)
    if tail.mul(nat(odds)).compare(all_ways) >= 0 { return count }
  }

  panic("the ways add up to all of them")
}
