// The limits as they're defined, by counting the ways that returns can be dealt, with no floats.
import big { Nat }
import ./luck { Batch, Limits, Odds }

fn nat(n: Int) -> Nat { Nat.from_u64(u64(n)) }

pub fn limits(batches: [Batch], odds: Odds) -> Limits {
  var ways: List<Nat> = [nat(1)]
  for batch in batches {
    more = ways_for(batch)
    var together = List.filled(ways.size + more.size - 1, nat(0))
    for i, a in ways {
      for j, b in more { together[i + j] = together[i + j].add(a.mul(b)) }
    }

    ways = together
  }

  limits_of(ways, odds)
}

// The limits if each order came back at its category's rate, whatever the others did.
pub fn limits_at_rate(batch: Batch, odds: Odds) -> Limits {
  (returned, kept) = (batch.category.returns, batch.category.orders - batch.category.returns)
  var ways: List<Nat> = [nat(1)]
  for _ in 0..batch.orders {
    var next = ways.map(way => way.mul(nat(kept)))
    next.push(nat(0))
    for count, way in ways {
      next[count + 1] = next[count + 1].add(way.mul(nat(returned)))
    }

    ways = next
  }

  limits_of(ways, odds)
}

fn limits_of(ways: [Nat], odds: Odds) -> Limits {
  Limits { low: rare_counts(ways, odds), high: ways.size - 1 - rare_counts(ways.reversed(), odds) }
}

// The ways to get each number of returns, as each order in turn takes one of the category's
// outcomes that are left.
fn ways_for(batch: Batch) -> List<Nat> {
  (returned, kept) = (batch.category.returns, batch.category.orders - batch.category.returns)
  var ways: List<Nat> = [nat(1)]
  for dealt in 0..batch.orders {
    var next = List.filled(dealt + 2, nat(0))
    for count, way in ways {
      if way.is_zero() { continue }
      next[count] = next[count].add(way.mul(nat(kept - (dealt - count))))
      next[count + 1] = way.mul(nat(returned - count))
    }

    ways = next
  }

  ways
}

// How many counts at the start of the list are rare.
fn rare_counts(ways: [Nat], odds: Odds) -> Int {
  var all_ways = nat(0), tail = nat(0)
  for way in ways { all_ways = all_ways.add(way) }
  for count, way in ways {
    tail = tail.add(way)
    if tail.mul(nat(odds)).compare(all_ways) >= 0 { return count }
  }

  panic("the ways add up to all of them")
}
