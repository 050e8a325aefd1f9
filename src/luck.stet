// How many returns luck alone could give a seller, if each category's returns were dealt at random
// among all its orders.
//
// That count is a sum with a term for each category. A bell curve fits it badly for a small shop,
// and multiplying it out is slow for a large one. So this inverts its Fourier transform, which is
// exact apart from rounding, and takes a few dozen terms whatever the number of orders.
import math { tau }
import ./deal { Complex, Deal, TwoPeriods }
import ./ledger { Counts }
import ./search { first_where }

// Some orders in a category, and everyone's counts there.
pub data Batch { orders: Size, category: Counts } where category.orders > 0

// A count is rare if luck goes that far, in that direction, less than once in this many times.
pub type Odds = Int where 10 <= it <= 1_000_000

// The fewest and the most returns that aren't rare.
pub data Limits { low: Int, high: Int }

// Where a count of returns lies. Even a dealt count is distributed as a sum of independent coin
// tosses, so the bounds on those apply to it. By Maló's theorem, so is one whose total is given.
type Spread { orders: Int, mean: F64, variance: F64 }

// One term of the Fourier series.
type Wave { frequency: F64, amplitude: F64, phase: F64 }

pub type Luck {
  first: Int,  // All the counts outside first..=last have a chance below 1e-18 between them.
  last: Int,
  origin: Int,  // The count that the waves' phases are measured from.
  waves: List<Wave>,
  rounding: F64,  // A generous allowance for the error in a chance.
}

pub fn Batch.rate(self) -> F64 { F64(@category.returns) / F64(@category.orders) }

pub fn Batch.expected(self) -> F64 { F64(@orders) * @rate() }

fn Batch.keep_rate(self) -> F64 {
  F64(@category.orders - @category.returns) / F64(@category.orders)
}

fn Batch.is_mostly_returned(self) -> Bool { 2 * @category.returns > @category.orders }

// The logarithm of the size of a binomial's transform.
fn Batch.log_size(self, frequency: F64) -> F64 {
  F64(@orders) / 2.0 * (-4.0 * @rate() * @keep_rate() * (frequency / 2.0).sin().powi(2)).log1p()
}

// That transform's angle. If most orders come back, this counts down from all of them by those that
// are kept, since a smaller angle loses less to rounding.
fn Batch.phase(self, frequency: F64) -> F64 {
  (direction, rate) = if @is_mostly_returned() { (-1.0, @keep_rate()) } else { (1.0, @rate()) }
  direction * F64(@orders) * (rate * frequency.sin()).atan2(1.0 - rate + rate * frequency.cos())
}

// The luck of a seller whose orders are among those of each batch's category.
pub fn Luck.new(batches: [Batch]) -> Luck {
  deals = batches.map(batch => Deal(batch.orders, batch.category))
  Luck.of_deals(deals, batches.sum(batch => batch.orders))
}

// The luck in a seller's recent returns, if they only moved with the season in each category.
pub fn Luck.given_totals(categories: [TwoPeriods]) -> Luck {
  deals = categories.map(periods => Deal.given_total(periods))
  Luck.of_deals(deals, categories.sum(periods => periods.recent.own.orders))
}

fn Luck.of_deals(deals: [Deal], orders: Int) -> Luck {
  spread = Spread {
    orders,
    mean: deals.sum(one => one.mean),
    variance: deals.sum(one => one.variance),
  }

  origin = deals.sum(one => one.likeliest)
  invert(spread, origin, 1e-14 * F64(10 + deals.size), frequency => {
    var product = Complex { real: 1.0 }
    for one in deals { product = product.times(one.transform(frequency)) }
    (product.real.hypot(product.imaginary), product.imaginary.atan2(product.real))
  })
}

// The luck of a seller whose share of the category is too small to count, so that each order comes
// back at its rate whatever the others do. This is what a funnel shows, and it judges nobody.
pub fn Luck.at_rate(batch: Batch) -> Luck {
  variance = batch.expected() * batch.keep_rate()
  spread = Spread { orders: batch.orders, mean: batch.expected(), variance }
  origin = if batch.is_mostly_returned() { batch.orders } else { 0 }
  invert(spread, origin, 1e-14 * (10.0 + variance.sqrt()), frequency => {
    (batch.log_size(frequency).exp(), batch.phase(frequency))
  })
}

// `transform` gives the size and the angle at a frequency.
fn invert(spread: Spread, origin: Int, rounding: F64, transform: fn(F64) -> (F64, F64)) -> Luck {
  reach = 10.0 * spread.variance.sqrt() + 30.0  // This is far enough by Bernstein's inequality.
  first = (spread.mean - reach).to_int_clamped(0, spread.orders)
  last = (spread.mean + reach).ceil().to_int_clamped(0, spread.orders)

  // With an odd period, the terms all come in mirrored pairs.
  period = (last - first + 1) | 1
  var waves = List<Wave>()
  for step in 1..=period / 2 {
    frequency = tau * F64(step) / F64(period)
    sine = (frequency / 2.0).sin()

    // The size is at most exp(-2 × variance × sine²), so from here on it's below 1e-18.
    if spread.variance * sine * sine > 21.0 { break }
    (size, phase) = transform(frequency)
    waves.push(Wave { frequency, amplitude: 2.0 * size / (F64(period) * sine), phase })
  }

  Luck { first, last: first + period - 1, origin, waves, rounding }
}

// The chance of a count in from..=to, which is within first..=last.
fn Luck.chance_between(self, from: Int, to: Int) -> F64 {
  width = F64(to - from + 1)
  middle = F64(from + to - 2 * @origin) / 2.0
  ripple = @waves.sum(wave => {
    wave.amplitude * (wave.phase - wave.frequency * middle).cos()
      * (wave.frequency * width / 2.0).sin()
  })

  width / F64(@last - @first + 1) + ripple
}

fn Luck.chance_above(self, count: Int) -> F64 { @chance_between(count + 1, @last) }

fn Luck.chance_below(self, count: Int) -> F64 { @chance_between(@first, count - 1) }

// A tie, or a call that's too close for floats, isn't rare, so rounding never flags anyone.
fn Luck.is_rare(self, chance: F64, odds: Odds) -> Bool { chance + @rounding < 1.0 / F64(odds) }

pub fn Luck.limits(self, odds: Odds) -> Limits {
  Limits {
    low: first_where(@first, @last, count => not @is_rare(@chance_below(count + 1), odds)),
    high: first_where(@first, @last, count => @is_rare(@chance_above(count), odds)),
  }
}

// The limits as fractions, low and high, so that a curve through them has no sawtooth. Each is less
// than 1 outside its whole-number limit, so the same counts pass it. These are only for drawing.
pub fn Luck.edges(self, odds: Odds) -> (F64, F64) {
  Limits { low, high } = @limits(odds)
  (
    F64(low) - @overhang(@chance_below(low + 1), @chance_below(low), odds),
    F64(high) + @overhang(@chance_above(high - 1), @chance_above(high), odds),
  )
}

// Where the odds fall between the chance of reaching a limit and that of passing it, from 0 to 1.
fn Luck.overhang(self, reaching: F64, passing: F64, odds: Odds) -> F64 {
  if passing <= @rounding { return 0.0 }
  ((reaching * F64(odds)).ln() / (reaching / passing).ln()).clamp(0.0, 0.999)
}
