// How many of one category's returns land on a seller's orders, when they're dealt at random among
// all its orders. That's the hypergeometric distribution.
import ./ledger { Counts }
import ./search { first_where }

// Weights are relative to that of the likeliest count. Those below this one can't show in a sum.
const least_weight = 1e-18

pub type Deal {
  pub readonly likeliest: Int,
  pub readonly mean: F64,
  pub readonly variance: F64,
  stride: Int,
  above: List<F64>,  // The weight of the count at each stride from the likeliest.
  below: List<F64>,
  total_weight: F64,
}

// One period's orders in a category, split between a seller and everyone else.
pub data Split { own: Counts, rivals: Counts }

pub data TwoPeriods { earlier: Split, recent: Split }

pub data Complex { real: F64, imaginary: F64 = 0.0 }

pub fn Complex.times(self, other: Complex) -> Complex {
  Complex {
    real: @real * other.real - @imaginary * other.imaginary,
    imaginary: @real * other.imaginary + @imaginary * other.real,
  }
}

pub fn Deal.new(orders: Size, category: Counts) -> Deal {
  require orders <= category.orders, category.orders > 0

  (all, returned, others) = (category.orders, category.returns, category.orders - orders)
  pairings = F64(orders) * F64(others) * F64(returned) * F64(all - returned)
  variance = if all > 1 { pairings / (F64(all).powi(2) * F64(all - 1)) } else { 0.0 }
  stride = stride_for(variance.sqrt())

  // With each return that the seller gains, the others keep one more order. The seller keeps one
  // fewer, and the others have one fewer returned.
  likeliest = Int(i128(orders + 1) * (returned + 1) / (all + 2))
  rising = [likeliest, others - (returned - likeliest)]
  falling = [orders - likeliest, returned - likeliest]
  (above, below) = (weights(rising, falling, stride), weights(falling, rising, stride))
  total_weight = 1.0 + above.sum() + below.sum()
  mean = F64(orders) * (F64(returned) / F64(all))
  Deal { likeliest, mean, variance, stride, above, below, total_weight }
}

// The seller's recent returns, when each period's are dealt among its own orders, and only the
// deals that give the seller their real total for the two are kept.
pub fn Deal.given_total(periods: TwoPeriods) -> Deal {
  (rising, falling) = periods.likeliest_counts()
  likeliest = rising[0]

  // There's no formula for the mean or the variance, but this is close enough to choose a stride.
  stride = stride_for(1.0 / (rising[..] + falling).sum(count => 1.0 / F64(count + 1)).sqrt())
  (above, below) = (weights(rising, falling, stride), weights(falling, rising, stride))
  total_weight = 1.0 + above.sum() + below.sum()
  offset = (moment(above, stride, 1) - moment(below, stride, 1)) / total_weight
  variance = (moment(above, stride, 2) + moment(below, stride, 2)) / total_weight - offset.powi(2)
  Deal { likeliest, mean: F64(likeliest) + offset, variance, stride, above, below, total_weight }
}

// In the likeliest deal, the four counts that rise as one of the seller's returns moves from the
// earlier period to the recent one, and the four that fall. The first is their recent returns.
fn TwoPeriods.likeliest_counts(self) -> ([Int; 4], [Int; 4]) {
  rising = [
    Int(@recent.own.returns),
    @recent.rivals.kept(),
    @earlier.own.kept(),
    @earlier.rivals.returns,
  ]
  falling = [
    @recent.own.kept(),
    @recent.rivals.returns,
    @earlier.own.returns,
    @earlier.rivals.kept(),
  ]
  moved = first_where(-least(rising), least(falling), steps => {
    product(shifted(falling, -steps)) <= product(shifted(rising, steps + 1))
  })

  (shifted(rising, moved), shifted(falling, -moved))
}

// Adds up each weight times a power of its distance from the likeliest count.
fn moment(side: [F64], stride: Int, power: Int) -> F64 {
  var sum = 0.0
  for index, weight in side { sum += weight * F64((index + 1) * stride).powi(power) }
  sum
}

// A wide distribution is so smooth that four counts in each deviation give the same transform as
// all of them do, to within rounding. So the work doesn't grow with the number of orders. A stride
// is odd, so that it has a middle step.
fn stride_for(deviation: F64) -> Int {
  if deviation < 16.0 { return 1 }
  ((deviation / 4.0).to_int() else panic("a deviation is finite")) | 1
}

// Walks away from the likeliest count, as some numbers rise and as many fall. A count's chance is
// inversely proportional to the factorials of them all.
fn weights<n>(rising: [Int; n], falling: [Int; n], stride: Int) -> List<F64> {
  room = least(falling)
  var found = List<F64>(), weight = 1.0
  while weight >= least_weight and (found.size + 1) * stride <= room {
    steps = found.size * stride + stride / 2
    weight *= stride_ratio(shifted(rising, steps + 1), shifted(falling, -steps), stride)
    found.push(weight)
  }

  found
}

// What a stride multiplies the chance by, given the factors that its middle step puts on half of
// the factorials and takes off the others.
fn stride_ratio<n>(gained: [Int; n], lost: [Int; n], stride: Int) -> F64 {
  if stride == 1 { return product(lost) / product(gained) }

  // The two products nearly cancel, so what they lost to rounding matters.
  difference = (product(lost) - product(gained)) + (product_error(lost) - product_error(gained))
  correction =
    gained.sum(middle => shortfall(middle, stride)) - lost.sum(middle => shortfall(middle, stride))
  (F64(stride) * (difference / product(gained)).log1p() + correction).exp()
}

fn least(counts: [Int]) -> Int { counts.min() else panic("there are some counts") }

fn shifted<n>(take counts: [Int; n], steps: Int) -> [Int; n] {
  for edit count in counts { count += steps }
  counts
}

fn product<n>(factors: [Int; n]) -> F64 {
  var rounded = 1.0
  for factor in factors { rounded *= F64(factor) }
  rounded
}

// How far `product` falls short of the true one, which may not fit in an i128.
fn product_error<n>(factors: [Int; n]) -> F64 {
  var rounded = 1.0, error = 0.0
  for factor in factors {
    next = rounded * F64(factor)
    error = error * F64(factor) + rounded.mul_add(F64(factor), -next)
    rounded = next
  }

  error
}

// How far the logarithms of `count` consecutive numbers add up to less than that many of the middle
// one's. Three terms of the series will do, since the middle is about 16 × count² or more.
fn shortfall(middle: Int, count: Int) -> F64 {
  (square, scale) = (F64(count).powi(2), 1.0 / F64(middle).powi(2))
  second = (3.0 * square - 7.0) / 960.0
  third = (3.0 * square * square - 18.0 * square + 31.0) / 8064.0
  F64(count) * (square - 1.0) * scale * (1.0 / 24.0 + scale * (second + scale * third))
}

// The Fourier transform of the count, measured from the likeliest. It's good for frequencies up to
// 10 over the deviation, beyond which the true one is too small to matter.
pub fn Deal.transform(self, frequency: F64) -> Complex {
  angle = frequency * F64(@stride)
  turn = Complex { real: angle.cos(), imaginary: angle.sin() }
  (above, below) = (power_series(@above, turn), power_series(@below, turn))
  Complex {
    real: (1.0 + above.real + below.real) / @total_weight,
    imaginary: (above.imaginary - below.imaginary) / @total_weight,
  }
}

// The first factor times `turn`, plus the second times its square, and so on.
fn power_series(factors: [F64], turn: Complex) -> Complex {
  var sum = Complex { real: 0.0 }
  for factor in reverse factors { sum = Complex { ..sum, real: sum.real + factor }.times(turn) }
  sum
}
