// How many of one category's returns land on a seller's orders, when they're dealt at random among
// all its orders. That's the hypergeometric distribution.
import ./ledger { Counts }

// Weights are relative to that of the likeliest count. Those below this one can't show in a sum.
const least_weight = 1e-18

pub type Deal {
  pub readonly likeliest: Int,
  pub readonly variance: F64,
  stride: Int,
  above: List<F64>,  // The weight of the count at each stride from the likeliest.
  below: List<F64>,
  total_weight: F64,
}

pub data Complex { real: F64, imaginary: F64 = 0.0 }

pub fn Complex.times(self, other: Complex) -> Complex {
  Complex {
    real: @real * other.real - @imaginary * other.imaginary,
    imaginary: @real * other.imaginary + @imaginary * other.real,
  }
}

pub fn Deal.new(orders: Size, category: Counts) -> Deal {
  require orders <= category.orders

  (all, returned, others) = (category.orders, category.returns, category.orders - orders)
  pairings = F64(orders) * F64(others) * F64(returned) * F64(all - returned)
  variance = if all > 1 { pairings / (F64(all).powi(2) * F64(all - 1)) } else { 0.0 }
  stride = stride_for(variance.sqrt())

  // With each return that the seller gains, the others keep one more order. The seller keeps one
  // fewer, and the others have one fewer returned.
  likeliest = Int(i128(orders + 1) * (returned + 1) / (all + 2))
  rising = (likeliest, others - (returned - likeliest))
  falling = (orders - likeliest, returned - likeliest)
  (above, below) = (weights(rising, falling, stride), weights(falling, rising, stride))
  total_weight = 1.0 + above.sum() + below.sum()
  Deal { likeliest, variance, stride, above, below, total_weight }
}

// A wide distribution is so smooth that four counts in each deviation give the same transform as
// all of them do, to within rounding. So the work doesn't grow with the number of orders. A stride
// is odd, so that it has a middle step.
fn stride_for(deviation: F64) -> Int {
  if deviation < 16.0 { return 1 }
  ((deviation / 4.0).to_int() else panic("a deviation is finite")) | 1
}

// Walks away from the likeliest count, as two numbers rise and two fall. A count's chance is
// inversely proportional to the factorials of all four.
fn weights(rising: (Int, Int), falling: (Int, Int), stride: Int) -> List<F64> {
  var found = List<F64>(), weight = 1.0
  while weight >= least_weight and (found.size + 1) * stride <= min(falling.0, falling.1) {
    steps = found.size * stride + stride / 2
    gained = (rising.0 + steps + 1, rising.1 + steps + 1)
    weight *= stride_ratio(gained, (falling.0 - steps, falling.1 - steps), stride)
    found.push(weight)
  }

  found
}

// What a stride multiplies the chance by, given the factors that its middle step puts on two of the
// factorials and takes off the other two.
fn stride_ratio(gained: (Int, Int), lost: (Int, Int), stride: Int) -> F64 {
  divisor = F64(gained.0) * F64(gained.1)
  if stride == 1 { return F64(lost.0) * F64(lost.1) / divisor }

  // The two products nearly cancel, so they're subtracted exactly.
  change = F64(i128(lost.0) * lost.1 - i128(gained.0) * gained.1) / divisor
  correction = shortfall(gained.0, stride)
    + shortfall(gained.1, stride)
    - shortfall(lost.0, stride)
    - shortfall(lost.1, stride)
  (F64(stride) * change.log1p() + correction).exp()
}

// How far the logarithms of `count` consecutive numbers add up to less than that many of the middle
// one's. Three terms of the series will do, since the middle is about 16 × count² or more.
fn shortfall(middle: Int, count: Int) -> F64 {
  (square, scale) = (F64(count).powi(2), 1.0 / F64(middle).powi(2))
  second = (3.0 * square - 7.0) / 960.0
  third = (3.0 * square * square - 18.0 * square + 31.0) / 8064.0
  F64(count) * (square - 1.0) * scale * (1.0 / 24.0 + scale * (second + scale * third))
}

// The Fourier transform of the count, measured from the likeliest. It's good for frequencies up to
// 10 over the deviation, beyond which the true one is too small to matter.
pub fn Deal.transform(self, frequency: F64) -> Complex {
  angle = frequency * F64(@stride)
  turn = Complex { real: angle.cos(), imaginary: angle.sin() }
  (above, below) = (power_series(@above, turn), power_series(@below, turn))
  Complex {
    real: (1.0 + above.real + below.real) / @total_weight,
    imaginary: (above.imaginary - below.imaginary) / @total_weight,
  }
}

// The first factor times `turn`, plus the second times its square, and so on.
fn power_series(factors: [F64], turn: Complex) -> Complex {
  var sum = Complex { real: 0.0 }
  for factor in reverse factors { sum = Complex { ..sum, real: sum.real + factor }.times(turn) }
  sum
}
