// Adds up a seller's expected returns: quickly in floats, or as an exact fraction where a float
// could round the wrong way.
import big { Integer }
import ./tallies { Tally }

// This is near enough for a ratio, a dot or a few digits.
pub fn approximate(tallies: [Tally]) -> F64 { tallies.sum(tally => tally.batch().expected()) }

// Expected returns, and the part of them that comes from other sellers, over one denominator.
pub type Expected {
  pub readonly all: Integer,
  pub readonly from_rivals: Integer,
  pub readonly denominator: Integer,
}
  claim @all.value() >= 0 and @from_rivals.value() >= 0 and @denominator.value() > 0

// The denominator grows with each category, so adding them by halves is much quicker than in turn.
pub fn exact_expected(tallies: [Tally]) -> Expected {
  match tallies {
    [] => Expected(0, 0, 1)
    [tally] => Expected(
      i128(tally.own.orders) * tally.marketplace.returns,
      i128(tally.own.orders) * tally.rivals().returns,
      tally.marketplace.orders,
    )
    else => {
      half = tallies.size / 2
      exact_expected(tallies[..half]).plus(exact_expected(tallies[half..]))
    }
  }
}

fn Expected.new(all: i128, from_rivals: i128, denominator: Int) -> Expected {
  require all >= 0, from_rivals >= 0, denominator > 0

  Expected {
    all: Integer.from_i128(all),
    from_rivals: Integer.from_i128(from_rivals),
    denominator: Integer.from_int(denominator),
  }
}

fn Expected.plus(self, other: Expected) -> Expected {
  Expected {
    all: @all.mul(other.denominator).add(other.all.mul(@denominator)),
    from_rivals: @from_rivals.mul(other.denominator).add(other.from_rivals.mul(@denominator)),
    denominator: @denominator.mul(other.denominator),
  }
}

// The whole number nearest to the expected returns. A half goes up.
pub fn nearest(tallies: [Tally]) -> Int {
  // A fraction is slow for very many categories, so floats decide wherever they can.
  nearest_by_floats(tallies) else exact_expected(tallies).nearest()
}

// There's none if the sum is too near a half for floats to tell. The error of `approximate` grows
// with the categories times the total, and would often be too large. So this adds the terms' whole
// parts separately, which loses nothing.
fn nearest_by_floats(tallies: [Tally]) -> Int? {
  terms = tallies.map(tally => tally.batch().expected())
  (whole, rest) = (terms.sum(term => term.floor()), terms.sum(term => term - term.floor()))

  // Each of the n terms was rounded twice, so together they're off by up to epsilon × (whole + n).
  // The rest stays below n, so each of its n additions loses less than epsilon × n / 2. This is
  // more than all of that.
  most_error = 2.0 * F64.epsilon() * (whole + F64(tallies.size).powi(2))
  if (rest - rest.floor() - 0.5).abs() <= most_error { return none }
  (whole + rest.round()).to_int() else panic("expected returns are finite")
}

fn Expected.nearest(self) -> Int {
  division = @all.mul_int(2).add(@denominator).div_rem_floor(@denominator.mul_int(2))
    else panic("a category has orders")
  division.quotient.to_int() else panic("it's at most the orders")
}
