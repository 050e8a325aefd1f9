// How many returns a margin over the expected ones allows. This uses exact fractions, since floats
// would put 800 plus 15% just under 920.
import big { Integer }
import ./luck { Batch }

// A percentage of expected returns.
pub type Margin = Int where 0 <= it <= 100

type Fraction { numerator: Integer, denominator: Integer }
  claim @numerator.value() >= 0 and @denominator.value() > 0

// The expected returns plus the margin, rounded down.
pub fn allowance(batches: [Batch], margin: Margin) -> Int {
  claim result
    == exact_expected(batches).numerator.value() * (100 + margin)
      / (exact_expected(batches).denominator.value() * 100)

  expected = exact_expected(batches)
  division = expected.numerator.mul_int(100 + margin)
      .div_rem_floor(expected.denominator.mul_int(100))
    else panic("a category has orders")
  division.quotient.to_int() else panic("it's at most twice the orders")
}

pub proof fn larger_allows_more(batches: [Batch], smaller: Margin, larger: Margin) {
  require smaller <= larger
  require allowance(batches, smaller) returns _, allowance(batches, larger) returns _
  claim allowance(batches, smaller) <= allowance(batches, larger)
}

// The denominator grows with each category, so adding them by halves is much quicker than in turn.
fn exact_expected(batches: [Batch]) -> Fraction {
  match batches {
    [] => Fraction.new(0, 1)
    [batch] => Fraction.new(i128(batch.orders) * batch.category.returns, batch.category.orders)
    else => {
      half = batches.size / 2
      exact_expected(batches[..half]).plus(exact_expected(batches[half..]))
    }
  }
}

fn Fraction.new(numerator: i128, denominator: Int) -> Fraction {
  require numerator >= 0, denominator > 0

  Fraction { numerator: Integer.from_i128(numerator), denominator: Integer.from_int(denominator) }
}

fn Fraction.plus(self, other: Fraction) -> Fraction {
  Fraction {
    numerator: @numerator.mul(other.denominator).add(other.numerator.mul(@denominator)),
    denominator: @denominator.mul(other.denominator),
  }
}
