// How many returns a margin over the expected ones allows. This uses exact fractions, since floats
// would put 800 plus 15% just under 920.
import big { Integer }
import ./standings { Line }

// A percentage of the part of a seller's expected returns that comes from other sellers' returns.
// Their own don't count, or a seller who fills a category would set their own margin.
pub type Margin = Int where 0 <= it <= 100

// Expected returns, and the part of them that comes from other sellers, over one denominator.
type Expected { all: Integer, from_rivals: Integer, denominator: Integer }
  claim @all.value() >= 0 and @from_rivals.value() >= 0 and @denominator.value() > 0

// The expected returns plus the margin, rounded down.
pub fn allowance(lines: [Line], margin: Margin) -> Int {
  spec exact = exact_expected(lines)
  claim result
    == (100 * exact.all.value() + margin * exact.from_rivals.value())
      / (100 * exact.denominator.value())

  expected = exact_expected(lines)
  hundredths = expected.all.mul_int(100).add(expected.from_rivals.mul_int(margin))
  division =
    hundredths.div_rem_floor(expected.denominator.mul_int(100)) else panic("a category has orders")
  division.quotient.to_int() else panic("it's at most twice the orders")
}

pub proof fn larger_allows_more(lines: [Line], smaller: Margin, larger: Margin) {
  require smaller <= larger
  require allowance(lines, smaller) returns _, allowance(lines, larger) returns _
  claim allowance(lines, smaller) <= allowance(lines, larger)
}

pub proof fn one_category_allows(lines: [Line], margin: Margin) {
  require lines.size == 1, allowance(lines, margin) returns _
  claim (lines[0].own.returns <= allowance(lines, margin)) == lines[0].is_near_rivals(margin)
}

// The denominator grows with each category, so adding them by halves is much quicker than in turn.
fn exact_expected(lines: [Line]) -> Expected {
  match lines {
    [] => Expected(0, 0, 1)
    [line] => Expected(
      i128(line.own.orders) * line.marketplace.returns,
      i128(line.own.orders) * line.rivals().returns,
      line.marketplace.orders,
    )
    else => {
      half = lines.size / 2
      exact_expected(lines[..half]).plus(exact_expected(lines[half..]))
    }
  }
}

fn Expected.new(all: i128, from_rivals: i128, denominator: Int) -> Expected {
  require all >= 0, from_rivals >= 0, denominator > 0

  Expected {
    all: Integer.from_i128(all),
    from_rivals: Integer.from_i128(from_rivals),
    denominator: Integer.from_int(denominator),
  }
}

fn Expected.plus(self, other: Expected) -> Expected {
  Expected {
    all: @all.mul(other.denominator).add(other.all.mul(@denominator)),
    from_rivals: @from_rivals.mul(other.denominator).add(other.from_rivals.mul(@denominator)),
    denominator: @denominator.mul(other.denominator),
  }
}
