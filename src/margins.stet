// How many returns a seller may have, if they're allowed a margin over other sellers' return rates.
// This uses exact fractions, since floats can fall just short of a whole number that's allowed.
import ./expected_returns { exact_expected }
import ./standings { Line }

// A percentage of the part of a seller's expected returns that comes from other sellers' returns.
// Their own don't count, or a seller who fills a category would set their own margin.
pub type Margin = Int where 0 <= it <= 100

// The expected returns plus the margin, rounded down.
pub fn allowance(lines: [Line], margin: Margin) -> Int {
  spec exact = exact_expected(lines)
  claim result
    == (100 * exact.all.value() + margin * exact.from_rivals.value())
      / (100 * exact.denominator.value())

  expected = exact_expected(lines)
  hundredths = expected.all.mul_int(100).add(expected.from_rivals.mul_int(margin))
  division =
    hundredths.div_rem_floor(expected.denominator.mul_int(100)) else panic("a category has orders")
  division.quotient.to_int() else panic("it's at most twice the orders")
}

pub proof fn larger_allows_more(lines: [Line], smaller: Margin, larger: Margin) {
  require smaller <= larger
  require allowance(lines, smaller) returns _, allowance(lines, larger) returns _
  claim allowance(lines, smaller) <= allowance(lines, larger)
}

pub proof fn one_category_allows(lines: [Line], margin: Margin) {
  require lines.size == 1, allowance(lines, margin) returns _
  claim (lines[0].own.returns <= allowance(lines, margin)) == lines[0].is_near_rivals(margin)
}
