// How many returns a seller may have, if they're allowed a margin over other sellers' return rates.
// This uses exact fractions, since floats can fall just short of a whole number that's allowed.
import ./expected_returns { exact_expected }
import ./tallies { Tally }

// A percentage of the part of a seller's expected returns that comes from other sellers' returns.
// Their own don't count, or a seller who fills a category would set their own margin.
pub type Margin = Int where 0 <= it <= 100

// The expected returns plus the margin, rounded down.
pub fn allowance(tallies: [Tally], margin: Margin) -> Int {
  spec exact = exact_expected(tallies)
  claim result
    == (100 * exact.all.value() + margin * exact.from_rivals.value())
      / (100 * exact.denominator.value())

  expected = exact_expected(tallies)
  hundredths = expected.all.mul_int(100).add(expected.from_rivals.mul_int(margin))
  division =
    hundredths.div_rem_floor(expected.denominator.mul_int(100)) else panic("a category has orders")
  division.quotient.to_int() else panic("it's at most twice the orders")
}

pub proof fn larger_allows_more(tallies: [Tally], smaller: Margin, larger: Margin) {
  require smaller <= larger
  require allowance(tallies, smaller) returns _, allowance(tallies, larger) returns _
  claim allowance(tallies, smaller) <= allowance(tallies, larger)
}

pub proof fn one_category_allows(tallies: [Tally], margin: Margin) {
  require tallies.size == 1, allowance(tallies, margin) returns _
  claim (tallies[0].own.returns <= allowance(tallies, margin)) == tallies[0].is_near_rivals(margin)
}
