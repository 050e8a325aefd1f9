// The number formats and notes that the staff's report and the sellers' copies share.
import ./expected_returns
import ./luck { Limits }
import ./margins { Margin }
import ./tallies { Tally }

pub fn range(limits: Limits) -> Text { "{limits.low.with_commas()} to {limits.high.with_commas()}" }

pub fn counted(count: Int, noun: Str) -> Text {
  "{count.with_commas()} {noun}{if count == 1 { "" } else { "s" }}"
}

// A number with this many places, or as many more as it takes to reach its first digit.
pub fn decimal(number: F64, least_places: Int) -> Text {
  var places = least_places
  while 0.0 < number < F64.from_decimal(1, -places) { places += 1 }
  number.to_fixed(places)
}

expect [0.0, 0.00062, 0.01, 2.1].map(number => decimal(number, 2))
  == ["0.00", "0.0006", "0.01", "2.10"]

pub fn percent(rate: F64) -> Text { "{decimal(rate * 100.0, 1)}%" }

// Expected returns that round to this many or more are shown as a whole number.
const least_without_decimals = 100_000

// The returns that are expected of these tallies, with more places if they're few.
pub fn estimate(tallies: [Tally]) -> Text {
  expected = expected_returns.approximate(tallies)
  if expected < 1.0 { return decimal(expected, 2) }
  tenths = (expected * 10.0).round().to_int() else panic("expected returns are finite")
  whole = tenths / 10
  if whole >= least_without_decimals { return expected_returns.nearest(tallies).with_commas() }
  "{whole.with_commas()}.{tenths % 10}"
}

// For the small print of every picture.
pub fn margin_notes(margin: Margin) -> List<Text> {
  if margin == 0 { return [] }
  [
    "There's a margin of {margin}%, measured against other sellers: it's {margin}% of the part of a seller's expected returns that comes from other sellers' returns.",
    "A seller is flagged only if their returns are both beyond luck and more than that margin above expected. A category that nobody else sells gets no margin.",
  ]
}
