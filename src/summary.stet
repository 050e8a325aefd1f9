// The report in words and as a table, for the marketplace's own staff.
import csv
import printf
import ./ledger { Period }
import ./standings { Report, Seller, Standing }
import ./trends { Direction }
import ./wording { counted, decimal, estimate, range }

const columns: List<Text> = [
  "seller_id", "seller_name", "verdict", "orders", "returns", "expected", "ratio", "lower_limit",
  "upper_limit", "orders_left_out",
]

// These follow if there are two periods.
const trend_columns: List<Text> = [
  "earlier_verdict", "earlier_orders", "earlier_returns", "earlier_ratio", "steady_low",
  "steady_high", "trend",
]

pub fn to_csv(report: Report) -> Text {
  // Identifiers and names are words, or a spreadsheet would show seller 007 as seller 7.
  var writer = csv.Writer.for_people(',', [:words, :words], line_ending: :lf)
  if report.terms.has_periods() {
    writer.write_row(columns + trend_columns)
    for seller in report.sellers { writer.write_row(cells(seller) + trend_cells(seller)) }
  } else {
    writer.write_row(columns)
    for seller in report.sellers { writer.write_row(cells(seller)) }
  }

  // Without the byte-order mark, Excel garbles Turkish letters.
  "\u{feff}{writer.take_text()}"
}

fn cells(seller: Seller) -> List<Text> {
  standing = seller.recent
  [
    seller.id,
    seller.name,
    standing.verdict.words,
    "{standing.orders}",
    "{standing.returns}",
    decimal(standing.expected, 2),
    ratio_cell(standing),
    "{standing.limits.low}",
    "{standing.limits.high}",
    "{seller.open_orders}",
  ]
}

fn trend_cells(seller: Seller) -> List<Text> {
  earlier = seller.earlier
  trend = seller.trend
  [
    earlier.verdict.words,
    "{earlier.orders}",
    "{earlier.returns}",
    ratio_cell(earlier),
    trend.steady.map(steady => "{steady.low}") else "",
    trend.steady.map(steady => "{steady.high}") else "",
    trend.direction.words,
  ]
}

fn ratio_cell(standing: Standing) -> Text {
  standing.ratio().map(ratio => decimal(ratio, 2)) else ""
}

pub fn headline(report: Report) -> Text {
  judged = report.sellers.size - report.count(:no_settled_orders) - report.count(:not_compared)
  margin = report.terms.margin
  ending = if margin > 0 { ", with a margin of {margin}%" } else { "" }
  "{report.count(:flagged).with_commas()} of {counted(judged, "seller")} flagged for coaching{ending}"
}

pub fn coverage(report: Report) -> Text {
  settled = report.sellers.sum(seller => seller.recent.orders)
  open = report.sellers.sum(seller => seller.open_orders)
  window = report.terms.window
  start = if window.since is some(since) { " since {since}," } else { "" }
  "{counted(settled, "settled order")}{start} as of {window.as_of}, leaving out {open.with_commas()}"
    + " still within the {window.days}-day return window"
}

pub fn trend_counts(report: Report) -> Text {
  orders = report.sellers.sum(seller => seller.earlier.orders)
  counts = Direction.all.map(direction => {
    count = report.sellers.count(seller => seller.trend.direction == direction)
    "{count.with_commas()} {direction.words}"
  })

  "Compared with {counted(orders, "earlier order")}: {counts.join(", ")}"
}

pub fn trend_of(seller: Seller) -> Text {
  words = seller.trend.direction.words
  steady = seller.trend.steady else return words
  "{words} ({counted(seller.recent.returns, "return")}, steady range {range(steady)})"
}

pub fn to_lines(report: Report) -> List<Text> {
  var lines: List<Text> = ["{coverage(report)}.", "{headline(report)}."]
  for seller in report.flagged() {
    standing = seller.recent
    lines.push(
      "  {seller.label()}: {counted(standing.returns, "return")}, expected {estimate(standing.tallies)},"
        + " limit {standing.limits.high.with_commas()}"
    )
  }

  lines += lone_category_lines(report)
  if report.terms.has_periods() { lines += trend_lines(report) }
  lines.map(line => printf.replace_control_chars(line))
}

fn trend_lines(report: Report) -> List<Text> {
  var lines: List<Text> = ["{trend_counts(report)}."]
  for seller in report.sellers {
    (before, now) = (seller.earlier.verdict, seller.recent.verdict)
    if before == :flagged or now == :flagged {
      lines.push("  {seller.label()}: {before.words} before, {now.words} now; {trend_of(seller)}")
    }
  }

  lines
}

// A misspelled category shows up here too.
fn lone_category_lines(report: Report) -> List<Text> {
  recent = lone_categories(report, :recent)
  var places = recent.map(category => "\"{category}\"")
  if report.terms.window.since is some(since) {
    named = Set.of(recent)
    for category in lone_categories(report, :earlier) {
      if not named.has(category) { places.push("\"{category}\" before {since}") }
    }
  }

  places.map(
    place => "Only one seller has settled orders in {place}, so nothing is compared there."
  )
}

fn lone_categories(report: Report, period: Period) -> List<Text> {
  report.sellers
    .flat_map(seller => seller.standing_in(period).tallies.filter(tally => tally.is_lone()))
    .map(tally => tally.category)
    .sorted()
}
