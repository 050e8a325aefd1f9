import ./helpers { Aisle, Sale, find, report_across, report_on, row, rows_of }
import ./overview
import ./picture
import ./private_copy

fn has_one_seller(sales: [Sale], aisle: Aisle) -> Bool {
  there = sales.filter(sale => sale.category == aisle and (sale.kept > 0 or sale.returned > 0))
  Set.of(there.map(sale => sale.seller)).size == 1
}

test "each category that has one seller in either period is named once, and no other" (
  earlier: List<Sale>,
  recent: List<Sale>,
) {
  var now = List<Text>(), before = List<Text>()
  for aisle in Aisle.all {
    start = "Only one seller has settled orders in \"{aisle.name}\""
    if has_one_seller(recent.filter(sale => not sale.is_open), aisle) {
      now.push("{start}, so nothing is compared there.")
    } else if has_one_seller(earlier, aisle) {
      before.push("{start} before 2026-11-01, so nothing is compared there.")
    }
  }

  lines = to_lines(report_across(rows_of(earlier), rows_of(recent)))
  expect lines.filter(line => line.starts_with("Only one seller")) == now + before
}

// Both periods have this many, and a file may have a trillion.
type ManyOrders = Int where 300_000 <= it <= 499_999_999_000

// The seller has all but one of the gowns, and about half came back. So their expected returns are
// near a half, and for the largest counts they're nearer than a float can tell.
fn expect_nearest_everywhere(orders: ManyOrders, returns: Int) {
  rows = [
    row("own", "gowns", orders - 1, returns),
    row("rival", "gowns", 1, 0),
    row("own", "toys", 100, 90),
    row("rival", "toys", 900, 10),
  ]

  nearest = Int((2 * i128(orders - 1) * returns + orders) / (2 * orders))
  in_all = (nearest + 10).with_commas()
  report = report_across(rows, rows)
  expect to_lines(report)[2].contains(" expected {in_all}, ")
  expect picture.table(overview.draw(report))[0][3] == in_all

  crowd = private_copy.Crowd.of(report)
  svg = private_copy.draw(find(report, "own"), report.terms, crowd)
  expect svg.contains("We expected {in_all}.") and svg.contains("then, and we expected {in_all}.")
  expect picture.table(svg).map(cells => cells[3]) == [nearest.with_commas(), "10.0", in_all]
}

test "expected returns that are shown with no decimals are the nearest whole number" (
  orders: ManyOrders,
  past_half: i16,
) {
  expect_nearest_everywhere(orders, orders / 2 + past_half)
}

test "expected returns just either side of a half are rounded rightly, and a half itself goes up" {
  orders = 4 * 10.pow(each(5..=11)) + each(0, 1)
  expect_nearest_everywhere(orders, orders / 2 + each(-1..=1))
}

// The number that's shown is right to at least its first digit.
fn expect_about(shown: Str, exact: F64) {
  expect shown.to_float() is some(number) and (number - exact).abs() <= exact / 3.0
}

test "every output shows expected returns and rates, however small they are" {
  total = 10.pow(each(3..=12))
  report = report_on([row("a", "bread", 3, 2), row("b", "bread", total - 3, 0)])
  rate = 2.0 / F64(total)
  expected = 3.0 * rate

  expect_about(csv.rows(to_csv(report), ',')[1][5], expected)
  expect_about(to_lines(report)[2].words().list()[4].trim_suffix(","), expected)
  expect_about(picture.table(overview.draw(report))[0][2], expected)
  svg = private_copy.draw(find(report, "a"), report.terms, private_copy.Crowd.of(report))
  for cells in picture.table(svg) {
    expect_about(cells[2].trim_suffix("%"), 100.0 * rate)
    expect_about(cells[3], expected)
  }
}

test "the lines on trends have commas and singulars" {
  few = report_across([row("a", "toys", 1, 0)], [row("a", "toys", 1, 0)])
  expect trend_counts(few).starts_with("Compared with 1 earlier order: ")
  rows = List.filled_by(1000, id => row("{id}", "toys", 5, 0))
    + [row("one", "toys", 1, 1), row("all", "gowns", 2000, 2000), row("rival", "gowns", 2000, 0)]
  expect to_lines(report_across(rows, rows)).last_items(3) == [
    "Compared with 9,001 earlier orders: 0 better, 0 worse, 1,003 no clear change, 0 not comparable.",
    "  all: flagged before, flagged now; no clear change (2,000 returns, steady range 2,000 to 2,000)",
    "  one: flagged before, flagged now; no clear change (1 return, steady range 1 to 1)",
  ]
}
