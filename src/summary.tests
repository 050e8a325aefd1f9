import ./helpers { Aisle, Sale, report_across, rows_of }

fn has_one_seller(sales: [Sale], aisle: Aisle) -> Bool {
  there = sales.filter(sale => sale.category == aisle and (sale.kept > 0 or sale.returned > 0))
  Set.of(there.map(sale => sale.seller)).size == 1
}

test "each category that has one seller in either period is named once, and no other" (
  earlier: List<Sale>,
  recent: List<Sale>,
) {
  var now = List<Text>(), before = List<Text>()
  for aisle in Aisle.all {
    start = "Only one seller has settled orders in \"{aisle.name}\""
    if has_one_seller(recent.filter(sale => not sale.is_open), aisle) {
      now.push("{start}, so nothing is compared there.")
    } else if has_one_seller(earlier, aisle) {
      before.push("{start} before 2026-11-01, so nothing is compared there.")
    }
  }

  lines = to_lines(report_across(rows_of(earlier), rows_of(recent)))
  expect lines.filter(line => line.starts_with("Only one seller")) == now + before
}
