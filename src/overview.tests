import ./helpers { Sale, report_on, row }

test "only flagged sellers are named, and a name can't add markup" {
  svg = draw(report_on([
    row("S-17", "toys", 100, 21, name: "<b>Işık & Co\u{1}"),
    row("S-23", "toys", 9900, 979, name: "İpek"),
  ]))

  expect svg.contains("1 of 2 sellers flagged")
  expect svg.contains("1. S-17 &lt;b&gt;Işık &amp; Co\u{fffd}<")
  expect not svg.contains("İpek")
}

test "beyond 20 flagged sellers, the rest are left to the table" {
  var rows = List.filled_by(23, id => row("S-{id}", "toys", 100, 50 + id))
  rows.push(row("giant", "toys", 100_000, 5000))
  svg = draw(report_on(rows))
  expect svg.count("class='flag'") == 20 and svg.contains(">1. S-22<") and svg.contains(">20. S-3<")
  expect svg.contains("See sellers.csv for 3 more flagged sellers.")
}

test "any report can be drawn, with a badge for each flagged seller" (sales: List<Sale>) {
  report = report_on(sales.map(sale => sale.row()))
  svg = draw(report)
  expect svg.count("class='flag'") == report.count(:flagged)
  expect not svg.contains("NaN") and not svg.lower_ascii().contains("inf")
}
