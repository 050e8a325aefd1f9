import ./helpers { Sale, find, report_on, row }
import ./ledger { Row }

fn copy_for(id: Str, rows: [Row]) -> Text {
  report = report_on(rows)
  draw(find(report, id), report.terms, Crowd(report.points()))
}

test "a copy says how its seller did, and why" {
  rows = [
    row("S-17", "toys", 100, 21, name: "Işık & Co"),
    row("S-17", "toys", 1, 1, date: "2026-12-30"),
    row("S-18", "toys", 100, 20),
    row("S-19", "toys", 100, 1),
    row("S-20", "toys", 9700, 958),
    row("S-21", "toys", 5, 0, date: "2026-12-30"),
    row("S-22", "bread", 5, 0),
  ]

  flagged = copy_for("S-17", rows)
  expect flagged.contains("<title>S-17 Işık &amp; Co</title>")
  expect flagged.contains(
    "Flagged for coaching. You had 21 returns, over your limit of 20. We expected 10.0."
  )
  expect flagged.contains("leaves out 1 order of yours") and flagged.contains(">You: 2.10×<")
  expect flagged.contains(">toys<")
    and flagged.contains(">10.0%<")
    and not flagged.contains("bread")
  expect copy_for("S-18", rows)
    .contains("Not flagged. You had 20 returns, within your limit of 20. We expected 10.0.")
  expect copy_for("S-19", rows)
    .contains("Not flagged. You had 1 return, which is unusually few. We expected 10.0.")
  expect copy_for("S-21", rows).contains("too early to compare")
  expect copy_for("S-22", rows).contains("nothing to compare")
}

test "a copy is the same to the byte, whatever the others are called" (
  sales: List<Sale>,
  own: Sale,
) {
  id = own.seller.name
  rows = (sales + [own]).map(sale => sale.row())
  renamed = rows.map(one => {
    if one.seller_id == id { return one }
    Row { ..one, seller_id: "{255 - one.seller_id[0]}", seller_name: "Rival" }
  })

  expect copy_for(id, rows) == copy_for(id, renamed.reversed())
}

test "a copy gives its seller's verdict" (sales: List<Sale>, own: Sale) {
  rows = (sales + [own]).map(sale => sale.row())
  is_flagged = find(report_on(rows), own.seller.name).standing.verdict == :flagged
  svg = copy_for(own.seller.name, rows)
  expect svg.contains("Flagged for coaching") == is_flagged
    and svg.contains("Not flagged") != is_flagged
  expect svg.contains("class='flag'") == is_flagged
  expect not svg.contains("NaN") and not svg.lower_ascii().contains("inf")
}

test "a tiny shop that's above the plot is told that it's within its limit" {
  svg = copy_for("tiny", [row("tiny", "toys", 2, 1), row("rest", "toys", 998, 99)])
  expect svg.contains(">You: 5.00×, within your limit<")
}
