import ./helpers { Sale, report_across, report_on, row, rows_of, varied_rows }
import ./margins { Margin }
import ./picture { Position, are_near, position_of }
import ./lettering

test "only flagged sellers are named, and a name can't add markup" {
  svg = draw(report_on([
    row("S-17", "toys", 100, 21, name: "<b>Işık & Co\u{1}"),
    row("S-23", "toys", 9900, 979, name: "İpek"),
  ]))

  expect svg.contains("1 of 2 sellers flagged")
  expect svg.contains("1. S-17 &lt;b&gt;Işık &amp; Co\u{fffd}<")
  expect not svg.contains("İpek")
}

test "beyond 20 flagged sellers, the rest are left to the table" {
  var rows = List.filled_by(23, id => row("S-{id}", "toys", 100, 50 + id))
  rows.push(row("giant", "toys", 100_000, 5000))
  svg = draw(report_on(rows))
  expect svg.count("class='flag'") == 20 and svg.contains(">1. S-22<") and svg.contains(">20. S-3<")
  expect svg.contains("See sellers.csv for 3 more flagged sellers.")
  expect_all_in_place(report_on(rows))
}

test "any report can be drawn, with a badge for each flagged seller" (sales: List<Sale>) {
  report = report_on(rows_of(sales))
  svg = draw(report)
  expect svg.count("class='flag'") == report.count(:flagged)
  expect not svg.contains("NaN") and not svg.lower_ascii().contains("inf")
}

fn dot_of(svg: Str, seller: Seller) -> Position {
  position_of(svg, seller.recent.returns, seller.recent.expected)
}

fn expect_all_in_place(report: Report) {
  svg = draw(report)
  colors: List<(Verdict, Text)> = [
    (:flagged, "high"),
    (:within_limits, "usual"),
    (:below_limits, "low"),
  ]
  for (verdict, class) in colors {
    sellers =
      report.sellers.filter(one => one.recent.verdict == verdict and one.recent.expected > 0.0)

    // These dots are rounded to a whole pixel.
    expect are_near(picture.dots(svg, class), sellers.map(seller => dot_of(svg, seller)), 0.7)
  }

  flagged = report.sellers.filter(seller => seller.recent.verdict == :flagged)
  expect_badges(svg, flagged.first_items(20))
  expect_bars(svg, flagged.first_items(20))
  lettering.expect_readable(svg)
}

// Follows each seller's number from the table to its badge, and along the line to their dot.
fn expect_badges(svg: Str, named: [Seller]) {
  (table, leaders) = (picture.table(svg), picture.paths(svg, "leader"))
  (ranks, flags) = (picture.tags(svg, "rank"), picture.tags(svg, "flag"))
  expect [table.size, leaders.size, ranks.size, flags.size] == [named.size; 4]
  for index, seller in named {
    expect table[index][0] == "{index + 1}. {seller.id}"
    expect picture.words(ranks[index]) == "{index + 1}"
    (leader, dot) = (leaders[index], dot_of(svg, seller))
    expect picture.position(ranks[index], "x", "y")
      .is_near(Position { x: leader[2], y: leader[3] + 4.0 })
    expect Position { x: leader[0], y: leader[1] }.is_near(dot)
    expect picture.position(flags[index], "cx", "cy").is_near(dot)
  }
}

fn expect_bars(svg: Str, named: [Seller]) {
  with_bar = named.filter(one => F64(one.recent.limits.high) / one.recent.expected <= 3.0)
  bars = with_bar.map(one => position_of(svg, one.recent.limits.high, one.recent.expected))
  expect picture.bars(svg).size == bars.size and are_near(picture.bars(svg), bars)
  expect are_near(picture.stem_ends(svg), bars + with_bar.map(seller => dot_of(svg, seller)))
}

test "each kind of seller has a dot where the axes say, and a flagged one has their own limit" {
  expect_all_in_place(report_on(varied_rows()))
}

test "in any overview, the dots, badges and limits are where the axes say" (sales: List<Sale>) {
  expect_all_in_place(report_on(rows_of(sales)))
}

test "the outer funnel is that of the widest mix, and the inner one that of the narrowest" {
  report = report_on(varied_rows())
  svg = draw(report)
  (id, class) = each(("just over", "wide"), ("boutique", "band"))
  standing = helpers.find(report, id).recent
  on_limit = position_of(svg, standing.limits.high, standing.expected)
  past_limit = position_of(svg, standing.limits.high + 1, standing.expected)
  expect past_limit.y - 1.0 <= picture.funnel_top(svg, class, on_limit.x) <= on_limit.y + 1.0
}

test "a seller who has most of a category is flagged inside the funnels, and a note says why" {
  report = report_on([row("most", "toys", 9000, 2700), row("rest", "toys", 300, 30)])
  svg = draw(report)
  dot = dot_of(svg, report.flagged()[0])
  expect dot.y > picture.funnel_top(svg, each("wide", "band"), dot.x)
  expect svg.contains(
    "A seller who has much of a category has a tighter limit than the bands show."
  )
}

test "the table has each flagged seller's own numbers" {
  expect picture.table(draw(report_on(varied_rows()))) == [
    ["1. in the strip", "100", "10.0", "20", "31", "3.10×"],
    ["2. three times", "100", "10.0", "20", "30", "3.00×"],
    ["3. just over", "100", "10.0", "20", "21", "2.10×"],
    ["4. limit above the plot", "10", "1.0", "5", "9", "9.00×"],
  ]
}

test "with two periods, the overview gives the date, the four counts and each named seller's trend" {
  svg = draw(
    report_across(
      [
        row("slipped", "toys", 200, 20),
        row("recovered", "toys", 200, 90),
        row("rest", "toys", 9000, 900),
      ],
      [
        row("slipped", "toys", 200, 80),
        row("recovered", "toys", 200, 20),
        row("new", "toys", 100, 40),
        row("rest", "toys", 9000, 900),
      ],
    )
  )

  expect svg.contains("9,500 settled orders since 2026-11-01, as of 2026-12-31")
  expect picture.remarks(svg) == [
    "Compared with 9,400 earlier orders: 1 better, 1 worse, 1 no clear change, 1 not comparable.",
  ]
  expect picture.table(svg).map(cells => cells[..2].join(" / ")) == [
    "1. slipped / Trend: worse (80 returns, steady range 37 to 63)",
    "2. new / Trend: not comparable",
  ]
}

test "with a margin, both funnels level off at it, and a note says what it means" {
  (margin, ratio) = each((5, 1.05), (20, 1.2), (100, 2.0))
  (svg, plain) = (draw(report_on(varied_rows(), margin: margin)), draw(report_on(varied_rows())))
  for class in ["wide", "band"] { picture.expect_raised(svg, plain, class, ratio) }
  expect svg.contains("a margin of {margin}%, measured against other sellers")
  expect svg.contains("both beyond luck and more than that margin above expected.")
}

test "with any margin, the bars are at the limits that decide" (sales: List<Sale>, margin: Margin) {
  expect_all_in_place(report_on(rows_of(sales), margin: margin))
}

test "a trade name in capitals doesn't run into the number of orders" {
  name = "MARMARA HOME MODA DEKORASYON PAZARLAMA A.Ş."
  report = report_on([
    row("17", "Giyim", 125_000, 40_000, name: name),
    row("18", "Giyim", 1_000_000, 100_000),
  ])

  expect summary.to_lines(report)[2]
    == "  17 {name}: 40,000 returns, expected 15,555.6, limit 15,896"
  texts = lettering.all_in(picture.table_rows(draw(report))[0])
  orders = texts.find_where(text => text.words == "125,000") else panic("the orders are shown")
  expect texts[..orders].all(line => line.right + 8.0 <= texts[orders].left)
  expect texts[..orders].map(line => line.words).join(" ") == "1. 17 {name}"
}

fn expect_whole_and_clear(id: Str, name: Str) {
  for orders in [100, 200_000_000_000] {
    rows = [
      row(id, "toys", orders, orders, name: name),
      row("next", "toys", 50, 50),
      row("rest", "toys", orders, 0),
    ]
    for svg in [draw(report_on(rows)), draw(report_across(rows, rows))] {
      lettering.expect_whole_and_clear(svg, "1. {id} {name}")
      lettering.expect_readable(svg)
    }
  }
}

test "any identifier and name are whole, and clear of the numbers and the trend" (
  id: List<u8>,
  name: List<u8>,
) {
  for times in [1, 9] {
    expect_whole_and_clear("a{lettering.name_from(id)}", lettering.name_from(name).repeat(times))
  }
}

test "an identifier and a name that are one long word are whole, and clear of the numbers" {
  word = lettering.pieces[each(1..lettering.pieces.size)].repeat(200)
  expect_whole_and_clear(word, word)
}

test "no number runs into another, however long they are or however wide the axis is" {
  (orders, large) = (10.pow(each(3..=11)), 10.pow(each(1..=11)))
  lettering.expect_readable(draw(report_on([
    row("tiny", "bread", 2, 2),
    row("baker", "bread", orders, 0),
    row("large", "toys", large, large),
    row("rest", "toys", large, 0),
  ])))
}
