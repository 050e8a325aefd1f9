import ./helpers { Sale, find, report_across, report_on, row, rows_of, varied_rows }
import ./ledger { Row }
import ./lettering { Lettering }
import ./picture { Position, are_near, origin_of, position_of }
import ./summary
import ./tallies { Tally }

fn copy_for(id: Str, rows: [Row], margin: Margin = 0) -> Text {
  report = report_on(rows, margin: margin)
  draw(find(report, id), report.terms, Crowd.of(report))
}

test "a copy says how its seller did, and why" {
  rows = [
    row("S-17", "toys", 100, 21, name: "Işık & Co"),
    row("S-17", "toys", 1, 1, date: "2026-12-30"),
    row("S-18", "toys", 100, 20),
    row("S-19", "toys", 100, 1),
    row("S-20", "toys", 9700, 958),
    row("S-21", "toys", 5, 0, date: "2026-12-30"),
    row("S-22", "bread", 5, 0),
    row("S-23", "bread", 5, 0),
  ]

  flagged = copy_for("S-17", rows)
  expect flagged.contains("<title>S-17 Işık &amp; Co</title>")
  expect flagged.contains(
    "Flagged for coaching. You had 21 returns, over your limit of 20. We expected 10.0."
  )
  expect flagged.contains("leaves out 1 order of yours") and flagged.contains(">You: 2.10×<")
  expect flagged.contains(">toys<")
    and flagged.contains(">10.0%<")
    and not flagged.contains("bread")
  expect copy_for("S-18", rows)
    .contains("Not flagged. You had 20 returns, within your limit of 20. We expected 10.0.")
  expect copy_for("S-19", rows)
    .contains("Not flagged. You had 1 return, which is unusually few. We expected 10.0.")
  expect copy_for("S-21", rows).contains("too early to compare")
  expect copy_for("S-22", rows).contains("nothing to compare")
}

test "a copy is the same to the byte, whatever the others are called" (
  sales: List<Sale>,
  own: Sale,
) {
  id = own.seller.name
  rows = rows_of(sales + [own])
  renamed = rows.map(one => {
    if one.seller_id == id { return one }
    Row { ..one, seller_id: "{255 - one.seller_id[0]}", seller_name: "Rival" }
  })

  expect copy_for(id, rows) == copy_for(id, renamed.reversed())
}

test "a copy gives its seller's verdict" (sales: List<Sale>, own: Sale) {
  rows = rows_of(sales + [own])
  is_flagged = find(report_on(rows), own.seller.name).recent.verdict == :flagged
  svg = copy_for(own.seller.name, rows)
  expect svg.contains("Flagged for coaching") == is_flagged
    and svg.contains("Not flagged") != is_flagged
  expect svg.contains("class='flag'") == is_flagged
  expect not svg.contains("NaN") and not svg.lower_ascii().contains("inf")
}

test "a tiny shop that's above the plot is told that it's within its limit" {
  svg = copy_for("tiny", [row("tiny", "toys", 2, 1), row("rest", "toys", 998, 99)])
  expect svg.contains(">You: 5.00×, within your limit<")
}

test "a seller of goods that seldom come back isn't told that none were expected" {
  svg = copy_for("tiny", [row("tiny", "bread", 3, 1), row("rest", "bread", 99_997, 19)])
  expect svg.contains("You had 1 return, over your limit of 0. We expected 0.0006.")
  expect picture.table(svg)[0] == ["bread", "3", "0.02%", "0.0006", "1"]
}

// The large dots that have a label beside them, which the key's doesn't.
fn own_dots(svg: Str) -> List<Position> {
  svg.split_text("<g").filter(group => group.contains(">You: ")).map(origin_of)
}

fn hollow_dots(svg: Str) -> List<Position> {
  svg.split_text("<g")
    .filter(group => group.contains("class='earlier'") and not group.contains(">You before "))
    .map(origin_of)
}

fn has_dot(standing: Standing) -> Bool {
  standing.expected > 0.0 and standing.verdict != :not_compared
}

fn expect_all_in_place(report: Report) {
  crowd = Crowd.of(report)
  plotted = report.sellers.map(seller => seller.recent).filter(has_dot)
  for seller in report.sellers {
    svg = draw(seller, report.terms, crowd)
    expect_own_marks(svg, seller.recent)
    expect_band_agrees(svg, seller.recent)
    expect_earlier_marks(svg, seller.earlier)
    expect_label_names_own_dot(svg)
    lettering.expect_readable(svg)
    if svg.contains("There&#39;s no band") {
      expect_band_would_mislead(svg, seller.recent, report.terms, crowd.axes)
    }

    // The crowd is all there, and rounded to 4 pixels so that exact counts can't be read from it.
    dots = picture.dots(svg, "crowd")
    expect are_near(dots, plotted.map(one => position_of(svg, one.returns, one.expected)), 2.2)
    expect dots.all(dot => dot.x.floor_mod(4.0) == 0.0 and dot.y.floor_mod(4.0) == 0.0)
    expect_round_axis_around(svg, dots + own_dots(svg) + hollow_dots(svg))
  }
}

// Both ends are at 1, 2 or 5 times a power of ten.
fn expect_round_axis_around(svg: Str, dots: [Position]) {
  axis = picture.tags(svg, "even")[0]
  (left, right) = (picture.numbers(axis, "x1")[0], picture.numbers(axis, "x2")[0])
  expect dots.all(dot => left < dot.x < right)
  for end in [left, right] {
    power = picture.expected_at(svg, end).log10()
    expect [1.0, 2.0, 5.0, 10.0].any(
      digit => 10.0.pow(power.floor_mod(1.0)).is_near(digit, digit / 100.0)
    )
  }
}

fn expect_own_marks(svg: Str, standing: Standing) {
  (dots, bars) = (own_dots(svg), picture.bars(svg))
  if not has_dot(standing) {
    expect dots.is_empty() and bars.is_empty()
    return
  }

  dot = position_of(svg, standing.returns, standing.expected)
  expect dots.size == 1 and dots[0].is_near(dot)
  if F64(standing.limits.high) / standing.expected > 3.0 {
    expect bars.is_empty()
    return
  }

  bar = position_of(svg, standing.limits.high, standing.expected)
  expect bars.size == 1 and bars[0].is_near(bar)
  expect are_near(picture.stem_ends(svg), [dot, bar])

  // The dot is never on the wrong side of the bar. A lower y is higher on the page.
  expect if standing.verdict == :flagged { dots[0].y <= bars[0].y } else { dots[0].y >= bars[0].y }
}

// A copy with a dot has a band that agrees with its verdict, and a key to it, or says why it
// hasn't.
fn expect_band_agrees(svg: Str, standing: Standing) {
  has_band = svg.contains("<polygon")
  expect svg.contains("Usual for a mix like yours") == has_band
  expect svg.contains("There&#39;s no band") == (has_dot(standing) and not has_band)
  if has_band {
    expect is_above_band(svg, own_dots(svg)[0]) == (standing.verdict == :flagged)
  }
}

// The band is cut off at the top of the plot.
fn is_above_band(svg: Str, dot: Position) -> Bool {
  dot.y < max(picture.funnel_top(svg, "band", dot.x), position_of(svg, 3, 1.0).y) - 1e-9
}

fn expect_band_would_mislead(svg: Str, standing: Standing, terms: Terms, axes: Axes) {
  rate = standing.mix_rate() else panic("the seller has a dot")
  dot = own_dots(svg)[0]
  funnel = axes.funnel(rate, terms.odds, terms.margin)
  edge = picture.funnel_top(funnel.draw("band").text(), "band", dot.x)
  (top, bottom) = (position_of(svg, 3, 1.0).y, position_of(svg, 0, 1.0).y)
  if standing.verdict == :flagged {
    // A dot in the strip stands for a ratio that's further up.
    expect px(bottom + (top - bottom) * F64(standing.returns) / standing.expected / 3.0)
      >= edge - 1e-9
  } else {
    expect dot.y < max(edge, top)
  }
}

// An earlier dot is in place, with a key and a line to any present dot, or the copy says why not.
fn expect_earlier_marks(svg: Str, earlier: Standing) {
  (dots, links) = (hollow_dots(svg), picture.paths(svg, "link"))
  is_left_out = svg.contains("Your earlier dot is left out")
  expect dots.size == if has_dot(earlier) and not is_left_out { 1 } else { 0 }
  expect svg.count(">You before 2026-11-01<") == dots.size
  expect links.size == dots.size * own_dots(svg).size
  if is_left_out { expect_dot_would_mislead(svg, earlier) }

  dot = dots.first() else return
  expect dot.is_near(position_of(svg, earlier.returns, earlier.expected))
  for now in own_dots(svg) { expect links[0] == [dot.x, dot.y, now.x, now.y] }
  if svg.contains("<polygon") {
    expect is_above_band(svg, dot) == (earlier.verdict == :flagged)
  }
}

// The dot's place is read from the axes, so the edge is looked at just to either side of it.
fn expect_dot_would_mislead(svg: Str, earlier: Standing) {
  dot = position_of(svg, earlier.returns, earlier.expected)
  (top, bottom) = (position_of(svg, 3, 1.0).y, position_of(svg, 0, 1.0).y)
  edges = [-0.2, 0.2].map(aside => picture.funnel_top(svg, "band", dot.x + aside))
  if earlier.verdict == :flagged {
    y = bottom + (top - bottom) * F64(earlier.returns) / earlier.expected / 3.0
    expect edges.any(edge => px(y) >= edge - 1e-9)
  } else {
    expect edges.any(edge => px(dot.y) < max(edge, top))
  }
}

fn own_label(texts: [Lettering]) -> Lettering {
  texts.first_where(text => text.words.starts_with("You: ")) else panic("the seller has a dot")
}

fn expect_label_names_own_dot(svg: Str) {
  now = own_dots(svg).first() else return
  texts = lettering.all_in(svg)
  label = own_label(texts)
  before = hollow_dots(svg).first() else {
    aside = if now.x < 740.0 { 18.0 } else { -18.0 }
    expect label.anchor == Position { x: now.x + aside, y: now.y + 5.0 }
    return
  }

  // Its nearest edge is at least as near the present dot as the earlier one.
  expect label.distance(now) <= label.distance(before)

  // So is its middle, unless the label is too long to be centered on a dot at the page's edge.
  if (label.right - label.left) / 2.0 + 4.0 <= min(now.x, 960.0 - now.x) {
    expect label.middle().distance(now) <= label.middle().distance(before)
  }

  // Its white outline reaches 2 pixels further than its letters.
  expect label.distance(now) >= 8.5 + 2.0 and label.distance(before) >= 11.0 + 2.0
  expect now.steps_to(before).all(on_line => label.distance(on_line) >= 1.0 + 2.0)
  for bar in picture.bars(svg) {
    expect [-12.0, 12.0].all(end => label.distance(Position { ..bar, x: bar.x + end }) >= 1.0 + 2.0)
  }

  // It's on the page, between the heading and the key, and touches no text but itself.
  expect 0.0 <= label.left and label.right <= 960.0 and 110.0 <= label.top and label.bottom <= 629.0
  expect texts.count(text => text.touches(label)) == 1
}

test "21 returns and a limit of 20, with 10 expected, are drawn at 2.1× and 2× over the 10" {
  svg = copy_for("just over", varied_rows())
  ten = picture.tags(svg, "note middle").first_where(label => picture.words(label) == "10")
    else panic("no 10")
  x = picture.numbers(ten, "x")[0]
  expect own_dots(svg) == [Position { x, y: 287.0 }]
  expect are_near(picture.bars(svg), [Position { x, y: 300.0 }])
}

test "each kind of seller finds their dot and their limit where the axes say" {
  expect_all_in_place(report_on(varied_rows()))
}

test "in any report, each seller finds their dot and their limit where the axes say" (
  sales: List<Sale>,
) {
  expect_all_in_place(report_on(rows_of(sales)))
}

type Power = Int where 0 <= it <= 6

fn scaled_rows(sales: [(Sale, Power)]) -> List<Row> {
  sales.map(((sale, power)) => {
    (kept, returned) = (Int(sale.kept) * 10.pow(power), Int(sale.returned) * 10.pow(power))
    row(sale.seller.name, sale.category.name, kept + returned, returned)
  })
}

test "a copy's marks are in place however the sellers' sizes differ, and at any odds" (
  sales: List<(Sale, Power)>,
  odds: Odds,
) {
  expect_all_in_place(report_on(scaled_rows(sales), odds))
}

test "a copy's marks are in place with any earlier period" (
  earlier: List<(Sale, Power)>,
  recent: List<(Sale, Power)>,
  odds: Odds,
) {
  expect_all_in_place(report_across(scaled_rows(earlier), scaled_rows(recent), odds))
}

test "a copy's marks are in place for a seller who is on their limit, or one return past it" {
  (orders, times_as_many) = (10.pow(each(1..=9)), each(10, 1000))
  all = orders * times_as_many
  limit = find(report_on(split_toys(orders, orders / 10, all)), "own").recent.limits.high
  expect_all_in_place(report_on(split_toys(orders, limit + each(0, 1), all)))
}

// One seller's part of a category in which a tenth of all the orders came back.
fn split_toys(orders: Int, returns: Int, all: Int) -> List<Row> {
  [row("own", "toys", orders, returns), row("rest", "toys", all - orders, all / 10 - returns)]
}

test "a copy's funnel is that of its seller's mix, so it passes between their limit and one more" {
  id = each("just over", "mixed", "boutique")
  standing = find(report_on(varied_rows()), id).recent
  svg = copy_for(id, varied_rows())
  on_limit = position_of(svg, standing.limits.high, standing.expected)
  past_limit = position_of(svg, standing.limits.high + 1, standing.expected)
  expect past_limit.y - 1.0 <= picture.funnel_top(svg, "band", on_limit.x) <= on_limit.y + 1.0
}

test "a flagged seller who has most of a category isn't drawn inside a band" {
  svg = copy_for("most", [row("most", "toys", 9000, 2700), row("rest", "toys", 300, 30)])
  expect svg.contains("over your limit of 2,665") and picture.bars(svg).size == 1
  expect picture.tags(svg, "band").is_empty() and svg.contains("There&#39;s no band")
}

test "a copy's table has its seller's own counts, at the marketplace's rates" {
  expect picture.table(copy_for("mixed", varied_rows())) == [
    ["toys", "400", "10.0%", "40.0", "40"],
    ["gowns", "100", "60.0%", "60.0", "70"],
    ["In all", "500", "20.0%", "100.0", "110"],
  ]
}

fn expect_whole_and_clear(category: Str) {
  // The longest numbers that there can be are beside it.
  for returns in [1, 1_000_000_000_000] {
    svg = copy_for("own", [row("own", category, 1_000_000_000_000, returns)])
    lettering.expect_whole_and_clear(svg, category)
    lettering.expect_readable(svg)
  }
}

test "a category's whole name is shown, clear of the numbers" (choices: List<u8>) {
  name = lettering.name_from(choices)
  for times in [1, 9] { expect_whole_and_clear("a{name.repeat(times)}a") }
}

test "a category's name that's one long word is whole, and clear of the numbers" {
  expect_whole_and_clear(lettering.pieces[each(1..lettering.pieces.size)].repeat(200))
}

test "the axis doesn't tell a rival with 1,530 expected returns from one with 1,531" {
  labels = [1530, 1531].map(returns => {
    svg = copy_for("own", [
      row("own", "toys", 100, 10),
      row("rival", "toys", returns * 10, returns),
    ])
    picture.tags(svg, "note middle")
  })

  expect labels[0] == labels[1]
}

test "the axis holds the least and the most expected returns that there can be" {
  returns = each(1, 999_999_999_999)
  expect_all_in_place(report_on([
    row("a", "toys", 1, 0),
    row("b", "toys", 999_999_999_999, returns),
  ]))
}

// The copy of a seller who had these rows in each period, beside a large and steady seller of toys.
fn copy_across(earlier: [Row], recent: [Row]) -> Text {
  rest = row("rest", "toys", 99_000, 9900)
  report = report_across(earlier + [rest], recent + [rest])
  draw(find(report, "own"), report.terms, Crowd.of(report))
}

fn toys(orders: Int, returns: Int) -> List<Row> { [row("own", "toys", orders, returns)] }

test "with two periods, a copy gives the date, the earlier verdict and the trend" {
  svg = copy_across(toys(1000, 200), toys(1000, 100))
  expect svg.contains("Your private copy, for orders since 2026-11-01, as of 2026-12-31.")
  expect picture.remarks(svg) == [
    "Before 2026-11-01, you were flagged. You had 200 returns then, and we expected 101.0.",
    "Your trend: better. You had 100 recent returns, and your steady range is 125 to 175.",
  ]
  expect picture.table(svg)[0] == ["toys", "1,000", "10.0%", "100.0", "100"]
}

test "a new seller is told why they have no trend" {
  expect picture.remarks(copy_across([], toys(10, 1))) == [
    "Before 2026-11-01, you had no settled orders. You had 0 returns then, and we expected 0.00.",
    "Your trend: not comparable. In no category did both you and another seller have settled orders in each period.",
  ]
}

test "a copy doesn't deny the earlier orders when there's nothing recent to compare" {
  expect copy_across(toys(10, 1), []).contains("You have no recent orders whose")
  expect copy_across(toys(10, 1), [row("own", "pianos", 5, 1)])
    .contains("No other seller has recent settled orders")
  expect copy_across(toys(10, 1), [row("own", "bread", 5, 0), row("baker", "bread", 5, 0)])
    .contains("Nobody had a recent return")
}

test "only a seller who lost their flag without getting better is told that they haven't improved" {
  words = "no improvement has been shown yet"
  flagged = toys(1000, 200)
  for recent in [toys(10, 2), [], [row("own", "pianos", 5, 0)]] {
    expect copy_across(flagged, recent).contains(words)
  }

  expect not copy_across(flagged, toys(1000, 100)).contains(words)
  expect not copy_across(flagged, flagged).contains(words)
  expect not copy_across(toys(10, 2), toys(10, 2)).contains(words)
}

test "each kind of seller finds their earlier dot, whatever kind they've become" {
  rows = varied_rows()
  shift = each(0..rows.size)
  earlier = List.filled_by(rows.size, index => {
    Row { ..rows[index], seller_id: rows[(index + shift) % rows.size].seller_id }
  })

  expect_all_in_place(report_across(earlier, rows))
}

test "an earlier flag isn't drawn inside the band" {
  svg = copy_across(
    [row("own", "gowns", 9000, 2700), row("rival", "gowns", 300, 30)],
    toys(100, 10),
  )
  expect svg.contains("<polygon") and hollow_dots(svg).is_empty()
  expect svg.contains("would suggest that you were within your limit then.")
}

// The subtitle, the key and the notes are in this order, and each begins with these words.
fn expect_small_print(svg: Str, starts: [Text]) {
  texts = picture.tags(svg, "note").map(tag => picture.words(tag))
  expect texts.size == starts.size
  for index, start in starts { expect texts[index].starts_with(start) }
}

test "a copy's key begins with its seller, and ends with their earlier dot" {
  expect_small_print(copy_across(toys(1000, 200), toys(1000, 100)), [
    "Your private copy",
    "You",
    "Other sellers",
    "Your own limit",
    "Usual for a mix",
    "You before",
    "Your expected returns",
    "Luck alone",
    "Your steady range",
  ])
}

test "a copy's notes begin with what's left out, and end with the margin" {
  rows = [row("most", "toys", 9000, 2700), row("rest", "toys", 300, 30)]
  expect_small_print(copy_for("most", rows, 20), [
    "Your private copy",
    "You",
    "Other sellers",
    "Your own limit",
    "There&#39;s no band",
    "Your expected returns",
    "Luck alone",
    "There&#39;s a margin",
    "A seller is flagged only if",
  ])
}

test "the label doesn't hide an earlier dot that's beside the present one" {
  expect_label_names_own_dot(copy_across(toys(200, each(19, 20, 21)), toys(100, 10)))
}

test "the label doesn't sit right above an earlier dot that's a little lower" {
  report = report_across(
    [row("S-1", "Giyim", 2000, 600), row("S-2", "Giyim", 20_000, 3200)],
    [row("S-1", "Giyim", 1000, 320, name: "Ada"), row("S-2", "Giyim", 10_000, 1600)],
  )

  expect summary.to_lines(report)[1..] == [
    "1 of 2 sellers flagged for coaching.",
    "  S-1 Ada: 320 returns, expected 174.5, limit 211",
    "Compared with 22,000 earlier orders: 0 better, 0 worse, 2 no clear change, 0 not comparable.",
    "  S-1 Ada: flagged before, flagged now; no clear change (320 returns, steady range 270 to 344)",
  ]

  crowd = Crowd.of(report)
  svg = draw(find(report, "S-1"), report.terms, crowd)
  label = own_label(lettering.all_in(svg))
  expect label.words == "You: 1.83×"
  expect label.distance(own_dots(svg)[0]) < label.distance(hollow_dots(svg)[0])
}

const nudges: List<F64> = [-300.0, -60.0, -20.0, -9.0, -2.0, 0.0, 2.0, 9.0, 20.0, 60.0, 300.0]

// At a rate of 1%, these orders and returns are at the left edge, in the middle and at the right.
const edges_and_middle: List<(Int, Int)> = [
  (3, 0),
  (3, 1),
  (3, 3),
  (66, 0),
  (66, 1),
  (68, 2),
  (66, 3),
  (10_000, 0),
  (10_000, 100),
  (10_000, 120),
  (10_000, 400),
  (1_300_000, 0),
  (1_300_000, 1),
  (1_300_000, 11_000),
  (1_300_000, 13_000),
  (1_300_000, 15_000),
  (1_300_000, 39_000),
  (1_300_000, 50_000),
]

test "the label names the present dot in any part of the plot, wherever the earlier one is" {
  (orders, returns) = each(edges_and_middle)
  marketplace = ledger.Counts { orders: 100_000_000, returns: 1_000_000 }
  tally = Tally { category: "toys", own: ledger.Counts { orders, returns }, marketplace }
  standing = Standing([tally], 1000, margin: 0)
  now = standing.point() else panic("returns are expected")
  (least, most) = each((1.0, 13_000.0), (1e-12, 13_000.0), (1.0, 1e6))
  crowd = Crowd([now], [least, most].map(expected => Point { expected, ratio: 1.0 }))
  alone = draw_plot(standing, none, none, crowd).text()
  for x in nudges.map(nudge => (own_dots(alone)[0].x + nudge).clamp(94.0, 914.0)) {
    for ratio in nudges.map(nudge => max(min(now.ratio, 3.01) + nudge / 130.0, 0.0)) {
      earlier = Point { expected: picture.expected_at(alone, x), ratio }
      expect_label_names_own_dot(draw_plot(standing, earlier, none, crowd).text())
    }
  }
}

test "a copy is the same to the byte, whatever the others of either period are called" (
  earlier: List<Sale>,
  recent: List<Sale>,
) {
  (before, now) = (rows_of(earlier), rows_of(recent))
  expect copy_across(toys(50, 20) + before, toys(50, 5) + now)
    == copy_across(toys(50, 20) + before.map(as_rival), toys(50, 5) + now.map(as_rival))
}

fn as_rival(one: Row) -> Row {
  Row { ..one, seller_id: "{255 - one.seller_id[0]}", seller_name: "Rival" }
}

test "with a margin, a copy's band levels off at it" {
  id = each("just over", "mixed", "boutique", "giant")
  picture.expect_raised(copy_for(id, varied_rows(), 20), copy_for(id, varied_rows()), "band", 1.2)
}

test "every kind of seller is told what the margin means" {
  for one in varied_rows() {
    svg = copy_for(one.seller_id, varied_rows(), 20)
    expect svg.contains("a margin of 20%, measured against other sellers")
    expect svg.contains("both beyond luck and more than that margin above expected.")
  }
}

test "with any margin, all is in place, and no band contradicts either verdict" (
  earlier: List<(Sale, Power)>,
  recent: List<(Sale, Power)>,
  odds: Odds,
  margin: Margin,
) {
  expect_all_in_place(report_across(scaled_rows(earlier), scaled_rows(recent), odds, margin))
}

test "no band contradicts a seller who is on the margin, or one return past it, in either period" {
  (orders, times_as_many) = each((100_000, 10), (1_000_000_000, 10), (100_000, 1_000_000))
  (all, margin) = (orders * times_as_many, each(7, 15, 100))

  // Their share of the category's returns, if their rate is that percent above the rest's.
  on_margin = all / 10 * (100 + margin) / (100 * times_as_many + margin)
  (before, now) = (on_margin + each(0, 1), on_margin + each(0, 1))
  report =
    report_across(split_toys(orders, before, all), split_toys(orders, now, all), margin: margin)

  own = find(report, "own")
  expect own.earlier.limits.high == on_margin and own.recent.limits.high == on_margin
  expect_all_in_place(report)
}

test "a flagged seller whose lone category brings their dot under the margin isn't drawn inside a band" {
  rows = [
    row("own", "toys", 10_000, 2000),
    row("own", "gowns", 20_000, 6000),
    row("rest", "toys", 90_000, 8000),
  ]
  svg = copy_for("own", rows, 20)
  expect svg.contains("over your limit of 7,160") and svg.contains(">You: 1.14×<")
  expect picture.tags(svg, "band").is_empty() and svg.contains("There&#39;s no band")
}
