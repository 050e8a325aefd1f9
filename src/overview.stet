// The picture of all the sellers, for the marketplace's own staff. It names those who are flagged.
import markup
import ./labels
import ./page { KeyEntry, Page, TableRow }
import ./plot { Axes, Point, px }
import ./standings { Report, Seller, Verdict }
import ./summary
import ./wording

// More than this would bury the plot. The rest have plain dots, and are in sellers.csv.
const most_named = 20

pub fn draw(report: Report) -> Text {
  flagged = report.flagged()
  named = flagged.first_items(most_named)
  has_periods = report.terms.has_periods()
  var notes: List<Text> = [
    "Expected returns are a seller's orders in each category at that category's rate across the marketplace.",
    "Luck alone takes a seller past their upper limit less than 1 time in {report.terms.odds.with_commas()}."
      + " The bands are a guide: each seller is judged by their own whole-number limit.",
    "A seller who has much of a category has a tighter limit than the bands show.",
  ]

  if flagged.size > named.size {
    notes.insert(
      0,
      "See sellers.csv for {wording.counted(flagged.size - named.size, "more flagged seller")}.",
    )
  }

  Page {
    title: "Seller returns, allowing for volume and product mix",
    lead: "{summary.headline(report)}.",
    subtitle: "{summary.coverage(report)}. For staff only.",
    plot: draw_plot(report, named),
    key: [
      KeyEntry { symbol: page.dot_symbol("high"), meaning: "Flagged" },
      KeyEntry { symbol: page.limit_symbol(), meaning: "Their own limit" },
      KeyEntry { symbol: page.dot_symbol("usual"), meaning: "Within limits" },
      KeyEntry { symbol: page.dot_symbol("low"), meaning: "Below limits" },
      KeyEntry { symbol: page.band_symbol("band"), meaning: "Usual for any mix" },
      KeyEntry { symbol: page.band_symbol("wide"), meaning: "Depends on the mix" },
    ],
    remarks: if has_periods { ["{summary.trend_counts(report)}."] } else { [] },
    table: table_of(named, has_periods),
    notes: notes + wording.margin_notes(report.terms.margin),
  }.svg()
}

fn draw_plot(report: Report, named: [Seller]) -> Html {
  axes = Axes(report.points(:recent))

  // Each mix has a funnel of its own, so this draws the widest and the narrowest.
  rates = report.sellers.filter_map(seller => seller.recent.mix_rate())
  var funnels: Html = ""
  if rates.min() is some(lowest) and rates.max() is some(highest) {
    funnels.add(axes.funnel(lowest, report.terms.odds, report.terms.margin).draw("wide"))
    funnels.add(axes.funnel(highest, report.terms.odds, report.terms.margin).draw("band"))
  }

  var picture = axes.frame(funnels)
  picture.add(axes.dots(points_with(report, :within_limits), 1, "usual"))
  picture.add(axes.dots(points_with(report, :below_limits), 1, "low"))
  picture.add(axes.dots(points_with(report, :flagged), 1, "high"))
  for seller in named {
    bar = axes.limit_bar(flagged_point(seller), seller.recent.limits.high) else continue
    picture.add(bar.draw())
  }

  picture.add(badges(axes, named))
  picture
}

fn points_with(report: Report, verdict: Verdict) -> List<Point> {
  report.sellers.filter_map(seller => {
    if seller.recent.verdict == verdict { seller.recent.point() } else { none }
  })
}

fn flagged_point(seller: Seller) -> Point {
  seller.recent.point() else panic("a seller with a return is expected to have some")
}

// Numbers the named sellers' dots as the table does.
fn badges(axes: Axes, named: [Seller]) -> Html {
  dots = named.map(flagged_point).map(point => axes.dot(point))
  var leaders: Html = "", numbers: Html = ""
  for index, spot in labels.place_badges(dots) {
    (dot, x, y) = (dots[index], px(spot.x), px(spot.y))
    leaders.add("<path class='leader' d='M{dot.x} {dot.y}L{x} {y}'/>\n")
    numbers.add("""
      <circle class='flag' cx='{dot.x}' cy='{dot.y}' r='5'/><circle class='badge' cx='{x}' cy='{y}' r='8.5'/>
      <text class='rank' x='{x}' y='{px(y + 4.0)}'>{index + 1}</text>

      """)
  }

  "{leaders}{numbers}"
}

fn table_of(named: [Seller], has_periods: Bool) -> List<TableRow> {
  if named.is_empty() { return [] }
  headings: List<Text> = ["Orders", "Expected", "Own limit", "Returns", "÷ expected"]
  var table: List<TableRow> = [TableRow { label: "Flagged seller", numbers: headings }]
  for index, seller in named {
    standing = seller.recent
    table.push(TableRow {
      label: "{index + 1}. {seller.label()}",
      numbers: [
        standing.orders.with_commas(),
        wording.estimate(standing.tallies),
        standing.limits.high.with_commas(),
        standing.returns.with_commas(),
        "{flagged_point(seller).ratio.to_fixed(2)}×",
      ],
      detail: if has_periods { "Trend: {summary.trend_of(seller)}" } else { none },
    })
  }

  table
}
