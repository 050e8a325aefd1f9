// The picture that's sent to one seller. All that it's given about the others is a Crowd.
part proofs/private_copy

import markup
import time
import ./labels { Placement }
import ./layout { Spot, own_dot_radius }
import ./ledger { Ledger, Period, Window }
import ./luck { Odds }
import ./margins { Margin }
import ./page { KeyEntry, Page, TableRow }
import ./plot { Axes, Funnel, LimitBar, Point, Side, px }
import ./standings { Report, Seller, Standing, Terms, compare, is_renaming }
import ./wording { counted, decimal, estimate, percent }

// Dots are snapped to a grid this coarse, so that a rival's exact counts can't be read from them.
const crowd_grid = 4

const own_color = page.fill_of("own")

// Every seller as a nameless dot. It's the same in each copy, so it's drawn once.
pub type Crowd { axes: Axes, dots: Html }

pub fn Crowd.of(report: Report) -> Crowd { Crowd(report.points(:recent), report.points(:earlier)) }

// The earlier points aren't drawn, but each copy needs room for its own.
fn Crowd.new(points: [Point], earlier: [Point]) -> Crowd {
  axes = Axes(points).union(Axes(earlier)).rounded()
  Crowd { axes, dots: axes.dots(points, crowd_grid, "crowd") }
}

pub fn draw(seller: Seller, terms: Terms, crowd: Crowd) -> Text {
  band = band_for(seller.recent, terms, crowd.axes)
  earlier = earlier_point(seller.earlier, band, crowd.axes)
  Page {
    title: seller.label(),
    lead: finding(seller.recent, terms),
    subtitle: subtitle(seller, terms.window),
    plot: draw_plot(seller.recent, earlier, band, crowd),
    key: key(seller.recent, earlier, band, terms),
    remarks: if terms.window.since is some(since) { progress(seller, since) } else { [] },
    table: table_of(seller.recent),
    notes: why_left_out(seller, earlier, band) + how_judged(seller, terms),
  }.svg()
}

fn subtitle(seller: Seller, window: Window) -> Text {
  start = if window.since is some(since) { " for orders since {since}," } else { "" }
  "Your private copy,{start} as of {window.as_of}. It leaves out"
    + " {counted(seller.open_orders, "order")} of yours still within the {window.days}-day return window."
}

// An entry for each mark that's drawn, from left to right.
fn key(standing: Standing, earlier: Point?, band: Funnel?, terms: Terms) -> List<KeyEntry> {
  has_dot = standing.point() is not none
  var entries = List<KeyEntry>()
  if has_dot {
    entries.push(KeyEntry { symbol: own_symbol(standing), meaning: "You" })
  }

  entries.push(KeyEntry { symbol: page.dot_symbol("crowd"), meaning: "Other sellers" })
  if has_dot {
    entries.push(KeyEntry { symbol: page.limit_symbol(), meaning: "Your own limit" })
  }

  if band is not none {
    entries.push(KeyEntry {
      symbol: page.band_symbol("band"),
      meaning: "Usual for a mix like yours",
    })
  }

  if earlier is not none and terms.window.since is some(since) {
    entries.push(KeyEntry { symbol: earlier_symbol(), meaning: "You before {since}" })
  }

  entries
}

// The notes on any marks that would have misled the seller.
fn why_left_out(seller: Seller, earlier: Point?, band: Funnel?) -> List<Text> {
  var notes = List<Text>()
  if earlier is none and seller.earlier.point() is not none {
    notes.push(why_no_earlier_dot(seller.earlier))
  }

  if band is none and seller.recent.point() is not none { notes.push(why_no_band(seller.recent)) }
  notes
}

fn how_judged(seller: Seller, terms: Terms) -> List<Text> {
  var notes: List<Text> = [
    "Your expected returns are your orders in each category at that category's rate across the marketplace.",
    "Luck alone takes a seller past their limit less than 1 time in {terms.odds.with_commas()}."
      + " Other sellers have other products, and so other limits.",
  ]

  if seller.trend.steady is not none {
    notes.push(
      "Your steady range is the returns that luck could give you if your own rates hadn't changed, or had only moved with the season."
    )
  }

  notes + wording.margin_notes(terms.margin)
}

fn finding(standing: Standing, terms: Terms) -> Text {
  recent = if terms.has_periods() { "recent " } else { "" }
  had = "You had {counted(standing.returns, "return")}"
  limit = "your limit of {standing.limits.high.with_commas()}"
  expected = "We expected {estimate(standing.tallies)}."
  match standing.verdict {
    :flagged => "Flagged for coaching. {had}, over {limit}. {expected}"
    :no_settled_orders => "Not flagged. You have no {recent}orders whose return window has closed, so it's too early to compare."
    :not_compared => "Not flagged, and not compared. No other seller has {recent}settled orders in any of your categories."
    :below_limits => "Not flagged. {had}, which is unusually few. {expected}"
    :within_limits if standing.point() is none =>
      "Not flagged. Nobody had a {recent}return in your categories, so there's nothing to compare."
    :within_limits => "Not flagged. {had}, within {limit}. {expected}"
  }
}

fn progress(seller: Seller, since: time.Date) -> List<Text> {
  var sentences: List<Text> = [earlier_finding(seller.earlier, since), trend_finding(seller)]
  if is_cleared_without_improving(seller) {
    sentences.push("You are no longer flagged, but no improvement has been shown yet.")
  }

  sentences
}

fn is_cleared_without_improving(seller: Seller) -> Bool {
  seller.earlier.verdict == :flagged
    and seller.recent.verdict != :flagged
    and seller.trend.direction != :better
}

fn earlier_finding(earlier: Standing, since: time.Date) -> Text {
  verb = if earlier.verdict == :no_settled_orders { "had" } else { "were" }
  "Before {since}, you {verb} {earlier.verdict.words}."
    + " You had {counted(earlier.returns, "return")} then, and we expected {estimate(earlier.tallies)}."
}

fn trend_finding(seller: Seller) -> Text {
  trend = "Your trend: {seller.trend.direction.words}."
  steady = seller.trend.steady
    else return "{trend} In no category did both you and another seller have settled orders in each period."

  "{trend} You had {counted(seller.recent.returns, "recent return")},"
    + " and your steady range is {wording.range(steady)}."
}

// A funnel is only a guide, so it's left out if the seller's dot would contradict their verdict.
fn band_for(standing: Standing, terms: Terms, axes: Axes) -> Funnel? {
  funnel = axes.funnel(try standing.mix_rate(), terms.odds, terms.margin)
  if agrees_with(funnel, standing, axes) { funnel } else { none }
}

// The band is for the seller's recent mix, so it's their earlier dot that gives way.
fn earlier_point(earlier: Standing, band: Funnel?, axes: Axes) -> Point? {
  if band is some(funnel) and not agrees_with(funnel, earlier, axes) { return none }
  earlier.point()
}

fn agrees_with(funnel: Funnel, standing: Standing, axes: Axes) -> Bool {
  right_side: Side = if standing.verdict == :flagged { :above } else { :on_or_below }
  standing.point() is some(point) and axes.side(point, funnel) == right_side
}

fn why_no_band(standing: Standing) -> Text {
  "There's no band of usual results, since it's only a rough guide, and here it would suggest that"
    + " you're {wrong_side(standing)} your limit."
}

fn why_no_earlier_dot(earlier: Standing) -> Text {
  "Your earlier dot is left out, since the band is only a rough guide, and would suggest that"
    + " you were {wrong_side(earlier)} your limit then."
}

fn wrong_side(standing: Standing) -> Text {
  if standing.verdict == :flagged { "within" } else { "over" }
}

fn draw_plot(standing: Standing, earlier: Point?, band: Funnel?, crowd: Crowd) -> Html {
  axes = crowd.axes
  before = earlier.map(one => axes.dot(one))
  point = standing.point() else return "{axes.frame("")}{crowd.dots}{draw_earlier(before, none)}"

  funnel: Html = if band is some(one) { one.draw("band") } else { "" }
  bar = axes.limit_bar(point, standing.limits.high)
  limit: Html = if bar is some(one) { one.draw() } else { "" }
  now = axes.dot(point)
  var label = "You: {decimal(point.ratio, 2)}×"

  // The limit isn't drawn that high, so the dot would look as if it were over it.
  if point.ratio > plot.top_ratio and standing.verdict != :flagged {
    label += ", within your limit"
  }

  place = place_label(label, now, before, bar)
  """
    {axes.frame(funnel)}{crowd.dots}{draw_earlier(before, now)}{limit}<g transform='translate({now.x} {now.y})'>{own_symbol(standing)}
    <text class='bold halo {place.anchor.class}' x='{px(place.across)}' y='{place.down + 5.0}'>{label}</text></g>

    """
}

fn place_label(label: Str, now: Spot, earlier: Spot?, bar: LimitBar?) -> Placement {
  before = earlier else return labels.beside(now)
  var taken = plot.lettered_areas()
  if bar is some(one) { taken.push(one.area()) }
  labels.away_from(before, now, label, taken)
}

fn draw_earlier(earlier: Spot?, present: Spot?) -> Html {
  before = earlier else return ""
  link: Html = if present is some(now) {
    "<path class='link' stroke='{own_color}' stroke-width='1.5' d='M{before.x} {before.y}L{now.x} {now.y}'/>\n"
  } else {
    ""
  }

  "{link}<g transform='translate({before.x} {before.y})'>{earlier_symbol()}</g>\n"
}

// It's larger than the present dot, so that it shows even from beneath it. Its style isn't in the
// style sheet, which pictures of one period share.
fn earlier_symbol() -> Html {
  "<circle class='earlier' r='10' fill='#fff' stroke='{own_color}' stroke-width='2'/>"
}

fn own_symbol(standing: Standing) -> Html {
  class = if standing.verdict == :flagged { "flag" } else { "own" }
  "<circle class='{class}' r='{own_dot_radius}'/>"
}

fn table_of(standing: Standing) -> List<TableRow> {
  if standing.tallies.is_empty() { return [] }
  headings: List<Text> = ["Your orders", "Market rate", "Expected", "Your returns"]
  var table: List<TableRow> = [TableRow { label: "Category", numbers: headings }]
  for tally in standing.tallies {
    table.push(TableRow {
      label: tally.category,
      numbers: [
        tally.own.orders.with_commas(),
        percent(tally.batch().rate()),
        estimate([tally]),
        tally.own.returns.with_commas(),
      ],
    })
  }

  table.push(TableRow {
    label: "In all",
    numbers: [
      standing.orders.with_commas(),
      percent(standing.expected / F64(standing.orders)),
      estimate(standing.tallies),
      standing.returns.with_commas(),
    ],
  })

  table
}
