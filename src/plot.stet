// The axes and the funnel, which every picture shares. This module is given numbers, and no seller.
part proofs/plot

import markup
import ./layout { Area, Spot, bottom, left, right, strip, top }
import ./ledger { Counts }
import ./luck { Batch, Luck, Odds }
import ./margins { Margin }

// A shop with two orders can be at 20 times expected, which would flatten everyone else. So those
// beyond this ratio go in a strip above the plot.
pub const top_ratio = 3.0

const curve_steps = 48

pub data Point { expected: F64, ratio: F64 }

// The range of expected returns, which is drawn on a logarithmic scale.
pub type Axes { low: F64, high: F64 }

pub fn Axes.new(points: [Point]) -> Axes {
  (low, high) = extremes(points)
  Axes { low: low / 1.3, high: high * 1.5 }
}

pub fn Axes.union(self, other: Axes) -> Axes {
  Axes { low: min(@low, other.low), high: max(@high, other.high) }
}

// 1, 2 and 5 times each power of ten, to beyond any end that a trillion orders could give an axis.
const round_numbers: List<F64> =
  List.filled_by(27 * 3, index => F64.from_decimal([1, 2, 5][index % 3], index / 3 - 13))

// Moves both ends out to round numbers, which don't give away any seller's size.
pub fn Axes.rounded(self) -> Axes {
  Axes {
    low: round_numbers.last_where(number => number <= @low) else panic("one is low enough"),
    high: round_numbers.first_where(number => number >= @high) else panic("one is high enough"),
  }
}

// The least and the most expected returns to show, which always take in 1 and 10.
fn extremes(points: [Point]) -> (F64, F64) {
  claim if every point in points { point.expected > 0.0 } {
    0.0 < result.0 <= 1.0
      and result.1 >= 10.0
      and (every point in points { result.0 <= point.expected <= result.1 })
      and (result.0 == 1.0 or any point in points { point.expected == result.0 })
      and (result.1 == 10.0 or any point in points { point.expected == result.1 })
  }

  var low = 1.0, high = 10.0
  for point in points {
    (low, high) = (min(low, point.expected), max(high, point.expected))
  }

  (low, high)
}

pub fn Axes.x(self, expected: F64) -> F64 {
  left + (right - left) * (expected / @low).ln() / (@high / @low).ln()
}

pub fn y(ratio: F64) -> F64 {
  if ratio > top_ratio { strip } else { y_in_plot(ratio) }
}

fn y_in_plot(ratio: F64) -> F64 { bottom - (bottom - top) * ratio / top_ratio }

pub fn px(position: F64) -> F64 { position.round_to(1) }

pub fn Axes.dot(self, point: Point) -> Spot {
  Spot { x: px(@x(point.expected)), y: px(y(point.ratio)) }
}

// The limits at one volume, as ratios.
data Section { expected: F64, low: F64, high: F64 }

fn Axes.sections(self, rate: F64, odds: Odds) -> List<Section> {
  category = Counts { orders: 10_000, returns: (rate * 10_000.0).round().to_int_clamped(1, 10_000) }
  per_order = Batch { orders: 1, category }.expected()
  var volumes = List.filled_by(curve_steps + 1, step => {
    expected = @low * (@high / @low).pow(F64(step) / F64(curve_steps))
    orders = if step == 0 { (expected / per_order).floor() } else { (expected / per_order).ceil() }
    max(orders.to_int() else panic("expected returns are finite"), 1)
  })

  volumes.dedup()
  volumes.map(orders => {
    batch = Batch { orders, category }
    (low, high) = Luck.at_rate(batch).edges(odds)
    expected = batch.expected()
    Section { expected, low: low / expected, high: high / expected }
  })
}

// The corners of a band's two edges as they're drawn, from left to right.
pub type Funnel { upper: List<Spot>, lower: List<Spot> }

// The band that sellers stay within, if their mix has this rate (see `Standing.mix_rate`). One who
// has much of a category has tighter limits.
pub fn Axes.funnel(self, rate: F64, odds: Odds, margin: Margin) -> Funnel {
  var sections = @sections(rate, odds)

  // One order of this mix may already be to the right of the axis.
  sections.insert(0, Section { ..sections[0], expected: min(@low, sections[0].expected) })

  upper = sections.map(section => @spot(section.expected, section.high))
  Funnel {
    upper: if margin > 0 { raised_to(upper, 1.0 + F64(margin) / 100.0) } else { upper },
    lower: sections.map(section => @spot(section.expected, section.low)),
  }
}

// Lifts an edge to a ratio wherever it's lower. It gains a corner where it crosses that ratio, so
// the rest stays in place.
fn raised_to(edge: [Spot], ratio: F64) -> List<Spot> {
  level = px(y_in_plot(ratio))
  var corners = List<Spot>()
  for index, corner in edge {
    if edge.get(index - 1) is some(before) and (before.y - level) * (corner.y - level) < 0.0 {
      share = (level - before.y) / (corner.y - before.y)
      corners.push(Spot { x: px(before.x + (corner.x - before.x) * share), y: level })
    }

    corners.push(Spot { x: corner.x, y: min(corner.y, level) })
  }

  corners
}

// Where a ratio would be drawn if the plot had no top.
fn Axes.spot(self, expected: F64, ratio: F64) -> Spot {
  Spot { x: px(@x(expected)), y: px(y_in_plot(ratio)) }
}

pub fn Funnel.draw(self, class: Literal) -> Html {
  corners = (@upper + @lower.reversed()).map(corner => "{corner.x},{corner.y}")
  "<polygon class='{class}' clip-path='url(#plot)' points='{corners.join(" ")}'/>\n"
}

// Where a dot is, compared with a funnel's upper edge. It's unclear if the dot is in the strip and
// the edge is higher still, since the funnel is cut off beneath it.
pub type Side = above | on_or_below | unclear

// This goes by the rounded positions, since those are what a seller sees.
pub fn Axes.side(self, point: Point, funnel: Funnel) -> Side {
  dot = @spot(point.expected, point.ratio)
  next = funnel.upper.find_where(corner => corner.x > dot.x) else panic("a funnel spans the plot")
  (before, after) = (funnel.upper[next - 1], funnel.upper[next])
  edge = before.y + (after.y - before.y) * (dot.x - before.x) / (after.x - before.x)

  // Without rounding, a float's last bit could put a dot above an edge that it's exactly on.
  if dot.y < edge.round_to(6) { return :above }
  if point.ratio > top_ratio { :unclear } else { :on_or_below }
}

const grid_ratios: List<F64> = [0.0, 0.5, 1.0, 1.5, 2.0, 2.5, top_ratio]
const center = Spot { x: (left + right) / 2.0, y: (top + bottom) / 2.0 }

// The room that the frame's texts take. Each text is drawn where its area is.
const strip_label = left_of_plot(strip, width: 42.0)
const ratio_title = Area { middle: Spot { ..center, x: left - 52.0 }, width: 16.0, height: 220.0 }
const volume_title = below_plot(38.0, width: 360.0, height: 14.0)

// These share one area, since a number may be anywhere along the axis, or overhang either end.
const volume_labels = below_plot(16.0, width: right - left + 60.0, height: 12.0)

fn ratio_label(ratio: F64) -> Area { left_of_plot(y(ratio), width: 26.0) }

fn left_of_plot(level: F64, width: F64) -> Area {
  Area { middle: Spot { x: left - 7.0 - width / 2.0, y: level }, width, height: 12.0 }
}

fn below_plot(down: F64, width: F64, height: F64) -> Area {
  Area { middle: Spot { ..center, y: bottom + down }, width, height }
}

// Where the frame has its numbers and words, which no label may cover.
pub fn lettered_areas() -> List<Area> {
  grid_ratios.map(ratio_label) + [strip_label, ratio_title, volume_labels, volume_title]
}

// How far a text's baseline is from its middle.
const to_baseline = 4.0

fn baseline(area: Area) -> F64 { area.middle.y + to_baseline }

// A note that ends a pixel inside its area.
fn right_aligned(note: Str, area: Area) -> Html {
  end = area.middle.x + area.width / 2.0 - 1.0
  "<text class='note end' x='{end}' y='{baseline(area)}'>{note}</text>"
}

// The grid and its labels, with the funnels beneath them.
pub fn Axes.frame(self, funnels: Html) -> Html {
  """
    <clipPath id='plot'><rect x='{left}' y='{top}' width='{right - left}' height='{bottom - top}'/></clipPath>
    {funnels}<rect class='strip' x='{left}' y='{strip - 12.0}' width='{right - left}' height='24' rx='3'/>
    {right_aligned("over {top_ratio}×", strip_label)}
    {ratio_grid}{@volume_grid()}<line class='even' x1='{left}' x2='{right}' y1='{y(1.0)}' y2='{y(1.0)}'/>
    <text class='middle' x='{volume_title.middle.x}' y='{baseline(volume_title)}'>Expected returns, which grow with the number of orders</text>
    <text class='middle' transform='rotate(-90)' x='{-ratio_title.middle.y}' y='{ratio_title.middle.x + to_baseline}'>Actual returns ÷ expected returns</text>

    """
}

// This is the same in every picture, so it's drawn just once.
const ratio_grid = draw_ratio_grid()

fn draw_ratio_grid() -> List<Html> {
  var lines = List<Html>()
  for ratio in grid_ratios {
    lines.push("""
      <line class='grid' x1='{left}' x2='{right}' y1='{y(ratio)}' y2='{y(ratio)}'/>
      {right_aligned("{ratio}×", ratio_label(ratio))}

      """)
  }

  lines
}

fn Axes.volume_grid(self) -> List<Html> {
  multiples: List<Int> = if @high / @low < 1e5 { [1, 2, 5] } else { [1] }

  // On a very wide axis, long numbers would run into each other.
  last_in_full = if @high / @low < 1e16 { 6 } else { 3 }
  var lines = List<Html>()
  for power in -12..=12 {
    for multiple in multiples {
      expected = F64.from_decimal(multiple, power)
      if expected < @low or expected > @high { continue }
      label = if 0 <= power <= last_in_full {
        (multiple * 10.pow(power)).with_commas()
      } else if -3 <= power < 0 {
        "{expected}"
      } else {
        "{multiple}e{power}"
      }

      x = px(@x(expected))
      lines.push("""
        <line class='grid' x1='{x}' x2='{x}' y1='{top}' y2='{bottom}'/>
        <text class='note middle' x='{x}' y='{baseline(volume_labels)}'>{label}</text>

        """)
    }
  }

  lines
}

// A dot for each point, snapped to a grid that many pixels wide. The dots are sorted by position
// and repeats are dropped, so their order says nothing, and the picture's size has a limit.
pub fn Axes.dots(self, points: [Point], grid: Int, class: Literal) -> Html {
  cells = @cells(points, grid)
  size = if cells.size > 300 { " dense" } else { "" }
  "<path class='dots {class}{size}' d='{cells.map(((x, y)) => "M{x} {y}h0").join("")}'/>\n"
}

fn Axes.cells(self, points: [Point], grid: Int) -> List<(Int, Int)> {
  claim result.strictly_sorted((a, b) => a < b)
  claim every cell in result {
    any point in points { cell == @cell(point, grid) }
  }

  claim every point in points {
    @cell(point, grid) returns _ and result.has(@cell(point, grid))
  }

  var cells = points.map(point => @cell(point, grid))
  cells.sort()
  cells.dedup()
  cells
}

fn Axes.cell(self, point: Point, grid: Int) -> (Int, Int) {
  (snap(@x(point.expected), grid), snap(y(point.ratio), grid))
}

fn snap(position: F64, grid: Int) -> Int {
  grid * ((position / F64(grid)).round().to_int() else panic("a point is on the page"))
}

const bar_width = 24.0

// A short bar at one seller's own limit, with a stem to their dot.
pub type LimitBar { middle: Spot, dot_y: F64 }

// There's none if the limit is above the plot.
pub fn Axes.limit_bar(self, point: Point, limit: Int) -> LimitBar? {
  ratio = F64(limit) / point.expected
  if ratio > top_ratio { return none }
  LimitBar { middle: Spot { x: @x(point.expected), y: y(ratio) }, dot_y: y(point.ratio) }
}

pub fn LimitBar.draw(self) -> Html {
  """
    <path class='stem' d='M{px(@middle.x)} {px(@middle.y)}V{px(@dot_y)}'/>
    <path class='limit' d='M{px(@middle.x - bar_width / 2.0)} {px(@middle.y)}h{bar_width}'/>

    """
}

pub fn LimitBar.area(self) -> Area {
  Area { middle: Spot { x: px(@middle.x), y: px(@middle.y) }, width: bar_width, height: 4.0 }
}
