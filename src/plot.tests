import ./helpers { tally }
import ./labels
import ./lettering
import ./standings { Standing }
import ./tallies { Tally }

test "the funnel narrows as volume grows" {
  axes = Axes([Point { expected: 0.05, ratio: 0.0 }, Point { expected: 1e6, ratio: 1.0 }])
  sections = axes.sections(each(0.01, 0.3, 0.9), 1000)
  for i in 1..sections.size {
    (before, after) = (sections[i - 1], sections[i])
    expect before.expected < after.expected
    expect after.high - after.low <= before.high - before.low + 1e-9
    expect after.low <= 1.0 <= after.high
  }

  expect sections[sections.size - 1].expected >= axes.high
}

fn at_percent(orders: Int, percent: Int) -> Tally {
  tally(orders, percent * 10_000_000, 1_000_000_000)
}

test "a mix's funnel passes within a pixel of the counts on either side of its own limit" {
  scale = each(1, 10, 1000)
  standing =
    Standing([at_percent(30 * scale, each(20, 45)), at_percent(100 * scale, 3)], 1000, margin: 0)
  rate = standing.mix_rate() else panic("returns are expected")
  sections = Axes { low: standing.expected, high: standing.expected }.sections(rate, 1000)
  (on_limit, past_limit) = (F64(standing.limits.high), F64(standing.limits.high + 1))
  expect y_in_plot(sections[sections.size - 1].high)
    <= y_in_plot(on_limit / standing.expected) + 1.0
  expect y_in_plot(sections[0].high) >= y_in_plot(past_limit / standing.expected) - 1.0
}

test "dots that share a cell are drawn once, and those over 3× are in the strip" {
  axes = Axes { low: 1.0, high: 100.0 }
  points = [
    Point { expected: 100.0, ratio: 25.0 },
    Point { expected: 10.0, ratio: 1.0 },
    Point { expected: 10.01, ratio: 1.0 },
    Point { expected: 1.0, ratio: 0.0 },
  ]

  expect axes.dots(points, 5, "usual").text()
    == "<path class='dots usual' d='M90 560h0M505 430h0M920 150h0'/>\n"
}

test "an edge is raised only where it's lower, from the very place where it crosses" {
  edge = [(100.0, 200.0), (200.0, 400.0), (300.0, 300.0), (400.0, 350.0), (500.0, 250.0)]
  expect raised_to(edge.map(((x, y)) => Spot { x, y }), 2.0).map(corner => (corner.x, corner.y))
    == [
      (100.0, 200.0),
      (150.0, 300.0),
      (200.0, 300.0),
      (300.0, 300.0),
      (400.0, 300.0),
      (450.0, 300.0),
      (500.0, 250.0),
    ]
}

test "a margin leaves a funnel's lower edge alone" (margin: Margin) {
  axes = Axes { low: 0.1, high: 1e6 }
  expect axes.funnel(0.2, 1000, margin).lower == axes.funnel(0.2, 1000, 0).lower
}

test "each of the frame's texts is in a lettered area, to within a pixel" {
  (low, high) = each((1.0, 10.0), (0.001, 1e6), (1e-12, 1e12))
  for text in lettering.all_in(Axes { low, high }.frame("").text()) {
    expect lettered_areas().any(area => {
      [text.left, text.right].all(edge => edge.is_near(area.middle.x, area.width / 2.0 + 1.0))
        and [text.top, text.bottom].all(
          edge => edge.is_near(area.middle.y, area.height / 2.0 + 1.0)
        )
    })
  }
}

test "a label has room between the heading and the key, wherever its dot and its limit are" {
  (label, ratios) = each(
    ("You: 1.83×", List.filled_by(61, step => F64(step) / 20.0)),
    ("You: 999999.00×, within your limit", List.filled(1, 4.0)),
  )
  x = each(94.0, 110.0, 130.0, 170.0, 330.0, 505.0, 870.0, 914.0)
  for ratio in ratios {
    dot = Spot { x, y: y(ratio) }
    for level in 170..=560 by 10 {
      bar = LimitBar { middle: Spot { x, y: F64(level) }, dot_y: dot.y }
      taken = lettered_areas() + [bar.area()]
      for (across, down) in [(-5.0, -5.0), (-5.0, 5.0), (5.0, -5.0), (5.0, 5.0)] {
        place =
          labels.away_from(Spot { x: x + across, y: max(dot.y + down, strip) }, dot, label, taken)
        expect 120.0 <= dot.y + place.down <= 620.0
      }
    }
  }
}
