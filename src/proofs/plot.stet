// The axes and the dots depend on which points there are, and not on their order.
part of plot

pub spec fn are_among(points: [Point], others: [Point]) -> Bool {
  every point in points {
    point.expected > 0.0 and any other in others { identical(point, other) }
  }
}

pub proof fn same_axes(a: [Point], b: [Point]) {
  require are_among(a, b), are_among(b, a)
  claim identical(Axes(a), Axes(b))
}

pub proof fn same_dots(axes: Axes, a: [Point], b: [Point], grid: Int, class: Literal) {
  require are_among(a, b), are_among(b, a)
  require axes.dots(a, grid, class) returns _, axes.dots(b, grid, class) returns _
  claim identical(axes.dots(a, grid, class), axes.dots(b, grid, class))

  same_members_sorted(axes.cells(a, grid), axes.cells(b, grid), (p, q) => p < q)
}
