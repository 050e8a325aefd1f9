// Reads a finished picture as a person would, by the labels on its axes. It uses none of the code
// that draws one.

pub data Position { x: F64, y: F64 }

pub fn Position.is_near(self, other: Position, pixels: F64 = 0.2) -> Bool {
  (@x - other.x).abs() <= pixels and (@y - other.y).abs() <= pixels
}

pub fn Position.distance(self, other: Position) -> F64 { (@x - other.x).hypot(@y - other.y) }

// The positions along a straight line, less than a pixel apart.
pub fn Position.steps_to(self, end: Position) -> List<Position> {
  steps = (@distance(end).to_int() else panic("both are on the page")) + 1
  List.filled_by(steps + 1, step => {
    share = F64(step) / F64(steps)
    Position { x: @x + (end.x - @x) * share, y: @y + (end.y - @y) * share }
  })
}

// The tags that have this class, each with the text that follows it.
pub fn tags(svg: Str, class: Str) -> List<Text> {
  svg.split('<').filter(tag => tag.contains(" class='{class}'")).map(tag => copy tag)
}

// The numbers in an attribute, such as a path's.
pub fn numbers(tag: Str, attribute: Str) -> List<F64> {
  rest = tag.cut_text(" {attribute}='").1 else panic("no such attribute")
  rest.cut('\'').0.split_in(between_numbers).filter_map(part => part.to_float())
}

const between_numbers = ascii_set_where(byte => byte is not '0'..='9' | '.' | '-')

pub fn words(tag: Str) -> Text { tag.cut('>').1 else panic("not a tag") }

pub fn position(tag: Str, x: Str, y: Str) -> Position {
  Position { x: numbers(tag, x)[0], y: numbers(tag, y)[0] }
}

pub fn origin_of(group: Str) -> Position {
  shift = numbers(group, "transform")
  Position { x: shift[0], y: shift[1] }
}

fn value_of(label: Str) -> F64 {
  words(label).replace(",", "").trim_suffix("×").to_float() else panic("a label is a number")
}

// Where the axes' labels put a count of returns, for a seller who is expected to have `expected`.
pub fn position_of(svg: Str, returns: Int, expected: F64) -> Position {
  Position { x: x_of(svg, expected), y: y_of(svg, F64(returns) / expected) }
}

fn x_of(svg: Str, expected: F64) -> F64 {
  labels = tags(svg, "note middle").map(label => (value_of(label).ln(), numbers(label, "x")[0]))
  along(labels, expected.ln())
}

pub fn expected_at(svg: Str, x: F64) -> F64 {
  10.0.pow((x - x_of(svg, 1.0)) / (x_of(svg, 10.0) - x_of(svg, 1.0)))
}

// A label's baseline is 4 pixels below its line.
fn y_of(svg: Str, ratio: F64) -> F64 {
  labels = tags(svg, "note end")
  expect words(labels[0]) == "over 3×"
  if ratio > 3.0 { return numbers(labels[0], "y")[0] - 4.0 }
  along(labels[1..].map(label => (value_of(label), numbers(label, "y")[0] - 4.0)), ratio)
}

// Finds a value on a scale of values and pixels, all of whose marks have to be in line.
fn along(marks: [(F64, F64)], value: F64) -> F64 {
  (first, last) = (marks[0], marks[marks.size - 1])
  slope = (last.1 - first.1) / (last.0 - first.0)
  expect marks.all(mark => (first.1 + slope * (mark.0 - first.0) - mark.1).abs() <= 0.11)
  first.1 + slope * (value - first.0)
}

// The paths of a class that are in the plot. The key draws its own along y = 0.
pub fn paths(svg: Str, class: Str) -> List<List<F64>> {
  tags(svg, class).map(tag => numbers(tag, "d")).filter(path => path.get(1) != 0.0)
}

pub fn dots(svg: Str, class: Str) -> List<Position> {
  paths(svg, "dots {class}")
    .flat_map(path => path.chunks(3).map(dot => Position { x: dot[0], y: dot[1] }))
}

// The middle of each limit bar.
pub fn bars(svg: Str) -> List<Position> {
  paths(svg, "limit").map(path => Position { x: path[0] + path[2] / 2.0, y: path[1] })
}

// Both ends of each line that joins a limit bar to its dot.
pub fn stem_ends(svg: Str) -> List<Position> {
  paths(svg, "stem").flat_map(path => path[1..].map(y => Position { x: path[0], y }))
}

// How high the top of a funnel is at x, as a y.
pub fn funnel_top(svg: Str, class: Str, x: F64) -> F64 {
  corners = numbers(tags(svg, class)[0], "points")
    .chunks(2)
    .map(pair => Position { x: pair[0], y: pair[1] })
  next = corners.find_where(corner => corner.x > x) else panic("the funnel spans the plot")
  (left, right) = (corners[next - 1], corners[next])
  left.y + (right.y - left.y) * (x - left.x) / (right.x - left.x)
}

// All across the plot, a funnel's top is that of a plain one, or the ratio if that's higher.
pub fn expect_raised(svg: Str, plain: Str, class: Str, ratio: F64) {
  for x in 91..920 by 7 {
    wanted = min(funnel_top(plain, class, F64(x)), y_of(svg, ratio))
    expect funnel_top(svg, class, F64(x)).is_near(wanted, 0.1)
  }

  expect funnel_top(svg, class, 919.0).is_near(y_of(svg, ratio), 0.01)
}

pub fn remarks(svg: Str) -> List<Text> { tags(svg, "remark").map(tag => words(tag)) }

// The markup of each row of the table under the plot, without its header.
pub fn table_rows(svg: Str) -> List<Text> {
  rows = svg.split_text("<line class='grid' x1='30'")
  rows[min(2, rows.size)..].map(row => copy row)
}

// Each row has the lines of its label, and then its numbers.
pub fn table(svg: Str) -> List<List<Text>> {
  table_rows(svg).map(row => (tags(row, "") + tags(row, "end ")).map(tag => words(tag)))
}

// Each position is near one in the other list.
pub fn are_near(drawn: [Position], wanted: [Position], pixels: F64 = 0.2) -> Bool {
  drawn.all(one => wanted.any(other => one.is_near(other, pixels)))
    and wanted.all(one => drawn.any(other => one.is_near(other, pixels)))
}
