// Finds the room that each text takes in a finished picture, going by Helvetica's widths. It uses
// none of the code that draws one.
import unicode
import ./picture { Position, numbers }

pub data Lettering { words: Text, anchor: Position, left: F64, right: F64, top: F64, bottom: F64 }

// From the space to the tilde, in thousandths of the font's size.
const regular_widths: List<Int> = [
  278, 278, 355, 556, 556, 889, 667, 191, 333, 333, 389, 584, 278, 333, 278, 278, 556, 556, 556,
  556, 556, 556, 556, 556, 556, 556, 278, 278, 584, 584, 584, 556, 1015, 667, 667, 722, 722, 667,
  611, 778, 722, 278, 500, 667, 556, 833, 722, 778, 667, 778, 722, 667, 611, 722, 667, 944, 667,
  667, 611, 278, 278, 278, 469, 556, 333, 556, 556, 500, 556, 556, 278, 556, 556, 222, 222, 500,
  222, 833, 556, 556, 556, 556, 333, 500, 278, 556, 500, 722, 500, 500, 500, 334, 260, 334, 584,
]

const bold_widths: List<Int> = [
  278, 333, 474, 556, 556, 889, 722, 238, 333, 333, 389, 584, 278, 333, 278, 278, 556, 556, 556,
  556, 556, 556, 556, 556, 556, 556, 333, 333, 584, 584, 584, 611, 975, 722, 722, 722, 722, 667,
  611, 778, 722, 278, 556, 722, 611, 833, 722, 778, 667, 778, 722, 667, 611, 722, 667, 944, 667,
  667, 611, 333, 278, 333, 584, 556, 333, 556, 611, 556, 611, 556, 333, 611, 611, 278, 278, 556,
  278, 889, 611, 611, 611, 611, 389, 556, 333, 611, 556, 778, 556, 556, 500, 389, 280, 389, 584,
]

fn thousandths(character: Char, widths: [Int]) -> Int {
  match character {
    ' '..='~' => widths[Int(character) - 32]
    'ı' => 278
    '×' | '÷' => 584
    '\u{300}'..='\u{36f}' => 0
    else => 1250  // As wide as an emoji.
  }
}

pub fn all_in(svg: Str) -> List<Lettering> {
  var found = List<Lettering>(), origin = Position { x: 0.0, y: 0.0 }
  for tag in svg.split('<') {
    if tag.starts_with("g ") {
      origin = picture.origin_of(tag)
    } else if tag.starts_with("/g>") {
      origin = Position { x: 0.0, y: 0.0 }
    } else if tag.starts_with("text ") {
      found.push(measured(tag, origin))
    }
  }

  found
}

fn measured(tag: Str, origin: Position) -> Lettering {
  classes = tag.split('\'').list()[1].words().list()
  words = picture.words(tag).replace("&#39;", "'")
  size = font_size(classes)
  widths = if classes.has("bold") or classes.has("title") { bold_widths } else { regular_widths }
  width = size * F64(unicode.nfd(words).char_list().sum(one => thousandths(one, widths))) / 1000.0
  anchor = Position { x: origin.x + numbers(tag, "x")[0], y: origin.y + numbers(tag, "y")[0] }
  left = anchor.x - width * share_before_anchor(classes)
  (right, top, bottom) = (left + width, anchor.y - 0.8 * size, anchor.y + 0.21 * size)
  if tag.contains(" transform='rotate(-90)'") {
    turned = Position { x: anchor.y, y: -anchor.x }
    return Lettering { words, anchor: turned, left: top, right: bottom, top: -right, bottom: -left }
  }

  Lettering { words, anchor, left, right, top, bottom }
}

fn font_size(classes: [Str]) -> F64 {
  match classes {
    ["title", ..] => 25.0
    ["lead", ..] => 16.0
    ["note", ..] => 12.0
    ["rank", ..] => 11.0
    else => 14.0
  }
}

fn share_before_anchor(classes: [Str]) -> F64 {
  if classes.has("end") { return 1.0 }
  if classes.has("middle") or classes.has("rank") { 0.5 } else { 0.0 }
}

pub fn Lettering.middle(self) -> Position {
  Position { x: (@left + @right) / 2.0, y: (@top + @bottom) / 2.0 }
}

// From its nearest edge.
pub fn Lettering.distance(self, to: Position) -> F64 {
  to.distance(Position { x: to.x.clamp(@left, @right), y: to.y.clamp(@top, @bottom) })
}

pub fn Lettering.touches(self, other: Lettering) -> Bool {
  @left < other.right + 2.0
    and other.left < @right + 2.0
    and @top < other.bottom
    and other.top < @bottom
}

pub fn expect_readable(svg: Str) {
  texts = all_in(svg)
  for index, text in texts {
    expect texts[..index].filter(other => other.touches(text)) == []
  }
}

// Pieces of names, narrow and wide.
pub const pieces: List<Text> = [" ", "ı", "-", "ş", "a", "7", "Ğ", "m", "Щ", "W", "服", "@", "👗"]

pub fn name_from(choices: [u8]) -> Text {
  choices.map(choice => pieces[Int(choice) % pieces.size]).join("")
}

// The first row of the table has all of this text, and each line of it ends before the numbers.
pub fn expect_whole_and_clear(svg: Str, label: Str) {
  texts = all_in(picture.table_rows(svg)[0])
  count = picture.tags(picture.table_rows(svg)[0], "").size
  lines = texts[..count].filter(line => not line.words.starts_with("Trend: "))
  expect lines.map(line => line.words).join("").replace(" ", "") == label.replace(" ", "")
  for line in lines { expect line.right + 8.0 <= texts[count].left }

  // Nor does it run into what's beneath it.
  column = all_in(picture.table_rows(svg).join("")).filter(text => text.left == lines[0].left)
  baselines = column.map(text => text.anchor.y) + numbers(svg, "height")
  for i in 1..baselines.size { expect baselines[i] >= baselines[i - 1] + 16.0 }
}
