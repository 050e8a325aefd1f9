// What goes around a plot: the heading, the key, any remarks, a table and the small print.
import markup
import unicode
import unicode/wrapping
import ./layout { page_width, text_left, text_right }
import ./text_width

const style: Html = embed "style.html"

const below_key = 690
const row_height = 24
const line_height = 18

const column_width = 115

// The pixels that a label has, unless the numbers beside it leave fewer.
const widest_label = 415

// An entry in the key. Its symbol is drawn around the origin.
pub data KeyEntry { symbol: Html, meaning: Text }

// The label takes as many lines as it needs. Any detail has one more, beneath them and the numbers.
pub data TableRow { label: Text, numbers: List<Text>, detail: Text? = none }

pub data Page {
  title: Text,
  lead: Text,
  subtitle: Text,
  plot: Html,
  key: List<KeyEntry>,
  remarks: List<Text> = [],  // Each has a line to itself.
  table: List<TableRow>,     // The first row is the header.
  notes: List<Text>,
}

pub fn Page.svg(self) -> Text {
  (remarks, table_top) = draw_remarks(@remarks)
  (table, table_bottom) = draw_table(@table, table_top)
  notes_top = table_bottom + 12
  height = notes_top + @notes.size * line_height + 16
  var notes = List<Html>()
  for index, note in @notes {
    notes.push(
      "<text class='note' x='{text_left}' y='{notes_top + index * line_height}'>{note}</text>\n"
    )
  }

  svg: Html = """
    <svg xmlns='http://www.w3.org/2000/svg' width='{page_width}' height='{height}' viewBox='0 0 {page_width} {height}' role='img'>
    <title>{@title}</title>
    <desc>{@lead}</desc>
    {style}<rect width='{page_width}' height='{height}' fill='#fff'/>
    <text class='title' x='{text_left}' y='52'>{unicode.truncate(@title, 60)}</text>
    <text class='lead' x='{text_left}' y='82'>{@lead}</text>
    <text class='note' x='{text_left}' y='106'>{@subtitle}</text>
    {@plot}{draw_key(@key)}{remarks}{table}{notes}</svg>

    """
  svg.xml()
}

fn draw_key(key: [KeyEntry]) -> List<Html> {
  var entries = List<Html>(), x = 42
  for entry in key {
    entries.push("""
      <g transform='translate({x} 640)'>{entry.symbol}<text class='note' x='18' y='4'>{entry.meaning}</text></g>

      """)
    x += 58 + entry.meaning.char_count() * 11 / 2
  }

  entries
}

// Also returns the y at which the table begins.
fn draw_remarks(remarks: [Text]) -> (List<Html>, Int) {
  var lines = List<Html>(), y = below_key
  for remark in remarks {
    lines.push("<text class='remark' x='{text_left}' y='{y}'>{remark}</text>\n")
    y += row_height
  }

  (lines, if remarks.is_empty() { y } else { y + line_height })
}

// Also returns the y at which another row would go.
fn draw_table(table: [TableRow], top: Int) -> (Html, Int) {
  if table.is_empty() { return ("", top) }
  ends = column_ends(table)
  label_room = F64(min(widest_label, ends[0] - widest_number(table, 0) - 13 - text_left))
  var parts: Html = "", y = top
  for index, row in table {
    var lines = wrapped(row.label, label_room)
    if row.detail is some(detail) { lines.push(detail) }
    last_y = y + (lines.size - 1) * line_height
    weight = if index == 0 { "bold" } else { "" }
    parts.add(
      "<line class='grid' x1='{text_left}' x2='{text_right}' y1='{last_y + 7}' y2='{last_y + 7}'/>"
    )
    for down, line in lines {
      parts.add("<text class='{weight}' x='{text_left}' y='{y + down * line_height}'>{line}</text>")
    }

    for column, number in row.numbers {
      parts.add("<text class='end {weight}' x='{ends[column]}' y='{y}'>{number}</text>\n")
    }

    y = last_y + row_height
  }

  (parts, y)
}

// The x at which each column of numbers ends. One is widened if its numbers would reach the next.
fn column_ends(table: [TableRow]) -> List<Int> {
  var ends = List.filled(table[0].numbers.size, text_right)
  for column in reverse 1..ends.size {
    ends[column - 1] = ends[column] - max(column_width, widest_number(table, column) + 6)
  }

  ends
}

fn widest_number(table: [TableRow], column: Int) -> Int {
  var widest = 0
  for row in table[1..] {
    widest = max(widest, text_width.of_number(row.numbers[column]))
  }

  widest
}

fn wrapped(label: Str, room: F64) -> List<Text> {
  if text_width.of_name(label) <= room { return [label] }
  wrapping.at_spaces(label, room, text_width.of_name).flat_map(line => broken_to_fit(line, room))
}

// A line that's one long word is still too wide, and has to be broken between its letters.
fn broken_to_fit(line: Str, room: F64) -> List<Text> {
  var lines: List<Text> = [""], used = 0.0
  for letter in unicode.graphemes(line) {
    pixels = text_width.of_name(letter)
    if used + pixels > room {
      lines.push("")
      used = 0.0
    }

    lines[lines.size - 1].add(letter)
    used += pixels
  }

  lines
}

// The color that the style sheet fills a class with, for marks that it doesn't cover.
pub fn fill_of(class: Str) -> Text {
  sheet = style.text()
  rule = sheet.cut_text(".{class} \{ fill: ").1 else panic("the class's rule begins with a fill")
  rule.cut(' ').0.trim_suffix(";")
}

expect fill_of("badge") == "#fff" and fill_of("strip") == "#f3f4f5"

pub fn dot_symbol(class: Literal) -> Html { "<path class='dots {class}' d='M0 0h0'/>" }

pub fn band_symbol(class: Literal) -> Html {
  "<rect class='{class}' x='-11' y='-7' width='22' height='14'/>"
}

pub fn limit_symbol() -> Html { "<path class='limit' d='M-11 0h22'/>" }
