// What goes around a plot: the heading, the key, any remarks, a table and the small print.
import markup
import unicode
import unicode/wrapping

const style: Html = embed "style.html"

const below_key = 690
const row_height = 24
const line_height = 18

// The pixels that a label has beside four columns, even if the first of them holds a trillion.
const label_room = 415.0

// An entry in the key. Its symbol is drawn around the origin.
pub data KeyEntry { symbol: Html, meaning: Text }

pub data Page {
  title: Text,
  lead: Text,
  subtitle: Text,
  plot: Html,
  key: List<KeyEntry>,
  remarks: List<Text> = [],  // Each has a line to itself.
  // The first row is the header, and all columns but the first are numbers. The first is a label,
  // which may have several lines.
  table: List<List<Text>>,
  notes: List<Text>,
}

pub fn Page.svg(self) -> Text {
  (remarks, table_top) = draw_remarks(@remarks)
  (table, table_bottom) = draw_table(@table, table_top)
  notes_top = table_bottom + 12
  height = notes_top + @notes.size * 18 + 16
  var notes = List<Html>()
  for index, note in @notes {
    notes.push("<text class='note' x='30' y='{notes_top + index * 18}'>{note}</text>\n")
  }

  svg: Html = """
    <svg xmlns='http://www.w3.org/2000/svg' width='960' height='{height}' viewBox='0 0 960 {height}' role='img'>
    <title>{@title}</title>
    <desc>{@lead}</desc>
    {style}<rect width='960' height='{height}' fill='#fff'/>
    <text class='title' x='30' y='52'>{unicode.truncate(@title, 60)}</text>
    <text class='lead' x='30' y='82'>{@lead}</text>
    <text class='note' x='30' y='106'>{@subtitle}</text>
    {@plot}{draw_key(@key)}{remarks}{table}{notes}</svg>

    """
  svg.xml()
}

fn draw_key(key: [KeyEntry]) -> List<Html> {
  var entries = List<Html>(), x = 42
  for entry in key {
    entries.push("""
      <g transform='translate({x} 640)'>{entry.symbol}<text class='note' x='18' y='4'>{entry.meaning}</text></g>

      """)
    x += 58 + entry.meaning.char_count() * 11 / 2
  }

  entries
}

// Also returns the y at which the table begins.
fn draw_remarks(remarks: [Text]) -> (List<Html>, Int) {
  var lines = List<Html>(), y = below_key
  for remark in remarks {
    lines.push("<text class='remark' x='30' y='{y}'>{remark}</text>\n")
    y += row_height
  }

  (lines, if remarks.is_empty() { y } else { y + line_height })
}

// Also returns the y at which another row would go.
fn draw_table(table: [List<Text>], top: Int) -> (List<Html>, Int) {
  var parts = List<Html>(), y = top
  for index, row in table {
    lines = row[0].split('\n').list()
    last_y = y + (lines.size - 1) * line_height
    weight = if index == 0 { "bold" } else { "" }
    parts.push("<line class='grid' x1='30' x2='920' y1='{last_y + 7}' y2='{last_y + 7}'/>")
    for down, line in lines {
      parts.push("<text class='{weight}' x='30' y='{y + down * line_height}'>{line}</text>")
    }

    for column in 1..row.size {
      x = 920 - (row.size - 1 - column) * 115
      parts.push("<text class='end {weight}' x='{x}' y='{y}'>{row[column]}</text>\n")
    }

    y = last_y + row_height
  }

  (parts, y)
}

// Breaks a label into lines that stay clear of four columns of numbers.
pub fn wrapped(label: Str) -> Text {
  if most_pixels(label) <= label_room { return label }
  wrapping.at_spaces(label, label_room, most_pixels).map(line => broken_to_fit(line)).join("\n")
}

// A line that's one long word is still too wide, and has to be broken between its letters.
fn broken_to_fit(line: Str) -> Text {
  var broken = "", used = 0.0
  for letter in unicode.graphemes(line) {
    pixels = most_pixels(letter)
    if used + pixels > label_room {
      broken.push('\n')
      used = 0.0
    }

    broken.add(letter)
    used += pixels
  }

  broken
}

// The viewer chooses the font, so this is generous. An accent takes no room of its own.
fn most_pixels(text: Str) -> F64 {
  var pixels = 0.0
  for character in unicode.nfd(text).chars {
    pixels += match character {
      ' ' => 5.0
      'm' | 'w' | 'M' | 'W' | '@' | '%' => 15.0
      'a'..='z' | 'ı' | '0'..='9' => 9.0
      '!'..='~' => 12.0
      '\u{300}'..='\u{36f}' => 0.0
      else => 20.0
    }
  }

  pixels
}

pub fn dot_symbol(class: Literal) -> Html { "<path class='dots {class}' d='M0 0h0'/>" }

pub fn band_symbol(class: Literal) -> Html {
  "<rect class='{class}' x='-11' y='-7' width='22' height='14'/>"
}

pub fn limit_symbol() -> Html { "<path class='limit' d='M-11 0h22'/>" }
