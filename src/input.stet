// Reads the CSV file of orders and returns. One bad row refuses the whole file, since a missing row
// would change the rates that every seller is compared with.
part input_meaning

import csv
import time
import unicode
import ./ledger { Count, Counts, Ledger, Row, Window }

pub data BadLine { line: Int, message: Text }

const required_columns: List<Text> = ["seller_id", "category", "date", "orders", "returns"]
const line_breaks = ascii_set("\r\n")
const stray_quote = "a quote isn't closed until a later row"

pub fn read_ledger(text: Str, window: Window) -> Ledger {
  // Each row of an accepted file is added once, from one line. Which files are accepted is only
  // tested.
  claim if succeeds {
    result.window == window and are_rows_of(result.rows, table_of(text))
  }

  read_rows(text, window) catch csv.ParseError(e) {
    fail BadLine { line: e.line, message: "{e.kind.message()}" }
  }
}

fn read_rows(text: Str, window: Window) -> Ledger {
  spec table = table_of(text)
  claim if succeeds { result.window == window and are_rows_of(result.rows, table) }

  separator = separator_of(text)
  var reader = csv.named_reader(text, separator)
  proof csv.table_splits_at_first_record(reader.names, csv.without_bom(text, true), separator)
  if hides_rows(reader.names, separator) { fail BadLine { line: 1, message: stray_quote } }
  reader.rename_columns(column_name)
  for column in required_columns {
    if not reader.names.has(column) {
      fail BadLine { line: 1, message: "there's no column named {column}" }
    }
  }

  prove table.size > 0 and is_header_of(table[0], reader)
  var ledger = Ledger.new(window)
  while reader.next() {
    invariant reader.separator_byte() == separator and not reader.is_exact()
    invariant ledger.window == window and ledger.rows.size < table.size
    invariant is_header_of(table[0], reader) and reader.names.size > 0
    invariant table[ledger.rows.size + 1..] == csv.table_of(reader.remaining(), separator)
    invariant every index, one in ledger.rows {
      Line { header: table[0], cells: table[index + 1] }.has_row(one)
    }

    if hides_rows(reader.row, separator) { fail bad_line(reader, stray_quote) }
    row = read_row(reader)
    ledger.add(row) catch refusal { fail bad_line(reader, refusal.message) }
  }

  ledger
}

// Turkish spreadsheets separate their cells with semicolons.
fn separator_of(text: Str) -> csv.Separator {
  match (has_columns(text, ','), has_columns(text, ';')) {
    (true, false) => ','
    (false, true) => ';'
    else => csv.guess_separator(text)
  }
}

fn has_columns(text: Str, separator: csv.Separator) -> Bool {
  var reader = csv.reader(text, separator)
  _ = reader.next() catch _ { return false }
  names = reader.row.map(heading => column_name(heading))
  required_columns.all(column => names.has(column))
}

fn column_name(heading: Str) -> Text { heading.trim().lower_ascii() }

// Two stray quotes are valid CSV, and make one cell of all that's between them. A row may be lost
// in such a cell if one of its lines has enough cells to be counted.
fn hides_rows(cells: [Text], separator: csv.Separator) -> Bool {
  cells.any(
    text => has_line_break(text) and text.split_in(line_breaks).any(line => {
      line.bytes.count(byte => byte == separator) + 1 >= required_columns.size
    })
  )
}

// If such a cell is among those that are read, one seller may get another's name and counts.
fn mixes_lines(reader: csv.Reader) -> Bool {
  claim every line: Line {
    if line.is_current(reader) and not result { line.is_unbroken() }
  }

  for index, text in reader.row {
    if has_line_break(text)
        and reader.names[..=index].any(is_read)
        and reader.names[index..].any(is_read) {
      return true
    }
  }

  false
}

fn has_line_break(text: Str) -> Bool { text.has('\n') or text.has('\r') }

fn is_read(column: Text) -> Bool { column == "seller_name" or required_columns.has(column) }

fn read_row(reader: csv.Reader) -> Row {
  claim every line: Line {
    if succeeds and line.is_current(reader) { line.has_row(result) }
  }

  if mixes_lines(reader) { fail bad_line(reader, stray_quote) }
  date = time.Date.read(cell(reader, "date"))
    else fail bad_line(reader, "date has to be a day such as 2026-11-30")
  orders = read_count(reader, "orders")
  returns = read_count(reader, "returns")
  if returns > orders { fail bad_line(reader, "there are more returns than orders") }

  Row {
    seller_id: read_label(reader, "seller_id"),
    seller_name: cell(reader, "seller_name"),
    category: read_label(reader, "category"),
    date,
    counts: Counts { orders, returns },
  }
}

fn cell(reader: csv.Reader, column: Str) -> Text {
  claim every line: Line {
    if line.is_current(reader) { line.has_cell(column, result) }
  }

  text = reader.get(column) else return ""
  tidy(text)
}

// A letter such as ş can be stored as one character or two, and both have to match.
fn tidy(text: Str) -> Text { unicode.nfc(unicode.trim(text)) }

fn read_label(reader: csv.Reader, column: Str) -> Text {
  label = cell(reader, column)
  if label == "" { fail bad_line(reader, "{column} is blank") }
  label
}

fn read_count(reader: csv.Reader, column: Str) -> Count {
  claim every line: Line {
    if succeeds and line.is_current(reader) { line.has_count(column, result) }
  }

  if cell(reader, column).parse_digits(10) is some(number) and Count.of(number) is some(count) {
    return count
  }

  fail bad_line(reader, "{column} has to be a whole number from 0 to a trillion, in digits alone")
}

fn bad_line(reader: csv.Reader, message: Str) -> BadLine { BadLine { line: reader.line, message } }
