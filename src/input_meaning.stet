// What it means for rows to be those of a file. Only claims use this.
part of input

// A line of the file, and the header above it.
spec data Line { header: List<List<u8>>, cells: List<List<u8>> }

// The cells of each line that isn't blank, starting with the header.
pub spec fn table_of(text: Str) -> [List<List<u8>>] {
  csv.table_of(csv.without_bom(text, true), separator_of(text))
}

// There's one row for each line after the header, in order, and it's from that line's own cells.
pub spec fn are_rows_of(rows: [Row], table: [List<List<u8>>]) -> Bool {
  table.size == rows.size + 1 and every index, row in rows {
    Line { header: table[0], cells: table[index + 1] }.has_row(row)
  }
}

spec fn Line.has_row(self, row: Row) -> Bool {
  @is_unbroken()
    and @has_cell("seller_id", row.seller_id)
    and @has_cell("seller_name", row.seller_name)
    and @has_cell("category", row.category)
    and (any date: Text { @has_cell("date", date) and time.Date.read(date) == row.date })
    and @has_count("orders", row.counts.orders)
    and @has_count("returns", row.counts.returns)
}

// There's no line break in a cell that's read, or between two of them. So however quotes fall, one
// line's identifier can't get another's name or counts.
spec fn Line.is_unbroken(self) -> Bool {
  every index, text in @cells {
    if (any left in 0..=index { @is_read(left) })
        and (any right in index..@cells.size { @is_read(right) }) {
      not text.has('\n') and not text.has('\r')
    }
  }
}

spec fn Line.is_read(self, index: Int) -> Bool {
  heading = @header.get(index) else return false
  name = heading.trim().lower_ascii()
  name == "seller_id"
    or name == "seller_name"
    or name == "category"
    or name == "date"
    or name == "orders"
    or name == "returns"
}

spec fn Line.has_count(self, column: Str, count: Int) -> Bool {
  any digits: Text {
    @has_cell(column, digits) and digits.parse_digits(10) is some(number) and number == count
  }
}

// The value is the cell under that heading, or it's blank if there's no such heading.
spec fn Line.has_cell(self, column: Str, value: Text) -> Bool {
  index = @header.find_where(name => name.trim().lower_ascii() == column) else return value == ""
  index < @cells.size and any text: Text {
    text == @cells[index] and tidy(text) returns _ and value == tidy(text)
  }
}

spec fn is_header_of(header: [List<u8>], reader: csv.Reader) -> Bool {
  reader.names.size == header.size
    and every i in 0..header.size { reader.names[i] == header[i].trim().lower_ascii() }
}

spec fn Line.is_current(self, reader: csv.Reader) -> Bool {
  is_header_of(@header, reader)
    and reader.row.size == @cells.size
    and reader.row.size == reader.names.size
    and every i in 0..@cells.size { reader.row[i] == @cells[i] }
}
