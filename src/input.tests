import ./helpers { day, year_end }
import ./ledger { Account }

const header = "seller_id,seller_name,category,date,orders,returns\n"

fn complaint(text: Str) -> Text {
  _ = read_ledger(text, year_end()) catch e { return "{e.line}: {e.message}" }
  "accepted"
}

test "reads a Turkish spreadsheet, with its columns in any order" {
  text = "\u{feff}Returns; Orders;note;Date;Category;Seller_ID;Seller_Name\r\n"
    + "1;10;a,b;2026-11-01;Şal;7;\"Işık; Moda\"\r\n"
    + " 2 ; 5 ;;2026-11-02; S\u{327}al ; 7 ;\r\n"
  ledger = read_ledger(text, year_end())
  expect ledger.accounts.keys() == ["7"]
  expect ledger.accounts["7"].name == "Işık; Moda"
  expect ledger.accounts["7"].recent == Map.of_pairs([("Şal", Counts { orders: 15, returns: 3 })])
}

test "names are optional, and the other columns aren't" {
  expect complaint("seller_id,category,date,orders,returns\na,b,2026-11-01,1,0") == "accepted"
  expect complaint("seller_id,category,orders,returns\na,b,1,0")
    == "1: there's no column named date"
  expect complaint("") == "1: there's no column named seller_id"
}

test "a count is digits alone" {
  count = each("", "-1", "1.234", "2.0", "1e3", "1000000000001", "99999999999999999999999")
  expect complaint("{header}a,,b,2026-11-01,{count},0")
    == "2: orders has to be a whole number from 0 to a trillion, in digits alone"
}

test "a bad row is refused with its line, even if its window is open" {
  good = "{header}a,Ann,b,2026-11-01,5,1\n"
  expect complaint("{good}a,,b,2026-12-30,1,2") == "3: there are more returns than orders"
  expect complaint("{good} ,,b,2026-11-01,1,0") == "3: seller_id is blank"
  expect complaint("{good}a,,,2026-11-01,1,0") == "3: category is blank"
  expect complaint("{good}a,,b,2026-02-30,1,0") == "3: date has to be a day such as 2026-11-30"
  expect complaint("{good}a,Bob,b,2026-11-01,1,0")
    == "3: this seller_id has a different seller_name on an earlier line"
  expect complaint("{good}a,\"Ann,b,2026-11-01,1,0") == "3: a quote isn't closed"
  expect complaint("{good}a,,b,2026-11-01,1").starts_with("3: ")
}

test "stray quotes don't make one seller out of several rows" {
  rows =
    "a,\"Ada,b,2026-11-01,100,1\nb,Bora,b,2026-11-01,100,10\nc,Ekran 27\",b,2026-11-01,100,60\n"
  expect complaint("{header}{rows}") == "2: a quote isn't closed until a later row"
}

test "stray quotes don't join rows even if the first is short, or ends in a carriage return" {
  first = each("a,\"Ada,b,2026-11-01,100\n", "a,\"Ada,b,2026-11-01,100,1\r")
  expect complaint("{header}{first}c,Ekran 27\",b,2026-11-01,100,60\n")
    == "2: a quote isn't closed until a later row"
}

test "a note before or after the cells that are read can have a line break" {
  text = "seller_id,seller_name,category,date,orders,returns,note\n"
    + "a,\"Ada, Ltd\",b,2026-11-01,5,1,\"No. 5, Kat 2, Daire 3,\nModa, Kadıköy, İstanbul, TR\"\n"
  expect complaint(text) == "accepted"
  expect complaint("note,{header}\"No. 5,\nKadıköy\",a,Ada,b,2026-11-01,5,1\n") == "accepted"
}

test "a name can't have a line break, since what follows may be another seller's row" {
  expect complaint("{header}a,\"Ada,\nLtd\",b,2026-11-01,5,1\n")
    == "2: a quote isn't closed until a later row"
}

test "wherever two stray quotes fall, the file is refused or means the same" {
  text = "seller_id,seller_name,category,date,orders,returns,note\n"
    + "a,A,b,2026-11-01,15,1,\nc,C,b,2026-11-02,9,8,\nd,,e,2026-11-03,4,2,x\n"
  undamaged = read_ledger(text, year_end()).accounts
  for close in 0..=text.size {
    for open in 0..=close {
      damaged = "{text[..open]}\"{text[open..close]}\"{text[close..]}"
      ledger = read_ledger(damaged, year_end()) catch _ { continue }
      expect ledger.accounts == undamaged
    }
  }
}

// Puts a note among a line's cells.
fn with_note(line: Str, column: Int, note: Str) -> List<Text> {
  var cells = line.trim().split(',').map(one => copy one)
  cells.insert(column, note)
  cells
}

type Repeats = Int where 0 <= it <= 20
type Column = Int where 0 <= it <= 6

test "a column that's ignored changes nothing, however many other separators it has" (
  column: Column,
  in_heading: Repeats,
  in_cell: Repeats,
  is_from_spreadsheet: Bool,
) {
  line = "a,Ada,b,2026-11-01,15,1"
  (start, names) = if is_from_spreadsheet {
    ("\u{feff}\r\n", "\"Seller_ID\",Seller_Name, Category,DATE ,Orders,Returns")
  } else {
    ("", header)
  }

  for (separator, other) in [(";", ","), (",", ";"), (";", "|"), (",", "\t")] {
    heading = with_note(names, column, "x{other}".repeat(in_heading)).join(separator)
    cells = with_note(line, column, "y{other}".repeat(in_cell)).join(separator)
    expect read_ledger("{start}{heading}\n{cells}\n", year_end()).accounts
      == read_ledger("{header}{line}", year_end()).accounts
  }
}

test "if neither separator gives the columns, or both do, the rows decide" {
  expect complaint("{header}a,,b,2026-11-01,1,0\n".replace(",", each("\t", "|"))) == "accepted"
  expect complaint("seller_id;category;orders;returns\na;b;1;0")
    == "1: there's no column named date"

  both = "seller_id,category,date,orders,returns,;seller_id;category;date;orders;returns;x\n"
  expect complaint("{both}a,b,2026-11-01,1,0,\n") == "accepted"
  expect complaint("{both};a;b;2026-11-01;1;0;\n") == "accepted"
}

// This goes by the lines that were written, since a CSV reader can't tell that two were joined.
test "stray quotes never give a seller another line's cells, or lose a line that can be counted" {
  (note, column, line_end) = (each(0..7), each(0..7), each("\n", "\r\n", "\r"))
  heading = with_note(header, note, "note").join(",")
  var first = with_note("a,Ada,b,2026-11-01,15,1", note, "x")
  var second = with_note("c,Cem,d,2026-11-02,9,8", note, "y")
  whole = read_ledger("{heading}\n{first.join(",")}\n{second.join(",")}", year_end()).accounts
  first[column] = "\"{first[column]}"
  second[column] += "\""

  // The first line may have lost any number of cells after its quote.
  for kept in column + 1..=7 {
    text = "{heading}\n{first[..kept].join(",")}{line_end}{second.join(",")}"
    ledger = read_ledger(text, year_end()) catch _ { continue }
    for id, account in ledger.accounts { expect whole.get(id) == account }
    expect kept < 6 or ledger.accounts == whole
  }
}

// Splits a file into cells a character at a time, without the csv package.
fn plain_table(text: Str) -> List<List<Text>> {
  var table: List<List<Text>> = [[""]], is_quoted = false, previous: Char = ','
  for character in text.chars {
    if character == '\n' and not is_quoted {
      table.push([""])
    } else {
      edit cells = table[table.size - 1]
      if character == '"' { is_quoted = not is_quoted }
      if character == ',' and not is_quoted {
        cells.push("")
      } else if character != '"' or (is_quoted and previous == '"') {
        cells[cells.size - 1].push_char(character)
      }
    }

    previous = character
  }

  table.map(cells => cells.map(one => copy unicode.trim(one))).filter(cells => cells != [""])
}

// What a file says, with each line counted once. It's none if any line makes no sense.
fn plain_accounts(text: Str) -> Map<Text, Account>? {
  table = plain_table(text)
  var accounts = Map<Text, Account>()
  for cells in table[1..] {
    if cells.size != table[0].size { return none }
    var line: Map<Text, Text> = Map.of_pairs([("seller_name", "")])
    for index, name in table[0] { line[name.lower_ascii()] = cells[index] }
    (orders, returns) = (try line["orders"].parse_digits(10), try line["returns"].parse_digits(10))
    date = try time.Date.read(line["date"])
    if line["seller_id"] == "" or line["category"] == "" or returns > orders { return none }

    edit account = accounts.get_or_insert(line["seller_id"], Account {})
    if account.name == "" { account.name = line["seller_name"] }
    if line["seller_name"] != "" and line["seller_name"] != account.name { return none }
    if date > day("2026-12-16") {
      account.open_orders += Int(orders)
    } else if orders > 0 {
      edit counts = account.recent.get_or_insert(line["category"], Counts {})
      counts = Counts {
        orders: counts.orders + Int(orders),
        returns: counts.returns + Int(returns),
      }
    }
  }

  accounts
}

fn expect_counted_or_refused(text: Str) {
  ledger = read_ledger(text, year_end()) catch _ { return }
  expect plain_accounts(text) == ledger.accounts
}

// It has a repeated line, an open one, and identifiers that are one slip apart.
const sample = """
  seller_id,seller_name,category,date,orders,returns
  1,"A, ""B"" C",b,2026-11-01,15,1
  7,,b,2026-12-16,9,7
  7,,b,2026-12-16,9,7
  17,D,b7,2026-12-17,20,3
  1,,b7,2026-11-01,1,0

  """

const slips: List<Text> = ["", "\"", ",", ";", "\n", "\r", " ", "-", "0", "1", "7", "ş"]

// Puts one of `slips` in place of some characters.
data Damage { position: u16, removed: Removed, slip: u8 }
type Removed = Int where 0 <= it <= 30

test "after any one slip, a file is refused or has each line counted once, for its own seller" {
  expect plain_accounts(sample) == read_ledger(sample, year_end()).accounts
  for index in 0..sample.size {
    expect_counted_or_refused(sample[..index])
    for slip in slips {
      expect_counted_or_refused("{sample[..index]}{slip}{sample[index..]}")
      expect_counted_or_refused("{sample[..index]}{slip}{sample[index + 1..]}")
    }
  }
}

test "a file that's damaged in several places is refused, or has each line counted once" (
  damages: List<Damage>,
) {
  var characters = sample.char_list().map(character => "{character}")
  for damage in damages {
    index = Int(damage.position) % (characters.size + 1)
    characters.remove_range(index, min(index + damage.removed, characters.size))
    characters.insert(index, slips[Int(damage.slip) % slips.size])
    expect_counted_or_refused(characters.join(""))
  }
}

test "a file that's cut short or has a wrong byte is refused, or has each line counted once" (
  position: u16,
  new_byte: u8?,
) {
  var bytes = copy "{header}a,\"A, B\",b,2026-11-01,15,1\nc,,b,2026-12-30,9,9\n".bytes
  index = Int(position) % bytes.size
  if new_byte is some(byte) { bytes[index] = byte } else { bytes.truncate(index) }
  expect_counted_or_refused(bytes.utf8_lossy())
}
