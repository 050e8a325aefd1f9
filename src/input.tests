import ./helpers { year_end }

const header = "seller_id,seller_name,category,date,orders,returns\n"

fn complaint(text: Str) -> Text {
  _ = read_ledger(text, year_end()) catch e { return "{e.line}: {e.message}" }
  "accepted"
}

test "reads a Turkish spreadsheet, with its columns in any order" {
  text = "\u{feff}Returns; Orders;note;Date;Category;Seller_ID;Seller_Name\r\n"
    + "1;10;a,b;2026-11-01;Şal;7;\"Işık; Moda\"\r\n"
    + " 2 ; 5 ;;2026-11-02; S\u{327}al ; 7 ;\r\n"
  ledger = read_ledger(text, year_end())
  expect ledger.accounts.keys() == ["7"]
  expect ledger.accounts["7"].name == "Işık; Moda"
  expect ledger.accounts["7"].settled == Map.of_pairs([("Şal", Counts { orders: 15, returns: 3 })])
}

test "names are optional, and the other columns aren't" {
  expect complaint("seller_id,category,date,orders,returns\na,b,2026-11-01,1,0") == "accepted"
  expect complaint("seller_id,category,orders,returns\na,b,1,0")
    == "1: there's no column named date"
  expect complaint("") == "1: there's no column named seller_id"
}

test "a count is digits alone" {
  count = each("", "-1", "1.234", "2.0", "1e3", "1000000000001", "99999999999999999999999")
  expect complaint("{header}a,,b,2026-11-01,{count},0")
    == "2: orders has to be a whole number from 0 to a trillion, in digits alone"
}

test "a bad row is refused with its line, even if its window is open" {
  good = "{header}a,Ann,b,2026-11-01,5,1\n"
  expect complaint("{good}a,,b,2026-12-30,1,2") == "3: there are more returns than orders"
  expect complaint("{good} ,,b,2026-11-01,1,0") == "3: seller_id is blank"
  expect complaint("{good}a,,,2026-11-01,1,0") == "3: category is blank"
  expect complaint("{good}a,,b,2026-02-30,1,0") == "3: date has to be a day such as 2026-11-30"
  expect complaint("{good}a,Bob,b,2026-11-01,1,0")
    == "3: this seller_id has a different seller_name on an earlier line"
  expect complaint("{good}a,\"Ann,b,2026-11-01,1,0") == "3: a quote isn't closed"
  expect complaint("{good}a,,b,2026-11-01,1").starts_with("3: ")
}

test "a damaged file is read or refused, without a panic" (position: u16, new_byte: u8?) {
  var bytes = copy "{header}a,\"A, B\",b,2026-11-01,15,1\nc,,b,2026-12-30,9,9\n".bytes
  index = Int(position) % bytes.size
  if new_byte is some(byte) { bytes[index] = byte } else { bytes.truncate(index) }
  _ = complaint(bytes.utf8_lossy())
}
