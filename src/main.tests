// These tests run the real main on a simulated machine.
import csv
import server/scenarios {
  CommandResult, check_all_or_nothing, check_concurrent, read_file, run_command, write_file,
}
import ./helpers { Sale, Shop, rows_of }
import ./picture

pub const orders = """
  seller_id,seller_name,category,date,orders,returns
  S-17,Işık Moda,Giyim,2026-11-01,100,21
  S-23,İpek Butik,Giyim,2026-11-01,9900,979
  S-23,İpek Butik,Giyim,2026-12-17,40,1
  S-31,=Yeni Kitap,Kitap,2026-12-20,5,0
  """

pub const command = "orders.csv --as-of 2026-12-31 --out report"

pub fn with_tool(scene: fn()) {
  scenarios.run(main, autostart: false, files: [("orders.csv", orders)], scene)
}

pub fn refusal(exit_code: u8, message: Str) -> CommandResult {
  CommandResult { exit_code, stderr: "funnel: {message}\n" }
}

test "the table marks identifiers and names that a spreadsheet would turn into others"
    with scenarios {
  with_tool(() => {
    label = each("007", "1E5", "3-4", "12345678901234567")
    write_file(
      "orders.csv",
      "{orders}\n7,,Giyim,2026-11-01,1,0\n{label},{label},Giyim,2026-11-01,99,99\n",
    )
    expect run_command(command).exit_code == 0
    table = csv.rows(saved("report/sellers.csv"), ',')
    expect table[1][..4] == ["'{label}", "'{label}", "flagged", "99"]
    expect table.any(cells => cells[0] == "7")
  })
}

test "each seller's file has their name and identifier, and nobody else's" with scenarios {
  with_tool(() => {
    expect run_command(command).exit_code == 0
    sellers = [("S-17", "Işık Moda"), ("S-23", "İpek Butik"), ("S-31", "Yeni Kitap")]
    for (owner, _) in sellers {
      svg = read_file("report/private/{owner}.svg") else panic("every seller has a copy")
      for (id, name) in sellers {
        expect svg.contains(id) == (id == owner) and svg.contains(name) == (id == owner)
      }

      expect svg.contains("Flagged for coaching") == (owner == "S-17")
    }

    expect read_file("report/overview.svg") is some(svg) and svg.contains(">1. S-17 Işık Moda<")
  })
}

// Identifiers that are easily mixed up, and the files that they're saved as, for each `Shop`.
const ids: List<Text> = ["Q/1", "Q%2f1", "Q,1", "Qş1"]
const copies: List<Text> = ["Q%2f1.svg", "Q%252f1.svg", "Q%2c1.svg", "Q%c5%9f1.svg"]

fn file_of(sales: [Sale], id_of: fn(Shop) -> Text) -> Text {
  var text = "seller_id,seller_name,category,date,orders,returns\n"
  for sale in sales {
    (row, id) = (sale.row(), id_of(sale.seller))
    text += "\"{id}\",\"Shop {id}\",{row.category},{row.date},{row.counts.orders},{row.counts.returns}\n"
  }

  text
}

// With these, there's always something to compare, and often someone to flag.
const first_sales: List<Sale> = [
  Sale { seller: :ada, category: :toys, kept: 90, returned: 10, is_open: false },
  Sale { seller: :bora, category: :toys, kept: 40, returned: 60, is_open: false },
  Sale { seller: :cem, category: :toys, kept: 90, returned: 10, is_open: false },
  Sale { seller: :deniz, category: :toys, kept: 0, returned: 60, is_open: true },
]

pub fn saved(path: Str) -> Text { read_file(path) else panic("it was saved") }

test "a seller's copy, the overview, the table and the printout give one verdict" (
  sales: List<Sale>,
) with scenarios {
  with_tool(() => {
    write_file("orders.csv", file_of(first_sales + sales, shop => ids[Int(shop)]))
    ran = run_command(command)
    expect ran.exit_code == 0
    table = csv.rows(saved("report/sellers.csv"), ',')
    expect table.size == 1 + ids.size

    report = helpers.report_on(rows_of(first_sales + sales))
    for shop in Shop.all {
      (id, verdict) = (ids[Int(shop)], helpers.find(report, shop.name).recent.verdict)
      is_flagged = verdict == :flagged
      svg = saved("report/private/{copies[Int(shop)]}")
      expect ids.filter(one => svg.contains(one)) == [id]
      expect svg.contains("Flagged for coaching") == is_flagged
      expect saved("report/overview.svg").contains(id) == is_flagged
      expect ran.stdout.contains(id) == is_flagged
      expect table.any(cells => cells[..3] == [id, "Shop {id}", verdict.words])
    }
  })
}

test "renaming the others in the file leaves a seller's saved copy as it was" (
  sales: List<Sale>,
  own: Shop,
) with scenarios {
  with_tool(() => {
    write_file("orders.csv", file_of(first_sales + sales, shop => ids[Int(shop)]))
    write_file("renamed.csv", file_of(first_sales + sales, shop => {
      if shop == own { ids[Int(shop)] } else { "{9 - Int(shop)}" }
    }))

    expect run_command(command).exit_code == 0
    expect run_command("renamed.csv --as-of 2026-12-31 --out renamed").exit_code == 0
    name = copies[Int(own)]
    expect saved("report/private/{name}") == saved("renamed/private/{name}")
  })
}

pub const header = "seller_id,seller_name,category,date,orders,returns"

// Runs the command on a file of these rows, and checks all that it prints.
pub fn expect_printout(rows: Str, printout: Str, options: Str = "", columns: Str = header) {
  write_file("orders.csv", "{columns}\n{rows}\n")
  expect run_command("{command} {options}") == CommandResult { stdout: "{printout}\n" }
}

pub const books_and_gowns = """
  S-1,Ada,Kitap,2026-11-01,100,90
  S-1,Ada,Abiye,2026-11-01,10000,3000
  S-2,Bora,Kitap,2026-11-01,9900,10
  """

const gowns = "Giyim > Kadın > Elbise > Abiye ve Mezuniyet Elbisesi"

// All four of Ada's orders came back, in two categories with very different rates.
fn tiny_gown_shop_copy() -> Text {
  rows = """
    S-1,Ada,{gowns} > Uzun,2026-11-01,3,3
    S-1,Ada,{gowns} > Kısa,2026-11-01,1,1
    S-2,Bora,{gowns} > Uzun,2026-11-01,997,597
    S-2,Bora,{gowns} > Kısa,2026-11-01,999,29
    """
  printout = """
    2,000 settled orders as of 2026-12-31, leaving out 0 still within the 14-day return window.
    0 of 2 sellers flagged for coaching.
    """
  expect_printout(rows, printout)
  saved("report/private/S-1.svg")
}

test "a tiny shop that's within its limit isn't drawn above a band" with scenarios {
  with_tool(() => {
    svg = tiny_gown_shop_copy()
    expect svg.contains("within your limit of 4") and picture.bars(svg).size == 1
    expect picture.tags(svg, "band").is_empty() and svg.contains("There&#39;s no band")
  })
}

test "two categories that differ only at the end can be told apart" with scenarios {
  with_tool(() => {
    names = picture.table(tiny_gown_shop_copy()).map(cells => cells[..cells.size - 4].join(" "))
    expect names.map(name => name.replace("&gt;", ">"))
      == ["{gowns} > Uzun", "{gowns} > Kısa", "In all"]
  })
}

test "100,008.48 expected returns are shown as 100,008" with scenarios {
  rows = """
    S-1,Ada,Giyim,2026-11-01,480000,110000
    S-2,Bora,Giyim,2026-11-01,520000,98351
    """
  printout = """
    1,000,000 settled orders as of 2026-12-31, leaving out 0 still within the 14-day return window.
    1 of 2 sellers flagged for coaching.
      S-1 Ada: 110,000 returns, expected 100,008, limit 100,636
    """
  with_tool(() => {
    expect_printout(rows, printout)
    expect saved("report/private/S-1.svg").contains("We expected 100,008.")
    expect saved("report/sellers.csv").contains(",100008.48,")
  })
}

test "a semicolon file may have many commas in a column that's ignored" with scenarios {
  columns = "seller_id;seller_name;category;date;orders;returns;"
    + "neden (renk, beden, kumaş, kalıp, kargo, hasar, eksik, diğer)"
  rows = """
    S-1;Ada;Kitap;2026-11-01;100;30;0,0,0,0,5,20,0,5
    S-2;Bora;Kitap;2026-11-01;900;20;0,0,0,0,5,10,0,5
    """
  printout = """
    1,000 settled orders as of 2026-12-31, leaving out 0 still within the 14-day return window.
    1 of 2 sellers flagged for coaching.
      S-1 Ada: 30 returns, expected 5.0, limit 12
    """
  with_tool(() => expect_printout(rows, printout, columns: columns))
}

test "a bad file or option saves nothing" with scenarios {
  with_tool(() => {
    write_file("bad.csv", "{orders}\nS-9,,Giyim,2026-11-01,1,2\n")
    expect run_command("bad.csv --as-of 2026-12-31 --out report")
      == refusal(1, "line 6: there are more returns than orders")
    expect run_command("{command} --window 60")
      == refusal(1, "there's nothing to compare: no order's return window had closed by 2026-12-31")
    expect run_command("x --as-of 2026-12-31 --out report")
      == refusal(2, "\"x\": no such file or folder")
    for option in ["--window -1", "--one-in 9", "--one-in 1000001", "--since 2026-02-30"] {
      expect run_command("{command} {option}").exit_code == 2
    }

    expect run_command("orders.csv --out report").exit_code == 2
    expect read_file("report/sellers.csv") is none
  })
}

pub const since = "--since 2026-11-01"

// The earlier sales all settle, on the last day of October.
fn file_across(earlier: [Sale], recent: [Sale], id_of: fn(Shop) -> Text) -> Text {
  before = file_of(earlier.map(sale => Sale { ..sale, is_open: false }), id_of)
  before.replace("2026-12-16", "2026-10-31") + file_of(recent, id_of).trim_prefix("{header}\n")
}

// Before `first_sales`, these give one seller each trend.
const first_earlier_sales: List<Sale> = [
  Sale { seller: :ada, category: :toys, kept: 30, returned: 70, is_open: false },
  Sale { seller: :bora, category: :toys, kept: 90, returned: 10, is_open: false },
  Sale { seller: :cem, category: :toys, kept: 90, returned: 10, is_open: false },
  Sale { seller: :deniz, category: :toys, kept: 0, returned: 20, is_open: false },
]

test "a seller's copy, the overview, the table and the printout give one trend" (
  earlier: List<Sale>,
  recent: List<Sale>,
) with scenarios {
  with_tool(() => {
    file = file_across(first_earlier_sales + earlier, first_sales + recent, shop => ids[Int(shop)])
    write_file("orders.csv", file)
    ran = run_command("{command} {since}")
    expect ran.exit_code == 0
    table = csv.rows(saved("report/sellers.csv"), ',')
    named = picture.table(saved("report/overview.svg"))
    for index, id in ids {
      cells = table.first_where(one => one[0] == id) else panic("every seller is in the table")
      (now, before, trend) = (cells[2], cells[10], cells[16])
      svg = saved("report/private/{copies[index]}")
      expect ids.filter(one => svg.contains(one)) == [id]
      expect svg.contains(" {before}. You had") and svg.contains("Your trend: {trend}.")
      expect ran.stdout.contains("Shop {id}: {before} before, {now} now; {trend}")
        == (before == "flagged" or now == "flagged")
      expect named.any(one => one[0].contains(id) and one[1].starts_with("Trend: {trend}"))
        == (now == "flagged")
    }
  })
}

test "an earlier report is never overwritten" with scenarios {
  with_tool(() => {
    expect run_command(command).exit_code == 0
    first = read_file("report/sellers.csv")
    expect run_command("{command} --window 7")
      == refusal(3, "can't save the report in report: it already exists")
    expect read_file("report/sellers.csv") == first
  })
}

test "whatever fails, the report is saved whole or not at all" with scenarios {
  with_tool(() => check_all_or_nothing(command))
}

test "two runs into one folder don't mix their reports" with scenarios {
  with_tool(() => check_concurrent(command, "{command} --window 7", busy: ["in progress"]))
}
