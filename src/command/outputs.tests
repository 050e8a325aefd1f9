// What the saved files show, what they keep private, and that they agree with each other.
import csv
import server/scenarios { read_file, run_command, write_file }
import ../helpers { Sale, Shop, rows_of }
import ../main { command, expect_printout, header, orders, saved, since, with_tool }
import ../picture

test "the table marks identifiers and names that a spreadsheet would turn into others"
    with scenarios {
  with_tool(() => {
    label = each("007", "1E5", "3-4", "12345678901234567")
    write_file(
      "orders.csv",
      "{orders}\n7,,Giyim,2026-11-01,1,0\n{label},{label},Giyim,2026-11-01,99,99\n",
    )
    expect run_command(command).exit_code == 0
    table = csv.rows(saved("report/sellers.csv"), ',')
    expect table[1][..4] == ["'{label}", "'{label}", "flagged", "99"]
    expect table.any(cells => cells[0] == "7")
  })
}

test "100,008.48 expected returns are shown as 100,008" with scenarios {
  rows = """
    S-1,Ada,Giyim,2026-11-01,480000,110000
    S-2,Bora,Giyim,2026-11-01,520000,98351
    """
  printout = """
    1,000,000 settled orders as of 2026-12-31, leaving out 0 still within the 14-day return window.
    1 of 2 sellers flagged for coaching.
      S-1 Ada: 110,000 returns, expected 100,008, limit 100,636
    """
  with_tool(() => {
    expect_printout(rows, printout)
    expect saved("report/private/S-1.svg").contains("We expected 100,008.")
    expect saved("report/sellers.csv").contains(",100008.48,")
  })
}

test "100,000.5 expected returns are shown as 100,001" with scenarios {
  rows = """
    S-1,Ada,Giyim,2026-11-01,500000,110000
    S-2,Bora,Giyim,2026-11-01,500000,90001
    """
  printout = """
    1,000,000 settled orders as of 2026-12-31, leaving out 0 still within the 14-day return window.
    1 of 2 sellers flagged for coaching.
      S-1 Ada: 110,000 returns, expected 100,001, limit 100,619
    """
  with_tool(() => expect_printout(rows, printout))
}

test "0.0006 expected returns aren't shown as none" with scenarios {
  rows = """
    S-1,Ada,Ekmek,2026-11-01,3,1
    S-2,Bora,Ekmek,2026-11-01,99997,19
    """
  printout = """
    100,000 settled orders as of 2026-12-31, leaving out 0 still within the 14-day return window.
    1 of 2 sellers flagged for coaching.
      S-1 Ada: 1 return, expected 0.0006, limit 0
    """
  with_tool(() => expect_printout(rows, printout))
}

const gowns = "Giyim > Kadın > Elbise > Abiye ve Mezuniyet Elbisesi"

// All four of Ada's orders came back, in two categories with very different rates.
fn tiny_gown_shop_copy() -> Text {
  rows = """
    S-1,Ada,{gowns} > Uzun,2026-11-01,3,3
    S-1,Ada,{gowns} > Kısa,2026-11-01,1,1
    S-2,Bora,{gowns} > Uzun,2026-11-01,997,597
    S-2,Bora,{gowns} > Kısa,2026-11-01,999,29
    """
  printout = """
    2,000 settled orders as of 2026-12-31, leaving out 0 still within the 14-day return window.
    0 of 2 sellers flagged for coaching.
    """
  expect_printout(rows, printout)
  saved("report/private/S-1.svg")
}

test "a tiny shop that's within its limit isn't drawn above a band" with scenarios {
  with_tool(() => {
    svg = tiny_gown_shop_copy()
    expect svg.contains("within your limit of 4") and picture.bars(svg).size == 1
    expect picture.tags(svg, "band").is_empty() and svg.contains("There&#39;s no band")
  })
}

test "two categories that differ only at the end can be told apart" with scenarios {
  with_tool(() => {
    names = picture.table(tiny_gown_shop_copy()).map(cells => cells[..cells.size - 4].join(" "))
    expect names.map(name => name.replace("&gt;", ">"))
      == ["{gowns} > Uzun", "{gowns} > Kısa", "In all"]
  })
}

test "each seller's file has their name and identifier, and nobody else's" with scenarios {
  with_tool(() => {
    expect run_command(command).exit_code == 0
    sellers = [("S-17", "Işık Moda"), ("S-23", "İpek Butik"), ("S-31", "Yeni Kitap")]
    for (owner, _) in sellers {
      svg = read_file("report/private/{owner}.svg") else panic("every seller has a copy")
      for (id, name) in sellers {
        expect svg.contains(id) == (id == owner) and svg.contains(name) == (id == owner)
      }

      expect svg.contains("Flagged for coaching") == (owner == "S-17")
    }

    expect read_file("report/overview.svg") is some(svg) and svg.contains(">1. S-17 Işık Moda<")
  })
}

// Identifiers that are easily mixed up, and the files that they're saved as, for each `Shop`.
const ids: List<Text> = ["Q/1", "Q%2f1", "Q,1", "Qş1"]
const copies: List<Text> = ["Q%2f1.svg", "Q%252f1.svg", "Q%2c1.svg", "Q%c5%9f1.svg"]

fn file_of(sales: [Sale], id_of: fn(Shop) -> Text) -> Text {
  var text = "seller_id,seller_name,category,date,orders,returns\n"
  for sale in sales {
    (row, id) = (sale.row(), id_of(sale.seller))
    text += "\"{id}\",\"Shop {id}\",{row.category},{row.date},{row.counts.orders},{row.counts.returns}\n"
  }

  text
}

// With these, there's always something to compare, and often someone to flag.
const first_sales: List<Sale> = [
  Sale { seller: :ada, category: :toys, kept: 90, returned: 10, is_open: false },
  Sale { seller: :bora, category: :toys, kept: 40, returned: 60, is_open: false },
  Sale { seller: :cem, category: :toys, kept: 90, returned: 10, is_open: false },
  Sale { seller: :deniz, category: :toys, kept: 0, returned: 60, is_open: true },
]

test "renaming the others in the file leaves a seller's saved copy as it was" (
  sales: List<Sale>,
  own: Shop,
) with scenarios {
  with_tool(() => {
    write_file("orders.csv", file_of(first_sales + sales, shop => ids[Int(shop)]))
    write_file("renamed.csv", file_of(first_sales + sales, shop => {
      if shop == own { ids[Int(shop)] } else { "{9 - Int(shop)}" }
    }))

    expect run_command(command).exit_code == 0
    expect run_command("renamed.csv --as-of 2026-12-31 --out renamed").exit_code == 0
    name = copies[Int(own)]
    expect saved("report/private/{name}") == saved("renamed/private/{name}")
  })
}

test "a seller's copy, the overview, the table and the printout give one verdict" (
  sales: List<Sale>,
) with scenarios {
  with_tool(() => {
    write_file("orders.csv", file_of(first_sales + sales, shop => ids[Int(shop)]))
    ran = run_command(command)
    expect ran.exit_code == 0
    table = csv.rows(saved("report/sellers.csv"), ',')
    expect table.size == 1 + ids.size

    report = helpers.report_on(rows_of(first_sales + sales))
    for shop in Shop.all {
      (id, verdict) = (ids[Int(shop)], helpers.find(report, shop.name).recent.verdict)
      is_flagged = verdict == :flagged
      svg = saved("report/private/{copies[Int(shop)]}")
      expect ids.filter(one => svg.contains(one)) == [id]
      expect svg.contains("Flagged for coaching") == is_flagged
      expect saved("report/overview.svg").contains(id) == is_flagged
      expect ran.stdout.contains(id) == is_flagged
      expect table.any(cells => cells[..3] == [id, "Shop {id}", verdict.words])
    }
  })
}

// The earlier sales all settle, on the last day of October.
fn file_across(earlier: [Sale], recent: [Sale], id_of: fn(Shop) -> Text) -> Text {
  before = file_of(earlier.map(sale => Sale { ..sale, is_open: false }), id_of)
  before.replace("2026-12-16", "2026-10-31") + file_of(recent, id_of).trim_prefix("{header}\n")
}

// Before `first_sales`, these give one seller each trend.
const first_earlier_sales: List<Sale> = [
  Sale { seller: :ada, category: :toys, kept: 30, returned: 70, is_open: false },
  Sale { seller: :bora, category: :toys, kept: 90, returned: 10, is_open: false },
  Sale { seller: :cem, category: :toys, kept: 90, returned: 10, is_open: false },
  Sale { seller: :deniz, category: :toys, kept: 0, returned: 20, is_open: false },
]

test "a seller's copy, the overview, the table and the printout give one trend" (
  earlier: List<Sale>,
  recent: List<Sale>,
) with scenarios {
  with_tool(() => {
    file = file_across(first_earlier_sales + earlier, first_sales + recent, shop => ids[Int(shop)])
    write_file("orders.csv", file)
    ran = run_command("{command} {since}")
    expect ran.exit_code == 0
    table = csv.rows(saved("report/sellers.csv"), ',')
    named = picture.table(saved("report/overview.svg"))
    for index, id in ids {
      cells = table.first_where(one => one[0] == id) else panic("every seller is in the table")
      (now, before, trend) = (cells[2], cells[10], cells[16])
      svg = saved("report/private/{copies[index]}")
      expect ids.filter(one => svg.contains(one)) == [id]
      expect svg.contains(" {before}. You had") and svg.contains("Your trend: {trend}.")
      expect ran.stdout.contains("Shop {id}: {before} before, {now} now; {trend}")
        == (before == "flagged" or now == "flagged")
      expect named.any(one => one[0].contains(id) and one[1].starts_with("Trend: {trend}"))
        == (now == "flagged")
    }
  })
}
