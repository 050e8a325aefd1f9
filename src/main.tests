// These tests run the real main on a simulated machine.
import server/scenarios {
  CommandResult, check_all_or_nothing, check_concurrent, read_file, run_command, write_file,
}

pub const orders = """
  seller_id,seller_name,category,date,orders,returns
  S-17,Işık Moda,Giyim,2026-11-01,100,21
  S-23,İpek Butik,Giyim,2026-11-01,9900,979
  S-23,İpek Butik,Giyim,2026-12-17,40,1
  S-31,=Yeni Kitap,Kitap,2026-12-20,5,0
  """

pub const command = "orders.csv --as-of 2026-12-31 --out report"

pub fn with_tool(scene: fn()) {
  scenarios.run(main, autostart: false, files: [("orders.csv", orders)], scene)
}

pub fn refusal(exit_code: u8, message: Str) -> CommandResult {
  CommandResult { exit_code, stderr: "funnel: {message}\n" }
}

pub fn saved(path: Str) -> Text { read_file(path) else panic("it was saved") }

pub const header = "seller_id,seller_name,category,date,orders,returns"

// Runs the command on a file of these rows, and checks all that it prints.
pub fn expect_printout(rows: Str, printout: Str, options: Str = "", columns: Str = header) {
  write_file("orders.csv", "{columns}\n{rows}\n")
  expect run_command("{command} {options}") == CommandResult { stdout: "{printout}\n" }
}

pub const books_and_gowns = """
  S-1,Ada,Kitap,2026-11-01,100,90
  S-1,Ada,Abiye,2026-11-01,10000,3000
  S-2,Bora,Kitap,2026-11-01,9900,10
  """

test "a semicolon file may have many commas in a column that's ignored" with scenarios {
  columns = "seller_id;seller_name;category;date;orders;returns;"
    + "neden (renk, beden, kumaş, kalıp, kargo, hasar, eksik, diğer)"
  rows = """
    S-1;Ada;Kitap;2026-11-01;100;30;0,0,0,0,5,20,0,5
    S-2;Bora;Kitap;2026-11-01;900;20;0,0,0,0,5,10,0,5
    """
  printout = """
    1,000 settled orders as of 2026-12-31, leaving out 0 still within the 14-day return window.
    1 of 2 sellers flagged for coaching.
      S-1 Ada: 30 returns, expected 5.0, limit 12
    """
  with_tool(() => expect_printout(rows, printout, columns: columns))
}

test "a bad file or option saves nothing" with scenarios {
  with_tool(() => {
    write_file("bad.csv", "{orders}\nS-9,,Giyim,2026-11-01,1,2\n")
    expect run_command("bad.csv --as-of 2026-12-31 --out report")
      == refusal(1, "line 6: there are more returns than orders")
    expect run_command("{command} --window 60")
      == refusal(1, "there's nothing to compare: no order's return window had closed by 2026-12-31")
    expect run_command("x --as-of 2026-12-31 --out report")
      == refusal(2, "\"x\": no such file or folder")
    for option in ["--window -1", "--one-in 9", "--one-in 1000001", "--since 2026-02-30"] {
      expect run_command("{command} {option}").exit_code == 2
    }

    expect run_command("orders.csv --out report").exit_code == 2
    expect read_file("report/sellers.csv") is none
  })
}

pub const since = "--since 2026-11-01"

test "an earlier report is never overwritten" with scenarios {
  with_tool(() => {
    expect run_command(command).exit_code == 0
    first = read_file("report/sellers.csv")
    expect run_command("{command} --window 7")
      == refusal(3, "can't save the report in report: it already exists")
    expect read_file("report/sellers.csv") == first
  })
}

test "whatever fails, the report is saved whole or not at all" with scenarios {
  with_tool(() => check_all_or_nothing(command))
}

test "two runs into one folder don't mix their reports" with scenarios {
  with_tool(() => check_concurrent(command, "{command} --window 7", busy: ["in progress"]))
}
