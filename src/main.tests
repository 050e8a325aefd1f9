// Helpers that run the real main on a simulated machine. The tests that use them are in command/,
// which has a file for each subject.
import server/scenarios { CommandResult, read_file, run_command, write_file }

pub const header = "seller_id,seller_name,category,date,orders,returns"

pub const orders = """
  seller_id,seller_name,category,date,orders,returns
  S-17,Işık Moda,Giyim,2026-11-01,100,21
  S-23,İpek Butik,Giyim,2026-11-01,9900,979
  S-23,İpek Butik,Giyim,2026-12-17,40,1
  S-31,=Yeni Kitap,Kitap,2026-12-20,5,0
  """

pub const books_and_gowns = """
  S-1,Ada,Kitap,2026-11-01,100,90
  S-1,Ada,Abiye,2026-11-01,10000,3000
  S-2,Bora,Kitap,2026-11-01,9900,10
  """

pub const command = "orders.csv --as-of 2026-12-31 --out report"

pub const since = "--since 2026-11-01"

pub fn with_tool(scene: fn()) {
  scenarios.run(main, autostart: false, files: [("orders.csv", orders)], scene)
}

// Runs the command on a file of these rows, and checks all that it prints.
pub fn expect_printout(rows: Str, printout: Str, options: Str = "", columns: Str = header) {
  write_file("orders.csv", "{columns}\n{rows}\n")
  expect run_command("{command} {options}") == CommandResult { stdout: "{printout}\n" }
}

pub fn refusal(exit_code: u8, message: Str) -> CommandResult {
  CommandResult { exit_code, stderr: "funnel: {message}\n" }
}

pub fn saved(path: Str) -> Text { read_file(path) else panic("it was saved") }
