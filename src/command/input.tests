// Which files and options are accepted, and how the rest are refused.
import server/scenarios { CommandResult, read_file, run_command, write_file }
import ../main { command, expect_printout, header, orders, refusal, with_tool }

test "a spreadsheet's export is read as it comes, and a second run doesn't replace its report"
    with scenarios {
  file = "\u{feff}Returns; Orders;Date;Category;Seller_ID\r\n"
    + "30;100;2026-11-01;Şal;S-2\r\n"
    + "20;60;2026-11-01;Şal;S-10\r\n"
    + "10;40;2026-12-16; S\u{327}al; S-10 \r\n"
    + "90;1800;2026-11-01;Şal;S-3\r\n"
  printout = """
    2,000 settled orders as of 2026-12-31, leaving out 0 still within the 14-day return window.
    2 of 3 sellers flagged for coaching.
      S-10: 30 returns, expected 7.5, limit 16
      S-2: 30 returns, expected 7.5, limit 16
    """
  with_tool(() => {
    write_file("orders.csv", file)
    expect run_command(command) == CommandResult { stdout: "{printout}\n" }
    expect run_command(command) == refusal(3, "can't save the report in report: it already exists")
  })
}

test "a semicolon file may have many commas in a column that's ignored" with scenarios {
  columns = "seller_id;seller_name;category;date;orders;returns;"
    + "neden (renk, beden, kumaş, kalıp, kargo, hasar, eksik, diğer)"
  rows = """
    S-1;Ada;Kitap;2026-11-01;100;30;0,0,0,0,5,20,0,5
    S-2;Bora;Kitap;2026-11-01;900;20;0,0,0,0,5,10,0,5
    """
  printout = """
    1,000 settled orders as of 2026-12-31, leaving out 0 still within the 14-day return window.
    1 of 2 sellers flagged for coaching.
      S-1 Ada: 30 returns, expected 5.0, limit 12
    """
  with_tool(() => expect_printout(rows, printout, columns: columns))
}

test "a bad file or option saves nothing" with scenarios {
  with_tool(() => {
    write_file("bad.csv", "{orders}\nS-9,,Giyim,2026-11-01,1,2\n")
    expect run_command("bad.csv --as-of 2026-12-31 --out report")
      == refusal(1, "line 6: there are more returns than orders")
    expect run_command("{command} --window 60")
      == refusal(1, "there's nothing to compare: no order's return window had closed by 2026-12-31")
    expect run_command("x --as-of 2026-12-31 --out report")
      == refusal(2, "\"x\": no such file or folder")
    for option in ["--window -1", "--one-in 9", "--one-in 1000001", "--since 2026-02-30"] {
      expect run_command("{command} {option}").exit_code == 2
    }

    expect run_command("orders.csv --out report").exit_code == 2
    expect read_file("report/sellers.csv") is none
  })
}

test "a bad open row, a second name or too long a window refuses an otherwise good file"
    with scenarios {
  rows = """
    S-1,Ada,Kitap,2026-11-01,100,30
    S-2,Bora,Kitap,2026-11-01,900,20
    """
  (last_row, options, message) = each(
    ("S-2,Bora,Kitap,2026-12-30,5,6\n", "", "line 4: there are more returns than orders"),
    (
      "S-1,Bora,Ev,2026-11-01,5,1\n",
      "",
      "line 4: this seller_id has a different seller_name on an earlier line",
    ),
    (
      "",
      "--window 60",
      "there's nothing to compare: no order's return window had closed by 2026-12-31",
    ),
  )
  with_tool(() => {
    write_file("orders.csv", "{header}\n{rows}\n{last_row}")
    expect run_command("{command} {options}") == refusal(1, message)
  })
}
