// Who is flagged, and how the printout and the table say so.
import server/scenarios { CommandResult, read_file, run_command }
import ../main { command, expect_printout, header, with_tool }

test "prints who is flagged, and saves the table" with scenarios {
  with_tool(() => {
    stdout = """
      10,000 settled orders as of 2026-12-31, leaving out 45 still within the 14-day return window.
      1 of 2 sellers flagged for coaching.
        S-17 Işık Moda: 21 returns, expected 10.0, limit 20

      """
    expect run_command(command) == CommandResult { stdout }
    expect read_file("report/sellers.csv") == """
      \u{feff}seller_id,seller_name,verdict,orders,returns,expected,ratio,lower_limit,upper_limit,orders_left_out
      S-17,Işık Moda,flagged,100,21,10.00,2.10,2,20,0
      "S-31","'=Yeni Kitap","no settled orders","0","0","0.00","","0","0","5"
      S-23,İpek Butik,below limits,9900,979,990.00,0.99,980,998,40

      """
  })
}

test "a seller who has most of a category is flagged against three small rivals" with scenarios {
  rows = """
    S-1,Ada,Giyim,2026-11-01,9000,2700
    S-2,Bora,Giyim,2026-11-01,100,10
    S-3,Cem,Giyim,2026-11-01,100,10
    S-4,Defne,Giyim,2026-11-01,100,10
    """
  printout = """
    9,300 settled orders as of 2026-12-31, leaving out 0 still within the 14-day return window.
    1 of 4 sellers flagged for coaching.
      S-1 Ada: 2,700 returns, expected 2,641.9, limit 2,665
    """
  with_tool(() => expect_printout(rows, printout))
}

test "a seller who has most of a category isn't flagged against one rival's three orders"
    with scenarios {
  rows = """
    S-1,Ada,Giyim,2026-11-01,9000,2700
    S-2,Bora,Giyim,2026-11-01,3,0
    """
  printout = """
    9,003 settled orders as of 2026-12-31, leaving out 0 still within the 14-day return window.
    0 of 2 sellers flagged for coaching.
    """
  with_tool(() => expect_printout(rows, printout))
}

test "with a tenth of a category that had 50 returns, 12 are allowed and 13 aren't" with scenarios {
  rows = """
    S-1,Ada,Kitap,2026-11-01,100,12
    S-2,Bora,Kitap,2026-11-01,900,38
    S-3,Cem,Oyuncak,2026-11-01,100,13
    S-4,Defne,Oyuncak,2026-11-01,900,37
    """
  printout = """
    2,000 settled orders as of 2026-12-31, leaving out 0 still within the 14-day return window.
    1 of 4 sellers flagged for coaching.
      S-3 Cem: 13 returns, expected 5.0, limit 12
    """
  with_tool(() => expect_printout(rows, printout))
}

test "the window and the odds can be chosen" with scenarios {
  with_tool(() => {
    stdout = """
      10,045 settled orders as of 2026-12-31, leaving out 0 still within the 7-day return window.
      0 of 2 sellers flagged for coaching.
      Only one seller has settled orders in "Kitap", so nothing is compared there.

      """
    expect run_command("{command} --window 7 --one-in 10000") == CommandResult { stdout }
  })
}

test "with a window of 0 days, the orders of --as-of and later are still left out" with scenarios {
  rows = """
    S-1\tAda\tKitap\t2026-12-30\t100\t30
    S-1\tAda\tKitap\t2026-12-31\t700\t0
    S-2\tBora\tKitap\t2026-12-30\t900\t20
    S-2\tBora\tKitap\t2027-01-05\t500\t400
    """
  printout = """
    1,000 settled orders as of 2026-12-31, leaving out 1,200 still within the 0-day return window.
    1 of 2 sellers flagged for coaching.
      S-1 Ada: 30 returns, expected 5.0, limit 12
    """
  with_tool(() => expect_printout(rows, printout, "--window 0", columns: header.replace(",", "\t")))
}
