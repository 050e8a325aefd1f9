// What --margin does to the limits and the verdicts.
import server/scenarios { read_file, run_command }
import ../main { books_and_gowns, command, expect_printout, saved, since, with_tool }

const large_and_small = """
  S-1,Ada,Giyim,2026-11-01,5000,1100
  S-2,Bora,Giyim,2026-11-01,2000,600
  S-3,Cem,Giyim,2026-11-01,20,11
  S-4,Defne,Giyim,2026-11-01,20,7
  S-5,Ece,Giyim,2026-11-01,7960,1282
  """

test "a margin clears a large seller who is a little over, and leaves a small one's limit"
    with scenarios {
  printout = """
    15,000 settled orders as of 2026-12-31, leaving out 0 still within the 14-day return window.
    2 of 5 sellers flagged for coaching, with a margin of 20%.
      S-2 Bora: 600 returns, expected 400.0, limit 464
      S-3 Cem: 11 returns, expected 4.0, limit 10
    """
  with_tool(() => {
    expect_printout(large_and_small, printout, "--margin 20")
    expect saved("report/sellers.csv")
      .contains("\nS-1,Ada,within limits,5000,1100,1000.00,1.10,929,1126,0\n")
    expect saved("report/overview.svg")
      .contains(">2 of 5 sellers flagged for coaching, with a margin of 20%.<")
    expect saved("report/private/S-1.svg").contains("within your limit of 1,126.")
  })
}

test "a margin of 0 is the same as none" with scenarios {
  printout = """
    15,000 settled orders as of 2026-12-31, leaving out 0 still within the 14-day return window.
    3 of 5 sellers flagged for coaching.
      S-2 Bora: 600 returns, expected 400.0, limit 452
      S-1 Ada: 1,100 returns, expected 1,000.0, limit 1,072
      S-3 Cem: 11 returns, expected 4.0, limit 10
    """
  with_tool(() => {
    expect_printout(large_and_small, printout, "--margin 0")
    expect run_command("orders.csv --as-of 2026-12-31 --out plain").stdout == "{printout}\n"
    for name in ["sellers.csv", "overview.svg", "private/S-1.svg"] {
      expect saved("report/{name}") == saved("plain/{name}")
      expect not saved("report/{name}").contains("margin")
    }
  })
}

test "a margin of 20 allows a rate that's 20% above a rival's, and not one return more"
    with scenarios {
  rows = """
    S-1,Ada,Kitap,2026-11-01,8000,960
    S-2,Bora,Kitap,2026-11-01,8000,800
    S-3,Cem,Ev,2026-11-01,8000,961
    S-4,Defne,Ev,2026-11-01,8000,800
    """
  printout = """
    32,000 settled orders as of 2026-12-31, leaving out 0 still within the 14-day return window.
    1 of 4 sellers flagged for coaching, with a margin of 20%.
      S-3 Cem: 961 returns, expected 880.5, limit 960
    """
  with_tool(() => expect_printout(rows, printout, "--margin 20"))
}

test "of two sellers with 800 expected, the one whose rivals had more returns has more margin"
    with scenarios {
  rows = """
    S-1,Ada,Kitap,2026-11-01,8000,920
    S-2,Bora,Kitap,2026-11-01,8000,921
    S-3,Cem,Kitap,2026-11-01,8000,559
    """
  printout = """
    24,000 settled orders as of 2026-12-31, leaving out 0 still within the 14-day return window.
    2 of 3 sellers flagged for coaching, with a margin of 15%.
      S-2 Bora: 921 returns, expected 800.0, limit 873
      S-1 Ada: 920 returns, expected 800.0, limit 874
    """
  with_tool(() => expect_printout(rows, printout, "--margin 15"))
}

test "a limit with a margin is rounded down once, and not in each category" with scenarios {
  rows = """
    S-1,Ada,Giyim,2026-11-01,1000,500
    S-1,Ada,Ev,2026-11-01,1000,102
    S-2,Bora,Giyim,2026-11-01,1000,450
    S-2,Bora,Ev,2026-11-01,1000,151
    S-3,Cem,Giyim,2026-11-01,1000,52
    S-3,Cem,Ev,2026-11-01,1000,249
    """
  printout = """
    6,000 settled orders as of 2026-12-31, leaving out 0 still within the 14-day return window.
    2 of 3 sellers flagged for coaching, with a margin of 20%.
      S-1 Ada: 602 returns, expected 501.3, limit 561
      S-2 Bora: 601 returns, expected 501.3, limit 561
    """
  with_tool(() => expect_printout(rows, printout, "--margin 20"))
}

test "even the largest margin leaves a higher limit as it was" with scenarios {
  rows = """
    S-1,Ada,Kitap,2026-11-01,100,30
    S-2,Bora,Kitap,2026-11-01,900,20
    """
  printout = """
    1,000 settled orders as of 2026-12-31, leaving out 0 still within the 14-day return window.
    1 of 2 sellers flagged for coaching, with a margin of 100%.
      S-1 Ada: 30 returns, expected 5.0, limit 12
    """
  with_tool(() => expect_printout(rows, printout, "--margin 100"))
}

test "a margin applies to both periods" with scenarios {
  rows = """
    S-1,Ada,Giyim,2026-10-31,2000,600
    S-1,Ada,Giyim,2026-11-01,2000,480
    S-2,Bora,Giyim,2026-10-31,2000,480
    S-2,Bora,Giyim,2026-11-01,2000,501
    S-3,Cem,Giyim,2026-10-31,6000,920
    S-3,Cem,Giyim,2026-11-01,6000,1019
    S-1,Ada,Giyim,2026-12-17,500,400
    """
  printout = """
    10,000 settled orders since 2026-11-01, as of 2026-12-31, leaving out 500 still within the 14-day return window.
    2 of 3 sellers flagged for coaching, with a margin of 25%.
      S-2 Bora: 501 returns, expected 400.0, limit 474
      S-1 Ada: 480 returns, expected 400.0, limit 476
    Compared with 10,000 earlier orders: 1 better, 0 worse, 2 no clear change, 0 not comparable.
      S-2 Bora: flagged before, flagged now; no clear change (501 returns, steady range 448 to 533)
      S-1 Ada: flagged before, flagged now; better (480 returns, steady range 497 to 583)
    """
  with_tool(() => expect_printout(rows, printout, "{since} --margin 25"))
}

test "a margin doesn't let a seller hide behind a category that nobody else sells" with scenarios {
  printout = """
    20,000 settled orders as of 2026-12-31, leaving out 0 still within the 14-day return window.
    1 of 2 sellers flagged for coaching, with a margin of 20%.
      S-1 Ada: 3,090 returns, expected 3,001.0, limit 3,005
    Only one seller has settled orders in "Abiye", so nothing is compared there.
    """
  with_tool(() => expect_printout(books_and_gowns, printout, "--margin 20"))
}

test "a margin doesn't let a seller hide behind a category where a rival has three returns"
    with scenarios {
  rows = "{books_and_gowns}\nS-3,Cem,Abiye,2026-11-01,10,3"
  printout = """
    20,010 settled orders as of 2026-12-31, leaving out 0 still within the 14-day return window.
    1 of 3 sellers flagged for coaching, with a margin of 20%.
      S-1 Ada: 3,090 returns, expected 3,001.0, limit 3,007
    """
  with_tool(() => expect_printout(rows, printout, "--margin 20"))
}

test "a margin doesn't let a seller hide behind their own returns, at nine times a rival's rate"
    with scenarios {
  rows = """
    S-1,Ada,Giyim,2026-11-01,9000,8100
    S-2,Bora,Giyim,2026-11-01,1000,100
    """
  printout = """
    10,000 settled orders as of 2026-12-31, leaving out 0 still within the 14-day return window.
    1 of 2 sellers flagged for coaching, with a margin of 20%.
      S-1 Ada: 8,100 returns, expected 7,380.0, limit 7,416
    """
  with_tool(() => expect_printout(rows, printout, "--margin 20"))
}

test "a margin that isn't a whole number from 0 to 100 is named, and nothing is saved"
    with scenarios {
  with_tool(() => {
    for margin in ["101", "12.5", "-1", "20%", "1e1", "ten", "99999999999999999999", ""] {
      ran = run_command("{command} --margin {margin}")
      expect ran.exit_code == 2 and ran.stdout == "" and ran.stderr.lines()[0].contains("--margin")
    }

    expect read_file("report/sellers.csv") is none
  })
}
