// What --since says about whether sellers have changed.
import server/scenarios { read_file, run_command, write_file }
import ../main { command, expect_printout, header, refusal, saved, since, with_tool }

test "of two sellers who are no longer flagged, only one has shown that they're better"
    with scenarios {
  rows = """
    S-1,Ada,Giyim,2026-10-31,400,160
    S-1,Ada,Giyim,2026-11-01,300,60
    S-2,Bora,Giyim,2026-10-31,4000,800
    S-2,Bora,Giyim,2026-11-01,3000,600
    S-3,Cem,Giyim,2026-10-31,200,80
    S-3,Cem,Giyim,2026-11-01,20,8
    S-1,Ada,Giyim,2026-12-17,500,400
    """
  printout = """
    3,320 settled orders since 2026-11-01, as of 2026-12-31, leaving out 500 still within the 14-day return window.
    0 of 3 sellers flagged for coaching.
    Compared with 4,600 earlier orders: 1 better, 0 worse, 2 no clear change, 0 not comparable.
      S-3 Cem: flagged before, within limits now; no clear change (8 returns, steady range 2 to 14)
      S-1 Ada: flagged before, within limits now; better (60 returns, steady range 71 to 113)
    """
  with_tool(() => {
    expect_printout(rows, printout, since)
    expect saved("report/sellers.csv").split('\n').list()[..3] == [
      "\u{feff}seller_id,seller_name,verdict,orders,returns,expected,ratio,lower_limit,upper_limit,"
        + "orders_left_out,earlier_verdict,earlier_orders,earlier_returns,earlier_ratio,steady_low,"
        + "steady_high,trend",
      "S-3,Cem,within limits,20,8,4.02,1.99,0,10,0,flagged,200,80,1.77,2,14,no clear change",
      "S-1,Ada,within limits,300,60,60.36,0.99,41,81,500,flagged,400,160,1.77,71,113,better",
    ]
  })
}

test "a fall that rivals shared is put down to the season" with scenarios {
  rows = """
    S-1,Ada,Giyim,2026-10-31,500,200
    S-1,Ada,Giyim,2026-11-01,500,110
    S-2,Bora,Giyim,2026-10-31,4500,900
    S-2,Bora,Giyim,2026-11-01,4500,450
    """
  printout = """
    5,000 settled orders since 2026-11-01, as of 2026-12-31, leaving out 0 still within the 14-day return window.
    1 of 2 sellers flagged for coaching.
      S-1 Ada: 110 returns, expected 56.0, limit 77
    Compared with 5,000 earlier orders: 0 better, 0 worse, 2 no clear change, 0 not comparable.
      S-1 Ada: flagged before, flagged now; no clear change (110 returns, steady range 92 to 178)
    """
  with_tool(() => expect_printout(rows, printout, since))
}

test "neither a new mix nor a category without rivals makes a seller better" with scenarios {
  rows = """
    S-1,Ada,Giyim,2026-10-31,500,250
    S-1,Ada,Giyim,2026-11-01,50,25
    S-1,Ada,Kitap,2026-10-31,50,4
    S-1,Ada,Kitap,2026-11-01,500,40
    S-1,Ada,Abiye,2026-10-31,1000,600
    S-1,Ada,Abiye,2026-11-01,1000,100
    S-2,Bora,Giyim,2026-10-31,2000,500
    S-2,Bora,Giyim,2026-11-01,2000,500
    S-2,Bora,Kitap,2026-10-31,2000,60
    S-2,Bora,Kitap,2026-11-01,2000,60
    """
  printout = """
    5,550 settled orders since 2026-11-01, as of 2026-12-31, leaving out 0 still within the 14-day return window.
    1 of 2 sellers flagged for coaching.
      S-1 Ada: 165 returns, expected 132.8, limit 149
    Only one seller has settled orders in "Abiye", so nothing is compared there.
    Compared with 5,550 earlier orders: 0 better, 0 worse, 2 no clear change, 0 not comparable.
      S-1 Ada: flagged before, flagged now; no clear change (165 returns, steady range 153 to 177)
    """
  with_tool(() => expect_printout(rows, printout, since))
}

test "a rival's recovery doesn't make a seller worse" with scenarios {
  rows = """
    S-1,Ada,Giyim,2026-10-31,2000,800
    S-1,Ada,Giyim,2026-11-01,2000,400
    S-2,Bora,Giyim,2026-10-31,1000,300
    S-2,Bora,Giyim,2026-11-01,1000,300
    """
  printout = """
    3,000 settled orders since 2026-11-01, as of 2026-12-31, leaving out 0 still within the 14-day return window.
    1 of 2 sellers flagged for coaching.
      S-2 Bora: 300 returns, expected 233.3, limit 267
    Compared with 3,000 earlier orders: 1 better, 0 worse, 1 no clear change, 0 not comparable.
      S-2 Bora: below limits before, flagged now; no clear change (300 returns, steady range 208 to 332)
      S-1 Ada: flagged before, below limits now; better (400 returns, steady range 441 to 645)
    """
  with_tool(() => expect_printout(rows, printout, since))
}

test "being on an end of the steady range is no clear change, at the odds that were asked for"
    with scenarios {
  rows = """
    S-1,Ada,Ev,2026-10-31,200,60
    S-1,Ada,Ev,2026-11-01,200,36
    S-5,Ece,Ev,2026-10-31,2000,200
    S-5,Ece,Ev,2026-11-01,2000,200
    S-2,Bora,Kitap,2026-10-31,200,60
    S-2,Bora,Kitap,2026-11-01,200,37
    S-5,Ece,Kitap,2026-10-31,2000,200
    S-5,Ece,Kitap,2026-11-01,2000,200
    S-3,Cem,Oyuncak,2026-10-31,200,20
    S-3,Cem,Oyuncak,2026-11-01,200,38
    S-5,Ece,Oyuncak,2026-10-31,2000,200
    S-5,Ece,Oyuncak,2026-11-01,2000,200
    S-4,Defne,Spor,2026-10-31,200,20
    S-4,Defne,Spor,2026-11-01,200,39
    S-5,Ece,Spor,2026-10-31,2000,200
    S-5,Ece,Spor,2026-11-01,2000,200
    """
  printout = """
    8,800 settled orders since 2026-11-01, as of 2026-12-31, leaving out 0 still within the 14-day return window.
    4 of 5 sellers flagged for coaching.
      S-4 Defne: 39 returns, expected 21.7, limit 32
      S-3 Cem: 38 returns, expected 21.6, limit 32
      S-2 Bora: 37 returns, expected 21.5, limit 32
      S-1 Ada: 36 returns, expected 21.5, limit 32
    Compared with 8,800 earlier orders: 1 better, 1 worse, 3 no clear change, 0 not comparable.
      S-4 Defne: within limits before, flagged now; worse (39 returns, steady range 21 to 38)
      S-3 Cem: within limits before, flagged now; no clear change (38 returns, steady range 21 to 38)
      S-2 Bora: flagged before, flagged now; no clear change (37 returns, steady range 37 to 58)
      S-1 Ada: flagged before, flagged now; better (36 returns, steady range 37 to 58)
    """
  with_tool(() => expect_printout(rows, printout, "{since} --one-in 100"))
}

test "sellers who came, went or changed category stay in the report, and aren't comparable"
    with scenarios {
  rows = """
    S-1,Ada,Kitap,2026-10-31,100,30
    S-1,Ada,Kitap,2026-12-01,100,2
    S-3,Cem,Kitap,2026-11-30,100,25
    S-4,Defne,Kitap,2026-10-31,100,28
    S-4,Defne,Saat,2026-11-01,40,1
    S-2,Bora,Kitap,2026-10-31,900,27
    S-2,Bora,Kitap,2026-11-01,900,27
    """
  printout = """
    1,040 settled orders since 2026-11-01, as of 2026-12-31, leaving out 100 still within the 30-day return window.
    1 of 2 sellers flagged for coaching.
      S-3 Cem: 25 returns, expected 5.2, limit 13
    Only one seller has settled orders in "Saat", so nothing is compared there.
    Compared with 1,100 earlier orders: 0 better, 0 worse, 1 no clear change, 3 not comparable.
      S-3 Cem: no settled orders before, flagged now; not comparable
      S-1 Ada: flagged before, no settled orders now; not comparable
      S-4 Defne: flagged before, not compared now; not comparable
    """
  with_tool(() => {
    expect_printout(rows, printout, "{since} --window 30")
    table = saved("report/sellers.csv")
    expect table.contains(",13,0,no settled orders,0,0,,,,not comparable\n")
    expect table.contains(
      "\nS-1,Ada,no settled orders,0,0,0.00,,0,0,100,flagged,100,30,3.88,,,not comparable\n"
    )
  })
}

test "having no earlier orders is fine" with scenarios {
  rows = """
    S-1,Ada,Kitap,2026-11-01,100,30
    S-2,Bora,Kitap,2026-11-01,900,20
    """
  printout = """
    1,000 settled orders since 2026-11-01, as of 2026-12-31, leaving out 0 still within the 14-day return window.
    1 of 2 sellers flagged for coaching.
      S-1 Ada: 30 returns, expected 5.0, limit 12
    Compared with 0 earlier orders: 0 better, 0 worse, 0 no clear change, 2 not comparable.
      S-1 Ada: no settled orders before, flagged now; not comparable
    """
  with_tool(() => expect_printout(rows, printout, since))
}

test "with no recent orders, --since is named and nothing is saved" with scenarios {
  earlier = each("S-1,Ada,Kitap,2026-10-31,100,30\nS-2,Bora,Kitap,2026-10-31,900,20\n", "")
  with_tool(() => {
    write_file("orders.csv", "{header}\n{earlier}S-1,Ada,Kitap,2026-12-17,100,1\n")
    message = "there's nothing to compare with --since 2026-11-01:"
      + " no recent order's return window had closed by 2026-12-31"
    expect run_command("{command} {since}") == refusal(1, message)
    expect read_file("report/sellers.csv") is none
  })
}
