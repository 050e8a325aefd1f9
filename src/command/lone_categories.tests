// Categories that one seller has all of, or nearly all.
import server/scenarios
import ../main { books_and_gowns, expect_printout, saved, since, with_tool }
import ../picture

test "a seller can't hide behind a category that nobody else sells" with scenarios {
  printout = """
    20,000 settled orders as of 2026-12-31, leaving out 0 still within the 14-day return window.
    1 of 2 sellers flagged for coaching.
      S-1 Ada: 3,090 returns, expected 3,001.0, limit 3,005
    Only one seller has settled orders in "Abiye", so nothing is compared there.
    """
  with_tool(() => expect_printout(books_and_gowns, printout))
}

test "a seller can't hide behind a category where a rival has just ten orders" with scenarios {
  rows = "{books_and_gowns}\nS-3,Cem,Abiye,2026-11-01,10,3"
  printout = """
    20,010 settled orders as of 2026-12-31, leaving out 0 still within the 14-day return window.
    1 of 3 sellers flagged for coaching.
      S-1 Ada: 3,090 returns, expected 3,001.0, limit 3,007
    """
  with_tool(() => expect_printout(rows, printout))
}

test "a seller with no rival in any category isn't compared, or counted" with scenarios {
  rows = """
    S-1,Ada,Kitap,2026-11-01,100,5
    S-2,Bora,Kitap,2026-11-01,100,4
    S-3,Cem,Saat,2026-11-01,50,40
    S-2,Bora,Saat,2026-12-17,200,2
    """
  printout = """
    250 settled orders as of 2026-12-31, leaving out 200 still within the 14-day return window.
    0 of 2 sellers flagged for coaching.
    Only one seller has settled orders in "Saat", so nothing is compared there.
    """
  with_tool(() => {
    expect_printout(rows, printout)
    expect saved("report/sellers.csv").contains("\nS-3,Cem,not compared,50,40,40.00,1.00,40,40,0\n")
    expect picture.dots(saved("report/overview.svg"), "usual").size == 2
    svg = saved("report/private/S-3.svg")
    expect svg.contains(
      "not compared. No other seller has settled orders in any of your categories."
    )
    expect picture.dots(svg, "crowd").size == 2 and not svg.contains("<circle")
  })
}

test "the report is saved even if nobody is compared" with scenarios {
  printout = """
    50 settled orders as of 2026-12-31, leaving out 0 still within the 14-day return window.
    0 of 0 sellers flagged for coaching.
    Only one seller has settled orders in "Saat", so nothing is compared there.
    """
  with_tool(() => {
    expect_printout("S-3,Cem,Saat,2026-11-01,50,40", printout)
    expect saved("report/overview.svg").contains("0 of 0 sellers")
    expect saved("report/sellers.csv").contains("not compared")
    expect saved("report/private/S-3.svg").contains("not compared")
  })
}

test "a category that's misspelled in an earlier row is named" with scenarios {
  rows = """
    S-1,Ada,Giyim,2026-10-01,100,10
    S-1,Ada,giyim,2026-10-02,300,270
    S-2,Bora,Giyim,2026-10-01,1000,100
    S-1,Ada,Giyim,2026-11-01,100,40
    S-2,Bora,Giyim,2026-11-01,1000,100
    """
  printout = """
    1,100 settled orders since 2026-11-01, as of 2026-12-31, leaving out 0 still within the 14-day return window.
    1 of 2 sellers flagged for coaching.
      S-1 Ada: 40 returns, expected 12.7, limit 23
    Only one seller has settled orders in "giyim" before 2026-11-01, so nothing is compared there.
    Compared with 1,400 earlier orders: 0 better, 1 worse, 1 no clear change, 0 not comparable.
      S-1 Ada: within limits before, flagged now; worse (40 returns, steady range 16 to 36)
    """
  with_tool(() => expect_printout(rows, printout, since))
}

test "the earlier period's lone categories come second, sorted, and none is named twice"
    with scenarios {
  rows = """
    S-1,Ada,Saat,2026-10-01,50,5
    S-1,Ada,Saat,2026-11-01,50,5
    S-2,Bora,Kitap,2026-10-01,200,10
    S-1,Ada,Kitap,2026-10-01,0,0
    S-2,Bora,Kitap,2026-11-01,200,10
    S-1,Ada,Kitap,2026-11-01,100,5
    S-2,Bora,Abiye,2026-10-01,30,9
    S-1,Ada,Ev,2026-10-01,100,8
    S-2,Bora,Ev,2026-10-01,100,8
    S-2,Bora,Ev,2026-11-01,100,8
    """
  printout = """
    450 settled orders since 2026-11-01, as of 2026-12-31, leaving out 0 still within the 14-day return window.
    0 of 2 sellers flagged for coaching.
    Only one seller has settled orders in "Ev", so nothing is compared there.
    Only one seller has settled orders in "Saat", so nothing is compared there.
    Only one seller has settled orders in "Abiye" before 2026-11-01, so nothing is compared there.
    Only one seller has settled orders in "Kitap" before 2026-11-01, so nothing is compared there.
    Compared with 480 earlier orders: 0 better, 0 worse, 0 no clear change, 2 not comparable.
    """
  with_tool(() => expect_printout(rows, printout, since))
}
