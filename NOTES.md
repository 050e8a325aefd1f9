# Notes

## Open questions about the spec
None.

## Rules that must always hold
1. I'm flagged only if my whole number of returns is above the limit for my own volume and product
   mix. Being exactly on the limit isn't passing it.
2. I'm not blamed for what I sell, or for being small: I'm never flagged for a count that luck could
   easily give, or for having no more returns than expected.
3. Orders that can still be returned count for nothing, for me or for anyone I'm compared with, and
   nor do their returns. Every other order counts once.
4. My name and identifier are never in another seller's private copy.
5. My private copy, the overview and the table give the same verdict on me.
6. Nobody is judged on a file that was only partly understood, and a report is saved whole or not at
   all.
7. Orders in a category that nobody else sells never change whether I'm flagged.
8. My copy never shows me on the wrong side of a band's upper edge, in either period.
9. I'm `better` or `worse` only when my recent returns are outside my steady range. If my own rate in
   each comparable category hasn't moved, I'm neither, whatever my mix or my rivals did.
10. Earlier orders never change my recent verdict, nor recent orders my earlier one. Orders that can
    still be returned change neither, nor my trend. A trend never changes a verdict.
11. My copy gives the same trend as the staff see, and names no other seller of either period.
12. A margin never gets me flagged: if I'm flagged with one, I'm also flagged with any smaller one, or
    none.
13. A margin never changes my trend.
14. If I sell in one category, and I'm flagged with no margin, a margin clears me exactly when my rate
    is at most that percent above all the other sellers' combined rate there.
15. Every category that has only one seller, in either period, is named to the staff.
16. No label in a picture makes a number unreadable, or gives my present ratio to my earlier dot.

## Other rules
- The return window runs from each row's date, which should be the day of delivery. It's 14 days for
  every category, unless `--window` says otherwise.
- The odds are 1 in 1,000, unless `--one-in` says otherwise. The limits allow for luck, product mix and
  any margin, and for nothing else. So with no margin a very large seller can be flagged for being a few
  percent over. A category that's too broad (gowns with socks) is unfair to those who sell its riskier
  goods.
- A limit that `--margin` has raised is worked out in exact fractions, and may be more than the seller's
  orders.
- With a margin above 0, the headline gives it, every picture notes that it's measured against other
  sellers, and a band's upper edge is raised to it wherever it was lower.
- A seller's own orders count in their category's rate.
- A chance of exactly 1 in 1,000, or one that's too close for floats to call, doesn't flag a seller.
- Identifiers and categories match if they're the same text, apart from spaces around them and how an
  accent is encoded. Case counts, and so do invisible characters. The command names each category that
  has only one seller, which is where a misspelling shows up. With `--since`, the recent period's come
  first, and then the earlier period's that weren't named yet. Each group is sorted.
- A file is refused for one bad row, even one that would be left out, for two names under one
  identifier, for two columns with one heading, even if they're ignored, or for more than a trillion
  orders in all. A row of empty cells is a bad row.
- If just one of the comma and the semicolon gives a header with all the required columns, that's the
  separator. Otherwise it's guessed from the first 20 rows, and may also be a tab or a bar.
- A quoted cell can run over several lines only in an ignored column that's before or after all those
  that are read, and only if none of its lines has four or more separators. Any other such cell looks
  just like rows that two stray quotes have joined, so the file is refused.
- Two identifiers may share a name. A seller's own name and categories are shown as their rows give
  them, even if another seller's name is in them.
- A file with no settled orders saves nothing. With `--since`, the message names that option.
- A row dated after `--as-of` is left out like any other that's still within its window.
- A seller who has no settled orders, isn't compared, or whose categories had no returns at all, has no
  dot, and gets a copy that says why. They have no say in the axes or the overview's funnels.
- Flagged sellers are listed by how many returns they had beyond expected. The overview names the
  first 20.
- The drawn funnels are guides, and only a seller's own limit decides. The overview has those of
  the widest and the narrowest mix, and notes that a seller who has much of a category has a tighter
  limit. Ratios over 3 are drawn in a strip above the plot, and a limit over 3 has no bar.
- If a copy's band would leave a flagged dot on or below its upper edge, or any other dot above it, the
  copy has no band and says why. It keeps the seller's own limit. A dot in the "over 3×" strip, under
  a higher edge, gets no band either.
- A copy leaves out the earlier dot by that same rule, and says why. A copy with no band always shows it.
  Only the upper edge counts, so a seller who was `below limits` may see their hollow dot inside the band.
- In a copy with an earlier dot, the label goes on the far side of the present one. Where the page's
  edge or an axis's text leaves no room, it goes above or below, again away from the earlier dot, and as
  far as it takes to clear the limit's bar and that text.
- With `--since`, all copies share an axis that has room for every seller's earlier dot, though each
  shows only its own. The overview's plot and a copy's table of categories are of recent orders alone.
- A seller who was flagged, and now has no settled orders or isn't compared, is also told that no
  improvement has been shown yet.
- A private copy rounds the other dots' positions, and doesn't say who is flagged. Both ends of its
  axis are 1, 2 or 5 times a power of ten, with every dot inside. It does give its categories' rates,
  so in a category of two sellers, each can estimate the other's.
- A copy shows each category's whole name, and the overview each named seller's whole identifier and
  name, over several lines if need be, clear of the numbers. A trend has its own line beneath them. A
  copy's heading is cut at 60 characters.
- In a copy's file name, any character but an ASCII letter, a digit, `-` or `_` is percent-encoded. So
  are capitals, if two identifiers differ only in case. A name over 255 bytes is cut short, and ends
  in `~` and the identifier's SHA-256.
- In sellers.csv, an identifier or a name gets a `'` if a spreadsheet would run it as a formula or
  change it as a number, as it would `007`.
- From 100,000 up, the printout and the pictures give expected returns as the nearest whole number to
  their exact value. A half goes up.
- The pictures are in English. Names keep their letters.
- Only the user who ran the command can read the saved files.
