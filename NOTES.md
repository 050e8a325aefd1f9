# Notes

## Rules that must always hold
These are in a seller's words.

1. I'm flagged only if my whole number of returns is above the limit for my own volume and product
   mix. Being exactly on the limit isn't passing it.
2. I'm not blamed for what I sell, or for being small: I'm never flagged for a count that luck could
   easily give, or for having no more returns than expected.
3. Orders that can still be returned count for nothing in any verdict or trend, mine or a rival's, and
   nor do their returns. Every other order counts once, in its own period, and never changes a verdict
   for the other period.
4. My name and identifier are never in another seller's private copy, whichever period I sold in.
5. My private copy gives the same verdict and trend as the staff see in the overview and the table.
6. Nobody is judged on a file that was only partly understood, and a report is saved whole or not at
   all.
7. Orders in a category that nobody else sells never change whether I'm flagged. Every such category,
   in either period, is named to the staff.
8. My copy never shows me on the wrong side of a band's upper edge, in either period.
9. No label in a picture makes a number unreadable, or gives my present ratio to my earlier dot.
10. I'm `better` or `worse` only when my recent returns are outside my steady range. If my own rate in
    each comparable category hasn't moved, I'm neither, whatever my mix or my rivals did. A trend never
    changes a verdict.
11. A margin never changes my trend, and never gets me flagged: if I'm flagged with one, I'm also
    flagged with any smaller one, or none.
12. If I sell in one category, and I'm flagged with no margin, a margin above 0 clears me exactly when
    my rate is at most that percent above all the other sellers' combined rate there.

## Other rules
### Reading the file
- Identifiers and categories match if they're the same text, apart from spaces around them and how an
  accent is encoded. Case counts.
- Two identifiers may share a name.
- A file is refused for one bad row, even one that would be left out, for two names under one
  identifier, for two columns with one heading, even if they're ignored, or for more than a trillion
  orders in all. A row of empty cells is a bad row.
- If just one of the comma and the semicolon gives a header with all the required columns, that's the
  separator. Otherwise it's guessed from the first 20 rows, and may also be a tab or a bar.
- A quoted cell can run over several lines only in an ignored column that's before or after all those
  that are read, and only if none of its lines has four or more separators. Any other such cell looks
  just like rows that two stray quotes have joined, so the file is refused.
- A row's date should be the day of delivery, and the return window is as long in every category. A row
  dated after `--as-of` is left out like any other that's still within its window.

### Limits
- The limits allow for luck, product mix and any margin, and for nothing else. So a category that's too
  broad (gowns with socks) is unfair to those who sell its riskier goods.
- A chance that's too close to the odds for floats to call doesn't flag a seller.
- A limit that `--margin` has raised is worked out in exact fractions, and may be more than the seller's
  orders.

### The printout and the files
- Flagged sellers are listed by how many returns they had beyond expected. The overview names the
  first 20.
- With a margin above 0, the headline gives it, and every picture notes that it's measured against other
  sellers.
- Of the categories that have only one seller, the recent period's are named first, and then the earlier
  period's that weren't named yet. Each group is sorted.
- If `--since` leaves no recent settled orders, the message names that option.
- From 100,000 up, the printout and the pictures give expected returns as the nearest whole number to
  their exact value. A half goes up.
- In sellers.csv, an identifier or a name gets a `'` if a spreadsheet would run it as a formula or
  change it as a number, as it would `007`.
- In a copy's file name, any character but an ASCII letter, a digit, `-` or `_` is percent-encoded. So
  are capitals, if two identifiers differ only in case. A name over 255 bytes is cut short, and ends
  in `~` and the identifier's SHA-256.

### The pictures
- The pictures are in English. Names and categories keep the letters that their rows give them.
- A seller who has no settled orders, isn't compared, or whose categories had no returns at all, has no
  dot, and gets a copy that says why. They have no say in the axes or the overview's bands.
- The overview has the bands of the widest and the narrowest mix, and notes that a seller who has much
  of a category has a tighter limit.
- Ratios over 3 are drawn in a strip above the plot, and a limit over 3 has no bar.
- If a copy's band would leave a flagged dot on or below its upper edge, or any other dot above it, the
  copy has no band and says why. It keeps the seller's own limit. A dot in the "over 3×" strip, under
  a higher edge, gets no band either.
- A copy leaves out the earlier dot by that same rule, and says why. A copy with no band always shows it.
  Only the upper edge counts, so a seller who was `below limits` may see their hollow dot inside the band.
- In a copy with an earlier dot, the label goes on the far side of the present one. Where the page's
  edge or an axis's text leaves no room, it goes above or below, again away from the earlier dot, and as
  far as it takes to clear the limit's bar and that text.
- A copy rounds the other dots' positions, and doesn't say who is flagged. Both ends of its axis are 1,
  2 or 5 times a power of ten, with every dot inside.
- With `--since`, all copies share an axis that has room for every seller's earlier dot, though each
  shows only its own. The overview's plot and a copy's table of categories are of recent orders alone.
- A seller who is no longer flagged, and isn't `better`, is told that no improvement has been shown yet,
  even if they now have no settled orders or aren't compared.
- In a picture's table, a long name or category takes several lines, and a trend has its own line
  beneath them.
