# Reviews

## 2027-01-08, at 649d852
One bug was found. Every run below has `--as-of 2026-12-31`.

### Bug: with `--since`, a category with one seller in the earlier period isn't named
Run this with `--since 2026-11-01`. Its second row has `giyim` for `Giyim`.

    seller_id,category,date,orders,returns
    A,Giyim,2026-10-01,100,10
    A,giyim,2026-10-02,300,270
    B,Giyim,2026-10-01,1000,100
    A,Giyim,2026-11-01,100,40
    B,Giyim,2026-11-01,1000,100

**The right answer** names `giyim`, as the program does without `--since`. NOTES.md says that "the
command names each category that has only one seller, which is where a misspelling shows up".

**The program** exits with 0, names no category, and prints:

    A: within limits before, flagged now; worse (40 returns, steady range 16 to 36)

With the spelling mended, that line is `flagged before, flagged now; better (40 returns, steady range 46
to 77)`. So a seller who went from 70% to 40% is called worse, and the staff get no warning.

### For the owner to decide
These follow the rules as they're written, but could hurt a user. The worst is first.

1. **With a margin, a seller who fills a category can hide behind it again.** A has 8,100 returns on
   9,000 orders, and B has 100 on 1,000. A is flagged with no margin, and `within limits` at 20, since
   their own orders set the rate. At 20, no rate of returns can flag a seller who has five sixths of
   their only category. Should the margin be measured against the rivals' rate?
2. **The open question in NOTES.md cuts both ways.** Ada has 90 returned books where 1 is expected, and
   3,000 returns on 10,000 gowns that nobody else sells. At `--margin 20` her limit is 3,005, where the
   ticket's words give 3,601, so she's flagged at 1.03×, inside the overview's band. Once a rival sells
   ten gowns, with 3 returned, a margin of just 3 clears her.
3. **A file that's cut short can be accepted.** If the last row ends in `100,4` for `100,45`, against a
   rival's 100 returns on 1,000, the flag is lost with no warning. Should a missing last line ending
   get one?
4. **Repeated rows add up, with no warning.** 19 returns on 100 orders, against a rival's 100 on 1,000,
   aren't flagged. With both rows twice, as from overlapping exports, they are. A second header is
   refused.
5. **An invisible character splits a seller.** Against that rival, 24 returns on 100 orders are flagged.
   If half of them are under `A` and half under `A` with a zero-width space, nobody is.
6. **A copy can tell a seller about a rival,** as the owner has already accepted. The category
   `Giyim > Bora Moda` puts that rival's name in Ada's copy. If they're the only two sellers, the rate
   and his dot give about 306 returns on 1,007 orders, where he had 300 on 1,000.
7. **Identifiers such as `MAR12` and `MAR-12` get no `'` in sellers.csv.** The csv package's
   documentation says that a spreadsheet reads `MAR12` as a date. That wasn't tried in a spreadsheet.

### What else was tried, with no bug found
- About 2,000 random small marketplaces, with two periods, lone categories, rates from 0 to 100%, and
  several odds and margins. Recent limits, both verdicts and steady ranges all matched a separate
  calculation in whole numbers. About 1,000 more, with up to 20 billion orders in a row, gave no panic.
  No copy in either set showed a dot on the wrong side of its band's upper edge.
- Control characters, markup and very long text in names; stray quotes, short and long rows, other line
  endings and encodings, 16,000 columns; and odd dates, counts and options. Two overviews and two copies
  were looked at in Chromium.
- Links, pipes, its own table as input, an input replaced during a run, and two runs into one folder. A
  kill leaves no report, only a hidden `.partial-tree-of-NAME`, which the next run to that folder removes.
- With `--since` and `--margin`, 20,000 sellers took 16 s and saved 1.1 GB. 200,000 took 122 s and saved
  16 GB.

## 2027-01-08, a second review, at bf2db1d
Three small bugs were found, all in how results are shown. None changes a limit, a verdict or a trend.
The code hasn't changed since the review above, so its bug is still open. Every run has
`--as-of 2026-12-31`.

### Bug 1: expected returns over 100,000 can be rounded the wrong way

    seller_id,category,date,orders,returns
    A,G,2026-11-01,480000,110000
    B,G,2026-11-01,520000,98351

**The right answer** is 100,008, since A's expected returns are exactly 100,008.48, as sellers.csv says.

**The program** prints `expected 100,009`, and A's copy says "We expected 100,009."

### Bug 2: in the overview, a name in capitals runs into the number of orders

    seller_id,seller_name,category,date,orders,returns
    17,MARMARA HOME MODA DEKORASYON PAZARLAMA A.Ş.,Giyim,2026-11-01,125000,40000
    18,Bora,Giyim,2026-11-01,1000000,100000

**The right answer** keeps the name clear of the count, so that both can be read. Trade names are often
in capitals.

**The program** draws the name's `…` over the count's first digit, so the row looks like
`PAZARLAM.125,000`. That was seen in Chromium with Liberation Sans, one of the fonts that the picture
asks for.

### Bug 3: a ratio of exactly 3 can be drawn as "over 3×"

    seller_id,category,date,orders,returns
    A,G,2026-11-01,100,87
    B,G,2026-11-01,900,203

**The right answer** puts A on the 3× line, with 87 returns where 29 are expected. NOTES.md keeps the
strip for "ratios over 3".

**The program** puts the dot in A's copy in the "over 3×" strip, labelled `You: 3.00×`.

### For the owner to decide
These follow the written rules, or look deliberate, but could hurt a user. The first three matter more
than the bugs do.

1. **One large seller with no returns gets everyone else flagged.** 100 sellers each have 200 returns on
   1,000 orders. One more has 100,000 orders and no returns, as when theirs are recorded elsewhere. All
   100 are flagged, even at `--margin 30`, and the printout doesn't mention the large one. Should it
   warn when one seller moves a category's rate that far?
2. **`better` can make coaching look as if it worked when nothing changed.** 20,000 simulated sellers
   all had a true rate of 20%, on 200 earlier orders and 1,000 recent ones. Luck flagged 20 in the
   earlier period, and 7 of those were then `better`. The bad luck that flagged them is also what their
   trend starts from. Should the report say so?
3. **A trend can come from a small part of a seller's orders, and their copy doesn't say so.** A's books
   go from 30 returns on 100 orders to 5 on 100, against a rival's steady 50 on 1,000. A also starts on
   clothes, with 900 returns on 1,000, against 1,000 on 10,000. A's ratio rises from 4.13 to 5.09, yet
   the copy says "Your trend: better. You had 905 recent returns, and your steady range is 908 to 926."
4. **A misspelling that two sellers share gets no warning.** A has 270 returns on 300 orders in `giyim`,
   and C has one order there, which was kept. Two rivals each have 100 on 1,000 in `Giyim`. A is
   `within limits`, and no category is named. With the spelling mended, A is flagged.
5. **A placeholder date counts as settled.** A has 40 returns on 100 orders, and B has 100 on 1,000. Add
   1,000 undelivered orders of A's, dated `0001-01-01` or `1970-01-01`, and B is flagged in place of A.
   Should the printout give the first date that was counted?
6. **Long identifiers are cut, so two sellers can look the same.** Take
   `KARADENİZ MOBİLYA DEKORASYON SANAYİ VE TİCARET ANONİM ŞİRKETİ ANKARA`, and the same with `İZMİR`.
   Their copies have the same heading, and the overview's label doesn't say which is flagged. After a
   UUID, the overview has room for three letters of a name.
7. **Two orders can remove the overview's inner band.** Among 300 ordinary sellers, add two who each sold
   one gown and had it returned. "Usual for any mix" shrinks to the line at 1×.

### What else was tried, with no bug found
- About 14,000 random marketplaces of three sellers, with up to 3 billion orders in a row or up to 200
  categories, rates near 0 and 100%, and odds from 10 to a million. Every recent limit and steady range
  matched a separate calculation that multiplies the chances out in floats.
- With `--since` and `--margin`, 10 million rows took 5 s, 500 sellers in 2,000 categories took 8 s, and
  3 sellers in 200,000 categories took 9 s. The last row of a 4.5 GB file was counted.
- Identifiers that look like numbers, formulas or paths; characters that XML forbids; repeated and empty
  headings; tabs and bars; an error's line number after blank lines and a note; and repeated options.
- Saving with too low a limit on file size or open files exits with 3 and leaves nothing. A long or
  non-UTF-8 folder name works. A folder or link of the user's own, named `.partial-tree-of-NAME`, is kept.
