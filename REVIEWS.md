# Reviews

## 2027-01-08, at 649d852
One bug was found. Every run below has `--as-of 2026-12-31`.

### Bug: with `--since`, a category with one seller in the earlier period isn't named
Run this with `--since 2026-11-01`. Its second row has `giyim` for `Giyim`.

    seller_id,category,date,orders,returns
    A,Giyim,2026-10-01,100,10
    A,giyim,2026-10-02,300,270
    B,Giyim,2026-10-01,1000,100
    A,Giyim,2026-11-01,100,40
    B,Giyim,2026-11-01,1000,100

**The right answer** names `giyim`, as the program does without `--since`. NOTES.md says that "the
command names each category that has only one seller, which is where a misspelling shows up".

**The program** exits with 0, names no category, and prints:

    A: within limits before, flagged now; worse (40 returns, steady range 16 to 36)

With the spelling mended, that line is `flagged before, flagged now; better (40 returns, steady range 46
to 77)`. So a seller who went from 70% to 40% is called worse, and the staff get no warning.

### For the owner to decide
These follow the rules as they're written, but could hurt a user. The worst is first.

1. **With a margin, a seller who fills a category can hide behind it again.** A has 8,100 returns on
   9,000 orders, and B has 100 on 1,000. A is flagged with no margin, and `within limits` at 20, since
   their own orders set the rate. At 20, no rate of returns can flag a seller who has five sixths of
   their only category. Should the margin be measured against the rivals' rate?
2. **The open question in NOTES.md cuts both ways.** Ada has 90 returned books where 1 is expected, and
   3,000 returns on 10,000 gowns that nobody else sells. At `--margin 20` her limit is 3,005, where the
   ticket's words give 3,601, so she's flagged at 1.03×, inside the overview's band. Once a rival sells
   ten gowns, with 3 returned, a margin of just 3 clears her.
3. **A file that's cut short can be accepted.** If the last row ends in `100,4` for `100,45`, against a
   rival's 100 returns on 1,000, the flag is lost with no warning. Should a missing last line ending
   get one?
4. **Repeated rows add up, with no warning.** 19 returns on 100 orders, against a rival's 100 on 1,000,
   aren't flagged. With both rows twice, as from overlapping exports, they are. A second header is
   refused.
5. **An invisible character splits a seller.** Against that rival, 24 returns on 100 orders are flagged.
   If half of them are under `A` and half under `A` with a zero-width space, nobody is.
6. **A copy can tell a seller about a rival,** as the owner has already accepted. The category
   `Giyim > Bora Moda` puts that rival's name in Ada's copy. If they're the only two sellers, the rate
   and his dot give about 306 returns on 1,007 orders, where he had 300 on 1,000.
7. **Identifiers such as `MAR12` and `MAR-12` get no `'` in sellers.csv.** The csv package's
   documentation says that a spreadsheet reads `MAR12` as a date. That wasn't tried in a spreadsheet.

### What else was tried, with no bug found
- About 2,000 random small marketplaces, with two periods, lone categories, rates from 0 to 100%, and
  several odds and margins. Recent limits, both verdicts and steady ranges all matched a separate
  calculation in whole numbers. About 1,000 more, with up to 20 billion orders in a row, gave no panic.
  No copy in either set showed a dot on the wrong side of its band's upper edge.
- Control characters, markup and very long text in names; stray quotes, short and long rows, other line
  endings and encodings, 16,000 columns; and odd dates, counts and options. Two overviews and two copies
  were looked at in Chromium.
- Links, pipes, its own table as input, an input replaced during a run, and two runs into one folder. A
  kill leaves no report, only a hidden `.partial-tree-of-NAME`, which the next run to that folder removes.
- With `--since` and `--margin`, 20,000 sellers took 16 s and saved 1.1 GB. 200,000 took 122 s and saved
  16 GB.
