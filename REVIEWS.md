# Reviews

## 2027-01-08, at d0a1ef2
**No bug found.**

### What was tried
- About 9,000 generated budgets of up to 12,000 rows, with ties, zeros, quoted line breaks and groups
  spelled in several ways, from a file or a pipe. A separate checker found every award once, exact
  totals, each pixel in one rectangle and a PNG that decompresses. Each export gave the same bytes as
  its cut-down budget, and no title moved a rectangle or changed another path.
- About 50 odd titles, 30 odd amounts, and broken CSV in both short and long budgets.
- Links, redirections, named pipes, a full disk, a file that's cut short, doubled or replaced during a
  run, and the index piped back into the program.
- At 16,384 square: a million awards, a million groups, 16,000 levels and a 10 MB name. The slowest
  took 2.4 s.

### For the owner to decide
Each of these is a gap that README.md or NOTES.md names, or input that the program can't tell from a
good one. They all exit with 0. The ones most likely to hurt come first.

1. **One character can remove the title and its total, with no message.** With `--title "Awards · 2027"`,
   examples/awards.csv gives the same picture, byte for byte, as with no title. `•`, `−`, `×`, `«`, `©`
   and `¥` aren't in the font either. Only the index says so. Should that be a warning or a refusal?
2. **A slip in `--skip` can double the total beside the title.** README.md's first export command, with
   a title, shows 4,331,450. With `--skip Title=total` for `Title=Total` it shows 8,662,900, and the
   only hint is `kept 7 of 8 rows`. Should a `--skip` that matches nothing be mentioned?
3. **Currencies that are given in a column are added together.** Rows of `GBP,100` and `JPY,20000` give
   a total of 20,100, even with `--currency £`.
4. **A small award's area can be far from its share.** Beside an award of 1,000,000, one of 20 and one of
   770 each get 1 by 1080 pixels, though their shares are 41 and 1,595. In the generated budgets, at the
   default `--min-area` and ordinary sizes, awards got from 0.63 to 23 times their share.
5. **A budget that's half saved or cut short can give a wrong total.** A million rows of 1.00 were
   overwritten in place with 2.00 as a run began, and 2 of 40 runs showed a mix, such as 1,419,430. All
   150 saves that began after reading had started were caught. Without its last four bytes,
   examples/awards.csv has its last award read as 65, not 65000.
6. **A budget that's piped in can be overwritten.** `cat b.csv | tmp/main --out m.png --index b.csv`
   replaces it with the index, though NOTES.md's rule 7 says "never". A pipe doesn't say where its bytes
   came from. A budget that's named, linked or redirected with `<` is safe.
7. **Two awards can have one path.** The rows `S / x,y,4` and `S,x / y,3` are both `S / x / y`, as rows
   with the same names are. A spreadsheet that looks awards up by path will find just one of them.

## 2027-01-08, at ac16e03
**No bug found.** This review looked where the one above didn't.

### What was tried
- About 29,000 labels were read back from the pixels of 1,490 generated pictures. Each that the index
  promised was inside its rectangle, with all of its words and the right amount, and no other pixel was
  white. Accented letters, ligatures and superscripts were checked by eye.
- 30,000 budgets with stray CRs, quotes, control or invisible characters in one row, some at the edge of
  a chunk. Reading them in batches and row by row gave the same index, or the same refusal and line.
- 300,000 names made of formula signs, separators and quotes. Every path read back, apart from added `'`
  marks, and no cell began with a formula when split at commas, semicolons or tabs. `a; =1+1`, with its
  space, gets no mark. No real spreadsheet was tried.
- 1,000 layouts against an unrounded squarified one. Weighted by area, they're at most 1% less square.
- One, two and three cores, and valgrind's processor, which has no AVX-512. All gave the same bytes.
- 400 runs that were sent a signal, of which 128 were stopped. Each output was the old or the whole new
  one, and the next run removed the drafts. Also closed streams, half-read standard input, a limit on
  file size, odd file names, repeated options, and keeping an output's permissions.
- 16,384 columns, 30,000 `--only` values, 60 MB of CSV inside quoted cells, and a quote that's left open
  for 48 MB. Each took under half a second.

### For the owner to decide
These are besides the seven above. They all exit with 0 and no message, and the ones most likely to
hurt come first. A `⏎` separates rows.

1. **Without a header, the first award can be lost.** `Science,Lasers,GBP 50000 ⏎ Science,Optics,100`
   gives a total of 100, as README.md's limits warn.
2. **Whatever is in the last cell is taken for the money.** Each of these is a valid budget by README.md.
   In the first two, an award's name is just a number. Should that get a warning?
   - `F,Award,Amount,Year ⏎ Science,Lasers,500000,2026 ⏎ Science,Optics,100,2027` adds up the years, to
     4,053, though another column is headed Amount.
   - Under four headings, `Science,Dean fund,300,000` is an award called `300` that's worth nothing.
   - `Award;Amount (EUR, net) ⏎ Lasers;1200,50 ⏎ Optics;300,25` gives a total of 75. Without the comma
     in its header, a file with semicolons is refused.
3. **Two runs at once often leave one's picture beside the other's index.** README.md warns of it. It
   happened in 167 of 300 pairs that began together, with the same outputs and different titles.
4. **Groups that look the same can be split.** `King's` and `King’s` are two groups, each with part of
   the money. So are `Science` and the same word followed by U+FE0F, or by U+061C, an invisible mark of
   direction that isn't in README.md's list.
5. **A label can still show another number.** `Phase 2①` is drawn as `Phase 21`, `Phase 2.¹` as
   `Phase 2.1`, `10⁺⁶ cells` as `10+6 cells` and `2ⁿ states` as `2n states`. NOTES.md allows all four.
6. **At `--min-area 1`, an award can get an eighth of its share.** With awards of 86, 61 and 8, and 391 of
   1, at 39 by 14, the 8 gets one pixel, as each 1 does. README.md names this limit.
