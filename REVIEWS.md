# Reviews

## 2027-01-08, at d0a1ef2
**No bug found.**

### What was tried
- About 9,000 generated budgets of up to 12,000 rows, with ties, zeros, quoted line breaks and groups
  spelled in several ways, from a file or a pipe. A separate checker found every award once, exact
  totals, each pixel in one rectangle and a PNG that decompresses. Each export gave the same bytes as
  its cut-down budget, and no title moved a rectangle or changed another path.
- About 50 odd titles, 30 odd amounts, and broken CSV in both short and long budgets.
- Links, redirections, named pipes, a full disk, a file that's cut short, doubled or replaced during a
  run, and the index piped back into the program.
- At 16,384 square: a million awards, a million groups, 16,000 levels and a 10 MB name. The slowest
  took 2.4 s.

### For the owner to decide
Each of these is a gap that README.md or NOTES.md names, or input that the program can't tell from a
good one. They all exit with 0. The ones most likely to hurt come first.

1. **One character can remove the title and its total, with no message.** With `--title "Awards · 2027"`,
   examples/awards.csv gives the same picture, byte for byte, as with no title. `•`, `−`, `×`, `«`, `©`
   and `¥` aren't in the font either. Only the index says so. Should that be a warning or a refusal?
2. **A slip in `--skip` can double the total beside the title.** README.md's first export command, with
   a title, shows 4,331,450. With `--skip Title=total` for `Title=Total` it shows 8,662,900, and the
   only hint is `kept 7 of 8 rows`. Should a `--skip` that matches nothing be mentioned?
3. **Currencies that are given in a column are added together.** Rows of `GBP,100` and `JPY,20000` give
   a total of 20,100, even with `--currency £`.
4. **A small award's area can be far from its share.** Beside an award of 1,000,000, one of 20 and one of
   770 each get 1 by 1080 pixels, though their shares are 41 and 1,595. In the generated budgets, at the
   default `--min-area` and ordinary sizes, awards got from 0.63 to 23 times their share.
5. **A budget that's half saved or cut short can give a wrong total.** A million rows of 1.00 were
   overwritten in place with 2.00 as a run began, and 2 of 40 runs showed a mix, such as 1,419,430. All
   150 saves that began after reading had started were caught. Without its last four bytes,
   examples/awards.csv has its last award read as 65, not 65000.
6. **A budget that's piped in can be overwritten.** `cat b.csv | tmp/main --out m.png --index b.csv`
   replaces it with the index, though NOTES.md's rule 7 says "never". A pipe doesn't say where its bytes
   came from. A budget that's named, linked or redirected with `<` is safe.
7. **Two awards can have one path.** The rows `S / x,y,4` and `S,x / y,3` are both `S / x / y`, as rows
   with the same names are. A spreadsheet that looks awards up by path will find just one of them.
