# Notes

## Open questions about the spec
None.

## Rules that must always hold
1. Every pixel belongs to exactly one final rectangle.
2. Children exactly fill their parent, with no border or gap between them.
3. No award vanishes: each kept row is drawn or pooled with its siblings, once, and the totals are
   exact.
4. An award that's large enough to draw is never pooled, and its area follows its amount.
5. A label appears only if it fits completely: inside its rectangle, uncut, and under no other label.
6. The index describes the picture that was drawn.
7. A budget that can't be read exactly is refused. A budget is never overwritten, unless it comes through
   a pipe, which doesn't say where its bytes are from.
8. An amount whose point may mark thousands is refused, with or without a currency sign, in any kept
   row of a budget of any length.
9. Groups with the same parent and the same tidied name are one group, which holds all of their money.
10. A label never runs two kinds of digit together into another number.
11. The picture and the index are exactly those of the budget cut down by hand to the kept rows, the
    chosen columns and plain amounts.
12. Amounts with different currency signs are never added together.
13. A run never succeeds with an `--only` value that matches no row.
14. The amount beside the title is exactly the total of the kept rows.
15. A title changes no rectangle's place, size, hue or cushion, and no path but the `total` row's.
16. Without `--title`, the whole picture has no label, and the `total` row's path and label are empty.
17. Without `--name`, no award on a map is named by just a number, on any line of a budget of any length.
18. A successful run warns just if a `--skip` matched no row, or a title or its total was left out.

## Other rules
- A negative amount is refused, and so is a budget whose total is zero or above 92233720368547758.07.
- Without `--name` and `--amount`, a first row is refused unless its last cell has a word or is a
  currency sign, since it may be an award. So a blank, `1,200`, `$5` and even a year are refused
  there. An invisible letter, such as U+3164, isn't a word. That comes before any heading is looked for.
- A heading that's blank or chosen twice is refused before the budget is read. One that matches no
  column or several is a mistake in the header, so bytes that aren't UTF-8 outrank it, with exit 1.
- A budget with no rows at all has no header to look in, and gives exit 1 whatever the headings are.
- The header and empty rows match no `--only` or `--skip` value, not even an empty one. The refusal
  lists every `--only` value that matches no row.
- A `--skip` that's given twice is reported twice. A line break in it is shown as `\x0a`, and a mark of
  direction or any other character that could garble the terminal is escaped in the same way.
- If `--name`, `--amount` or `--currency` is repeated, the last one counts, as for `--width`.
- A currency symbol is one character that Unicode classes as one, so `US$` and `kr` aren't. `￡` is a
  different sign from `£`.
- An award needs a name. A blank group can't have a named one inside it, as merged cells would give.
- A name that's only a number is the last mistake to be looked for in its row. As with any other, the
  first row that has a mistake is the one reported.
- Rows with the same names stay separate awards.
- Spaces around a cell and empty rows are ignored. Case matters in a name, but not how an accent is
  encoded. An amount may have an exponent, as in 1e3.
- A budget that's saved while it's being read is read again, and refused if that keeps happening. A
  save that was already under way can be missed.
- Siblings are laid out largest first, and a pool takes its place by its total. Among equal amounts,
  awards keep the order of their rows and come before groups.
- A group that's too small is pooled whole. An award of zero is always pooled.
- A pool that's itself too small gets a strip one pixel thick, which may be more than its share. So a
  pool can hold a single award, or only awards of zero.
- With `--min-area 1`, if a group has an award for every pixel and a pool too, the last award joins
  the pool.
- Edges are whole pixels, so a tiny award beside a huge one is a thin strip, larger than its share.
- If a group's last awards need nearly every pixel that's left, as they can with `--min-area 1`, each
  still gets one, and the awards just before them get less than their share.
- Hues go to the outermost level that has more than one rectangle, and repeat after twelve.
- A group's heading is drawn over its children, whose own labels move below it or are left out.
- A title is the whole picture's heading, so rules 5 and 10 hold for it. It wraps, shrinks, loses its
  total or is left out as a faculty's heading would.
- Warnings come after the count of kept rows, with the title's last. A run that fails gives none.
- A blank title is refused before the budget is read, unless a later `--title` replaces it.
- A label breaks only at spaces. Ligatures, superscripts and subscripts are drawn as plain characters.
- A Greek letter takes the accents that a Latin one does, as in `ά`. Another form of a character in the
  font, such as `ϑ`, `㎛` or `ŀ`, is drawn plainly, as `θ`, `μm` or `l·`.
- Two digits are still side by side with an accent or an invisible character between them. Full-width,
  circled and other styled digits count as ordinary, and the one in `㎡` as a superscript.
- If a rectangle hasn't the height for any label, its row says `no room`, whatever its name is.
- In the index, any part of a path that a spreadsheet could run as a formula gets a ' before it.
- If the index's pipe is closed, the run ends quietly with 141.
- Each output file is replaced whole or not at all, the picture first.
- The budget, the picture and the index can't share a file, even by a redirection. That's refused
  before anything is written, or if both outputs name one new file, once the picture is.
- A run that's killed may leave a hidden draft beside each output. The next run removes it.
