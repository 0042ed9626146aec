# Notes

## Open questions about the spec
None.

## Rules that must always hold
1. Every pixel belongs to exactly one final rectangle.
2. Children exactly fill their parent, with no border or gap between them.
3. No award vanishes: each kept row is drawn or pooled with its siblings, once. Every total is exact,
   and the one beside the title is that of the kept rows.
4. An award that's large enough to draw is never pooled, and its area follows its amount, as nearly as
   edges on whole pixels allow. The exception is a crowded group, as there can be at `--min-area 1`.
   If it has an award for every pixel and a pool too, the last award joins the pool. If its last awards
   need nearly every pixel that's left, each still gets one, and those just before them get less than
   their share.
5. A label or a title appears only if it fits completely: inside its rectangle, uncut, and under no
   other label. It never runs two kinds of digit together into another number.
6. The index describes the picture that was drawn.
7. A budget that can't be read exactly is refused, whatever its length and whichever kept row is at
   fault. That includes an amount whose point may mark thousands, with or without a currency sign,
   amounts with different currency signs, and without `--name`, an award that's named by just a number.
8. A budget is never overwritten, unless it comes through a pipe.
9. Groups with the same parent and the same tidied name are one group, which holds all of their money.
10. The picture and the index are exactly those of the budget cut down by hand to the kept rows, the
    chosen columns and plain amounts.
11. A title changes no rectangle's place, size, hue or cushion, and no path but the `total` row's.
12. A run never succeeds with an `--only` value that matches no row. One that succeeds warns just if a
    `--skip` matched no row, or a title or its total was left out.

## Other rules
**The budget**
- Spaces around a cell and empty rows are ignored. Case matters in a name.
- A negative amount is refused, and so is a budget whose total is zero or above 92233720368547758.07.
  An amount may have an exponent, as in 1e3.
- Without `--name` and `--amount`, a first row is refused unless its last cell has a word or is a
  currency sign, since it may be an award. So a blank, `1,200`, `$5` and even a year are refused
  there. An invisible letter, such as U+3164, isn't a word. That comes before any heading is looked for.
- An award needs a name. A blank group can't have a named one inside it, as merged cells would give.
- Rows with the same names stay separate awards.
- The first row that has a mistake is the one reported, and a name that's only a number is the last
  mistake to be looked for in a row.
- A budget that keeps being saved while it's being read is refused.

**The options**
- If an option that takes one value is repeated, the last one counts.
- A blank title, and a heading that's blank or chosen twice, are refused before the budget is read. A
  heading that matches no column or several is a mistake in the header, so bytes that aren't UTF-8
  outrank it, with exit 1. A budget with no rows at all has no header to look in, and gives exit 1.
- The header and empty rows match no `--only` or `--skip` value, not even an empty one. The refusal
  lists every `--only` value that matches no row.
- A currency symbol is one character that Unicode classes as one, so `US$` and `kr` aren't. `￡` is a
  different sign from `£`.

**The picture**
- Siblings are laid out largest first, and a pool takes its place by its total. Among equal amounts,
  awards keep the order of their rows and come before groups.
- A group that's too small is pooled whole. An award of zero is always pooled.
- A pool that's itself too small gets a strip one pixel thick, which may be more than its share. So a
  pool can hold a single award, or only awards of zero.
- Hues go to the outermost level that has more than one rectangle, and repeat after twelve.
- A group's label is drawn over its children, whose own labels move below it or are left out. A title
  wraps and shrinks as a faculty's label would.
- A label breaks only at spaces. Ligatures, superscripts and subscripts are drawn as plain characters,
  and so are other forms of those in the font: `ϑ`, `㎛` and `ŀ` become `θ`, `μm` and `l·`.
- Two digits are still side by side with an accent or an invisible character between them. Full-width,
  circled and other styled digits count as ordinary, and the one in `㎡` as a superscript.

**The index and the messages**
- If a rectangle hasn't the height for any label, its row says `no room`, whatever its name is.
- Any part of a path that a spreadsheet could run as a formula gets a ' before it.
- Warnings come after the count of kept rows, with the title's last. A run that fails gives none.
- A `--skip` that's given twice is reported twice. A line break in it is shown as `\x0a`, and a mark of
  direction or any other character that could garble the terminal is escaped in the same way.

**The files**
- The budget, the picture and the index can't share a file, even by a redirection. That's refused
  before anything is written, or if both outputs name one new file, once the picture is.
- If the index's pipe is closed, the run ends quietly with 141.
- A run that's killed may leave a hidden draft beside each output. The next run removes it.
