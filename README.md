# cushion-map

Draws a nested budget as rectangles shaded like cushions, so that every award can be seen within its
department and faculty on one screen. There are no border lines: each level adds a bulge, and the
creases between them show the hierarchy. It writes a PNG picture and a CSV index of the rectangles.

    stet build
    tmp/main examples/awards.csv --out map.png --index map.csv
    tmp/main --out small.png --width 800 --height 600 --min-area 400 < examples/awards.csv

With no file it reads standard input, and with no `--index` it prints the index. The picture is
1920 by 1080 unless you say otherwise, and a side can be up to 16,384 pixels. It exits with 1 for a
mistake in the budget, with 2 for a wrong option or a file that can't be read, and with 3 if an
output can't be written.

## The budget
It's UTF-8 CSV with a header. The last two columns are an award's name and its amount, and any
before them are its groups, from the outermost in. Leave the inner groups blank for an award that
sits higher up. An amount has up to two decimal places, and without `--currency`, no commas or sign
of a currency.

    Faculty,Department,Award,Amount
    Science,Physics,Quantum sensors,2400000
    Science,Physics,Conference travel,310.50
    Science,,Dean's discovery fund,300000

An amount such as `250.000` or `12.340` is refused, since its point may mark thousands. That's one to
three digits, the first not 0, then a point and exactly three digits, with or without a `+`.
`1200.000`, `250.0000`, `0.500` and `1.250e3` aren't in doubt.

Without `--name`, an award whose name is only a number is refused, since the wrong cell may have been
taken for its money. That's a name with a digit, and nothing but 0 to 9, points, commas, plain spaces
and any `--currency` sign. If your awards go by reference numbers, give `--name` and `--amount`.

A group's name is tidied, and groups with the same parent and the same tidied name are one. The index
and the heading show that name. In order:
1. Every character that Unicode classes as default ignorable is dropped, such as U+00AD, U+200B and
   U+FE0F. Only the joiners U+200C and U+200D stay. `‘` and `’` become `'`.
2. Each run of white space, including no-break spaces and line breaks, becomes one plain space.
3. It's trimmed, and its accents are composed. Only this step applies to an award's own name.

Any cell that has nothing but white space, those dropped characters and joiners is blank.

## A finance export
An export can be drawn as it comes, whole or in part. The picture and the index are those of the
budget that you'd get by cutting it down by hand. examples/export.csv has rows like these:

    Ref,Title,Funder,Department,Faculty,Status,Value,Notes
    R1,Catalysts for clean fuel,Energy Council,Chemistry,Science,Active,"£1,200,000.00",
    R3,Self-healing polymers,Hale Trust,Chemistry,Science,Rejected,TBC,
    ,Total,,,Science,,"£3,911,450.00",

The first command draws it without its rejected bids and Total rows, and the second draws Chemistry
alone, under the title `Chemistry by funder (1,511,450)`. They print `kept 5 of 8 rows` and
`kept 3 of 8 rows` on standard error.

    tmp/main examples/export.csv --out map.png --index map.csv --currency £ \
      --group Faculty --group Department --name Title --amount Value \
      --skip Status=Rejected --skip Title=Total
    tmp/main examples/export.csv --out chemistry.png --index chemistry.csv --currency £ \
      --group Funder --name Title --amount Value --title "Chemistry by funder" \
      --only Department=Chemistry --only Status=Active --only Status=Closed

**Columns.** `--name` and `--amount` go together, and each `--group` adds a level, from the outermost
in. No column can be chosen twice. The others may hold anything, and the header needn't end with a
word. In every option, a heading matches a header's cell if they're equal once both are tidied as a
group's name is. Case matters. A heading that's blank, or doesn't match just one column, gives exit 2.

**Rows.** `--only` and `--skip` take `HEADING=VALUE`, which is split at its first `=`. They can be
repeated, and can name any column. A value matches a whole cell as a heading does, and an empty one
matches a blank cell. A row is kept if it matches one of the values for each column that `--only`
names, and no `--skip`. Any other row only has to be UTF-8 CSV with as many cells as the header. An
`--only` value that matches no row at all gives exit 1, since it may be a typing slip. Some months have
nothing to skip, so such a `--skip` only gets a line on standard error, as in
`--skip Title=total matches no row`.

**Amounts.** `--currency` takes one symbol, such as £, $ or €. An amount may then begin with it, and
may have commas between its thousands, as in `£1,200.50`, `£ 75` and `1,200`. One that has either
can't have a `+` or an exponent. `12,50`, `1,20,000`, `75£`, `-£75`, `(£75)`, `£250.000` and any other
currency's sign are refused.

## The picture
Each faculty has a hue. Whatever would get fewer than `--min-area` pixels (36 by default) joins its
small siblings in one pale rectangle, a pool. A label is a whole name, with the amount if that fits
too. The font has most Latin letters, the Greek ones and their common accents, and some signs such as
`µ`, `·` and `×`. A name with any other character, such as `≥`, `•` or `−`, is only in the index.

Ordinary, superscript and subscript digits are all drawn alike. So a name that has two of those kinds
side by side in a word, as `10⁶ cells` does, counts as not in the font. So does `10⁻⁶`, for its minus.
`CO₂` and `¹⁴C` are drawn.

**A title.** `--title TEXT` puts a heading in the picture's top left corner: the text, tidied as a
group's name is, and then the total of the kept rows, with no currency sign. It's drawn over the
rectangles and moves none of them. Labels in its way go below it, or are left out if there's no room
there. A blank title gives exit 2, and if the option is repeated, the last one counts.

As with any label, a title loses its total if only its words fit, and is left out if they don't fit or
aren't in the font. The run still succeeds, and prints one of these on standard error:

    the title's total was left out: no room
    the title was left out: no room
    the title was left out: not in font

## The index
| Column | Meaning |
|-|-|
| id, parent | The rectangle's number, and that of the one around it |
| kind | `total`, `group`, `award` or `pool`. An award inside a pool is `pooled`, and has no id or rectangle |
| path | Its groups and its name, as in `Science / Physics / Quantum sensors` |
| amount, awards | The money and the number of awards that it holds |
| x, y, width, height | Its pixels, counted from 0 at the top left |
| label | `name and amount`, `name`, `no room` or `not in font` |

The `award` and `pool` rows add up to the total, and so do the `award` and `pooled` rows.

The `total` row has the title as its path, and says how that was labeled. Without a title, both cells
are empty. No other path has the title.

The index is UTF-8. It begins with a byte-order mark, which Excel needs to read accents, just if the
budget did.

## Limits
- A header is required, and unless an option names a heading, any words will do. So in a budget without
  one, a first award whose amount has letters, as `TBC` or `50k` does, is taken for the header and lost.
- Without `--amount`, the last cell is the money, and that's only questioned if the name is a number.
  `TBC,2026`, `-500,2026` and `Lasers;1200,50` all pass, as does a number with an invisible character.
- A Total row is an award unless it's left out, so money can be counted twice. There's no warning if a
  `--skip` matches some such rows and misses others. Check the count of kept rows.
- Only a sign tells currencies apart. If an export gives them in a column, use `--only` on it.
- Other spellings that look alike still split a group, such as `ʼ` (U+02BC) for `'`, `–` for `-`, a
  Greek `Α` for `A`, or a stray joiner.
- A budget that's cut short, or is half saved when the run begins, can give a wrong total.
- A budget that's piped in can be overwritten by an output, since a pipe doesn't say where it's from.
- Two runs on the same outputs don't take turns, so one's picture can end up beside the other's index.
- Two awards can have one path, if their names are the same or have ` / ` in them.
- Only the index says when a label other than the title is left out.
- A label can still read as another number: `2①` is drawn as `21`, `2.¹` as `2.1`, `10⁺⁶` as `10+6` and
  `2ⁿ` as `2n`.
- A small award's area can be far from its share, as in a thin strip beside a huge one. At
  `--min-area 1`, a crowded group can shrink an award to much less than its share.

## What's proved
Each proof below is about one step of the program. That each step is given the right options, and the
answer of the step before it, is only tested.

**Reading**
- A shortcut reads amounts such as 1200.50 exactly, and takes no other kind of text. It isn't used for
  every row, nor at all with `--name`, `--only` or `--skip`. The value of an amount that's read without
  it is only tested.
- Every amount from 1.000 to 999.999 with three places is refused, even with a `+` or spaces around it.
  That the whole budget is then refused, on any line, is only tested.
- Without `--name`, no row is accepted whose name is a number of digits, points, commas and spaces, even
  after the currency sign. A sign elsewhere in the name, that the whole budget is then refused, on any
  line, and that other names are accepted, are only tested.
- Sorting rows by group keeps each row once, with its own amount and name. A stored name reads back
  unchanged.
- The tree has each award that was added to it, once and under the groups that it was added to. A
  group's money and count of awards are those of its children.
- Splitting the input into rows and cells, tidying names, and adding each row's award to the right
  groups are only tested.

**Exports**
- A heading finds a column just if exactly one matches it, and then finds that one.
- The filter keeps a row just if it matches one of each column's `--only` values, and no `--skip`. It
  reports an unmatched value just if some `--only` value has matched none of the rows that it was
  given, kept or not. It lists a `--skip` just if that has matched none of them. The order of that list,
  and printing it, are only tested.
- The reader of amounts with a currency allows no currency sign but the chosen one, and that only at
  the start. It refuses 1.000 to 999.999 with three places, with or without that sign.
- Tidying headings and values, giving the filter every row, cutting a row down to its chosen cells,
  the rules for commas and the count of kept rows are only tested. So is that a valid amount is
  accepted, and that no sign is read without `--currency`.

**The layout**
- Every tree that has an award gets a layout, with no panic.
- Every pixel belongs to exactly one final rectangle, which is an award or a pool. A group's children
  cover each of its pixels once, and nothing outside it.
- Each award is drawn or pooled once. The rectangles directly inside a group's are its own children,
  largest first, with at most one pool, and they hold all of its money and its awards.
- A child is drawn just if its share of its group's rectangle is at least `--min-area` pixels. The
  exception is at `--min-area 1`, where more may be pooled if the group has a rectangle for every pixel.
- Siblings are laid in strips. Each edge is at the pixel nearest to where the amounts would put it,
  unless it has to move to leave each rectangle a pixel. Each sibling is within a pixel of its share of
  its strip's length, unless the space that's left has no row of pixels to spare.
- That's a rule about edges, so a tiny or thin rectangle's area can still be far from its share. That
  rounding doesn't add up from strip to strip, and that rectangles are close to square, are only tested.

**The picture**
- Before the labels go on, each pixel has the shade of its own rectangle's bulge and those of its
  groups, and is pale just if it's in a pool. Its color is the one for that shade and hue.
- The lighting table, the palette, the choice of hues, and saving every row of pixels in a PNG file are
  only tested.

**Labels**
- A label has all of its name's words, in order. Its lines fit in its frame, which is inside its
  rectangle and overlaps no other label's. Drawing it changes no pixel outside that frame.
- A group, an award or a pool gets a label if the font has its name, and that fits below any headings
  in the smallest letters. The font has every name in printable ASCII.
- Both of those hold for a title too. If it has an amount, that's the sum of every award on the map,
  drawn or pooled. That those are exactly the kept rows, that the title is in the corner, and that it
  changes no rectangle, hue or cushion, are only tested.
- That a label or a title shows its amount whenever there's room, and with the right digits, is only
  tested.
- Finding a rectangle's name, splitting one that isn't ASCII into words, the letters' shapes, that two
  kinds of digit are never run together, and that every dot of a label is drawn, are only tested.

**The index**
- The list of rows to write has each rectangle and each pooled award once, under its own groups'
  names, and nothing else. No two rectangles get the same id.
- Filling in each row's cells, such as its amount, parent, place and label, and saving all of the rows
  in order as CSV, are only tested.

## What else is only tested
- A valid budget always gets its picture and its index. Laying out, painting the cushions, drawing a
  label and coloring a row are proved not to panic. The other steps have guards that are checked at
  run time, where a bug would stop the program.
- The shades from integer differences are within one level of those of the exact surface.
- The PNG file reads back in two other decoders, and the index agrees with it and with the budget.
- A bad budget is refused.
- A successful run warns just if a `--skip` matched no row, or a title or its total was left out.
- A budget's file is read again if a save begins while it's being read, and no output overwrites it.
  Neither holds if the budget comes through a pipe.
- The pixels, the index and the refusals are those of the plain version in src/plain, which only the
  tests use. A change to any of them has to be made there too. They're compared on pictures of up to
  11 million pixels, and on budgets of up to 30,000 rows or 40 levels. Labels are compared at any size.
  The two share the font and the code that divides a rectangle, which have tests of their own.
- An export of a million rows gives the same files, byte for byte, as its budget cut down by hand.
- The outputs are the same on one core as on four.
- After a failed write or sync, a kill or a power cut, each output is the old file or the whole new
  one, and the index is only replaced after the picture.

## Speed
`python3 bench/time.py tmp/main` times a university's budget. These times are from four cores with
AVX-512, and include syncing both files to the disk. They vary by a third with the machine's load.

| Awards | Picture | Time | Memory | PNG file |
|-|-|-|-|-|
| 20,000 | 3840 by 2160 | 20 ms | 11 MB | 9 MB |
| 1,000,000 | 15,360 by 8,640 | 0.25 s | 95 MB | 159 MB |

An export of a million rows and twelve columns takes about half a second, since one core reads it row
by row.

Otherwise every stage uses all of the cores. The budget is read in chunks, and only its names and
amounts are kept. The picture is painted and compressed a band of rows at a time, so it's never all
in memory.
