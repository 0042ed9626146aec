# cushion-map

cushion-map draws a budget as one picture, so that a grants office can see every award within its
department and faculty. Each award is a rectangle whose area follows its amount. The rectangles are
shaded like cushions, and the creases between them show the groups, with no border lines. The program
reads a CSV file, and writes a PNG picture and a CSV index of the rectangles.

## A first map
examples/small.csv is a budget of three awards in two faculties:

    Faculty,Award,Amount
    Science,Lasers,500
    Science,Optics,400
    Arts,Opera,300

In the project's folder, build the program and draw that budget:

    stet build
    tmp/main examples/small.csv --out map.png --width 600 --height 200

That saves the picture as map.png, and prints its index:

    id,parent,kind,path,amount,awards,x,y,width,height,label
    0,,total,,1200.00,3,0,0,600,200,
    1,0,group,Science,900.00,2,0,0,450,200,name and amount
    2,1,award,Science / Lasers,500.00,1,0,0,250,200,name and amount
    3,1,award,Science / Optics,400.00,1,250,0,200,200,name and amount
    4,0,group,Arts,300.00,1,450,0,150,200,name and amount
    5,4,award,Arts / Opera,300.00,1,450,0,150,200,name and amount

Science has three quarters of the money, so it gets the left three quarters of the picture, and its
two awards share that space. To draw a larger budget and save its index too, run this:

    tmp/main examples/awards.csv --out map.png --index map.csv

With no file, the program reads standard input. `--help` lists the options. It exits with 1 for a
mistake in the budget, with 2 for a wrong option or a file that can't be read, and with 3 if an output
can't be written.

## The picture
The picture is 1920 by 1080 pixels unless you give `--width` and `--height`, each of which can be up to
16,384. Each faculty has a hue. Whatever would get fewer than `--min-area` pixels (36 by default) joins
its small siblings in one pale rectangle, which is called a pool.

A label is a whole name, with the amount if that fits too. A name that doesn't fit, or that
[the font](#the-font) can't draw, is only in the index.

`--title TEXT` puts a title in the picture's top left corner, followed by the total of the awards on
the map, with no currency sign. It's drawn over the rectangles and moves none of them. Labels in its
way go below it, or are left out if there's no room there. A blank title gives exit 2.

As with any label, a title loses its total if only its words fit, and is left out if they don't fit or
aren't in the font. The run still succeeds, and prints one of these on standard error:

    the title's total was left out: no room
    the title was left out: no room
    the title was left out: not in font

## The index
The index has a row for each rectangle, and for each award inside a pool.

| Column | Meaning |
|-|-|
| id, parent | The rectangle's number, and that of the one around it |
| kind | `total`, `group`, `award` or `pool`. An award inside a pool is `pooled`, and has no id or rectangle |
| path | Its groups and its name, as in `Science / Physics / Quantum sensors` |
| amount, awards | The money and the number of awards that it holds |
| x, y, width, height | Its pixels, counted from 0 at the top left |
| label | `name and amount`, `name`, `no room` or `not in font` |

The `award` and `pool` rows add up to the total, and so do the `award` and `pooled` rows.

The `total` row has the title as its path, and says how that was labeled. Without a title, both cells
are empty. No other path has the title.

The index is UTF-8. It begins with a byte-order mark, which Excel needs to read accents, just if the
budget did.

## The budget
A budget is UTF-8 CSV with a header. The last two columns are an award's name and its amount, and any
before them are its groups, from the outermost in. Leave the inner groups blank for an award that
sits higher up. An amount has up to two decimal places, and without `--currency`, no commas or sign
of a currency.

    Faculty,Department,Award,Amount
    Science,Physics,Quantum sensors,2400000
    Science,Physics,Conference travel,310.50
    Science,,Dean's discovery fund,300000

An amount such as `250.000` or `12.340` is refused, since its point may mark thousands. That's one to
three digits, the first not 0, then a point and exactly three digits, with or without a `+`.
`1200.000`, `250.0000`, `0.500` and `1.250e3` aren't in doubt.

Without `--name`, an award whose name is only a number is refused, since the wrong cell may have been
taken for its money. That's a name with a digit, and nothing but 0 to 9, points, commas, plain spaces
and any `--currency` sign. If your awards go by reference numbers, give `--name` and `--amount`.

## A finance export
An export can be drawn as it comes, whole or in part. The picture and the index are those of the
budget that you'd get by cutting it down by hand. examples/export.csv has rows like these:

    Ref,Title,Funder,Department,Faculty,Status,Value,Notes
    R1,Catalysts for clean fuel,Energy Council,Chemistry,Science,Active,"£1,200,000.00",
    R3,Self-healing polymers,Hale Trust,Chemistry,Science,Rejected,TBC,
    ,Total,,,Science,,"£3,911,450.00",

The first command draws it without its rejected bids and Total rows, and the second draws Chemistry
alone, under the title `Chemistry by funder (1,511,450)`. They print `kept 5 of 8 rows` and
`kept 3 of 8 rows` on standard error.

    tmp/main examples/export.csv --out map.png --index map.csv --currency £ \
      --group Faculty --group Department --name Title --amount Value \
      --skip Status=Rejected --skip Title=Total
    tmp/main examples/export.csv --out chemistry.png --index chemistry.csv --currency £ \
      --group Funder --name Title --amount Value --title "Chemistry by funder" \
      --only Department=Chemistry --only Status=Active --only Status=Closed

**Columns.** `--name` and `--amount` go together, and each `--group` adds a level, from the outermost
in. No column can be chosen twice. The others may hold anything, and the header needn't end with a
word. In every option, a heading matches a header's cell if they're equal once both are tidied, as
[Spelling](#spelling) describes. Case matters. A heading that's blank, or doesn't match just one
column, gives exit 2.

**Rows.** `--only` and `--skip` take `HEADING=VALUE`, which is split at its first `=`. They can be
repeated, and can name any column. A value matches a whole cell as a heading does, and an empty one
matches a blank cell. A row is kept if it matches one of the values for each column that `--only`
names, and no `--skip`. Any other row only has to be UTF-8 CSV with as many cells as the header. An
`--only` value that matches no row at all gives exit 1, since it may be a typing slip. Some months have
nothing to skip, so such a `--skip` only gets a line on standard error, as in
`--skip Title=total matches no row`.

**Amounts.** `--currency` takes one symbol, such as £, $ or €. An amount may then begin with it, and
may have commas between its thousands, as in `£1,200.50`, `£ 75` and `1,200`. One that has either
can't have a `+` or an exponent. `12,50`, `1,20,000`, `75£`, `-£75`, `(£75)`, `£250.000` and any other
currency's sign are refused.

## Spelling
A group's name is tidied, and groups with the same parent and the same tidied name are one. The index
and the group's label show that name. The title, the columns' headings, and the cells and values that
`--only` and `--skip` compare are tidied too. These are the steps, in order:
1. Every character that Unicode classes as default ignorable is dropped, such as U+00AD, U+200B and
   U+FE0F. Only the joiners U+200C and U+200D stay. `‘` and `’` become `'`.
2. Each run of white space, including no-break spaces and line breaks, becomes one plain space.
3. It's trimmed, and its accents are composed. Only this step applies to an award's own name.

Any cell that has nothing but white space, those dropped characters and joiners is blank.

## The font
The font has most Latin letters, the Greek ones and their common accents, and some signs such as `µ`,
`·` and `×`. A name with any other character, such as `≥`, `•` or `−`, gets no label.

Ordinary, superscript and subscript digits are all drawn alike. So a name that has two of those kinds
side by side in a word, as `10⁶ cells` does, counts as not in the font. So does `10⁻⁶`, for its minus.
`CO₂` and `¹⁴C` are drawn.

## Limits
- A header is required, and unless an option names a heading, any words will do. So in a budget without
  one, a first award whose amount has letters, as `TBC` or `50k` does, is taken for the header and lost.
- Without `--amount`, the last cell is the money, and that's only questioned if the name is a number.
  `TBC,2026`, `-500,2026` and `Lasers;1200,50` all pass, as does a number with an invisible character.
- A Total row is an award unless it's left out, so money can be counted twice. There's no warning if a
  `--skip` matches some such rows and misses others. Check the count of kept rows.
- Only a sign tells currencies apart. If an export gives them in a column, use `--only` on it.
- Other spellings that look alike still split a group, such as `ʼ` (U+02BC) for `'`, `–` for `-`, a
  Greek `Α` for `A`, or a stray joiner.
- A budget that's cut short, or is half saved when the run begins, can give a wrong total.
- A budget that's piped in can be overwritten by an output, since a pipe doesn't say where it's from.
- Two runs on the same outputs don't take turns, so one's picture can end up beside the other's index.
- Two awards can have one path, if their names are the same or have ` / ` in them.
- Only the index says when a label other than the title is left out.
- A label can still read as another number: `2①` is drawn as `21`, `2.¹` as `2.1`, `10⁺⁶` as `10+6` and
  `2ⁿ` as `2n`.
- Edges are whole pixels, so a small award's area can be far from its share, as in a thin strip beside a
  huge one. At `--min-area 1`, a crowded group can shrink an award to much less than its share.

## What's proved
`stet prove` shows that these promises hold for every input. Each proof is about one step of the
program, such as laying out the rectangles. That the steps are rightly joined together, and are given
your options, is only tested.

**The rectangles**
- Every budget that has been read gets a layout, in which every pixel belongs to exactly one award or
  pool. The rectangles inside a group fill it exactly.
- Once an award has been put in its group, it isn't lost or counted twice. It's drawn or pooled once,
  inside its own groups, and a group's money and count of awards are the sums of what it holds.
- A group's rectangles come largest first, and at most one is a pool.
- An award or a group is drawn just if its share of its parent's rectangle is at least `--min-area`
  pixels. The exception is at `--min-area 1`, where more may be pooled if the parent has a rectangle for
  every pixel.
- Rectangles are laid in strips, and each edge is at the pixel nearest to where the amounts would put
  it, unless it has to move to leave every rectangle a pixel. Each is within a pixel of its share of its
  strip's length, unless there's no row of pixels to spare. This doesn't bound a small rectangle's area.
- Before the labels go on, each pixel is shaded for its own rectangle and the groups around it, and is
  pale just if it's in a pool.

**Labels and the title**
- A label or a title has all of its words, in order. It fits inside its rectangle and overlaps no other,
  and drawing it changes no pixel outside its own space.
- A name is given its label if the font has it, and it fits in the smallest letters below any labels of
  its groups. The font has every name in printable ASCII.
- The total beside the title is the sum of every award on the map, drawn or pooled.

**The index**
- Each rectangle and each pooled award is given one row, under its own groups' names, and nothing else
  is. No two rectangles get the same id.

**The budget and the options**
- An amount from 1.000 to 999.999 with three places is never read as money, even with a `+` or spaces
  around it.
- In an export that's read with `--name` and `--currency`, such an amount isn't read after the sign
  either. Nor is one that has another currency's sign, or has the chosen one anywhere but at its start.
- Without `--name`, an award is never accepted if its tidied name is a number made of digits, points,
  commas and spaces, even after the `--currency` sign.
- A heading finds a column just if exactly one matches it, and then finds that one.
- `--only` and `--skip` keep just the rows that their rule says. The program knows whether any
  `--only` value has matched no row, and exactly which `--skip` values have matched none.

## What's only tested
`stet test --scripts` checks these promises on examples and on generated budgets. They aren't proved.

**The budget and the options**
- The file is split into the right rows and cells, names and headings are tidied rightly, and each row's
  award is put in the right group.
- Every amount is read at its exact value. The proofs cover this for only some rows of a plain budget.
- A valid budget is accepted. A bad one is refused as a whole, on whichever line its mistake is. That
  includes a misplaced comma, the rules for currency signs without `--name` or without `--currency`, and a
  name that's a number with the sign inside it. A refusal lists the `--only` values that matched no row.
- Every row of an export is put to `--only` and `--skip`, and the map has exactly the kept rows. An export
  of a million rows gives the same files, byte for byte, as its budget cut down by hand.
- The count of kept rows is right. A successful run warns, in order, just if a `--skip` matched no row, or
  a title or its total was left out.

**The picture and the index**
- Rectangles are close to square, and their rounding doesn't add up from one strip to the next.
- The hues, the colors and the lighting are right, and each shade is within one level of that of the
  exact curved surface.
- A label has its own rectangle's name, and shows the right amount whenever there's room. A name that
  isn't ASCII is broken between its words. The letters have the right shapes and are drawn in full, and
  two kinds of digit are never run together.
- The title is in the corner, and changes no rectangle, hue or cushion.
- The PNG file holds every pixel, and reads back in two other decoders.
- The index is saved whole and in order, and its cells agree with the picture and the budget.
- The pixels, the index and the refusals match those of a second, plain version of the program. The two
  are compared on pictures of up to 11 million pixels, and on budgets of up to 30,000 rows or 40 levels.
  Labels are compared at any size. They share the font and the code that divides a rectangle, which have
  tests of their own.

**Running it**
- A valid budget always gets its picture and its index, and they're the same on one core as on four.
  Only laying out, shading, drawing a label and coloring the pixels are proved never to crash. The other
  steps check themselves as they run, and a bug there would stop the program.
- A budget's file is read again if a save begins while it's being read, and no output overwrites it.
  Neither holds if the budget comes through a pipe.
- After a failed write or sync, a kill or a power cut, each output is the old file or the whole new
  one, and the index is only replaced after the picture.

## Speed
`python3 bench/time.py tmp/main` times a university's budget. These times are from four cores with
AVX-512, and include syncing both files to the disk. They vary by a third with the machine's load.

| Awards | Picture | Time | Memory | PNG file |
|-|-|-|-|-|
| 20,000 | 3840 by 2160 | 20 ms | 11 MB | 9 MB |
| 1,000,000 | 15,360 by 8,640 | 0.25 s | 95 MB | 159 MB |

An export of a million rows and twelve columns takes about half a second, since one core reads it row
by row.

Otherwise every stage uses all of the cores. The budget is read in chunks, and only its names and
amounts are kept. The picture is painted and compressed a band of rows at a time, so it's never all
in memory.

## The code
Start with `run` in src/main.stet. sheet.stet reads the budget, outputs.stet draws it, and saving.stet
saves the results. A rule's tests are beside its module, and NOTES.md lists the rules that aren't here.

The plain version is in src/plain, and only the tests use it. A change to the pixels, the index or the
refusals has to be made there too. It, decoder.tests and the spec functions resemble the code that they
check, but keep them apart from it, or one slip would change both.
