# cushion-map

Draws a nested budget as rectangles shaded like cushions, so that every award can be seen within its
department and faculty on one screen. There are no border lines: each level adds a bulge, and the
creases between them show the hierarchy. It writes a PNG picture and a CSV index of the rectangles.

    stet build
    tmp/main examples/awards.csv --out map.png --index map.csv
    tmp/main --out small.png --width 800 --height 600 --min-area 400 < examples/awards.csv

With no file it reads standard input, and with no `--index` it prints the index. The picture is
1920 by 1080 unless you say otherwise. It exits with 1 for a mistake in the budget, with 2 for a
wrong option or a file that can't be read, and with 3 if an output can't be written.

## The budget
It's UTF-8 CSV with a header. The last two columns are an award's name and its amount, and any
before them are its groups, from the outermost in. Leave the inner groups blank for an award that
sits higher up. An amount has up to two decimal places, and no commas or currency sign.

    Faculty,Department,Award,Amount
    Science,Physics,Quantum sensors,2400000
    Science,Physics,Conference travel,310.50
    Science,,Dean's discovery fund,300000

## The picture
Each faculty has a hue. Whatever would get fewer than `--min-area` pixels (36 by default) joins its
small siblings in one pale rectangle, a pool. A label is a whole name, with the amount if that fits
too. The font has Latin letters and their common accents, and any other name is only in the index.

## The index
| Column | Meaning |
|-|-|
| id, parent | The rectangle's number, and that of the one around it |
| kind | `total`, `group`, `award` or `pool`. An award inside a pool is `pooled`, and has no id or rectangle |
| path | Its groups and its name, as in `Science / Physics / Quantum sensors` |
| amount, awards | The money and the number of awards that it holds |
| x, y, width, height | Its pixels, counted from 0 at the top left |
| label | `name and amount`, `name`, `no room` or `not in font` |

The `award` and `pool` rows add up to the total, and so do the `award` and `pooled` rows.

## What's proved
These hold for every layout that's produced. That one always is, with no panic, is only tested.
- Every pixel belongs to exactly one final rectangle, which is an award or a pool. That it's painted
  as part of that rectangle is only tested.
- A group's children cover each of its pixels once, and nothing outside it.
- The final rectangles hold all of the tree's money and its full count of awards. Reading the tree
  from CSV, and that each award is listed once by name, are only tested.
- When a group is divided, a child is drawn only if its share is at least `--min-area` pixels. If
  that option is above 1, a child is pooled only if its share is less.
- A label's lines fit in its frame, and the frame is inside its rectangle. That the lines spell the
  whole name, are drawn within the frame and are under no other label is only tested.

## What else is only tested
- Rectangles are close to square, and their areas follow their amounts.
- The shades from integer differences are within one level of those of the exact surface.
- The PNG file reads back in two other decoders, and the index agrees with it and with the budget.
- A bad budget is refused, and no output overwrites the budget.
- The pixels, the index and the refusals are those of the plain version in src/plain, which only the
  tests use. A change to any of them has to be made there too.
- The outputs are the same on one core as on four, and the index is only replaced after the picture.

## Speed
`python3 bench/time.py tmp/main` times a university's budget. These times are from four cores with
AVX-512, and include syncing both files to the disk. They vary by a third with the machine's load.

| Awards | Picture | Time | Memory | PNG file |
|-|-|-|-|-|
| 20,000 | 3840 by 2160 | 20 ms | 11 MB | 9 MB |
| 1,000,000 | 15,360 by 8,640 | 0.25 s | 95 MB | 159 MB |

Every stage uses all of the cores. The budget is read in chunks, and only its names and amounts are
kept. The picture is painted and compressed a band of rows at a time, so it's never all in memory.
