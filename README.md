# carpet

Reads a carpet's knot chart, finds its borders, corner pieces, repeating field and mirror lines, and
rebuilds it at an ordered size, with color counts for each row of weaving.

## Running it
`stet build` writes the program to tmp/main.

    tmp/main inspect charts/medallion.txt          # what was found in the chart
    tmp/main sizes charts/medallion.txt 120x180cm  # the nearest sizes that fit
    tmp/main resize charts/medallion.txt 193x289 -o tmp/order.txt
    tmp/main resize charts/medallion.txt 120x180cm --nearest -o tmp/order.txt
    tmp/main unfold charts/medallion.txt           # the full chart at its own size

A size is width by length, in knots or in whole centimeters. `sizes` lists five choices, or `-n` of
them:

    192x288 knots (120.0 x 180.0 cm) doesn't fit. The nearest sizes are:
      193x289 knots (120.6 x 180.6 cm): 1 wider, 1 longer
      193x277 knots (120.6 x 173.1 cm): 1 wider, 11 shorter
      ...

`resize` and `unfold` write every knot, with each row's counts beside it and the totals at the end:

    kyywwwbwwwbwwwbwwwbwwwbwwwbwwwbwwwbwwwbwwwbwwwyyk  # row 2: b 10, k 2, w 33, y 4
    kkkkkkkkkkkkkkkkkkkkkkkkkkkkkkkkkkkkkkkkkkkkkkkkk  # row 1: k 49
    # total: b 324, g 40, k 782, n 772, r 428, w 460, y 183

If a size doesn't fit, `resize` offers the nearest ones and exits with 1. A mistake in the chart or
the command exits with 2. A chart named `-` is read from standard input.

## Writing a chart
    # A comment
    mirror right: shared
    mirror down: doubled
    density: 40x50
    kababa
    cssrrr
    dsrrrr
    crrrrr
    drrrrW
    crrrWY

- Each letter is a knot, and Turkish letters are fine.
- **Capitals mark the medallion,** with its pendants and any bare patch around it. Everything from a
  row's first capital to its last is medallion, so its outline is enough. The rest is discovered.
- Draw each repeat at least twice, and twice in each half if it turns at the middle.
- The `mirror` lines are for a chart that shows only the left half, the top half or the top left
  quarter. With `shared`, the last column or row is the middle one. With `doubled`, it's woven twice.
- `density` is the knots in 10 cm, across and along. Only sizes in centimeters need it.

## What's proved
The proofs start from the parts that `inspect` finds, and hold for every such design.

**The carpet,** at every size that fits (src/guarantees.stet, src/mirror_lines.stet):
- The chart's own size always fits, and gives back every knot as it was.
- The medallion keeps every knot, and each side of it gains or loses the same amount.
- The borders' corners and the field's corner pieces keep every knot, as far from their edges as before.
- Each border meets its corners at the same points in its repeat, and follows that repeat between them.
- The rest of the field follows its repeat knot for knot. So no motif is stretched, if the right
  repeats were found.
- Every knot is in one of those: the medallion, a corner, a border or the rest of the field.
- If the chart is mirrored left to right or top to bottom, so is the carpet.

**The sizes** (src/allowed_sizes.stet, src/sizes.stet):
- A size fits just when it keeps the rules in NOTES.md, so none that keeps them is refused.
- If a size fits, so does any that's larger by whole repeats.
- The search finds at least one size. All that it finds fit, and come nearest first, each once.
- A size that fits is only left out if the list is full, and every size in it is nearer.
- Searching for sizes and building a row never crash, unless memory runs out.

**The counts** (src/weaving.stet):
- Every row is written once, from the top down, numbered so that the bottom one is 1.
- The counts that go with a row are the knots of each color in that row, and add up to it.
- The totals come last, and are the knots of each color in all the rows.

Those three are proved of the rows and numbers as they're handed over to be turned into text.

**Checked whenever a chart is taken apart:** that the parts which were found agree with the chart,
knot by knot, and have its mirror lines; that the corner pieces never widen toward the middle rows,
which have none; and that the medallion is clear of them. The program stops if one of those is false.

**Only tested:**
- That the parts found are the ones that the designer meant. If a repeat is missed, sizes that the
  designer would allow may be refused. If another is found in its place, motifs are left out or spaced
  wrongly, **with no warning.** That's likeliest when a chart shows few repeats. A chart can't always
  show what was meant: a stray knot in the field looks like the tip of a corner piece. So look over
  `inspect` for each new chart.
- That all of the ground's repeat was seen in the chart, so that no knot is made up.
- Reading a chart and an order, and which wool a capital stands for.
- The text of the counts and of the offer, and that each command passes on the right chart and size.
  Whole outputs are compared with counts made without the program, up to 12 million knots.
- That `--out` replaces a file whole or not at all, and never the chart, unless that came by a pipe.
- That nothing else crashes.
