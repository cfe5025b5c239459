# carpet

Reads a carpet's knot chart, finds its borders, corner pieces, repeating field and mirror lines, and
rebuilds it at an ordered size, with color counts for each row of weaving.

## Running it
`stet build` writes the program to tmp/main.

    tmp/main inspect charts/medallion.txt          # what was found in the chart
    tmp/main sizes charts/medallion.txt 120x180cm  # the nearest sizes that fit
    tmp/main resize charts/medallion.txt 193x289 -o tmp/order.txt
    tmp/main resize charts/medallion.txt 120x180cm --nearest -o tmp/order.txt
    tmp/main resize charts/medallion.txt 191x287 --cut -o tmp/order.txt
    tmp/main resize charts/medallion.txt 197x291 --edge n -o tmp/order.txt
    tmp/main unfold charts/medallion.txt           # the full chart at its own size

A size is width by length, in knots or in whole centimeters. `sizes` lists five choices, or `-n` of
them:

    192x288 knots (120.0 x 180.0 cm) doesn't fit. The nearest sizes are:
      193x289 knots (120.6 x 180.6 cm): 1 wider, 1 longer
      193x277 knots (120.6 x 173.1 cm): 1 wider, 11 shorter
      ...

`resize` and `unfold` write every knot, with each row's counts beside it and the totals at the end:

    kyywwwbwwwbwwwbwwwbwwwbwwwbwwwbwwwbwwwbwwwbwwwyyk  # row 2: b 10, k 2, w 33, y 4
    kkkkkkkkkkkkkkkkkkkkkkkkkkkkkkkkkkkkkkkkkkkkkkkkk  # row 1: k 49
    # total: b 324, g 40, k 782, n 772, r 428, w 460, y 183

If a size doesn't fit, `resize` offers the nearest ones and exits with 1. A mistake in the chart or
the command exits with 2. A chart named `-` is read from standard input.

## Cutting to measure
Without `--cut`, every repeat has to come out whole at once, so sizes can be far apart. With it,
`sizes` and `resize` also use the sizes that a designer would cut to:

- **Each border is laid from both ends.** Each half starts as drawn at its corner, and follows its
  repeat to a joint at the middle. A middle knot goes with the left or top half. **Look over a joint
  that has no centerpiece,** since it cuts through whatever motif is there.
- **The ground runs on under the borders and the corner pieces.** It changes by whole repeats, and
  what's left over is added or trimmed equally at its two edges. So that has to be even, and the one
  that's nearest zero is used. On a tie, knots are added. A running repeat of 6, with no medallion,
  grows by 10 by gaining two repeats and losing a knot at each edge.
- A field that repeats only one way still changes by whole repeats, whatever doesn't repeat still
  fixes its dimension, and a smaller carpet needs the same room.

A size that fits without `--cut` gives the very same carpet with it. The others are marked:

    192x288 knots (120.0 x 180.0 cm) doesn't fit. The nearest sizes are:
      191x287 knots (119.4 x 179.4 cm): 1 narrower, 1 shorter (cut)
      ...
      193x289 knots (120.6 x 180.6 cm): 1 wider, 1 longer

If `resize` refuses a size that `--cut` would allow, it says so.

### Grounds that can't be cut
A cut moves the ground, while the borders and the corner pieces stay as drawn. Where that would tear
its motifs, the ground changes only by whole repeats, both ways, though the borders can still be cut.
`sizes`, `--nearest` and `--edge` use only those sizes, and with `--cut` the offer ends with why:

    The ground only changes by whole repeats, because its motifs run on into a border line.

A plain ground keeps all its cut sizes. In a patterned one, the commonest wool is taken for bare
ground, and the others for its motifs.

- **Its motifs run on into a border line,** as whole flowers in staggered rows do, if the line next to
  the field has a knot that a motif would put there, in every repeat between its corners. A plain line
  never counts. A patterned one that's in step with the ground can match by chance, and lose cut sizes.
- **It lies behind or between the parts of a corner piece,** as with a finial, a detached rosette or
  one stray knot. A corner piece takes in all the knots between it and its corner, and it isn't solid
  if ground shows in those. That's a knot of ground on their outline, other than a motif's that's the
  outline's own wool, or three knots by three of the ground's pattern inside. So a smaller or a bare
  hollow passes for solid.

So a patterned ground inside a plain line, with solid, outlined corner pieces or none, can be cut. Any
knot that was taken for ground because it matches moves with it. So give a corner piece an outline that
differs from the ground, and state the field if a border is its color.

## Making up an order with a plain edge
If an order doesn't fit, `resize --edge g` weaves the design at the nearest size that does and is
neither wider nor longer, and makes up the rest with plain knots of the wool `g`. That can be any one
small letter, whether or not the chart uses it. With `--cut`, cut sizes count too. It can't be used
with `--nearest`, and an order that fits gets no edge.

Opposite sides share what's missing, and an odd knot goes at the right or the bottom. So 14x17 becomes
16x18 by a column on each side and a row at the bottom. The header, row numbers, counts and totals are
the finished carpet's, and standard error names the design's size:

    carpet: using 14x17 knots inside a plain edge

**An odd knot never moves a medallion, a mirror line or a centerpiece off the middle.** Left and right
have to be equal if the chart has a medallion, is mirrored left to right, or has a centerpiece in its
top and bottom borders. Top and bottom likewise. The nearest size that leaves them equal is used, so
the edge may be wider. There may be none: a medallion rug of odd width can't be made up to an even
one, so order it a knot wider or narrower.

An order that can't be made up is refused with the usual offer, and exits with 1.

## Writing a chart
    # A comment
    mirror right: shared
    mirror down: doubled
    density: 40x50
    kababa
    cssrrr
    dsrrrr
    crrrrr
    drrrrW
    crrrWY

- Each letter is a knot, and Turkish letters are fine.
- **Capitals mark the medallion,** with its pendants and any bare patch around it. Everything from a
  row's first capital to its last is medallion, so its outline is enough. The rest is discovered.
- Draw each repeat at least twice, and twice in each half if it turns at the middle. The ground's
  can be stated instead, as below.
- The `mirror` lines are for a chart that shows only the left half, the top half or the top left
  quarter. With `shared`, the last column or row is the middle one. With `doubled`, it's woven twice.
- `density` is the knots in 10 cm, across and along. Only sizes in centimeters need it.

### Prayer arches
An arch that ends above the middle row can be lengthened. One that reaches below it would be
stretched, so that chart only comes in its own size, and `inspect` finds no field.

With no outline, such an arch is known by a line beside the field that runs up past a corner piece at
one end, while at the other its repeat stops short and the ground's wools reach out to it. The same
goes for an arch that points down or sideways. A border that does that by chance is refused too, so
state the field of such a chart.

### Stating the field and the repeat
Both lines are optional, and count knots of the whole, unfolded carpet. A written chart has neither.

    field: 49x73
    repeat: 6x6

- `field` is the field's width and length. It's centered, and has to hold every capital. Every knot
  outside it belongs to a border or a border's corner, whatever its color. `inspect` reports that
  field, if a ground is found in it. If it's the field that `inspect` finds anyway, this line alone
  changes no knot, though it can allow more sizes. To correct the ground, add `repeat`.
- `repeat` is the ground's repeat, across and along, and needs `field` too. Just those periods are
  used. One whole copy is then enough, clear of the medallion and the corner pieces, or one in each
  half if it turns at the middle. Whether it turns is discovered, and if both readings fit equally,
  it runs straight through.

A field or a repeat that doesn't suit the chart is a mistake, which names the setting's line. So is a
repeat that the field doesn't follow, though `unfold` doesn't check that. No other is tried.

**The ground has to run right up to a stated field's sides.** If you leave out the half flowers there,
that field doesn't follow its repeat. With `repeat` that's a mistake, and with only `field` the chart
only comes in its own size, unless its ground repeats just one way. So leave both lines out, or state
the field that `inspect` finds without them.

To tell that from a corner piece, each line is followed from the middle to its first knot that isn't the
ground's. If it hasn't shown that point of the repeat by then, the knot mustn't be bare ground, which
is the commonest wool, and that stretch mustn't be drawn again a repeat further out. So a corner piece
with a bare margin can be refused, if it comes within a repeat of the middle.

### Centerpieces
A cartouche or a signature at the middle of a border doesn't repeat, so it fixes the width or the
length, unless the chart marks it. This line needs `field` too, and a written chart doesn't have it.

    centerpiece: 9x5

It marks the middle 9 knots of every top and bottom border line, and the middle 5 of every side line,
in the unfolded carpet. 0 means none. It's a mistake if one is longer than the field, or can't be
centered.

- Those knots stay as drawn, in the middle, so that dimension only changes by an even number.
- The line's repeat is discovered outside them. Each half has to draw the same period twice in a row,
  up to the centerpiece, over at least a quarter of that half. Otherwise the line doesn't repeat.
- Without `--cut`, each half gains or loses whole repeats. With it, each half runs from its corner
  until the centerpiece cuts it off.
- A smaller carpet keeps a whole repeat between each corner and the centerpiece, and a field at least
  as long as the centerpiece beside it.

### The warning
A discovered repeat that's longer than one knot is doubtful if it's drawn fewer than four times: the
ground's within the field, or a border line's between its corners. `inspect`, `sizes` and `resize`
then print one warning on standard error, and otherwise go on as usual:

    carpet: warning: the ground's repeat across, every 6 knots, is a guess, since it's drawn fewer
    than four times. Please state it in 'field' and 'repeat' lines, or draw more of it.

A stated repeat is never doubtful. **A guess can still be wrong without a warning,** as when a ground
with few motifs is taken for a plain one.

## What's proved
The proofs are about the borders, field, repeats and corner pieces that `inspect` finds. **That those
are the ones that the designer meant is only tested,** even if the chart states its field and repeat.
"Where the parts can be misread", below, says what to look for.

**A stated field and repeat** (src/design.stet, src/stated_field.stet):
- If a chart states both, it's either refused, or taken apart with just that field and those periods.
- If it states only a field, it's taken apart with just that field, or only comes in its own size.

**The carpet,** at every size that fits, with or without `--cut` (src/guarantees.stet, and a file
for each part, such as src/border_guarantees.stet):
- The chart's own size always fits, and gives back every knot as it was.
- The medallion keeps every knot, and each side of it gains or loses the same amount.
- The borders' corners and the field's corner pieces keep every knot, as far from their edges as before.
- A centerpiece keeps every knot, and each side of it gains or loses the same amount.
- Each border meets its corners at the same points in its repeat, and follows that repeat from each
  corner to the middle or the centerpiece. Without `--cut`, each line or half is changed by whole
  repeats, so that makes no new joint.
- The ground, which is the field outside the medallion and the corner pieces, follows its repeat knot
  for knot. So if the right parts were found, none of its motifs is stretched, and `--cut` only cuts
  them at its edge.
- The ground changes by whole repeats and the even remainder that's nearest zero, with half at each
  edge. That's zero without `--cut`, if the field repeats only one way, or if the ground was found to
  be one that can't be cut.
- The ground meets the medallion as it was drawn.
- A size that fits without `--cut` fits with it, and has the same knots.
- Every knot is in one of those: the medallion, a corner, a border or the ground.
- If the chart is mirrored left to right or top to bottom, so is the carpet.

**The sizes,** with or without `--cut` (src/allowed_sizes.stet, src/sizes.stet):
- A size fits just when it keeps NOTES.md's rules on whole repeats, cuts and the room that a smaller
  carpet needs. None that keeps them is refused.
- If a size fits, so does any that's larger by whole repeats of the ground and of every border.
- The search finds at least one size. All that it finds fit, and come nearest first, each once.
- A size that fits is only left out if the list is full, and every size in it is nearer.
- Searching for sizes and building a row never crash, unless memory runs out.

**A plain edge,** with or without `--cut` (src/plain_edge.stet, src/plain_edge_guarantees.stet):
- An order that fits is woven at its own size, which leaves no edge.
- Otherwise the design's size is the nearest that fits, is within the order, and leaves equal margins
  where they're needed. None is found only if there is none.
- Inside the edge is the very carpet of that size, and every other knot is the edge's wool. Opposite
  sides are equal, but for an odd knot at the right or the bottom.
- The finished carpet has the chart's mirror lines. The medallion keeps every knot, and each side of it
  gains or loses the same amount. So does a centerpiece, along its border.

**The counts,** up to the point where they're turned into text (src/weaving.stet):
- Every row is written once, from the top down, numbered so that the bottom one is 1.
- The counts that go with a row are the knots of each color in that row, and add up to it.
- The totals come last, and are the knots of each color in all the rows.

**Checked whenever a chart is taken apart:** that the parts which were found agree with the chart,
knot by knot, and have its mirror lines; that the corner pieces never widen toward the middle rows,
which have none; that the medallion is clear of them; and that each border line that repeats has any
stated centerpiece, with a whole repeat on both sides. The program stops if one of those is false.

**Only tested:**
- That a stated repeat is accepted when the field shows a clear copy of it, and refused when it breaks
  a rule on corner pieces, or the field's sides leave out its motifs.
- That a `field` line for the field that's found without it changes no knot.
- Which grounds can't be cut.
- That an arch which reaches below the middle row is refused.
- Which repeat is found beside a centerpiece, and which lines don't repeat there.
- Which repeats get the warning.
- That the time to take a chart apart grows about in step with its knots.
- That all of the ground's repeat was seen in the chart, so that no knot is made up.
- Reading a chart, its settings, an order and an edge's wool, and which wool a capital stands for.
- The text of the counts and of the offer, with its `(cut)` marks and its advice, and that each
  command passes on the right chart, size, `--cut` and `--edge`. Whole outputs are compared with counts
  made without the program, up to 12 million knots.
- That `--out` replaces a file whole or not at all, and never the chart, unless that came by a pipe.
- That nothing else crashes.

### Where the parts can be misread
These can give a wrong carpet **with no warning.** So look over `inspect` for each new chart, and the
field of its first carpet at a new size.
- **A repeat can be missed or mistaken,** most often when a chart shows few repeats or few motifs. Sizes
  may then be refused, or motifs left out or spaced wrongly. Then state both `field` and `repeat`, for
  the part that the repeat fills right up to its sides. A `field` line alone doesn't help if it's the
  field that's found, and can make this worse if it's another.
- **Part of a corner piece can be taken for ground,** and repeated over the field, if the chart shows
  only one clear copy of the repeat. It can also pass for part of a repeat that turns at the middle.
  `inspect` may not show either.
- **A corner's finial or rosette can be taken for a repeat,** with its mirror image, if it lies a
  quarter of the way across the field or more. That usually gets the warning, so state both lines.
- **Half flowers that were left out can be added,** if the field is stated and its corner pieces hide
  nearly all the places where they'd be.
- **A deep arch can pass for a border,** and be stretched, if it has only one step above the middle
  row, or if it's too narrow there to show the ground's repeat twice. So can one that a `field` line
  leaves outside the field.
- **An arch with no outline that ends above the middle row** is taken for two corner pieces. A wider
  carpet moves them apart, which gives it a flat top.
