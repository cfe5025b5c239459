# Notes

## Open questions
- Should an arch with no outline that ends above the middle row be refused a new width? Its point
  becomes a flat top, as between any two corner pieces that nearly meet, and a chart can't tell the
  two apart. The ticket only says that it can be lengthened, so it can still be widened too.

## Rules that must always hold
1. Asking for the original size gives back my design exactly.
2. The medallion keeps every knot, and stays in the middle.
3. The corners keep every knot.
4. Each border meets its corner at the same point in its repeat as in my chart.
5. Motifs are never stretched: a carpet only gains or loses whole repeats. With `--cut`, a motif can
   be cut at a border's middle, beside its centerpiece or at the ground's edge, and nowhere else.
   With `--edge`, plain knots can go round the design.
6. Every size that I'm offered can be woven, and no nearer size is passed over.
7. The counts beside a row are the knots of each color in that row.
8. If my chart has a mirror line, so does every size of it.
9. If I state a field and a repeat, no carpet is ever made from any other.
10. A stated design keeps its motifs, medallion, corners and mirror lines, as a discovered one does.
11. The ground meets the medallion as drawn.
12. A size that fits without `--cut` gives the very same carpet with it.
13. A centerpiece keeps every knot and stays in the middle, at every size.
14. Inside a plain edge is the very carpet that `resize` gives at that size.
15. An order that fits gets no edge.
16. A ground that can't be cut changes only by whole repeats, in every size that I'm offered or given.
17. Adding only a `field` line, for the very field that's found without it, never changes a knot of a
    carpet at a size that fits both ways.

## Other rules
- A discovered repeat counts if it's drawn twice in a row, crosses the middle and takes up a quarter
  of its line. One that turns at the middle has to be drawn twice in each half.
- If no repeat explains the field, as when the medallion hides part of every copy, the chart only
  comes in its own size. The program says so, and makes up no knots.
- If several repeats explain it, the one that's used has the most knots beyond the first repeat of
  each row and column.
- A repeat that would break one of the chart's mirror lines isn't used. If no other explains the
  field, the chart only comes in its own size. A mirror line has to be exact, capitals included.
- Corner pieces can take up to two thirds of the field, and can't touch the medallion along a row.
- A prayer arch that reaches below the middle row leaves no field, whichever way it points, so the
  chart only comes in its own size. README.md says how one with no outline is told from a border.
- With a medallion, each half of the field gains or loses whole repeats, so that the ground meets
  the medallion as it was drawn.
- With no medallion, a field that repeats only one way can be resized that way, if each of its lines
  shows that repeat between the corner pieces.
- A border line that doesn't repeat fixes the width or the length that it runs along. If it's next
  to a discovered field that has a medallion, it fixes both, since it may be an unmarked pendant.
  A stated field lifts that.
- A smaller carpet keeps a whole repeat of each border and of the field at its very middle, clear of
  both corners, or one in each half if the repeat turns there.
- In a smaller carpet, no corner piece reaches the middle row or column. The medallion can touch a
  border, but keeps a knot of ground between it and a corner piece in its row.
- Any size that keeps the rules above is allowed. src/allowed_sizes.stet gives them exactly.
- The nearest size has the least sum of the shares by which its width and length miss the order. A
  tie goes to the narrower, and then the shorter.
- Centimeters are rounded to the nearest knot. A side has at most 1,000,000 knots, and `sizes` lists
  at most 1,000 choices.
- Rows are numbered from the bottom, as they're woven. A written chart can be read again, but
  doesn't carry the `density`, `field`, `repeat` or `centerpiece` line.
- `I` is the capital of `ı` in a chart that has `ı` or `İ`, and otherwise of `i`.
- `--out` replaces a file whole or not at all, and never the chart, whether that's named or given
  by `< chart`. It can't tell which file a pipe was filled from.

### A stated field and repeat
- With no `repeat`, a stated field that's found anyway keeps the ground that's found with it. If that
  repeats only one way, it can give way to one that weaves the same and repeats both ways, and with a
  `centerpiece` line, to any that the field has.
- Any other stated field's ground is looked for in that field alone, however little of the carpet that
  is. If there's none, or the likeliest one has motifs that its sides leave out, the chart only comes
  in its own size.
- A stated repeat needs each of its knots to be seen somewhere, though not all in one copy. If the
  medallion or the corner pieces hide one in every copy, that's a mistake in the `repeat` line.
- Of the straight and turning readings of a stated repeat, the one with the smallest corner pieces
  is used. A tie runs straight, across before along.
- But if each needs corner pieces, and the field is under four repeats each way, the straightest one
  whose corner pieces differ from its ground all along their outlines is used first.
- `unfold` checks all of both lines, except whether the field follows the repeat.

### Cutting to measure
- Each half of a border line starts as drawn at its corner, and follows its repeat to the middle. A
  middle knot goes with the left or top half.
- Each way, the ground changes by whole repeats as above, leaving the even remainder that's nearest
  zero. On a tie, it's the one that adds knots. Half is added or trimmed at each edge. With no even
  remainder the size doesn't fit. A field that repeats only one way can't have any but zero, and
  nor can a ground that README.md says can't be cut, in either direction.
- The line that says why a ground can't be cut is in every offer with `--cut`, and in no other. A
  field that repeats only one way doesn't get it.
- The room that a smaller carpet needs is measured on the finished carpet, after the remainder.
- `--nearest` doesn't mark the size that it uses with `(cut)`, and only a refusal names `--cut`.

### Centerpieces
- A half of a line runs from the carpet's edge to the centerpiece. Both halves have to draw the same
  period twice in a row, up to the centerpiece and over a quarter of the half, but their knots can
  differ. If several periods do, the one that draws the most knots from the fewest is used.
- Without `--cut`, each half gains or loses whole repeats. With it, the line changes by any even number.
- A smaller carpet keeps a whole repeat between each corner and the centerpiece, and a field at least
  as long as the centerpiece beside it. A line's corner is the part of it beyond its repeat.
- A centerpiece with no border lines to be in limits nothing.
- `inspect` gives the setting whenever the chart has it, even as `0x0`. It describes a border by its
  knots outside the centerpiece.

### A plain edge
- The design is woven at the nearest size that fits and is neither wider nor longer than the order.
  Opposite sides share what's missing, and an odd knot goes at the right or the bottom.
- Rules 2, 8 and 13 hold of the finished carpet. So left and right have to be equal if the chart has a
  medallion, a mirror line from left to right, or a centerpiece in its top and bottom borders. Top
  and bottom likewise. The nearest size that leaves them equal is used.
- If only an unequal edge would make up the order, it's refused, and a line after the offer says why.
- A medallion that's drawn off center counts too, since each side of it has to gain the same amount.
- The edge's wool is a letter that Unicode calls lowercase, and may be typed with a separate accent.
- An edge of `ı` doesn't change which wool the chart's `I` is counted as. But if the written chart is
  read again, it has `ı`, so its `I` is then the capital of that.

### The warning
- A repeat that turns is counted in both halves, which share a middle knot. So a discovered one is
  never doubtful. Nor is one beside a centerpiece, which is drawn twice in each half.
- Any repeat in `inspect`'s report can be doubtful, even along a side that's fixed or left as drawn.
- It names the ground's repeat across, then along, then the first row's, then the first column's.
