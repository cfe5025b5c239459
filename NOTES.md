# Notes

## Rules that must always hold
These hold at every size, whether a design's parts were stated or discovered.

1. Asking for the original size gives back my design exactly.
2. The medallion and each centerpiece keep every knot and stay in the middle, and the ground meets
   the medallion as drawn.
3. The corners keep every knot, and each border meets them at the same point in its repeat as in my
   chart.
4. Motifs are never stretched: a carpet only gains or loses whole repeats. With `--cut`, a motif can
   be cut at a border's middle, beside its centerpiece or at the edge of a ground that can be cut, and
   nowhere else.
5. If my chart has a mirror line, so does the carpet.
6. Every size that I'm offered can be woven, and no nearer size is passed over.
7. The counts beside a row are the knots of each color in that row.
8. If I state a field and a repeat, no carpet is ever made from any other. Stating only the very field
   that's found anyway never changes a knot, at a size that fits both ways.
9. An order that fits gives the very same carpet with `--cut` or `--edge`. Inside a plain edge is the
   very carpet that `resize` gives at that size, and rules 2 and 5 hold with the edge on.

## Other rules
### Finding the parts
- A discovered repeat has to cross the middle and take up a quarter of its line.
- If several repeats explain the field, the one that's used has the most knots beyond the first repeat
  of each row and column.
- A repeat that would break one of the chart's mirror lines isn't used. A mirror line has to be exact,
  capitals included.
- Each knot of the ground's repeat has to be seen somewhere, though not all in one copy. If the
  medallion or the corner pieces hide one in every copy, that repeat isn't used, and a `repeat` line
  for it is a mistake.
- Corner pieces can take up to two thirds of the field, and can't touch the medallion along a row.
- With no medallion, a field that repeats only one way can be resized that way, if each of its lines
  shows that repeat between the corner pieces.
- A border line that doesn't repeat fixes both the width and the length if it's next to a discovered
  field that has a medallion, since it may be an unmarked pendant. A stated field lifts that.
- An arch with no outline is known to be deep by a line beside the field that runs up past a corner
  piece at one end, while at the other its repeat stops short and the ground's wools reach out to it.
  That goes for an arch that points down or sideways too.

### A stated field and repeat
- With no `repeat`, a stated field that's found anyway keeps the ground that's found with it. If that
  repeats only one way, it can give way to one that weaves the same and repeats both ways, and with a
  `centerpiece` line, to any that the field has.
- Any other stated field's ground is looked for in that field alone, however little of the carpet that
  is. If there's none, or the likeliest one has motifs that its sides leave out, the chart only comes
  in its own size.
- Of the straight and turning readings of a stated repeat, the one with the smallest corner pieces
  is used. A tie runs straight, across before along.
- But if each needs corner pieces, and the field is under four repeats each way, the straightest one
  whose corner pieces differ from its ground all along their outlines is used first.
- To tell a motif that's left out from a corner piece, each line is followed from the middle to its
  first knot that isn't the ground's. If it hasn't shown that point of the repeat by then, the knot
  mustn't be bare ground, and that stretch mustn't be drawn again a repeat further out.
- A setting that doesn't suit the chart is a mistake, which names its line. `unfold` checks all of that,
  except whether the field follows the repeat.

### Sizes
A size is allowed just if it keeps rule 4, these rules, and those on cuts and centerpieces.
src/allowed_sizes.stet gives them exactly.

- With a medallion, each half of the field gains or loses whole repeats. So does each half of a line
  that turns at the middle or has a centerpiece.
- A smaller carpet keeps a whole repeat of each border and of the field at its very middle, clear of
  both corners, or one in each half if the repeat turns there.
- In a smaller carpet, no corner piece reaches the middle row or column. The medallion can touch a
  border, but keeps a knot of ground between it and a corner piece in its row.
- The nearest size has the least sum of the shares by which its width and length miss the order. A
  tie goes to the narrower, and then the shorter.
- Centimeters are rounded to the nearest knot. A side has at most 1,000,000 knots, and `sizes` lists
  at most 1,000 choices.

### Cutting to measure
- Each half of a border line starts as drawn at its corner, and follows its repeat to the middle. A
  middle knot goes with the left or top half.
- Each way, the ground changes by whole repeats, leaving the even remainder that's nearest zero. On a
  tie, it's the one that adds knots. Half is added or trimmed at each edge. With no even remainder the
  size doesn't fit. If the ground can't be cut, the remainder has to be zero both ways.
- A plain ground that repeats both ways can always be cut. In a patterned one, the commonest wool is
  taken for bare ground, and the others for its motifs.
- Its motifs run on into a border line if the line next to the field has a knot that a motif would put
  there, in every repeat between its corners. A plain line never counts.
- A corner piece takes in all the knots between it and its corner. Ground shows there if their outline
  has a knot of it, other than a motif's that's the outline's own wool, or if three knots by three of
  its pattern lie inside.
- The line that says why a ground can't be cut is in every offer with `--cut`, and in no other. A
  field that repeats only one way doesn't get it.
- The room that a smaller carpet needs is measured on the finished carpet, after the remainder.
- `--nearest` doesn't mark the size that it uses with `(cut)`, and only a refusal names `--cut`.

### Centerpieces
- It's a mistake if one is longer than the field, or can't be centered.
- A half of a line runs from the carpet's edge to the centerpiece. Both halves have to draw the same
  period twice in a row, up to the centerpiece and over a quarter of the half, but their knots can
  differ. If several periods do, the one that draws the most knots from the fewest is used. If none
  does, the line doesn't repeat.
- With `--cut`, the line changes by any even number, and each half runs from its corner until the
  centerpiece cuts it off.
- A smaller carpet keeps a whole repeat between each corner and the centerpiece, and a field at least
  as long as the centerpiece beside it. A line's corner is the part of it beyond its repeat.
- A centerpiece with no border lines to be in limits nothing.
- `inspect` gives the setting whenever the chart has it, even as `0x0`. It describes a border by its
  knots outside the centerpiece.

### A plain edge
- The design is woven at the nearest size that fits and is neither wider nor longer than the order.
  Opposite sides share what's missing, and an odd knot goes at the right or the bottom. The header, row
  numbers, counts and totals are the finished carpet's.
- Left and right have to be equal if the chart has a medallion, even one that's drawn off center, a
  mirror line from left to right, or a centerpiece in its top and bottom borders. Top and bottom
  likewise. The nearest size that leaves them equal is used, so the edge may be wider.
- If only an unequal edge would make up the order, a line after the offer says why it's refused.
- The edge's wool is a letter that Unicode calls lowercase, and may be typed with a separate accent.
- An edge of `ı` doesn't change which wool the chart's `I` is counted as. But if the written chart is
  read again, it has `ı`, so its `I` is then the capital of that.

### The warning
- Only a discovered repeat that's longer than one knot can be doubtful. The ground's is counted within
  the field, and a border line's between its corners. `inspect`, `sizes` and `resize` print one
  warning on standard error, and go on as usual.
- A repeat that turns is counted in both halves, which share a middle knot. So a discovered one is
  never doubtful. Nor is one beside a centerpiece, which is drawn twice in each half.
- Any repeat in `inspect`'s report can be doubtful, even along a side that's fixed or left as drawn.
- It names the first that's doubtful of the ground's repeat across, then along, then the rows', then
  the columns'.

### The written chart
- It can be read again as a chart, but doesn't carry the `density`, `field`, `repeat` or `centerpiece` line.
