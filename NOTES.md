# Notes

## Open questions
- How does the workshop mark a medallion? SPEC.md doesn't say. Here it's written in capitals, since
  they can follow any outline, pendants included. So `r` and `R` are the same wool.
- Should a border be able to have a centerpiece, such as a signature or a rosette where its two
  halves meet? Here it can't: such a border doesn't repeat, so it isn't resized.
- Should the program refuse a chart whose repeats it can only guess at? A mirrored half that shows
  less than two repeats, such as `aafaaaafa`, is read as one repeat that's drawn twice, so its turn is
  woven again at each step. About a third of made-up charts with too few repeats were resized in a
  way that their designer didn't mean. Refusing them would also refuse a carpet that really has just
  two motifs across. The other cure is a line in the chart that gives the repeat.
- Should a chart be able to say where its field ends? Here that's always discovered. So a stray knot
  in the field is kept as the tip of a corner piece, and so are flowers that a large medallion
  leaves too few of. Part of a border that's the field's own color and touches it can be taken for
  field, and then grows with it.

## Rules that must always hold
1. Asking for the original size gives back my design exactly.
2. The medallion keeps every knot, and stays in the middle.
3. The corners keep every knot.
4. Each border meets its corner at the same point in its repeat as in my chart.
5. Motifs are never stretched: a carpet only gains or loses whole repeats.
6. Every size that I'm offered can be woven, and no nearer size is passed over.
7. The counts beside a row are the knots of each color in that row.
8. If my chart has a mirror line, so does every size of it.

## Other rules
- A repeat counts if it's drawn twice in a row, crosses the middle and takes up a quarter of its
  line. One that turns at the middle has to be drawn twice in each half.
- If no repeat explains the field, as when the medallion hides part of every copy, the chart only
  comes in its own size. The program says so, and makes up no knots.
- If several repeats explain it, the one that's used has the most knots beyond the first repeat of
  each row and column.
- A repeat that would break one of the chart's mirror lines isn't used. If no other explains the
  field, the chart only comes in its own size. A mirror line has to be exact, capitals included.
- Corner pieces can take up to two thirds of the field, and can't touch the medallion along a row.
- With a medallion, each half of the field gains or loses whole repeats, so that the ground meets
  the medallion as it was drawn.
- With no medallion, a field that repeats only one way can be resized that way, if each of its lines
  shows that repeat between the corner pieces.
- A border line that doesn't repeat fixes the width or the length that it runs along. If it's next
  to a field that has a medallion, it fixes both, since it may be an unmarked pendant.
- A smaller carpet keeps a whole repeat of each border and of the field at its very middle, clear of
  both corners, or one in each half if the repeat turns there.
- In a smaller carpet, no corner piece reaches the middle row or column. The medallion can touch a
  border, but keeps a knot of ground between it and a corner piece in its row.
- Any size that keeps the rules above is allowed. src/allowed_sizes.stet gives them exactly.
- The nearest size has the least sum of the shares by which its width and length miss the order. A
  tie goes to the narrower, and then the shorter.
- Centimeters are rounded to the nearest knot. A side has at most 1,000,000 knots, and `sizes` lists
  at most 1,000 choices.
- Rows are numbered from the bottom, as they're woven. A written chart can be read again, but
  doesn't carry the `density` line.
- `I` is the capital of `ı` in a chart that has `ı` or `İ`, and otherwise of `i`.
- `--out` replaces a file whole or not at all, and never the chart, whether that's named or given
  by `< chart`. It can't tell which file a pipe was filled from.
