# Notes

## Open questions
- How does the workshop mark a medallion? SPEC.md doesn't say. Here it's written in capitals, since
  they can follow any outline, pendants included. So `r` and `R` are the same wool.
- Should a border be able to have a centerpiece, such as a signature or a rosette where its two
  halves meet? Here it can't: such a border doesn't repeat, so it isn't resized.

## Rules that must always hold
1. Asking for the original size gives back my design exactly.
2. The medallion keeps every knot, and stays in the middle.
3. The corners keep every knot.
4. Each border meets its corner at the same point in its repeat as in my chart.
5. Motifs are never stretched: a carpet only gains or loses whole repeats.
6. Every size that I'm offered can be woven, and no nearer size is passed over.
7. The counts beside a row are the knots of each color in that row.
