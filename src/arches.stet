// Finds a prayer arch that reaches the middle of the carpet, where knots are added or taken out.
// Each line down its sides crosses the middle with a repeat of its own, and so passes for a border.
// But a border goes all along the field, and such a line gives way to the ground.
//
// In the left half of this rug, the field seems to be the part in the box, so that the column
// marked ^ is a plain border of g:
//
//   k k k k   k k k k
//   k g g g   g g g g
//           +--------
//   k g g g | g g g r   At this end of the field, the column runs up beside a corner piece.
//   k g g g | g g r r
//   k g g g | g r r r
//   k g g g | r r r r   This is the middle row.
//   k g g r | r r r r   Here its repeat has stopped short, and the ground's wool reaches out to it.
//   k g r r | r r r r
//   k r r r | r r r r
//   k r r r | r r r r
//           +--------
//   k k k k   k k k k
//         ^
part of survey

// An arch can point up or down, which shows in the columns, or sideways, which shows in the rows.
fn Survey.has_deep_arch(self, field: Field) -> Bool {
  Field { rows, columns, clearing, .. } = field
  wools = Set.of(field.ground.tile.flat_map(row => row))
  has_arch_line(@columns, columns, rows, wools, (x, y) => clearing[y].has(x))
    or has_arch_line(@rows, rows, columns, wools, (y, x) => clearing[y].has(x))
}

// Says whether any line outside the field is like the one that's marked above, either way up. The
// field crosses the lines in `field_lines`, and covers the positions `field_knots` of each.
// `is_clear` takes one of each, and says whether that knot is outside the corner pieces.
fn has_arch_line(
  lines: [Line],
  field_lines: Span,
  field_knots: Span,
  ground_wools: Set<Knot>,
  is_clear: fn(Size, Size) -> Bool,
) -> Bool {
  for at, line in lines {
    if field_lines.has(at) { continue }
    run = line.run else continue
    nearest = at.clamp(field_lines.start, field_lines.end - 1)
    out_to_line = lines[min(at, nearest)..=max(at, nearest)]

    // Each end of the field goes with the first knot past the repeat's other end.
    ends = [(field_knots.start, run.span.end), (field_knots.end - 1, run.span.start - 1)]
    for (field_end, past_repeat) in ends {
      is_beside_corner_piece = run.span.has(field_end) and not is_clear(nearest, field_end)
      if is_beside_corner_piece
          and field_knots.has(past_repeat)
          and out_to_line.all(crossed => ground_wools.has(crossed.knots[past_repeat])) {
        return true
      }
    }
  }

  false
}
