// Finds a prayer arch that reaches the middle of the carpet, where knots are added or taken out.
// Each line of its spandrels crosses the middle with a repeat of its own, and so passes for a
// border. But a border goes all along the field, and such a line gives way to the ground.
part of survey

fn Survey.has_deep_arch(self, field: Field) -> Bool {
  Field { rows, columns, clearing, .. } = field
  wools = Set.of(field.ground.tile.flat_map(row => row))
  has_spandrel(@columns, columns, rows, wools, (x, y) => clearing[y].has(x))
    or has_spandrel(@rows, rows, columns, wools, (y, x) => clearing[y].has(x))
}

// Says whether a line beside the field runs up past a corner piece at one end, while at the other
// the ground's wools reach out to it. The field has the lines `inside`, and the knots `along` them.
fn has_spandrel(
  lines: [Line],
  inside: Span,
  along: Span,
  wools: Set<Knot>,
  is_open: fn(Size, Size) -> Bool,
) -> Bool {
  any at, line in lines {
    edge = at.clamp(inside.start, inside.end - 1)
    at != edge
      and line.run is some(run)
      and [(along.start, run.span.end), (along.end - 1, run.span.start - 1)].any(((head, foot)) => {
        run.span.has(head)
          and not is_open(edge, head)
          and along.has(foot)
          and lines[min(at, edge)..=max(at, edge)].all(between => wools.has(between.knots[foot]))
      })
  }
}
