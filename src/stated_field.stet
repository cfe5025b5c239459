// Finds the ground of a field that the chart states. The field is cut out and searched by itself,
// so the borders have no say in it.
part of field

pub fn Field.stated(chart: Chart, stated: Stated) -> Field {
  inside = chart.cropped(stated.field)
  survey = Survey { chart: inside, rows: [], columns: [], is_all_field: true }
  field = survey.find_field() else return Field.rigid(chart)
  field.centered_in(chart.size)
}

// Returns the whole chart as a field, if all but its corners are this ground or the medallion.
fn Field.filling(chart: Chart, take ground: Ground) -> Field? {
  (rows, columns) = (Span.whole(chart.size.length), Span.whole(chart.size.width))
  clearing = ground_reach(chart, ground)
  middle = Span.middle(chart.size.length)
  if clearing[middle.start..middle.end].any(span => span != columns) { return none }
  if clearing.any(span => span.is_empty()) { return none }
  Field { rows, columns, ground, clearing }
}

// Takes a field that was cut out of a carpet of this size, and puts it back.
fn Field.centered_in(self, size: Dimensions) -> Field {
  rows = Span.centered(@rows.size(), size.length)
  columns = Span.centered(@columns.size(), size.width)

  // A repeat is counted from the carpet's edge, so the tile shifts by the borders' depth.
  Ground { across, along, tile } = @ground
  shifted = List.filled_by(along.phase_count(size.length), y => {
    row = tile[(y - rows.start).floor_mod(tile.size)]
    List.filled_by(
      across.phase_count(size.width),
      x => row[(x - columns.start).floor_mod(row.size)],
    )
  })

  clearing = List.filled_by(size.length, y => {
    span = @clearing.get(y - rows.start) else return Span.whole(0)
    Span { start: span.start + columns.start, end: span.end + columns.start }
  })

  Field { rows, columns, ground: Ground { across, along, tile: shifted }, clearing }
}
