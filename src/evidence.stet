// Scores a field by how much of a chart it explains.
import ./chart { Chart }
import ./field { Field }
import ./geometry { Dimensions }

// Counts the knots of ground beyond the first repeat of each row, and again of each column. So a
// long repeat costs something in every line, and can't win just by taking in a line of the border.
// Returns none if part of the tile is never seen, since a larger carpet would then have knots that
// were made up.
pub fn evidence(field: Field, chart: Chart) -> Int? {
  Dimensions { width, length } = chart.size
  var seen = field.ground.tile.map(row => List.filled(row.size, false))
  var in_row = List.filled(length, 0), in_column = List.filled(width, 0)
  for y in field.rows.start..field.rows.end {
    edit seen_in_row = seen[field.ground.along.phase(y, length)]
    for x in field.clearing[y].start..field.clearing[y].end {
      if chart.medallion[y].has(x) { continue }
      seen_in_row[field.ground.across.phase(x, width)] = true
      in_row[y] += 1
      in_column[x] += 1
    }
  }

  is_complete = every y in field.rows.start..field.rows.end {
    every x in field.columns.start..field.columns.end {
      seen[field.ground.along.phase(y, length)][field.ground.across.phase(x, width)]
    }
  }

  if not is_complete { return none }
  in_row.sum(knots => max(knots - field.ground.across.phase_count(width), 0))
    + in_column.sum(knots => max(knots - field.ground.along.phase_count(length), 0))
}
