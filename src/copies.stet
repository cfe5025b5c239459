// Proposes grounds for a chart that's all field, and whose repeat is known. It may show just one
// copy that's clear of the corner pieces, so a vote among the copies won't do. But a corner piece
// also takes all that lies beyond it, so if any copy is clear, one near the middle is.
import ./chart { Chart, Knot }
import ./geometry { Extent }
import ./ground { Ground }
import ./repeat { Repeat }

// For each point in a repeat, the positions in a line that have it, in the order to look at them.
type Places = List<List<Size>>

// Takes the ground from each copy that's tried, starting with the one at the very middle.
pub fn each_copy(chart: Chart, across: Repeat, along: Repeat, visit: fn(Ground)) {
  column_choices = places_to_try(across, chart.size.width, chart.is_mirrored_across())
  row_choices = places_to_try(along, chart.size.length, chart.is_mirrored_along())
  var last = List<List<Knot>>()
  for looks_along in [true, false] {
    for columns in column_choices {
      for rows in row_choices {
        tile = rows.map(ys => columns.map(xs => first_in_sight(chart, xs, ys, looks_along)))
        if tile == last { continue }
        visit(Ground { across, along, tile })
        last = tile
      }
    }

    if not chart.has_medallion { return }
  }
}

// Where the medallion hides a knot, it's taken from the next copy along, or else the next across.
// If all are hidden it's a space, which matches no knot.
fn first_in_sight(chart: Chart, xs: [Size], ys: [Size], looks_along: Bool) -> Knot {
  (outer, inner) = if looks_along { (xs, ys) } else { (ys, xs) }
  for line in outer {
    for at in inner {
      (x, y) = if looks_along { (line, at) } else { (at, line) }
      if not chart.medallion[y].has(x) { return chart.rows[y][x] }
    }
  }

  ' '
}

// Unequal corner pieces can push the clear copy to one side, so it's also looked for up to half a
// period each way, in eighths. A mirror line makes them equal, and a turn has a copy at each side.
fn places_to_try(repeat: Repeat, extent: Extent, is_mirrored: Bool) -> List<Places> {
  var half_knots: List<Int> = [0]
  if repeat is :running(period) and not is_mirrored {
    for eighths in [1, -1, 2, -2, 3, -3, 4, -4] { half_knots.push_unique(eighths * period / 4) }
  }

  half_knots.map(offset => {
    var places = List.filled(repeat.phase_count(extent), List<Size>())
    for at in 0..extent { places[repeat.phase(at, extent)].push(at) }
    places.map(copies => copies.sorted_by(at => (2 * at + 1 - extent - offset).abs()))
  })
}
