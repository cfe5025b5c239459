// Rebuilds a design at another size. Each quarter of the chart stays with its corner, and the
// medallion stays in the middle. Whatever that leaves bare is filled from the repeats.
part guarantees, mirror_lines

import ./chart { Knot, marked_span }
import ./design { Design, Stripe }
import ./fit { fits }
import ./geometry { Dimensions, Extent, anchored, max_extent }
import ./repeat { Cuts, Repeat }

// A design at a size that fits it.
pub type Resized { design: read Design, pub readonly size: Dimensions }
  claim fits(@design, @size, :allowed)

pub fn Resized.of(design: Design, size: Dimensions, cuts: Cuts) -> Resized? {
  claim (result is none) == not fits(design, size, cuts)
  claim if result is some(carpet) { identical(carpet.design, design) and carpet.size == size }

  if fits(design, size, cuts) { Resized { design, size } } else { none }
}

pub fn Resized.row(self, y: Size) -> List<Knot> {
  require y < @size.length
  claim never panics
  claim result.size == @size.width
  claim every x, knot in result { knot == knot_at(@design, @size, x, y) }

  List.filled_by(@size.width, x => knot_at(@design, @size, x, y))
}

fn knot_at(design: Design, size: Dimensions, x: Size, y: Size) -> Knot {
  chart = design.chart
  if medallion_knot(design, size, x, y) is some(knot) { return knot }

  old_x = anchored(x, chart.size.width, size.width)
  old_y = anchored(y, chart.size.length, size.length)
  if old_x is some(column) and old_y is some(row) and not chart.medallion[row].has(column) {
    chart.rows[row][column]
  } else if old_y is some(row) and design.row_stripes[row] is some(stripe) {
    stripe.laid_knot(x, chart.size.width, size.width)
  } else if old_x is some(column) and design.column_stripes[column] is some(stripe) {
    stripe.laid_knot(y, chart.size.length, size.length)
  } else {
    design.field.ground.knot(size, x, y)
  }
}

fn medallion_knot(design: Design, size: Dimensions, x: Size, y: Size) -> Knot? {
  chart = design.chart
  (right, down) = chart.size.shift_to_middle_of(size)
  span = try chart.medallion.get(y - down)
  if span.has(x - right) { chart.rows[y - down][x - right] } else { none }
}
