// Rebuilds a design at another size. The corners stay at the edges, and the medallion stays in the
// middle. The rest is laid from the repeats.
part guarantees, border_guarantees, centerpiece_guarantees, corner_guarantees
part ground_guarantees, medallion_guarantees, mirror_guarantees

import ./chart { Knot, marked_span }
import ./design { Design, Stripe }
import ./fit { fits, is_multiple }
import ./geometry { Dimensions, Extent, anchored, from_edge, max_extent }
import ./ground { GroundShift }
import ./remainder { Growth, even_remainder, is_nearest_remainder }
import ./repeat { Cuts, Repeat, Shift }

// A design at a size that fits it. Its knots don't depend on whether cuts were asked for.
pub type Resized {
  pub readonly design: read Design,
  pub readonly size: Dimensions,
  shift: GroundShift,
}
  claim fits(@design, @size, :allowed), @shift == ground_shift(@design, @size)

pub fn Resized.of(design: Design, size: Dimensions, cuts: Cuts) -> Resized? {
  claim never panics
  claim (result is none) == not fits(design, size, cuts)
  claim if result is some(carpet) { identical(carpet.design, design) and carpet.size == size }

  if not fits(design, size, cuts) { return none }
  Resized { design, size, shift: ground_shift(design, size) }
}

pub fn Resized.row(self, y: Size) -> List<Knot> {
  require y < @size.length
  claim never panics
  claim result.size == @size.width
  claim every x, knot in result { knot == knot_at(@design, @size, x, y) }

  List.filled_by(@size.width, x => laid_knot(@design, @size, @shift, x, y))
}

pub spec fn knot_at(design: Design, size: Dimensions, x: Size, y: Size) -> Knot {
  laid_knot(design, size, ground_shift(design, size), x, y)
}

fn ground_shift(design: Design, size: Dimensions) -> GroundShift {
  drawn = design.chart.size
  ground = design.field.ground
  GroundShift {
    across: half_remainder(design, ground.across, size.width - drawn.width),
    along: half_remainder(design, ground.along, size.length - drawn.length),
  }
}

fn half_remainder(design: Design, repeat: Repeat, growth: Growth) -> Shift {
  step = design.whole_step(repeat) else return 0
  remainder = even_remainder(growth, step) else panic("a size that fits has an even remainder")
  remainder / 2
}

fn laid_knot(design: Design, size: Dimensions, shift: GroundShift, x: Size, y: Size) -> Knot {
  chart = design.chart
  if medallion_knot(design, size, x, y) is some(knot) { return knot }

  old_x = anchored(x, chart.size.width, size.width)
  old_y = anchored(y, chart.size.length, size.length)
  if old_x is some(column) and old_y is some(row) and is_outside_repeats(design, column, row) {
    chart.rows[row][column]
  } else if old_y is some(row) and design.row_stripes[row] is some(stripe) {
    stripe.laid_knot(x, chart.size.width, size.width)
  } else if old_x is some(column) and design.column_stripes[column] is some(stripe) {
    stripe.laid_knot(y, chart.size.length, size.length)
  } else {
    design.field.ground.cut_knot(size, shift, x, y)
  }
}

// Says whether a knot of the chart is in a corner, where no repeat accounts for it.
fn is_outside_repeats(design: Design, x: Size, y: Size) -> Bool {
  is_beside_field = not design.field.columns.has(x)
  if design.row_stripes[y] is some(stripe) { return is_beside_field or not stripe.span.has(x) }
  if design.column_stripes[x] is some(stripe) { return not stripe.span.has(y) }
  not design.field.clearing[y].has(x)
}

fn medallion_knot(design: Design, size: Dimensions, x: Size, y: Size) -> Knot? {
  chart = design.chart
  (right, down) = chart.size.shift_to_middle_of(size)
  span = try chart.medallion.get(y - down)
  if span.has(x - right) { chart.rows[y - down][x - right] } else { none }
}
