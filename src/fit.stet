// Decides which sizes a design can be woven at.
part allowed_sizes, larger_sizes

import ./chart { CenterpieceSize }
import ./design { Design, Stripe, have_centerpieces }
import ./field { Field }
import ./geometry { Dimensions, Extent, Span, anchored, from_edge, max_extent }
import ./ground { Ground }
import ./remainder { Growth, even_remainder }
import ./repeat { Cuts, Repeat }
import ./resize { is_corner, is_in_corner, is_in_field }

pub fn fits(design: Design, size: Dimensions, cuts: Cuts) -> Bool {
  drawn = design.chart.size
  size == drawn
    or (stripes_fit(design.row_stripes, design.field.columns, drawn.width, size.width, cuts)
      and stripes_fit(design.column_stripes, design.field.rows, drawn.length, size.length, cuts)
      and ground_fits(design, size, cuts)
      and corner_pieces_fit(design, size)
      and medallion_fits(design, size))
}

fn stripes_fit(stripes: [Stripe?], field: Span, drawn: Extent, wanted: Extent, cuts: Cuts) -> Bool {
  stripes.all(entry => {
    stripe = entry else return true
    is_multiple(wanted - drawn, stripe.step(cuts))
      and keeps_repeat(stripe.whole_step(), stripe.span, drawn, wanted, stripe.centerpiece_size())
      and leaves_room(field.margin(drawn), stripe.centerpiece_size(), drawn, wanted)
  })
}

fn ground_fits(design: Design, size: Dimensions, cuts: Cuts) -> Bool {
  drawn = design.chart.size
  Field { rows, columns, ground, .. } = design.field
  is_multiple(size.width - drawn.width, design.ground_step(ground.across, cuts))
    and is_multiple(size.length - drawn.length, design.ground_step(ground.along, cuts))
    and keeps_repeat(ground.across.step(), columns, drawn.width, size.width)
    and keeps_repeat(ground.along.step(), rows, drawn.length, size.length)
}

pub fn is_multiple(growth: Int, step: Int?) -> Bool {
  if step is some(knots) { growth % knots == 0 } else { growth == 0 }
}

// A line always keeps a whole repeat between its corners, as well as any centerpiece.
fn keeps_repeat(
  whole_step: Int?,
  span: Span,
  drawn: Extent,
  wanted: Extent,
  centerpiece: Size = 0,
) -> Bool {
  whole = whole_step else return wanted >= drawn
  leaves_room(span.margin(drawn), whole + centerpiece, drawn, wanted)
}

fn corner_pieces_fit(design: Design, size: Dimensions) -> Bool {
  Dimensions { width, length } = design.chart.size
  field = design.field
  every y in field.rows.start..field.rows.end {
    field.clearing[y] == field.columns
      or (leaves_room(field.clearing[y].margin(width), 1, width, size.width)
        and leaves_room(min(y + 1, length - y), 1, length, size.length))
  }
}

// Says whether a line can keep `margin` knots at each end, with `gap` between them.
fn leaves_room(margin: Size, gap: Size, drawn: Extent, wanted: Extent) -> Bool {
  wanted >= min(drawn, 2 * margin + gap)
}

fn medallion_fits(design: Design, size: Dimensions) -> Bool {
  every y, span in design.chart.medallion { span.is_empty() or medallion_row_fits(design, size, y) }
}

// In a smaller carpet, the borders and the corner pieces close in on the medallion.
fn medallion_row_fits(design: Design, size: Dimensions, y: Size) -> Bool {
  drawn = design.chart.size
  (right, down) = drawn.shift_to_middle_of(size)
  if not (0 <= y + down < size.length) { return false }

  // A row that's been added has no corner pieces, like the chart's middle row.
  row = anchored(y + down, drawn.length, size.length) else (drawn.length / 2)
  span = design.chart.medallion[y]
  design.field.has_room(row, span.start + right, span.end - right)
}
