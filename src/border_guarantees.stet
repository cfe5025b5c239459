// What a resized carpet keeps of its borders, with or without cuts. Each claim comes twice: for the
// end borders, which are the top and bottom ones, and for the side borders.
part of resize

// Followed without a break from one corner to the other, the repeat begins and ends at the same
// points as in the chart. That takes a change of whole repeats.
pub spec fn meets_corners_as_drawn(stripe: Stripe, drawn: Extent, wanted: Extent) -> Bool {
  (first, last) = (stripe.span.start, stripe.span.end - 1)
  first <= last + wanted - drawn
    and stripe.phase(first, wanted) == stripe.phase(first, drawn)
    and stripe.phase(last + wanted - drawn, wanted) == stripe.phase(last, drawn)
}

// Laying the line from both ends comes to the same as following its repeat from corner to corner.
pub spec fn runs_without_a_joint(stripe: Stripe, drawn: Extent, wanted: Extent) -> Bool {
  meets_corners_as_drawn(stripe, drawn, wanted) and every at in 0..wanted {
    stripe.laid_knot(at, drawn, wanted) == stripe.knot(at, wanted)
  }
}

// Each half of a line is laid from its own corner. Without cuts, that leaves no joint between them.
pub proof fn end_borders_are_laid_from_both_corners(
  design: Design,
  size: Dimensions,
  cuts: Cuts,
  y: Size,
  stripe: Stripe,
) {
  require fits(design, size, cuts),
    y < design.chart.size.length,
    design.row_stripes[y] == some(stripe)

  spec drawn = design.chart.size
  spec new_y = moved(y, drawn.length, size.length)
  claim 0 <= new_y < size.length
  claim every x in stripe.span.start..stripe.span.end + size.width - drawn.width {
    knot_at(design, size, x, new_y) == stripe.laid_knot(x, drawn.width, size.width)
  } by {
    medallion_stays_in_the_field(design, size, cuts, x, new_y)
  }

  claim if cuts is :forbidden { runs_without_a_joint(stripe, drawn.width, size.width) }

  if cuts is :forbidden {
    whole_repeats_leave_no_joint(stripe, drawn.width, size.width)
  }
}

pub proof fn side_borders_are_laid_from_both_corners(
  design: Design,
  size: Dimensions,
  cuts: Cuts,
  x: Size,
  stripe: Stripe,
) {
  require fits(design, size, cuts),
    x < design.chart.size.width,
    design.column_stripes[x] == some(stripe)

  spec drawn = design.chart.size
  spec new_x = moved(x, drawn.width, size.width)
  claim 0 <= new_x < size.width
  claim every y in stripe.span.start..stripe.span.end + size.length - drawn.length {
    knot_at(design, size, new_x, y) == stripe.laid_knot(y, drawn.length, size.length)
  } by {
    medallion_stays_in_the_field(design, size, cuts, new_x, y)
  }

  claim if cuts is :forbidden { runs_without_a_joint(stripe, drawn.length, size.length) }

  if cuts is :forbidden {
    whole_repeats_leave_no_joint(stripe, drawn.length, size.length)
  }
}

// Says whether a position on a resized line and one in the chart are in halves that share a unit,
// outside any centerpiece, and whole periods apart when they're counted from that half's corner.
pub spec fn is_same_from_corner(
  stripe: Stripe,
  at: Int,
  wanted: Int,
  old_at: Int,
  drawn: Int,
) -> Bool {
  centerpiece = stripe.centerpiece_size()
  is_first = 2 * at < wanted
  apart = if is_first { at - old_at } else { (wanted - at) - (drawn - old_at) }
  is_in_same_half = if is_first { 2 * old_at < drawn } else { 2 * old_at >= drawn - 1 }
  2 * from_edge(at, wanted) + centerpiece < wanted
    and 2 * from_edge(old_at, drawn) + centerpiece < drawn
    and match stripe.repeat {
      :once => at == old_at
      :running(period) if stripe.centerpiece is none => apart % period == 0
      :running(period) | :mirrored(period) => apart % period == 0 and is_in_same_half
    }
}

// Each half, counted from its own corner, begins at the same point in the repeat as in the chart.
// That still holds if the halves meet at a cut.
pub spec fn starts_at_both_corners(stripe: Stripe, drawn: Int, wanted: Int) -> Bool {
  (first, last) = (stripe.span.start, stripe.span.end - 1)
  first <= last + wanted - drawn
    and is_same_from_corner(stripe, first, wanted, first, drawn)
    and is_same_from_corner(stripe, last + wanted - drawn, wanted, last, drawn)
}

pub proof fn end_borders_are_only_cut_at_the_middle(
  design: Design,
  size: Dimensions,
  cuts: Cuts,
  y: Size,
  stripe: Stripe,
) {
  require fits(design, size, cuts),
    y < design.chart.size.length,
    design.row_stripes[y] == some(stripe)

  spec drawn = design.chart.size
  claim starts_at_both_corners(stripe, drawn.width, size.width)
  claim every x in stripe.span.start..stripe.span.end + size.width - drawn.width {
    every old_x in stripe.span.start..stripe.span.end {
      if is_same_from_corner(stripe, x, size.width, old_x, drawn.width) {
        knot_at(design, size, x, moved(y, drawn.length, size.length)) == design.chart.rows[y][old_x]
      }
    }
  }

  end_borders_are_laid_from_both_corners(design, size, cuts, y, stripe)
  halves_follow_their_repeat(stripe, drawn.width, size.width)
}

pub proof fn side_borders_are_only_cut_at_the_middle(
  design: Design,
  size: Dimensions,
  cuts: Cuts,
  x: Size,
  stripe: Stripe,
) {
  require fits(design, size, cuts),
    x < design.chart.size.width,
    design.column_stripes[x] == some(stripe)

  spec drawn = design.chart.size
  claim starts_at_both_corners(stripe, drawn.length, size.length)
  claim every y in stripe.span.start..stripe.span.end + size.length - drawn.length {
    every old_y in stripe.span.start..stripe.span.end {
      if is_same_from_corner(stripe, y, size.length, old_y, drawn.length) {
        knot_at(design, size, moved(x, drawn.width, size.width), y) == design.chart.rows[old_y][x]
      }
    }
  }

  side_borders_are_laid_from_both_corners(design, size, cuts, x, stripe)
  halves_follow_their_repeat(stripe, drawn.length, size.length)
}

// These two say which positions of a resized carpet the claims above are about.
pub spec fn is_in_end_border(design: Design, size: Dimensions, x: Int, y: Int) -> Bool {
  drawn = design.chart.size
  any old_y, entry in design.row_stripes {
    entry is some(stripe)
      and moved(old_y, drawn.length, size.length) == y
      and stripe.span.start <= x < stripe.span.end + size.width - drawn.width
  }
}

pub spec fn is_in_side_border(design: Design, size: Dimensions, x: Int, y: Int) -> Bool {
  drawn = design.chart.size
  any old_x, entry in design.column_stripes {
    entry is some(stripe)
      and moved(old_x, drawn.width, size.width) == x
      and stripe.span.start <= y < stripe.span.end + size.length - drawn.length
  }
}

spec fn centerpiece_fits(stripe: Stripe, extent: Extent) -> Bool {
  piece = stripe.centerpiece else return true
  piece.knots.size <= extent and (extent - piece.knots.size) % 2 == 0
}

proof fn whole_repeats_leave_no_joint(stripe: Stripe, drawn: Extent, wanted: Extent) {
  require stripe.span.is_central(drawn), stripe.unit.size == stripe.repeat.phase_count(drawn)
  require wanted == drawn
    or (stripe.whole_step() is some(step)
      and (wanted - drawn) % step == 0
      and wanted >= min(drawn, 2 * stripe.span.margin(drawn) + step))
  require centerpiece_fits(stripe, wanted)
  claim runs_without_a_joint(stripe, drawn, wanted)
}

proof fn halves_follow_their_repeat(stripe: Stripe, drawn: Extent, wanted: Extent) {
  require stripe.unit.size == stripe.repeat.phase_count(drawn)
  require centerpiece_fits(stripe, drawn), centerpiece_fits(stripe, wanted)
  claim every at in 0..wanted {
    every old_at in 0..drawn {
      if is_same_from_corner(stripe, at, wanted, old_at, drawn) {
        stripe.laid_knot(at, drawn, wanted) == stripe.knot(old_at, drawn)
      }
    }
  } by {
    match stripe.repeat {
      :once => {}
      :running(period) if stripe.centerpiece is none =>
        same_remainder(if 2 * at < wanted { at } else { at + drawn - wanted }, old_at, period)
      :running(period) | :mirrored(period) =>
        same_remainder(from_edge(at, wanted), from_edge(old_at, drawn), period)
    }
  }
}
