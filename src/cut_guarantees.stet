// Where a cut carpet differs from one of whole repeats, and where it doesn't.
part of resize

pub proof fn cuts_change_no_size_that_fits_without(design: Design, size: Dimensions, y: Size) {
  require fits(design, size, :forbidden), y < size.length
  claim Resized.of(design, size, :forbidden) is some(whole)
    and Resized.of(design, size, :allowed) is some(cut)
    and whole.row(y) == cut.row(y)
}

// Says whether a position on a resized line and one in the chart are in halves that share a unit,
// outside any centerpiece, and whole periods apart when they're counted from that half's corner.
pub spec fn is_same_from_corner(
  stripe: Stripe,
  at: Int,
  wanted: Int,
  old_at: Int,
  drawn: Int,
) -> Bool {
  centerpiece = stripe.centerpiece_size()
  is_first = 2 * at < wanted
  apart = if is_first { at - old_at } else { (wanted - at) - (drawn - old_at) }
  is_in_same_half = if is_first { 2 * old_at < drawn } else { 2 * old_at >= drawn - 1 }
  2 * from_edge(at, wanted) + centerpiece < wanted
    and 2 * from_edge(old_at, drawn) + centerpiece < drawn
    and match stripe.repeat {
      :once => at == old_at
      :running(period) => apart % period == 0
      :mirrored(period) => apart % period == 0 and is_in_same_half
    }
}

// The repeat begins and ends at the same points as in the chart.
pub spec fn starts_at_both_corners(stripe: Stripe, drawn: Int, wanted: Int) -> Bool {
  (first, last) = (stripe.span.start, stripe.span.end - 1)
  first <= last + wanted - drawn
    and is_same_from_corner(stripe, first, wanted, first, drawn)
    and is_same_from_corner(stripe, last + wanted - drawn, wanted, last, drawn)
}

pub proof fn end_borders_are_only_cut_at_the_middle(
  design: Design,
  size: Dimensions,
  cuts: Cuts,
  y: Size,
  stripe: Stripe,
) {
  require fits(design, size, cuts),
    y < design.chart.size.length,
    design.row_stripes[y] == some(stripe)

  spec drawn = design.chart.size
  claim starts_at_both_corners(stripe, drawn.width, size.width)
  claim every x in stripe.span.start..stripe.span.end + size.width - drawn.width {
    every old_x in stripe.span.start..stripe.span.end {
      if is_same_from_corner(stripe, x, size.width, old_x, drawn.width) {
        knot_at(design, size, x, moved(y, drawn.length, size.length)) == design.chart.rows[y][old_x]
      }
    }
  }

  end_borders_repeat_from_corner_to_corner(design, size, cuts, y, stripe)
  halves_follow_their_repeat(stripe, drawn.width, size.width)
}

pub proof fn side_borders_are_only_cut_at_the_middle(
  design: Design,
  size: Dimensions,
  cuts: Cuts,
  x: Size,
  stripe: Stripe,
) {
  require fits(design, size, cuts),
    x < design.chart.size.width,
    design.column_stripes[x] == some(stripe)

  spec drawn = design.chart.size
  claim starts_at_both_corners(stripe, drawn.length, size.length)
  claim every y in stripe.span.start..stripe.span.end + size.length - drawn.length {
    every old_y in stripe.span.start..stripe.span.end {
      if is_same_from_corner(stripe, y, size.length, old_y, drawn.length) {
        knot_at(design, size, moved(x, drawn.width, size.width), y) == design.chart.rows[old_y][x]
      }
    }
  }

  side_borders_repeat_from_corner_to_corner(design, size, cuts, x, stripe)
  halves_follow_their_repeat(stripe, drawn.length, size.length)
}

pub proof fn ground_changes_by_whole_repeats(design: Design, size: Dimensions, cuts: Cuts) {
  require fits(design, size, cuts)

  spec drawn = design.chart.size
  spec ground = design.field.ground
  spec edges = ground_edges(design, size)
  claim is_cut_least(design, ground.across, size.width - drawn.width, edges.across)
  claim is_cut_least(design, ground.along, size.length - drawn.length, edges.along)
  claim if cuts is :forbidden
      or ground.across is :once
      or ground.along is :once
      or design.seam is not none {
    edges.across == 0 and edges.along == 0
  }
}

// The two edges share the remainder that's nearest zero, once the ground has changed by whole
// repeats.
pub spec fn is_cut_least(design: Design, ground: Repeat, growth: Int, edge: Int) -> Bool {
  match ground {
    :once => growth == 0 and edge == 0
    :running(period) if not design.chart.has_medallion =>
      is_nearest_remainder(2 * edge, growth, period)
    :running(period) | :mirrored(period) => is_nearest_remainder(2 * edge, growth, 2 * period)
  }
}

// Says whether a position in a resized ground and one in the chart's are whole periods apart, when
// the knots that each edge has gained are left out.
pub spec fn is_same_in_ground(
  repeat: Repeat,
  edge: Int,
  at: Int,
  wanted: Int,
  old_at: Int,
  drawn: Int,
) -> Bool {
  match repeat {
    :once => at == old_at
    :running(period) => (at - edge - old_at) % period == 0
    :mirrored(period) => (from_edge(at, wanted) - edge - from_edge(old_at, drawn)) % period == 0
  }
}

pub proof fn ground_is_only_cut_at_its_edge(
  design: Design,
  size: Dimensions,
  cuts: Cuts,
  x: Size,
  y: Size,
  old_x: Size,
  old_y: Size,
) {
  spec drawn = design.chart.size
  spec (ground, edges) = (design.field.ground, ground_edges(design, size))

  require fits(design, size, cuts),
    is_ground(design, size, x, y),
    is_ground(design, drawn, old_x, old_y)
  require is_same_in_ground(ground.across, edges.across, x, size.width, old_x, drawn.width)
  require is_same_in_ground(ground.along, edges.along, y, size.length, old_y, drawn.length)

  claim knot_at(design, size, x, y) == design.chart.rows[old_y][old_x]

  ground_repeats_without_a_seam(design, size, cuts, x, y)
  prove not is_corner(design, old_x, old_y)
  shifting_keeps_the_period(ground.across, edges.across, x, size.width, old_x, drawn.width)
  shifting_keeps_the_period(ground.along, edges.along, y, size.length, old_y, drawn.length)
}

// A knot of ground that's moved along with the medallion is the same, if it's still in the ground.
pub proof fn ground_meets_the_medallion_as_drawn(
  design: Design,
  size: Dimensions,
  cuts: Cuts,
  x: Size,
  y: Size,
) {
  spec drawn = design.chart.size
  spec (new_x, new_y) = (x + (size.width - drawn.width) / 2, y + (size.length - drawn.length) / 2)

  require fits(design, size, cuts), design.chart.has_medallion
  require is_ground(design, drawn, x, y), is_ground(design, size, new_x, new_y)

  claim knot_at(design, size, new_x, new_y) == design.chart.rows[y][x]

  spec (ground, edges) = (design.field.ground, ground_edges(design, size))
  ground_changes_by_whole_repeats(design, size, cuts)
  halves_move_by_whole_periods(ground.across, edges.across, x, drawn.width, size.width)
  halves_move_by_whole_periods(ground.along, edges.along, y, drawn.length, size.length)
  ground_is_only_cut_at_its_edge(design, size, cuts, new_x, new_y, x, y)
}

proof fn halves_follow_their_repeat(stripe: Stripe, drawn: Extent, wanted: Extent) {
  require stripe.unit.size == stripe.repeat.phase_count(drawn)
  require stripe.centerpiece is none
    or ((drawn - stripe.centerpiece_size()) % 2 == 0 and (wanted - drawn) % 2 == 0)
  claim every at in 0..wanted {
    every old_at in 0..drawn {
      if is_same_from_corner(stripe, at, wanted, old_at, drawn) {
        stripe.laid_knot(at, drawn, wanted) == stripe.knot(old_at, drawn)
      }
    }
  } by {
    match stripe.repeat {
      :once => {}
      :running(period) =>
        same_remainder(if 2 * at < wanted { at } else { at + drawn - wanted }, old_at, period)
      :mirrored(period) => same_remainder(from_edge(at, wanted), from_edge(old_at, drawn), period)
    }
  }
}

proof fn shifting_keeps_the_period(
  repeat: Repeat,
  edge: Shift,
  at: Size,
  wanted: Extent,
  old_at: Size,
  drawn: Extent,
) {
  require at < wanted, old_at < drawn, is_same_in_ground(repeat, edge, at, wanted, old_at, drawn)
  claim repeat.shifted_phase(at, wanted, edge) == repeat.phase(old_at, drawn)

  match repeat {
    :once => {}
    :running(period) => same_remainder(at - edge, old_at, period)
    :mirrored(period) =>
      same_remainder(from_edge(at, wanted) - edge, from_edge(old_at, drawn), period)
  }
}

proof fn halves_move_by_whole_periods(
  repeat: Repeat,
  edge: Shift,
  at: Size,
  drawn: Extent,
  wanted: Extent,
) {
  require at < drawn, is_multiple(wanted - drawn - 2 * edge, repeat.step_in_halves())
  require if repeat is :once { edge == 0 }
  claim is_same_in_ground(repeat, edge, at + (wanted - drawn) / 2, wanted, at, drawn)
}

proof fn same_remainder(number: Int, other: Int, period: Extent) {
  require number.abs() <= 2 * max_extent, 0 <= other <= max_extent, (number - other) % period == 0
  claim number.floor_mod(period) == other % period
}
