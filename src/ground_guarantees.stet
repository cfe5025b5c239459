// What a resized carpet keeps of its ground, with or without cuts.
part of resize

// The borders are as deep as in the chart, and the field is what they enclose.
pub spec fn is_in_field(design: Design, size: Dimensions, x: Int, y: Int) -> Bool {
  drawn = design.chart.size
  field = design.field
  field.columns.start <= x < field.columns.end + size.width - drawn.width
    and field.rows.start <= y < field.rows.end + size.length - drawn.length
}

pub spec fn is_ground(design: Design, size: Dimensions, x: Int, y: Int) -> Bool {
  is_in_field(design, size, x, y)
    and not is_in_medallion(design, size, x, y)
    and not is_in_corner(design, size, x, y)
}

pub proof fn ground_repeats_without_a_seam(
  design: Design,
  size: Dimensions,
  cuts: Cuts,
  x: Size,
  y: Size,
) {
  require fits(design, size, cuts), x < size.width, y < size.length, is_ground(design, size, x, y)

  spec ground = design.field.ground
  claim knot_at(design, size, x, y) == ground.cut_knot(size, ground_shift(design, size), x, y)
  claim if cuts is :forbidden { knot_at(design, size, x, y) == ground.knot(size, x, y) }

  if anchored(x, design.chart.size.width, size.width) is some(column)
      and anchored(y, design.chart.size.length, size.length) is some(row) {
    prove not is_corner(design, column, row)
  }
}

pub proof fn ground_changes_by_whole_repeats(design: Design, size: Dimensions, cuts: Cuts) {
  require fits(design, size, cuts)

  spec drawn = design.chart.size
  spec ground = design.field.ground
  spec shift = ground_shift(design, size)
  claim is_cut_least(design, ground.across, size.width - drawn.width, shift.across)
  claim is_cut_least(design, ground.along, size.length - drawn.length, shift.along)
  claim if cuts is :forbidden
      or ground.across is :once
      or ground.along is :once
      or design.ground_cutting is :would_leave(_) {
    shift.across == 0 and shift.along == 0
  }
}

// The two edges share the remainder that's nearest zero, once the ground has changed by whole
// repeats.
pub spec fn is_cut_least(design: Design, ground: Repeat, growth: Int, shift: Int) -> Bool {
  match ground {
    :once => growth == 0 and shift == 0
    :running(period) if not design.chart.has_medallion =>
      is_nearest_remainder(2 * shift, growth, period)
    :running(period) | :mirrored(period) => is_nearest_remainder(2 * shift, growth, 2 * period)
  }
}

// Says whether a position in a resized ground and one in the chart's are whole periods apart, when
// the knots that each edge has gained are left out.
pub spec fn is_same_in_ground(
  repeat: Repeat,
  shift: Int,
  at: Int,
  wanted: Int,
  old_at: Int,
  drawn: Int,
) -> Bool {
  match repeat {
    :once => at == old_at
    :running(period) => (at - shift - old_at) % period == 0
    :mirrored(period) => (from_edge(at, wanted) - shift - from_edge(old_at, drawn)) % period == 0
  }
}

pub proof fn ground_is_only_cut_at_its_edge(
  design: Design,
  size: Dimensions,
  cuts: Cuts,
  x: Size,
  y: Size,
  old_x: Size,
  old_y: Size,
) {
  spec drawn = design.chart.size
  spec (ground, shift) = (design.field.ground, ground_shift(design, size))

  require fits(design, size, cuts),
    is_ground(design, size, x, y),
    is_ground(design, drawn, old_x, old_y)
  require is_same_in_ground(ground.across, shift.across, x, size.width, old_x, drawn.width)
  require is_same_in_ground(ground.along, shift.along, y, size.length, old_y, drawn.length)

  claim knot_at(design, size, x, y) == design.chart.rows[old_y][old_x]

  ground_repeats_without_a_seam(design, size, cuts, x, y)
  prove not is_corner(design, old_x, old_y)
  shifting_keeps_the_period(ground.across, shift.across, x, size.width, old_x, drawn.width)
  shifting_keeps_the_period(ground.along, shift.along, y, size.length, old_y, drawn.length)
}

// A knot of ground that's moved along with the medallion is the same, if it's still in the ground.
pub proof fn ground_meets_the_medallion_as_drawn(
  design: Design,
  size: Dimensions,
  cuts: Cuts,
  x: Size,
  y: Size,
) {
  spec drawn = design.chart.size
  spec (new_x, new_y) = (x + (size.width - drawn.width) / 2, y + (size.length - drawn.length) / 2)

  require fits(design, size, cuts), design.chart.has_medallion
  require is_ground(design, drawn, x, y), is_ground(design, size, new_x, new_y)

  claim knot_at(design, size, new_x, new_y) == design.chart.rows[y][x]

  spec (ground, shift) = (design.field.ground, ground_shift(design, size))
  ground_changes_by_whole_repeats(design, size, cuts)
  halves_move_by_whole_periods(ground.across, shift.across, x, drawn.width, size.width)
  halves_move_by_whole_periods(ground.along, shift.along, y, drawn.length, size.length)
  ground_is_only_cut_at_its_edge(design, size, cuts, new_x, new_y, x, y)
}

proof fn shifting_keeps_the_period(
  repeat: Repeat,
  shift: Shift,
  at: Size,
  wanted: Extent,
  old_at: Size,
  drawn: Extent,
) {
  require at < wanted, old_at < drawn, is_same_in_ground(repeat, shift, at, wanted, old_at, drawn)
  claim repeat.shifted_phase(at, wanted, shift) == repeat.phase(old_at, drawn)

  match repeat {
    :once => {}
    :running(period) => same_remainder(at - shift, old_at, period)
    :mirrored(period) =>
      same_remainder(from_edge(at, wanted) - shift, from_edge(old_at, drawn), period)
  }
}

proof fn halves_move_by_whole_periods(
  repeat: Repeat,
  shift: Shift,
  at: Size,
  drawn: Extent,
  wanted: Extent,
) {
  require at < drawn, is_multiple(wanted - drawn - 2 * shift, repeat.step_in_halves())
  require if repeat is :once { shift == 0 }
  claim is_same_in_ground(repeat, shift, at + (wanted - drawn) / 2, wanted, at, drawn)
}
