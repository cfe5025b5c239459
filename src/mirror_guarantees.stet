// A chart that has a mirror line has it at every size.
part of resize

pub proof fn left_and_right_stay_mirrored(
  design: Design,
  size: Dimensions,
  cuts: Cuts,
  x: Size,
  y: Size,
) {
  require fits(design, size, cuts), x < size.width, y < size.length
  require every row in design.chart.rows {
    every at, knot in row { knot == row[row.size - 1 - at] }
  }

  claim knot_at(design, size, x, y) == knot_at(design, size, size.width - 1 - x, y)

  spec drawn = design.chart.size
  prove design.chart.is_mirrored_across()
  prove every row, span in design.chart.medallion {
    span.is_empty() or span.is_symmetric(drawn.width)
  } by {
    marks_are_mirrored(design.chart.rows[row])
  }

  spec facing = size.width - 1 - x
  prove medallion_knot(design, size, x, y) == medallion_knot(design, size, facing, y)
  if is_in_field(design, size, x, y) {
    ground_stays_mirrored_across(design, size, cuts, x, y)
  } else if anchored(y, drawn.length, size.length) is some(row)
      and design.row_stripes[row] is some(stripe) {
    stripe_stays_mirrored(stripe, x, drawn.width, size.width)
  }

  if anchored(x, drawn.width, size.width) is some(column) {
    prove anchored(facing, drawn.width, size.width) == drawn.width - 1 - column or facing == x
    if anchored(y, drawn.length, size.length) is some(row) {
      prove is_outside_repeats(design, column, row)
        == is_outside_repeats(design, drawn.width - 1 - column, row)
    }
  }
}

pub proof fn top_and_bottom_stay_mirrored(
  design: Design,
  size: Dimensions,
  cuts: Cuts,
  x: Size,
  y: Size,
) {
  require fits(design, size, cuts), x < size.width, y < size.length
  require design.chart.rows == design.chart.rows.reversed()
  claim knot_at(design, size, x, y) == knot_at(design, size, x, size.length - 1 - y)

  spec drawn = design.chart.size
  prove design.chart.is_mirrored_along()

  // The medallion is mirrored, and it moves down by just half of what the carpet gains.
  prove medallion_knot(design, size, x, y)
      == medallion_knot(design, size, x, size.length - 1 - y) by {
    prove every row, span in design.chart.medallion {
      span == design.chart.medallion[drawn.length - 1 - row]
    }
  }

  spec facing = size.length - 1 - y
  if is_in_field(design, size, x, y) {
    ground_stays_mirrored_along(design, size, cuts, x, y)
  } else if anchored(x, drawn.width, size.width) is some(column)
      and design.column_stripes[column] is some(stripe) {
    stripe_stays_mirrored(stripe, y, drawn.length, size.length)
  }

  if anchored(y, drawn.length, size.length) is some(row) {
    prove anchored(facing, drawn.length, size.length) == drawn.length - 1 - row or facing == y
    if anchored(x, drawn.width, size.width) is some(column) {
      prove is_outside_repeats(design, column, row)
        == is_outside_repeats(design, column, drawn.length - 1 - row)
    }
  }
}

proof fn ground_stays_mirrored_across(
  design: Design,
  size: Dimensions,
  cuts: Cuts,
  x: Size,
  y: Size,
) {
  require fits(design, size, cuts),
    is_in_field(design, size, x, y),
    design.chart.is_mirrored_across()

  spec (ground, shift) = (design.field.ground, ground_shift(design, size))
  claim ground.cut_knot(size, shift, x, y) == ground.cut_knot(size, shift, size.width - 1 - x, y)

  ground_changes_by_whole_repeats(design, size, cuts)
  facing_phases_are_opposite(ground.across, x, design.chart.size.width, size.width, shift.across)
}

proof fn ground_stays_mirrored_along(
  design: Design,
  size: Dimensions,
  cuts: Cuts,
  x: Size,
  y: Size,
) {
  require fits(design, size, cuts),
    is_in_field(design, size, x, y),
    design.chart.is_mirrored_along()

  spec (ground, shift) = (design.field.ground, ground_shift(design, size))
  claim ground.cut_knot(size, shift, x, y) == ground.cut_knot(size, shift, x, size.length - 1 - y)

  ground_changes_by_whole_repeats(design, size, cuts)
  facing_phases_are_opposite(ground.along, y, design.chart.size.length, size.length, shift.along)
}

proof fn marks_are_mirrored(line: [Knot]) {
  require 1 <= line.size <= max_extent
  require every at, knot in line { knot == line[line.size - 1 - at] }
  claim marked_span(line).is_empty() or marked_span(line).is_symmetric(line.size)
}

proof fn stripe_stays_mirrored(stripe: Stripe, at: Size, drawn: Extent, wanted: Extent) {
  require at < wanted, stripe.unit.size == stripe.repeat.phase_count(drawn)
  require stripe.is_symmetric(drawn), if stripe.repeat is :once { wanted == drawn }
  require centerpiece_fits(stripe, wanted)

  claim stripe.laid_knot(at, drawn, wanted) == stripe.laid_knot(wanted - 1 - at, drawn, wanted)

  if stripe.repeat is :running(period) {
    spec near = min(at, wanted - 1 - at)
    remainder_ignores_multiples(drawn - 1 - near % period, -(near / period), period)
  }
}

proof fn facing_phases_are_opposite(
  repeat: Repeat,
  at: Size,
  drawn: Extent,
  wanted: Extent,
  shift: Shift,
) {
  require at < wanted, is_multiple(wanted - drawn - 2 * shift, repeat.step())
  require if repeat is :once { shift == 0 }
  claim repeat.shifted_phase(wanted - 1 - at, wanted, shift)
    == repeat.opposite(repeat.shifted_phase(at, wanted, shift), drawn)

  if repeat is :running(period) {
    spec repeats = (wanted - drawn - 2 * shift) / period - (at - shift).floor_div(period)
    remainder_ignores_multiples(drawn - 1 - (at - shift).floor_mod(period), repeats, period)
  }
}

proof fn remainder_ignores_multiples(number: Int, times: Int, period: Extent) {
  require number.abs() <= 4 * max_extent, (times * period).abs() <= 8 * max_extent
  claim (number + times * period).floor_mod(period) == number.floor_mod(period)
}
