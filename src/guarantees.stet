// What a resized carpet keeps of its chart, for every design and every size that fits it.
part of resize

pub proof fn original_size_gives_the_original(design: Design, cuts: Cuts, x: Size, y: Size) {
  require x < design.chart.size.width, y < design.chart.size.length
  claim fits(design, design.chart.size, cuts)
  claim knot_at(design, design.chart.size, x, y) == design.chart.rows[y][x]
}

pub proof fn medallion_keeps_every_knot(
  design: Design,
  size: Dimensions,
  cuts: Cuts,
  x: Size,
  y: Size,
) {
  require fits(design, size, cuts), y < design.chart.size.length, design.chart.medallion[y].has(x)

  spec wider = size.width - design.chart.size.width
  spec longer = size.length - design.chart.size.length
  claim wider % 2 == 0 and longer % 2 == 0
  claim 0 <= x + wider / 2 < size.width and 0 <= y + longer / 2 < size.length
  claim knot_at(design, size, x + wider / 2, y + longer / 2) == design.chart.rows[y][x]
}

// Where a position of the chart ends up, if it keeps its distance from the nearer edge.
pub spec fn moved(at: Int, drawn: Int, wanted: Int) -> Int {
  if 2 * at < drawn { at } else { at + wanted - drawn }
}

// A corner is where two borders cross, the part of a border beyond its repeat, or a corner piece
// of the field.
pub spec fn is_corner(design: Design, x: Size, y: Size) -> Bool {
  match (design.row_stripes[y], design.column_stripes[x]) {
    (some(_), some(_)) => true
    (some(row), none) => not row.span.has(x)
    (none, some(column)) => not column.span.has(y)
    (none, none) => not design.field.clearing[y].has(x)
  }
}

pub proof fn corners_keep_every_knot(
  design: Design,
  size: Dimensions,
  cuts: Cuts,
  x: Size,
  y: Size,
) {
  require x < design.chart.size.width, y < design.chart.size.length
  require fits(design, size, cuts), is_corner(design, x, y)

  spec new_x = moved(x, design.chart.size.width, size.width)
  spec new_y = moved(y, design.chart.size.length, size.length)
  claim 0 <= new_x < size.width and 0 <= new_y < size.length
  claim knot_at(design, size, new_x, new_y) == design.chart.rows[y][x]
}

// The repeat begins and ends at the same points as in the chart.
pub spec fn meets_corners_as_drawn(stripe: Stripe, drawn: Extent, wanted: Extent) -> Bool {
  (first, last) = (stripe.span.start, stripe.span.end - 1)
  first <= last + wanted - drawn
    and stripe.repeat.phase(first, wanted) == stripe.repeat.phase(first, drawn)
    and stripe.repeat.phase(last + wanted - drawn, wanted) == stripe.repeat.phase(last, drawn)
}

// Laying the line from both ends comes to the same as following its repeat from corner to corner.
pub spec fn runs_without_a_joint(stripe: Stripe, drawn: Extent, wanted: Extent) -> Bool {
  meets_corners_as_drawn(stripe, drawn, wanted) and every at in 0..wanted {
    stripe.laid_knot(at, drawn, wanted) == stripe.knot(at, wanted)
  }
}

pub proof fn end_borders_repeat_from_corner_to_corner(
  design: Design,
  size: Dimensions,
  cuts: Cuts,
  y: Size,
  stripe: Stripe,
) {
  require fits(design, size, cuts),
    y < design.chart.size.length,
    design.row_stripes[y] == some(stripe)

  spec drawn = design.chart.size
  spec new_y = moved(y, drawn.length, size.length)
  claim 0 <= new_y < size.length
  claim every x in stripe.span.start..stripe.span.end + size.width - drawn.width {
    knot_at(design, size, x, new_y) == stripe.laid_knot(x, drawn.width, size.width)
  } by {
    medallion_stays_in_the_field(design, size, cuts, x, new_y)
  }

  claim if cuts is :forbidden { runs_without_a_joint(stripe, drawn.width, size.width) }

  if cuts is :forbidden {
    whole_repeats_leave_no_joint(stripe, drawn.width, size.width)
  }
}

pub proof fn side_borders_repeat_from_corner_to_corner(
  design: Design,
  size: Dimensions,
  cuts: Cuts,
  x: Size,
  stripe: Stripe,
) {
  require fits(design, size, cuts),
    x < design.chart.size.width,
    design.column_stripes[x] == some(stripe)

  spec drawn = design.chart.size
  spec new_x = moved(x, drawn.width, size.width)
  claim 0 <= new_x < size.width
  claim every y in stripe.span.start..stripe.span.end + size.length - drawn.length {
    knot_at(design, size, new_x, y) == stripe.laid_knot(y, drawn.length, size.length)
  } by {
    medallion_stays_in_the_field(design, size, cuts, new_x, y)
  }

  claim if cuts is :forbidden { runs_without_a_joint(stripe, drawn.length, size.length) }

  if cuts is :forbidden {
    whole_repeats_leave_no_joint(stripe, drawn.length, size.length)
  }
}

// The next four functions say which positions of a resized carpet the claims above are about.
pub spec fn is_in_medallion(design: Design, size: Dimensions, x: Int, y: Int) -> Bool {
  drawn = design.chart.size
  (old_x, old_y) = (x - (size.width - drawn.width) / 2, y - (size.length - drawn.length) / 2)
  0 <= old_y < drawn.length
    and design.chart.medallion[old_y].start <= old_x < design.chart.medallion[old_y].end
}

pub spec fn is_in_corner(design: Design, size: Dimensions, x: Int, y: Int) -> Bool {
  drawn = design.chart.size
  any old_y in 0..drawn.length {
    any old_x in 0..drawn.width {
      is_corner(design, old_x, old_y)
        and moved(old_x, drawn.width, size.width) == x
        and moved(old_y, drawn.length, size.length) == y
    }
  }
}

pub spec fn is_in_end_border(design: Design, size: Dimensions, x: Int, y: Int) -> Bool {
  drawn = design.chart.size
  any old_y, entry in design.row_stripes {
    entry is some(stripe)
      and moved(old_y, drawn.length, size.length) == y
      and stripe.span.start <= x < stripe.span.end + size.width - drawn.width
  }
}

pub spec fn is_in_side_border(design: Design, size: Dimensions, x: Int, y: Int) -> Bool {
  drawn = design.chart.size
  any old_x, entry in design.column_stripes {
    entry is some(stripe)
      and moved(old_x, drawn.width, size.width) == x
      and stripe.span.start <= y < stripe.span.end + size.length - drawn.length
  }
}

// The borders are as deep as in the chart, and the field is what they enclose.
pub spec fn is_in_field(design: Design, size: Dimensions, x: Int, y: Int) -> Bool {
  drawn = design.chart.size
  field = design.field
  field.columns.start <= x < field.columns.end + size.width - drawn.width
    and field.rows.start <= y < field.rows.end + size.length - drawn.length
}

pub spec fn is_ground(design: Design, size: Dimensions, x: Int, y: Int) -> Bool {
  is_in_field(design, size, x, y)
    and not is_in_medallion(design, size, x, y)
    and not is_in_corner(design, size, x, y)
}

pub proof fn ground_repeats_without_a_seam(
  design: Design,
  size: Dimensions,
  cuts: Cuts,
  x: Size,
  y: Size,
) {
  require fits(design, size, cuts), x < size.width, y < size.length, is_ground(design, size, x, y)

  spec ground = design.field.ground
  claim knot_at(design, size, x, y) == ground.cut_knot(size, ground_edges(design, size), x, y)
  claim if cuts is :forbidden { knot_at(design, size, x, y) == ground.knot(size, x, y) }

  if anchored(x, design.chart.size.width, size.width) is some(column)
      and anchored(y, design.chart.size.length, size.length) is some(row) {
    prove not is_corner(design, column, row)
  }
}

// So the claims above leave no knot of a resized carpet open.
pub proof fn every_knot_is_in_a_part(
  design: Design,
  size: Dimensions,
  cuts: Cuts,
  x: Size,
  y: Size,
) {
  require fits(design, size, cuts), x < size.width, y < size.length
  claim is_in_medallion(design, size, x, y)
    or is_in_corner(design, size, x, y)
    or is_in_end_border(design, size, x, y)
    or is_in_side_border(design, size, x, y)
    or is_ground(design, size, x, y)

  spec drawn = design.chart.size
  spec old_x = anchored(x, drawn.width, size.width)
  spec old_y = anchored(y, drawn.length, size.length)

  // The chart's row and column that are as far from the edges say which part it's in.
  if old_x is some(column) and old_y is some(row) and is_corner(design, column, row) {
    prove is_in_corner(design, size, x, y)
  } else if old_y is some(row) and design.row_stripes[row] is not none {
    prove is_in_end_border(design, size, x, y)
  } else if old_x is some(column) and design.column_stripes[column] is not none {
    prove is_in_side_border(design, size, x, y)
  } else {
    prove is_in_field(design, size, x, y)
  }
}

proof fn whole_repeats_leave_no_joint(stripe: Stripe, drawn: Extent, wanted: Extent) {
  require stripe.span.is_central(drawn), stripe.unit.size == stripe.repeat.phase_count(drawn)
  require wanted == drawn
    or (stripe.repeat.step() is some(step)
      and (wanted - drawn) % step == 0
      and wanted >= min(drawn, 2 * stripe.span.margin(drawn) + step))
  claim runs_without_a_joint(stripe, drawn, wanted)
}

proof fn medallion_stays_in_the_field(
  design: Design,
  size: Dimensions,
  cuts: Cuts,
  x: Size,
  y: Size,
) {
  require fits(design, size, cuts), x < size.width, y < size.length
  claim is_in_field(design, size, x, y) or medallion_knot(design, size, x, y) is none
}
