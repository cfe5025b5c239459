// Which sizes should be allowed, as NOTES.md says it, and the proof that `fits` agrees. These rules
// go knot by knot, and share no helper with `fits`.
part of fit

pub spec fn is_allowed(design: Design, size: Dimensions, cuts: Cuts) -> Bool {
  changes_in_steps(design, size, cuts)
    and keeps_a_repeat_of_each(design, size)
    and corner_pieces_stay_apart(design, size)
    and medallion_stays_clear(design, size)
}

pub proof fn fits_just_the_allowed_sizes(design: Design, size: Dimensions, cuts: Cuts) {
  claim fits(design, size, cuts) == is_allowed(design, size, cuts)

  repeats_agree(design, size, cuts)
  if changes_in_steps(design, size, cuts) and keeps_a_repeat_of_each(design, size) {
    corner_pieces_agree(design, size)
    if corner_pieces_stay_apart(design, size) { medallion_agrees(design, size, cuts) }
  }
}

pub spec fn changes_in_steps(design: Design, size: Dimensions, cuts: Cuts) -> Bool {
  ground = design.field.ground
  suits_every_line(
    design,
    ground.across,
    design.row_stripes,
    size.width - design.chart.size.width,
    cuts,
  )
    and suits_every_line(
      design,
      ground.along,
      design.column_stripes,
      size.length - design.chart.size.length,
      cuts,
    )
}

// Takes the ground's repeat in one direction, and the stripes that run that way.
pub spec fn suits_every_line(
  design: Design,
  ground: Repeat,
  stripes: [Stripe?],
  growth: Int,
  cuts: Cuts,
) -> Bool {
  suits_ground(design, ground, growth, cuts) and every entry in stripes {
    if entry is some(stripe) { suits_stripe(stripe, growth, cuts) }
  }
}

// If a cut ground repeats both ways and leaves no seam, each edge can also gain the same number of
// knots. One that's trimmed comes to the same as that, with fewer repeats.
pub spec fn suits_ground(design: Design, ground: Repeat, growth: Int, cuts: Cuts) -> Bool {
  opaque
  if ground is :once { return growth == 0 }
  has_medallion = any span in design.chart.medallion { span.start < span.end }
  Ground { across, along, .. } = design.field.ground
  if cuts is :allowed
      and across is not :once
      and along is not :once
      and design.ground_cutting is not :would_leave(_) {
    any shift in 0..2 * max_extent { is_whole(ground, growth - 2 * shift, has_medallion) }
  } else {
    is_whole(ground, growth, has_medallion)
  }
}

pub spec fn suits_stripe(stripe: Stripe, growth: Int, cuts: Cuts) -> Bool {
  is_whole(stripe.repeat, growth, stripe.centerpiece is not none)
    or (cuts is :allowed
      and stripe.repeat is not :once
      and (stripe.centerpiece is none or growth % 2 == 0))
}

// Each half of a line changes by whole repeats if it turns at the middle, or is divided there by a
// medallion or a centerpiece.
pub spec fn is_whole(repeat: Repeat, growth: Int, is_divided: Bool) -> Bool {
  match repeat {
    :once => growth == 0
    :running(period) => if is_divided { growth % (2 * period) == 0 } else { growth % period == 0 }
    :mirrored(period) => growth % (2 * period) == 0
  }
}

pub spec fn keeps_a_repeat_of_each(design: Design, size: Dimensions) -> Bool {
  drawn = design.chart.size
  field = design.field
  keeps_a_repeat(field.ground.across, field.columns, drawn.width, size.width)
    and keeps_a_repeat(field.ground.along, field.rows, drawn.length, size.length)
    and every entry in design.row_stripes {
      if entry is some(stripe) {
        keeps_a_repeat(stripe.repeat, stripe.span, drawn.width, size.width)
          and keeps_its_centerpiece(stripe, field.columns, drawn.width, size.width)
      }
    }
    and every entry in design.column_stripes {
      if entry is some(stripe) {
        keeps_a_repeat(stripe.repeat, stripe.span, drawn.length, size.length)
          and keeps_its_centerpiece(stripe, field.rows, drawn.length, size.length)
      }
    }
}

// A line that shrinks keeps a whole repeat at its very middle, or one in each half if it turns
// there.
pub spec fn keeps_a_repeat(repeat: Repeat, span: Span, drawn: Int, wanted: Int) -> Bool {
  kept = match repeat {
    :once => drawn
    :running(period) => period
    :mirrored(period) => 2 * period
  }

  wanted >= drawn or (2 * span.start + kept <= wanted and 2 * (drawn - span.end) + kept <= wanted)
}

// There's a whole repeat between each corner and the centerpiece, and the field reaches as far as
// the centerpiece does.
pub spec fn keeps_its_centerpiece(stripe: Stripe, field: Span, drawn: Int, wanted: Int) -> Bool {
  piece = stripe.centerpiece else return true
  half = (wanted - piece.knots.size) / 2
  period = stripe.unit.size
  stripe.span.start + period <= half
    and drawn - stripe.span.end + period <= half
    and field.start <= half
    and drawn - field.end <= half
}

// No knot of a corner piece reaches the carpet's middle column or its middle row.
pub spec fn corner_pieces_stay_apart(design: Design, size: Dimensions) -> Bool {
  drawn = design.chart.size
  field = design.field
  every y in field.rows.start..field.rows.end {
    every x in field.columns.start..field.columns.end {
      if is_corner(design, x, y) {
        from_edge(x, drawn.width) < (size.width - 1) / 2
          and from_edge(y, drawn.length) < (size.length - 1) / 2
      }
    }
  }
}

pub spec fn medallion_stays_clear(design: Design, size: Dimensions) -> Bool {
  every y in 0..design.chart.size.length { is_row_clear(design, size, y) }
}

pub spec fn is_row_clear(design: Design, size: Dimensions, y: Size) -> Bool {
  drawn = design.chart.size
  (right, down) = ((size.width - drawn.width) / 2, (size.length - drawn.length) / 2)
  span = design.chart.medallion[y]
  every x in span.start..span.end { is_clear(design, size, x + right, y + down) }
}

// A position is clear if it's in the field, and neither on a corner piece nor beside one in its
// row.
pub spec fn is_clear(design: Design, size: Dimensions, x: Int, y: Int) -> Bool {
  is_in_field(design, size, x, y)
    and not is_in_corner_piece(design, size, x - 1, y)
    and not is_in_corner_piece(design, size, x, y)
    and not is_in_corner_piece(design, size, x + 1, y)
}

pub spec fn is_in_corner_piece(design: Design, size: Dimensions, x: Int, y: Int) -> Bool {
  is_in_field(design, size, x, y) and is_in_corner(design, size, x, y)
}

proof fn repeats_agree(design: Design, size: Dimensions, cuts: Cuts) {
  spec drawn = design.chart.size
  claim (changes_in_steps(design, size, cuts) and keeps_a_repeat_of_each(design, size))
    == (stripes_fit(design.row_stripes, design.field.columns, drawn.width, size.width, cuts)
      and stripes_fit(design.column_stripes, design.field.rows, drawn.length, size.length, cuts)
      and ground_fits(design, size, cuts))

  spec (rows, columns, ground) = (design.field.rows, design.field.columns, design.field.ground)

  // The ground's step gives the changes that suit it, across the carpet
  ground_step_agrees(design, ground.across, size.width - drawn.width, cuts)

  // and along it.
  ground_step_agrees(design, ground.along, size.length - drawn.length, cuts)
  if keeps_a_repeat(ground.across, columns, drawn.width, size.width)
      and keeps_a_repeat(ground.along, rows, drawn.length, size.length) {
    spec sizes = design.chart.centerpiece_sizes()
    stripes_agree(design.row_stripes, sizes.across, columns, drawn.width, size.width, cuts)
    stripes_agree(design.column_stripes, sizes.along, rows, drawn.length, size.length, cuts)
  }
}

pub proof fn ground_step_agrees(design: Design, ground: Repeat, growth: Growth, cuts: Cuts) {
  claim suits_ground(design, ground, growth, cuts)
    == is_multiple(growth, design.ground_step(ground, cuts))

  if design.whole_step(ground) is some(step) {
    spec has_medallion = design.chart.has_medallion

    if even_remainder(growth, step) is some(remainder) {
      spec shift = if remainder < 0 { remainder / 2 + step } else { remainder / 2 }
      prove is_whole(ground, growth - 2 * shift, has_medallion)
    }
  }
}

proof fn stripes_agree(
  stripes: [Stripe?],
  centerpiece: CenterpieceSize,
  field: Span,
  drawn: Extent,
  wanted: Extent,
  cuts: Cuts,
) {
  require have_centerpieces(stripes, centerpiece, field, drawn)
  require every entry in stripes {
    if entry is some(stripe) { stripe.unit.size == stripe.repeat.phase_count(drawn) }
  }

  require wanted >= min(drawn, 2 * field.margin(drawn))
  claim stripes_fit(stripes, field, drawn, wanted, cuts) == every entry in stripes {
    if entry is some(stripe) {
      suits_stripe(stripe, wanted - drawn, cuts)
        and keeps_a_repeat(stripe.repeat, stripe.span, drawn, wanted)
        and keeps_its_centerpiece(stripe, field, drawn, wanted)
    }
  }
}

proof fn corner_pieces_agree(design: Design, size: Dimensions) {
  require keeps_a_repeat_of_each(design, size)
  claim corner_pieces_fit(design, size) == corner_pieces_stay_apart(design, size)

  // A row's innermost corner knots decide it.
  spec field = design.field
  prove every y in field.rows.start..field.rows.end {
    Span { start, end } = field.clearing[y]
    (start == field.columns.start or is_corner(design, start - 1, y))
      and (end == field.columns.end or is_corner(design, end, y))
  }
}

proof fn medallion_agrees(design: Design, size: Dimensions, cuts: Cuts) {
  require changes_in_steps(design, size, cuts), keeps_a_repeat_of_each(design, size)
  require corner_pieces_fit(design, size)
  claim medallion_fits(design, size) == medallion_stays_clear(design, size)

  prove every y, span in design.chart.medallion {
    if not span.is_empty() {
      medallion_row_fits(design, size, y) == is_row_clear(design, size, y)
    }
  } by {
    medallion_row_agrees(design, size, y)
  }
}

proof fn medallion_row_agrees(design: Design, size: Dimensions, y: Size) {
  require y < design.chart.size.length, not design.chart.medallion[y].is_empty()
  require (size.width - design.chart.size.width) % 2 == 0
  require keeps_field_central(design, size), corner_pieces_fit(design, size)
  claim medallion_row_fits(design, size, y) == is_row_clear(design, size, y)

  spec span = design.chart.medallion[y]
  spec right = (size.width - design.chart.size.width) / 2
  spec new_y = y + (size.length - design.chart.size.length) / 2
  prove every x in span.start..span.end {
    is_clear(design, size, x + right, new_y) == has_room_at(design, size, x + right, new_y)
  } by {
    clear_means_room(design, size, x + right, new_y)
  }

  // The row's first and last knots decide it.
  prove medallion_row_fits(design, size, y)
    == (is_clear(design, size, span.start + right, new_y)
      and is_clear(design, size, span.end - 1 + right, new_y))
}

spec fn keeps_field_central(design: Design, size: Dimensions) -> Bool {
  drawn = design.chart.size
  2 * design.field.columns.margin(drawn.width) < size.width
    and 2 * design.field.rows.margin(drawn.length) < size.length
}

spec fn has_room_at(design: Design, size: Dimensions, x: Int, y: Int) -> Bool {
  drawn = design.chart.size
  if not (0 <= x < size.width and 0 <= y < size.length) { return false }
  row = anchored(y, drawn.length, size.length) else (drawn.length / 2)
  design.field.has_room(row, x, x + 1 - (size.width - drawn.width))
}

proof fn clear_means_room(design: Design, size: Dimensions, x: Int, y: Int) {
  require keeps_field_central(design, size), corner_pieces_fit(design, size)
  claim is_clear(design, size, x, y) == has_room_at(design, size, x, y)

  if is_in_field(design, size, x, y) { corner_pieces_land(design, size, x, y) }
}

proof fn corner_pieces_land(design: Design, size: Dimensions, x: Size, y: Size) {
  require keeps_field_central(design, size), corner_pieces_fit(design, size)
  require is_in_field(design, size, x, y)

  spec drawn = design.chart.size
  spec row = anchored(y, drawn.length, size.length) else (drawn.length / 2)
  spec clearing = design.field.clearing[row]
  claim is_in_corner(design, size, x, y)
    == (x < clearing.start or x >= clearing.end + size.width - drawn.width)

  if x < clearing.start {
    prove is_corner(design, x, row)
  } else if x >= clearing.end + size.width - drawn.width {
    prove is_corner(design, x + drawn.width - size.width, row)
  }
}
