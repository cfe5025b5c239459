// A chart, taken apart into its borders and its field.
part seams

import ./chart { CenterpieceSize, Chart, Knot }
import ./field { Field }
import ./geometry { Dimensions, Extent, Span, toward_middle }
import ./ground { Ground }
import ./repeat { Cuts, Repeat }
import ./runs { Run, best_run_beside }
import ./stated_field { is_as_stated, stated_field }
import ./survey { Line, Survey }

// One row or column of a border. The knots outside its span belong to the corners. Few have
// a centerpiece, and a long carpet has many rows, so that's kept behind a pointer.
pub data Stripe {
  repeat: Repeat,
  span: Span,
  unit: List<Knot>,
  centerpiece: Frozen<Centerpiece>? = none,
} where if centerpiece is some(piece) { repeat is not :once and piece.far_unit.size == unit.size }

// The knots at the middle of a stripe. The half beyond them has a unit of its own, and each half's
// is counted from its own end of the line.
pub data Centerpiece { knots: List<Knot>, far_unit: List<Knot> }

// Where it lies, on a line of this many knots.
fn Centerpiece.span(self, extent: Extent) -> Span { Span.centered(@knots.size, extent) }

fn Stripe.new(line: Line, centerpiece: CenterpieceSize) -> Stripe {
  knots = line.knots
  once = Stripe { repeat: :once, span: Span.whole(knots.size), unit: knots }
  if centerpiece == 0 {
    Run { repeat, span, .. } = line.run else return once
    return Stripe {
      repeat,
      span,
      unit: unit_of(knots, repeat, span, at => repeat.phase(at, knots.size)),
    }
  }

  middle = Span.centered(centerpiece, knots.size)
  Run { repeat, span, .. } = best_run_beside(knots, middle) else return once
  (near, far) = (Span { ..span, end: middle.start }, Span { ..span, start: middle.end })
  Stripe {
    repeat,
    span,
    unit: unit_of(knots, repeat, near, at => repeat.phase_in_halves(at, knots.size)),
    centerpiece: Frozen.of(Centerpiece {
      knots: knots[middle.start..middle.end],
      far_unit: unit_of(knots, repeat, far, at => repeat.phase_in_halves(at, knots.size)),
    }),
  }
}

// Returns one repeat, as it's drawn in a span of a line.
fn unit_of(line: [Knot], repeat: Repeat, span: Span, phase: fn(Size) -> Size) -> List<Knot> {
  var unit = copy line[..repeat.phase_count(line.size)]
  for at in span.start..span.end { unit[phase(at)] = line[at] }
  unit
}

pub fn Stripe.centerpiece_size(self) -> Size { @centerpiece?.knots.size else 0 }

pub fn Stripe.phase(self, at: Size, extent: Extent) -> Size {
  if @centerpiece is none { @repeat.phase(at, extent) } else { @repeat.phase_in_halves(at, extent) }
}

pub fn Stripe.knot(self, at: Size, extent: Extent) -> Knot {
  if @centerpiece is some(piece) {
    middle = piece.span(extent)
    if at >= middle.end { return piece.far_unit[@phase(at, extent)] }
    if at >= middle.start { return piece.knots[at - middle.start] }
  }

  @unit[@phase(at, extent)]
}

// The same, on a line that's laid from both ends. A middle knot goes with the first half.
// A line that turns or has a centerpiece is laid that way anyway.
pub fn Stripe.laid_knot(self, at: Size, drawn: Extent, wanted: Extent) -> Knot {
  if @repeat is :running(period) and @centerpiece is none and 2 * at >= wanted {
    @unit[(at + drawn - wanted).floor_mod(period)]
  } else {
    @knot(at, wanted)
  }
}

// The fewest knots that the line can gain or lose in whole repeats. Beside a centerpiece that goes
// for each half.
pub fn Stripe.whole_step(self) -> Int? {
  if @centerpiece is none { @repeat.step() } else { @repeat.step_in_halves() }
}

// The same, if cuts may be made.
pub fn Stripe.step(self, cuts: Cuts) -> Int? {
  whole = try @whole_step()
  match cuts {
    :forbidden => whole
    :allowed => if @centerpiece is none { 1 } else { 2 }
  }
}

pub fn Stripe.is_symmetric(self, extent: Extent) -> Bool {
  if not @span.is_symmetric(extent) { return false }
  if @centerpiece is some(piece) {
    return piece.far_unit == @unit and piece.knots == piece.knots.reversed()
  }

  every phase in 0..@repeat.phase_count(extent) {
    @unit[phase] == @unit[@repeat.opposite(phase, extent)]
  }
}

// Says whether the borders have a mirror line, given the stripes that cross it and those beside it.
fn are_mirrored(crossing: [Stripe?], beside: [Stripe?], extent: Extent) -> Bool {
  crossing.all(entry => not (entry is some(stripe) and not stripe.is_symmetric(extent)))
    and every at, entry in beside { entry == beside[extent - 1 - at] }
}

// Says whether each stripe that repeats has a centerpiece of this size, beside the field and with a
// whole repeat on both sides of it.
pub fn have_centerpieces(
  stripes: [Stripe?],
  size: CenterpieceSize,
  field: Span,
  extent: Extent,
) -> Bool {
  stripes.all(entry => {
    stripe = entry else return true
    piece = stripe.centerpiece else return size == 0 or stripe.repeat is :once
    piece.knots.size == size > 0
      and (extent - size) % 2 == 0
      and 2 * field.margin(extent) + size <= extent
      and 2 * (stripe.span.margin(extent) + stripe.unit.size) + size <= extent
  })
}

// The search that finds these parts isn't proved. So the clauses check, knot by knot, that they
// agree with the chart, and the proofs about resizing start from there.
pub type Design {
  pub readonly chart: Chart,
  pub readonly field: Field,
  // One for each row of the chart, and one for each column. Those that cross the field are none.
  pub readonly row_stripes: List<Stripe?>,
  pub readonly column_stripes: List<Stripe?>,
  pub readonly ground_cutting: Cutting,
}
  where row_stripes.size == chart.size.length,
    column_stripes.size == chart.size.width,
    field.clearing.size == chart.size.length,
    field.ground.tile.size == field.ground.along.phase_count(chart.size.length),
    every row in field.ground.tile {
      row.size == field.ground.across.phase_count(chart.size.width)
    },
    field.rows.is_central(chart.size.length),
    field.columns.is_central(chart.size.width),
    every y, stripe in row_stripes { (stripe is none) == field.rows.has(y) },
    every x, stripe in column_stripes { (stripe is none) == field.columns.has(x) },
    every y, entry in row_stripes {
      if entry is some(stripe) {
        stripe.unit.size == stripe.repeat.phase_count(chart.size.width)
          and stripe.span.is_central(chart.size.width)
          and every x in stripe.span.start..stripe.span.end {
            stripe.knot(x, chart.size.width) == chart.rows[y][x]
          }
      }
    },
    every x, entry in column_stripes {
      if entry is some(stripe) {
        stripe.unit.size == stripe.repeat.phase_count(chart.size.length)
          and stripe.span.is_central(chart.size.length)
          and every y in stripe.span.start..stripe.span.end {
            stripe.knot(y, chart.size.length) == chart.rows[y][x]
          }
      }
    },
    every y in field.rows.start..field.rows.end {
      field.clearing[y].is_central(chart.size.width)
        and field.columns.covers(field.clearing[y])
        and every x in field.clearing[y].start..field.clearing[y].end {
          chart.medallion[y].has(x) or field.ground.knot(chart.size, x, y) == chart.rows[y][x]
        }
    },
    // The middle rows have no corner pieces, and no corner piece widens toward them.
    every y in (chart.size.length - 1) / 2..=chart.size.length / 2 {
      field.clearing[y] == field.columns
    },
    every y in field.rows.start..field.rows.end {
      field.clearing[toward_middle(y, chart.size.length)].covers(field.clearing[y])
    },
    every y, span in chart.medallion { span.is_empty() or field.has_room(y, span.start, span.end) },
    have_centerpieces(
      row_stripes,
      chart.centerpiece_sizes().across,
      field.columns,
      chart.size.width,
    ),
    have_centerpieces(
      column_stripes,
      chart.centerpiece_sizes().along,
      field.rows,
      chart.size.length,
    ),
    field.keeps_mirror_lines(chart),
    not chart.is_mirrored_across() or are_mirrored(row_stripes, column_stripes, chart.size.width),
    not chart.is_mirrored_along() or are_mirrored(column_stripes, row_stripes, chart.size.length)
  // Every carpet is made from a Design, so none has any field or repeat but the stated ones.
  claim if @chart.stated is some(stated) { is_as_stated(@field, stated, @chart.size) }
  claim (@ground_cutting is :needs_both_repeats) == not @field.ground.repeats_both_ways()

pub fn Design.new(take chart: Chart) -> Design {
  claim if succeeds { result.chart == old chart }
  claim if fails { (old chart).stated?.repeat is not none }

  survey = Survey(chart)
  field = match survey.chart.stated {
    some(stated) => stated_field(survey, stated)
    none => survey.find_field() else Field.rigid(survey.chart)
  }

  sizes = survey.chart.centerpiece_sizes()
  row_stripes = stripes_outside(field.rows, survey.rows, sizes.across)
  column_stripes = stripes_outside(field.columns, survey.columns, sizes.along)
  cutting = ground_cutting(survey.chart, field, row_stripes, column_stripes)
  Design { chart: survey.chart, field, row_stripes, column_stripes, ground_cutting: cutting }
}

// The fewest knots that the ground can gain or lose in whole repeats, given its repeat one way.
// Around a medallion that goes for each half, so the ground meets it as it did before.
pub fn Design.whole_step(self, repeat: Repeat) -> Int? {
  if @chart.has_medallion { repeat.step_in_halves() } else { repeat.step() }
}

// The same, if cuts may add an even remainder.
pub fn Design.ground_step(self, repeat: Repeat, cuts: Cuts) -> Int? {
  whole = try @whole_step(repeat)
  if cuts is :forbidden or @ground_cutting is not :possible { return whole }
  if whole % 2 == 0 { 2 } else { 1 }
}

fn stripes_outside(field: Span, lines: [Line], centerpiece: CenterpieceSize) -> List<Stripe?> {
  List.filled_by(lines.size, at => if field.has(at) {
    none
  } else {
    some(Stripe(lines[at], centerpiece))
  })
}
