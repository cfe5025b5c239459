// Finds the ground of a field that the chart states.
part of field

pub data UnfollowedRepeat {}

// A field that's stated without a repeat may have no ground, and then the chart isn't resized.
pub spec fn Field.is_as_stated(self, stated: Stated, carpet: Dimensions) -> Bool {
  is_in_place = @columns.size() == stated.field.width
    and @rows.size() == stated.field.length
    and @columns.is_symmetric(carpet.width)
    and @rows.is_symmetric(carpet.length)

  match stated.repeat {
    some(periods) => is_in_place and has_periods(@ground, periods)
    none => is_in_place or @ground.is_rigid()
  }
}

spec fn Field.is_whole(self, size: Dimensions) -> Bool {
  @rows == Span.whole(size.length) and @columns == Span.whole(size.width)
}

pub spec fn has_periods(ground: Ground, periods: Dimensions) -> Bool {
  (ground.across == :running(periods.width) or ground.across == :mirrored(periods.width))
    and (ground.along == :running(periods.length) or ground.along == :mirrored(periods.length))
}

pub fn Survey.stated_field(self, stated: Stated) -> Field {
  claim if succeeds { result.is_as_stated(stated, @chart.size) } else { stated.repeat is not none }

  if stated.repeat is not none {
    return read_inside(@chart, stated) else fail UnfollowedRepeat {}
  }

  found = @field_found_at(stated.field) else {
    return read_inside(@chart, stated) else Field.rigid(@chart)
  }

  // Stating the field that's found anyway mustn't change the carpet. But if a border kept its
  // ground from repeating one way, that's lifted.
  if not found.ground.repeats_both_ways()
      and read_inside(@chart, stated) is some(freed)
      and (stated.centerpieces is not none or freed.weaves_like(found)) {
    return freed
  }

  found
}

// Returns the field that's found with nothing stated, if it's centered and has this size.
fn Survey.field_found_at(self, size: Dimensions) -> Field? {
  field = try @find_field()
  is_there = field.rows == Span.centered(size.length, @chart.size.length)
    and field.columns == Span.centered(size.width, @chart.size.width)
  if is_there { field } else { none }
}

// Says whether another reading of this field gives the same carpets, in the sizes that it has. With
// the same corner pieces and repeat, they agree with the chart, and so with each other, at every
// point in that repeat.
fn Field.weaves_like(self, other: Field) -> Bool {
  (other.ground.across is :once or other.ground.across == @ground.across)
    and (other.ground.along is :once or other.ground.along == @ground.along)
    and @clearing[@rows.start..@rows.end] == other.clearing[@rows.start..@rows.end]
}

// Cuts the field out and searches it by itself, so the borders have no say in it.
fn read_inside(chart: Chart, stated: Stated) -> Field? {
  claim if result is some(field) { field.is_as_stated(stated, chart.size) }

  inside = chart.cropped(stated.field)
  field = try match stated.repeat {
    some(periods) => best_reading(inside, periods)
    none => likeliest_filling(inside)
  }

  if field.leaves_out_motifs(inside) { none } else { field.centered_in(chart.size) }
}

// Discovers the ground of a chart that's all field.
fn likeliest_filling(chart: Chart) -> Field? {
  claim if result is some(field) { field.is_whole(chart.size) }

  likeliest_field(chart, ground => Field.filling(chart, ground))
}

// Where a side of the field leaves out a motif in every repeat, as it may half flowers, those
// places pass for the tips of long corner pieces. A larger carpet would have the motif, between
// them.
fn Field.leaves_out_motifs(self, chart: Chart) -> Bool {
  bare = @ground.bare_wool() else return false
  Ground { across, along, .. } = @ground
  between_corners = @clearing[0].overlap(@clearing[chart.size.length - 1])
  in_a_row = any y, row in chart.rows {
    @clearing[y] != @columns and leaves_out(row, across, bare, x => is_open(chart, @ground, x, y))
  }

  in_a_row or any x in 0..chart.size.width {
    not between_corners.has(x)
      and leaves_out(chart.rows.map(row => row[x]), along, bare, y => is_open(chart, @ground, x, y))
  }
}

// Looks at where a line first stops following the ground, if it hasn't yet shown that point in the
// repeat. It's no corner piece if it's bare ground, or if the line goes on to repeat itself.
fn leaves_out(line: [Knot], repeat: Repeat, bare: Knot, follows: fn(Size) -> Bool) -> Bool {
  (:running(period) | :mirrored(period)) = repeat else return false
  middle = Span.middle(line.size)
  shown = middle.grown(line.size, follows)
  [(shown.start - 1, -period), (shown.end, period)].any(((tip, outward)) => {
    knot = line.get(tip) else return false
    is_shown = any at in shown.start..shown.end {
      repeat.phase(at, line.size) == repeat.phase(tip, line.size)
    }

    is_drawn_again = every at in min(tip, middle.start)..max(tip + 1, middle.end) {
      line.get(at + outward) == line[at]
    }

    not is_shown and (knot == bare or is_drawn_again)
  })
}

// Finds out whether a stated repeat turns at the middle. A tie goes to the one that runs straight.
fn best_reading(chart: Chart, periods: Dimensions) -> Field? {
  claim if result is some(field) {
    field.is_whole(chart.size) and has_periods(field.ground, periods)
  }

  var fields = List<Field>()
  for across in readings(periods.width, chart.size.width) {
    for along in readings(periods.length, chart.size.length) {
      if field_with(chart, across, along) is some(field) { fields.push(field) }
    }
  }

  Dimensions { width, length } = chart.size
  fullest = try fields.min_by(field => -field.open_knots())
  has_corners = fullest.open_knots() < width * length

  // Where each half shows under two repeats, a turning one can take in part of a corner piece, and
  // so seem to explain more. But a corner piece that stands out all along its outline is a real
  // one.
  if has_corners and width < 4 * periods.width and length < 4 * periods.length {
    fields.first_where(field => field.has_outlined_corners(chart)) else fullest
  } else {
    fullest
  }
}

// Says whether each knot of a corner piece that touches the ground differs from the ground there.
fn Field.has_outlined_corners(self, chart: Chart) -> Bool {
  @outlines(chart.size.length).all(((x, y)) => not @ground.matches(chart, x, y))
}

// A repeat can only turn if each half has room for a whole one.
fn readings(period: Extent, extent: Extent) -> List<Repeat> {
  if period <= (extent + 1) / 2 {
    [:running(period), :mirrored(period)]
  } else {
    [:running(period)]
  }
}

// Of the grounds with these repeats, keeps the one that leaves the smallest corner pieces.
fn field_with(chart: Chart, across: Repeat, along: Repeat) -> Field? {
  claim if result is some(field) {
    field.is_whole(chart.size) and field.ground.across == across and field.ground.along == along
  }

  var best: Field? = none
  each_copy(chart, across, along, ground => {
    field = Field.filling(chart, ground) else return
    if best is some(other) and other.open_knots() >= field.open_knots() { return }
    if field.is_sound(chart) and field.evidence(chart) is not none { best = field }
  })

  best
}

// Returns the whole chart as a field, if all but its corners are this ground or the medallion.
fn Field.filling(chart: Chart, take ground: Ground) -> Field? {
  (rows, columns) = (Span.whole(chart.size.length), Span.whole(chart.size.width))
  clearing = ground_reach(chart, ground)
  middle = Span.middle(chart.size.length)
  if clearing[middle.start..middle.end].any(span => span != columns) { return none }
  if clearing.any(span => span.is_empty()) { return none }
  Field { rows, columns, ground, clearing }
}

// Takes a field that was cut out of a carpet of this size, and puts it back.
fn Field.centered_in(self, size: Dimensions) -> Field {
  rows = Span.centered(@rows.size(), size.length)
  columns = Span.centered(@columns.size(), size.width)

  // A repeat is counted from the carpet's edge, so the tile shifts by the borders' depth.
  Ground { across, along, tile } = @ground
  shifted = List.filled_by(along.phase_count(size.length), y => {
    row = tile[(y - rows.start).floor_mod(tile.size)]
    List.filled_by(
      across.phase_count(size.width),
      x => row[(x - columns.start).floor_mod(row.size)],
    )
  })

  clearing = List.filled_by(size.length, y => {
    span = @clearing.get(y - rows.start) else return Span.whole(0)
    Span { start: span.start + columns.start, end: span.end + columns.start }
  })

  Field { rows, columns, ground: Ground { across, along, tile: shifted }, clearing }
}
