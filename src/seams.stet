// A cut moves the ground, while the borders and the corner pieces stay where they're drawn. If part
// of the ground's pattern lies in those, that would leave a seam through its motifs.
part of design

// Whether a cut may move the ground. If not, it only changes by whole repeats.
pub type Cutting =
  | possible
  | needs_both_repeats  // The ground repeats only one way, or not at all.
  | would_leave(Seam)

pub table Seam | reason: Str {
  at_border    | "its motifs run on into a border line"
  at_corner    | "some of it lies behind or between the parts of a corner piece"
}

fn ground_cutting(
  chart: Chart,
  field: Field,
  row_stripes: [Stripe?],
  column_stripes: [Stripe?],
) -> Cutting {
  if not field.ground.repeats_both_ways() { return :needs_both_repeats }
  bare = field.ground.bare_wool() else return :possible  // A plain ground has no motifs to tear.
  if runs_into_border(chart, field, bare, row_stripes, column_stripes) {
    return :would_leave(:at_border)
  }

  if shows_on_outline(chart, field, bare) or shows_inside_corner(chart, field) {
    return :would_leave(:at_corner)
  }

  :possible
}

fn runs_into_border(
  chart: Chart,
  field: Field,
  bare: Knot,
  row_stripes: [Stripe?],
  column_stripes: [Stripe?],
) -> Bool {
  Field { rows, columns, ground, .. } = field
  Dimensions { width, length } = chart.size
  runs_into_end = [rows.start - 1, rows.end].any(y => {
    some(some(stripe)) = row_stripes.get(y) else return false
    stripe.has_motifs(columns, ground.across, width, x => motif_knot(chart, ground, bare, x, y))
  })

  runs_into_side = [columns.start - 1, columns.end].any(x => {
    some(some(stripe)) = column_stripes.get(x) else return false
    stripe.has_motifs(rows, ground.along, length, y => motif_knot(chart, ground, bare, x, y))
  })

  runs_into_end or runs_into_side
}

// Returns the chart's knot, if it's the one that a motif of the ground would put there.
fn motif_knot(chart: Chart, ground: Ground, bare: Knot, x: Size, y: Size) -> Knot? {
  knot = chart.rows[y][x]
  if knot != bare and ground.matches(chart, x, y) { knot } else { none }
}

// Says whether the line next to one side of the field has a knot of the ground's motifs. It could
// match one by chance, so it has to have it in every copy of the ground's repeat between its
// corners, and not just by being plain in that wool.
fn Stripe.has_motifs(
  self,
  side: Span,
  ground: Repeat,
  extent: Extent,
  motif_at: fn(Size) -> Knot?,
) -> Bool {
  var is_missing = List.filled(ground.phase_count(extent), false)
  Span { start, end } = @span.overlap(side)
  for at in start..end {
    is_centerpiece = @centerpiece is some(piece) and piece.span(extent).has(at)
    if motif_at(at) is none and not is_centerpiece { is_missing[ground.phase(at, extent)] = true }
  }

  any at in side.start..side.end {
    motif_at(at) is some(knot) and not is_missing[ground.phase(at, extent)] and @unit != [knot]
  }
}

// A corner piece takes in all the knots between it and its corner, so unless it's solid, part of
// its outline is ground. But an outline that's drawn in a motif's wool can match that by chance.
fn shows_on_outline(chart: Chart, field: Field, bare: Knot) -> Bool {
  var like_ground = Set<Knot>(), unlike_ground = Set<Knot>()
  for (x, y) in field.outlines(chart.size.length) {
    edit wools = if field.ground.matches(chart, x, y) { like_ground } else { unlike_ground }
    wools.add(chart.rows[y][x])
  }

  like_ground.has(bare) or not unlike_ground.has_all(like_ground)
}

// Says whether a corner piece has three knots by three of the ground's pattern, as a hollow one
// does.
fn shows_inside_corner(chart: Chart, field: Field) -> Bool {
  Field { rows, columns, ground, clearing } = field
  any y in rows.start..rows.end - 2 {
    // Of three rows, the one that's nearest the middle has the narrowest corner pieces.
    open = clearing[y..y + 3].max_by(span => span.size()) else panic("there are three")
    (any x in columns.start..open.start - 2 { is_patch_of_pattern(chart, ground, x, y) })
      or any x in open.end..columns.end - 2 { is_patch_of_pattern(chart, ground, x, y) }
  }
}

fn is_patch_of_pattern(chart: Chart, ground: Ground, left: Size, top: Size) -> Bool {
  (every y in top..top + 3 {
    every x in left..left + 3 { ground.matches(chart, x, y) }
  })
    and any y in top..top + 3 {
      any x in left..left + 3 { chart.rows[y][x] != chart.rows[top][left] }
    }
}
