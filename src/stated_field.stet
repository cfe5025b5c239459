// Finds the ground of a field that the chart states.
import ./chart { Chart, Stated }
import ./copies { each_copy }
import ./evidence { evidence }
import ./field { Field }
import ./field_search { ground_reach, likeliest_field }
import ./geometry { Dimensions, Extent, Span }
import ./ground { Ground }
import ./left_out_motifs { leaves_out_motifs }
import ./plausibility { is_sound }
import ./repeat { Repeat }
import ./survey { Survey }

pub data UnfollowedRepeat {}

// A field that's stated without a repeat may have no ground, and then the chart isn't resized.
pub spec fn is_as_stated(field: Field, stated: Stated, carpet: Dimensions) -> Bool {
  is_in_place = field.columns.size() == stated.field.width
    and field.rows.size() == stated.field.length
    and field.columns.is_symmetric(carpet.width)
    and field.rows.is_symmetric(carpet.length)

  match stated.repeat {
    some(periods) => is_in_place and has_periods(field.ground, periods)
    none => is_in_place or field.ground.is_rigid()
  }
}

spec fn is_whole(field: Field, size: Dimensions) -> Bool {
  field.rows == Span.whole(size.length) and field.columns == Span.whole(size.width)
}

spec fn has_periods(ground: Ground, periods: Dimensions) -> Bool {
  (ground.across == :running(periods.width) or ground.across == :mirrored(periods.width))
    and (ground.along == :running(periods.length) or ground.along == :mirrored(periods.length))
}

pub fn stated_field(survey: Survey, stated: Stated) -> Field {
  claim if succeeds {
    is_as_stated(result, stated, survey.chart.size)
  } else {
    stated.repeat is not none
  }

  if stated.repeat is not none {
    return read_inside(survey.chart, stated) else fail UnfollowedRepeat {}
  }

  found = field_found_at(survey, stated.field) else {
    return read_inside(survey.chart, stated) else Field.rigid(survey.chart)
  }

  // Stating the field that's found anyway mustn't change the carpet. But if a border kept its
  // ground from repeating one way, that's lifted.
  if not found.ground.repeats_both_ways()
      and read_inside(survey.chart, stated) is some(freed)
      and (stated.centerpiece_sizes is not none or weaves_like(freed, found)) {
    return freed
  }

  found
}

// Returns the field that's found with nothing stated, if it's centered and has this size.
fn field_found_at(survey: Survey, size: Dimensions) -> Field? {
  field = try survey.find_field()
  is_there = field.rows == Span.centered(size.length, survey.chart.size.length)
    and field.columns == Span.centered(size.width, survey.chart.size.width)
  if is_there { field } else { none }
}

// Says whether another reading of this field gives the same carpets, in the sizes that it has. With
// the same corner pieces and repeat, they agree with the chart, and so with each other, at every
// point in that repeat.
fn weaves_like(field: Field, other: Field) -> Bool {
  (other.ground.across is :once or other.ground.across == field.ground.across)
    and (other.ground.along is :once or other.ground.along == field.ground.along)
    and field.clearing[field.rows.start..field.rows.end]
      == other.clearing[field.rows.start..field.rows.end]
}

// Cuts the field out and searches it by itself, so the borders have no say in it.
fn read_inside(chart: Chart, stated: Stated) -> Field? {
  claim if result is some(field) { is_as_stated(field, stated, chart.size) }

  inside = chart.cropped(stated.field)
  field = try match stated.repeat {
    some(periods) => best_reading(inside, periods)
    none => likeliest_filling(inside)
  }

  if leaves_out_motifs(field, inside) { none } else { field.centered_in(chart.size) }
}

// Discovers the ground of a chart that's all field.
fn likeliest_filling(chart: Chart) -> Field? {
  claim if result is some(field) { is_whole(field, chart.size) }

  likeliest_field(chart, ground => filling(chart, ground))
}

// Finds out whether a stated repeat turns at the middle. A tie goes to the one that runs straight.
fn best_reading(chart: Chart, periods: Dimensions) -> Field? {
  claim if result is some(field) {
    is_whole(field, chart.size) and has_periods(field.ground, periods)
  }

  var fields = List<Field>()
  for across in readings(periods.width, chart.size.width) {
    for along in readings(periods.length, chart.size.length) {
      if field_with(chart, across, along) is some(field) { fields.push(field) }
    }
  }

  Dimensions { width, length } = chart.size
  fullest = try fields.min_by(field => -field.open_knots())
  has_corners = fullest.open_knots() < width * length

  // Where each half shows under two repeats, a turning one can take in part of a corner piece, and
  // so seem to explain more. But a corner piece that stands out all along its outline is a real
  // one.
  if has_corners and width < 4 * periods.width and length < 4 * periods.length {
    fields.first_where(field => has_outlined_corners(field, chart)) else fullest
  } else {
    fullest
  }
}

// Says whether each knot of a corner piece that touches the ground differs from the ground there.
fn has_outlined_corners(field: Field, chart: Chart) -> Bool {
  field.outlines(chart.size.length).all(((x, y)) => not field.ground.matches(chart, x, y))
}

// A repeat can only turn if each half has room for a whole one.
fn readings(period: Extent, extent: Extent) -> List<Repeat> {
  if period <= (extent + 1) / 2 {
    [:running(period), :mirrored(period)]
  } else {
    [:running(period)]
  }
}

// Of the grounds with these repeats, keeps the one that leaves the smallest corner pieces.
fn field_with(chart: Chart, across: Repeat, along: Repeat) -> Field? {
  claim if result is some(field) {
    is_whole(field, chart.size) and field.ground.across == across and field.ground.along == along
  }

  var best: Field? = none
  each_copy(chart, across, along, ground => {
    field = filling(chart, ground) else return
    if best is some(other) and other.open_knots() >= field.open_knots() { return }
    if is_sound(field, chart) and evidence(field, chart) is not none { best = field }
  })

  best
}

// Returns the whole chart as a field, if all but its corners are this ground or the medallion.
fn filling(chart: Chart, take ground: Ground) -> Field? {
  (rows, columns) = (Span.whole(chart.size.length), Span.whole(chart.size.width))
  clearing = ground_reach(chart, ground)
  middle = Span.middle(chart.size.length)
  if clearing[middle.start..middle.end].any(span => span != columns) { return none }
  if clearing.any(span => span.is_empty()) { return none }
  Field { rows, columns, ground, clearing }
}
