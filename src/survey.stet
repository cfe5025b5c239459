// Finds the repeat of each row and column of a chart, and with those, where its borders give way
// to its field.
part arches

import ./chart { Chart, Knot, marked_span }
import ./field { Field }
import ./field_search { ground_reach, likeliest_field }
import ./geometry { Span }
import ./ground { Ground }
import ./runs { Run, best_run }

// A row or a column, and its own repeat if it has one.
pub data Line { knots: List<Knot>, run: Run? }

pub data Survey { chart: Chart, rows: List<Line>, columns: List<Line> }

pub fn Survey.new(take chart: Chart) -> Survey {
  rows = chart.rows.map(row => surveyed(row))
  columns = chart.columns().map(column => surveyed(column))
  Survey { chart, rows, columns }
}

// A line through the medallion is given no run, so that it's never taken for a border.
fn surveyed(knots: [Knot]) -> Line {
  Line { knots, run: if marked_span(knots).is_empty() { best_run(knots) } else { none } }
}

// No other field is tried for a deep arch, since any that fits it would stretch it too.
pub fn Survey.find_field(self) -> Field? {
  field = try likeliest_field(@chart, ground => @field_of(ground))
  if @has_deep_arch(field) { none } else { field }
}

// The field reaches as far from the middle as the ground does. But a border can match the ground
// there by chance, so it also ends at any line that has a repeat of its own.
fn Survey.field_of(self, take ground: Ground) -> Field? {
  size = @chart.size
  reach = ground_reach(@chart, ground)
  middle = Span.middle(size.length)
  waist = reach[middle.start].overlap(reach[middle.end - 1])
  if waist.is_empty() { return none }

  spine = middle.grown(size.length, y => not reach[y].is_empty())
  rows = middle.grown(size.length, y => {
    spine.has(y) and not @rows[y].repeats_unlike(waist, x => ground.knot(size, x, y))
  })

  columns = Span.middle(size.width).grown(size.width, x => {
    waist.has(x) and not @columns[x].repeats_unlike(spine, y => ground.knot(size, x, y))
  })

  if ground.across is not :once and not is_framed(@rows, rows) { return none }
  if ground.along is not :once and not is_framed(@columns, columns) { return none }
  Field { rows, columns, ground, clearing: reach.map(span => span.overlap(columns)) }
}

// A line of the field can also repeat by chance, with a few knots of a corner piece or a border.
// So its own repeat only counts if, within the field, it goes a whole period beyond the ground and
// is drawn twice. Two corner pieces with one gap between them fall short of that.
fn Line.repeats_unlike(self, field: Span, ground: fn(Size) -> Knot) -> Bool {
  run = @run else return false
  extent = @knots.size
  like_ground = Span.middle(extent).grown(extent, at => @knots[at] == ground(at))
  period = run.repeat.phase_count(extent)
  run.span.overlap(field).size() >= max(like_ground.size(), period) + period
}

// If the line just outside the field doesn't repeat, it was no border that stopped the ground. It
// may be a pendant that wasn't marked, which resizing would tear from its medallion.
fn is_framed(lines: [Line], field: Span) -> Bool {
  [field.start - 1, field.end].all(at => not (lines.get(at) is some(line) and line.run is none))
}
