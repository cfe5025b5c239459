// Finds a chart's field: the rectangle inside the borders, which holds the ground, the medallion
// and a piece in each corner.
part arches, stated_field

import ./chart { Chart, Knot, Stated, marked_span }
import ./copies { each_copy }
import ./geometry { Dimensions, Extent, Span, halves, toward_middle }
import ./ground { Ground, Guess, likely_grounds, likely_repeats }
import ./repeat { Repeat }
import ./runs { Run, best_run, is_believable }

pub data Field {
  rows: Span,
  columns: Span,
  ground: Ground,
  // For each row of the chart that crosses the field, the columns between its corner pieces.
  clearing: List<Span>,
}

// Takes the whole chart as one motif, which only comes in the size that it's drawn at.
pub fn Field.rigid(chart: Chart) -> Field {
  columns = Span.whole(chart.size.width)
  Field {
    rows: Span.whole(chart.size.length),
    columns,
    ground: Ground { across: :once, along: :once, tile: chart.rows },
    clearing: List.filled(chart.size.length, columns),
  }
}

// A repeat that runs one way can match much of a mirrored field, with the rest of one half taken
// for corner pieces. But the knots that it added to a larger carpet would break the mirror line.
pub fn Field.keeps_mirror_lines(self, chart: Chart) -> Bool {
  (@is_mirrored_across(chart.size.width) or not chart.is_mirrored_across())
    and (@is_mirrored_along(chart.size.length) or not chart.is_mirrored_along())
}

fn Field.is_mirrored_across(self, width: Extent) -> Bool {
  Ground { across, along, tile } = @ground
  (rows, columns) = (along.phases_for(@rows), across.phases_for(@columns))
  @columns.is_symmetric(width)
    and every y in @rows.start..@rows.end { @clearing[y].is_symmetric(width) }
    and every y in rows.start..rows.end {
      every x in columns.start..columns.end { tile[y][x] == tile[y][across.opposite(x, width)] }
    }
}

fn Field.is_mirrored_along(self, length: Extent) -> Bool {
  Ground { across, along, tile } = @ground
  (rows, columns) = (along.phases_for(@rows), across.phases_for(@columns))
  @rows.is_symmetric(length)
    and every y in @rows.start..@rows.end { @clearing[y] == @clearing[length - 1 - y] }
    and every y in rows.start..rows.end {
      every x in columns.start..columns.end { tile[y][x] == tile[along.opposite(y, length)][x] }
    }
}

// A row or a column, and its own repeat if it has one.
pub data Line { knots: List<Knot>, run: Run? }

pub data Survey { chart: Chart, rows: List<Line>, columns: List<Line> }

pub fn Survey.new(take chart: Chart) -> Survey {
  rows = chart.rows.map(row => surveyed(row))
  columns = chart.columns().map(column => surveyed(column))
  Survey { chart, rows, columns }
}

// A line through the medallion is given no run, so that it's never taken for a border.
fn surveyed(knots: [Knot]) -> Line {
  Line { knots, run: if marked_span(knots).is_empty() { best_run(knots) } else { none } }
}

// No other field is tried for a deep arch, since any that fits it would stretch it too.
pub fn Survey.find_field(self) -> Field? {
  field = try likeliest_field(@chart, ground => @field_of(ground))
  if @has_deep_arch(field) { none } else { field }
}

// Tries each likely ground, and keeps the one that accounts for the most knots. `field_of` says
// where the field would lie if it had that ground. This and `best_field` are inline so that a
// caller's proof can see that the result is one of those.
inline fn likeliest_field(chart: Chart, field_of: fn(Ground) -> Field?) -> Field? {
  columns = chart.columns()
  (across, along) = (likely_repeats(chart.rows), likely_repeats(columns))
  if best_field(chart, across, along, field_of) is some(field) { return field }

  // A runner with a single file of motifs only repeats one way. That isn't tried around a
  // medallion, where it could hide a part that wasn't marked.
  if chart.has_medallion { return none }
  best_field(chart, [Guess.no_repeat(chart.rows)], along, field_of)
    else best_field(chart, across, [Guess.no_repeat(columns)], field_of)
}

inline fn best_field(
  chart: Chart,
  across: [Guess],
  along: [Guess],
  field_of: fn(Ground) -> Field?,
) -> Field? {
  var best: Field? = none, best_evidence = 0
  for across_guess in across {
    for along_guess in along {
      for ground in likely_grounds(chart, across_guess, along_guess) {
        field = field_of(ground) else continue
        if not field.is_plausible(chart) { continue }
        if field.evidence(chart) is some(evidence) and evidence > best_evidence {
          best = field
          best_evidence = evidence
        }
      }
    }
  }

  best
}

// The field reaches as far from the middle as the ground does. But a border can match the ground
// there by chance, so it also ends at any line that has a repeat of its own.
fn Survey.field_of(self, take ground: Ground) -> Field? {
  size = @chart.size
  reach = ground_reach(@chart, ground)
  middle = Span.middle(size.length)
  waist = reach[middle.start].overlap(reach[middle.end - 1])
  if waist.is_empty() { return none }

  spine = middle.grown(size.length, y => not reach[y].is_empty())
  rows = middle.grown(size.length, y => {
    spine.has(y) and not @rows[y].repeats_unlike(waist, x => ground.knot(size, x, y))
  })

  columns = Span.middle(size.width).grown(size.width, x => {
    waist.has(x) and not @columns[x].repeats_unlike(spine, y => ground.knot(size, x, y))
  })

  if ground.across is not :once and not is_framed(@rows, rows) { return none }
  if ground.along is not :once and not is_framed(@columns, columns) { return none }
  Field { rows, columns, ground, clearing: reach.map(span => span.overlap(columns)) }
}

// A line of the field can also repeat by chance, with a few knots of a corner piece or a border.
// So its own repeat only counts if, within the field, it goes a whole period beyond the ground and
// is drawn twice. Two corner pieces with one gap between them fall short of that.
fn Line.repeats_unlike(self, field: Span, ground: fn(Size) -> Knot) -> Bool {
  run = @run else return false
  extent = @knots.size
  like_ground = Span.middle(extent).grown(extent, at => @knots[at] == ground(at))
  period = run.repeat.phase_count(extent)
  run.span.overlap(field).size() >= max(like_ground.size(), period) + period
}

// For each row, returns the columns that are ground or medallion all the way from the middle.
// Whatever lies beyond any other knot belongs to a corner, even if it looks like ground.
fn ground_reach(chart: Chart, ground: Ground) -> List<Span> {
  Dimensions { width, length } = chart.size
  middle = Span.middle(width)
  var reach = List.filled(length, Span.whole(0))
  for half in halves(length) {
    var limit = Span.whole(width)
    for y in half {
      if any x in middle.start..middle.end { not is_open(chart, ground, x, y) } { break }
      reach[y] = middle.grown(width, x => limit.has(x) and is_open(chart, ground, x, y))
      limit = reach[y]
    }
  }

  reach
}

fn is_open(chart: Chart, ground: Ground, x: Size, y: Size) -> Bool {
  chart.medallion[y].has(x) or ground.matches(chart, x, y)
}

fn Field.is_plausible(self, chart: Chart) -> Bool {
  (@ground.across is :once or is_believable(@ground.across, @columns, chart.size.width))
    and (@ground.along is :once or is_believable(@ground.along, @rows, chart.size.length))
    and @shows_each_lines_repeat(chart.size)
    and @is_sound(chart)
}

// The rules on corner pieces and mirror lines, which a stated repeat has to keep too.
fn Field.is_sound(self, chart: Chart) -> Bool {
  // With less, the "ground" is only the gaps between a real ground's motifs.
  3 * @open_knots() >= @rows.size() * @columns.size()
    and @keeps_mirror_lines(chart)
    and every y, medallion in chart.medallion {
      medallion.is_empty() or @has_room(y, medallion.start, medallion.end)
    }
}

// Counts the knots that aren't in a corner piece.
fn Field.open_knots(self) -> Int { @clearing[@rows.start..@rows.end].sum(span => span.size()) }

// Lists the column and the row of each knot of a corner piece that touches the ground.
pub fn Field.outlines(self, length: Extent) -> List<(Size, Size)> {
  var places = List<(Size, Size)>()
  for y in @rows.start..@rows.end {
    (open, inner) = (@clearing[y], @clearing[toward_middle(y, length)])
    for x in max(min(inner.start, open.start - 1), @columns.start)..open.start {
      places.push((x, y))
    }

    for x in open.end..min(max(inner.end, open.end + 1), @columns.end) { places.push((x, y)) }
  }

  places
}

// In a ground that only repeats one way, each line has knots of its own, so it has to show that
// they repeat. Otherwise a border's centerpiece passes for ground, and the rest of that border for
// corner pieces. The field's outermost lines show the least.
fn Field.shows_each_lines_repeat(self, size: Dimensions) -> Bool {
  if @ground.across is :once {
    [@columns.start, @columns.end - 1].all(x => {
      open = Span.middle(size.length).grown(size.length, y => @rows.has(y) and @clearing[y].has(x))
      is_believable(@ground.along, open, size.length)
    })
  } else if @ground.along is :once {
    [@rows.start, @rows.end - 1].all(y => is_believable(@ground.across, @clearing[y], size.width))
  } else {
    true
  }
}

// If the line just outside the field doesn't repeat, it was no border that stopped the ground. It
// may be a pendant that wasn't marked, which resizing would tear from its medallion.
fn is_framed(lines: [Line], field: Span) -> Bool {
  [field.start - 1, field.end].all(at => not (lines.get(at) is some(line) and line.run is none))
}

// Says whether a row can hold a medallion with these edges. It may touch a border, but needs a
// knot of ground between it and a corner piece, or the two couldn't be told apart.
pub fn Field.has_room(self, row: Size, left: Int, right: Int) -> Bool {
  Span { start, end } = @clearing[row]
  @rows.has(row)
    and (left > start or left == start == @columns.start)
    and (right < end or right == end == @columns.end)
}

// Counts the knots of ground beyond the first repeat of each row, and again of each column. So a
// long repeat costs something in every line, and can't win just by taking in a line of the border.
// Returns none if part of the tile is never seen, since a larger carpet would then have knots that
// were made up.
fn Field.evidence(self, chart: Chart) -> Int? {
  Dimensions { width, length } = chart.size
  var seen = @ground.tile.map(row => List.filled(row.size, false))
  var in_row = List.filled(length, 0), in_column = List.filled(width, 0)
  for y in @rows.start..@rows.end {
    edit seen_in_row = seen[@ground.along.phase(y, length)]
    for x in @clearing[y].start..@clearing[y].end {
      if chart.medallion[y].has(x) { continue }
      seen_in_row[@ground.across.phase(x, width)] = true
      in_row[y] += 1
      in_column[x] += 1
    }
  }

  is_complete = every y in @rows.start..@rows.end {
    every x in @columns.start..@columns.end {
      seen[@ground.along.phase(y, length)][@ground.across.phase(x, width)]
    }
  }

  if not is_complete { return none }
  in_row.sum(knots => max(knots - @ground.across.phase_count(width), 0))
    + in_column.sum(knots => max(knots - @ground.along.phase_count(length), 0))
}
