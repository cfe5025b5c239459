// Describes a carpet in words.
import ./borders { Border, borders_of }
import ./chart { Chart }
import ./design { Design, Stripe }
import ./field { Field }
import ./geometry { Dimensions, Extent, Span }
import ./order { Density, measured }
import ./repeat { Repeat }

pub fn describe(design: Design, density: Density?) -> List<Text> {
  chart = design.chart
  var overview: List<Text> = [
    "Size: {measured(chart.size, density)}",
    "Mirror lines: {mirror_lines(chart)}",
    "Medallion: {medallion(chart)}",
  ]

  if chart.stated?.centerpiece_sizes is some(sizes) {
    overview.push("Centerpiece: {sizes.across}x{sizes.along}")
  }

  overview + field_lines(design.field, chart.size.length) + border_lines(design)
}

fn mirror_lines(chart: Chart) -> Text {
  match (chart.is_mirrored_across(), chart.is_mirrored_along()) {
    (true, true) => "left to right, and top to bottom"
    (true, false) => "left to right"
    (false, true) => "top to bottom"
    (false, false) => "none"
  }
}

fn medallion(chart: Chart) -> Text {
  rows = chart.medallion.filter(span => not span.is_empty())
  left = rows.map(span => span.start).min() else return "none marked"
  right = rows.map(span => span.end).max() else panic("it has a left edge")
  top = chart.medallion.find_where(span => not span.is_empty()) else panic("it has a row")
  bottom = chart.medallion.find_last_where(span => not span.is_empty()) else panic("it has a row")
  "{right - left}x{bottom - top + 1}, {rows.sum(span => span.size()).with_noun("knot")}"
}

fn field_lines(field: Field, length: Extent) -> List<Text> {
  Field { rows, columns, ground, clearing } = field
  if ground.is_rigid() { return ["Field: none found"] }

  top = clearing[rows.start..length / 2]
  bottom = clearing[length / 2..rows.end]
  [
    "Field: {columns.size()}x{rows.size()}",
    "  across: {repeats(ground.across)}",
    "  along: {repeats(ground.along)}",
    "  top corner pieces: {corner_pieces(top, columns)}",
    "  bottom corner pieces: {corner_pieces(bottom, columns)}",
  ]
}

fn corner_pieces(clearing: [Span], columns: Span) -> Text {
  left = corner_piece(clearing.map(span => span.start - columns.start))
  right = corner_piece(clearing.map(span => columns.end - span.end))
  if left == right { left } else { "{left} at the left, {right} at the right" }
}

fn corner_piece(row_widths: [Int]) -> Text {
  width = row_widths.filter(each => each > 0).max() else return "none"
  "{width}x{row_widths.count(each => each > 0)}"
}

fn border_lines(design: Design) -> List<Text> {
  Dimensions { width, length } = design.chart.size
  Field { rows, columns, .. } = design.field
  sides = [
    ("top", side_lines(design.row_stripes[..rows.start], width)),
    ("bottom", side_lines(design.row_stripes[rows.end..].reversed(), width)),
    ("left", side_lines(design.column_stripes[..columns.start], length)),
    ("right", side_lines(design.column_stripes[columns.end..].reversed(), length)),
  ]

  // Sides that are alike are described once.
  var names = Map<List<Text>, List<Text>>()
  for (name, lines) in sides {
    if not lines.is_empty() { names.get_or_insert(lines, []).push(name) }
  }

  var report = List<Text>()
  for lines, alike in names {
    report.push("Borders ({alike.join(", ")}), from the outside in:")
    report.extend(lines)
  }

  report
}

fn side_lines(stripes: [Stripe?], extent: Extent) -> List<Text> {
  borders_of(stripes.filter_map(stripe => stripe), extent).map(border => border_line(border))
}

fn border_line(border: Border) -> Text {
  pattern = if border.plain_color is some(color) { "plain {color}" } else { repeats(border.repeat) }
  var line = "  {border.depth} deep, {pattern}"
  if border.corner_reach > 0 { line += ", starting {border.corner_reach} from the edge" }
  line
}

fn repeats(repeat: Repeat) -> Text {
  match repeat {
    :once => "doesn't repeat"
    :running(1) => "plain"
    :running(period) => "repeats every {period}"
    :mirrored(period) => "repeats every {period} and turns at the middle"
  }
}
