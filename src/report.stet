// Describes a carpet in words.
import ./chart { Chart }

pub fn describe(chart: Chart) -> List<Text> {
  [
    "Size: {chart.size} knots",
    "Mirror lines: {mirror_lines(chart)}",
    "Medallion: {medallion(chart)}",
  ]
}

fn mirror_lines(chart: Chart) -> Text {
  is_mirrored_across = chart.rows.all(row => row == row.reversed())
  is_mirrored_along = every y, row in chart.rows { row == chart.rows[chart.size.length - 1 - y] }
  match (is_mirrored_across, is_mirrored_along) {
    (true, true) => "left to right, and top to bottom"
    (true, false) => "left to right"
    (false, true) => "top to bottom"
    (false, false) => "none"
  }
}

fn medallion(chart: Chart) -> Text {
  rows = chart.medallion.filter(span => not span.is_empty())
  left = rows.map(span => span.start).min() else return "none marked"
  right = rows.map(span => span.end).max() else panic("it has a left edge")
  "{right - left}x{rows.size}, {rows.sum(span => span.size()).with_noun("knot")}"
}
