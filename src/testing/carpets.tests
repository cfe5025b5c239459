// Takes charts apart and resizes them, for the tests that don't need the whole command.
import ../chart { Knot }
import ../chart_file
import ../design { Design }
import ../geometry { Dimensions }
import ../repeat { Cuts }
import ../report
import ../resize { Resized }
import ../sizes { nearest }
import ../weaving { letters }
import ./workshop { Pattern }

pub fn design_of(text: Str) -> Design { Design(chart_file.parse(text).chart) }

pub fn rows_of(carpet: Resized) -> List<List<Knot>> {
  List.filled_by(carpet.size.length, y => carpet.row(y))
}

pub fn drawing_of(rows: [List<Knot>]) -> Text { rows.map(row => letters(row)).join("\n") }

// Returns none if the size doesn't fit.
pub fn resized(text: Str, width: Int, length: Int, cuts: Cuts = :forbidden) -> Text? {
  design = design_of(text)
  drawing_of(rows_of(try Resized.of(design, Dimensions { width, length }, cuts)))
}

pub fn nearest_rows(
  design: Design,
  order: Dimensions,
  cuts: Cuts = :forbidden,
) -> List<List<Knot>> {
  size = nearest(design, order, 1, cuts)[0]
  rows_of(Resized.of(design, size, cuts) else panic("what's offered fits"))
}

// What a chart's settings say of its design.
pub type Stating = nothing | field | field_and_repeat

// Draws a carpet around a field of this size, and expects a larger one to be the designer's too.
pub fn expect_as_designed(
  pattern: Pattern,
  field_width: Int,
  field_length: Int,
  stating: Stating = :nothing,
) {
  field = "field: {field_width}x{field_length}\n"
  repeat = "repeat: {pattern.ground.rows[0].size}x{pattern.ground.rows.size}\n"
  settings: Text = match stating {
    :nothing => ""
    :field => field
    :field_and_repeat => field + repeat
  }

  borders = 2 * pattern.border_depth()
  (width, length) = (field_width + borders, field_length + borders)
  (across, along) = pattern.steps()
  expect resized(settings + pattern.draw(width, length), width + across, length + along)
    == pattern.draw(width + across, length + along)
}

// Whatever is made of an odd chart, nothing panics, no knot is invented, and no medallion or mirror
// line is lost.
pub fn expect_sound(text: Str, settings: Str = "") {
  design = design_of(settings + text)
  _ = report.describe(design, none)
  Dimensions { width, length } = design.chart.size
  expect resized(settings + text, width, length) == text

  small = Dimensions { width: 1, length: 1 }
  larger = Dimensions { width: width + 9, length: length + 9 }
  double = Dimensions { width: 2 * width, length: 2 * length }
  for (order, cuts) in [
    (small, Cuts.forbidden),
    (larger, Cuts.forbidden),
    (double, Cuts.forbidden),
    (small, Cuts.allowed),
    (larger, Cuts.allowed),
  ] {
    rows = nearest_rows(design, order, cuts)
    drawn = design.chart.rows
    if drawn == drawn.reversed() { expect rows == rows.reversed() }
    if drawn.all(row => row == row.reversed()) { expect rows.all(row => row == row.reversed()) }

    knots = rows.flat_map(row => row)
    expect Set.of(text.char_list()).has_all(Set.of(knots))
    expect knots.filter(knot => knot is 'A'..='Z') == text.char_list().filter(c => c is 'A'..='Z')
  }
}

// How many knots wider or longer an order is than its chart.
pub type Change = Int where -16 <= it <= 40
