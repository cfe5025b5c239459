// Charts that have no one right reading. Whichever is used, the carpet has to be sound.
import ./chart_file
import ./geometry { Dimensions }
import ./testing/carpets { design_of, expect_sound }
import ./testing/grids { grid, text_of }
import ./testing/untidy_charts { untidy_chart }
import ./testing/workshop { Pattern }

test "a mirrored field isn't taken for a repeat that runs one way" {
  // Around the medallion, these rows can also be read as "bba" again and again.
  expect_sound("kkkk\nkbbk\nkaak\nkbbk\nkMMk\nkMMk\nkbbk\nkaak\nkbbk\nkkkk")
}

test "a cramped field isn't filled with a lopsided tile" {
  expect_sound("""
    bccccccccccb
    ckkkkkkkkkkc
    ckbsbssbsbkc
    cktusMMsutkc
    ckstABBAtskc
    ckstABBAtskc
    cktusMMsutkc
    ckbsbssbsbkc
    ckkkkkkkkkkc
    bccccccccccb
    """)
}

test "no knot is made up for a part of the ground that the medallion hides" {
  expect_sound("kkkkk\nkaMak\nbMMMk\nkMMMk\nkMMMk\nkMMMk\nbMMMk\nkaMak\nkkkkk")
  expect_sound("babbabbab\naZaaaaaZa\nbabbabbab\nbabbabbab\naZaaaaaZa\nbabbabbab")
}

test "a chart with slips in it is handled soundly" (seed: u64, slips: [(u16, Bool); 3]) {
  var bytes = Pattern(seed).draw(40, 41).into_bytes()
  for (place, is_capital) in slips {
    at = Int(place) * 97 % bytes.size
    if bytes[at] != '\n' {
      bytes[at] = if is_capital { 'Z' } else { 'z' }
    }
  }

  expect_sound(bytes.utf8_lossy())
}

test "an untidy chart is handled soundly" (seed: u64) { expect_sound(untidy_chart(seed)) }

test "every tiny chart is handled soundly" {
  (width, length) = each((1, 1), (1, 6), (6, 1), (2, 2), (2, 3), (4, 2))
  for number in 0..3.pow(width * length) {
    expect_sound(text_of(grid(width, length, (x, y) => "abM"[number / 3.pow(y * width + x) % 3])))
  }
}

test "whatever is stated of an untidy chart, it's used soundly or refused" (
  seed: u64,
  depths: (u8, u8),
  periods: (u8, u8)?,
) {
  text = untidy_chart(seed)
  Dimensions { width, length } = chart_file.parse(text).chart.size
  (left, top) = (Int(depths.0) % ((width + 1) / 2), Int(depths.1) % ((length + 1) / 2))
  repeat = periods.map(drawn => (1 + Int(drawn.0) % 12, 1 + Int(drawn.1) % 12))
  var settings = "field: {width - 2 * left}x{length - 2 * top}\n"
  if repeat is some((across, along)) { settings += "repeat: {across}x{along}\n" }

  field = design_of(settings + text).field catch _ { return }
  expect_sound(text, settings)
  if repeat is none and field.ground.is_rigid() { return }
  expect (field.columns.start, field.columns.end) == (left, width - left)
  expect (field.rows.start, field.rows.end) == (top, length - top)
  if repeat is some(stated) {
    expect (field.ground.tile[0].size, field.ground.tile.size) == stated
  }
}

test "an untidy chart with centerpieces is handled soundly" (
  seed: u64,
  depths: (u8, u8),
  insets: (u8, u8),
) {
  text = untidy_chart(seed)
  Dimensions { width, length } = chart_file.parse(text).chart.size
  field_width = width - 2 * (Int(depths.0) % ((width + 1) / 2))
  field_length = length - 2 * (Int(depths.1) % ((length + 1) / 2))
  across = max(field_width - 2 * (Int(insets.0) % 12), 0)
  along = max(field_length - 2 * (Int(insets.1) % 12), 0)
  settings = "field: {field_width}x{field_length}\ncenterpiece: {across}x{along}\n"
  _ = chart_file.parse(settings + text) catch chart_file.Mistake {
    problem: :capital_outside_field,
    ..,
  } {
    return
  }

  expect_sound(text, settings)
}
