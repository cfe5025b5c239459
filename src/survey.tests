import ./chart_file
import ./testing/samples { prayer_rug }
import ./testing/workshop { Pattern }

fn field_in(text: Str) -> Field? { Survey(chart_file.parse(text).chart).find_field() }

const rug = """
  kkkkkkkkkkk
  kssrrrrrssk
  ksrrrPrrrsk
  krrrrWrrrrk
  krrQWYWrrrk
  krrrWYWrrrk
  krrrrWrrrrk
  krrrrrrrrrk
  krrrrrrrrrk
  ksrrrrrrrrk
  kkkkkkkkkkk
  """

test "finds the field and its corner pieces" {
  field = field_in(rug) else panic("it has a field")
  expect field.rows == Span { start: 1, end: 10 } and field.columns == field.rows
  expect field.clearing[1..10].map(span => span.start) == [3, 2, 1, 1, 1, 1, 1, 1, 2]
  expect field.clearing[1..10].map(span => span.end) == [8, 9, 10, 10, 10, 10, 10, 10, 10]
}

test "a border that matches the ground at its middle isn't part of the field" {
  field = field_in("""
    rbrbrbrbr
    brrrrrrrb
    rrrrrrrrr
    brrrrrrrb
    rbrbrbrbr
    """)
    else panic("it has a field")
  expect (field.rows, field.columns) == (Span { start: 1, end: 4 }, Span { start: 1, end: 8 })
}

test "a medallion that isn't all marked is never pulled apart" {
  expect field_in(rug.lower_ascii()) is none
  expect field_in(rug.replace("P", "p")) is none
  expect field_in(rug.replace("Q", "q")) is none
}

test "finds the field of a made-up carpet" (seed: u64, extra_width: u8, extra_length: u8) {
  pattern = Pattern(seed)
  depth = pattern.border_depth()
  (width, length) = (50 + Int(extra_width) % 16, 50 + Int(extra_length) % 16)
  field = field_in(pattern.draw(width, length)) else panic("it has a field")
  expect field.columns == Span { start: depth, end: width - depth }
  expect field.rows == Span { start: depth, end: length - depth }
  expect pattern.ground.rows.size % field.ground.tile.size == 0
  expect pattern.ground.rows[0].size % field.ground.tile[0].size == 0
}

test "a column of the field that repeats by chance isn't taken for a border" {
  expect field_in(Pattern(3895).draw(53, 50))?.columns == Span { start: 9, end: 44 }
}

test "the arch that arches.stet draws would pass for a field and its borders" {
  survey = Survey(chart_file.parse(prayer_rug(2)).chart)
  field = likeliest_field(survey.chart, ground => survey.field_of(ground)) else panic("it has one")
  expect (field.columns, field.rows) == (Span { start: 4, end: 11 }, Span { start: 2, end: 10 })
  expect survey.has_deep_arch(field)
}
