// Charts that state their field alone. stated_repeat.tests has those that state a repeat too.
import ./repeat { Cuts }
import ./report
import ./resize { Resized }
import ./sizes { nearest }
import ./testing/carpets { design_of, expect_as_designed, nearest_rows, resized, rows_of }
import ./testing/samples { cornered_mat, runner }
import ./testing/untidy_charts { untidy_chart }
import ./testing/workshop { Pattern }

test "a carpet with a stated field grows as its designer would draw it" (
  seed: u64,
  extra: (u8, u8),
) {
  expect_as_designed(Pattern(seed), 30 + Int(extra.0) % 16, 30 + Int(extra.1) % 16, :field)
}

test "a border in the field's own color keeps its depth if the field is stated" {
  chart = "field: 5x5\n" + "rrrrrrrrr\n".repeat(9)
  expect report.describe(design_of(chart), none).has("  2 deep, plain r")
  expect resized(chart, 5, 5) is not none and resized(chart, 4, 5) is none
}

test "a stated field can be a small part of the carpet" {
  border = "k".repeat(10)
  chart = "field: 4x2\n" + "{border}abab{border}\n".repeat(2)
  expect resized(chart, 26, 1) == "{border}ababab{border}"
}

test "a stated field that only repeats one way is resized that way" {
  chart = "field: 5x12\n{runner(3)}"
  expect resized(chart, 7, 22) == runner(5)
  expect every width in 8..40 { resized(chart, width, 14) is none }
}

test "a centerpiece next to a stated field only fixes its own direction" {
  signed = cornered_mat.replace("xabcabcabcy", "xabcazcabcy")
  expect resized(signed, 11, 11) is none
  expect resized("field: 9x7\n{signed}", 11, 11)
    == resized(cornered_mat, 11, 11)?.replace("xabcabcabcy", "xabcazcabcy")
  expect resized("field: 9x7\n{signed}", 17, 9) is none
}

test "if a stated field has no ground, no other field is tried" {
  design = design_of("field: 11x9\n{cornered_mat}")
  expect report.describe(design, none).last() == "Field: none found"
  expect nearest(design, Dimensions { width: 17, length: 11 }, 5, :forbidden) == [design.chart.size]
}

// Adds a line for the field that's found, and compares the carpets at sizes that fit both ways.
fn expect_same_if_stated(text: Str) {
  found = design_of(text)
  Dimensions { width, length } = found.chart.size
  (rows, columns) = (found.field.rows, found.field.columns)
  if not (rows.is_symmetric(length) and columns.is_symmetric(width)) { return }

  stated = design_of("field: {columns.size()}x{rows.size()}\n{text}")
  for cuts in Cuts.all {
    for size in nearest(found, Dimensions { width: width + 9, length: length + 9 }, 4, cuts) {
      carpet = Resized.of(stated, size, cuts) else continue
      expect rows_of(carpet) == nearest_rows(found, size, cuts)
    }
  }
}

test "stating the field that's found changes no knot of a sparse ground" (seed: u64) {
  (pattern, side) = Pattern.sparse(seed)
  expect_same_if_stated(pattern.draw(side + 2, side + 2))
}

test "stating the field that's found changes no knot of an untidy chart" (seed: u64) {
  expect_same_if_stated(untidy_chart(seed))
}

test "stating the field that's found still lets its ground be cut beside a signature" {
  // Without the line, the signature leaves the ground repeating only along, so it can't be cut.
  signed = """
    kkkkayşekkkk
    cabababababc
    dfgfgfgfgfgd
    chihihihihic
    dabababababd
    cfgfgfgfgfgc
    dhihihihihid
    cabababababc
    dfgfgfgfgfgd
    chihihihihic
    kkkkkkkkkkkk
    """
  expect design_of(signed).field.columns.size() == 10
  expect resized(signed, 12, 13, :allowed) is none
  expect resized("field: 10x9\n{signed}", 12, 13, :allowed) is not none
  expect_same_if_stated(signed)
}
