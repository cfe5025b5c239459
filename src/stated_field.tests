// Charts that state their field alone. stated_repeat.tests has those that state a repeat too.
import server/scenarios { CommandResult, read_file, run_command }
import ./main { with_tool }
import ./repeat { Cuts }
import ./report
import ./resize { Resized }
import ./sizes { nearest }
import ./testing/carpets { design_of, expect_as_designed, nearest_rows, resized, rows_of }
import ./testing/samples { cornered_mat, guls, runner }
import ./testing/untidy_charts { untidy_chart }
import ./testing/workshop { Pattern }

test "a carpet with a stated field grows as its designer would draw it" (
  seed: u64,
  extra: (u8, u8),
) {
  expect_as_designed(Pattern(seed), 30 + Int(extra.0) % 16, 30 + Int(extra.1) % 16, :field)
}

test "a border in the field's own color keeps its depth if the field is stated" {
  chart = "field: 5x5\n" + "rrrrrrrrr\n".repeat(9)
  expect report.describe(design_of(chart), none).has("  2 deep, plain r")
  expect resized(chart, 5, 5) is not none and resized(chart, 4, 5) is none
}

test "a stated field can be a small part of the carpet" {
  border = "k".repeat(10)
  chart = "field: 4x2\n" + "{border}abab{border}\n".repeat(2)
  expect resized(chart, 26, 1) == "{border}ababab{border}"
}

test "a stated field that only repeats one way is resized that way" {
  chart = "field: 5x12\n{runner(3)}"
  expect resized(chart, 7, 22) == runner(5)
  expect every width in 8..40 { resized(chart, width, 14) is none }
}

test "a centerpiece next to a stated field only fixes its own direction" {
  signed = cornered_mat.replace("xabcabcabcy", "xabcazcabcy")
  expect resized(signed, 11, 11) is none
  expect resized("field: 9x7\n{signed}", 11, 11)
    == resized(cornered_mat, 11, 11)?.replace("xabcabcabcy", "xabcazcabcy")
  expect resized("field: 9x7\n{signed}", 17, 9) is none
}

test "if a stated field has no ground, no other field is tried" {
  design = design_of("field: 11x9\n{cornered_mat}")
  expect report.describe(design, none).last() == "Field: none found"
  expect nearest(design, Dimensions { width: 17, length: 11 }, 5, :forbidden) == [design.chart.size]
}

// Adds a line for the field that's found, and compares the carpets at sizes that fit both ways.
fn expect_same_if_stated(text: Str) {
  found = design_of(text)
  Dimensions { width, length } = found.chart.size
  (rows, columns) = (found.field.rows, found.field.columns)
  if not (rows.is_symmetric(length) and columns.is_symmetric(width)) { return }

  stated = design_of("field: {columns.size()}x{rows.size()}\n{text}")
  for cuts in Cuts.all {
    for size in nearest(found, Dimensions { width: width + 9, length: length + 9 }, 4, cuts) {
      carpet = Resized.of(stated, size, cuts) else continue
      expect rows_of(carpet) == nearest_rows(found, size, cuts)
    }
  }
}

test "stating the field that's found changes no knot of a sparse ground" (seed: u64) {
  (pattern, side) = Pattern.sparse(seed)
  expect_same_if_stated(pattern.draw(side + 2, side + 2))
}

test "stating the field that's found changes no knot of an untidy chart" (seed: u64) {
  expect_same_if_stated(untidy_chart(seed))
}

test "stating the field that's found still lets its ground be cut beside a signature" {
  // Without the line, the signature leaves the ground repeating only along, so it can't be cut.
  signed = """
    kkkkayşekkkk
    cabababababc
    dfgfgfgfgfgd
    chihihihihic
    dabababababd
    cfgfgfgfgfgc
    dhihihihihid
    cabababababc
    dfgfgfgfgfgd
    chihihihihic
    kkkkkkkkkkkk
    """
  expect design_of(signed).field.columns.size() == 10
  expect resized(signed, 12, 13, :allowed) is none
  expect resized("field: 10x9\n{signed}", 12, 13, :allowed) is not none
  expect_same_if_stated(signed)
}

test "a patch of the field's color outside a stated field is the border's" with scenarios {
  chart = "field: 11x9\nkkkkkkkkkkkkkkk\nkbbbbbrrrbbbbbk\n"
    + "kbrrrrrrrrrrrbk\n".repeat(9)
    + "kbbbbbbbbbbbbbk\nkkkkkkkkkkkkkkk\n"
  offer = """
    21x17 knots doesn't fit. The nearest sizes are:
      15x17 knots: 6 narrower
      15x16 knots: 6 narrower, 1 shorter
    The width can't change, because row 2 from the top doesn't repeat.
    """
  with_tool(() => {
    expect run_command("sizes - 21x17 -n 2", input: chart) == CommandResult { stdout: "{offer}\n" }
    expect run_command("inspect -", input: chart).stdout.contains("\nField: 11x9\n")
  })
}

test "every command refuses a field that can't be centered, and writes nothing" with scenarios {
  command = each("inspect -", "sizes - 21x21", "resize - 21x21 -o new", "unfold - -o new")
  complaint = "carpet: line 2: the field can't be centered in the whole carpet, which is 15x15\n"
  with_tool(() => {
    expect run_command(command, input: "# Two guls each way\nfield: 12x13\n{guls(2, 2)}")
      == CommandResult { exit_code: 2, stderr: complaint }
    expect read_file("new") is none
  })
}

test "stating the field that's found doesn't lose a sparse ground" with scenarios {
  chart = """
    mirror right: shared
    mirror down: shared
    kkkkkkkkkkkk
    krwrrrrwrrrr
    krrrrrrrrrrW
    krrrrrrrrrWY
    krrrrrrrrWYY
    krrrrrrrWYYY
    krwrrrrWYYYY
    krrrrrWYYYYY
    krrrrWYYYYYY
    krrrWYYYYYYY
    krrWYYYYYYYY
    krWYYYYYYYYY
    """
  wanted = """
    mirror right: shared
    mirror down: shared
    kkkkkkkkkkkkkkkkk
    krwrrrrwrrrrwrrrr
    krrrrrrrrrrrrrrrr
    krrrrrrrrrrrrrrrr
    krrrrrrrrrrrrrrrr
    krrrrrrrrrrrrrrrr
    krwrrrrwrrrrwrrrr
    krrrrrrrrrrrrrrrW
    krrrrrrrrrrrrrrWY
    krrrrrrrrrrrrrWYY
    krrrrrrrrrrrrWYYY
    krwrrrrwrrrrWYYYY
    krrrrrrrrrrWYYYYY
    krrrrrrrrrWYYYYYY
    krrrrrrrrWYYYYYYY
    krrrrrrrWYYYYYYYY
    krwrrrrWYYYYYYYYY
    """
  settings = each("", "field: 21x21\n", "field: 21x21\ncenterpiece: 1x1\n")
  with_tool(() => {
    expect run_command("resize - 33x33", input: settings + chart)
      == CommandResult { stdout: run_command("unfold -", input: wanted).stdout }
  })
}
