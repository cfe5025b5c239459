// Each answer here was worked out by hand, from the rules in NOTES.md.
import ./testing/carpets { design_of }

// Returns the widths up to 20 that fit a chart at this length.
fn widths(text: Str, length: Extent, cuts: Cuts = :forbidden) -> List<Int> {
  design = design_of(text)
  List.filled_by(20, i => i + 1).filter(width => fits(design, Dimensions { width, length }, cuts))
}

test "a smaller carpet keeps a whole repeat between its corners" {
  expect widths("xabcabcabcy\nkrrrrrrrrrk\nkrrrrrrrrrk", 3) == [5, 8, 11, 14, 17, 20]
}

test "the repeat that's kept is at the middle, clear of the longer corner" {
  expect widths("xxxabcabcabcy\nkrrrrrrrrrrrk\nkrrrrrrrrrrrk", 3) == [10, 13, 16, 19]
}

test "a border that turns at the middle keeps a repeat in each half" {
  expect widths("xabcabccbacbax\nkrrrrrrrrrrrrk\nkrrrrrrrrrrrrk", 3) == [8, 14, 20]
}

const cornered = """
  kkkkkkkkkkk
  kssrrrrrssk
  krrrrrrrrrk
  krrrrrrrrrk
  krrrMMMrrrk
  krrrrrrrrrk
  krrrrrrrrrk
  krrrrrrrrrk
  kkkkkkkkkkk
  """

test "corner pieces never reach the middle column or the middle row" {
  plain = cornered.replace("M", "r")
  expect widths(plain, 5).first() == 7
  expect widths(plain, 4).is_empty()
}

test "a medallion can touch a border" {
  expect widths(cornered.replace("s", "r"), 3) == [5, 7, 9, 11, 13, 15, 17, 19]
}

test "a medallion needs a knot of ground between it and a corner piece in its row" {
  tall = cornered.replace("krrrrrrrrrk\nkrrrM", "krrrMMMrrrk\nkrrrM")
  expect widths(tall, 7).first() == 7
  expect widths(tall, 5).first() == 11
}

test "a cut border needs the same room as a whole one" {
  expect widths("xxxabcabcabcy\nkrrrrrrrrrrrk\nkrrrrrrrrrrrk", 3, :allowed) == from(9)
  expect widths("xabcabccbacbax\nkrrrrrrrrrrrrk\nkrrrrrrrrrrrrk", 3, :allowed) == from(8)
}

test "a border that doesn't repeat can't be cut" {
  expect widths("kkkayşekkkk\n{cornered}", 10, :allowed) == [11]
}

fn from(least: Int) -> List<Int> { List.filled_by(21 - least, i => least + i) }

// A mat with this top line, and a plain field of 13 knots in a black edge.
fn signed(line: Str, centerpiece: Int) -> Text {
  inside = "{"k".repeat((line.size - 13) / 2)}{"r".repeat(13)}{"k".repeat((line.size - 13) / 2)}"
  "field: 13x1\ncenterpiece: {centerpiece}x0\n{line}\n{inside}\n{"k".repeat(line.size)}"
}

test "each half keeps a whole repeat between its corner and the centerpiece" {
  expect widths(signed("xabcabczabcabcy", 1), 3) == [9, 15]
  expect widths(signed("xabcabczabcabcy", 1), 3, :allowed) == [9, 11, 13, 15, 17, 19]
  expect widths(signed("abababzzzababxy", 3), 3, :allowed) == [11, 13, 15, 17, 19]
}

test "the field stays as long as the centerpiece beside it" {
  expect widths(signed("kkkkkkzzzzzzzkkkkkk", 7), 3, each(Cuts.all)) == [13, 15, 17, 19]
}

test "a line that doesn't repeat beside its centerpiece fixes its dimension" {
  expect widths(signed("xabcabczabcabyy", 1), 3, each(Cuts.all)) == [15]
}

test "a centerpiece of 0, or one with no border line to be in, limits nothing" {
  expect widths(signed("kkkkkkkkkkkkkkk", 0), 3) == from(3)
  expect widths("field: 3x1\ncenterpiece: 3x0\nkrrrk", 1) == from(3)
}
