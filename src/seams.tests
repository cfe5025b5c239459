// Grounds that a cut would tear, and that so only change by whole repeats.
import ./design { Seam }
import ./fit { fits }
import ./geometry { Dimensions }
import ./testing/carpets { Change, design_of, drawing_of, nearest_rows }
import ./testing/grids { grid, text_of }
import ./testing/workshop { Ornament, Pattern }

fn seam_of(text: Str) -> Seam? { design_of(text).seam }

// A ground with a dot of k every 4 knots, whose next row of dots would lie in this top line.
fn dots_below(line: Str, settings: Str = "") -> Text {
  rows = "rrrrrrrrrrrrrrrrr\nrrkrrrkrrrkrrrkrr\n".repeat(4)
  "field: 17x8\nrepeat: 4x2\n{settings}{line}\n{rows}{"b".repeat(17)}"
}

test "a border line has the ground's motifs if they're there in every repeat" {
  expect seam_of(dots_below("rrkrrrkrrrkrrrkrr")) == :at_border
  expect seam_of(dots_below("ybkbybkbybkbybkby")) == :at_border
  expect seam_of(dots_below("rrkrrrkrzrkrrrkrr")) == :at_border
  expect seam_of(dots_below("ybkybkybkybkybkyb")) is none
}

test "a border line doesn't have the ground's motifs just by sharing a wool with it" {
  expect seam_of(dots_below("kkkkkkkkkkkkkkkkk")) is none
  expect seam_of(dots_below("rrrrrrrrrrrrrrrrr")) is none
  expect seam_of(dots_below("ryryryryryryryryr")) is none
  expect seam_of(dots_below("kkkkkkkzzzkkkkkkk", "centerpiece: 3x0\n")) is none
}

test "a centerpiece can hide one of the motifs in a border line" {
  wide = "field: 25x4\nrepeat: 4x2\ncenterpiece: 5x0\n"
    + "rrkrrrkrrrzzzzzrrrkrrrkrr\n"
    + "rrrrrrrrrrrrrrrrrrrrrrrrr\nrrkrrrkrrrkrrrkrrrkrrrkrr\n".repeat(2)
    + "b".repeat(25)
  expect seam_of(wide) == :at_border
}

// A ground with a dot of n every 3 knots, under a corner piece that's drawn over its top left. A
// full stop in that leaves the ground as it is.
fn dots_under(piece: [Str]) -> Text {
  rows = grid(24, 24, (x, y) => match piece.get(y)?.get(x) {
    some('.') | none => if x % 3 == 1 and y % 3 == 1 { 'n' } else { 'r' }
    some(knot) => knot
  })

  "field: 24x24\nrepeat: 3x3\n{text_of(rows)}"
}

test "a solid corner piece can be cut under, even if it shares the ground's wools" {
  expect seam_of(dots_under([])) is none
  expect seam_of(dots_under(["sss", "ss", "s"])) is none
  expect seam_of(dots_under(["nnnnn", "nnnnn", "nnnnn", "nnnnn"])) is none
  expect seam_of(dots_under(["rrrrs", "rrrrs", "rrrrs", "rrrrs", "sssss"])) is none
}

test "ground can show beside a corner piece, inside it, or where a motif is left out" {
  expect seam_of(dots_under([".s"])) == :at_corner
  expect seam_of(dots_under(["sss", "s..", "sss"])) == :at_corner
  expect seam_of(dots_under(["...s", "...s", "...s", "ssss"])) == :at_corner
  expect seam_of(dots_under([".", ".r"])) == :at_corner
}

test "a plain ground can always be cut, whatever repeat is stated" {
  expect seam_of(dots_under(["....", "...s"]).replace("n", "r")) is none
}

test "a ground that shows in a corner piece changes only by whole repeats" (
  seed: u64,
  ornament: Ornament,
  change: (Change, Change),
) {
  pattern = Pattern.clear(seed)
  extent = 2 * pattern.border_depth() + 64
  design = design_of(pattern.ornamented(pattern.draw(extent, extent), ornament))
  order = Dimensions { width: extent + change.0, length: extent + change.1 }
  expect fits(design, order, :allowed) == (pattern.ground_edges(change.0, change.1) == (0, 0))

  rows = nearest_rows(design, order, :allowed)
  (wider, longer) = (rows[0].size - extent, rows.size - extent)
  expect pattern.ground_edges(wider, longer) == (0, 0)
  expect drawing_of(rows)
    == pattern.ornamented(pattern.cut(extent + wider, extent + longer, wider, longer), ornament)
}
