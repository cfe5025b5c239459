import ./chart_file

fn seam_of(text: Str) -> Seam? { Design(chart_file.parse(text).chart).seam }

// A ground with a dot of k every 4 knots, whose next row of dots would lie in this top line.
fn dots_below(line: Str, settings: Str = "") -> Text {
  rows = "rrrrrrrrrrrrrrrrr\nrrkrrrkrrrkrrrkrr\n".repeat(4)
  "field: 17x8\nrepeat: 4x2\n{settings}{line}\n{rows}{"b".repeat(17)}"
}

test "a border line has the ground's motifs if they're there in every repeat" {
  expect seam_of(dots_below("rrkrrrkrrrkrrrkrr")) == :at_border
  expect seam_of(dots_below("ybkbybkbybkbybkby")) == :at_border
  expect seam_of(dots_below("rrkrrrkrzrkrrrkrr")) == :at_border
  expect seam_of(dots_below("ybkybkybkybkybkyb")) is none
}

test "a border line doesn't have the ground's motifs just by sharing a wool with it" {
  expect seam_of(dots_below("kkkkkkkkkkkkkkkkk")) is none
  expect seam_of(dots_below("rrrrrrrrrrrrrrrrr")) is none
  expect seam_of(dots_below("ryryryryryryryryr")) is none
  expect seam_of(dots_below("kkkkkkkzzzkkkkkkk", "centerpiece: 3x0\n")) is none
}

test "a centerpiece can hide one of the motifs in a border line" {
  wide = "field: 25x4\nrepeat: 4x2\ncenterpiece: 5x0\n"
    + "rrkrrrkrrrzzzzzrrrkrrrkrr\n"
    + "rrrrrrrrrrrrrrrrrrrrrrrrr\nrrkrrrkrrrkrrrkrrrkrrrkrr\n".repeat(2)
    + "b".repeat(25)
  expect seam_of(wide) == :at_border
}
