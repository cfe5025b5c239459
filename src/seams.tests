// Grounds that a cut would tear, and that so only change by whole repeats.
import server/scenarios { CommandResult, run_command }
import ./design { Cutting }
import ./fit { fits }
import ./geometry { Dimensions }
import ./main { with_tool }
import ./testing/carpets { Change, design_of, drawing_of, nearest_rows }
import ./testing/grids { grid, grid_of, text_of }
import ./testing/samples { guls, staggered_rug }
import ./testing/workshop { Ornament, Pattern }

fn cutting_of(text: Str) -> Cutting { design_of(text).ground_cutting }

// A ground with a dot of k every 4 knots, whose next row of dots would lie in this top line.
fn dots_below(line: Str, settings: Str = "") -> Text {
  rows = "rrrrrrrrrrrrrrrrr\nrrkrrrkrrrkrrrkrr\n".repeat(4)
  "field: 17x8\nrepeat: 4x2\n{settings}{line}\n{rows}{"b".repeat(17)}"
}

test "a border line has the ground's motifs if they're there in every repeat" {
  expect cutting_of(dots_below("rrkrrrkrrrkrrrkrr")) == :would_leave(:at_border)
  expect cutting_of(dots_below("ybkbybkbybkbybkby")) == :would_leave(:at_border)
  expect cutting_of(dots_below("rrkrrrkrzrkrrrkrr")) == :would_leave(:at_border)
  expect cutting_of(dots_below("ybkybkybkybkybkyb")) == :possible
}

test "a border line doesn't have the ground's motifs just by sharing a wool with it" {
  expect cutting_of(dots_below("kkkkkkkkkkkkkkkkk")) == :possible
  expect cutting_of(dots_below("rrrrrrrrrrrrrrrrr")) == :possible
  expect cutting_of(dots_below("ryryryryryryryryr")) == :possible
  expect cutting_of(dots_below("kkkkkkkzzzkkkkkkk", "centerpiece: 3x0\n")) == :possible
}

test "a centerpiece can hide one of the motifs in a border line" {
  wide = "field: 25x4\nrepeat: 4x2\ncenterpiece: 5x0\n"
    + "rrkrrrkrrrzzzzzrrrkrrrkrr\n"
    + "rrrrrrrrrrrrrrrrrrrrrrrrr\nrrkrrrkrrrkrrrkrrrkrrrkrr\n".repeat(2)
    + "b".repeat(25)
  expect cutting_of(wide) == :would_leave(:at_border)
}

// A ground with a dot of n every 3 knots, under a corner piece that's drawn over its top left. A
// full stop in that leaves the ground as it is.
fn dots_under(piece: [Str]) -> Text {
  rows = grid(24, 24, (x, y) => match piece.get(y)?.get(x) {
    some('.') | none => if x % 3 == 1 and y % 3 == 1 { 'n' } else { 'r' }
    some(knot) => knot
  })

  "field: 24x24\nrepeat: 3x3\n{text_of(rows)}"
}

test "a solid corner piece can be cut under, even if it shares the ground's wools" {
  expect cutting_of(dots_under([])) == :possible
  expect cutting_of(dots_under(["sss", "ss", "s"])) == :possible
  expect cutting_of(dots_under(["nnnnn", "nnnnn", "nnnnn", "nnnnn"])) == :possible
  expect cutting_of(dots_under(["rrrrs", "rrrrs", "rrrrs", "rrrrs", "sssss"])) == :possible
}

test "ground can show beside a corner piece, inside it, or where a motif is left out" {
  expect cutting_of(dots_under([".s"])) == :would_leave(:at_corner)
  expect cutting_of(dots_under(["sss", "s..", "sss"])) == :would_leave(:at_corner)
  expect cutting_of(dots_under(["...s", "...s", "...s", "ssss"])) == :would_leave(:at_corner)
  expect cutting_of(dots_under([".", ".r"])) == :would_leave(:at_corner)
}

test "a plain ground can always be cut, whatever repeat is stated" {
  expect cutting_of(dots_under(["....", "...s"]).replace("n", "r")) == :possible
}

test "a ground that shows in a corner piece changes only by whole repeats" (
  seed: u64,
  ornament: Ornament,
  change: (Change, Change),
) {
  pattern = Pattern.clear(seed)
  extent = 2 * pattern.border_depth() + 64
  design = design_of(pattern.ornamented(pattern.draw(extent, extent), ornament))
  order = Dimensions { width: extent + change.0, length: extent + change.1 }
  expect fits(design, order, :allowed) == (pattern.ground_shift(change.0, change.1) == (0, 0))

  rows = nearest_rows(design, order, :allowed)
  (wider, longer) = (rows[0].size - extent, rows.size - extent)
  expect pattern.ground_shift(wider, longer) == (0, 0)
  expect drawing_of(rows)
    == pattern.ornamented(pattern.cut(extent + wider, extent + longer, wider, longer), ornament)
}

test "a ground whose motifs run on into a border line isn't cut" with scenarios {
  chart = each("", "field: 17x37\nrepeat: 4x8\n") + staggered_rug
  reason = "The ground only changes by whole repeats, because its motifs run on into a border line."
  with_tool(() => {
    refused = run_command("resize - 23x43 --cut", input: chart)
    expect refused.exit_code == 1 and refused.stdout == ""
    expect refused.stderr.lines()[1] == "  23x39 knots: 4 shorter"
    expect refused.stderr.lines()[2] == "  23x47 knots: 4 longer"
    expect refused.stderr.lines().last() == reason
    expect run_command("sizes - 23x43 --cut", input: chart).stdout.lines().last() == reason

    // Without --cut, there's nothing to explain or to advise.
    expect run_command("resize - 23x43", input: chart).stderr + reason + "\n" == refused.stderr
    expect run_command("resize - 23x43 --cut {each("--nearest", "--edge g")}", input: chart).stderr
      .contains(" 23x39 knots")
  })
}

const finial_rug = """
  field: 29x29
  repeat: 6x6
  mirror right: shared
  mirror down: shared
  kkkkkkkkkkkkkkkk
  kssssrnrrrrrnrrr
  ksssrrrrrrrrrrrr
  ksssrrrrrrrrrrrr
  ksrrsrrrrrrrrrrr
  krrrrsnrrrrrnrrr
  knrrrnsnrrrnynrr
  krrrrrnsrrrrnrrr
  krrrrrrrssrrrrrr
  krrrrrrrsssrrrrr
  krrrrrrrrsrrrrrr
  krrrrrnrrrrrnrrr
  knrrrnynrrrnynrr
  krrrrrnrrrrrnrrr
  krrrrrrrrrrrrrrr
  krrrrrrrrrrrrrrr
  """

test "a ground that lies behind a corner piece isn't cut" with scenarios {
  with_tool(() => {
    refused = run_command("resize - 35x35 --cut", input: finial_rug)
    expect refused.exit_code == 1 and refused.stdout == "" and refused.stderr.contains("37x37")
    expect refused.stderr.lines().last()
      == "The ground only changes by whole repeats, "
        + "because some of it lies behind or between the parts of a corner piece."
  })
}

test "a ground with one stray knot isn't cut" with scenarios {
  var rows = grid_of(guls(5, 5))
  rows[7][8] = 'g'
  chart = text_of(rows)
  with_tool(() => {
    expect run_command("resize - 35x35 --cut", input: guls(5, 5)).exit_code == 0
    expect run_command("resize - 35x35 --cut", input: chart).exit_code == 1
    expect run_command("resize - 39x39 --cut", input: chart).exit_code == 0
  })
}

test "the borders can still be cut around a ground that can't" with scenarios {
  chart = """
    field: 29x29
    repeat: 6x6
    mirror right: shared
    mirror down: shared
    kkkkkkkkkkkkkkkkkk
    kgbwbbbwbbbwbbbwbb
    kbkkkkkkkkkkkkkkkk
    kwkssssrnrrrrrnrrr
    kbksssrrrrrrrrrrrr
    kbksssrrrrrrrrrrrr
    kbksrrsrrrrrrrrrrr
    kwkrrrrsnrrrrrnrrr
    kbknrrrnsnrrrnynrr
    kbkrrrrrnsrrrrnrrr
    kbkrrrrrrrssrrrrrr
    kwkrrrrrrrsssrrrrr
    kbkrrrrrrrrsrrrrrr
    kbkrrrrrnrrrrrnrrr
    kbknrrrnynrrrnynrr
    kwkrrrrrnrrrrrnrrr
    kbkrrrrrrrrrrrrrrr
    kbkrrrrrrrrrrrrrrr
    """
  wanted = """
    mirror right: shared
    mirror down: shared
    kkkkkkkkkkkkkkkkkkkkk
    kgbwbbbwbbbwbbbwbbbwb
    kbkkkkkkkkkkkkkkkkkkk
    kwkssssrnrrrrrnrrrrrn
    kbksssrrrrrrrrrrrrrrr
    kbksssrrrrrrrrrrrrrrr
    kbksrrsrrrrrrrrrrrrrr
    kwkrrrrsnrrrrrnrrrrrn
    kbknrrrnsnrrrnynrrrny
    kbkrrrrrnsrrrrnrrrrrn
    kbkrrrrrrrssrrrrrrrrr
    kwkrrrrrrrsssrrrrrrrr
    kbkrrrrrrrrsrrrrrrrrr
    kbkrrrrrnrrrrrnrrrrrn
    kbknrrrnynrrrnynrrrny
    kwkrrrrrnrrrrrnrrrrrn
    kbkrrrrrrrrrrrrrrrrrr
    kbkrrrrrrrrrrrrrrrrrr
    """
  with_tool(() => {
    expect run_command("resize - 41x35 --cut", input: chart)
      == CommandResult { stdout: run_command("unfold -", input: wanted).stdout }
    expect run_command("resize - 41x35", input: chart).exit_code == 1
  })
}

test "an offer of cut sizes ends with why the ground can't be cut" with scenarios {
  wanted = """
    23x43 knots doesn't fit. The nearest sizes are:
      23x39 knots: 4 shorter
      23x47 knots: 4 longer
    The ground only changes by whole repeats, because its motifs run on into a border line.
    """
  with_tool(() => {
    expect run_command("sizes - 23x43 --cut -n 2", input: staggered_rug)
      == CommandResult { stdout: "{wanted}\n" }
  })
}
