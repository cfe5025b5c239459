import server/scenarios { CommandResult, run_command }
import ./chart_file
import ./main { with_tool }
import ./testing/grids { grid, text_of }

type Place = Int where 0 <= it < 9

test "a medallion's size is that of the least box around its capitals" (
  first: (Place, Place),
  others: List<(Place, Place)>,
) {
  var rows = grid(9, 9, (_, _) => 'r')
  var (left, top) = first, (right, bottom) = first
  for (x, y) in others + [first] {
    rows[y][x] = 'M'
    (left, right) = (min(left, x), max(right, x))
    (top, bottom) = (min(top, y), max(bottom, y))
  }

  chart = chart_file.parse(text_of(rows)).chart
  expect medallion(chart).cut(',').0 == "{right - left + 1}x{bottom - top + 1}"
}

test "inspect describes a chart" with scenarios {
  with_tool(() => {
    expect run_command("inspect mat").stdout.lines() == [
      "Size: 11x9 knots",
      "Mirror lines: left to right, and top to bottom",
      "Medallion: 3x3, 5 knots",
      "Field: 9x7",
      "  across: plain",
      "  along: plain",
      "  top corner pieces: none",
      "  bottom corner pieces: none",
      "Borders (top, bottom, left, right), from the outside in:",
      "  1 deep, repeats every 2, starting 1 from the edge",
    ]
    expect run_command("inspect -", input: "aba\ncdc").stdout.contains("lines: left to right\n")
    expect run_command("inspect -", input: "ab\nab").stdout.contains("lines: top to bottom\n")
    expect run_command("inspect -", input: "ab\nba").stdout.contains("lines: none\n")
  })
}

test "inspect measures a medallion from one pendant to the other" with scenarios {
  chart = """
    kkkkkkkkk
    krrrrrrrk
    krrrrrrrk
    krrrYrrrk
    krrrrrrrk
    krrrrrrrk
    krrrWrrrk
    krrWYWrrk
    krrrWrrrk
    krrrrrrrk
    krrrrrrrk
    krrrYrrrk
    krrrrrrrk
    krrrrrrrk
    kkkkkkkkk
    """
  described = """
    Size: 9x15 knots
    Mirror lines: left to right, and top to bottom
    Medallion: 3x9, 7 knots
    Field: 7x13
      across: plain
      along: plain
      top corner pieces: none
      bottom corner pieces: none
    Borders (top, bottom, left, right), from the outside in:
      1 deep, plain k
    """
  with_tool(() => {
    expect run_command("inspect -", input: chart) == CommandResult { stdout: "{described}\n" }
  })
}

test "inspect describes a stated field, its corner pieces and a centerpiece" with scenarios {
  chart = """
    field: 15x7
    centerpiece: 3x0
    kabababzzzbababak
    kssrrrrrrrrrrrssk
    ksrrrrrrrrrrrrrsk
    krrrrrrrrrrrrrrrk
    krrrrrrWYWrrrrrrk
    krrrrrrrrrrrrrrrk
    krrrrrrrrrrrrrrrk
    krrrrrrrrrrrrrrrk
    kabababzzzbababak
    """
  wanted = """
    Size: 17x9 knots
    Mirror lines: left to right
    Medallion: 3x1, 3 knots
    Centerpiece: 3x0
    Field: 15x7
      across: plain
      along: plain
      top corner pieces: 2x2
      bottom corner pieces: none
    Borders (top, bottom), from the outside in:
      1 deep, repeats every 2, starting 1 from the edge
    Borders (left, right), from the outside in:
      1 deep, plain k
    """
  with_tool(() => {
    expect run_command("inspect -", input: chart) == CommandResult { stdout: "{wanted}\n" }
  })
}
