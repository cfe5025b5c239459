// These tests run the real main on a simulated machine.
import server/scenarios { CommandResult, check_all_or_nothing, read_file, run_command }
import ./testing/grids { grid, grid_of, text_of }
import ./testing/workshop { Pattern }

const mat = """
  kababababak
  crrrrrrrrrc
  drrrrrrrrrd
  crrrrWrrrrc
  drrrWyWrrrd
  crrrrWrrrrc
  drrrrrrrrrd
  crrrrrrrrrc
  kababababak
  """

const mat_warning =
  "carpet: warning: the border's repeat in column 1 from the left, every 2 knots, "
    + "is a guess, since it's drawn fewer than four times. "
    + "Please draw more of it, as a chart has no way to state it.\n"

fn with_tool(scene: fn()) {
  scenarios.run(main, autostart: false, files: [("mat", mat)], scene)
}

test "inspect describes a chart" with scenarios {
  with_tool(() => {
    expect run_command("inspect mat").stdout.lines() == [
      "Size: 11x9 knots",
      "Mirror lines: left to right, and top to bottom",
      "Medallion: 3x3, 5 knots",
      "Field: 9x7",
      "  across: plain",
      "  along: plain",
      "  top corner pieces: none",
      "  bottom corner pieces: none",
      "Borders (top, bottom, left, right), from the outside in:",
      "  1 deep, repeats every 2, starting 1 from the edge",
    ]
    expect run_command("inspect -", input: "aba\ncdc").stdout.contains("lines: left to right\n")
    expect run_command("inspect -", input: "ab\nab").stdout.contains("lines: top to bottom\n")
    expect run_command("inspect -", input: "ab\nba").stdout.contains("lines: none\n")
  })
}

test "inspect measures a medallion from one pendant to the other" with scenarios {
  chart = """
    kkkkkkkkk
    krrrrrrrk
    krrrrrrrk
    krrrYrrrk
    krrrrrrrk
    krrrrrrrk
    krrrWrrrk
    krrWYWrrk
    krrrWrrrk
    krrrrrrrk
    krrrrrrrk
    krrrYrrrk
    krrrrrrrk
    krrrrrrrk
    kkkkkkkkk
    """
  described = """
    Size: 9x15 knots
    Mirror lines: left to right, and top to bottom
    Medallion: 3x9, 7 knots
    Field: 7x13
      across: plain
      along: plain
      top corner pieces: none
      bottom corner pieces: none
    Borders (top, bottom, left, right), from the outside in:
      1 deep, plain k
    """
  with_tool(() => {
    expect run_command("inspect -", input: chart) == CommandResult { stdout: "{described}\n" }
  })
}

test "a chart that can't be read exits with 2" with scenarios {
  with_tool(() => {
    expect run_command("inspect x")
      == CommandResult { exit_code: 2, stderr: "carpet: \"x\": no such file or folder\n" }
    expect run_command("inspect -", input: "a1")
      == CommandResult { exit_code: 2, stderr: "carpet: line 1: '1' isn't a letter\n" }
  })
}

test "unfold prints the full chart, or saves it" with scenarios {
  with_tool(() => {
    printed = run_command("unfold mat").stdout
    expect printed.contains("\ndrrrWyWrrrd  # row 5: d 2, r 6, w 2, y 1\n")
    expect run_command("unfold mat -o full") == CommandResult {}
    expect read_file("full") == printed
  })
}

test "the workshop's chart is never overwritten" with scenarios {
  command = each("unfold mat", "resize mat 21x31")
  with_tool(() => {
    expect run_command("{command} --out ./mat")
      == CommandResult { exit_code: 2, stderr: "carpet: --out would overwrite the chart itself\n" }
    expect read_file("mat") == mat
  })
}

test "sizes lists the nearest choices" with scenarios {
  with_tool(() => {
    expect run_command("sizes mat 20x31 -n 2").stdout.lines() == [
      "20x31 knots doesn't fit. The nearest sizes are:",
      "  19x31 knots: 1 narrower",
      "  21x31 knots: 1 wider",
    ]
    expect run_command("sizes mat 21x31 -n 3").stdout.lines() == [
      "21x31 knots fits. The nearest sizes are:",
      "  21x31 knots: as ordered",
      "  21x29 knots: 2 shorter",
      "  21x33 knots: 2 longer",
    ]
  })
}

test "sizes says why a design can't change" with scenarios {
  with_tool(() => {
    expect run_command("sizes - 21x31", input: mat.lower_ascii()).stdout.contains("in capitals")
    expect run_command("sizes - 21x31", input: "kkkayşekkkk\n" + mat).stdout
      .ends_with("The width can't change, because row 1 from the top doesn't repeat.\n")
    expect run_command("sizes - 9x9", input: "abab\ncccc\ndddd").stdout
      .ends_with("The length can't change, because the field doesn't repeat that way.\n")
  })
}

test "sizes doesn't blame the field for a border's centerpiece" with scenarios {
  chart = "abababzbababa\nkrrrrrrrrrrrk\nkrrrrrrrrrrrk"
  with_tool(() => {
    expect run_command("sizes - 21x5", input: chart).stdout.lines().last()
      == "The width can't change, because row 1 from the top doesn't repeat."
  })
}

test "a patch of the field's color outside a stated field is the border's" with scenarios {
  chart = "field: 11x9\nkkkkkkkkkkkkkkk\nkbbbbbrrrbbbbbk\n"
    + "kbrrrrrrrrrrrbk\n".repeat(9)
    + "kbbbbbbbbbbbbbk\nkkkkkkkkkkkkkkk\n"
  offer = """
    21x17 knots doesn't fit. The nearest sizes are:
      15x17 knots: 6 narrower
      15x16 knots: 6 narrower, 1 shorter
    The width can't change, because row 2 from the top doesn't repeat.
    """
  with_tool(() => {
    expect run_command("sizes - 21x17 -n 2", input: chart) == CommandResult { stdout: "{offer}\n" }
    expect run_command("inspect -", input: chart).stdout.contains("\nField: 11x9\n")
  })
}

// A red mat with a black edge, and this many guls across and along. They repeat every 6 knots.
fn guls(across: Int, along: Int) -> Text {
  gul = ["rrrrrr", "rrrwrr", "rrwywr", "rwynyw", "rrwywr", "rrrwrr"]
  rows = List.filled_by(6 * along + 1, y => "k{gul[y % 6].repeat(across)}rk\n")
  edge = "k".repeat(6 * across + 3)
  "{edge}\n{rows.join("")}{edge}\n"
}

test "every command refuses a field that can't be centered, and writes nothing" with scenarios {
  command = each("inspect -", "sizes - 21x21", "resize - 21x21 -o new", "unfold - -o new")
  complaint = "carpet: line 2: the field can't be centered in the whole carpet, which is 15x15\n"
  with_tool(() => {
    expect run_command(command, input: "# Two guls each way\nfield: 12x13\n{guls(2, 2)}")
      == CommandResult { exit_code: 2, stderr: complaint }
    expect read_file("new") is none
  })
}

test "one gul across is enough if its repeat is stated" with scenarios {
  with_tool(() => {
    expect run_command("resize - 15x21", input: "field: 7x13\nrepeat: 6x6\n{guls(1, 2)}")
      == CommandResult { stdout: run_command("unfold -", input: guls(2, 3)).stdout }
  })
}

test "a guess gets one warning, and the same answer as if it were stated" with scenarios {
  command = each("inspect -", "sizes - 20x20", "resize - 21x15", "resize - 20x20")
  warning = "carpet: warning: the ground's repeat across, every 6 knots, is a guess, "
    + "since it's drawn fewer than four times. "
    + "Please state it in 'field' and 'repeat' lines, or draw more of it.\n"
  with_tool(() => {
    stated = run_command(command, input: "field: 13x13\nrepeat: 6x6\n{guls(2, 2)}")
    expect not stated.stderr.contains("guess")
    expect run_command(command, input: guls(2, 2))
      == CommandResult { ..stated, stderr: warning + stated.stderr }
    expect run_command("resize - 21x15", input: guls(2, 2)).stdout
      == run_command("unfold -", input: guls(3, 2)).stdout
    expect run_command("unfold -", input: guls(2, 2)).stderr == ""
  })
}

test "a stated repeat can turn at the middle of a quarter" with scenarios {
  quarter = """
    mirror right: shared
    mirror down: shared
    field: 17x9
    repeat: 5x4
    kkkkkkkkkk
    krrwrrrrwr
    krwywrrwyw
    krrwrrrrwr
    krrrrrrrrr
    krrwrrrrwr
    """
  (tips, plain) = ("krrwrrrrwrrrrwrwrrrrwrrrrwrrk\n", "k{"r".repeat(27)}k\n")
  flowers = "{tips}krwywrrwywrrwywywrrwywrrwywrk\n{tips}"
  edge = "k".repeat(29)
  wanted = "{edge}\n{(flowers + plain).repeat(2)}{tips}{(plain + flowers).repeat(2)}{edge}"
  with_tool(() => {
    expect run_command("resize - 29x19", input: quarter)
      == CommandResult { stdout: run_command("unfold -", input: wanted).stdout }
  })
}

test "a repeat that can't be used is refused, and no other is tried" with scenarios {
  command = each("inspect -", "sizes - 27x27", "resize - 27x27 -o new", "resize - 21x21 --nearest")
  (settings, complaint) = each(
    (
      "field: 19x19\nrepeat: 5x6",
      "line 2: the field doesn't follow this repeat, or doesn't show all of it",
    ),
    ("repeat: 6x6", "line 1: 'repeat' needs a 'field' line too"),
  )
  with_tool(() => {
    expect run_command(command, input: "{settings}\n{guls(3, 3)}")
      == CommandResult { exit_code: 2, stderr: "carpet: {complaint}\n" }
    expect read_file("new") is none
  })
}

test "sizes names whichever line of a border has a slip" with scenarios {
  (at, is_row) = (each(0, 1, 2, 12, 13, 14), each(true, false))
  var rows = grid(15, 15, (x, y) => "kbkr"[min(min(min(x, 14 - x), min(y, 14 - y)), 3)])
  if is_row { rows[at][7] = 'z' } else { rows[7][at] = 'z' }
  chart = text_of(rows)
  reason = if is_row {
    "The width can't change, because row {at + 1} from the top doesn't repeat."
  } else {
    "The length can't change, because column {at + 1} from the left doesn't repeat."
  }

  with_tool(() => {
    expect run_command("sizes - 21x21", input: chart).stdout.lines().last() == reason
  })
}

test "resize writes the chart at a size that fits" with scenarios {
  with_tool(() => {
    expect run_command("resize mat 13x5").stdout.lines() == [
      "# 13x5 knots. Rows are numbered as they're woven, from the bottom.",
      "kabababababak  # row 5: a 6, b 5, k 2",
      "crrrrrWrrrrrc  # row 4: c 2, r 10, w 1",
      "drrrrWyWrrrrd  # row 3: d 2, r 8, w 2, y 1",
      "crrrrrWrrrrrc  # row 2: c 2, r 10, w 1",
      "kabababababak  # row 1: a 6, b 5, k 2",
      "# total: a 12, b 10, c 4, d 2, k 4, r 28, w 4, y 1",
    ]
    expect run_command("resize mat 11x9")
      == CommandResult { ..run_command("unfold mat"), stderr: mat_warning }
  })
}

// Each wool with its capital, in the order that they're listed.
const wools: List<Text> = ["aA", "cC", "dD", "eE", "sS", "tT", "uU", "ıI", "şŞ"]

// Every made-up carpet has a line of k, so it gets an ı, and I is then the capital of that.
fn in_turkish(text: Str) -> Text {
  text.replace("k", "ı").replace("M", "I").replace("b", "ş").replace("B", "Ş")
}

// What a weaver would write out by hand, with none of the program's code.
fn counted_by_hand(drawing: Str) -> Text {
  rows = drawing.lines()
  size = "{rows[0].char_count()}x{rows.size}"
  var lines: List<Text> = ["# {size} knots. Rows are numbered as they're woven, from the bottom."]
  for above, row in rows { lines.push("{row}  # row {rows.size - above}: {tally(row)}") }
  "{lines.join("\n")}\n# total: {tally(drawing)}\n"
}

fn tally(knots: Str) -> Text {
  var counts = List<Text>()
  for wool in wools {
    letters = wool.char_list()
    count = knots.count("{letters[0]}") + knots.count("{letters[1]}")
    if count > 0 { counts.push("{letters[0]} {count}") }
  }

  counts.join(", ")
}

test "what's written is the designer's carpet, counted by hand" (seed: u64) with scenarios {
  pattern = Pattern(seed)
  (across, along) = pattern.steps()
  (width, length) = (50 + across, 51 + 2 * along)

  chart = in_turkish(pattern.draw(50, 51))
  wanted = in_turkish(pattern.draw(width, length))
  with_tool(() => {
    expect run_command("resize - {width}x{length}", input: chart).stdout == counted_by_hand(wanted)
    expect run_command("unfold -", input: chart).stdout == counted_by_hand(chart)
  })
}

test "--out replaces a file whole or not at all" with scenarios {
  command = each("unfold mat -o old", "resize mat 21x31 -o old", "resize mat 21x31 -o new")
  scenarios.run(main, autostart: false, files: [("mat", mat), ("old", "an earlier order")], () => {
    check_all_or_nothing(command)
  })
}

test "resize only uses another size if it's told to" with scenarios {
  with_tool(() => {
    refused = run_command("resize mat 20x31 -o new")
    expect refused.exit_code == 1 and refused.stderr.contains("  19x31 knots: 1 narrower\n")
    expect read_file("new") is none

    expect run_command("resize mat 20x31 --nearest -o new")
      == CommandResult { stderr: "{mat_warning}carpet: using the nearest size, 19x31 knots\n" }
    expect read_file("new") == run_command("resize mat 19x31").stdout
  })
}

test "a size that makes no sense exits with 2" with scenarios {
  size = each("0x9", "11", "11x", "ax9", "11x9x2", "1000001x9", "99999999999999999999x9")
  with_tool(() => { expect run_command("resize mat {size}").exit_code == 2 })
}

test "an order in centimeters goes by the chart's density" with scenarios {
  with_tool(() => {
    expect run_command("sizes - 120x181cm -n 1", input: "density: 40x55\n" + mat).stdout.lines()
      == [
        "480x996 knots (120.0 x 181.1 cm) doesn't fit. The nearest sizes are:",
        "  479x995 knots (119.8 x 180.9 cm): 1 narrower, 1 shorter",
      ]
  })
}

test "an order in centimeters needs a density that suits it" with scenarios {
  (setting, complaint) = each(
    ("", "needs a line in the chart"),
    ("density: 0x40", "'density' has to be"),
    ("density: 1x1", "between 1 and 1,000,000 knots"),
    ("density: 40x900000", "between 1 and 1,000,000 knots"),
  )
  with_tool(() => {
    refused = run_command("resize - 4x90cm", input: "{setting}\n{mat}")
    expect refused.exit_code == 2 and refused.stderr.contains(complaint)
  })
}

const medallion_quarter = """
  field: 21x21
  repeat: 4x4
  mirror right: shared
  mirror down: shared
  kkkkkkkkkkkkkk
  kybwwbwwbwwbww
  kbkkkkkkkkkkkk
  kwkgkrrrrrrrrr
  kwkkwbrrwbrrwb
  kbkrrwrrrwrrrw
  kwkrrrrrrrrrrr
  kwkrrrrrrrrrrr
  kbkrwbrrwbrrwb
  kwkrrwrrrwrrrw
  kwkrrrrrrrrrrr
  kbkrrrrrrrrrrr
  kwkrwbrrwbrrwN
  kwkrrwrrrwrrNY
  """

test "a cut ground runs on under the corner pieces, and meets the medallion as drawn"
    with scenarios {
  wanted = """
    mirror right: shared
    mirror down: shared
    kkkkkkkkkkkkkkkkkkk
    kybwwbwwbwwbwwbwwbw
    kbkkkkkkkkkkkkkkkkk
    kwkgkwbrrwbrrwbrrwb
    kwkkrrwrrrwrrrwrrrw
    kbkrrrrrrrrrrrrrrrr
    kwkrrrrrrrrrrrrrrrr
    kwkrrwbrrwbrrwbrrwb
    kbkrrrwrrrwrrrwrrrw
    kwkrrrrrrrrrrrrrrrr
    kwkrrrrrrrrrrrrrrrr
    kbkrrwbrrwbrrwbrrwb
    kwkrrrwrrrwrrrwrrrw
    kwkrrrrrrrrrrrrrrrr
    kbkrrrrrrrrrrrrrrrr
    kwkrrwbrrwbrrwbrrwN
    kwkrrrwrrrwrrrwrrNY
    """
  with_tool(() => {
    expect run_command("resize - 37x33 --cut", input: medallion_quarter)
      == CommandResult { stdout: run_command("unfold -", input: wanted).stdout }
  })
}

const running_rug = """
  field: 12x18
  repeat: 4x6
  kkkkkkkkkkkkkkkk
  knybwybwybwybwnk
  kyrrrwrrrwrrrwyk
  kbgrrwgrrwgrrwbk
  kwrrrrrrrrrrrrwk
  kyrrrrrrrrrrrryk
  kbrrrrrrrrrrrrbk
  kwrrrrrrrrrrrrwk
  kyrrrwrrrwrrrwyk
  kbgrrwgrrwgrrwbk
  kwrrrrrrrrrrrrwk
  kyrrrrrrrrrrrryk
  kbrrrrrrrrrrrrbk
  kwrrrrrrrrrrrrwk
  kyrrrwrrrwrrrwyk
  kbgrrwgrrwgrrwbk
  kwrrrrrrrrrrrrwk
  kyrrrrrrrrrrrryk
  kbrrrrrrrrrrrrbk
  kwrrrrrrrrrrrrwk
  knybwybwybwybwnk
  kkkkkkkkkkkkkkkk
  """

test "on a tie, a cut ground gains knots at its edges" with scenarios {
  wanted = """
    kkkkkkkkkkkkkkkkkk
    knybwybwywybwybwnk
    kywgrrwgrrwgrrwgyk
    kbrrrrrrrrrrrrrrbk
    kwrrrrrrrrrrrrrrwk
    kyrrrrrrrrrrrrrryk
    kbrrrrrrrrrrrrrrbk
    kwwrrrwrrrwrrrwrwk
    kywgrrwgrrwgrrwgyk
    kbrrrrrrrrrrrrrrbk
    kbrrrrrrrrrrrrrrbk
    kwrrrrrrrrrrrrrrwk
    kyrrrrrrrrrrrrrryk
    kbwrrrwrrrwrrrwrbk
    kwwgrrwgrrwgrrwgwk
    kyrrrrrrrrrrrrrryk
    kbrrrrrrrrrrrrrrbk
    kwrrrrrrrrrrrrrrwk
    knybwybwywybwybwnk
    kkkkkkkkkkkkkkkkkk
    """
  with_tool(() => {
    expect run_command("resize - 18x20 --cut", input: running_rug)
      == CommandResult { stdout: run_command("unfold -", input: wanted).stdout }
  })
}

test "sizes --cut marks the sizes that only fit with it" with scenarios {
  offer = """
    50x28 knots doesn't fit. The nearest sizes are:
      49x27 knots: 1 narrower, 1 shorter (cut)
      49x29 knots: 1 narrower, 1 longer (cut)
      51x27 knots: 1 wider, 1 shorter
      51x29 knots: 1 wider, 1 longer (cut)
    """
  with_tool(() => {
    expect run_command("sizes - 50x28 --cut -n 4", input: medallion_quarter)
      == CommandResult { stdout: "{offer}\n" }
    expect run_command("sizes - 49x27 --cut -n 1", input: medallion_quarter).stdout
      == "49x27 knots fits. The nearest sizes are:\n  49x27 knots: as ordered (cut)\n"
  })
}

test "a refusal names --cut just if that would allow the size" with scenarios {
  with_tool(() => {
    refused = run_command("resize - 18x20", input: running_rug)
    expect refused.exit_code == 1 and refused.stdout == ""
    expect refused.stderr.contains("\nIt fits with --cut,") and not refused.stderr.contains("(cut)")

    hopeless = run_command("resize - 17x20 {each("", "--cut")}", input: running_rug)
    expect hopeless.exit_code == 1 and not hopeless.stderr.contains("--cut")
  })
}

test "with --cut, the offer and --nearest choose among the cut sizes too" with scenarios {
  with_tool(() => {
    expect run_command("resize - 19x20 --cut", input: running_rug).stderr.lines()[1]
      == "  18x20 knots: 1 narrower (cut)"
    expect run_command("resize - 19x20 --cut --nearest", input: running_rug) == CommandResult {
      stdout: run_command("resize - 18x20 --cut", input: running_rug).stdout,
      stderr: "carpet: using the nearest size, 18x20 knots\n",
    }
  })
}

test "a size that fits without --cut is the same carpet with it" (seed: u64) with scenarios {
  pattern = Pattern(seed)
  (across, along) = pattern.steps()
  chart = pattern.draw(50, 51)
  command = "resize - {50 + across}x{51 + along}"
  with_tool(() => {
    expect run_command("{command} --cut", input: chart) == run_command(command, input: chart)
  })
}

const signed_rug = """
  field: 17x15
  centerpiece: 3x1
  kkkkkkkkkkkkkkkkkkkkk
  knybwybwyggnbwybwybnk
  kyrrrrrrrrrrrrrrrrryk
  kbrrrrrrrrrrrrrrrrrbk
  kwrrrrrrrrrrrrrrrrrwk
  kyrrrrrrrrrrrrrrrrryk
  kbrrrrrrrrrrrrrrrrrbk
  kwrrrrrrrrrrrrrrrrrwk
  kyrrrrrrrrrrrrrrrrryk
  kgrrrrrrrrrrrrrrrrrgk
  kwrrrrrrrrrrrrrrrrrwk
  kyrrrrrrrrrrrrrrrrryk
  kbrrrrrrrrrrrrrrrrrbk
  kwrrrrrrrrrrrrrrrrrwk
  kyrrrrrrrrrrrrrrrrryk
  kbrrrrrrrrrrrrrrrrrbk
  kwrrrrrrrrrrrrrrrrrwk
  knybwybwybwybwybwybnk
  kkkkkkkkkkkkkkkkkkkkk
  """

test "every command refuses a centerpiece that can't be centered" with scenarios {
  command = each("inspect -", "sizes - 27x19", "resize - 27x19", "unfold -")
  complaint = "line 2: the centerpiece can't be centered in the whole carpet, which is 21x19"
  with_tool(() => {
    expect run_command(command, input: signed_rug.replace("3x1", "4x1"))
      == CommandResult { exit_code: 2, stderr: "carpet: {complaint}\n" }
  })
}

test "inspect gives the centerpiece, and a written chart doesn't" with scenarios {
  with_tool(() => {
    expect run_command("inspect -", input: signed_rug).stdout
      .contains("\nMedallion: none marked\nCenterpiece: 3x1\nField: 17x15\n")
    expect not run_command("unfold -", input: signed_rug).stdout.contains("centerpiece")
  })
}

test "beside a centerpiece, each half of a border gains or loses whole repeats" with scenarios {
  offer = """
    26x22 knots doesn't fit. The nearest sizes are:
      27x19 knots: 1 wider, 3 shorter
      27x25 knots: 1 wider, 3 longer
      21x19 knots: 5 narrower, 3 shorter
    """
  with_tool(() => {
    expect run_command("sizes - 26x22 -n 3", input: signed_rug)
      == CommandResult { stdout: "{offer}\n" }
    expect run_command("resize - 27x19", input: signed_rug).stdout
      .contains("\nknybwybwybwyggnbwybwybwybnk  #")
  })
}

test "with --cut, each half runs from its corner until the centerpiece cuts it off" with scenarios {
  wanted = """
    kkkkkkkkkkkkkkkkkkkkkkkkk
    knybwybwybwggnwybwybwybnk
    kyrrrrrrrrrrrrrrrrrrrrryk
    kbrrrrrrrrrrrrrrrrrrrrrbk
    kwrrrrrrrrrrrrrrrrrrrrrwk
    kyrrrrrrrrrrrrrrrrrrrrryk
    kbrrrrrrrrrrrrrrrrrrrrrbk
    kgrrrrrrrrrrrrrrrrrrrrrgk
    kbrrrrrrrrrrrrrrrrrrrrrbk
    kwrrrrrrrrrrrrrrrrrrrrrwk
    kyrrrrrrrrrrrrrrrrrrrrryk
    kbrrrrrrrrrrrrrrrrrrrrrbk
    kwrrrrrrrrrrrrrrrrrrrrrwk
    knybwybwybwbwywybwybwybnk
    kkkkkkkkkkkkkkkkkkkkkkkkk
    """
  with_tool(() => {
    expect run_command("resize - 25x15 --cut", input: signed_rug)
      == CommandResult { stdout: run_command("unfold -", input: wanted).stdout }
  })
}

test "inspect describes a border by its knots outside the centerpiece" with scenarios {
  (line, described) = each(
    ("kkkkkkkzkkkkkkk", "plain k"),
    ("kkkkkkkzggggggg", "plain"),
    ("xabcabczdefdefx", "repeats every 3, starting 1 from the edge"),
    ("xababababababax", "repeats every 2, starting 1 from the edge"),
    ("xabcabczcbacbax", "repeats every 3 and turns at the middle, starting 1 from the edge"),
    ("xabcdefzabcabcx", "doesn't repeat"),
  )
  chart = "field: 15x1\ncenterpiece: 1x0\n{line}\n{"r".repeat(15)}\n{line}"
  with_tool(() => {
    expect run_command("inspect -", input: chart).stdout.lines().last() == "  1 deep, {described}"
  })
}

const banded_mat = """
  kkkkkkkkkkkkkk
  kwyrwyrwyrwyrk
  krrrrrrrrrrrrk
  krbrrbrrbrrbrk
  kwyrwyrwyrwyrk
  krrrrrrrrrrrrk
  krbrrbrrbrrbrk
  kwyrwyrwyrwyrk
  krrrrrrrrrrrrk
  krbrrbrrbrrbrk
  kwyrwyrwyrwyrk
  krrrrrrrrrrrrk
  krbrrbrrbrrbrk
  kkkkkkkkkkkkkk
  """

const dotted_rug = """
  density: 20x20
  kkkkkkkkkkkkkkkkkkkkk
  krrrrrrrrrrrrrrrrrrrk
  krwrrrwrrrwrrrwrrrwrk
  krrrrrrrrrrrrrrrrrrrk
  krrrrrrrrrrrrrrrrrrrk
  krrrrrrrrrrrrrrrrrrrk
  krwrrrwrrrwrrrwrrrwrk
  krrrrrrrrrrrrrrrrrrrk
  krrrrrrrrrrrrrrrrrrrk
  krrrrrrrrrNrrrrrrrrrk
  krwrrrwrrNYNrrwrrrwrk
  krrrrrrrrrNrrrrrrrrrk
  krrrrrrrrrrrrrrrrrrrk
  krrrrrrrrrrrrrrrrrrrk
  krwrrrwrrrwrrrwrrrwrk
  krrrrrrrrrrrrrrrrrrrk
  krrrrrrrrrrrrrrrrrrrk
  krrrrrrrrrrrrrrrrrrrk
  krwrrrwrrrwrrrwrrrwrk
  krrrrrrrrrrrrrrrrrrrk
  kkkkkkkkkkkkkkkkkkkkk
  """

const narrow_runner = """
  kkkkkkk
  krrrrrk
  krwwwrk
  krrbrrk
  krrrrrk
  krwwwrk
  krrbrrk
  krrrrrk
  krwwwrk
  krrbrrk
  krrrrrk
  krwwwrk
  krrbrrk
  kkkkkkk
  """

test "a plain edge makes up an order, with an odd row at the bottom" with scenarios {
  wanted = """
    # 16x18 knots. Rows are numbered as they're woven, from the bottom.
    gkkkkkkkkkkkkkkg  # row 18: g 2, k 14
    gkwyrwyrwyrwyrkg  # row 17: g 2, k 2, r 4, w 4, y 4
    gkrrrrrrrrrrrrkg  # row 16: g 2, k 2, r 12
    gkrbrrbrrbrrbrkg  # row 15: b 4, g 2, k 2, r 8
    gkwyrwyrwyrwyrkg  # row 14: g 2, k 2, r 4, w 4, y 4
    gkrrrrrrrrrrrrkg  # row 13: g 2, k 2, r 12
    gkrbrrbrrbrrbrkg  # row 12: b 4, g 2, k 2, r 8
    gkwyrwyrwyrwyrkg  # row 11: g 2, k 2, r 4, w 4, y 4
    gkrrrrrrrrrrrrkg  # row 10: g 2, k 2, r 12
    gkrbrrbrrbrrbrkg  # row 9: b 4, g 2, k 2, r 8
    gkwyrwyrwyrwyrkg  # row 8: g 2, k 2, r 4, w 4, y 4
    gkrrrrrrrrrrrrkg  # row 7: g 2, k 2, r 12
    gkrbrrbrrbrrbrkg  # row 6: b 4, g 2, k 2, r 8
    gkwyrwyrwyrwyrkg  # row 5: g 2, k 2, r 4, w 4, y 4
    gkrrrrrrrrrrrrkg  # row 4: g 2, k 2, r 12
    gkrbrrbrrbrrbrkg  # row 3: b 4, g 2, k 2, r 8
    gkkkkkkkkkkkkkkg  # row 2: g 2, k 14
    gggggggggggggggg  # row 1: g 16
    # total: b 20, g 50, k 58, r 120, w 20, y 20
    """
  with_tool(() => {
    made = run_command("resize - 16x18 --edge g", input: banded_mat)
    expect made.exit_code == 0 and made.stdout == "{wanted}\n"
    expect made.stderr.lines().last() == "carpet: using 14x17 knots inside a plain edge"
  })
}

test "an edge's odd column goes at the right, in any small letter" with scenarios {
  wanted = """
    # 18x14 knots. Rows are numbered as they're woven, from the bottom.
    kkkkkkkkkkkkkkkkkş  # row 14: k 17, ş 1
    kwyrwyrwyrwyrwyrkş  # row 13: k 2, r 5, w 5, y 5, ş 1
    krrrrrrrrrrrrrrrkş  # row 12: k 2, r 15, ş 1
    krbrrbrrbrrbrrbrkş  # row 11: b 5, k 2, r 10, ş 1
    kwyrwyrwyrwyrwyrkş  # row 10: k 2, r 5, w 5, y 5, ş 1
    krrrrrrrrrrrrrrrkş  # row 9: k 2, r 15, ş 1
    krbrrbrrbrrbrrbrkş  # row 8: b 5, k 2, r 10, ş 1
    kwyrwyrwyrwyrwyrkş  # row 7: k 2, r 5, w 5, y 5, ş 1
    krrrrrrrrrrrrrrrkş  # row 6: k 2, r 15, ş 1
    krbrrbrrbrrbrrbrkş  # row 5: b 5, k 2, r 10, ş 1
    kwyrwyrwyrwyrwyrkş  # row 4: k 2, r 5, w 5, y 5, ş 1
    krrrrrrrrrrrrrrrkş  # row 3: k 2, r 15, ş 1
    krbrrbrrbrrbrrbrkş  # row 2: b 5, k 2, r 10, ş 1
    kkkkkkkkkkkkkkkkkş  # row 1: k 17, ş 1
    # total: b 20, k 58, r 120, w 20, y 20, ş 14
    """
  with_tool(() => {
    made = run_command("resize - 18x14 --edge ş", input: banded_mat)
    expect made.exit_code == 0 and made.stdout == "{wanted}\n"
    expect made.stderr.lines().last() == "carpet: using 17x14 knots inside a plain edge"
  })
}

test "an edge can be a wool of the chart, and is counted with it" with scenarios {
  wanted = """
    # 25x31 knots. Rows are numbered as they're woven, from the bottom.
    kkkkkkkkkkkkkkkkkkkkkkkkk  # row 31: k 25
    kkkkkkkkkkkkkkkkkkkkkkkkk  # row 30: k 25
    kkkrrrrrrrrrrrrrrrrrrrkkk  # row 29: k 6, r 19
    kkkrwrrrwrrrwrrrwrrrwrkkk  # row 28: k 6, r 14, w 5
    kkkrrrrrrrrrrrrrrrrrrrkkk  # row 27: k 6, r 19
    kkkrrrrrrrrrrrrrrrrrrrkkk  # row 26: k 6, r 19
    kkkrrrrrrrrrrrrrrrrrrrkkk  # row 25: k 6, r 19
    kkkrwrrrwrrrwrrrwrrrwrkkk  # row 24: k 6, r 14, w 5
    kkkrrrrrrrrrrrrrrrrrrrkkk  # row 23: k 6, r 19
    kkkrrrrrrrrrrrrrrrrrrrkkk  # row 22: k 6, r 19
    kkkrrrrrrrrrrrrrrrrrrrkkk  # row 21: k 6, r 19
    kkkrwrrrwrrrwrrrwrrrwrkkk  # row 20: k 6, r 14, w 5
    kkkrrrrrrrrrrrrrrrrrrrkkk  # row 19: k 6, r 19
    kkkrrrrrrrrrrrrrrrrrrrkkk  # row 18: k 6, r 19
    kkkrrrrrrrrrNrrrrrrrrrkkk  # row 17: k 6, n 1, r 18
    kkkrwrrrwrrNYNrrwrrrwrkkk  # row 16: k 6, n 2, r 12, w 4, y 1
    kkkrrrrrrrrrNrrrrrrrrrkkk  # row 15: k 6, n 1, r 18
    kkkrrrrrrrrrrrrrrrrrrrkkk  # row 14: k 6, r 19
    kkkrrrrrrrrrrrrrrrrrrrkkk  # row 13: k 6, r 19
    kkkrwrrrwrrrwrrrwrrrwrkkk  # row 12: k 6, r 14, w 5
    kkkrrrrrrrrrrrrrrrrrrrkkk  # row 11: k 6, r 19
    kkkrrrrrrrrrrrrrrrrrrrkkk  # row 10: k 6, r 19
    kkkrrrrrrrrrrrrrrrrrrrkkk  # row 9: k 6, r 19
    kkkrwrrrwrrrwrrrwrrrwrkkk  # row 8: k 6, r 14, w 5
    kkkrrrrrrrrrrrrrrrrrrrkkk  # row 7: k 6, r 19
    kkkrrrrrrrrrrrrrrrrrrrkkk  # row 6: k 6, r 19
    kkkrrrrrrrrrrrrrrrrrrrkkk  # row 5: k 6, r 19
    kkkrwrrrwrrrwrrrwrrrwrkkk  # row 4: k 6, r 14, w 5
    kkkrrrrrrrrrrrrrrrrrrrkkk  # row 3: k 6, r 19
    kkkkkkkkkkkkkkkkkkkkkkkkk  # row 2: k 25
    kkkkkkkkkkkkkkkkkkkkkkkkk  # row 1: k 25
    # total: k 262, n 4, r 474, w 34, y 1
    """
  with_tool(() => {
    made = run_command("resize - 25x31 --edge k", input: dotted_rug)
    expect made.exit_code == 0 and made.stdout == "{wanted}\n"
    expect made.stderr.lines().last()
      == "carpet: using 21x29 knots (10.5 x 14.5 cm) inside a plain edge"
  })
}

test "an edge makes up a runner that comes in one width" with scenarios {
  wanted = """
    # 11x19 knots. Rows are numbered as they're woven, from the bottom.
    nnnnnnnnnnn  # row 19: n 11
    nnkkkkkkknn  # row 18: k 7, n 4
    nnkrrrrrknn  # row 17: k 2, n 4, r 5
    nnkrwwwrknn  # row 16: k 2, n 4, r 2, w 3
    nnkrrbrrknn  # row 15: b 1, k 2, n 4, r 4
    nnkrrrrrknn  # row 14: k 2, n 4, r 5
    nnkrwwwrknn  # row 13: k 2, n 4, r 2, w 3
    nnkrrbrrknn  # row 12: b 1, k 2, n 4, r 4
    nnkrrrrrknn  # row 11: k 2, n 4, r 5
    nnkrwwwrknn  # row 10: k 2, n 4, r 2, w 3
    nnkrrbrrknn  # row 9: b 1, k 2, n 4, r 4
    nnkrrrrrknn  # row 8: k 2, n 4, r 5
    nnkrwwwrknn  # row 7: k 2, n 4, r 2, w 3
    nnkrrbrrknn  # row 6: b 1, k 2, n 4, r 4
    nnkrrrrrknn  # row 5: k 2, n 4, r 5
    nnkrwwwrknn  # row 4: k 2, n 4, r 2, w 3
    nnkrrbrrknn  # row 3: b 1, k 2, n 4, r 4
    nnkkkkkkknn  # row 2: k 7, n 4
    nnnnnnnnnnn  # row 1: n 11
    # total: b 5, k 44, n 90, r 55, w 15
    """
  with_tool(() => {
    made = run_command("resize - 11x19 --cut --edge n", input: narrow_runner)
    expect made.exit_code == 0 and made.stdout == "{wanted}\n"
    expect made.stderr.lines().last() == "carpet: using 7x17 knots inside a plain edge"
  })
}

test "an order that fits with --cut gets no edge" with scenarios {
  wanted = """
    # 25x23 knots. Rows are numbered as they're woven, from the bottom.
    kkkkkkkkkkkkkkkkkkkkkkkkk  # row 23: k 25
    krrrrrrrrrrrrrrrrrrrrrrrk  # row 22: k 2, r 23
    krrrrrrrrrrrrrrrrrrrrrrrk  # row 21: k 2, r 23
    krrrwrrrwrrrwrrrwrrrwrrrk  # row 20: k 2, r 18, w 5
    krrrrrrrrrrrrrrrrrrrrrrrk  # row 19: k 2, r 23
    krrrrrrrrrrrrrrrrrrrrrrrk  # row 18: k 2, r 23
    krrrrrrrrrrrrrrrrrrrrrrrk  # row 17: k 2, r 23
    krrrwrrrwrrrwrrrwrrrwrrrk  # row 16: k 2, r 18, w 5
    krrrrrrrrrrrrrrrrrrrrrrrk  # row 15: k 2, r 23
    krrrrrrrrrrrrrrrrrrrrrrrk  # row 14: k 2, r 23
    krrrrrrrrrrrNrrrrrrrrrrrk  # row 13: k 2, n 1, r 22
    krrrwrrrwrrNYNrrwrrrwrrrk  # row 12: k 2, n 2, r 16, w 4, y 1
    krrrrrrrrrrrNrrrrrrrrrrrk  # row 11: k 2, n 1, r 22
    krrrrrrrrrrrrrrrrrrrrrrrk  # row 10: k 2, r 23
    krrrrrrrrrrrrrrrrrrrrrrrk  # row 9: k 2, r 23
    krrrwrrrwrrrwrrrwrrrwrrrk  # row 8: k 2, r 18, w 5
    krrrrrrrrrrrrrrrrrrrrrrrk  # row 7: k 2, r 23
    krrrrrrrrrrrrrrrrrrrrrrrk  # row 6: k 2, r 23
    krrrrrrrrrrrrrrrrrrrrrrrk  # row 5: k 2, r 23
    krrrwrrrwrrrwrrrwrrrwrrrk  # row 4: k 2, r 18, w 5
    krrrrrrrrrrrrrrrrrrrrrrrk  # row 3: k 2, r 23
    krrrrrrrrrrrrrrrrrrrrrrrk  # row 2: k 2, r 23
    kkkkkkkkkkkkkkkkkkkkkkkkk  # row 1: k 25
    # total: k 92, n 4, r 454, w 24, y 1
    """
  with_tool(() => {
    made = run_command("resize - 25x23 --cut --edge g", input: dotted_rug)
    expect made.exit_code == 0 and made.stdout == "{wanted}\n"
    expect not made.stderr.contains("edge")
  })
}

test "an order below the smallest size is refused as it is without --edge" with scenarios {
  with_tool(() => {
    refused = run_command("resize - 11x25 --edge g", input: dotted_rug)
    expect refused.exit_code == 1 and refused.stdout == "" and refused.stderr.contains("13x21")
    expect refused == run_command("resize - 11x25", input: dotted_rug)
  })
}

test "an edge that isn't one small letter, or comes with --nearest, exits with 2" with scenarios {
  options = each("--edge G", "--edge gg", "--edge=", "--edge 1", "--edge", "--edge g --nearest")
  size = each("16x18", "14x14")
  with_tool(() => {
    refused = run_command("resize - {size} {options}", input: banded_mat)
    expect refused.exit_code == 2 and refused.stdout == "" and refused.stderr.contains("--edge")
  })
}

test "an order is refused, with the reason, if its edge would move the middle" with scenarios {
  (chart, size) = each(
    (dotted_rug, "24x31"),
    (dotted_rug, "25x30"),
    (narrow_runner, "10x19"),
    (signed_rug, "28x19"),
  )
  command = "resize - {size} {each("", "--cut")} -o new"
  reason = "A plain edge would have an odd knot, "
    + "and put a medallion, mirror line or centerpiece off center.\n"
  with_tool(() => {
    usual = run_command(command, input: chart)
    expect run_command("{command} --edge g", input: chart)
      == CommandResult { exit_code: 1, stderr: usual.stderr + reason }
    expect read_file("new") is none
  })
}

// The knots of a written chart, without its counts.
fn knots_in(written: Str) -> List<Text> {
  written.lines().filter(line => not line.starts_with("#")).map(line => "{line.cut(' ').0}")
}

// Goes round and round a drawing with the wool u: right and left in turn, then bottom and top.
fn edged_by_hand(drawing: [Text], width: Int, length: Int) -> List<Text> {
  var rows = copy drawing
  for turn in 0..width - drawing[0].char_count() {
    for edit row in rows {
      row = if turn % 2 == 0 { "{row}u" } else { "u{row}" }
    }
  }

  for turn in 0..length - drawing.size {
    rows.insert(if turn % 2 == 0 { rows.size } else { 0 }, "u".repeat(width))
  }

  rows
}

test "inside an edge is the carpet that resize gives at the size that's named" (
  seed: u64,
  more: (u8, u8),
  is_cut: Bool,
) with scenarios {
  chart = in_turkish(Pattern(seed).draw(50, 51))
  (width, length) = (50 + Int(more.0) % 30, 51 + Int(more.1) % 30)
  cut = if is_cut { "--cut" } else { "" }
  with_tool(() => {
    usual = run_command("resize - {width}x{length} {cut}", input: chart)
    made = run_command("resize - {width}x{length} {cut} --edge u", input: chart)
    if usual.exit_code == 0 {
      expect made == usual
    } else if made.stderr.cut_text("carpet: using ") is (_, some(named)) {
      inside = knots_in(run_command("resize - {named.cut(' ').0} {cut}", input: chart).stdout)
      expect made.exit_code == 0
      expect made.stdout == counted_by_hand(edged_by_hand(inside, width, length).join("\n"))
    } else {
      // The chart's own size is within the order, so only an odd knot can be in the way.
      expect made.exit_code == 1 and (width % 2 != 0 or length % 2 != 1)
    }
  })
}

test "a mirrored chart is still mirrored with its edge" with scenarios {
  chart = banded_mat.replace("wyr", "wyw").replace("rbr", "wyw")
  (width, length) = (each(17, 18, 19), each(17, 18, 19))
  with_tool(() => {
    rows = knots_in(run_command("resize - {width}x{length} --edge g", input: chart).stdout)
    expect rows.size == length and rows == rows.reversed()
    expect rows.all(row => row.size == width and row.char_list() == row.char_list().reversed())
  })
}

test "an edge of ı doesn't change the wool of the chart's I" with scenarios {
  with_tool(() => {
    expect run_command("resize - 5x1 --edge ı", input: "aIi").stdout
      .ends_with("\nıaIiı  # row 1: a 1, i 2, ı 2\n# total: a 1, i 2, ı 2\n")
  })
}

test "an edge makes up an order in centimeters, and goes to --out" with scenarios {
  with_tool(() => {
    expect run_command("resize - 14x16cm --edge g -o new", input: "density: 20x20\n{banded_mat}")
      == CommandResult {
        stderr: "carpet: using 26x32 knots (13.0 x 16.0 cm) inside a plain edge\n",
      }

    expect read_file("new") == run_command("resize - 28x32 --edge g", input: banded_mat).stdout
  })
}

// The left half of a prayer rug whose arch has no outline, with this many bare rows below that.
fn prayer_rug(bare_rows: Int) -> Text {
  arch = """
    mirror right: shared
    kkkkkkkk
    kggggggg
    kggggggr
    kgggggrr
    kggggrrr
    kgggrrrr
    kggrrrrr
    kgrrrrrr
    """
  "{arch}\n{"krrrrrrr\n".repeat(bare_rows)}kkkkkkkk\n"
}

test "an arch that reaches below the middle row is refused, as if it had an outline"
    with scenarios {
  command = "resize - {each("15x17", "21x11")} {each("", "--cut")}"
  with_tool(() => {
    refused = run_command(command, input: prayer_rug(2))
    expect refused.exit_code == 1 and refused.stdout == "" and refused.stderr.contains("15x11")
    expect refused == run_command(command, input: prayer_rug(2).replace("gr", "wr"))
  })
}

test "an arch that ends above the middle row can be lengthened" with scenarios {
  with_tool(() => {
    longer = run_command("resize - 15x25", input: prayer_rug(12))
    expect longer == CommandResult { stdout: run_command("unfold -", input: prayer_rug(16)).stdout }
    expect longer.stdout.ends_with("# total: g 55, k 76, r 244\n")
  })
}

// Only whole flowers are drawn, so every other row is short.
const staggered_rug = """
  mirror right: shared
  mirror down: shared
  kkkkkkkkkkkk
  krrrrrrrrrrr
  krrnrrrnrrrn
  krnynrnynrny
  krrnrrrnrrrn
  krrrrrrrrrrr
  krrrrnrrrnrr
  krrrnynrnynr
  krrrrnrrrnrr
  krrrrrrrrrrr
  krrnrrrnrrrn
  krnynrnynrny
  krrnrrrnrrrn
  krrrrrrrrrrr
  krrrrnrrrnrr
  krrrnynrnynr
  krrrrnrrrnrr
  krrrrrrrrrrr
  krrnrrrnrrrn
  krnynrnynrny
  """

test "a ground whose motifs run on into a border line isn't cut" with scenarios {
  chart = each("", "field: 17x37\nrepeat: 4x8\n") + staggered_rug
  reason = "The ground only changes by whole repeats, because its motifs run on into a border line."
  with_tool(() => {
    refused = run_command("resize - 23x43 --cut", input: chart)
    expect refused.exit_code == 1 and refused.stdout == ""
    expect refused.stderr.lines()[1] == "  23x39 knots: 4 shorter"
    expect refused.stderr.lines()[2] == "  23x47 knots: 4 longer"
    expect refused.stderr.lines().last() == reason
    expect run_command("sizes - 23x43 --cut", input: chart).stdout.lines().last() == reason

    // Without --cut, there's nothing to explain or to advise.
    expect run_command("resize - 23x43", input: chart).stderr + reason + "\n" == refused.stderr
    expect run_command("resize - 23x43 --cut {each("--nearest", "--edge g")}", input: chart).stderr
      .contains(" 23x39 knots")
  })
}

const finial_rug = """
  field: 29x29
  repeat: 6x6
  mirror right: shared
  mirror down: shared
  kkkkkkkkkkkkkkkk
  kssssrnrrrrrnrrr
  ksssrrrrrrrrrrrr
  ksssrrrrrrrrrrrr
  ksrrsrrrrrrrrrrr
  krrrrsnrrrrrnrrr
  knrrrnsnrrrnynrr
  krrrrrnsrrrrnrrr
  krrrrrrrssrrrrrr
  krrrrrrrsssrrrrr
  krrrrrrrrsrrrrrr
  krrrrrnrrrrrnrrr
  knrrrnynrrrnynrr
  krrrrrnrrrrrnrrr
  krrrrrrrrrrrrrrr
  krrrrrrrrrrrrrrr
  """

test "a ground that lies behind a corner piece isn't cut" with scenarios {
  with_tool(() => {
    refused = run_command("resize - 35x35 --cut", input: finial_rug)
    expect refused.exit_code == 1 and refused.stdout == "" and refused.stderr.contains("37x37")
    expect refused.stderr.lines().last()
      == "The ground only changes by whole repeats, "
        + "because some of it lies behind or between the parts of a corner piece."
  })
}

test "a ground with one stray knot isn't cut" with scenarios {
  var rows = grid_of(guls(5, 5))
  rows[7][8] = 'g'
  chart = text_of(rows)
  with_tool(() => {
    expect run_command("resize - 35x35 --cut", input: guls(5, 5)).exit_code == 0
    expect run_command("resize - 35x35 --cut", input: chart).exit_code == 1
    expect run_command("resize - 39x39 --cut", input: chart).exit_code == 0
  })
}

test "the borders can still be cut around a ground that can't" with scenarios {
  chart = """
    field: 29x29
    repeat: 6x6
    mirror right: shared
    mirror down: shared
    kkkkkkkkkkkkkkkkkk
    kgbwbbbwbbbwbbbwbb
    kbkkkkkkkkkkkkkkkk
    kwkssssrnrrrrrnrrr
    kbksssrrrrrrrrrrrr
    kbksssrrrrrrrrrrrr
    kbksrrsrrrrrrrrrrr
    kwkrrrrsnrrrrrnrrr
    kbknrrrnsnrrrnynrr
    kbkrrrrrnsrrrrnrrr
    kbkrrrrrrrssrrrrrr
    kwkrrrrrrrsssrrrrr
    kbkrrrrrrrrsrrrrrr
    kbkrrrrrnrrrrrnrrr
    kbknrrrnynrrrnynrr
    kwkrrrrrnrrrrrnrrr
    kbkrrrrrrrrrrrrrrr
    kbkrrrrrrrrrrrrrrr
    """
  wanted = """
    mirror right: shared
    mirror down: shared
    kkkkkkkkkkkkkkkkkkkkk
    kgbwbbbwbbbwbbbwbbbwb
    kbkkkkkkkkkkkkkkkkkkk
    kwkssssrnrrrrrnrrrrrn
    kbksssrrrrrrrrrrrrrrr
    kbksssrrrrrrrrrrrrrrr
    kbksrrsrrrrrrrrrrrrrr
    kwkrrrrsnrrrrrnrrrrrn
    kbknrrrnsnrrrnynrrrny
    kbkrrrrrnsrrrrnrrrrrn
    kbkrrrrrrrssrrrrrrrrr
    kwkrrrrrrrsssrrrrrrrr
    kbkrrrrrrrrsrrrrrrrrr
    kbkrrrrrnrrrrrnrrrrrn
    kbknrrrnynrrrnynrrrny
    kwkrrrrrnrrrrrnrrrrrn
    kbkrrrrrrrrrrrrrrrrrr
    kbkrrrrrrrrrrrrrrrrrr
    """
  with_tool(() => {
    expect run_command("resize - 41x35 --cut", input: chart)
      == CommandResult { stdout: run_command("unfold -", input: wanted).stdout }
    expect run_command("resize - 41x35", input: chart).exit_code == 1
  })
}

test "a stated field whose sides leave out half flowers doesn't follow its repeat" with scenarios {
  complaint = "carpet: line 2: the field doesn't follow this repeat, or doesn't show all of it\n"
  with_tool(() => {
    expect run_command("resize - 23x55", input: "field: 21x37\nrepeat: 4x8\n{staggered_rug}")
      == CommandResult { exit_code: 2, stderr: complaint }

    refused = run_command("resize - 23x55", input: "field: 21x37\n{staggered_rug}")
    expect refused.exit_code == 1 and refused.stdout == ""
    expect refused.stderr.lines().filter(line => line.starts_with("  "))
      == ["  23x39 knots: 16 shorter"]

    right = run_command("resize - 23x55", input: staggered_rug).stdout
    expect right.contains("\nkrrrnynrnynrnynrnynrrrk  # row 32:") and right.ends_with(", y 59\n")
  })
}

test "stating the field that's found doesn't lose a sparse ground" with scenarios {
  chart = """
    mirror right: shared
    mirror down: shared
    kkkkkkkkkkkk
    krwrrrrwrrrr
    krrrrrrrrrrW
    krrrrrrrrrWY
    krrrrrrrrWYY
    krrrrrrrWYYY
    krwrrrrWYYYY
    krrrrrWYYYYY
    krrrrWYYYYYY
    krrrWYYYYYYY
    krrWYYYYYYYY
    krWYYYYYYYYY
    """
  wanted = """
    mirror right: shared
    mirror down: shared
    kkkkkkkkkkkkkkkkk
    krwrrrrwrrrrwrrrr
    krrrrrrrrrrrrrrrr
    krrrrrrrrrrrrrrrr
    krrrrrrrrrrrrrrrr
    krrrrrrrrrrrrrrrr
    krwrrrrwrrrrwrrrr
    krrrrrrrrrrrrrrrW
    krrrrrrrrrrrrrrWY
    krrrrrrrrrrrrrWYY
    krrrrrrrrrrrrWYYY
    krwrrrrwrrrrWYYYY
    krrrrrrrrrrWYYYYY
    krrrrrrrrrWYYYYYY
    krrrrrrrrWYYYYYYY
    krrrrrrrWYYYYYYYY
    krwrrrrWYYYYYYYYY
    """
  settings = each("", "field: 21x21\n", "field: 21x21\ncenterpiece: 1x1\n")
  with_tool(() => {
    expect run_command("resize - 33x33", input: settings + chart)
      == CommandResult { stdout: run_command("unfold -", input: wanted).stdout }
  })
}
