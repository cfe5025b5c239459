// The sizes that are offered, and the reasons that go with them.
import server/scenarios { CommandResult, run_command }
import ./main { with_tool }
import ./testing/grids { grid, text_of }
import ./testing/samples { dotted_rug, mat, medallion_quarter, running_rug }

test "sizes lists the nearest choices" with scenarios {
  with_tool(() => {
    expect run_command("sizes mat 20x31 -n 2").stdout.lines() == [
      "20x31 knots doesn't fit. The nearest sizes are:",
      "  19x31 knots: 1 narrower",
      "  21x31 knots: 1 wider",
    ]
    expect run_command("sizes mat 21x31 -n 3").stdout.lines() == [
      "21x31 knots fits. The nearest sizes are:",
      "  21x31 knots: as ordered",
      "  21x29 knots: 2 shorter",
      "  21x33 knots: 2 longer",
    ]
  })
}

test "sizes says why a design can't change" with scenarios {
  with_tool(() => {
    expect run_command("sizes - 21x31", input: mat.lower_ascii()).stdout.contains("in capitals")
    expect run_command("sizes - 21x31", input: "kkkayşekkkk\n" + mat).stdout
      .ends_with("The width can't change, because row 1 from the top doesn't repeat.\n")
    expect run_command("sizes - 9x9", input: "abab\ncccc\ndddd").stdout
      .ends_with("The length can't change, because the field doesn't repeat that way.\n")
  })
}

test "sizes doesn't blame the field for a border's centerpiece" with scenarios {
  chart = "abababzbababa\nkrrrrrrrrrrrk\nkrrrrrrrrrrrk"
  with_tool(() => {
    expect run_command("sizes - 21x5", input: chart).stdout.lines().last()
      == "The width can't change, because row 1 from the top doesn't repeat."
  })
}

test "sizes names whichever line of a border has a slip" with scenarios {
  (at, is_row) = (each(0, 1, 2, 12, 13, 14), each(true, false))
  var rows = grid(15, 15, (x, y) => "kbkr"[min(min(min(x, 14 - x), min(y, 14 - y)), 3)])
  if is_row { rows[at][7] = 'z' } else { rows[7][at] = 'z' }
  chart = text_of(rows)
  reason = if is_row {
    "The width can't change, because row {at + 1} from the top doesn't repeat."
  } else {
    "The length can't change, because column {at + 1} from the left doesn't repeat."
  }

  with_tool(() => {
    expect run_command("sizes - 21x21", input: chart).stdout.lines().last() == reason
  })
}

test "sizes --cut marks the sizes that only fit with it" with scenarios {
  offer = """
    50x28 knots doesn't fit. The nearest sizes are:
      49x27 knots: 1 narrower, 1 shorter (cut)
      49x29 knots: 1 narrower, 1 longer (cut)
      51x27 knots: 1 wider, 1 shorter
      51x29 knots: 1 wider, 1 longer (cut)
    """
  with_tool(() => {
    expect run_command("sizes - 50x28 --cut -n 4", input: medallion_quarter)
      == CommandResult { stdout: "{offer}\n" }
    expect run_command("sizes - 49x27 --cut -n 1", input: medallion_quarter).stdout
      == "49x27 knots fits. The nearest sizes are:\n  49x27 knots: as ordered (cut)\n"
  })
}

test "a refusal names --cut just if that would allow the size" with scenarios {
  with_tool(() => {
    refused = run_command("resize - 18x20", input: running_rug)
    expect refused.exit_code == 1 and refused.stdout == ""
    expect refused.stderr.contains("\nIt fits with --cut,") and not refused.stderr.contains("(cut)")

    hopeless = run_command("resize - 17x20 {each("", "--cut")}", input: running_rug)
    expect hopeless.exit_code == 1 and not hopeless.stderr.contains("--cut")
  })
}

test "with --cut, the offer and --nearest choose among the cut sizes too" with scenarios {
  with_tool(() => {
    expect run_command("resize - 19x20 --cut", input: running_rug).stderr.lines()[1]
      == "  18x20 knots: 1 narrower (cut)"
    expect run_command("resize - 19x20 --cut --nearest", input: running_rug) == CommandResult {
      stdout: run_command("resize - 18x20 --cut", input: running_rug).stdout,
      stderr: "carpet: using the nearest size, 18x20 knots\n",
    }
  })
}

test "an offer gives each size in centimeters too, if the chart has a density" with scenarios {
  wanted = """
    48x50 knots (12.0 x 9.1 cm) doesn't fit. The nearest sizes are:
      45x53 knots (11.3 x 9.6 cm): 3 narrower, 3 longer
      45x45 knots (11.3 x 8.2 cm): 3 narrower, 5 shorter
      53x53 knots (13.3 x 9.6 cm): 5 wider, 3 longer
    """
  with_tool(() => {
    expect run_command("sizes - 12x9cm -n 3", input: "density: 40x55\n{dotted_rug}")
      == CommandResult { stdout: "{wanted}\n" }
  })
}
