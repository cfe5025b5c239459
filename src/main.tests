// What every command does with its chart, its order and its output. These tests run the real main
// on a simulated machine.
import server/scenarios { CommandResult, check_all_or_nothing, read_file, run_command, write_file }
import ./testing/by_hand { counted_by_hand, in_turkish }
import ./testing/samples { dotted_rug, mat }
import ./testing/workshop { Pattern }

const mat_warning =
  "carpet: warning: the border's repeat in column 1 from the left, every 2 knots, "
    + "is a guess, since it's drawn fewer than four times. "
    + "Please draw more of it, as a chart has no way to state it.\n"

// Runs a scene on a machine that has the file "mat". Other tests of the command use this too.
pub fn with_tool(scene: fn()) {
  scenarios.run(main, autostart: false, files: [("mat", mat)], scene)
}

test "a chart that can't be read exits with 2" with scenarios {
  with_tool(() => {
    expect run_command("inspect x")
      == CommandResult { exit_code: 2, stderr: "carpet: \"x\": no such file or folder\n" }
    expect run_command("inspect -", input: "a1")
      == CommandResult { exit_code: 2, stderr: "carpet: line 1: '1' isn't a letter\n" }
    expect run_command("inspect -", input: "# A slip\nkkkkk\nkrrk\nkkkkk\n") == CommandResult {
      exit_code: 2,
      stderr: "carpet: line 3: this row has 4 knots, but the first has 5\n",
    }
  })
}

test "unfold prints the full chart, or saves it" with scenarios {
  with_tool(() => {
    printed = run_command("unfold mat").stdout
    expect printed.contains("\ndrrrWyWrrrd  # row 5: d 2, r 6, w 2, y 1\n")
    expect run_command("unfold mat -o full") == CommandResult {}
    expect read_file("full") == printed
  })
}

test "the workshop's chart is never overwritten" with scenarios {
  command = each("unfold mat", "resize mat 21x31")
  refusal = CommandResult {
    exit_code: 2,
    stderr: "carpet: --out would overwrite the chart itself\n",
  }

  with_tool(() => {
    expect run_command("{command} --out ./mat") == refusal
    expect read_file("mat") == mat

    write_file("rug", dotted_rug)
    expect run_command("resize rug 29x29 --out rug") == refusal
    expect read_file("rug") == dotted_rug
  })
}

test "resize writes the chart at a size that fits" with scenarios {
  with_tool(() => {
    expect run_command("resize mat 13x5").stdout.lines() == [
      "# 13x5 knots. Rows are numbered as they're woven, from the bottom.",
      "kabababababak  # row 5: a 6, b 5, k 2",
      "crrrrrWrrrrrc  # row 4: c 2, r 10, w 1",
      "drrrrWyWrrrrd  # row 3: d 2, r 8, w 2, y 1",
      "crrrrrWrrrrrc  # row 2: c 2, r 10, w 1",
      "kabababababak  # row 1: a 6, b 5, k 2",
      "# total: a 12, b 10, c 4, d 2, k 4, r 28, w 4, y 1",
    ]
    expect run_command("resize mat 11x9")
      == CommandResult { ..run_command("unfold mat"), stderr: mat_warning }
  })
}

test "what's written is the designer's carpet, counted by hand" (seed: u64) with scenarios {
  pattern = Pattern(seed)
  (across, along) = pattern.steps()
  (width, length) = (50 + across, 51 + 2 * along)

  chart = in_turkish(pattern.draw(50, 51))
  wanted = in_turkish(pattern.draw(width, length))
  with_tool(() => {
    expect run_command("resize - {width}x{length}", input: chart).stdout == counted_by_hand(wanted)
    expect run_command("unfold -", input: chart).stdout == counted_by_hand(chart)
  })
}

test "--out replaces a file whole or not at all" with scenarios {
  command = each("unfold mat -o old", "resize mat 21x31 -o old", "resize mat 21x31 -o new")
  scenarios.run(main, autostart: false, files: [("mat", mat), ("old", "an earlier order")], () => {
    check_all_or_nothing(command)
  })
}

test "resize only uses another size if it's told to" with scenarios {
  with_tool(() => {
    refused = run_command("resize mat 20x31 -o new")
    expect refused.exit_code == 1 and refused.stderr.contains("  19x31 knots: 1 narrower\n")
    expect read_file("new") is none

    expect run_command("resize mat 20x31 --nearest -o new")
      == CommandResult { stderr: "{mat_warning}carpet: using the nearest size, 19x31 knots\n" }
    expect read_file("new") == run_command("resize mat 19x31").stdout
  })
}

test "a size that makes no sense exits with 2" with scenarios {
  size = each("0x9", "11", "11x", "ax9", "11x9x2", "1000001x9", "99999999999999999999x9")
  with_tool(() => { expect run_command("resize mat {size}").exit_code == 2 })
}

test "an order in centimeters goes by the chart's density" with scenarios {
  with_tool(() => {
    expect run_command("sizes - 120x181cm -n 1", input: "density: 40x55\n" + mat).stdout.lines()
      == [
        "480x996 knots (120.0 x 181.1 cm) doesn't fit. The nearest sizes are:",
        "  479x995 knots (119.8 x 180.9 cm): 1 narrower, 1 shorter",
      ]
  })
}

test "an order in centimeters needs a density that suits it" with scenarios {
  (setting, complaint) = each(
    ("", "needs a line in the chart"),
    ("density: 0x40", "'density' has to be"),
    ("density: 1x1", "between 1 and 1,000,000 knots"),
    ("density: 40x900000", "between 1 and 1,000,000 knots"),
  )
  with_tool(() => {
    refused = run_command("resize - 4x90cm", input: "{setting}\n{mat}")
    expect refused.exit_code == 2 and refused.stderr.contains(complaint)
  })
}

test "unfold writes out a Turkish quarter" with scenarios {
  quarter = "mirror right: shared\nmirror down: doubled\nışş\nşrI\n"
  wanted = """
    # 5x4 knots. Rows are numbered as they're woven, from the bottom.
    ışşşı  # row 4: ı 2, ş 3
    şrIrş  # row 3: r 2, ı 1, ş 2
    şrIrş  # row 2: r 2, ı 1, ş 2
    ışşşı  # row 1: ı 2, ş 3
    # total: r 4, ı 6, ş 10
    """
  with_tool(() => {
    expect run_command("unfold -", input: quarter) == CommandResult { stdout: "{wanted}\n" }
  })
}

test "--nearest can make a carpet narrower, and names the size" with scenarios {
  wanted = """
    # 13x21 knots. Rows are numbered as they're woven, from the bottom.
    kkkkkkkkkkkkk  # row 21: k 13
    krrrrrrrrrrrk  # row 20: k 2, r 11
    krwrrrwrrrwrk  # row 19: k 2, r 8, w 3
    krrrrrrrrrrrk  # row 18: k 2, r 11
    krrrrrrrrrrrk  # row 17: k 2, r 11
    krrrrrrrrrrrk  # row 16: k 2, r 11
    krwrrrwrrrwrk  # row 15: k 2, r 8, w 3
    krrrrrrrrrrrk  # row 14: k 2, r 11
    krrrrrrrrrrrk  # row 13: k 2, r 11
    krrrrrNrrrrrk  # row 12: k 2, n 1, r 10
    krwrrNYNrrwrk  # row 11: k 2, n 2, r 6, w 2, y 1
    krrrrrNrrrrrk  # row 10: k 2, n 1, r 10
    krrrrrrrrrrrk  # row 9: k 2, r 11
    krrrrrrrrrrrk  # row 8: k 2, r 11
    krwrrrwrrrwrk  # row 7: k 2, r 8, w 3
    krrrrrrrrrrrk  # row 6: k 2, r 11
    krrrrrrrrrrrk  # row 5: k 2, r 11
    krrrrrrrrrrrk  # row 4: k 2, r 11
    krwrrrwrrrwrk  # row 3: k 2, r 8, w 3
    krrrrrrrrrrrk  # row 2: k 2, r 11
    kkkkkkkkkkkkk  # row 1: k 13
    # total: k 64, n 4, r 190, w 14, y 1
    """
  with_tool(() => {
    expect run_command("resize - 14x20 --nearest", input: dotted_rug) == CommandResult {
      stdout: "{wanted}\n",
      stderr: "carpet: using the nearest size, 13x21 knots\n",
    }
  })
}
