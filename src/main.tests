// These tests run the real main on a simulated machine.
import server/scenarios { CommandResult, read_file, run_command }

const mat = """
  kababababak
  crrrrrrrrrc
  drrrrrrrrrd
  crrrrWrrrrc
  drrrWyWrrrd
  crrrrWrrrrc
  drrrrrrrrrd
  crrrrrrrrrc
  kababababak
  """

fn with_tool(scene: fn()) {
  scenarios.run(main, autostart: false, files: [("mat", mat)], scene)
}

test "inspect describes a chart" with scenarios {
  with_tool(() => {
    expect run_command("inspect mat").stdout.lines() == [
      "Size: 11x9 knots",
      "Mirror lines: left to right, and top to bottom",
      "Medallion: 3x3, 5 knots",
      "Field: 9x7",
      "  across: plain",
      "  along: plain",
      "  top corner pieces: none",
      "  bottom corner pieces: none",
      "Borders (top, bottom, left, right), from the outside in:",
      "  1 deep, repeats every 2, starting 1 from the edge",
    ]
    expect run_command("inspect -", input: "aba\ncdc").stdout.contains("lines: left to right\n")
    expect run_command("inspect -", input: "ab\nab").stdout.contains("lines: top to bottom\n")
    expect run_command("inspect -", input: "ab\nba").stdout.contains("lines: none\n")
  })
}

test "a chart that can't be read exits with 2" with scenarios {
  with_tool(() => {
    expect run_command("inspect x")
      == CommandResult { exit_code: 2, stderr: "carpet: \"x\": no such file or folder\n" }
    expect run_command("inspect -", input: "a1")
      == CommandResult { exit_code: 2, stderr: "carpet: line 1: '1' isn't a letter\n" }
  })
}

test "unfold prints the full chart, or saves it" with scenarios {
  with_tool(() => {
    printed = run_command("unfold mat").stdout
    expect printed.contains("\ndrrrWyWrrrd  # row 5: d 2, r 6, w 2, y 1\n")
    expect run_command("unfold mat -o full") == CommandResult {}
    expect read_file("full") == printed
  })
}

test "the workshop's chart is never overwritten" with scenarios {
  with_tool(() => {
    expect run_command("unfold mat --out ./mat")
      == CommandResult { exit_code: 2, stderr: "carpet: --out would overwrite the chart itself\n" }
    expect read_file("mat") == mat
  })
}
