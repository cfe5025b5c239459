// `resize --edge`, run as a whole. plain_edge.tests has how the size inside the edge is chosen.
import server/scenarios { CommandResult, read_file, run_command }
import ./main { with_tool }
import ./testing/by_hand { counted_by_hand, in_turkish }
import ./testing/samples { dotted_rug, signed_rug }
import ./testing/workshop { Pattern }

const banded_mat = """
  kkkkkkkkkkkkkk
  kwyrwyrwyrwyrk
  krrrrrrrrrrrrk
  krbrrbrrbrrbrk
  kwyrwyrwyrwyrk
  krrrrrrrrrrrrk
  krbrrbrrbrrbrk
  kwyrwyrwyrwyrk
  krrrrrrrrrrrrk
  krbrrbrrbrrbrk
  kwyrwyrwyrwyrk
  krrrrrrrrrrrrk
  krbrrbrrbrrbrk
  kkkkkkkkkkkkkk
  """

const measured_rug = "density: 20x20\n" + dotted_rug

const narrow_runner = """
  kkkkkkk
  krrrrrk
  krwwwrk
  krrbrrk
  krrrrrk
  krwwwrk
  krrbrrk
  krrrrrk
  krwwwrk
  krrbrrk
  krrrrrk
  krwwwrk
  krrbrrk
  kkkkkkk
  """

test "a plain edge makes up an order, with an odd row at the bottom" with scenarios {
  wanted = """
    # 16x18 knots. Rows are numbered as they're woven, from the bottom.
    gkkkkkkkkkkkkkkg  # row 18: g 2, k 14
    gkwyrwyrwyrwyrkg  # row 17: g 2, k 2, r 4, w 4, y 4
    gkrrrrrrrrrrrrkg  # row 16: g 2, k 2, r 12
    gkrbrrbrrbrrbrkg  # row 15: b 4, g 2, k 2, r 8
    gkwyrwyrwyrwyrkg  # row 14: g 2, k 2, r 4, w 4, y 4
    gkrrrrrrrrrrrrkg  # row 13: g 2, k 2, r 12
    gkrbrrbrrbrrbrkg  # row 12: b 4, g 2, k 2, r 8
    gkwyrwyrwyrwyrkg  # row 11: g 2, k 2, r 4, w 4, y 4
    gkrrrrrrrrrrrrkg  # row 10: g 2, k 2, r 12
    gkrbrrbrrbrrbrkg  # row 9: b 4, g 2, k 2, r 8
    gkwyrwyrwyrwyrkg  # row 8: g 2, k 2, r 4, w 4, y 4
    gkrrrrrrrrrrrrkg  # row 7: g 2, k 2, r 12
    gkrbrrbrrbrrbrkg  # row 6: b 4, g 2, k 2, r 8
    gkwyrwyrwyrwyrkg  # row 5: g 2, k 2, r 4, w 4, y 4
    gkrrrrrrrrrrrrkg  # row 4: g 2, k 2, r 12
    gkrbrrbrrbrrbrkg  # row 3: b 4, g 2, k 2, r 8
    gkkkkkkkkkkkkkkg  # row 2: g 2, k 14
    gggggggggggggggg  # row 1: g 16
    # total: b 20, g 50, k 58, r 120, w 20, y 20
    """
  with_tool(() => {
    made = run_command("resize - 16x18 --edge g", input: banded_mat)
    expect made.exit_code == 0 and made.stdout == "{wanted}\n"
    expect made.stderr.lines().last() == "carpet: using 14x17 knots inside a plain edge"
  })
}

test "an edge's odd column goes at the right, in any small letter" with scenarios {
  wanted = """
    # 18x14 knots. Rows are numbered as they're woven, from the bottom.
    kkkkkkkkkkkkkkkkkş  # row 14: k 17, ş 1
    kwyrwyrwyrwyrwyrkş  # row 13: k 2, r 5, w 5, y 5, ş 1
    krrrrrrrrrrrrrrrkş  # row 12: k 2, r 15, ş 1
    krbrrbrrbrrbrrbrkş  # row 11: b 5, k 2, r 10, ş 1
    kwyrwyrwyrwyrwyrkş  # row 10: k 2, r 5, w 5, y 5, ş 1
    krrrrrrrrrrrrrrrkş  # row 9: k 2, r 15, ş 1
    krbrrbrrbrrbrrbrkş  # row 8: b 5, k 2, r 10, ş 1
    kwyrwyrwyrwyrwyrkş  # row 7: k 2, r 5, w 5, y 5, ş 1
    krrrrrrrrrrrrrrrkş  # row 6: k 2, r 15, ş 1
    krbrrbrrbrrbrrbrkş  # row 5: b 5, k 2, r 10, ş 1
    kwyrwyrwyrwyrwyrkş  # row 4: k 2, r 5, w 5, y 5, ş 1
    krrrrrrrrrrrrrrrkş  # row 3: k 2, r 15, ş 1
    krbrrbrrbrrbrrbrkş  # row 2: b 5, k 2, r 10, ş 1
    kkkkkkkkkkkkkkkkkş  # row 1: k 17, ş 1
    # total: b 20, k 58, r 120, w 20, y 20, ş 14
    """
  with_tool(() => {
    made = run_command("resize - 18x14 --edge ş", input: banded_mat)
    expect made.exit_code == 0 and made.stdout == "{wanted}\n"
    expect made.stderr.lines().last() == "carpet: using 17x14 knots inside a plain edge"
  })
}

test "an edge can be a wool of the chart, and is counted with it" with scenarios {
  wanted = """
    # 25x31 knots. Rows are numbered as they're woven, from the bottom.
    kkkkkkkkkkkkkkkkkkkkkkkkk  # row 31: k 25
    kkkkkkkkkkkkkkkkkkkkkkkkk  # row 30: k 25
    kkkrrrrrrrrrrrrrrrrrrrkkk  # row 29: k 6, r 19
    kkkrwrrrwrrrwrrrwrrrwrkkk  # row 28: k 6, r 14, w 5
    kkkrrrrrrrrrrrrrrrrrrrkkk  # row 27: k 6, r 19
    kkkrrrrrrrrrrrrrrrrrrrkkk  # row 26: k 6, r 19
    kkkrrrrrrrrrrrrrrrrrrrkkk  # row 25: k 6, r 19
    kkkrwrrrwrrrwrrrwrrrwrkkk  # row 24: k 6, r 14, w 5
    kkkrrrrrrrrrrrrrrrrrrrkkk  # row 23: k 6, r 19
    kkkrrrrrrrrrrrrrrrrrrrkkk  # row 22: k 6, r 19
    kkkrrrrrrrrrrrrrrrrrrrkkk  # row 21: k 6, r 19
    kkkrwrrrwrrrwrrrwrrrwrkkk  # row 20: k 6, r 14, w 5
    kkkrrrrrrrrrrrrrrrrrrrkkk  # row 19: k 6, r 19
    kkkrrrrrrrrrrrrrrrrrrrkkk  # row 18: k 6, r 19
    kkkrrrrrrrrrNrrrrrrrrrkkk  # row 17: k 6, n 1, r 18
    kkkrwrrrwrrNYNrrwrrrwrkkk  # row 16: k 6, n 2, r 12, w 4, y 1
    kkkrrrrrrrrrNrrrrrrrrrkkk  # row 15: k 6, n 1, r 18
    kkkrrrrrrrrrrrrrrrrrrrkkk  # row 14: k 6, r 19
    kkkrrrrrrrrrrrrrrrrrrrkkk  # row 13: k 6, r 19
    kkkrwrrrwrrrwrrrwrrrwrkkk  # row 12: k 6, r 14, w 5
    kkkrrrrrrrrrrrrrrrrrrrkkk  # row 11: k 6, r 19
    kkkrrrrrrrrrrrrrrrrrrrkkk  # row 10: k 6, r 19
    kkkrrrrrrrrrrrrrrrrrrrkkk  # row 9: k 6, r 19
    kkkrwrrrwrrrwrrrwrrrwrkkk  # row 8: k 6, r 14, w 5
    kkkrrrrrrrrrrrrrrrrrrrkkk  # row 7: k 6, r 19
    kkkrrrrrrrrrrrrrrrrrrrkkk  # row 6: k 6, r 19
    kkkrrrrrrrrrrrrrrrrrrrkkk  # row 5: k 6, r 19
    kkkrwrrrwrrrwrrrwrrrwrkkk  # row 4: k 6, r 14, w 5
    kkkrrrrrrrrrrrrrrrrrrrkkk  # row 3: k 6, r 19
    kkkkkkkkkkkkkkkkkkkkkkkkk  # row 2: k 25
    kkkkkkkkkkkkkkkkkkkkkkkkk  # row 1: k 25
    # total: k 262, n 4, r 474, w 34, y 1
    """
  with_tool(() => {
    made = run_command("resize - 25x31 --edge k", input: measured_rug)
    expect made.exit_code == 0 and made.stdout == "{wanted}\n"
    expect made.stderr.lines().last()
      == "carpet: using 21x29 knots (10.5 x 14.5 cm) inside a plain edge"
  })
}

test "an edge makes up a runner that comes in one width" with scenarios {
  wanted = """
    # 11x19 knots. Rows are numbered as they're woven, from the bottom.
    nnnnnnnnnnn  # row 19: n 11
    nnkkkkkkknn  # row 18: k 7, n 4
    nnkrrrrrknn  # row 17: k 2, n 4, r 5
    nnkrwwwrknn  # row 16: k 2, n 4, r 2, w 3
    nnkrrbrrknn  # row 15: b 1, k 2, n 4, r 4
    nnkrrrrrknn  # row 14: k 2, n 4, r 5
    nnkrwwwrknn  # row 13: k 2, n 4, r 2, w 3
    nnkrrbrrknn  # row 12: b 1, k 2, n 4, r 4
    nnkrrrrrknn  # row 11: k 2, n 4, r 5
    nnkrwwwrknn  # row 10: k 2, n 4, r 2, w 3
    nnkrrbrrknn  # row 9: b 1, k 2, n 4, r 4
    nnkrrrrrknn  # row 8: k 2, n 4, r 5
    nnkrwwwrknn  # row 7: k 2, n 4, r 2, w 3
    nnkrrbrrknn  # row 6: b 1, k 2, n 4, r 4
    nnkrrrrrknn  # row 5: k 2, n 4, r 5
    nnkrwwwrknn  # row 4: k 2, n 4, r 2, w 3
    nnkrrbrrknn  # row 3: b 1, k 2, n 4, r 4
    nnkkkkkkknn  # row 2: k 7, n 4
    nnnnnnnnnnn  # row 1: n 11
    # total: b 5, k 44, n 90, r 55, w 15
    """
  with_tool(() => {
    made = run_command("resize - 11x19 --cut --edge n", input: narrow_runner)
    expect made.exit_code == 0 and made.stdout == "{wanted}\n"
    expect made.stderr.lines().last() == "carpet: using 7x17 knots inside a plain edge"
  })
}

test "an order that fits with --cut gets no edge" with scenarios {
  wanted = """
    # 25x23 knots. Rows are numbered as they're woven, from the bottom.
    kkkkkkkkkkkkkkkkkkkkkkkkk  # row 23: k 25
    krrrrrrrrrrrrrrrrrrrrrrrk  # row 22: k 2, r 23
    krrrrrrrrrrrrrrrrrrrrrrrk  # row 21: k 2, r 23
    krrrwrrrwrrrwrrrwrrrwrrrk  # row 20: k 2, r 18, w 5
    krrrrrrrrrrrrrrrrrrrrrrrk  # row 19: k 2, r 23
    krrrrrrrrrrrrrrrrrrrrrrrk  # row 18: k 2, r 23
    krrrrrrrrrrrrrrrrrrrrrrrk  # row 17: k 2, r 23
    krrrwrrrwrrrwrrrwrrrwrrrk  # row 16: k 2, r 18, w 5
    krrrrrrrrrrrrrrrrrrrrrrrk  # row 15: k 2, r 23
    krrrrrrrrrrrrrrrrrrrrrrrk  # row 14: k 2, r 23
    krrrrrrrrrrrNrrrrrrrrrrrk  # row 13: k 2, n 1, r 22
    krrrwrrrwrrNYNrrwrrrwrrrk  # row 12: k 2, n 2, r 16, w 4, y 1
    krrrrrrrrrrrNrrrrrrrrrrrk  # row 11: k 2, n 1, r 22
    krrrrrrrrrrrrrrrrrrrrrrrk  # row 10: k 2, r 23
    krrrrrrrrrrrrrrrrrrrrrrrk  # row 9: k 2, r 23
    krrrwrrrwrrrwrrrwrrrwrrrk  # row 8: k 2, r 18, w 5
    krrrrrrrrrrrrrrrrrrrrrrrk  # row 7: k 2, r 23
    krrrrrrrrrrrrrrrrrrrrrrrk  # row 6: k 2, r 23
    krrrrrrrrrrrrrrrrrrrrrrrk  # row 5: k 2, r 23
    krrrwrrrwrrrwrrrwrrrwrrrk  # row 4: k 2, r 18, w 5
    krrrrrrrrrrrrrrrrrrrrrrrk  # row 3: k 2, r 23
    krrrrrrrrrrrrrrrrrrrrrrrk  # row 2: k 2, r 23
    kkkkkkkkkkkkkkkkkkkkkkkkk  # row 1: k 25
    # total: k 92, n 4, r 454, w 24, y 1
    """
  with_tool(() => {
    made = run_command("resize - 25x23 --cut --edge g", input: measured_rug)
    expect made.exit_code == 0 and made.stdout == "{wanted}\n"
    expect not made.stderr.contains("edge")
  })
}

test "an order below the smallest size is refused as it is without --edge" with scenarios {
  with_tool(() => {
    refused = run_command("resize - 11x25 --edge g", input: measured_rug)
    expect refused.exit_code == 1 and refused.stdout == "" and refused.stderr.contains("13x21")
    expect refused == run_command("resize - 11x25", input: measured_rug)
  })
}

test "an edge that isn't one small letter, or comes with --nearest, exits with 2" with scenarios {
  options = each("--edge G", "--edge gg", "--edge=", "--edge 1", "--edge", "--edge g --nearest")
  size = each("16x18", "14x14")
  with_tool(() => {
    refused = run_command("resize - {size} {options}", input: banded_mat)
    expect refused.exit_code == 2 and refused.stdout == "" and refused.stderr.contains("--edge")
  })
}

test "an order is refused, with the reason, if its edge would move the middle" with scenarios {
  (chart, size) = each(
    (dotted_rug, "24x31"),
    (measured_rug, "24x31"),
    (measured_rug, "25x30"),
    (narrow_runner, "10x19"),
    (signed_rug, "28x19"),
  )
  command = "resize - {size} {each("", "--cut")} -o new"
  reason = "A plain edge would have an odd knot, "
    + "and put a medallion, mirror line or centerpiece off center.\n"
  with_tool(() => {
    usual = run_command(command, input: chart)
    expect run_command("{command} --edge g", input: chart)
      == CommandResult { exit_code: 1, stderr: usual.stderr + reason }
    expect read_file("new") is none
  })
}

// The knots of a written chart, without its counts.
fn knots_in(written: Str) -> List<Text> {
  written.lines().filter(line => not line.starts_with("#")).map(line => "{line.cut(' ').0}")
}

// Goes round and round a drawing with the wool u: right and left in turn, then bottom and top.
fn edged_by_hand(drawing: [Text], width: Int, length: Int) -> List<Text> {
  var rows = copy drawing
  for turn in 0..width - drawing[0].char_count() {
    for edit row in rows {
      row = if turn % 2 == 0 { "{row}u" } else { "u{row}" }
    }
  }

  for turn in 0..length - drawing.size {
    rows.insert(if turn % 2 == 0 { rows.size } else { 0 }, "u".repeat(width))
  }

  rows
}

test "inside an edge is the carpet that resize gives at the size that's named" (
  seed: u64,
  more: (u8, u8),
  is_cut: Bool,
) with scenarios {
  chart = in_turkish(Pattern(seed).draw(50, 51))
  (width, length) = (50 + Int(more.0) % 30, 51 + Int(more.1) % 30)
  cut = if is_cut { "--cut" } else { "" }
  with_tool(() => {
    usual = run_command("resize - {width}x{length} {cut}", input: chart)
    made = run_command("resize - {width}x{length} {cut} --edge u", input: chart)
    if usual.exit_code == 0 {
      expect made == usual
    } else if made.stderr.cut_text("carpet: using ") is (_, some(named)) {
      inside = knots_in(run_command("resize - {named.cut(' ').0} {cut}", input: chart).stdout)
      expect made.exit_code == 0
      expect made.stdout == counted_by_hand(edged_by_hand(inside, width, length).join("\n"))
    } else {
      // The chart's own size is within the order, so only an odd knot can be in the way.
      expect made.exit_code == 1 and (width % 2 != 0 or length % 2 != 1)
    }
  })
}

test "a mirrored chart is still mirrored with its edge" with scenarios {
  chart = banded_mat.replace("wyr", "wyw").replace("rbr", "wyw")
  (width, length) = (each(17, 18, 19), each(17, 18, 19))
  with_tool(() => {
    rows = knots_in(run_command("resize - {width}x{length} --edge g", input: chart).stdout)
    expect rows.size == length and rows == rows.reversed()
    expect rows.all(row => row.size == width and row.char_list() == row.char_list().reversed())
  })
}

test "an edge of ı doesn't change the wool of the chart's I" with scenarios {
  with_tool(() => {
    expect run_command("resize - 5x1 --edge ı", input: "aIi").stdout
      .ends_with("\nıaIiı  # row 1: a 1, i 2, ı 2\n# total: a 1, i 2, ı 2\n")
  })
}

test "an edge makes up an order in centimeters, and goes to --out" with scenarios {
  with_tool(() => {
    expect run_command("resize - 14x16cm --edge g -o new", input: "density: 20x20\n{banded_mat}")
      == CommandResult {
        stderr: "carpet: using 26x32 knots (13.0 x 16.0 cm) inside a plain edge\n",
      }

    expect read_file("new") == run_command("resize - 28x32 --edge g", input: banded_mat).stdout
  })
}
