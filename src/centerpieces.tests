// Borders whose middle is marked by a `centerpiece` line.
import server/scenarios { CommandResult, run_command }
import ./main { with_tool }
import ./repeat { Cuts }
import ./testing/carpets { Change, resized }
import ./testing/samples { signed_rug }
import ./testing/workshop { Pattern }

type Signature = Int where 0 <= it <= 8

test "a carpet with centerpieces is the one that its designer would have drawn" (
  seed: u64,
  across: Signature,
  along: Signature,
  change: (Change, Change),
  cuts: Cuts,
) {
  pattern = Pattern.clear(seed)
  borders = 2 * pattern.border_depth()
  (width, length) = (borders + 40 + across % 2, borders + 40 + along % 2)
  chart = "field: {width - borders}x{length - borders}\ncenterpiece: {across}x{along}\n"
    + pattern.signed(pattern.draw(width, length), across, along)

  (wider, longer) = if cuts is :allowed { change } else { pattern.steps() }
  woven = resized(chart, width + wider, length + longer, cuts)
  is_centered = (across == 0 or wider % 2 == 0) and (along == 0 or longer % 2 == 0)
  if is_centered and pattern.ground_shift(wider, longer) is not none {
    designed = pattern.cut(width + wider, length + longer, wider, longer)
    expect woven == pattern.signed(designed, across, along)
  } else {
    expect woven is none
  }
}

test "every command refuses a centerpiece that can't be centered" with scenarios {
  command = each("inspect -", "sizes - 27x19", "resize - 27x19", "unfold -")
  complaint = "line 2: the centerpiece can't be centered in the whole carpet, which is 21x19"
  with_tool(() => {
    expect run_command(command, input: signed_rug.replace("3x1", "4x1"))
      == CommandResult { exit_code: 2, stderr: "carpet: {complaint}\n" }
  })
}

test "inspect gives the centerpiece, and a written chart doesn't" with scenarios {
  with_tool(() => {
    expect run_command("inspect -", input: signed_rug).stdout
      .contains("\nMedallion: none marked\nCenterpiece: 3x1\nField: 17x15\n")
    expect not run_command("unfold -", input: signed_rug).stdout.contains("centerpiece")
  })
}

test "beside a centerpiece, each half of a border gains or loses whole repeats" with scenarios {
  offer = """
    26x22 knots doesn't fit. The nearest sizes are:
      27x19 knots: 1 wider, 3 shorter
      27x25 knots: 1 wider, 3 longer
      21x19 knots: 5 narrower, 3 shorter
    """
  with_tool(() => {
    expect run_command("sizes - 26x22 -n 3", input: signed_rug)
      == CommandResult { stdout: "{offer}\n" }
    expect run_command("resize - 27x19", input: signed_rug).stdout
      .contains("\nknybwybwybwyggnbwybwybwybnk  #")
  })
}

test "with --cut, each half runs from its corner until the centerpiece cuts it off" with scenarios {
  wanted = """
    kkkkkkkkkkkkkkkkkkkkkkkkk
    knybwybwybwggnwybwybwybnk
    kyrrrrrrrrrrrrrrrrrrrrryk
    kbrrrrrrrrrrrrrrrrrrrrrbk
    kwrrrrrrrrrrrrrrrrrrrrrwk
    kyrrrrrrrrrrrrrrrrrrrrryk
    kbrrrrrrrrrrrrrrrrrrrrrbk
    kgrrrrrrrrrrrrrrrrrrrrrgk
    kbrrrrrrrrrrrrrrrrrrrrrbk
    kwrrrrrrrrrrrrrrrrrrrrrwk
    kyrrrrrrrrrrrrrrrrrrrrryk
    kbrrrrrrrrrrrrrrrrrrrrrbk
    kwrrrrrrrrrrrrrrrrrrrrrwk
    knybwybwybwbwywybwybwybnk
    kkkkkkkkkkkkkkkkkkkkkkkkk
    """
  with_tool(() => {
    expect run_command("resize - 25x15 --cut", input: signed_rug)
      == CommandResult { stdout: run_command("unfold -", input: wanted).stdout }
  })
}

test "inspect describes a border by its knots outside the centerpiece" with scenarios {
  (line, described) = each(
    ("kkkkkkkzkkkkkkk", "plain k"),
    ("kkkkkkkzggggggg", "plain"),
    ("xabcabczdefdefx", "repeats every 3, starting 1 from the edge"),
    ("xababababababax", "repeats every 2, starting 1 from the edge"),
    ("xabcabczcbacbax", "repeats every 3 and turns at the middle, starting 1 from the edge"),
    ("xabcdefzabcabcx", "doesn't repeat"),
  )
  chart = "field: 15x1\ncenterpiece: 1x0\n{line}\n{"r".repeat(15)}\n{line}"
  with_tool(() => {
    expect run_command("inspect -", input: chart).stdout.lines().last() == "  1 deep, {described}"
  })
}

test "a long blank cartouche keeps its size if it's marked" {
  chart = "bybybybybbwwwwwwwwwbbybybybyb\n" + "{"r".repeat(29)}\n".repeat(3) + "k".repeat(29)
  expect resized(chart, 49, 5)?.count("w") == 29
  expect resized("field: 29x3\ncenterpiece: 11x0\n{chart}", 49, 5)?.count("w") == 9
}
