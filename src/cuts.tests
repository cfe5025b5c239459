// Carpets that are cut to measure. seams.tests has the grounds that can't be.
import server/scenarios { CommandResult, run_command }
import ./main { with_tool }
import ./testing/carpets { Change, resized }
import ./testing/samples { medallion_quarter, runner, running_rug }
import ./testing/workshop { Pattern }

test "a cut border is laid from both ends, and its middle knot goes with the left or top half" {
  framed = "kkkkkkkkkkkkkkkkkk\nknybwybwybwybwybnk\nkykkkkkkkkkkkkkkyk\n"
    + "kbkrrrrrrrrrrrrkbk\nkwkrrrrrrrrrrrrkwk\nkykrrrrrrrrrrrrkyk\n".repeat(4)
    + "kbkkkkkkkkkkkkkkbk\nknybwybwybwybwybnk\nkkkkkkkkkkkkkkkkkk"
  expect resized(framed, 19, 13) is none
  expect resized(framed, 19, 13, :allowed) == """
    kkkkkkkkkkkkkkkkkkk
    knybwybwybbwybwybnk
    kykkkkkkkkkkkkkkkyk
    kbkrrrrrrrrrrrrrkbk
    kwkrrrrrrrrrrrrrkwk
    kykrrrrrrrrrrrrrkyk
    kbkrrrrrrrrrrrrrkbk
    kbkrrrrrrrrrrrrrkbk
    kwkrrrrrrrrrrrrrkwk
    kykrrrrrrrrrrrrrkyk
    kbkkkkkkkkkkkkkkkbk
    knybwybwybbwybwybnk
    kkkkkkkkkkkkkkkkkkk
    """
}

test "a border that turns can be cut to an odd or an even length" {
  chart = "xabcabccbacbax\nkrrrrrrrrrrrrk\nkrrrrrrrrrrrrk"
  (width, line) = each((9, "xabcacbax"), (15, "xabcabcacbacbax"), (18, "xabcabcabbacbacbax"))
  expect resized(chart, width, 3, :allowed)?.lines().first() == line
}

test "a running repeat of 6 grows by 10 by gaining two repeats and losing a knot at each edge" {
  chart = "kabcdefabcdefk\n".repeat(4)
  expect resized(chart, 24, 4, :allowed) == "kbcdefabcdefabcdefabcdek\n".repeat(4).trim()
}

test "a field that repeats only one way isn't cut, though its borders are" {
  expect every length in 6..30 {
    (resized(runner(3), 7, length, :allowed) is not none) == (length % 4 == 2)
  }

  band = "field: 9x2\nababababa\ncdccdccdc\nefeefeefe\nababababa"
  expect resized(band, 11, 4, :allowed) is none
  expect resized(band, 12, 4, :allowed) == "abababbababa\ncdccdccdccdc\nefeefeefeefe\nabababbababa"
}

test "a cut carpet is the one that its designer would have drawn" (
  seed: u64,
  extra: (u8, u8),
  wider: Change,
  longer: Change,
  is_stated: Bool,
) {
  pattern = Pattern.clear(seed)
  borders = 2 * pattern.border_depth()
  (width, length) = (borders + 40 + Int(extra.0) % 16, borders + 40 + Int(extra.1) % 16)
  settings = if is_stated { "field: {width - borders}x{length - borders}\n" } else { "" }
  chart = settings + pattern.draw(width, length)
  designed = pattern.ground_shift(wider, longer)
    .map(_ => pattern.cut(width + wider, length + longer, wider, longer))
  expect resized(chart, width + wider, length + longer, :allowed) == designed
}

test "a cut ground runs on under the corner pieces, and meets the medallion as drawn"
    with scenarios {
  wanted = """
    mirror right: shared
    mirror down: shared
    kkkkkkkkkkkkkkkkkkk
    kybwwbwwbwwbwwbwwbw
    kbkkkkkkkkkkkkkkkkk
    kwkgkwbrrwbrrwbrrwb
    kwkkrrwrrrwrrrwrrrw
    kbkrrrrrrrrrrrrrrrr
    kwkrrrrrrrrrrrrrrrr
    kwkrrwbrrwbrrwbrrwb
    kbkrrrwrrrwrrrwrrrw
    kwkrrrrrrrrrrrrrrrr
    kwkrrrrrrrrrrrrrrrr
    kbkrrwbrrwbrrwbrrwb
    kwkrrrwrrrwrrrwrrrw
    kwkrrrrrrrrrrrrrrrr
    kbkrrrrrrrrrrrrrrrr
    kwkrrwbrrwbrrwbrrwN
    kwkrrrwrrrwrrrwrrNY
    """
  with_tool(() => {
    expect run_command("resize - 37x33 --cut", input: medallion_quarter)
      == CommandResult { stdout: run_command("unfold -", input: wanted).stdout }
  })
}

test "on a tie, a cut ground gains knots at its edges" with scenarios {
  wanted = """
    kkkkkkkkkkkkkkkkkk
    knybwybwywybwybwnk
    kywgrrwgrrwgrrwgyk
    kbrrrrrrrrrrrrrrbk
    kwrrrrrrrrrrrrrrwk
    kyrrrrrrrrrrrrrryk
    kbrrrrrrrrrrrrrrbk
    kwwrrrwrrrwrrrwrwk
    kywgrrwgrrwgrrwgyk
    kbrrrrrrrrrrrrrrbk
    kbrrrrrrrrrrrrrrbk
    kwrrrrrrrrrrrrrrwk
    kyrrrrrrrrrrrrrryk
    kbwrrrwrrrwrrrwrbk
    kwwgrrwgrrwgrrwgwk
    kyrrrrrrrrrrrrrryk
    kbrrrrrrrrrrrrrrbk
    kwrrrrrrrrrrrrrrwk
    knybwybwywybwybwnk
    kkkkkkkkkkkkkkkkkk
    """
  with_tool(() => {
    expect run_command("resize - 18x20 --cut", input: running_rug)
      == CommandResult { stdout: run_command("unfold -", input: wanted).stdout }
  })
}

test "a size that fits without --cut is the same carpet with it" (seed: u64) with scenarios {
  pattern = Pattern(seed)
  (across, along) = pattern.steps()
  chart = pattern.draw(50, 51)
  command = "resize - {50 + across}x{51 + along}"
  with_tool(() => {
    expect run_command("{command} --cut", input: chart) == run_command(command, input: chart)
  })
}
