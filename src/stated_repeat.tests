// Charts that state both their field and its repeat.
import server/scenarios { CommandResult, read_file, run_command }
import ./main { with_tool }
import ./testing/carpets { design_of, expect_as_designed, expect_sound, resized }
import ./testing/samples { guls }
import ./testing/workshop { Pattern, one_clear_copy }

test "a carpet with a stated repeat grows as designed" (seed: u64, extra: (u8, u8)) {
  expect_as_designed(
    Pattern(seed),
    30 + Int(extra.0) % 16,
    30 + Int(extra.1) % 16,
    :field_and_repeat,
  )
}

test "one clear copy of a stated repeat is enough" (seed: u64) {
  (pattern, width, length) = one_clear_copy(seed)
  expect_as_designed(pattern, width, length, :field_and_repeat)
}

test "a stated repeat is pieced together around a medallion that nearly spans the field" (
  seed: u64,
  extra: (u8, u8),
) {
  expect_as_designed(
    Pattern.with_medallion(seed, 24),
    49 + Int(extra.0) % 4,
    49 + Int(extra.1) % 4,
    :field_and_repeat,
  )
}

test "with many repeats, a chance outline doesn't make a turning repeat run straight" {
  expect_as_designed(Pattern.with_medallion(12434619794847745893, 24), 51, 51, :field_and_repeat)
}

test "the clear copy can lie below corner pieces that are only at the top" {
  niche = """
    field: 5x8
    repeat: 5x4
    sscss
    sshss
    slmns
    pqrqp
    abcde
    fghij
    klmno
    pqrqp
    """
  expect resized(niche, 10, 8) == """
    sscdeabcss
    sshijfghss
    slmnoklmns
    pqrqppqrqp
    abcdeabcde
    fghijfghij
    klmnoklmno
    pqrqppqrqp
    """
}

test "just the stated periods are used, though shorter ones would do" {
  chart = "field: 8x6\nrepeat: 4x3\n" + "abababab\n".repeat(6)
  expect resized(chart, 12, 9) == "abababababab\n".repeat(9).trim()
  expect resized(chart, 10, 9) is none and resized(chart, 12, 8) is none
}

test "a stated repeat runs straight through if turning fits no better" {
  chart = "field: 7x7\nrepeat: 3x3\n" + "abbabba\n".repeat(7)
  expect resized(chart, 10, 10) == "abbabbabba\n".repeat(10).trim()
}

test "a stated repeat turns if running straight would take its motifs for corner pieces" {
  flags = "rrrrrrrr\nwwrrrrww\nrwrrrrwr\nrrrrrrrr"
  chart = "field: 8x8\nrepeat: 4x4\nmirror down: doubled\n{flags}"
  expect resized(chart, 16, 8)?.lines().get(2) == "rwrrrwrrrrwrrrwr"
}

test "a corner piece isn't woven into the ground of a quarter that shows one repeat" (
  seed: u64,
  sizes: (u8, u8, u8),
) {
  // A turning repeat would take in the part of each corner piece that has no copy in its quarter.
  period = 5 + Int(sizes.0) % 8
  field = 2 * period + 1 + Int(sizes.1) % period
  pattern = Pattern.with_guls(seed, period, field, Int(sizes.2) % (period + 1))
  expect_as_designed(pattern, field, field, :field_and_repeat)
}

test "a stated repeat has to keep the rules on corner pieces" {
  chart = each(
    // The medallion hides a knot of the only copy.
    "field: 3x3\nrepeat: 3x3\naba\nbMb\naba",
    // The corner pieces would reach the middle row,
    "field: 5x3\nrepeat: 1x1\nrrrrr\nsrrrr\nrrrrr",
    // or the middle column,
    "field: 5x3\nrepeat: 1x1\nrrsrr\nrrrrr\nrrrrr",
    // or touch the medallion,
    "field: 5x3\nrepeat: 1x1\nssMrr\nrrMrr\nrrrrr",
    // or take up over two thirds of the field.
    "field: 7x7\nrepeat: 1x1\nmirror right: shared\nmirror down: shared\nsssr\nsssr\nsssr\nrrrr",
  )
  expect design_of(chart) fails _
}

test "a stated repeat isn't read in a way that would break a mirror line" {
  // Around the medallion, these rows can also be read as "bba" again and again.
  expect_sound(
    "kkkk\nkbbk\nkaak\nkbbk\nkMMk\nkMMk\nkbbk\nkaak\nkbbk\nkkkk",
    "field: 2x8\nrepeat: 1x3\n",
  )
}

test "one gul across is enough if its repeat is stated" with scenarios {
  with_tool(() => {
    expect run_command("resize - 15x21", input: "field: 7x13\nrepeat: 6x6\n{guls(1, 2)}")
      == CommandResult { stdout: run_command("unfold -", input: guls(2, 3)).stdout }
  })
}

test "a stated repeat can turn at the middle of a quarter" with scenarios {
  quarter = """
    mirror right: shared
    mirror down: shared
    field: 17x9
    repeat: 5x4
    kkkkkkkkkk
    krrwrrrrwr
    krwywrrwyw
    krrwrrrrwr
    krrrrrrrrr
    krrwrrrrwr
    """
  (tips, plain) = ("krrwrrrrwrrrrwrwrrrrwrrrrwrrk\n", "k{"r".repeat(27)}k\n")
  flowers = "{tips}krwywrrwywrrwywywrrwywrrwywrk\n{tips}"
  edge = "k".repeat(29)
  wanted = "{edge}\n{(flowers + plain).repeat(2)}{tips}{(plain + flowers).repeat(2)}{edge}"
  with_tool(() => {
    expect run_command("resize - 29x19", input: quarter)
      == CommandResult { stdout: run_command("unfold -", input: wanted).stdout }
  })
}

test "a repeat that can't be used is refused, and no other is tried" with scenarios {
  command = each("inspect -", "sizes - 27x27", "resize - 27x27 -o new", "resize - 21x21 --nearest")
  (settings, complaint) = each(
    (
      "field: 19x19\nrepeat: 5x6",
      "line 2: the field doesn't follow this repeat, or doesn't show all of it",
    ),
    ("repeat: 6x6", "line 1: 'repeat' needs a 'field' line too"),
  )
  with_tool(() => {
    expect run_command(command, input: "{settings}\n{guls(3, 3)}")
      == CommandResult { exit_code: 2, stderr: "carpet: {complaint}\n" }
    expect read_file("new") is none
  })
}
