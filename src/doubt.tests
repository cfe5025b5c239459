import server/scenarios { CommandResult, run_command }
import ./main { with_tool }
import ./testing/carpets { design_of }
import ./testing/samples { guls }

// Returns the part of the warning that names a repeat.
fn doubted(text: Str) -> Text? {
  message = try warning(design_of(text))
  copy message.cut_text(", is a guess").0
}

// A field of this size in a black edge, whose ground repeats every 3 knots across and 2 along.
fn rug(width: Int, length: Int) -> Text {
  rows = List.filled_by(length, y => "k{["abc", "def"][y % 2].repeat(width)[..width]}k\n")
  edge = "k".repeat(width + 2)
  "{edge}\n{rows.join("")}{edge}\n"
}

test "the ground is doubtful if the field has under four repeats either way" {
  (width, length) = (each(6..14), each(4..10))
  settings = each("", "field: {width}x{length}\n")
  expect doubted(settings + rug(width, length))
    == if width < 12 {
      some("the ground's repeat across, every 3 knots")
    } else if length < 8 {
      some("the ground's repeat along, every 2 knots")
    } else {
      none
    }
}

test "a border line is doubtful if it has under four repeats between its corners" {
  knots = each(6..14)
  line = "xy{"abc".repeat(5)[..knots]}z"
  named = if knots < 12 {
    some("the border's repeat in row 4 from the top, every 3 knots")
  } else {
    none
  }

  expect doubted("{"r".repeat(line.size)}\n".repeat(3) + line) == named
}

test "a stated repeat is never doubtful, but its borders can be" {
  bordered = rug(6, 4).replace("kkkkkkkk", "kggkggkg")
  expect doubted("field: 6x4\nrepeat: 3x2\n{rug(6, 4)}") is none
  expect doubted("field: 6x4\n{bordered}") == "the ground's repeat across, every 3 knots"
  expect doubted("field: 6x4\nrepeat: 3x2\n{bordered}")
    == "the border's repeat in row 1 from the top, every 3 knots"
}

test "a repeat that turns is counted in both halves" {
  expect doubted("xabcabcbacbax\nkrrrrrrrrrrrk\nkrrrrrrrrrrrk") is none
}

test "what's plain or doesn't repeat is never doubtful" {
  expect doubted("kkkk\nkrrk\nkrrk\nkkkk") is none
  expect doubted("abc\ndef") is none
}

test "a guess gets one warning, and the same answer as if it were stated" with scenarios {
  command = each("inspect -", "sizes - 20x20", "resize - 21x15", "resize - 20x20")
  warning = "carpet: warning: the ground's repeat across, every 6 knots, is a guess, "
    + "since it's drawn fewer than four times. "
    + "Please state it in 'field' and 'repeat' lines, or draw more of it.\n"
  with_tool(() => {
    stated = run_command(command, input: "field: 13x13\nrepeat: 6x6\n{guls(2, 2)}")
    expect not stated.stderr.contains("guess")
    expect run_command(command, input: guls(2, 2))
      == CommandResult { ..stated, stderr: warning + stated.stderr }
    expect run_command("resize - 21x15", input: guls(2, 2)).stdout
      == run_command("unfold -", input: guls(3, 2)).stdout
    expect run_command("unfold -", input: guls(2, 2)).stderr == ""
  })
}
