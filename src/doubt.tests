import ./testing/carpets { design_of }

// Returns the part of the warning that names a repeat.
fn doubted(text: Str) -> Text? {
  message = try warning(design_of(text))
  copy message.cut_text(", is a guess").0
}

// A field of this size in a black edge, whose ground repeats every 3 knots across and 2 along.
fn rug(width: Int, length: Int) -> Text {
  rows = List.filled_by(length, y => "k{["abc", "def"][y % 2].repeat(width)[..width]}k\n")
  edge = "k".repeat(width + 2)
  "{edge}\n{rows.join("")}{edge}\n"
}

test "the ground is doubtful if the field has under four repeats either way" {
  (width, length) = (each(6..14), each(4..10))
  settings = each("", "field: {width}x{length}\n")
  expect doubted(settings + rug(width, length))
    == if width < 12 {
      some("the ground's repeat across, every 3 knots")
    } else if length < 8 {
      some("the ground's repeat along, every 2 knots")
    } else {
      none
    }
}

test "a border line is doubtful if it has under four repeats between its corners" {
  knots = each(6..14)
  line = "xy{"abc".repeat(5)[..knots]}z"
  named = if knots < 12 {
    some("the border's repeat in row 4 from the top, every 3 knots")
  } else {
    none
  }

  expect doubted("{"r".repeat(line.size)}\n".repeat(3) + line) == named
}

test "a stated repeat is never doubtful, but its borders can be" {
  bordered = rug(6, 4).replace("kkkkkkkk", "kggkggkg")
  expect doubted("field: 6x4\nrepeat: 3x2\n{rug(6, 4)}") is none
  expect doubted("field: 6x4\n{bordered}") == "the ground's repeat across, every 3 knots"
  expect doubted("field: 6x4\nrepeat: 3x2\n{bordered}")
    == "the border's repeat in row 1 from the top, every 3 knots"
}

test "a repeat that turns is counted in both halves" {
  expect doubted("xabcabcbacbax\nkrrrrrrrrrrrk\nkrrrrrrrrrrrk") is none
}

test "what's plain or doesn't repeat is never doubtful" {
  expect doubted("kkkk\nkrrk\nkrrk\nkkkk") is none
  expect doubted("abc\ndef") is none
}
