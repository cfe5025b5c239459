import ./geometry { Span }

fn depths(units: [Str]) -> List<Int> {
  stripes = units.map(unit => {
    Stripe { repeat: :running(unit.size), span: Span.whole(50), unit: unit.char_list() }
  })

  borders_of(stripes, 50).map(border => border.depth)
}

test "plain lines and unrelated repeats separate the borders" {
  expect depths(["k", "k", "r", "ab", "aaab", "k", "ab", "abc"]) == [2, 1, 2, 1, 1, 1]
}

test "a motif's longest repeat gathers the rows before it" {
  expect depths(["ab", "abc", "aaaaab"]) == [3]
}
