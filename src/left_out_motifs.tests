fn leaves_out_y(line: Str) -> Bool {
  leaves_out(line.char_list(), :running(4), 'r', at => line[at] == "yrrr"[at % 4])
}

test "a line that strays from the ground has met a corner piece, or left out a motif" {
  expect not leaves_out_y(each("yrrryrrryrrry", "srrryrrryrrrs", "sssssrrrsssss"))
  expect leaves_out_y(each("rrrrrrrrrrrrr", "grrrgrrrgrrrg"))
}
