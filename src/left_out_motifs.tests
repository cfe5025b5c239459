import ./testing/carpets { design_of, resized }

fn leaves_out_y(line: Str) -> Bool {
  leaves_out(line.char_list(), :running(4), 'r', at => line[at] == "yrrr"[at % 4])
}

test "a line that strays from the ground has met a corner piece, or left out a motif" {
  expect not leaves_out_y(each("yrrryrrryrrry", "srrryrrryrrrs", "sssssrrrsssss"))
  expect leaves_out_y(each("rrrrrrrrrrrrr", "grrrgrrrgrrrg"))
}

test "a stated field's sides can't have another motif in every repeat either" {
  (dots, bare) = ("grrrwrrrwrrrg\n", "rrrrrrrrrrrrr\n")
  chart = "field: 13x13\nrepeat: 4x2\n{(bare + dots).repeat(6)}{bare}"
  expect design_of(chart) fails _
  expect resized(chart.replace("g", "w"), 17, 17) is not none
}

test "a stated field can leave out a motif in its corners, if its sides have it" {
  (dots, bare, end) = ("wrrrwrrrwrrrw\n", "rrrrrrrrrrrrr\n", "rrrrwrrrwrrrr")
  chart = "field: 13x9\nrepeat: 4x2\n{end}\n{(bare + dots).repeat(3)}{bare}{end}"
  expect resized(chart, 13, 13) == "{end}\n{(bare + dots).repeat(5)}{bare}{end}"
}
