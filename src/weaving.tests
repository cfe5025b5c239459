import ./chart_file

fn written(text: Str) -> Text {
  chart = chart_file.parse(text).chart
  var output = List<u8>()
  write(chart.size, Palette.of_chart(chart), y => chart.rows[y], bytes => output.extend(bytes))
  output.into_text() else panic("it writes text")
}

test "each row has its counts, and a capital counts as its small letter" {
  expect written("rbr\nwRr").lines() == [
    "# 3x2 knots. Rows are numbered as they're woven, from the bottom.",
    "rbr  # row 2: b 1, r 2",
    "wRr  # row 1: r 2, w 1",
    "# total: b 1, r 4, w 1",
  ]
}

test "I is the capital of ı in a Turkish chart, and of i in any other" {
  expect written("iiIşŞ").ends_with("total: i 3, ş 2\n")
  expect written("iiIı").ends_with("total: i 2, ı 2\n")
  expect written("iiIİ").ends_with("total: i 3, ı 1\n")
}

test "what's written reads back as the same chart" {
  once = written("mirror right: shared\nçab\nğaB")
  expect written(once) == once
}
