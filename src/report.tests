import ./chart_file

type Place = Int where 0 <= it < 9

test "a medallion's size is that of the least box around its capitals" (
  first: (Place, Place),
  others: List<(Place, Place)>,
) {
  var rows = List.filled(9, copy "rrrrrrrrr".bytes)
  var (left, top) = first, (right, bottom) = first
  for (x, y) in others + [first] {
    rows[y][x] = 'M'
    (left, right) = (min(left, x), max(right, x))
    (top, bottom) = (min(top, y), max(bottom, y))
  }

  chart = chart_file.parse(rows.map(row => row.utf8_lossy()).join("\n")).chart
  expect medallion(chart).cut(',').0 == "{right - left + 1}x{bottom - top + 1}"
}
