import ./chart_file
import ./testing/grids { grid, text_of }

type Place = Int where 0 <= it < 9

test "a medallion's size is that of the least box around its capitals" (
  first: (Place, Place),
  others: List<(Place, Place)>,
) {
  var rows = grid(9, 9, (_, _) => 'r')
  var (left, top) = first, (right, bottom) = first
  for (x, y) in others + [first] {
    rows[y][x] = 'M'
    (left, right) = (min(left, x), max(right, x))
    (top, bottom) = (min(top, y), max(bottom, y))
  }

  chart = chart_file.parse(text_of(rows)).chart
  expect medallion(chart).cut(',').0 == "{right - left + 1}x{bottom - top + 1}"
}
