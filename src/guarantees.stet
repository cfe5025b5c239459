// What a resized carpet keeps of its chart, for every design and every size that fits it.
part of resize

pub proof fn original_size_gives_the_original(design: Design, x: Size, y: Size) {
  require x < design.chart.size.width, y < design.chart.size.length
  claim fits(design, design.chart.size)
  claim knot_at(design, design.chart.size, x, y) == design.chart.rows[y][x]
}

pub proof fn medallion_keeps_every_knot(design: Design, size: Dimensions, x: Size, y: Size) {
  require fits(design, size), y < design.chart.size.length, design.chart.medallion[y].has(x)

  spec wider = size.width - design.chart.size.width
  spec longer = size.length - design.chart.size.length
  claim wider % 2 == 0 and longer % 2 == 0
  claim 0 <= x + wider / 2 < size.width and 0 <= y + longer / 2 < size.length
  claim knot_at(design, size, x + wider / 2, y + longer / 2) == design.chart.rows[y][x]
}

// Where a position of the chart ends up, if it keeps its distance from the nearer edge.
pub spec fn moved(at: Int, drawn: Int, wanted: Int) -> Int {
  if 2 * at < drawn { at } else { at + wanted - drawn }
}

// A corner is where two borders cross, the part of a border beyond its repeat, or a corner piece
// of the field.
pub spec fn is_corner(design: Design, x: Size, y: Size) -> Bool {
  match (design.row_stripes[y], design.column_stripes[x]) {
    (some(_), some(_)) => true
    (some(row), none) => not row.span.has(x)
    (none, some(column)) => not column.span.has(y)
    (none, none) => not design.field.clearing[y].has(x)
  }
}

pub proof fn corners_keep_every_knot(design: Design, size: Dimensions, x: Size, y: Size) {
  require x < design.chart.size.width, y < design.chart.size.length
  require fits(design, size), is_corner(design, x, y)

  spec new_x = moved(x, design.chart.size.width, size.width)
  spec new_y = moved(y, design.chart.size.length, size.length)
  claim 0 <= new_x < size.width and 0 <= new_y < size.length
  claim knot_at(design, size, new_x, new_y) == design.chart.rows[y][x]
}
