// What a resized carpet keeps of its corners.
part of resize

// A corner is where two borders cross, the part of a border beyond its repeat, or a corner piece
// of the field.
pub spec fn is_corner(design: Design, x: Size, y: Size) -> Bool {
  match (design.row_stripes[y], design.column_stripes[x]) {
    (some(_), some(_)) => true
    (some(row), none) => not row.span.has(x)
    (none, some(column)) => not column.span.has(y)
    (none, none) => not design.field.clearing[y].has(x)
  }
}

pub proof fn corners_keep_every_knot(
  design: Design,
  size: Dimensions,
  cuts: Cuts,
  x: Size,
  y: Size,
) {
  require x < design.chart.size.width, y < design.chart.size.length
  require fits(design, size, cuts), is_corner(design, x, y)

  spec new_x = moved(x, design.chart.size.width, size.width)
  spec new_y = moved(y, design.chart.size.length, size.length)
  claim 0 <= new_x < size.width and 0 <= new_y < size.length
  claim knot_at(design, size, new_x, new_y) == design.chart.rows[y][x]
}

// The positions of a resized carpet that the claim above is about.
pub spec fn is_in_corner(design: Design, size: Dimensions, x: Int, y: Int) -> Bool {
  drawn = design.chart.size
  any old_y in 0..drawn.length {
    any old_x in 0..drawn.width {
      is_corner(design, old_x, old_y)
        and moved(old_x, drawn.width, size.width) == x
        and moved(old_y, drawn.length, size.length) == y
    }
  }
}
