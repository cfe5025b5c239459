// What a resized carpet keeps of its chart as a whole, for every design and every size that fits
// it. Each part's promises are in a file of their own, such as border_guarantees.stet.
part of resize

pub proof fn original_size_gives_the_original(design: Design, cuts: Cuts, x: Size, y: Size) {
  require x < design.chart.size.width, y < design.chart.size.length
  claim fits(design, design.chart.size, cuts)
  claim knot_at(design, design.chart.size, x, y) == design.chart.rows[y][x]
}

pub proof fn cuts_change_no_size_that_fits_without(design: Design, size: Dimensions, y: Size) {
  require fits(design, size, :forbidden), y < size.length
  claim Resized.of(design, size, :forbidden) is some(whole)
    and Resized.of(design, size, :allowed) is some(cut)
    and whole.row(y) == cut.row(y)
}

// So the claims about the parts leave no knot of a resized carpet open.
pub proof fn every_knot_is_in_a_part(
  design: Design,
  size: Dimensions,
  cuts: Cuts,
  x: Size,
  y: Size,
) {
  require fits(design, size, cuts), x < size.width, y < size.length
  claim is_in_medallion(design, size, x, y)
    or is_in_corner(design, size, x, y)
    or is_in_end_border(design, size, x, y)
    or is_in_side_border(design, size, x, y)
    or is_ground(design, size, x, y)

  spec drawn = design.chart.size
  spec old_x = anchored(x, drawn.width, size.width)
  spec old_y = anchored(y, drawn.length, size.length)

  // The chart's row and column that are as far from the edges say which part it's in.
  if old_x is some(column) and old_y is some(row) and is_corner(design, column, row) {
    prove is_in_corner(design, size, x, y)
  } else if old_y is some(row) and design.row_stripes[row] is not none {
    prove is_in_end_border(design, size, x, y)
  } else if old_x is some(column) and design.column_stripes[column] is not none {
    prove is_in_side_border(design, size, x, y)
  } else {
    prove is_in_field(design, size, x, y)
  }
}

// Where a position of the chart ends up, if it keeps its distance from the nearer edge.
pub spec fn moved(at: Int, drawn: Int, wanted: Int) -> Int {
  if 2 * at < drawn { at } else { at + wanted - drawn }
}

proof fn same_remainder(number: Int, other: Int, period: Extent) {
  require number.abs() <= 2 * max_extent, 0 <= other <= max_extent, (number - other) % period == 0
  claim number.floor_mod(period) == other % period
}
