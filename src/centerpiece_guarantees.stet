// A centerpiece keeps every knot and stays in the middle. These claims go by the chart's own
// settings, and not by the parts that were found.
part of resize

pub proof fn end_centerpieces_keep_every_knot(
  design: Design,
  size: Dimensions,
  cuts: Cuts,
  x: Size,
  y: Size,
) {
  spec drawn = design.chart.size

  require fits(design, size, cuts), x < drawn.width, y < drawn.length
  require design.chart.stated is some(stated)
    and stated.centerpiece_sizes is some(sizes)
    and is_in_middle(x, sizes.across, drawn.width)
    and not is_in_middle(y, stated.field.length, drawn.length)

  spec wider = size.width - drawn.width
  spec new_y = moved(y, drawn.length, size.length)
  claim wider % 2 == 0 and 0 <= x + wider / 2 < size.width and 0 <= new_y < size.length
  claim knot_at(design, size, x + wider / 2, new_y) == design.chart.rows[y][x]

  if size.width != drawn.width or size.length != drawn.length {
    prove design.row_stripes[y] is not none
    if design.row_stripes[y] is some(stripe) {
      end_borders_are_laid_from_both_corners(design, size, cuts, y, stripe)
    }
  } else {
    original_size_gives_the_original(design, cuts, x, y)
  }
}

pub proof fn side_centerpieces_keep_every_knot(
  design: Design,
  size: Dimensions,
  cuts: Cuts,
  x: Size,
  y: Size,
) {
  spec drawn = design.chart.size

  require fits(design, size, cuts), x < drawn.width, y < drawn.length
  require design.chart.stated is some(stated)
    and stated.centerpiece_sizes is some(sizes)
    and is_in_middle(y, sizes.along, drawn.length)
    and not is_in_middle(x, stated.field.width, drawn.width)

  spec longer = size.length - drawn.length
  spec new_x = moved(x, drawn.width, size.width)
  claim longer % 2 == 0 and 0 <= y + longer / 2 < size.length and 0 <= new_x < size.width
  claim knot_at(design, size, new_x, y + longer / 2) == design.chart.rows[y][x]

  if size.width != drawn.width or size.length != drawn.length {
    prove design.column_stripes[x] is not none
    if design.column_stripes[x] is some(stripe) {
      side_borders_are_laid_from_both_corners(design, size, cuts, x, stripe)
    }
  } else {
    original_size_gives_the_original(design, cuts, x, y)
  }
}

// Says whether a position is one of the middle `count` of its line.
pub spec fn is_in_middle(at: Int, count: Int, extent: Int) -> Bool {
  extent - count <= 2 * at and 2 * at + 2 <= extent + count
}
