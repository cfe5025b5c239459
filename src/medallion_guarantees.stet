// What a resized carpet keeps of its medallion.
part of resize

pub proof fn medallion_keeps_every_knot(
  design: Design,
  size: Dimensions,
  cuts: Cuts,
  x: Size,
  y: Size,
) {
  require fits(design, size, cuts), y < design.chart.size.length, design.chart.medallion[y].has(x)

  spec wider = size.width - design.chart.size.width
  spec longer = size.length - design.chart.size.length
  claim wider % 2 == 0 and longer % 2 == 0
  claim 0 <= x + wider / 2 < size.width and 0 <= y + longer / 2 < size.length
  claim knot_at(design, size, x + wider / 2, y + longer / 2) == design.chart.rows[y][x]
}

// The positions of a resized carpet that the claim above is about.
pub spec fn is_in_medallion(design: Design, size: Dimensions, x: Int, y: Int) -> Bool {
  drawn = design.chart.size
  (old_x, old_y) = (x - (size.width - drawn.width) / 2, y - (size.length - drawn.length) / 2)
  0 <= old_y < drawn.length
    and design.chart.medallion[old_y].start <= old_x < design.chart.medallion[old_y].end
}

proof fn medallion_stays_in_the_field(
  design: Design,
  size: Dimensions,
  cuts: Cuts,
  x: Size,
  y: Size,
) {
  require fits(design, size, cuts), x < size.width, y < size.length
  claim is_in_field(design, size, x, y) or medallion_knot(design, size, x, y) is none
}
