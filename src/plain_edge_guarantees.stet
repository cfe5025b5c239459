// What a carpet with a plain edge keeps of its design.
part of plain_edge

// The sizes that an edge may go round, as NOTES.md says it.
spec fn can_edge(chart: Chart, size: Dimensions, order: Dimensions) -> Bool {
  (wider, longer) = (order.width - size.width, order.length - size.length)
  has_medallion = any span in chart.medallion { span.start < span.end }
  (has_end_pieces, has_side_pieces) = match chart.stated {
    some(Stated { field, centerpiece_sizes: some(sizes), .. }) => (
      sizes.across != 0 and field.length < chart.size.length,
      sizes.along != 0 and field.width < chart.size.width,
    )
    else => (false, false)
  }

  wider >= 0
    and longer >= 0
    and (wider % 2 == 0 or not (has_medallion or has_end_pieces or chart.is_mirrored_across()))
    and (longer % 2 == 0 or not (has_medallion or has_side_pieces or chart.is_mirrored_along()))
}

// Inside the edge is the carpet that `resize` gives. The left and the top get the smaller half.
spec fn finished_knot(
  design: Design,
  size: Dimensions,
  order: Dimensions,
  wool: Wool,
  x: Int,
  y: Int,
) -> Knot {
  inner_x = x - (order.width - size.width) / 2
  inner_y = y - (order.length - size.length) / 2
  if 0 <= inner_x < size.width and 0 <= inner_y < size.length {
    knot_at(design, size, inner_x, inner_y)
  } else {
    wool.letter
  }
}

// The rest is about the finished carpet, whichever size `design_size` chose.
pub proof fn edge_keeps_mirror_lines(
  design: Design,
  size: Dimensions,
  order: Dimensions,
  cuts: Cuts,
  wool: Wool,
  x: Size,
  y: Size,
) {
  require design_size(design, order, cuts) == size, x < order.width, y < order.length

  spec knot = finished_knot(design, size, order, wool, x, y)
  spec is_mirrored_across = every line in design.chart.rows {
    every at, drawn in line { drawn == line[line.size - 1 - at] }
  }

  spec is_mirrored_along = design.chart.rows == design.chart.rows.reversed()
  claim if is_mirrored_across {
    knot == finished_knot(design, size, order, wool, order.width - 1 - x, y)
  }

  claim if is_mirrored_along {
    knot == finished_knot(design, size, order, wool, x, order.length - 1 - y)
  }

  prove if is_mirrored_across { design.chart.is_mirrored_across() }
  spec (left, top) = size.shift_to_middle_of(order)
  if 0 <= x - left < size.width and 0 <= y - top < size.length {
    if is_mirrored_across {
      left_and_right_stay_mirrored(design, size, cuts, x - left, y - top)
    }

    if is_mirrored_along {
      top_and_bottom_stay_mirrored(design, size, cuts, x - left, y - top)
    }
  }
}

pub proof fn edge_keeps_the_medallion_in_the_middle(
  design: Design,
  size: Dimensions,
  order: Dimensions,
  cuts: Cuts,
  wool: Wool,
  x: Size,
  y: Size,
) {
  require design_size(design, order, cuts) == size
  require y < design.chart.size.length, design.chart.medallion[y].has(x)

  spec wider = order.width - design.chart.size.width
  spec longer = order.length - design.chart.size.length
  claim wider % 2 == 0 and longer % 2 == 0
  claim finished_knot(design, size, order, wool, x + wider / 2, y + longer / 2)
    == design.chart.rows[y][x]

  medallion_keeps_every_knot(design, size, cuts, x, y)
}

pub proof fn edge_keeps_end_centerpieces_in_the_middle(
  design: Design,
  size: Dimensions,
  order: Dimensions,
  cuts: Cuts,
  wool: Wool,
  x: Size,
  y: Size,
) {
  spec drawn = design.chart.size

  require design_size(design, order, cuts) == size, x < drawn.width, y < drawn.length
  require design.chart.stated is some(stated)
    and stated.centerpiece_sizes is some(sizes)
    and is_in_middle(x, sizes.across, drawn.width)
    and not is_in_middle(y, stated.field.length, drawn.length)

  spec wider = order.width - drawn.width
  spec new_y = moved(y, drawn.length, size.length) + (order.length - size.length) / 2
  claim wider % 2 == 0
  claim finished_knot(design, size, order, wool, x + wider / 2, new_y) == design.chart.rows[y][x]

  end_centerpieces_keep_every_knot(design, size, cuts, x, y)
}

pub proof fn edge_keeps_side_centerpieces_in_the_middle(
  design: Design,
  size: Dimensions,
  order: Dimensions,
  cuts: Cuts,
  wool: Wool,
  x: Size,
  y: Size,
) {
  spec drawn = design.chart.size

  require design_size(design, order, cuts) == size, x < drawn.width, y < drawn.length
  require design.chart.stated is some(stated)
    and stated.centerpiece_sizes is some(sizes)
    and is_in_middle(y, sizes.along, drawn.length)
    and not is_in_middle(x, stated.field.width, drawn.width)

  spec longer = order.length - drawn.length
  spec new_x = moved(x, drawn.width, size.width) + (order.width - size.width) / 2
  claim longer % 2 == 0
  claim finished_knot(design, size, order, wool, new_x, y + longer / 2) == design.chart.rows[y][x]

  side_centerpieces_keep_every_knot(design, size, cuts, x, y)
}
