// A chart that has a mirror line has it at every size.
part of resize

pub proof fn left_and_right_stay_mirrored(design: Design, size: Dimensions, x: Size, y: Size) {
  require fits(design, size, :forbidden), x < size.width, y < size.length
  require every row in design.chart.rows {
    every at, knot in row { knot == row[row.size - 1 - at] }
  }

  claim knot_at(design, size, x, y) == knot_at(design, size, size.width - 1 - x, y)

  spec drawn = design.chart.size
  prove design.chart.is_mirrored_across()
  prove every row, span in design.chart.medallion {
    span.is_empty() or span.is_symmetric(drawn.width)
  } by {
    marks_are_mirrored(design.chart.rows[row])
  }

  if anchored(y, drawn.length, size.length) is some(row)
      and design.row_stripes[row] is some(stripe) {
    facing_phases_are_opposite(stripe.repeat, x, drawn.width, size.width)
  }

  facing_phases_are_opposite(design.field.ground.across, x, drawn.width, size.width)
}

pub proof fn top_and_bottom_stay_mirrored(design: Design, size: Dimensions, x: Size, y: Size) {
  require fits(design, size, :forbidden), x < size.width, y < size.length
  require design.chart.rows == design.chart.rows.reversed()
  claim knot_at(design, size, x, y) == knot_at(design, size, x, size.length - 1 - y)

  spec drawn = design.chart.size
  prove design.chart.is_mirrored_along()

  // The medallion is mirrored, and it moves down by just half of what the carpet gains.
  prove medallion_knot(design, size, x, y)
      == medallion_knot(design, size, x, size.length - 1 - y) by {
    prove every row, span in design.chart.medallion {
      span == design.chart.medallion[drawn.length - 1 - row]
    }
  }

  if anchored(x, drawn.width, size.width) is some(column)
      and design.column_stripes[column] is some(stripe) {
    facing_phases_are_opposite(stripe.repeat, y, drawn.length, size.length)
  }

  facing_phases_are_opposite(design.field.ground.along, y, drawn.length, size.length)
}

proof fn marks_are_mirrored(line: [Knot]) {
  require 1 <= line.size <= max_extent
  require every at, knot in line { knot == line[line.size - 1 - at] }
  claim marked_span(line).is_empty() or marked_span(line).is_symmetric(line.size)
}

proof fn facing_phases_are_opposite(repeat: Repeat, at: Size, drawn: Extent, wanted: Extent) {
  require at < wanted
  require wanted == drawn or (repeat.step() is some(step) and (wanted - drawn) % step == 0)
  claim repeat.phase(wanted - 1 - at, wanted) == repeat.opposite(repeat.phase(at, wanted), drawn)

  if repeat is :running(period) {
    spec repeats = (wanted - drawn) / period - at / period
    remainder_ignores_multiples(drawn - 1 - at % period, repeats, period)
  }
}

proof fn remainder_ignores_multiples(number: Int, times: Int, period: Extent) {
  require -max_extent <= number <= max_extent, 0 <= number + times * period <= max_extent
  claim (number + times * period) % period == number.floor_mod(period)
}
