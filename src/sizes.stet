// Finds the sizes that fit a design and are nearest to an order.
import ./design { Design, Stripe }
import ./fit { fits, is_whole_for_all }
import ./geometry { Dimensions, Extent, max_extent }
import ./multiples { least_common_multiple }
import ./repeat { Repeat }

pub type ChoiceCount = Int where 1 <= it <= 1000

// Returns the nearest sizes first, and fewer than `count` only if the design has no more.
pub fn nearest(design: Design, order: Dimensions, count: ChoiceCount) -> List<Dimensions> {
  claim every size in result { fits(design, size) }

  (widths, lengths) = possible_extents(design, order, count)
  best_length = lengths.min_by(length => (length - order.length).abs())
    else panic("the chart's own length is possible")

  var choices = List<Dimensions>()
  for width in widths.sorted_by(each => (each - order.width).abs()) {
    least_miss = miss(Dimensions { width, length: best_length }, order)
    if choices.get(count - 1) is some(last) and miss(last, order) < least_miss { break }

    // A narrow carpet has to be longer, to keep its corner pieces clear of the medallion.
    shortest = lengths.partition_point(length => not fits(design, Dimensions { width, length }))
    for length in around(lengths[shortest..], order.length, count) {
      size = Dimensions { width, length }
      if fits(design, size) { choices.push(size) }
    }

    choices.sort_by(size => (miss(size, order), size.width, size.length))
    choices.truncate(count)
  }

  choices
}

// The share by which the width is off plus the share by which the length is, times the ordered
// area.
fn miss(size: Dimensions, order: Dimensions) -> Int {
  (size.width - order.width).abs() * order.length + (size.length - order.length).abs() * order.width
}

// Returns the widths and the lengths that are worth trying, in rising order. The searches rely on
// this: if a size fits, so does one that's a step wider or longer.
fn possible_extents(
  design: Design,
  order: Dimensions,
  count: ChoiceCount,
) -> (List<Extent>, List<Extent>) {
  drawn = design.chart.size
  across = common_step(design, design.field.ground.across, design.row_stripes)
  along = common_step(design, design.field.ground.along, design.column_stripes)
  widths = ladder(drawn.width, across, order.width, count)
  lengths = ladder(drawn.length, along, order.length, count)

  largest = Dimensions { width: widths[widths.size - 1], length: lengths[lengths.size - 1] }
  narrowest = widths.partition_point(width => not fits(design, Dimensions { ..largest, width }))
  shortest = lengths.partition_point(length => not fits(design, Dimensions { ..largest, length }))
  (widths[narrowest..], lengths[shortest..])
}

// The smallest change in one direction that's a whole number of every repeat, if there is one.
fn common_step(design: Design, ground: Repeat, stripes: [Stripe?]) -> Extent? {
  claim every growth in 1 - max_extent..max_extent {
    is_in_steps(growth, result) == is_whole_for_all(design, ground, stripes, growth)
  }

  ground_step = if design.chart.has_medallion() { ground.step_in_halves() } else { ground.step() }
  var common = try Extent.of(try ground_step)
  for at, entry in stripes {
    invariant every growth in 1 - max_extent..max_extent {
      (growth % common == 0) == is_whole_for_all(design, ground, stripes[..at], growth)
    }

    stripe = entry else continue
    step = try stripe.repeat.step()
    common = try Extent.of(least_common_multiple(common, step))
  }

  common
}

spec fn is_in_steps(growth: Int, step: Extent?) -> Bool {
  if step is some(rise) { growth % rise == 0 } else { growth == 0 }
}

// Lists the extents that are whole steps from the drawn one. They go well past the order, and past
// twice the drawn extent, where the medallion is clear of the corners whatever the other side is.
fn ladder(drawn: Extent, step: Extent?, ordered: Extent, count: ChoiceCount) -> List<Extent> {
  rise = step else return [drawn]
  lowest = (drawn - 1) % rise + 1
  highest = min(max(ordered, 2 * drawn) + count * rise, max_extent)
  List.filled_by((highest - lowest) / rise + 1, rung => lowest + rung * rise)
}

// Returns up to `count` of the rising extents on each side of the ordered one.
fn around(extents: [Extent], ordered: Extent, count: ChoiceCount) -> [Extent] {
  at = extents.partition_point(extent => extent < ordered)
  extents[max(at - count, 0)..min(at + count, extents.size)]
}
