// Finds the sizes that fit a design and are nearest to an order.
part search_proof

import ./design { Design, Stripe }
import ./fit { fits, is_whole_for_all, larger_sizes_fit_too }
import ./geometry { Dimensions, Extent, max_extent }
import ./multiples { least_common_multiple }
import ./repeat { Repeat }

pub type ChoiceCount = Int where 1 <= it <= 1000

// Returns the nearest sizes first, and fewer than `count` only if the design has no more.
pub fn nearest(design: Design, order: Dimensions, count: ChoiceCount) -> List<Dimensions> {
  claim 1 <= result.size <= count
  claim every size in result { fits(design, size) }
  claim is_ranked(result, order)

  // A size that fits is only left out of a full list of nearer ones.
  claim every size: Dimensions {
    if fits(design, size) and not result.has(size) {
      result.size == count and every choice in result { is_nearer(choice, size, order) }
    }
  }

  (widths, lengths) = possible_extents(design, order, count)
  choices = nearest_among(design, widths, lengths, order, count)
  prove every size: Dimensions {
    if fits(design, size) { accounts_for(choices, size, order, count) }
  } by {
    wider_sizes_are_farther(design, widths, choices, size, order, count)
  }

  prove fits(design, design.chart.size)
  choices
}

// NOTES.md gives this order. Both shares are multiplied by the ordered area, to keep them whole.
pub spec fn is_nearer(a: Dimensions, b: Dimensions, order: Dimensions) -> Bool {
  (a_off, b_off) = (shares_off(a, order), shares_off(b, order))
  a_off < b_off
    or (a_off == b_off and (a.width < b.width or (a.width == b.width and a.length < b.length)))
}

pub spec fn shares_off(size: Dimensions, order: Dimensions) -> Int {
  distance(size.width, order.width) * order.length
    + distance(size.length, order.length) * order.width
}

pub spec fn distance(a: Int, b: Int) -> Int {
  if a < b { b - a } else { a - b }
}

// Each size is nearer than all that follow it, so none is there twice.
pub spec fn is_ranked(sizes: [Dimensions], order: Dimensions) -> Bool {
  every later in 0..sizes.size {
    every earlier in 0..later { is_nearer(sizes[earlier], sizes[later], order) }
  }
}

fn nearest_among(
  design: Design,
  widths: [Extent],
  lengths: [Extent],
  order: Dimensions,
  count: ChoiceCount,
) -> List<Dimensions> {
  proved require are_possible(design, widths, lengths, order, count)
  claim result.size <= count and is_ranked(result, order)
  claim every size in result { fits(design, size) }
  claim every size: Dimensions {
    if fits(design, size) and widths.has(size.width) { accounts_for(result, size, order, count) }
  }

  best_length = lengths.min_by(length => (length - order.length).abs())
    else panic("the chart's own length is possible")
  prove every length in lengths {
    distance(best_length, order.length) <= distance(length, order.length)
  }

  var choices = List<Dimensions>()
  by_distance = widths.sorted_by(each => (each - order.width).abs())
  prove by_distance.all_distinct(width => width)
  prove every width in widths { by_distance.has(width) }
  for at, width in by_distance {
    invariant choices.size <= count and is_ranked(choices, order)
    invariant every size in choices { fits(design, size) and by_distance[..at].has(size.width) }
    invariant every size: Dimensions {
      if fits(design, size) and by_distance[..at].has(size.width) {
        accounts_for(choices, size, order, count)
      }
    }

    least_miss = miss(Dimensions { width, length: best_length }, order)
    if choices.get(count - 1) is some(last) and miss(last, order) < least_miss {
      prove every size: Dimensions {
        if fits(design, size) and by_distance[at..].has(size.width) {
          accounts_for(choices, size, order, count)
        }
      } by {
        prove distance(width, order.width) <= distance(size.width, order.width)
        prove distance(best_length, order.length) <= distance(size.length, order.length)
        misses_add_up(Dimensions { width, length: best_length }, size, order)
        prove every choice in choices { is_nearer(choice, size, order) }
      }

      break
    }

    keep_nearest(edit choices, sizes_of_width(design, width, lengths, order, count), order, count)
  }

  choices
}

// Returns the sizes of one width that fit, up to `count` on each side of the ordered length.
fn sizes_of_width(
  design: Design,
  width: Extent,
  lengths: [Extent],
  order: Dimensions,
  count: ChoiceCount,
) -> List<Dimensions> {
  proved require is_whole_width(design, width), are_possible_lengths(design, lengths, order, count)
  claim every size in result { fits(design, size) and size.width == width }
  claim result.all_distinct(size => size)
  claim every size: Dimensions {
    if fits(design, size) and size.width == width { accounts_for(result, size, order, count) }
  }

  // A narrow carpet has to be longer, to keep its corner pieces clear of the medallion.
  fitting = fitting_lengths(design, width, lengths, order, count)
  near = around(fitting, order.length, count)
  sizes = near.map(length => Dimensions { width, length })
  prove every size: Dimensions {
    if fits(design, size) and size.width == width { accounts_for(sizes, size, order, count) }
  } by {
    prove reaches(fitting, size.length, design.chart.size.length, order.length, count)
    nearer_lengths_account_for(near, sizes, size, order, count)
  }

  sizes
}

fn keep_nearest(
  edit choices: List<Dimensions>,
  more: [Dimensions],
  order: Dimensions,
  count: ChoiceCount,
) {
  proved require is_ranked(choices, order), more.all_distinct(size => size)
  proved require every size in more { not choices.has(size) }
  claim choices.size <= count and is_ranked(choices, order)
  claim every size in choices { (old choices).has(size) or more.has(size) }
  claim every size: Dimensions {
    if accounts_for(old choices, size, order, count) or accounts_for(more, size, order, count) {
      accounts_for(choices, size, order, count)
    }
  }

  spec before = choices
  choices.extend(more)
  prove choices.all_distinct(size => size)
  choices.sort_by(size => (miss(size, order), size.width, size.length))
  prove choices.all_distinct(size => size)
  prove is_ranked(choices, order)
  prove every size: Dimensions {
    if accounts_for(before, size, order, count) or accounts_for(more, size, order, count) {
      accounts_for(choices[..min(count, choices.size)], size, order, count)
    }
  } by {
    prove accounts_for(choices, size, order, count)
    the_nearest_account_for_it(choices, size, order, count)
  }

  choices.truncate(count)
}

// The share by which the width is off plus the share by which the length is, times the ordered
// area.
fn miss(size: Dimensions, order: Dimensions) -> Int {
  claim result == shares_off(size, order)

  (size.width - order.width).abs() * order.length + (size.length - order.length).abs() * order.width
}

// Returns the widths and the lengths that are worth trying, in rising order.
fn possible_extents(
  design: Design,
  order: Dimensions,
  count: ChoiceCount,
) -> (List<Extent>, List<Extent>) {
  claim are_possible(design, result.0, result.1, order, count)

  drawn = design.chart.size
  across = common_step(design, design.field.ground.across, design.row_stripes)
  along = common_step(design, design.field.ground.along, design.column_stripes)
  widths = ladder(drawn.width, across, order.width, count)
  lengths = ladder(drawn.length, along, order.length, count)
  prove every size: Dimensions {
    if fits(design, size) {
      reaches(widths, size.width, drawn.width, order.width, count)
        and reaches(lengths, size.length, drawn.length, order.length, count)
    }
  } by {
    fit.fits_just_the_allowed_sizes(design, size)
    prove is_in_steps(size.width - drawn.width, across)
      and is_in_steps(size.length - drawn.length, along)
  }

  prove are_possible_widths(design, widths, order, count)
  prove are_possible_lengths(design, lengths, order, count)

  (widest, longest) = (widths[widths.size - 1], lengths[lengths.size - 1])
  prove every size: Dimensions {
    if fits(design, size) {
      fits(design, Dimensions { ..size, width: widest })
        and fits(design, Dimensions { ..size, length: longest })
    }
  } by {
    fit.fits_just_the_allowed_sizes(design, size)
    larger_sizes_fit_too(design, size, Dimensions { ..size, width: widest })
    larger_sizes_fit_too(design, size, Dimensions { ..size, length: longest })
  }

  (
    fitting_widths(design, widths, longest, order, count),
    fitting_lengths(design, widest, lengths, order, count),
  )
}

fn fitting_widths(
  design: Design,
  widths: [Extent],
  length: Extent,
  order: Dimensions,
  count: ChoiceCount,
) -> [Extent] {
  proved require are_possible_widths(design, widths, order, count), is_whole_length(design, length)
  claim is_rising(result) and every width in result { is_whole_width(design, width) }
  claim every size: Dimensions {
    if fits(design, size) and size.length == length {
      reaches(result, size.width, design.chart.size.width, order.width, count)
    }
  }

  narrowest = widths.partition_point(width => not fits(design, Dimensions { width, length }))
  prove every size: Dimensions {
    if fits(design, size) and size.length == length {
      reaches(widths[narrowest..], size.width, design.chart.size.width, order.width, count)
    }
  } by {
    if narrowest > 0 and widths[narrowest - 1] >= min(size.width, 2 * design.chart.size.width) {
      larger_sizes_fit_too(design, size, Dimensions { width: widths[narrowest - 1], length })
    }

    trimmed_extents_reach(
      widths, narrowest, size.width, design.chart.size.width, order.width, count,
    )
  }

  widths[narrowest..]
}

fn fitting_lengths(
  design: Design,
  width: Extent,
  lengths: [Extent],
  order: Dimensions,
  count: ChoiceCount,
) -> [Extent] {
  proved require is_whole_width(design, width), are_possible_lengths(design, lengths, order, count)
  claim is_rising(result) and every length in result {
    is_whole_length(design, length) and fits(design, Dimensions { width, length })
  }

  claim every size: Dimensions {
    if fits(design, size) and size.width == width {
      reaches(result, size.length, design.chart.size.length, order.length, count)
    }
  }

  shortest = lengths.partition_point(length => not fits(design, Dimensions { width, length }))
  prove every at in shortest..lengths.size {
    fits(design, Dimensions { width, length: lengths[at] })
  } by {
    larger_sizes_fit_too(
      design,
      Dimensions { width, length: lengths[shortest] },
      Dimensions { width, length: lengths[at] },
    )
  }

  prove every size: Dimensions {
    if fits(design, size) and size.width == width {
      reaches(lengths[shortest..], size.length, design.chart.size.length, order.length, count)
    }
  } by {
    if shortest > 0 and lengths[shortest - 1] >= min(size.length, 2 * design.chart.size.length) {
      larger_sizes_fit_too(design, size, Dimensions { width, length: lengths[shortest - 1] })
    }

    trimmed_extents_reach(
      lengths, shortest, size.length, design.chart.size.length, order.length, count,
    )
  }

  lengths[shortest..]
}

// The smallest change in one direction that's a whole number of every repeat, if there is one.
fn common_step(design: Design, ground: Repeat, stripes: [Stripe?]) -> Extent? {
  claim every growth in 1 - max_extent..max_extent {
    is_in_steps(growth, result) == is_whole_for_all(design, ground, stripes, growth)
  }

  ground_step = if design.chart.has_medallion() { ground.step_in_halves() } else { ground.step() }
  var common = try Extent.of(try ground_step)
  for at, entry in stripes {
    invariant every growth in 1 - max_extent..max_extent {
      (growth % common == 0) == is_whole_for_all(design, ground, stripes[..at], growth)
    }

    stripe = entry else continue
    step = try stripe.repeat.step()
    common = try Extent.of(least_common_multiple(common, step))
  }

  common
}

spec fn is_in_steps(growth: Int, step: Extent?) -> Bool {
  if step is some(rise) { growth % rise == 0 } else { growth == 0 }
}

// Lists the extents that are whole steps from the drawn one. They go well past the order, and past
// twice the drawn extent, where the medallion is clear of the corners whatever the other side is.
fn ladder(drawn: Extent, step: Extent?, ordered: Extent, count: ChoiceCount) -> List<Extent> {
  claim result.size > 0 and is_rising(result)
  claim every extent in result { is_in_steps(extent - drawn, step) }
  claim every extent: Extent {
    if is_in_steps(extent - drawn, step) { reaches(result, extent, drawn, ordered, count) }
  }

  rise = step else return [drawn]
  lowest = (drawn - 1) % rise + 1
  highest = min(max(ordered, 2 * drawn) + count * rise, max_extent)
  extents: List<Extent> =
    List.filled_by((highest - lowest) / rise + 1, rung => lowest + rung * rise)
  prove every extent: Extent {
    if (extent - drawn) % rise == 0 { reaches(extents, extent, drawn, ordered, count) }
  } by {
    spec rung = (extent - drawn) / rise + (drawn - 1) / rise
    prove extent == lowest + rung * rise
    prove rung >= 0
    if extent <= highest {
      prove rung < extents.size
      prove extents[rung] == extent
    } else {
      prove extents.size * rise > highest - lowest
      prove extents.size >= count
      prove extents[extents.size - count] == lowest + extents.size * rise - count * rise
    }
  }

  extents
}

// Returns up to `count` of the rising extents on each side of the ordered one.
fn around(extents: [Extent], ordered: Extent, count: ChoiceCount) -> [Extent] {
  proved require is_rising(extents)
  claim is_rising(result) and every extent in result { extents.has(extent) }
  claim every extent: Extent {
    if extents.has(extent) or ends_between(extents, ordered, extent, count) {
      result.has(extent)
        or result.count(near => distance(near, ordered) < distance(extent, ordered)) >= count
    }
  }

  at = extents.partition_point(extent => extent < ordered)
  extents[max(at - count, 0)..min(at + count, extents.size)]
}
