// Lists the widths and the lengths that the search tries.
part of sizes

// Returns the widths and the lengths that are worth trying, in rising order.
fn possible_extents(
  design: Design,
  order: Dimensions,
  count: ChoiceCount,
  cuts: Cuts,
) -> (List<Extent>, List<Extent>) {
  claim are_possible(design, result.0, result.1, order, count, cuts)

  drawn = design.chart.size
  across = common_step(design, design.field.ground.across, design.row_stripes, cuts)
  along = common_step(design, design.field.ground.along, design.column_stripes, cuts)
  widths = ladder(drawn.width, across, order.width, count)
  lengths = ladder(drawn.length, along, order.length, count)
  prove every size: Dimensions {
    if fits(design, size, cuts) {
      reaches(widths, size.width, drawn.width, order.width, count)
        and reaches(lengths, size.length, drawn.length, order.length, count)
    }
  } by {
    fits_just_the_allowed_sizes(design, size, cuts)
  }

  (widest, longest) = (widths[widths.size - 1], lengths[lengths.size - 1])
  prove every size: Dimensions {
    if fits(design, size, cuts) {
      fits(design, Dimensions { ..size, width: widest }, cuts)
        and fits(design, Dimensions { ..size, length: longest }, cuts)
    }
  } by {
    fits_just_the_allowed_sizes(design, size, cuts)
    larger_sizes_fit_too(design, size, Dimensions { ..size, width: widest }, cuts)
    larger_sizes_fit_too(design, size, Dimensions { ..size, length: longest }, cuts)
  }

  (
    fitting_widths(design, widths, longest, order, count, cuts),
    fitting_lengths(design, widest, lengths, order, count, cuts),
  )
}

// Drops the widths that are too narrow for this length.
fn fitting_widths(
  design: Design,
  widths: [Extent],
  length: Extent,
  order: Dimensions,
  count: ChoiceCount,
  cuts: Cuts,
) -> [Extent] {
  proved require are_possible_widths(design, widths, order, count, cuts),
    is_length_in_step(design, length, cuts)
  claim is_rising(result) and every width in result { is_width_in_step(design, width, cuts) }
  claim every size: Dimensions {
    if fits(design, size, cuts) and size.length == length {
      reaches(result, size.width, design.chart.size.width, order.width, count)
    }
  }

  narrowest = widths.partition_point(width => not fits(design, Dimensions { width, length }, cuts))
  prove every size: Dimensions {
    if fits(design, size, cuts) and size.length == length {
      reaches(widths[narrowest..], size.width, design.chart.size.width, order.width, count)
    }
  } by {
    if narrowest > 0 and widths[narrowest - 1] >= min(size.width, 2 * design.chart.size.width) {
      larger_sizes_fit_too(design, size, Dimensions { width: widths[narrowest - 1], length }, cuts)
    }
  }

  widths[narrowest..]
}

// Drops the lengths that are too short for this width.
fn fitting_lengths(
  design: Design,
  width: Extent,
  lengths: [Extent],
  order: Dimensions,
  count: ChoiceCount,
  cuts: Cuts,
) -> [Extent] {
  proved require is_width_in_step(design, width, cuts),
    are_possible_lengths(design, lengths, order, count, cuts)
  claim is_rising(result) and every length in result {
    is_length_in_step(design, length, cuts) and fits(design, Dimensions { width, length }, cuts)
  }

  claim every size: Dimensions {
    if fits(design, size, cuts) and size.width == width {
      reaches(result, size.length, design.chart.size.length, order.length, count)
    }
  }

  shortest = lengths.partition_point(length => not fits(design, Dimensions { width, length }, cuts))
  prove every at in shortest..lengths.size {
    fits(design, Dimensions { width, length: lengths[at] }, cuts)
  } by {
    larger_sizes_fit_too(
      design,
      Dimensions { width, length: lengths[shortest] },
      Dimensions { width, length: lengths[at] },
      cuts,
    )
  }

  prove every size: Dimensions {
    if fits(design, size, cuts) and size.width == width {
      reaches(lengths[shortest..], size.length, design.chart.size.length, order.length, count)
    }
  } by {
    if shortest > 0 and lengths[shortest - 1] >= min(size.length, 2 * design.chart.size.length) {
      larger_sizes_fit_too(design, size, Dimensions { width, length: lengths[shortest - 1] }, cuts)
    }
  }

  lengths[shortest..]
}

// The smallest change in one direction that suits the ground and every stripe, if there is one.
fn common_step(design: Design, ground: Repeat, stripes: [Stripe?], cuts: Cuts) -> Extent? {
  claim every growth in 1 - max_extent..max_extent {
    is_in_steps(growth, result) == suits_every_line(design, ground, stripes, growth, cuts)
  }

  prove every growth in 1 - max_extent..max_extent {
    suits_ground(design, ground, growth, cuts)
      == is_multiple(growth, design.ground_step(ground, cuts))
  } by {
    ground_step_agrees(design, ground, growth, cuts)
  }

  var common = try Extent.of(try design.ground_step(ground, cuts))
  for at, entry in stripes {
    invariant every growth in 1 - max_extent..max_extent {
      (growth % common == 0) == suits_every_line(design, ground, stripes[..at], growth, cuts)
    }

    stripe = entry else continue
    step = try stripe.step(cuts)
    common = try Extent.of(least_common_multiple(common, step))
  }

  common
}

spec fn is_in_steps(growth: Int, step: Extent?) -> Bool {
  if step is some(rise) { growth % rise == 0 } else { growth == 0 }
}

// Lists the extents that are whole steps from the drawn one. They go well past the order, and past
// twice the drawn extent, where the medallion is clear of the corners whatever the other side is.
fn ladder(drawn: Extent, step: Extent?, ordered: Extent, count: ChoiceCount) -> List<Extent> {
  claim result.size > 0 and is_rising(result)
  claim every extent in result { is_in_steps(extent - drawn, step) }
  claim every extent: Extent {
    if is_in_steps(extent - drawn, step) { reaches(result, extent, drawn, ordered, count) }
  }

  rise = step else return [drawn]
  lowest = (drawn - 1) % rise + 1
  highest = min(max(ordered, 2 * drawn) + count * rise, max_extent)
  extents: List<Extent> =
    List.filled_by((highest - lowest) / rise + 1, rung => lowest + rung * rise)
  prove every extent: Extent {
    if (extent - drawn) % rise == 0 { reaches(extents, extent, drawn, ordered, count) }
  } by {
    spec rung = (extent - drawn) / rise + (drawn - 1) / rise
    if extent <= highest { prove extents[rung] == extent }
  }

  extents
}
