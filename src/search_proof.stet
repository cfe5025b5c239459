// Why the search passes over no size. Each size that fits is either chosen, or has `count` nearer
// ones among the choices, and every step of the search keeps that true.
part of sizes

spec fn accounts_for(sizes: [Dimensions], size: Dimensions, order: Dimensions, count: Int) -> Bool {
  sizes.has(size) or sizes.count(other => is_nearer(other, size, order)) >= count
}

spec fn is_rising(extents: [Extent]) -> Bool {
  every later in 0..extents.size {
    every earlier in 0..later { extents[earlier] < extents[later] }
  }
}

// Says whether the last `count` extents are all in `low..high`.
spec fn ends_between(extents: [Extent], low: Int, high: Int, count: ChoiceCount) -> Bool {
  extents.size >= count
    and low <= extents[extents.size - count]
    and extents[extents.size - 1] < high
}

// An extent is either listed, or lies beyond `count` that are nearer and fit whenever it does.
spec fn reaches(
  extents: [Extent],
  extent: Extent,
  drawn: Int,
  ordered: Int,
  count: ChoiceCount,
) -> Bool {
  extents.has(extent) or ends_between(extents, max(ordered, 2 * drawn), extent, count)
}

spec fn is_width_in_step(design: Design, width: Int, cuts: Cuts) -> Bool {
  suits_every_line(
    design,
    design.field.ground.across,
    design.row_stripes,
    width - design.chart.size.width,
    cuts,
  )
}

spec fn is_length_in_step(design: Design, length: Int, cuts: Cuts) -> Bool {
  suits_every_line(
    design,
    design.field.ground.along,
    design.column_stripes,
    length - design.chart.size.length,
    cuts,
  )
}

spec fn are_possible_widths(
  design: Design,
  widths: [Extent],
  order: Dimensions,
  count: ChoiceCount,
  cuts: Cuts,
) -> Bool {
  is_rising(widths)
    and every width in widths { is_width_in_step(design, width, cuts) }
    and every size: Dimensions {
      if fits(design, size, cuts) {
        reaches(widths, size.width, design.chart.size.width, order.width, count)
      }
    }
}

spec fn are_possible_lengths(
  design: Design,
  lengths: [Extent],
  order: Dimensions,
  count: ChoiceCount,
  cuts: Cuts,
) -> Bool {
  is_rising(lengths)
    and every length in lengths { is_length_in_step(design, length, cuts) }
    and every size: Dimensions {
      if fits(design, size, cuts) {
        reaches(lengths, size.length, design.chart.size.length, order.length, count)
      }
    }
}

spec fn are_possible(
  design: Design,
  widths: [Extent],
  lengths: [Extent],
  order: Dimensions,
  count: ChoiceCount,
  cuts: Cuts,
) -> Bool {
  are_possible_widths(design, widths, order, count, cuts)
    and are_possible_lengths(design, lengths, order, count, cuts)
}

proof fn misses_add_up(a: Dimensions, b: Dimensions, order: Dimensions) {
  require distance(a.width, order.width) <= distance(b.width, order.width)
  require distance(a.length, order.length) <= distance(b.length, order.length)
  claim shares_off(a, order) <= shares_off(b, order)
  claim if distance(a.width, order.width) < distance(b.width, order.width)
      or distance(a.length, order.length) < distance(b.length, order.length) {
    is_nearer(a, b, order)
  }
}

proof fn nearer_lengths_account_for(
  lengths: [Extent],
  sizes: [Dimensions],
  size: Dimensions,
  order: Dimensions,
  count: ChoiceCount,
) {
  require sizes == lengths.map(length => Dimensions { ..size, length })
  require lengths.has(size.length)
    or lengths.count(length => distance(length, order.length) < distance(size.length, order.length))
      >= count
  claim accounts_for(sizes, size, order, count)

  prove every at, length in lengths {
    if distance(length, order.length) < distance(size.length, order.length) {
      is_nearer(sizes[at], size, order)
    }
  }
}

proof fn the_nearest_account_for_it(
  sizes: [Dimensions],
  size: Dimensions,
  order: Dimensions,
  count: ChoiceCount,
) {
  require is_ranked(sizes, order), accounts_for(sizes, size, order, count)
  claim accounts_for(sizes[..min(count, sizes.size)], size, order, count)

  if sizes.size > count and not is_nearer(sizes[count - 1], size, order) {
    prove every other in sizes[count - 1..] { not is_nearer(other, size, order) }
  }
}

// A size that's too wide to be tried has `count` narrower ones of its own length that are nearer.
proof fn wider_sizes_are_farther(
  design: Design,
  widths: [Extent],
  choices: [Dimensions],
  size: Dimensions,
  order: Dimensions,
  count: ChoiceCount,
  cuts: Cuts,
) {
  require fits(design, size, cuts), are_possible_widths(design, widths, order, count, cuts)
  require every other: Dimensions {
    if fits(design, other, cuts) and widths.has(other.width) {
      accounts_for(choices, other, order, count)
    }
  }

  claim accounts_for(choices, size, order, count)

  if not widths.has(size.width) {
    spec rivals = widths[widths.size - count..].map(width => Dimensions { ..size, width })
    prove every rival in rivals {
      is_nearer(rival, size, order) and accounts_for(choices, rival, order, count)
    } by {
      larger_sizes_fit_too(design, size, rival, cuts)
    }

    nearer_rivals_account_for(rivals, choices, size, order, count)
  }
}

proof fn nearer_rivals_account_for(
  rivals: [Dimensions],
  choices: [Dimensions],
  size: Dimensions,
  order: Dimensions,
  count: ChoiceCount,
) {
  require rivals.size == count, rivals.all_distinct(rival => rival)
  require every rival in rivals {
    is_nearer(rival, size, order) and accounts_for(choices, rival, order, count)
  }

  claim accounts_for(choices, size, order, count)

  if rivals.first_where(rival => not choices.has(rival)) is some(rival) {
    prove choices.count(other => is_nearer(other, rival, order))
      <= choices.count(other => is_nearer(other, size, order))
  } else {
    pigeonhole(rivals, rival => rival, choices.filter(other => is_nearer(other, size, order)))
  }
}
