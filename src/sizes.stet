// Finds the sizes that fit a design and are nearest to an order.
part extents, search_proof, within

import ./design { Design, Stripe }
import ./fit {
  fits, fits_just_the_allowed_sizes, ground_step_agrees, is_multiple, suits_ground,
  suits_every_line, larger_sizes_fit_too,
}
import ./geometry { Dimensions, Extent, max_extent }
import ./multiples { least_common_multiple }
import ./repeat { Cuts, Repeat }

pub type ChoiceCount = Int where 1 <= it <= 1000

// Returns the nearest sizes first, and fewer than `count` only if the design has no more.
pub fn nearest(
  design: Design,
  order: Dimensions,
  count: ChoiceCount,
  cuts: Cuts,
) -> List<Dimensions> {
  claim never panics
  claim 1 <= result.size <= count
  claim every size in result { fits(design, size, cuts) }
  claim is_ranked(result, order)

  // A size that fits is only left out of a full list of nearer ones.
  claim every size: Dimensions {
    if fits(design, size, cuts) and not result.has(size) {
      result.size == count and every choice in result { is_nearer(choice, size, order) }
    }
  }

  (widths, lengths) = possible_extents(design, order, count, cuts)
  choices = nearest_among(design, widths, lengths, order, count, cuts)
  prove every size: Dimensions {
    if fits(design, size, cuts) { accounts_for(choices, size, order, count) }
  } by {
    wider_sizes_are_farther(design, widths, choices, size, order, count, cuts)
  }

  prove fits(design, design.chart.size, cuts)
  choices
}

// NOTES.md gives this order. Both shares are multiplied by the ordered area, to keep them whole.
pub spec fn is_nearer(a: Dimensions, b: Dimensions, order: Dimensions) -> Bool {
  (a_off, b_off) = (shares_off(a, order), shares_off(b, order))
  a_off < b_off
    or (a_off == b_off and (a.width < b.width or (a.width == b.width and a.length < b.length)))
}

pub spec fn shares_off(size: Dimensions, order: Dimensions) -> Int {
  distance(size.width, order.width) * order.length
    + distance(size.length, order.length) * order.width
}

pub spec fn distance(a: Int, b: Int) -> Int {
  if a < b { b - a } else { a - b }
}

// Each size is nearer than all that follow it, so none is there twice.
pub spec fn is_ranked(sizes: [Dimensions], order: Dimensions) -> Bool {
  every later in 0..sizes.size {
    every earlier in 0..later { is_nearer(sizes[earlier], sizes[later], order) }
  }
}

// Tries the widths from the nearest outward, until no length could make up for the next one.
fn nearest_among(
  design: Design,
  widths: [Extent],
  lengths: [Extent],
  order: Dimensions,
  count: ChoiceCount,
  cuts: Cuts,
) -> List<Dimensions> {
  proved require are_possible(design, widths, lengths, order, count, cuts)
  claim result.size <= count and is_ranked(result, order)
  claim every size in result { fits(design, size, cuts) }
  claim every size: Dimensions {
    if fits(design, size, cuts) and widths.has(size.width) {
      accounts_for(result, size, order, count)
    }
  }

  best_length = lengths.min_by(length => (length - order.length).abs())
    else panic("the chart's own length is possible")

  var choices = List<Dimensions>()
  by_distance = widths.sorted_by(each => (each - order.width).abs())
  prove by_distance.all_distinct(width => width)
  for at, width in by_distance {
    invariant choices.size <= count and is_ranked(choices, order)
    invariant every size in choices {
      fits(design, size, cuts) and by_distance[..at].has(size.width)
    }

    invariant every size: Dimensions {
      if fits(design, size, cuts) and by_distance[..at].has(size.width) {
        accounts_for(choices, size, order, count)
      }
    }

    least_miss = miss(Dimensions { width, length: best_length }, order)
    if choices.get(count - 1) is some(last) and miss(last, order) < least_miss {
      prove every size: Dimensions {
        if fits(design, size, cuts) and by_distance[at..].has(size.width) {
          accounts_for(choices, size, order, count)
        }
      } by {
        misses_add_up(Dimensions { width, length: best_length }, size, order)
        prove every choice in choices { is_nearer(choice, size, order) }
      }

      break
    }

    keep_nearest(
      edit choices,
      sizes_of_width(design, width, lengths, order, count, cuts),
      order,
      count,
    )
  }

  choices
}

// Returns the sizes of one width that fit, up to `count` on each side of the ordered length.
fn sizes_of_width(
  design: Design,
  width: Extent,
  lengths: [Extent],
  order: Dimensions,
  count: ChoiceCount,
  cuts: Cuts,
) -> List<Dimensions> {
  proved require is_width_in_step(design, width, cuts),
    are_possible_lengths(design, lengths, order, count, cuts)
  claim every size in result { fits(design, size, cuts) and size.width == width }
  claim result.all_distinct(size => size)
  claim every size: Dimensions {
    if fits(design, size, cuts) and size.width == width { accounts_for(result, size, order, count) }
  }

  // A narrow carpet has to be longer, to keep its corner pieces clear of the medallion.
  fitting = fitting_lengths(design, width, lengths, order, count, cuts)
  near = around(fitting, order.length, count)
  sizes = near.map(length => Dimensions { width, length })
  prove every size: Dimensions {
    if fits(design, size, cuts) and size.width == width { accounts_for(sizes, size, order, count) }
  } by {
    nearer_lengths_account_for(near, sizes, size, order, count)
  }

  sizes
}

fn keep_nearest(
  edit choices: List<Dimensions>,
  more: [Dimensions],
  order: Dimensions,
  count: ChoiceCount,
) {
  proved require is_ranked(choices, order), more.all_distinct(size => size)
  proved require every size in more { not choices.has(size) }
  claim choices.size <= count and is_ranked(choices, order)
  claim every size in choices { (old choices).has(size) or more.has(size) }
  claim every size: Dimensions {
    if accounts_for(old choices, size, order, count) or accounts_for(more, size, order, count) {
      accounts_for(choices, size, order, count)
    }
  }

  spec before = choices
  choices.extend(more)
  choices.sort_by(size => (miss(size, order), size.width, size.length))
  prove is_ranked(choices, order)
  prove every size: Dimensions {
    if accounts_for(before, size, order, count) or accounts_for(more, size, order, count) {
      accounts_for(choices[..min(count, choices.size)], size, order, count)
    }
  } by {
    the_nearest_account_for_it(choices, size, order, count)
  }

  choices.truncate(count)
}

// The share by which the width is off plus the share by which the length is, times the ordered
// area.
fn miss(size: Dimensions, order: Dimensions) -> Int {
  claim result == shares_off(size, order)

  (size.width - order.width).abs() * order.length + (size.length - order.length).abs() * order.width
}

// Returns up to `count` of the rising extents on each side of the ordered one.
fn around(extents: [Extent], ordered: Extent, count: ChoiceCount) -> [Extent] {
  proved require is_rising(extents)
  claim is_rising(result) and every extent in result { extents.has(extent) }
  claim every extent: Extent {
    if extents.has(extent) or ends_between(extents, ordered, extent, count) {
      result.has(extent)
        or result.count(near => distance(near, ordered) < distance(extent, ordered)) >= count
    }
  }

  at = extents.partition_point(extent => extent < ordered)
  extents[max(at - count, 0)..min(at + count, extents.size)]
}
