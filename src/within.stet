// Finds the nearest size that's neither wider nor longer than an order.
part of sizes

// The directions in which what's left of the order has to split into two equal margins.
pub data Centering { across: Bool = false, along: Bool = false }

// No search is needed: if any size within the order fits, so does the widest and longest of all.
pub fn largest_within(
  design: Design,
  order: Dimensions,
  centering: Centering,
  cuts: Cuts,
) -> Dimensions? {
  claim never panics
  claim if result is some(size) {
    fits(design, size, cuts) and is_within(size, order, centering)
  }

  claim every size: Dimensions {
    if fits(design, size, cuts) and is_within(size, order, centering) {
      result is some(best) and (best == size or is_nearer(best, size, order))
    }
  }

  drawn = design.chart.size
  across = common_step(design, design.field.ground.across, design.row_stripes, cuts)
  along = common_step(design, design.field.ground.along, design.column_stripes, cuts)
  prove every size: Dimensions {
    if fits(design, size, cuts) {
      is_in_steps(size.width - drawn.width, across)
        and is_in_steps(size.length - drawn.length, along)
    }
  } by {
    fits_just_the_allowed_sizes(design, size, cuts)
  }

  largest = Dimensions {
    width: try largest_extent(drawn.width, across, order.width, centering.across),
    length: try largest_extent(drawn.length, along, order.length, centering.along),
  }

  prove every size: Dimensions {
    if fits(design, size, cuts) and is_within(size, order, centering) {
      fits(design, largest, cuts) and (largest == size or is_nearer(largest, size, order))
    }
  } by {
    larger_sizes_fit_too(design, size, largest, cuts)
    misses_add_up(largest, size, order)
  }

  if fits(design, largest, cuts) { largest } else { none }
}

pub spec fn is_within(size: Dimensions, order: Dimensions, centering: Centering) -> Bool {
  leaves_margins(size.width, order.width, centering.across)
    and leaves_margins(size.length, order.length, centering.along)
}

pub spec fn leaves_margins(extent: Int, ordered: Int, is_centered: Bool) -> Bool {
  extent <= ordered and (not is_centered or (ordered - extent) % 2 == 0)
}

// Returns the largest extent up to the ordered one that's whole steps from the drawn one.
fn largest_extent(drawn: Extent, step: Extent?, ordered: Extent, is_centered: Bool) -> Extent? {
  claim if result is some(largest) {
    is_in_steps(largest - drawn, step) and leaves_margins(largest, ordered, is_centered)
  }

  claim every extent: Extent {
    if is_in_steps(extent - drawn, step) and leaves_margins(extent, ordered, is_centered) {
      result is some(largest) and extent <= largest
    }
  }

  var missing = ordered - drawn
  if step is some(rise) {
    missing = missing.floor_mod(rise)
    if is_centered and missing % 2 != 0 { missing += rise }
  }

  if missing < 0 or (is_centered and missing % 2 != 0) { return none }
  Extent.of(ordered - missing)
}
