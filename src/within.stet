// Finds the nearest size that's neither wider nor longer than an order.
part of sizes

// The directions in which what's left of the order has to split into two equal margins.
pub data Centering { across: Bool = false, along: Bool = false }

// No search is needed: if any size within the order fits, so does the widest and longest of all.
pub fn largest_within(
  design: Design,
  order: Dimensions,
  centering: Centering,
  cuts: Cuts,
) -> Dimensions? {
  drawn = design.chart.size
  across = common_step(design, design.field.ground.across, design.row_stripes, cuts)
  along = common_step(design, design.field.ground.along, design.column_stripes, cuts)
  largest = Dimensions {
    width: try largest_extent(drawn.width, across, order.width, centering.across),
    length: try largest_extent(drawn.length, along, order.length, centering.along),
  }

  if fits(design, largest, cuts) { largest } else { none }
}

// Returns the largest extent up to the ordered one that's whole steps from the drawn one.
fn largest_extent(drawn: Extent, step: Extent?, ordered: Extent, is_centered: Bool) -> Extent? {
  var missing = ordered - drawn
  if step is some(rise) {
    missing = missing.floor_mod(rise)
    if is_centered and missing % 2 != 0 { missing += rise }
  }

  if missing < 0 or (is_centered and missing % 2 != 0) { return none }
  Extent.of(ordered - missing)
}
