// Makes up an order with plain knots round a smaller carpet.
import ./chart { Chart }
import ./design { Design }
import ./geometry { Dimensions }
import ./repeat { Cuts }
import ./sizes { Centering, largest_within }

// Returns the size to weave the design at, or none if no edge can make up the order.
pub fn design_size(design: Design, order: Dimensions, cuts: Cuts) -> Dimensions? {
  largest_within(design, order, centering(design.chart), cuts)
}

// An edge's odd knot would move a medallion, a mirror line or a centerpiece off the middle.
fn centering(chart: Chart) -> Centering {
  pieces = chart.centerpieces()
  field = chart.stated?.field else chart.size
  has_end_pieces = pieces.across > 0 and field.length < chart.size.length
  has_side_pieces = pieces.along > 0 and field.width < chart.size.width
  Centering {
    across: chart.has_medallion or has_end_pieces or chart.is_mirrored_across(),
    along: chart.has_medallion or has_side_pieces or chart.is_mirrored_along(),
  }
}
