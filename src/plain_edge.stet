// Makes up an order with plain knots round a smaller carpet.
part plain_edge_guarantees

import unicode
import ./chart { Chart, Knot, Stated }
import ./design { Design }
import ./fit { fits }
import ./geometry { Dimensions }
import ./repeat { Cuts }
import ./resize {
  Resized, end_centerpieces_keep_every_knot, is_in_middle, knot_at, left_and_right_stay_mirrored,
  medallion_keeps_every_knot, moved, side_centerpieces_keep_every_knot,
  top_and_bottom_stay_mirrored,
}
import ./sizes { Centering, is_nearer, largest_within }

// The edge's color. It's a small letter, since a capital would mark a medallion.
pub type Wool { pub readonly letter: Knot }

pub Wool is Shown {
  fn text(self) -> Text { "{@letter}" }
}

pub Wool is FromText {
  misfit = "must be one small letter"

  fn read(text: Str) -> Wool? {
    // As in a chart, an s and a cedilla are one knot.
    [letter] = unicode.nfc(text).char_list() else return none
    if unicode.is_letter(letter) and unicode.is_lower(letter) { Wool { letter } } else { none }
  }
}

// Returns the size to weave the design at, or none if no edge can make up the order.
pub fn design_size(design: Design, order: Dimensions, cuts: Cuts) -> Dimensions? {
  claim never panics
  claim if fits(design, order, cuts) { result == order }
  claim if result is some(size) {
    fits(design, size, cuts) and can_edge(design.chart, size, order)
  }

  claim every size: Dimensions {
    if fits(design, size, cuts) and can_edge(design.chart, size, order) {
      result is some(best) and (best == size or is_nearer(best, size, order))
    }
  }

  largest_within(design, order, centering(design.chart), cuts)
}

// An edge's odd knot would move a medallion, a mirror line or a centerpiece off the middle.
fn centering(chart: Chart) -> Centering {
  piece_sizes = chart.centerpiece_sizes()
  field = chart.stated?.field else chart.size
  has_end_pieces = piece_sizes.across > 0 and field.length < chart.size.length
  has_side_pieces = piece_sizes.along > 0 and field.width < chart.size.width
  Centering {
    across: chart.has_medallion or has_end_pieces or chart.is_mirrored_across(),
    along: chart.has_medallion or has_side_pieces or chart.is_mirrored_along(),
  }
}

// Returns a row of the finished carpet. An odd knot goes at the right or the bottom.
pub fn row(carpet: Resized, order: Dimensions, wool: Wool, y: Size) -> List<Knot> {
  require carpet.size.fits_within(order), y < order.length
  claim never panics
  claim result.size == order.width
  claim every x, knot in result {
    knot == finished_knot(carpet.design, carpet.size, order, wool, x, y)
  }

  (left, top) = carpet.size.shift_to_middle_of(order)
  if not (top <= y < top + carpet.size.length) { return List.filled(order.width, wool.letter) }
  right = order.width - carpet.size.width - left
  List.filled(left, wool.letter) + carpet.row(y - top) + List.filled(right, wool.letter)
}
