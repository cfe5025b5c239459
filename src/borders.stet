// Groups a side's stripes into the nested borders that a person would see. This is only for the
// report: resizing treats each stripe by itself.
import ./chart { Knot }
import ./design { Stripe }
import ./geometry { Extent }
import ./repeat { Repeat }

pub data Border {
  depth: Int,
  repeat: Repeat,
  plain_color: Knot?,
  corner_reach: Size,  // How far its corners reach from the carpet's edge.
}

// Takes stripes from the outside in, and returns the borders in that order.
pub fn borders_of(stripes: [Stripe], extent: Extent) -> List<Border> {
  var borders = List<Border>()
  for stripe in stripes {
    var border = Border {
      depth: 1,
      repeat: stripe.repeat,
      plain_color: plain_color(stripe),
      corner_reach: stripe.span.margin(extent),
    }

    while borders.last() is some(outer) and merged(outer, border) is some(both) {
      border = both
      _ = borders.pop()
    }

    borders.push(border)
  }

  borders
}

fn plain_color(stripe: Stripe) -> Knot? {
  if stripe.centerpiece is some(piece) and piece.far_unit != stripe.unit { return none }
  if stripe.unit is [color] { color } else { none }
}

// The rows of one motif can have different periods, but they all divide the motif's own.
fn merged(outer: Border, inner: Border) -> Border? {
  if outer.plain_color != inner.plain_color { return none }
  repeat = if includes(outer.repeat, inner.repeat) {
    outer.repeat
  } else if includes(inner.repeat, outer.repeat) {
    inner.repeat
  } else {
    return none
  }

  corner_reach = max(outer.corner_reach, inner.corner_reach)
  Border { ..outer, depth: outer.depth + inner.depth, repeat, corner_reach }
}

fn includes(whole: Repeat, part: Repeat) -> Bool {
  match (whole, part) {
    (:running(long), :running(short))
      | (:mirrored(long), :running(short))
      | (:mirrored(long), :mirrored(short)) => long % short == 0
    else => whole == part
  }
}
