// A size as a customer gives it, in knots or in centimeters.
import ./geometry { Dimensions, Extent, max_extent }

pub type Order = knots(Dimensions) | centimeters(Dimensions)

pub Order is Shown {
  fn text(self) -> Text {
    match self {
      :knots(size) => "{size}"
      :centimeters(size) => "{size}cm"
    }
  }
}

pub Order is FromText {
  misfit = "must be like 480x900 or 120x180cm, with sides from 1 to 1,000,000"

  fn read(text: Str) -> Order? {
    match text.strip_suffix("cm") {
      some(numbers) => :centimeters(try Dimensions.parse(numbers))
      none => :knots(try Dimensions.parse(text))
    }
  }
}

// The knots in a square of 10 cm. A carpet usually has more of them along than across.
pub data Density { knots: Dimensions }

pub table OrderProblem | message: Str {
  no_density           | "a size in cm needs a line in the chart like 'density: 40x50' (knots per 10 cm)"
  out_of_range         | "that size doesn't come to between 1 and 1,000,000 knots on each side"
}

pub fn Order.in_knots(self, density: Density?) -> Dimensions {
  match self {
    :knots(size) => size
    :centimeters(size) => {
      Density { knots } = density else fail OrderProblem.no_density
      Dimensions {
        width: nearest_knot(size.width, knots.width),
        length: nearest_knot(size.length, knots.length),
      }
    }
  }
}

fn nearest_knot(centimeters: Extent, per_10_cm: Extent) -> Extent {
  claim if succeeds { (10 * result - centimeters * per_10_cm).abs() <= 5 }
  claim fails == not (5 <= centimeters * per_10_cm < 10 * max_extent + 5)

  Extent.of((centimeters * per_10_cm + 5) / 10) else fail OrderProblem.out_of_range
}

// Gives a size in knots, and in centimeters too if the density is known.
pub fn measured(size: Dimensions, density: Density?) -> Text {
  Density { knots } = density else return "{size} knots"
  width = in_centimeters(size.width, knots.width)
  length = in_centimeters(size.length, knots.length)
  "{size} knots ({width} x {length} cm)"
}

fn in_centimeters(knots: Extent, per_10_cm: Extent) -> Text {
  millimeters = (100 * knots + per_10_cm / 2) / per_10_cm
  "{millimeters / 10}.{millimeters % 10}"
}
