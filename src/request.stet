// What a customer asks for, and the carpet that answers it.
import ./design { Design }
import ./geometry { Dimensions }
import ./order { Density }
import ./plain_edge { Wool }
import ./repeat { Cuts }
import ./resize { Resized }
import ./sizes { nearest }
import ./weaving { Palette }

// What to do if the size doesn't fit.
pub type Fallback = refuse | use_nearest | add_edge(Wool)

pub data Request {
  size: Dimensions,
  density: Density?,  // If the chart has one, sizes are given in centimeters too.
  cuts: Cuts,
  fallback: Fallback,
}

// Returns the design at the size that it will be woven at, or none if the request is refused.
pub fn Request.carpet(self, design: Design) -> Resized? {
  size = match @fallback {
    :refuse => @size
    :use_nearest => nearest(design, @size, 1, @cuts)[0]
    :add_edge(_) => try plain_edge.design_size(design, @size, @cuts)
  }

  Resized.of(design, size, @cuts)
}

// Writes the finished carpet, with any plain edge round it.
pub fn Request.write<E>(self, carpet: Resized, add: fn([u8]) fails E) {
  palette = Palette.of_chart(carpet.design.chart)
  if @fallback is :add_edge(wool) {
    weaving.write(@size, palette, y => plain_edge.row(carpet, @size, wool, y), add)
  } else {
    weaving.write(carpet.size, palette, y => carpet.row(y), add)
  }
}
