// Draws carpets whose designer leaves out half flowers.
import random
import ./grids { grid, text_of, turned }

// A ground of whole flowers in staggered rows, in a line of k. The half flowers that would end
// every other row are left out.
pub data Meadow {
  radius: Int,  // How far a flower's petals reach from its heart.
  across: Int,  // The ground's repeat, which holds a long row and a short one.
  along: Int,
  margin: Int,  // The bare knots around the flowers. At -1, the outer petals lie in the line of k.
  is_turned: Bool,
}

pub fn Meadow.new(seed: u64) -> Meadow {
  var rng = random.new(seed)
  radius = 1 + rng.below(3)
  Meadow {
    radius,
    across: 2 * (radius + 1 + rng.below(radius)),
    along: 4 * (radius + 1) + 2 * rng.below(2),
    margin: rng.below(3) - 1,
    is_turned: rng.below(2) == 0,
  }
}

// Draws it with this many flowers in each long row, and this many long rows.
pub fn Meadow.draw(self, flowers: Int, long_rows: Int) -> Text {
  inset = 1 + @margin + @radius
  (width, length) =
    (@across * (flowers - 1) + 2 * inset + 1, @along * (long_rows - 1) + 2 * inset + 1)
  var rows = grid(width, length, (x, y) => {
    if 0 < x < width - 1 and 0 < y < length - 1 { 'r' } else { 'k' }
  })

  for row in 0..2 * long_rows - 1 {
    for place in 0..flowers - row % 2 {
      (x, y) = (inset + (2 * place + row % 2) * @across / 2, inset + row * @along / 2)
      for down in -@radius..=@radius {
        for right in down.abs() - @radius..=@radius - down.abs() { rows[y + down][x + right] = 'n' }
      }

      rows[y][x] = 'y'
    }
  }

  text_of(if @is_turned { turned(rows) } else { rows })
}

// How many flowers a long row has, or how many long rows there are.
pub type Flowers = Int where 5 <= it <= 7
