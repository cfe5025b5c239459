// Draws prayer rugs, with arches of many slopes.
import random
import ./grids { framed, grid, text_of, turned }

// A niche under an arch of g that has no outline, in a line of k. Its ground may have dots, which
// may be the arch's wool.
pub data PrayerRug {
  width: Int,
  arch: List<Int>,  // How many rows of g each column has, from the side to the middle.
  dot: u8,
  has_medallion: Bool,
  quarter_turns: Int,
}

pub fn PrayerRug.new(seed: u64) -> PrayerRug {
  var rng = random.new(seed)
  (half, top, (rise, tread)) =
    (18 + rng.below(6), rng.below(3), [(1, 1), (2, 1), (1, 2), (2, 2)][rng.below(4)])
  PrayerRug {
    width: 2 * half - rng.below(2),
    arch: List.filled_by(half, x => top + (half - 1 - x) / tread * rise),
    dot: "rrwg"[rng.below(4)],
    has_medallion: rng.below(3) == 0,
    quarter_turns: rng.below(4),
  }
}

// Draws it around a field of this length.
pub fn PrayerRug.draw(self, length: Int) -> Text {
  var rows = grid(@width, length, (x, y) => {
    from_side = min(x, @width - 1 - x)
    is_middle = (2 * x + 1 - @width).abs() <= 1 and (2 * y + 1 - length).abs() <= 1
    if y < @arch[from_side] { return 'g' }
    if @has_medallion and is_middle { return 'M' }
    if x % 2 == 0 and y % 2 == 0 { @dot } else { 'r' }
  })

  for _ in 0..@quarter_turns { rows = turned(rows) }
  text_of(framed(rows))
}
