// Spoils the workshop's carpets, to try the program on charts that have no one right reading.
import random { Rng }
import ./grids { grid_of, text_of }
import ./workshop { Border, Pattern, random_motif }

// Draws a chart that a careful designer wouldn't: cramped, in few colors, and with stray knots.
// Three in four have a mirror line or two.
pub fn untidy_chart(seed: u64) -> Text {
  var rng = random.new(seed)
  drawn = if rng.below(2) == 0 { cramped_carpet(edit rng) } else { small_mat(edit rng) }
  var rows = grid_of(drawn)
  (width, length) = (rows[0].size, rows.size)
  for _ in 0..rng.below(4) {
    rows[rng.below(length)][rng.below(width)] = "abczZ"[rng.below(5)]
  }

  if rng.below(2) == 0 {
    for edit row in rows {
      for x in 0..width / 2 { row[width - 1 - x] = row[x] }
    }
  }

  if rng.below(2) == 0 {
    for y in 0..length / 2 { rows[length - 1 - y] = rows[y] }
  }

  text_of(rows)
}

fn cramped_carpet(edit rng: Rng) -> Text {
  pattern = Pattern(u64(rng.below(1_000_000_000)))
  least = 2 * pattern.border_depth() + 4
  pattern.draw(least + rng.below(24), least + rng.below(24))
}

// It may have no border, and a medallion that runs off its edge.
fn small_mat(edit rng: Rng) -> Text {
  line = random_motif(edit rng, 1, 1, "k")
  (across, along, reach, radius) = (1 + rng.below(4), 1 + rng.below(4), rng.below(3), rng.below(5))
  pattern = Pattern {
    borders: List.filled(rng.below(2), Border { motif: line, corner: line }),
    ground: random_motif(edit rng, across, along, "aab"),
    corner_piece: random_motif(edit rng, reach, reach, "bs"),
    medallion: random_motif(edit rng, radius, radius, "M"),
  }

  pattern.draw(3 + rng.below(16), 3 + rng.below(16))
}
