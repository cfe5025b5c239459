// Draws single lines that are hard work for the search for a period.
import random { Rng }

// Draws a line of repeats within repeats, in up to three stretches and with a few slips.
pub fn patchy_line(edit rng: Rng, size: Int) -> List<Char> {
  var line = List<Char>()
  for stretches_left in reverse 1..=1 + rng.below(3) {
    var motif: List<Char> = [any_knot(edit rng)]
    for _ in 0..rng.below(4) {
      gap = List.filled_by(1 + rng.below(3), _ => any_knot(edit rng))
      motif = List.filled_by(motif.size * (1 + rng.below(40)), at => motif[at % motif.size]) + gap
    }

    for at in 0..(size - line.size) / stretches_left { line.push(motif[at % motif.size]) }
  }

  for _ in 0..rng.below(4) {
    line[if rng.below(2) == 0 { size / 2 } else { rng.below(size) }] = 'z'
  }

  if rng.below(3) == 0 { line[size / 2] = 'M' }
  if rng.below(2) == 0 {
    for at in 0..size / 2 { line[size - 1 - at] = line[at] }
  }

  line
}

fn any_knot(edit rng: Rng) -> Char { Char("aab"[rng.below(3)]) }
