import random
import ./testing/patchy_lines { patchy_line }

test "skipping ahead finds the same spans as comparing every knot" (seed: u64) {
  var rng = random.new(seed)
  for _ in 0..20 {
    line = patchy_line(edit rng, 1 + rng.below(1000))
    is_central = rng.below(2) == 0
    spans = periodic_spans(line, line.size, p => if is_central { (line.size - p) / 2 } else { 0 })
    var stages = List<Stage>()
    for period in 1..=line.size {
      var start = if is_central { (line.size - period) / 2 } else { 0 }
      var end = start + period
      staged = extended_in_stages(line, period, Span { start, end }, edit stages)

      while start > 0 and line[start - 1] == line[start - 1 + period] { start -= 1 }
      while end < line.size and line[end] == line[end - period] { end += 1 }
      expect staged == Span { start, end } and spans[period - 1] == staged
    }
  }
}
