// Writes a full chart for the weaver, with the colors that each row takes. The counts are
// comments, so what's written can be read again as a chart.
import unicode
import ./chart { Chart, Knot }
import ./geometry { Dimensions }

// Says which wool a letter stands for. A capital is the same wool as its small letter.
pub data Palette { is_turkish: Bool }

pub fn Palette.of_chart(chart: Chart) -> Palette {
  Palette { is_turkish: chart.rows.any(row => row.has('ı') or row.has('İ')) }
}

pub fn Palette.color(self, knot: Knot) -> Char {
  if knot == 'I' and @is_turkish { 'ı' } else { unicode.lower_char(knot) }
}

pub fn count_colors(row: [Knot], palette: Palette) -> Map<Char, Int> {
  claim every color: Char {
    (result.get(color) else 0) == row.count(knot => palette.color(knot) == color)
  }

  // The weaver is never a knot short, or left with one over.
  claim result.values().sum() == row.size

  var counts = Map<Char, Int>()
  for knot in row { counts.increment(palette.color(knot)) }
  counts
}

// Asks for one row at a time, so that a large carpet is never in memory all at once.
pub fn write<E>(
  size: Dimensions,
  palette: Palette,
  row_at: fn(Size) -> List<Knot>,
  add: fn([u8]) fails E,
) {
  add("# {size} knots. Rows are numbered as they're woven, from the bottom.\n")
  var totals = Map<Char, Int>()
  for y in 0..size.length {
    row = row_at(y)
    counts = count_colors(row, palette)
    for color, count in counts { totals.get_or_insert(color, 0) += count }
    add("{letters(row)}  # row {size.length - y}: {listed(counts)}\n")
  }

  add("# total: {listed(totals)}\n")
}

pub fn letters(row: [Knot]) -> Text {
  var text = ""
  for knot in row { text.push_char(knot) }
  text
}

fn listed(counts: Map<Char, Int>) -> Text {
  counts.map((color, count) => "{color} {count}").sorted().join(", ")
}
