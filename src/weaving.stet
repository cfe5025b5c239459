// Writes a full chart for the weaver, with the colors that each row takes. The counts are
// comments, so what's written can be read again as a chart.
import unicode
import ./chart { Chart, Knot }
import ./geometry { Dimensions }

// Says which wool a letter stands for. A capital is the same wool as its small letter.
pub data Palette { is_turkish: Bool }

pub fn Palette.of_chart(chart: Chart) -> Palette {
  Palette { is_turkish: chart.rows.any(row => row.has('ı') or row.has('İ')) }
}

pub fn Palette.color(self, knot: Knot) -> Char {
  if knot == 'I' and @is_turkish { 'ı' } else { unicode.lower_char(knot) }
}

pub fn count_colors(row: [Knot], palette: Palette) -> Map<Char, Int> {
  claim every color: Char {
    (result.get(color) else 0) == row.count(knot => palette.color(knot) == color)
  }

  // The weaver is never a knot short, or left with one over.
  claim result.values().sum() == row.size

  var counts = Map<Char, Int>()
  for knot in row { counts.increment(palette.color(knot)) }
  counts
}

// Asks for one row at a time, so that a large carpet is never in memory all at once.
pub fn write<E>(
  size: Dimensions,
  palette: Palette,
  row_at: fn(Size) -> List<Knot>,
  add: fn([u8]) fails E,
) {
  // The rows go from the top down, each with its own counts, and the bottom one is number 1.
  claim before write_row(row, number, counts, _) {
    number == size.length - write_row.calls.size
      and number >= 1
      and row == row_at(size.length - number)
      and every color: Char { (counts.get(color) else 0) == knots_of(color, row, palette) }
  }

  // The totals come after every row, and count every knot.
  claim before write_totals(sums, _) {
    write_row.calls.size == size.length and every color: Char {
      (sums.get(color) else 0)
        == range_list(0, size.length).sum(y => knots_of(color, row_at(y), palette))
    }
  }

  claim if succeeds { write_totals.calls.size == 1 }

  add("# {size} knots. Rows are numbered as they're woven, from the bottom.\n")
  var totals = Map<Char, Int>()
  for y in 0..size.length {
    invariant write_row.calls.size == y
    invariant every color: Char {
      (totals.get(color) else 0)
        == range_list(0, y).sum(above => knots_of(color, row_at(above), palette))
    }

    row = row_at(y)
    counts = count_colors(row, palette)
    add_counts(edit totals, counts)
    write_row(row, size.length - y, counts, add)
  }

  write_totals(totals, add)
}

pub spec fn knots_of(color: Char, row: [Knot], palette: Palette) -> Int {
  row.count(knot => palette.color(knot) == color)
}

fn add_counts(edit totals: Map<Char, Int>, counts: Map<Char, Int>) {
  claim every color: Char {
    (totals.get(color) else 0) == ((old totals).get(color) else 0) + (counts.get(color) else 0)
  }

  for color, count in counts { totals.get_or_insert(color, 0) += count }
}

fn write_row<E>(row: [Knot], number: Int, counts: Map<Char, Int>, add: fn([u8]) fails E) {
  add("{letters(row)}  # row {number}: {listed(counts)}\n")
}

fn write_totals<E>(totals: Map<Char, Int>, add: fn([u8]) fails E) {
  add("# total: {listed(totals)}\n")
}

pub fn letters(row: [Knot]) -> Text {
  claim utf8_chars(result) == row.map(knot => Int(knot))

  var text = ""
  for knot in row { text.push_char(knot) }
  text
}

fn listed(counts: Map<Char, Int>) -> Text {
  counts.map((color, count) => "{color} {count}").sorted().join(", ")
}
