// Writes a chart out for the weaver, with none of the program's code.

// Each wool with its capital, in the order that they're listed.
const wools: List<Text> = ["aA", "cC", "dD", "eE", "sS", "tT", "uU", "ıI", "şŞ"]

// Every made-up carpet has a line of k, so it gets an ı, and I is then the capital of that.
pub fn in_turkish(text: Str) -> Text {
  text.replace("k", "ı").replace("M", "I").replace("b", "ş").replace("B", "Ş")
}

pub fn counted_by_hand(drawing: Str) -> Text {
  rows = drawing.lines()
  size = "{rows[0].char_count()}x{rows.size}"
  var lines: List<Text> = ["# {size} knots. Rows are numbered as they're woven, from the bottom."]
  for above, row in rows { lines.push("{row}  # row {rows.size - above}: {tally(row)}") }
  "{lines.join("\n")}\n# total: {tally(drawing)}\n"
}

fn tally(knots: Str) -> Text {
  var counts = List<Text>()
  for wool in wools {
    letters = wool.char_list()
    count = knots.count("{letters[0]}") + knots.count("{letters[1]}")
    if count > 0 { counts.push("{letters[0]} {count}") }
  }

  counts.join(", ")
}
