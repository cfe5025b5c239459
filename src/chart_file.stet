// Reads the text form of a chart, which README.md describes.
import unicode
import ./chart { Chart, Knot }
import ./geometry { max_extent }

pub data ChartFile { chart: Chart }

pub data Mistake { line_number: Int?, problem: Problem }

pub type Problem =
  | no_rows
  | too_large
  | not_a_letter(found: Char)
  | uneven_row(found: Int, expected: Int)

pub fn Mistake.message(self) -> Text {
  problem: Text = match @problem {
    :no_rows => "the chart has no rows of knots"
    :too_large => "a chart can have at most {max_extent.with_commas()} knots on a side"
    :not_a_letter(found) => "'{found}' isn't a letter"
    :uneven_row(found, expected) =>
      "this row has {found.with_noun("knot")}, but the first has {expected.with_commas()}"
  }

  if @line_number is some(number) { "line {number}: {problem}" } else { problem }
}

// What has been read so far.
type Draft { rows: List<List<Knot>> = [] }

pub fn parse(text: Str) -> ChartFile {
  var draft = Draft {}
  for index, line in text.trim_prefix("\u{feff}").lines() {
    draft.add_line(line) catch problem { fail Mistake { line_number: index + 1, problem } }
  }

  draft.finish() catch problem { fail Mistake { line_number: none, problem } }
}

fn Draft.add_line(edit self, line: Str) {
  content = line.cut('#').0.trim()
  if not content.is_empty() { @add_row(content) }
}

fn Draft.add_row(edit self, letters: Str) {
  // Some editors save ş as an s and a cedilla, which is still one knot.
  row = unicode.nfc(letters).char_list()
  if row.first_where(knot => not unicode.is_letter(knot)) is some(found) {
    fail Problem.not_a_letter(found)
  }

  if @rows.first() is some(first) and first.size != row.size {
    fail Problem.uneven_row(row.size, first.size)
  }

  @rows.push(row)
}

fn Draft.finish(take self) -> ChartFile {
  if @rows.is_empty() { fail Problem.no_rows }
  if max(@rows.size, @rows[0].size) > max_extent { fail Problem.too_large }
  ChartFile { chart: Chart(@rows) }
}
