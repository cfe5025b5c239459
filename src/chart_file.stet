// Reads the text form of a chart, which README.md describes.
import unicode
import ./chart { Chart, Knot }
import ./fold { Fold, unfolded, unfolded_size }
import ./geometry { Dimensions, max_extent }
import ./order { Density }

pub data ChartFile { chart: Chart, density: Density? }

pub table Setting | label: Str     | expected: Str {
  mirror_right    | "mirror right" | "shared or doubled"
  mirror_down     | "mirror down"  | "shared or doubled"
  density         | "density"      | "the knots in 10 cm across and along, such as 40x50"
}

pub data Mistake { line_number: Int?, problem: Problem }

pub type Problem =
  | no_rows
  | too_large
  | not_a_letter(found: Char)
  | uneven_row(found: Int, expected: Int)
  | unknown_setting(name: Text)
  | repeated_setting(Setting)
  | bad_value(Setting)

pub fn Mistake.message(self) -> Text {
  problem: Text = match @problem {
    :no_rows => "the chart has no rows of knots"
    :too_large => "a chart can have at most {max_extent.with_commas()} knots on a side"
    :not_a_letter(found) => "'{found}' isn't a letter"
    :uneven_row(found, expected) =>
      "this row has {found.with_noun("knot")}, but the first has {expected.with_commas()}"
    :unknown_setting(name) =>
      "'{name}' isn't one of the settings: {Setting.all.map(each => each.label).join(", ")}"
    :repeated_setting(setting) => "'{setting.label}' is set twice"
    :bad_value(setting) => "'{setting.label}' has to be {setting.expected}"
  }

  if @line_number is some(number) { "line {number}: {problem}" } else { problem }
}

// What has been read so far.
type Draft {
  rows: List<List<Knot>> = [],
  settings: List<Setting> = [],
  fold_right: Fold? = none,
  fold_down: Fold? = none,
  density: Density? = none,
}

pub fn parse(text: Str) -> ChartFile {
  var draft = Draft {}
  for index, line in text.trim_prefix("\u{feff}").lines() {
    draft.add_line(line) catch problem { fail Mistake { line_number: index + 1, problem } }
  }

  draft.finish() catch problem { fail Mistake { line_number: none, problem } }
}

fn Draft.add_line(edit self, line: Str) {
  content = line.cut('#').0.trim()
  if content.is_empty() { return }
  match content.cut(':') {
    (name, some(value)) => @set(name.trim(), value.trim())
    (letters, none) => @add_row(letters)
  }
}

fn Draft.set(edit self, name: Str, value: Str) {
  setting =
    Setting.all.first_where(each => each.label == name) else fail Problem.unknown_setting(name)
  if @settings.has(setting) { fail Problem.repeated_setting(setting) }
  @settings.push(setting)

  match setting {
    :mirror_right => @fold_right = Fold.from_name(value) else fail Problem.bad_value(setting)
    :mirror_down => @fold_down = Fold.from_name(value) else fail Problem.bad_value(setting)
    :density => {
      knots = Dimensions.parse(value) else fail Problem.bad_value(setting)
      @density = Density { knots }
    }
  }
}

fn Draft.add_row(edit self, letters: Str) {
  // Some editors save ş as an s and a cedilla, which is still one knot.
  row = unicode.nfc(letters).char_list()
  if row.first_where(knot => not unicode.is_letter(knot)) is some(found) {
    fail Problem.not_a_letter(found)
  }

  if @rows.first() is some(first) and first.size != row.size {
    fail Problem.uneven_row(row.size, first.size)
  }

  @rows.push(row)
}

fn Draft.finish(take self) -> ChartFile {
  if @rows.is_empty() { fail Problem.no_rows }
  width = unfolded_size(@rows[0].size, @fold_right)
  length = unfolded_size(@rows.size, @fold_down)
  if max(width, length) > max_extent { fail Problem.too_large }

  whole_rows = @rows.map(row => unfolded(row, @fold_right))
  ChartFile { chart: Chart(unfolded(whole_rows, @fold_down)), density: @density }
}
