// Reads the text form of a chart, which README.md describes.
import unicode
import ./chart { CenterpieceSizes, Chart, Knot, Stated }
import ./design { Design }
import ./fold { Fold, unfolded, unfolded_size }
import ./geometry { Dimensions, max_extent }
import ./order { Density }

pub data ChartFile { chart: Chart, density: Density?, repeat_line: Int? }

pub table Setting | label: Str     | expected: Str {
  mirror_right    | "mirror right" | "shared or doubled"
  mirror_down     | "mirror down"  | "shared or doubled"
  density         | "density"      | "the knots in 10 cm across and along, such as 40x50"
  field           | "field"        | "the field's width and length in knots, such as 49x73"
  repeat          | "repeat"       | "the ground's repeat across and along in knots, such as 6x6"
  centerpiece     | "centerpiece"  | "its knots in the end and the side borders, such as 9x5 or 9x0"
}

pub data Mistake { line_number: Int?, problem: Problem }

pub type Problem =
  | no_rows
  | too_large
  | not_a_letter(found: Char)
  | uneven_row(found: Int, expected: Int)
  | unknown_setting(name: Text)
  | repeated_setting(Setting)
  | bad_value(Setting)
  | field_too_large(carpet: Dimensions)
  | field_off_center(carpet: Dimensions)
  | capital_outside_field
  | needs_field(Setting)
  | repeat_too_large(field: Dimensions)
  | unfollowed_repeat
  | centerpiece_too_large(field: Dimensions)
  | centerpiece_off_center(carpet: Dimensions)

pub fn Mistake.message(self) -> Text {
  problem: Text = match @problem {
    :no_rows => "the chart has no rows of knots"
    :too_large => "a chart can have at most {max_extent.with_commas()} knots on a side"
    :not_a_letter(found) => "'{found}' isn't a letter"
    :uneven_row(found, expected) =>
      "this row has {found.with_noun("knot")}, but the first has {expected.with_commas()}"
    :unknown_setting(name) =>
      "'{name}' isn't one of the settings: {Setting.all.map(each => each.label).join(", ")}"
    :repeated_setting(setting) => "'{setting.label}' is set twice"
    :bad_value(setting) => "'{setting.label}' has to be {setting.expected}"
    :field_too_large(carpet) => "the field is larger than the whole carpet, which is {carpet}"
    :field_off_center(carpet) =>
      "the field can't be centered in the whole carpet, which is {carpet}"
    :capital_outside_field => "the field leaves out a capital of the medallion"
    :needs_field(setting) => "'{setting.label}' needs a 'field' line too"
    :repeat_too_large(field) => "the repeat is larger than the field, which is {field}"
    :unfollowed_repeat => "the field doesn't follow this repeat, or doesn't show all of it"
    :centerpiece_too_large(field) => "the centerpiece is longer than the field, which is {field}"
    :centerpiece_off_center(carpet) =>
      "the centerpiece can't be centered in the whole carpet, which is {carpet}"
  }

  if @line_number is some(number) { "line {number}: {problem}" } else { problem }
}

// What has been read so far.
type Draft {
  rows: List<List<Knot>> = [],
  setting_lines: Map<Setting, Int> = Map(),
  fold_right: Fold? = none,
  fold_down: Fold? = none,
  density: Density? = none,
  field: Dimensions? = none,
  repeat: Dimensions? = none,
  centerpiece_sizes: CenterpieceSizes? = none,
}

pub fn parse(text: Str) -> ChartFile {
  var draft = Draft {}
  for index, line in text.trim_prefix("\u{feff}").lines() {
    line_number = index + 1
    draft.add_line(line, line_number) catch problem { fail Mistake { line_number, problem } }
  }

  var chart = draft.whole_chart() catch problem { fail Mistake { line_number: none, problem } }
  if draft.stated(chart) is some(stated) { chart.state(stated) }
  ChartFile { chart, density: draft.density, repeat_line: draft.setting_lines.get(:repeat) }
}

// Only taking the chart apart can show that its field doesn't follow a stated repeat.
pub fn ChartFile.design(take self) -> Design {
  line_number = @repeat_line
  Design(@chart) catch _ { fail Mistake { line_number, problem: :unfollowed_repeat } }
}

fn Draft.add_line(edit self, line: Str, line_number: Int) {
  content = line.cut('#').0.trim()
  if content.is_empty() { return }
  match content.cut(':') {
    (name, some(value)) => @set(name.trim(), value.trim(), line_number)
    (letters, none) => @add_row(letters)
  }
}

fn Draft.set(edit self, name: Str, value: Str, line_number: Int) {
  setting =
    Setting.all.first_where(each => each.label == name) else fail Problem.unknown_setting(name)
  if @setting_lines.has(setting) { fail Problem.repeated_setting(setting) }
  @setting_lines[setting] = line_number

  match setting {
    :mirror_right => @fold_right = Fold.from_name(value) else fail Problem.bad_value(setting)
    :mirror_down => @fold_down = Fold.from_name(value) else fail Problem.bad_value(setting)
    :density => {
      knots = Dimensions.parse(value) else fail Problem.bad_value(setting)
      @density = Density { knots }
    }
    :field => @field = Dimensions.parse(value) else fail Problem.bad_value(setting)
    :repeat => @repeat = Dimensions.parse(value) else fail Problem.bad_value(setting)
    :centerpiece =>
      @centerpiece_sizes = CenterpieceSizes.parse(value) else fail Problem.bad_value(setting)
  }
}

fn Draft.add_row(edit self, letters: Str) {
  // Some editors save ş as an s and a cedilla, which is still one knot.
  row = unicode.nfc(letters).char_list()
  if row.first_where(knot => not unicode.is_letter(knot)) is some(found) {
    fail Problem.not_a_letter(found)
  }

  if @rows.first() is some(first) and first.size != row.size {
    fail Problem.uneven_row(row.size, first.size)
  }

  @rows.push(row)
}

fn Draft.whole_chart(self) -> Chart {
  if @rows.is_empty() { fail Problem.no_rows }
  width = unfolded_size(@rows[0].size, @fold_right)
  length = unfolded_size(@rows.size, @fold_down)
  if max(width, length) > max_extent { fail Problem.too_large }

  whole_rows = @rows.map(row => unfolded(row, @fold_right))
  Chart(unfolded(whole_rows, @fold_down))
}

fn Draft.stated(self, chart: Chart) -> Stated? {
  field = @field else {
    if @repeat is not none { fail @mistake(:repeat, :needs_field(:repeat)) }
    if @centerpiece_sizes is not none { fail @mistake(:centerpiece, :needs_field(:centerpiece)) }
    return none
  }

  if not field.fits_within(chart.size) { fail @mistake(:field, :field_too_large(chart.size)) }
  if not field.centers_in(chart.size) { fail @mistake(:field, :field_off_center(chart.size)) }
  if not chart.has_medallion_within(field) { fail @mistake(:field, :capital_outside_field) }
  if @repeat is some(periods) and not periods.fits_within(field) {
    fail @mistake(:repeat, :repeat_too_large(field))
  }

  @check_centerpieces(field, chart.size)
  Stated { field, repeat: @repeat, centerpiece_sizes: @centerpiece_sizes }
}

fn Draft.check_centerpieces(self, field: Dimensions, carpet: Dimensions) {
  sizes = @centerpiece_sizes else return
  if not sizes.fit_beside(field) { fail @mistake(:centerpiece, :centerpiece_too_large(field)) }
  if not sizes.center_in(carpet) { fail @mistake(:centerpiece, :centerpiece_off_center(carpet)) }
}

fn Draft.mistake(self, setting: Setting, take problem: Problem) -> Mistake {
  Mistake { line_number: @setting_lines.get(setting), problem }
}
