import ./testing/grids { grid, text_of }
import ./weaving { letters }

fn rows_of(text: Str) -> Text { parse(text).chart.rows.map(row => letters(row)).join(" ") }

fn complaint(text: Str) -> Text {
  _ = parse(text) catch mistake { return mistake.message() }
  "accepted"
}

test "reads a letter for each knot, and skips comments and blank lines" {
  expect rows_of("# A sample\n\nabc  # the top\n  dEf\n") == "abc dEf"
}

test "reads a file that was saved on Windows" { expect rows_of("\u{feff}ab\r\ncd\r\n") == "ab cd" }

test "a Turkish letter is one knot, however it's encoded" {
  expect rows_of("çığ\ns\u{327}öü") == "çığ şöü"
}

test "says what's wrong with a chart, and on which line" {
  expect complaint("# nothing\n") == "the chart has no rows of knots"
  expect complaint("abc\n\nab") == "line 3: this row has 2 knots, but the first has 3"
  expect complaint("a.c") == "line 1: '.' isn't a letter"
  expect complaint("a".repeat(1_000_001)) == "a chart can have at most 1,000,000 knots on a side"
}

test "any text is read or refused without a panic" (text: Text) { _ = complaint(text) }

test "unfolds a quarter or a half" {
  expect rows_of("mirror right: shared\nmirror down: doubled\nab\ncD") == "aba cDc cDc aba"
  expect rows_of("mirror right: doubled\nab\ncd") == "abba cddc"
  expect rows_of("ab\ncd\nmirror down: shared") == "ab cd ab"
}

test "says what's wrong with a setting" {
  expect complaint("flip: yes").starts_with("line 1: 'flip' isn't one of the settings: mirror")
  expect complaint("mirror down: yes") == "line 1: 'mirror down' has to be shared or doubled"
  expect complaint("mirror right: no") == "line 1: 'mirror right' has to be shared or doubled"
  expect complaint("mirror down: shared\n".repeat(2)) == "line 2: 'mirror down' is set twice"
}

test "the limit on size is for the unfolded chart" {
  expect complaint("mirror right: shared\n" + "a".repeat(500_001)).contains("at most 1,000,000")
}

test "a stated field is in knots of the unfolded carpet" {
  expect parse("mirror right: shared\nfield: 3x1\nkkk\nkrR\nkkk").chart.stated?.field
    == Dimensions { width: 3, length: 1 }
}

test "a field or a repeat has to be two whole numbers from 1 up" {
  name = each("field", "repeat")
  value = each("", "3", "3x", "0x3", "3x0", "-1x3", "1.5x3", "3x3x3", "3x3cm", "ax3")
  expect complaint("rrr\n{name}: {value}").starts_with("line 2: '{name}' has to be")
}

test "says why a field doesn't suit its chart" {
  rows = "kkkkk\nkrrrk\nkrrrk\nkrrrk\nkkkkk"
  expect complaint("field: 5x5\n{rows}") == "accepted"
  expect complaint("field: 3x3\n{rows}\nfield: 3x3") == "line 7: 'field' is set twice"
  expect complaint("\nfield: {each("7x3", "3x7")}\n{rows}")
    == "line 2: the field is larger than the whole carpet, which is 5x5"
  expect complaint("{rows}\nfield: {each("2x3", "3x4")}")
    == "line 6: the field can't be centered in the whole carpet, which is 5x5"
}

test "a field is refused just if it leaves out a capital" {
  (x, y) = (each(0..5), each(0..6))
  var rows = grid(5, 6, (_, _) => 'r')
  rows[y][x] = 'M'
  expect complaint("field: 3x2\n" + text_of(rows))
    == if x is 1..=3 and y is 2..=3 {
      "accepted"
    } else {
      "line 1: the field leaves out a capital of the medallion"
    }
}

test "says why a repeat doesn't suit its field" {
  rows = "kkkkk\nkrrrk\nkrrrk\nkrrrk\nkkkkk"
  expect complaint("repeat: 3x3\nfield: 3x3\n{rows}") == "accepted"
  expect complaint("\nrepeat: 1x1\n{rows}") == "line 2: 'repeat' needs a 'field' line too"
  expect complaint("field: 3x3\nrepeat: 1x1\nrepeat: 1x1\n{rows}")
    == "line 3: 'repeat' is set twice"
  expect complaint("field: 3x3\nrepeat: {each("4x1", "1x4")}\n{rows}")
    == "line 2: the repeat is larger than the field, which is 3x3"
}

test "a centerpiece has to be two whole numbers" {
  value = each("", "3", "3x", "-1x3", "1.5x3", "3x3x3", "3x3cm", "ax3", "99999999999999999999x1")
  expect complaint("field: 3x1\nrrr\ncenterpiece: {value}")
    .starts_with("line 3: 'centerpiece' has to be")
}

test "says why a centerpiece doesn't suit its chart" {
  chart = "mirror right: shared\nkkk\nkrr\nkrr\nkkk"
  stated = "field: 3x2\n{chart}"
  expect complaint("centerpiece: {each("3x2", "1x0", "0x2", "0x0")}\n{stated}") == "accepted"
  expect complaint("\ncenterpiece: {each("1x2", "0x0")}\n{chart}")
    == "line 2: 'centerpiece' needs a 'field' line too"
  expect complaint("centerpiece: 0x0\n".repeat(2) + stated) == "line 2: 'centerpiece' is set twice"
  expect complaint("centerpiece: {each("5x2", "3x4")}\n{stated}")
    == "line 1: the centerpiece is longer than the field, which is 3x2"
  expect complaint("centerpiece: {each("2x2", "3x1")}\n{stated}")
    == "line 1: the centerpiece can't be centered in the whole carpet, which is 5x4"
}
