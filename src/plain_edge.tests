// Each answer here was worked out by hand, from the rules in NOTES.md.
import ./testing/carpets { design_of }

fn inside(text: Str, order: Str, cuts: Cuts = :forbidden) -> Text {
  design = design_of(text)
  wanted = Dimensions.parse(order) else panic("a test's order is well formed")
  size = design_size(design, wanted, cuts) else return "refused"
  "{size}"
}

// A mat of 14x14 knots, whose ground repeats these three rows, each three knots long.
fn mat(rows: [Text]) -> Text {
  ground = rows.map(row => "k{row.repeat(4)}k\n").join("").repeat(4)
  "{"k".repeat(14)}\n{ground}{"k".repeat(14)}\n"
}

test "a design with nothing at its middle can have an odd knot either way" {
  running = mat(["wyr", "rrr", "rbr"])
  expect inside(running, "17x17") == "17x17"
  expect inside(running, "18x18") == "17x17"
  expect inside(running, "19x16") == "17x14"
  expect inside(running, "18x16", :allowed) == "18x16"
  expect inside(running, "4x18") == "refused"
}

test "a mirror line takes the nearest size that leaves equal margins across it" {
  expect inside(mat(["wyw", "rrr", "rbr"]), "18x18") == "14x17"
  expect inside(mat(["wyr", "rrb", "wyr"]), "18x18") == "17x14"
  expect inside(mat(["wyw", "rrr", "wyw"]), "18x18") == "14x14"
  expect inside(mat(["wyw", "rrr", "wyw"]), "19x17") == "17x17"
  expect inside(mat(["wyw", "rrr", "wyw"]), "6x17") == "refused"
}

test "a chart that only comes in its own size can still have an edge" {
  expect inside("abc\ndef", "4x5") == "3x2"
  expect inside("aba\ndfd", "5x5") == "3x2"
  expect inside("aba\ndfd", "4x5") == "refused"
  expect inside("abc\ndef", "30x1") == "refused"
}

test "a medallion needs equal margins both ways, even with no mirror line" {
  rug = mat(["wyr", "rrr", "rbr"]).lines()
  chart = "{rug[..6].join("\n")}\nkrbrrbNYbrrbrk\n{rug[7..].join("\n")}"
  expect inside(chart, "22x24") == "20x20"
  expect inside(chart, each("21x20", "20x21", "23x23"), each(Cuts.all)) == "refused"
}

// Neither way is a mirror line. Each border repeats every 2 knots, beside a z at its middle.
const signed = """
  field: 9x9
  kababzababk
  crrrrrrrrre
  drrrrrrrrrf
  crrrrrrrrre
  drrrrrrrrrf
  zrrrrrrrrrz
  crrrrrrrrre
  drrrrrrrrrf
  crrrrrrrrre
  drrrrrrrrrf
  kghghzghghk
  """

test "a centerpiece needs equal margins along its own border" {
  expect inside("centerpiece: 1x1\n{signed}", "17x17") == "15x15"
  expect inside("centerpiece: 1x1\n{signed}", each("16x17", "17x16")) == "refused"
  expect inside("centerpiece: 1x0\n{signed}", "17x16") == "15x11"
  expect inside("centerpiece: 1x0\n{signed}", "16x17") == "refused"
  expect inside("centerpiece: 0x1\n{signed}", "16x17") == "11x15"
  expect inside("centerpiece: 0x1\n{signed}", "17x16") == "refused"
}

test "a centerpiece with no border lines limits nothing" {
  rows = "abcabcabc\ndefdefdef\n".repeat(2)
  expect inside("field: 9x4\ncenterpiece: 3x2\n{rows}", "13x7") == "12x6"
}

test "an edge's wool is one small letter, however its accent is typed" {
  expect Wool.read("ı")?.letter == 'ı'
  expect Wool.read(each("ş", "s\u{327}"))?.letter == 'ş'
  expect Wool.read(each("", "gg", " g", "G", "İ", "1", "#", "ⓐ", "ǅ", "中", "\u{327}")) is none
}
