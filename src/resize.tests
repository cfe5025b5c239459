import ./chart_file
import ./report
import ./sizes { nearest }
import ./testing/carpets {
  design_of, drawing_of, expect_as_designed, expect_sound, nearest_rows, resized, rows_of,
}
import ./testing/grids { grid, text_of }
import ./testing/meadows { Meadow }
import ./testing/prayer_rugs { PrayerRug }
import ./testing/samples { runner }
import ./testing/untidy_charts { untidy_chart }
import ./testing/workshop { Ornament, Pattern, one_clear_copy }

const mat = """
  xabcabcabcy
  dssrrrrrttd
  esrrrrrrrte
  drrrrWrrrrd
  errrWyWrrre
  drrrrWrrrrd
  errrrrrrrre
  durrrrrrrvd
  zcbacbacbaw
  """

test "a larger carpet has more of each repeat, and the same corners and medallion" {
  expect resized(mat, 17, 11) == """
    xabcabcabcabcabcy
    dssrrrrrrrrrrrttd
    esrrrrrrrrrrrrrte
    drrrrrrrrrrrrrrrd
    errrrrrrWrrrrrrre
    drrrrrrWyWrrrrrrd
    errrrrrrWrrrrrrre
    drrrrrrrrrrrrrrrd
    errrrrrrrrrrrrrre
    durrrrrrrrrrrrrvd
    zcbacbacbacbacbaw
    """
}

test "in a shorter carpet, the medallion can reach in between the corner pieces" {
  expect resized(mat, 11, 7) == """
    xabcabcabcy
    dssrrrrrttd
    esrrrWrrrte
    drrrWyWrrrd
    errrrWrrrre
    durrrrrrrvd
    zcbacbacbaw
    """
}

test "a size is refused if it would cut a repeat or a corner, or put the medallion off center" {
  expect resized(mat, 13, 9) is none
  expect resized(mat, 11, 10) is none
  expect resized(mat, 5, 9) is none
  expect resized(mat, 11, 5) is none
  expect resized(mat, 14, 9) is none
}

test "with no medallion, a carpet can grow by a single repeat" {
  expect resized(mat.replace("WyW", "rrr").replace("W", "r"), 14, 9) is not none
}

test "a runner with one file of motifs can be made longer, but not wider" {
  expect resized(runner(3), 7, 22) == runner(5)
  expect every width in 8..40 { resized(runner(3), width, 14) is none }
}

test "a band with one row of motifs can be made wider" {
  expect resized("abababa\ncdccdcc\neeeeeee", 13, 3)
    == "ababababababa\ncdccdccdccdcc\neeeeeeeeeeeee"
}

test "a signature in an end border fixes the width, but not the length" {
  signed = "kkkayşekkkk\n" + mat
  expect resized(signed, 17, 10) is none
  expect resized(signed, 11, 12)?.starts_with("kkkayşekkkk\nxabc") == true
}

test "a centerpiece in a side border isn't stretched into a bar" {
  side = "krrrrrk\n".repeat(3)
  expect resized("kkkkkkk\n{side}zrrrrrk\n{side}kkkkkkk", 7, 13) is none
}

test "a centerpiece in any line of any border keeps its size" {
  (at, is_in_row, knots) = (each(0, 1, 2, 18, 19, 20), each(true, false), each(1, 2, 5))
  ground = each("r", "rw")
  var rows = grid(21, 21, (x, y) => {
    depth = min(min(x, 20 - x), min(y, 20 - y))
    if depth < 3 { "kbk"[depth] } else { ground[(x + y) % ground.size] }
  })

  for place in 10 - knots / 2..=10 + (knots - 1) / 2 {
    if is_in_row { rows[at][place] = 'z' } else { rows[place][at] = 'z' }
  }

  design = design_of(text_of(rows))
  woven = nearest_rows(design, Dimensions { width: 41, length: 41 })
  expect woven.sum(row => row.count(knot => knot == 'z')) == knots
}

test "a resized carpet is the one that its designer would have drawn" (
  seed: u64,
  extra: (u8, u8),
  is_wider: Bool,
  is_longer: Bool,
) {
  pattern = Pattern(seed)
  (across, along) = pattern.steps()
  (width, length) = (50 + Int(extra.0) % 16, 50 + Int(extra.1) % 16)
  widths = if is_wider { (width, width + across) } else { (width + across, width) }
  lengths = if is_longer { (length, length + along) } else { (length + along, length) }
  expect resized(pattern.draw(widths.0, lengths.0), widths.1, lengths.1)
    == pattern.draw(widths.1, lengths.1)
}

test "stripes that turn at the middle aren't taken for one motif in each half" {
  // With the black line at each side, a row can also be read as "krrkrrk" twice.
  drawn = "kkrrkrrkkrrkrrkk\n".repeat(5)
  expect resized(drawn, 22, 5) == "kkrrkrrkrrkkrrkrrkrrkk\n".repeat(5).trim()
}

test "a striped carpet grows as its designer would draw it" (seed: u64, extra: (u8, u8)) {
  expect_as_designed(Pattern.striped(seed), 30 + Int(extra.0) % 16, 30 + Int(extra.1) % 16)
}

test "two corner pieces that nearly meet aren't taken for a border's repeat" {
  // With the black line at each side, the second row can also be read as "kssss" twice.
  drawn = """
    mirror right: shared
    mirror down: shared
    kkkkkk
    kssssk
    ksssaa
    kskkkk
    kaaaaa
    kkkkkk
    kaaaaa
    """
  wider = resized(drawn, 13, 13) else "refused"
  expect wider.starts_with("kkkkkkkkkkkkk\nksssskkkssssk\nksssaaaaasssk\n")
}

test "a carpet whose corner pieces nearly meet grows as designed" (seed: u64, gap: u8) {
  // At this length the middle row isn't the border's color, so it shows where the field ends.
  expect_as_designed(Pattern.cornered(seed, 20), 41 + Int(gap) % 8, 51)
}

// A square mat with this many flowers each way, 5 knots apart.
fn flowers(count: Int) -> Text {
  edge = "k".repeat(5 * count + 2)
  (bare, flowered) = ("k{"rrrrr".repeat(count)}k\n", "k{"rfrrr".repeat(count)}k\n")
  "{edge}\n{(bare + bare + flowered + bare + bare).repeat(count)}{edge}"
}

test "a ground with few flowers isn't taken for a plain one" {
  expect resized(flowers(2), 17, 17) == flowers(3)
}

test "a carpet with a few flowers grows as designed" (seed: u64, extra: (u8, u8)) {
  pattern = Pattern.flowered(seed)
  (width, length) = (pattern.ground.rows[0].size, pattern.ground.rows.size)
  expect_as_designed(pattern, 2 * width + Int(extra.0) % 4, 2 * length + Int(extra.1) % 4)
}

test "the ground is found behind a medallion that reaches the borders" {
  drawn = """
    kkkkkkkkkkk
    kbabaMababk
    kcacMMMcack
    kbaMMMMMabk
    kaMMMMMMMak
    kMMMMMMMMMk
    kcMMMMMMMck
    kbaMMMMMabk
    kabaMMMabak
    kbabaMababk
    kkkkkkkkkkk
    """
  expect resized(drawn, 15, 11) == """
    kkkkkkkkkkkkkkk
    kbababaMabababk
    kcacacMMMcacack
    kbabaMMMMMababk
    kabaMMMMMMMabak
    kbaMMMMMMMMMabk
    kcacMMMMMMMcack
    kbabaMMMMMababk
    kababaMMMababak
    kbababaMabababk
    kkkkkkkkkkkkkkk
    """
}

test "a carpet whose medallion nearly spans its field grows as designed" (
  seed: u64,
  extra: (u8, u8),
) {
  pattern = Pattern.with_medallion(seed, 24)
  expect_as_designed(pattern, 49 + Int(extra.0) % 4, 49 + Int(extra.1) % 4)
}

test "a carpet that was drawn as a quarter keeps its mirror lines" (seed: u64, wanted: (u8, u8)) {
  quarter = Pattern(seed).draw(51, 50).lines()[..25].map(row => row[..26]).join("\n")
  design = design_of("mirror right: shared\nmirror down: doubled\n{quarter}")
  order = Dimensions { width: 1 + Int(wanted.0) % 99, length: 1 + Int(wanted.1) % 99 }
  rows = nearest_rows(design, order)
  expect rows == rows.reversed() and rows.all(row => row == row.reversed())
}

test "a mirrored field isn't taken for a repeat that runs one way" {
  // Around the medallion, these rows can also be read as "bba" again and again.
  expect_sound("kkkk\nkbbk\nkaak\nkbbk\nkMMk\nkMMk\nkbbk\nkaak\nkbbk\nkkkk")
}

test "a cramped field isn't filled with a lopsided tile" {
  expect_sound("""
    bccccccccccb
    ckkkkkkkkkkc
    ckbsbssbsbkc
    cktusMMsutkc
    ckstABBAtskc
    ckstABBAtskc
    cktusMMsutkc
    ckbsbssbsbkc
    ckkkkkkkkkkc
    bccccccccccb
    """)
}

test "no knot is made up for a part of the ground that the medallion hides" {
  expect_sound("kkkkk\nkaMak\nbMMMk\nkMMMk\nkMMMk\nkMMMk\nbMMMk\nkaMak\nkkkkk")
  expect_sound("babbabbab\naZaaaaaZa\nbabbabbab\nbabbabbab\naZaaaaaZa\nbabbabbab")
}

test "a chart with slips in it is handled soundly" (seed: u64, slips: [(u16, Bool); 3]) {
  var bytes = Pattern(seed).draw(40, 41).into_bytes()
  for (place, is_capital) in slips {
    at = Int(place) * 97 % bytes.size
    if bytes[at] != '\n' {
      bytes[at] = if is_capital { 'Z' } else { 'z' }
    }
  }

  expect_sound(bytes.utf8_lossy())
}

test "an untidy chart is handled soundly" (seed: u64) { expect_sound(untidy_chart(seed)) }

test "every tiny chart is handled soundly" {
  (width, length) = each((1, 1), (1, 6), (6, 1), (2, 2), (2, 3), (4, 2))
  for number in 0..3.pow(width * length) {
    expect_sound(text_of(grid(width, length, (x, y) => "abM"[number / 3.pow(y * width + x) % 3])))
  }
}

test "a carpet with a stated field grows as its designer would draw it" (
  seed: u64,
  extra: (u8, u8),
) {
  expect_as_designed(Pattern(seed), 30 + Int(extra.0) % 16, 30 + Int(extra.1) % 16, :field)
}

test "a border in the field's own color keeps its depth if the field is stated" {
  chart = "field: 5x5\n" + "rrrrrrrrr\n".repeat(9)
  expect report.describe(design_of(chart), none).has("  2 deep, plain r")
  expect resized(chart, 5, 5) is not none and resized(chart, 4, 5) is none
}

test "a stated field can be a small part of the carpet" {
  border = "k".repeat(10)
  chart = "field: 4x2\n" + "{border}abab{border}\n".repeat(2)
  expect resized(chart, 26, 1) == "{border}ababab{border}"
}

test "a stated field that only repeats one way is resized that way" {
  chart = "field: 5x12\n{runner(3)}"
  expect resized(chart, 7, 22) == runner(5)
  expect every width in 8..40 { resized(chart, width, 14) is none }
}

test "a centerpiece next to a stated field only fixes its own direction" {
  signed = mat.replace("xabcabcabcy", "xabcazcabcy")
  expect resized(signed, 11, 11) is none
  expect resized("field: 9x7\n{signed}", 11, 11)
    == resized(mat, 11, 11)?.replace("xabcabcabcy", "xabcazcabcy")
  expect resized("field: 9x7\n{signed}", 17, 9) is none
}

test "if a stated field has no ground, no other field is tried" {
  design = design_of("field: 11x9\n{mat}")
  expect report.describe(design, none).last() == "Field: none found"
  expect nearest(design, Dimensions { width: 17, length: 11 }, 5, :forbidden) == [design.chart.size]
}

test "a carpet with a stated repeat grows as designed" (seed: u64, extra: (u8, u8)) {
  expect_as_designed(
    Pattern(seed),
    30 + Int(extra.0) % 16,
    30 + Int(extra.1) % 16,
    :field_and_repeat,
  )
}

test "one clear copy of a stated repeat is enough" (seed: u64) {
  (pattern, width, length) = one_clear_copy(seed)
  expect_as_designed(pattern, width, length, :field_and_repeat)
}

test "a stated repeat is pieced together around a medallion that nearly spans the field" (
  seed: u64,
  extra: (u8, u8),
) {
  expect_as_designed(
    Pattern.with_medallion(seed, 24),
    49 + Int(extra.0) % 4,
    49 + Int(extra.1) % 4,
    :field_and_repeat,
  )
}

test "with many repeats, a chance outline doesn't make a turning repeat run straight" {
  expect_as_designed(Pattern.with_medallion(12434619794847745893, 24), 51, 51, :field_and_repeat)
}

test "the clear copy can lie below corner pieces that are only at the top" {
  niche = """
    field: 5x8
    repeat: 5x4
    sscss
    sshss
    slmns
    pqrqp
    abcde
    fghij
    klmno
    pqrqp
    """
  expect resized(niche, 10, 8) == """
    sscdeabcss
    sshijfghss
    slmnoklmns
    pqrqppqrqp
    abcdeabcde
    fghijfghij
    klmnoklmno
    pqrqppqrqp
    """
}

test "just the stated periods are used, though shorter ones would do" {
  chart = "field: 8x6\nrepeat: 4x3\n" + "abababab\n".repeat(6)
  expect resized(chart, 12, 9) == "abababababab\n".repeat(9).trim()
  expect resized(chart, 10, 9) is none and resized(chart, 12, 8) is none
}

test "a stated repeat runs straight through if turning fits no better" {
  chart = "field: 7x7\nrepeat: 3x3\n" + "abbabba\n".repeat(7)
  expect resized(chart, 10, 10) == "abbabbabba\n".repeat(10).trim()
}

test "a stated repeat turns if running straight would take its motifs for corner pieces" {
  flags = "rrrrrrrr\nwwrrrrww\nrwrrrrwr\nrrrrrrrr"
  chart = "field: 8x8\nrepeat: 4x4\nmirror down: doubled\n{flags}"
  expect resized(chart, 16, 8)?.lines().get(2) == "rwrrrwrrrrwrrrwr"
}

test "a corner piece isn't woven into the ground of a quarter that shows one repeat" (
  seed: u64,
  sizes: (u8, u8, u8),
) {
  // A turning repeat would take in the part of each corner piece that has no copy in its quarter.
  period = 5 + Int(sizes.0) % 8
  field = 2 * period + 1 + Int(sizes.1) % period
  pattern = Pattern.with_guls(seed, period, field, Int(sizes.2) % (period + 1))
  expect_as_designed(pattern, field, field, :field_and_repeat)
}

test "a stated repeat has to keep the rules on corner pieces" {
  chart = each(
    // The medallion hides a knot of the only copy.
    "field: 3x3\nrepeat: 3x3\naba\nbMb\naba",
    // The corner pieces would reach the middle row,
    "field: 5x3\nrepeat: 1x1\nrrrrr\nsrrrr\nrrrrr",
    // or the middle column,
    "field: 5x3\nrepeat: 1x1\nrrsrr\nrrrrr\nrrrrr",
    // or touch the medallion,
    "field: 5x3\nrepeat: 1x1\nssMrr\nrrMrr\nrrrrr",
    // or take up over two thirds of the field.
    "field: 7x7\nrepeat: 1x1\nmirror right: shared\nmirror down: shared\nsssr\nsssr\nsssr\nrrrr",
  )
  expect design_of(chart) fails _
}

test "whatever is stated of an untidy chart, it's used soundly or refused" (
  seed: u64,
  depths: (u8, u8),
  periods: (u8, u8)?,
) {
  text = untidy_chart(seed)
  Dimensions { width, length } = chart_file.parse(text).chart.size
  (left, top) = (Int(depths.0) % ((width + 1) / 2), Int(depths.1) % ((length + 1) / 2))
  repeat = periods.map(drawn => (1 + Int(drawn.0) % 12, 1 + Int(drawn.1) % 12))
  var settings = "field: {width - 2 * left}x{length - 2 * top}\n"
  if repeat is some((across, along)) { settings += "repeat: {across}x{along}\n" }

  field = design_of(settings + text).field catch _ { return }
  expect_sound(text, settings)
  if repeat is none and field.ground.is_rigid() { return }
  expect (field.columns.start, field.columns.end) == (left, width - left)
  expect (field.rows.start, field.rows.end) == (top, length - top)
  if repeat is some(stated) {
    expect (field.ground.tile[0].size, field.ground.tile.size) == stated
  }
}

test "a stated repeat isn't read in a way that would break a mirror line" {
  // Around the medallion, these rows can also be read as "bba" again and again.
  expect_sound(
    "kkkk\nkbbk\nkaak\nkbbk\nkMMk\nkMMk\nkbbk\nkaak\nkbbk\nkkkk",
    "field: 2x8\nrepeat: 1x3\n",
  )
}

test "a cut border is laid from both ends, and its middle knot goes with the left or top half" {
  framed = "kkkkkkkkkkkkkkkkkk\nknybwybwybwybwybnk\nkykkkkkkkkkkkkkkyk\n"
    + "kbkrrrrrrrrrrrrkbk\nkwkrrrrrrrrrrrrkwk\nkykrrrrrrrrrrrrkyk\n".repeat(4)
    + "kbkkkkkkkkkkkkkkbk\nknybwybwybwybwybnk\nkkkkkkkkkkkkkkkkkk"
  expect resized(framed, 19, 13) is none
  expect resized(framed, 19, 13, :allowed) == """
    kkkkkkkkkkkkkkkkkkk
    knybwybwybbwybwybnk
    kykkkkkkkkkkkkkkkyk
    kbkrrrrrrrrrrrrrkbk
    kwkrrrrrrrrrrrrrkwk
    kykrrrrrrrrrrrrrkyk
    kbkrrrrrrrrrrrrrkbk
    kbkrrrrrrrrrrrrrkbk
    kwkrrrrrrrrrrrrrkwk
    kykrrrrrrrrrrrrrkyk
    kbkkkkkkkkkkkkkkkbk
    knybwybwybbwybwybnk
    kkkkkkkkkkkkkkkkkkk
    """
}

test "a border that turns can be cut to an odd or an even length" {
  chart = "xabcabccbacbax\nkrrrrrrrrrrrrk\nkrrrrrrrrrrrrk"
  (width, line) = each((9, "xabcacbax"), (15, "xabcabcacbacbax"), (18, "xabcabcabbacbacbax"))
  expect resized(chart, width, 3, :allowed)?.lines().first() == line
}

test "a running repeat of 6 grows by 10 by gaining two repeats and losing a knot at each edge" {
  chart = "kabcdefabcdefk\n".repeat(4)
  expect resized(chart, 24, 4, :allowed) == "kbcdefabcdefabcdefabcdek\n".repeat(4).trim()
}

test "a field that repeats only one way isn't cut, though its borders are" {
  expect every length in 6..30 {
    (resized(runner(3), 7, length, :allowed) is not none) == (length % 4 == 2)
  }

  band = "field: 9x2\nababababa\ncdccdccdc\nefeefeefe\nababababa"
  expect resized(band, 11, 4, :allowed) is none
  expect resized(band, 12, 4, :allowed) == "abababbababa\ncdccdccdccdc\nefeefeefeefe\nabababbababa"
}

type Change = Int where -16 <= it <= 40

test "a cut carpet is the one that its designer would have drawn" (
  seed: u64,
  extra: (u8, u8),
  wider: Change,
  longer: Change,
  is_stated: Bool,
) {
  pattern = Pattern.clear(seed)
  borders = 2 * pattern.border_depth()
  (width, length) = (borders + 40 + Int(extra.0) % 16, borders + 40 + Int(extra.1) % 16)
  settings = if is_stated { "field: {width - borders}x{length - borders}\n" } else { "" }
  chart = settings + pattern.draw(width, length)
  designed = pattern.ground_edges(wider, longer)
    .map(_ => pattern.cut(width + wider, length + longer, wider, longer))
  expect resized(chart, width + wider, length + longer, :allowed) == designed
}

type Signature = Int where 0 <= it <= 8

test "a carpet with centerpieces is the one that its designer would have drawn" (
  seed: u64,
  across: Signature,
  along: Signature,
  change: (Change, Change),
  cuts: Cuts,
) {
  pattern = Pattern.clear(seed)
  borders = 2 * pattern.border_depth()
  (width, length) = (borders + 40 + across % 2, borders + 40 + along % 2)
  chart = "field: {width - borders}x{length - borders}\ncenterpiece: {across}x{along}\n"
    + pattern.signed(pattern.draw(width, length), across, along)

  (wider, longer) = if cuts is :allowed { change } else { pattern.steps() }
  woven = resized(chart, width + wider, length + longer, cuts)
  is_centered = (across == 0 or wider % 2 == 0) and (along == 0 or longer % 2 == 0)
  if is_centered and pattern.ground_edges(wider, longer) is not none {
    designed = pattern.cut(width + wider, length + longer, wider, longer)
    expect woven == pattern.signed(designed, across, along)
  } else {
    expect woven is none
  }
}

test "an untidy chart with centerpieces is handled soundly" (
  seed: u64,
  depths: (u8, u8),
  insets: (u8, u8),
) {
  text = untidy_chart(seed)
  Dimensions { width, length } = chart_file.parse(text).chart.size
  field_width = width - 2 * (Int(depths.0) % ((width + 1) / 2))
  field_length = length - 2 * (Int(depths.1) % ((length + 1) / 2))
  across = max(field_width - 2 * (Int(insets.0) % 12), 0)
  along = max(field_length - 2 * (Int(insets.1) % 12), 0)
  settings = "field: {field_width}x{field_length}\ncenterpiece: {across}x{along}\n"
  _ = chart_file.parse(settings + text) catch chart_file.Mistake {
    problem: :capital_outside_field,
    ..,
  } {
    return
  }

  expect_sound(text, settings)
}

test "an arch that reaches below the middle only comes in its own size" (
  seed: u64,
  below: u8,
  cuts: Cuts,
) {
  rug = PrayerRug(seed)
  foot = rug.arch[0]
  design = design_of(rug.draw(foot + 4 + Int(below) % (foot - 5)))
  expect nearest(design, Dimensions { width: 99, length: 99 }, 2, cuts) == [design.chart.size]
}

test "an arch that ends above the middle is kept as drawn in a longer rug" (seed: u64, below: u8) {
  rug = PrayerRug(seed)
  length = 2 * rug.arch[0] + 1 + Int(below) % 9
  longer = rug.draw(length + 12)
  expect resized(rug.draw(length), longer.lines()[0].size, longer.lines().size) == longer
}

type Flowers = Int where 5 <= it <= 7

// Expects the larger size that's offered with cuts to be the carpet that the designer would draw.
fn expect_whole_flowers(
  meadow: Meadow,
  flowers: Flowers,
  long_rows: Flowers,
  change: (Change, Change),
  settings: Str = "",
) {
  design = design_of(settings + meadow.draw(flowers, long_rows))
  Dimensions { width, length } = design.chart.size
  order = Dimensions { width: width + change.0.abs(), length: length + change.1.abs() }
  rows = nearest_rows(design, order, :allowed)

  (wider, longer) = (rows[0].size - width, rows.size - length)
  (across, along) = if meadow.is_turned { (longer, wider) } else { (wider, longer) }
  expect drawing_of(rows)
    == meadow.draw(flowers + across / meadow.across, long_rows + along / meadow.along)
}

test "a ground of whole flowers has only whole ones, at every size that's offered" (
  seed: u64,
  flowers: Flowers,
  long_rows: Flowers,
  change: (Change, Change),
) {
  expect_whole_flowers(Meadow(seed), flowers, long_rows, change)
}

test "stating the field of a ground of whole flowers never adds half ones" (
  seed: u64,
  flowers: Flowers,
  long_rows: Flowers,
  change: (Change, Change),
) {
  meadow = Meadow(seed)
  drawing = meadow.draw(flowers, long_rows)
  field = "field: {drawing.lines()[0].size - 2}x{drawing.lines().size - 2}\n"
  expect_whole_flowers(meadow, flowers, long_rows, change, field)

  // Unless the border hides their place, the half flowers are missing from that field.
  if meadow.margin >= 0 {
    (across, along) = (meadow.across, meadow.along)
    repeat = if meadow.is_turned { "{along}x{across}" } else { "{across}x{along}" }
    expect design_of("{field}repeat: {repeat}\n{drawing}") fails _
  }
}

test "a ground that shows in a corner piece changes only by whole repeats" (
  seed: u64,
  ornament: Ornament,
  change: (Change, Change),
) {
  pattern = Pattern.clear(seed)
  extent = 2 * pattern.border_depth() + 64
  design = design_of(pattern.ornamented(pattern.draw(extent, extent), ornament))
  order = Dimensions { width: extent + change.0, length: extent + change.1 }
  expect fits(design, order, :allowed) == (pattern.ground_edges(change.0, change.1) == (0, 0))

  rows = nearest_rows(design, order, :allowed)
  (wider, longer) = (rows[0].size - extent, rows.size - extent)
  expect pattern.ground_edges(wider, longer) == (0, 0)
  expect drawing_of(rows)
    == pattern.ornamented(pattern.cut(extent + wider, extent + longer, wider, longer), ornament)
}

test "a stated field's sides can't have another motif in every repeat either" {
  (dots, bare) = ("grrrwrrrwrrrg\n", "rrrrrrrrrrrrr\n")
  chart = "field: 13x13\nrepeat: 4x2\n{(bare + dots).repeat(6)}{bare}"
  expect design_of(chart) fails _
  expect resized(chart.replace("g", "w"), 17, 17) is not none
}

test "a stated field can leave out a motif in its corners, if its sides have it" {
  (dots, bare, end) = ("wrrrwrrrwrrrw\n", "rrrrrrrrrrrrr\n", "rrrrwrrrwrrrr")
  chart = "field: 13x9\nrepeat: 4x2\n{end}\n{(bare + dots).repeat(3)}{bare}{end}"
  expect resized(chart, 13, 13) == "{end}\n{(bare + dots).repeat(5)}{bare}{end}"
}

// Adds a line for the field that's found, and compares the carpets at sizes that fit both ways.
fn expect_same_if_stated(text: Str) {
  found = design_of(text)
  Dimensions { width, length } = found.chart.size
  (rows, columns) = (found.field.rows, found.field.columns)
  if not (rows.is_symmetric(length) and columns.is_symmetric(width)) { return }

  stated = design_of("field: {columns.size()}x{rows.size()}\n{text}")
  for cuts in Cuts.all {
    for size in nearest(found, Dimensions { width: width + 9, length: length + 9 }, 4, cuts) {
      carpet = Resized.of(stated, size, cuts) else continue
      expect rows_of(carpet) == nearest_rows(found, size, cuts)
    }
  }
}

test "stating the field that's found changes no knot of a sparse ground" (seed: u64) {
  (pattern, side) = Pattern.sparse(seed)
  expect_same_if_stated(pattern.draw(side + 2, side + 2))
}

test "stating the field that's found changes no knot of an untidy chart" (seed: u64) {
  expect_same_if_stated(untidy_chart(seed))
}

test "stating the field that's found still lets its ground be cut beside a signature" {
  // Without the line, the signature leaves the ground repeating only along, so it can't be cut.
  signed = """
    kkkkayşekkkk
    cabababababc
    dfgfgfgfgfgd
    chihihihihic
    dabababababd
    cfgfgfgfgfgc
    dhihihihihid
    cabababababc
    dfgfgfgfgfgd
    chihihihihic
    kkkkkkkkkkkk
    """
  expect design_of(signed).field.columns.size() == 10
  expect resized(signed, 12, 13, :allowed) is none
  expect resized("field: 10x9\n{signed}", 12, 13, :allowed) is not none
  expect_same_if_stated(signed)
}
