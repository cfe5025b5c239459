// Charts that could be read more than one way, and have to grow as their designer meant.
import ./geometry { Dimensions }
import ./testing/carpets { design_of, expect_as_designed, nearest_rows, resized }
import ./testing/grids { grid, text_of }
import ./testing/samples { cornered_mat }
import ./testing/workshop { Pattern }

test "a signature in an end border fixes the width, but not the length" {
  signed = "kkkayşekkkk\n" + cornered_mat
  expect resized(signed, 17, 10) is none
  expect resized(signed, 11, 12)?.starts_with("kkkayşekkkk\nxabc") == true
}

test "a centerpiece in a side border isn't stretched into a bar" {
  side = "krrrrrk\n".repeat(3)
  expect resized("kkkkkkk\n{side}zrrrrrk\n{side}kkkkkkk", 7, 13) is none
}

test "a centerpiece in any line of any border keeps its size" {
  (at, is_in_row, knots) = (each(0, 1, 2, 18, 19, 20), each(true, false), each(1, 2, 5))
  ground = each("r", "rw")
  var rows = grid(21, 21, (x, y) => {
    depth = min(min(x, 20 - x), min(y, 20 - y))
    if depth < 3 { "kbk"[depth] } else { ground[(x + y) % ground.size] }
  })

  for place in 10 - knots / 2..=10 + (knots - 1) / 2 {
    if is_in_row { rows[at][place] = 'z' } else { rows[place][at] = 'z' }
  }

  design = design_of(text_of(rows))
  woven = nearest_rows(design, Dimensions { width: 41, length: 41 })
  expect woven.sum(row => row.count(knot => knot == 'z')) == knots
}

test "stripes that turn at the middle aren't taken for one motif in each half" {
  // With the black line at each side, a row can also be read as "krrkrrk" twice.
  drawn = "kkrrkrrkkrrkrrkk\n".repeat(5)
  expect resized(drawn, 22, 5) == "kkrrkrrkrrkkrrkrrkrrkk\n".repeat(5).trim()
}

test "a striped carpet grows as its designer would draw it" (seed: u64, extra: (u8, u8)) {
  expect_as_designed(Pattern.striped(seed), 30 + Int(extra.0) % 16, 30 + Int(extra.1) % 16)
}

test "two corner pieces that nearly meet aren't taken for a border's repeat" {
  // With the black line at each side, the second row can also be read as "kssss" twice.
  drawn = """
    mirror right: shared
    mirror down: shared
    kkkkkk
    kssssk
    ksssaa
    kskkkk
    kaaaaa
    kkkkkk
    kaaaaa
    """
  wider = resized(drawn, 13, 13) else "refused"
  expect wider.starts_with("kkkkkkkkkkkkk\nksssskkkssssk\nksssaaaaasssk\n")
}

test "a carpet whose corner pieces nearly meet grows as designed" (seed: u64, gap: u8) {
  // At this length the middle row isn't the border's color, so it shows where the field ends.
  expect_as_designed(Pattern.cornered(seed, 20), 41 + Int(gap) % 8, 51)
}

// A square mat with this many flowers each way, 5 knots apart.
fn flowers(count: Int) -> Text {
  edge = "k".repeat(5 * count + 2)
  (bare, flowered) = ("k{"rrrrr".repeat(count)}k\n", "k{"rfrrr".repeat(count)}k\n")
  "{edge}\n{(bare + bare + flowered + bare + bare).repeat(count)}{edge}"
}

test "a ground with few flowers isn't taken for a plain one" {
  expect resized(flowers(2), 17, 17) == flowers(3)
}

test "a carpet with a few flowers grows as designed" (seed: u64, extra: (u8, u8)) {
  pattern = Pattern.flowered(seed)
  (width, length) = (pattern.ground.rows[0].size, pattern.ground.rows.size)
  expect_as_designed(pattern, 2 * width + Int(extra.0) % 4, 2 * length + Int(extra.1) % 4)
}

test "the ground is found behind a medallion that reaches the borders" {
  drawn = """
    kkkkkkkkkkk
    kbabaMababk
    kcacMMMcack
    kbaMMMMMabk
    kaMMMMMMMak
    kMMMMMMMMMk
    kcMMMMMMMck
    kbaMMMMMabk
    kabaMMMabak
    kbabaMababk
    kkkkkkkkkkk
    """
  expect resized(drawn, 15, 11) == """
    kkkkkkkkkkkkkkk
    kbababaMabababk
    kcacacMMMcacack
    kbabaMMMMMababk
    kabaMMMMMMMabak
    kbaMMMMMMMMMabk
    kcacMMMMMMMcack
    kbabaMMMMMababk
    kababaMMMababak
    kbababaMabababk
    kkkkkkkkkkkkkkk
    """
}

test "a carpet whose medallion nearly spans its field grows as designed" (
  seed: u64,
  extra: (u8, u8),
) {
  pattern = Pattern.with_medallion(seed, 24)
  expect_as_designed(pattern, 49 + Int(extra.0) % 4, 49 + Int(extra.1) % 4)
}
