import ./testing/carpets { design_of, nearest_rows, resized }
import ./testing/samples { cornered_mat, runner }
import ./testing/workshop { Pattern }

test "a larger carpet has more of each repeat, and the same corners and medallion" {
  expect resized(cornered_mat, 17, 11) == """
    xabcabcabcabcabcy
    dssrrrrrrrrrrrttd
    esrrrrrrrrrrrrrte
    drrrrrrrrrrrrrrrd
    errrrrrrWrrrrrrre
    drrrrrrWyWrrrrrrd
    errrrrrrWrrrrrrre
    drrrrrrrrrrrrrrrd
    errrrrrrrrrrrrrre
    durrrrrrrrrrrrrvd
    zcbacbacbacbacbaw
    """
}

test "in a shorter carpet, the medallion can reach in between the corner pieces" {
  expect resized(cornered_mat, 11, 7) == """
    xabcabcabcy
    dssrrrrrttd
    esrrrWrrrte
    drrrWyWrrrd
    errrrWrrrre
    durrrrrrrvd
    zcbacbacbaw
    """
}

test "a size is refused if it would cut a repeat or a corner, or put the medallion off center" {
  expect resized(cornered_mat, 13, 9) is none
  expect resized(cornered_mat, 11, 10) is none
  expect resized(cornered_mat, 5, 9) is none
  expect resized(cornered_mat, 11, 5) is none
  expect resized(cornered_mat, 14, 9) is none
}

test "with no medallion, a carpet can grow by a single repeat" {
  expect resized(cornered_mat.replace("WyW", "rrr").replace("W", "r"), 14, 9) is not none
}

test "a runner with one file of motifs can be made longer, but not wider" {
  expect resized(runner(3), 7, 22) == runner(5)
  expect every width in 8..40 { resized(runner(3), width, 14) is none }
}

test "a band with one row of motifs can be made wider" {
  expect resized("abababa\ncdccdcc\neeeeeee", 13, 3)
    == "ababababababa\ncdccdccdccdcc\neeeeeeeeeeeee"
}

test "a resized carpet is the one that its designer would have drawn" (
  seed: u64,
  extra: (u8, u8),
  is_wider: Bool,
  is_longer: Bool,
) {
  pattern = Pattern(seed)
  (across, along) = pattern.steps()
  (width, length) = (50 + Int(extra.0) % 16, 50 + Int(extra.1) % 16)
  widths = if is_wider { (width, width + across) } else { (width + across, width) }
  lengths = if is_longer { (length, length + along) } else { (length + along, length) }
  expect resized(pattern.draw(widths.0, lengths.0), widths.1, lengths.1)
    == pattern.draw(widths.1, lengths.1)
}

test "a carpet that was drawn as a quarter keeps its mirror lines" (seed: u64, wanted: (u8, u8)) {
  quarter = Pattern(seed).draw(51, 50).lines()[..25].map(row => row[..26]).join("\n")
  design = design_of("mirror right: shared\nmirror down: doubled\n{quarter}")
  order = Dimensions { width: 1 + Int(wanted.0) % 99, length: 1 + Int(wanted.1) % 99 }
  rows = nearest_rows(design, order)
  expect rows == rows.reversed() and rows.all(row => row == row.reversed())
}
