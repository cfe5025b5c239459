import ./chart_file
import ./weaving { letters }
import ./workshop { Pattern }

fn design_of(text: Str) -> Design { Design(chart_file.parse(text).chart) }

fn resized(text: Str, width: Int, length: Int) -> Text? {
  design = design_of(text)
  size = Dimensions { width, length }
  if not fits(design, size) { return none }
  List.filled_by(length, y => letters(row_at(design, size, y))).join("\n")
}

const mat = """
  xabcabcabcy
  dssrrrrrttd
  esrrrrrrrte
  drrrrWrrrrd
  errrWyWrrre
  drrrrWrrrrd
  errrrrrrrre
  durrrrrrrvd
  zcbacbacbaw
  """

test "a larger carpet has more of each repeat, and the same corners and medallion" {
  expect resized(mat, 17, 11) == """
    xabcabcabcabcabcy
    dssrrrrrrrrrrrttd
    esrrrrrrrrrrrrrte
    drrrrrrrrrrrrrrrd
    errrrrrrWrrrrrrre
    drrrrrrWyWrrrrrrd
    errrrrrrWrrrrrrre
    drrrrrrrrrrrrrrrd
    errrrrrrrrrrrrrre
    durrrrrrrrrrrrrvd
    zcbacbacbacbacbaw
    """
}

test "in a shorter carpet, the medallion can reach in between the corner pieces" {
  expect resized(mat, 11, 7) == """
    xabcabcabcy
    dssrrrrrttd
    esrrrWrrrte
    drrrWyWrrrd
    errrrWrrrre
    durrrrrrrvd
    zcbacbacbaw
    """
}

test "a size is refused if it would cut a repeat or a corner, or put the medallion off center" {
  expect resized(mat, 13, 9) is none
  expect resized(mat, 11, 10) is none
  expect resized(mat, 5, 9) is none
  expect resized(mat, 11, 5) is none
  expect resized(mat, 14, 9) is none
}

test "with no medallion, a carpet can grow by a single repeat" {
  expect resized(mat.replace("WyW", "rrr").replace("W", "r"), 14, 9) is not none
}

test "a runner with one file of motifs can be made longer, but not wider" {
  end = "kkkkkkk"
  motif = "arrwrra\nbrwywrb\narrwrra\nbrrrrrb\n"
  runner = "{end}\n{motif.repeat(3)}{end}"
  expect resized(runner, 7, 22) == "{end}\n{motif.repeat(5)}{end}"
  expect every width in 8..40 { resized(runner, width, 14) is none }
}

test "a band with one row of motifs can be made wider" {
  expect resized("abababa\ncdccdcc\neeeeeee", 13, 3)
    == "ababababababa\ncdccdccdccdcc\neeeeeeeeeeeee"
}

test "a signature in an end border fixes the width, but not the length" {
  signed = "kkkayşekkkk\n" + mat
  expect resized(signed, 17, 10) is none
  expect resized(signed, 11, 12)?.starts_with("kkkayşekkkk\nxabc") == true
}

test "a resized carpet is the one that its designer would have drawn" (
  seed: u64,
  extra: (u8, u8),
  is_wider: Bool,
  is_longer: Bool,
) {
  pattern = Pattern(seed)
  (across, along) = pattern.steps()
  (width, length) = (50 + Int(extra.0) % 16, 50 + Int(extra.1) % 16)
  widths = if is_wider { (width, width + across) } else { (width + across, width) }
  lengths = if is_longer { (length, length + along) } else { (length + along, length) }
  expect resized(pattern.draw(widths.0, lengths.0), widths.1, lengths.1)
    == pattern.draw(widths.1, lengths.1)
}
