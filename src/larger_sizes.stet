// What the search for sizes relies on.
part of fit

// If a size fits, so does any larger one that's in step with the repeats. And twice the drawn
// extent is as good as any more, since the medallion is then clear of the corners whatever the
// other side is.
pub proof fn larger_sizes_fit_too(
  design: Design,
  size: Dimensions,
  larger: Dimensions,
  cuts: Cuts,
) {
  require fits(design, size, cuts), changes_in_steps(design, larger, cuts)
  require larger.width >= min(size.width, 2 * design.chart.size.width)
  require larger.length >= min(size.length, 2 * design.chart.size.length)
  claim fits(design, larger, cuts)

  repeats_agree(design, size, cuts)
  repeats_agree(design, larger, cuts)
  prove keeps_a_repeat_of_each(design, size)
  prove keeps_a_repeat_of_each(design, larger)
  prove corner_pieces_fit(design, size)
  prove corner_pieces_fit(design, larger)
  prove medallion_fits(design, size)
  prove every y, span in design.chart.medallion {
    if not span.is_empty() { medallion_row_fits(design, larger, y) }
  } by {
    medallion_row_gains_room(design, size, larger, y)
  }
}

proof fn medallion_row_gains_room(design: Design, size: Dimensions, larger: Dimensions, y: Size) {
  spec drawn = design.chart.size

  require y < drawn.length, not design.chart.medallion[y].is_empty()
  require (size.width - drawn.width) % 2 == 0, (size.length - drawn.length) % 2 == 0
  require (larger.width - drawn.width) % 2 == 0, (larger.length - drawn.length) % 2 == 0
  require larger.width >= min(size.width, 2 * drawn.width)
  require larger.length >= min(size.length, 2 * drawn.length)
  require medallion_row_fits(design, size, y)

  claim medallion_row_fits(design, larger, y)

  spec row = anchored(y + (size.length - drawn.length) / 2, drawn.length, size.length)
    else (drawn.length / 2)
  spec inner = anchored(y + (larger.length - drawn.length) / 2, drawn.length, larger.length)
    else (drawn.length / 2)
  if inner != drawn.length / 2 { inner_rows_are_clearer(design, row, inner) }
}

proof fn inner_rows_are_clearer(design: Design, row: Size, inner: Size) {
  require design.field.rows.has(row)
  require row <= inner <= (design.chart.size.length - 1) / 2
    or design.chart.size.length / 2 <= inner <= row
  claim design.field.clearing[inner].covers(design.field.clearing[row])
  decreases (row - inner).abs()

  if row < inner {
    inner_rows_are_clearer(design, row + 1, inner)
  } else if row > inner {
    inner_rows_are_clearer(design, row - 1, inner)
  }
}
