// Borders whose middle is marked by a `centerpiece` line.
import ./repeat { Cuts }
import ./testing/carpets { Change, resized }
import ./testing/workshop { Pattern }

type Signature = Int where 0 <= it <= 8

test "a carpet with centerpieces is the one that its designer would have drawn" (
  seed: u64,
  across: Signature,
  along: Signature,
  change: (Change, Change),
  cuts: Cuts,
) {
  pattern = Pattern.clear(seed)
  borders = 2 * pattern.border_depth()
  (width, length) = (borders + 40 + across % 2, borders + 40 + along % 2)
  chart = "field: {width - borders}x{length - borders}\ncenterpiece: {across}x{along}\n"
    + pattern.signed(pattern.draw(width, length), across, along)

  (wider, longer) = if cuts is :allowed { change } else { pattern.steps() }
  woven = resized(chart, width + wider, length + longer, cuts)
  is_centered = (across == 0 or wider % 2 == 0) and (along == 0 or longer % 2 == 0)
  if is_centered and pattern.ground_edges(wider, longer) is not none {
    designed = pattern.cut(width + wider, length + longer, wider, longer)
    expect woven == pattern.signed(designed, across, along)
  } else {
    expect woven is none
  }
}
