// Prayer rugs, whose arch must never be stretched.
import ./geometry { Dimensions }
import ./repeat { Cuts }
import ./sizes { nearest }
import ./testing/carpets { design_of, resized }
import ./testing/prayer_rugs { PrayerRug }

test "an arch that reaches below the middle only comes in its own size" (
  seed: u64,
  below: u8,
  cuts: Cuts,
) {
  rug = PrayerRug(seed)
  foot = rug.arch[0]
  design = design_of(rug.draw(foot + 4 + Int(below) % (foot - 5)))
  expect nearest(design, Dimensions { width: 99, length: 99 }, 2, cuts) == [design.chart.size]
}

test "an arch that ends above the middle is kept as drawn in a longer rug" (seed: u64, below: u8) {
  rug = PrayerRug(seed)
  length = 2 * rug.arch[0] + 1 + Int(below) % 9
  longer = rug.draw(length + 12)
  expect resized(rug.draw(length), longer.lines()[0].size, longer.lines().size) == longer
}
