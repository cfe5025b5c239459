// Prayer rugs, whose arch must never be stretched.
import server/scenarios { CommandResult, run_command }
import ./geometry { Dimensions }
import ./main { with_tool }
import ./repeat { Cuts }
import ./sizes { nearest }
import ./testing/carpets { design_of, resized }
import ./testing/prayer_rugs { PrayerRug }
import ./testing/samples { prayer_rug }

test "an arch that reaches below the middle only comes in its own size" (
  seed: u64,
  below: u8,
  cuts: Cuts,
) {
  rug = PrayerRug(seed)
  foot = rug.arch[0]
  design = design_of(rug.draw(foot + 4 + Int(below) % (foot - 5)))
  expect nearest(design, Dimensions { width: 99, length: 99 }, 2, cuts) == [design.chart.size]
}

test "an arch that ends above the middle is kept as drawn in a longer rug" (seed: u64, below: u8) {
  rug = PrayerRug(seed)
  length = 2 * rug.arch[0] + 1 + Int(below) % 9
  longer = rug.draw(length + 12)
  expect resized(rug.draw(length), longer.lines()[0].size, longer.lines().size) == longer
}

test "an arch that reaches below the middle row is refused, as if it had an outline"
    with scenarios {
  command = "resize - {each("15x17", "21x11")} {each("", "--cut")}"
  with_tool(() => {
    refused = run_command(command, input: prayer_rug(2))
    expect refused.exit_code == 1 and refused.stdout == "" and refused.stderr.contains("15x11")
    expect refused == run_command(command, input: prayer_rug(2).replace("gr", "wr"))
  })
}

test "an arch that ends above the middle row can be lengthened" with scenarios {
  with_tool(() => {
    longer = run_command("resize - 15x25", input: prayer_rug(12))
    expect longer == CommandResult { stdout: run_command("unfold -", input: prayer_rug(16)).stdout }
    expect longer.stdout.ends_with("# total: g 55, k 76, r 244\n")
  })
}

test "a rug that's taken for a deep arch can be resized if its field is stated" {
  rug = """
    wrrrrrrrrrw
    rsssrrrsssr
    rssrrrrrssr
    rswwwwwwwsr
    rrrrrrrrrrr
    rrrrrrrrrrr
    rwwwwwwwwwr
    rsrrrrrrrsr
    rssrrrrrssr
    rssswwwsssr
    wrrrrrrrrrw
    """
  expect resized(rug, 13, 14) is none
  expect resized("field: 9x9\n{rug}", 13, 14) is not none
}
