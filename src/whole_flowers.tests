// Grounds whose designer leaves out the half flowers at their sides. None may ever be added.
import server/scenarios { CommandResult, run_command }
import ./geometry { Dimensions }
import ./main { with_tool }
import ./testing/carpets { Change, design_of, drawing_of, nearest_rows }
import ./testing/meadows { Flowers, Meadow }
import ./testing/samples { staggered_rug }

// Expects the larger size that's offered with cuts to be the carpet that the designer would draw.
fn expect_whole_flowers(
  meadow: Meadow,
  flowers: Flowers,
  long_rows: Flowers,
  change: (Change, Change),
  settings: Str = "",
) {
  design = design_of(settings + meadow.draw(flowers, long_rows))
  Dimensions { width, length } = design.chart.size
  order = Dimensions { width: width + change.0.abs(), length: length + change.1.abs() }
  rows = nearest_rows(design, order, :allowed)

  (wider, longer) = (rows[0].size - width, rows.size - length)
  (across, along) = if meadow.is_turned { (longer, wider) } else { (wider, longer) }
  expect drawing_of(rows)
    == meadow.draw(flowers + across / meadow.across, long_rows + along / meadow.along)
}

test "a ground of whole flowers has only whole ones, at every size that's offered" (
  seed: u64,
  flowers: Flowers,
  long_rows: Flowers,
  change: (Change, Change),
) {
  expect_whole_flowers(Meadow(seed), flowers, long_rows, change)
}

test "stating the field of a ground of whole flowers never adds half ones" (
  seed: u64,
  flowers: Flowers,
  long_rows: Flowers,
  change: (Change, Change),
) {
  meadow = Meadow(seed)
  drawing = meadow.draw(flowers, long_rows)
  field = "field: {drawing.lines()[0].size - 2}x{drawing.lines().size - 2}\n"
  expect_whole_flowers(meadow, flowers, long_rows, change, field)

  // Unless the border hides their place, the half flowers are missing from that field.
  if meadow.margin >= 0 {
    (across, along) = (meadow.across, meadow.along)
    repeat = if meadow.is_turned { "{along}x{across}" } else { "{across}x{along}" }
    expect design_of("{field}repeat: {repeat}\n{drawing}") fails _
  }
}

test "a stated field whose sides leave out half flowers doesn't follow its repeat" with scenarios {
  complaint = "carpet: line 2: the field doesn't follow this repeat, or doesn't show all of it\n"
  with_tool(() => {
    expect run_command("resize - 23x55", input: "field: 21x37\nrepeat: 4x8\n{staggered_rug}")
      == CommandResult { exit_code: 2, stderr: complaint }

    refused = run_command("resize - 23x55", input: "field: 21x37\n{staggered_rug}")
    expect refused.exit_code == 1 and refused.stdout == ""
    expect refused.stderr.lines().filter(line => line.starts_with("  "))
      == ["  23x39 knots: 16 shorter"]

    right = run_command("resize - 23x55", input: staggered_rug).stdout
    expect right.contains("\nkrrrnynrnynrnynrnynrrrk  # row 32:") and right.ends_with(", y 59\n")
  })
}
