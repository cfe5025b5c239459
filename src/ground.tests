import ./chart_file
import ./weaving { letters }

test "a multiple of a period is only tried if it explains more" {
  expect best_periods([0, 50, 0, 48, 0, 46]) == [2]
  expect best_periods([5, 50, 0, 48, 0, 70]) == [2, 6, 1]
}

test "the period that explains the most is tried, however little it earns" {
  expect best_periods([0, 0, 40, 0, 30, 60, 30]) == [3, 5, 7, 6]
}

test "finds the tile behind a medallion, corner pieces and a border" {
  chart = chart_file.parse("""
    kkkkkkkkkkk
    kxxcabcaxxk
    kxefdefdexk
    kabcaMcabck
    kdefMMMdefk
    kabcaMcabck
    kdefdefdefk
    kxbcabcabxk
    kkkkkkkkkkk
    """).chart
  (across, along) = (likely_repeats(chart.rows), likely_repeats(chart.columns()))
  ground = likely_grounds(chart, across[0], along[0])[0]
  expect (ground.across, ground.along) == (:running(3), :running(2))
  expect ground.tile.map(row => letters(row)) == ["fde", "cab"]
}
