// Where a side of a stated field leaves out a motif in every repeat, as it may half flowers, those
// places pass for the tips of long corner pieces. A larger carpet would have the motif, between
// them.
import ./chart { Chart, Knot }
import ./field { Field }
import ./field_search { is_open }
import ./geometry { Span }
import ./ground { Ground }
import ./repeat { Repeat }

// Takes a chart that's all field. Only the lines that cross a corner piece need looking at.
pub fn leaves_out_motifs(field: Field, chart: Chart) -> Bool {
  Field { columns, ground, clearing, .. } = field
  bare = ground.bare_wool() else return false
  Ground { across, along, .. } = ground
  between_corners = clearing[0].overlap(clearing[chart.size.length - 1])
  in_a_row = any y, row in chart.rows {
    clearing[y] != columns and leaves_out(row, across, bare, x => is_open(chart, ground, x, y))
  }

  in_a_row or any x in 0..chart.size.width {
    not between_corners.has(x)
      and leaves_out(chart.rows.map(row => row[x]), along, bare, y => is_open(chart, ground, x, y))
  }
}

// Follows a line out from the middle, each way, to the first knot that strays from the ground. If
// the line has shown that point in the repeat by then, it has met a corner piece. If not, it leaves
// out a motif, when that knot is bare ground or the line goes on to repeat itself.
//
// Here the ground has a y every 4 knots, and the knots that stray first are in brackets:
//
//    y rrr y rrr y rrr y    the ground
//   [s]rrr y rrr y rrr[s]   corner pieces, since the line has shown the y
//    s sss[s]rrr[s]sss s    corner pieces too, though long ones
//    r rrr[r]rrr[r]rrr r    the y is left out, for bare ground
//    g rrr[g]rrr[g]rrr g    the y is left out, for a g that's drawn again a repeat further on
fn leaves_out(line: [Knot], repeat: Repeat, bare: Knot, follows: fn(Size) -> Bool) -> Bool {
  (:running(period) | :mirrored(period)) = repeat else return false
  middle = Span.middle(line.size)
  shown = middle.grown(line.size, follows)
  [(shown.start - 1, -period), (shown.end, period)].any(((stray, one_repeat_out)) => {
    knot = line.get(stray) else return false
    is_shown = any at in shown.start..shown.end {
      repeat.phase(at, line.size) == repeat.phase(stray, line.size)
    }

    is_drawn_again = every at in min(stray, middle.start)..max(stray + 1, middle.end) {
      line.get(at + one_repeat_out) == line[at]
    }

    not is_shown and (knot == bare or is_drawn_again)
  })
}
