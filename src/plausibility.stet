// Judges whether a field that agrees with a chart could be the one that its designer meant.
import ./chart { Chart }
import ./field { Field }
import ./geometry { Dimensions, Span }
import ./runs { is_believable }

pub fn is_plausible(field: Field, chart: Chart) -> Bool {
  (field.ground.across is :once
      or is_believable(field.ground.across, field.columns, chart.size.width))
    and (field.ground.along is :once
      or is_believable(field.ground.along, field.rows, chart.size.length))
    and shows_each_lines_repeat(field, chart.size)
    and is_sound(field, chart)
}

// The rules on corner pieces and mirror lines, which a stated repeat has to keep too.
pub fn is_sound(field: Field, chart: Chart) -> Bool {
  // With less, the "ground" is only the gaps between a real ground's motifs.
  3 * field.open_knots() >= field.rows.size() * field.columns.size()
    and field.keeps_mirror_lines(chart)
    and every y, medallion in chart.medallion {
      medallion.is_empty() or field.has_room(y, medallion.start, medallion.end)
    }
}

// In a ground that only repeats one way, each line has knots of its own, so it has to show that
// they repeat. Otherwise a border's centerpiece passes for ground, and the rest of that border for
// corner pieces. The field's outermost lines show the least.
fn shows_each_lines_repeat(field: Field, size: Dimensions) -> Bool {
  if field.ground.across is :once {
    [field.columns.start, field.columns.end - 1].all(x => {
      open = Span.middle(size.length)
        .grown(size.length, y => field.rows.has(y) and field.clearing[y].has(x))
      is_believable(field.ground.along, open, size.length)
    })
  } else if field.ground.along is :once {
    [field.rows.start, field.rows.end - 1].all(
      y => is_believable(field.ground.across, field.clearing[y], size.width)
    )
  } else {
    true
  }
}
