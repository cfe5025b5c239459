// Warns of a repeat that was discovered from too few copies to be trusted.
import ./design { Design, Stripe }
import ./geometry { Span }
import ./repeat { Repeat }

const trusted_copies = 4

// Names one doubtful repeat, and the ground's if it can.
pub fn warning(design: Design) -> Text? {
  ground_warning(design)
    else border_warning(design.row_stripes, "row", "top")
    else border_warning(design.column_stripes, "column", "left")
}

fn ground_warning(design: Design) -> Text? {
  if design.chart.stated?.repeat is not none { return none }

  field = design.field
  doubt = try (doubt_about("the ground's repeat across", field.ground.across, field.columns)
    else doubt_about("the ground's repeat along", field.ground.along, field.rows))
  "{doubt} Please state it in 'field' and 'repeat' lines, or draw more of it."
}

fn border_warning(stripes: [Stripe?], line: Str, edge: Str) -> Text? {
  for at, entry in stripes {
    stripe = entry else continue
    name = "the border's repeat in {line} {at + 1} from the {edge}"
    if doubt_about(name, stripe.repeat, stripe.span) is some(doubt) {
      return "{doubt} Please draw more of it, as a chart has no way to state it."
    }
  }

  none
}

fn doubt_about(name: Str, repeat: Repeat, span: Span) -> Text? {
  (:running(period) | :mirrored(period)) = repeat else return none
  if period == 1 or repeat.times_drawn(span) >= trusted_copies { return none }
  "{name}, every {period} knots, is a guess, since it's drawn fewer than four times."
}
