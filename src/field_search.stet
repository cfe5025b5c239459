// Searches a chart for the field that explains it best.
import ./chart { Chart }
import ./evidence { evidence }
import ./field { Field }
import ./geometry { Dimensions, Span, halves }
import ./ground { Ground, Guess, likely_grounds, likely_repeats }
import ./plausibility { is_plausible }

// Tries each likely ground, and keeps the one that accounts for the most knots. `field_of` says
// where the field would lie if it had that ground. This and `best_field` are inline so that a
// caller's proof can see that the result is one of those.
pub inline fn likeliest_field(chart: Chart, field_of: fn(take Ground) -> Field?) -> Field? {
  columns = chart.columns()
  (across, along) = (likely_repeats(chart.rows), likely_repeats(columns))
  if best_field(chart, across, along, field_of) is some(field) { return field }

  // A runner with a single file of motifs only repeats one way. That isn't tried around a
  // medallion, where it could hide a part that wasn't marked.
  if chart.has_medallion { return none }
  best_field(chart, [Guess.no_repeat(chart.rows)], along, field_of)
    else best_field(chart, across, [Guess.no_repeat(columns)], field_of)
}

inline fn best_field(
  chart: Chart,
  across: [Guess],
  along: [Guess],
  field_of: fn(take Ground) -> Field?,
) -> Field? {
  var best: Field? = none, best_evidence = 0
  for across_guess in across {
    for along_guess in along {
      for ground in likely_grounds(chart, across_guess, along_guess) {
        field = field_of(ground) else continue
        if not is_plausible(field, chart) { continue }
        if evidence(field, chart) is some(knots) and knots > best_evidence {
          best = field
          best_evidence = knots
        }
      }
    }
  }

  best
}

// For each row, returns the columns that are ground or medallion all the way from the middle.
// Whatever lies beyond any other knot belongs to a corner, even if it looks like ground.
pub fn ground_reach(chart: Chart, ground: Ground) -> List<Span> {
  Dimensions { width, length } = chart.size
  middle = Span.middle(width)
  var reach = List.filled(length, Span.whole(0))
  for half in halves(length) {
    var limit = Span.whole(width)
    for y in half {
      if any x in middle.start..middle.end { not is_open(chart, ground, x, y) } { break }
      reach[y] = middle.grown(width, x => limit.has(x) and is_open(chart, ground, x, y))
      limit = reach[y]
    }
  }

  reach
}

pub fn is_open(chart: Chart, ground: Ground, x: Size, y: Size) -> Bool {
  chart.medallion[y].has(x) or ground.matches(chart, x, y)
}
