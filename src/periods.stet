// Measures how far a line follows each period, in a time that's about in step with its knots.
import ./chart { Knot }
import ./geometry { Span }

// Comparing every knot is quickest, until it has taken this many times the line's length.
const plain_passes = 32

// How many knots the first stage compares at each end of a span.
const first_stage = 16

// For each period from 1 up, returns the longest span with that period that includes the repeat
// which begins at `first(period)`.
pub fn periodic_spans(line: [Knot], max_period: Size, first: fn(Int) -> Int) -> List<Span> {
  var spans = List<Span>(), stages = List<Stage>(), compared = 0
  var best_period = 1, best = Span { start: 0, end: 0 }
  for period in 1..=max_period {
    unit = Span { start: first(period), end: first(period) + period }

    // What has a period also has its multiples.
    known = if period % best_period == 0 and best.covers(unit) { best } else { unit }
    span = if compared < plain_passes * line.size {
      extended(line, period, known, line.size)
    } else {
      extended_in_stages(line, period, known, edit stages)
    }

    compared += span.size() - known.size()
    spans.push(span)
    if span.size() - period > best.size() - best_period {
      best = span
      best_period = period
    }
  }

  spans
}

// Adds up to `limit` knots at each end of a span that has this period.
fn extended(line: [Knot], period: Size, span: Span, limit: Size) -> Span {
  var start = span.start, end = span.end
  (lowest, highest) = (max(start - limit, 0), min(end + limit, line.size))
  while start > lowest and line[start - 1] == line[start - 1 + period] { start -= 1 }
  while end < highest and line[end] == line[end - period] { end += 1 }
  Span { start, end }
}

// Each stage tries to skip ahead, and then compares twice as many knots as the one before. Only
// knots that have a shorter period of their own can match at many periods that are close together.
// Those are skipped, so a stage that compares n knots is only needed for about one period in n.
fn extended_in_stages(line: [Knot], period: Size, known: Span, edit stages: List<Stage>) -> Span {
  var span = extended(line, period, known, first_stage), level = 0
  while extended(line, period, span, 1) != span {
    if level == stages.size { stages.push(Stage { size: first_stage << level }) }
    edit stage = stages[level]
    span = stage.skip(line, period, span)
    span = extended(line, period, span, stage.size)
    level += 1
  }

  span
}

type Stage {
  size: Size,             // A span that gets here has at least this many knots beyond one repeat.
  last_period: Size = 0,  // The last one to get here.
  // The last stretches that were found. Each has a period of at most half of `size`.
  left: Span = Span.whole(0),
  right: Span = Span.whole(0),
}

// A span begins and ends with the same piece. If both pieces lie in stretches that repeat twice
// within them, the stretches agree for as far as both go, by the theorem of Fine and Wilf.
fn Stage.skip(edit self, line: [Knot], period: Size, span: Span) -> Span {
  // If the same knots match at two periods, they repeat at the gap between those.
  gap = period - replace(edit @last_period, period)
  if gap > @size / 2 { return span }

  head = Span { start: span.start, end: span.end - period }
  tail = Span { start: span.start + period, end: span.end }
  if not @left.covers(head) { @left = stretch_around(line, head, gap) else return span }
  if not @right.covers(tail) { @right = stretch_around(line, tail, gap) else return span }
  Span { start: max(@left.start, @right.start - period), end: min(@left.end + period, @right.end) }
}

// Returns the longest span with this period that includes a piece, if the piece has it.
fn stretch_around(line: [Knot], piece: Span, period: Size) -> Span? {
  if line[piece.start..piece.end - period] != line[piece.start + period..piece.end] { return none }
  extended(line, period, piece, line.size)
}
