// Finds what repeats along one row or column. The search works outward from the middle, since
// that's where a carpet is made larger or smaller.
import ./chart { Knot, marked_span }
import ./geometry { Extent, Span }
import ./periods { periodic_spans }
import ./repeat { Repeat }

// The part of a line that follows a repeat.
pub data Run {
  repeat: Repeat,
  span: Span,
  evidence: Size,  // How many of its knots are copies of a knot one period away.
}

// Returns the line's own repeat, if it has one.
pub fn best_run(line: [Knot]) -> Run? {
  fullest(all_runs(line).filter(run => is_believable(run.repeat, run.span, line.size)), line.size)
}

// Returns the run that draws the most knots from the fewest.
fn fullest(runs: [Run], extent: Extent) -> Run? {
  runs.min_by(run => run.repeat.phase_count(extent) - run.span.size())
}

// A few knots can repeat by chance, so a repeat has to be drawn twice in a row, cross the middle,
// and take up a quarter of its line.
pub fn is_believable(repeat: Repeat, span: Span, extent: Extent) -> Bool {
  is_drawn_twice = match repeat {
    :once => false
    :running(period) => span.size() >= 2 * period
    :mirrored(period) => (span.size() + 1) / 2 >= 2 * period
  }

  is_drawn_twice and span.is_central(extent) and 4 * span.size() >= extent
}

// Returns the repeat on both sides of a centerpiece. The halves only have to share its period.
pub fn best_run_beside(line: [Knot], centerpiece: Span) -> Run? {
  half = centerpiece.start
  believable = runs_beside(line, centerpiece, half / 2).filter(run => {
    reach = min(centerpiece.start - run.span.start, run.span.end - centerpiece.end)
    reach >= 2 * run.repeat.phase_count(line.size) and 4 * reach >= half
  })

  best = try fullest(believable, line.size)
  period = best.repeat.phase_count(line.size)
  if turns_at(line, centerpiece, period) { Run { ..best, repeat: :mirrored(period) } } else { best }
}

// The halves beside a centerpiece turn if they mirror each other, and don't also run straight
// through.
fn turns_at(line: [Knot], centerpiece: Span, period: Extent) -> Bool {
  before = line[centerpiece.start - period..centerpiece.start]
  after = line[centerpiece.end..centerpiece.end + period]
  are_mirrored = every at, knot in after { knot == before[period - 1 - at] }
  run_through = every at, knot in after { knot == before[(centerpiece.size() + at) % period] }
  are_mirrored and not run_through
}

// Tries every repeat that the line has room to draw twice. Lines of one size give the same
// repeats in the same order, with the simplest first.
pub fn all_runs(line: [Knot]) -> List<Run> {
  max_running = line.size / 2
  max_mirrored = (line.size + 1) / 4
  medallion = marked_span(line)
  if medallion.is_empty() {
    return running_runs(line, max_running) + mirrored_runs(line, max_mirrored)
  }

  // The medallion hides the middle, so this line can't tell whether the repeat turns there.
  running = runs_beside(line, medallion, max_running)
  mirrored = List.filled_by(max_mirrored, i => Run { ..running[i], repeat: :mirrored(i + 1) })
  running + mirrored
}

fn running_runs(line: [Knot], max_period: Size) -> List<Run> {
  spans = periodic_spans(line, max_period, period => (line.size - period) / 2)
  List.filled_by(max_period, i => {
    Run { repeat: :running(i + 1), span: spans[i], evidence: spans[i].size() - (i + 1) }
  })
}

fn mirrored_runs(line: [Knot], max_period: Size) -> List<Run> {
  var start = line.size / 2
  while start > 0 and line[start - 1] == line[line.size - start] { start -= 1 }

  reaches = reaches_along(line[line.size / 2..line.size - start], max_period)
  List.filled_by(max_period, i => {
    end = line.size / 2 + reaches[i]
    span = Span { start: line.size - end, end }
    Run { repeat: :mirrored(i + 1), span, evidence: 2 * copies(reaches[i], i + 1) }
  })
}

fn runs_beside(line: [Knot], middle: Span, max_period: Size) -> List<Run> {
  before = reaches_along(line[..middle.start].reversed(), max_period)
  after = reaches_along(line[middle.end..], max_period)
  List.filled_by(max_period, i => Run {
    repeat: :running(i + 1),
    span: Span { start: middle.start - before[i], end: middle.end + after[i] },
    evidence: copies(before[i], i + 1) + copies(after[i], i + 1),
  })
}

fn copies(reach: Size, period: Size) -> Size { max(reach - period, 0) }

// For each period from 1 up, returns how many of the first knots follow it.
fn reaches_along(knots: [Knot], max_period: Size) -> List<Size> {
  var reaches = periodic_spans(knots, min(max_period, knots.size), _ => 0).map(span => span.end)
  reaches.grow_to(max_period, knots.size)  // Nothing contradicts a period that's too long to fit.
  reaches
}
