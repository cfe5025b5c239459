// The ground is the pattern that repeats over the field, behind the medallion and the corner
// pieces. This module proposes grounds for a chart, without knowing where its field is.
import ./chart { Chart, Knot }
import ./geometry { Dimensions, Span, halves }
import ./repeat { Repeat, Shift }
import ./runs { Run, all_runs }

pub data Ground { across: Repeat, along: Repeat, tile: List<List<Knot>> }

pub fn Ground.knot(self, size: Dimensions, x: Size, y: Size) -> Knot {
  @tile[@along.phase(y, size.length)][@across.phase(x, size.width)]
}

// Says whether a knot of the chart is the one that this ground would have there.
pub fn Ground.matches(self, chart: Chart, x: Size, y: Size) -> Bool {
  chart.rows[y][x] == @knot(chart.size, x, y)
}

// How far a cut moves the ground in from the borders, which is half of what's left over from whole
// repeats. It gains that many knots at each side and at each end, or if negative, loses them.
pub data GroundShift { across: Shift, along: Shift }

pub fn Ground.cut_knot(self, size: Dimensions, shift: GroundShift, x: Size, y: Size) -> Knot {
  row = @tile[@along.shifted_phase(y, size.length, shift.along)]
  row[@across.shifted_phase(x, size.width, shift.across)]
}

pub fn Ground.repeats_both_ways(self) -> Bool { @across is not :once and @along is not :once }

pub fn Ground.is_rigid(self) -> Bool { @across is :once and @along is :once }

// The commonest wool of a patterned ground is taken for the one between its motifs.
pub fn Ground.bare_wool(self) -> Knot? {
  var counts = Map<Knot, Int>()
  for row in @tile {
    for knot in row { counts.increment(knot) }
  }

  if counts.size == 1 { return none }
  counts.entry_list().max_by(entry => entry.value)?.key
}

// A repeat that the ground may have in one direction, and the part of each line that follows it.
pub data Guess { repeat: Repeat, spans: List<Span> }

pub fn Guess.no_repeat(lines: [List<Knot>]) -> Guess {
  Guess { repeat: :once, spans: lines.map(line => Span.whole(line.size)) }
}

// How many periods to try, both running and mirrored. The borders' periods compete with the
// ground's, so the best one alone isn't enough.
const periods_to_try = 3

pub fn likely_repeats(lines: [List<Knot>]) -> List<Guess> {
  repeats = all_runs(lines[0]).map(run => run.repeat)
  running_count = repeats.count(repeat => repeat is :running(_))
  var evidence = List.filled(repeats.size, 0)
  each_line_outward(lines, (_, runs) => {
    in_line = evidence_for(runs[..running_count]) + evidence_for(runs[running_count..])
    for i, knots in in_line { evidence[i] += knots }
  })

  chosen = best_periods(evidence[..running_count]).map(period => period - 1)
    + best_periods(evidence[running_count..]).map(period => running_count + period - 1)

  var guesses = chosen.map(i => {
    Guess { repeat: repeats[i], spans: List.filled(lines.size, Span.whole(0)) }
  })

  each_line_outward(lines, (line, runs) => {
    for place, i in chosen { guesses[place].spans[line] = runs[i].span }
  })

  guesses
}

// Visits each line's runs, cut down to what every line nearer the middle also follows. So a
// repeat that the field breaks gets no credit from the borders beyond it.
fn each_line_outward(lines: [List<Knot>], visit: fn(Size, [Run])) {
  for half in halves(lines.size) {
    var inner = List<Run>()
    for line in half {
      var runs = all_runs(lines[line])
      for i, limit in inner { runs[i] = cut_down(runs[i], limit.span) }
      visit(line, runs)
      inner = runs
    }
  }
}

fn cut_down(run: Run, limit: Span) -> Run {
  span = run.span.overlap(limit)
  Run { ..run, span, evidence: max(run.evidence - (run.span.size() - span.size()), 0) }
}

// Takes a line's run for each period from 1 up. What fits a period fits its multiples as well, so
// the plain lines between a ground's motifs don't count against its repeat.
fn evidence_for(runs: [Run]) -> List<Size> {
  var evidence = runs.map(run => run.evidence)
  for period in 1..=evidence.size / 2 {
    for times in 2..=evidence.size / period {
      i = times * period - 1
      evidence[i] = max(evidence[i], evidence[period - 1])
    }
  }

  evidence
}

// Takes the evidence for each period from 1 up. A period only earns what its divisors don't.
fn best_periods(evidence: [Int]) -> List<Int> {
  var gains = copy evidence
  for period in 1..=evidence.size {
    for times in 2..=evidence.size / period {
      i = times * period - 1
      gains[i] = min(gains[i], evidence[i] - evidence[period - 1])
    }
  }

  periods = List.filled_by(gains.size, i => i + 1).filter(period => gains[period - 1] > 0)
  var best = copy periods.sorted_by(period => -gains[period - 1]).first_items(periods_to_try)

  // The one that explains the most can earn less than near misses that have no divisors to pay.
  if periods.max_by(period => evidence[period - 1]) is some(fullest) { best.push_unique(fullest) }
  best
}

// Returns one or two likely grounds with these repeats. The spans can take in a little of a corner
// piece or a border, so each knot of the first tile is the one that most of its copies have. But
// around a large medallion most of them may lie in the borders, so in the second it's the copy
// that's farthest from the carpet's edge.
pub fn likely_grounds(chart: Chart, across: Guess, along: Guess) -> List<Ground> {
  Dimensions { width, length } = chart.size
  var votes = List.filled(
    along.repeat.phase_count(length),
    List.filled(across.repeat.phase_count(width), Vote {}),
  )
  for y, row in chart.rows {
    edit tile_row = votes[along.repeat.phase(y, length)]
    for x in across.spans[y].start..across.spans[y].end {
      if along.spans[x].has(y) and not chart.medallion[y].has(x) {
        depth = min(min(x + 1, width - x), min(y + 1, length - y))
        tile_row[across.repeat.phase(x, width)].cast(row[x], depth)
      }
    }
  }

  commonest = votes.map(row => row.map(vote => vote.leader))
  innermost = votes.map(row => row.map(vote => vote.innermost))
  var tiles: List<List<List<Knot>>> = [commonest]
  tiles.push_unique(innermost)
  tiles.map(tile => Ground { across: across.repeat, along: along.repeat, tile })
}

// The leader is found by the Boyer-Moore majority vote. With no votes both knots are a space, which
// matches no knot.
type Vote { leader: Knot = ' ', lead: Int = 0, innermost: Knot = ' ', depth: Int = 0 }

fn Vote.cast(edit self, knot: Knot, depth: Int) {
  if @lead == 0 { @leader = knot }
  @lead += if knot == @leader { 1 } else { -1 }
  if depth > @depth {
    @innermost = knot
    @depth = depth
  }
}
