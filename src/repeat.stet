// How a pattern goes on along a row or a column.
import ./geometry { Extent, Span, from_edge, max_extent }

pub type Repeat =
  | once                      // It doesn't repeat, so it can't be made longer or shorter.
  | running(period: Extent)   // It runs the same way from end to end.
  | mirrored(period: Extent)  // It runs in from both ends, and turns at the middle.

// Whether motifs can be cut at a border's middle and at the ground's edge, to fit more sizes.
pub type Cuts = forbidden | allowed

// Returns the point in the repeat that falls at this position, on a line of `extent` knots.
pub fn Repeat.phase(self, at: Size, extent: Extent) -> Size {
  require at < extent

  match self {
    :once => at
    :running(period) => at % period
    :mirrored(period) => min(at, extent - 1 - at) % period
  }
}

// The same, if each half of the line is counted from its own end, whether or not the repeat turns.
pub fn Repeat.phase_in_halves(self, at: Size, extent: Extent) -> Size {
  require at < extent

  match self {
    :once => at
    :running(period) | :mirrored(period) => min(at, extent - 1 - at) % period
  }
}

pub type Shift = Int where -max_extent <= it <= max_extent

// Like `phase`, if `added` knots have been put in at each end. If it's negative, they were trimmed.
pub fn Repeat.shifted_phase(self, at: Size, extent: Extent, added: Shift) -> Size {
  require at < extent

  match self {
    :once => at
    :running(period) => (at - added).floor_mod(period)
    :mirrored(period) => (min(at, extent - 1 - at) - added).floor_mod(period)
  }
}

pub fn Repeat.phase_count(self, extent: Extent) -> Extent {
  match self {
    :once => extent
    :running(period) | :mirrored(period) => period
  }
}

// The points in the repeat that a span of a line can use, at any size.
pub fn Repeat.phases_for(self, span: Span) -> Span {
  match self {
    :once => span
    :running(period) | :mirrored(period) => Span.whole(period)
  }
}

// Returns the point in the repeat that faces this one across the middle of a line.
pub fn Repeat.opposite(self, phase: Size, extent: Extent) -> Size {
  match self {
    :once => extent - 1 - phase
    :running(period) => (extent - 1 - phase).floor_mod(period)
    :mirrored(_) => phase
  }
}

// Counts the whole copies in a span. The halves of one that turns share a middle knot.
pub fn Repeat.times_drawn(self, span: Span) -> Size {
  match self {
    :once => 1
    :running(period) => span.size() / period
    :mirrored(period) => 2 * ((span.size() + 1) / 2 / period)
  }
}

// The fewest knots that a line can gain or lose.
pub fn Repeat.step(self) -> Int? {
  match self {
    :once => none
    :running(period) => period
    :mirrored(period) => 2 * period
  }
}

// The same, if each half of the line has to gain or lose whole repeats.
pub fn Repeat.step_in_halves(self) -> Int? {
  match self {
    :once => none
    :running(period) | :mirrored(period) => 2 * period
  }
}

// The claims about borders and the ground are worded with `phase`, so this pins it down: two knots
// are at the same point in a repeat just when they're whole periods apart, at whatever two sizes.
pub proof fn motifs_keep_their_period(
  repeat: Repeat,
  at: Size,
  wanted: Extent,
  old_at: Size,
  drawn: Extent,
) {
  require at < wanted, old_at < drawn
  claim (repeat.phase(at, wanted) == repeat.phase(old_at, drawn)) == match repeat {
    :once => at == old_at
    :running(period) => (at - old_at) % period == 0
    :mirrored(period) => (from_edge(at, wanted) - from_edge(old_at, drawn)) % period == 0
  }

  claim (repeat.phase_in_halves(at, wanted) == repeat.phase_in_halves(old_at, drawn))
    == match repeat {
      :once => at == old_at
      :running(period) | :mirrored(period) =>
        (from_edge(at, wanted) - from_edge(old_at, drawn)) % period == 0
    }
}

expect List.filled_by(8, at => Repeat.running(3).phase(at, 8)) == [0, 1, 2, 0, 1, 2, 0, 1]
expect List.filled_by(9, at => Repeat.mirrored(3).phase(at, 9)) == [0, 1, 2, 0, 1, 0, 2, 1, 0]
