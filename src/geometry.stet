// Measurements, in knots. Columns count from the left and rows from the top, both from 0.

// A kilometer of the finest silk. A larger number in an order or a chart is a mistake.
pub const max_extent = 1_000_000

// The number of knots along one side of a carpet.
pub type Extent = Int where 1 <= it <= max_extent

pub data Dimensions { width: Extent, length: Extent }

pub Dimensions is Shown {
  fn text(self) -> Text { "{@width}x{@length}" }
}

// Reads a width and a length, as in 120x180.
pub fn Dimensions.parse(text: Str) -> Dimensions? {
  (width, length) = try parse_pair(text)
  Dimensions { width: try Extent.of(width), length: try Extent.of(length) }
}

pub fn parse_pair(text: Str) -> (u64, u64)? {
  (first, second) = text.cut('x')
  (try first.trim().to_u64(), try (try second).trim().to_u64())
}

pub fn Dimensions.fits_within(self, outer: Dimensions) -> Bool {
  @width <= outer.width and @length <= outer.length
}

// Says whether opposite margins around it would be equal.
pub fn Dimensions.centers_in(self, outer: Dimensions) -> Bool {
  (outer.width - @width) % 2 == 0 and (outer.length - @length) % 2 == 0
}

// How far right and down the middle moves when a carpet changes size.
pub fn Dimensions.shift_to_middle_of(self, size: Dimensions) -> (Int, Int) {
  ((size.width - @width) / 2, (size.length - @length) / 2)
}

// Takes a position on a line of `wanted` knots, and returns the one that's as far from the same
// end of a line of `drawn` knots. Returns none in the stretch that a longer line has in its middle.
pub fn anchored(at: Size, drawn: Extent, wanted: Extent) -> Size? {
  if 2 * at < wanted {
    return if 2 * at < drawn { at } else { none }
  }

  from_end = wanted - 1 - at
  if 2 * from_end < drawn { drawn - 1 - from_end } else { none }
}

// How many knots lie between a position and the nearer end of its line.
pub spec fn from_edge(at: Int, extent: Int) -> Int {
  if 2 * at < extent { at } else { extent - 1 - at }
}

// The next position toward the middle of a line, or the same one if it's there already.
pub fn toward_middle(at: Size, extent: Extent) -> Size {
  if at < (extent - 1) / 2 { at + 1 } else if at > extent / 2 { at - 1 } else { at }
}

// The positions `start..end` in a row or a column.
pub data Span { start: Size, end: Size } where start <= end

pub fn Span.size(self) -> Size { @end - @start }

pub fn Span.is_empty(self) -> Bool { @start == @end }

pub fn Span.has(self, at: Int) -> Bool { @start <= at < @end }

pub fn Span.covers(self, other: Span) -> Bool { @start <= other.start and other.end <= @end }

// The middle knot of a line, or its middle two.
pub fn Span.middle(extent: Extent) -> Span { Span { start: (extent - 1) / 2, end: extent / 2 + 1 } }

// The `size` positions at the middle of a line.
pub fn Span.centered(size: Size, extent: Extent) -> Span {
  require size <= extent, (extent - size) % 2 == 0

  Span { start: (extent - size) / 2, end: (extent + size) / 2 }
}

pub fn Span.is_central(self, extent: Extent) -> Bool {
  @covers(Span.middle(extent)) and @end <= extent
}

pub fn Span.is_symmetric(self, extent: Extent) -> Bool { @start == extent - @end }

// The longer of the two ends of a line that this span leaves out.
pub fn Span.margin(self, extent: Extent) -> Size { max(@start, extent - @end) }

pub fn Span.whole(extent: Size) -> Span { Span { start: 0, end: extent } }

pub fn Span.overlap(self, other: Span) -> Span {
  start = max(@start, other.start)
  Span { start, end: max(start, min(@end, other.end)) }
}

// Grows a span at each end, within `0..extent`, until it meets a position that isn't wanted.
pub fn Span.grown(self, extent: Size, is_wanted: fn(Size) -> Bool) -> Span {
  var start = @start, end = @end
  while start > 0 and is_wanted(start - 1) { start -= 1 }
  while end < extent and is_wanted(end) { end += 1 }
  Span { start, end }
}

// The positions in each half of a line, from the middle outward. A middle knot is in both.
pub fn halves(extent: Extent) -> [List<Size>; 2] {
  half = (extent + 1) / 2
  [List.filled_by(half, i => half - 1 - i), List.filled_by(half, i => extent - half + i)]
}
