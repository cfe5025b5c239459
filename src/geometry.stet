// Measurements, in knots. Columns count from the left and rows from the top, both from 0.

// A kilometer of the finest silk. A larger number in an order or a chart is a mistake.
pub const max_extent = 1_000_000

// The number of knots along one side of a carpet.
pub type Extent = Int where 1 <= it <= max_extent

pub data Dimensions { width: Extent, length: Extent }

pub Dimensions is Shown {
  fn text(self) -> Text { "{@width}x{@length}" }
}

// The positions `start..end` in a row or a column.
pub data Span { start: Size, end: Size } where start <= end

pub fn Span.size(self) -> Size { @end - @start }

pub fn Span.is_empty(self) -> Bool { @start == @end }

pub fn Span.has(self, at: Int) -> Bool { @start <= at < @end }

pub fn Span.covers(self, other: Span) -> Bool { @start <= other.start and other.end <= @end }

// The middle knot of a line, or its middle two.
pub fn Span.middle(extent: Extent) -> Span { Span { start: (extent - 1) / 2, end: extent / 2 + 1 } }
