// A whole carpet's knots.
import unicode
import ./geometry { Dimensions, Extent, Span, max_extent, parse_pair }

// The letter for a knot's color. A capital marks the knot as part of the medallion.
pub type Knot = Char

// What a designer can say of a chart, so that it needn't be discovered. The field is centered.
pub data Stated { field: Dimensions, repeat: Dimensions?, centerpiece_sizes: CenterpieceSizes? }

pub type CenterpieceSize = Int where 0 <= it <= max_extent

// How many knots stay as drawn at the middle of each top and bottom border line, and of each side
// line. With 0, those lines have no centerpiece.
pub data CenterpieceSizes { across: CenterpieceSize, along: CenterpieceSize }

pub fn CenterpieceSizes.parse(text: Str) -> CenterpieceSizes? {
  (across, along) = try parse_pair(text)
  CenterpieceSizes { across: try CenterpieceSize.of(across), along: try CenterpieceSize.of(along) }
}

pub fn CenterpieceSizes.fit_beside(self, field: Dimensions) -> Bool {
  @across <= field.width and @along <= field.length
}

pub fn CenterpieceSizes.center_in(self, carpet: Dimensions) -> Bool {
  can_center(@across, carpet.width) and can_center(@along, carpet.length)
}

fn can_center(size: CenterpieceSize, extent: Extent) -> Bool {
  size == 0 or (extent - size) % 2 == 0
}

pub type Chart {
  pub readonly size: Dimensions,
  pub readonly rows: List<List<Knot>>,
  pub readonly medallion: List<Span>,  // The medallion's columns in each row.
  pub readonly has_medallion: Bool,
  pub readonly stated: Stated? = none,
}
  where rows.size == size.length,
    medallion.size == size.length,
    every row in rows { row.size == size.width },
    every span in medallion { span.end <= size.width }
  claim every y, row in @rows { @medallion[y] == marked_span(row) }
  claim @has_medallion == any span in @medallion { span.start < span.end }

pub fn Chart.new(take rows: List<List<Knot>>) -> Chart {
  require rows.size > 0, every row in rows { row.size == rows[0].size }
  claim result.rows == old rows

  size = Dimensions { width: rows[0].size, length: rows.size }
  medallion = rows.map(row => marked_span(row))
  Chart { size, rows, medallion, has_medallion: medallion.any(span => not span.is_empty()) }
}

pub fn Chart.state(edit self, stated: Stated) {
  require stated.field.fits_within(@size), stated.field.centers_in(@size)
  require @has_medallion_within(stated.field)
  require if stated.repeat is some(periods) { periods.fits_within(stated.field) }
  require if stated.centerpiece_sizes is some(sizes) {
    sizes.fit_beside(stated.field) and sizes.center_in(@size)
  }

  @stated = stated
}

pub fn Chart.centerpiece_sizes(self) -> CenterpieceSizes {
  @stated?.centerpiece_sizes else CenterpieceSizes { across: 0, along: 0 }
}

pub fn Chart.has_medallion_within(self, field: Dimensions) -> Bool {
  rows = Span.centered(field.length, @size.length)
  columns = Span.centered(field.width, @size.width)
  every y, span in @medallion { span.is_empty() or (rows.has(y) and columns.covers(span)) }
}

// Returns the middle of the chart, as a chart of its own.
pub fn Chart.cropped(self, size: Dimensions) -> Chart {
  claim result.size == size

  rows = Span.centered(size.length, @size.length)
  columns = Span.centered(size.width, @size.width)
  Chart(@rows[rows.start..rows.end].map(row => copy row[columns.start..columns.end]))
}

pub fn is_marked(knot: Knot) -> Bool { unicode.is_upper(knot) }

// The medallion runs from a line's first capital to its last, so marking its outline is enough.
pub fn marked_span(line: [Knot]) -> Span {
  claim every at, knot in line {
    if is_marked(knot) { result.has(at) }
  }

  claim result.end <= line.size
  claim result.is_empty() or (is_marked(line[result.start]) and is_marked(line[result.end - 1]))

  first = line.find_where(is_marked) else return Span { start: 0, end: 0 }
  last = line.find_last_where(is_marked) else panic("a line with a first capital has a last")
  Span { start: first, end: last + 1 }
}

pub fn Chart.columns(self) -> List<List<Knot>> {
  List.filled_by(@size.width, x => @rows.map(row => row[x]))
}

// Says whether the right half is the mirror image of the left.
pub fn Chart.is_mirrored_across(self) -> Bool {
  every y in 0..@size.length {
    every x, knot in @rows[y] { knot == @rows[y][@size.width - 1 - x] }
  }
}

// Says whether the bottom half is the mirror image of the top.
pub fn Chart.is_mirrored_along(self) -> Bool {
  every y, row in @rows { row == @rows[@size.length - 1 - y] }
}

expect marked_span("abc".char_list()).is_empty()
expect marked_span("aBcŞe".char_list()) == Span { start: 1, end: 4 }
