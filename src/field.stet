// A chart's field: the rectangle inside the borders, which holds the ground, the medallion and a
// piece in each corner. survey.stet finds it, or stated_field.stet if the chart states it.
import ./chart { Chart }
import ./geometry { Dimensions, Extent, Span, toward_middle }
import ./ground { Ground }

pub data Field {
  rows: Span,
  columns: Span,
  ground: Ground,
  // For each row of the chart that crosses the field, the columns between its corner pieces.
  clearing: List<Span>,
}

// Takes the whole chart as one motif, which only comes in the size that it's drawn at.
pub fn Field.rigid(chart: Chart) -> Field {
  columns = Span.whole(chart.size.width)
  Field {
    rows: Span.whole(chart.size.length),
    columns,
    ground: Ground { across: :once, along: :once, tile: chart.rows },
    clearing: List.filled(chart.size.length, columns),
  }
}

// A repeat that runs one way can match much of a mirrored field, with the rest of one half taken
// for corner pieces. But the knots that it added to a larger carpet would break the mirror line.
pub fn Field.keeps_mirror_lines(self, chart: Chart) -> Bool {
  (@is_mirrored_across(chart.size.width) or not chart.is_mirrored_across())
    and (@is_mirrored_along(chart.size.length) or not chart.is_mirrored_along())
}

fn Field.is_mirrored_across(self, width: Extent) -> Bool {
  Ground { across, along, tile } = @ground
  (rows, columns) = (along.phases_for(@rows), across.phases_for(@columns))
  @columns.is_symmetric(width)
    and every y in @rows.start..@rows.end { @clearing[y].is_symmetric(width) }
    and every y in rows.start..rows.end {
      every x in columns.start..columns.end { tile[y][x] == tile[y][across.opposite(x, width)] }
    }
}

fn Field.is_mirrored_along(self, length: Extent) -> Bool {
  Ground { across, along, tile } = @ground
  (rows, columns) = (along.phases_for(@rows), across.phases_for(@columns))
  @rows.is_symmetric(length)
    and every y in @rows.start..@rows.end { @clearing[y] == @clearing[length - 1 - y] }
    and every y in rows.start..rows.end {
      every x in columns.start..columns.end { tile[y][x] == tile[along.opposite(y, length)][x] }
    }
}

// Counts the knots that aren't in a corner piece.
pub fn Field.open_knots(self) -> Int { @clearing[@rows.start..@rows.end].sum(span => span.size()) }

// Lists the column and the row of each knot of a corner piece that touches the ground.
pub fn Field.outlines(self, length: Extent) -> List<(Size, Size)> {
  var places = List<(Size, Size)>()
  for y in @rows.start..@rows.end {
    (open, inner) = (@clearing[y], @clearing[toward_middle(y, length)])
    for x in max(min(inner.start, open.start - 1), @columns.start)..open.start {
      places.push((x, y))
    }

    for x in open.end..min(max(inner.end, open.end + 1), @columns.end) { places.push((x, y)) }
  }

  places
}

// Says whether a row can hold a medallion with these edges. It may touch a border, but needs a
// knot of ground between it and a corner piece, or the two couldn't be told apart.
pub fn Field.has_room(self, row: Size, left: Int, right: Int) -> Bool {
  Span { start, end } = @clearing[row]
  @rows.has(row)
    and (left > start or left == start == @columns.start)
    and (right < end or right == end == @columns.end)
}

// Takes a field that was cut out of a carpet of this size, and puts it back.
pub fn Field.centered_in(self, size: Dimensions) -> Field {
  rows = Span.centered(@rows.size(), size.length)
  columns = Span.centered(@columns.size(), size.width)

  // A repeat is counted from the carpet's edge, so the tile shifts by the borders' depth.
  Ground { across, along, tile } = @ground
  shifted = List.filled_by(along.phase_count(size.length), y => {
    row = tile[(y - rows.start).floor_mod(tile.size)]
    List.filled_by(
      across.phase_count(size.width),
      x => row[(x - columns.start).floor_mod(row.size)],
    )
  })

  clearing = List.filled_by(size.length, y => {
    span = @clearing.get(y - rows.start) else return Span.whole(0)
    Span { start: span.start + columns.start, end: span.end + columns.start }
  })

  Field { rows, columns, ground: Ground { across, along, tile: shifted }, clearing }
}
