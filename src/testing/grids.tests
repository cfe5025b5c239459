// A drawing whose knots a test can set one by one. Each is an ASCII letter.
pub type Grid = List<List<u8>>

pub fn grid(width: Int, length: Int, knot: fn(Int, Int) -> u8) -> Grid {
  List.filled_by(length, y => List.filled_by(width, x => knot(x, y)))
}

pub fn grid_of(drawing: Str) -> Grid { drawing.lines().map(row => copy row.bytes) }

pub fn text_of(rows: Grid) -> Text { rows.map(row => row.utf8_lossy()).join("\n") }

// Gives it a quarter turn.
pub fn turned(rows: Grid) -> Grid {
  grid(rows.size, rows[0].size, (x, y) => rows[rows.size - 1 - x][y])
}

// Puts a line of k round it.
pub fn framed(rows: Grid) -> Grid {
  grid(rows[0].size + 2, rows.size + 2, (x, y) => rows.get(y - 1)?.get(x - 1) else 'k')
}
