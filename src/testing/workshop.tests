// A model of the workshop's designer, who makes up a carpet from its parts and can draw it at any
// size. It shares no code with the program, which has to find those parts again.
import random { Rng }
import ./grids { grid, grid_of, text_of }

pub data Motif { rows: List<Text>, turns_across: Bool, turns_along: Bool }

pub data Border { motif: Motif, corner: Motif }

pub data Pattern {
  borders: List<Border>,  // From the outside in.
  ground: Motif,
  corner_piece: Motif,  // A triangle in each corner of the field.
  medallion: Motif?,    // A diamond.
}

// Neighboring parts share colors, so they often match by chance.
pub fn Pattern.new(seed: u64) -> Pattern {
  var rng = random.new(seed), borders = List<Border>()
  for _ in 0..1 + rng.below(3) {
    depth = 1 + rng.below(3)
    period = [1, 2, 3, 4, 6][rng.below(5)]
    motif = random_motif(edit rng, period, depth, "bcde")
    borders.push(Border { motif, corner: random_motif(edit rng, depth, depth, "bcde") })
  }

  line = random_motif(edit rng, 1, 1, "k")
  borders.push(Border { motif: line, corner: line })

  (width, length) = (1 + rng.below(6), 1 + rng.below(6))
  ground = random_motif(edit rng, width, length, "aabc")
  reach = 1 + rng.below(5)
  corner_piece = random_motif(edit rng, reach, reach, "bstu")
  radius = 3 + rng.below(4)
  medallion = random_motif(edit rng, radius, radius, "ABM")
  Pattern {
    borders,
    ground,
    corner_piece,
    medallion: if rng.below(3) > 0 { medallion } else { none },
  }
}

// Its stripes turn at the middle, and some are the color of the line around the field.
pub fn Pattern.striped(seed: u64) -> Pattern {
  var rng = random.new(seed)
  period = 2 + rng.below(5)
  (width, length) = if rng.below(2) == 0 { (period, 1) } else { (1, period) }
  stripes = random_motif(edit rng, width, length, "aak")
  Pattern { ..Pattern(seed), ground: Motif { ..stripes, turns_across: true, turns_along: true } }
}

// Its corner pieces are `reach` knots long, and the row of ground between their tips is the color
// of the border. That row comes again every 2, 3, 4 or 6 rows from each end.
pub fn Pattern.cornered(seed: u64, reach: Int) -> Pattern {
  var rng = random.new(seed)
  (depth, width, length) = (1 + rng.below(4), 1 + rng.below(3), [2, 3, 4, 6][rng.below(4)])
  band = random_motif(edit rng, 1, depth, "k")
  var ground = Motif { ..random_motif(edit rng, width, length, "ab"), turns_along: true }
  ground.rows[depth % length] = "k".repeat(width)
  corner_piece = random_motif(edit rng, 1, reach, "s")
  Pattern { ..Pattern(seed), borders: [Border { motif: band, corner: band }], ground, corner_piece }
}

// Its ground is plain, but for one knot of a flower in each repeat. It has no other parts than a
// line around that.
pub fn Pattern.flowered(seed: u64) -> Pattern {
  var rng = random.new(seed)
  (width, length) = (5 + rng.below(8), 5 + rng.below(8))
  var ground = Motif {
    rows: List.filled(length, "a".repeat(width)),
    turns_across: false,
    turns_along: false,
  }

  left = rng.below(width)
  ground.rows[rng.below(length)] = "a".repeat(left) + "f" + "a".repeat(width - 1 - left)
  line = random_motif(edit rng, 1, 1, "k")
  corner_piece = random_motif(edit rng, 0, 0, "s")
  Pattern { borders: [Border { motif: line, corner: line }], ground, corner_piece, medallion: none }
}

// Its ground has one dot in each repeat, and its medallion nearly spans a square field. Returns the
// side of that too.
pub fn Pattern.sparse(seed: u64) -> (Pattern, Int) {
  var rng = random.new(seed)
  period = 3 + rng.below(4)
  dot = rng.below(period)
  rows = List.filled_by(period, y => {
    List.filled_by(period, x => "af"[if x == dot and y == dot { 1 } else { 0 }]).utf8_lossy()
  })

  half = 2 * period + rng.below(3)
  pattern = Pattern {
    ..Pattern.flowered(seed),
    ground: Motif { rows, turns_across: rng.below(3) > 0, turns_along: rng.below(3) > 0 },
    medallion: random_motif(edit rng, 1, half - rng.below(3), "M"),
  }

  (pattern, 2 * half + 1)
}

// Its medallion reaches `radius` knots from the middle, and its ground has a long repeat.
pub fn Pattern.with_medallion(seed: u64, radius: Int) -> Pattern {
  var rng = random.new(seed)
  (width, length) = ([8, 12][rng.below(2)], [8, 12][rng.below(2)])
  ground = random_motif(edit rng, width, length, "aabc")
  Pattern { ..Pattern(seed), ground, medallion: random_motif(edit rng, 1, radius, "ABM") }
}

// Returns a pattern with a large ground, and the width and length of a field that has little more
// than one clear copy of it, or one in each half. The corner pieces reach right up to that copy.
pub fn one_clear_copy(seed: u64) -> (Pattern, Int, Int) {
  var rng = random.new(seed)
  (across, along, radius) = (6 + rng.below(7), 6 + rng.below(7), [0, 0, 2, 3][rng.below(4)])
  ground = random_motif(edit rng, across, along, "abcdefgh")
  (left, top) = (rng.below(across), rng.below(along))  // Where the copy begins.
  width = 2 * left + if ground.turns_across { 2 * across } else { across }
  length = 2 * top + if radius > 0 or ground.turns_along { 2 * (along + radius) } else { along }

  reach = min(left + top, (min(width, length) - 1) / 2)
  line = random_motif(edit rng, 1, 1, "k")
  pattern = Pattern {
    borders: [Border { motif: line, corner: line }],
    ground,
    corner_piece: random_motif(edit rng, reach, reach, "stu"),
    medallion: random_motif(edit rng, radius, radius, "M"),
  }

  (pattern, width, length)
}

// Its ground has a gul that's the same both ways in a field of this size, so it needn't turn. Its
// corner pieces are `reach` knots long.
pub fn Pattern.with_guls(seed: u64, period: Int, field: Int, reach: Int) -> Pattern {
  var rng = random.new(seed)
  gul = random_motif(edit rng, period, period, "abcdefgh")
  folded = List.filled_by(period, at => min(at, (field + 1 - at).floor_mod(period)))
  rows = folded.map(y => folded.map(x => gul.at(x, y)).utf8_lossy())
  line = random_motif(edit rng, 1, 1, "k")
  Pattern {
    borders: [Border { motif: line, corner: line }],
    ground: Motif { rows, turns_across: false, turns_along: false },
    corner_piece: random_motif(edit rng, reach, reach, "stu"),
    medallion: none,
  }
}

// Its ground can only be read one way, and no corner piece matches it by chance. A cut would show
// either, since the ground then moves by what's left over from whole repeats.
pub fn Pattern.clear(seed: u64) -> Pattern {
  var rng = random.new(seed)
  (width, length, reach) = (3 + rng.below(5), 3 + rng.below(5), rng.below(6))
  rows = List.filled_by(length, y => copy "abcdefghijlmn"[y..y + width])
  ground = Motif { rows, turns_across: rng.below(2) == 0, turns_along: rng.below(2) == 0 }
  Pattern { ..Pattern(seed), ground, corner_piece: random_motif(edit rng, reach, reach, "stu") }
}

pub fn random_motif(edit rng: Rng, width: Int, length: Int, colors: Str) -> Motif {
  var rows: List<Text> = List.filled(length, "")
  for edit row in rows {
    for _ in 0..width { row.push(colors[rng.below(colors.size)]) }
  }

  Motif { rows, turns_across: rng.below(3) == 0, turns_along: rng.below(3) == 0 }
}

pub fn Pattern.border_depth(self) -> Int { @borders.sum(border => border.motif.rows.size) }

// A change of width and of length that adds whole repeats of everything to each half.
pub fn Pattern.steps(self) -> (Int, Int) { (@step(@ground.rows[0].size), @step(@ground.rows.size)) }

fn Pattern.step(self, ground_period: Int) -> Int {
  var half = ground_period
  while @borders.any(border => half % border.motif.rows[0].size != 0) { half += ground_period }
  2 * half
}

pub fn Pattern.draw(self, width: Int, length: Int) -> Text { @cut(width, length, 0, 0) }

// Draws a carpet that has been cut to this size, from one that was `wider` and `longer` knots less.
pub fn Pattern.cut(self, width: Int, length: Int, wider: Int, longer: Int) -> Text {
  shift = @ground_shift(wider, longer) else panic("the ground can be cut to this size")
  text_of(grid(width, length, (x, y) => @knot(x, y, width, length, (wider, longer), shift)))
}

// The knots that the ground gains at each side and each end, if it can change by this much.
pub fn Pattern.ground_shift(self, wider: Int, longer: Int) -> (Int, Int)? {
  Motif { rows, turns_across, turns_along } = @ground
  (try @shift(wider, rows[0].size, turns_across), try @shift(longer, rows.size, turns_along))
}

fn Pattern.shift(self, growth: Int, period: Int, turns: Bool) -> Int? {
  whole = if turns or @medallion is not none { 2 * period } else { period }
  for knots in 0..=whole {
    if (growth - 2 * knots) % whole == 0 { return knots }
    if (growth + 2 * knots) % whole == 0 { return -knots }
  }

  none
}

fn Pattern.knot(
  self,
  x: Int,
  y: Int,
  width: Int,
  length: Int,
  growth: (Int, Int),
  shift: (Int, Int),
) -> u8 {
  // A border's second half starts from its own corner.
  border_x = if x > (width - 1) / 2 { x - growth.0 } else { x }
  border_y = if y > (length - 1) / 2 { y - growth.1 } else { y }
  from_side = min(x, width - 1 - x)
  from_end = min(y, length - 1 - y)
  var inset = 0
  for Border { motif, corner } in @borders {
    (u, v) = (from_side - inset, from_end - inset)
    depth = motif.rows.size
    if u < depth and v < depth { return corner.at(u, v) }
    if v < depth {
      return motif.at(if motif.turns_across { u } else { border_x }, v)
    }

    if u < depth {
      return motif.at(if motif.turns_along { v } else { border_y }, u)
    }

    inset += depth
  }

  if from_side + from_end - 2 * inset < @corner_piece.rows.size {
    return @corner_piece.at(from_side - inset, from_end - inset)
  }

  (right, down) = (x - width / 2, y - length / 2)
  if @medallion is some(medallion) and right.abs() + down.abs() < medallion.rows.size {
    return medallion.at(right, down)
  }

  @ground.at(
    (if @ground.turns_across { from_side } else { x }) - shift.0,
    (if @ground.turns_along { from_end } else { y }) - shift.1,
  )
}

// Writes a signature over the middle of each border line, `across` knots long in the top and bottom
// ones and `along` in the side ones. It has no mirror line, and is different on each side.
pub fn Pattern.signed(self, drawing: Str, across: Int, along: Int) -> Text {
  var rows = grid_of(drawing)
  (width, length) = (rows[0].size, rows.size)
  for depth in 0..@border_depth() {
    for at in 0..across {
      rows[depth][(width - across) / 2 + at] = "vwxyz"[(depth + at) % 5]
      rows[length - 1 - depth][(width - across) / 2 + at] = "zvw"[(depth + at) % 3]
    }

    for at in 0..along {
      rows[(length - along) / 2 + at][depth] = "xyzv"[(depth + at) % 4]
      rows[(length - along) / 2 + at][width - 1 - depth] = "wy"[(depth + at) % 2]
    }
  }

  text_of(rows)
}

// Knots of s in the top left corner of a field, with ground behind or between them.
pub data Ornament { shape: Shape, reach: OrnamentReach }
pub type Shape = finial | rosette | arc | stray_knot
pub type OrnamentReach = Int where 7 <= it <= 11

fn Ornament.has(self, x: Int, y: Int) -> Bool {
  from_tip = (x - @reach).abs() + (y - @reach).abs()
  match @shape {
    :finial => from_tip <= 1 or x == y < @reach
    :rosette => from_tip <= 1
    :arc => max(x, y) == @reach
    :stray_knot => x == @reach and y == @reach % 3
  }
}

pub fn Pattern.ornamented(self, drawing: Str, ornament: Ornament) -> Text {
  (rows, inset) = (drawing.lines(), @border_depth())
  text_of(grid(rows[0].size, rows.size, (x, y) => {
    if min(x, y) >= inset and ornament.has(x - inset, y - inset) { 's' } else { rows[y][x] }
  }))
}

fn Motif.at(self, x: Int, y: Int) -> u8 {
  row = @rows[y.floor_mod(@rows.size)]
  row[x.floor_mod(row.size)]
}
