// A model of the workshop's designer, who makes up a carpet from its parts and can draw it at any
// size. It shares no code with the program, which has to find those parts again.
import random { Rng }

pub data Motif { rows: List<Text>, turns_across: Bool, turns_along: Bool }

pub data Border { motif: Motif, corner: Motif }

pub data Pattern {
  borders: List<Border>,  // From the outside in.
  ground: Motif,
  spandrel: Motif,    // A triangle in each corner of the field.
  medallion: Motif?,  // A diamond.
}

// Neighboring parts share colors, so they often match by chance.
pub fn Pattern.new(seed: u64) -> Pattern {
  var rng = random.new(seed), borders = List<Border>()
  for _ in 0..1 + rng.below(3) {
    depth = 1 + rng.below(3)
    period = [1, 2, 3, 4, 6][rng.below(5)]
    motif = random_motif(edit rng, period, depth, "bcde")
    borders.push(Border { motif, corner: random_motif(edit rng, depth, depth, "bcde") })
  }

  line = random_motif(edit rng, 1, 1, "k")
  borders.push(Border { motif: line, corner: line })

  (width, length) = (1 + rng.below(6), 1 + rng.below(6))
  ground = random_motif(edit rng, width, length, "aabc")
  reach = 1 + rng.below(5)
  spandrel = random_motif(edit rng, reach, reach, "bstu")
  radius = 3 + rng.below(4)
  medallion = random_motif(edit rng, radius, radius, "ABM")
  Pattern { borders, ground, spandrel, medallion: if rng.below(3) > 0 { medallion } else { none } }
}

// Its stripes turn at the middle, and some are the color of the line around the field.
pub fn Pattern.striped(seed: u64) -> Pattern {
  var rng = random.new(seed)
  period = 2 + rng.below(5)
  (width, length) = if rng.below(2) == 0 { (period, 1) } else { (1, period) }
  stripes = random_motif(edit rng, width, length, "aak")
  Pattern { ..Pattern(seed), ground: Motif { ..stripes, turns_across: true, turns_along: true } }
}

// Its corner pieces are `reach` knots long, and the row of ground between their tips is the color
// of the border. That row comes again every 2, 3, 4 or 6 rows from each end.
pub fn Pattern.cornered(seed: u64, reach: Int) -> Pattern {
  var rng = random.new(seed)
  (depth, width, length) = (1 + rng.below(4), 1 + rng.below(3), [2, 3, 4, 6][rng.below(4)])
  band = random_motif(edit rng, 1, depth, "k")
  var ground = Motif { ..random_motif(edit rng, width, length, "ab"), turns_along: true }
  ground.rows[depth % length] = "k".repeat(width)
  spandrel = random_motif(edit rng, 1, reach, "s")
  Pattern { ..Pattern(seed), borders: [Border { motif: band, corner: band }], ground, spandrel }
}

// Its ground is plain, but for one knot of a flower in each repeat. It has no other parts than a
// line around that.
pub fn Pattern.flowered(seed: u64) -> Pattern {
  var rng = random.new(seed)
  (width, length) = (5 + rng.below(8), 5 + rng.below(8))
  var ground = Motif {
    rows: List.filled(length, "a".repeat(width)),
    turns_across: false,
    turns_along: false,
  }

  left = rng.below(width)
  ground.rows[rng.below(length)] = "a".repeat(left) + "f" + "a".repeat(width - 1 - left)
  line = random_motif(edit rng, 1, 1, "k")
  spandrel = random_motif(edit rng, 0, 0, "s")
  Pattern { borders: [Border { motif: line, corner: line }], ground, spandrel, medallion: none }
}

// Its ground has one dot in each repeat, and its medallion nearly spans a square field. Returns the
// side of that too.
pub fn Pattern.sparse(seed: u64) -> (Pattern, Int) {
  var rng = random.new(seed)
  period = 3 + rng.below(4)
  dot = rng.below(period)
  rows = List.filled_by(period, y => {
    List.filled_by(period, x => "af"[if x == dot and y == dot { 1 } else { 0 }]).utf8_lossy()
  })

  half = 2 * period + rng.below(3)
  pattern = Pattern {
    ..Pattern.flowered(seed),
    ground: Motif { rows, turns_across: rng.below(3) > 0, turns_along: rng.below(3) > 0 },
    medallion: random_motif(edit rng, 1, half - rng.below(3), "M"),
  }

  (pattern, 2 * half + 1)
}

// Its medallion reaches `radius` knots from the middle, and its ground has a long repeat.
pub fn Pattern.with_medallion(seed: u64, radius: Int) -> Pattern {
  var rng = random.new(seed)
  (width, length) = ([8, 12][rng.below(2)], [8, 12][rng.below(2)])
  ground = random_motif(edit rng, width, length, "aabc")
  Pattern { ..Pattern(seed), ground, medallion: random_motif(edit rng, 1, radius, "ABM") }
}

// Returns a pattern with a large ground, and the width and length of a field that has little more
// than one clear copy of it, or one in each half. The corner pieces reach right up to that copy.
pub fn one_clear_copy(seed: u64) -> (Pattern, Int, Int) {
  var rng = random.new(seed)
  (across, along, radius) = (6 + rng.below(7), 6 + rng.below(7), [0, 0, 2, 3][rng.below(4)])
  ground = random_motif(edit rng, across, along, "abcdefgh")
  (left, top) = (rng.below(across), rng.below(along))  // Where the copy begins.
  width = 2 * left + if ground.turns_across { 2 * across } else { across }
  length = 2 * top + if radius > 0 or ground.turns_along { 2 * (along + radius) } else { along }

  reach = min(left + top, (min(width, length) - 1) / 2)
  line = random_motif(edit rng, 1, 1, "k")
  pattern = Pattern {
    borders: [Border { motif: line, corner: line }],
    ground,
    spandrel: random_motif(edit rng, reach, reach, "stu"),
    medallion: random_motif(edit rng, radius, radius, "M"),
  }

  (pattern, width, length)
}

// Its ground has a gul that's the same both ways in a field of this size, so it needn't turn. Its
// corner pieces are `reach` knots long.
pub fn Pattern.with_guls(seed: u64, period: Int, field: Int, reach: Int) -> Pattern {
  var rng = random.new(seed)
  gul = random_motif(edit rng, period, period, "abcdefgh")
  folded = List.filled_by(period, at => min(at, (field + 1 - at).floor_mod(period)))
  rows = folded.map(y => folded.map(x => gul.at(x, y)).utf8_lossy())
  line = random_motif(edit rng, 1, 1, "k")
  Pattern {
    borders: [Border { motif: line, corner: line }],
    ground: Motif { rows, turns_across: false, turns_along: false },
    spandrel: random_motif(edit rng, reach, reach, "stu"),
    medallion: none,
  }
}

// Its ground can only be read one way, and no corner piece matches it by chance. A cut would show
// either, since the ground then moves by what's left over from whole repeats.
pub fn Pattern.clear(seed: u64) -> Pattern {
  var rng = random.new(seed)
  (width, length, reach) = (3 + rng.below(5), 3 + rng.below(5), rng.below(6))
  rows = List.filled_by(length, y => copy "abcdefghijlmn"[y..y + width])
  ground = Motif { rows, turns_across: rng.below(2) == 0, turns_along: rng.below(2) == 0 }
  Pattern { ..Pattern(seed), ground, spandrel: random_motif(edit rng, reach, reach, "stu") }
}

fn random_motif(edit rng: Rng, width: Int, length: Int, colors: Str) -> Motif {
  var rows: List<Text> = List.filled(length, "")
  for edit row in rows {
    for _ in 0..width { row.push(colors[rng.below(colors.size)]) }
  }

  Motif { rows, turns_across: rng.below(3) == 0, turns_along: rng.below(3) == 0 }
}

pub fn Pattern.border_depth(self) -> Int { @borders.sum(border => border.motif.rows.size) }

// A change of width and of length that adds whole repeats of everything to each half.
pub fn Pattern.steps(self) -> (Int, Int) { (@step(@ground.rows[0].size), @step(@ground.rows.size)) }

fn Pattern.step(self, ground_period: Int) -> Int {
  var half = ground_period
  while @borders.any(border => half % border.motif.rows[0].size != 0) { half += ground_period }
  2 * half
}

pub fn Pattern.draw(self, width: Int, length: Int) -> Text { @cut(width, length, 0, 0) }

// Draws a carpet that has been cut to this size, from one that was `wider` and `longer` knots less.
pub fn Pattern.cut(self, width: Int, length: Int, wider: Int, longer: Int) -> Text {
  edges = @ground_edges(wider, longer) else panic("the ground can be cut to this size")
  var rows: List<Text> = List.filled(length, "")
  for y in 0..length {
    for x in 0..width {
      rows[y].push(@knot(x, y, width, length, (wider, longer), edges))
    }
  }

  rows.join("\n")
}

// The knots that the ground gains at each side and each end, if it can change by this much.
pub fn Pattern.ground_edges(self, wider: Int, longer: Int) -> (Int, Int)? {
  Motif { rows, turns_across, turns_along } = @ground
  (try @edge(wider, rows[0].size, turns_across), try @edge(longer, rows.size, turns_along))
}

fn Pattern.edge(self, growth: Int, period: Int, turns: Bool) -> Int? {
  whole = if turns or @medallion is not none { 2 * period } else { period }
  for knots in 0..=whole {
    if (growth - 2 * knots) % whole == 0 { return knots }
    if (growth + 2 * knots) % whole == 0 { return -knots }
  }

  none
}

fn Pattern.knot(
  self,
  x: Int,
  y: Int,
  width: Int,
  length: Int,
  growth: (Int, Int),
  edges: (Int, Int),
) -> u8 {
  // A border's second half starts from its own corner.
  border_x = if x > (width - 1) / 2 { x - growth.0 } else { x }
  border_y = if y > (length - 1) / 2 { y - growth.1 } else { y }
  from_side = min(x, width - 1 - x)
  from_end = min(y, length - 1 - y)
  var inset = 0
  for Border { motif, corner } in @borders {
    (u, v) = (from_side - inset, from_end - inset)
    depth = motif.rows.size
    if u < depth and v < depth { return corner.at(u, v) }
    if v < depth {
      return motif.at(if motif.turns_across { u } else { border_x }, v)
    }

    if u < depth {
      return motif.at(if motif.turns_along { v } else { border_y }, u)
    }

    inset += depth
  }

  if from_side + from_end - 2 * inset < @spandrel.rows.size {
    return @spandrel.at(from_side - inset, from_end - inset)
  }

  (right, down) = (x - width / 2, y - length / 2)
  if @medallion is some(medallion) and right.abs() + down.abs() < medallion.rows.size {
    return medallion.at(right, down)
  }

  @ground.at(
    (if @ground.turns_across { from_side } else { x }) - edges.0,
    (if @ground.turns_along { from_end } else { y }) - edges.1,
  )
}

// Writes a signature over the middle of each border line, `across` knots long in the top and bottom
// ones and `along` in the side ones. It has no mirror line, and is different on each side.
pub fn Pattern.signed(self, drawing: Str, across: Int, along: Int) -> Text {
  var rows = drawing.lines().map(row => copy row.bytes)
  (width, length) = (rows[0].size, rows.size)
  for depth in 0..@border_depth() {
    for at in 0..across {
      rows[depth][(width - across) / 2 + at] = "vwxyz"[(depth + at) % 5]
      rows[length - 1 - depth][(width - across) / 2 + at] = "zvw"[(depth + at) % 3]
    }

    for at in 0..along {
      rows[(length - along) / 2 + at][depth] = "xyzv"[(depth + at) % 4]
      rows[(length - along) / 2 + at][width - 1 - depth] = "wy"[(depth + at) % 2]
    }
  }

  rows.map(row => row.utf8_lossy()).join("\n")
}

// Knots of s in the top left corner of a field, with ground behind or between them.
pub data Ornament { shape: Shape, reach: OrnamentReach }
pub type Shape = finial | rosette | arc | stray_knot
pub type OrnamentReach = Int where 7 <= it <= 11

fn Ornament.has(self, x: Int, y: Int) -> Bool {
  from_tip = (x - @reach).abs() + (y - @reach).abs()
  match @shape {
    :finial => from_tip <= 1 or x == y < @reach
    :rosette => from_tip <= 1
    :arc => max(x, y) == @reach
    :stray_knot => x == @reach and y == @reach % 3
  }
}

pub fn Pattern.ornamented(self, drawing: Str, ornament: Ornament) -> Text {
  (rows, inset) = (drawing.lines(), @border_depth())
  grid(rows[0].size, rows.size, (x, y) => {
    if min(x, y) >= inset and ornament.has(x - inset, y - inset) { 's' } else { rows[y][x] }
  })
    .map(row => row.utf8_lossy())
    .join("\n")
}

// A niche under an arch of g that has no outline, in a line of k. Its ground may have dots, which
// may be the arch's wool.
pub data PrayerRug {
  width: Int,
  arch: List<Int>,  // How many rows of g each column has, from the side to the middle.
  dot: u8,
  has_medallion: Bool,
  quarter_turns: Int,
}

pub fn PrayerRug.new(seed: u64) -> PrayerRug {
  var rng = random.new(seed)
  (half, top, (rise, tread)) =
    (18 + rng.below(6), rng.below(3), [(1, 1), (2, 1), (1, 2), (2, 2)][rng.below(4)])
  PrayerRug {
    width: 2 * half - rng.below(2),
    arch: List.filled_by(half, x => top + (half - 1 - x) / tread * rise),
    dot: "rrwg"[rng.below(4)],
    has_medallion: rng.below(3) == 0,
    quarter_turns: rng.below(4),
  }
}

// Draws it around a field of this length.
pub fn PrayerRug.draw(self, length: Int) -> Text {
  var rows = grid(@width, length, (x, y) => {
    from_side = min(x, @width - 1 - x)
    is_middle = (2 * x + 1 - @width).abs() <= 1 and (2 * y + 1 - length).abs() <= 1
    if y < @arch[from_side] { return 'g' }
    if @has_medallion and is_middle { return 'M' }
    if x % 2 == 0 and y % 2 == 0 { @dot } else { 'r' }
  })

  for _ in 0..@quarter_turns { rows = turned(rows) }
  framed(rows)
}

// A ground of whole flowers in staggered rows, in a line of k. The half flowers that would end
// every other row are left out.
pub data Meadow {
  radius: Int,  // How far a flower's petals reach from its heart.
  across: Int,  // The ground's repeat, which holds a long row and a short one.
  along: Int,
  margin: Int,  // The bare knots around the flowers. At -1, the outer petals lie in the line of k.
  is_turned: Bool,
}

pub fn Meadow.new(seed: u64) -> Meadow {
  var rng = random.new(seed)
  radius = 1 + rng.below(3)
  Meadow {
    radius,
    across: 2 * (radius + 1 + rng.below(radius)),
    along: 4 * (radius + 1) + 2 * rng.below(2),
    margin: rng.below(3) - 1,
    is_turned: rng.below(2) == 0,
  }
}

// Draws it with this many flowers in each long row, and this many long rows.
pub fn Meadow.draw(self, flowers: Int, long_rows: Int) -> Text {
  inset = 1 + @margin + @radius
  (width, length) =
    (@across * (flowers - 1) + 2 * inset + 1, @along * (long_rows - 1) + 2 * inset + 1)
  var rows = grid(width, length, (x, y) => {
    if 0 < x < width - 1 and 0 < y < length - 1 { 'r' } else { 'k' }
  })

  for row in 0..2 * long_rows - 1 {
    for place in 0..flowers - row % 2 {
      (x, y) = (inset + (2 * place + row % 2) * @across / 2, inset + row * @along / 2)
      for down in -@radius..=@radius {
        for right in down.abs() - @radius..=@radius - down.abs() { rows[y + down][x + right] = 'n' }
      }

      rows[y][x] = 'y'
    }
  }

  (if @is_turned { turned(rows) } else { rows }).map(row => row.utf8_lossy()).join("\n")
}

type Grid = List<List<u8>>

fn grid(width: Int, length: Int, knot: fn(Int, Int) -> u8) -> Grid {
  List.filled_by(length, y => List.filled_by(width, x => knot(x, y)))
}

fn turned(rows: Grid) -> Grid {
  grid(rows.size, rows[0].size, (x, y) => rows[rows.size - 1 - x][y])
}

fn framed(rows: Grid) -> Text {
  edge = "k".repeat(rows[0].size + 2)
  "{edge}\n{rows.map(row => "k{row.utf8_lossy()}k\n").join("")}{edge}"
}

// Draws a chart that a careful designer wouldn't: cramped, in few colors, and with stray knots.
// Three in four have a mirror line or two.
pub fn untidy_chart(seed: u64) -> Text {
  var rng = random.new(seed)
  drawn = if rng.below(2) == 0 { cramped_carpet(edit rng) } else { small_mat(edit rng) }
  var rows = drawn.lines().map(row => copy row.bytes)
  (width, length) = (rows[0].size, rows.size)
  for _ in 0..rng.below(4) {
    rows[rng.below(length)][rng.below(width)] = "abczZ"[rng.below(5)]
  }

  if rng.below(2) == 0 {
    for edit row in rows {
      for x in 0..width / 2 { row[width - 1 - x] = row[x] }
    }
  }

  if rng.below(2) == 0 {
    for y in 0..length / 2 { rows[length - 1 - y] = rows[y] }
  }

  rows.map(row => row.utf8_lossy()).join("\n")
}

fn cramped_carpet(edit rng: Rng) -> Text {
  pattern = Pattern(u64(rng.below(1_000_000_000)))
  least = 2 * pattern.border_depth() + 4
  pattern.draw(least + rng.below(24), least + rng.below(24))
}

// It may have no border, and a medallion that runs off its edge.
fn small_mat(edit rng: Rng) -> Text {
  line = random_motif(edit rng, 1, 1, "k")
  (across, along, reach, radius) = (1 + rng.below(4), 1 + rng.below(4), rng.below(3), rng.below(5))
  pattern = Pattern {
    borders: List.filled(rng.below(2), Border { motif: line, corner: line }),
    ground: random_motif(edit rng, across, along, "aab"),
    spandrel: random_motif(edit rng, reach, reach, "bs"),
    medallion: random_motif(edit rng, radius, radius, "M"),
  }

  pattern.draw(3 + rng.below(16), 3 + rng.below(16))
}

fn Motif.at(self, x: Int, y: Int) -> u8 {
  row = @rows[y.floor_mod(@rows.size)]
  row[x.floor_mod(row.size)]
}

// Draws a line of repeats within repeats, in up to three stretches and with a few slips.
pub fn patchy_line(edit rng: Rng, size: Int) -> List<Char> {
  var line = List<Char>()
  for stretches_left in reverse 1..=1 + rng.below(3) {
    var motif: List<Char> = [any_knot(edit rng)]
    for _ in 0..rng.below(4) {
      gap = List.filled_by(1 + rng.below(3), _ => any_knot(edit rng))
      motif = List.filled_by(motif.size * (1 + rng.below(40)), at => motif[at % motif.size]) + gap
    }

    for at in 0..(size - line.size) / stretches_left { line.push(motif[at % motif.size]) }
  }

  for _ in 0..rng.below(4) {
    line[if rng.below(2) == 0 { size / 2 } else { rng.below(size) }] = 'z'
  }

  if rng.below(3) == 0 { line[size / 2] = 'M' }
  if rng.below(2) == 0 {
    for at in 0..size / 2 { line[size - 1 - at] = line[at] }
  }

  line
}

fn any_knot(edit rng: Rng) -> Char { Char("aab"[rng.below(3)]) }
